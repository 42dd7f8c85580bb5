// Works out each line's base for an adjustment, and the most that a reduction may take from it.

import ./amounts { Amount }
import ./terms { Adjustment, Base }
import ./units { Units }

// A line's base, and the `limit` on what a reduction with that base may take from it.
pub data Footing { base: Amount, limit: Amount }

// A line's share of one adjustment, and the charge that it is or that it reduces, if any.
data Entry { adjustment: Text, charge: Text?, share: Int }

// Each line's shares so far, at the line's own position. Its runs have them too, but each run lists
// them all again, which would make a line with many adjustments slow to read.
pub type Ledger { is_kept: Bool, lines: List<List<Entry>> }

// An order that names no base never reads its ledger, so nothing is written there.
internal fn Ledger.new(line_count: Size, is_kept: Bool) -> Ledger {
  Ledger { is_kept, lines: List.filled(line_count, List<Entry>()) }
}

// Notes how much of an adjustment each of the `covered` lines has borne.
internal fn Ledger.record(edit self, adjustment: Adjustment, covered: [Int], shares: [Int]) {
  if not @is_kept { return }
  charge = charge_of(adjustment)
  for index, at in covered {
    share = adjustment.kind.sign * shares[index]
    if share != 0 {
      @lines[at].push(Entry { adjustment: adjustment.id, charge, share })
    }
  }
}

// A charge that's made on another is a charge of its own.
fn charge_of(adjustment: Adjustment) -> Text? {
  if adjustment.kind is :charge { return adjustment.id }
  if adjustment.base is :on(charge) { charge } else { none }
}

// Returns the footing of each of the `covered` lines.
internal fn Ledger.footings(
  self,
  order: Map<Text, Units>,
  base: Base,
  covered: [Int],
) -> List<Footing> {
  if base is :everything_so_far {
    return covered.map(at => {
      net = order.value_at(at).net()
      Footing { base: net, limit: net }
    })
  }

  names = if base is :leaving_out(ids) { Set.of(ids) } else { Set<Text>() }
  covered.map(at => footing_of(order.value_at(at), @lines[at], base, names))
}

fn footing_of(held: Units, entries: [Entry], base: Base, names: Set<Text>) -> Footing {
  var counted = i128(if base is :on(_) { 0 } else { held.value() }), protected = i128(0)
  for entry in entries {
    match role_of(entry, base, names) {
      :counted => counted += entry.share
      :protected => protected += entry.share
      :ignored => {}
    }
  }

  cents = max(counted, 0)
  Footing { base: Int(cents), limit: Int(min(cents, max(held.net() - protected, 0))) }
}

// A share that's left out is protected if it's part of a charge that's left out.
type Role = counted | protected | ignored

// `names` has the ids that the base lists, since there can be as many as there are lines.
fn role_of(entry: Entry, base: Base, names: Set<Text>) -> Role {
  match base {
    :everything_so_far => :counted
    :leaving_out(_) if entry.charge is some(charge) and names.has(charge) => :protected
    :leaving_out(_) => if names.has(entry.adjustment) { :ignored } else { :counted }
    :on(charge) if entry.charge == charge => :counted
    :on(_) | :list_value => if entry.charge is none { :ignored } else { :protected }
  }
}
