// Works out each line's base for an adjustment, and the most that a reduction may take from it.

part proofs/bases

import ./amounts { Amount }
import ./terms { Adjustment, Base, are_rising_positions, is_spared }
import ./units { Units }

// A line's base, and the `limit` on what a reduction with that base may take from it.
pub data Footing { base: Amount, limit: Amount }

// A line's share of one adjustment, and the charge that it is or that it reduces, if any.
data Entry { adjustment: Text, charge: Text?, share: Int }

// Each line's shares so far, at the line's own position. Its runs have them too, but each run lists
// them all again, which would make a line with many adjustments slow to read.
pub type Ledger {
  pub readonly is_kept: Bool,
  pub readonly earlier: ProofOnly<List<Adjustment>>,
  lines: List<List<Entry>>,
}

// An order that names no base never reads its ledger, so nothing is written there.
internal fn Ledger.new(line_count: Size, is_kept: Bool) -> Ledger {
  claim result.is_kept == is_kept and result.earlier.is_empty() and result.is_blank(line_count)

  Ledger { is_kept, earlier: proof_only([]), lines: List.filled(line_count, List<Entry>()) }
}

// Notes how much of an adjustment each of the `covered` lines has borne.
internal fn Ledger.record(edit self, adjustment: Adjustment, covered: [Int], shares: [Int]) {
  proved require shares.size == covered.size, are_rising_positions(covered, @line_count())
  proved require every share in shares { share >= 0 }
  claim never panics
  claim @is_kept == old @is_kept and @earlier == old @earlier + [adjustment]
  claim @has_recorded(old self, adjustment, covered, shares)

  @earlier = proof_only(@earlier + [adjustment])
  if not @is_kept { return }
  charge = charge_of(adjustment)
  for index, at in covered {
    share = adjustment.kind.sign * shares[index]
    if share != 0 {
      @lines[at].push(Entry { adjustment: adjustment.id, charge, share })
    }
  }
}

// A charge that's made on another is a charge of its own.
fn charge_of(adjustment: Adjustment) -> Text? {
  claim result == own_charge(adjustment)

  if adjustment.kind is :charge { return adjustment.id }
  if adjustment.base is :on(charge) { charge } else { none }
}

// Returns the footing of each of the `covered` lines.
internal fn Ledger.footings(
  self,
  order: Map<Text, Units>,
  base: Base,
  covered: [Int],
) -> List<Footing> {
  proved require @matches(order), @is_kept or base is :everything_so_far
  proved require every at in covered { 0 <= at < order.size }
  proved require gross_of(histories_of(order, @earlier)) <= Int.max_value()
  claim never panics
  claim are_footings(result, histories_of(order, @earlier), base, covered)
  claim if base is :everything_so_far {
    every footing in result { footing.limit == footing.base }
  }

  proof footings_are_right(self, order, base)
  if base is :everything_so_far {
    return covered.map(at => {
      net = order.value_at(at).net()
      Footing { base: net, limit: net }
    })
  }

  names = if base is :leaving_out(ids) { Set.of(ids) } else { Set<Text>() }
  covered.map(at => footing_of(order.value_at(at), @lines[at], base, names))
}

fn footing_of(held: Units, entries: [Entry], base: Base, names: Set<Text>) -> Footing {
  proved require are_names_of(names, base)
  proved require tallied_base(held, entries, base) <= Int.max_value()
  claim never panics
  claim result.base == tallied_base(held, entries, base)
  claim result.limit == tallied_limit(held, entries, base)

  var counted = i128(if base is :on(_) { 0 } else { held.value() }), protected = i128(0)
  spec start = counted
  for done, entry in entries {
    invariant counted == start + tally(entries[..done], base, :counted)

    match role_of(entry, base, names) {
      :counted => counted += entry.share
      :protected => protected += entry.share
      :ignored => {}
    }
  }

  cents = max(counted, 0)
  Footing { base: Int(cents), limit: Int(min(cents, max(held.net() - protected, 0))) }
}

// A share that's left out is protected if it's part of a charge that's left out.
type Role = counted | protected | ignored

// `names` has the ids that the base lists, since there can be as many as there are lines.
fn role_of(entry: Entry, base: Base, names: Set<Text>) -> Role {
  proved require are_names_of(names, base)
  claim result == role(entry.adjustment, entry.charge, base)

  match base {
    :everything_so_far => :counted
    :leaving_out(_) if entry.charge is some(charge) and names.has(charge) => :protected
    :leaving_out(_) => if names.has(entry.adjustment) { :ignored } else { :counted }
    :on(charge) if entry.charge == charge => :counted
    :on(_) | :list_value => if entry.charge is none { :ignored } else { :protected }
  }
}

// The claims are written in terms of these definitions, which are never compiled.

// An adjustment, and what it added to one line.
pub spec data Step { adjustment: Adjustment, share: Int }

// A line's value, and the steps that it has been through so far.
pub spec data History { value: Int, steps: List<Step> }

pub spec fn history_of(held: Units, earlier: [Adjustment]) -> History {
  History {
    value: held.total(:value),
    steps: earlier.map(adjustment => Step { adjustment, share: held.total(:share(adjustment.id)) }),
  }
}

pub spec fn histories_of(order: Map<Text, Units>, earlier: [Adjustment]) -> [History] {
  order.values().map(held => history_of(held, earlier))
}

pub spec fn bases_in(histories: [History], base: Base) -> [Int] {
  histories.map(history => history.base(base))
}

pub spec fn limits_in(histories: [History], base: Base) -> [Int] {
  histories.map(history => history.limit(base))
}

pub spec fn History.worth(self) -> Int { @value + @steps.sum(step => step.share) }

// The line's share of a charge, less the reductions that have been made on it.
pub spec fn left_of(steps: [Step], charge: Text) -> Int {
  steps.sum(step => {
    if step.adjustment.is_charge(charge) or step.adjustment.reduces(charge) {
      step.share
    } else {
      0
    }
  })
}

pub spec fn History.base(self, base: Base) -> Int {
  opaque
  cents = match base {
    :everything_so_far => @worth()
    :leaving_out(ids) => @value
      + @steps.sum(step => if step.adjustment.is_left_out_with(ids) { 0 } else { step.share })
    :list_value => @value
    :on(charge) => left_of(@steps, charge)
  }

  max(cents, 0)
}

// The sum of what's left of the charges that a base leaves out.
pub spec fn History.floor(self, base: Base) -> Int {
  opaque
  @steps.sum(step => if step.is_left_out_charge(base) {
    left_of(@steps, step.adjustment.id)
  } else {
    0
  })
}

pub spec fn Step.is_left_out_charge(self, base: Base) -> Bool {
  @adjustment.kind is :charge and base.leaves_out(@adjustment.id)
}

// The most that a reduction with this base may take from the line.
pub spec fn History.limit(self, base: Base) -> Int {
  min(@base(base), max(@worth() - @floor(base), 0))
}

// Nothing calls this lemma, since it's a result in its own right. README.md rests on it where it
// says that a charge that's left out changes no base or limit, which is part of rule 7 in NOTES.md.
//
// A charge that a base leaves out, and that nothing reduces, changes neither a line's base nor its
// limit, wherever it comes among the line's other steps.
pub proof fn left_out_charge_changes_nothing(
  value: Int,
  before: [Step],
  charge: Step,
  after: [Step],
  base: Base,
) {
  spec id = charge.adjustment.id
  spec with_it = History { value, steps: before + [charge] + after }
  spec without_it = History { value, steps: before + after }

  require charge.is_left_out_charge(base)
  require every step in without_it.steps {
    step.adjustment.id != id and not step.adjustment.reduces(id)
  }

  claim with_it.base(base) == without_it.base(base)
  claim with_it.limit(base) == without_it.limit(base)

  floor_has_the_charge(before, charge, after, base)
  prove with_it.floor(base) == without_it.floor(base) + charge.share
}
