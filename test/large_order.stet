// Spreads, splits and cancels on an order that's far larger than a real one, to catch work that
// grows with the number of units or with the square of the number of lines.

import apportion { Adjustment, Base, Basis, Line, Pick }

const line_count = 50_000

fn large_lines() -> List<Line> {
  List.filled_by(line_count, at => Line {
    id: "line {at}",
    quantity: 1 + at * 7919 % 1_000_000,
    value: :per_unit(1 + at * 31 % 5000),
    unit_weight: at % 700,
  })
}

// Each line has a reduction of its own, and then some adjustments cover them all. The reductions
// among those are large enough to take many lines to zero.
fn large_adjustments() -> List<Adjustment> {
  own = List.filled_by(line_count, at => Adjustment {
    id: "own {at}",
    kind: :reduction,
    amount: :fixed(at),
    scope: :only(["line {at}"]),
  })

  own + List.filled_by(9, at => Adjustment {
    id: "all {at}",
    kind: if at % 2 == 0 { :reduction } else { :charge },
    amount: :percent(30),
    basis: Basis.all[at % 3],
  })
}

// The same, with every kind of base. Some leave out each line's own reduction, in one long list.
fn with_bases(take adjustments: List<Adjustment>) -> List<Adjustment> {
  own = adjustments[..line_count].map(adjustment => adjustment.id)
  for edit adjustment in adjustments[..line_count] { adjustment.base = :leaving_out(["all 1"]) }
  bases: List<Base> = [:leaving_out(own), :list_value, :on("all 1")]
  for at, edit adjustment in adjustments[line_count..] { adjustment.base = bases[at % 3] }
  adjustments
}

fn run_through(lines: [Line], adjustments: [Adjustment]) {
  start = Clock.monotonic()
  (order, _) = apportion.spread(lines, adjustments)
  Console.print("spread {order.quantity()} units in {Clock.monotonic() - start}")

  var rest = copy order, refunded = 0
  for line in lines {
    refunded += rest.split_off([Pick { line: line.id, quantity: line.quantity / 3 }]).net()
  }

  if refunded + rest.net() != order.net() { panic("the pieces don't add back to the order") }
  Console.print("split off {lines.size} pieces by {Clock.monotonic() - start}")

  // This deals every line again, and names as many ids as there are lines.
  var ids: List<Text> = ["all 0"]
  for at, line in lines {
    if rest.lines[line.id].share_of("own {at}") != 0 { ids.push("own {at}") }
  }

  refunded += rest.cancel(ids).0
  if refunded + rest.net() != order.net() { panic("the refund doesn't add back to the order") }
  Console.print("cancelled {ids.size} adjustments by {Clock.monotonic() - start}")

  // Without the charges, the reductions that follow them are too much for many of the lines.
  var whole = copy order
  charges: List<Text> = ["all 1", "all 3", "all 5"]
  (refund, released) = whole.cancel(charges)
  if released.is_empty() { panic("nothing was released") }
  if refund + released.values().sum() != charges.sum(id => order.share_of(id)) {
    panic("the refund and what's released don't add up to the charges")
  }

  Console.print("released some of {released.size} reductions by {Clock.monotonic() - start}")
}

fn main() {
  run_through(large_lines(), large_adjustments())
  run_through(large_lines(), with_bases(large_adjustments()))
}
