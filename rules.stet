// The definitions that the claims of `spread` are written in. They're never compiled.

part of apportion

pub spec fn holds_lines(order: Map<Text, Units>, lines: [Line]) -> Bool {
  order.size == lines.size and every at, line in lines {
    order.key_at(at) == line.id
      and order.value_at(at).total(:quantity) == line.quantity
      and order.value_at(at).total(:value) == line.whole_value()
  }
}

// What came of one adjustment.
pub spec data Outcome {
  worths: List<Int>,  // what each line was worth just before it
  shares: List<Int>,  // what it adds to each line
  unused: Int,
}

// Reads an adjustment's outcome from what `spread` returned.
pub spec fn outcome_of(
  order: Map<Text, Units>,
  unused: Map<Text, Amount>,
  earlier: [Adjustment],
  id: Text,
) -> Outcome {
  Outcome {
    worths: order.values().map(held => worth_after(held, earlier)),
    shares: totals(order, :share(id)),
    unused: unused.get(id) else 0,
  }
}

pub spec fn worth_after(held: Units, adjustments: [Adjustment]) -> Int {
  held.total(:value) + adjustments.sum(adjustment => held.total(:share(adjustment.id)))
}

pub spec fn totals(order: Map<Text, Units>, figure: Figure) -> [Int] {
  order.values().map(held => held.total(figure))
}

// What an adjustment comes to, on lines that have these ids and worths.
pub spec fn amount_due(adjustment: Adjustment, ids: [Text], worths: [Int]) -> Int {
  match adjustment.amount {
    :fixed(amount) => amount
    :percent(rate) =>
      percent_of(adjustment.scope.positions(ids).sum(at => worths.get(at) else 0), rate)
  }
}

// A Percent has four places, so its units are millionths.
pub spec fn percent_of(cents: Int, rate: Percent) -> Int {
  (cents * rate.units + 500_000) / 1_000_000
}

// How much of an adjustment a share uses up.
pub spec fn borne(kind: Kind, share: Int) -> Int {
  if kind is :charge { share } else { -share }
}

// The shares and the unused part add up to the amount. Only lines in scope have a share, and none
// goes the wrong way. If a part is unused, each of them is down to zero, or has no units to charge.
pub spec fn is_accounted_for(adjustment: Adjustment, lines: [Line], outcome: Outcome) -> Bool {
  opaque
  amount = amount_due(adjustment, lines.map(line => line.id), outcome.worths)
  outcome.shares.size == lines.size
    and outcome.worths.size == lines.size
    and borne(adjustment.kind, outcome.shares.sum()) + outcome.unused == amount
    and every at, line in lines {
      share = outcome.shares[at]
      is_full = if adjustment.kind is :charge {
        line.quantity == 0
      } else {
        outcome.worths[at] + share == 0
      }

      if adjustment.scope.covers(line.id) {
        borne(adjustment.kind, share) >= 0 and (outcome.unused == 0 or is_full)
      } else {
        share == 0
      }
    }
}

// The stake and the share of each line in scope. A reduction has room for what the line was worth,
// and any line that has units has room for the whole of a charge.
internal spec fn allotments(
  adjustment: Adjustment,
  lines: [Line],
  outcome: Outcome,
) -> [Allotment] {
  ids = lines.map(line => line.id)
  amount = amount_due(adjustment, ids, outcome.worths)
  adjustment.scope.positions(ids).map(at => {
    line = lines[at]
    worth = outcome.worths.get(at) else 0
    Allotment {
      measure: measure_of(adjustment.basis, line, worth),
      quantity: line.quantity,
      room: if adjustment.kind is :reduction {
        worth
      } else if line.quantity > 0 {
        amount
      } else {
        0
      },
      share: borne(adjustment.kind, outcome.shares.get(at) else 0),
    }
  })
}

pub spec fn measure_of(basis: Basis, line: Line, worth: Int) -> Int {
  match basis {
    :value => worth
    :count => line.quantity
    :weight => line.quantity * (line.unit_weight else 0)
  }
}

pub spec fn harms_no_unit(adjustment: Adjustment, order: Map<Text, Units>) -> Bool {
  opaque
  every line, held in order {
    every run in held.runs {
      share = run.figure(:share(adjustment.id))
      borne(adjustment.kind, share) >= 0 and (share == 0 or adjustment.scope.covers(line))
    }
  }
}

// The unit lists just the adjustments that it has a share of, once each and in order. It's at zero
// or above after each of them, and at its net after the last.
pub spec fn has_history(run: Run, adjustments: [Adjustment]) -> Bool {
  opaque
  touching = adjustments.filter(adjustment => run.figure(:share(adjustment.id)) != 0)
  run.shares.map(share => share.adjustment) == touching.map(adjustment => adjustment.id)
    and unit_worth_after(run, adjustments) == run.net
    and every done in 0..=adjustments.size { unit_worth_after(run, adjustments[..done]) >= 0 }
}

pub spec fn unit_worth_after(run: Run, adjustments: [Adjustment]) -> Int {
  run.value + adjustments.sum(adjustment => run.figure(:share(adjustment.id)))
}

pub spec fn has_id(adjustments: [Adjustment], id: Text) -> Bool {
  any adjustment in adjustments { adjustment.id == id }
}
