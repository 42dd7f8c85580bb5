// The definitions that the claims of `spread` are written in. They're never compiled.

part of apportion

pub spec fn holds_lines(order: Map<Text, Units>, lines: [Line]) -> Bool {
  order.size == lines.size and every at, line in lines {
    order.key_at(at) == line.id
      and order.value_at(at).total(:quantity) == line.quantity
      and order.value_at(at).total(:value) == line.whole_value()
  }
}

// What came of one adjustment.
pub spec data Outcome {
  histories: List<History>,  // what each line had been through just before it
  shares: List<Int>,         // what it adds to each line
  unused: Int,
}

// Reads an adjustment's outcome from what `spread` returned.
pub spec fn outcome_of(
  order: Map<Text, Units>,
  unused: Map<Text, Amount>,
  earlier: [Adjustment],
  id: Text,
) -> Outcome {
  Outcome {
    histories: histories_of(order, earlier),
    shares: totals(order, :share(id)),
    unused: unused.get(id) else 0,
  }
}

pub spec fn totals(order: Map<Text, Units>, figure: Figure) -> [Int] {
  order.values().map(held => held.total(figure))
}

// What an adjustment comes to, on lines that have these ids and bases.
pub spec fn amount_due(adjustment: Adjustment, ids: [Text], line_bases: [Int]) -> Int {
  match adjustment.amount {
    :fixed(amount) => amount
    :percent(rate) => percent_of(sum_at(line_bases, adjustment.scope.positions(ids)), rate)
  }
}

pub spec fn sum_at(amounts: [Int], positions: [Int]) -> Int {
  positions.sum(at => amounts.get(at) else 0)
}

// A Percent has four places, so its units are millionths.
pub spec fn percent_of(cents: Int, rate: Percent) -> Int {
  (cents * rate.units + 500_000) / 1_000_000
}

// How much of an adjustment a share uses up.
pub spec fn borne(kind: Kind, share: Int) -> Int {
  if kind is :charge { share } else { -share }
}

// The shares and the unused part add up to the amount. Only lines in scope have a share, and none
// goes the wrong way or is over its limit.
pub spec fn is_accounted_for(adjustment: Adjustment, lines: [Line], outcome: Outcome) -> Bool {
  opaque
  amount =
    amount_due(adjustment, lines.map(line => line.id), bases_in(outcome.histories, adjustment.base))
  outcome.shares.size == lines.size
    and outcome.histories.size == lines.size
    and borne(adjustment.kind, outcome.shares.sum()) + outcome.unused == amount
    and every at, line in lines {
      share = outcome.shares[at]
      limit = outcome.histories[at].limit(adjustment.base)
      if adjustment.scope.covers(line.id) {
        borne(adjustment.kind, share) >= 0 and -share <= limit
      } else {
        share == 0
      }
    }
}

// A percentage off that goes by value stays on its own lines, and any other adjustment moves.
pub spec fn way_due(adjustment: Adjustment) -> Way {
  is_percent_off = adjustment.kind is :reduction and adjustment.amount is :percent(_)
  if is_percent_off and adjustment.basis is :value { :staying } else { :moving }
}

// Whether the adjustment was divided in this way among the lines in its scope. `is_division` says
// what each way means.
pub spec fn is_divided(way: Way, adjustment: Adjustment, lines: [Line], outcome: Outcome) -> Bool {
  opaque
  amount =
    amount_due(adjustment, lines.map(line => line.id), bases_in(outcome.histories, adjustment.base))
  is_division(way, amount, allotments(adjustment, lines, outcome))
}

// A shorter way for an importer's claims to ask that of just the adjustments that stay.
pub spec fn stays_on_its_lines(adjustment: Adjustment, lines: [Line], outcome: Outcome) -> Bool {
  way_due(adjustment) is :moving or is_divided(:staying, adjustment, lines, outcome)
}

// The stake and the share of each line in scope. A reduction has room up to the line's limit,
// and any line that has units has room for the whole of a charge.
internal spec fn allotments(
  adjustment: Adjustment,
  lines: [Line],
  outcome: Outcome,
) -> [Allotment] {
  ids = lines.map(line => line.id)
  line_bases = bases_in(outcome.histories, adjustment.base)
  amount = amount_due(adjustment, ids, line_bases)
  adjustment.scope.positions(ids).map(at => {
    line = lines[at]
    Allotment {
      measure: measure_of(adjustment.basis, line, line_bases.get(at) else 0),
      quantity: line.quantity,
      room: if adjustment.kind is :reduction {
        limits_in(outcome.histories, adjustment.base).get(at) else 0
      } else if line.quantity > 0 {
        amount
      } else {
        0
      },
      share: borne(adjustment.kind, outcome.shares.get(at) else 0),
    }
  })
}

pub spec fn measure_of(basis: Basis, line: Line, base: Int) -> Int {
  match basis {
    :value => base
    :count => line.quantity
    :weight => line.whole_weight()
  }
}

// If it takes anything from a line, that's no more than its base, and the line is still worth
// what's left of the charges that it leaves out.
pub spec fn keeps_to_its_base(adjustment: Adjustment, outcome: Outcome) -> Bool {
  opaque
  outcome.shares.size == outcome.histories.size and every at, history in outcome.histories {
    taken = -outcome.shares[at]
    taken <= 0
      or (taken <= history.base(adjustment.base)
        and history.worth() - taken >= history.floor(adjustment.base))
  }
}

pub spec fn pays_spared_charges(held: Units, adjustments: [Adjustment]) -> Bool {
  opaque
  every at, charge in adjustments {
    if is_spared(adjustments, at) { held.total(:net) >= held.total(:share(charge.id)) }
  }
}

pub spec fn harms_no_unit(adjustment: Adjustment, order: Map<Text, Units>) -> Bool {
  opaque
  every line, held in order {
    every run in held.runs {
      share = run.figure(:share(adjustment.id))
      borne(adjustment.kind, share) >= 0 and (share == 0 or adjustment.scope.covers(line))
    }
  }
}

// The unit lists just the adjustments that it has a share of, once each and in order. It's at zero
// or above after each of them, and at its net after the last.
pub spec fn has_history(run: Run, adjustments: [Adjustment]) -> Bool {
  opaque
  touching = adjustments.filter(adjustment => run.figure(:share(adjustment.id)) != 0)
  run.shares.map(share => share.adjustment) == touching.map(adjustment => adjustment.id)
    and unit_worth_after(run, adjustments) == run.net
    and every done in 0..=adjustments.size { unit_worth_after(run, adjustments[..done]) >= 0 }
}

pub spec fn records_order(held: Units, adjustments: [Adjustment]) -> Bool {
  held.adjustments
    == adjustments.map(adjustment => adjustment.id).filter(id => held.total(:share(id)) != 0)
}

pub spec fn unit_worth_after(run: Run, adjustments: [Adjustment]) -> Int {
  run.value + adjustments.sum(adjustment => run.figure(:share(adjustment.id)))
}

pub spec fn has_id(adjustments: [Adjustment], id: Text) -> Bool {
  any adjustment in adjustments { adjustment.id == id }
}

pub spec fn has_charge(adjustments: [Adjustment], id: Text) -> Bool {
  any adjustment in adjustments { adjustment.is_charge(id) }
}

pub spec fn has_line(lines: [Line], id: Text) -> Bool {
  any line in lines { line.id == id }
}

// No id is repeated, each value has units to carry it, and each adjustment suits the lines.
pub spec fn makes_sense(lines: [Line], adjustments: [Adjustment]) -> Bool {
  opaque
  (every at, line in lines {
    not has_line(lines[..at], line.id) and (line.quantity > 0 or line.whole_value() == 0)
  })
    and every at, adjustment in adjustments {
      not has_id(adjustments[..at], adjustment.id) and suits(adjustment, lines)
    }
}

// It names only real lines, and those that it covers by weight have one.
pub spec fn suits(adjustment: Adjustment, lines: [Line]) -> Bool {
  is_known = if adjustment.scope is :only(ids) {
    every id in ids { has_line(lines, id) }
  } else {
    true
  }

  is_known and every line in lines { not lacks_weight(adjustment, line) }
}

pub spec fn lacks_weight(adjustment: Adjustment, line: Line) -> Bool {
  adjustment.basis is :weight and adjustment.scope.covers(line.id) and line.unit_weight is none
}

// Whether the order has the fault that a refusal names.
pub spec fn has_fault(lines: [Line], adjustments: [Adjustment], problem: SpreadError) -> Bool {
  match problem {
    :duplicate_line(id) => any at, line in lines { line.id == id and has_line(lines[..at], id) }
    :duplicate_adjustment(id) => any at, adjustment in adjustments {
      adjustment.id == id and has_id(adjustments[..at], id)
    }
    :value_without_units(id) => any line in lines {
      line.id == id and line.quantity == 0 and line.whole_value() > 0
    }
    :unknown_line(_, _) | :no_weight(_, _) => any adjustment in adjustments {
      is_wrong_with(adjustment, lines, problem)
    }
    :too_large => may_be_too_large(lines, adjustments)
    :unknown_adjustment(_, _) | :no_earlier_charge(_, _) => has_wrong_base(adjustments, problem)
  }
}

// Each base leaves out only adjustments of the order, or is on a charge that comes before it.
pub spec fn has_sound_bases(adjustments: [Adjustment]) -> Bool {
  opaque
  every at in 0..adjustments.size { has_sound_base(adjustments, at) }
}

pub spec fn has_sound_base(adjustments: [Adjustment], at: Int) -> Bool {
  adjustment = adjustments.get(at) else return false
  match adjustment.base {
    :everything_so_far | :list_value => true
    :leaving_out(ids) => every id in ids { has_id(adjustments, id) }
    :on(id) => has_charge(adjustments[..at], id)
  }
}

pub spec fn has_wrong_base(adjustments: [Adjustment], problem: SpreadError) -> Bool {
  any at, adjustment in adjustments {
    match problem {
      :unknown_adjustment(id, missing) => id == adjustment.id
        and adjustment.base is :leaving_out(ids)
        and ids.has(missing)
        and not has_id(adjustments, missing)
      :no_earlier_charge(id, charge) => id == adjustment.id
        and adjustment.base == :on(charge)
        and not has_charge(adjustments[..at], charge)
      else => false
    }
  }
}

pub spec fn is_wrong_with(adjustment: Adjustment, lines: [Line], problem: SpreadError) -> Bool {
  match problem {
    :unknown_line(id, missing) => id == adjustment.id
      and adjustment.scope is :only(ids)
      and ids.has(missing)
      and not has_line(lines, missing)
    :no_weight(id, bare) => id == adjustment.id
      and any line in lines { line.id == bare and lacks_weight(adjustment, line) }
    else => false
  }
}

// This is exact if every amount is fixed. It takes a percentage at the most that it could come to.
pub spec fn may_be_too_large(lines: [Line], adjustments: [Adjustment]) -> Bool {
  not has_small_counts(lines)
    or most_worth(lines, adjustments) > Int.max_value()
    or any at, adjustment in adjustments {
      most_due(adjustment, most_worth(lines, adjustments[..at])) > Int.max_value()
    }
}

pub spec fn has_small_counts(lines: [Line]) -> Bool {
  lines.sum(line => line.quantity) <= Int.max_value()
    and lines.sum(line => line.whole_weight()) <= Int.max_value()
}

// What the order would be worth with no reductions, if every charge covered all of it.
pub spec fn most_worth(lines: [Line], adjustments: [Adjustment]) -> Int {
  claim result >= lines.sum(line => line.whole_value()) and result >= 0

  last = adjustments.last() else return lines.sum(line => line.whole_value())
  worth = most_worth(lines, adjustments[..adjustments.size - 1])
  if last.kind is :charge { worth + most_due(last, worth) } else { worth }
}

pub spec fn most_due(adjustment: Adjustment, worth: Int) -> Int {
  match adjustment.amount {
    :fixed(amount) => amount
    :percent(rate) => percent_of(worth, rate)
  }
}
