// Pushes stacked, overlapping discounts and charges down to single units, so that any portion of an
// order can later be split off with exactly its own share. Start with `spread`.

pub module

part rules, proofs/apportion

import ./amounts
import ./bases {
  Footing, Ledger, are_footings, bases_in, gross_of, histories_of, history_of, limits_in,
}
import ./division { Allotment, Stake, allotments_of, is_division }
import ./portion { grand_total }
import ./terms { are_rising_positions, is_spared }
import ./units

pub type Amount = amounts.Amount
pub type Quantity = amounts.Quantity
pub type Weight = terms.Weight
pub type Value = terms.Value
pub type Line = terms.Line
pub type Kind = terms.Kind
pub type Percent = terms.Percent
pub type Extent = terms.Extent
pub type Scope = terms.Scope
pub type Basis = terms.Basis
pub type Base = terms.Base
pub type Adjustment = terms.Adjustment
pub type SpreadError = terms.SpreadError
pub type Portion = portion.Portion
pub type Pick = portion.Pick
pub type SplitError = portion.SplitError
pub type CancelError = portion.CancelError
pub type Units = units.Units
pub type Run = units.Run
pub type RunLength = units.RunLength
pub type Share = units.Share
pub type Figure = units.Figure
pub type Way = division.Way
pub type History = bases.History
pub type Step = bases.Step

const hundred_percent: Percent = 100

// Applies the adjustments in order. Returns the whole order, and the unused part of each adjustment
// that has one, by the adjustment's id.
pub fn spread(lines: [Line], adjustments: [Adjustment]) -> (Portion, Map<Text, Amount>)
    fails SpreadError {
  // It's refused only for a fault that it really has, and is never accepted with one.
  claim if fails problem { has_fault(lines, adjustments, problem) }
  claim if succeeds { makes_sense(lines, adjustments) and has_small_counts(lines) }
  claim if succeeds { has_sound_bases(adjustments) }
  claim terminates
  claim never panics

  // The order has every line, with the quantity and the value that it was given.
  claim if succeeds { holds_lines(result.0.lines, lines) }

  // Each adjustment is on the lines in its scope, but for a part that they couldn't bear.
  claim if succeeds {
    every at, adjustment in adjustments {
      is_accounted_for(
        adjustment,
        lines,
        outcome_of(result.0.lines, result.1, adjustments[..at], adjustment.id),
      )
    }
  }

  // It's divided among them in one of two ways: what a line can't bear moves to the others, or for
  // a percentage off by value, it doesn't. Either way, each share is within a cent of exact.
  claim if succeeds {
    every at, adjustment in adjustments {
      outcome = outcome_of(result.0.lines, result.1, adjustments[..at], adjustment.id)
      is_divided(way_due(adjustment), adjustment, lines, outcome)
    }
  }

  // With the default base the two ways agree, since the lines reach their limits together, at 100%.
  claim if succeeds {
    every at, adjustment in adjustments {
      outcome = outcome_of(result.0.lines, result.1, adjustments[..at], adjustment.id)
      if adjustment.base is :everything_so_far { is_divided(:moving, adjustment, lines, outcome) }
    }
  }

  // No reduction takes more from a line than its base, or uses up a charge that it leaves out.
  claim if succeeds {
    every at, adjustment in adjustments {
      keeps_to_its_base(
        adjustment,
        outcome_of(result.0.lines, result.1, adjustments[..at], adjustment.id),
      )
    }
  }

  // So in the end, each line pays in full any charge that all the later reductions leave out.
  claim if succeeds {
    every _, held in result.0.lines { pays_spared_charges(held, adjustments) }
  }

  // Each unit is less than a cent from an equal part of its line, in value, net and every share.
  claim if succeeds {
    every at, line in lines {
      every figure: Figure {
        result.0.lines.value_at(at).shares_equally(figure, line.quantity)
      }
    }
  }

  // No reduction raises a unit, no charge lowers one, and neither touches one that it doesn't
  // cover.
  claim if succeeds {
    every adjustment in adjustments { harms_no_unit(adjustment, result.0.lines) }
  }

  // Each unit lists its shares in the order of the adjustments, and none takes it below zero.
  claim if succeeds {
    every _, held in result.0.lines {
      every run in held.runs { has_history(run, adjustments) }
    }
  }

  // Each line records that order, of the adjustments that it has a share of.
  claim if succeeds {
    every _, held in result.0.lines { records_order(held, adjustments) }
  }

  claim if succeeds {
    every id, cents in result.1 {
      cents > 0 and adjustments.any(adjustment => adjustment.id == id)
    }
  }

  var order = units_of(lines)
  names_a_base = adjustments.any(adjustment => adjustment.base is not :everything_so_far)
  if names_a_base { check_bases(adjustments) }
  values = order.map((_, line) => line.value())
  prove values.map(value => Int(value)) == totals(order, :value)
  prove values.sum() == grand_total(order, :value)
  var gross = values.sum()
  var ledger = Ledger.new(lines.size, is_kept: names_a_base)
  proof bases.blank_ledger_matches(ledger, order)
  proof gross_starts_at_value(order)
  var applied = Set<Text>(), unused = Map<Text, Amount>()
  for done, adjustment in adjustments {
    invariant holds_lines(order, lines)
    invariant is_spread(order, unused, lines, adjustments[..done])
    invariant every id: Text { applied.has(id) == has_id(adjustments[..done], id) }
    invariant makes_sense(lines, adjustments[..done])
    invariant ledger.is_kept == names_a_base and ledger.earlier == adjustments[..done]
    invariant ledger.matches(order)
    invariant gross_of(histories_of(order, adjustments[..done]))
      <= gross
      <= most_worth(lines, adjustments[..done])

    proof amount_is_at_most(order, lines, adjustments, done)
    if not applied.add(adjustment.id) { fail :duplicate_adjustment(adjustment.id) }
    proof sound_base_can_follow(adjustments, done)
    amount = amount_of(order, ledger, adjustment)
    if adjustment.kind is :charge { gross = plus(gross, amount) }
    spec before = order
    spec unused_before = unused
    left = apply(edit order, edit ledger, lines, adjustment, amount)
    if left > 0 { unused[adjustment.id] = left }
    proof gross_grows_by_charges(before, order, lines, adjustments[..done], adjustment, left)

    // Without this step, only the longer search finds that the order still has its lines.
    proof lines_stay(before, order, lines, adjustment.id)
    proof sense_goes_on(lines, adjustments[..done], adjustment)
    proof spreading_goes_on(
      before,
      unused_before,
      order,
      unused,
      lines,
      adjustments[..done],
      adjustment,
      left,
    )
  }

  proof units_follow_their_lines(order, unused, lines, adjustments)
  proof charges_are_spared(order, unused, ledger, lines, adjustments)
  (Portion.new(order), unused)
}

// Returns the units of each line, at the line's own position. It checks that the order's totals fit
// in an Int, so that those of any part of it do.
fn units_of(lines: [Line]) -> Map<Text, Units> fails SpreadError {
  claim if fails problem { has_fault(lines, [], problem) }
  claim if succeeds { makes_sense(lines, []) and has_small_counts(lines) }
  claim if succeeds { holds_lines(result, lines) }
  claim if succeeds {
    grand_total(result, :value) == lines.sum(line => line.whole_value()) <= Int.max_value()
  }

  claim if succeeds {
    every _, held in result { held.is_unadjusted() }
  }

  var order = Map<Text, Units>(), total_quantity = 0, total_value = 0, total_weight = 0
  for done, line in lines {
    invariant holds_lines(order, lines[..done]) and makes_sense(lines[..done], [])
    invariant total_quantity == lines[..done].sum(each => each.quantity)
    invariant total_value == lines[..done].sum(each => each.whole_value())
    invariant total_weight == lines[..done].sum(each => each.whole_weight())
    invariant grand_total(order, :value) == total_value

    if order.has(line.id) { fail :duplicate_line(line.id) }
    value = match line.value {
      :per_unit(amount) => times(line.quantity, amount)
      :total(amount) => amount
    }

    if line.quantity == 0 and value > 0 { fail :value_without_units(line.id) }
    total_quantity = plus(total_quantity, line.quantity)
    total_value = plus(total_value, value)
    if line.unit_weight is some(weight) {
      total_weight = plus(total_weight, times(line.quantity, weight))
    }

    order[line.id] = Units.new(line.quantity, value)
  }

  order
}

// Refuses a base that leaves out an unknown id, or is on something that isn't an earlier charge.
fn check_bases(adjustments: [Adjustment]) fails SpreadError {
  claim if fails problem { has_wrong_base(adjustments, problem) }
  claim if succeeds { has_sound_bases(adjustments) }

  known = Set.of(adjustments.map(adjustment => adjustment.id))
  var charges = Set<Text>()
  for done, adjustment in adjustments {
    invariant every id: Text { charges.has(id) == has_charge(adjustments[..done], id) }
    invariant every at in 0..done { has_sound_base(adjustments, at) }

    match adjustment.base {
      :everything_so_far | :list_value => {}
      :leaving_out(ids) => for id in ids {
        if not known.has(id) { fail :unknown_adjustment(adjustment.id, id) }
      }
      :on(id) => if not charges.has(id) { fail :no_earlier_charge(adjustment.id, id) }
    }

    if adjustment.kind is :charge { charges.add(adjustment.id) }
  }
}

fn amount_of(order: Map<Text, Units>, ledger: Ledger, adjustment: Adjustment) -> Amount
    fails SpreadError {
  spec histories = histories_of(order, ledger.earlier)
  proved require ledger.matches(order), ledger.is_kept or adjustment.base is :everything_so_far
  proved require gross_of(histories) <= Int.max_value()
  spec line_bases = bases_in(histories, adjustment.base)
  spec due = amount_due(adjustment, order.keys(), line_bases)
  claim if succeeds { result == due }
  claim if fails problem {
    names_unknown_line(problem, adjustment, order)
      or (problem is :too_large and due > Int.max_value())
  }

  match adjustment.amount {
    :fixed(amount) => amount
    :percent(rate) => {
      proof scope_is_worth_no_more(order, ledger.earlier, adjustment)
      covered = positions_in_scope(order, adjustment)
      parts = ledger.footings(order, adjustment.base, covered).map(footing => footing.base)
      prove parts.map(part => Int(part)) == covered.map(at => line_bases.get(at) else 0)
      prove parts.sum() == sum_at(line_bases, covered)
      base = parts.sum()
      prove due == percent_of(base, rate)
      base.mul_div(rate.units, hundred_percent.units, :half_up) else fail :too_large
    }
  }
}

// Applies one adjustment, and returns the part of it that couldn't be used.
fn apply(
  edit order: Map<Text, Units>,
  edit ledger: Ledger,
  lines: [Line],
  adjustment: Adjustment,
  amount: Amount,
) -> Amount fails SpreadError {
  proved require holds_lines(order, lines), has_small_counts(lines)
  proved require ledger.matches(order), ledger.is_kept or adjustment.base is :everything_so_far
  proved require bases.can_follow(ledger.earlier, adjustment)
  proved require gross_of(histories_of(order, ledger.earlier))
      + (if adjustment.kind is :charge { amount } else { 0 })
    <= Int.max_value()
  proved require every _, held in order {
    held.total(:share(adjustment.id)) == 0 and not held.adjustments.has(adjustment.id)
  }

  proved require amount == amount_due(
    adjustment,
    order.keys(),
    bases_in(histories_of(order, ledger.earlier), adjustment.base),
  )
  spec earlier = old ledger.earlier
  claim if fails problem { is_wrong_with(adjustment, lines, problem) }
  claim if succeeds { suits(adjustment, lines) }
  claim if succeeds { is_adjusted(order, old order, adjustment.id) }
  claim if succeeds {
    is_right(adjustment, lines, outcome_of_step(old order, order, earlier, adjustment.id, result))
  }

  claim if succeeds {
    ledger.matches(order)
      and ledger.is_kept == old ledger.is_kept
      and ledger.earlier == earlier + [adjustment]
  }

  covered = positions_in_scope(order, adjustment)
  footings = ledger.footings(order, adjustment.base, covered)
  stakes = stakes_of(lines, adjustment, amount, covered, footings)
  proof stakes_can_be_divided(order, ledger, lines, adjustment, footings, stakes)
  shares = division.divide(way_of(adjustment), amount, stakes)
  give_shares(edit order, adjustment, covered, shares)
  ledger.record(adjustment, covered, shares)
  proof shares_are_right(old order, order, lines, earlier, adjustment, footings, stakes, shares)
  proof bases.ledger_goes_on(old ledger, old order, ledger, order, adjustment, covered, shares)
  amount - shares.sum()
}

// A percentage off that goes by value is a promise about each line's price, which moving would turn
// into a larger one.
fn way_of(adjustment: Adjustment) -> Way {
  claim result == way_due(adjustment)

  match (adjustment.kind, adjustment.amount, adjustment.basis) {
    (:reduction, :percent(_), :value) => :staying
    else => :moving
  }
}

// Gives each of the `covered` lines its share, which the line deals out to its units.
fn give_shares(
  edit order: Map<Text, Units>,
  adjustment: Adjustment,
  covered: [Int],
  shares: [Int],
) {
  proved require shares.size == covered.size, are_rising_positions(covered, order.size)
  proved require every index, at in covered {
    order.value_at(at).can_take(adjustment.id, adjustment.kind.sign * shares[index])
  }

  claim is_adjusted(order, old order, adjustment.id)
  claim has_got_shares(order, old order, adjustment, covered, shares)

  for index, at in covered {
    invariant order.keys() == (old order).keys()
    invariant every other in 0..order.size {
      covered[..index].has(other) or order.value_at(other) == (old order).value_at(other)
    }

    invariant every done in 0..index {
      order.value_at(covered[done]).is_adjusted((old order).value_at(covered[done]), adjustment.id)
        and order.value_at(covered[done]).total(:share(adjustment.id))
          == adjustment.kind.sign * shares[done]
    }

    invariant grand_total(order, :share(adjustment.id))
      == grand_total(old order, :share(adjustment.id))
        + adjustment.kind.sign * shares[..index].sum()

    order.value_at(at).adjust(adjustment.id, adjustment.kind.sign * shares[index])
  }
}

// Returns the positions in rising order, so that it doesn't matter how a scope lists its lines.
fn positions_in_scope(order: Map<Text, Units>, adjustment: Adjustment) -> List<Int>
    fails SpreadError {
  claim if fails problem { names_unknown_line(problem, adjustment, order) }
  claim if succeeds and adjustment.scope is :only(ids) {
    every id in ids { order.has(id) }
  }

  claim if succeeds { are_rising_positions(result, order.size) }
  claim if succeeds {
    every at in 0..order.size { result.has(at) == adjustment.scope.covers(order.key_at(at)) }
  }

  claim if succeeds { result == adjustment.scope.positions(order.keys()) }

  :only(ids) = adjustment.scope else return List.filled_by(order.size, at => at)
  var positions = List<Int>()
  for id in ids {
    positions.push(order.position(id) else fail :unknown_line(adjustment.id, id))
  }

  positions.sort()
  positions.dedup()
  proof rising_positions_are_the_scopes(positions, adjustment.scope, order.keys())
  positions
}

fn stakes_of(
  lines: [Line],
  adjustment: Adjustment,
  amount: Amount,
  covered: [Int],
  footings: [Footing],
) -> List<Stake> fails SpreadError {
  proved require has_small_counts(lines), are_rising_positions(covered, lines.size)
  proved require footings.size == covered.size
  claim if succeeds {
    are_stakes(result, lines, adjustment, amount, covered, footings)
  }

  claim if succeeds {
    every at in covered {
      not (adjustment.basis is :weight and lines[at].unit_weight is none)
    }
  }

  claim if fails problem {
    adjustment.basis is :weight and any at in covered {
      lines[at].unit_weight is none and problem == :no_weight(adjustment.id, lines[at].id)
    }
  }

  claim never panics

  var stakes = List<Stake>()
  for index, at in covered {
    invariant are_stakes(stakes, lines, adjustment, amount, covered[..index], footings[..index])

    stakes.push(stake_of(lines[at], footings[index], adjustment, amount))
  }

  stakes
}

fn stake_of(line: Line, footing: Footing, adjustment: Adjustment, amount: Amount) -> Stake
    fails SpreadError {
  proved require line.whole_weight() <= Int.max_value()
  claim fails == (adjustment.basis is :weight and line.unit_weight is none)
  claim if fails problem { problem == :no_weight(adjustment.id, line.id) }
  claim if succeeds { is_stake(result, line, footing, adjustment, amount) }

  quantity = line.quantity
  measure = match adjustment.basis {
    :value => footing.base
    :count => quantity
    :weight => quantity * (line.unit_weight else fail :no_weight(adjustment.id, line.id))
  }

  room = match adjustment.kind {
    :reduction => footing.limit
    :charge => if quantity > 0 { amount } else { 0 }
  }

  Stake { measure, quantity, room }
}

fn plus(a: Int, b: Int) -> Int fails SpreadError { a.checked_add(b) else fail :too_large }
fn times(a: Int, b: Int) -> Int fails SpreadError { a.checked_mul(b) else fail :too_large }
