// Pushes stacked, overlapping discounts and charges down to single units, so that any portion of an
// order can later be split off with exactly its own share. Start with `spread`.

pub module

import ./amounts
import ./division { Stake }
import ./portion { grand_total }
import ./terms
import ./units

pub type Amount = amounts.Amount
pub type Quantity = amounts.Quantity
pub type Weight = terms.Weight
pub type Value = terms.Value
pub type Line = terms.Line
pub type Kind = terms.Kind
pub type Percent = terms.Percent
pub type Extent = terms.Extent
pub type Scope = terms.Scope
pub type Basis = terms.Basis
pub type Adjustment = terms.Adjustment
pub type SpreadError = terms.SpreadError
pub type Portion = portion.Portion
pub type Pick = portion.Pick
pub type SplitError = portion.SplitError
pub type Units = units.Units
pub type Run = units.Run
pub type RunLength = units.RunLength
pub type Share = units.Share
pub type Figure = units.Figure

const hundred_percent: Percent = 100

// Applies the adjustments in order. Returns the whole order, and the unused part of each adjustment
// that has one, by the adjustment's id.
pub fn spread(lines: [Line], adjustments: [Adjustment]) -> (Portion, Map<Text, Amount>)
    fails SpreadError {
  // The order has every line, with the quantity and the value that it was given.
  claim if succeeds { holds_lines(result.0.lines, lines) }

  claim if succeeds {
    every adjustment in adjustments { is_accounted_for(result.0.lines, result.1, adjustment) }
  }

  var order = units_of(lines)
  var gross = order.map((_, line) => line.value()).sum()
  var applied = Set<Text>(), unused = Map<Text, Amount>()
  for done, adjustment in adjustments {
    invariant holds_lines(order, lines)
    invariant every earlier in adjustments[..done] {
      applied.has(earlier.id) and is_accounted_for(order, unused, earlier)
    }

    invariant every id: Text {
      applied.has(id) or (not unused.has(id) and has_no_share(order, id))
    }

    if not applied.add(adjustment.id) { fail :duplicate_adjustment(adjustment.id) }
    amount = amount_of(order, adjustment)
    if adjustment.kind is :charge { gross = plus(gross, amount) }
    left = apply(edit order, lines, adjustment, amount)
    if left > 0 { unused[adjustment.id] = left }
  }

  (Portion.new(order), unused)
}

// Returns the units of each line, at the line's own position. It checks that the order's totals fit
// in an Int, so that those of any part of it do.
fn units_of(lines: [Line]) -> Map<Text, Units> fails SpreadError {
  claim if succeeds { holds_lines(result, lines) }
  claim if succeeds {
    every id: Text { has_no_share(result, id) }
  }

  var order = Map<Text, Units>(), total_quantity = 0, total_value = 0, total_weight = 0
  for line in lines {
    if order.has(line.id) { fail :duplicate_line(line.id) }
    value = match line.value {
      :per_unit(amount) => times(line.quantity, amount)
      :total(amount) => amount
    }

    if line.quantity == 0 and value > 0 { fail :value_without_units(line.id) }
    total_quantity = plus(total_quantity, line.quantity)
    total_value = plus(total_value, value)
    if line.unit_weight is some(weight) {
      total_weight = plus(total_weight, times(line.quantity, weight))
    }

    order[line.id] = Units.new(line.quantity, value)
  }

  order
}

fn amount_of(order: Map<Text, Units>, adjustment: Adjustment) -> Amount fails SpreadError {
  claim if succeeds and adjustment.amount is :fixed(amount) { result == amount }

  match adjustment.amount {
    :fixed(amount) => amount
    :percent(rate) => {
      base = positions_in_scope(order, adjustment).sum(at => order.value_at(at).net())
      base.mul_div(rate.units, hundred_percent.units, :half_up) else fail :too_large
    }
  }
}

// Applies one adjustment, and returns the part of it that couldn't be used.
fn apply(
  edit order: Map<Text, Units>,
  lines: [Line],
  adjustment: Adjustment,
  amount: Amount,
) -> Amount fails SpreadError {
  proved require order.size == lines.size, has_no_share(order, adjustment.id)
  claim if succeeds { result <= amount }
  claim order.keys() == (old order).keys()

  // The lines outside its scope are left just as they were.
  claim every at in 0..order.size {
    adjustment.scope.covers(order.key_at(at)) or order.value_at(at) == (old order).value_at(at)
  }

  // It changes nothing but the net and its own shares.
  claim every at in 0..order.size {
    every figure: Figure {
      figure.part_of(adjustment.id, 1) == 1
        or order.value_at(at).total(figure) == (old order).value_at(at).total(figure)
    }
  }

  claim if succeeds {
    every figure: Figure {
      grand_total(order, figure)
        == grand_total(old order, figure)
          + figure.part_of(adjustment.id, adjustment.kind.sign * (amount - result))
    }
  }

  // A part is unused only if no line in scope can bear any more.
  claim if succeeds and result > 0 {
    every at in 0..order.size {
      if adjustment.scope.covers(order.key_at(at)) {
        room_in(order.value_at(at), adjustment.kind, amount) == 0
      }
    }
  }

  covered = positions_in_scope(order, adjustment)
  stakes = covered.map(at => stake_of(lines[at], order.value_at(at), adjustment, amount))
  shares = division.divide(amount, stakes)
  prove if shares.sum() < amount {
    every index in 0..covered.size { shares[index] == stakes[index].room }
  }

  for index, at in covered {
    invariant order.keys() == (old order).keys()
    invariant every other in 0..order.size {
      covered[..index].has(other) or order.value_at(other) == (old order).value_at(other)
    }

    invariant every done in 0..index {
      every figure: Figure {
        order.value_at(covered[done]).total(figure)
          == (old order).value_at(covered[done]).total(figure)
            + figure.part_of(adjustment.id, adjustment.kind.sign * shares[done])
      }
    }

    invariant every figure: Figure {
      grand_total(order, figure)
        == grand_total(old order, figure)
          + figure.part_of(adjustment.id, adjustment.kind.sign * shares[..index].sum())
    }

    order.value_at(at).adjust(adjustment.id, adjustment.kind.sign * shares[index])
  }

  prove every at in covered {
    shares.sum() == amount or room_in(order.value_at(at), adjustment.kind, amount) == 0
  }

  amount - shares.sum()
}

// Returns the positions in rising order, so that it doesn't matter how a scope lists its lines.
fn positions_in_scope(order: Map<Text, Units>, adjustment: Adjustment) -> List<Int>
    fails SpreadError {
  claim if succeeds {
    every at in result { 0 <= at < order.size }
  }

  claim if succeeds {
    every i in 0..result.size {
      every j in 0..i { result[j] < result[i] }
    }
  }

  claim if succeeds {
    every at in 0..order.size { result.has(at) == adjustment.scope.covers(order.key_at(at)) }
  }

  :only(ids) = adjustment.scope else return List.filled_by(order.size, at => at)
  var positions = List<Int>()
  for id in ids {
    positions.push(order.position(id) else fail :unknown_line(adjustment.id, id))
  }

  positions.sort()
  positions.dedup()
  positions
}

fn stake_of(line: Line, held: Units, adjustment: Adjustment, amount: Amount) -> Stake
    fails SpreadError {
  claim if succeeds {
    result.room == room_in(held, adjustment.kind, amount)
      and result.quantity == held.total(:quantity)
  }

  claim if succeeds { result.quantity > 0 or result.room == 0 }

  quantity = held.quantity()
  net = held.net()
  measure = match adjustment.basis {
    :value => net
    :count => quantity
    :weight => quantity * (line.unit_weight else fail :no_weight(adjustment.id, line.id))
  }

  room = match adjustment.kind {
    :reduction => net
    :charge => if quantity > 0 { amount } else { 0 }
  }

  Stake { measure, quantity, room }
}

fn plus(a: Int, b: Int) -> Int fails SpreadError { a.checked_add(b) else fail :too_large }
fn times(a: Int, b: Int) -> Int fails SpreadError { a.checked_mul(b) else fail :too_large }

// The claims are written in terms of these definitions, which are never compiled.

pub spec fn holds_lines(order: Map<Text, Units>, lines: [Line]) -> Bool {
  order.size == lines.size and every at, line in lines {
    order.key_at(at) == line.id
      and order.value_at(at).total(:quantity) == line.quantity
      and order.value_at(at).total(:value) == line.whole_value()
  }
}

// Only lines in scope have a share, and the shares and the unused part of a fixed amount add up to
// it.
pub spec fn is_accounted_for(
  order: Map<Text, Units>,
  unused: Map<Text, Amount>,
  adjustment: Adjustment,
) -> Bool {
  added = grand_total(order, :share(adjustment.id))
  used = if adjustment.kind is :charge { added } else { -added }
  adds_up = if adjustment.amount is :fixed(amount) {
    used + (unused.get(adjustment.id) else 0) == amount
  } else {
    true
  }

  used >= 0 and adds_up and every at in 0..order.size {
    adjustment.scope.covers(order.key_at(at))
      or order.value_at(at).total(:share(adjustment.id)) == 0
  }
}

spec fn has_no_share(order: Map<Text, Units>, adjustment: Text) -> Bool {
  grand_total(order, :share(adjustment)) == 0
    and every at in 0..order.size { order.value_at(at).total(:share(adjustment)) == 0 }
}

spec fn room_in(held: Units, kind: Kind, amount: Int) -> Int {
  match kind {
    :reduction => held.total(:net)
    :charge => if held.total(:quantity) > 0 { amount } else { 0 }
  }
}
