// Pushes stacked, overlapping discounts and charges down to single units, so that any portion of an
// order can later be split off with exactly its own share. Start with `spread`.

pub module

import ./amounts
import ./division { Stake }
import ./portion { grand_total }
import ./terms
import ./units

pub type RunLength = units.RunLength

pub type Figure = units.Figure

pub type Amount = amounts.Amount
pub type Quantity = amounts.Quantity
pub type Weight = terms.Weight
pub type Value = terms.Value
pub type Line = terms.Line
pub type Kind = terms.Kind
pub type Scope = terms.Scope
pub type Basis = terms.Basis
pub type Adjustment = terms.Adjustment
pub type SpreadError = terms.SpreadError
pub type Portion = portion.Portion
pub type Units = units.Units
pub type Run = units.Run
pub type Share = units.Share

// Applies the adjustments in order. Returns the whole order, and the unused part of each adjustment
// that has one, by the adjustment's id.
pub fn spread(lines: [Line], adjustments: [Adjustment]) -> (Portion, Map<Text, Amount>)
    fails SpreadError {
  var order = units_of(lines)
  var gross = order.map((_, line) => line.value()).sum()
  var applied = Set<Text>(), unused = Map<Text, Amount>()
  for adjustment in adjustments {
    if not applied.add(adjustment.id) { fail :duplicate_adjustment(adjustment.id) }
    if adjustment.kind is :charge { gross = plus(gross, adjustment.amount) }
    left = apply(edit order, lines, adjustment)
    if left > 0 { unused[adjustment.id] = left }
  }

  (Portion.new(order), unused)
}

// Returns the units of each line, at the line's own position. It checks that the order's totals fit
// in an Int, so that those of any part of it do.
fn units_of(lines: [Line]) -> Map<Text, Units> fails SpreadError {
  var order = Map<Text, Units>(), total_quantity = 0, total_value = 0, total_weight = 0
  for line in lines {
    if order.has(line.id) { fail :duplicate_line(line.id) }
    value = match line.value {
      :per_unit(amount) => times(line.quantity, amount)
      :total(amount) => amount
    }

    if line.quantity == 0 and value > 0 { fail :value_without_units(line.id) }
    total_quantity = plus(total_quantity, line.quantity)
    total_value = plus(total_value, value)
    if line.unit_weight is some(weight) {
      total_weight = plus(total_weight, times(line.quantity, weight))
    }

    order[line.id] = Units.new(line.quantity, value)
  }

  order
}

// Applies one adjustment, and returns the part of it that couldn't be used.
fn apply(edit order: Map<Text, Units>, lines: [Line], adjustment: Adjustment) -> Amount
    fails SpreadError {
  covered = positions_in_scope(order, adjustment)
  stakes = covered.map(at => stake_of(lines[at], order.value_at(at), adjustment))
  shares = division.divide(adjustment.amount, stakes)
  for index, at in covered {
    order.value_at(at).adjust(adjustment.id, adjustment.kind.sign * shares[index])
  }

  adjustment.amount - shares.sum()
}

// Returns the positions in rising order, so that it doesn't matter how a scope lists its lines.
fn positions_in_scope(order: Map<Text, Units>, adjustment: Adjustment) -> List<Int>
    fails SpreadError {
  :only(ids) = adjustment.scope else return List.filled_by(order.size, at => at)
  var positions = List<Int>()
  for id in ids {
    positions.push(order.position(id) else fail :unknown_line(adjustment.id, id))
  }

  positions.sort()
  positions.dedup()
  positions
}

fn stake_of(line: Line, held: Units, adjustment: Adjustment) -> Stake fails SpreadError {
  quantity = held.quantity()
  net = held.net()
  measure = match adjustment.basis {
    :value => net
    :count => quantity
    :weight => quantity * (line.unit_weight else fail :no_weight(adjustment.id, line.id))
  }

  room = match adjustment.kind {
    :reduction => net
    :charge => if quantity > 0 { adjustment.amount } else { 0 }
  }

  Stake { measure, quantity, room }
}

fn plus(a: Int, b: Int) -> Int fails SpreadError { a.checked_add(b) else fail :too_large }
fn times(a: Int, b: Int) -> Int fails SpreadError { a.checked_mul(b) else fail :too_large }
