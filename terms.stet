// What the caller gives: the lines of an order, and the adjustments to them.

import ./amounts { Amount, Quantity }

// In any unit, such as grams, as long as all the lines use the same one.
pub type Weight = Int where it >= 0

// A line's value, either for each unit or for all of them, as in "3 for 10.00".
pub type Value = per_unit(Amount) | total(Amount)

// A line only needs a weight if an adjustment covers it by weight.
pub data Line { id: Text, quantity: Quantity, value: Value, unit_weight: Weight? = none }

pub table Kind | sign: Int {
  reduction    | -1
  charge       | 1
}

pub type Percent = Decimal(4) where it >= 0

// A percentage is of the sum of the bases of the lines in scope. It's rounded once, to the nearest
// cent, with a half going up.
pub type Extent = fixed(Amount) | percent(Percent)

// The lines that an adjustment covers, by their ids.
pub type Scope = every_line | only(List<Text>)

// What a line's share is in proportion to. By value means in proportion to its base.
pub type Basis = value | count | weight

// The part of each line that an adjustment works on. It's never below zero. What's left of a charge
// is the line's share of it less the reductions on it, and leaving it out leaves those out too.
pub type Base =
  | everything_so_far        // the line's value, with its shares of all the earlier adjustments
  | leaving_out(List<Text>)  // the same, without its shares of the adjustments that have these ids
  | list_value               // the line's value alone
  | on(Text)                 // what's left of the earlier charge that has this id, and nothing else

pub data Adjustment {
  id: Text,
  kind: Kind,
  amount: Extent,
  scope: Scope = :every_line,
  basis: Basis = :value,
  base: Base = :everything_so_far,
}

pub type SpreadError =
  | duplicate_line(Text)
  | duplicate_adjustment(Text)
  | value_without_units(Text)
  | unknown_line(adjustment: Text, line: Text)
  | no_weight(adjustment: Text, line: Text)
  | too_large
  | unknown_adjustment(adjustment: Text, left_out: Text)
  | no_earlier_charge(adjustment: Text, charge: Text)

pub SpreadError is Shown {
  fn text(self) -> Text {
    match self {
      :duplicate_line(id) => "there are two lines with the id '{id}'"
      :duplicate_adjustment(id) => "there are two adjustments with the id '{id}'"
      :value_without_units(id) => "line '{id}' has a value, but no units to carry it"
      :unknown_line(adjustment, line) => "'{adjustment}' covers '{line}', which isn't a line"
      :no_weight(adjustment, line) => "'{adjustment}' goes by weight, but line '{line}' has none"
      :too_large =>
        "an amount, or the order's quantity, weight or value with charges, is over 2^63 - 1"
      :unknown_adjustment(adjustment, left_out) =>
        "'{adjustment}' leaves out '{left_out}', which isn't an adjustment"
      :no_earlier_charge(adjustment, charge) =>
        "'{adjustment}' is on '{charge}', which isn't an earlier charge"
    }
  }
}

// The claims are written in terms of these definitions, which are never compiled.

pub spec fn Line.whole_value(self) -> Int {
  match @value {
    :per_unit(amount) => @quantity * amount
    :total(amount) => amount
  }
}

pub spec fn Line.whole_weight(self) -> Int { @quantity * (@unit_weight else 0) }

pub spec fn Base.leaves_out(self, charge: Text) -> Bool {
  match self {
    :everything_so_far => false
    :leaving_out(ids) => ids.has(charge)
    :list_value => true
    :on(other) => other != charge
  }
}

pub spec fn Adjustment.is_charge(self, id: Text) -> Bool { @kind is :charge and @id == id }

pub spec fn Adjustment.reduces(self, charge: Text) -> Bool {
  @kind is :reduction and @base is :on(id) and id == charge
}

// It has one of these ids, or it's a reduction on a charge that has.
pub spec fn Adjustment.is_left_out_with(self, ids: [Text]) -> Bool {
  ids.has(@id) or (@kind is :reduction and @base is :on(charge) and ids.has(charge))
}

// Whether the adjustment at this position is a charge that every later reduction leaves out.
pub spec fn is_spared(adjustments: [Adjustment], at: Int) -> Bool {
  charge = adjustments.get(at) else return false
  charge.kind is :charge and every later in at + 1..adjustments.size {
    adjustments[later].kind is :charge or adjustments[later].base.leaves_out(charge.id)
  }
}

pub spec fn Scope.covers(self, line: Text) -> Bool {
  match self {
    :every_line => true
    :only(ids) => ids.has(line)
  }
}

// The positions of the lines that it covers, among lines that have these ids.
pub spec fn Scope.positions(self, ids: [Text]) -> [Int] {
  range_list(0, ids.size).filter(at => @covers(ids[at]))
}

pub spec fn are_rising_positions(positions: [Int], size: Int) -> Bool {
  every i, at in positions {
    0 <= at < size and every j in 0..i { positions[j] < at }
  }
}
