// An order whose adjustments have been spread, or any piece of one.

import ./amounts { Amount, Quantity }
import ./units { Figure, Units }

// The units of each line, by the line's id.
pub type Portion { pub readonly lines: Map<Text, Units> }

internal fn Portion.new(take lines: Map<Text, Units>) -> Portion { Portion { lines } }

// Returns how many units there are, over all the lines.
pub fn Portion.quantity(self) -> Quantity {
  claim result == @total(:quantity)

  @lines.map((_, units) => units.quantity()).sum()
}

// Returns what the portion was worth before any adjustment.
pub fn Portion.value(self) -> Amount {
  claim result == @total(:value)

  @lines.map((_, units) => units.value()).sum()
}

// Returns what the portion is worth after all of its adjustments, such as the amount to refund.
pub fn Portion.net(self) -> Amount {
  claim result == @total(:net)

  @lines.map((_, units) => units.net()).sum()
}

// Returns what an adjustment adds to the portion. That's negative for a reduction, and 0 for an
// adjustment that it has no part in.
pub fn Portion.share_of(self, adjustment: Str) -> Int {
  claim result == @total(:share(adjustment))

  @lines.map((_, units) => units.share_of(adjustment)).sum()
}

// The claims are written in terms of these definitions, which are never compiled.

pub spec fn Portion.total(self, figure: Figure) -> Int { grand_total(@lines, figure) }

pub spec fn grand_total(lines: Map<Text, Units>, figure: Figure) -> Int {
  lines.values().sum(units => units.total(figure))
}
