// Short ways to write an order and to look at one, which the tests share.

import apportion { Adjustment, Amount, Base, Basis, Extent, Line, Pick, Portion, Quantity, Scope }
import json

pub fn line(id: Str, quantity: Quantity, each_unit: Amount) -> Line {
  Line { id, quantity, value: :per_unit(each_unit) }
}

pub fn charge(
  id: Str,
  amount: Extent,
  scope: Scope = :every_line,
  basis: Basis = :value,
  base: Base = :everything_so_far,
) -> Adjustment {
  Adjustment { id, kind: :charge, amount, scope, basis, base }
}

pub fn reduction(
  id: Str,
  amount: Extent,
  scope: Scope = :every_line,
  basis: Basis = :value,
  base: Base = :everything_so_far,
) -> Adjustment {
  Adjustment { id, kind: :reduction, amount, scope, basis, base }
}

pub fn pick(id: Str, quantity: Quantity) -> Pick { Pick { line: id, quantity } }

pub fn order_of(lines: [Line], adjustments: [Adjustment]) -> Portion {
  apportion.spread(lines, adjustments).0
}

pub fn read_back(portion: Portion) -> Portion { json.decode<Portion>(json.encode(portion)) }

// Returns each line's share of an adjustment.
pub fn shares(portion: Portion, id: Str) -> List<Int> {
  portion.lines.map((_, units) => units.share_of(id))
}

// Returns each line's net.
pub fn nets(portion: Portion) -> List<Int> { portion.lines.map((_, units) => Int(units.net())) }
