// Draws the random orders, picks and cancellations that random_orders.tests tries.

import apportion { Adjustment, Base, Basis, Kind, Line, Percent, Pick, Portion }
import random

// Draws a base for one of `count` adjustments. It may leave out any of them, and name one twice.
pub fn draw_base(edit rng: random.Rng, earlier: [Adjustment], count: Int) -> Base {
  charges = earlier.filter(each => each.kind is :charge)
  match rng.below(6) {
    0 => :everything_so_far
    1 => :list_value
    2 | 3 if not charges.is_empty() => :on(charges[rng.below(charges.size)].id)
    else => :leaving_out(List.filled_by(rng.below(5), _ => "adjustment {rng.below(count)}"))
  }
}

// Draws a small order, so that ties, free goods and reductions that don't fit are common. A third
// of the orders name no base.
pub fn draw_order(edit rng: random.Rng) -> (List<Line>, List<Adjustment>) {
  var lines = List<Line>(), adjustments = List<Adjustment>()
  for at in 0..rng.below(6) {
    quantity = rng.below(8)
    value = quantity * rng.below(25)
      + if quantity > 0 { rng.below(2) * rng.below(quantity) } else { 0 }
    lines.push(Line { id: "line {at}", quantity, value: :total(value), unit_weight: rng.below(4) })
  }

  count = rng.below(7)
  has_bases = rng.below(3) > 0
  for at in 0..count {
    var ids = lines.map(line => line.id)
    rng.shuffle(edit ids)
    ids.truncate(rng.below(4))
    adjustments.push(Adjustment {
      id: "adjustment {at}",
      kind: Kind.all[rng.below(2)],
      amount: if rng.below(4) == 0 {
        :percent(Percent.units(rng.below(23) * 50_000))
      } else {
        :fixed(rng.below(200))
      },
      scope: if rng.below(2) == 0 { :every_line } else { :only(ids) },
      basis: Basis.all[rng.below(3)],
      base: if has_bases { draw_base(edit rng, adjustments, count) } else { :everything_so_far },
    })
  }

  (lines, adjustments)
}

// Draws lines at or near zero, with adjustments that are mostly under a cent a unit. Their units
// say little about the order of the adjustments.
pub fn draw_tiny_order(edit rng: random.Rng) -> (List<Line>, List<Adjustment>) {
  lines = List.filled_by(1 + rng.below(2), at => {
    Line { id: "line {at}", quantity: 1 + rng.below(12), value: :total(rng.below(4)) }
  })

  adjustments = List.filled_by(rng.below(10), at => Adjustment {
    id: "adjustment {at}",
    kind: Kind.all[rng.below(2)],
    amount: :fixed(rng.below(6)),
  })

  (lines, adjustments)
}

// Draws some of the adjustments that the portion has a share of.
pub fn draw_cancelled(
  edit rng: random.Rng,
  portion: Portion,
  adjustments: [Adjustment],
) -> List<Text> {
  var ids = adjustments.map(each => each.id).filter(id => portion.share_of(id) != 0)
  rng.shuffle(edit ids)
  ids.truncate(1 + rng.below(3))
  ids
}

pub fn draw_picks(edit rng: random.Rng, portion: Portion) -> List<Pick> {
  portion.lines.map((line, units) => Pick { line, quantity: rng.below(units.quantity() + 1) })
}
