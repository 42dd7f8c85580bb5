// Compares random orders with the slow model, and checks what has to hold of any order.

import apportion { Adjustment, Amount, Base, Basis, Kind, Line, Portion, Units }
import random
import ./drawing { draw_base, draw_cancelled, draw_order, draw_picks, draw_tiny_order }
import ./helpers { charge, order_of, pick, read_back }
import ./model { Unit, expanded, model_apply, model_cancel, model_units }

test "every unit gets the shares that the model gives it" (seed: u64) {
  var rng = random.new(seed)
  for _ in 0..30 {
    (lines, adjustments) = draw_order(edit rng)
    (order, unused) = apportion.spread(lines, adjustments)
    var model = lines.map(line => {
      :total(value) = line.value else panic("a drawn line has a total")
      model_units(line.quantity, value)
    })

    for at, adjustment in adjustments {
      left = model_apply(edit model, lines, adjustments[..at], adjustment)
      expect unused.get(adjustment.id).map(cents => Int(cents))
        == if left > 0 { some(left) } else { none }
    }

    expect order.lines.map((_, units) => expanded(units, adjustments)) == model
    for id, units in order.lines {
      covering =
        adjustments.count(each => if each.scope is :only(ids) { ids.has(id) } else { true })
      expect units.runs.size <= 2 + covering
    }
  }
}

// A base of list value, or on another charge, already leaves the charge out.
fn also_leaving_out(adjustment: Adjustment, charge: Text) -> Adjustment {
  match adjustment.base {
    :everything_so_far => Adjustment { ..adjustment, base: :leaving_out([charge]) }
    :leaving_out(ids) => Adjustment { ..adjustment, base: :leaving_out(ids + [charge]) }
    :list_value | :on(_) => adjustment
  }
}

test "a charge that all the later adjustments leave out changes no other, and is paid in full" (
  seed: u64,
) {
  var rng = random.new(seed)
  for _ in 0..30 {
    (lines, adjustments) = draw_order(edit rng)
    at = rng.below(adjustments.size + 1)
    extra = charge("extra", :fixed(rng.below(200)), basis: Basis.all[rng.below(3)])
    later = adjustments[at..].map(adjustment => also_leaving_out(adjustment, extra.id))
    (plain, plain_unused) = apportion.spread(lines, adjustments)
    (order, unused) = apportion.spread(lines, copy adjustments[..at] + [extra] + later)
    for Adjustment { id, .. } in adjustments {
      expect unused.get(id) == plain_unused.get(id)
      for line, units in order.lines { expect units.share_of(id) == plain.lines[line].share_of(id) }
    }

    for line, units in order.lines {
      expect units.net() == plain.lines[line].net() + units.share_of(extra.id)
    }
  }
}

// Counts the units of each kind in each line.
fn census(pieces: [Portion], adjustments: [Adjustment]) -> Map<(Text, Unit), Int> {
  var counts = Map<(Text, Unit), Int>()
  for piece in pieces {
    for id, units in piece.lines {
      for unit in expanded(units, adjustments) { counts.increment((id, unit)) }
    }
  }

  counts
}

// Whether `part` is less than a cent away from `count` in `quantity` of `whole`.
fn is_proportional(part: Int, whole: Int, count: Int, quantity: Int) -> Bool {
  (part * quantity - whole * count).abs() < quantity
}

test "pieces of pieces are proportional, and have just the order's units" (seed: u64) {
  var rng = random.new(seed)
  (lines, adjustments) = draw_order(edit rng)
  order = order_of(lines, adjustments)
  var pieces: List<Portion> = [order]
  for _ in 0..8 {
    from = rng.below(pieces.size)
    before = copy pieces[from]
    picks = draw_picks(edit rng, before)
    piece = pieces[from].split_off(picks)
    for pick in picks.filter(each => each.quantity > 0) {
      part = piece.lines[pick.line]
      whole = before.lines[pick.line]
      expect part.quantity() == pick.quantity
      expect is_proportional(part.value(), whole.value(), pick.quantity, whole.quantity())
      expect is_proportional(part.net(), whole.net(), pick.quantity, whole.quantity())
      for Adjustment { id, .. } in adjustments {
        expect is_proportional(
          part.share_of(id),
          whole.share_of(id),
          pick.quantity,
          whole.quantity(),
        )
      }
    }

    expect read_back(piece) == piece
    expect read_back(pieces[from]) == pieces[from]
    pieces.push(piece)
    expect census(pieces, adjustments) == census([order], adjustments)
  }
}

fn lists_shares_in_order(units: Units, adjustments: [Adjustment]) -> Bool {
  units.runs.all(run => {
    run.shares.map(share => share.adjustment)
      == adjustments.map(each => each.id).filter(id => run.share_of(id) != 0)
  })
}

test "after any splits, saves and cancellations, the next cancellation does what the model does" (
  seed: u64,
) {
  var rng = random.new(seed)
  for _ in 0..30 {
    (lines, adjustments) = if rng.below(2) == 0 {
      draw_order(edit rng)
    } else {
      draw_tiny_order(edit rng)
    }

    var portion = order_of(lines, adjustments)
    for _ in 0..3 {
      if rng.below(2) == 0 {
        piece = portion.split_off(draw_picks(edit rng, portion))
        if rng.below(2) == 0 { portion = piece }
      }

      saved = read_back(portion)
      expect saved == portion
      if rng.below(2) == 0 { portion = saved }

      ids = draw_cancelled(edit rng, portion, adjustments)
      var released = Map<Text, Amount>()
      model = portion.lines.map((_, units) => model_cancel(units, adjustments, ids, edit released))
      expect portion.cancel(ids).1 == released
      expect portion.lines.map((_, units) => expanded(units, adjustments)) == model
      expect portion.lines.all((_, units) => lists_shares_in_order(units, adjustments))
    }
  }
}

test "after any splits and cancellations, the pieces and the refunds add back to the order" (
  seed: u64,
) {
  var rng = random.new(seed)
  (lines, adjustments) = draw_order(edit rng)
  order = order_of(lines, adjustments)
  var pieces: List<Portion> = [order], refunded = 0
  for _ in 0..12 {
    from = rng.below(pieces.size)
    before = copy pieces[from]
    if rng.below(2) == 0 {
      pieces.push(pieces[from].split_off(draw_picks(edit rng, before)))
      continue
    }

    ids = draw_cancelled(edit rng, before, adjustments)
    (refund, released) = pieces[from].cancel(ids)
    refunded += refund
    after = pieces[from]
    expect refund == before.net() - after.net()
    expect refund + released.values().sum() == ids.sum(id => before.share_of(id))
    for Adjustment { id, .. } in adjustments.filter(each => not ids.has(each.id)) {
      expect after.share_of(id) == before.share_of(id) + (released.get(id) else 0)
    }

    expect read_back(after) == after
    expect after.lines.keys() == before.lines.keys()
    for line, units in after.lines {
      was = before.lines[line]
      expect units.quantity() == was.quantity() and units.value() == was.value()
      expect units.runs.size <= 2 + adjustments.count(each => units.share_of(each.id) != 0)
      if ids.all(id => was.share_of(id) == 0) { expect units == was }
      for Adjustment { id, kind, .. } in adjustments {
        if kind is :reduction and released.has(id) {
          expect was.share_of(id) <= units.share_of(id) <= 0
        } else {
          expect units.share_of(id) == if ids.has(id) { 0 } else { was.share_of(id) }
        }
      }
    }
  }

  expect pieces.sum(piece => piece.net()) + refunded == order.net()
}

data Sized { quantity: apportion.Quantity, value: apportion.Value, weight: apportion.Weight }

test "numbers of any size are spread and split exactly, or refused" (
  sizes: [Sized],
  terms: [(Kind, apportion.Extent, Basis)],
  seed: u64,
) {
  lines = List.filled_by(sizes.size, at => {
    Line {
      id: "{at}",
      quantity: sizes[at].quantity,
      value: sizes[at].value,
      unit_weight: sizes[at].weight,
    }
  })

  has_bases = each(false, true)
  var rng = random.new(seed), adjustments = List<Adjustment>()
  for at, (kind, amount, basis) in terms {
    base: Base = if has_bases {
      draw_base(edit rng, adjustments, terms.size)
    } else {
      :everything_so_far
    }

    adjustments.push(Adjustment { id: "adjustment {at}", kind, amount, basis, base })
  }

  (order, _) = apportion.spread(lines, adjustments) catch e {
    expect e is :too_large | :value_without_units(_)
    return
  }

  var rest = read_back(order)
  expect rest == order
  piece = rest.split_off(lines.map(line => pick(line.id, line.quantity / 3)))
  expect piece.net() + rest.net() == order.net()
  expect order.value() + adjustments.sum(each => order.share_of(each.id)) == order.net()

  // Cancelling the reductions leaves the most that the rest can be worth.
  for kind in [Kind.reduction, Kind.charge] {
    ids = adjustments
      .filter(each => each.kind == kind and rest.share_of(each.id) != 0)
      .map(each => each.id)
    due = ids.sum(id => rest.share_of(id))
    expect rest.cancel(ids) == (due, Map()) and read_back(rest) == rest
  }

  expect rest.net() == rest.value()
}
