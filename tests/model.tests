// Compares the package with a slow model, which keeps every unit apart and deals single cents.

import apportion { Adjustment, Amount, Base, Basis, Kind, Line, Percent, Pick, Portion, Units }
import json
import random

// A unit's shares are in the order of the adjustments, with a 0 for each that it has no part in.
data Unit { value: Int, shares: List<Int> }

fn Unit.net(self) -> Int { @value + @shares.sum() }

// A charge's cent goes to the first of the cheapest units, and a reduction's comes off the last of
// the dearest.
fn deal(edit units: [Unit], cents: Int, kind: Kind) {
  for _ in 0..cents {
    var best = 0
    for at, unit in units {
      is_better = match kind {
        :charge => unit.net() < units[best].net()
        :reduction => unit.net() >= units[best].net()
      }

      if is_better { best = at }
    }

    last = units[best].shares.size - 1
    units[best].shares[last] += if kind is :charge { 1 } else { -1 }
  }
}

// Rounds each exact share down, and gives the odd cents to the largest remainders.
fn in_proportion(amount: Int, measures: [Int]) -> List<Int> {
  whole = measures.sum()
  if whole == 0 { return measures.map(_ => 0) }
  var shares = measures.map(measure => amount * measure / whole)
  ranked = List.filled_by(measures.size, at => at).sorted_by(at => -(amount * measures[at] % whole))
  for at in ranked[..amount - shares.sum()] { shares[at] += 1 }
  shares
}

// Tries every set of lines as those that end at their limits, until it finds the one in which just
// those lines have an exact share that's over the limit.
fn in_proportion_within(amount: Int, measures: [Int], limits: [Int]) -> List<Int> {
  lines = List.filled_by(measures.size, at => at)
  most = lines.map(at => if measures[at] > 0 { limits[at] } else { 0 })
  if amount >= most.sum() { return most }
  for set in 0..1 << lines.size {
    is_full = lines.map(at => (set >> at) % 2 == 1)
    left = amount - lines.sum(at => if is_full[at] { limits[at] } else { 0 })
    others = lines.map(at => if is_full[at] { 0 } else { measures[at] })
    if lines.all(at => is_full[at] == (left * measures[at] > limits[at] * others.sum())) {
      shares = in_proportion(left, others)
      return lines.map(at => if is_full[at] { limits[at] } else { shares[at] })
    }
  }

  panic("some set of lines fits")
}

// Adds up the units' shares of the earlier adjustments that pass a test.
fn shares_where(units: [Unit], earlier: [Adjustment], test: fn(Adjustment) -> Bool) -> Int {
  var total = 0
  for at, adjustment in earlier {
    if test(adjustment) { total += units.sum(unit => unit.shares[at]) }
  }

  total
}

fn reduces(adjustment: Adjustment, charge: Text) -> Bool {
  adjustment.kind is :reduction and adjustment.base == :on(charge)
}

fn left_of(units: [Unit], earlier: [Adjustment], charge: Text) -> Int {
  shares_where(units, earlier, each => each.id == charge or reduces(each, charge))
}

fn model_base(units: [Unit], earlier: [Adjustment], base: Base) -> Int {
  worth = units.sum(unit => unit.net())
  cents = match base {
    :everything_so_far => worth
    :leaving_out(ids) => worth
      - shares_where(units, earlier, each => ids.any(id => each.id == id or reduces(each, id)))
    :list_value => units.sum(unit => unit.value)
    :on(charge) => left_of(units, earlier, charge)
  }

  max(cents, 0)
}

fn leaves_out(base: Base, charge: Text) -> Bool {
  match base {
    :everything_so_far => false
    :leaving_out(ids) => ids.has(charge)
    :list_value => true
    :on(other) => other != charge
  }
}

// The sum of what's left of the charges that a base leaves out.
fn model_floor(units: [Unit], earlier: [Adjustment], base: Base) -> Int {
  earlier
    .filter(each => each.kind is :charge and leaves_out(base, each.id))
    .sum(charge => left_of(units, earlier, charge.id))
}

// Applies an adjustment to the units of each line, and returns its unused part.
fn model_apply(
  edit order: [List<Unit>],
  lines: [Line],
  earlier: [Adjustment],
  adjustment: Adjustment,
) -> Int {
  var counts = List<Int>(), bases = List<Int>(), limits = List<Int>(), weights = List<Int>()
  for at, line in lines {
    is_covered = if adjustment.scope is :only(ids) { ids.has(line.id) } else { true }
    covered = if is_covered { order[at][..] } else { order[at][..0] }
    counts.push(covered.size)
    bases.push(model_base(covered, earlier, adjustment.base))
    spare = covered.sum(unit => unit.net()) - model_floor(covered, earlier, adjustment.base)
    limits.push(spare.clamp(0, bases[at]))
    weights.push(covered.size * (line.unit_weight else panic("each line has a weight")))
  }

  amount: Int = match adjustment.amount {
    :fixed(cents) => cents
    :percent(rate) => (bases.sum() * rate.units + 500_000) / 1_000_000
  }

  measures = match adjustment.basis {
    :value => bases
    :count => counts
    :weight => weights
  }

  var shares = List<Int>()
  if adjustment.kind is :charge {
    shares = in_proportion(amount, if measures.sum() > 0 { measures } else { counts })
  } else if adjustment.amount is :percent(_) and adjustment.basis is :value {
    for at, part in in_proportion(amount, measures) { shares.push(min(part, limits[at])) }
  } else {
    shares = in_proportion_within(amount, measures, limits)
    unmeasured = List.filled_by(lines.size, at => if measures[at] == 0 { counts[at] } else { 0 })
    for at, share in in_proportion_within(amount - shares.sum(), unmeasured, limits) {
      shares[at] += share
    }
  }

  for at, share in shares {
    for edit unit in order[at] { unit.shares.push(0) }
    deal(edit order[at], share, adjustment.kind)
  }

  amount - shares.sum()
}

fn model_units(quantity: Int, value: Int) -> List<Unit> {
  var units = List.filled(quantity, Unit { value: 0, shares: [] })
  for cent in 0..value { units[cent % quantity].value += 1 }
  units
}

fn expanded(units: Units, adjustments: [Adjustment]) -> List<Unit> {
  units.runs.flat_map(run => {
    List.filled(run.count, Unit {
      value: run.value,
      shares: adjustments.map(each => run.share_of(each.id)),
    })
  })
}

// Draws a base for one of `count` adjustments. It may leave out any of them, and name one twice.
fn draw_base(edit rng: random.Rng, earlier: [Adjustment], count: Int) -> Base {
  charges = earlier.filter(each => each.kind is :charge)
  match rng.below(6) {
    0 => :everything_so_far
    1 => :list_value
    2 | 3 if not charges.is_empty() => :on(charges[rng.below(charges.size)].id)
    else => :leaving_out(List.filled_by(rng.below(5), _ => "adjustment {rng.below(count)}"))
  }
}

// Draws a small order, so that ties, free goods and reductions that don't fit are common. A third
// of the orders name no base.
fn draw_order(edit rng: random.Rng) -> (List<Line>, List<Adjustment>) {
  var lines = List<Line>(), adjustments = List<Adjustment>()
  for at in 0..rng.below(6) {
    quantity = rng.below(8)
    value = quantity * rng.below(25)
      + if quantity > 0 { rng.below(2) * rng.below(quantity) } else { 0 }
    lines.push(Line { id: "line {at}", quantity, value: :total(value), unit_weight: rng.below(4) })
  }

  count = rng.below(7)
  has_bases = rng.below(3) > 0
  for at in 0..count {
    var ids = lines.map(line => line.id)
    rng.shuffle(edit ids)
    ids.truncate(rng.below(4))
    adjustments.push(Adjustment {
      id: "adjustment {at}",
      kind: Kind.all[rng.below(2)],
      amount: if rng.below(4) == 0 {
        :percent(Percent.units(rng.below(23) * 50_000))
      } else {
        :fixed(rng.below(200))
      },
      scope: if rng.below(2) == 0 { :every_line } else { :only(ids) },
      basis: Basis.all[rng.below(3)],
      base: if has_bases { draw_base(edit rng, adjustments, count) } else { :everything_so_far },
    })
  }

  (lines, adjustments)
}

test "every unit gets the shares that the model gives it" (seed: u64) {
  var rng = random.new(seed)
  for _ in 0..30 {
    (lines, adjustments) = draw_order(edit rng)
    (order, unused) = apportion.spread(lines, adjustments)
    var model = lines.map(line => {
      :total(value) = line.value else panic("a drawn line has a total")
      model_units(line.quantity, value)
    })

    for at, adjustment in adjustments {
      left = model_apply(edit model, lines, adjustments[..at], adjustment)
      expect unused.get(adjustment.id).map(cents => Int(cents))
        == if left > 0 { some(left) } else { none }
    }

    expect order.lines.map((_, units) => expanded(units, adjustments)) == model
    for id, units in order.lines {
      covering =
        adjustments.count(each => if each.scope is :only(ids) { ids.has(id) } else { true })
      expect units.runs.size <= 2 + covering
    }
  }
}

// A base of list value, or on another charge, already leaves the charge out.
fn also_leaving_out(adjustment: Adjustment, charge: Text) -> Adjustment {
  match adjustment.base {
    :everything_so_far => Adjustment { ..adjustment, base: :leaving_out([charge]) }
    :leaving_out(ids) => Adjustment { ..adjustment, base: :leaving_out(ids + [charge]) }
    :list_value | :on(_) => adjustment
  }
}

test "a charge that all the later adjustments leave out changes no other, and is paid in full" (
  seed: u64,
) {
  var rng = random.new(seed)
  for _ in 0..30 {
    (lines, adjustments) = draw_order(edit rng)
    at = rng.below(adjustments.size + 1)
    extra = Adjustment {
      id: "extra",
      kind: :charge,
      amount: :fixed(rng.below(200)),
      basis: Basis.all[rng.below(3)],
    }

    later = adjustments[at..].map(adjustment => also_leaving_out(adjustment, extra.id))
    (plain, plain_unused) = apportion.spread(lines, adjustments)
    (order, unused) = apportion.spread(lines, copy adjustments[..at] + [extra] + later)
    for Adjustment { id, .. } in adjustments {
      expect unused.get(id) == plain_unused.get(id)
      for line, units in order.lines { expect units.share_of(id) == plain.lines[line].share_of(id) }
    }

    for line, units in order.lines {
      expect units.net() == plain.lines[line].net() + units.share_of(extra.id)
    }
  }
}

// Counts the units of each kind in each line.
fn census(pieces: [Portion], adjustments: [Adjustment]) -> Map<(Text, Unit), Int> {
  var counts = Map<(Text, Unit), Int>()
  for piece in pieces {
    for id, units in piece.lines {
      for unit in expanded(units, adjustments) { counts.increment((id, unit)) }
    }
  }

  counts
}

// Whether `part` is less than a cent away from `count` in `quantity` of `whole`.
fn is_proportional(part: Int, whole: Int, count: Int, quantity: Int) -> Bool {
  (part * quantity - whole * count).abs() < quantity
}

test "pieces of pieces are proportional, and have just the order's units" (seed: u64) {
  var rng = random.new(seed)
  (lines, adjustments) = draw_order(edit rng)
  (order, _) = apportion.spread(lines, adjustments)
  var pieces: List<Portion> = [order]
  for _ in 0..8 {
    from = rng.below(pieces.size)
    before = copy pieces[from]
    picks = draw_picks(edit rng, before)
    piece = pieces[from].split_off(picks)
    for pick in picks.filter(each => each.quantity > 0) {
      part = piece.lines[pick.line]
      whole = before.lines[pick.line]
      expect part.quantity() == pick.quantity
      expect is_proportional(part.value(), whole.value(), pick.quantity, whole.quantity())
      expect is_proportional(part.net(), whole.net(), pick.quantity, whole.quantity())
      for Adjustment { id, .. } in adjustments {
        expect is_proportional(
          part.share_of(id),
          whole.share_of(id),
          pick.quantity,
          whole.quantity(),
        )
      }
    }

    expect json.decode<Portion>(json.encode(piece)) == piece
    expect json.decode<Portion>(json.encode(pieces[from])) == pieces[from]
    pieces.push(piece)
    expect census(pieces, adjustments) == census([order], adjustments)
  }
}

// Draws some of the adjustments that the portion has a share of.
fn draw_cancelled(edit rng: random.Rng, portion: Portion, adjustments: [Adjustment]) -> List<Text> {
  var ids = adjustments.map(each => each.id).filter(id => portion.share_of(id) != 0)
  rng.shuffle(edit ids)
  ids.truncate(1 + rng.below(3))
  ids
}

fn draw_picks(edit rng: random.Rng, portion: Portion) -> List<Pick> {
  portion.lines.map((line, units) => Pick { line, quantity: rng.below(units.quantity() + 1) })
}

// Deals a line the shares that it keeps, a cent at a time. A cent of a reduction that finds every
// unit at zero is released.
fn model_cancel(
  line: Units,
  adjustments: [Adjustment],
  ids: [Text],
  edit released: Map<Text, Amount>,
) -> List<Unit> {
  var units = model_units(line.quantity(), line.value())
  for Adjustment { id, kind, .. } in adjustments {
    for edit unit in units { unit.shares.push(0) }
    if ids.has(id) { continue }
    for _ in 0..line.share_of(id).abs() {
      if kind is :reduction and units.all(unit => unit.net() == 0) {
        released.get_or_insert(id, 0) += 1
      } else {
        deal(edit units, 1, kind)
      }
    }
  }

  units
}

// Draws lines at or near zero, with adjustments that are mostly under a cent a unit. Their units
// say little about the order of the adjustments.
fn draw_tiny_order(edit rng: random.Rng) -> (List<Line>, List<Adjustment>) {
  lines = List.filled_by(1 + rng.below(2), at => {
    Line { id: "line {at}", quantity: 1 + rng.below(12), value: :total(rng.below(4)) }
  })

  adjustments = List.filled_by(rng.below(10), at => Adjustment {
    id: "adjustment {at}",
    kind: Kind.all[rng.below(2)],
    amount: :fixed(rng.below(6)),
  })

  (lines, adjustments)
}

fn lists_shares_in_order(units: Units, adjustments: [Adjustment]) -> Bool {
  units.runs.all(run => {
    run.shares.map(share => share.adjustment)
      == adjustments.map(each => each.id).filter(id => run.share_of(id) != 0)
  })
}

test "after any splits, saves and cancellations, the next cancellation does what the model does" (
  seed: u64,
) {
  var rng = random.new(seed)
  for _ in 0..30 {
    (lines, adjustments) = if rng.below(2) == 0 {
      draw_order(edit rng)
    } else {
      draw_tiny_order(edit rng)
    }

    var (portion, _) = apportion.spread(lines, adjustments)
    for _ in 0..3 {
      if rng.below(2) == 0 {
        piece = portion.split_off(draw_picks(edit rng, portion))
        if rng.below(2) == 0 { portion = piece }
      }

      saved = json.decode<Portion>(json.encode(portion))
      expect saved == portion
      if rng.below(2) == 0 { portion = saved }

      ids = draw_cancelled(edit rng, portion, adjustments)
      var released = Map<Text, Amount>()
      model = portion.lines.map((_, units) => model_cancel(units, adjustments, ids, edit released))
      expect portion.cancel(ids).1 == released
      expect portion.lines.map((_, units) => expanded(units, adjustments)) == model
      expect portion.lines.all((_, units) => lists_shares_in_order(units, adjustments))
    }
  }
}

test "after any splits and cancellations, the pieces and the refunds add back to the order" (
  seed: u64,
) {
  var rng = random.new(seed)
  (lines, adjustments) = draw_order(edit rng)
  (order, _) = apportion.spread(lines, adjustments)
  var pieces: List<Portion> = [order], refunded = 0
  for _ in 0..12 {
    from = rng.below(pieces.size)
    before = copy pieces[from]
    if rng.below(2) == 0 {
      pieces.push(pieces[from].split_off(draw_picks(edit rng, before)))
      continue
    }

    ids = draw_cancelled(edit rng, before, adjustments)
    (refund, released) = pieces[from].cancel(ids)
    refunded += refund
    after = pieces[from]
    expect refund == before.net() - after.net()
    expect refund + released.values().sum() == ids.sum(id => before.share_of(id))
    for Adjustment { id, .. } in adjustments.filter(each => not ids.has(each.id)) {
      expect after.share_of(id) == before.share_of(id) + (released.get(id) else 0)
    }

    expect json.decode<Portion>(json.encode(after)) == after
    expect after.lines.keys() == before.lines.keys()
    for line, units in after.lines {
      was = before.lines[line]
      expect units.quantity() == was.quantity() and units.value() == was.value()
      expect units.runs.size <= 2 + adjustments.count(each => units.share_of(each.id) != 0)
      if ids.all(id => was.share_of(id) == 0) { expect units == was }
      for Adjustment { id, kind, .. } in adjustments {
        if kind is :reduction and released.has(id) {
          expect was.share_of(id) <= units.share_of(id) <= 0
        } else {
          expect units.share_of(id) == if ids.has(id) { 0 } else { was.share_of(id) }
        }
      }
    }
  }

  expect pieces.sum(piece => piece.net()) + refunded == order.net()
}

data Sized { quantity: apportion.Quantity, value: apportion.Value, weight: apportion.Weight }

test "numbers of any size are spread and split exactly, or refused" (
  sizes: [Sized],
  terms: [(Kind, apportion.Extent, Basis)],
  seed: u64,
) {
  lines = List.filled_by(sizes.size, at => {
    Line {
      id: "{at}",
      quantity: sizes[at].quantity,
      value: sizes[at].value,
      unit_weight: sizes[at].weight,
    }
  })

  has_bases = each(false, true)
  var rng = random.new(seed), adjustments = List<Adjustment>()
  for at, (kind, amount, basis) in terms {
    base: Base = if has_bases {
      draw_base(edit rng, adjustments, terms.size)
    } else {
      :everything_so_far
    }

    adjustments.push(Adjustment { id: "adjustment {at}", kind, amount, basis, base })
  }

  (order, _) = apportion.spread(lines, adjustments) catch e {
    expect e is :too_large | :value_without_units(_)
    return
  }

  var rest = json.decode<Portion>(json.encode(order))
  expect rest == order
  piece = rest.split_off(lines.map(line => Pick { line: line.id, quantity: line.quantity / 3 }))
  expect piece.net() + rest.net() == order.net()
  expect order.value() + adjustments.sum(each => order.share_of(each.id)) == order.net()

  // Cancelling the reductions leaves the most that the rest can be worth.
  for kind in [Kind.reduction, Kind.charge] {
    ids = adjustments
      .filter(each => each.kind == kind and rest.share_of(each.id) != 0)
      .map(each => each.id)
    due = ids.sum(id => rest.share_of(id))
    expect rest.cancel(ids) == (due, Map()) and json.decode<Portion>(json.encode(rest)) == rest
  }

  expect rest.net() == rest.value()
}
