// A slow model of the package, which keeps every unit apart and deals single cents. It shares no
// code with the package, so that one slip can't change both. random_orders.tests compares them.

import apportion { Adjustment, Amount, Base, Kind, Line, Units }

// A unit's shares are in the order of the adjustments, with a 0 for each that it has no part in.
pub data Unit { value: Int, shares: List<Int> }

fn Unit.net(self) -> Int { @value + @shares.sum() }

// A charge's cent goes to the first of the cheapest units, and a reduction's comes off the last of
// the dearest.
fn deal(edit units: [Unit], cents: Int, kind: Kind) {
  for _ in 0..cents {
    var best = 0
    for at, unit in units {
      is_better = match kind {
        :charge => unit.net() < units[best].net()
        :reduction => unit.net() >= units[best].net()
      }

      if is_better { best = at }
    }

    last = units[best].shares.size - 1
    units[best].shares[last] += if kind is :charge { 1 } else { -1 }
  }
}

// Rounds each exact share down, and gives the odd cents to the largest remainders.
fn in_proportion(amount: Int, measures: [Int]) -> List<Int> {
  whole = measures.sum()
  if whole == 0 { return measures.map(_ => 0) }
  var shares = measures.map(measure => amount * measure / whole)
  ranked = List.filled_by(measures.size, at => at).sorted_by(at => -(amount * measures[at] % whole))
  for at in ranked[..amount - shares.sum()] { shares[at] += 1 }
  shares
}

// Tries every set of lines as those that end at their limits, until it finds the one in which just
// those lines have an exact share that's over the limit.
fn in_proportion_within(amount: Int, measures: [Int], limits: [Int]) -> List<Int> {
  lines = List.filled_by(measures.size, at => at)
  most = lines.map(at => if measures[at] > 0 { limits[at] } else { 0 })
  if amount >= most.sum() { return most }
  for set in 0..1 << lines.size {
    is_full = lines.map(at => (set >> at) % 2 == 1)
    left = amount - lines.sum(at => if is_full[at] { limits[at] } else { 0 })
    others = lines.map(at => if is_full[at] { 0 } else { measures[at] })
    if lines.all(at => is_full[at] == (left * measures[at] > limits[at] * others.sum())) {
      shares = in_proportion(left, others)
      return lines.map(at => if is_full[at] { limits[at] } else { shares[at] })
    }
  }

  panic("some set of lines fits")
}

// Adds up the units' shares of the earlier adjustments that pass a test.
fn shares_where(units: [Unit], earlier: [Adjustment], test: fn(Adjustment) -> Bool) -> Int {
  var total = 0
  for at, adjustment in earlier {
    if test(adjustment) { total += units.sum(unit => unit.shares[at]) }
  }

  total
}

fn reduces(adjustment: Adjustment, charge: Text) -> Bool {
  adjustment.kind is :reduction and adjustment.base == :on(charge)
}

fn left_of(units: [Unit], earlier: [Adjustment], charge: Text) -> Int {
  shares_where(units, earlier, each => each.id == charge or reduces(each, charge))
}

fn model_base(units: [Unit], earlier: [Adjustment], base: Base) -> Int {
  worth = units.sum(unit => unit.net())
  cents = match base {
    :everything_so_far => worth
    :leaving_out(ids) => worth
      - shares_where(units, earlier, each => ids.any(id => each.id == id or reduces(each, id)))
    :list_value => units.sum(unit => unit.value)
    :on(charge) => left_of(units, earlier, charge)
  }

  max(cents, 0)
}

fn leaves_out(base: Base, charge: Text) -> Bool {
  match base {
    :everything_so_far => false
    :leaving_out(ids) => ids.has(charge)
    :list_value => true
    :on(other) => other != charge
  }
}

// The sum of what's left of the charges that a base leaves out.
fn model_floor(units: [Unit], earlier: [Adjustment], base: Base) -> Int {
  earlier
    .filter(each => each.kind is :charge and leaves_out(base, each.id))
    .sum(charge => left_of(units, earlier, charge.id))
}

// Applies an adjustment to the units of each line, and returns its unused part.
pub fn model_apply(
  edit order: [List<Unit>],
  lines: [Line],
  earlier: [Adjustment],
  adjustment: Adjustment,
) -> Int {
  var counts = List<Int>(), bases = List<Int>(), limits = List<Int>(), weights = List<Int>()
  for at, line in lines {
    is_covered = if adjustment.scope is :only(ids) { ids.has(line.id) } else { true }
    covered = if is_covered { order[at][..] } else { order[at][..0] }
    counts.push(covered.size)
    bases.push(model_base(covered, earlier, adjustment.base))
    spare = covered.sum(unit => unit.net()) - model_floor(covered, earlier, adjustment.base)
    limits.push(spare.clamp(0, bases[at]))
    weights.push(covered.size * (line.unit_weight else panic("each line has a weight")))
  }

  amount: Int = match adjustment.amount {
    :fixed(cents) => cents
    :percent(rate) => (bases.sum() * rate.units + 500_000) / 1_000_000
  }

  measures = match adjustment.basis {
    :value => bases
    :count => counts
    :weight => weights
  }

  var shares = List<Int>()
  if adjustment.kind is :charge {
    shares = in_proportion(amount, if measures.sum() > 0 { measures } else { counts })
  } else if adjustment.amount is :percent(_) and adjustment.basis is :value {
    for at, part in in_proportion(amount, measures) { shares.push(min(part, limits[at])) }
  } else {
    shares = in_proportion_within(amount, measures, limits)
    unmeasured = List.filled_by(lines.size, at => if measures[at] == 0 { counts[at] } else { 0 })
    for at, share in in_proportion_within(amount - shares.sum(), unmeasured, limits) {
      shares[at] += share
    }
  }

  for at, share in shares {
    for edit unit in order[at] { unit.shares.push(0) }
    deal(edit order[at], share, adjustment.kind)
  }

  amount - shares.sum()
}

// Returns units that share a value, dealt a cent at a time.
pub fn model_units(quantity: Int, value: Int) -> List<Unit> {
  var units = List.filled(quantity, Unit { value: 0, shares: [] })
  for cent in 0..value { units[cent % quantity].value += 1 }
  units
}

// Deals a line the shares that it keeps, a cent at a time. A cent of a reduction that finds every
// unit at zero is released.
pub fn model_cancel(
  line: Units,
  adjustments: [Adjustment],
  ids: [Text],
  edit released: Map<Text, Amount>,
) -> List<Unit> {
  var units = model_units(line.quantity(), line.value())
  for Adjustment { id, kind, .. } in adjustments {
    for edit unit in units { unit.shares.push(0) }
    if ids.has(id) { continue }
    for _ in 0..line.share_of(id).abs() {
      if kind is :reduction and units.all(unit => unit.net() == 0) {
        released.get_or_insert(id, 0) += 1
      } else {
        deal(edit units, 1, kind)
      }
    }
  }

  units
}

// Returns the package's units one by one, to compare with the model's.
pub fn expanded(units: Units, adjustments: [Adjustment]) -> List<Unit> {
  units.runs.flat_map(run => {
    List.filled(run.count, Unit {
      value: run.value,
      shares: adjustments.map(each => run.share_of(each.id)),
    })
  })
}
