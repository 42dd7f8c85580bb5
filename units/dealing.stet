// Deals a line's share of an adjustment out to its units.
//
// An adjustment moves the place where the line's odd cents end, and so cuts at most one run in two.
// This also keeps the rounding of many adjustments from piling up on one unit.

part of units

// Deals the line's share of an adjustment out to its units.
internal fn Units.adjust(edit self, adjustment: Str, amount: Int) {
  proved require @can_take(adjustment, amount)
  claim @is_adjusted(old self, adjustment)
  claim every figure: Figure {
    @total(figure) == (old self).total(figure) + figure.part_of(adjustment, amount)
  }

  if amount == 0 { return }
  quantity = @quantity()
  net = @net() + amount
  each_unit = net / quantity
  var odd_cents = net % quantity, runs = List<Run>()
  spec before = @runs
  for at, run in replace(edit @runs, []) {
    invariant odd_cents == max(net % quantity - total_of(runs, :quantity), 0)
    invariant total_of(runs, :net) + odd_cents
      == total_of(runs, :quantity) * each_unit + net % quantity
    invariant every figure: Figure {
      total_of(runs, figure)
        == total_of(before[..at], figure)
          + figure.part_of(adjustment, total_of(runs, :net) - total_of(before[..at], :net))
    }

    invariant is_dealt(runs, before[..at], adjustment)
    invariant has_odd_cents_first(runs, each_unit, odd_cents > 0)

    dearer = min(odd_cents, run.count)
    odd_cents -= dearer
    spec dealt = runs
    push_adjusted(edit runs, run, adjustment, each_unit, dearer)
    prove total_of(runs, :quantity) == total_of(dealt, :quantity) + run.count
    prove total_of(runs, :net) == total_of(dealt, :net) + run.count * each_unit + dearer
  }

  proof dealt_runs_have_sources(runs, before, adjustment)
  proof dealing_is_even(runs, before, adjustment)
  proof dealing_is_listed(runs, before, @adjustments, adjustment)
  @runs = runs
  @adjustments.push(adjustment)
}

// Adds a run's units to `runs`, adjusted to `net` each, with a cent more on the first `dearer`.
fn push_adjusted(
  edit runs: List<Run>,
  take run: Run,
  adjustment: Str,
  net: Amount,
  dearer: Quantity,
) {
  proved require dearer <= run.count
  spec change = old run.count * (net - old run.net) + dearer
  claim every figure: Figure {
    total_of(runs, figure)
      == total_of(old runs + [old run], figure) + figure.part_of(adjustment, change)
  }

  claim every done: List<Run> {
    if is_dealt(old runs, done, adjustment) { is_dealt(runs, done + [old run], adjustment) }
  }

  claim if has_odd_cents_first(old runs, net, dearer > 0) {
    has_odd_cents_first(runs, net, dearer == old run.count)
  }

  cheaper = run.count - dearer
  if cheaper == 0 { return runs.push(run.adjusted(dearer, adjustment, net + 1)) }
  if dearer > 0 { runs.push(run.adjusted(dearer, adjustment, net + 1)) }
  runs.push(run.adjusted(cheaper, adjustment, net))
}

// Returns `count` of these units, each with whatever share of an adjustment brings it to `net`.
fn Run.adjusted(take self, count: RunLength, adjustment: Str, net: Amount) -> Run {
  claim result.count == count and result.net == net
  claim result.is_adjusted(old self, adjustment)
  claim every figure: Figure {
    result.figure(figure) == (old self).figure(figure) + figure.part_of(adjustment, net - old @net)
  }

  if net != @net { @shares.push(Share { adjustment, amount: net - @net }) }
  @count = count
  @net = net
  self
}

// The claims are written in terms of these definitions, which are never compiled.

// How much an `amount` of an adjustment adds to the figure.
pub spec fn Figure.part_of(self, adjustment: Str, amount: Int) -> Int {
  if self is :net or (self is :share(id) and id == adjustment) { amount } else { 0 }
}

// Whether this is `was`, with whatever share of an adjustment brings it to its net. It takes the
// share apart, since an importer's proof can't build one from an id of any length.
pub spec fn Run.is_adjusted(self, was: Run, adjustment: Str) -> Bool {
  @value == was.value
    and if @net == was.net {
      @shares == was.shares
    } else {
      @shares.last() is some(added)
        and @shares == was.shares + [added]
        and added.adjustment == adjustment
        and added.amount == @net - was.net
    }
}

pub spec fn Units.can_take(self, adjustment: Str, amount: Int) -> Bool {
  @total(:share(adjustment)) == 0
    and not @adjustments.any(id => id == adjustment)
    and 0 <= @total(:net) + amount <= Int.max_value()
    and (@total(:quantity) > 0 or amount == 0)
}

// Whether these are the units of `was`, changed in nothing but their net and this adjustment.
pub spec fn Units.is_adjusted(self, was: Units, adjustment: Str) -> Bool {
  opaque
  has_sources = every run in @runs {
    any source in was.runs { run.is_adjusted(source, adjustment) }
  }

  is_last = if @total(:net) == was.total(:net) {
    @adjustments == was.adjustments
  } else {
    is_added(@adjustments, was.adjustments, adjustment)
  }

  has_sources and is_last and every figure: Figure {
    @total(figure) == was.total(figure) + figure.part_of(adjustment, @total(:net) - was.total(:net))
  }
}

// Whether `ids` are those of `was`, and then this one.
pub spec fn is_added(ids: [Text], was: [Text], id: Str) -> Bool {
  ids.last() is some(added) and ids == was + [added] and added == id
}
