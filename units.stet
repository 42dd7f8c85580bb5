// The units of one line, stored as runs of units that are exactly alike.
//
// A line's worth is always spread over its units as evenly as whole cents allow, with the odd cents
// on the first units. An adjustment moves the place where the odd cents end, and so cuts at most
// one run in two. This also keeps the rounding of many adjustments from piling up on one unit.

part proofs/units

import json { Json }
import ./amounts { Amount, Quantity, is_near }
import ./evenness { fall, is_even, rise }
import ./sequence

// What one adjustment adds to one unit. A reduction's amount is negative.
pub data Share { adjustment: Text, amount: Int }

pub type RunLength = Int where it >= 1

// Some units that are exactly alike. The amounts are those of each one.
pub type Run {
  pub readonly count: RunLength,
  pub readonly value: Amount,        // before any adjustment
  pub readonly shares: List<Share>,  // in the order of the adjustments, without those of 0
  pub readonly net: Int,             // after all of them
}
  claim @net == @value + @shares.sum(share => share.amount)

  // A unit isn't below zero after any of its adjustments.
  claim @net >= 0
  claim every done in 0..@shares.size { @value + @shares[..done].sum(share => share.amount) >= 0 }

fn Run.new(count: RunLength, value: Amount) -> Run { Run { count, value, shares: [], net: value } }

// Returns what an adjustment adds to each unit of the run.
pub fn Run.share_of(self, adjustment: Str) -> Int {
  claim result == @figure(:share(adjustment))

  @shares.sum(share => if share.adjustment == adjustment { share.amount } else { 0 })
}

// Returns `count` of these units, each with whatever share of an adjustment brings it to `net`.
fn Run.adjusted(take self, count: RunLength, adjustment: Str, net: Amount) -> Run {
  claim result.count == count and result.net == net
  claim result.is_adjusted(old self, adjustment)
  claim every figure: Figure {
    result.figure(figure) == (old self).figure(figure) + figure.part_of(adjustment, net - old @net)
  }

  if net != @net { @shares.push(Share { adjustment, amount: net - @net }) }
  @count = count
  @net = net
  self
}

// The units that an order, or a piece of one, has of a line.
pub type Units {
  pub readonly runs: List<Run>,

  // The ids of the adjustments that the units have a share of, in the order that was given. The
  // runs can't tell that, since two of under a cent a unit may be on different runs.
  pub readonly adjustments: List<Text>,
}
  claim every figure: Figure { is_even(@runs, figure) }

  // The dearer units come first.
  claim rise(@runs, :net) == 0

  // Each adjustment that a unit lists has one place in the order.
  claim has_no_repeats(@adjustments) and are_among(@runs, @adjustments)

  claim @total(:quantity) <= Int.max_value()
  claim @total(:value) <= Int.max_value() and @total(:net) <= Int.max_value()

// Returns units that share `value` evenly.
internal fn Units.new(quantity: Quantity, value: Amount) -> Units {
  proved require quantity > 0 or value == 0
  claim result.total(:quantity) == quantity
  claim result.total(:value) == value and result.total(:net) == value
  claim result.is_unadjusted()

  var runs = List<Run>()
  if quantity > 0 {
    odd_cents = value % quantity
    if odd_cents > 0 { runs.push(Run.new(odd_cents, value / quantity + 1)) }
    runs.push(Run.new(quantity - odd_cents, value / quantity))
  }

  Units { runs, adjustments: [] }
}

pub fn Units.quantity(self) -> Quantity {
  claim result == @total(:quantity)
  claim never panics

  // No partial sum overflows.
  proof partial_sums_fit(@runs)
  @runs.sum(run => run.count)
}

// Returns what the units were worth before any adjustment.
pub fn Units.value(self) -> Amount {
  claim result == @total(:value)
  claim never panics

  // No partial sum overflows.
  proof partial_sums_fit(@runs)
  @runs.sum(run => run.count * run.value)
}

// Returns what the units are worth after all of their adjustments.
pub fn Units.net(self) -> Amount {
  claim result == @total(:net)
  claim never panics

  // No partial sum overflows.
  proof partial_sums_fit(@runs)
  @runs.sum(run => run.count * run.net)
}

// Returns what an adjustment adds to the units. That's negative for a reduction, and 0 for an
// adjustment that they have no part in.
pub fn Units.share_of(self, adjustment: Str) -> Int {
  claim result == @total(:share(adjustment))

  @runs.sum(run => run.count * run.share_of(adjustment))
}

// Deals the line's share of an adjustment out to its units.
internal fn Units.adjust(edit self, adjustment: Str, amount: Int) {
  proved require @can_take(adjustment, amount)
  claim @is_adjusted(old self, adjustment)
  claim every figure: Figure {
    @total(figure) == (old self).total(figure) + figure.part_of(adjustment, amount)
  }

  if amount == 0 { return }
  quantity = @quantity()
  net = @net() + amount
  each_unit = net / quantity
  var odd_cents = net % quantity, runs = List<Run>()
  spec before = @runs
  for at, run in replace(edit @runs, []) {
    invariant odd_cents == max(net % quantity - total_of(runs, :quantity), 0)
    invariant total_of(runs, :net) + odd_cents
      == total_of(runs, :quantity) * each_unit + net % quantity
    invariant every figure: Figure {
      total_of(runs, figure)
        == total_of(before[..at], figure)
          + figure.part_of(adjustment, total_of(runs, :net) - total_of(before[..at], :net))
    }

    invariant is_dealt(runs, before[..at], adjustment)
    invariant has_odd_cents_first(runs, each_unit, odd_cents > 0)

    dearer = min(odd_cents, run.count)
    odd_cents -= dearer
    spec dealt = runs
    push_adjusted(edit runs, run, adjustment, each_unit, dearer)
    prove total_of(runs, :quantity) == total_of(dealt, :quantity) + run.count
    prove total_of(runs, :net) == total_of(dealt, :net) + run.count * each_unit + dearer
  }

  proof dealt_runs_have_sources(runs, before, adjustment)
  proof dealing_is_even(runs, before, adjustment)
  proof dealing_is_listed(runs, before, @adjustments, adjustment)
  @runs = runs
  @adjustments.push(adjustment)
}

// Adds a run's units to `runs`, adjusted to `net` each, with a cent more on the first `dearer`.
fn push_adjusted(
  edit runs: List<Run>,
  take run: Run,
  adjustment: Str,
  net: Amount,
  dearer: Quantity,
) {
  proved require dearer <= run.count
  spec change = old run.count * (net - old run.net) + dearer
  claim every figure: Figure {
    total_of(runs, figure)
      == total_of(old runs + [old run], figure) + figure.part_of(adjustment, change)
  }

  claim every done: List<Run> {
    if is_dealt(old runs, done, adjustment) { is_dealt(runs, done + [old run], adjustment) }
  }

  claim if has_odd_cents_first(old runs, net, dearer > 0) {
    has_odd_cents_first(runs, net, dearer == old run.count)
  }

  cheaper = run.count - dearer
  if cheaper == 0 { return runs.push(run.adjusted(dearer, adjustment, net + 1)) }
  if dearer > 0 { runs.push(run.adjusted(dearer, adjustment, net + 1)) }
  runs.push(run.adjusted(cheaper, adjustment, net))
}

// Removes `count` units and returns them. It takes from each run in proportion, since taking the
// first units would give one piece all the odd cents. Carrying the rounding from run to run keeps
// the piece within a cent of its proportional part of every figure.
internal fn Units.split_off(edit self, count: Quantity) -> Units {
  proved require count <= @total(:quantity)
  claim result.total(:quantity) == count
  claim every figure: Figure {
    result.total(figure) + @total(figure) == (old self).total(figure)
  }

  // Each unit keeps its own value and shares, whichever side it ends up on.
  claim every run in result.runs + @runs {
    any original in old @runs { run.is_like(original) }
  }

  claim every unit: Run {
    result.count_like(unit) + @count_like(unit) == (old self).count_like(unit)
  }

  claim result.is_fair_part_of(old self)
  claim result.keeps_order_of(old self) and @keeps_order_of(old self)

  if count == 0 { return Units { runs: [], adjustments: [] } }
  quantity = @quantity()
  var taken = List<Run>(), kept = List<Run>(), carry = i128(quantity / 2)
  spec before = @runs
  for at, run in replace(edit @runs, []) {
    invariant 0 <= carry < quantity
    invariant total_of(taken, :quantity) * quantity + carry
      == total_of(before[..at], :quantity) * count + quantity / 2
    invariant every figure: Figure {
      total_of(taken, figure) + total_of(kept, figure) == total_of(before[..at], figure)
    }

    invariant every unit: Run {
      alike_in(taken, unit) + alike_in(kept, unit) == alike_in(before[..at], unit)
    }

    invariant is_selection(taken, before[..at]) and is_selection(kept, before[..at])
    invariant is_carried(taken, before[..at], count, quantity, carry)

    spec taken_before = taken
    spec carry_before = carry

    due = carry + i128(run.count) * count
    carry = due % quantity
    leaving = Int(due / quantity)
    staying = run.count - leaving
    if leaving > 0 { taken.push(Run { ..run, count: leaving }) }
    if staying > 0 { kept.push(Run { ..run, count: staying }) }
    proof carrying_goes_on(
      before[..at + 1],
      taken_before,
      taken,
      leaving,
      count,
      quantity,
      carry_before,
      carry,
    )
  }

  proof parts_fit(taken, kept, before)
  proof selection_is_even(taken, before)
  proof selection_is_even(kept, before)
  proof carrying_is_fair(taken, before, count, quantity, carry)
  proof selection_is_listed(taken, before, @adjustments)
  proof selection_is_listed(kept, before, @adjustments)
  piece = Units { adjustments: only_listed(@adjustments, taken), runs: taken }
  @adjustments = only_listed(@adjustments, kept)
  @runs = kept
  piece
}

// Returns those of the adjustments that some run has a share of.
fn only_listed(adjustments: [Text], runs: [Run]) -> List<Text> {
  claim never panics
  claim is_in_order(result, adjustments)
  claim if has_no_repeats(adjustments) { has_no_repeats(result) }
  claim if are_among(runs, adjustments) { are_among(runs, result) }

  if first_lists_all(runs, adjustments) { return copy adjustments }
  listed = listed_ids(runs)
  adjustments.filter(id => listed.has(id))
}

// Whether the first run's shares are of just these adjustments, as they usually are of its line's.
fn first_lists_all(runs: [Run], adjustments: [Text]) -> Bool {
  first = runs.first() else return adjustments.is_empty()
  first.shares.size == adjustments.size
    and every at in 0..adjustments.size { first.shares[at].adjustment == adjustments[at] }
}

fn listed_ids(runs: [Run]) -> Set<Text> {
  claim every run in runs {
    every share in run.shares { result.has(share.adjustment) }
  }

  var ids = Set<Text>()
  for at, run in runs {
    invariant every done in runs[..at] {
      every share in done.shares { ids.has(share.adjustment) }
    }

    for place, share in run.shares {
      invariant every done in runs[..at] {
        every each in done.shares { ids.has(each.adjustment) }
      }

      invariant every each in run.shares[..place] { ids.has(each.adjustment) }

      // Most are where the run before has them, and those are skipped to save hashing their ids.
      if at > 0 and runs[at - 1].shares.get(place)?.adjustment == share.adjustment { continue }
      ids.add(share.adjustment)
    }
  }

  ids
}

// Adds the units' share of each adjustment to its total.
internal fn Units.add_shares(self, edit totals: Map<Text, Int>) {
  claim has_added(totals, old totals, @runs, 0, [])

  for at, run in @runs {
    invariant has_added(totals, old totals, @runs[..at], 0, [])

    for done, share in run.shares {
      invariant has_added(totals, old totals, @runs[..at], run.count, run.shares[..done])

      totals.get_or_insert(share.adjustment, 0) += run.count * share.amount
    }
  }
}

internal fn Units.lists_any(self, ids: Set<Text>) -> Bool {
  claim result or @added_by(ids) == 0
  claim result or every id in ids { @total(:share(id)) == 0 }

  proof unlisted_have_no_share(@runs, ids)
  @runs.any(run => run.shares.any(share => ids.has(share.adjustment)))
}

// Returns the units with no share of these adjustments, and adds what each reduction can no longer
// take to `released`. The line's other shares are dealt again, since just dropping some from each
// unit would leave the units uneven, or some below zero.
internal fn Units.without(self, ids: Set<Text>, edit released: Map<Text, Amount>) -> Units {
  claim result.is_without(self, ids) and result.is_cut_to_fit(self, ids)
  claim result.keeps_order_of(self)
  claim every id: Text {
    (released.get(id) else 0)
      == ((old released).get(id) else 0)
        + if ids.has(id) { 0 } else { result.total(:share(id)) - @total(:share(id)) }
  }

  claim released.values().sum() - (old released).values().sum()
    == result.total(:net) - @total(:net) + @added_by(ids)
  claim if are_positive(old released) { are_positive(released) }

  var shares = Map<Text, Int>()
  @add_shares(edit shares)
  var units = Units.new(@quantity(), @value())
  proof dealing_again_starts(units, self, ids)
  for at, id in @adjustments {
    invariant is_dealt_again(units, self, ids, at)
    invariant every other: Text {
      (released.get(other) else 0)
        == ((old released).get(other) else 0)
          + if @adjustments[..at].has(other) and not ids.has(other) {
            units.total(:share(other)) - @total(:share(other))
          } else {
            0
          }
    }

    invariant released.values().sum() - (old released).values().sum()
      == units.total(:net) - @total(:value) - kept_sum(@runs, self, at, ids)
    invariant not are_positive(old released) or are_positive(released)

    share = if ids.has(id) { 0 } else { shares.get(id) else 0 }
    cut = max(-(units.net() + share), 0)
    if cut > 0 { released.get_or_insert(id, 0) += cut }
    spec before = units
    proof next_can_be_dealt(units, self, ids, at)
    units.adjust(id, share + cut)
    proof dealing_again_goes_on(before, units, self, ids, at)
  }

  proof dealing_again_ends(units, self, ids)
  proof kept_and_cancelled_add_up(@runs, self, ids)
  units
}

// A run as it's saved. Its net follows from the rest. A line's first run also has the `order` of
// the line's adjustments, unless its own shares list them all, or an earlier version saved it.
pub data SavedRun {
  count: RunLength,
  value: Amount,
  shares: List<Share>,
  order: List<Text>? = none,
}

pub SavedRun is Json { is_saved = true }

internal fn Units.saved(self) -> List<SavedRun> {
  var saved = @runs.map(run => SavedRun { count: run.count, value: run.value, shares: run.shares })
  if not saved.is_empty() and not first_lists_all(@runs, @adjustments) {
    saved[0].order = @adjustments
  }

  saved
}

// Applies each saved share again. Returns none if one takes a unit below zero or out of range, if
// the units are uneven, since they couldn't be split fairly, or if the order isn't of their shares.
internal fn Units.restore(saved: [SavedRun]) -> Units? {
  proved require saved.sum(run => run.count) <= Int.max_value()
  proved require saved.sum(run => run.count * run.gross()) <= Int.max_value()

  var runs = List<Run>()
  for at, SavedRun { count, value, shares, .. } in saved {
    invariant total_of(runs, :quantity) == saved[..at].sum(each => each.count)
    invariant max(total_of(runs, :value), total_of(runs, :net))
      <= saved[..at].sum(each => each.count * each.gross())

    var run = Run.new(count, value)
    for done, share in shares {
      invariant run.count == count and run.value == value
      invariant run.net <= value + shares[..done].sum(each => max(each.amount, 0))

      net = try Amount.of(try run.net.checked_add(share.amount))
      run = run.adjusted(count, share.adjustment, net)
    }

    // No unit is worth more than its value with all of its charges.
    proof mul_monotonic(run.net, saved[at].gross(), count)
    runs.push(run)
  }

  if not evenness.has_even_prices(runs) or not evenness.has_even_shares(runs) { return none }
  Units { adjustments: try restored_order(runs, saved.first()?.order), runs }
}

// Returns none unless an order that was saved names each adjustment of the runs once, and no other.
fn restored_order(runs: [Run], saved: List<Text>?) -> List<Text>? {
  claim if result is some(order) { has_no_repeats(order) and are_among(runs, order) }

  listed = listed_ids(runs)
  first_seen = listed.keys()
  if saved is none and first_lists_all(runs, first_seen) { return first_seen }
  order = saved else sequence.assumed_order(runs)
  ids = Set.of(order)
  if ids == listed and ids.size == order.size { ids.keys() } else { none }
}

// The claims are written in terms of these definitions, which are never compiled.

// Something that can be added up over units.
pub type Figure = quantity | value | net | share(Text)

// How much an `amount` of an adjustment adds to the figure.
pub spec fn Figure.part_of(self, adjustment: Str, amount: Int) -> Int {
  if self is :net or (self is :share(id) and id == adjustment) { amount } else { 0 }
}

// The figure of one unit of the run.
pub spec fn Run.figure(self, figure: Figure) -> Int {
  match figure {
    :quantity => 1
    :value => @value
    :net => @net
    :share(id) => sum_for(@shares, id)
  }
}

pub spec fn sum_for(shares: [Share], adjustment: Text) -> Int {
  shares.sum(share => if share.adjustment == adjustment { share.amount } else { 0 })
}

spec fn Run.is_like(self, other: Run) -> Bool { @value == other.value and @shares == other.shares }

// Whether this is `was`, with whatever share of an adjustment brings it to its net. It takes the
// share apart, since an importer's proof can't build one from an id of any length.
pub spec fn Run.is_adjusted(self, was: Run, adjustment: Str) -> Bool {
  @value == was.value
    and if @net == was.net {
      @shares == was.shares
    } else {
      @shares.last() is some(added)
        and @shares == was.shares + [added]
        and added.adjustment == adjustment
        and added.amount == @net - was.net
    }
}

// Each unit's figure is less than a cent from one of so many equal `parts` of the total.
pub spec fn Units.shares_equally(self, figure: Figure, parts: Int) -> Bool {
  every run in @runs { is_near(run.figure(figure), @total(figure), parts) }
}

// Each figure of these units is less than a cent from their exact part of the whole's.
pub spec fn Units.is_fair_part_of(self, whole: Units) -> Bool {
  opaque
  @runs.is_empty() or every figure: Figure {
    is_near(@total(figure), whole.total(figure) * @total(:quantity), whole.total(:quantity))
  }
}

// How many of the units have just the value and the shares of `unit`.
pub spec fn Units.count_like(self, unit: Run) -> Int { alike_in(@runs, unit) }

spec fn alike_in(runs: [Run], unit: Run) -> Int {
  runs.sum(run => if run.is_like(unit) { run.count } else { 0 })
}

pub spec fn Units.is_unadjusted(self) -> Bool {
  @total(:net) == @total(:value)
    and @adjustments.is_empty()
    and (every run in @runs { run.shares.is_empty() })
    and every id: Text { @total(:share(id)) == 0 }
}

pub spec fn Units.can_take(self, adjustment: Str, amount: Int) -> Bool {
  @total(:share(adjustment)) == 0
    and not @adjustments.any(id => id == adjustment)
    and 0 <= @total(:net) + amount <= Int.max_value()
    and (@total(:quantity) > 0 or amount == 0)
}

// Whether these are the units of `was`, changed in nothing but their net and this adjustment.
pub spec fn Units.is_adjusted(self, was: Units, adjustment: Str) -> Bool {
  opaque
  has_sources = every run in @runs {
    any source in was.runs { run.is_adjusted(source, adjustment) }
  }

  is_last = if @total(:net) == was.total(:net) {
    @adjustments == was.adjustments
  } else {
    is_added(@adjustments, was.adjustments, adjustment)
  }

  has_sources and is_last and every figure: Figure {
    @total(figure) == was.total(figure) + figure.part_of(adjustment, @total(:net) - was.total(:net))
  }
}

// Whether `ids` are those of `was`, and then this one.
pub spec fn is_added(ids: [Text], was: [Text], id: Str) -> Bool {
  ids.last() is some(added) and ids == was + [added] and added == id
}

pub spec fn has_no_repeats(ids: [Text]) -> Bool {
  opaque
  every second in 0..ids.size {
    every first in 0..second { ids[first] != ids[second] }
  }
}

// Whether every share that the runs list is of one of these adjustments.
pub spec fn are_among(runs: [Run], ids: [Text]) -> Bool {
  opaque
  every run in runs {
    every share in run.shares { ids.has(share.adjustment) }
  }
}

// Whether these units have some of the adjustments of `was`, in the same order.
pub spec fn Units.keeps_order_of(self, was: Units) -> Bool {
  is_in_order(@adjustments, was.adjustments)
}

pub spec fn is_in_order(ids: [Text], all: [Text]) -> Bool {
  opaque
  ids == all.filter(id => ids.has(id))
}

// What the adjustments that have these ids add to the units.
pub spec fn Units.added_by(self, ids: Set<Text>) -> Int {
  @runs.sum(run => run.count * sum_for_any(run.shares, ids))
}

pub spec fn sum_for_any(shares: [Share], ids: Set<Text>) -> Int {
  shares.sum(share => if ids.has(share.adjustment) { share.amount } else { 0 })
}

// Whether these are the units of `was`, once these adjustments have been cancelled. A line that had
// no share of them may be left just as it was.
pub spec fn Units.is_cancelled(self, was: Units, ids: Set<Text>) -> Bool {
  @is_without(was, ids) and (self == was or (@is_cut_to_fit(was, ids) and @keeps_order_of(was)))
}

// Whether these are the units of `was`, with no share of these adjustments. They have the same of
// every other charge, and no more of any reduction.
pub spec fn Units.is_without(self, was: Units, ids: Set<Text>) -> Bool {
  @total(:quantity) == was.total(:quantity)
    and @total(:value) == was.total(:value)
    and every id: Text {
      share = @total(:share(id))
      had = was.total(:share(id))
      if ids.has(id) { share == 0 } else { had <= share <= max(had, 0) }
    }
}

// Going through the adjustments in the order of `was`, the line is never below zero. It's at just
// zero after any that stays with less than it had.
pub spec fn Units.is_cut_to_fit(self, was: Units, ids: Set<Text>) -> Bool {
  opaque
  every at in 0..was.adjustments.size { @fits_at(was, ids, at) }
}

pub spec fn Units.fits_at(self, was: Units, ids: Set<Text>, at: Int) -> Bool {
  id = was.adjustments.get(at) else return false
  is_cut = not ids.has(id) and @total(:share(id)) != was.total(:share(id))
  if is_cut { @worth_after(was, at + 1) == 0 } else { @worth_after(was, at + 1) >= 0 }
}

// The units' value, with their shares of the first `count` adjustments of `was`.
pub spec fn Units.worth_after(self, was: Units, count: Int) -> Int {
  if not 0 < count <= was.adjustments.size { return @total(:value) }
  @worth_after(was, count - 1) + @total(:share(was.adjustments[count - 1]))
}

pub spec fn are_positive(amounts: Map<Text, Amount>) -> Bool {
  every _, cents in amounts { cents > 0 }
}

// A saved unit's value with all of its charges.
pub spec fn SavedRun.gross(self) -> Int { @value + @shares.sum(share => max(share.amount, 0)) }

pub spec fn Units.total(self, figure: Figure) -> Int { total_of(@runs, figure) }

spec fn total_of(runs: [Run], figure: Figure) -> Int {
  runs.sum(run => run.count * run.figure(figure))
}
