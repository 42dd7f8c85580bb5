// The units of one line, stored as runs of units that are exactly alike.
//
// A line's worth is always spread over its units as evenly as whole cents allow, with the odd cents
// on the first units. This file has the types and their totals. Each job that changes units has a
// part in units/, along with the terms of its claims, and saving/ saves and restores them.

part units/dealing, units/splitting, units/cancelling, saving/units
part proofs/units, proofs/dealing, proofs/splitting, proofs/cancelling

import json { Json }
import ./amounts { Amount, Quantity, is_near }
import ./saving/old_text

// What one adjustment adds to one unit. A reduction's amount is negative.
pub data Share { adjustment: Text, amount: Int }

pub type RunLength = Int where it >= 1

// Some units that are exactly alike. The amounts are those of each one.
pub type Run {
  pub readonly count: RunLength,
  pub readonly value: Amount,        // before any adjustment
  pub readonly shares: List<Share>,  // in the order of the adjustments, without those of 0
  pub readonly net: Int,             // after all of them
}
  claim @net == @value + @shares.sum(share => share.amount)

  // A unit isn't below zero after any of its adjustments.
  claim @net >= 0
  claim every done in 0..@shares.size { @value + @shares[..done].sum(share => share.amount) >= 0 }

fn Run.new(count: RunLength, value: Amount) -> Run { Run { count, value, shares: [], net: value } }

// Returns what an adjustment adds to each unit of the run.
pub fn Run.share_of(self, adjustment: Str) -> Int {
  claim result == @figure(:share(adjustment))

  @shares.sum(share => if share.adjustment == adjustment { share.amount } else { 0 })
}

// The units that an order, or a piece of one, has of a line.
pub type Units {
  pub readonly runs: List<Run>,

  // The ids of the adjustments that the units have a share of, in the order that was given. The
  // runs can't tell that, since two of under a cent a unit may be on different runs.
  pub readonly adjustments: List<Text>,
}
  claim every figure: Figure { is_even(@runs, figure) }

  // The dearer units come first.
  claim rise(@runs, :net) == 0

  // Each adjustment that a unit lists has one place in the order.
  claim has_no_repeats(@adjustments) and are_among(@runs, @adjustments)

  claim @total(:quantity) <= Int.max_value()
  claim @total(:value) <= Int.max_value() and @total(:net) <= Int.max_value()

// Returns units that share `value` evenly.
internal fn Units.new(quantity: Quantity, value: Amount) -> Units {
  proved require quantity > 0 or value == 0
  claim result.total(:quantity) == quantity
  claim result.total(:value) == value and result.total(:net) == value
  claim result.is_unadjusted()

  var runs = List<Run>()
  if quantity > 0 {
    odd_cents = value % quantity
    if odd_cents > 0 { runs.push(Run.new(odd_cents, value / quantity + 1)) }
    runs.push(Run.new(quantity - odd_cents, value / quantity))
  }

  Units { runs, adjustments: [] }
}

pub fn Units.quantity(self) -> Quantity {
  claim result == @total(:quantity)
  claim never panics

  // No partial sum overflows.
  proof partial_sums_fit(@runs)
  @runs.sum(run => run.count)
}

// Returns what the units were worth before any adjustment.
pub fn Units.value(self) -> Amount {
  claim result == @total(:value)
  claim never panics

  // No partial sum overflows.
  proof partial_sums_fit(@runs)
  @runs.sum(run => run.count * run.value)
}

// Returns what the units are worth after all of their adjustments.
pub fn Units.net(self) -> Amount {
  claim result == @total(:net)
  claim never panics

  // No partial sum overflows.
  proof partial_sums_fit(@runs)
  @runs.sum(run => run.count * run.net)
}

// Returns what an adjustment adds to the units. That's negative for a reduction, and 0 for an
// adjustment that they have no part in.
pub fn Units.share_of(self, adjustment: Str) -> Int {
  claim result == @total(:share(adjustment))

  @runs.sum(run => run.count * run.share_of(adjustment))
}

// Whether the first run's shares are of just these adjustments, as they usually are of its line's.
fn first_lists_all(runs: [Run], adjustments: [Text]) -> Bool {
  first = runs.first() else return adjustments.is_empty()
  first.shares.size == adjustments.size
    and every at in 0..adjustments.size { first.shares[at].adjustment == adjustments[at] }
}

fn listed_ids(runs: [Run]) -> Set<Text> {
  claim every run in runs {
    every share in run.shares { result.has(share.adjustment) }
  }

  var ids = Set<Text>()
  for at, run in runs {
    invariant every done in runs[..at] {
      every share in done.shares { ids.has(share.adjustment) }
    }

    for place, share in run.shares {
      invariant every done in runs[..at] {
        every each in done.shares { ids.has(each.adjustment) }
      }

      invariant every each in run.shares[..place] { ids.has(each.adjustment) }

      // Most are where the run before has them, and those are skipped to save hashing their ids.
      if at > 0 and runs[at - 1].shares.get(place)?.adjustment == share.adjustment { continue }
      ids.add(share.adjustment)
    }
  }

  ids
}

// The claims are written in terms of these definitions, which are never compiled.

// Something that can be added up over units.
pub type Figure = quantity | value | net | share(Text)

// The figure of one unit of the run.
pub spec fn Run.figure(self, figure: Figure) -> Int {
  match figure {
    :quantity => 1
    :value => @value
    :net => @net
    :share(id) => sum_for(@shares, id)
  }
}

pub spec fn sum_for(shares: [Share], adjustment: Text) -> Int {
  shares.sum(share => if share.adjustment == adjustment { share.amount } else { 0 })
}

pub spec fn Units.total(self, figure: Figure) -> Int { total_of(@runs, figure) }

spec fn total_of(runs: [Run], figure: Figure) -> Int {
  runs.sum(run => run.count * run.figure(figure))
}

// Going round the runs and back to the first, the figure goes up just once, by a cent, if at all.
// So the units differ by at most a cent, and those with the odd cent are side by side.
pub spec fn is_even(runs: [Run], figure: Figure) -> Bool {
  opaque
  rise(runs, figure) + max(fall(runs, figure), 0) <= 1
}

// The sum of the figure's steps up, from each run to the next.
pub spec fn rise(runs: [Run], figure: Figure) -> Int {
  claim result >= 0 and result >= -fall(runs, figure)

  if runs.size < 2 { return 0 }
  last = runs.size - 1
  rise(runs[..last], figure) + max(runs[last].figure(figure) - runs[last - 1].figure(figure), 0)
}

// How much lower the figure is in the last run than in the first.
pub spec fn fall(runs: [Run], figure: Figure) -> Int {
  if runs.is_empty() { 0 } else { runs[0].figure(figure) - runs[runs.size - 1].figure(figure) }
}

// Each unit's figure is less than a cent from one of so many equal `parts` of the total.
pub spec fn Units.shares_equally(self, figure: Figure, parts: Int) -> Bool {
  every run in @runs { is_near(run.figure(figure), @total(figure), parts) }
}

pub spec fn Units.is_unadjusted(self) -> Bool {
  @total(:net) == @total(:value)
    and @adjustments.is_empty()
    and (every run in @runs { run.shares.is_empty() })
    and every id: Text { @total(:share(id)) == 0 }
}

pub spec fn has_no_repeats(ids: [Text]) -> Bool {
  opaque
  every second in 0..ids.size {
    every first in 0..second { ids[first] != ids[second] }
  }
}

// Whether every share that the runs list is of one of these adjustments.
pub spec fn are_among(runs: [Run], ids: [Text]) -> Bool {
  opaque
  every run in runs {
    every share in run.shares { ids.has(share.adjustment) }
  }
}

// Whether these units have some of the adjustments of `was`, in the same order.
pub spec fn Units.keeps_order_of(self, was: Units) -> Bool {
  is_subsequence(@adjustments, was.adjustments)
}

pub spec fn is_subsequence(ids: [Text], all: [Text]) -> Bool {
  opaque
  ids == all.filter(id => ids.has(id))
}

// Nothing calls this lemma, since it's a result in its own right. README.md rests on it where it
// says that each unit's share is less than a cent from an equal part of its line's exact share.
//
// Rounding twice does no more harm than once. If a line's share is less than a cent from its exact
// share of `exact / per`, each unit's is less than a cent from an equal part of that.
pub proof fn unit_is_near_its_exact_share(
  units: Units,
  run: Run,
  figure: Figure,
  exact: Int,
  per: Int,
) {
  require units.runs.has(run), is_near(units.total(figure), exact, per)
  claim is_near(run.figure(figure), exact, per * units.total(:quantity))

  units_share_equally(units, figure)
}
