// What it means for a line's units to be even, which is what lets them be split fairly, and how to
// check that of units that are read back.

import ./units { Figure, Run, sum_for }

pub fn has_even_prices(runs: [Run]) -> Bool {
  claim result == (is_even(runs, :value) and is_even(runs, :net) and rise(runs, :net) == 0)

  if runs.is_empty() { return true }
  first = runs[0]
  last = runs[runs.size - 1]
  var value_rise = i128(max(first.value - last.value, 0))
  for at in 1..runs.size {
    invariant value_rise == rise(runs[..at], :value) + max(fall(runs, :value), 0)
    invariant rise(runs[..at], :net) == 0

    if runs[at].net > runs[at - 1].net { return false }
    value_rise += max(runs[at].value - runs[at - 1].value, 0)
  }

  value_rise <= 1 and first.net - last.net <= 1
}

pub fn has_even_shares(runs: [Run]) -> Bool {
  claim result == every id: Text { is_even(runs, :share(id)) }

  if runs.is_empty() { return true }
  var rises = Map<Text, i128>()
  add_rises(edit rises, runs[runs.size - 1], runs[0])
  for at in 1..runs.size {
    invariant every id: Text {
      (rises.get(id) else 0) == rise(runs[..at], :share(id)) + max(fall(runs, :share(id)), 0)
    }

    add_rises(edit rises, runs[at - 1], runs[at])
  }

  rises.all((_, cents) => cents <= 1)
}

// Adds how far each adjustment's share goes up from one run to the next.
fn add_rises(edit rises: Map<Text, i128>, from: Run, to: Run) {
  claim every id: Text {
    (rises.get(id) else 0)
      == ((old rises).get(id) else 0) + max(to.figure(:share(id)) - from.figure(:share(id)), 0)
  }

  // Most of their shares are the same, and those are skipped to save hashing their ids.
  var steps = Map<Text, i128>()
  for at in 0..max(from.shares.size, to.shares.size) {
    invariant every id: Text {
      (steps.get(id) else 0)
        == sum_for(to.shares[..min(at, to.shares.size)], id)
          - sum_for(from.shares[..min(at, from.shares.size)], id)
    }

    if from.shares.get(at) == to.shares.get(at) { continue }
    if from.shares.get(at) is some(share) {
      steps.get_or_insert(share.adjustment, 0) -= share.amount
    }

    if to.shares.get(at) is some(share) { steps.get_or_insert(share.adjustment, 0) += share.amount }
  }

  for id, step in steps {
    if step > 0 { rises.get_or_insert(id, 0) += step }
  }
}

// The claims are written in terms of these definitions, which are never compiled.

// Going round the runs and back to the first, the figure goes up just once, by a cent, if at all.
// So the units differ by at most a cent, and those with the odd cent are side by side.
pub spec fn is_even(runs: [Run], figure: Figure) -> Bool {
  opaque
  rise(runs, figure) + max(fall(runs, figure), 0) <= 1
}

// The sum of the figure's steps up, from each run to the next.
pub spec fn rise(runs: [Run], figure: Figure) -> Int {
  claim result >= 0 and result >= -fall(runs, figure)

  if runs.size < 2 { return 0 }
  last = runs.size - 1
  rise(runs[..last], figure) + max(runs[last].figure(figure) - runs[last - 1].figure(figure), 0)
}

// How much lower the figure is in the last run than in the first.
pub spec fn fall(runs: [Run], figure: Figure) -> Int {
  if runs.is_empty() { 0 } else { runs[0].figure(figure) - runs[runs.size - 1].figure(figure) }
}
