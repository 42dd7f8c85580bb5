// Saves one line's units, and reads them back. portion.stet, beside this, lists what makes the text
// valid.

part of units

// A run as it's saved, so these names are in callers' databases. Its net follows from the rest.
// A line's first run also has the ids of the line's adjustments in their `order`, unless its own
// shares list them all, or an earlier version saved it.
pub data SavedRun {
  count: RunLength,
  value: Amount,
  shares: List<Share>,
  order: List<Text>? = none,
}

pub SavedRun is Json { is_saved = true }

internal fn Units.saved(self) -> List<SavedRun> {
  var saved = @runs.map(run => SavedRun { count: run.count, value: run.value, shares: run.shares })
  if not saved.is_empty() and not first_lists_all(@runs, @adjustments) {
    saved[0].order = @adjustments
  }

  saved
}

// Applies each saved share again. Returns none if one takes a unit below zero or out of range, if
// the units are uneven, since they couldn't be split fairly, or if the order isn't of their shares.
internal fn Units.restore(saved: [SavedRun]) -> Units? {
  proved require saved.sum(run => run.count) <= Int.max_value()
  proved require saved.sum(run => run.count * run.gross()) <= Int.max_value()

  var runs = List<Run>()
  for at, SavedRun { count, value, shares, .. } in saved {
    invariant total_of(runs, :quantity) == saved[..at].sum(each => each.count)
    invariant max(total_of(runs, :value), total_of(runs, :net))
      <= saved[..at].sum(each => each.count * each.gross())

    var run = Run.new(count, value)
    for done, share in shares {
      invariant run.count == count and run.value == value
      invariant run.net <= value + shares[..done].sum(each => max(each.amount, 0))

      net = try Amount.of(try run.net.checked_add(share.amount))
      run = run.adjusted(count, share.adjustment, net)
    }

    // No unit is worth more than its value with all of its charges.
    proof mul_monotonic(run.net, saved[at].gross(), count)
    runs.push(run)
  }

  if not has_even_prices(runs) or not has_even_shares(runs) { return none }
  Units { adjustments: try restored_sequence(runs, saved.first()?.order), runs }
}

// Whether the units are even in value and in net, with the dearer ones first. Even units are at
// most a cent apart, and those with the odd cent are side by side. The last is next to the first.
pub fn has_even_prices(runs: [Run]) -> Bool {
  claim result == (is_even(runs, :value) and is_even(runs, :net) and rise(runs, :net) == 0)

  if runs.is_empty() { return true }
  first = runs[0]
  last = runs[runs.size - 1]
  var value_rise = i128(max(first.value - last.value, 0))
  for at in 1..runs.size {
    invariant value_rise == rise(runs[..at], :value) + max(fall(runs, :value), 0)
    invariant rise(runs[..at], :net) == 0

    if runs[at].net > runs[at - 1].net { return false }
    value_rise += max(runs[at].value - runs[at - 1].value, 0)
  }

  value_rise <= 1 and first.net - last.net <= 1
}

// Whether they're even in their share of each adjustment.
pub fn has_even_shares(runs: [Run]) -> Bool {
  claim result == every id: Text { is_even(runs, :share(id)) }

  if runs.is_empty() { return true }
  var rises = Map<Text, i128>()
  add_rises(edit rises, runs[runs.size - 1], runs[0])
  for at in 1..runs.size {
    invariant every id: Text {
      (rises.get(id) else 0) == rise(runs[..at], :share(id)) + max(fall(runs, :share(id)), 0)
    }

    add_rises(edit rises, runs[at - 1], runs[at])
  }

  rises.all((_, cents) => cents <= 1)
}

// Adds how far each adjustment's share goes up from one run to the next.
fn add_rises(edit rises: Map<Text, i128>, from: Run, to: Run) {
  claim every id: Text {
    (rises.get(id) else 0)
      == ((old rises).get(id) else 0) + max(to.figure(:share(id)) - from.figure(:share(id)), 0)
  }

  // Most of their shares are the same, and those are skipped to save hashing their ids.
  var steps = Map<Text, i128>()
  for at in 0..max(from.shares.size, to.shares.size) {
    invariant every id: Text {
      (steps.get(id) else 0)
        == sum_for(to.shares[..min(at, to.shares.size)], id)
          - sum_for(from.shares[..min(at, from.shares.size)], id)
    }

    if from.shares.get(at) == to.shares.get(at) { continue }
    if from.shares.get(at) is some(share) {
      steps.get_or_insert(share.adjustment, 0) -= share.amount
    }

    if to.shares.get(at) is some(share) { steps.get_or_insert(share.adjustment, 0) += share.amount }
  }

  for id, step in steps {
    if step > 0 { rises.get_or_insert(id, 0) += step }
  }
}

// Returns the ids of a line's adjustments, in order. Returns none if those that were `saved` don't
// name each adjustment of the runs once, and no other.
fn restored_sequence(runs: [Run], saved: List<Text>?) -> List<Text>? {
  claim if result is some(ids) { has_no_repeats(ids) and are_among(runs, ids) }

  listed = listed_ids(runs)
  first_seen = listed.keys()

  // `Units.saved` writes no ids if the first run lists them all, so there's nothing to guess. Any
  // other line that has none is old text.
  if saved is none and first_lists_all(runs, first_seen) { return first_seen }
  sequence = saved else old_text.assumed_sequence(runs)
  ids = Set.of(sequence)
  if ids == listed and ids.size == sequence.size { ids.keys() } else { none }
}

// The claims are written in terms of these definitions, which are never compiled.

// A saved unit's value with all of its charges.
pub spec fn SavedRun.gross(self) -> Int { @value + @shares.sum(share => max(share.amount, 0)) }
