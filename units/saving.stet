// Saves a line's units, and reads them back.

part of units

// A run as it's saved. Its net follows from the rest. A line's first run also has the `order` of
// the line's adjustments, unless its own shares list them all, or an earlier version saved it.
pub data SavedRun {
  count: RunLength,
  value: Amount,
  shares: List<Share>,
  order: List<Text>? = none,
}

pub SavedRun is Json { is_saved = true }

internal fn Units.saved(self) -> List<SavedRun> {
  var saved = @runs.map(run => SavedRun { count: run.count, value: run.value, shares: run.shares })
  if not saved.is_empty() and not first_lists_all(@runs, @adjustments) {
    saved[0].order = @adjustments
  }

  saved
}

// Applies each saved share again. Returns none if one takes a unit below zero or out of range, if
// the units are uneven, since they couldn't be split fairly, or if the order isn't of their shares.
internal fn Units.restore(saved: [SavedRun]) -> Units? {
  proved require saved.sum(run => run.count) <= Int.max_value()
  proved require saved.sum(run => run.count * run.gross()) <= Int.max_value()

  var runs = List<Run>()
  for at, SavedRun { count, value, shares, .. } in saved {
    invariant total_of(runs, :quantity) == saved[..at].sum(each => each.count)
    invariant max(total_of(runs, :value), total_of(runs, :net))
      <= saved[..at].sum(each => each.count * each.gross())

    var run = Run.new(count, value)
    for done, share in shares {
      invariant run.count == count and run.value == value
      invariant run.net <= value + shares[..done].sum(each => max(each.amount, 0))

      net = try Amount.of(try run.net.checked_add(share.amount))
      run = run.adjusted(count, share.adjustment, net)
    }

    // No unit is worth more than its value with all of its charges.
    proof mul_monotonic(run.net, saved[at].gross(), count)
    runs.push(run)
  }

  if not evenness.has_even_prices(runs) or not evenness.has_even_shares(runs) { return none }
  Units { adjustments: try restored_order(runs, saved.first()?.order), runs }
}

// Returns none unless an order that was saved names each adjustment of the runs once, and no other.
fn restored_order(runs: [Run], saved: List<Text>?) -> List<Text>? {
  claim if result is some(order) { has_no_repeats(order) and are_among(runs, order) }

  listed = listed_ids(runs)
  first_seen = listed.keys()
  if saved is none and first_lists_all(runs, first_seen) { return first_seen }
  order = saved else sequence.assumed_order(runs)
  ids = Set.of(order)
  if ids == listed and ids.size == order.size { ids.keys() } else { none }
}

// The claims are written in terms of these definitions, which are never compiled.

// A saved unit's value with all of its charges.
pub spec fn SavedRun.gross(self) -> Int { @value + @shares.sum(share => max(share.amount, 0)) }
