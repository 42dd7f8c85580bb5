// Why dealing a line's other shares again cuts just what it has to, and loses no cent.

part of units

// Whether `totals` are those of `was`, with the shares of the runs, and `count` of each of
// `shares`.
spec fn has_added(
  totals: Map<Text, Int>,
  was: Map<Text, Int>,
  runs: [Run],
  count: Int,
  shares: [Share],
) -> Bool {
  every id: Text {
    (totals.get(id) else 0)
      == (was.get(id) else 0) + total_of(runs, :share(id)) + count * sum_for(shares, id)
  }
}

proof fn unlisted_have_no_share(runs: [Run], ids: Set<Text>) {
  claim every id in ids {
    total_of(runs, :share(id)) == 0 or any run in runs {
      any share in run.shares { ids.has(share.adjustment) }
    }
  }

  if runs.size > 0 { unlisted_have_no_share(runs[..runs.size - 1], ids) }
}

// An adjustment that isn't in the order has no share.
proof fn others_have_no_share(runs: [Run], line: Units) {
  require are_among(runs, line.adjustments)
  claim every id: Text { line.adjustments.has(id) or total_of(runs, :share(id)) == 0 }

  if runs.size > 0 { others_have_no_share(runs[..runs.size - 1], line) }
}

// The units are the line `was`, dealt its first `count` adjustments again, without these ids.
spec fn is_dealt_again(units: Units, was: Units, ids: Set<Text>, count: Int) -> Bool {
  opaque
  if not 0 <= count <= was.adjustments.size { return false }
  done = was.adjustments[..count]
  units.total(:quantity) == was.total(:quantity)
    and units.total(:value) == was.total(:value)
    and units.total(:net) == units.worth_with_first(was, count)
    and units.adjustments == done.filter(id => units.total(:share(id)) != 0)
    and (every at in 0..count { units.fits_at(was, ids, at) })
    and every id: Text {
      share = units.total(:share(id))
      had = was.total(:share(id))
      if ids.has(id) or not done.has(id) { share == 0 } else { had <= share <= max(had, 0) }
    }
}

proof fn dealing_again_starts(units: Units, was: Units, ids: Set<Text>) {
  require units.is_unadjusted()
  require units.total(:quantity) == was.total(:quantity), units.total(:value) == was.total(:value)
  claim is_dealt_again(units, was, ids, 0)
}

proof fn next_can_be_dealt(units: Units, was: Units, ids: Set<Text>, at: Int) {
  require 0 <= at < was.adjustments.size, is_dealt_again(units, was, ids, at)

  spec id = was.adjustments[at]
  claim not was.adjustments[..at].has(id)
  claim units.total(:share(id)) == 0 and not units.adjustments.has(id)
  claim units.total(:quantity) > 0 or was.total(:share(id)) == 0
  claim units.total(:net) >= 0
}

proof fn dealing_again_goes_on(before: Units, units: Units, was: Units, ids: Set<Text>, at: Int) {
  require 0 <= at < was.adjustments.size, is_dealt_again(before, was, ids, at)

  spec id = was.adjustments[at]
  spec share = if ids.has(id) { 0 } else { was.total(:share(id)) }

  require units.is_adjusted(before, id), units.total(:net) == max(before.total(:net) + share, 0)

  claim is_dealt_again(units, was, ids, at + 1)

  done = was.adjustments[..at]
  next_can_be_dealt(before, was, ids, at)
  prove units.total(:value) == before.total(:value)
  prove units.total(:quantity) == before.total(:quantity)
  prove units.total(:share(id)) == units.total(:net) - before.total(:net)
  prove every other: Text {
    other == id or units.total(:share(other)) == before.total(:share(other))
  }

  prove units.total(:net) == units.worth_with_first(was, at + 1)
  filter_same(done, each => units.total(:share(each)) != 0, each => before.total(:share(each)) != 0)
  prove units.adjustments
    == was.adjustments[..at + 1].filter(each => units.total(:share(each)) != 0)
  prove every place in 0..at + 1 { units.fits_at(was, ids, place) }
}

proof fn dealing_again_ends(units: Units, was: Units, ids: Set<Text>) {
  require is_dealt_again(units, was, ids, was.adjustments.size)
  claim units.is_without(was, ids) and units.is_cut_to_fit(was, ids) and units.keeps_order_of(was)
  claim every id: Text {
    was.adjustments.has(id) or (was.total(:share(id)) == 0 and units.total(:share(id)) == 0)
  }

  others_have_no_share(was.runs, was)
  filter_same(was.adjustments, id => units.total(:share(id)) != 0, id => units.adjustments.has(id))
}

// What the runs have of the line's first `count` adjustments, but for those that are cancelled.
spec fn kept_sum(runs: [Run], line: Units, count: Int, ids: Set<Text>) -> Int {
  if not 0 < count <= line.adjustments.size { return 0 }
  id = line.adjustments[count - 1]
  kept_sum(runs, line, count - 1, ids) + if ids.has(id) { 0 } else { total_of(runs, :share(id)) }
}

// The same, of one unit's shares.
spec fn kept_in(shares: [Share], line: Units, count: Int, ids: Set<Text>) -> Int {
  if not 0 < count <= line.adjustments.size { return 0 }
  id = line.adjustments[count - 1]
  kept_in(shares, line, count - 1, ids) + if ids.has(id) { 0 } else { sum_for(shares, id) }
}

proof fn kept_and_cancelled_add_up(runs: [Run], line: Units, ids: Set<Text>) {
  require are_among(runs, line.adjustments)
  claim kept_sum(runs, line, line.adjustments.size, ids)
      + runs.sum(run => run.count * sum_for_any(run.shares, ids))
    == total_of(runs, :net) - total_of(runs, :value)

  last_run_adds_its_shares(runs, line, line.adjustments.size, ids)
  if runs.last() is some(run) {
    kept_and_cancelled_add_up(runs[..runs.size - 1], line, ids)
    shares_are_kept_or_cancelled(run.shares, line, ids)
  }
}

proof fn last_run_adds_its_shares(runs: [Run], line: Units, count: Int, ids: Set<Text>) {
  require 0 <= count <= line.adjustments.size
  claim kept_sum(runs, line, count, ids)
    == if runs.last() is some(run) {
      kept_sum(runs[..runs.size - 1], line, count, ids)
        + run.count * kept_in(run.shares, line, count, ids)
    } else {
      0
    }

  if count > 0 { last_run_adds_its_shares(runs, line, count - 1, ids) }
}

proof fn shares_are_kept_or_cancelled(shares: [Share], line: Units, ids: Set<Text>) {
  require every share in shares { line.adjustments.has(share.adjustment) }
  claim kept_in(shares, line, line.adjustments.size, ids) + sum_for_any(shares, ids)
    == shares.sum(share => share.amount)

  last_share_counts_once(shares, line, line.adjustments.size, ids)
  if shares.size > 0 {
    shares_are_kept_or_cancelled(shares[..shares.size - 1], line, ids)
  }
}

proof fn last_share_counts_once(shares: [Share], line: Units, count: Int, ids: Set<Text>) {
  require 0 <= count <= line.adjustments.size
  claim kept_in(shares, line, count, ids)
    == if shares.last() is some(share) {
      is_kept = line.adjustments[..count].has(share.adjustment) and not ids.has(share.adjustment)
      kept_in(shares[..shares.size - 1], line, count, ids) + if is_kept { share.amount } else { 0 }
    } else {
      0
    }

  if count > 0 { last_share_counts_once(shares, line, count - 1, ids) }
}
