// Why a line's units stay even, whatever is dealt to them or split from them.

part of units

// Each even unit is less than a cent from an equal part of their total.
pub proof fn units_share_equally(units: Units, figure: Figure) {
  claim units.shares_equally(figure, units.total(:quantity))

  prove every at in 0..units.runs.size {
    is_near(units.runs[at].figure(figure), units.total(figure), units.total(:quantity))
  } by {
    even_is_near(units.runs, figure, at)
  }
}

// So no unit's figure has the opposite sign to its line's, and it's 0 if the line's is.
pub proof fn unit_follows_its_line(units: Units, run: Run, figure: Figure) {
  require units.runs.has(run)
  claim units.total(figure) < 0 or run.figure(figure) >= 0
  claim units.total(figure) > 0 or run.figure(figure) <= 0

  units_share_equally(units, figure)
}

// Rounding twice does no more harm than once. If a line's share is less than a cent from its exact
// share of `exact / per`, each unit's is less than a cent from an equal part of that.
pub proof fn unit_is_near_its_exact_share(
  units: Units,
  run: Run,
  figure: Figure,
  exact: Int,
  per: Int,
) {
  require units.runs.has(run), is_near(units.total(figure), exact, per)
  claim is_near(run.figure(figure), exact, per * units.total(:quantity))

  units_share_equally(units, figure)
}

proof fn even_is_near(runs: [Run], figure: Figure, at: Int) {
  require is_even(runs, figure), 0 <= at < runs.size
  claim is_near(runs[at].figure(figure), total_of(runs, figure), total_of(runs, :quantity))

  own = runs[at].figure(figure)
  prove every other in 0..runs.size { -1 <= runs[other].figure(figure) - own <= 1 } by {
    gap_is_within_rise(runs, figure, min(at, other), max(at, other))
  }

  total_is_near(runs, figure, own)
}

proof fn gap_is_within_rise(runs: [Run], figure: Figure, first: Int, second: Int) {
  require 0 <= first <= second < runs.size
  decreases runs.size

  spec gap = runs[second].figure(figure) - runs[first].figure(figure)
  claim gap <= rise(runs, figure) and -gap <= rise(runs, figure) + fall(runs, figure)

  last = runs.size - 1
  if first < last {
    gap_is_within_rise(runs[..last], figure, first, min(second, last - 1))
  }
}

proof fn total_is_near(runs: [Run], figure: Figure, own: Int) {
  require every run in runs { -1 <= run.figure(figure) - own <= 1 }

  spec gap = own * total_of(runs, :quantity) - total_of(runs, figure)
  spec others = total_of(runs, :quantity)
    - if runs.any(run => run.figure(figure) == own) { 1 } else { 0 }
  claim -others <= gap <= others

  if runs.size > 0 { total_is_near(runs[..runs.size - 1], figure, own) }
}

// Each run's net is `net` or a cent more, and those with more come first. All of them have it, if
// there are odd cents to come.
spec fn has_odd_cents_first(runs: [Run], net: Int, has_more: Bool) -> Bool {
  opaque
  runs.is_empty()
    or (rise(runs, :net) == 0
      and runs[0].net <= net + 1
      and runs[runs.size - 1].net >= net + if has_more { 1 } else { 0 })
}

// Whether `runs` are the runs of `before`, in order, each adjusted whole or in parts.
spec fn is_dealt(runs: [Run], before: [Run], adjustment: Str) -> Bool {
  opaque
  if runs.is_empty() or before.is_empty() { return runs.is_empty() and before.is_empty() }
  last = runs.size - 1
  runs[last].is_adjusted(before[before.size - 1], adjustment)
    and (is_dealt(runs[..last], before[..before.size - 1], adjustment)
      or is_dealt(runs[..last], before, adjustment))
}

proof fn dealt_runs_have_sources(runs: [Run], before: [Run], adjustment: Str) {
  require is_dealt(runs, before, adjustment)
  decreases runs.size
  claim every run in runs {
    any source in before { run.is_adjusted(source, adjustment) }
  }

  if runs.size > 0 {
    earlier = runs[..runs.size - 1]
    source = if is_dealt(earlier, before, adjustment) { before } else { before[..before.size - 1] }
    dealt_runs_have_sources(earlier, source, adjustment)
  }
}

proof fn dealing_is_even(runs: [Run], before: [Run], adjustment: Str) {
  require is_dealt(runs, before, adjustment)
  require every figure: Figure { is_even(before, figure) }
  require rise(before, :net) == 0, total_of(before, :share(adjustment)) == 0
  require rise(runs, :net) == 0, is_even(runs, :net)
  claim every figure: Figure { is_even(runs, figure) }

  prove every at in 0..before.size { before[at].figure(:share(adjustment)) == 0 } by {
    even_is_near(before, :share(adjustment), at)
  }

  prove every figure: Figure { is_even(runs, figure) } by {
    rise_after_dealing(runs, before, adjustment, figure)
    prove is_even(before, :net) and is_even(before, figure)
  }
}

// The new share is the new net less the old one, so it only goes up where the old net went down.
proof fn rise_after_dealing(runs: [Run], before: [Run], adjustment: Str, figure: Figure) {
  require is_dealt(runs, before, adjustment), rise(before, :net) == 0, rise(runs, :net) == 0
  require every run in before { run.figure(:share(adjustment)) == 0 }
  decreases runs.size
  claim if figure is :share(id) and id == adjustment {
    rise(runs, figure) <= fall(before, :net)
      and fall(runs, figure) == fall(runs, :net) - fall(before, :net)
  } else {
    figure is :net
      or (rise(runs, figure) == rise(before, figure) and fall(runs, figure) == fall(before, figure))
  }

  if runs.size > 1 {
    earlier = runs[..runs.size - 1]
    source = if is_dealt(earlier, before, adjustment) { before } else { before[..before.size - 1] }
    rise_after_dealing(earlier, source, adjustment, figure)

    // The last step is between these two runs.
    adjusting_adds_a_share(runs[runs.size - 1], before[before.size - 1], adjustment, figure)

    // This is the first of the two.
    adjusting_adds_a_share(earlier[earlier.size - 1], source[source.size - 1], adjustment, figure)
  }
}

pub proof fn adjusting_adds_a_share(run: Run, was: Run, adjustment: Str, figure: Figure) {
  require run.is_adjusted(was, adjustment)
  claim run.figure(figure) == was.figure(figure) + figure.part_of(adjustment, run.net - was.net)
}

// Whether `runs` are like some of the runs of `all`, and in the same order.
spec fn is_selection(runs: [Run], all: [Run]) -> Bool {
  opaque
  if runs.is_empty() or all.is_empty() { return runs.is_empty() }
  earlier = all[..all.size - 1]
  is_selection(runs, earlier)
    or (runs[runs.size - 1].is_like(all[all.size - 1])
      and is_selection(runs[..runs.size - 1], earlier))
}

proof fn selection_is_even(runs: [Run], all: [Run]) {
  require is_selection(runs, all), rise(all, :net) == 0
  require every figure: Figure { is_even(all, figure) }
  claim every figure: Figure { is_even(runs, figure) }
  claim rise(runs, :net) == 0

  prove every figure: Figure { is_even(runs, figure) } by { rise_of_selection(runs, all, figure) }

  rise_of_selection(runs, all, :net)
}

// Leaving runs out never makes more of a climb from the first run to the last.
proof fn rise_of_selection(runs: [Run], all: [Run], figure: Figure) {
  require is_selection(runs, all)
  decreases all.size
  claim runs.is_empty()
    or (all.size > 0
      and max(runs[0].figure(figure) - all[0].figure(figure), 0)
          + rise(runs, figure)
          + max(all[all.size - 1].figure(figure) - runs[runs.size - 1].figure(figure), 0)
        <= rise(all, figure))

  if runs.size > 0 {
    earlier = all[..all.size - 1]
    if is_selection(runs, earlier) {
      rise_of_selection(runs, earlier, figure)
    } else {
      rise_of_selection(runs[..runs.size - 1], earlier, figure)
    }
  }
}

// What a split has taken from the runs that are `done` is as near as it should be, in every figure.
spec fn is_carried(taken: [Run], done: [Run], count: Int, quantity: Int, carry: Int) -> Bool {
  opaque
  every figure: Figure { is_carried_in(figure, taken, done, count, quantity, carry) }
}

// A run's rounding is the carry that it got less the one that it passed on. So those of two runs in
// a row cancel, unless the figure steps between them, and then they leave under a cent per cent.
spec fn is_carried_in(
  figure: Figure,
  taken: [Run],
  done: [Run],
  count: Int,
  quantity: Int,
  carry: Int,
) -> Bool {
  if done.is_empty() { return taken.is_empty() and carry == quantity / 2 }
  excess = total_of(taken, figure) * quantity - total_of(done, figure) * count
  at_ends = quantity / 2 * done[0].figure(figure) - carry * done[done.size - 1].figure(figure)
  up = rise(done, figure)
  down = up + fall(done, figure)
  -down * (quantity - 1) <= excess - at_ends <= up * (quantity - 1)
}

proof fn carrying_goes_on(
  done: [Run],
  taken_before: [Run],
  taken: [Run],
  leaving: Int,
  count: Int,
  quantity: Int,
  carry_before: Int,
  carry: Int,
) {
  require done.size > 0, 0 <= carry_before < quantity
  require is_carried(taken_before, done[..done.size - 1], count, quantity, carry_before)
  require leaving * quantity + carry == carry_before + done[done.size - 1].count * count
  require every figure: Figure {
    total_of(taken, figure)
      == total_of(taken_before, figure) + leaving * done[done.size - 1].figure(figure)
  }

  claim is_carried(taken, done, count, quantity, carry)

  earlier = done[..done.size - 1]
  run = done[done.size - 1]
  prove every figure: Figure { is_carried_in(figure, taken, done, count, quantity, carry) } by {
    // The run adds its figure times the carry that it got, less the one that it passed on.
    prove total_of(taken, figure) * quantity - total_of(done, figure) * count
      == total_of(taken_before, figure) * quantity
        - total_of(earlier, figure) * count
        + (carry_before - carry) * run.figure(figure)
    if earlier.size > 0 {
      step = run.figure(figure) - earlier[earlier.size - 1].figure(figure)
      prove min(step, 0) * (quantity - 1) <= carry_before * step <= max(step, 0) * (quantity - 1)
    }
  }
}

proof fn carrying_is_fair(taken: [Run], all: [Run], count: Int, quantity: Int, carry: Int) {
  require is_carried(taken, all, count, quantity, carry), quantity > 0, carry == quantity / 2
  require every figure: Figure { is_even(all, figure) }
  claim every figure: Figure {
    is_near(total_of(taken, figure), total_of(all, figure) * count, quantity)
  }

  prove every figure: Figure {
    is_near(total_of(taken, figure), total_of(all, figure) * count, quantity)
  } by {
    prove 0 <= rise(all, figure) <= 1 and -1 <= fall(all, figure) <= 1
  }
}

// Neither side of a split is negative in these figures, so neither is over the whole.
proof fn parts_fit(taken: [Run], kept: [Run], all: [Run]) {
  require every figure: Figure {
    total_of(taken, figure) + total_of(kept, figure) == total_of(all, figure)
  }

  claim max(total_of(taken, :quantity), total_of(kept, :quantity)) <= total_of(all, :quantity)
  claim max(total_of(taken, :value), total_of(kept, :value)) <= total_of(all, :value)
  claim max(total_of(taken, :net), total_of(kept, :net)) <= total_of(all, :net)
}

proof fn partial_sums_fit(runs: [Run]) {
  claim every done in 0..=runs.size {
    0 <= runs[..done].sum(run => run.count) <= total_of(runs, :quantity)
  }

  claim every done in 0..=runs.size {
    0 <= runs[..done].sum(run => run.count * run.value) <= total_of(runs, :value)
  }

  claim every done in 0..=runs.size {
    0 <= runs[..done].sum(run => run.count * run.net) <= total_of(runs, :net)
  }

  // This names the claim on Run, which a search doesn't always find.
  prove every run in runs { run.net >= 0 }
}

pub proof fn net_is_not_negative(units: Units) {
  claim units.total(:net) >= 0

  // This names the claim on Run, for an importer's proof.
  prove every run in units.runs { run.net >= 0 }
}

// Whether `totals` are those of `was`, with the shares of the runs, and `count` of each of
// `shares`.
spec fn has_added(
  totals: Map<Text, Int>,
  was: Map<Text, Int>,
  runs: [Run],
  count: Int,
  shares: [Share],
) -> Bool {
  every id: Text {
    (totals.get(id) else 0)
      == (was.get(id) else 0) + total_of(runs, :share(id)) + count * sum_for(shares, id)
  }
}

proof fn unlisted_have_no_share(runs: [Run], ids: Set<Text>) {
  claim every id in ids {
    total_of(runs, :share(id)) == 0 or any run in runs {
      any share in run.shares { ids.has(share.adjustment) }
    }
  }

  if runs.size > 0 { unlisted_have_no_share(runs[..runs.size - 1], ids) }
}

proof fn dealing_is_listed(runs: [Run], before: [Run], was: [Text], adjustment: Str) {
  require has_no_repeats(was), are_among(before, was), not was.any(id => id == adjustment)
  require every run in runs {
    any source in before { run.is_adjusted(source, adjustment) }
  }

  claim every ids: List<Text> {
    if is_added(ids, was, adjustment) { has_no_repeats(ids) and are_among(runs, ids) }
  }
}

proof fn selection_is_listed(runs: [Run], all: [Run], ids: [Text]) {
  require is_selection(runs, all), are_among(all, ids)
  decreases all.size
  claim are_among(runs, ids)

  if runs.size > 0 {
    earlier = all[..all.size - 1]
    part = if is_selection(runs, earlier) { runs } else { runs[..runs.size - 1] }
    selection_is_listed(part, earlier, ids)
  }
}

// An adjustment that isn't in the order has no share.
proof fn others_have_no_share(runs: [Run], line: Units) {
  require are_among(runs, line.adjustments)
  claim every id: Text { line.adjustments.has(id) or total_of(runs, :share(id)) == 0 }

  if runs.size > 0 { others_have_no_share(runs[..runs.size - 1], line) }
}

// The units are the line `was`, dealt its first `count` adjustments again, without these ids.
spec fn is_dealt_again(units: Units, was: Units, ids: Set<Text>, count: Int) -> Bool {
  opaque
  if not 0 <= count <= was.adjustments.size { return false }
  done = was.adjustments[..count]
  units.total(:quantity) == was.total(:quantity)
    and units.total(:value) == was.total(:value)
    and units.total(:net) == units.worth_after(was, count)
    and units.adjustments == done.filter(id => units.total(:share(id)) != 0)
    and (every at in 0..count { units.fits_at(was, ids, at) })
    and every id: Text {
      share = units.total(:share(id))
      had = was.total(:share(id))
      if ids.has(id) or not done.has(id) { share == 0 } else { had <= share <= max(had, 0) }
    }
}

proof fn dealing_again_starts(units: Units, was: Units, ids: Set<Text>) {
  require units.is_unadjusted()
  require units.total(:quantity) == was.total(:quantity), units.total(:value) == was.total(:value)
  claim is_dealt_again(units, was, ids, 0)
}

proof fn next_can_be_dealt(units: Units, was: Units, ids: Set<Text>, at: Int) {
  require 0 <= at < was.adjustments.size, is_dealt_again(units, was, ids, at)

  spec id = was.adjustments[at]
  claim not was.adjustments[..at].has(id)
  claim units.total(:share(id)) == 0 and not units.adjustments.has(id)
  claim units.total(:quantity) > 0 or was.total(:share(id)) == 0
  claim units.total(:net) >= 0
}

proof fn dealing_again_goes_on(before: Units, units: Units, was: Units, ids: Set<Text>, at: Int) {
  require 0 <= at < was.adjustments.size, is_dealt_again(before, was, ids, at)

  spec id = was.adjustments[at]
  spec share = if ids.has(id) { 0 } else { was.total(:share(id)) }

  require units.is_adjusted(before, id), units.total(:net) == max(before.total(:net) + share, 0)

  claim is_dealt_again(units, was, ids, at + 1)

  done = was.adjustments[..at]
  next_can_be_dealt(before, was, ids, at)
  prove units.total(:value) == before.total(:value)
  prove units.total(:quantity) == before.total(:quantity)
  prove units.total(:share(id)) == units.total(:net) - before.total(:net)
  prove every other: Text {
    other == id or units.total(:share(other)) == before.total(:share(other))
  }

  prove units.total(:net) == units.worth_after(was, at + 1)
  filter_same(done, each => units.total(:share(each)) != 0, each => before.total(:share(each)) != 0)
  prove units.adjustments
    == was.adjustments[..at + 1].filter(each => units.total(:share(each)) != 0)
  prove every place in 0..at + 1 { units.fits_at(was, ids, place) }
}

proof fn dealing_again_ends(units: Units, was: Units, ids: Set<Text>) {
  require is_dealt_again(units, was, ids, was.adjustments.size)
  claim units.is_without(was, ids) and units.is_cut_to_fit(was, ids) and units.keeps_order_of(was)
  claim every id: Text {
    was.adjustments.has(id) or (was.total(:share(id)) == 0 and units.total(:share(id)) == 0)
  }

  others_have_no_share(was.runs, was)
  filter_same(was.adjustments, id => units.total(:share(id)) != 0, id => units.adjustments.has(id))
}

// What the runs have of the line's first `count` adjustments, but for those that are cancelled.
spec fn kept_sum(runs: [Run], line: Units, count: Int, ids: Set<Text>) -> Int {
  if not 0 < count <= line.adjustments.size { return 0 }
  id = line.adjustments[count - 1]
  kept_sum(runs, line, count - 1, ids) + if ids.has(id) { 0 } else { total_of(runs, :share(id)) }
}

// The same, of one unit's shares.
spec fn kept_in(shares: [Share], line: Units, count: Int, ids: Set<Text>) -> Int {
  if not 0 < count <= line.adjustments.size { return 0 }
  id = line.adjustments[count - 1]
  kept_in(shares, line, count - 1, ids) + if ids.has(id) { 0 } else { sum_for(shares, id) }
}

proof fn kept_and_cancelled_add_up(runs: [Run], line: Units, ids: Set<Text>) {
  require are_among(runs, line.adjustments)
  claim kept_sum(runs, line, line.adjustments.size, ids)
      + runs.sum(run => run.count * sum_for_any(run.shares, ids))
    == total_of(runs, :net) - total_of(runs, :value)

  last_run_adds_its_shares(runs, line, line.adjustments.size, ids)
  if runs.last() is some(run) {
    kept_and_cancelled_add_up(runs[..runs.size - 1], line, ids)
    shares_are_kept_or_cancelled(run.shares, line, ids)
  }
}

proof fn last_run_adds_its_shares(runs: [Run], line: Units, count: Int, ids: Set<Text>) {
  require 0 <= count <= line.adjustments.size
  claim kept_sum(runs, line, count, ids)
    == if runs.last() is some(run) {
      kept_sum(runs[..runs.size - 1], line, count, ids)
        + run.count * kept_in(run.shares, line, count, ids)
    } else {
      0
    }

  if count > 0 { last_run_adds_its_shares(runs, line, count - 1, ids) }
}

proof fn shares_are_kept_or_cancelled(shares: [Share], line: Units, ids: Set<Text>) {
  require every share in shares { line.adjustments.has(share.adjustment) }
  claim kept_in(shares, line, line.adjustments.size, ids) + sum_for_any(shares, ids)
    == shares.sum(share => share.amount)

  last_share_counts_once(shares, line, line.adjustments.size, ids)
  if shares.size > 0 {
    shares_are_kept_or_cancelled(shares[..shares.size - 1], line, ids)
  }
}

proof fn last_share_counts_once(shares: [Share], line: Units, count: Int, ids: Set<Text>) {
  require 0 <= count <= line.adjustments.size
  claim kept_in(shares, line, count, ids)
    == if shares.last() is some(share) {
      is_kept = line.adjustments[..count].has(share.adjustment) and not ids.has(share.adjustment)
      kept_in(shares[..shares.size - 1], line, count, ids) + if is_kept { share.amount } else { 0 }
    } else {
      0
    }

  if count > 0 { last_share_counts_once(shares, line, count - 1, ids) }
}
