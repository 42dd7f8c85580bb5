// Why a line's units stay even, whatever is dealt to them.

part of units

// Each run's net is `net` or a cent more, and those with more come first. All of them have it, if
// there are odd cents to come.
spec fn has_odd_cents_first(runs: [Run], net: Int, has_more: Bool) -> Bool {
  opaque
  runs.is_empty()
    or (rise(runs, :net) == 0
      and runs[0].net <= net + 1
      and runs[runs.size - 1].net >= net + if has_more { 1 } else { 0 })
}

// Whether `runs` are the runs of `before`, in order, each adjusted whole or in parts.
spec fn is_dealt(runs: [Run], before: [Run], adjustment: Str) -> Bool {
  opaque
  if runs.is_empty() or before.is_empty() { return runs.is_empty() and before.is_empty() }
  last = runs.size - 1
  runs[last].is_adjusted(before[before.size - 1], adjustment)
    and (is_dealt(runs[..last], before[..before.size - 1], adjustment)
      or is_dealt(runs[..last], before, adjustment))
}

proof fn dealt_runs_have_sources(runs: [Run], before: [Run], adjustment: Str) {
  require is_dealt(runs, before, adjustment)
  decreases runs.size
  claim every run in runs {
    any source in before { run.is_adjusted(source, adjustment) }
  }

  if runs.size > 0 {
    earlier = runs[..runs.size - 1]
    source = if is_dealt(earlier, before, adjustment) { before } else { before[..before.size - 1] }
    dealt_runs_have_sources(earlier, source, adjustment)
  }
}

proof fn dealing_is_even(runs: [Run], before: [Run], adjustment: Str) {
  require is_dealt(runs, before, adjustment)
  require every figure: Figure { is_even(before, figure) }
  require rise(before, :net) == 0, total_of(before, :share(adjustment)) == 0
  require rise(runs, :net) == 0, is_even(runs, :net)
  claim every figure: Figure { is_even(runs, figure) }

  prove every at in 0..before.size { before[at].figure(:share(adjustment)) == 0 } by {
    even_is_near(before, :share(adjustment), at)
  }

  prove every figure: Figure { is_even(runs, figure) } by {
    rise_after_dealing(runs, before, adjustment, figure)
    prove is_even(before, :net) and is_even(before, figure)
  }
}

// The new share is the new net less the old one, so it only goes up where the old net went down.
proof fn rise_after_dealing(runs: [Run], before: [Run], adjustment: Str, figure: Figure) {
  require is_dealt(runs, before, adjustment), rise(before, :net) == 0, rise(runs, :net) == 0
  require every run in before { run.figure(:share(adjustment)) == 0 }
  decreases runs.size
  claim if figure is :share(id) and id == adjustment {
    rise(runs, figure) <= fall(before, :net)
      and fall(runs, figure) == fall(runs, :net) - fall(before, :net)
  } else {
    figure is :net
      or (rise(runs, figure) == rise(before, figure) and fall(runs, figure) == fall(before, figure))
  }

  if runs.size > 1 {
    earlier = runs[..runs.size - 1]
    source = if is_dealt(earlier, before, adjustment) { before } else { before[..before.size - 1] }
    rise_after_dealing(earlier, source, adjustment, figure)

    // The last step is between these two runs.
    adjusting_adds_a_share(runs[runs.size - 1], before[before.size - 1], adjustment, figure)

    // This is the first of the two.
    adjusting_adds_a_share(earlier[earlier.size - 1], source[source.size - 1], adjustment, figure)
  }
}

pub proof fn adjusting_adds_a_share(run: Run, was: Run, adjustment: Str, figure: Figure) {
  require run.is_adjusted(was, adjustment)
  claim run.figure(figure) == was.figure(figure) + figure.part_of(adjustment, run.net - was.net)
}

proof fn dealing_is_listed(runs: [Run], before: [Run], was: [Text], adjustment: Str) {
  require has_no_repeats(was), are_among(before, was), not was.any(id => id == adjustment)
  require every run in runs {
    any source in before { run.is_adjusted(source, adjustment) }
  }

  claim every ids: List<Text> {
    if is_added(ids, was, adjustment) { has_no_repeats(ids) and are_among(runs, ids) }
  }
}
