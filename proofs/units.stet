// What follows from a line's units being even, and why their totals fit.

part of units

// Each even unit is less than a cent from an equal part of their total.
pub proof fn units_share_equally(units: Units, figure: Figure) {
  claim units.shares_equally(figure, units.total(:quantity))

  prove every at in 0..units.runs.size {
    is_near(units.runs[at].figure(figure), units.total(figure), units.total(:quantity))
  } by {
    even_is_near(units.runs, figure, at)
  }
}

// So no unit's figure has the opposite sign to its line's, and it's 0 if the line's is.
pub proof fn unit_follows_its_line(units: Units, run: Run, figure: Figure) {
  require units.runs.has(run)
  claim units.total(figure) < 0 or run.figure(figure) >= 0
  claim units.total(figure) > 0 or run.figure(figure) <= 0

  units_share_equally(units, figure)
}

proof fn even_is_near(runs: [Run], figure: Figure, at: Int) {
  require is_even(runs, figure), 0 <= at < runs.size
  claim is_near(runs[at].figure(figure), total_of(runs, figure), total_of(runs, :quantity))

  own = runs[at].figure(figure)
  prove every other in 0..runs.size { -1 <= runs[other].figure(figure) - own <= 1 } by {
    gap_is_within_rise(runs, figure, min(at, other), max(at, other))
  }

  total_is_near(runs, figure, own)
}

proof fn gap_is_within_rise(runs: [Run], figure: Figure, first: Int, second: Int) {
  require 0 <= first <= second < runs.size
  decreases runs.size

  spec gap = runs[second].figure(figure) - runs[first].figure(figure)
  claim gap <= rise(runs, figure) and -gap <= rise(runs, figure) + fall(runs, figure)

  last = runs.size - 1
  if first < last {
    gap_is_within_rise(runs[..last], figure, first, min(second, last - 1))
  }
}

proof fn total_is_near(runs: [Run], figure: Figure, own: Int) {
  require every run in runs { -1 <= run.figure(figure) - own <= 1 }

  spec gap = own * total_of(runs, :quantity) - total_of(runs, figure)
  spec others = total_of(runs, :quantity)
    - if runs.any(run => run.figure(figure) == own) { 1 } else { 0 }
  claim -others <= gap <= others

  if runs.size > 0 { total_is_near(runs[..runs.size - 1], figure, own) }
}

proof fn partial_sums_fit(runs: [Run]) {
  claim every done in 0..=runs.size {
    0 <= runs[..done].sum(run => run.count) <= total_of(runs, :quantity)
  }

  claim every done in 0..=runs.size {
    0 <= runs[..done].sum(run => run.count * run.value) <= total_of(runs, :value)
  }

  claim every done in 0..=runs.size {
    0 <= runs[..done].sum(run => run.count * run.net) <= total_of(runs, :net)
  }

  // This names the claim on Run, which a search doesn't always find.
  prove every run in runs { run.net >= 0 }
}

pub proof fn net_is_not_negative(units: Units) {
  claim units.total(:net) >= 0

  // This names the claim on Run, for an importer's proof.
  prove every run in units.runs { run.net >= 0 }
}

pub proof fn empty_line_is_worth_nothing(units: Units) {
  claim units.total(:quantity) > 0 or units.total(:net) == 0
}
