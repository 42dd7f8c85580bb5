// Why both sides of a split are even, and the piece is within a cent of its exact part.

part of units

// Whether `runs` are like some of the runs of `all`, and in the same order.
spec fn is_selection(runs: [Run], all: [Run]) -> Bool {
  opaque
  if runs.is_empty() or all.is_empty() { return runs.is_empty() }
  earlier = all[..all.size - 1]
  is_selection(runs, earlier)
    or (runs[runs.size - 1].is_like(all[all.size - 1])
      and is_selection(runs[..runs.size - 1], earlier))
}

proof fn selection_is_even(runs: [Run], all: [Run]) {
  require is_selection(runs, all), rise(all, :net) == 0
  require every figure: Figure { is_even(all, figure) }
  claim every figure: Figure { is_even(runs, figure) }
  claim rise(runs, :net) == 0

  prove every figure: Figure { is_even(runs, figure) } by { rise_of_selection(runs, all, figure) }

  rise_of_selection(runs, all, :net)
}

// Leaving runs out never makes more of a climb from the first run to the last.
proof fn rise_of_selection(runs: [Run], all: [Run], figure: Figure) {
  require is_selection(runs, all)
  decreases all.size
  claim runs.is_empty()
    or (all.size > 0
      and max(runs[0].figure(figure) - all[0].figure(figure), 0)
          + rise(runs, figure)
          + max(all[all.size - 1].figure(figure) - runs[runs.size - 1].figure(figure), 0)
        <= rise(all, figure))

  if runs.size > 0 {
    earlier = all[..all.size - 1]
    if is_selection(runs, earlier) {
      rise_of_selection(runs, earlier, figure)
    } else {
      rise_of_selection(runs[..runs.size - 1], earlier, figure)
    }
  }
}

// What a split has taken from the runs that are `done` is as near as it should be, in every figure.
spec fn is_carried(taken: [Run], done: [Run], count: Int, quantity: Int, carry: Int) -> Bool {
  opaque
  every figure: Figure { is_carried_in(figure, taken, done, count, quantity, carry) }
}

// A run's rounding is the carry that it got less the one that it passed on. So those of two runs in
// a row cancel, unless the figure steps between them, and then they leave under a cent per cent.
spec fn is_carried_in(
  figure: Figure,
  taken: [Run],
  done: [Run],
  count: Int,
  quantity: Int,
  carry: Int,
) -> Bool {
  if done.is_empty() { return taken.is_empty() and carry == quantity / 2 }
  excess = total_of(taken, figure) * quantity - total_of(done, figure) * count
  at_ends = quantity / 2 * done[0].figure(figure) - carry * done[done.size - 1].figure(figure)
  up = rise(done, figure)
  down = up + fall(done, figure)
  -down * (quantity - 1) <= excess - at_ends <= up * (quantity - 1)
}

proof fn carrying_goes_on(
  done: [Run],
  taken_before: [Run],
  taken: [Run],
  leaving: Int,
  count: Int,
  quantity: Int,
  carry_before: Int,
  carry: Int,
) {
  require done.size > 0, 0 <= carry_before < quantity
  require is_carried(taken_before, done[..done.size - 1], count, quantity, carry_before)
  require leaving * quantity + carry == carry_before + done[done.size - 1].count * count
  require every figure: Figure {
    total_of(taken, figure)
      == total_of(taken_before, figure) + leaving * done[done.size - 1].figure(figure)
  }

  claim is_carried(taken, done, count, quantity, carry)

  earlier = done[..done.size - 1]
  run = done[done.size - 1]
  prove every figure: Figure { is_carried_in(figure, taken, done, count, quantity, carry) } by {
    // The run adds its figure times the carry that it got, less the one that it passed on.
    prove total_of(taken, figure) * quantity - total_of(done, figure) * count
      == total_of(taken_before, figure) * quantity
        - total_of(earlier, figure) * count
        + (carry_before - carry) * run.figure(figure)
    if earlier.size > 0 {
      step = run.figure(figure) - earlier[earlier.size - 1].figure(figure)
      prove min(step, 0) * (quantity - 1) <= carry_before * step <= max(step, 0) * (quantity - 1)
    }
  }
}

proof fn carrying_is_fair(taken: [Run], all: [Run], count: Int, quantity: Int, carry: Int) {
  require is_carried(taken, all, count, quantity, carry), quantity > 0, carry == quantity / 2
  require every figure: Figure { is_even(all, figure) }
  claim every figure: Figure {
    is_near(total_of(taken, figure), total_of(all, figure) * count, quantity)
  }

  prove every figure: Figure {
    is_near(total_of(taken, figure), total_of(all, figure) * count, quantity)
  } by {
    prove 0 <= rise(all, figure) <= 1 and -1 <= fall(all, figure) <= 1
  }
}

// Neither side of a split is negative in these figures, so neither is over the whole.
proof fn parts_fit(taken: [Run], kept: [Run], all: [Run]) {
  require every figure: Figure {
    total_of(taken, figure) + total_of(kept, figure) == total_of(all, figure)
  }

  claim max(total_of(taken, :quantity), total_of(kept, :quantity)) <= total_of(all, :quantity)
  claim max(total_of(taken, :value), total_of(kept, :value)) <= total_of(all, :value)
  claim max(total_of(taken, :net), total_of(kept, :net)) <= total_of(all, :net)
}

proof fn selection_is_listed(runs: [Run], all: [Run], ids: [Text]) {
  require is_selection(runs, all), are_among(all, ids)
  decreases all.size
  claim are_among(runs, ids)

  if runs.size > 0 {
    earlier = all[..all.size - 1]
    part = if is_selection(runs, earlier) { runs } else { runs[..runs.size - 1] }
    selection_is_listed(part, earlier, ids)
  }
}
