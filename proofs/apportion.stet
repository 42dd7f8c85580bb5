// Why each adjustment is applied as it should be, and the later ones leave it so.

part of apportion

// What holds of an order once the adjustments that are `done` have been applied.
spec fn is_spread(
  order: Map<Text, Units>,
  unused: Map<Text, Amount>,
  lines: [Line],
  done: [Adjustment],
) -> Bool {
  (every _, held in order { is_adjusted_by(held, done) })
    and (every id, cents in unused { cents > 0 and has_id(done, id) })
    and every at, adjustment in done {
      is_right(adjustment, lines, outcome_of(order, unused, done[..at], adjustment.id))
    }
}

spec fn is_right(adjustment: Adjustment, lines: [Line], outcome: Outcome) -> Bool {
  is_accounted_for(adjustment, lines, outcome)
    and is_divided(way_due(adjustment), adjustment, lines, outcome)
    and (adjustment.base is not :everything_so_far
      or is_divided(:moving, adjustment, lines, outcome))
}

// The line has been adjusted by these and no others.
spec fn is_adjusted_by(held: Units, done: [Adjustment]) -> Bool {
  opaque
  records_order(held, done)
    and (every run in held.runs { has_history(run, done) })
    and every id: Text { has_id(done, id) or held.total(:share(id)) == 0 }
}

// The order has the lines that it had, and they differ only by this adjustment.
spec fn is_adjusted(order: Map<Text, Units>, before: Map<Text, Units>, id: Text) -> Bool {
  order.keys() == before.keys()
    and every at in 0..order.size { order.value_at(at).is_adjusted(before.value_at(at), id) }
}

spec fn outcome_of_step(
  before: Map<Text, Units>,
  order: Map<Text, Units>,
  earlier: [Adjustment],
  id: Text,
  unused: Int,
) -> Outcome {
  Outcome { histories: histories_of(before, earlier), shares: totals(order, :share(id)), unused }
}

proof fn spreading_goes_on(
  before: Map<Text, Units>,
  unused_before: Map<Text, Amount>,
  order: Map<Text, Units>,
  unused: Map<Text, Amount>,
  lines: [Line],
  done: [Adjustment],
  next: Adjustment,
  left: Int,
) {
  require is_spread(before, unused_before, lines, done), not has_id(done, next.id)
  require is_adjusted(order, before, next.id), left >= 0
  require is_right(next, lines, outcome_of_step(before, order, done, next.id, left))
  require every id: Text { id == next.id or unused.get(id) == unused_before.get(id) }
  require (unused.get(next.id) else 0) == left, unused.has(next.id) == (left > 0)
  claim is_spread(order, unused, lines, done + [next])

  prove every at in 0..order.size { is_adjusted_by(order.value_at(at), done + [next]) } by {
    line_goes_on(before.value_at(at), order.value_at(at), done, next)
  }

  prove every at, earlier in done {
    outcome_of(order, unused, done[..at], earlier.id)
      == outcome_of(before, unused_before, done[..at], earlier.id)
  } by {
    histories_stay(before, order, done[..at], next.id)

    // An importer's proof needs this step, though the package's own doesn't.
    shares_stay(before, order, earlier, next.id)
  }
}

proof fn line_goes_on(was: Units, held: Units, done: [Adjustment], next: Adjustment) {
  require is_adjusted_by(was, done), held.is_adjusted(was, next.id), not has_id(done, next.id)
  claim is_adjusted_by(held, done + [next])

  sequence_goes_on(was, held, done, next)
  prove every run in held.runs { has_history(run, done + [next]) } by {
    prove every source in was.runs {
      if run.is_adjusted(source, next.id) { has_history(run, done + [next]) }
    } by {
      units.unit_follows_its_line(was, source, :share(next.id))
      history_goes_on(source, run, done, next)
    }
  }
}

proof fn sequence_goes_on(was: Units, held: Units, done: [Adjustment], next: Adjustment) {
  require records_order(was, done), held.is_adjusted(was, next.id), not has_id(done, next.id)
  require was.total(:share(next.id)) == 0
  claim records_order(held, done + [next])

  ids = done.map(adjustment => adjustment.id)
  prove (done + [next]).map(adjustment => adjustment.id) == ids + [next.id]
  filter_same(ids, id => held.total(:share(id)) != 0, id => was.total(:share(id)) != 0)
}

proof fn history_goes_on(was: Run, run: Run, done: [Adjustment], next: Adjustment) {
  require has_history(was, done), run.is_adjusted(was, next.id), not has_id(done, next.id)
  require was.figure(:share(next.id)) == 0
  claim has_history(run, done + [next])

  prove every id: Text {
    run.figure(:share(id))
      == was.figure(:share(id)) + if id == next.id { run.net - was.net } else { 0 }
  } by {
    units.adjusting_adds_a_share(run, was, next.id, :share(id))
  }

  filter_same(
    done,
    each => run.figure(:share(each.id)) != 0,
    each => was.figure(:share(each.id)) != 0,
  )
  prove every count in 0..=done.size {
    unit_worth_after(run, done[..count]) == unit_worth_after(was, done[..count])
  } by {
    sum_same(
      done[..count],
      each => run.figure(:share(each.id)),
      each => was.figure(:share(each.id)),
    )
  }

  prove unit_worth_after(run, done) == was.net
  prove unit_worth_after(run, done + [next]) == run.net
}

proof fn units_follow_their_lines(
  order: Map<Text, Units>,
  unused: Map<Text, Amount>,
  lines: [Line],
  adjustments: [Adjustment],
) {
  require holds_lines(order, lines), is_spread(order, unused, lines, adjustments)
  claim every _, held in order {
    every figure: Figure { held.shares_equally(figure, held.total(:quantity)) }
  }

  claim every adjustment in adjustments { harms_no_unit(adjustment, order) }
  claim every _, held in order {
    every run in held.runs { has_history(run, adjustments) }
  }

  prove every _, held in order {
    every figure: Figure { held.shares_equally(figure, held.total(:quantity)) }
  } by {
    units.units_share_equally(held, figure)
  }

  prove every at, adjustment in adjustments { harms_no_unit(adjustment, order) } by {
    accounting_harms_no_unit(
      order,
      lines,
      adjustment,
      outcome_of(order, unused, adjustments[..at], adjustment.id),
    )
  }
}

proof fn charges_are_spared(
  order: Map<Text, Units>,
  unused: Map<Text, Amount>,
  ledger: Ledger,
  lines: [Line],
  adjustments: [Adjustment],
) {
  require is_spread(order, unused, lines, adjustments)
  require ledger.matches(order), ledger.earlier == adjustments
  claim every at, adjustment in adjustments {
    keeps_to_its_base(adjustment, outcome_of(order, unused, adjustments[..at], adjustment.id))
  }

  claim every _, held in order { pays_spared_charges(held, adjustments) }

  prove every at, adjustment in adjustments {
    keeps_to_its_base(adjustment, outcome_of(order, unused, adjustments[..at], adjustment.id))
  } by {
    accounting_keeps_to_the_base(
      adjustment,
      lines,
      outcome_of(order, unused, adjustments[..at], adjustment.id),
    )
  }

  prove every at in 0..order.size { pays_spared_charges(order.value_at(at), adjustments) } by {
    bases.spared_charges_are_paid(ledger, order, at)
  }
}

proof fn accounting_keeps_to_the_base(adjustment: Adjustment, lines: [Line], outcome: Outcome) {
  require is_accounted_for(adjustment, lines, outcome)
  claim keeps_to_its_base(adjustment, outcome)
}

proof fn accounting_harms_no_unit(
  order: Map<Text, Units>,
  lines: [Line],
  adjustment: Adjustment,
  outcome: Outcome,
) {
  require holds_lines(order, lines), is_accounted_for(adjustment, lines, outcome)
  require outcome.shares == totals(order, :share(adjustment.id))
  claim harms_no_unit(adjustment, order)

  figure = Figure.share(adjustment.id)
  prove every at in 0..order.size {
    every run in order.value_at(at).runs {
      borne(adjustment.kind, run.figure(figure)) >= 0
        and (run.figure(figure) == 0 or adjustment.scope.covers(order.key_at(at)))
    }
  } by {
    held = order.value_at(at)
    prove outcome.shares[at] == held.total(figure) and lines[at].id == order.key_at(at)
    units.unit_follows_its_line(held, run, figure)
  }
}

proof fn lines_stay(before: Map<Text, Units>, order: Map<Text, Units>, lines: [Line], id: Text) {
  require holds_lines(before, lines), is_adjusted(order, before, id)
  claim holds_lines(order, lines)
}

proof fn histories_stay(
  before: Map<Text, Units>,
  order: Map<Text, Units>,
  earlier: [Adjustment],
  id: Text,
) {
  require is_adjusted(order, before, id), not has_id(earlier, id)
  claim histories_of(order, earlier) == histories_of(before, earlier)

  prove every at in 0..order.size {
    history_of(order.value_at(at), earlier) == history_of(before.value_at(at), earlier)
  } by {
    bases.history_stays(before.value_at(at), order.value_at(at), earlier, id)
  }
}

proof fn shares_stay(
  before: Map<Text, Units>,
  order: Map<Text, Units>,
  earlier: Adjustment,
  id: Text,
) {
  require is_adjusted(order, before, id), earlier.id != id
  claim totals(order, :share(earlier.id)) == totals(before, :share(earlier.id))

  // Each line keeps its own share.
  prove every at in 0..order.size {
    order.value_at(at).total(:share(earlier.id)) == before.value_at(at).total(:share(earlier.id))
  }
}

proof fn rising_positions_are_the_scopes(positions: [Int], scope: Scope, ids: [Text]) {
  require are_rising_positions(positions, ids.size)
  require every at, id in ids { positions.has(at) == scope.covers(id) }
  claim positions == scope.positions(ids)

  in_scope = scope.positions(ids)
  prove every at in positions { in_scope.has(at) } by { prove range_list(0, ids.size)[at] == at }

  same_members_sorted(positions, in_scope, (a, b) => a < b)
}

spec fn is_stake(
  stake: Stake,
  line: Line,
  footing: Footing,
  adjustment: Adjustment,
  amount: Int,
) -> Bool {
  room = match adjustment.kind {
    :reduction => footing.limit
    :charge => if line.quantity > 0 { amount } else { 0 }
  }

  stake.room == room
    and stake.quantity == line.quantity
    and stake.measure == measure_of(adjustment.basis, line, footing.base)
}

spec fn are_stakes(
  stakes: [Stake],
  lines: [Line],
  adjustment: Adjustment,
  amount: Int,
  covered: [Int],
  footings: [Footing],
) -> Bool {
  opaque
  stakes.size == covered.size and footings.size == covered.size and every index, at in covered {
    0 <= at < lines.size and is_stake(stakes[index], lines[at], footings[index], adjustment, amount)
  }
}

// The `covered` lines have got these shares, and the others are just as they were.
spec fn has_got_shares(
  order: Map<Text, Units>,
  before: Map<Text, Units>,
  adjustment: Adjustment,
  covered: [Int],
  shares: [Int],
) -> Bool {
  figure = Figure.share(adjustment.id)
  order.size == before.size
    and shares.size == covered.size
    and borne(adjustment.kind, grand_total(order, figure) - grand_total(before, figure))
      == shares.sum()
    and (every at in 0..order.size { covered.has(at) or order.value_at(at) == before.value_at(at) })
    and every index, at in covered {
      0 <= at < order.size
        and borne(adjustment.kind, order.value_at(at).total(figure)) == shares[index]
    }
}

// Dividing among the stakes of the lines in scope, and giving each line its share, does all that
// the rules ask of one adjustment.
proof fn shares_are_right(
  before: Map<Text, Units>,
  order: Map<Text, Units>,
  lines: [Line],
  earlier: [Adjustment],
  adjustment: Adjustment,
  footings: [Footing],
  stakes: [Stake],
  shares: [Int],
) {
  spec histories = histories_of(before, earlier)
  spec amount = amount_due(adjustment, before.keys(), bases_in(histories, adjustment.base))
  spec covered = adjustment.scope.positions(before.keys())
  spec divided = allotments_of(stakes, shares)

  require holds_lines(before, lines), has_got_shares(order, before, adjustment, covered, shares)
  require every _, held in before { held.total(:share(adjustment.id)) == 0 }
  require every at in 0..before.size {
    covered.has(at) == adjustment.scope.covers(before.key_at(at))
  }

  require are_footings(footings, histories, adjustment.base, covered)
  require are_stakes(stakes, lines, adjustment, amount, covered, footings)
  require division.are_within_rooms(shares, stakes),
    is_division(way_due(adjustment), amount, divided)
  require adjustment.base is not :everything_so_far or is_division(:moving, amount, divided)

  spec outcome = outcome_of_step(before, order, earlier, adjustment.id, amount - shares.sum())
  claim is_right(adjustment, lines, outcome)
  claim every at in 0..order.size {
    share = order.value_at(at).total(:share(adjustment.id))
    bases.is_within_limit(history_of(before.value_at(at), earlier), adjustment, share)
  }

  prove lines.map(line => line.id) == before.keys()
  prove grand_total(before, :share(adjustment.id)) == 0
  prove totals(order, :share(adjustment.id)).sum() == grand_total(order, :share(adjustment.id))
  prove is_accounted_for(adjustment, lines, outcome)
  found = allotments(adjustment, lines, outcome)

  // An importer's proof needs the allotments to be compared one by one.
  prove found.size == covered.size and divided.size == covered.size

  // This is that comparison.
  prove every index in 0..covered.size { found[index] == divided[index] }
  prove found == divided
}

spec fn names_unknown_line(
  problem: SpreadError,
  adjustment: Adjustment,
  order: Map<Text, Units>,
) -> Bool {
  problem is :unknown_line(id, missing)
    and id == adjustment.id
    and adjustment.scope is :only(ids)
    and ids.has(missing)
    and not order.has(missing)
}

proof fn sense_goes_on(lines: [Line], done: [Adjustment], next: Adjustment) {
  require makes_sense(lines, done), not has_id(done, next.id), suits(next, lines)
  claim makes_sense(lines, done + [next])
}

proof fn amount_is_at_most(
  order: Map<Text, Units>,
  lines: [Line],
  adjustments: [Adjustment],
  at: Int,
) {
  require 0 <= at < adjustments.size

  spec worth = most_worth(lines, adjustments[..at])

  spec histories = histories_of(order, adjustments[..at])

  require gross_of(histories) <= worth

  claim amount_due(adjustments[at], order.keys(), bases_in(histories, adjustments[at].base))
    <= most_due(adjustments[at], worth)
  claim most_worth(lines, adjustments[..at + 1])
    == worth + if adjustments[at].kind is :charge { most_due(adjustments[at], worth) } else { 0 }
  claim most_worth(lines, adjustments[..at + 1]) <= most_worth(lines, adjustments)

  scope_is_worth_no_more(order, adjustments[..at], adjustments[at])
}

proof fn scope_is_worth_no_more(order: Map<Text, Units>, earlier: [Adjustment], next: Adjustment) {
  spec histories = histories_of(order, earlier)
  spec line_bases = bases_in(histories, next.base)
  claim 0 <= sum_at(line_bases, next.scope.positions(order.keys())) <= gross_of(histories)

  bases.bases_are_within_gross(order, earlier, next.base)
}

proof fn sound_base_can_follow(adjustments: [Adjustment], at: Int) {
  require 0 <= at < adjustments.size, has_sound_bases(adjustments)
  require not has_id(adjustments[..at], adjustments[at].id)
  claim bases.can_follow(adjustments[..at], adjustments[at])
}

proof fn gross_starts_at_value(order: Map<Text, Units>) {
  claim gross_of(histories_of(order, [])) == grand_total(order, :value)
}

proof fn gross_grows_by_charges(
  before: Map<Text, Units>,
  order: Map<Text, Units>,
  lines: [Line],
  earlier: [Adjustment],
  adjustment: Adjustment,
  left: Int,
) {
  require holds_lines(before, lines), is_adjusted(order, before, adjustment.id), left >= 0
  require not has_id(earlier, adjustment.id)
  require is_accounted_for(
    adjustment,
    lines,
    outcome_of_step(before, order, earlier, adjustment.id, left),
  )

  spec was = histories_of(before, earlier)
  spec histories = histories_of(order, earlier + [adjustment])
  claim gross_of(histories)
    <= gross_of(was)
      + if adjustment.kind is :charge {
        amount_due(adjustment, before.keys(), bases_in(was, adjustment.base))
      } else {
        0
      }

  shares = totals(order, :share(adjustment.id))
  prove lines.map(line => line.id) == before.keys()
  prove every at in 0..order.size {
    histories[at].gross()
      == was[at].gross() + if adjustment.kind is :charge { shares[at] } else { 0 }
  } by {
    bases.history_grows(before.value_at(at), order.value_at(at), earlier, adjustment)
  }

  // An importer's proof needs the lines to be added up in a step of its own.
  gross_adds_up(was, histories, shares, adjustment.kind is :charge)
}

proof fn gross_adds_up(was: [History], histories: [History], shares: [Int], is_charge: Bool) {
  require was.size == shares.size, histories.size == shares.size
  require every at in 0..shares.size {
    histories[at].gross() == was[at].gross() + if is_charge { shares[at] } else { 0 }
  }

  claim gross_of(histories) == gross_of(was) + if is_charge { shares.sum() } else { 0 }

  last = shares.size - 1
  if last >= 0 {
    gross_adds_up(was[..last], histories[..last], shares[..last], is_charge)
  }
}

proof fn stakes_can_be_divided(
  order: Map<Text, Units>,
  ledger: Ledger,
  lines: [Line],
  adjustment: Adjustment,
  footings: [Footing],
  stakes: [Stake],
) {
  spec histories = histories_of(order, ledger.earlier)
  spec amount = amount_due(adjustment, order.keys(), bases_in(histories, adjustment.base))
  spec covered = adjustment.scope.positions(order.keys())

  require holds_lines(order, lines), has_small_counts(lines), gross_of(histories) <= Int.max_value()
  require ledger.matches(order), are_footings(footings, histories, adjustment.base, covered)
  require are_stakes(stakes, lines, adjustment, amount, covered, footings)
  require adjustment.base is not :everything_so_far
    or every footing in footings { footing.limit == footing.base }

  claim division.can_divide(stakes)
  claim bases.are_within_gross(order, ledger.earlier, adjustment.base)

  // With the default base, a line's limit is its base. That's why the two ways agree there.
  claim if way_due(adjustment) is :staying and adjustment.base is :everything_so_far {
    every stake in stakes { stake.room == stake.measure }
  }

  // A line with no units is worth nothing, and no limit is over a line's worth.
  bases.lines_are_within_gross(ledger, order, adjustment.base)
  prove every index, at in covered { stakes[index].quantity > 0 or stakes[index].room == 0 } by {
    units.empty_line_is_worth_nothing(order.value_at(at))
  }

  quantities = lines.map(line => Int(line.quantity))
  measures = match adjustment.basis {
    :value => bases_in(histories, adjustment.base)
    :count => quantities
    :weight => lines.map(line => line.whole_weight())
  }

  bases.bases_are_within_gross(order, ledger.earlier, adjustment.base)
  prove measures.sum() <= Int.max_value()
  scope_has_no_more(adjustment.scope, order.keys(), quantities)
  scope_has_no_more(adjustment.scope, order.keys(), measures)
  prove stakes.map(stake => Int(stake.quantity)) == covered.map(at => quantities.get(at) else 0)
  prove stakes.map(stake => Int(stake.measure)) == covered.map(at => measures.get(at) else 0)
}

proof fn scope_has_no_more(scope: Scope, ids: [Text], amounts: [Int]) {
  require amounts.size == ids.size, every amount in amounts { amount >= 0 }
  claim 0 <= sum_at(amounts, scope.positions(ids)) <= amounts.sum()
}
