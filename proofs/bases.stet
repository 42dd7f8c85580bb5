// Why one pass over a line's entries gives its base and its limit.

part of bases

spec fn own_charge(adjustment: Adjustment) -> Text? {
  if adjustment.kind is :charge { return some(adjustment.id) }
  if adjustment.base is :on(charge) { some(charge) } else { none }
}

spec fn role(id: Text, charge: Text?, base: Base) -> Role {
  if charge is some(own) and base.leaves_out(own) { return :protected }
  is_counted = match base {
    :everything_so_far => true
    :leaving_out(ids) => not ids.has(id)
    :list_value => false
    :on(_) => charge is not none
  }

  if is_counted { :counted } else { :ignored }
}

spec fn are_names_of(names: Set<Text>, base: Base) -> Bool {
  :leaving_out(ids) = base else return true
  every id: Text { names.has(id) == ids.has(id) }
}

spec fn tally(entries: [Entry], base: Base, wanted: Role) -> Int {
  entries.sum(entry => if role(entry.adjustment, entry.charge, base) == wanted {
    entry.share
  } else {
    0
  })
}

spec fn Step.part(self, base: Base, wanted: Role) -> Int {
  if role(@adjustment.id, own_charge(@adjustment), base) == wanted { @share } else { 0 }
}

spec fn tally_steps(steps: [Step], base: Base, wanted: Role) -> Int {
  steps.sum(step => step.part(base, wanted))
}

spec fn tallied_base(held: Units, entries: [Entry], base: Base) -> Int {
  max((if base is :on(_) { 0 } else { held.total(:value) }) + tally(entries, base, :counted), 0)
}

spec fn tallied_limit(held: Units, entries: [Entry], base: Base) -> Int {
  min(
    tallied_base(held, entries, base),
    max(held.total(:net) - tally(entries, base, :protected), 0),
  )
}

// The entries add up as the steps do, whatever the base.
spec fn agrees(entries: [Entry], steps: [Step]) -> Bool {
  opaque
  every base: Base {
    every wanted: Role {
      tally(entries, base, wanted) == tally_steps(steps, base, wanted)
    }
  }
}

// Whether an adjustment can come after these: its id is new, and any charge that it's on isn't.
pub spec fn can_follow(earlier: [Adjustment], next: Adjustment) -> Bool {
  (every adjustment in earlier { adjustment.id != next.id })
    and if next.base is :on(charge) {
      any adjustment in earlier { adjustment.is_charge(charge) }
    } else {
      true
    }
}

spec fn is_sound(steps: [Step]) -> Bool {
  last = steps.last() else return true
  before = steps[..steps.size - 1]
  earlier = before.map(step => step.adjustment)
  is_sound(before) and can_follow(earlier, last.adjustment) and is_covered(before, last)
}

// A charge adds to the line, and a reduction on one takes no more than is left of it.
spec fn is_covered(steps: [Step], next: Step) -> Bool {
  if next.adjustment.kind is :charge { return next.share >= 0 }
  :on(charge) = next.adjustment.base else return true
  -next.share <= max(left_of(steps, charge), 0)
}

pub spec fn Ledger.line_count(self) -> Int { @lines.size }

pub spec fn Ledger.is_blank(self, line_count: Int) -> Bool {
  @lines.size == line_count and every entries in @lines { entries.is_empty() }
}

// The order's lines have been through just the `earlier` adjustments, and the ledger says how.
pub spec fn Ledger.matches(self, order: Map<Text, Units>) -> Bool {
  @lines.size == order.size and every at in 0..order.size {
    is_line_kept(@lines[at], order.value_at(at), @earlier, @is_kept)
  }
}

spec fn is_line_kept(entries: [Entry], held: Units, earlier: [Adjustment], is_kept: Bool) -> Bool {
  opaque
  history = history_of(held, earlier)
  history.worth() == held.total(:net)
    and is_sound(history.steps)
    and has_spared_charges(history, earlier)
    and (not is_kept or agrees(entries, history.steps))
}

// All of each spared charge is left, and the line is worth at least that.
spec fn has_spared_charges(history: History, earlier: [Adjustment]) -> Bool {
  opaque
  every at, step in history.steps {
    if is_spared(earlier, at) {
      left_of(history.steps, step.adjustment.id) == step.share and step.share <= history.worth()
    }
  }
}

spec fn is_noted(entries: [Entry], before: [Entry], adjustment: Adjustment, share: Int) -> Bool {
  if share == 0 { return entries == before }
  entries.last() is some(added)
    and entries == before + [added]
    and added.adjustment == adjustment.id
    and added.charge == own_charge(adjustment)
    and added.share == share
}

pub spec fn Ledger.has_recorded(
  self,
  before: Ledger,
  adjustment: Adjustment,
  covered: [Int],
  shares: [Int],
) -> Bool {
  has_shares = shares.size == covered.size and every index, at in covered {
    0 <= at < min(@lines.size, before.lines.size)
      and is_noted(@lines[at], before.lines[at], adjustment, adjustment.kind.sign * shares[index])
  }

  @lines.size == before.lines.size
    and (not @is_kept or has_shares)
    and every at in 0..@lines.size { covered.has(at) or @lines[at] == before.lines[at] }
}

// A line's value with all of its charges, which no base is over.
pub spec fn History.gross(self) -> Int { @value + @steps.sum(step => max(step.share, 0)) }

pub spec fn gross_of(histories: [History]) -> Int { histories.sum(history => history.gross()) }

pub spec fn are_footings(
  footings: [Footing],
  histories: [History],
  base: Base,
  covered: [Int],
) -> Bool {
  footings.size == covered.size and every index, at in covered {
    0 <= at < histories.size
      and footings[index].base == histories[at].base(base)
      and footings[index].limit == histories[at].limit(base)
  }
}

proof fn footings_are_right(ledger: Ledger, order: Map<Text, Units>, base: Base) {
  require ledger.matches(order), ledger.is_kept or base is :everything_so_far

  spec histories = histories_of(order, ledger.earlier)
  claim every at in 0..order.size { histories[at].base(base) <= gross_of(histories) }
  claim every at in 0..order.size {
    is_footing_right(ledger.lines[at], order.value_at(at), histories[at], base)
  }

  bases_are_within_gross(order, ledger.earlier, base)
  prove every at in 0..order.size {
    is_footing_right(ledger.lines[at], order.value_at(at), histories[at], base)
  } by {
    footing_is_right(ledger.lines[at], order.value_at(at), ledger.earlier, ledger.is_kept, base)
  }
}

spec fn is_footing_right(entries: [Entry], held: Units, history: History, base: Base) -> Bool {
  if base is :everything_so_far {
    history.base(base) == held.total(:net) and history.limit(base) == held.total(:net)
  } else {
    history.base(base) == tallied_base(held, entries, base)
      and history.limit(base) == tallied_limit(held, entries, base)
  }
}

proof fn footing_is_right(
  entries: [Entry],
  held: Units,
  earlier: [Adjustment],
  is_kept: Bool,
  base: Base,
) {
  require is_line_kept(entries, held, earlier, is_kept), is_kept or base is :everything_so_far
  claim is_footing_right(entries, held, history_of(held, earlier), base)

  history = history_of(held, earlier)
  units.net_is_not_negative(held)
  base_is_tallied(history, base)
  floor_is_tallied(history, base)
  if base is :everything_so_far { prove tally_steps(history.steps, base, :protected) == 0 }
}

proof fn base_is_tallied(history: History, base: Base) {
  claim history.base(base) == max(
    (if base is :on(_) { 0 } else { history.value }) + tally_steps(history.steps, base, :counted),
    0,
  )
}

proof fn floor_is_tallied(history: History, base: Base) {
  require is_sound(history.steps)
  claim history.floor(base) == tally_steps(history.steps, base, :protected)

  floors_add_up(history.steps, base)
}

// What's left, after `steps`, of the left-out charges that are among `charges`.
spec fn floor_of(charges: [Step], steps: [Step], base: Base) -> Int {
  charges.sum(step => if step.is_left_out_charge(base) {
    left_of(steps, step.adjustment.id)
  } else {
    0
  })
}

proof fn floors_add_up(steps: [Step], base: Base) {
  require is_sound(steps)
  claim floor_of(steps, steps, base) == tally_steps(steps, base, :protected)

  if steps.last() is some(last) {
    before = steps[..steps.size - 1]
    floors_add_up(before, base)
    floor_takes_a_step(before, before, last, base)
    nothing_is_left_of_a_new_charge(before, last.adjustment.id)
  }
}

// A step changes what's left of just one charge, which is listed once if at all.
proof fn floor_takes_a_step(charges: [Step], steps: [Step], next: Step, base: Base) {
  require is_sound(charges)

  spec is_listed = own_charge(next.adjustment) is some(charge)
    and any step in charges { step.adjustment.is_charge(charge) }
  claim floor_of(charges, steps + [next], base)
    == floor_of(charges, steps, base) + if is_listed { next.part(base, :protected) } else { 0 }

  if charges.size > 0 {
    floor_takes_a_step(charges[..charges.size - 1], steps, next, base)
  }
}

proof fn nothing_is_left_of_a_new_charge(steps: [Step], id: Text) {
  require is_sound(steps), every step in steps { step.adjustment.id != id }
  claim left_of(steps, id) == 0

  if steps.size > 0 { nothing_is_left_of_a_new_charge(steps[..steps.size - 1], id) }
}

pub proof fn bases_are_within_gross(order: Map<Text, Units>, earlier: [Adjustment], base: Base) {
  spec histories = histories_of(order, earlier)
  claim every history in histories { 0 <= history.base(base) <= history.gross() }
  claim every history in histories { history.gross() <= gross_of(histories) }
  claim histories.sum(history => history.base(base)) <= gross_of(histories)

  prove every history in histories { 0 <= history.base(base) <= history.gross() } by {
    base_is_within_gross(history, base)
  }
}

pub spec fn are_within_gross(order: Map<Text, Units>, earlier: [Adjustment], base: Base) -> Bool {
  histories = histories_of(order, earlier)
  every at in 0..order.size {
    0 <= histories[at].limit(base) <= order.value_at(at).total(:net) <= gross_of(histories)
  }
}

pub proof fn lines_are_within_gross(ledger: Ledger, order: Map<Text, Units>, base: Base) {
  require ledger.matches(order)
  claim are_within_gross(order, ledger.earlier, base)

  histories = histories_of(order, ledger.earlier)
  bases_are_within_gross(order, ledger.earlier, base)
  prove every at in 0..order.size {
    0 <= histories[at].limit(base) <= order.value_at(at).total(:net) <= histories[at].gross()
  } by {
    units.net_is_not_negative(order.value_at(at))
    limit_is_within_worth(histories[at], base)
  }
}

proof fn limit_is_within_worth(history: History, base: Base) {
  require is_sound(history.steps), history.worth() >= 0
  claim 0 <= history.limit(base) <= history.worth() <= history.gross()

  floor_is_not_negative(history, base)
}

proof fn floor_is_not_negative(history: History, base: Base) {
  require is_sound(history.steps)
  claim history.floor(base) >= 0

  charges_are_not_overdrawn(history.steps)
}

proof fn charges_are_not_overdrawn(steps: [Step]) {
  require is_sound(steps)
  claim every charge: Text { left_of(steps, charge) >= 0 }

  if steps.size > 0 { charges_are_not_overdrawn(steps[..steps.size - 1]) }
}

proof fn base_is_within_gross(history: History, base: Base) {
  require history.value >= 0
  claim 0 <= history.base(base) <= history.gross()
}

pub proof fn blank_ledger_matches(ledger: Ledger, order: Map<Text, Units>) {
  require ledger.is_blank(order.size), ledger.earlier.is_empty()
  require every _, held in order { held.is_unadjusted() }
  claim ledger.matches(order)
}

pub spec fn is_within_limit(history: History, next: Adjustment, share: Int) -> Bool {
  if next.kind is :charge {
    share >= 0
  } else {
    share == 0 or 0 < -share <= history.limit(next.base)
  }
}

pub proof fn history_stays(was: Units, held: Units, earlier: [Adjustment], id: Text) {
  require held.is_adjusted(was, id), every adjustment in earlier { adjustment.id != id }
  claim history_of(held, earlier) == history_of(was, earlier)
}

pub proof fn history_grows(was: Units, held: Units, earlier: [Adjustment], next: Adjustment) {
  require held.is_adjusted(was, next.id), every adjustment in earlier { adjustment.id != next.id }

  spec history = history_of(held, earlier + [next])
  spec share = held.total(:share(next.id))
  claim history.value == history_of(was, earlier).value
  claim history.steps == history_of(was, earlier).steps + [Step { adjustment: next, share }]
  claim history.gross() == history_of(was, earlier).gross() + max(share, 0)
}

pub proof fn ledger_goes_on(
  ledger_before: Ledger,
  before: Map<Text, Units>,
  ledger: Ledger,
  order: Map<Text, Units>,
  next: Adjustment,
  covered: [Int],
  shares: [Int],
) {
  require ledger_before.matches(before), can_follow(ledger_before.earlier, next)
  require ledger.has_recorded(ledger_before, next, covered, shares)
  require ledger.is_kept == ledger_before.is_kept, ledger.earlier == ledger_before.earlier + [next]
  require order.size == before.size, shares.size == covered.size
  require every at in 0..order.size {
    order.value_at(at).is_adjusted(before.value_at(at), next.id)
      and before.value_at(at).total(:share(next.id)) == 0
      and (covered.has(at) or order.value_at(at).total(:share(next.id)) == 0)
  }

  require every index, at in covered {
    0 <= at < order.size
      and order.value_at(at).total(:share(next.id)) == next.kind.sign * shares[index]
  }

  require every at in 0..order.size {
    is_within_limit(
      history_of(before.value_at(at), ledger_before.earlier),
      next,
      order.value_at(at).total(:share(next.id)),
    )
  }

  claim ledger.matches(order)

  prove every at in 0..order.size {
    is_line_kept(ledger.lines[at], order.value_at(at), ledger.earlier, ledger.is_kept)
  } by {
    line_stays_kept(
      ledger_before.lines[at],
      before.value_at(at),
      ledger.lines[at],
      order.value_at(at),
      ledger_before.earlier,
      next,
      ledger.is_kept,
    )
  }
}

proof fn line_stays_kept(
  before: [Entry],
  was: Units,
  entries: [Entry],
  held: Units,
  earlier: [Adjustment],
  next: Adjustment,
  is_kept: Bool,
) {
  require is_line_kept(before, was, earlier, is_kept), can_follow(earlier, next)
  require held.is_adjusted(was, next.id), was.total(:share(next.id)) == 0
  require not is_kept or is_noted(entries, before, next, held.total(:share(next.id)))
  require is_within_limit(history_of(was, earlier), next, held.total(:share(next.id)))
  claim is_line_kept(entries, held, earlier + [next], is_kept)

  steps = history_of(was, earlier).steps
  step = Step { adjustment: next, share: held.total(:share(next.id)) }
  history_grows(was, held, earlier, next)
  prove is_covered(steps, step)
  prove held.total(:net) == was.total(:net) + step.share
  units.net_is_not_negative(was)
  sparing_goes_on(history_of(was, earlier), history_of(held, earlier + [next]), earlier, step)
  if is_kept { agreeing_goes_on(before, steps, entries, step) }
}

proof fn sparing_goes_on(was: History, history: History, earlier: [Adjustment], next: Step) {
  require has_spared_charges(was, earlier), is_sound(was.steps), was.worth() >= 0
  require was.steps.size == earlier.size,
    every at, step in was.steps { step.adjustment == earlier[at] }
  require can_follow(earlier, next.adjustment), is_within_limit(was, next.adjustment, next.share)
  require history.value == was.value, history.steps == was.steps + [next]
  claim has_spared_charges(history, earlier + [next.adjustment])

  nothing_is_left_of_a_new_charge(was.steps, next.adjustment.id)
  prove every at, step in was.steps {
    if is_spared(earlier + [next.adjustment], at) {
      left_of(history.steps, step.adjustment.id) == step.share and step.share <= history.worth()
    }
  } by {
    floor_covers_each_charge(was, next.adjustment.base, at)
  }
}

proof fn floor_covers_each_charge(history: History, base: Base, at: Int) {
  require is_sound(history.steps), 0 <= at < history.steps.size
  claim if history.steps[at].is_left_out_charge(base) {
    left_of(history.steps, history.steps[at].adjustment.id) <= history.floor(base)
  }

  // The floor is this charge, and no less than zero for each of the others.
  charges_are_not_overdrawn(history.steps)
}

pub proof fn spared_charges_are_paid(ledger: Ledger, order: Map<Text, Units>, line: Int) {
  require ledger.matches(order), 0 <= line < order.size

  spec held = order.value_at(line)
  claim every at, charge in ledger.earlier {
    if is_spared(ledger.earlier, at) { held.total(:net) >= held.total(:share(charge.id)) }
  }
}

proof fn agreeing_goes_on(before: [Entry], steps: [Step], entries: [Entry], next: Step) {
  require agrees(before, steps), is_noted(entries, before, next.adjustment, next.share)
  claim agrees(entries, steps + [next])
}

proof fn floor_has_the_charge(before: [Step], charge: Step, after: [Step], base: Base) {
  spec id = charge.adjustment.id
  spec steps = before + [charge] + after
  spec others = before + after

  require charge.is_left_out_charge(base)
  require every step in others { step.adjustment.id != id and not step.adjustment.reduces(id) }

  claim floor_of(steps, steps, base) == floor_of(others, others, base) + charge.share

  prove left_of(others, id) == 0
  prove every other: Text {
    left_of(steps, other) == left_of(others, other) + if other == id { charge.share } else { 0 }
  }

  prove floor_of(others, steps, base) == floor_of(others, others, base)
}
