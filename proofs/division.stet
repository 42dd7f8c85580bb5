// Why filling the lines that overflow, and splitting the rest among the others, is fair.

part of division

// What was added to each share, between `before` and `after`, is fair by these measures.
spec fn is_poured(measures: [Int], rooms: [Int], before: [Int], after: [Int]) -> Bool {
  opaque
  any rate: Rate {
    not rate.is_by_count and is_fair_at(additions(measures, rooms, before, after), rate)
  }
}

spec fn additions(measures: [Int], rooms: [Int], before: [Int], after: [Int]) -> [Allotment] {
  if measures.size != after.size or rooms.size != after.size or before.size != after.size {
    return []
  }

  range_list(0, after.size).map(at => Allotment {
    measure: measures[at],
    quantity: 0,
    room: rooms[at] - before[at],
    share: after[at] - before[at],
  })
}

// Each line is untouched, or else it's full and would overflow at the rate of `left` per `whole`.
spec fn has_filled(
  measures: [Int],
  open: [Int],
  rooms: [Int],
  before: [Int],
  shares: [Int],
  left: Int,
  whole: Int,
) -> Bool {
  opaque
  size = shares.size
  measures.size == size
    and open.size == size
    and rooms.size == size
    and before.size == size
    and every at in 0..size {
      is_open_or_full(
        measures[at],
        open[at],
        rooms[at] - before[at],
        shares[at] - before[at],
        left,
        whole,
      )
    }
}

spec fn is_open_or_full(
  measure: Int,
  open: Int,
  room: Int,
  added: Int,
  left: Int,
  whole: Int,
) -> Bool {
  measure >= 0
    and room >= 0
    and ((open == measure and added == 0)
      or (measure > 0 and open == 0 and added == room and room * whole <= left * measure))
}

proof fn filling_raises_the_rate(
  measures: [Int],
  open: [Int],
  rooms: [Int],
  before: [Int],
  shares: [Int],
  left: Int,
  whole: Int,
  at: Int,
) {
  require has_filled(measures, open, rooms, before, shares, left, whole)
  require 0 <= at < shares.size, open.size == shares.size, rooms.size == shares.size
  require left >= 0, 0 <= open[at] <= whole, shares[at] <= rooms[at]

  spec room = rooms[at] - shares[at]

  require left * open[at] > room * whole

  claim has_filled(
    measures,
    open.with_item_at(at, 0),
    rooms,
    before,
    shares.with_item_at(at, rooms[at]),
    left - room,
    whole - open[at],
  )

  prove every line in 0..shares.size {
    is_open_or_full(
      measures[line],
      open.with_item_at(at, 0)[line],
      rooms[line] - before[line],
      shares.with_item_at(at, rooms[at])[line] - before[line],
      left - room,
      whole - open[at],
    )
  } by {
    stays_full(
      measures[line],
      rooms[line] - before[line],
      left,
      whole,
      left - room,
      whole - open[at],
    )
  }
}

proof fn stays_full(
  measure: Int,
  room: Int,
  left: Int,
  whole: Int,
  next_left: Int,
  next_whole: Int,
) {
  require measure >= 0, whole > 0, next_whole >= 0, left * next_whole <= next_left * whole
  claim if room * whole <= left * measure { room * next_whole <= next_left * measure }
}

// If no line with a measure is still open, any rate that fills the largest room will do.
proof fn filling_all_is_fair(
  measures: [Int],
  open: [Int],
  rooms: [Int],
  before: [Int],
  shares: [Int],
  left: Int,
) {
  require has_filled(measures, open, rooms, before, shares, left, open.sum())
  require every measure in open { measure >= 0 }
  require every room in rooms { room <= Int.max_value() }
  require every share in before { share >= 0 }
  claim if open.sum() == 0 { is_poured(measures, rooms, before, shares) }

  if open.sum() == 0 {
    lines = additions(measures, rooms, before, shares)
    rate = Rate { cents: Int.max_value(), per: 1, is_by_count: false }
    prove every at in 0..lines.size { lines[at].exact(rate) == lines[at].share }
  }
}

proof fn splitting_the_rest_is_fair(
  measures: [Int],
  open: [Int],
  rooms: [Int],
  before: [Int],
  filled: [Int],
  parts: [Int],
  shares: [Int],
) {
  spec left = parts.sum()
  spec whole = open.sum()

  require has_filled(measures, open, rooms, before, filled, left, whole), left >= 0, whole > 0
  require parts.size == shares.size,
    filled.size == shares.size,
    open.size == shares.size,
    rooms.size == shares.size
  require every at in 0..shares.size {
    shares[at] == filled[at] + parts[at]
      and is_near(parts[at], left * open[at], whole)
      and left * open[at] <= (rooms[at] - filled[at]) * whole
  }

  claim is_poured(measures, rooms, before, shares)

  lines = additions(measures, rooms, before, shares)
  rate = Rate { cents: left, per: whole, is_by_count: false }

  // A full line has just its exact share, so all the rounding is that of the parts.
  prove every at in 0..lines.size {
    lines[at].exact(rate) - lines[at].share * whole == left * open[at] - parts[at] * whole
  }

  rounding_adds_up(lines, rate, open, parts)
  prove is_fair_at(lines, rate)
}

proof fn rounding_adds_up(lines: [Allotment], rate: Rate, open: [Int], parts: [Int]) {
  require open.size == lines.size, parts.size == lines.size
  require every at, line in lines {
    line.exact(rate) - line.share * rate.per == rate.cents * open[at] - parts[at] * rate.per
  }

  claim lines.sum(line => line.exact(rate) - line.share * rate.per)
    == rate.cents * open.sum() - parts.sum() * rate.per

  last = lines.size - 1
  if last >= 0 {
    rounding_adds_up(lines[..last], rate, open[..last], parts[..last])
  }
}

proof fn fair_by_measure(
  stakes: [Stake],
  measures: [Int],
  rooms: [Int],
  before: [Int],
  shares: [Int],
) {
  require is_poured(measures, rooms, before, shares)
  require measures.size == stakes.size,
    rooms.size == stakes.size,
    before.size == stakes.size,
    shares.size == stakes.size
  require every at, stake in stakes {
    measures[at] == stake.measure and rooms[at] == stake.room and before[at] == 0
  }

  claim is_fair(allotments_of(stakes, shares))

  added = additions(measures, rooms, before, shares)
  lines = allotments_of(stakes, shares)
  prove every rate: Rate {
    if not rate.is_by_count and is_fair_at(added, rate) { is_fair(lines) }
  } by {
    same_rounding_is_fair(added, rate, lines, rate)
  }
}

proof fn fair_by_count(stakes: [Stake], counts: [Int], rooms: [Int], before: [Int], shares: [Int]) {
  require is_poured(counts, rooms, before, shares)
  require counts.size == stakes.size,
    rooms.size == stakes.size,
    before.size == stakes.size,
    shares.size == stakes.size
  require every at, stake in stakes {
    counts[at] == stake.quantity
      and rooms[at] == stake.room
      and before[at] == if stake.measure > 0 { stake.room } else { 0 }
  }

  claim is_fair(allotments_of(stakes, shares))

  added = additions(counts, rooms, before, shares)
  lines = allotments_of(stakes, shares)
  prove every rate: Rate {
    if not rate.is_by_count and is_fair_at(added, rate) { is_fair(lines) }
  } by {
    same_rounding_is_fair(added, rate, lines, Rate { ..rate, is_by_count: true })
  }
}

proof fn same_rounding_is_fair(fair: [Allotment], fair_rate: Rate, lines: [Allotment], rate: Rate) {
  require is_fair_at(fair, fair_rate), lines.size == fair.size
  require rate.cents == fair_rate.cents, rate.per == fair_rate.per
  require every at, line in lines {
    line.exact(rate) - line.share * rate.per
      == fair[at].exact(fair_rate) - fair[at].share * rate.per
  }

  claim is_fair(lines)
}

proof fn fair_and_full_is_moving(amount: Int, stakes: [Stake], shares: [Int]) {
  require shares.size == stakes.size

  spec lines = allotments_of(stakes, shares)
  claim if is_fair(lines) and shares.sum() == min(amount, stakes.sum(stake => stake.room)) {
    is_division(:moving, amount, lines)
  }

  if is_fair(lines) { fair_is_proportional(lines) }
}

proof fn fair_is_proportional(lines: [Allotment]) {
  require is_fair(lines)
  claim is_proportional(lines)

  prove every rate: Rate {
    if is_fair_at(lines, rate) { is_proportional(lines) }
  } by {
    rate_is_proportional(lines, rate)
  }
}

// The exact shares are all at least their parts by measure, or else all at most. Both add up to the
// same total, so they're equal.
proof fn rate_is_proportional(lines: [Allotment], rate: Rate) {
  require is_fair_at(lines, rate)
  claim is_proportional(lines)

  whole = lines.sum(line => line.measure)
  total = lines.sum(line => line.share)
  if whole > 0 and every line in lines {
    line.measure >= 0 and line.quantity >= 0 and total * line.measure <= line.room * whole
  } {
    gaps = lines.map(line => line.exact(rate) * whole - total * line.measure * rate.per)
    gaps_add_up(lines, rate, total, whole)
    prove gaps.sum() == 0
    is_high = rate.is_by_count or rate.cents * whole >= total * rate.per
    prove every at, line in lines {
      if is_high { gaps[at] >= 0 } else { gaps[at] <= 0 }
    }

    prove every at, line in lines { is_near(line.share, total * line.measure, whole) } by {
      prove gaps[at] == 0
    }
  }
}

proof fn gaps_add_up(lines: [Allotment], rate: Rate, total: Int, whole: Int) {
  claim lines.map(line => line.exact(rate) * whole - total * line.measure * rate.per).sum()
    == lines.sum(line => line.exact(rate) - line.share * rate.per) * whole
      + lines.sum(line => line.share) * rate.per * whole
      - total * lines.sum(line => line.measure) * rate.per

  if lines.size > 0 { gaps_add_up(lines[..lines.size - 1], rate, total, whole) }
}

proof fn bearing_nothing_is_fair(amount: Int, stakes: [Stake], shares: [Int]) {
  require stakes.sum(stake => stake.measure) == 0
  require shares.size == stakes.size, every share in shares { share == 0 }

  spec lines = allotments_of(stakes, shares)
  claim is_unmoved(amount, lines) and is_fair(lines)

  prove is_fair_at(lines, Rate { cents: 0, per: 1, is_by_count: false })
}

// The `parts` divide the amount by measure, and each share is its part or its room.
spec fn is_capped(amount: Int, stakes: [Stake], parts: [Int], shares: [Int]) -> Bool {
  whole = stakes.sum(stake => stake.measure)
  amount >= 0
    and whole > 0
    and parts.size == stakes.size
    and shares.size == stakes.size
    and parts.sum() == amount
    and every at, stake in stakes {
      is_near(parts[at], amount * stake.measure, whole) and shares[at] == min(parts[at], stake.room)
    }
}

proof fn own_parts_are_borne(amount: Int, stakes: [Stake], parts: [Int], shares: [Int]) {
  require is_capped(amount, stakes, parts, shares)
  claim is_unmoved(amount, allotments_of(stakes, shares))
  claim shares.sum() <= amount and every share in shares { share >= 0 }

  lines = allotments_of(stakes, shares)

  // The allotments have the stakes' measures.
  prove lines.map(line => line.measure) == stakes.map(stake => Int(stake.measure))

  // So the two have the same whole.
  prove lines.sum(line => line.measure) == stakes.sum(stake => stake.measure)

  // These are the parts that `is_unmoved` asks for, which a search takes long to find.
  prove are_own_parts(parts, amount, lines)
}

// Up to the whole of the measures, each line has room for its part. Past it, each is full.
proof fn own_parts_are_fair(amount: Int, stakes: [Stake], parts: [Int], shares: [Int]) {
  require is_capped(amount, stakes, parts, shares)
  claim if every stake in stakes { stake.room == stake.measure } {
    shares.sum() == min(amount, stakes.sum(stake => stake.room))
      and is_fair(allotments_of(stakes, shares))
  }

  if every stake in stakes { stake.room == stake.measure } {
    measures = stakes.map(stake => Int(stake.measure))
    whole = measures.sum()
    prove whole == stakes.sum(stake => stake.measure) and whole == stakes.sum(stake => stake.room)
    lines = allotments_of(stakes, shares)
    rate = Rate { cents: min(amount, whole), per: whole, is_by_count: false }
    prove every at in 0..shares.size {
      shares[at] == if amount <= whole { parts[at] } else { measures[at] }
    }

    prove shares == if amount <= whole { parts } else { measures }
    prove every at in 0..lines.size { lines[at].exact(rate) == rate.cents * measures[at] }
    rounding_adds_up(lines, rate, measures, shares)
  }
}
