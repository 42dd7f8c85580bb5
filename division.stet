// Divides one adjustment among the lines that it covers.

part proofs/division

import decimal
import ./amounts { Amount, Quantity, is_near }

// A line's value, count or weight, whichever the adjustment goes by.
pub type Measure = Int where it >= 0

// A line's part in an adjustment. `room` is the most of it that the line can bear.
pub data Stake { measure: Measure, quantity: Quantity, room: Amount }

// The two ways to divide, which differ in what becomes of the part that a line can't bear.
pub type Way =
  | moving   // it moves to the other lines, and is only unused once they're all full
  | staying  // it's unused, so that no line bears more than its own part

// Returns each line's share of `amount`.
internal fn divide(way: Way, amount: Amount, stakes: [Stake]) -> List<Int> {
  proved require can_divide(stakes)
  claim never panics
  claim are_within_rooms(result, stakes) and result.sum() <= amount
  claim is_division(way, amount, allotments_of(stakes, result))

  // If each line's room is its measure, they all fill together, and so the two ways agree.
  claim if every stake in stakes { stake.room == stake.measure } {
    is_division(:moving, amount, allotments_of(stakes, result))
  }

  shares = match way {
    :moving => divide_moving(amount, stakes)
    :staying => divide_staying(amount, stakes)
  }

  proof fair_and_full_is_moving(amount, stakes, shares)
  shares
}

// Divides in proportion to each line's measure, as far as its room allows. What the lines that have
// a measure can't bear goes by count to those that have none.
fn divide_moving(amount: Amount, stakes: [Stake]) -> List<Int> {
  proved require can_divide(stakes)
  claim never panics
  claim are_within_rooms(result, stakes)
  claim result.sum() == min(amount, stakes.sum(stake => stake.room))
  claim is_fair(allotments_of(stakes, result))

  var shares = List.filled(stakes.size, 0)
  rooms = stakes.map(stake => Int(stake.room))
  spec nothing = shares
  left = pour(amount, stakes.map(stake => Int(stake.measure)), rooms, edit shares)
  proof fair_by_measure(stakes, stakes.map(stake => Int(stake.measure)), rooms, nothing, shares)
  if left > 0 {
    spec measured = shares
    _ = pour(left, stakes.map(stake => Int(stake.quantity)), rooms, edit shares)
    proof fair_by_count(stakes, stakes.map(stake => Int(stake.quantity)), rooms, measured, shares)
  }

  shares
}

// Gives each line its part by measure, or its room if that's less. Nothing is borne if the lines
// all measure nothing.
fn divide_staying(amount: Amount, stakes: [Stake]) -> List<Int> {
  claim never panics
  claim are_within_rooms(result, stakes) and result.sum() <= amount
  claim is_unmoved(amount, allotments_of(stakes, result))
  claim if every stake in stakes { stake.room == stake.measure } {
    result.sum() == min(amount, stakes.sum(stake => stake.room))
      and is_fair(allotments_of(stakes, result))
  }

  measures = stakes.map(stake => Int(stake.measure))
  parts = decimal.split_by_weights(amount, measures) else {
    proof bearing_nothing_is_fair(amount, stakes, List.filled(stakes.size, 0))
    return List.filled(stakes.size, 0)
  }

  shares = List.filled_by(stakes.size, at => min(parts[at], stakes[at].room))
  proof own_parts_are_borne(amount, stakes, parts, shares)
  proof own_parts_are_fair(amount, stakes, parts, shares)
  shares
}

// Adds `amount` to the shares in proportion to the measures, without letting a share outgrow its
// room. Returns what didn't fit.
fn pour(amount: Amount, take measures: List<Int>, rooms: [Int], edit shares: [Int]) -> Amount {
  require measures.size == shares.size, rooms.size == shares.size
  proved require every at in 0..shares.size { measures[at] >= 0 and 0 <= shares[at] <= rooms[at] }
  proved require measures.sum() <= Int.max_value()
  claim terminates
  claim never panics
  claim every at in 0..shares.size { 0 <= shares[at] <= rooms[at] }
  claim shares.sum() + result == (old shares).sum() + amount
  claim result == 0
    or every at in 0..shares.size { (old measures)[at] == 0 or shares[at] == rooms[at] }
  claim every at in 0..shares.size { (old measures)[at] > 0 or shares[at] == (old shares)[at] }
  claim is_poured(old measures, rooms, old shares, shares)

  // A line whose exact share is too much for it is filled and drops out, which raises the shares of
  // the others. Each pass is a step of Newton's method, so there are few, however many lines fill.
  var left: Int = amount, whole = measures.sum()
  loop {
    decreases whole
    invariant left >= 0 and whole == measures.sum()

    whole_before = whole
    for at in 0..shares.size {
      invariant left >= 0 and whole == measures.sum()
      invariant every line in 0..shares.size {
        measures[line] >= 0
          and 0 <= shares[line] <= rooms[line]
          and (measures[line] == (old measures)[line] or shares[line] == rooms[line])
      }

      // Only a line whose exact share is too much for it has dropped out.
      invariant has_filled(old measures, measures, rooms, old shares, shares, left, whole)
      invariant whole <= whole_before
      invariant whole < whole_before or every line in 0..at {
        left * measures[line] <= (rooms[line] - shares[line]) * whole
      }

      room = rooms[at] - shares[at]
      if i128(left) * measures[at] > i128(room) * whole {
        proof filling_raises_the_rate(
          old measures,
          measures,
          rooms,
          old shares,
          shares,
          left,
          whole,
          at,
        )
        shares[at] += room
        left -= room
        whole -= measures[at]
        measures[at] = 0
      }
    }

    if whole == whole_before { break }
  }

  // A room is a whole number of cents, so a share that fits still does once it's rounded up.
  proof filling_all_is_fair(old measures, measures, rooms, old shares, shares, left)
  parts = decimal.split_by_weights(left, measures) else return left
  prove every at, part in parts { 0 <= part <= rooms[at] - shares[at] }
  spec filled = shares
  for at, part in parts { shares[at] += part }
  proof splitting_the_rest_is_fair(old measures, measures, rooms, old shares, filled, parts, shares)
  0
}

// The claims are written in terms of these definitions, which are never compiled.

// Only a line that has units has room, and the totals fit in an Int.
pub spec fn can_divide(stakes: [Stake]) -> Bool {
  (every stake in stakes { stake.quantity > 0 or stake.room == 0 })
    and stakes.sum(stake => stake.measure) <= Int.max_value()
    and stakes.sum(stake => stake.quantity) <= Int.max_value()
}

pub spec fn are_within_rooms(shares: [Int], stakes: [Stake]) -> Bool {
  shares.size == stakes.size and every at, stake in stakes { 0 <= shares[at] <= stake.room }
}

// A line's stake in an adjustment, and the share that it got.
pub spec data Allotment { measure: Int, quantity: Int, room: Int, share: Int }

// Whether the lines' shares are `amount`, divided in this way.
pub spec fn is_division(way: Way, amount: Int, lines: [Allotment]) -> Bool {
  opaque
  match way {
    :moving => is_fair(lines) and is_proportional(lines) and leaves_no_room(amount, lines)
    :staying => is_unmoved(amount, lines)
  }
}

// The lines have borne the whole amount, or else all that they have room for.
pub spec fn leaves_no_room(amount: Int, lines: [Allotment]) -> Bool {
  lines.sum(line => line.share) == min(amount, lines.sum(line => line.room))
}

// So many `cents` for each `per` of measure. A rate by count is for the lines that have no measure,
// and only applies once all the others are full.
pub spec data Rate { cents: Int, per: Int, is_by_count: Bool }

// The line's share at this rate before any rounding, times `rate.per`.
pub spec fn Allotment.exact(self, rate: Rate) -> Int {
  full = @room * rate.per
  if not rate.is_by_count { return min(full, rate.cents * @measure) }
  if @measure > 0 { full } else { min(full, rate.cents * @quantity) }
}

// At one rate for all the lines, their exact shares add up to what they got, and each got less than
// a cent more or less than its own. Any such rate gives the same exact shares.
pub spec fn is_fair(lines: [Allotment]) -> Bool {
  opaque
  any rate: Rate { is_fair_at(lines, rate) }
}

pub spec fn is_fair_at(lines: [Allotment], rate: Rate) -> Bool {
  opaque
  rate.cents >= 0
    and rate.per > 0
    and lines.sum(line => line.exact(rate) - line.share * rate.per) == 0
    and every line in lines { is_near(line.share, line.exact(rate), rate.per) }
}

// The usual case, which needs no rate: if each line has room for its part of the whole by measure,
// it got less than a cent more or less than that.
pub spec fn is_proportional(lines: [Allotment]) -> Bool {
  opaque
  whole = lines.sum(line => line.measure)
  total = lines.sum(line => line.share)
  has_room = every line in lines {
    line.measure >= 0 and line.quantity >= 0 and total * line.measure <= line.room * whole
  }

  whole <= 0
    or not has_room
    or every line in lines { is_near(line.share, total * line.measure, whole) }
}

// Each line got its part of `amount` by measure, or its room if that's less. Nothing is divided
// among lines that all measure nothing.
pub spec fn is_unmoved(amount: Int, lines: [Allotment]) -> Bool {
  opaque
  if lines.sum(line => line.measure) == 0 {
    return every line in lines { line.share == 0 }
  }

  any parts: List<Int> { are_own_parts(parts, amount, lines) }
}

// The parts add up to `amount`, and each is less than a cent from exact, whatever the rooms are.
pub spec fn are_own_parts(parts: [Int], amount: Int, lines: [Allotment]) -> Bool {
  opaque
  whole = lines.sum(line => line.measure)
  parts.size == lines.size and parts.sum() == amount and every at, line in lines {
    is_near(parts[at], amount * line.measure, whole) and line.share == min(parts[at], line.room)
  }
}

pub spec fn allotments_of(stakes: [Stake], shares: [Int]) -> [Allotment] {
  range_list(0, min(stakes.size, shares.size)).map(at => Allotment {
    measure: stakes[at].measure,
    quantity: stakes[at].quantity,
    room: stakes[at].room,
    share: shares[at],
  })
}
