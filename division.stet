// Divides one adjustment among the lines that it covers.

import decimal
import ./amounts { Amount, Quantity }

// A line's value, count or weight, whichever the adjustment goes by.
pub type Measure = Int where it >= 0

// A line's part in an adjustment. `room` is the most of it that the line can bear.
pub data Stake { measure: Measure, quantity: Quantity, room: Amount }

// Returns each line's share of `amount`, in proportion to its measure as far as its room allows.
// What the lines that have a measure can't bear goes by count to those that have none.
pub fn divide(amount: Amount, stakes: [Stake]) -> List<Int> {
  proved require every stake in stakes { stake.quantity > 0 or stake.room == 0 }
  claim result.size == stakes.size
  claim every at, stake in stakes { 0 <= result[at] <= stake.room }
  claim result.sum() == min(amount, stakes.sum(stake => stake.room))

  var shares = List.filled(stakes.size, 0)
  rooms = stakes.map(stake => Int(stake.room))
  left = pour(amount, stakes.map(stake => Int(stake.measure)), rooms, edit shares)
  if left > 0 {
    _ = pour(left, stakes.map(stake => Int(stake.quantity)), rooms, edit shares)
  }

  shares
}

// Adds `amount` to the shares in proportion to the measures, without letting a share outgrow its
// room. Returns what didn't fit.
fn pour(amount: Amount, take measures: List<Int>, rooms: [Int], edit shares: [Int]) -> Amount {
  require measures.size == shares.size, rooms.size == shares.size
  proved require every at in 0..shares.size { measures[at] >= 0 and 0 <= shares[at] <= rooms[at] }
  claim terminates
  claim every at in 0..shares.size { 0 <= shares[at] <= rooms[at] }
  claim shares.sum() + result == (old shares).sum() + amount
  claim result == 0
    or every at in 0..shares.size { (old measures)[at] == 0 or shares[at] == rooms[at] }

  // A line whose exact share is too much for it is filled and drops out, which raises the shares of
  // the others. Each pass is a step of Newton's method, so there are few, however many lines fill.
  var left: Int = amount, whole = measures.sum()
  loop {
    decreases whole
    invariant left >= 0 and whole == measures.sum()
    invariant every line in 0..shares.size {
      measures[line] >= 0
        and 0 <= shares[line] <= rooms[line]
        and (measures[line] == (old measures)[line] or shares[line] == rooms[line])
    }

    whole_before = whole
    for at in 0..shares.size {
      invariant left >= 0 and whole == measures.sum()
      invariant every line in 0..shares.size {
        measures[line] >= 0
          and 0 <= shares[line] <= rooms[line]
          and (measures[line] == (old measures)[line] or shares[line] == rooms[line])
      }

      invariant whole <= whole_before
      invariant whole < whole_before or every line in 0..at {
        left * measures[line] <= (rooms[line] - shares[line]) * whole
      }

      room = rooms[at] - shares[at]
      if i128(left) * measures[at] > i128(room) * whole {
        shares[at] += room
        left -= room
        whole -= measures[at]
        measures[at] = 0
      }
    }

    if whole == whole_before { break }
  }

  // A room is a whole number of cents, so a share that fits still does once it's rounded up.
  parts = decimal.split_by_weights(left, measures) else return left
  prove every at, part in parts { 0 <= part <= rooms[at] - shares[at] }
  for at, part in parts { shares[at] += part }
  0
}
