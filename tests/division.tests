import ../amounts { Amount }
import ../division { Stake, divide }

// Divides among lines of one unit each, which are given as a measure and a room.
fn divided(amount: Amount, lines: [(Int, Int)]) -> List<Int> {
  divide(:moving, amount, lines.map(((measure, room)) => Stake { measure, quantity: 1, room }))
}

test "odd cents go to the largest remainders, and then to the earlier lines" {
  expect divided(100, [(1, 100), (1, 100), (1, 100)]) == [34, 33, 33]
  expect divided(10, [(1, 100), (2, 100), (4, 100)]) == [1, 3, 6]
}

test "what one line can't bear moves to the others, in proportion" {
  expect divided(100, [(2, 10), (1, 100), (2, 100)]) == [10, 30, 60]
}

test "a line can fill up only because a later one did" {
  expect divided(90, [(1, 35), (1, 100), (1, 0)]) == [35, 55, 0]
}

test "what no line can bear is left out" {
  expect divided(100, [(1, 10), (5, 20)]) == [10, 20]
  expect divided(100, []).is_empty()
}

test "lines that measure nothing bear only what the others can't, by count" {
  stakes = [
    Stake { measure: 0, quantity: 1, room: 100 },
    Stake { measure: 5, quantity: 1, room: 20 },
    Stake { measure: 0, quantity: 3, room: 100 },
  ]

  expect divide(:moving, 20, stakes) == [0, 20, 0]
  expect divide(:moving, 60, stakes) == [10, 20, 30]
}

test "the largest amounts and measures are divided exactly" {
  most = Int.max_value()
  expect divided(most, [(most - 1, most), (1, most)]) == [most - 1, 1]
  expect divided(most, [(most - 1, 5), (1, most)]) == [5, most - 5]
}
