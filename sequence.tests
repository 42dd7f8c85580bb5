import random
import ./units { Units }

// Deals the amounts in turn, with their positions as their ids.
fn dealt(quantity: Int, value: Int, amounts: [Int]) -> Units {
  var line = Units.new(quantity, value)
  for at, amount in amounts { line.adjust("{at}", amount) }
  line
}

fn order_of(line: Units) -> List<Text> { adjustments_in_order(line.runs).keys() }

test "a line with no units or no shares has no adjustments" {
  expect order_of(dealt(0, 0, [])).is_empty() and order_of(dealt(3, 100, [0])).is_empty()
}

test "adjustments that are on different units come in their order" {
  expect order_of(dealt(3, 100, [1, 1, 1, 1])) == ["0", "1", "2", "3"]
  expect order_of(dealt(3, 100, [-1, -1, -1, -1])) == ["0", "1", "2", "3"]
  expect order_of(dealt(9, 100, [-1, 1, 2])) == ["0", "1", "2"]
}

test "shipping and its voucher come before a coupon that's on other units" {
  expect order_of(dealt(1000, 5000, [300, -300, -200])) == ["0", "1", "2"]
}

test "two orders can leave the same units, and then the charge is taken to be first" {
  var charge_first = Units.new(2, 10), reduction_first = Units.new(2, 10)
  ship = [("ship", 1), ("voucher", -1)]
  sale = [("sale", -1), ("fee", 1)]
  for (id, amount) in ship { charge_first.adjust(id, amount) }
  for (id, amount) in sale { charge_first.adjust(id, amount) }
  for (id, amount) in sale { reduction_first.adjust(id, amount) }
  for (id, amount) in ship { reduction_first.adjust(id, amount) }
  expect charge_first == reduction_first
  expect order_of(charge_first) == ["ship", "voucher", "sale", "fee"]
}

test "the order is found for any line or piece that never came back to an earlier worth" (
  seed: u64,
) {
  var rng = random.new(seed)
  for _ in 0..30 {
    var line = Units.new(1 + rng.below(12), rng.below(20))
    count = rng.below(9)
    for at in 0..count { line.adjust("{at}", max(rng.below(15) - 7, -line.net())) }
    _ = line.split_off(rng.below(2) * rng.below(line.quantity()))

    ids = List.filled_by(count, at => "{at}").filter(id => line.share_of(id) != 0)
    found = order_of(line)
    worths = List.filled_by(ids.size + 1, done => ids[..done].sum(id => line.share_of(id)))
    if Set.of(worths).size == worths.size { expect found == ids }

    // Even if it did, each adjustment is found, and each unit's own order is kept.
    expect found.sorted() == ids
    for run in line.runs {
      expect found.filter(id => run.share_of(id) != 0) == run.shares.map(share => share.adjustment)
    }
  }
}
