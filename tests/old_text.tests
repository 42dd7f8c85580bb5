import random
import ../saving/old_text { assumed_sequence }
import ../units { Units }

// Deals the amounts in turn, with their positions as their ids.
fn dealt(quantity: Int, value: Int, amounts: [Int]) -> Units {
  var line = Units.new(quantity, value)
  for at, amount in amounts { line.adjust("{at}", amount) }
  line
}

fn sequence_of(line: Units) -> List<Text> { assumed_sequence(line.runs) }

test "a line with no units or no shares has no adjustments" {
  expect sequence_of(dealt(0, 0, [])).is_empty() and sequence_of(dealt(3, 100, [0])).is_empty()
}

test "adjustments of one kind that are on different units come as they're dealt" {
  expect sequence_of(dealt(3, 99, [1, 1, 1])) == ["0", "1", "2"]
  expect sequence_of(dealt(3, 99, [-1, -1, -1])) == ["0", "1", "2"]
}

test "a charge comes before a reduction that's on other units" {
  expect sequence_of(dealt(9, 100, [-1, 1, 2])) == ["2", "0", "1"]
}

test "a reduction that a charge waits for comes before one that none does" {
  expect sequence_of(dealt(1000, 500, [-300, 300, 400, -400])) == ["2", "0", "1", "3"]
}

test "two orders can leave the same runs, and then the charge is taken to be first" {
  var charge_first = Units.new(2, 10), reduction_first = Units.new(2, 10)
  ship = [("ship", 1), ("voucher", -1)]
  sale = [("sale", -1), ("fee", 1)]
  for (id, amount) in ship { charge_first.adjust(id, amount) }
  for (id, amount) in sale { charge_first.adjust(id, amount) }
  for (id, amount) in sale { reduction_first.adjust(id, amount) }
  for (id, amount) in ship { reduction_first.adjust(id, amount) }
  expect charge_first.runs == reduction_first.runs
  expect sequence_of(charge_first) == ["ship", "sale", "fee", "voucher"]
}

// Whether some run lists the adjustment after one that isn't `done`.
fn has_to_wait(line: Units, id: Text, done: [Text]) -> Bool {
  line.runs.any(run => {
    at = run.shares.find_where(share => share.adjustment == id) else 0
    run.shares[..at].any(share => not done.has(share.adjustment))
  })
}

test "each unit's own order is kept, and no reduction comes while a charge could" (seed: u64) {
  var rng = random.new(seed)
  for _ in 0..30 {
    var line = Units.new(1 + rng.below(12), rng.below(20))
    count = rng.below(9)
    for at in 0..count { line.adjust("{at}", max(rng.below(15) - 7, -line.net())) }
    _ = line.split_off(rng.below(2) * rng.below(line.quantity()))

    found = sequence_of(line)
    expect found.sorted()
      == List.filled_by(count, at => "{at}").filter(id => line.share_of(id) != 0)
    for run in line.runs {
      expect found.filter(id => run.share_of(id) != 0) == run.shares.map(share => share.adjustment)
    }

    for at, id in found {
      charges = found[at..].filter(later => line.share_of(later) > 0)
      expect line.share_of(id) > 0 or charges.all(charge => has_to_wait(line, charge, found[..at]))
    }
  }
}
