import ../units { Units }

fn counts_and_nets(units: Units) -> List<(Int, Int)> {
  units.runs.map(run => (Int(run.count), run.net))
}

test "a value that doesn't divide puts its odd cents on the first units" {
  expect counts_and_nets(Units.new(3, 1000)) == [(1, 334), (2, 333)]
  expect counts_and_nets(Units.new(4, 1000)) == [(4, 250)]
  expect Units.new(0, 0).runs.is_empty()
}

test "the odd cents of several adjustments go to different units" {
  var units = Units.new(3, 300)
  for adjustment in ["a", "b", "c"] { units.adjust(adjustment, -1) }
  expect counts_and_nets(units) == [(1, 99), (1, 99), (1, 99)]
  expect units.runs.map(run => run.share_of("a")) == [0, 0, -1]
  expect units.runs.map(run => run.share_of("b")) == [0, -1, 0]
  expect units.runs.map(run => run.share_of("c")) == [-1, 0, 0]
}

test "a trillion units take no more room than a few" {
  var units = Units.new(1_000_000_000_000, 5_000_000_000_000)
  units.adjust("coupon", -7)
  expect counts_and_nets(units) == [(999_999_999_993, 5), (7, 4)]
  expect units.share_of("coupon") == -7 and units.value() == 5_000_000_000_000
}

test "units stay even, and an adjustment adds at most one run" (
  count: u8,
  value: u16,
  nets: [u16],
) {
  quantity = Int(count) + 1
  var units = Units.new(quantity, value)
  for step, net in nets {
    amount = Int(net) - units.net()
    runs_before = units.runs.size
    units.adjust("{step}", amount)
    expect units.net() == net and units.share_of("{step}") == amount
    expect units.runs.size <= runs_before + 1
    for run in units.runs {
      expect (run.net * quantity - net).abs() < quantity
      expect (run.share_of("{step}") * quantity - amount).abs() < quantity
    }
  }
}
