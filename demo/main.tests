import system { FakeLog, FakeStdout }

test "the three pieces add up to the whole order" {
  var stdout = FakeStdout.new()
  code = with Console = edit stdout, Log = FakeLog.new() { main() }
  expect code == 0
  expect stdout.out.utf8_lossy().lines() == [
    "2.50 of the voucher couldn't be used.",
    "                  units    value  voucher   bundle     sale shipping      net",
    "returned mug          1    12.00     0.00    -0.66    -1.14     1.76    11.96",
    "first parcel          2    15.33     0.00    -1.33    -1.40     2.30    14.90",
    "second parcel         4    21.17    -2.50    -2.01    -1.66     2.89    17.89",
    "whole order           7    48.50    -2.50    -4.00    -4.20     6.95    44.75",
  ]
}
