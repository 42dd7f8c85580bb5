import apportion { Adjustment, Line, Pick, Portion }
import json

// Callers keep this text in their databases, so later versions have to read it.
const saved_mugs =
  `{"mug":[{"count":2,"value":1000,"shares":[{"adjustment":"coupon","amount":-333}]},`
    + `{"count":1,"value":1000,"shares":[{"adjustment":"coupon","amount":-334}]}]}`

test "an order is saved as its runs" {
  lines = [Line { id: "mug", quantity: 3, value: :per_unit(1000) }]
  (order, _) =
    apportion.spread(lines, [Adjustment { id: "coupon", kind: :reduction, amount: :fixed(1000) }])
  expect json.encode(order) == saved_mugs
}

test "an order that's read back can be split" {
  var order = json.decode<Portion>(saved_mugs)
  expect order.split_off([Pick { line: "mug", quantity: 1 }]).net() == 667
  expect json.decode<Portion>(json.encode(order)).net() == 1333
}

fn saved_run(count: Int, value: Int, amounts: [Int]) -> Text {
  shares = amounts.map(amount => "\{\"adjustment\":\"{amount}\",\"amount\":{amount}}")
  "\{\"count\":{count},\"value\":{value},\"shares\":[{shares.join(",")}]}"
}

fn is_readable(runs: [Text]) -> Bool {
  json.try_decode<Portion>("\{\"mug\":[{runs.join(",")}]}") is not none
}

test "a saved unit that was ever below zero is refused" {
  expect is_readable([saved_run(1, 5, [-5, 9])])
  expect not is_readable([saved_run(1, 5, [-6, 9])])
  expect not is_readable([saved_run(1, 5, [Int.min_value()])])
  expect not is_readable([saved_run(1, -1, [])])
  expect not is_readable([saved_run(0, 5, [])])
}

test "saved totals that would overflow are refused" {
  most = Int.max_value()
  expect is_readable([saved_run(most, 0, [1, -1])])
  expect not is_readable([saved_run(most, 2, [])])
  expect not is_readable([saved_run(most, 1, [-1, 1])])
  expect not is_readable([saved_run(most, 0, []), saved_run(1, 0, [])])
  expect not is_readable([saved_run(1, most, []), saved_run(1, 1, [])])
}

test "a line that's saved twice is refused" {
  expect json.try_decode<Portion>(`{"mug":[],"mug":[]}`) is none
}
