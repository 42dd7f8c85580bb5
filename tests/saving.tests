import apportion { Adjustment, Line, Pick, Portion }
import json

// Callers keep this text in their databases, so later versions have to read it.
const saved_mugs =
  `{"mug":[{"count":2,"value":1000,"shares":[{"adjustment":"coupon","amount":-333}]},`
    + `{"count":1,"value":1000,"shares":[{"adjustment":"coupon","amount":-334}]}]}`

test "an order is saved as its runs" {
  lines = [Line { id: "mug", quantity: 3, value: :per_unit(1000) }]
  (order, _) =
    apportion.spread(lines, [Adjustment { id: "coupon", kind: :reduction, amount: :fixed(1000) }])
  expect json.encode(order) == saved_mugs
}

test "an order that's read back can be split" {
  var order = json.decode<Portion>(saved_mugs)
  expect order.split_off([Pick { line: "mug", quantity: 1 }]).net() == 667
  expect json.decode<Portion>(json.encode(order)).net() == 1333
}

test "an adjustment can be cancelled on an order that's read back" {
  var order = json.decode<Portion>(saved_mugs)
  expect order.cancel(["coupon"]) == (-1000, Map())
  expect json.encode(order) == `{"mug":[{"count":3,"value":1000,"shares":[]}]}`
}

// Two labels, as they were saved before the text gave the order of the adjustments.
const saved_labels = `{"labels":[{"count":1,"value":1,"shares":[{"adjustment":"sale","amount":-1},`
  + `{"adjustment":"fee","amount":1}]},`
  + `{"count":1,"value":0,"shares":[{"adjustment":"ship","amount":1}]}]}`

fn labels_with(order: Str) -> Text { saved_labels.replace(`]},`, "],\"order\":{order}},") }

test "a line's first run has the order of its adjustments, if its own shares don't" {
  (order, _) = apportion.spread(
    [Line { id: "labels", quantity: 2, value: :total(1) }],
    [
      Adjustment { id: "sale", kind: :reduction, amount: :fixed(1) },
      Adjustment { id: "fee", kind: :charge, amount: :fixed(1) },
      Adjustment { id: "ship", kind: :charge, amount: :fixed(1) },
    ],
  )

  expect json.encode(order) == labels_with(`["sale","fee","ship"]`)
  expect json.decode<Portion>(json.encode(order)) == order
}

test "text that gives no order is read with a charge first where there's a choice" {
  order = json.decode<Portion>(saved_labels)
  expect order.lines["labels"].adjustments == ["ship", "sale", "fee"]
  expect json.encode(order) == labels_with(`["ship","sale","fee"]`)
}

test "a saved order has to name each of the line's adjustments once" {
  expect json.try_decode<Portion>(labels_with(`["sale","ship","fee"]`)) is not none
  wrong = each(
    `[]`,
    `["sale","fee"]`,
    `["sale","fee","tax"]`,
    `["sale","fee","ship","tax"]`,
    `["sale","fee","ship","fee"]`,
  )
  expect json.try_decode<Portion>(labels_with(wrong)) is none
}

fn saved_run(count: Int, value: Int, amounts: [Int]) -> Text {
  shares = amounts.map(amount => "\{\"adjustment\":\"{amount}\",\"amount\":{amount}}")
  "\{\"count\":{count},\"value\":{value},\"shares\":[{shares.join(",")}]}"
}

fn is_readable(runs: [Text]) -> Bool {
  json.try_decode<Portion>("\{\"mug\":[{runs.join(",")}]}") is not none
}

test "a saved unit that was ever below zero is refused" {
  expect is_readable([saved_run(1, 5, [-5, 9])])
  expect not is_readable([saved_run(1, 5, [-6, 9])])
  expect not is_readable([saved_run(1, 5, [Int.min_value()])])
  expect not is_readable([saved_run(1, -1, [])])
  expect not is_readable([saved_run(0, 5, [])])
}

test "saved totals that would overflow are refused" {
  most = Int.max_value()
  expect is_readable([saved_run(most, 0, [1, -1])])
  expect not is_readable([saved_run(most, 2, [])])
  expect not is_readable([saved_run(most, 1, [-1, 1])])
  expect not is_readable([saved_run(most, 0, []), saved_run(1, 0, [])])
  expect not is_readable([saved_run(1, most, []), saved_run(1, 1, [])])
}

// Returns runs of one unit each, which are given as a value and the shares of "a" and "b".
fn saved_units(units: [(Int, Int, Int)]) -> List<Text> {
  units.map(((value, a, b)) => {
    shares = [("a", a), ("b", b)]
      .filter(share => share.1 != 0)
      .map(((id, amount)) => "\{\"adjustment\":\"{id}\",\"amount\":{amount}}")
    "\{\"count\":1,\"value\":{value},\"shares\":[{shares.join(",")}]}"
  })
}

// A split of any of those that are refused could be a cent or more from its exact part.
test "saved units that are uneven are refused" {
  expect is_readable(saved_units([(6, 0, 0), (5, 1, 0), (5, 0, 1), (5, 0, 0)]))
  expect not is_readable(saved_units([(1000, 0, 0), (0, 0, 0)]))
  expect not is_readable(saved_units([(7, -2, 0), (5, 0, 0)]))
  expect not is_readable(saved_units([(5, 1, 1), (5, 0, 0)]))
  expect not is_readable(saved_units([(5, 1, -1), (5, -1, 1)]))

  // These differ by only a cent, but half of the units would take both of the odd cents.
  expect not is_readable(saved_units([(6, 0, 0), (5, 0, 0), (6, 0, 0), (5, 0, 0)]))
  expect not is_readable(saved_units([(5, 1, 0), (5, 0, 1), (5, 1, 0), (5, 0, 1)]))
}

test "a saved line has its dearer units first" {
  expect is_readable(saved_units([(6, 0, 0), (5, 0, 0)]))
  expect not is_readable(saved_units([(5, 0, 0), (6, 0, 0)]))
}

test "a cancellation copes with edited units that repeat a share, or disagree on the order" {
  runs = each(saved_run(1, 5, [1, 2, -3]) + "," + saved_run(1, 5, [-3, 2, 1]), saved_run(2, 5, [
    1, 2, -3, 1, -1,
  ]))

  before = json.decode<Portion>("\{\"mug\":[{runs}]}")
  var order = copy before
  expect order.cancel(["2"]) == (4, Map()) and order.net() == 6
  for id in ["1", "-1", "-3"] { expect order.share_of(id) == before.share_of(id) }
  expect json.decode<Portion>(json.encode(order)) == order
}

test "edited units read back the same after a split, whatever order their shares are in" {
  runs = each(
    saved_run(1, 5, [1, 2, -3]) + "," + saved_run(1, 5, [-3, 2, 1]),
    `{"count":1,"value":5,"shares":[{"adjustment":"a","amount":1},{"adjustment":"a","amount":-1}]},`
      + saved_run(1, 4, [1]),
  )

  var rest = json.decode<Portion>("\{\"mug\":[{runs}]}")
  piece = rest.split_off([Pick { line: "mug", quantity: 1 }])
  for part in [piece, rest] { expect json.decode<Portion>(json.encode(part)) == part }
}

test "the largest amounts that can be saved can be cancelled" {
  most = Int.max_value()
  saved = json.decode<Portion>("\{\"mug\":[{saved_run(most, 0, [1, -1])}]}")
  var order = copy saved
  expect order.cancel(["1"]) == (0, Map.of_pairs([("-1", most)]))
  order = copy saved
  expect order.cancel(["-1"]) == (-most, Map()) and order.cancel(["1"]) == (most, Map())
  order = saved
  expect order.cancel(["1", "-1"]) == (0, Map())
}

test "a line that's saved twice is refused" {
  expect json.try_decode<Portion>(`{"mug":[],"mug":[]}`) is none
}

test "the limit on saved totals is for all of the lines together" {
  most = Int.max_value()
  expect are_readable_lines(saved_run(most - 1, 0, []), saved_run(1, 0, []))
  expect not are_readable_lines(saved_run(most, 0, []), saved_run(1, 0, []))
  expect are_readable_lines(saved_run(1, most - 1, []), saved_run(1, 1, []))
  expect not are_readable_lines(saved_run(1, most, []), saved_run(1, 1, []))
  expect are_readable_lines(saved_run(1, most - 1, [1 - most]), saved_run(1, 0, [1]))
  expect not are_readable_lines(saved_run(1, most, [-most]), saved_run(1, 0, [1]))
}

fn are_readable_lines(mug: Str, tea: Str) -> Bool {
  json.try_decode<Portion>("\{\"mug\":[{mug}],\"tea\":[{tea}]}") is not none
}

// `==` ignores the order of a portion's lines, so that's compared too.
test "any ids read back as they were, and in their order" (drawn: [Text]) {
  ids = Set.of(drawn + ["Mug", "mug", " mug", "", "\"", "\\", "é"]).keys()
  lines = ids.map(id => Line { id, quantity: 3, value: :total(100) })
  fees = ids.map(id => Adjustment { id, kind: :charge, amount: :fixed(10), scope: :only([id]) })
  (order, _) = apportion.spread(lines, fees)
  read_back = json.decode<Portion>(json.encode(order))
  expect read_back == order and read_back.lines.keys() == ids
}
