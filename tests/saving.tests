import apportion { Line, Portion, Share }
import json { Json }
import ./helpers { charge, line, order_of, pick, read_back, reduction }

// Made-up text is built from these, which can hold numbers that the package would never write.
data SavedRun is Json { count: Int, value: Int, shares: List<Share>, order: List<Text>? = none }

// Each share is an adjustment's id and its amount.
fn run(count: Int, value: Int, shares: [(Text, Int)] = []) -> SavedRun {
  SavedRun {
    count,
    value,
    shares: shares.map(((adjustment, amount)) => Share { adjustment, amount }),
  }
}

// Returns the text of a portion that has these runs of mugs, and of teas if there are any.
fn text_of(mugs: [SavedRun], teas: [SavedRun] = []) -> Text {
  lines: List<(Text, List<SavedRun>)> = [("mug", copy mugs), ("tea", copy teas)]
  json.encode(Map.of_pairs(lines.filter(((_, runs)) => not runs.is_empty())))
}

fn is_readable(mugs: [SavedRun], teas: [SavedRun] = []) -> Bool {
  json.try_decode<Portion>(text_of(mugs, teas)) is not none
}

// Callers keep this text in their databases, so later versions have to read it.
const saved_mugs =
  `{"mug":[{"count":2,"value":1000,"shares":[{"adjustment":"coupon","amount":-333}]},`
    + `{"count":1,"value":1000,"shares":[{"adjustment":"coupon","amount":-334}]}]}`

test "an order is saved as its runs" {
  lines = [line("mug", 3, 1000)]
  order = order_of(lines, [reduction("coupon", :fixed(1000))])
  expect json.encode(order) == saved_mugs
}

test "an order that's read back can be split" {
  var order = json.decode<Portion>(saved_mugs)
  expect order.split_off([pick("mug", 1)]).net() == 667
  expect read_back(order).net() == 1333
}

test "an adjustment can be cancelled on an order that's read back" {
  var order = json.decode<Portion>(saved_mugs)
  expect order.cancel(["coupon"]) == (-1000, Map())
  expect json.encode(order) == `{"mug":[{"count":3,"value":1000,"shares":[]}]}`
}

// Two labels, as they were saved before the text gave the order of the adjustments.
const old_labels = `{"labels":[{"count":1,"value":1,"shares":[{"adjustment":"sale","amount":-1},`
  + `{"adjustment":"fee","amount":1}]},`
  + `{"count":1,"value":0,"shares":[{"adjustment":"ship","amount":1}]}]}`

// The same two, as they're saved today.
const saved_labels = `{"labels":[{"count":1,"value":1,"shares":[{"adjustment":"sale","amount":-1},`
  + `{"adjustment":"fee","amount":1}],"order":["sale","fee","ship"]},`
  + `{"count":1,"value":0,"shares":[{"adjustment":"ship","amount":1}]}]}`

test "a line's first run has the order of its adjustments, if its own shares don't" {
  order = order_of(
    [Line { id: "labels", quantity: 2, value: :total(1) }],
    [reduction("sale", :fixed(1)), charge("fee", :fixed(1)), charge("ship", :fixed(1))],
  )

  expect json.encode(order) == saved_labels
  expect read_back(order) == order
}

test "text that gives no order is read with a charge first where there's a choice" {
  order = json.decode<Portion>(old_labels)
  expect order.lines["labels"].adjustments == ["ship", "sale", "fee"]
  expect json.encode(order) == saved_labels.replace(`"sale","fee","ship"`, `"ship","sale","fee"`)
}

test "a saved order has to name each of the line's adjustments once" {
  first = run(1, 1, [("sale", -1), ("fee", 1)])
  second = run(1, 0, [("ship", 1)])
  expect is_readable([SavedRun { ..first, order: ["sale", "ship", "fee"] }, second])
  wrong: List<Text> = each(
    [],
    ["sale", "fee"],
    ["sale", "fee", "tax"],
    ["sale", "fee", "ship", "tax"],
    ["sale", "fee", "ship", "fee"],
  )

  expect not is_readable([SavedRun { ..first, order: wrong }, second])
}

test "a saved unit that was ever below zero is refused" {
  expect is_readable([run(1, 5, [("gift", -5), ("fee", 9)])])
  expect not is_readable([run(1, 5, [("gift", -6), ("fee", 9)])])
  expect not is_readable([run(1, 5, [("gift", Int.min_value())])])
  expect not is_readable([run(1, -1)])
  expect not is_readable([run(0, 5)])
}

test "saved totals that would overflow are refused" {
  most = Int.max_value()
  expect is_readable([run(most, 0, [("fee", 1), ("gift", -1)])])
  expect not is_readable([run(most, 2)])
  expect not is_readable([run(most, 1, [("gift", -1), ("fee", 1)])])
  expect not is_readable([run(most, 0), run(1, 0)])
  expect not is_readable([run(1, most), run(1, 1)])
}

// A split of any of those that are refused could be a cent or more from its exact part.
test "saved units that are uneven are refused" {
  dear = run(1, 6)
  cheap = run(1, 5)
  with_a = run(1, 5, [("a", 1)])
  with_b = run(1, 5, [("b", 1)])
  expect is_readable([dear, with_a, with_b, cheap])
  expect not is_readable([run(1, 1000), run(1, 0)])
  expect not is_readable([run(1, 7, [("a", -2)]), cheap])
  expect not is_readable([run(1, 5, [("a", 1), ("b", 1)]), cheap])
  expect not is_readable([run(1, 5, [("a", 1), ("b", -1)]), run(1, 5, [("a", -1), ("b", 1)])])

  // These differ by only a cent, but half of the units would take both of the odd cents.
  expect not is_readable([dear, cheap, dear, cheap])
  expect not is_readable([with_a, with_b, with_a, with_b])
}

test "a saved line has its dearer units first" {
  expect is_readable([run(1, 6), run(1, 5)])
  expect not is_readable([run(1, 5), run(1, 6)])
}

const disagreeing_runs: List<SavedRun> = [
  run(1, 5, [("fee", 1), ("ship", 2), ("gift", -3)]),
  run(1, 5, [("gift", -3), ("ship", 2), ("fee", 1)]),
]

test "a cancellation copes with edited units that repeat a share, or disagree on the order" {
  repeating = run(2, 5, [("fee", 1), ("ship", 2), ("gift", -3), ("fee", 1), ("coupon", -1)])
  before = json.decode<Portion>(text_of(each(disagreeing_runs, [repeating])))
  var order = copy before
  expect order.cancel(["ship"]) == (4, Map()) and order.net() == 6
  for id in ["fee", "coupon", "gift"] { expect order.share_of(id) == before.share_of(id) }
  expect read_back(order) == order
}

test "edited units read back the same after a split, whatever order their shares are in" {
  runs = each(disagreeing_runs, [run(1, 5, [("a", 1), ("a", -1)]), run(1, 4, [("b", 1)])])
  var rest = json.decode<Portion>(text_of(runs))
  piece = rest.split_off([pick("mug", 1)])
  for part in [piece, rest] { expect read_back(part) == part }
}

test "the largest amounts that can be saved can be cancelled" {
  most = Int.max_value()
  saved = json.decode<Portion>(text_of([run(most, 0, [("fee", 1), ("gift", -1)])]))
  var order = copy saved
  expect order.cancel(["fee"]) == (0, Map.of_pairs([("gift", most)]))
  order = copy saved
  expect order.cancel(["gift"]) == (-most, Map()) and order.cancel(["fee"]) == (most, Map())
  order = saved
  expect order.cancel(["fee", "gift"]) == (0, Map())
}

test "a line that's saved twice is refused" {
  expect json.try_decode<Portion>(`{"mug":[],"mug":[]}`) is none
}

test "the limit on saved totals is for all of the lines together" {
  most = Int.max_value()
  expect is_readable([run(most - 1, 0)], [run(1, 0)])
  expect not is_readable([run(most, 0)], [run(1, 0)])
  expect is_readable([run(1, most - 1)], [run(1, 1)])
  expect not is_readable([run(1, most)], [run(1, 1)])
  expect is_readable([run(1, most - 1, [("gift", 1 - most)])], [run(1, 0, [("fee", 1)])])
  expect not is_readable([run(1, most, [("gift", -most)])], [run(1, 0, [("fee", 1)])])
}

// `==` ignores the order of a portion's lines, so that's compared too.
test "any ids read back as they were, and in their order" (drawn: [Text]) {
  ids = Set.of(drawn + ["Mug", "mug", " mug", "", "\"", "\\", "é"]).keys()
  lines = ids.map(id => Line { id, quantity: 3, value: :total(100) })
  fees = ids.map(id => charge(id, :fixed(10), scope: :only([id])))
  order = order_of(lines, fees)
  saved = read_back(order)
  expect saved == order and saved.lines.keys() == ids
}
