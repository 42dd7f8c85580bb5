import apportion { Line, Portion }
import ./helpers { charge, line, order_of, pick, reduction }

// Three mugs and two teas, with 10.00 off the mugs and 5.00 of shipping by count.
fn sample_order() -> Portion {
  lines = [line("mug", 3, 1000), line("tea", 2, 500)]
  adjustments = [
    reduction("coupon", :fixed(1000), scope: :only(["mug"])),
    charge("shipping", :fixed(500), basis: :count),
  ]

  order_of(lines, adjustments)
}

test "a piece takes its own part of every adjustment" {
  var order = sample_order()
  piece = order.split_off([pick("mug", 1), pick("tea", 1)])
  expect piece.value() == 1500 and piece.net() == 1367
  expect piece.share_of("coupon") == -333 and piece.share_of("shipping") == 200
  expect order.quantity() == 3 and order.net() == 2133
  expect order.share_of("coupon") == -667 and order.share_of("shipping") == 300
}

test "units that come back one at a time are refunded just what was paid" {
  var order = sample_order(), refunds = List<Int>()
  for _ in 0..3 { refunds.push(order.split_off([pick("mug", 1)]).net()) }
  expect refunds == [767, 767, 766]
  expect order.split_off([pick("mug", 1)]) fails :too_few("mug", 0)
}

test "a piece can be split again" {
  var order = sample_order()
  var parcel = order.split_off([pick("mug", 1), pick("mug", 1)])
  expect parcel.split_off([pick("mug", 1)]).quantity() == 1 and parcel.quantity() == 1
  expect parcel.split_off([pick("tea", 1)]) fails :unknown_line("tea")
}

test "a piece has its lines in the order of the picks, and the rest keeps those that are emptied" {
  var order = sample_order()
  piece = order.split_off([pick("tea", 1), pick("mug", 3), pick("tea", 1)])
  expect piece.lines.keys() == ["tea", "mug"]
  expect order.lines.keys() == ["mug", "tea"] and order.quantity() == 0
}

test "a piece and the rest each list only their own adjustments" {
  pens = line("pen", 3, 1_00)
  fees = ["a", "b", "c"].map(id => charge(id, :fixed(1)))
  var rest = order_of([pens], fees)
  var piece = rest.split_off([pick("pen", 1)])
  expect piece.lines["pen"].adjustments == ["b"] and rest.lines["pen"].adjustments == ["a", "c"]
  expect piece.cancel(["a"]) fails :no_share("a")
}

test "a split that's refused changes nothing" {
  var order = sample_order()
  expect order.split_off([pick("tea", 1), pick("pen", 0)]) fails :unknown_line("pen")
  expect order.split_off([pick("mug", 2), pick("mug", 2)]) fails :too_few("mug", 3)
  expect order.split_off([pick("mug", 1), pick("mug", Int.max_value())]) fails :too_few("mug", 3)
  expect order == sample_order()
}

test "picking nothing takes nothing" {
  var order = sample_order()
  expect order.split_off([]).lines.is_empty() and order.split_off([pick("tea", 0)]).net() == 0
  expect order == sample_order()
}

// Half of these units cost a cent and half are free, so the first half would be the whole price.
test "half of a cheap line is refunded half of its price" {
  count = each(2, 500, 4_000_000_000_000_000_000)
  screws = line("screw", 2 * count, 1)
  var order = order_of([screws], [reduction("sale", :fixed(count))])
  expect order.split_off([pick("screw", count)]).net() == count / 2
}

test "a line's refund doesn't depend on what else comes back with it" {
  lines = List.filled_by(200, at => Line { id: "pair {at}", quantity: 2, value: :total(1001) })
  order = order_of(lines, [])
  var rest = copy order
  piece = rest.split_off(lines.map(line => pick(line.id, 1)))
  expect piece.net() == 1002_00 and rest.net() == 1000_00
  for line in lines {
    var whole = copy order
    expect whole.split_off([pick(line.id, 1)]).lines[line.id] == piece.lines[line.id]
  }
}

// Each of these splits is within a cent of its exact part, as rule 6 in NOTES.md asks.
test "odd cents can build up over many small splits, and the last ones make up for them" {
  screws = line("screw", 1000, 1)
  sale = reduction("sale", :percent(70))
  var order = order_of([screws], [sale])
  var at_once = copy order, refunds = List<Int>()
  for _ in 0..1000 { refunds.push(order.split_off([pick("screw", 1)]).net()) }
  expect at_once.split_off([pick("screw", 400)]).net() == 120
  expect refunds[..400].sum() == 0 and refunds.sum() == 300
}

test "two splits of one unit can differ by two cents from one split of two" {
  bolts = Line { id: "bolt", quantity: 1000, value: :total(104_99) }
  var order = order_of([bolts], [charge("fee", :fixed(2))])
  var at_once = copy order
  expect at_once.split_off([pick("bolt", 2)]).share_of("fee") == 0
  for _ in 0..2 {
    expect order.split_off([pick("bolt", 1)]).share_of("fee") == 1
  }
}
