import apportion { Adjustment, Line, Percent, SplitError, SpreadError, spread }
import json
import ./helpers { charge, line, nets, order_of, reduction, shares }

const cart: List<Line> = [
  Line { id: "mug", quantity: 3, value: :per_unit(1000), unit_weight: 400 },
  Line { id: "tea", quantity: 2, value: :per_unit(500), unit_weight: 150 },
  Line { id: "card", quantity: 1, value: :per_unit(100), unit_weight: 0 },
]

// Returns each line's share of the last adjustment.
fn last_shares(lines: [Line], adjustments: [Adjustment]) -> List<Int> {
  shares(order_of(lines, adjustments), adjustments[adjustments.size - 1].id)
}

test "an adjustment goes by value, count or weight" {
  expect last_shares(cart, [reduction("a", :fixed(410))]) == [-300, -100, -10]
  expect last_shares(cart, [reduction("a", :fixed(60), basis: :count)]) == [-30, -20, -10]
  expect last_shares(cart, [charge("a", :fixed(500), basis: :weight)]) == [400, 100, 0]
}

test "an adjustment by value goes by what the earlier ones left" {
  stacked = [reduction("mugs", :fixed(2000), scope: :only(["mug"])), reduction("all", :fixed(210))]
  expect last_shares(cart, stacked) == [-100, -100, -10]
}

test "each adjustment is rounded by itself, so its odd cent can go to the same line every time" {
  twins = ["left", "right"].map(id => line(id, 1, 500))
  fees = List.filled_by(10, at => charge("fee {at}", :fixed(101), basis: :count))
  order = order_of(twins, fees)
  for fee in fees { expect shares(order, fee.id) == [51, 50] }
  expect nets(order) == [1010, 1000]
}

test "a scope is the same however it's listed" {
  fee = charge("a", :fixed(2), scope: :only(["card", "mug", "card"]), basis: :count)
  expect last_shares(cart, [fee]) == [2, 0, 0]
}

test "a reduction stops at zero, and the rest is reported" {
  (order, unused) = spread(cart, [
    reduction("a", :fixed(1500), scope: :only(["tea", "card"])),
    reduction("b", :fixed(1)),
  ])

  expect nets(order) == [2999, 0, 0]
  expect unused == Map.of_pairs([("a", 400)])
  expect order.quantity() == 6 and order.value() == 4100 and order.net() == 2999
  expect order.share_of("a") == -1100
}

test "a cheap line's excess moves to the others" {
  expect last_shares(cart, [reduction("a", :fixed(1200), basis: :count)]) == [-660, -440, -100]
}

test "a reduction can use up an earlier charge, but not a later one" {
  expect order_of(cart, [charge("ship", :fixed(500)), reduction("gift", :fixed(5000))]).net() == 0
  expect order_of(cart, [reduction("gift", :fixed(5000)), charge("ship", :fixed(500))]).net() == 500
}

test "a charge by value on free goods goes by count" {
  expect last_shares(cart, [reduction("gift", :fixed(4100)), charge("ship", :fixed(600))])
    == [300, 200, 100]
}

test "an adjustment that covers no units is reported whole" {
  lines = cart + [line("gone", 0, 700)]
  (order, unused) = spread(lines, [
    charge("a", :fixed(5), scope: :only(["gone"])),
    reduction("b", :fixed(7), scope: :only([])),
  ])

  expect unused == Map.of_pairs([("a", 5), ("b", 7)]) and order.net() == 4100
  expect spread([], [charge("a", :fixed(5))]).1 == Map.of_pairs([("a", 5)])
}

test "a percentage is of what its scope is worth by then" {
  halves = [
    reduction("a", :percent(50), scope: :only(["mug", "mug"])),
    reduction("b", :percent(50)),
  ]

  expect last_shares(cart, halves) == [-750, -500, -50]
  expect order_of(cart, halves + [charge("tax", :percent(8.875))]).share_of("tax") == 115
}

test "a percentage is rounded once, with a half going up" {
  expect last_shares(cart, [charge("a", :percent(0.5), scope: :only(["card"]))]) == [0, 0, 1]
  expect last_shares(cart, [reduction("a", :percent(0.4999), scope: :only(["card"]))]) == [0, 0, 0]
  expect last_shares(cart, [charge("a", :percent(0.0125))]) == [1, 0, 0]
}

test "a stored rate is read as a Percent, unless it isn't one" {
  rate = json.try_decode<Percent>("8.875") else panic("that's a rate")
  coat = line("coat", 1, 100_00)
  expect last_shares([coat], [charge("tax", :percent(rate))]) == [8_88]
  expect json.try_decode<Percent>(each("-1", "ten", "8.87501")) is none
}

test "a reduction of over 100% has an unused part" {
  expect spread(cart, [reduction("a", :percent(110))]).1 == Map.of_pairs([("a", 410)])
}

test "an order that makes no sense is refused" {
  bare = Line { id: "pen", quantity: 1, value: :total(5) }
  expect spread([bare, bare], []) fails :duplicate_line("pen")
  expect spread([Line { ..bare, quantity: 0 }], []) fails :value_without_units("pen")
  fee = charge("a", :fixed(1))
  expect spread(cart, [fee, reduction("a", :fixed(1))]) fails :duplicate_adjustment("a")
  expect spread(cart, [Adjustment { ..fee, scope: :only(["pen"]) }]) fails :unknown_line("a", "pen")
  expect spread([bare], [Adjustment { ..fee, basis: :weight }]) fails :no_weight("a", "pen")
}

test "totals may reach the largest Int, but not pass it" {
  most = Int.max_value()
  huge = Line { id: "sand", quantity: most, value: :total(most - 1), unit_weight: 1 }
  expect order_of([huge], [charge("a", :fixed(1), basis: :weight)]).net() == most
  everything = reduction("b", :fixed(most), basis: :count)
  expect order_of([huge], [charge("a", :fixed(1)), everything]).net() == 0
  expect spread([huge], [charge("a", :fixed(2))]) fails :too_large
  expect order_of([huge], [reduction("a", :percent(100))]).net() == 0
  too_much = each(reduction("a", :percent(101)), charge("a", :percent(101)))
  expect spread([huge], [too_much]) fails :too_large
  expect spread([Line { ..huge, value: :per_unit(2) }], []) fails :too_large
  expect spread([Line { ..huge, unit_weight: 2 }], []) fails :too_large
  expect spread([huge, Line { id: "pen", quantity: 1, value: :total(0) }], []) fails :too_large
  expect spread([Line { ..huge, quantity: 1 }, cart[0]], []) fails :too_large
}

test "a reduction makes no room for charges past the largest Int" {
  huge = Line { id: "sand", quantity: 1, value: :total(Int.max_value() - 1) }
  expect spread([huge], [reduction("a", :fixed(100)), charge("b", :fixed(1))]) succeeds
  expect spread([huge], [reduction("a", :fixed(100)), charge("b", :fixed(2))]) fails :too_large
  around = [charge("a", :fixed(1)), reduction("b", :fixed(100)), charge("c", :fixed(1))]
  expect spread([huge], around) fails :too_large
}

// The claim about :too_large would allow these to be refused.
test "a percentage counts toward the limit as what it really comes to" {
  lines = [
    Line { id: "sand", quantity: 1, value: :total(Int.max_value() - 200) },
    Line { id: "pen", quantity: 1, value: :total(100) },
  ]

  expect order_of(lines, [charge("a", :percent(100), scope: :only(["pen"]))]).net()
    == Int.max_value()
  expect spread(lines, [charge("a", :percent(101), scope: :only(["pen"]))]) fails :too_large
  after_reduction = [reduction("a", :fixed(Int.max_value() - 150)), charge("b", :percent(200))]
  expect order_of(lines, after_reduction).net() == 150
}

test "a refusal names what's wrong" {
  expect "{SpreadError.duplicate_line("pen")}" == "there are two lines with the id 'pen'"
  expect "{SpreadError.duplicate_adjustment("tax")}"
    == "there are two adjustments with the id 'tax'"
  expect "{SpreadError.value_without_units("pen")}"
    == "line 'pen' has a value, but no units to carry it"
  expect "{SpreadError.too_large}".ends_with("is over 2^63 - 1")
  expect "{SplitError.unknown_line("pen")}" == "there's no line 'pen' to split from"
  expect "{SpreadError.unknown_line("coupon", "pen")}"
    == "'coupon' covers 'pen', which isn't a line"
  expect "{SpreadError.no_weight("freight", "pen")}"
    == "'freight' goes by weight, but line 'pen' has none"
  expect "{SpreadError.unknown_adjustment("tax", "shiping")}"
    == "'tax' leaves out 'shiping', which isn't an adjustment"
  expect "{SpreadError.no_earlier_charge("voucher", "coupon")}"
    == "'voucher' is on 'coupon', which isn't an earlier charge"
  expect "{SplitError.too_few("mug", 1)}" == "line 'mug' has only 1 unit to split off"
}
