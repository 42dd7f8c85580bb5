import apportion {
  Adjustment, Amount, Basis, Kind, Line, Percent, Scope, SplitError, SpreadError, spread,
}
import json

const cart: List<Line> = [
  Line { id: "mug", quantity: 3, value: :per_unit(1000), unit_weight: 400 },
  Line { id: "tea", quantity: 2, value: :per_unit(500), unit_weight: 150 },
  Line { id: "card", quantity: 1, value: :per_unit(100), unit_weight: 0 },
]

fn reduction(
  id: Str,
  amount: Amount,
  scope: Scope = :every_line,
  basis: Basis = :value,
) -> Adjustment {
  Adjustment { id, kind: :reduction, amount: :fixed(amount), scope, basis }
}

fn charge(
  id: Str,
  amount: Amount,
  scope: Scope = :every_line,
  basis: Basis = :value,
) -> Adjustment {
  Adjustment { id, kind: :charge, amount: :fixed(amount), scope, basis }
}

// Returns each line's share of the last adjustment.
fn last_shares(lines: [Line], adjustments: [Adjustment]) -> List<Int> {
  (order, _) = spread(lines, adjustments)
  order.lines.map((_, line) => line.share_of(adjustments[adjustments.size - 1].id))
}

test "an adjustment goes by value, count or weight" {
  expect last_shares(cart, [reduction("a", 410)]) == [-300, -100, -10]
  expect last_shares(cart, [reduction("a", 60, basis: :count)]) == [-30, -20, -10]
  expect last_shares(cart, [charge("a", 500, basis: :weight)]) == [400, 100, 0]
}

test "an adjustment by value goes by what the earlier ones left" {
  stacked = [reduction("mugs", 2000, :only(["mug"])), reduction("all", 210)]
  expect last_shares(cart, stacked) == [-100, -100, -10]
}

test "each adjustment is rounded by itself, so its odd cent can go to the same line every time" {
  twins = ["left", "right"].map(id => Line { id, quantity: 1, value: :per_unit(500) })
  fees = List.filled_by(10, at => charge("fee {at}", 101, basis: :count))
  (order, _) = spread(twins, fees)
  for fee in fees {
    expect order.lines.map((_, line) => line.share_of(fee.id)) == [51, 50]
  }

  expect order.lines.map((_, line) => line.net()) == [1010, 1000]
}

test "a scope is the same however it's listed" {
  expect last_shares(cart, [charge("a", 2, :only(["card", "mug", "card"]), :count)]) == [2, 0, 0]
}

test "a reduction stops at zero, and the rest is reported" {
  (order, unused) = spread(cart, [reduction("a", 1500, :only(["tea", "card"])), reduction("b", 1)])
  expect order.lines.map((_, line) => line.net()) == [2999, 0, 0]
  expect unused == Map.of_pairs([("a", 400)])
  expect order.quantity() == 6 and order.value() == 4100 and order.net() == 2999
  expect order.share_of("a") == -1100
}

test "a cheap line's excess moves to the others" {
  expect last_shares(cart, [reduction("a", 1200, basis: :count)]) == [-660, -440, -100]
}

test "a reduction can use up an earlier charge, but not a later one" {
  expect spread(cart, [charge("ship", 500), reduction("gift", 5000)]).0.net() == 0
  expect spread(cart, [reduction("gift", 5000), charge("ship", 500)]).0.net() == 500
}

test "a charge by value on free goods goes by count" {
  expect last_shares(cart, [reduction("gift", 4100), charge("ship", 600)]) == [300, 200, 100]
}

test "an adjustment that covers no units is reported whole" {
  lines = cart + [Line { id: "gone", quantity: 0, value: :per_unit(700) }]
  (order, unused) = spread(lines, [charge("a", 5, :only(["gone"])), reduction("b", 7, :only([]))])
  expect unused == Map.of_pairs([("a", 5), ("b", 7)]) and order.net() == 4100
  expect spread([], [charge("a", 5)]).1 == Map.of_pairs([("a", 5)])
}

fn percent(id: Str, kind: Kind, rate: Percent, scope: Scope = :every_line) -> Adjustment {
  Adjustment { id, kind, amount: :percent(rate), scope }
}

test "a percentage is of what its scope is worth by then" {
  halves = [percent("a", :reduction, 50, :only(["mug", "mug"])), percent("b", :reduction, 50)]
  expect last_shares(cart, halves) == [-750, -500, -50]
  expect spread(cart, halves + [percent("tax", :charge, 8.875)]).0.share_of("tax") == 115
}

test "a percentage is rounded once, with a half going up" {
  expect last_shares(cart, [percent("a", :charge, 0.5, :only(["card"]))]) == [0, 0, 1]
  expect last_shares(cart, [percent("a", :reduction, 0.4999, :only(["card"]))]) == [0, 0, 0]
  expect last_shares(cart, [percent("a", :charge, 0.0125)]) == [1, 0, 0]
}

test "a stored rate is read as a Percent, unless it isn't one" {
  rate = json.try_decode<Percent>("8.875") else panic("that's a rate")
  coat = Line { id: "coat", quantity: 1, value: :per_unit(100_00) }
  expect last_shares([coat], [percent("tax", :charge, rate)]) == [8_88]
  expect json.try_decode<Percent>(each("-1", "ten", "8.87501")) is none
}

test "a reduction of over 100% has an unused part" {
  expect spread(cart, [percent("a", :reduction, 110)]).1 == Map.of_pairs([("a", 410)])
}

test "an order that makes no sense is refused" {
  bare = Line { id: "pen", quantity: 1, value: :total(5) }
  expect spread([bare, bare], []) fails :duplicate_line("pen")
  expect spread([Line { ..bare, quantity: 0 }], []) fails :value_without_units("pen")
  expect spread(cart, [charge("a", 1), reduction("a", 1)]) fails :duplicate_adjustment("a")
  expect spread(cart, [charge("a", 1, :only(["pen"]))]) fails :unknown_line("a", "pen")
  expect spread([bare], [charge("a", 1, basis: :weight)]) fails :no_weight("a", "pen")
}

test "totals may reach the largest Int, but not pass it" {
  most = Int.max_value()
  huge = Line { id: "sand", quantity: most, value: :total(most - 1), unit_weight: 1 }
  expect spread([huge], [charge("a", 1, basis: :weight)]).0.net() == most
  expect spread([huge], [charge("a", 1), reduction("b", most, basis: :count)]).0.net() == 0
  expect spread([huge], [charge("a", 2)]) fails :too_large
  expect spread([huge], [percent("a", :reduction, 100)]).0.net() == 0
  expect spread([huge], [percent("a", each(Kind.all), 101)]) fails :too_large
  expect spread([Line { ..huge, value: :per_unit(2) }], []) fails :too_large
  expect spread([Line { ..huge, unit_weight: 2 }], []) fails :too_large
  expect spread([huge, Line { id: "pen", quantity: 1, value: :total(0) }], []) fails :too_large
  expect spread([Line { ..huge, quantity: 1 }, cart[0]], []) fails :too_large
}

test "a reduction makes no room for charges past the largest Int" {
  huge = Line { id: "sand", quantity: 1, value: :total(Int.max_value() - 1) }
  expect spread([huge], [reduction("a", 100), charge("b", 1)]) succeeds
  expect spread([huge], [reduction("a", 100), charge("b", 2)]) fails :too_large
  expect spread([huge], [charge("a", 1), reduction("b", 100), charge("c", 1)]) fails :too_large
}

// The claim about :too_large would allow these to be refused.
test "a percentage counts toward the limit as what it really comes to" {
  lines = [
    Line { id: "sand", quantity: 1, value: :total(Int.max_value() - 200) },
    Line { id: "pen", quantity: 1, value: :total(100) },
  ]

  expect spread(lines, [percent("a", :charge, 100, :only(["pen"]))]).0.net() == Int.max_value()
  expect spread(lines, [percent("a", :charge, 101, :only(["pen"]))]) fails :too_large
  after_reduction = [reduction("a", Int.max_value() - 150), percent("b", :charge, 200)]
  expect spread(lines, after_reduction).0.net() == 150
}

test "a refusal names what's wrong" {
  expect "{SpreadError.duplicate_line("pen")}" == "there are two lines with the id 'pen'"
  expect "{SpreadError.duplicate_adjustment("tax")}"
    == "there are two adjustments with the id 'tax'"
  expect "{SpreadError.value_without_units("pen")}"
    == "line 'pen' has a value, but no units to carry it"
  expect "{SpreadError.too_large}".ends_with("is over 2^63 - 1")
  expect "{SplitError.unknown_line("pen")}" == "there's no line 'pen' to split from"
  expect "{SpreadError.unknown_line("coupon", "pen")}"
    == "'coupon' covers 'pen', which isn't a line"
  expect "{SpreadError.no_weight("freight", "pen")}"
    == "'freight' goes by weight, but line 'pen' has none"
  expect "{SpreadError.unknown_adjustment("tax", "shiping")}"
    == "'tax' leaves out 'shiping', which isn't an adjustment"
  expect "{SpreadError.no_earlier_charge("voucher", "coupon")}"
    == "'voucher' is on 'coupon', which isn't an earlier charge"
  expect "{SplitError.too_few("mug", 1)}" == "line 'mug' has only 1 unit to split off"
}
