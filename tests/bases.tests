// Orders whose adjustments name their bases, as a shop would write them.

import apportion { Adjustment, Amount, Base, Extent, Kind, Line, Percent, Pick, Portion }
import json

fn item(id: Str, value: Amount) -> Line { Line { id, quantity: 1, value: :per_unit(value) } }

fn charge(id: Str, amount: Extent, base: Base = :everything_so_far) -> Adjustment {
  Adjustment { id, kind: :charge, amount, base }
}

fn reduction(id: Str, amount: Extent, base: Base = :everything_so_far) -> Adjustment {
  Adjustment { id, kind: :reduction, amount, base }
}

fn by_count(adjustment: Adjustment) -> Adjustment { Adjustment { ..adjustment, basis: :count } }

fn only(line: Str, adjustment: Adjustment) -> Adjustment {
  Adjustment { ..adjustment, scope: :only([line]) }
}

fn shares(order: Portion, id: Str) -> List<Int> { order.lines.map((_, line) => line.share_of(id)) }
fn nets(order: Portion) -> List<Int> { order.lines.map((_, line) => Int(line.net())) }

test "two taxes that leave each other out don't compound, whichever is first" {
  taxes = Base.leaving_out(["gst", "pst"])
  var adjustments: List<Adjustment> = [
    charge("gst", :percent(5), taxes),
    charge("pst", :percent(7), taxes),
  ]
  if each(false, true) { adjustments.reverse() }
  (order, unused) = apportion.spread([item("coat", 100_00)], adjustments)
  expect order.share_of("gst") == 5_00 and order.share_of("pst") == 7_00
  expect order.net() == 112_00 and unused.is_empty()
}

test "an order with bases is saved, and a return from it has its own taxes" {
  lines = [item("book", 20_00), Line { id: "toy", quantity: 2, value: :per_unit(15_00) }]
  (order, unused) = apportion.spread(lines, [
    by_count(charge("ship", :fixed(9_00))),
    only("toy", charge("pst", :percent(7), :leaving_out(["ship"]))),
    charge("gst", :percent(5), :leaving_out(["pst"])),
  ])

  expect shares(order, "ship") == [3_00, 6_00]
  expect shares(order, "pst") == [0, 2_10]
  expect shares(order, "gst") == [1_15, 1_80]
  expect order.net() == 64_05 and unused.is_empty()

  var saved = json.decode<Portion>(json.encode(order))
  expect saved.split_off([Pick { line: "toy", quantity: 1 }]).net() == 19_95
}

test "a tax can leave out a coupon" {
  (order, unused) = apportion.spread(
    [item("kettle", 50_00)],
    [reduction("coupon", :fixed(10_00)), charge("tax", :percent(8), :leaving_out(["coupon"]))],
  )

  expect order.share_of("tax") == 4_00 and order.net() == 44_00 and unused.is_empty()
}

test "reductions of list value don't compound, and leave the charges" {
  (order, unused) = apportion.spread(
    [item("desk", 200_00)],
    [
      charge("fee", :fixed(10_00)),
      reduction("first", :percent(60), :list_value),
      reduction("second", :percent(60), :list_value),
    ],
  )

  expect order.share_of("first") == -120_00 and order.share_of("second") == -80_00
  expect order.net() == 10_00 and unused == Map.of_pairs([("second", 40_00)])
}

// A coat and a scarf, with some of the scarf's price taken off before a staff discount.
fn with_staff(off_scarf: Percent, staff: Adjustment) -> (Portion, Map<Text, Amount>) {
  apportion.spread(
    [item("coat", 100_00), item("scarf", 50_00)],
    [only("scarf", reduction("free", :percent(off_scarf))), staff],
  )
}

test "20% off is 20% off a coat, though the scarf beside it is free" {
  (order, unused) = with_staff(100, reduction("staff", :percent(20), :list_value))
  expect shares(order, "staff") == [-20_00, 0] and order.net() == 80_00
  expect unused == Map.of_pairs([("staff", 10_00)])
}

test "a line takes as much of its part of a percentage as its limits allow" {
  (order, unused) = with_staff(90, reduction("staff", :percent(20), :list_value))
  expect shares(order, "staff") == [-20_00, -5_00] and unused == Map.of_pairs([("staff", 5_00)])
}

test "a percentage's odd cent is unused if it falls on a line that can't bear it" {
  (order, unused) = apportion.spread(
    [item("a", 5), item("b", 5)],
    [only("a", reduction("free", :fixed(5))), reduction("sale", :percent(10), :list_value)],
  )

  expect shares(order, "sale") == [0, 0] and unused == Map.of_pairs([("sale", 1)])
}

test "a percentage off the shipping, or off the goods alone, stays on its lines too" {
  (order, unused) = apportion.spread(
    [item("a", 10_00), item("b", 10_00)],
    [
      charge("ship", :fixed(20_00)),
      only("a", reduction("gift", :fixed(20_00))),
      reduction("half", :percent(50), each(:on("ship"), :leaving_out(["gift", "ship"]))),
    ],
  )

  expect shares(order, "half") == [0, -5_00] and unused == Map.of_pairs([("half", 5_00)])
}

test "a fixed reduction, or a percentage by count, moves off a free line" {
  (order, unused) = with_staff(
    100,
    each(
      reduction("staff", :fixed(30_00), :list_value),
      by_count(reduction("staff", :percent(20), :list_value)),
    ),
  )

  expect shares(order, "staff") == [-30_00, 0] and unused.is_empty()
}

test "beside a free line, a percentage off by weight moves, and a charge by value covers both" {
  lines = [
    Line { ..item("coat", 100_00), unit_weight: 1 },
    Line { ..item("scarf", 50_00), unit_weight: 1 },
  ]

  free = only("scarf", reduction("free", :percent(100)))
  staff = Adjustment { ..reduction("staff", :percent(20), :list_value), basis: :weight }
  (reduced, unused_staff) = apportion.spread(lines, [free, staff])
  expect shares(reduced, "staff") == [-30_00, 0] and unused_staff.is_empty()

  (charged, unused_duty) =
    apportion.spread(lines, [free, charge("duty", :percent(20), :list_value)])
  expect shares(charged, "duty") == [20_00, 10_00] and unused_duty.is_empty()
}

fn with_goods_coupon(amount: Amount) -> (Portion, Map<Text, Amount>) {
  apportion.spread(
    [item("book", 10_00), item("toy", 30_00)],
    [
      by_count(charge("ship", :fixed(10_00))),
      by_count(reduction("coupon", :fixed(amount), :leaving_out(["ship"]))),
    ],
  )
}

test "what a line's base can't bear moves to the others" {
  (order, unused) = with_goods_coupon(30_00)
  expect shares(order, "coupon") == [-10_00, -20_00] and unused.is_empty()
}

test "a coupon that leaves out the shipping doesn't use it up" {
  (order, unused) = with_goods_coupon(50_00)
  expect shares(order, "coupon") == [-10_00, -30_00] and nets(order) == [5_00, 5_00]
  expect unused == Map.of_pairs([("coupon", 10_00)])
}

test "a base that would be below zero is zero" {
  (order, unused) = apportion.spread(
    [item("a", 10_00), item("b", 10_00)],
    [
      by_count(charge("ship", :fixed(10_00))),
      only("a", reduction("coupon", :fixed(14_00))),
      charge("tax", :percent(10), :leaving_out(["ship"])),
    ],
  )

  expect shares(order, "tax") == [0, 1_00] and nets(order) == [1_00, 16_00] and unused.is_empty()
}

test "a reduction takes nothing from a line that's below the charges that it leaves out" {
  (order, unused) = apportion.spread(
    [item("a", 10_00)],
    [
      charge("ship", :fixed(5_00)),
      reduction("gift", :fixed(12_00)),
      reduction("sale", :percent(10), each(:list_value, :leaving_out(["gift", "ship"]))),
    ],
  )

  expect order.net() == 3_00 and unused == Map.of_pairs([("sale", 1_00)])
}

test "a charge by value goes by count if every base is zero" {
  lines = [item("a", 0), Line { id: "b", quantity: 2, value: :total(0) }]
  (order, _) = apportion.spread(lines, [
    only("a", charge("ship", :fixed(5_00))),
    charge("fee", :fixed(3_00), :list_value),
  ])

  expect shares(order, "fee") == [1_00, 2_00]
}

test "leaving out nothing, itself or a later adjustment is the same as the default" {
  lines = [item("a", 10_00), item("b", 7_77)]
  ship = by_count(charge("ship", :fixed(5_00)))
  fee = charge("fee", :fixed(1_00))
  names: List<Text> = each([], ["sale"], ["fee", "sale", "fee"])
  expect apportion.spread(lines, [ship, reduction("sale", :percent(90), :leaving_out(names)), fee])
    == apportion.spread(lines, [ship, reduction("sale", :percent(90)), fee])
}

const furnishings: List<Line> = [
  Line { ..item("lamp", 40_00), unit_weight: 1 },
  Line { ..item("rug", 10_00), unit_weight: 3 },
]

const half_price_shipping: List<Adjustment> = [
  Adjustment { ..charge("ship", :fixed(8_00)), basis: :weight },
  reduction("member", :percent(50), :on("ship")),
]

test "vouchers for shipping take only what's left of it, and are left out with it" {
  (order, unused) = apportion.spread(
    furnishings,
    half_price_shipping + [
      reduction("voucher", :fixed(10_00), :on("ship")),
      charge("tax", :percent(10), :leaving_out(["ship"])),
    ],
  )

  expect shares(order, "ship") == [2_00, 6_00]
  expect shares(order, "member") == [-1_00, -3_00]
  expect shares(order, "voucher") == [-1_00, -3_00]
  expect shares(order, "tax") == [4_00, 1_00]
  expect order.net() == 55_00 and unused == Map.of_pairs([("voucher", 6_00)])
}

const fuel = charge("fuel", :percent(25), :on("ship"))

test "a surcharge is on what's left of the shipping, and a coupon can leave out both" {
  coupon = reduction("coupon", :fixed(60_00), :leaving_out(["ship", "fuel"]))
  (order, unused) = apportion.spread(furnishings, half_price_shipping + [fuel, coupon])
  expect shares(order, "fuel") == [25, 75]
  expect shares(order, "coupon") == [-40_00, -10_00]
  expect nets(order) == [1_25, 3_75] and unused == Map.of_pairs([("coupon", 10_00)])
}

test "a surcharge is a charge of its own" {
  coupon = reduction("coupon", :fixed(60_00), :leaving_out(["ship"]))
  expect nets(apportion.spread(furnishings, half_price_shipping + [fuel, coupon]).0) == [1_00, 3_00]

  voucher = reduction("voucher", :percent(100), :on("ship"))
  (order, _) = apportion.spread(furnishings, half_price_shipping + [fuel, voucher])
  expect shares(order, "voucher") == [-1_00, -3_00]
}

test "a reduction on a charge can be left out by itself, and is left out once with its charge" {
  tax = charge("tax", :percent(10), :leaving_out(["member"]))
  expect apportion.spread(furnishings, half_price_shipping + [tax]).0.share_of("tax") == 5_80

  on_goods = Adjustment { ..tax, base: :leaving_out(["member", "ship"]) }
  expect apportion.spread(furnishings, half_price_shipping + [on_goods]).0.share_of("tax") == 5_00
}

test "no other reduction lessens a charge, but a voucher still leaves the other charges" {
  (order, unused) = apportion.spread(
    [item("a", 10_00)],
    [
      charge("ship", :fixed(5_00)),
      charge("wrap", :fixed(1_00)),
      reduction("gift", :fixed(14_00)),
      reduction("voucher", :percent(100), :on("ship")),
    ],
  )

  expect order.share_of("voucher") == -1_00 and order.net() == 1_00
  expect unused == Map.of_pairs([("voucher", 4_00)])
}

fn with_sale_and_voucher(sale_base: Base) -> (Portion, Map<Text, Amount>) {
  apportion.spread(
    [item("book", 20_00)],
    [
      charge("ship", :fixed(5_00)),
      reduction("sale", :percent(50), sale_base),
      reduction("voucher", :percent(100), :on("ship")),
    ],
  )
}

test "a sale that covers the shipping doesn't lessen what a voucher takes of it" {
  (order, unused) = with_sale_and_voucher(:everything_so_far)
  expect order.share_of("sale") == -12_50 and order.share_of("voucher") == -5_00
  expect order.net() == 7_50 and unused.is_empty()
}

test "a sale that leaves out the shipping takes just its part of the goods" {
  (order, unused) = with_sale_and_voucher(:leaving_out(["ship"]))
  expect order.share_of("sale") == -10_00 and order.net() == 10_00 and unused.is_empty()
}

test "the limits are on a line as a whole, and not on each unit" {
  (order, _) = apportion.spread(
    [Line { id: "pen", quantity: 2, value: :total(3) }],
    [
      charge("ship", :fixed(1)),
      charge("wrap", :fixed(1)),
      reduction("voucher", :fixed(5), :on("ship")),
    ],
  )

  runs = order.lines["pen"].runs
  expect runs.map(run => (run.share_of("ship"), run.share_of("voucher"))) == [(0, -1), (1, 0)]
}

fn with_third(kind: Kind, base: Base) -> (Portion, Map<Text, Amount>) {
  apportion.spread(
    [item("a", 10_00)],
    [
      charge("ship", :fixed(5_00)),
      reduction("coupon", :fixed(1_00)),
      Adjustment { id: "x", kind, amount: :fixed(1_00), base },
      charge("later", :fixed(1_00)),
    ],
  )
}

test "a base can't leave out an id that isn't an adjustment" {
  kind = each(Kind.all)
  expect with_third(kind, :leaving_out(["shiping"])) fails :unknown_adjustment("x", "shiping")
  expect with_third(kind, :leaving_out(["ship", "a"])) fails :unknown_adjustment("x", "a")
  expect with_third(kind, :leaving_out(["ship", "coupon", "x", "later"])) succeeds
}

test "a base can only be on an earlier charge" {
  kind = each(Kind.all)
  for id in ["shiping", "coupon", "x", "later"] {
    expect with_third(kind, :on(id)) fails :no_earlier_charge("x", named) and named == id
  }

  expect with_third(kind, :on("ship")) succeeds
}

test "a wrong base is refused even if it covers no lines" {
  expect apportion.spread([], [charge("x", :fixed(0), :on("y"))]) fails :no_earlier_charge("x", "y")
}

test "a base may reach the largest Int, though the line is worth nothing" {
  most = Int.max_value()
  lines = [item("sand", most - 1)]
  emptied: List<Adjustment> = [charge("ship", :fixed(1)), reduction("gift", :fixed(most))]
  base = Base.leaving_out(["gift"])
  (order, unused) = apportion.spread(lines, emptied + [reduction("x", :percent(100), base)])
  expect order.net() == 0 and unused == Map.of_pairs([("x", most)])
  expect apportion.spread(lines, emptied + [reduction("x", :percent(101), base)]) fails :too_large
  expect apportion.spread(lines, emptied + [charge("x", :percent(1), base)]) fails :too_large
  expect apportion.spread(lines, emptied + [charge("x", :percent(1))]) succeeds
}
