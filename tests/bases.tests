// Orders whose adjustments name their bases, as a shop would write them.

import apportion { Adjustment, Amount, Base, Kind, Line, Percent, Portion, spread }
import ./helpers { charge, line, nets, order_of, pick, read_back, reduction, shares }

test "two taxes that leave each other out don't compound, whichever is first" {
  taxes = Base.leaving_out(["gst", "pst"])
  var adjustments: List<Adjustment> = [
    charge("gst", :percent(5), base: taxes),
    charge("pst", :percent(7), base: taxes),
  ]
  if each(false, true) { adjustments.reverse() }
  (order, unused) = spread([line("coat", 1, 100_00)], adjustments)
  expect order.share_of("gst") == 5_00 and order.share_of("pst") == 7_00
  expect order.net() == 112_00 and unused.is_empty()
}

test "an order with bases is saved, and a return from it has its own taxes" {
  lines = [line("book", 1, 20_00), line("toy", 2, 15_00)]
  (order, unused) = spread(lines, [
    charge("ship", :fixed(9_00), basis: :count),
    charge("pst", :percent(7), scope: :only(["toy"]), base: :leaving_out(["ship"])),
    charge("gst", :percent(5), base: :leaving_out(["pst"])),
  ])

  expect shares(order, "ship") == [3_00, 6_00]
  expect shares(order, "pst") == [0, 2_10]
  expect shares(order, "gst") == [1_15, 1_80]
  expect order.net() == 64_05 and unused.is_empty()

  var saved = read_back(order)
  expect saved.split_off([pick("toy", 1)]).net() == 19_95
}

test "a tax can leave out a coupon" {
  (order, unused) = spread(
    [line("kettle", 1, 50_00)],
    [
      reduction("coupon", :fixed(10_00)),
      charge("tax", :percent(8), base: :leaving_out(["coupon"])),
    ],
  )

  expect order.share_of("tax") == 4_00 and order.net() == 44_00 and unused.is_empty()
}

test "reductions of list value don't compound, and leave the charges" {
  (order, unused) = spread(
    [line("desk", 1, 200_00)],
    [
      charge("fee", :fixed(10_00)),
      reduction("first", :percent(60), base: :list_value),
      reduction("second", :percent(60), base: :list_value),
    ],
  )

  expect order.share_of("first") == -120_00 and order.share_of("second") == -80_00
  expect order.net() == 10_00 and unused == Map.of_pairs([("second", 40_00)])
}

// A coat and a scarf, with some of the scarf's price taken off before a staff discount.
fn with_staff(off_scarf: Percent, staff: Adjustment) -> (Portion, Map<Text, Amount>) {
  spread(
    [line("coat", 1, 100_00), line("scarf", 1, 50_00)],
    [reduction("free", :percent(off_scarf), scope: :only(["scarf"])), staff],
  )
}

test "20% off is 20% off a coat, though the scarf beside it is free" {
  (order, unused) = with_staff(100, reduction("staff", :percent(20), base: :list_value))
  expect shares(order, "staff") == [-20_00, 0] and order.net() == 80_00
  expect unused == Map.of_pairs([("staff", 10_00)])
}

test "a line takes as much of its part of a percentage as its limits allow" {
  (order, unused) = with_staff(90, reduction("staff", :percent(20), base: :list_value))
  expect shares(order, "staff") == [-20_00, -5_00] and unused == Map.of_pairs([("staff", 5_00)])
}

test "a percentage's odd cent is unused if it falls on a line that can't bear it" {
  (order, unused) = spread(
    [line("a", 1, 5), line("b", 1, 5)],
    [
      reduction("free", :fixed(5), scope: :only(["a"])),
      reduction("sale", :percent(10), base: :list_value),
    ],
  )

  expect shares(order, "sale") == [0, 0] and unused == Map.of_pairs([("sale", 1)])
}

test "a percentage off the shipping, or off the goods alone, stays on its lines too" {
  (order, unused) = spread(
    [line("a", 1, 10_00), line("b", 1, 10_00)],
    [
      charge("ship", :fixed(20_00)),
      reduction("gift", :fixed(20_00), scope: :only(["a"])),
      reduction("half", :percent(50), base: each(:on("ship"), :leaving_out(["gift", "ship"]))),
    ],
  )

  expect shares(order, "half") == [0, -5_00] and unused == Map.of_pairs([("half", 5_00)])
}

test "a fixed reduction, or a percentage by count, moves off a free line" {
  (order, unused) = with_staff(
    100,
    each(
      reduction("staff", :fixed(30_00), base: :list_value),
      reduction("staff", :percent(20), basis: :count, base: :list_value),
    ),
  )

  expect shares(order, "staff") == [-30_00, 0] and unused.is_empty()
}

test "beside a free line, a percentage off by weight moves, and a charge by value covers both" {
  lines = [
    Line { ..line("coat", 1, 100_00), unit_weight: 1 },
    Line { ..line("scarf", 1, 50_00), unit_weight: 1 },
  ]

  free = reduction("free", :percent(100), scope: :only(["scarf"]))
  staff = reduction("staff", :percent(20), basis: :weight, base: :list_value)
  (reduced, unused_staff) = spread(lines, [free, staff])
  expect shares(reduced, "staff") == [-30_00, 0] and unused_staff.is_empty()

  (charged, unused_duty) = spread(lines, [free, charge("duty", :percent(20), base: :list_value)])
  expect shares(charged, "duty") == [20_00, 10_00] and unused_duty.is_empty()
}

fn with_goods_coupon(amount: Amount) -> (Portion, Map<Text, Amount>) {
  spread(
    [line("book", 1, 10_00), line("toy", 1, 30_00)],
    [
      charge("ship", :fixed(10_00), basis: :count),
      reduction("coupon", :fixed(amount), basis: :count, base: :leaving_out(["ship"])),
    ],
  )
}

test "what a line's base can't bear moves to the others" {
  (order, unused) = with_goods_coupon(30_00)
  expect shares(order, "coupon") == [-10_00, -20_00] and unused.is_empty()
}

test "a coupon that leaves out the shipping doesn't use it up" {
  (order, unused) = with_goods_coupon(50_00)
  expect shares(order, "coupon") == [-10_00, -30_00] and nets(order) == [5_00, 5_00]
  expect unused == Map.of_pairs([("coupon", 10_00)])
}

test "a base that would be below zero is zero" {
  (order, unused) = spread(
    [line("a", 1, 10_00), line("b", 1, 10_00)],
    [
      charge("ship", :fixed(10_00), basis: :count),
      reduction("coupon", :fixed(14_00), scope: :only(["a"])),
      charge("tax", :percent(10), base: :leaving_out(["ship"])),
    ],
  )

  expect shares(order, "tax") == [0, 1_00] and nets(order) == [1_00, 16_00] and unused.is_empty()
}

test "a reduction takes nothing from a line that's below the charges that it leaves out" {
  (order, unused) = spread(
    [line("a", 1, 10_00)],
    [
      charge("ship", :fixed(5_00)),
      reduction("gift", :fixed(12_00)),
      reduction("sale", :percent(10), base: each(:list_value, :leaving_out(["gift", "ship"]))),
    ],
  )

  expect order.net() == 3_00 and unused == Map.of_pairs([("sale", 1_00)])
}

test "a charge by value goes by count if every base is zero" {
  lines = [line("a", 1, 0), Line { id: "b", quantity: 2, value: :total(0) }]
  order = order_of(lines, [
    charge("ship", :fixed(5_00), scope: :only(["a"])),
    charge("fee", :fixed(3_00), base: :list_value),
  ])

  expect shares(order, "fee") == [1_00, 2_00]
}

test "leaving out nothing, itself or a later adjustment is the same as the default" {
  lines = [line("a", 1, 10_00), line("b", 1, 7_77)]
  ship = charge("ship", :fixed(5_00), basis: :count)
  fee = charge("fee", :fixed(1_00))
  names: List<Text> = each([], ["sale"], ["fee", "sale", "fee"])
  sale = reduction("sale", :percent(90))
  expect spread(lines, [ship, Adjustment { ..sale, base: :leaving_out(names) }, fee])
    == spread(lines, [ship, sale, fee])
}

const furnishings: List<Line> = [
  Line { ..line("lamp", 1, 40_00), unit_weight: 1 },
  Line { ..line("rug", 1, 10_00), unit_weight: 3 },
]

const half_price_shipping: List<Adjustment> = [
  charge("ship", :fixed(8_00), basis: :weight),
  reduction("member", :percent(50), base: :on("ship")),
]

test "vouchers for shipping take only what's left of it, and are left out with it" {
  (order, unused) = spread(
    furnishings,
    half_price_shipping + [
      reduction("voucher", :fixed(10_00), base: :on("ship")),
      charge("tax", :percent(10), base: :leaving_out(["ship"])),
    ],
  )

  expect shares(order, "ship") == [2_00, 6_00]
  expect shares(order, "member") == [-1_00, -3_00]
  expect shares(order, "voucher") == [-1_00, -3_00]
  expect shares(order, "tax") == [4_00, 1_00]
  expect order.net() == 55_00 and unused == Map.of_pairs([("voucher", 6_00)])
}

const fuel = charge("fuel", :percent(25), base: :on("ship"))

test "a surcharge is on what's left of the shipping, and a coupon can leave out both" {
  coupon = reduction("coupon", :fixed(60_00), base: :leaving_out(["ship", "fuel"]))
  (order, unused) = spread(furnishings, half_price_shipping + [fuel, coupon])
  expect shares(order, "fuel") == [25, 75]
  expect shares(order, "coupon") == [-40_00, -10_00]
  expect nets(order) == [1_25, 3_75] and unused == Map.of_pairs([("coupon", 10_00)])
}

test "a surcharge is a charge of its own" {
  coupon = reduction("coupon", :fixed(60_00), base: :leaving_out(["ship"]))
  expect nets(order_of(furnishings, half_price_shipping + [fuel, coupon])) == [1_00, 3_00]

  voucher = reduction("voucher", :percent(100), base: :on("ship"))
  order = order_of(furnishings, half_price_shipping + [fuel, voucher])
  expect shares(order, "voucher") == [-1_00, -3_00]
}

test "a reduction on a charge can be left out by itself, and is left out once with its charge" {
  tax = charge("tax", :percent(10), base: :leaving_out(["member"]))
  expect order_of(furnishings, half_price_shipping + [tax]).share_of("tax") == 5_80

  on_goods = Adjustment { ..tax, base: :leaving_out(["member", "ship"]) }
  expect order_of(furnishings, half_price_shipping + [on_goods]).share_of("tax") == 5_00
}

test "no other reduction lessens a charge, but a voucher still leaves the other charges" {
  (order, unused) = spread(
    [line("a", 1, 10_00)],
    [
      charge("ship", :fixed(5_00)),
      charge("wrap", :fixed(1_00)),
      reduction("gift", :fixed(14_00)),
      reduction("voucher", :percent(100), base: :on("ship")),
    ],
  )

  expect order.share_of("voucher") == -1_00 and order.net() == 1_00
  expect unused == Map.of_pairs([("voucher", 4_00)])
}

fn with_sale_and_voucher(sale_base: Base) -> (Portion, Map<Text, Amount>) {
  spread(
    [line("book", 1, 20_00)],
    [
      charge("ship", :fixed(5_00)),
      reduction("sale", :percent(50), base: sale_base),
      reduction("voucher", :percent(100), base: :on("ship")),
    ],
  )
}

test "a sale that covers the shipping doesn't lessen what a voucher takes of it" {
  (order, unused) = with_sale_and_voucher(:everything_so_far)
  expect order.share_of("sale") == -12_50 and order.share_of("voucher") == -5_00
  expect order.net() == 7_50 and unused.is_empty()
}

test "a sale that leaves out the shipping takes just its part of the goods" {
  (order, unused) = with_sale_and_voucher(:leaving_out(["ship"]))
  expect order.share_of("sale") == -10_00 and order.net() == 10_00 and unused.is_empty()
}

test "the limits are on a line as a whole, and not on each unit" {
  order = order_of(
    [Line { id: "pen", quantity: 2, value: :total(3) }],
    [
      charge("ship", :fixed(1)),
      charge("wrap", :fixed(1)),
      reduction("voucher", :fixed(5), base: :on("ship")),
    ],
  )

  runs = order.lines["pen"].runs
  expect runs.map(run => (run.share_of("ship"), run.share_of("voucher"))) == [(0, -1), (1, 0)]
}

fn with_third(kind: Kind, base: Base) -> (Portion, Map<Text, Amount>) {
  spread(
    [line("a", 1, 10_00)],
    [
      charge("ship", :fixed(5_00)),
      reduction("coupon", :fixed(1_00)),
      Adjustment { id: "x", kind, amount: :fixed(1_00), base },
      charge("later", :fixed(1_00)),
    ],
  )
}

test "a base can't leave out an id that isn't an adjustment" {
  kind = each(Kind.all)
  expect with_third(kind, :leaving_out(["shiping"])) fails :unknown_adjustment("x", "shiping")
  expect with_third(kind, :leaving_out(["ship", "a"])) fails :unknown_adjustment("x", "a")
  expect with_third(kind, :leaving_out(["ship", "coupon", "x", "later"])) succeeds
}

test "a base can only be on an earlier charge" {
  kind = each(Kind.all)
  for id in ["shiping", "coupon", "x", "later"] {
    expect with_third(kind, :on(id)) fails :no_earlier_charge("x", named) and named == id
  }

  expect with_third(kind, :on("ship")) succeeds
}

test "a wrong base is refused even if it covers no lines" {
  expect spread([], [charge("x", :fixed(0), base: :on("y"))]) fails :no_earlier_charge("x", "y")
}

test "a base may reach the largest Int, though the line is worth nothing" {
  most = Int.max_value()
  lines = [line("sand", 1, most - 1)]
  emptied: List<Adjustment> = [charge("ship", :fixed(1)), reduction("gift", :fixed(most))]
  base = Base.leaving_out(["gift"])
  (order, unused) = spread(lines, emptied + [reduction("x", :percent(100), base: base)])
  expect order.net() == 0 and unused == Map.of_pairs([("x", most)])
  expect spread(lines, emptied + [reduction("x", :percent(101), base: base)]) fails :too_large
  expect spread(lines, emptied + [charge("x", :percent(1), base: base)]) fails :too_large
  expect spread(lines, emptied + [charge("x", :percent(1))]) succeeds
}
