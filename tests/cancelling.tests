import apportion { Adjustment, Amount, CancelError, Line, Portion, Quantity }
import json
import ./helpers { charge, line, nets, order_of, pick, read_back, reduction }

// A refund, with nothing released.
fn just(refund: Int) -> (Int, Map<Text, Amount>) { (refund, Map()) }

fn releasing(refund: Int, released: [(Text, Amount)]) -> (Int, Map<Text, Amount>) {
  (refund, Map.of_pairs(copy released))
}

fn book_and_toys() -> Portion {
  order_of(
    [line("book", 1, 20_00), line("toy", 2, 15_00)],
    [charge("ship", :fixed(9_00), basis: :count)],
  )
}

test "a late delivery's shipping is refunded, and a later return doesn't refund it again" {
  var order = book_and_toys()
  expect order.cancel(["ship"]) == just(9_00)
  expect order.net() == 50_00 and order.share_of("ship") == 0
  var saved = read_back(order)
  expect saved.split_off([pick("toy", 1)]).net() == 15_00
}

test "after a return, the rest and the piece each refund their own share" {
  var order = book_and_toys()
  var piece = order.split_off([pick("toy", 1)])
  expect piece.net() == 18_00
  var rest = read_back(order)
  expect rest.cancel(["ship"]) == just(6_00) and rest.net() == 35_00
  expect piece.share_of("ship") == 3_00
  expect piece.cancel(["ship"]) == just(3_00)
}

test "an exemption cancels one of two taxes" {
  gst = charge("gst", :percent(5), base: :leaving_out(["gst", "pst"]))
  pst = Adjustment { ..gst, id: "pst", amount: :percent(7) }
  var order = order_of([line("coat", 1, 100_00)], [gst, pst])
  expect order.cancel(["pst"]) == just(7_00) and order.net() == 105_00
}

test "the tax on cancelled shipping stays" {
  tax = charge("tax", :percent(10))
  var order = order_of([line("desk", 1, 200_00)], [charge("ship", :fixed(10_00)), tax])
  expect order.share_of("tax") == 21_00
  expect order.cancel(["ship"]) == just(10_00)
  expect order.share_of("tax") == 21_00 and order.net() == 221_00
}

test "a voided coupon is a negative refund" {
  var order = order_of([line("mug", 3, 10_00)], [reduction("coupon", :fixed(6_00))])
  expect order.cancel(["coupon"]) == just(-6_00) and order.net() == 30_00
  expect order.split_off([pick("mug", 1)]).net() == 10_00
}

test "voiding a coupon can bill more than never having had it" {
  lamp = line("lamp", 1, 100_00)
  sale = reduction("sale", :percent(50))
  tax = charge("tax", :percent(10))
  var (order, unused) = apportion.spread([lamp], [reduction("coupon", :fixed(50_00)), sale, tax])
  expect order.cancel(["coupon"]) == just(-50_00) and order.net() == 77_50 and unused.is_empty()
  expect order_of([lamp], [sale, tax]).net() == 55_00
}

test "shipping can be cancelled with its voucher, or without" {
  lines = [
    Line { ..line("lamp", 1, 40_00), unit_weight: 1 },
    Line { ..line("rug", 1, 10_00), unit_weight: 3 },
  ]

  ship = charge("ship", :fixed(8_00), basis: :weight)
  member = reduction("member", :percent(50), base: :on("ship"))
  var both = order_of(lines, [ship, member]), alone = order_of(lines, [ship, member])
  expect both.cancel(["ship", "member", "ship"]) == just(4_00) and nets(both) == [40_00, 10_00]
  expect alone.cancel(["ship"]) == just(8_00) and nets(alone) == [39_00, 7_00]
}

test "a slip or a second refund is refused, and no ids change nothing" {
  var order = book_and_toys()
  expect order.cancel(["ship", "shiping", "tax"]) fails :no_share("shiping")
  expect order.net() == 59_00 and order == book_and_toys()
  expect order.cancel([]) == just(0) and order == book_and_toys()
  expect order.cancel(["ship"]) == just(9_00)
  expect order.cancel(["ship"]) fails :no_share("ship")
}

test "an adjustment that went unused, or is only on another piece, is refused" {
  wrap = charge("wrap", :fixed(2_00), scope: :only(["book"]))
  voucher = reduction("voucher", :fixed(5_00), scope: :only([]))
  var order = order_of([line("book", 1, 20_00), line("toy", 2, 15_00)], [wrap, voucher])
  expect order.cancel(["voucher"]) fails :no_share("voucher")
  _ = order.split_off([pick("book", 1)])
  expect order.cancel(["wrap"]) fails :no_share("wrap")
}

fn book_and_sample() -> Portion {
  order_of(
    [line("book", 1, 50_00), line("sample", 1, 0)],
    [charge("ship", :fixed(6_00), basis: :count), reduction("gift", :fixed(5_00))],
  )
}

test "a gift card that fell on a free sample's shipping doesn't block the refund" {
  first_saved = `{"book":[{"count":1,"value":5000,"shares":[{"adjustment":"ship","amount":300},`
    + `{"adjustment":"gift","amount":-473}]}],"sample":[{"count":1,"value":0,"shares":[`
    + `{"adjustment":"ship","amount":300},{"adjustment":"gift","amount":-27}]}]}`
  var order = each(book_and_sample(), json.decode<Portion>(first_saved))
  expect order.cancel(["ship"]) == releasing(5_73, [("gift", 27)])
  expect nets(order) == [45_27, 0] and order.lines["book"].share_of("gift") == -4_73
  expect order.lines["sample"].runs.all(run => run.shares.is_empty())
}

test "shipping that a gift card paid for can be cancelled" {
  var order = order_of(
    [line("book", 1, 20_00)],
    [charge("ship", :fixed(5_00)), reduction("gift", :fixed(25_00))],
  )

  expect order.cancel(["ship"]) == releasing(0, [("gift", 5_00)])
  expect order.net() == 0 and order.share_of("gift") == -20_00
}

test "each reduction releases what it can no longer take at its own place in the order" {
  var order = order_of(
    [line("book", 1, 20_00)],
    [
      charge("ship", :fixed(5_00)),
      reduction("coupon", :fixed(22_00)),
      reduction("gift", :fixed(2_00)),
      charge("fee", :fixed(1_00)),
    ],
  )

  expect order.cancel(["ship"]) == releasing(1_00, [("coupon", 2_00), ("gift", 2_00)])
  expect order.net() == 1_00
  expect order.cancel(["gift"]) fails :no_share("gift")
}

test "what a reduction releases is added up over the lines, and doesn't move to another" {
  var order = order_of(
    [line("pin", 1, 0), line("book", 1, 91_00), line("pen", 1, 0)],
    [charge("ship", :fixed(9_00), basis: :count), reduction("gift", :fixed(10_00))],
  )

  expect order.cancel(["ship"]) == releasing(8_40, [("gift", 60)])
  expect nets(order) == [0, 81_60, 0]
}

test "what was released isn't taken again when a later cancellation makes room" {
  adjustments = [
    charge("ship", :fixed(5_00)),
    reduction("coupon", :fixed(10_00)),
    reduction("gift", :fixed(15_00)),
  ]

  var order = order_of([line("book", 1, 20_00)], adjustments)
  expect order.cancel(["ship"]) == releasing(0, [("gift", 5_00)])
  expect order.cancel(["coupon"]) == just(-10_00) and order.share_of("gift") == -10_00
}

test "ids that are cancelled together release nothing that one of them makes room for" {
  adjustments = [
    charge("ship", :fixed(5_00)),
    reduction("coupon", :fixed(10_00)),
    reduction("gift", :fixed(15_00)),
  ]

  var order = order_of([line("book", 1, 20_00)], adjustments)
  expect order.cancel(["ship", "coupon"]) == just(-5_00)
  expect order.share_of("gift") == -15_00 and order.net() == 5_00
}

test "a piece that's read back releases its own part, and the rest keeps its shares" {
  var rest = order_of(
    [line("book", 2, 20_00)],
    [charge("ship", :fixed(10_00)), reduction("gift", :fixed(48_00))],
  )

  var piece = read_back(rest.split_off([pick("book", 1)]))
  expect piece.cancel(["ship"]) == releasing(1_00, [("gift", 4_00)]) and piece.net() == 0
  expect rest.share_of("ship") == 5_00 and rest.share_of("gift") == -24_00 and rest.net() == 1_00
}

test "an exemption on free goods releases the gift card that paid some of the tax" {
  var order = order_of(
    [line("scarf", 1, 50_00)],
    [
      reduction("free", :percent(100)),
      charge("tax", :percent(10), base: :list_value),
      reduction("gift", :fixed(3_00)),
    ],
  )

  expect order.cancel(["tax"]) == releasing(2_00, [("gift", 3_00)]) and order.net() == 0
}

// The five teas that are left are worth 8.33, and have 8.34 of "free".
test "an odd cent on free goods doesn't block the shipping refund after a return" {
  free = reduction("free", :percent(100), scope: :only(["tea"]), base: :leaving_out(["ship"]))
  var order = order_of(
    [line("book", 1, 20_00), Line { id: "tea", quantity: 6, value: :total(10_00) }],
    [charge("ship", :fixed(4_95), basis: :count), free],
  )

  expect order.split_off([pick("tea", 1)]).net() == 71
  expect order.cancel(["ship"]) == releasing(4_24, [("free", 1)])
  expect order.net() == 20_00
}

test "a charge that a reduction has used up can be cancelled alone, or along with it" {
  ship = charge("ship", :fixed(6_00), basis: :count)
  gift = reduction("gift", :fixed(12_00), scope: :only(["book"]))
  before = order_of([line("toy", 1, 15_00), line("book", 1, 10_00)], [ship, gift])
  var order = copy before, alone = copy before
  expect alone.cancel(["ship"]) == releasing(4_00, [("gift", 2_00)]) and nets(alone) == [15_00, 0]
  expect order.cancel(["ship", "tax"]) fails :no_share("tax")
  expect order == before
  expect order.cancel(["ship", "gift"]) == just(-6_00) and nets(order) == [15_00, 10_00]
}

test "a later charge doesn't make up for a line that would be below zero" {
  adjustments = [
    charge("ship", :fixed(5_00)),
    reduction("gift", :fixed(10_01)),
    charge("fee", :fixed(20_00)),
  ]

  var order = order_of([line("book", 1, 10_00)], adjustments)
  expect order.cancel(["ship"]) == releasing(4_99, [("gift", 1)])
  expect order.cancel(["fee"]) == just(20_00)
}

// The second tea has the shipping's odd cent, and so a cent more of the coupon than it's worth.
test "a line may come down to just zero, whichever units had the odd cents" {
  tea = Line { id: "tea", quantity: 3, value: :total(10_00) }
  var order = order_of([tea], [charge("ship", :fixed(1_00)), reduction("coupon", :fixed(10_00))])
  expect order.lines["tea"].runs.any(run => run.value + run.share_of("coupon") < 0)
  expect order.cancel(["ship"]) == just(1_00)
  expect order == order_of([tea], [reduction("coupon", :fixed(10_00))])
}

// Just dropping the shipping would leave nets of 334, 333 and 332, which can't be read back.
test "a line's units are even again afterwards" {
  tea = Line { id: "tea", quantity: 3, value: :total(10_00) }
  var order = order_of(
    [tea],
    [charge("ship", :fixed(2_00)), reduction("coupon", :fixed(2)), charge("fee", :fixed(1))],
  )

  expect order.cancel(["ship"]) == just(2_00)
  expect order.lines["tea"].runs.all(run => run.net == 333)
  expect read_back(order) == order
}

// These adjustments come to under a cent a label, so no one label has a share of them all.
fn labels(quantity: Quantity, value: Amount, adjustments: [Adjustment]) -> Portion {
  order = order_of([Line { id: "labels", quantity, value: :total(value) }], adjustments)
  if each(false, true) { read_back(order) } else { order }
}

test "a coupon that only the shipping covered is released, though charges follow it" {
  later = [
    charge("setup", :fixed(3_00)),
    charge("rush", :fixed(3_00)),
    charge("wrap", :fixed(2_00)),
    reduction("gift", :fixed(5_00)),
  ]

  var order =
    labels(600, 0, [charge("ship", :fixed(4_00)), reduction("coupon", :fixed(3_00))] + later)
  expect order.cancel(["ship"]) == releasing(1_00, [("coupon", 3_00)])
  expect order.net() == 3_00 and order == labels(600, 0, later)
}

test "a reduction that came first, and took just the line's value, releases nothing" {
  var order = labels(600, 2_00, [
    reduction("free", :fixed(2_00)),
    charge("setup", :fixed(2_00)),
    charge("ship", :fixed(2_00)),
    charge("rush", :fixed(4_00)),
    reduction("waiver", :fixed(4_00)),
    reduction("voucher", :fixed(2_00)),
  ])

  expect order.cancel(["ship"]) == just(2_00) and order.net() == 0
}

test "the order is known even if another would leave the same units" {
  var order = labels(1000, 5_00, [
    reduction("sale", :fixed(3_00)),
    charge("handling", :fixed(3_00)),
    charge("ship", :fixed(4_00)),
    reduction("voucher", :percent(100), base: :on("ship")),
  ])

  expect order.cancel(["ship"]) == just(4_00) and order.net() == 1_00
}

test "the order lasts from one cancellation to the next" {
  later = [charge("setup", :fixed(2)), charge("ship", :fixed(1)), reduction("voucher", :fixed(1))]
  var order = labels(6, 2, [reduction("free", :fixed(2))] + later)
  expect order.cancel(["free"]) == just(-2) and order == labels(6, 2, later)
  for run in order.lines["labels"].runs {
    expect run.shares.find_where(share => share.adjustment == "setup") is none | some(0)
  }

  expect order.cancel(["ship"]) == just(1)
}

test "a refusal says what's wrong" {
  expect "{CancelError.no_share("ship")}" == "there's no share of 'ship' to cancel"
}
