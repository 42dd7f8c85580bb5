// A program that uses the package. An order is paid for and saved, and then ships in two parcels.
// Later a mug comes back from the first of them.

import apportion { Adjustment, Line, Pick, Portion }
import decimal
import json

const lines: List<Line> = [
  Line { id: "mug", quantity: 3, value: :per_unit(12_00), unit_weight: 400 },
  Line { id: "tea", quantity: 3, value: :total(10_00), unit_weight: 125 },
  Line { id: "card", quantity: 1, value: :per_unit(2_50), unit_weight: 10 },
]

const adjustments: List<Adjustment> = [
  Adjustment { id: "voucher", kind: :reduction, amount: :fixed(5_00), scope: :only(["card"]) },
  Adjustment {
    id: "bundle",
    kind: :reduction,
    amount: :fixed(4_00),
    scope: :only(["mug", "tea"]),
    basis: :count,
  },
  Adjustment { id: "sale", kind: :reduction, amount: :percent(10) },
  Adjustment { id: "shipping", kind: :charge, amount: :fixed(6_95), basis: :weight },
]

fn money(cents: Int) -> Text { decimal.text(cents, 2) }

fn print_row(title: Str, cells: [Text]) {
  Console.print(title.pad_end(14) + cells.map(cell => cell.pad_start(9)).join(""))
}

fn print_portion(title: Str, portion: Portion) {
  shares = adjustments.map(adjustment => money(portion.share_of(adjustment.id)))
  print_row(
    title,
    ["{portion.quantity()}", money(portion.value())] + shares + [money(portion.net())],
  )
}

fn main() {
  (order, unused) = apportion.spread(lines, adjustments)
  for id, cents in unused {
    Console.print("{money(cents)} of the {id} couldn't be used.")
  }

  saved = json.encode(order)

  var rest = json.decode<Portion>(saved)
  var parcel =
    rest.split_off([Pick { line: "mug", quantity: 2 }, Pick { line: "tea", quantity: 1 }])
  returned = parcel.split_off([Pick { line: "mug", quantity: 1 }])

  print_row("", ["units", "value"] + adjustments.map(adjustment => adjustment.id) + ["net"])
  print_portion("returned mug", returned)
  print_portion("first parcel", parcel)
  print_portion("second parcel", rest)
  print_portion("whole order", order)
}
