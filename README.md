# apportion
A Stet package that pushes stacked, overlapping discounts and charges down to single units, so that
any portion of an order, an invoice or an estimate can later be split off with exactly its own share.

Add it to your program with `stet add DIR shop/apportion`, where DIR is this folder. Amounts are whole
numbers of your currency's smallest unit, which this page calls a cent.

```stet
import shop/apportion { Adjustment, Line, Pick }

fn main() {
  lines = [
    Line { id: "mug", quantity: 3, value: :per_unit(1000) },
    Line { id: "tea", quantity: 3, value: :total(1000) },
  ]

  adjustments = [
    Adjustment { id: "coupon", kind: :reduction, amount: :fixed(1000), scope: :only(["mug"]) },
    Adjustment { id: "sale", kind: :reduction, amount: :percent(10) },
    Adjustment { id: "shipping", kind: :charge, amount: :fixed(600), basis: :count },
  ]

  var (order, unused) = apportion.spread(lines, adjustments)
  for id, cents in unused { Console.print("{cents} of {id} couldn't be used") }

  returned = order.split_off([Pick { line: "mug", quantity: 1 }])
  Console.print("refund {returned.net()}, with {returned.share_of("coupon")} of the coupon")
  Console.print("{order.net()} is left")
}
```
```text
refund 700, with -333 of the coupon
2600 is left
```
demo/main.stet is a longer example, with weights, saving and a piece that's split again.

## Calls
| Call | What it does |
|-|-|
| `spread(lines, adjustments)` | Applies the adjustments in order. Returns the whole order as a `Portion`, and a Map from an adjustment's id to its unused part, for those that have one. |
| `portion.split_off(picks)` | Removes those units, and returns them as another `Portion`. It fails if a line is unknown or has too few. |
| `quantity()`, `value()`, `net()` | The units, their worth before the adjustments, and their worth after. |
| `share_of(id)` | What an adjustment adds. It's negative for a reduction, and 0 for any id that has no share there. |
| `portion.lines[id]` | One line's `Units`, which has those four calls too. |
| `units.runs` | The units that are exactly alike: their `count`, and the `value`, `shares` and `net` of each. |
| `json.encode(portion)`, `json.decode<Portion>(text)` | Saves a portion, and reads it back. Save the rest again after each split. |

| An adjustment's | Is one of |
|-|-|
| `kind` | `:reduction`, `:charge` |
| `amount` | `:fixed(cents)`, or `:percent(8.875)` of what its scope is worth by then, rounded half up |
| `scope` | `:every_line` (the default), `:only(ids)` |
| `basis` | `:value` (the default), `:count`, or `:weight`, which needs a `unit_weight` on each line in scope |

`spread` fails on a repeated id, an unknown line, a missing weight, a line with a value and no units,
or a total that doesn't fit in an Int. No number may be negative, and the types see to that, so
convert one from outside with `Quantity.of(n)` or `Amount.of(n)`.

## How it divides
- **Among lines,** in proportion to the basis. Value means what a line is worth after the earlier
  adjustments. Odd cents go to the largest remainders, and then to the earlier lines.
- **A reduction stops at zero.** What one line can't bear moves to the others in scope, and what none
  can bear is reported as unused. Lines that are free or weightless share, by count, whatever no
  other line can. So a charge is unused only if it covers no units.
- **Among a line's units,** evenly. They never differ in net by more than a cent.
- **A split** takes a proportional mix of each line's units. For each line, the piece's value, net
  and shares are less than a cent from their exact part of the portion that it's split from.

Time and memory don't depend on quantities. A line has at most two runs, and one more for each
adjustment that covers it, and each run lists its shares. Spreading ten adjustments over each of
50,000 lines, with 25 billion units, takes about half a second and 380 MB.

## What's proved
For every call that returns:
- No unit is below zero, after any of its adjustments.
- The whole order has each line's quantity and value, as they were given.
- A line outside an adjustment's scope has no share of it.
- The shares of a fixed amount and its unused part add up to it exactly.
- Applying an adjustment leaves a part unused only if no line in scope can bear any more.
- A piece and the rest add back to what was split: in quantity, value, net and the share of every
  adjustment, both line by line and as a whole. That holds of each split, so it holds of any series.
- A split takes just the quantities that were picked. It's refused exactly when a line is unknown or
  has too few, and then it changes nothing.
- Splitting a line's units leaves each with the value and the shares of a unit that was there before.

## What's only tested
- That shares are in proportion and rounded as above, and what a percentage comes to. Each unit's
  shares are compared with a model that deals single cents.
- That a line's units stay even, its runs stay few, and a piece is proportional.
- Which orders `spread` refuses, and that the totals of those it accepts can't overflow. Arithmetic is
  checked at run time, so a slip there would panic and not give a wrong amount.
- That a saved portion reads back the same. Each read checks that no unit goes below zero and that the
  totals fit. It can't notice other edits to the text.
