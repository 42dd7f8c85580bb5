# apportion
This Stet package works out what each unit of an order really cost. You give it the lines of an order,
an invoice or an estimate, and the discounts and charges that apply to them. It spreads those down to
single units. When some units are returned or shipped separately, you can split them off with exactly
their own share of every discount and charge, and the pieces always add back to the whole.

## An example
Add the package to your program with `stet add DIR shop/apportion`, where DIR is this folder. Amounts are
whole numbers of your currency's smallest unit, which this page calls a cent.

This program prices an order, refunds a mug that comes back, and saves what's left. Later it reads that
back, and refunds the rest of the shipping.

```stet
import json
import shop/apportion { Adjustment, Line, Pick, Portion }

fn main() {
  lines = [
    Line { id: "mug", quantity: 3, value: :per_unit(1000) },
    Line { id: "tea", quantity: 3, value: :total(1000) },
  ]

  adjustments = [
    Adjustment { id: "coupon", kind: :reduction, amount: :fixed(1000), scope: :only(["mug"]) },
    Adjustment { id: "sale", kind: :reduction, amount: :percent(10) },
    Adjustment { id: "shipping", kind: :charge, amount: :fixed(600), basis: :count },
  ]

  var (order, unused) = apportion.spread(lines, adjustments)
  for id, cents in unused { Console.print("{cents} of {id} couldn't be used") }
  Console.print("the order comes to {order.net()}")

  returned = order.split_off([Pick { line: "mug", quantity: 1 }])
  Console.print("refund {returned.net()}, with {returned.share_of("coupon")} of the coupon")
  var saved = json.encode(order)

  var rest = json.decode<Portion>(saved)
  (refund, released) = rest.cancel(["shipping"])
  for id, cents in released { Console.print("put {cents} back on {id}") }
  Console.print("refund {refund} of shipping, which leaves {rest.net()}")
  saved = json.encode(rest)  // The earlier text still has the shipping, so this replaces it.
}
```
It prints this:
```text
the order comes to 3300
refund 700, with -333 of the coupon
refund 500 of shipping, which leaves 2100
```
Before you release a program that saves a portion, run `stet accept`, which records what it saves.
demo/main.stet is a longer example, with weights and a piece that's split again.

## How to use it
1. **Spread the adjustments.** An *adjustment* is a reduction or a charge. `spread(lines, adjustments)`
   applies them in the order given, and returns the whole order as a `Portion`. It also returns a Map from
   an adjustment's id to any part that couldn't be used, as when a coupon is worth more than the goods.
2. **Split off what comes back.** `portion.split_off(picks)` removes those units, and returns them as
   another `Portion`, whose `net()` is what was paid for them. This page calls that a *piece*, and what
   stays behind the *rest*. The call fails if a line is unknown or has too few units.
3. **Cancel what you no longer charge or allow.** `portion.cancel(ids)` removes the portion's shares of
   those adjustments, so that a later return doesn't refund them again. It returns the amount to refund,
   which is negative if the customer now owes more. It also returns a Map from a reduction's id to any
   part that it can no longer take, which is *released*, so that you can put that back on a gift card.
4. **Save the portion after each split or cancellation,** since an older copy still has the units and
   their shares. `json.encode(portion)` saves it, and `json.decode<Portion>(text)` reads it back.

An adjustment has an `id`, and these fields.

| Field | What it says | It's one of |
|-|-|-|
| `kind` | Which way it goes | `:reduction` or `:charge` |
| `amount` | How much it is | `:fixed(cents)`, or `:percent(8.875)` of the sum of the bases in scope, rounded once, half up |
| `scope` | Which lines it covers | `:every_line` (the default) or `:only(ids)` |
| `basis` | What the lines' shares go by | `:value` (the default), `:count`, or `:weight`, which needs a `unit_weight` on each line in scope |
| `base` | Which part of each line it works on | One of the next four. A base that would be below zero is zero. |

| Base | What it is, for each line | Use it for |
|-|-|-|
| `:everything_so_far` (the default) | Its value, with its shares of all the earlier adjustments | A gift card, which can pay for earlier charges too |
| `:leaving_out(["gst", "pst"])` | The same, without its shares of those charges or reductions | Taxes that don't compound, or a coupon or a sale on goods alone |
| `:list_value` | Its value alone, leaving out every earlier adjustment | Discounts that don't compound |
| `:on("ship")` | What's left of that earlier charge, leaving out the value and everything else | A shipping voucher, or a fuel surcharge |

You can ask a portion for these.

| Call | What it returns |
|-|-|
| `quantity()`, `value()`, `net()` | The number of units, their worth before the adjustments, and their worth after. |
| `share_of(id)` | What an adjustment adds. It's negative for a reduction, and 0 for any id that has no share there. |
| `lines[id]` | One line's `Units`, which has those four calls too. |
| `lines[id].runs` | The units that are exactly alike: their `count`, and the `value`, `shares` and `net` of each. |
| `lines[id].adjustments` | The ids of the adjustments that the line has a share of, in the order in which they were given. |

No number that you give may be negative, and the types see to that. Convert one from outside with
`Quantity.of(n)` or `Amount.of(n)`. To make a `Percent` from a stored rate such as `8.875`, use
`json.try_decode<Percent>(text)`. It returns none if the text is negative, isn't a number or needs more than
four decimal places. Avoid `Percent.units(n)` for that, since it panics on a negative number.

## What to watch for
- **A sale should leave out the shipping.** A sale that covers shipping doesn't lessen what's left of it,
  so a shipping voucher still takes all of it. A book at 20.00 with 5.00 of shipping, then a 50% sale, and
  then free shipping comes to 7.50. With `base: :leaving_out(["ship"])` on the sale, it comes to 10.00.
- **Cancelling works nothing out again.** A tax that was charged on cancelled shipping stays. So does a
  voucher for that shipping, as far as the line can bear it, unless you cancel it too.
- **Voiding a coupon can bill more than never having had it,** for the same reason. Take a lamp at 100.00
  with a coupon of 50.00, then a 50% sale and a 10% tax. Cancelling the coupon leaves a net of 77.50, though
  the same order without it comes to 55.00.
- **`share_of` reads the whole portion,** so calling it for each adjustment of a large order is slow. It can
  take minutes if 50,000 lines each have a discount of their own. Go through the lines once instead, and
  add up each one's shares of its own `adjustments`. `cancel` reads it all too, so cancel ids together.

## What you can rely on
It's proved, for every input, that each cent of an adjustment is on a unit or is reported as unused, that
no unit goes below zero, and that no adjustment touches a line outside its scope. It's also proved that a
piece and the rest add back to what was split, and that a cancellation's refund and what it releases add
up to what was cancelled.

Who gets an odd cent is only tested, and so is saving and reading back. The last two sections of this page
have the full lists.

## Fine points
### When `spread` fails
It fails on a repeated id, an unknown line, a missing weight, a line with a value and no units, or a
total that doesn't fit in an Int. It also fails if a base leaves out an id that isn't among the
adjustments (`:unknown_adjustment`), or is on something that isn't an earlier charge
(`:no_earlier_charge`). Those two name the adjustment and that id.

### Bases
- **The ids that are left out are a set.** Naming the adjustment itself or a later one makes no
  difference, so every tax can be given the same list.
- **What's left of a charge** is the line's share of it, less the reductions made `:on` it so far. No
  other reduction lessens it. Leaving out a charge leaves out those reductions too. A charge that's
  made on another is a charge of its own, so to leave out both, name both.
- **A reduction has two limits,** whether it goes by value, count or weight. It takes no more from a
  line than its base. Nor does it take a line's worth below the sum of what's left of the charges that
  it leaves out, and it takes nothing from a line that's already at or below that.
- **These limits are on a line as a whole.** Its share is dealt to its units like any other, to keep
  their nets even. So a voucher's odd cent may go to a unit that didn't get the shipping's.

### How it divides
An adjustment is first divided among the lines in its scope, in proportion to its basis. By value means in
proportion to the lines' bases. Odd cents go to the largest remainders, and then to the earlier lines. A
reduction stops at a line's limits, which with the default base is at zero. There are two ways to divide,
and they differ in what becomes of the part that a line can't bear.

- **Usually it moves** to the other lines in scope, and what none can bear is reported as unused. Lines
  that measure nothing, having no base or no weight, share by count whatever no other line can. So a
  charge is unused only if it covers no units.
- **A percentage off that goes by value stays on its own lines.** It's divided as if they had no limits,
  and what a line can't bear of its part is reported as unused. So 20% of list value takes 20.00 from a
  coat at 100.00, even if the scarf beside it is already free.

Each line's share is then dealt evenly to its units, so they never differ in net by more than a cent.

### Splitting
A split takes a proportional mix of each line's units. For each line, the piece's value, net and shares
are less than a cent from their exact part of the portion that it's split from.

Each adjustment, and each line of a split, is rounded by itself, so odd cents can add up over many of
them. One unit from each of 200 lines of "2 for 10.01" comes to 1002.00, and leaves 1000.00. They can add
up over a series of splits too, by less than a cent for each, so split units that come back together in
one call.

### Cancelling
You can cancel on a whole order, a piece or a rest. The ids are a set, and are cancelled together. The
refund is what the portion's net goes down by. With what's released, it's what the cancelled adjustments
had added.

- **A reduction releases what would take a line below zero.** On each line as a whole, the adjustments
  that remain count in the order in which they were given. A reduction is cut to just what takes the line
  to zero, even if a later charge would bring it back up, and nothing moves to another line. So if a gift
  card paid for a book and its 5.00 of shipping, cancelling that refunds 0.00 and releases 5.00.
- **Only this portion changes.** Pieces that were split off earlier keep their shares.
- **No other share changes.** If a line loses one, the others are dealt to its units again to keep them
  even, so odd cents may move from one of its units to another.

It fails with `:no_share(id)` if the portion's `share_of(id)` is 0, as after a slip, on a second refund, or
once all of a reduction has been released. That names the first such id, and nothing changes.

### Saved text
Each line keeps the order of its adjustments through any splits, cancellations and saves.

**Text that an earlier version saved doesn't give that order.** It still reads, and takes an order that
keeps each unit's own, with a charge first where there's a choice. There's only a choice if adjustments
of under a cent a unit are on different units. The order that's taken may then not be the one that was
given, and it's kept from then on. That can change how the line's units list their shares and, on a line
that's near zero, how much a cancellation refunds and what it releases. The two still add up.

Each read of a saved portion checks that no unit goes below zero, that each line's units are as even
as the package leaves them, that a line's order names just its adjustments, and that the totals fit. It
can't notice other edits to the text.

### Time and memory
Time and memory don't depend on quantities. A line has at most two runs, and one more for each
adjustment that covers it, and each run lists its shares. Spreading ten adjustments over each of 50,000
lines, with 25 billion units, takes about half a second and 420 MB, and half as long again if they all
name bases. Cancelling an adjustment on all of those lines takes about as long as spreading. A line of
many units grows with the square of its adjustments: it's saved in about 360 KB with 100, and 36 MB with
1,000.

## What's proved
The claims are at the top of `spread`, `Portion.split_off` and `Portion.cancel`, and on the types `Run`
and `Units`. Two more are lemmas that stand alone, and are named below. rules.stet, bases.stet,
division.stet, units.stet and the files in units/ define their terms, and the proofs are in proofs/. They
assume std's own claims, and that memory doesn't run out. Your program needn't prove them. If its own
claims rely on them, as slow/relying.stet's do, it proves them again, which takes a minute or two once.

These hold of `spread`, and of each adjustment that it applies, whatever its base:
- The whole order has each line's quantity and value, as they were given.
- The shares and the unused part add up to the amount. For a percentage, that's of the sum of the
  bases in scope, rounded half up. Nothing else is reported as unused.
- A reduction keeps to both of its limits on each line. In the end, a line is worth at least its share
  of any one charge that all the later reductions leave out. That's of the whole line: a piece or a rest
  can fall short by an odd cent.
- An adjustment that moves has an unused part only if it's a reduction that has taken all that its limits
  allow from every line in scope, or a charge that covers no units. Each line's share is less than a cent
  from its exact share, which is in proportion to the basis, with what a line can't bear moved to the
  others, and nothing rounded.
- A percentage off that goes by value stays. It's divided into parts that add up to it, each less than a
  cent from its proportion of the bases, and each line takes its part or its limit, whichever is less. With
  the default base, all that's said of an adjustment that moves holds of it too.
- Each unit's share is less than a cent from an equal part of its line's share, and of its line's
  exact share. The second is the lemma `unit_is_near_its_exact_share`.
- No reduction raises a unit, no charge lowers one, and no unit outside the scope has a share.
- No unit is below zero after any adjustment. Each lists just the shares that it has, once each and in
  order, and they add up from its value to its net.
- Each line records the adjustments that it has a share of, in the order in which they were given.
- A charge that a base leaves out changes neither that base nor a reduction's limits, given the line's
  other shares, and if no reduction is on that charge. That's the lemma `left_out_charge_changes_nothing`.
- An order is always refused if it has a repeated id, an unknown line, a missing weight, a value without
  units, or a base that names what it may not.
- A refusal names a fault that the order really has, so an order with none is accepted. For `:too_large`
  that's only partly proved, as the next section says.
- It always ends, and never panics.

These hold of `split_off`, on any portion, even a piece or one that was read back:
- It takes just the quantities that were picked. It's refused exactly when a line is unknown or has
  too few, and then it changes nothing. It always ends, and never panics.
- The piece and the rest add back to what was split: in quantity, value, net and the share of every
  adjustment, both line by line and as a whole. That holds of each split, so it holds of any series.
- Between them they have just the units that there were, each with the value and the shares that it had.
- Both keep the order of each line's adjustments.
- For each line, the piece's value, net and shares are less than a cent from their exact part of the
  portion that it's split from. A series of splits can drift further from the original order.

These hold of `cancel`, on any portion:
- The amount to refund is exactly the net before less the net after. With what's released, it's what
  those adjustments had added to the units.
- Afterwards no line has a share of them. The portion has the same lines, and each has the quantity, the
  value and the share of every other charge that it had. No reduction grows, or turns into a charge.
- A line that changes keeps the order of its adjustments, and is never below zero on the way through
  them. A reduction is only cut if the line is then at just zero, at that reduction's place.
- What's reported as released is just what each reduction no longer takes, and is never 0.
- It's refused exactly when an id's share is 0, and names the first.
- If it's refused, or given no ids, it changes nothing. It always ends.

These hold of any portion, even after a cancellation:
- No unit's net is below zero.
- A line's units are at most a cent apart in value, in net and in each share.
- A line's order has no repeats, and has every adjustment that one of its units lists.
- `quantity()`, `value()`, `net()` and `share_of(id)` add up the units correctly, whenever they return.

## What's only tested
- A charge that every later adjustment leaves out changes no line's share of any other adjustment, and no
  other's unused part. Random orders are compared with and without such a charge.
- The odd cents go to the right line, the right unit and the right side of a split. Each unit's shares are
  compared with a model that deals single cents, and splits are compared with examples.
- `spread` refuses every order whose value with charges is `:too_large`, and accepts the others that have
  percentages. All that's proved is that it doesn't refuse an order that would fit with no reductions and
  with each percentage taken of the whole order.
- A whole portion's totals, `share_of` and `cancel` don't overflow. Arithmetic is checked at run time, so a
  slip there would panic and not give a wrong amount.
- Units list their shares in their line's order after a cancellation. Chains of splits, saves and
  cancellations are compared with the model, on lines near zero too.
- `cancel` leaves the units of the other lines as they are, and never panics.
- A line's runs stay few, and a piece and the rest list the right lines. A refused split names the right
  line and count, and each refusal has the right words.
- A saved portion reads back the same, with its order. Text that gives no order takes the one that's
  described above.
- A stored rate is read as this page says, and the example prints what this page shows.
- A program that imports the package can be released.
