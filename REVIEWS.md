# Reviews

## 2027-01-07, at 4624a52
Amounts are in cents. Unless it says otherwise, an adjustment is fixed, covers every line by value and
has the default base.

### What I tried
I called the package from a separate program, and compared it with a model of my own.
- 40,000 random orders with every base, basis and scope, and values up to 10^17, against exact
  fractions. Each was then split, cancelled, saved and read back several times.
- 700,000 small lines near zero, cancelled and compared with the true order of their adjustments. Where
  a refusal differed, I tried every order of the adjustments to see how many give the same saved text.
- Saved text that's empty, cut short, doubled or edited, and building a `Portion` from outside.
- 400,000 lines that tie or fill one by one, and 20,000 tiny or 2,000 large adjustments on one line.
  Each took a few seconds at most.

I found no fault in spreading, splitting or saving, no wrong amount to refund, and no panic.

### Bugs
Both are rare, since they need a line near zero with adjustments of under a cent a unit. Open question 2
in NOTES.md allows for a guess where two orders are saved alike. These aren't: of the 720 orders of the
six adjustments, only the true one gives the saved text. Each case is right if the line has one unit.

1. **A cancellation is accepted though a reduction then takes the line below zero.**
   - Input: one line, "labels", of 600 units with `:total(0)`. In order: charge "ship" 400, reduction
     "coupon" 300, charge "setup" 300, charge "rush" 300, charge "wrap" 200, reduction "gift" 500.
     Then `cancel(["ship"])`.
   - Right answer: `:below_zero("labels", "coupon")`. Without "ship", the coupon takes the line from 0
     to -300. Rule 1 forbids that even if a later charge brings it back up.
   - What it did: refunded 400. The units then list "rush" before "coupon", which isn't the order given.
2. **A good cancellation is refused.**
   - Input: one line, "labels", of 600 units with `:total(200)`. In order: reduction "free" 200, charge
     "setup" 200, charge "ship" 200, charge "rush" 400, reduction "waiver" 400, reduction "voucher" 200.
     Then `cancel(["ship"])`.
   - Right answer: a refund of 200. Without "ship", the line goes 200, 0, 200, 600, 200, 0.
   - What it did: failed with `:below_zero("labels", "free")`, though "free" comes first and takes just
     the line's value. With a "setup" of 201 it refunds 200.

### For the owner to decide
These follow the rules as they're written, but could hurt a user. The likeliest come first.

1. **After a return, one odd cent on free goods can block the whole shipping refund.** Take a book at
   2000 and 6 teas with `:total(1000)`. "ship" charges 495 by count, and "free" takes 100% off the tea,
   leaving out "ship". Cancelling "ship" on the whole order refunds 495. But split off one tea first, and
   cancelling it on the rest fails with `:below_zero("tea", "free")`, where 425 is due. The rest's tea has
   a value of 833 and -834 of "free". The README's reason, that the reduction used up the charge, doesn't
   fit, and its advice to cancel both bills the customer 409. It happened in 23 of 120 such orders that I
   tried. No answer meets both rule 1 and rule 10, so one of them has to give by a cent, or this stays.
2. **An order that a gift card paid in full can't have its shipping or tax cancelled** (open question 1).
   With a book at 2000, "ship" of 500 and "gift" of 2500 off, cancelling "ship" is refused. Cancelling
   both gives -2000, so the shop has to settle it by hand, which the ticket meant to end.
3. **Two orders that are saved alike can be wrongly refused** (open question 2), even on a portion that
   was never saved. Take 1,000 units with `:total(500)`, then "sale" of 300 off, "handling" of 300, "ship"
   of 400, and a "voucher" of 100% on "ship". Cancelling "ship" fails with `:below_zero`, naming "sale",
   though the line would go 500, 200, 500, 100. It can wrongly accept too. Recording the order would
   settle this and both bugs.
4. **Cancelling shipping without its voucher refunds what was never paid.** With a book at 2000, "ship"
   of 500 and a voucher of 100% on it, cancelling "ship" refunds 500. The ticket asks for that.
5. **Saved text is trusted.** Two copies of it each refund the same shipping, and a value that's edited
   from 1000 to 9000 reads back. The README warns of both.
6. **Small splits drift.** Of 10,000 units with `:total(4900)`, the first 200 that come back one at a
   time each refund 0, where their exact part is 98 in all. The owner has settled this before.
7. **Cancelling one id at a time is slow on a large order.** With 10,000 lines that each have a coupon,
   that takes 8 s, against 4 ms in one call. The README says to cancel ids together.

## 2027-01-07, again, at 27a4005
The code is the same as above, so those two bugs are still open. Amounts and defaults are as above, and a
line has one unit unless it says otherwise.

### What I tried
I called the package from programs that add it with `stet add`, and looked where the last review didn't.
- Everyday orders in which two rules meet: free goods, gift cards, vouchers and taxes, with each base.
- 3 million orders, each put through a chain of splits and cancellations. I compared each cancellation
  with the true order of the adjustments. Of 6.9 million, 461 differed, all on the kind of line that the
  last review describes, or after an earlier cancellation on one (see 6 below).
- 1.3 million made-up saved texts that read back, with repeated ids, runs that disagree on the order,
  and numbers near 2^63. Each was split, cancelled, saved and read back again.
- 60,000 saved orders, pieces and rests. The first version (50c3c39), today's, and today's under
  JavaScript all write the same text, and read it back.
- A portion inside a caller's own record, as JSON (strict, indented or with sorted keys) and as bytes,
  with ids that are empty, 100 KB long or hold a NUL. Lines and adjustments read from JSON, with bad numbers.
- Saving and reading back 1.1 GB, the time of each call on large orders, and the edge of `:too_large`.

### Bugs
I found no new one: no money that didn't add up, no portion that didn't read back, and no panic.

### For the owner to decide
These follow the rules as they're written, but could hurt a user. The likeliest come first.

1. **A free sample and any gift card block the whole shipping refund.** Take a book at 5000 and a sample
   at 0. "ship" charges 600 by count, and "gift" takes 500 off. `cancel(["ship"])` fails with
   `:below_zero("sample", "gift")`, since 27 of the gift card fell on the sample's shipping. The customer
   still paid 5100, so this is far likelier than open question 1's order that was paid in full.
   Cancelling both refunds 100, where 600 is due. A tax exemption is blocked in the same way, if free goods
   were taxed on their list value. A gift card that leaves out "ship" avoids it, but then can't pay for
   shipping, and the README recommends the default base for one.
2. **A percentage of list value moves a free line's discount to the others.** Take a coat at 10000 and a
   scarf at 5000 that's 100% off. Then "staff" takes 20% of `:list_value`. The coat gets 3000 off, which
   is 30%, and nothing is reported as unused. Without the free scarf it gets 2000 off.
3. **A sale that covers shipping is counted twice by what comes after.** With a book at 2000, "ship" of
   500, a 50% sale and then a voucher of 100% on "ship", the net is 750, though half the book is 1000.
   With a book at 10000, "ship" of 1000, a 10% sale and then a 10% tax that leaves out "ship", the tax is
   890, though the book sold for 9000. The ticket on bases asked for this.
4. **Voiding a coupon can bill more than never having had it.** Take a lamp at 10000, a "coupon" of 5000,
   a 50% sale and a 10% tax. Cancelling "coupon" gives -5000 and a net of 7750. Without the coupon the
   order comes to 5500. The ticket asks for that, but the README's examples are all of cancelled shipping.
5. **Asking for every adjustment's total takes minutes on a large order.** Take 50,000 lines that each
   have their own 10% discount, and two charges on all of them. `spread` takes 0.1 s. Calling
   `order.share_of` for each adjustment, as the demo does, takes 215 s, or 4 s with 10,000 lines. Adding up
   the runs by hand takes 12 ms. The README warns that `cancel` reads the whole portion, but not `share_of`.
6. **A wrong guess at the order is kept, and can hit even a single unit** (open question 2). Take 6 units
   with `:total(2)`, then "free" of 2 off, "setup" of 2, "ship" of 1 and "voucher" of 1 off. Cancel "free",
   and split off one unit. It lists "setup" last, so cancelling "ship" on it fails with `:below_zero`,
   though it would go 0, 1, 0. A cure for the two bugs should be tried on this too.
7. **The README doesn't say how to make a `Percent` from a stored rate.** `Percent.read("8.875")` doesn't
   compile, and nor does the compiler's advice, `Percent.of` of the caller's own `Decimal(4)`.
   `Percent.units(n)` works but panics on a negative. `json.try_decode<Percent>(text)` is safe.
