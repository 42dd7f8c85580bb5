# Reviews

## 2027-01-07, at 4624a52
Amounts are in cents. Unless it says otherwise, an adjustment is fixed, covers every line by value and
has the default base.

### What I tried
I called the package from a separate program, and compared it with a model of my own.
- 40,000 random orders with every base, basis and scope, and values up to 10^17, against exact
  fractions. Each was then split, cancelled, saved and read back several times.
- 700,000 small lines near zero, cancelled and compared with the true order of their adjustments. Where
  a refusal differed, I tried every order of the adjustments to see how many give the same saved text.
- Saved text that's empty, cut short, doubled or edited, and building a `Portion` from outside.
- 400,000 lines that tie or fill one by one, and 20,000 tiny or 2,000 large adjustments on one line.
  Each took a few seconds at most.

I found no fault in spreading, splitting or saving, no wrong amount to refund, and no panic.

### Bugs
Both are rare, since they need a line near zero with adjustments of under a cent a unit. Open question 2
in NOTES.md allows for a guess where two orders are saved alike. These aren't: of the 720 orders of the
six adjustments, only the true one gives the saved text. Each case is right if the line has one unit.

1. **A cancellation is accepted though a reduction then takes the line below zero.**
   - Input: one line, "labels", of 600 units with `:total(0)`. In order: charge "ship" 400, reduction
     "coupon" 300, charge "setup" 300, charge "rush" 300, charge "wrap" 200, reduction "gift" 500.
     Then `cancel(["ship"])`.
   - Right answer: `:below_zero("labels", "coupon")`. Without "ship", the coupon takes the line from 0
     to -300. Rule 1 forbids that even if a later charge brings it back up.
   - What it did: refunded 400. The units then list "rush" before "coupon", which isn't the order given.
2. **A good cancellation is refused.**
   - Input: one line, "labels", of 600 units with `:total(200)`. In order: reduction "free" 200, charge
     "setup" 200, charge "ship" 200, charge "rush" 400, reduction "waiver" 400, reduction "voucher" 200.
     Then `cancel(["ship"])`.
   - Right answer: a refund of 200. Without "ship", the line goes 200, 0, 200, 600, 200, 0.
   - What it did: failed with `:below_zero("labels", "free")`, though "free" comes first and takes just
     the line's value. With a "setup" of 201 it refunds 200.

### For the owner to decide
These follow the rules as they're written, but could hurt a user. The likeliest come first.

1. **After a return, one odd cent on free goods can block the whole shipping refund.** Take a book at
   2000 and 6 teas with `:total(1000)`. "ship" charges 495 by count, and "free" takes 100% off the tea,
   leaving out "ship". Cancelling "ship" on the whole order refunds 495. But split off one tea first, and
   cancelling it on the rest fails with `:below_zero("tea", "free")`, where 425 is due. The rest's tea has
   a value of 833 and -834 of "free". The README's reason, that the reduction used up the charge, doesn't
   fit, and its advice to cancel both bills the customer 409. It happened in 23 of 120 such orders that I
   tried. No answer meets both rule 1 and rule 10, so one of them has to give by a cent, or this stays.
2. **An order that a gift card paid in full can't have its shipping or tax cancelled** (open question 1).
   With a book at 2000, "ship" of 500 and "gift" of 2500 off, cancelling "ship" is refused. Cancelling
   both gives -2000, so the shop has to settle it by hand, which the ticket meant to end.
3. **Two orders that are saved alike can be wrongly refused** (open question 2), even on a portion that
   was never saved. Take 1,000 units with `:total(500)`, then "sale" of 300 off, "handling" of 300, "ship"
   of 400, and a "voucher" of 100% on "ship". Cancelling "ship" fails with `:below_zero`, naming "sale",
   though the line would go 500, 200, 500, 100. It can wrongly accept too. Recording the order would
   settle this and both bugs.
4. **Cancelling shipping without its voucher refunds what was never paid.** With a book at 2000, "ship"
   of 500 and a voucher of 100% on it, cancelling "ship" refunds 500. The ticket asks for that.
5. **Saved text is trusted.** Two copies of it each refund the same shipping, and a value that's edited
   from 1000 to 9000 reads back. The README warns of both.
6. **Small splits drift.** Of 10,000 units with `:total(4900)`, the first 200 that come back one at a
   time each refund 0, where their exact part is 98 in all. The owner has settled this before.
7. **Cancelling one id at a time is slow on a large order.** With 10,000 lines that each have a coupon,
   that takes 8 s, against 4 ms in one call. The README says to cancel ids together.
