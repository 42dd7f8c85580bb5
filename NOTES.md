# Notes

## Open questions about the spec
- **Should a series of splits stay near its exact part too?** Only each split does. Of 1,000 screws
  at 0.01 with 70% off, 400 that come back one at a time are refunded nothing, and 400 at once 1.20.
  The last ones make up for it, if they come back. To stay within a cent, a portion would have to
  remember its earlier splits, which changes the saved format and some of today's answers.
- **Do runs have to stay compact with thousands of adjustments on one line?** They don't, since each
  run lists all of its shares. Keeping each share once for the line would mend that, but would
  change `Run.shares` and the saved format.
- **Does "by value" mean a line's first value, or what it's worth by then?** The adjustments are
  stacked and ordered, so it's what the line is worth after the earlier ones, charges included. A
  reduction that's listed after a charge can use that charge up. List it first to prevent that.
- **Is a part "unusable" as soon as one line can't bear its share?** No. It moves to the other lines
  in scope, and is unusable only once all of them are at zero.
- **Who bears an adjustment when the lines in scope measure nothing,** as with a charge by value on
  free goods, or a reduction by weight once only weightless lines have any value left? They share it
  by count, since dropping it would lose the seller a charge or the buyer a discount.
- **Which units does a split take?** The caller gives a line and a quantity, and no serial numbers.
  A line's units can differ by a cent, so the split takes a proportional mix of them.
- **Does rule 6 cover a saved portion whose text was edited?** Yes. Text whose units are too uneven to
  split fairly is refused when it's read, though the package never writes any.

## Rules that must always hold
1. No reduction takes a unit below zero, even if a later charge would bring it back up.
2. An adjustment never touches a line outside its scope.
3. Every cent of an adjustment is either on a unit or reported as unused, and none is unused while
   the lines in scope could still bear it.
4. However the whole is split up, the pieces add back to every line and every adjustment exactly.
5. A split takes just the units that were asked for. No unit is split off twice, and a split that's
   refused changes nothing.
6. For each adjustment, each line's share and each unit's is less than a cent from its exact share,
   which for a unit is an equal part of its line's. For each line of each split, the piece's value,
   net and shares are less than a cent from their exact part of what it's split from.

## Other rules
- A scope is a set: the order of its ids, and any repeats, make no difference. It may be empty.
- A line may have a quantity of 0. It bears nothing.
- Picks of the same line add up. A piece has just the lines that were picked, in the order of the
  picks, and a line that's emptied stays in the rest with no units.
- Rounding can add up over several adjustments, and over the lines of a piece. Nothing evens that
  out, since a line's refund shouldn't depend on what else comes back with it.
- Two splits of one unit each can differ from one split of two, by a cent in net and by two in a
  share. Over many small splits such cents can build up, but never past what the line was paid.
- A run lists no share of 0.
- A saved portion is refused if a line's units are uneven in a way that the package never writes:
  two are over a cent apart in value, net or a share, those with the odd cent of one of these aren't
  side by side (counting the last as next to the first), or a dearer one follows a cheaper one.
- An order is too large if its quantity, its weight, or its value with all of its charges is over
  2^63 - 1, whatever its reductions, or if a percentage comes to more than that.
