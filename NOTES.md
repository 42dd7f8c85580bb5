# Notes

## Open questions about the spec
None.

## Rules that must always hold
Rules 3, 7 and 8, and a line's exact share in rule 6, are about the order as it's spread, since a
cancellation works nothing out again.
1. No reduction takes a unit below zero, even if a later charge would bring it back up.
2. An adjustment never touches a line outside its scope.
3. Every cent of an adjustment is either on a unit or reported as unused. One that moves has none
   unused while the lines in scope could still bear it. A percentage off that goes by value stays: it
   never takes more from a line because another line couldn't bear its part.
4. However the whole is split up, the pieces add back to every line and every adjustment exactly,
   counting what cancellations have refunded and released. A cancellation's refund is exactly the
   portion's net before, less its net after. With what's released, it's what the cancelled
   adjustments had added.
5. A split takes just the units that were asked for, and no unit is split off twice.
6. For each adjustment, each line's share and each unit's is less than a cent from its exact share,
   which for a unit is an equal part of its line's. For each line of each split, the piece's value,
   net and shares are less than a cent from their exact part of what it's split from.
7. A charge that every later adjustment leaves out changes no line's share of any other adjustment,
   and no other's unused part. They're the same as if it weren't in the list.
8. A reduction never takes more from a line than its base, and never uses up a charge that it leaves
   out: it doesn't take the line's worth below the sum of what's left of those charges.
9. A cancellation changes no line's quantity, its value, or its share of another charge. It cuts a
   reduction only as far as keeps the line from going below zero at that reduction's place in the
   order, and moves nothing to another line.
10. A split or a cancellation that's refused changes nothing.
11. The order of the adjustments is always the one that was given, on any piece or rest, after any
    cancellation, and after saving and reading back. Units list their shares in it. README.md gives
    the limit for text that was saved without it.

## Other rules
These are the ones that neither SPEC.md nor README.md gives.
- A scope is a set: the order of its ids, and any repeats, make no difference. It may be empty, and so
  may the ids that a base leaves out.
- A line may have a quantity of 0. It bears nothing.
- The odd cent of a percentage off by value is unused if it falls on a line that can't bear it.
- An order is too large if its quantity, its weight, or its value with all of its charges is over
  2^63 - 1, whatever its reductions, or if a percentage comes to more than that.
- A run doesn't list a share of 0.
- Picks of the same line add up. A piece has just the lines that were picked, in the order of the
  picks, and a line that's emptied stays in the rest with no units.
- A line's refund doesn't depend on what else comes back with it, so nothing evens out the rounding
  over a piece's lines.
- Two splits of one unit each can differ from one split of two, by a cent in net and by two in a
  share. Such cents never build up past what the line was paid.
- An id can't be cancelled on a portion that has no share of it, even if the order has that
  adjustment, as when it went unused or is only on other pieces.
- What a reduction has released is gone from the portion. A later cancellation that makes room for it
  doesn't bring it back, so cancelling ids one at a time can release more than cancelling them together.
- Rule 6 covers a saved portion whose text was edited. So one is refused if a line's units are uneven
  in a way that the package never writes: two are over a cent apart in value, net or a share, those
  with the odd cent of one of these aren't side by side (counting the last as next to the first), or
  a dearer one follows a cheaper one.
- A saved line's order may not repeat an id. It isn't checked against the order in which the units
  list their shares.
