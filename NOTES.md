# Notes

## Open questions about the spec
None.

## Rules that must always hold
These hold whatever the adjustments' bases. Rules 3, 7 and 8, and a line's exact share in rule 6, are
about the order as it's spread, since a cancellation works nothing out again.
1. No reduction takes a unit below zero, even if a later charge would bring it back up. That
   still holds after a cancellation.
2. An adjustment never touches a line outside its scope.
3. Every cent of an adjustment is either on a unit or reported as unused, and none is unused while
   the lines in scope could still bear it. The exception is a percentage off that goes by value, which
   never takes more from a line because another line couldn't bear its part.
4. However the whole is split up, the pieces add back to every line and every adjustment exactly,
   counting what cancellations have refunded and released.
5. A split takes just the units that were asked for. No unit is split off twice, and a split that's
   refused changes nothing.
6. For each adjustment, each line's share and each unit's is less than a cent from its exact share,
   which for a unit is an equal part of its line's. For each line of each split, the piece's value,
   net and shares are less than a cent from their exact part of what it's split from.
7. A charge that every later adjustment leaves out changes no line's share of any other adjustment,
   and no other's unused part. They're the same as if it weren't in the list.
8. A reduction never takes more from a line than its base, and never uses up a charge that it leaves
   out: it doesn't take the line's worth below the sum of what's left of those charges.
9. A cancellation's amount to refund is exactly the portion's net before, less its net after. With
   what's released, it adds up to exactly what the cancelled adjustments had added.
10. A cancellation changes no line's quantity, its value, or its share of another charge. It cuts a
    reduction only as far as keeps the line from going below zero at that reduction's place in the
    order, and moves nothing to another line.
11. A cancellation that's refused changes nothing.
12. The order of the adjustments is always the one that was given, on any piece or rest, after any
    cancellation, and after saving and reading back. Units list their shares in it. README.md gives
    the limit for text that was saved without it.

## Other rules
- An adjustment has one base, which is worked out for each line in its scope, and is never below
  zero. It's the line's value with its shares of all earlier adjustments (the default), the same
  without its shares of named ones, the line's value alone, or what's left of one earlier charge.
- What's left of a charge is the line's share of it, less the reductions made on it so far. Leaving
  out a charge leaves out those reductions too, but not a charge that's made on it.
- A base of list value leaves out every earlier charge, and a base on one charge all the others.
- The names that a base leaves out are a set, and may be none. Naming the adjustment itself or a
  later one makes no difference.
- A percentage is of the sum of the bases in scope, and by value means in proportion to the bases.
  With the default base, a reduction that's listed after a charge can use that charge up.
- The limits of rule 8 are on a line as a whole, and not on each of its units.
- What one line can't bear moves to the others in scope, and is unused only once all of them are at
  their limits. With the default base, that's at zero.
- A percentage off that goes by value doesn't move. It's divided as if the lines had no limits, and
  what a line can't bear of its part is unused, even if that's just the odd cent.
- Lines that measure nothing, such as those whose base is zero or that have no weight, share by
  count whatever moves and no other line can bear.
- An order is refused if a base leaves out an id that isn't among its adjustments, or is on something
  that isn't an earlier charge. The refusal names the adjustment and that id.
- A split is given a line and a quantity, and takes a proportional mix of the line's units.
- A scope is a set: the order of its ids, and any repeats, make no difference. It may be empty.
- A line may have a quantity of 0. It bears nothing.
- Picks of the same line add up. A piece has just the lines that were picked, in the order of the
  picks, and a line that's emptied stays in the rest with no units.
- Rounding can add up over several adjustments, and over the lines of a piece. Nothing evens that
  out, since a line's refund shouldn't depend on what else comes back with it.
- Each split is rounded by itself, so a series of them needn't stay near its exact part. Two splits
  of one unit each can differ from one split of two, by a cent in net and by two in a share. Over
  many small splits such cents can build up, but never past what the line was paid.
- A run lists all of its shares but those of 0, so runs needn't stay compact with hundreds of
  adjustments on one line.
- Rule 6 covers a saved portion whose text was edited. So one is refused if a line's units are uneven
  in a way that the package never writes: two are over a cent apart in value, net or a share, those
  with the odd cent of one of these aren't side by side (counting the last as next to the first), or
  a dearer one follows a cheaper one.
- A saved line's order is refused unless it names each adjustment that its units list once, and no
  other. It isn't checked against the order in which they list them.
- An order is too large if its quantity, its weight, or its value with all of its charges is over
  2^63 - 1, whatever its reductions, or if a percentage comes to more than that.
- The ids to cancel are a set, and are cancelled together. Afterwards that portion has no share of
  them, and pieces that were split off earlier keep theirs.
- A cancellation is refused for the first id whose `share_of` is 0, even if the order has that
  adjustment, as when it went unused or is only on other pieces. Nothing else is refused.
- What a reduction has released is gone from the portion. A later cancellation that makes room for it
  doesn't bring it back, so cancelling ids one at a time can release more than cancelling them together.
- A line that loses a share has its other shares dealt to its units again, so that they stay even
  (rule 6). Odd cents may move between its units. The other lines are left just as they are.
