// Takes adjustments off a line's units, and works out what the other reductions have to release.

part of units

// Adds the units' share of each adjustment to its total.
internal fn Units.add_shares(self, edit totals: Map<Text, Int>) {
  claim has_added(totals, old totals, @runs, 0, [])

  for at, run in @runs {
    invariant has_added(totals, old totals, @runs[..at], 0, [])

    for done, share in run.shares {
      invariant has_added(totals, old totals, @runs[..at], run.count, run.shares[..done])

      totals.get_or_insert(share.adjustment, 0) += run.count * share.amount
    }
  }
}

internal fn Units.lists_any(self, ids: Set<Text>) -> Bool {
  claim result or @added_by(ids) == 0
  claim result or every id in ids { @total(:share(id)) == 0 }

  proof unlisted_have_no_share(@runs, ids)
  @runs.any(run => run.shares.any(share => ids.has(share.adjustment)))
}

// Returns the units with no share of these adjustments, and adds what each reduction can no longer
// take to `released`. The line's other shares are dealt again, since just dropping some from each
// unit would leave the units uneven, or some below zero.
internal fn Units.without(self, ids: Set<Text>, edit released: Map<Text, Amount>) -> Units {
  claim result.is_without(self, ids) and result.is_cut_to_fit(self, ids)
  claim result.keeps_order_of(self)
  claim every id: Text {
    (released.get(id) else 0)
      == ((old released).get(id) else 0)
        + if ids.has(id) { 0 } else { result.total(:share(id)) - @total(:share(id)) }
  }

  claim released.values().sum() - (old released).values().sum()
    == result.total(:net) - @total(:net) + @added_by(ids)
  claim if are_positive(old released) { are_positive(released) }

  var shares = Map<Text, Int>()
  @add_shares(edit shares)
  var units = Units.new(@quantity(), @value())
  proof dealing_again_starts(units, self, ids)
  for at, id in @adjustments {
    invariant is_dealt_again(units, self, ids, at)
    invariant every other: Text {
      (released.get(other) else 0)
        == ((old released).get(other) else 0)
          + if @adjustments[..at].has(other) and not ids.has(other) {
            units.total(:share(other)) - @total(:share(other))
          } else {
            0
          }
    }

    invariant released.values().sum() - (old released).values().sum()
      == units.total(:net) - @total(:value) - kept_sum(@runs, self, at, ids)
    invariant not are_positive(old released) or are_positive(released)

    share = if ids.has(id) { 0 } else { shares.get(id) else 0 }
    cut = max(-(units.net() + share), 0)
    if cut > 0 { released.get_or_insert(id, 0) += cut }
    spec before = units
    proof next_can_be_dealt(units, self, ids, at)
    units.adjust(id, share + cut)
    proof dealing_again_goes_on(before, units, self, ids, at)
  }

  proof dealing_again_ends(units, self, ids)
  proof kept_and_cancelled_add_up(@runs, self, ids)
  units
}

// The claims are written in terms of these definitions, which are never compiled.

// What the adjustments that have these ids add to the units.
pub spec fn Units.added_by(self, ids: Set<Text>) -> Int {
  @runs.sum(run => run.count * sum_for_any(run.shares, ids))
}

pub spec fn sum_for_any(shares: [Share], ids: Set<Text>) -> Int {
  shares.sum(share => if ids.has(share.adjustment) { share.amount } else { 0 })
}

// Whether these are the units of `was`, once these adjustments have been cancelled. A line that had
// no share of them may be left just as it was.
pub spec fn Units.is_cancelled(self, was: Units, ids: Set<Text>) -> Bool {
  @is_without(was, ids) and (self == was or (@is_cut_to_fit(was, ids) and @keeps_order_of(was)))
}

// Whether these are the units of `was`, with no share of these adjustments. They have the same of
// every other charge, and no more of any reduction.
pub spec fn Units.is_without(self, was: Units, ids: Set<Text>) -> Bool {
  @total(:quantity) == was.total(:quantity)
    and @total(:value) == was.total(:value)
    and every id: Text {
      share = @total(:share(id))
      had = was.total(:share(id))
      if ids.has(id) { share == 0 } else { had <= share <= max(had, 0) }
    }
}

// Going through the adjustments in the order of `was`, the line is never below zero. It's at just
// zero after any that stays with less than it had.
pub spec fn Units.is_cut_to_fit(self, was: Units, ids: Set<Text>) -> Bool {
  opaque
  every at in 0..was.adjustments.size { @fits_at(was, ids, at) }
}

pub spec fn Units.fits_at(self, was: Units, ids: Set<Text>, at: Int) -> Bool {
  id = was.adjustments.get(at) else return false
  is_cut = not ids.has(id) and @total(:share(id)) != was.total(:share(id))
  if is_cut { @worth_with_first(was, at + 1) == 0 } else { @worth_with_first(was, at + 1) >= 0 }
}

// The units' value, with their shares of the first `count` adjustments of `was`.
pub spec fn Units.worth_with_first(self, was: Units, count: Int) -> Int {
  if not 0 < count <= was.adjustments.size { return @total(:value) }
  @worth_with_first(was, count - 1) + @total(:share(was.adjustments[count - 1]))
}

pub spec fn are_positive(amounts: Map<Text, Amount>) -> Bool {
  every _, cents in amounts { cents > 0 }
}
