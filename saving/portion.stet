// Saves a portion as the runs of each line, by the line's id, and reads it back.
//
// The text may have been edited, so it's only valid if all of these hold. The first is checked
// here, and the others for each line, in units.stet beside this.
// - Its totals fit in an Int, over all the lines together.
// - No unit is below zero after any of its shares (`Units.restore`).
// - The units are even, so that they can be split fairly (`has_even_prices`, `has_even_shares`).
// - A line's `order`, if it has one, names each of its adjustments once (`restored_sequence`).
//
// Text from an earlier version has no `order`. It's valid, and old_text.stet chooses one.

part of portion

pub Portion is StandIn {
  rejection = "must have even units, none below zero, each adjustment once in their order,"
    + " and totals that fit in 64 bits"

  fn stand_in(self) -> Map<Text, List<SavedRun>> {
    Map.of_pairs(@lines.map((id, units) => (copy id, units.saved())))
  }

  fn from_stand_in(take saved: Map<Text, List<SavedRun>>) -> Portion? {
    var lines = Map<Text, Units>(), quantity = 0, gross = 0
    for id, runs in saved {
      invariant quantity >= 0 and gross >= 0

      // These are the totals that `spread` checks, and no sum over a portion is larger.
      for at, run in runs {
        invariant runs[..at].sum(each => each.count * each.gross()) <= gross

        spec gross_before = gross
        quantity = try quantity.checked_add(run.count)
        gross = try gross.checked_add(try run.value.checked_mul(run.count))
        for done, share in run.shares {
          invariant gross
            == gross_before
              + run.count * (run.value + run.shares[..done].sum(each => max(each.amount, 0)))

          if share.amount > 0 {
            gross = try gross.checked_add(try share.amount.checked_mul(run.count))
          }
        }
      }

      lines[id] = try Units.restore(runs)
    }

    Portion { lines }
  }
}
