// Splits some of a line's units off from the rest.

part of units

// Removes `count` units and returns them. It takes from each run in proportion, since taking the
// first units would give one piece all the odd cents. Carrying the rounding from run to run keeps
// the piece within a cent of its proportional part of every figure.
internal fn Units.split_off(edit self, count: Quantity) -> Units {
  proved require count <= @total(:quantity)
  claim result.total(:quantity) == count
  claim every figure: Figure {
    result.total(figure) + @total(figure) == (old self).total(figure)
  }

  // Each unit keeps its own value and shares, whichever side it ends up on.
  claim every run in result.runs + @runs {
    any original in old @runs { run.is_like(original) }
  }

  claim every unit: Run {
    result.count_like(unit) + @count_like(unit) == (old self).count_like(unit)
  }

  claim result.is_fair_part_of(old self)
  claim result.keeps_order_of(old self) and @keeps_order_of(old self)

  if count == 0 { return Units { runs: [], adjustments: [] } }
  quantity = @quantity()
  var taken = List<Run>(), kept = List<Run>(), carry = i128(quantity / 2)
  spec before = @runs
  for at, run in replace(edit @runs, []) {
    invariant 0 <= carry < quantity
    invariant total_of(taken, :quantity) * quantity + carry
      == total_of(before[..at], :quantity) * count + quantity / 2
    invariant every figure: Figure {
      total_of(taken, figure) + total_of(kept, figure) == total_of(before[..at], figure)
    }

    invariant every unit: Run {
      alike_in(taken, unit) + alike_in(kept, unit) == alike_in(before[..at], unit)
    }

    invariant is_selection(taken, before[..at]) and is_selection(kept, before[..at])
    invariant is_carried(taken, before[..at], count, quantity, carry)

    spec taken_before = taken
    spec carry_before = carry

    due = carry + i128(run.count) * count
    carry = due % quantity
    leaving = Int(due / quantity)
    staying = run.count - leaving
    if leaving > 0 { taken.push(Run { ..run, count: leaving }) }
    if staying > 0 { kept.push(Run { ..run, count: staying }) }
    proof carrying_goes_on(
      before[..at + 1],
      taken_before,
      taken,
      leaving,
      count,
      quantity,
      carry_before,
      carry,
    )
  }

  proof parts_fit(taken, kept, before)
  proof selection_is_even(taken, before)
  proof selection_is_even(kept, before)
  proof carrying_is_fair(taken, before, count, quantity, carry)
  proof selection_is_listed(taken, before, @adjustments)
  proof selection_is_listed(kept, before, @adjustments)
  piece = Units { adjustments: only_listed(@adjustments, taken), runs: taken }
  @adjustments = only_listed(@adjustments, kept)
  @runs = kept
  piece
}

// Returns those of the adjustments that some run has a share of.
fn only_listed(adjustments: [Text], runs: [Run]) -> List<Text> {
  claim never panics
  claim is_subsequence(result, adjustments)
  claim if has_no_repeats(adjustments) { has_no_repeats(result) }
  claim if are_among(runs, adjustments) { are_among(runs, result) }

  if first_lists_all(runs, adjustments) { return copy adjustments }
  listed = listed_ids(runs)
  adjustments.filter(id => listed.has(id))
}

// The claims are written in terms of these definitions, which are never compiled.

spec fn Run.is_like(self, other: Run) -> Bool { @value == other.value and @shares == other.shares }

// Each figure of these units is less than a cent from their exact part of the whole's.
pub spec fn Units.is_fair_part_of(self, whole: Units) -> Bool {
  opaque
  @runs.is_empty() or every figure: Figure {
    is_near(@total(figure), whole.total(figure) * @total(:quantity), whole.total(:quantity))
  }
}

// How many of the units have just the value and the shares of `unit`.
pub spec fn Units.count_like(self, unit: Run) -> Int { alike_in(@runs, unit) }

spec fn alike_in(runs: [Run], unit: Run) -> Int {
  runs.sum(run => if run.is_like(unit) { run.count } else { 0 })
}
