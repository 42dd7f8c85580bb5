// An order whose adjustments have been spread, or any piece of one.

part saving/portion

import ./amounts { Amount, Quantity }
import ./units { Figure, Run, SavedRun, Units, are_positive }

// The units of each line, by the line's id. It can be saved as JSON, and read back.
pub type Portion { pub readonly lines: Map<Text, Units> }

// Some units of a line, to be split off.
pub data Pick { line: Text, quantity: Quantity }

pub type SplitError = unknown_line(Text) | too_few(line: Text, held: Quantity)

pub SplitError is Shown {
  fn text(self) -> Text {
    match self {
      :unknown_line(line) => "there's no line '{line}' to split from"
      :too_few(line, held) =>
        "line '{line}' has only {held.with_noun("unit", "units")} to split off"
    }
  }
}

pub type CancelError = no_share(Text)

pub CancelError is Shown {
  fn text(self) -> Text {
    match self {
      :no_share(adjustment) => "there's no share of '{adjustment}' to cancel"
    }
  }
}

internal fn Portion.new(take lines: Map<Text, Units>) -> Portion { Portion { lines } }

// Returns how many units there are, over all the lines.
pub fn Portion.quantity(self) -> Quantity {
  claim result == @total(:quantity)

  @lines.map((_, units) => units.quantity()).sum()
}

// Returns what the portion was worth before any adjustment.
pub fn Portion.value(self) -> Amount {
  claim result == @total(:value)

  @lines.map((_, units) => units.value()).sum()
}

// Returns what the portion is worth after all of its adjustments, such as the amount to refund.
pub fn Portion.net(self) -> Amount {
  claim result == @total(:net)

  @lines.map((_, units) => units.net()).sum()
}

// Returns what an adjustment adds to the portion. That's negative for a reduction, and 0 for an
// adjustment that it has no part in.
pub fn Portion.share_of(self, adjustment: Str) -> Int {
  claim result == @total(:share(adjustment))

  @lines.map((_, units) => units.share_of(adjustment)).sum()
}

// Removes the picked units, and returns them as a piece that can be split in its turn. Picks of the
// same line add up. A line that's emptied stays behind, with no units.
pub fn Portion.split_off(edit self, picks: [Pick]) -> Portion fails SplitError {
  claim fails == any pick in picks {
    not (old @lines).has(pick.line)
      or picked(picks, pick.line) > (old self).line_total(pick.line, :quantity)
  }

  claim terminates
  claim never panics
  claim if fails { identical(self, old self) }
  claim if succeeds {
    every line: Text { result.line_total(line, :quantity) == picked(picks, line) }
  }

  // The piece and the rest add back to what there was, line by line and as a whole.
  claim if succeeds {
    every line: Text {
      every figure: Figure {
        result.line_total(line, figure) + @line_total(line, figure)
          == (old self).line_total(line, figure)
      }
    }
  }

  claim if succeeds {
    every figure: Figure {
      result.total(figure) + @total(figure) == (old self).total(figure)
    }
  }

  // So do their units: each has just the value and the shares that it had, on one side or the
  // other.
  claim if succeeds {
    every line: Text {
      every unit: Run {
        result.count_like(line, unit) + @count_like(line, unit) == (old self).count_like(line, unit)
      }
    }
  }

  // Each line of the piece is less than a cent from its exact part, in value, net and every share.
  claim if succeeds {
    every line, units in result.lines {
      (old @lines).get(line) is some(whole) and units.is_fair_part_of(whole)
    }
  }

  // Both keep the order of each line's adjustments.
  claim if succeeds {
    every line, units in result.lines {
      (old @lines).get(line) is some(whole)
        and @lines.get(line) is some(rest)
        and units.keeps_order_of(whole)
        and rest.keeps_order_of(whole)
    }
  }

  claim if succeeds {
    every line: Text {
      result.lines.has(line) or @lines.get(line) == (old @lines).get(line)
    }
  }

  counts = @counts_to_take(picks)
  var piece = Map<Text, Units>()
  for line, count in counts {
    invariant every id: Text { piece.has(id) == (counts.has(id) and not _rest.has(id)) }
    invariant every id: Text { piece.has(id) or @lines.get(id) == (old @lines).get(id) }
    invariant every id, units in piece { units.total(:quantity) == counts[id] }
    invariant every id, units in piece {
      every figure: Figure {
        units.total(figure) + @line_total(id, figure) == (old self).line_total(id, figure)
      }
    }

    invariant every figure: Figure {
      grand_total(piece, figure) + @total(figure) == (old self).total(figure)
    }

    invariant every id, units in piece {
      every unit: Run {
        units.count_like(unit) + @count_like(id, unit) == (old self).count_like(id, unit)
      }
    }

    invariant every id, units in piece {
      (old @lines).get(id) is some(whole) and units.is_fair_part_of(whole)
    }

    invariant every id, units in piece {
      (old @lines).get(id) is some(whole)
        and @lines.get(id) is some(rest)
        and units.keeps_order_of(whole)
        and rest.keeps_order_of(whole)
    }

    piece[line] = @lines[line].split_off(count)
  }

  Portion { lines: piece }
}

// Adds up the picks of each line, and checks that it has that many units.
fn Portion.counts_to_take(self, picks: [Pick]) -> Map<Text, Quantity> fails SplitError {
  claim fails == any pick in picks {
    not @lines.has(pick.line) or picked(picks, pick.line) > @line_total(pick.line, :quantity)
  }

  claim if succeeds {
    every line: Text { (result.get(line) else 0) == picked(picks, line) }
  }

  claim if succeeds {
    every line, count in result { @lines.has(line) and count <= @line_total(line, :quantity) }
  }

  var counts = Map<Text, Quantity>()
  for done, pick in picks {
    invariant every line: Text { (counts.get(line) else 0) == picked(picks[..done], line) }
    invariant every line, count in counts {
      @lines.has(line) and count <= @line_total(line, :quantity)
    }

    invariant every earlier in picks[..done] { counts.has(earlier.line) }

    held = (@lines.get(pick.line) else fail :unknown_line(pick.line)).quantity()
    edit count = counts.get_or_insert(pick.line, 0)
    if pick.quantity > held - count { fail :too_few(pick.line, held) }
    count += pick.quantity
  }

  counts
}

// Removes the portion's shares of these adjustments. Nothing is worked out again, so each line
// keeps its other shares, except that a reduction releases what would now take a line below zero.
// Returns the amount to refund, which is negative if more is now owed, and what was released of
// each reduction that released any, by its id.
pub fn Portion.cancel(edit self, ids: [Text]) -> (Int, Map<Text, Amount>) fails CancelError {
  // Whatever the portion has a share of can be cancelled. A refusal names the first id that has
  // none.
  claim succeeds == every id in ids { (old self).total(:share(id)) != 0 }
  claim if fails :no_share(id) { @is_first_without_share(ids, id) }
  claim terminates
  claim if fails or ids.is_empty() { identical(self, old self) }

  // The refund is what the portion's net goes down by. With what's released, it's what those
  // adjustments had added.
  claim if succeeds { result.0 == (old self).total(:net) - @total(:net) }
  claim if succeeds {
    result.0 + result.1.values().sum() == (old self).added_by(Set.of(ids))
  }

  // What's reported as released is just what each of the others no longer takes.
  claim if succeeds {
    every id: Text {
      (result.1.get(id) else 0)
        == if ids.has(id) { 0 } else { @total(:share(id)) - (old self).total(:share(id)) }
    }
  }

  claim if succeeds { are_positive(result.1) }

  // Each line has no share of them, and keeps its quantity, its value and every other charge. A
  // reduction is cut just as far as keeps the line from going below zero at its place in the order.
  claim @lines.keys() == (old @lines).keys()
  claim if succeeds {
    every at in 0..@lines.size {
      @lines.value_at(at).is_cancelled((old @lines).value_at(at), Set.of(ids))
    }
  }

  if @first_without_share(ids) is some(id) { fail :no_share(id) }

  cancelled = Set.of(ids)
  net_before = @net()
  var released = Map<Text, Amount>()
  spec before = @lines.values()
  for at in 0..@lines.size {
    invariant @lines.keys() == (old @lines).keys() and are_positive(released)
    invariant not ids.is_empty() or identical(self, old self)
    invariant every done in 0..at { @lines.value_at(done).is_cancelled(before[done], cancelled) }
    invariant every later in at..@lines.size { @lines.value_at(later) == before[later] }
    invariant every id: Text {
      (released.get(id) else 0)
        == if cancelled.has(id) { 0 } else { @total(:share(id)) - (old self).total(:share(id)) }
    }

    invariant released.values().sum()
      == @total(:net)
        - (old self).total(:net)
        + before[..at].sum(units => units.added_by(cancelled))

    if @lines.value_at(at).lists_any(cancelled) {
      @lines.value_at(at) = @lines.value_at(at).without(cancelled, edit released)
    }
  }

  (net_before - @net(), released)
}

// Adds up every adjustment in one pass, since there may be as many ids as lines.
fn Portion.first_without_share(self, ids: [Text]) -> Text? {
  claim (result is none) == every id in ids { @total(:share(id)) != 0 }
  claim if result is some(id) { @is_first_without_share(ids, id) }

  var shares = Map<Text, Int>()
  for at in 0..@lines.size {
    invariant every id: Text {
      (shares.get(id) else 0) == @lines.values()[..at].sum(units => units.total(:share(id)))
    }

    @lines.value_at(at).add_shares(edit shares)
  }

  ids.first_where(id => (shares.get(id) else 0) == 0)
}

// The claims are written in terms of these definitions, which are never compiled.

pub spec fn Portion.total(self, figure: Figure) -> Int { grand_total(@lines, figure) }

pub spec fn grand_total(lines: Map<Text, Units>, figure: Figure) -> Int {
  lines.values().sum(units => units.total(figure))
}

pub spec fn Portion.line_total(self, line: Text, figure: Figure) -> Int {
  if @lines.get(line) is some(units) { units.total(figure) } else { 0 }
}

pub spec fn Portion.count_like(self, line: Text, unit: Run) -> Int {
  if @lines.get(line) is some(units) { units.count_like(unit) } else { 0 }
}

pub spec fn Portion.added_by(self, ids: Set<Text>) -> Int {
  @lines.values().sum(units => units.added_by(ids))
}

pub spec fn Portion.is_first_without_share(self, ids: [Text], id: Text) -> Bool {
  any at, named in ids {
    named == id
      and @total(:share(id)) == 0
      and every earlier in ids[..at] { @total(:share(earlier)) != 0 }
  }
}

pub spec fn picked(picks: [Pick], line: Text) -> Int {
  picks.sum(pick => if pick.line == line { pick.quantity } else { 0 })
}
