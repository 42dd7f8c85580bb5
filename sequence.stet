// Tells the order in which a line's adjustments were dealt, which a portion doesn't record.
//
// Each run lists its shares in order, but that isn't enough, since two adjustments of under a cent
// a unit may be on different runs. Where their odd cents lie tells which came first: a charge
// starts at the first of the cheapest units, and a reduction at the last of the dearest. That holds
// of a piece too. It only leaves a doubt if the line came back to just what it was worth earlier.

import ./units { Run, Share }

// A run, partway through having its shares applied again.
type Replay { net: Int, to_come: [Share] }

// Returns the ids of the runs' adjustments in order. Each run's own order is kept, unless the text
// that they were read from was edited so that they disagree.
pub fn adjustments_in_order(runs: [Run]) -> Set<Text> {
  var replays = runs.map(run => Replay { net: run.value, to_come: run.shares })

  // For each adjustment, the number of runs on which it waits for another.
  var waiting = Map<Text, Int>()
  for run in runs {
    for at in 1..run.shares.size { waiting.increment(run.shares[at].adjustment) }
  }

  var ids = Set<Text>()
  while next_adjustment(replays, waiting) is some(id) {
    decreases replays.sum(replay => replay.to_come.size)

    ids.add(id)
    for edit replay in replays {
      [share, ..] = replay.to_come else continue
      if share.adjustment != id { continue }
      replay = Replay { net: replay.net + share.amount, to_come: replay.to_come[1..] }
      if replay.to_come is [next, ..] { waiting[next.adjustment] -= 1 }
    }
  }

  ids
}

// Returns none once every share has been applied.
fn next_adjustment(replays: [Replay], waiting: Map<Text, Int>) -> Text? {
  claim if result is some(id) { replays.any(replay => replay.is_at(id)) }

  first_cheapest = try replays.find_min_by(replay => replay.net)
  cheap = replays[first_cheapest]
  dear = replays[(first_cheapest - 1).floor_mod(replays.size)]
  if dear.ready_share(waiting) is some(share) and share.amount < 0 {
    is_charge_first = cheap.ready_share(waiting) is not none and cheap.is_undone_short_of(dear)
    if not is_charge_first { return share.adjustment }
  }

  for step in 0..replays.size {
    replay = replays[(first_cheapest + step) % replays.size]
    if replay.ready_share(waiting) is some(share) { return share.adjustment }
  }

  // The runs disagree, so any order will do.
  replays.first_where(replay => not replay.to_come.is_empty())?.to_come[0].adjustment
}

// Returns the run's next share, unless its adjustment waits for another on some run.
fn Replay.ready_share(self, waiting: Map<Text, Int>) -> read Share? {
  share = try @to_come.first()
  if (waiting.get(share.adjustment) else 0) == 0 { share } else { none }
}

// Whether a charge comes next, and is then taken off by a reduction that doesn't reach the other
// run. Only so can the charge have come before a reduction that starts at the other run.
fn Replay.is_undone_short_of(self, other: Replay) -> Bool {
  [charge, reduction, ..] = @to_come else return false
  charge.amount > 0
    and reduction.amount < 0
    and other.to_come.all(share => share.adjustment != reduction.adjustment)
}

spec fn Replay.is_at(self, adjustment: Text) -> Bool {
  @to_come.size > 0 and @to_come[0].adjustment == adjustment
}
