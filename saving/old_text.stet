// Chooses the order of a line's adjustments, for text that an earlier version saved without it.
// Nothing that today's version saves comes here.
//
// Each run lists its shares in order, but that may leave a choice, since two adjustments of under a
// cent a unit can be on different runs. Charges then come as early as they can, which leaves a
// cancellation less to release.

import ../units { Run }

// What the runs tell of one adjustment. `next` has the position of each that follows it on a run.
type Node { is_charge: Bool, is_before_charge: Bool = false, next: List<Int> = [] }

// Returns the ids of the runs' adjustments. Each run's own order is kept, unless the text was
// edited so that they disagree.
pub fn assumed_sequence(runs: [Run]) -> List<Text> {
  var ids = Map<Text, Int>(), nodes = List<Node>()
  for run in runs {
    var previous: Int? = none
    for share in run.shares {
      at = ids.get_or_insert(share.adjustment, nodes.size)
      if at == nodes.size { nodes.push(Node { is_charge: share.amount > 0 }) }
      if previous is some(earlier) { nodes[earlier].next.push(at) }
      previous = at
    }
  }

  // Any order that fits will do for finding the reductions that a charge has to wait for.
  for at in reverse sorted_positions(nodes) {
    nodes[at].is_before_charge =
      nodes[at].next.any(later => nodes[later].is_charge or nodes[later].is_before_charge)
  }

  sorted_positions(nodes).map(at => copy ids.key_at(at))
}

// Returns the nodes' positions, with each one before those that follow it.
fn sorted_positions(nodes: [Node]) -> List<Int> {
  var waiting = List.filled(nodes.size, 0), ready = Heap<Int>(), sorted = List<Int>()
  for node in nodes {
    for later in node.next { waiting[later] += 1 }
  }

  for at, count in waiting {
    if count == 0 { ready.push(at, (a, b) => rank(nodes, a) < rank(nodes, b)) }
  }

  for _ in nodes {
    at = ready.pop((a, b) => rank(nodes, a) < rank(nodes, b)) else break
    sorted.push(at)
    for later in nodes[at].next {
      waiting[later] -= 1
      if waiting[later] == 0 { ready.push(later, (a, b) => rank(nodes, a) < rank(nodes, b)) }
    }
  }

  // Any that still wait are on runs that disagree, so any order will do.
  for at, count in waiting {
    if count > 0 { sorted.push(at) }
  }

  sorted
}

// Of those that could come next, the lowest does. Charges are dealt from the first units onward,
// and reductions from the last ones back, so that's the likelier order among their own kind.
fn rank(nodes: [Node], at: Int) -> (Int, Int) {
  if nodes[at].is_charge { return (0, at) }
  (if nodes[at].is_before_charge { 1 } else { 2 }, -at)
}
