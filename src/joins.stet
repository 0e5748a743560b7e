// Whether a network's moves hold its frames together, which they have to before it's adjusted.

import ./measurements { Measurement }
import ./problem { Problem }

// Refuses frames that no path joins, and then those that are only joined by an unknown angle. The
// frames that it names come first in the order of names, so the list's order doesn't choose them.
internal fn check_joined(moves: [Measurement]) fails Problem {
  claim if fails { fails :not_joined(..) or fails :unknown_angle }
  claim if fails :unknown_angle { moves.any(move => move.has_unknown_angle) }

  starts = moves.map(move => copy move.from)
  first = starts.min() else return
  apart = cut_off_from(first, moves, _ => true)
  if starts.filter(frame => apart.has(frame)).min() is some(second) {
    fail :not_joined(first, second)
  }

  if not moves.any(move => move.has_unknown_angle) { return }
  swinging = cut_off_from(first, moves, move => not move.has_unknown_angle)
  if not swinging.is_empty() { fail :unknown_angle }
}

// The frames that no path of the chosen moves leads to, though each may be followed either way.
fn cut_off_from(start: Str, moves: [Measurement], is_chosen: fn(Measurement) -> Bool) -> Set<Text> {
  var unreached = Set<Text>(), neighbors = Map<Text, List<Text>>()
  for move in moves {
    unreached.extend([move.from, move.to])
    if not is_chosen(move) { continue }
    neighbors.get_or_insert(move.from, []).push(move.to)
    neighbors.get_or_insert(move.to, []).push(move.from)
  }

  var waiting: List<Text> = [start]
  unreached.swap_remove(start)
  while waiting.pop() is some(frame) {
    decreases waiting.size + unreached.size

    for next in neighbors.get(frame) else [] {
      if unreached.swap_remove(next) { waiting.push(next) }
    }
  }

  unreached
}
