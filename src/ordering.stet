// The order in which a network's frames are taken out of its equations.

import ./graph { Link }

// A frame's count of neighbors, its tie break and its number.
type Entry = (Int, Size, Size)

// Gives each frame its place in the order. Taking a frame out joins all of its neighbors to each
// other, so the one that has fewest goes next. This is known as the minimum degree order.
// Of frames that tie, the one with the lowest of `tie_breaks` goes first.
internal fn elimination_places(frames: Size, links: [Link], tie_breaks: [Size]) -> List<Size> {
  proved require tie_breaks.size == frames and every link in links { link.is_among(frames) }

  claim result.size == frames and every place in result { place < frames }

  var neighbors = List.filled(frames, Set<Size>())
  for link in links {
    invariant are_among(neighbors, frames)

    if link.from == link.to { continue }
    neighbors[link.from].add(link.to)
    neighbors[link.to].add(link.from)
  }

  // A frame is queued again whenever its count changes, and its older entries are passed over.
  var queue = Heap<Entry>(), places = List<Size>.filled(frames, 0)
  var is_placed = List.filled(frames, false)
  for frame in 0..frames {
    queue.push((neighbors[frame].size, tie_breaks[frame], frame), comes_first)
  }

  for place in 0..frames {
    invariant are_among(neighbors, frames) and every entry in queue.items() { entry.2 < frames }

    while queue.pop(comes_first) is some((count, _, frame)) {
      if is_placed[frame] or count != neighbors[frame].size { continue }
      (places[frame], is_placed[frame]) = (place, true)
      around = replace(edit neighbors[frame], Set())
      for neighbor in around {
        invariant are_among(neighbors, frames) and every entry in queue.items() { entry.2 < frames }

        neighbors[neighbor].add_all(around)
        neighbors[neighbor].swap_remove(neighbor)
        neighbors[neighbor].swap_remove(frame)
        queue.push((neighbors[neighbor].size, tie_breaks[neighbor], neighbor), comes_first)
      }

      break
    }
  }

  places
}

spec fn are_among(neighbors: [Set<Size>], frames: Int) -> Bool {
  neighbors.size == frames and every around in neighbors {
    every frame in around { frame < frames }
  }
}

fn comes_first(a: Entry, b: Entry) -> Bool { a < b }
