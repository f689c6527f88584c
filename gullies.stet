// Finds the gullies in a wall, and the water that cut each one.

import ./place { Place }
import ./sources { Share, Tally }
import ./survey { PositiveThickness, Side }

// Places that touch, at a side or a corner, and are each worn well below the rest of their row.
pub data Gully {
  // In the survey's order, so its head comes first.
  places: List<Size>,
  // At its deepest, compared with the rest of that row.
  depth: Int,
  // The water that has worn these places since they were last made good, largest share first. It's
  // empty for a gully that was in the survey, until some water wears it.
  sources: List<Share>,
}

// Returns the deepest first.
pub fn find_gullies(places: [Place], width: Side, gully_depth: PositiveThickness) -> List<Gully> {
  depths = places.chunks(width).list().flat_map(row => depths_in(row))
  var is_waiting = depths.map(depth => depth >= gully_depth), gullies = List<Gully>()
  for head in 0..places.size {
    if not is_waiting[head] { continue }
    members = take_connected(edit is_waiting, width, head)
    var tally = Tally.new(), depth = depths[head]
    for at in members {
      tally.add_all(places[at].worn_by)
      depth = max(depth, depths[at])
    }

    gullies.push(Gully { places: members, depth, sources: tally.shares() })
  }

  gullies.sort_by(gully => -gully.depth)
  gullies
}

// Returns how much more each place has lost than the median of its row. Measuring loss, and not
// thickness, keeps a recess in the design from counting, and the median discounts even wear.
fn depths_in(row: [Place]) -> List<Int> {
  losses = row.filter_map(place => if place.is_opening { none } else { place.loss() }).sorted()
  row.map(place => if place.is_opening { 0 } else { place.loss() - losses[(losses.size - 1) / 2] })
}

// Returns the waiting places that are connected to `start`, in order, and marks them as done.
fn take_connected(edit is_waiting: [Bool], width: Side, start: Size) -> List<Size> {
  height = is_waiting.size / width
  var found: List<Size> = [start], visited = 0
  is_waiting[start] = false
  while visited < found.size {
    (row, column) = (found[visited] / width, found[visited] % width)
    visited += 1
    for near_row in max(row - 1, 0)..min(row + 2, height) {
      for near_column in max(column - 1, 0)..min(column + 2, width) {
        near = near_row * width + near_column
        if replace(edit is_waiting[near], false) { found.push(near) }
      }
    }
  }

  found.sort()
  found
}
