// Finds the gullies in a wall, and the water that cut each one.

import ./place { Place }
import ./sources { Share, Source, Tally, is_named_in }
import ./survey { PositiveThickness, Side }

// Places that touch, at a side or a corner, and are each worn well below the rest of their row.
pub data Gully {
  // In the survey's order, so its head comes first.
  places: List<Size>,
  // At its deepest, compared with the rest of that row.
  depth: Int,
  // The water that has worn these places since they were last made good, largest share first. It's
  // empty for a gully that was in the survey, until some water wears it.
  sources: List<Share>,
}

// Says that a gully names just the sources that its own places blame.
pub spec fn has_true_sources(gully: Gully, places: [Place]) -> Bool {
  every source: Source {
    is_named_in(source, gully.sources)
      == any at in gully.places { at < places.size and places[at].worn_by.blames(source) }
  }
}

// Returns the deepest first.
pub fn find_gullies(places: [Place], width: Side, gully_depth: PositiveThickness) -> List<Gully> {
  claim every gully in result { has_true_sources(gully, places) }
  claim every later in 0..result.size {
    every earlier in 0..later { result[earlier].depth >= result[later].depth }
  }

  depths = places.chunks(width).list().flat_map(row => depths_in(row))
  var is_waiting = depths.map(depth => depth >= gully_depth), gullies = List<Gully>()
  for head in 0..places.size {
    if not is_waiting[head] { continue }
    gullies.push(gully_of(take_connected(edit is_waiting, width, head), places, depths))
  }

  gullies.sort_by(gully => -gully.depth)
  gullies
}

fn gully_of(take members: List<Size>, places: [Place], depths: [Int]) -> Gully {
  claim result.places == old members and has_true_sources(result, places)
  claim every at in result.places { at < depths.size and depths[at] <= result.depth }
  claim any at in result.places { at < depths.size and depths[at] == result.depth }

  var tally = Tally.new(), depth = depths[members[0]]
  for done, at in members {
    invariant every source: Source {
      tally.blames(source) == any each in members[..done] {
        each < places.size and places[each].worn_by.blames(source)
      }
    }

    tally.add_all(places[at].worn_by)
    depth = max(depth, depths[at])
  }

  Gully { places: members, depth, sources: tally.shares() }
}

// Returns how much more each place has lost than the median of its row. Measuring loss, and not
// thickness, keeps a recess in the design from counting, and the median discounts even wear.
fn depths_in(row: [Place]) -> List<Int> {
  losses = row.filter_map(place => if place.is_opening { none } else { place.loss() }).sorted()
  row.map(place => if place.is_opening { 0 } else { place.loss() - losses[(losses.size - 1) / 2] })
}

// Returns the waiting places that are connected to `start`, in order, and marks them as done.
fn take_connected(edit is_waiting: [Bool], width: Side, start: Size) -> List<Size> {
  height = is_waiting.size / width
  var found: List<Size> = [start], visited = 0
  is_waiting[start] = false
  while visited < found.size {
    (row, column) = (found[visited] / width, found[visited] % width)
    visited += 1
    for near_row in max(row - 1, 0)..min(row + 2, height) {
      for near_column in max(column - 1, 0)..min(column + 2, width) {
        near = near_row * width + near_column
        if replace(edit is_waiting[near], false) { found.push(near) }
      }
    }
  }

  found.sort()
  found
}
