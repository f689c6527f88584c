// Finds the gullies in a wall, and the water that cut each one.

import ./place { Place }
import ./sources { Share, Source, Tally, is_named_in }
import ./survey { PositiveThickness, Side }

// Places that touch, at a side or a corner, and are each worn well below the rest of their row.
pub data Gully {
  // In the survey's order, so its head comes first.
  places: List<Size>,
  // At its deepest, compared with the rest of that row.
  depth: Int,
  // The water that has worn these places more than the rest of their rows, since they were last
  // made good, largest share first. If none has, it's all the water that has worn them. It's empty
  // for a gully that was in the survey or only missed an even coat, until some water wears it.
  sources: List<Share>,
}

// Says that a gully names only sources that its own places blame, and names one if they blame any.
pub spec fn has_true_sources(gully: Gully, places: [Place]) -> Bool {
  every source: Source {
    if is_blamed_in(source, gully.places, places) {
      not gully.sources.is_empty()
    } else {
      not is_named_in(source, gully.sources)
    }
  }
}

spec fn is_blamed_in(source: Source, members: [Size], places: [Place]) -> Bool {
  any at in members { at < places.size and places[at].worn_by.blames(source) }
}

// Returns the deepest first.
pub fn find_gullies(places: [Place], width: Side, gully_depth: PositiveThickness) -> List<Gully> {
  claim every gully in result { has_true_sources(gully, places) }
  claim every later in 0..result.size {
    every earlier in 0..later { result[earlier].depth >= result[later].depth }
  }

  depths = depths_of(places, width)
  var is_waiting = depths.map(depth => depth >= gully_depth), gullies = List<Gully>()

  // Only a row that a gully crosses needs its medians.
  usual_wear = List.filled_by(places.size / width, row => {
    (start, end) = (row * width, (row + 1) * width)
    if is_waiting[start..end].has(true) { median_wear_in(places[start..end]) } else { Tally.new() }
  })

  for head in 0..places.size {
    if not is_waiting[head] { continue }
    members = take_connected(edit is_waiting, width, head)
    gullies.push(gully_of(members, places, width, depths, usual_wear))
  }

  gullies.sort_by(gully => -gully.depth)
  gullies
}

// Returns whether each place is part of a gully.
pub fn mark_gullies(places: [Place], width: Side, gully_depth: PositiveThickness) -> List<Bool> {
  depths_of(places, width).map(depth => depth >= gully_depth)
}

fn gully_of(
  take members: List<Size>,
  places: [Place],
  width: Side,
  depths: [Int],
  usual_wear: [Tally],
) -> Gully {
  claim result.places == old members and has_true_sources(result, places)
  claim every at in result.places { at < depths.size and depths[at] <= result.depth }
  claim any at in result.places { at < depths.size and depths[at] == result.depth }

  var all_wear = Tally.new(), extra_wear = Tally.new(), depth = depths[members[0]]
  for done, at in members {
    invariant every source: Source {
      all_wear.blames(source) == is_blamed_in(source, members[..done], places)
        and if extra_wear.blames(source) { all_wear.blames(source) }
    }

    all_wear.add_all(places[at].worn_by)
    extra_wear.add_extra(places[at].worn_by, usual_wear[at / width])
    depth = max(depth, depths[at])
  }

  sources = if extra_wear.is_empty() { all_wear.shares() } else { extra_wear.shares() }
  Gully { places: members, depth, sources }
}

fn median_wear_in(row: [Place]) -> Tally {
  var tallies = List<read Tally>()
  for place in row {
    if not place.is_opening { tallies.push(place.worn_by) }
  }

  Tally.median_of(tallies)
}

fn depths_of(places: [Place], width: Side) -> List<Int> {
  places.chunks(width).list().flat_map(row => depths_in(row))
}

// Returns how much more each place has lost than the median of its row. Measuring loss, and not
// thickness, keeps a recess in the design from counting, and the median discounts even wear.
fn depths_in(row: [Place]) -> List<Int> {
  losses = row.filter_map(place => if place.is_opening { none } else { place.loss() }).sorted()
  row.map(place => if place.is_opening { 0 } else { place.loss() - losses[(losses.size - 1) / 2] })
}

// Returns the waiting places that are connected to `start`, in order, and marks them as done.
fn take_connected(edit is_waiting: [Bool], width: Side, start: Size) -> List<Size> {
  height = is_waiting.size / width
  var found: List<Size> = [start], visited = 0
  is_waiting[start] = false
  while visited < found.size {
    (row, column) = (found[visited] / width, found[visited] % width)
    visited += 1
    for near_row in max(row - 1, 0)..min(row + 2, height) {
      for near_column in max(column - 1, 0)..min(column + 2, width) {
        near = near_row * width + near_column
        if replace(edit is_waiting[near], false) { found.push(near) }
      }
    }
  }

  found.sort()
  found
}
