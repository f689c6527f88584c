// Traces a storm's water down the facade, and wears the places that it crosses.

import ./materials { Materials }
import ./place { Place, are_blamed_for_wear, are_worn_from, has_landed, newly_blames }
import ./sources { Flow, Source }
import ./survey { Side, Spout, Thickness }
import ./weather { Rain, Storm }

// Where the water goes from each place. The ground counts as one more row, after the last place.
pub type Drainage { pub readonly width: Side, outlets: List<Size> }
  claim every at, next in @outlets { is_step_down(at, next, @width) }

// Says that `next` is one of the three places below `at`.
spec fn is_step_down(at: Int, next: Int, width: Side) -> Bool {
  next / width == at / width + 1 and -1 <= next % width - at % width <= 1
}

// Says that at least one unit of the spout's water lands on the wall in this rain.
pub spec fn spills(spout: Spout, rain: Rain) -> Bool {
  rain * spout.roof_area * spout.spill_per_mille >= 1000
}

// Says that the spout spills in this rain, and that its water could get to a place by moving at
// most one column for each row that it falls.
spec fn could_wet(spout: Spout, rain: Rain, at: Int, width: Side) -> Bool {
  spills(spout, rain) and is_under(spout, at, width)
}

spec fn is_under(spout: Spout, at: Int, width: Side) -> Bool {
  fall = at / width - spout.row
  fall >= 0 and spout.column - fall <= at % width < spout.column + spout.width + fall
}

pub fn Drainage.new(places: [Place], width: Side, turning_depth: Thickness) -> Drainage {
  claim result.width == width

  outlets = List.filled_by(places.size, at => outlet(places, width, turning_depth, at))
  Drainage { width, outlets }
}

// Water seeks the deepest of the three places below it. The back of the wall is taken to be flat,
// so that's the thinnest.
fn outlet(places: [Place], width: Side, turning_depth: Thickness, at: Size) -> Size {
  claim is_step_down(at, result, width)

  below = at + width
  if below >= places.size or places[at].is_opening or places[below].is_opening { return below }

  // The side that's tried first wins a tie. It alternates, so that gullies don't all lean one way.
  (row, column) = (at / width, at % width)
  first_side = if (row + column) % 2 == 0 { -1 } else { 1 }

  var best = below, to_beat = places[below].layers.thickness - turning_depth
  for side in [first_side, -first_side] {
    if not 0 <= column + side < width { continue }
    beside = places[below + side]
    if not beside.is_opening and beside.layers.thickness < to_beat {
      (best, to_beat) = (below + side, beside.layers.thickness)
    }
  }

  best
}

// Returns the places that water crosses from `start` to the foot of the wall. A caller may ask this
// of every place, so it mustn't look at the whole wall, as a Drainage does.
pub fn path_from(
  places: [Place],
  width: Side,
  turning_depth: Thickness,
  start: Size,
) -> List<Size> {
  var path = List<Size>(), at = start
  for _ in start / width..places.size / width {
    path.push(at)
    at = outlet(places, width, turning_depth, at)
  }

  path
}

// Runs a storm's water down the wall, and returns what reached the ground in each column. It
// all follows the surface as it was when the storm began, and wears each place together.
pub fn Drainage.run(
  self,
  edit places: [Place],
  storm: Storm,
  spouts: [Spout],
  materials: Materials,
) -> List<Flow> {
  proved require every spout in spouts { spout.column + spout.width <= @width }
  claim are_worn_from(places, old places)
  claim are_blamed_for_wear(places, old places)
  claim every at, place in places {
    every source: Source {
      if newly_blames(place, (old places)[at], source) {
        could_run_over(source, at, storm, spouts, @width)
      }
    }
  }

  // It leaves the damp alone, and only a spout that spilled has water at the foot.
  claim every at, place in places { identical(place.damp_from, (old places)[at].damp_from) }
  claim every index: Size {
    if has_landed(index, result) {
      index < spouts.size and spills(spouts[index], storm.roof_rain)
    }
  }

  var flows = List.filled_by(places.size + @width, _ => Flow.new())
  for index, spout in spouts { spill(edit flows, @width, index, spout, storm.roof_rain) }

  for at in 0..places.size {
    invariant could_all_run(flows, storm, spouts, @width)

    var flow = replace(edit flows[at], Flow.new())
    if not places[at].is_opening { flow.add(:rain, storm.facade_rain) }
    places[at].wear(flow, materials)
    flows[@outlets[at]].join(flow)
  }

  flows.split_off(places.size)
}

// Says that a source's running water could reach a place in this storm.
pub spec fn could_run_over(
  source: Source,
  at: Int,
  storm: Storm,
  spouts: [Spout],
  width: Side,
) -> Bool {
  match source {
    :rain => storm.facade_rain > 0
    :ground | :spout_damp(_) => false
    :spout(index) => index < spouts.size and could_wet(spouts[index], storm.roof_rain, at, width)
  }
}

spec fn could_all_run(flows: [Flow], storm: Storm, spouts: [Spout], width: Side) -> Bool {
  every at, flow in flows {
    every source: Source {
      if flow.carries(source) { could_run_over(source, at, storm, spouts, width) }
    }
  }
}

// Adds a spout's water to the places on which it lands.
fn spill(edit flows: [Flow], width: Side, index: Size, spout: Spout, rain: Rain) {
  proved require spout.column + spout.width <= width
  claim flows.size == old flows.size
  claim every at, flow in flows {
    every source: Source {
      if flow.carries(source) and not (old flows)[at].carries(source) {
        source == :spout(index) and could_wet(spout, rain, at, width)
      }
    }
  }

  spilled = rain * spout.roof_area * spout.spill_per_mille / 1000
  for offset in 0..spout.width {
    // Units that don't divide evenly go to the columns on the left.
    water = spilled / spout.width + if offset < spilled % spout.width { 1 } else { 0 }
    flows[spout.row * width + spout.column + offset].add(:spout(index), water)
  }
}
