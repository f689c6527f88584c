import ./earthwall { Wall }
import ./samples { draw, places_of, sample_materials, sample_rates, sample_standards, spout_at }
import ./weather { Rates }

fn path(drawing: Str, start: Size, turning_depth: Thickness) -> List<Size> {
  rates = Rates { ..sample_rates, turning_depth }
  Wall.new(draw(drawing), sample_materials, rates, sample_standards).runoff_from(start)
}

test path {
  // It runs straight down a flat wall, and turns into the deeper of two hollows.
  "999 999 999", 1, 0 => [1, 4, 7]
  "999 897 999", 1, 0 => [1, 5, 8]
  // A hollow has to be deep enough to turn it.
  "999 799", 1, 1     => [1, 3]
  "999 799", 1, 2     => [1, 4]
  // Ties go to each side in turn.
  "999 595", 1, 0     => [1, 5]
  "9999 9595", 2, 0   => [2, 5]
  // It doesn't wrap around the wall's edge.
  "991 999", 0, 0     => [0, 3]
  "99 99 19", 1, 0    => [1, 3, 4]
  // It never turns into an opening, and drips straight through one that's in its way.
  "99 9#", 0, 0       => [0, 2]
  "99 #1 91", 0, 0    => [0, 2, 4]
}

test "all of a storm's water reaches the ground" (storm: Storm, turning_depth: Thickness) {
  var places = places_of("#9#9 9719 3#95 9c99")
  spouts = [Spout { ..spout_at(1, 0), width: 3, roof_area: 7, spill_per_mille: 500 }]
  drainage = Drainage.new(places, 4, turning_depth)
  at_foot = drainage.run(edit places, storm, spouts, sample_materials)
  expect at_foot.size == 4
  expect at_foot.sum(flow => flow.water) == 13 * storm.facade_rain + 7 * storm.roof_rain / 2
}
