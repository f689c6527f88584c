import ./materials { Material }
import ./samples {
  draw, mud, calm, sample_materials, sample_rates, sample_standards, spout_at, thicknesses, wall_of,
}

test "a new wall is as it was surveyed" {
  wall = wall_of("94 c#")
  expect thicknesses(wall) == [29, 24, 3, 0]
  expect wall.surface().map(place => place.is_exposed) == [false, false, true, false]
  expect wall.surface().map(place => place.loss) == [0, 5, 9, 0]
  expect wall.coats_at(1) == [Coat { mix: mud, thickness: 4, season: 0 }]
  expect wall.coats_at(2).is_empty()
  expect wall.coats_at(4) fails :no_such_place(4)
}

test "a map has to fill its rectangle" {
  survey = Survey { ..draw("99 99"), height: 3 }
  expect Wall.new(survey, sample_materials, sample_rates, sample_standards) fails :wrong_map_size(6)
}

test "plaster has to be of a known mix, and bare brick needs none" {
  no_mixes = Materials { ..sample_materials, mixes: [] }
  expect Wall.new(draw("z1"), no_mixes, sample_rates, sample_standards) fails :no_such_mix(0)
  expect Wall.new(draw("z#"), no_mixes, sample_rates, sample_standards) succeeds
}

test "a spout has to land on the wall" {
  expect wall_of("99 99", [spout_at(1, 1), spout_at(2, 0)]) fails :spout_off_wall(1)
  expect wall_of("99 99", [spout_at(0, 2)]) fails :spout_off_wall(0)

  var wall = wall_of("99 99", [spout_at(1, 1)])
  expect wall.replace_spout(0, Spout { ..spout_at(1, 1), width: 2 }) fails :spout_off_wall(0)
  expect wall.replace_spout(1, spout_at(0, 0)) fails :no_such_spout(1)
}

test "rain gathers as it runs down, and wears the foot most" {
  var wall = wall_of("9# 99 99")
  wall.run_season([Storm { ..calm, facade_rain: 10 }])
  expect thicknesses(wall) == [28, 0, 27, 28, 26, 27]
}

test "a spout cuts a channel, which then draws the rain from either side" {
  var wall = wall_of("999 999 999", [spout_at(1, 1)])
  wall.run_season([Storm { ..calm, roof_rain: 20 }])
  expect thicknesses(wall) == [29, 29, 29, 29, 27, 29, 29, 27, 29]
  expect wall.runoff_from(0) == [0, 4, 7]
  expect wall.runoff_from(9) fails :no_such_place(9)

  wall.run_season([Storm { ..calm, facade_rain: 10 }])
  expect thicknesses(wall) == [28, 28, 28, 28, 23, 28, 28, 20, 28]
}

test "a mended spout does no more harm" {
  var wall = wall_of("9 9", [spout_at(0, 0)])
  wall.replace_spout(0, Spout { ..spout_at(0, 0), spill_per_mille: 0 })
  wall.run_season([Storm { ..calm, roof_rain: 1000 }])
  expect thicknesses(wall) == [29, 29]
}

test "rising damp crumbles the base as it dries" {
  var wall = wall_of("9 9 9 9 9")
  wall.run_season([Storm { ..calm, ground_damp: 1000, dry_days: 4 }])
  expect thicknesses(wall) == [29, 29, 28, 28, 27]
  expect wall.surface().map(place => place.damp) == [0, 0, 0, 200, 400]
}

test "slight damp adds up over many storms" {
  // The ground keeps the mud at 90 thousandths, which wears it by 0.9 of a unit of water a day.
  var wall = wall_of("9")
  wall.run_season(List.filled(100, Storm { ..calm, ground_damp: 290, dry_days: 1 }))
  expect thicknesses(wall) == [20]
}

test "brick dries once the coat that sealed it has crumbled" {
  // The coat never dries, and lasts one day. Brick dries in ten, and loses one unit meanwhile.
  sealing = Material { resistance: 10, damp_fade: 0, daily_drying: 0 }
  materials = Materials { ..sample_materials, mixes: [sealing] }
  var wall = Wall.new(draw("1"), materials, sample_rates, sample_standards)
  wall.run_season([Storm { ..calm, ground_damp: 1000, dry_days: 270 }])
  expect wall.surface().map(place => (place.brick, place.damp)) == [(19, 0)]
}

test "the wall is dampest where a spout's water pools" {
  var wall = wall_of("zzzz", [spout_at(1, 0)])
  wall.run_season([Storm { ..calm, roof_rain: 900 }])
  expect wall.surface().map(place => place.damp) == [300, 600, 300, 0]
}

test "a copy keeps the date and the masons' minimum, and then goes its own way" {
  var original = wall_of("n9")
  for _ in 0..2 { original.run_season([]) }

  var mended = original.duplicate()
  expect mended.priorities().map(priority => priority.defect) == [:too_thin]
  _ = mended.repair(Job { mix: mud, plaster: 1, scope: :thin_places })
  expect mended.coats_at(0) == [Coat { mix: mud, thickness: 1, season: 2 }]
  expect original.coats_at(0).is_empty()
}
