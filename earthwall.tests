import ./samples { draw, mud, sample_materials, sample_standards, thicknesses, wall_of }

test "a new wall is as it was surveyed" {
  wall = wall_of("94 c#")
  expect thicknesses(wall) == [29, 24, 3, 0]
  expect wall.surface().map(place => place.is_exposed) == [false, false, true, false]
  expect wall.surface().map(place => place.loss) == [0, 5, 9, 0]
  expect wall.coats_at(1) == [Coat { mix: mud, thickness: 4, season: 0 }]
  expect wall.coats_at(2).is_empty()
  expect wall.coats_at(4) fails :no_such_place(4)
}

test "a map has to fill its rectangle" {
  survey = Survey { ..draw("99 99"), height: 3 }
  expect Wall.new(survey, sample_materials, sample_standards) fails :wrong_map_size(6)
}

test "plaster has to be of a known mix, and bare brick needs none" {
  no_mixes = Materials { ..sample_materials, mixes: [] }
  expect Wall.new(draw("z1"), no_mixes, sample_standards) fails :no_such_mix(0)
  expect Wall.new(draw("z#"), no_mixes, sample_standards) succeeds
}
