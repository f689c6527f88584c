import ./earthwall { Wall }
import ./materials { Material, Materials }
import ./samples {
  calm, draw, mud, places_of, sample_materials, sample_rates, sample_standards, spout_at, wall_of,
}
import ./survey { Section, Survey, Surveyed }
import ./weather { Rates, Storm }

fn ranking(drawing: Str) -> List<(Size, Defect)> {
  wall_of(drawing).priorities().map(priority => (priority.place, priority.defect))
}

test ranking {
  // Here a blemish is at least 2 deep, and the minimum thickness is 15, which is an o.
  "98#"   => []
  "7on"   => [(2, :too_thin), (1, :exposed_brick), (0, :blemish)]
  // Within a kind, the worst comes first, and then the lowest.
  "5an1"  => [(1, :too_thin), (2, :too_thin), (3, :blemish), (0, :blemish)]
  "5 9 5" => [(2, :blemish), (0, :blemish)]
}

test "a thin place comes first even if it looks perfect" {
  var places = places_of("1")
  perfect = Surveyed.masonry(Section { brick: 5, plaster: 9, mix: mud })
  places.push(Place.new(perfect, sample_standards))
  expect rank(places, sample_standards).map(each => (each.place, each.plaster)) == [(1, 1), (0, 8)]
}

test "a priority says what it needs, and what wore it" {
  var wall = wall_of("9ak", [spout_at(0, 0)])
  wall.run_season([Storm { ..calm, roof_rain: 30 }])
  expect wall.priorities() == [
    Priority { place: 1, defect: :too_thin, shortfall: 14, plaster: 14, source: none },
    Priority { place: 2, defect: :too_thin, shortfall: 4, plaster: 9, source: none },
    Priority { place: 0, defect: :blemish, shortfall: 0, plaster: 3, source: :spout(0) },
  ]
}

test "of sources that did equal harm, a priority names the rain, then the ground, then a spout" {
  // Each source takes two units of plaster.
  mud_mix = Material { resistance: 1, damp_fade: 0, daily_drying: 0 }
  survey = Survey { ..draw("9"), spouts: [spout_at(0, 0), spout_at(0, 0)] }
  materials = Materials { ..sample_materials, mixes: [mud_mix] }
  var wall = Wall.new(survey, materials, Rates { ..sample_rates, damp_wear: 1 }, sample_standards)
  wall.run_season([Storm { ..calm, roof_rain: 2 }])
  expect wall.priorities()[0].source == :spout(0)
  wall.run_season([Storm { ..calm, ground_damp: 1000, dry_days: 2 }])
  expect wall.priorities()[0].source == :ground
  wall.run_season([Storm { ..calm, facade_rain: 2 }])
  expect wall.priorities()[0].source == :rain
}
