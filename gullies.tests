import random
import ./earthwall { Wall }
import ./jobs { Job }
import ./materials { Material, Materials }
import ./samples {
  aimed, calm, draw, dry_site, losses, masonry, mud, sample_materials, sample_rates,
  sample_standards, spout_at, wall_of, work,
}
import ./survey { Section, Spout, Standards, Survey, Surveyed }
import ./trials { draw_trial }
import ./weather { Storm }

fn surveyed_gullies(drawing: Str) -> List<(Int, List<Size>)> {
  wall_of(drawing).gullies().map(gully => (gully.depth, gully.places))
}

test surveyed_gullies {
  // A gully is at least 3 deep here.
  "979"               => []
  "969"               => [(3, [1])]
  // It can wind and branch, and the deepest is listed first.
  "69699 96999 96991" => [(8, [14]), (3, [0, 2, 6, 11])]
  // Its depth is that of its deepest place, wherever that is.
  "969 929 959"       => [(7, [1, 4, 7])]
  // It doesn't wrap around the wall's edge.
  "995 599"           => [(4, [2]), (4, [3])]
  // Even wear isn't a gully, and nor is an opening or a thinner part of the wall.
  "999 111"           => []
  "9#9 ### 1#1"       => []
  "zaz"               => []
  // Openings don't count toward the row's median.
  "##95#"             => [(4, [3])]
}

test "a place that's alone in its row is never a gully" {
  sound = masonry([(100, 20)])[0]
  places: List<Surveyed> = [:opening, sound, :opening, sound, sound, sound]
  var wall = dry_site.wall(places, [Spout { ..spout_at(1, 0), roof_area: 10 }], height: 2)
  wall.run_season([Storm { ..calm, roof_rain: 10 }])
  expect losses(wall) == [0, 10, 0, 0, 10, 0]
  expect wall.priorities().map(priority => priority.place) == [4, 1]
  expect wall.gullies().map(gully => (gully.places, gully.depth)) == [([4], 10)]
}

test "a surveyed channel in plaster that's thicker than sound is taken for design" {
  var wall = dry_site.wall(masonry([(100, 60), (100, 20), (100, 60)]))
  expect wall.priorities().is_empty() and wall.gullies().is_empty()
  expect work(edit wall, [aimed(mud, 100, :whole_wall(5))]) == [(15, 0, [(0, 5), (1, 5), (2, 5)])]
  expect wall.priorities().is_empty() and wall.gullies().is_empty()
}

test "a slight drip over many columns cuts their left end, though one heavy storm doesn't" {
  wide = Spout { ..spout_at(0, 0), width: 5 }
  var dripped_on = dry_site.wall(masonry(List.filled(5, (100, 20))), [wide])
  var drenched = dripped_on.duplicate()
  dripped_on.run_season(List.filled(50, Storm { ..calm, roof_rain: 2 }))
  expect losses(dripped_on) == [5, 5, 0, 0, 0]
  expect dripped_on.gullies().map(gully => gully.places) == [[0, 1]]

  drenched.run_season([Storm { ..calm, roof_rain: 100 }])
  expect losses(drenched) == [2, 2, 2, 2, 2] and drenched.gullies().is_empty()
}

test "a gully that no water has reached is blamed on none" {
  var wall = wall_of("95999", [spout_at(4, 0)])
  wall.run_season([Storm { ..calm, roof_rain: 10 }])
  expect wall.gullies() == [Gully { places: [1], depth: 4, sources: [] }]
}

test "each gully is linked to its own spout, and to the rain that joined it" {
  var wall = wall_of("99999 99999", [spout_at(4, 1), spout_at(1, 0)])
  wall.run_season([Storm { ..calm, roof_rain: 45 }, Storm { ..calm, facade_rain: 10 }])
  gullies = wall.gullies()
  expect gullies.map(gully => gully.places) == [[1, 6], [9]]
  expect gullies[0].sources
    == [Share { source: :spout(1), fraction: 0.75 }, Share { source: :rain, fraction: 0.25 }]
  expect gullies[1].sources.map(share => share.source) == [:spout(0), :rain]
}

test "a gully that captures a spout's water is linked to that spout, however far off it is" {
  var wall = wall_of("99999 98999 99899 99959 99959", [spout_at(0, 0)])
  wall.run_season([Storm { ..calm, roof_rain: 10 }])
  expect wall.gullies()
    == [Gully { places: [18, 23], depth: 5, sources: [Share { source: :spout(0), fraction: 1.0 }] }]
}

test "damp has its share of a gully at the base, over all the seasons" {
  // Only the middle of the top row stands on the ground.
  var wall = wall_of("9#9#9 ##9##", [spout_at(2, 0)])
  wall.run_season([Storm { ..calm, roof_rain: 10, ground_damp: 1000, dry_days: 9 }])
  wall.run_season([Storm { ..calm, roof_rain: 10 }])
  expect wall.gullies().map(gully => gully.sources.map(share => share.source))
    == [[:ground, :spout(0)]]
}

test "water that only pours through a hole isn't blamed for it" {
  // The first spout wears the middle place right through. Then it's moved, and the second gets
  // there.
  var wall = wall_of("9a9 ###", [spout_at(1, 0), spout_at(0, 1)])
  wall.run_season([Storm { ..calm, roof_rain: 50 }])
  wall.replace_spout(0, spout_at(0, 1))
  wall.replace_spout(1, spout_at(1, 0))
  wall.run_season([Storm { ..calm, roof_rain: 950, ground_damp: 1000, dry_days: 9 }])
  expect wall.gullies().map(gully => gully.sources)
    == [[Share { source: :spout(0), fraction: 1.0 }]]
  expect wall.priorities().map(priority => priority.source) == [:spout(0)]
}

test "the water that breaks through is only blamed for what was left" {
  // The middle place withstands 50 units of water, and the rain takes 40 of those.
  var wall = wall_of("zaz", [spout_at(1, 0)])
  wall.run_season([Storm { ..calm, facade_rain: 40 }, Storm { ..calm, roof_rain: 960 }])
  expect wall.surface().map(place => place.thickness) == [26, 0, 26]
  expect wall.priorities()[0].source == :rain
}

test "a trickle isn't blamed for a hole that a torrent made" {
  // The middle place withstands 50 units of water. The trickle brings 50, and the torrent 950.
  (trickle, torrent) = (spout_at(1, 0), Spout { ..spout_at(1, 0), roof_area: 19 })
  standards = Standards { ..sample_standards, gully_depth: 1 }
  survey = Survey { ..draw("zaz"), spouts: [trickle, torrent] }
  var wall = Wall.new(survey, sample_materials, sample_rates, standards)
  wall.run_season([Storm { ..calm, roof_rain: 50 }])
  expect wall.gullies()[0].sources.map(share => (share.source, share.fraction.to_fixed(9)))
    == [(:spout(1), "0.950000000"), (:spout(0), "0.050000000")]
}

test "a gully is blamed on the water that cut it, and not on what later ran over its hard floor" {
  // The first spout takes all 9 units of mud. The second brings more water, and takes 3 of brick.
  var wall = wall_of("999", [spout_at(1, 0), Spout { ..spout_at(1, 0), roof_area: 0 }])
  wall.run_season([Storm { ..calm, roof_rain: 90 }])
  wall.replace_spout(0, Spout { ..spout_at(1, 0), roof_area: 0 })
  wall.replace_spout(1, spout_at(1, 0))
  wall.run_season([Storm { ..calm, roof_rain: 150 }])
  expect wall.priorities()[0].source == :spout(0)
  expect wall.gullies()[0].sources
    == [Share { source: :spout(0), fraction: 0.75 }, Share { source: :spout(1), fraction: 0.25 }]
}

test "each spout's share is the part of the gully that it was seen to cut" {
  seed = each(0..300)
  var rng = random.new(seed)
  materials = draw_trial(seed).materials
  shut = Spout { ..spout_at(1, 0), roof_area: 0 }
  places = List<Surveyed>.filled(3, :masonry(Section { brick: 300, plaster: 9, mix: 0 }))
  survey = Survey { width: 3, height: 1, places, spouts: [shut, shut, shut] }
  var wall = Wall.new(survey, materials, sample_rates, sample_standards)
  for mix in 0..materials.mixes.size {
    _ = wall.repair(Job { mix, plaster: 999, scope: :whole_wall(rng.below(40)) })
  }

  // The spouts take turns, and the gully is measured after each.
  var cuts = List<Int>()
  for index in 0..3 {
    wall.replace_spout(index, spout_at(1, 0))
    wall.run_season([Storm { ..calm, roof_rain: 300 + rng.below(3000) }])
    wall.replace_spout(index, shut)
    cuts.push(wall.surface()[1].loss - cuts.sum())
  }

  // Only whole units can be measured, which can put a cut and the depth out by one each.
  gully = wall.gullies()[0]
  for index, cut in cuts {
    fraction = gully.sources.first_where(share => share.source == :spout(index))?.fraction else 0.0
    expect (fraction * F64(gully.depth) - F64(cut)).abs() < 2.0
  }
}

test "the slightest wear on the hardest plaster has a share" {
  hardest = Material { ..sample_materials.brick, resistance: 1_000_000_000_000 }
  survey = Survey { ..draw("959"), spouts: [spout_at(1, 0)] }
  materials = Materials { ..sample_materials, mixes: [hardest] }
  var wall = Wall.new(survey, materials, sample_rates, sample_standards)
  wall.run_season([Storm { ..calm, roof_rain: 1 }])
  expect wall.gullies()[0].sources == [Share { source: :spout(0), fraction: 1.0 }]
}
