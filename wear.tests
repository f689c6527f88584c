// Wear that's too slight to take a whole unit, and is kept under new coats.

import random
import ./earthwall { Wall }
import ./jobs { Job }
import ./layers { Coat }
import ./materials { Material, Materials }
import ./samples {
  calm, draw, dry_site, masonry, mud, sample_standards, shea, thicknesses, wall_of,
}
import ./weather { Rates, Storm }

test "an old coat goes on from the wear that it had when it was covered" {
  var wall = dry_site.wall(masonry([(100, 20)], shea))
  wall.run_season([Storm { ..calm, facade_rain: 40 }])
  _ = wall.repair(Job { mix: mud, plaster: 100, scope: :whole_wall(1) })
  wall.run_season([Storm { ..calm, facade_rain: 20 }])
  expect wall.coats_at(0) == [Coat { mix: shea, thickness: 19, season: 0 }]
}

test "damp's wear is kept too, even if it's less than a unit of water" {
  // A day of this damp wears the brick by 0.6 of a unit of water, and a coat by 0.7.
  var wall = wall_of("t")
  damp_day = Storm { ..calm, ground_damp: 360, dry_days: 1 }
  wall.run_season([Storm { ..calm, facade_rain: 49 }, damp_day])
  _ = wall.repair(Job { mix: mud, plaster: 1, scope: :exposed_brick })
  wall.run_season([Storm { ..damp_day, ground_damp: 270 }, Storm { ..calm, facade_rain: 9 }])
  expect thicknesses(wall) == [21]

  // This takes the coat with 0.7 to spare, and the brick only had 0.4 to go.
  wall.run_season([Storm { ..calm, facade_rain: 1 }])
  expect thicknesses(wall) == [19]
}

// Returns a place's thickness, and whether it's exposed, after this rain on two new coats. The
// brick has had 90 of the 100 that would take a unit, and the inner coat 40 of its 50.
fn twice_covered_after(facade_rain: Int) -> (Int, Bool) {
  var wall = dry_site.wall(masonry([(100, 0)]))
  wall.run_season([Storm { ..calm, facade_rain: 90 }])
  _ = wall.repair(Job { mix: shea, plaster: 2, scope: :exposed_brick })
  wall.run_season([Storm { ..calm, facade_rain: 40 }])
  _ = wall.repair(Job { mix: mud, plaster: 1, scope: :blemishes })
  expect wall.coats_at(0).map(coat => (coat.mix, coat.thickness)) == [(shea, 2), (mud, 1)]

  wall.run_season([Storm { ..calm, facade_rain }])
  (thicknesses(wall)[0], wall.surface()[0].is_exposed)
}

test twice_covered_after {
  19 => (102, false)
  20 => (101, false)
  79 => (100, true)
  80 => (99, true)
}

test "whenever brick is bare, it has had all the wear that its coats didn't take" {
  var rng = random.new(each(0..500))

  // Each storm's damp comes from the ground alone, and lasts for just one day.
  kinds = List.filled_by(4, _ => Material {
    resistance: 1 + rng.below(8),
    damp_fade: 0,
    daily_drying: 1000,
  })

  materials = Materials { brick: kinds[3], mixes: kinds[..3] }
  rates = Rates { turning_depth: 0, saturating_water: 1_000_000, damp_wear: 1 + rng.below(3) }
  var wall = Wall.new(draw("z"), materials, rates, sample_standards)

  // In thousandths of a unit of water.
  var unspent = 0
  for _ in 0..80 {
    if rng.chance(0.2) {
      job = Job { mix: rng.below(3), plaster: 1 + rng.below(2), scope: :whole_wall(2) }
      unspent -= wall.repair(job) * materials.mixes[job.mix].resistance * 1000
    }

    storm = Storm { ..calm, facade_rain: rng.below(3), ground_damp: rng.below(1001), dry_days: 1 }
    wall.run_season([storm])
    unspent += storm.facade_rain * 1000 + storm.ground_damp * rates.damp_wear

    place = wall.surface()[0]
    if place.thickness == 0 { break }
    if place.is_exposed {
      expect 26 - place.brick == unspent / (materials.brick.resistance * 1000)
    }
  }
}
