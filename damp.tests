import random
import ./layers { Coat, Layers }
import ./place { Work }
import ./samples {
  Site, calm, dry_site, masonry, mud, places_of, sample_materials, sample_rates, shea,
}
import ./trials { Trial, draw_trial, take_step }

fn damp_in(drawing: Str, levels: [PerMille]) -> List<Int> {
  var places = places_of(drawing)
  ground = levels.map(damp => Ground { damp, damp_from: Proportions.all_rising() })
  raise_damp(edit places, ground.size, ground, sample_materials)
  places.map(place => Int(place.damp))
}

test "damp fades as it climbs and spreads" {
  expect damp_in("999 999 999", [0, 700, 0]) == [0, 100, 0, 100, 300, 100, 300, 500, 300]
}

test "it fades faster in bare brick, which breathes better" {
  expect damp_in("z z z", [700]) == [0, 100, 400]
}

test "it goes around an opening, and not through it" {
  expect damp_in("99 9#", [700, 1000]) == [300, 100, 500, 0]
}

test "runoff wets the ground, until it's saturated" {
  storm = Storm { ..calm, ground_damp: 300 }
  levels = [0, 500, 701, 1 << 56].map(runoff => Int(ground_damp(storm, runoff, sample_rates)))
  expect levels == [300, 800, 1000, 1000]
}

test "the sum over days is what counting them gives" (damp: PerMille, drying: PerMille, days: u8) {
  var total = 0
  for day in 0..Int(days) { total += max(damp - drying * day, 0) }
  expect damp_days(damp, drying, days) == total
}

// Returns what's left of some places once they've dried for each of some spells in turn.
fn dried(take places: List<Place>, spells: [Days], trial: Trial) -> List<(Layers, PerMille)> {
  for days in spells { dry_out(edit places, days, trial.rates, trial.materials) }
  places.map(place => (place.layers, place.damp))
}

test "a dry spell does what its days would, one by one" {
  seed = each(0..200)
  trial = draw_trial(seed)
  var rng = random.new(seed)
  var places = trial.survey.places.map(surveyed => Place.new(surveyed, trial.standards))
  for edit place in places {
    if place.is_opening { continue }
    place.damp = rng.below(1001)
    for _ in 0..rng.below(4) {
      mix = rng.below(trial.materials.mixes.size)
      thickness = 1 + rng.below(3)
      place.add_coat(Coat { mix, thickness, season: 0 }, Work { urgent: thickness })
    }
  }

  days = rng.below(100)
  expect dried(places, [days], trial) == dried(places, List<Days>.filled(days, 1), trial)
}

// Returns the loss and the damp of two places, of which the upper dries ten times as fast.
fn mud_over_shea_after(storms: [Storm]) -> List<(Int, Int)> {
  brick = Material { resistance: 100, damp_fade: 100, daily_drying: 100 }
  mixes = [
    Material { ..brick, resistance: 10 },
    Material { ..brick, resistance: 50, daily_drying: 10 },
  ]
  site = Site {
    ..dry_site,
    materials: Materials { brick, mixes },
    rates: Rates { ..dry_site.rates, damp_wear: 10 },
  }

  var wall = site.wall(masonry([(100, 20)], mud) + masonry([(100, 20)], shea), height: 2)
  wall.run_season(storms)
  wall.surface().map(place => (place.loss, place.damp))
}

const soaking = Storm { ..calm, ground_damp: 1000, dry_days: 1 }

test "dry weather doesn't wet the wall again if it's entered day by day" {
  expect mud_over_shea_after([Storm { ..soaking, dry_days: 90 }]) == [(3, 0), (8, 0)]
  expect mud_over_shea_after([soaking] + List.filled(89, Storm { ..calm, dry_days: 1 }))
    == [(3, 0), (8, 0)]
}

test "any rain or ground damp at all moves the damp that's in the wall" {
  expect mud_over_shea_after([soaking]) == [(0, 700), (0, 890)]
  slight = each(
    Storm { ..calm, facade_rain: 1 },
    Storm { ..calm, roof_rain: 1 },
    Storm { ..calm, ground_damp: 1 },
  )
  expect mud_over_shea_after([soaking, slight]) == [(0, 790), (0, 890)]
}

test "splitting a storm's dry days among storms with no water changes no thickness and no damp" {
  seed = each(0..500)
  whole = draw_trial(seed, :limited)
  var split = copy whole, rng = random.new(seed)
  split.split_dry_days(edit rng)

  var wall = whole.new_wall(), gauged = split.new_wall()
  for index, step in whole.steps {
    take_step(edit wall, step)
    take_step(edit gauged, split.steps[index])
    expect gauged.surface() == wall.surface()
  }
}
