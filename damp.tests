import ./layers { Layers }
import ./samples { calm, places_of, sample_materials, sample_rates }

fn damp_in(drawing: Str, ground: [PerMille]) -> List<Int> {
  var places = places_of(drawing)
  raise_damp(edit places, ground.size, ground, sample_materials)
  places.map(place => Int(place.damp))
}

test "damp fades as it climbs and spreads" {
  expect damp_in("999 999 999", [0, 700, 0]) == [0, 100, 0, 100, 300, 100, 300, 500, 300]
}

test "it fades faster in bare brick, which breathes better" {
  expect damp_in("z z z", [700]) == [0, 100, 400]
}

test "it goes around an opening, and not through it" {
  expect damp_in("99 9#", [700, 1000]) == [300, 100, 500, 0]
}

test "runoff wets the ground, until it's saturated" {
  storm = Storm { ..calm, ground_damp: 300 }
  levels = [0, 500, 701, 1 << 56].map(runoff => Int(ground_damp(storm, runoff, sample_rates)))
  expect levels == [300, 800, 1000, 1000]
}

test "the sum over days is what counting them gives" (damp: PerMille, drying: PerMille, days: u8) {
  var total = 0
  for day in 0..Int(days) { total += max(damp - drying * day, 0) }
  expect damp_days(damp, drying, days) == total
}

// Returns what's left of a place once it has dried for each of some spells in turn.
fn dried(place: Place, damp: PerMille, damp_wear: u8, spells: [Days]) -> (Layers, PerMille) {
  var places: List<Place> = [place]
  places[0].damp = damp
  for days in spells {
    dry_out(edit places, days, Rates { ..sample_rates, damp_wear }, sample_materials)
  }

  (places[0].layers, places[0].damp)
}

test "a dry spell does what its days would, one by one" (damp: PerMille, damp_wear: u8, days: u8) {
  place = places_of("z")[0]
  expect dried(place, damp, damp_wear, [days])
    == dried(place, damp, damp_wear, List<Days>.filled(days, 1))
}
