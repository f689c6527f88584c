// Raises moisture from the ground into the wall, and lets it crumble the surface as it dries.

import ./layers { Wear }
import ./materials { Material, Materials }
import ./place { Place, are_blamed_for_wear, are_worn_from, newly_blames }
import ./sources { Flow, Proportions, Source }
import ./survey { PerMille, Side }
import ./weather { Days, Rates, Storm }

const saturated = 1000

// The ground at the foot of one column, in one storm.
pub data Ground { damp: PerMille, damp_from: Proportions }

// What the ground's damp would have been without the spouts is rising damp, and the rest is theirs.
pub fn wet_ground(storm: Storm, runoff: Flow, rates: Rates) -> Ground {
  claim every index: Size {
    if result.damp_from.blames(:spout_damp(index)) { runoff.carries(:spout(index)) }
  }

  damp = ground_damp(storm, runoff.water, rates)
  rising = ground_damp(storm, runoff.rain(), rates)
  Ground { damp, damp_from: Proportions.of(damp, rising, runoff) }
}

// Returns how damp the ground is where `runoff` has poured onto it.
fn ground_damp(storm: Storm, runoff: Size, rates: Rates) -> PerMille {
  if runoff >= rates.saturating_water { return saturated }
  min(storm.ground_damp + runoff * saturated / rates.saturating_water, saturated)
}

// Draws damp up and sideways from the ground, which has a value for each column. It fades at each
// place that it enters, and a place that's already damper stays so.
pub fn raise_damp(edit places: [Place], width: Side, ground: [Ground], materials: Materials) {
  claim places.size == old places.size
  claim every at, place in places {
    identical(place.layers, (old places)[at].layers)
      and identical(place.worn_by, (old places)[at].worn_by)
  }

  claim are_worn_from(places, old places)

  // Damp only comes from the ground, or from damp that was already in the wall.
  claim every place in places {
    every source: Source {
      if place.damp_from.blames(source) {
        any foot in ground { foot.damp_from.blames(source) }
          or any before in old places { before.damp_from.blames(source) }
      }
    }
  }

  // The first damp to arrive wins a tie, so it comes from below, then the left, and then the right.
  height = places.size / width
  for row in reverse 0..height {
    (start, end) = (row * width, (row + 1) * width)
    for at in start..end {
      if row == height - 1 {
        soak(edit places[at], ground[at - start].damp, ground[at - start].damp_from, materials)
      } else {
        soak(edit places[at], places[at + width].damp, places[at + width].damp_from, materials)
      }
    }

    for at in start + 1..end {
      soak(edit places[at], places[at - 1].damp, places[at - 1].damp_from, materials)
    }

    for at in reverse start..end - 1 {
      soak(edit places[at], places[at + 1].damp, places[at + 1].damp_from, materials)
    }
  }
}

fn soak(edit place: Place, neighbor: PerMille, damp_from: Proportions, materials: Materials) {
  if place.is_opening or neighbor <= place.damp { return }
  incoming = neighbor - place.layers.outer_material(materials).damp_fade
  if incoming > place.damp { (place.damp, place.damp_from) = (incoming, damp_from) }
}

// Dries the wall for some days. Each place crumbles by how damp it is on each of them.
pub fn dry_out(edit places: [Place], days: Days, rates: Rates, materials: Materials) {
  claim are_worn_from(places, old places)
  claim are_blamed_for_wear(places, old places)
  claim every at, place in places { identical(place.damp_from, (old places)[at].damp_from) }
  claim every at, place in places { place.damp <= (old places)[at].damp }
  claim every at, place in places {
    every source: Source {
      if newly_blames(place, (old places)[at], source) {
        (old places)[at].damp_from.blames(source)
          and (old places)[at].damp > 0
          and days > 0
          and rates.damp_wear > 0
      }
    }
  }

  for edit place in places {
    // This test is for speed. Most places are dry, and `dry` does some setting up before it looks.
    if place.damp > 0 { dry(edit place, days, rates, materials) }
  }
}

fn dry(edit place: Place, days: Days, rates: Rates, materials: Materials) {
  claim every source: Source {
    if newly_blames(place, old place, source) {
      (old place).damp_from.blames(source)
        and old place.damp > 0
        and days > 0
        and rates.damp_wear > 0
    }
  }

  var left: Days = days
  while left > 0 and place.damp > 0 {
    invariant left <= days and place.damp <= old place.damp

    spell = days_in_outer_coat(place, left, rates, materials)
    wear = damp_wear(place, spell, rates, materials)
    place.damp = max(place.damp - drying_of(place, materials) * spell, 0)
    place.crumble(wear, materials)
    left -= spell
  }
}

fn drying_of(place: Place, materials: Materials) -> PerMille {
  place.layers.outer_material(materials).daily_drying
}

// Returns how many of these days a place begins with the outer coat that it has now. What's beneath
// that coat then dries at its own rate.
fn days_in_outer_coat(place: Place, days: Days, rates: Rates, materials: Materials) -> Days {
  require days > 0

  if outlasts(place, days - 1, rates, materials) { return days }
  1 + (days - 1).partition_point(before => outlasts(place, before + 1, rates, materials))
}

fn outlasts(place: Place, days: Days, rates: Rates, materials: Materials) -> Bool {
  not place.layers.would_lose_coat(damp_wear(place, days, rates, materials), materials)
}

// Damp is in thousandths, as wear is, so this needs no scaling.
fn damp_wear(place: Place, days: Days, rates: Rates, materials: Materials) -> Wear {
  u64(damp_days(place.damp, drying_of(place, materials), days) * rates.damp_wear)
}

// Adds up the damp at the start of each day.
fn damp_days(damp: PerMille, drying: PerMille, days: Days) -> Size {
  wet_days = if drying == 0 { days } else { min(days, damp.ceil_div(drying)) }
  wet_days * damp - drying * wet_days * (wet_days - 1) / 2
}
