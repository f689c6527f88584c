// What the caller supplies about the rain, and about how water acts on a wall. One unit of water is
// one unit of rain on the area of one place.

import ./survey { PerMille, Thickness }

pub type Rain = Int where 0 <= it <= 100_000
pub type Days = Int where 0 <= it <= 100_000
pub type SaturatingWater = Int where 1 <= it <= 1_000_000_000_000
pub type DampWear = Int where 0 <= it <= 1_000_000_000

pub data Storm {
  // What the wind drives onto each place on the facade.
  facade_rain: Rain,
  // What falls on the same area of roof.
  roof_rain: Rain,
  // How damp the ground gets even where nothing runs onto it, in thousandths of saturation.
  ground_damp: PerMille,
  // How long the wall then has to dry. For a season's last storm, that's the whole dry season.
  dry_days: Days,
}

// Returns false for an entry that only records dry days.
pub fn Storm.brings_water(self) -> Bool { @facade_rain > 0 or @roof_rain > 0 or @ground_damp > 0 }

pub data Rates {
  // Running water only turns aside for a place that's deeper, by more than this, than the one
  // straight below it.
  turning_depth: Thickness,
  // The runoff that would saturate dry ground at the foot of one column, in one storm.
  saturating_water: SaturatingWater,
  // A day of saturation wears a place as much as this much running water would.
  damp_wear: DampWear,
}
