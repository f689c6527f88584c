// What the caller supplies about the rain, and about how water acts on a wall. One unit of water is
// one unit of rain on the area of one place.

import ./survey { Thickness }

pub type Rain = Int where 0 <= it <= 100_000

pub data Storm {
  // What the wind drives onto each place on the facade.
  facade_rain: Rain,
  // What falls on the same area of roof.
  roof_rain: Rain,
}

pub data Rates {
  // Running water only turns aside for a place that's deeper, by more than this, than the one
  // straight below it.
  turning_depth: Thickness,
}
