// What the caller supplies about a wall. A thickness is in whole units of the caller's choosing.
// The upper limits are far beyond any building, and keep every sum within 64 bits.

pub type Side = Int where 1 <= it <= 10_000
pub type Thickness = Int where 0 <= it <= 10_000_000
pub type PositiveThickness = Int where 1 <= it <= 10_000_000

// A cut through the wall at one place. `mix` is ignored where there's no plaster.
pub data Section { brick: Thickness, plaster: Thickness, mix: Size }

// An opening is a door, a window, or the sky beside a pinnacle.
pub type Surveyed = masonry(Section) | opening

// A thickness map, row by row from the top left. A place is named by its index in `places`.
pub data Survey { width: Side, height: Side, places: List<Surveyed> }

// What the masons expect of a wall.
pub data Standards {
  // The least that the brick and the plaster may be together.
  minimum_thickness: Thickness,
  // How much plaster a sound wall has. A place that was surveyed with less is already worn.
  sound_plaster: PositiveThickness,
}
