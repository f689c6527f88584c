// What the caller supplies about a wall. A thickness is in whole units of the caller's choosing.
// The upper limits are far beyond any building, and keep every sum within 64 bits.

pub type Side = Int where 1 <= it <= 10_000
pub type Thickness = Int where 0 <= it <= 10_000_000
pub type PositiveThickness = Int where 1 <= it <= 10_000_000

// A cut through the wall at one place. Where there's no plaster, `mix` needn't be a known one, but
// it can't be negative.
pub data Section { brick: Thickness, plaster: Thickness, mix: Size }

// An opening is a door, a window, or the sky beside a pinnacle.
pub type Surveyed = masonry(Section) | opening

pub type PerMille = Int where 0 <= it <= 1000
pub type RoofArea = Int where 0 <= it <= 10_000_000

pub data Spout {
  // The leftmost place on which its water lands, and how many columns that water covers.
  column: Size,
  row: Size,
  width: Side,
  // How much roof it drains, counted in the area of one place.
  roof_area: RoofArea,
  // How much of its water lands on the wall. The rest is thrown clear.
  spill_per_mille: PerMille,
}

pub fn Spout.lands_within(self, width: Side, height: Side) -> Bool {
  @column + @width <= width and @row < height
}

pub type Spouts = List<Spout> where it.size <= 10_000

pub data Survey {
  width: Side,
  height: Side,
  // The thickness map, row by row from the top left. A place is named by its index here.
  places: List<Surveyed>,
  // A spout is named by its index too.
  spouts: Spouts,
}

// What the masons expect of a wall.
pub data Standards {
  // The least that the brick and the plaster may be together.
  minimum_thickness: Thickness,
  // How much plaster a sound wall has. A place that was surveyed with less is already worn.
  sound_plaster: PositiveThickness,
  // How much a place has to have lost to count as a blemish.
  blemish_depth: PositiveThickness,
  // How much more than the rest of its row a place has to have lost to be part of a gully.
  gully_depth: PositiveThickness,
}
