// What a wall is made of, and how the masons say that each material behaves.

import ./survey { PerMille }

// The water that has to run over a place to take one unit off its thickness.
pub type Resistance = Int where 1 <= it <= 1_000_000_000_000

// A plaster mix, or the brick. Damp is in thousandths of saturation, and it's the outermost
// material at a place that decides how that place breathes.
pub data Material {
  resistance: Resistance,
  // How much damp is lost on entering a place. Under a mix that seals the wall, damp climbs higher.
  damp_fade: PerMille,
  // How much damp a place loses in a dry day.
  daily_drying: PerMille,
}

// A mix is named by its index in `mixes`.
pub data Materials { brick: Material, mixes: List<Material> }
