// What a wall is made of, and how the masons say that each material behaves.

// The water that has to run over a place to take one unit off its thickness.
pub type Resistance = Int where 1 <= it <= 1_000_000_000_000

// A plaster mix, or the brick.
pub data Material { resistance: Resistance }

// A mix is named by its index in `mixes`.
pub data Materials { brick: Material, mixes: List<Material> }
