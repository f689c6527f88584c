// The brick at one place on the wall, and the coats of plaster over it. Only this module can change
// a thickness.

import ./materials { Material, Materials }

pub type CoatThickness = Int where it >= 1

pub data Coat {
  mix: Size,
  thickness: CoatThickness,
  // How many seasons of rain had passed when it was applied.
  season: Size,
}

pub type Layers {
  pub readonly brick: Size,
  // The innermost comes first. A coat that has worn away is removed.
  pub readonly coats: List<Coat> = [],
  // Of the brick and the coats together.
  pub readonly thickness: Int,
  // Wear that hasn't yet added up to a whole unit, so that many light storms count as a heavy one.
  pending_wear: Size = 0,
}
  claim @thickness == @brick + @coats.sum(coat => coat.thickness)
  claim if @thickness == 0 { @pending_wear == 0 }

pub fn Layers.new(brick: Size) -> Layers { Layers { brick, thickness: brick } }

pub fn Layers.outer_material(self, materials: Materials) -> Material {
  if @coats.last() is some(outer) { materials.mixes[outer.mix] } else { materials.brick }
}

// Returns how much of the outermost unit has been worn away, from 0 to less than 1.
pub fn Layers.part_worn(self, materials: Materials) -> F64 {
  F64(@pending_wear) / F64(@outer_material(materials).resistance)
}

// Returns whether this much more wear would take all that's left of the outermost coat.
pub fn Layers.would_lose_coat(self, wear: Size, materials: Materials) -> Bool {
  outer = @coats.last() else return false
  (@pending_wear + wear) / materials.mixes[outer.mix].resistance >= outer.thickness
}

// Says that `now` is what's left of `before` once something has been taken off its outside.
pub spec fn is_worn_from(now: Layers, before: Layers) -> Bool {
  now.coats.size <= before.coats.size
    // No coat has grown, or turned into another, and nor has the brick.
    and now.brick <= before.brick
    and every i in 0..now.coats.size {
      now.coats[i].thickness <= before.coats[i].thickness
        and now.coats[i].mix == before.coats[i].mix
        and now.coats[i].season == before.coats[i].season
    }
    // Whatever is still covered is untouched.
    and (now.coats.is_empty() or now.brick == before.brick)
    and every i in 0..now.coats.size - 1 { now.coats[i] == before.coats[i] }
}

// Says that `now` has all that `before` had, untouched, with any new coats outside it.
pub spec fn is_built_on(now: Layers, before: Layers) -> Bool {
  now.brick == before.brick
    and now.coats.size >= before.coats.size
    and every i in 0..before.coats.size { now.coats[i] == before.coats[i] }
}

// Returns how much more water it would take to wear right through.
pub spec fn Layers.endurance(self, materials: Materials) -> Int {
  @brick * materials.brick.resistance
    + @coats.sum(coat => endurance_of(coat, materials))
    - @pending_wear
}

spec fn endurance_of(coat: Coat, materials: Materials) -> Int {
  if coat.mix < materials.mixes.size {
    coat.thickness * materials.mixes[coat.mix].resistance
  } else {
    0
  }
}

// Wears the layers away from the outside. `wear` is in units of water. Returns how much of it was
// spent on them, which is all of it unless they're worn right through.
pub fn Layers.erode(edit self, wear: Size, materials: Materials) -> Size {
  claim is_worn_from(self, old self)

  // They're weaker by just the water that was spent, and a hole spends none.
  claim @endurance(materials) == (old self).endurance(materials) - result
  claim result == wear or (result < wear and @thickness == 0)
  claim if old @thickness == 0 { result == 0 }

  @pending_wear += wear
  while @coats.last() is some(outer) {
    invariant @thickness == @brick + @coats.sum(coat => coat.thickness)
    invariant @coats.sum(coat => endurance_of(coat, materials)) - @pending_wear
      == (old @coats).sum(coat => endurance_of(coat, materials)) - old @pending_wear - wear

    resistance = materials.mixes[outer.mix].resistance
    if @pending_wear < resistance { return wear }

    lost = min(@pending_wear / resistance, outer.thickness)
    @pending_wear -= lost * resistance
    @thickness -= lost
    if lost < outer.thickness {
      @coats[@coats.size - 1].thickness -= lost
      return wear
    }

    _ = @coats.pop()
  }

  lost = min(@pending_wear / materials.brick.resistance, @brick)
  @pending_wear -= lost * materials.brick.resistance
  @brick -= lost
  @thickness -= lost
  if @brick > 0 { wear } else { wear - replace(edit @pending_wear, 0) }
}

// Puts a new coat over all the others. It starts with no wear.
pub fn Layers.add_coat(edit self, coat: Coat) {
  claim @coats == old @coats + [coat] and @brick == old @brick
  claim @thickness == old @thickness + coat.thickness

  @coats.push(coat)
  @thickness += coat.thickness
  @pending_wear = 0
}
