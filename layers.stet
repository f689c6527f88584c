// The brick at one place on the wall, and the coats of plaster over it. Only this module can change
// a thickness.

import ./materials { Material, Materials, Resistance }

pub type CoatThickness = Int where it >= 1

pub data Coat {
  mix: Size,
  thickness: CoatThickness,
  // How many seasons of rain had passed when it was applied.
  season: Size,
}

// In thousandths of a unit of water, since damp's is that slight. All the water that a storm can
// bring to one place is just too much for an Int.
pub type Wear = u64

// A coat as it lies on the wall. Like the brick, it keeps any wear that hasn't yet taken a whole
// unit off it, so that many light storms count as a heavy one.
pub data LaidCoat { coat: Coat, wear: Wear = 0 }

pub type Layers {
  pub readonly brick: Size,
  pub readonly brick_wear: Wear = 0,
  // The innermost comes first. A coat that has worn away is removed.
  pub readonly coats: List<LaidCoat> = [],
  // Of the brick and the coats together.
  pub readonly thickness: Int,
}
  claim @thickness == @brick + @coats.sum(laid => laid.coat.thickness)
  claim if @brick == 0 { @brick_wear == 0 }

pub fn Layers.new(brick: Size) -> Layers { Layers { brick, thickness: brick } }

pub fn Layers.outer_material(self, materials: Materials) -> Material {
  if @coats.last() is some(outer) { materials.mixes[outer.coat.mix] } else { materials.brick }
}

// Returns whether this much more wear would take all that's left of the outermost coat.
pub fn Layers.would_lose_coat(self, wear: Wear, materials: Materials) -> Bool {
  outer = @coats.last() else return false
  Int((outer.wear + wear) / 1000) / materials.mixes[outer.coat.mix].resistance
    >= outer.coat.thickness
}

// Says that `now` is what's left of `before` once something has been taken off its outside.
pub spec fn is_worn_from(now: Layers, before: Layers) -> Bool {
  now.coats.size <= before.coats.size
    // No coat has grown, or turned into another, and nor has the brick.
    and now.brick <= before.brick
    and every i in 0..now.coats.size {
      now.coats[i].coat.thickness <= before.coats[i].coat.thickness
        and now.coats[i].coat.mix == before.coats[i].coat.mix
        and now.coats[i].coat.season == before.coats[i].coat.season
    }
    // Whatever is still covered is untouched.
    and (now.coats.is_empty()
      or (now.brick == before.brick and now.brick_wear == before.brick_wear))
    and every i in 0..now.coats.size - 1 { now.coats[i] == before.coats[i] }
}

// Says that `now` has all that `before` had, with just the wear that it had, and any new coats
// outside it.
pub spec fn is_built_on(now: Layers, before: Layers) -> Bool {
  now.brick == before.brick
    and now.brick_wear == before.brick_wear
    and now.coats.size >= before.coats.size
    and every i in 0..before.coats.size { now.coats[i] == before.coats[i] }
}

// Returns how much more water it would take to wear right through, leaving out the thousandths.
pub spec fn Layers.endurance(self, materials: Materials) -> Int {
  @brick * materials.brick.resistance
    - @brick_wear / 1000
    + @coats.sum(coat => endurance_of(coat, materials))
}

spec fn endurance_of(laid: LaidCoat, materials: Materials) -> Int {
  coat = laid.coat
  if coat.mix < materials.mixes.size {
    coat.thickness * materials.mixes[coat.mix].resistance - laid.wear / 1000
  } else {
    0
  }
}

// Returns the same in thousandths of a unit of water, leaving nothing out.
spec fn Layers.exact_endurance(self, materials: Materials) -> Int {
  @brick * materials.brick.resistance * 1000 - @brick_wear + exact_endurance_of(@coats, materials)
}

spec fn exact_endurance_of(coats: [LaidCoat], materials: Materials) -> Int {
  coats.sum(coat => endurance_of(coat, materials) * 1000 - coat.wear % 1000)
}

// Wears the layers away from the outside. Returns the thickness that this water took, including
// parts of a unit, but not the earlier wear of what it uncovered.
pub fn Layers.erode(edit self, water: Size, materials: Materials) -> F64 {
  spec before = (old self).exact_endurance(materials)

  claim is_worn_from(self, old self)

  // They're weaker by just this water, unless it wears right through.
  claim @exact_endurance(materials) == before - water * 1000
    or (@thickness == 0 and before <= water * 1000)
  claim if water > 0 and old @thickness > 0 {
    @endurance(materials) < (old self).endurance(materials)
  }

  var arriving = u64(water) * 1000, taken = 0.0
  while @coats.last() is some(outer) {
    invariant @thickness == @brick + @coats.sum(laid => laid.coat.thickness)
    invariant exact_endurance_of(@coats, materials) - arriving
      == exact_endurance_of(old @coats, materials) - water * 1000
    invariant (@coats == old @coats and arriving == water * 1000)
      or @coats.sum(coat => endurance_of(coat, materials))
        < (old @coats).sum(coat => endurance_of(coat, materials))

    cut = cut_into(
      outer.coat.thickness,
      outer.wear,
      arriving,
      materials.mixes[outer.coat.mix].resistance,
    )
    taken += cut.taken
    @thickness -= cut.lost
    if cut.lost < outer.coat.thickness {
      @coats[@coats.size - 1] = LaidCoat {
        coat: Coat { ..outer.coat, thickness: outer.coat.thickness - cut.lost },
        wear: cut.rest,
      }

      return taken
    }

    _ = @coats.pop()
    arriving = cut.rest
  }

  cut = cut_into(@brick, @brick_wear, arriving, materials.brick.resistance)
  @brick -= cut.lost
  @thickness -= cut.lost
  @brick_wear = if @brick > 0 { cut.rest } else { 0 }
  taken + cut.taken
}

// What some more wear does to a coat, or to the brick.
data Cut {
  // In whole units of thickness.
  lost: Size,
  // The wear that's left over. It stays with the layer, or passes on if that's gone.
  rest: Wear,
  // The thickness that the new wear's own water took.
  taken: F64,
}

fn cut_into(thickness: Size, earlier: Wear, arriving: Wear, resistance: Resistance) -> Cut {
  require earlier < u64(resistance) * 1000

  (wear, per_unit) = (earlier + arriving, u64(resistance) * 1000)
  lost = if wear < per_unit { 0 } else { min(Int(wear / per_unit), thickness) }
  rest = wear - u64(lost) * per_unit
  spent = arriving / 1000 - if lost < thickness { 0 } else { rest / 1000 }
  Cut { lost, rest, taken: F64(spent) / F64(resistance) }
}

// Adds some wear to the odd thousandths that the outermost layer has. Returns the whole units of
// water that they make, which are still to be eroded.
pub fn Layers.gather(edit self, wear: Wear) -> Size {
  if @thickness == 0 { return 0 }
  edit outer = if @coats.is_empty() { @brick_wear } else { @coats[@coats.size - 1].wear }
  gathered = outer % 1000 + wear
  outer = outer - outer % 1000 + gathered % 1000
  Int(gathered / 1000)
}

// Puts a new coat over all the others. It starts with no wear, and they keep theirs.
pub fn Layers.add_coat(edit self, coat: Coat) {
  claim @coats == old @coats + [LaidCoat { coat }]
  claim is_built_on(self, old self) and @thickness == old @thickness + coat.thickness

  @coats.push(LaidCoat { coat })
  @thickness += coat.thickness
}
