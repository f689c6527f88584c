// The brick at one place on the wall, and the coats of plaster over it. Only this module can change
// a thickness.

import ./materials { Material, Materials }

pub type CoatThickness = Int where it >= 1

pub data Coat {
  mix: Size,
  thickness: CoatThickness,
  // How many seasons of rain had passed when it was applied.
  season: Size,
}

// In thousandths of a unit of water, since damp's is that slight. All the water that a storm can
// bring to one place is just too much for an Int.
pub type Wear = u64

const wear_per_water = 1000

pub fn wear_of(water: Size) -> Wear {
  claim result == water * wear_per_water

  u64(water) * wear_per_water
}

// Rounds down to whole units.
fn water_in(wear: Wear) -> Size { Int(wear / wear_per_water) }

// A coat as it lies on the wall. Like the brick, it keeps any wear that hasn't yet taken a whole
// unit off it, so that many light storms count as a heavy one.
pub data LaidCoat { coat: Coat, wear: Wear = 0 }

pub type Layers {
  pub readonly brick: Size,
  pub readonly brick_wear: Wear = 0,
  // The innermost comes first. A coat that has worn away is removed.
  pub readonly coats: List<LaidCoat> = [],
  // Of the brick and the coats together.
  pub readonly thickness: Int,
}
  claim @thickness == @brick + @coats.sum(laid => laid.coat.thickness)
  claim if @brick == 0 { @brick_wear == 0 }

pub fn Layers.new(brick: Size) -> Layers { Layers { brick, thickness: brick } }

pub fn Layers.outer_material(self, materials: Materials) -> Material {
  if @coats.last() is some(outer) { materials.mixes[outer.coat.mix] } else { materials.brick }
}

fn Layers.outer_wear(self) -> Wear { @coats.last()?.wear else @brick_wear }

// Returns whether this much more wear would take all that's left of the outermost coat.
pub fn Layers.would_lose_coat(self, wear: Wear, materials: Materials) -> Bool {
  LaidCoat { coat, wear: earlier } = @coats.last() else return false
  cut_into(coat.thickness, earlier, wear, materials.mixes[coat.mix]).lost == coat.thickness
}

// Says that `now` is what's left of `before` once something has been taken off its outside.
pub spec fn is_worn_from(now: Layers, before: Layers) -> Bool {
  now.coats.size <= before.coats.size
    // No coat has grown, or turned into another, and nor has the brick.
    and now.brick <= before.brick
    and every i in 0..now.coats.size {
      now.coats[i].coat.thickness <= before.coats[i].coat.thickness
        and now.coats[i].coat.mix == before.coats[i].coat.mix
        and now.coats[i].coat.season == before.coats[i].coat.season
    }
    // Whatever is still covered is untouched.
    and (now.coats.is_empty()
      or (now.brick == before.brick and now.brick_wear == before.brick_wear))
    and every i in 0..now.coats.size - 1 { now.coats[i] == before.coats[i] }
}

// Says that `now` has all that `before` had, with just the wear that it had, and any new coats
// outside it.
pub spec fn is_built_on(now: Layers, before: Layers) -> Bool {
  now.brick == before.brick
    and now.brick_wear == before.brick_wear
    and now.coats.size >= before.coats.size
    and every i in 0..before.coats.size { now.coats[i] == before.coats[i] }
}

// Says that `now` is thinner than `before`, or else that its surface has had another whole unit of
// water. That's the least wear for which anything is blamed.
pub spec fn is_weaker(now: Layers, before: Layers) -> Bool {
  now.thickness < before.thickness
    or (now.thickness == before.thickness and water_on_surface(now) > water_on_surface(before))
}

spec fn water_on_surface(layers: Layers) -> Int {
  size = layers.coats.size
  (if size == 0 { layers.brick_wear } else { layers.coats[size - 1].wear }) / wear_per_water
}

// Returns how much more wear it would take to go right through.
spec fn Layers.endurance(self, materials: Materials) -> Int {
  @brick * materials.brick.resistance * wear_per_water
    - @brick_wear
    + @coats.sum(laid => laid.endurance(materials))
}

spec fn LaidCoat.endurance(self, materials: Materials) -> Int {
  if @coat.mix >= materials.mixes.size { return 0 }
  @coat.thickness * materials.mixes[@coat.mix].resistance * wear_per_water - @wear
}

// What's to be blamed for some wear. Blame goes by whole units of water, so slighter wear counts
// once it has added up to one.
pub data Erosion {
  water: Size,
  // The thickness that this water took, including parts of a unit, but not the earlier wear of what
  // it uncovered.
  taken: F64,
}

// Wears the layers away from the outside.
pub fn Layers.erode(edit self, wear: Wear, materials: Materials) -> Erosion {
  spec before = (old self).endurance(materials)

  claim is_worn_from(self, old self)

  // They've had just this wear, unless it went right through.
  claim @endurance(materials) == before - wear or (@thickness == 0 and before <= wear)

  // There's water to blame just if they're weaker, as a whole unit of it always leaves them.
  claim (result.water > 0) == is_weaker(self, old self) and not is_weaker(old self, self)
  claim if wear >= wear_per_water and old @thickness > 0 { result.water > 0 }

  if @thickness == 0 { return Erosion { water: 0, taken: 0.0 } }

  water = water_in(@outer_wear() % wear_per_water + wear)
  Erosion { water, taken: @wear_away(wear, water, materials) }
}

// Erodes by whole units of water, and returns the thickness that they took. It's apart from `erode`
// for speed. All of this water is to blame, so a storm needn't work that out again at every place.
pub fn Layers.wash(edit self, water: Size, materials: Materials) -> F64 {
  proved require @thickness > 0
  spec before = (old self).endurance(materials)
  spec wear = water * wear_per_water

  claim is_worn_from(self, old self)
  claim @endurance(materials) == before - wear or (@thickness == 0 and before <= wear)
  claim (water > 0) == is_weaker(self, old self) and not is_weaker(old self, self)

  @wear_away(wear_of(water), water, materials)
}

// Takes the wear off each layer in turn, and returns the thickness that's blamed on its water.
fn Layers.wear_away(edit self, wear: Wear, water: Size, materials: Materials) -> F64 {
  proved require @thickness > 0
  proved require water == (@outer_wear() % wear_per_water + wear) / wear_per_water
  spec before = (old self).endurance(materials)

  claim is_worn_from(self, old self)
  claim @endurance(materials) == before - wear or (@thickness == 0 and before <= wear)
  claim (water > 0) == is_weaker(self, old self) and not is_weaker(old self, self)

  var arriving = wear, unspent = water, taken = 0.0
  while @coats.last() is some(LaidCoat { coat, wear: earlier }) {
    invariant @coats.sum(laid => laid.endurance(materials)) - arriving
      == (old @coats).sum(laid => laid.endurance(materials)) - wear
    invariant (@coats == old @coats and arriving == wear)
      or (@thickness < old @thickness and water > 0)

    cut = cut_into(coat.thickness, earlier, arriving, materials.mixes[coat.mix])
    taken += cut.taken_by(unspent, materials.mixes[coat.mix])
    @thickness -= cut.lost
    if cut.lost < coat.thickness {
      left = Coat { ..coat, thickness: coat.thickness - cut.lost }
      @coats[@coats.size - 1] = LaidCoat { coat: left, wear: cut.kept }
      return taken
    }

    _ = @coats.pop()
    (arriving, unspent) = (cut.passed, water_in(cut.passed))
  }

  cut = cut_into(@brick, @brick_wear, arriving, materials.brick)
  @brick -= cut.lost
  @thickness -= cut.lost
  @brick_wear = cut.kept
  taken + cut.taken_by(unspent, materials.brick)
}

// What some more wear does to a coat, or to the brick.
data Cut {
  // In whole units of thickness.
  lost: Size,
  // The wear that's left over is kept by the layer, or passed on if that's gone.
  kept: Wear = 0,
  passed: Wear = 0,
}

fn cut_into(thickness: Size, earlier: Wear, arriving: Wear, material: Material) -> Cut {
  require earlier < wear_of(material.resistance)

  (wear, per_unit) = (earlier + arriving, wear_of(material.resistance))
  lost = if wear < per_unit { 0 } else { min(Int(wear / per_unit), thickness) }
  rest = wear - u64(lost) * per_unit
  if lost < thickness { Cut { lost, kept: rest } } else { Cut { lost, passed: rest } }
}

// Returns the thickness that some water took from the layer, before any of it was passed on.
fn Cut.taken_by(self, water: Size, material: Material) -> F64 {
  // This branch is for speed. Nearly always nothing is passed on, and the processor can then go
  // ahead without waiting for the division in `cut_into`.
  spent = if @passed == 0 { water } else { water - water_in(@passed) }
  F64(spent) / F64(material.resistance)
}

// Puts a new coat over all the others. It starts with no wear, and they keep theirs.
pub fn Layers.add_coat(edit self, coat: Coat) {
  claim @coats == old @coats + [LaidCoat { coat }]
  claim is_built_on(self, old self) and @thickness == old @thickness + coat.thickness

  @coats.push(LaidCoat { coat })
  @thickness += coat.thickness
}
