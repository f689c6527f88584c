// Adds up what one job gives to each place, so that it can go on as one coat.

import ./layers { CoatThickness }

// Some of one job's plaster, at one place.
pub data Patch { place: Size, thickness: CoatThickness }

pub spec fn total_of(patches: [Patch]) -> Int { patches.sum(patch => patch.thickness) }

pub spec fn thickness_at(patches: [Patch], at: Int) -> Int {
  patches.sum(patch => if patch.place == at { patch.thickness } else { 0 })
}

// Says that they're in the survey's order, and that no place has two.
pub spec fn are_in_order(patches: [Patch]) -> Bool {
  every later in 0..patches.size {
    every earlier in 0..later { patches[earlier].place < patches[later].place }
  }
}

// A round's jobs use one in turn, so that a small job on a large wall takes little time.
pub type Sheet {
  // What each place has been given.
  pub readonly amounts: List<Size>,
  // The places that have been given any, for as long as there are few.
  touched: List<Size> = [],
}
  claim if @touched.size < @amounts.size / 32 {
    every place, amount in @amounts { amount == 0 or @touched.has(place) }
  }

pub fn Sheet.new(place_count: Size) -> Sheet {
  Sheet { amounts: List<Size>.filled(place_count, 0) }
}

// Past this, it's quicker to look at every place than to sort those that were touched.
fn Sheet.is_sparse(self) -> Bool { @touched.size < @amounts.size / 32 }

pub fn Sheet.add(edit self, place: Size, amount: Size) {
  claim @amounts.size == old @amounts.size and @amounts.sum() == (old @amounts).sum() + amount
  claim every at, now in @amounts {
    now == (old @amounts)[at] + if at == place { amount } else { 0 }
  }

  if amount == 0 { return }
  if @amounts[place] == 0 and @is_sparse() { @touched.push(place) }
  @amounts[place] += amount
}

pub fn Sheet.add_all(edit self, patches: [Patch]) {
  claim @amounts.size == old @amounts.size
  claim @amounts.sum() == (old @amounts).sum() + total_of(patches)
  claim every at, now in @amounts { now == (old @amounts)[at] + thickness_at(patches, at) }

  for patch in patches { @add(patch.place, patch.thickness) }
}

// Returns a patch for each place that was given any, in the survey's order, and clears the sheet.
pub fn Sheet.take_patches(edit self) -> List<Patch> {
  claim @amounts.size == old @amounts.size and every amount in @amounts { amount == 0 }
  claim are_in_order(result) and total_of(result) == (old @amounts).sum()
  claim every patch in result {
    patch.place < @amounts.size and (old @amounts)[patch.place] == patch.thickness
  }

  claim every at, amount in old @amounts { thickness_at(result, at) == amount }

  var patches = List<Patch>()
  if @is_sparse() {
    @touched.sort()
    for done, place in @touched {
      invariant are_moved(old @amounts, @amounts, patches)
      invariant every at in @touched[..done] { at < @amounts.size and @amounts[at] == 0 }
      invariant every patch in patches { done > 0 and patch.place <= @touched[done - 1] }

      move_patch(edit @amounts, place, edit patches)
    }
  } else {
    for place in 0..@amounts.size {
      invariant are_moved(old @amounts, @amounts, patches)

      move_patch(edit @amounts, place, edit patches)
    }
  }

  @touched.clear()
  patches
}

// Says that the patches are just what has been taken from the amounts.
spec fn are_moved(before: [Size], now: [Size], patches: [Patch]) -> Bool {
  now.size == before.size
    and are_in_order(patches)
    and total_of(patches) + now.sum() == before.sum()
    and every at in 0..now.size {
      now[at] <= before[at] and thickness_at(patches, at) + now[at] == before[at]
    }
    and every patch in patches {
      patch.place < now.size and now[patch.place] == 0 and before[patch.place] == patch.thickness
    }
}

fn move_patch(edit amounts: [Size], place: Size, edit patches: List<Patch>) {
  thickness = replace(edit amounts[place], 0)
  if thickness > 0 { patches.push(Patch { place, thickness }) }
}
