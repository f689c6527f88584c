// Adds up what one job gives to each place, so that it can go on as one coat.

import ./layers { CoatThickness }

// Some of one job's plaster, at one place.
pub data Patch { place: Size, thickness: CoatThickness }

// A round's jobs use one in turn, so that a small job on a large wall takes little time.
pub type Sheet {
  // What each place has been given.
  amounts: List<Size>,
  // The places that have been given any, for as long as there are few.
  touched: List<Size> = [],
}

pub fn Sheet.new(place_count: Size) -> Sheet {
  Sheet { amounts: List<Size>.filled(place_count, 0) }
}

// Past this, it's quicker to look at every place than to sort those that were touched.
fn Sheet.is_sparse(self) -> Bool { @touched.size < @amounts.size / 32 }

pub fn Sheet.add(edit self, place: Size, amount: Size) {
  if amount == 0 { return }
  if @amounts[place] == 0 and @is_sparse() { @touched.push(place) }
  @amounts[place] += amount
}

// Returns a patch for each place that was given any, in the survey's order, and clears the sheet.
pub fn Sheet.take_patches(edit self) -> List<Patch> {
  var patches = List<Patch>()
  if @is_sparse() {
    @touched.sort()
    for place in @touched { move_patch(edit @amounts, place, edit patches) }
  } else {
    for place in 0..@amounts.size { move_patch(edit @amounts, place, edit patches) }
  }

  @touched.clear()
  patches
}

fn move_patch(edit amounts: [Size], place: Size, edit patches: List<Patch>) {
  thickness = replace(edit amounts[place], 0)
  if thickness > 0 { patches.push(Patch { place, thickness }) }
}
