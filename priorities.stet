// Ranks the places that need repair.

import ./place { Place }
import ./sources { Source }
import ./survey { Standards }

// The most urgent comes first. A place that has several counts under the first of them.
pub type Defect = too_thin | exposed_brick | blemish

pub data Priority {
  place: Size,
  defect: Defect,
  // How far it is below the minimum thickness, if it's too thin.
  shortfall: Size,
  // The plaster that would make it good, including the shortfall.
  plaster: Size,
  // The water that has taken most off it since it was last made good, if any has.
  source: Source?,
}

pub spec fn is_too_thin(place: Place, minimum: Int) -> Bool {
  not place.is_opening and place.layers.thickness < minimum
}

pub spec fn is_bare(place: Place) -> Bool { not place.is_opening and place.layers.coats.is_empty() }

pub spec fn shortfall_of(place: Place, minimum: Int) -> Int {
  if is_too_thin(place, minimum) { minimum - place.layers.thickness } else { 0 }
}

pub spec fn loss_of(place: Place) -> Int { place.finished - place.layers.thickness }

// Returns every place that has a defect, most urgent first.
pub fn rank(places: [Place], standards: Standards) -> List<Priority> {
  spec minimum = standards.minimum_thickness

  claim every priority in result {
    priority.place < places.size
      and not places[priority.place].is_opening
      and (priority.defect == :too_thin) == is_too_thin(places[priority.place], minimum)
      and if priority.defect == :exposed_brick { is_bare(places[priority.place]) }
      and priority.shortfall == shortfall_of(places[priority.place], minimum)
      and priority.plaster == max(loss_of(places[priority.place]), priority.shortfall)
      and if priority.source is some(source) { places[priority.place].worn_by.blames(source) }
  }

  // No thin place is left out, or comes after one that isn't thin.
  claim every at, place in places {
    if is_too_thin(place, minimum) {
      any priority in result { priority.place == at }
    }
  }

  claim every later in 0..result.size {
    every earlier in 0..later {
      if result[later].defect == :too_thin { result[earlier].defect == :too_thin }
    }
  }

  // Nor is exposed brick left out, or put after a blemish.
  claim every at, place in places {
    if is_bare(place) {
      any priority in result { priority.place == at and priority.defect != :blemish }
    }
  }

  claim every later in 0..result.size {
    every earlier in 0..later {
      result[earlier].place != result[later].place
        and if result[later].defect == :exposed_brick { result[earlier].defect != :blemish }
    }
  }

  var priorities = List<Priority>()
  for at, place in places {
    invariant every priority in priorities { priority.place < at }
    invariant every later in 0..priorities.size {
      every earlier in 0..later { priorities[earlier].place != priorities[later].place }
    }

    defect = defect_of(place, standards) else continue
    shortfall = place.shortfall(standards.minimum_thickness)
    plaster = max(place.loss(), shortfall)
    source = place.worn_by.largest()
    priorities.push(Priority { place: at, defect, shortfall, plaster, source })
  }

  // Of two that are equally bad, the lower comes first, since it carries more of the wall.
  priorities.sort_by(each => (Int(each.defect), -each.shortfall, -each.plaster, -each.place))
  priorities
}

fn defect_of(place: Place, standards: Standards) -> Defect? {
  if place.is_opening { return none }
  if place.is_thinner_than(standards.minimum_thickness) { return :too_thin }
  if place.is_exposed() { return :exposed_brick }
  if place.loss() >= standards.blemish_depth { :blemish } else { none }
}
