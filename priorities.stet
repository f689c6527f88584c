// Ranks the places that need repair.

import ./place { Place }
import ./sources { Source }
import ./survey { Standards }

// The most urgent comes first. A place that has several counts under the first of them.
pub type Defect = too_thin | exposed_brick | blemish

pub data Priority {
  place: Size,
  defect: Defect,
  // How far it is below the minimum thickness, if it's too thin.
  shortfall: Size,
  // The plaster that would make it good, including the shortfall.
  plaster: Size,
  // The water that has taken most off it since it was last made good, if any has.
  source: Source?,
}

pub spec fn is_too_thin(place: Place, minimum: Int) -> Bool {
  not place.is_opening and place.layers.thickness < minimum
}

pub spec fn is_bare(place: Place) -> Bool { not place.is_opening and place.layers.coats.is_empty() }

pub spec fn shortfall_of(place: Place, minimum: Int) -> Int {
  if is_too_thin(place, minimum) { minimum - place.layers.thickness } else { 0 }
}

pub spec fn loss_of(place: Place) -> Int { place.finished - place.layers.thickness }

// Returns 0 for a thin place, 1 for any other that's bare, and 2 for the rest.
spec fn tier_of(place: Place, minimum: Int) -> Int {
  if is_too_thin(place, minimum) { 0 } else if is_bare(place) { 1 } else { 2 }
}

pub spec fn is_in_order_of_urgency(priorities: [Priority], places: [Place], minimum: Int) -> Bool {
  every later in 0..priorities.size {
    every earlier in 0..later {
      (first, second) = (priorities[earlier].place, priorities[later].place)
      max(first, second) < places.size
        and tier_of(places[first], minimum) <= tier_of(places[second], minimum)
    }
  }
}

pub spec fn lists_all_but_blemishes(priorities: [Priority], places: [Place], minimum: Int) -> Bool {
  every at, place in places {
    if is_too_thin(place, minimum) or is_bare(place) {
      any priority in priorities { priority.place == at }
    }
  }
}

pub spec fn are_true_of(priorities: [Priority], places: [Place], minimum: Int) -> Bool {
  every index, priority in priorities {
    priority.place < places.size
      and is_true_of(priority, places[priority.place], minimum)
      and every earlier in 0..index { priorities[earlier].place != priority.place }
  }
}

spec fn is_true_of(priority: Priority, place: Place, minimum: Int) -> Bool {
  not place.is_opening
    and (priority.defect == :too_thin) == is_too_thin(place, minimum)
    and (priority.defect == :exposed_brick) == (is_bare(place) and not is_too_thin(place, minimum))
    and priority.shortfall == shortfall_of(place, minimum)
    and priority.plaster == max(loss_of(place), priority.shortfall)
    and if priority.source is some(source) { place.worn_by.blames(source) }
}

// Returns every place that has a defect, most urgent first.
pub fn rank(places: [Place], standards: Standards) -> List<Priority> {
  claim is_in_order_of_urgency(result, places, standards.minimum_thickness)
  claim lists_all_but_blemishes(result, places, standards.minimum_thickness)
  claim are_true_of(result, places, standards.minimum_thickness)

  var priorities = List<Priority>()
  for at, place in places {
    invariant every priority in priorities { priority.place < at }
    invariant every later in 0..priorities.size {
      every earlier in 0..later { priorities[earlier].place != priorities[later].place }
    }

    defect = defect_of(place, standards) else continue
    shortfall = place.shortfall(standards.minimum_thickness)
    plaster = max(place.loss(), shortfall)
    source = place.worn_by.largest()
    priorities.push(Priority { place: at, defect, shortfall, plaster, source })
  }

  // Of two that are equally bad, the lower comes first, since it carries more of the wall.
  priorities.sort_by(each => (Int(each.defect), -each.shortfall, -each.plaster, -each.place))
  priorities
}

fn defect_of(place: Place, standards: Standards) -> Defect? {
  if place.is_opening { return none }
  if place.is_thinner_than(standards.minimum_thickness) { return :too_thin }
  if place.is_exposed() { return :exposed_brick }
  if place.loss() >= standards.blemish_depth { :blemish } else { none }
}
