// Rain, rising damp and replastering on an earthen wall, for a program in C++ to call.

import ./layers { Coat }
import ./materials { Materials }
import ./place { Place, Surface }
import ./survey { Side, Standards, Survey }

// Why a call was refused. It has then changed nothing.
pub type Problem =
  // The map doesn't have width times height places. This holds the number that it should have.
  | wrong_map_size(Int)
  | no_such_mix(Size)
  | no_such_place(Size)

// A facade, as the weather and the masons have left it.
pub type Wall { width: Side, places: List<Place>, materials: Materials, standards: Standards }

export fn Wall.new(survey: Survey, materials: Materials, standards: Standards) -> Wall
    fails Problem {
  size = survey.width * survey.height
  if survey.places.size != size { fail :wrong_map_size(size) }

  for surveyed in survey.places {
    if surveyed is :masonry(section) and section.plaster > 0 { check_mix(section.mix, materials) }
  }

  places = survey.places.map(surveyed => Place.new(surveyed, standards))
  Wall { width: survey.width, places, materials, standards }
}

fn check_mix(mix: Size, materials: Materials) fails Problem {
  if mix >= materials.mixes.size { fail :no_such_mix(mix) }
}

// Returns a separate wall in the same state, on which to try another plan.
export fn Wall.duplicate(self) -> Wall { self }

// Returns the state of every place, in the survey's order.
export fn Wall.surface(self) -> List<Surface> { @places.map(place => place.surface()) }

// Returns the coats that remain at a place, innermost first.
export fn Wall.coats_at(self, place: Size) -> List<Coat> fails Problem {
  if place >= @places.size { fail :no_such_place(place) }
  @places[place].layers.coats
}
