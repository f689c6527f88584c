// Rain, rising damp and replastering on an earthen wall, for a program in C++ to call.

import ./damp { dry_out, ground_damp, raise_damp }
import ./gullies { Gully, find_gullies }
import ./layers { Coat, is_built_on }
import ./materials { Materials }
import ./place { Place, Surface, are_worn_from, volume }
import ./priorities { Priority, is_too_thin, rank }
import ./repairs { Job, allot, apply }
import ./runoff { Drainage }
import ./survey { Side, Spout, Standards, Survey }
import ./weather { Rates, Storm }

// Why a call was refused. It has then changed nothing.
pub type Problem =
  // The map doesn't have width times height places. This holds the number that it should have.
  | wrong_map_size(Int)
  | no_such_mix(Size)
  | no_such_place(Size)
  | no_such_spout(Size)
  | spout_off_wall(Size)

// A facade, as the weather and the masons have left it.
pub type Wall {
  width: Side,
  height: Side,
  places: List<Place>,
  spouts: List<Spout>,
  materials: Materials,
  rates: Rates,
  standards: Standards,
  seasons_passed: Size = 0,
}
  // Only the weather and the masons change a coat, and their own claims say how.
  claim every method except [run_season, repair] { identical(@places, old @places) }

export fn Wall.new(survey: Survey, materials: Materials, rates: Rates, standards: Standards) -> Wall
    fails Problem {
  Survey { width, height, spouts, .. } = survey
  if survey.places.size != width * height { fail :wrong_map_size(width * height) }

  for surveyed in survey.places {
    if surveyed is :masonry(section) and section.plaster > 0 { check_mix(section.mix, materials) }
  }

  for index, spout in spouts {
    if not spout.lands_within(width, height) { fail :spout_off_wall(index) }
  }

  places = survey.places.map(surveyed => Place.new(surveyed, standards))
  Wall { width, height, places, spouts, materials, rates, standards }
}

fn check_mix(mix: Size, materials: Materials) fails Problem {
  if mix >= materials.mixes.size { fail :no_such_mix(mix) }
}

// Returns a separate wall in the same state, on which to try another plan.
export fn Wall.duplicate(self) -> Wall { self }

// Runs one season's storms over the wall, in order.
export fn Wall.run_season(edit self, storms: [Storm]) {
  // Erosion takes the outermost coat first, and no coat grows.
  claim are_worn_from(@places, old @places)

  for storm in storms {
    drainage = @drainage()
    at_foot = drainage.run(edit @places, storm, @spouts, @materials)
    ground = at_foot.map(runoff => ground_damp(storm, runoff, @rates))
    raise_damp(edit @places, @width, ground, @materials)
    dry_out(edit @places, storm.dry_days, @rates, @materials)
  }

  @seasons_passed += 1
}

fn Wall.drainage(self) -> Drainage { Drainage.new(@places, @width, @rates.turning_depth) }

// Plasters the wall in order of priority, and returns how much plaster that used.
export fn Wall.repair(edit self, job: Job) -> Size fails Problem {
  spec before = old @places
  spec minimum = old @standards.minimum_thickness

  claim fails == (job.mix >= @materials.mixes.size)
  claim if fails { identical(self, old self) }

  // No coat that was there has changed.
  claim @places.size == before.size
  claim every at, place in @places { is_built_on(place.layers, before[at].layers) }

  // The wall gains just what was used, and that was available.
  claim if succeeds {
    result <= job.plaster and volume(@places) == volume(before) + result
  }

  // A place is only left too thin if all of the plaster went on reaching the minimum.
  claim if succeeds and any place in @places { is_too_thin(place, minimum) } {
    result == job.plaster and every at, place in @places {
      place.layers.thickness <= max(before[at].layers.thickness, minimum)
    }
  }

  check_mix(job.mix, @materials)
  amounts = allot(@places, job, @standards)
  apply(edit @places, amounts, job.mix, @seasons_passed)
}

// Mends, blocks or moves a spout, for the seasons that follow.
export fn Wall.replace_spout(edit self, index: Size, spout: Spout) fails Problem {
  claim if fails { identical(self, old self) }

  if index >= @spouts.size { fail :no_such_spout(index) }
  if not spout.lands_within(@width, @height) { fail :spout_off_wall(index) }
  @spouts[index] = spout
}

// Returns the places that water would now cross, from this one to the foot of the wall.
export fn Wall.runoff_from(self, place: Size) -> List<Size> fails Problem {
  if place >= @places.size { fail :no_such_place(place) }
  @drainage().path_from(place)
}

// Returns the state of every place, in the survey's order.
export fn Wall.surface(self) -> List<Surface> { @places.map(place => place.surface()) }

// Returns the coats that remain at a place, innermost first.
export fn Wall.coats_at(self, place: Size) -> List<Coat> fails Problem {
  if place >= @places.size { fail :no_such_place(place) }
  @places[place].layers.coats
}

// Returns the gullies, deepest first, each with the water that cut it.
export fn Wall.gullies(self) -> List<Gully> {
  find_gullies(@places, @width, @standards.gully_depth)
}

// Returns the places that need repair, most urgent first: those below the minimum thickness, then
// exposed brick, and then blemishes.
export fn Wall.priorities(self) -> List<Priority> {
  spec minimum = @standards.minimum_thickness

  // Every thin place is listed, and only thin places come before it.
  claim every at, place in @places {
    if is_too_thin(place, minimum) {
      any priority in result { priority.place == at }
    }
  }

  claim every later in 0..result.size {
    every earlier in 0..later {
      if is_too_thin(@places[result[later].place], minimum) {
        is_too_thin(@places[result[earlier].place], minimum)
      }
    }
  }

  rank(@places, @standards)
}
