// Rain, rising damp and replastering on an earthen wall, for a program in C++ to call. This file
// has the Wall, and every call that C++ sees.

part checks, years

import ./damp { dry_out, raise_damp, wet_ground }
import ./gullies { Gully, find_gullies, has_true_sources, mark_gullies }
import ./jobs { AimedJob, Job, is_at_limit, is_due_even_coat, is_within }
import ./layers { Coat, is_built_on }
import ./materials { Materials }
import ./place {
  Place, Surface, are_blamed_for_wear, are_worn_from, newly_blames, is_as_surveyed, is_coated_from,
  has_landed, is_damp_explained, keeps_blame_until_filled, keeps_face, volume,
}
import ./plans { Outcome, Plan, Season, Year, YearRecord, best_first, is_ahead_of }
import ./priorities {
  Priority, are_true_of, is_bare, is_in_order_of_urgency, is_too_thin, lists_all_but_blemishes,
  rank, shortfall_of,
}
import ./repairs { allot, apply }
import ./reports {
  JobReport, coats_for, gain_at, have_no_more_for, is_sound, rival_gain_at, stray_gain_at,
}
import ./runoff { Drainage, could_run_over, path_from, spills }
import ./sources { Flow, Source }
import ./survey { Side, Spout, Standards, Survey, Surveyed }
import ./turns { Allotment }
import ./weather { Rates, Storm }

// What the caller gave to make a wall.
spec data Given { survey: Survey, materials: Materials, rates: Rates, standards: Standards }

// A facade, as the weather and the masons have left it.
pub type Wall {
  width: Side,
  height: Side,
  places: List<Place>,
  spouts: List<Spout>,
  materials: Materials,
  rates: Rates,
  standards: Standards,
  seasons_passed: Size = 0,
  given: ProofOnly<Given>,
  // The places as the survey, the latest storm or the latest round left them. A claim on `every
  // method` would do the same job, but a release's header lists any such claim as not proved.
  last_worked: ProofOnly<List<Place>>,
  // All the water that has ever reached the ground.
  landed: ProofOnly<List<Flow>> = proof_only([]),
}
  // Only the weather and the masons change a place, and their own claims say how.
  claim identical(@places, @last_worked)
  // Its standards, materials, rates, shape and openings are always those that the caller gave.
  claim @standards == @given.standards and @materials == @given.materials and @rates == @given.rates
  claim @width == @given.survey.width and @height == @given.survey.height
  claim @places.size == @width * @height and have_openings(@places, @given.survey.places)
  claim every spout in @spouts { fits_within(spout, @width, @height) }
  // Damp is never blamed on a spout whose water has never reached the ground.
  claim is_damp_explained(@places, @landed)

spec fn have_openings(places: [Place], map: [Surveyed]) -> Bool {
  places.size == map.size
    and every at in 0..places.size { places[at].is_opening == (map[at] is :opening) }
}

export fn Wall.new(survey: Survey, materials: Materials, rates: Rates, standards: Standards) -> Wall
    fails Problem {
  claim succeeds == is_valid(survey, materials)

  // It begins just as it was surveyed.
  claim if succeeds {
    result.given == Given { survey, materials, rates, standards }
      and result.spouts == survey.spouts
      and result.seasons_passed == 0
      and result.landed.is_empty()
      and every at, place in result.places {
        is_as_surveyed(place, survey.places[at], standards.sound_plaster)
      }
  }

  check_survey(survey, materials)

  places = survey.places.map(surveyed => Place.new(surveyed, standards))
  spec given = Given { survey, materials, rates, standards }
  Wall {
    width: survey.width,
    height: survey.height,
    places,
    spouts: survey.spouts,
    materials,
    rates,
    standards,
    given: proof_only(given),
    last_worked: proof_only(places),
  }
}

// Returns a separate wall in the same state, on which to try another plan.
export fn Wall.duplicate(self) -> Wall {
  claim identical(result, self)

  self
}

// Runs one season's storms over the wall, in order.
export fn Wall.run_season(edit self, storms: [Storm]) {
  // Erosion takes the outermost coat first, and no coat grows.
  claim are_worn_from(@places, old @places)

  // A place only blames new water if it's been weakened, by a storm that could have brought that
  // water.
  claim are_blamed_for_wear(@places, old @places)
  claim every at, place in @places {
    every source: Source {
      if newly_blames(place, (old @places)[at], source) {
        any storm in storms { could_bring(storm, source, at, @spouts, @width) }
      }
    }
  }

  // A spout's water only reaches the ground if it spills.
  claim every index: Size {
    if has_landed(index, @landed) and not has_landed(index, old @landed) {
      index < @spouts.size and any storm in storms { spills(@spouts[index], storm.roof_rain) }
    }
  }

  // No place gets damper without some rain or ground damp.
  claim if every storm in storms {
    storm.facade_rain == 0 and storm.roof_rain == 0 and storm.ground_damp == 0
  } {
    every at, place in @places { place.damp <= (old @places)[at].damp }
  }

  // One more season has passed, and nothing else but the places and the ground has changed.
  claim @seasons_passed == old @seasons_passed + 1
  claim identical(self, Wall {
    ..old self,
    places: @places,
    last_worked: @last_worked,
    landed: @landed,
    seasons_passed: @seasons_passed,
  })

  for storm in storms {
    if storm.brings_water() {
      drainage = Drainage.new(@places, @width, @rates.turning_depth)
      at_foot = drainage.run(edit @places, storm, @spouts, @materials)
      @landed = proof_only(@landed + at_foot)
      ground = at_foot.map(runoff => wet_ground(storm, runoff, @rates))
      raise_damp(edit @places, @width, ground, @materials)
    }

    dry_out(edit @places, storm.dry_days, @rates, @materials)
    @last_worked = proof_only(@places)
  }

  @seasons_passed += 1
}

// Damp wears the wall on dry days, and any other water by running over it.
spec fn could_bring(storm: Storm, source: Source, at: Int, spouts: [Spout], width: Side) -> Bool {
  (source is :ground | :spout_damp(_) and storm.dry_days > 0)
    or could_run_over(source, at, storm, spouts, width)
}

// Does a round of one job over the whole facade, and returns how much plaster that used.
export fn Wall.repair(edit self, job: Job) -> Size fails Problem {
  spec before = old @places
  spec minimum = old @given.standards.minimum_thickness

  claim fails == (job.mix >= @materials.mixes.size)
  claim if fails { identical(self, old self) }
  claim identical(self, Wall { ..old self, places: @places, last_worked: @last_worked })

  // The brick and the coats that were there haven't changed, and nor has their wear.
  claim @places.size == before.size
  claim every at, place in @places { is_built_on(place.layers, before[at].layers) }

  // A place gains at most one coat, of the job's mix and with this season's date. An opening gains
  // none.
  claim every at, place in @places { is_coated_from(place, before[at], job.mix, @seasons_passed) }

  // A place that's made good blames nothing, and any other blames what it did.
  claim every at, place in @places { keeps_blame_until_filled(place, before[at]) }
  claim every at, place in @places { keeps_face(place, before[at], job.scope is :whole_wall(_)) }

  // The wall gains just what was used, and that was available.
  claim if succeeds {
    result <= job.plaster and volume(@places) == volume(before) + result
  }

  // No place gains more than the job's limit.
  claim every at, place in @places {
    is_within(place.layers.thickness - before[at].layers.thickness, job.coat_limit)
  }

  // A place is only left too thin if it was given the job's whole limit, or the whole stock went on
  // reaching the minimum.
  claim every thin, left in @places {
    gain = left.layers.thickness - before[thin].layers.thickness
    if succeeds and is_too_thin(left, minimum) and not is_at_limit(gain, job.coat_limit) {
      result == job.plaster and every at, place in @places {
        place.layers.thickness <= max(before[at].layers.thickness, minimum)
      }
    }
  }

  @do_round([AimedJob { job, area: :whole_facade }])[0].used
}

// Does some jobs together, and reports what each did. Thin places are first brought as near to the
// minimum as they can be, wherever they are, and then the jobs take turns, each in its own area.
export fn Wall.do_round(edit self, round: [AimedJob]) -> List<JobReport> fails Problem {
  spec before = old @places
  spec minimum = old @given.standards.minimum_thickness
  spec in_gullies = (old self).gullies_for(round)

  claim succeeds == @allows_round(round)
  claim if fails { identical(self, old self) }
  claim identical(self, Wall { ..old self, places: @places, last_worked: @last_worked })

  // The brick and the coats that were there haven't changed, and nor has their wear. A place that's
  // made good blames nothing, and any other blames what it did.
  claim @places.size == before.size
  claim every at, place in @places {
    is_built_on(place.layers, before[at].layers) and keeps_blame_until_filled(place, before[at])
  }

  claim every at, place in @places {
    keeps_face(place, before[at], is_due_even_coat(at, round, in_gullies))
  }

  // No job goes beyond its stock or its limit, coats an opening or a place twice, or misstates its
  // totals.
  claim if succeeds {
    result.size == round.size
      and every index, report in result { is_sound(report, round[index], before, in_gullies) }
  }

  // The wall gains just what's reported, where it's reported, as a coat for each job in their
  // order.
  claim if succeeds {
    volume(@places) == volume(before) + result.sum(report => report.used)
      and every at, place in @places {
        place.layers.coats
            == before[at].layers.coats + coats_for(at, result, round, @seasons_passed)
          and place.layers.thickness == before[at].layers.thickness + gain_at(at, result)
      }
  }

  // A place is only left too thin if each job gave it its whole limit, or spent its whole stock on
  // reaching the minimum. So those that weren't at their limits there gave no place more, between
  // them, than it lacked of the minimum.
  claim every thin, left in @places {
    if succeeds and is_too_thin(left, minimum) {
      have_no_more_for(thin, result, round) and every at, place in before {
        rival_gain_at(at, thin, result, round) <= shortfall_of(place, minimum)
      }
    }
  }

  // Plaster only leaves its job's area to reach the minimum.
  claim if succeeds {
    every at, place in before {
      stray_gain_at(at, result, round, in_gullies) <= shortfall_of(place, minimum)
    }
  }

  @check_round(round)
  if round.is_empty() { return [] }

  Allotment { reports, work } = allot(@places, round, @gullies_for(round), @standards)
  apply(edit @places, round, reports, work, @seasons_passed)
  @last_worked = proof_only(@places)
  reports
}

// Returns whether each place is in a gully, or an empty list if no job is aimed at them.
fn Wall.gullies_for(self, round: [AimedJob]) -> List<Bool> {
  if not round.any(aimed => aimed.area is :gullies) { return [] }
  mark_gullies(@places, @width, @standards.gully_depth)
}

// Mends, blocks or moves a spout, for the seasons that follow.
export fn Wall.replace_spout(edit self, index: Size, spout: Spout) fails Problem {
  claim succeeds == (old self).allows_spout(index, spout)
  claim if fails { identical(self, old self) }

  // Only that spout has changed.
  claim if succeeds {
    @spouts == (old @spouts).with_item_at(index, spout)
      and identical(self, Wall { ..old self, spouts: @spouts })
  }

  @check_spout(index, spout)
  @spouts[index] = spout
}

// Does each year's work and then runs its season, and returns a record of each year.
export fn Wall.follow(edit self, plan: Plan, seasons: [Season]) -> List<YearRecord> fails Problem {
  claim succeeds == (old self).allows_plan(plan, seasons.size)
  claim if fails { identical(self, old self) }

  // The wall and the record are what doing the years one by one would give.
  claim if succeeds {
    result.size == plan.size
      and any history: History { history.leads(old self, self, plan, seasons, result) }
  }

  @check_plan(plan, seasons.size)

  var record = List<YearRecord>()
  spec var history = History { walls: [self] }
  for index, year in plan {
    invariant @allows_plan(plan, seasons.size) and record.size == index
    invariant history.leads(old self, self, plan, seasons, record)

    record.push(@follow_year(year, seasons[index]))
    spec history = History { walls: history.walls + [self] }
  }

  record
}

// Tries each plan from the wall as it stands, and returns their records, best first. The best has
// the least shortfall, added up over its years. Ties go to the fewest thin places, then to the
// fewest exposed places, then to the least plaster, and then to the earlier plan.
export fn Wall.compare(self, plans: [Plan], seasons: [Season]) -> List<Outcome> fails Problem {
  claim succeeds == every plan in plans { @allows_plan(plan, seasons.size) }

  // Each plan is listed once, with the record of following it alone on a copy of the wall.
  claim if succeeds {
    result.size == plans.size and every outcome in result {
      outcome.plan < plans.size and outcome.record == @record_of(plans[outcome.plan], seasons)
    }
  }

  claim if succeeds {
    every later in 0..result.size {
      every earlier in 0..later {
        result[earlier].plan != result[later].plan and is_ahead_of(result[earlier], result[later])
      }
    }
  }

  // A fault in the last plan shouldn't have to wait for the others to be tried.
  for plan in plans { @check_plan(plan, seasons.size) }

  var outcomes = List<Outcome>()
  for index, plan in plans {
    outcomes.push(Outcome { plan: index, record: @record_of(plan, seasons) })
  }

  best_first(outcomes)
}

// Returns the places that water would now cross, from this one to the foot of the wall.
export fn Wall.runoff_from(self, place: Size) -> List<Size> fails Problem {
  @check_place(place)
  path_from(@places, @width, @rates.turning_depth, place)
}

// Returns the state of every place, in the survey's order.
export fn Wall.surface(self) -> List<Surface> {
  claim result.size == @places.size
  claim every at, shown in result {
    layers = @places[at].layers
    shown.is_opening == @places[at].is_opening
      and shown.brick == layers.brick
      and shown.thickness == layers.brick + layers.coats.sum(laid => laid.coat.thickness)
      and shown.is_exposed == (not shown.is_opening and shown.thickness == shown.brick)
  }

  @places.map(place => place.surface())
}

// Returns the coats that remain at a place, innermost first.
export fn Wall.coats_at(self, place: Size) -> List<Coat> fails Problem {
  claim if place < @places.size {
    succeeds
      and result.size == @places[place].layers.coats.size
      and every index, laid in @places[place].layers.coats { result[index] == laid.coat }
  } else {
    fails
  }

  @check_place(place)
  @places[place].layers.coats.map(laid => laid.coat)
}

// Returns the gullies, deepest first, each with the water that cut it.
export fn Wall.gullies(self) -> List<Gully> {
  claim every gully in result { has_true_sources(gully, @places) }
  claim every later in 0..result.size {
    every earlier in 0..later { result[earlier].depth >= result[later].depth }
  }

  find_gullies(@places, @width, @standards.gully_depth)
}

// Returns the places that need repair, most urgent first: those below the minimum thickness, then
// exposed brick, and then blemishes.
export fn Wall.priorities(self) -> List<Priority> {
  spec minimum = @given.standards.minimum_thickness

  // Thin places come first, then the rest of the exposed brick, and then blemishes.
  claim is_in_order_of_urgency(result, @places, minimum)

  // No thin or exposed place is left out.
  claim lists_all_but_blemishes(result, @places, minimum)

  // Each names a place of masonry that no other does, with its true defect, and a source that it
  // blames.
  claim are_true_of(result, @places, minimum)

  rank(@places, @standards)
}
