// Refuses input that's in range but doesn't suit the wall. Each spec function says what's allowed,
// apart from the check that has to agree with it.

part of earthwall

// Why a call was refused. It has then changed nothing.
pub type Problem =
  // The map doesn't have width times height places. This holds the number that it should have.
  | wrong_map_size(Int)
  | no_such_mix(Size)
  | no_such_place(Size)
  | no_such_spout(Size)
  | spout_off_wall(Size)
  // A plan doesn't have a year for each season. This holds the number that it should have.
  | wrong_year_count(Size)

spec fn is_valid(survey: Survey, materials: Materials) -> Bool {
  survey.places.size == survey.width * survey.height
    and every surveyed in survey.places {
      if surveyed is :masonry(section) and section.plaster > 0 {
        section.mix < materials.mixes.size
      }
    }
    and every spout in survey.spouts { fits_within(spout, survey.width, survey.height) }
}

spec fn fits_within(spout: Spout, width: Int, height: Int) -> Bool {
  spout.column + spout.width <= width and spout.row < height
}

fn check_survey(survey: Survey, materials: Materials) fails Problem {
  claim succeeds == is_valid(survey, materials)

  Survey { width, height, spouts, .. } = survey
  if survey.places.size != width * height { fail :wrong_map_size(width * height) }

  for surveyed in survey.places {
    if surveyed is :masonry(section) and section.plaster > 0 { check_mix(section.mix, materials) }
  }

  for index, spout in spouts {
    if not spout.lands_within(width, height) { fail :spout_off_wall(index) }
  }
}

fn check_mix(mix: Size, materials: Materials) fails Problem {
  if mix >= materials.mixes.size { fail :no_such_mix(mix) }
}

fn Wall.check_place(self, place: Size) fails Problem {
  if place >= @places.size { fail :no_such_place(place) }
}

spec fn Wall.allows_round(self, round: [AimedJob]) -> Bool {
  every aimed in round {
    aimed.job.mix < @materials.mixes.size
      and if aimed.area is :places(listed) {
        every at in listed { at < @places.size }
      }
  }
}

fn Wall.check_round(self, round: [AimedJob]) fails Problem {
  claim succeeds == @allows_round(round)

  for AimedJob { job, area } in round {
    check_mix(job.mix, @materials)
    if area is :places(listed) {
      for place in listed { @check_place(place) }
    }
  }
}

spec fn Wall.allows_spout(self, index: Int, spout: Spout) -> Bool {
  index < @spouts.size and fits_within(spout, @width, @height)
}

fn Wall.check_spout(self, index: Size, spout: Spout) fails Problem {
  claim succeeds == @allows_spout(index, spout)

  if index >= @spouts.size { fail :no_such_spout(index) }
  if not spout.lands_within(@width, @height) { fail :spout_off_wall(index) }
}

spec fn Wall.allows_plan(self, plan: Plan, season_count: Int) -> Bool {
  plan.size == season_count and every year in plan { @allows_year(year) }
}

spec fn Wall.allows_year(self, year: Year) -> Bool {
  @allows_round(year.round)
    and every change in year.spout_changes { @allows_spout(change.index, change.spout) }
}

fn Wall.check_plan(self, plan: Plan, season_count: Size) fails Problem {
  claim succeeds == @allows_plan(plan, season_count)

  if plan.size != season_count { fail :wrong_year_count(season_count) }
  for year in plan {
    for change in year.spout_changes { @check_spout(change.index, change.spout) }
    @check_round(year.round)
  }
}
