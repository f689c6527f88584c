// Takes a wall through a plan's years, and keeps their record.

part of earthwall

fn Wall.follow_year(edit self, year: Year, season: Season) -> YearRecord fails Problem {
  claim if (old self).allows_year(year) { succeeds }
  claim @given == old @given and @spouts.size == old @spouts.size

  // The counts are of the wall that the season left, and all the brick that's gone is reported.
  claim if succeeds {
    result.too_thin
        == @places.count(place => is_too_thin(place, @given.standards.minimum_thickness))
      and result.exposed == @places.count(place => is_bare(place))
      and result.brick_lost
        == (old @places).sum(place => place.layers.brick) - @places.sum(place => place.layers.brick)
      and result.shortfall
        == @places.sum(place => shortfall_of(place, @given.standards.minimum_thickness))
  }

  for change in year.spout_changes { @replace_spout(change.index, change.spout) }
  plaster_used = @do_round(year.round).map(report => report.used)

  brick = @total_brick()
  @run_season(season)
  YearRecord {
    plaster_used,
    too_thin: @places.count(place => place.is_thinner_than(@standards.minimum_thickness)),
    exposed: @places.count(place => place.is_exposed()),
    brick_lost: brick - @total_brick(),
    shortfall: @places.sum(place => place.shortfall(@standards.minimum_thickness)),
  }
}

fn Wall.total_brick(self) -> Int { @places.sum(place => place.layers.brick) }

fn Wall.record_of(self, plan: Plan, seasons: [Season]) -> List<YearRecord> fails Problem {
  var trial = @duplicate()
  trial.follow(plan, seasons)
}

// A wall before its first year, and after each.
spec data History { walls: List<Wall> }

// Says that each year that's recorded takes one wall to the next, and gives that record.
spec fn History.leads(
  self,
  first: Wall,
  last: Wall,
  plan: Plan,
  seasons: [Season],
  record: [YearRecord],
) -> Bool {
  @walls.size == record.size + 1
    and record.size <= plan.size
    and plan.size == seasons.size
    and identical(@walls[0], first)
    and identical(@walls[record.size], last)
    and every index, noted in record {
      if @walls[index].after_year(plan[index], seasons[index]) returns (after, year) {
        identical(after, @walls[index + 1]) and year == noted
      }
    }
}

// Only claims use this, since they can't call a method that edits.
fn Wall.after_year(self, year: Year, season: Season) -> (Wall, YearRecord) fails Problem {
  var trial = self
  record = trial.follow_year(year, season)
  (trial, record)
}
