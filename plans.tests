import ./earthwall { Wall }
import ./jobs { Scope }
import ./layers { Coat }
import ./samples {
  aimed, calm, dry_site, leaking_spout, masonry, mud, neglected_wall, shea, spout_at, thicknesses,
  wall_of,
}
import ./trials { draw_trial, take_step }

const wet_season: Season = [Storm { ..calm, roof_rain: 10 }]
const two_seasons: List<Season> = [wet_season, wet_season]

const blocking = SpoutChange { index: 0, spout: Spout { ..leaking_spout, spill_per_mille: 0 } }
const idle = Year { spout_changes: [], round: [] }

fn patching(scope: Scope) -> Year { Year { ..idle, round: [aimed(mud, 100, scope)] } }

fn with_spout_blocked(year: Year) -> Year { Year { ..year, spout_changes: [blocking] } }

fn patch_then_block() -> Plan {
  [patching(:blemishes), with_spout_blocked(patching(:blemishes))]
}

// It also expects that the spout still spills, and that no season has passed.
fn expect_as_surveyed(take wall: Wall) {
  expect wall.surface() == neglected_wall().surface()
  _ = wall.follow([patching(:blemishes)], [wet_season])
  expect wall.surface()[1].brick == 99
  expect wall.coats_at(2) == [Coat { mix: mud, thickness: 20, season: 0 }]
}

test "a plan does each year's work and then its season, and records both" {
  var wall = neglected_wall()
  expect wall.follow(patch_then_block(), two_seasons) == [
    YearRecord { plaster_used: [48], too_thin: 1, exposed: 1, brick_lost: 1, shortfall: 1 },
    YearRecord { plaster_used: [21], too_thin: 0, exposed: 0, brick_lost: 0, shortfall: 0 },
  ]
  expect wall.surface()[1].brick == 99
  expect wall.coats_at(1) == [Coat { mix: mud, thickness: 21, season: 1 }]
}

test "a year's last change to a spout stands" {
  reopening = SpoutChange { index: 0, spout: leaking_spout }
  var blocked = neglected_wall(), reopened = neglected_wall()
  _ = blocked.follow([Year { ..idle, spout_changes: [reopening, blocking] }], [wet_season])
  _ = reopened.follow([Year { ..idle, spout_changes: [blocking, reopening] }], [wet_season])
  expect (thicknesses(blocked)[1], thicknesses(reopened)[1]) == (112, 99)
}

test "a hole is thin and exposed, and an opening is neither" {
  var wall = wall_of("c#")
  expect wall.follow([idle], [[Storm { ..calm, facade_rain: 1000 }]])
    == [YearRecord { plaster_used: [], too_thin: 1, exposed: 1, brick_lost: 3, shortfall: 15 }]
}

test "a plan may have no years" {
  var wall = neglected_wall()
  expect wall.follow([], []).is_empty()
  expect_as_surveyed(wall)
}

test "a plan is refused whole for a fault in any year" {
  var wall = neglected_wall()
  first = with_spout_blocked(patching(:blemishes))
  unknown_mix = Year { ..idle, round: [aimed(2, 100, :blemishes)] }
  unknown_place = Year { ..idle, round: [aimed(shea, 5, :blemishes, :places([6]))] }
  unknown_spout = Year { ..idle, spout_changes: [SpoutChange { ..blocking, index: 1 }] }
  astray = SpoutChange { index: 0, spout: Spout { ..leaking_spout, column: 6 } }
  off_wall = Year { ..idle, spout_changes: [astray, blocking] }

  expect wall.follow([first, unknown_mix], two_seasons) fails :no_such_mix(2)
  expect wall.follow([first, unknown_place], two_seasons) fails :no_such_place(6)
  expect wall.follow([first, unknown_spout], two_seasons) fails :no_such_spout(1)
  expect wall.follow([first, off_wall], two_seasons) fails :spout_off_wall(0)
  expect wall.follow([first], two_seasons) fails :wrong_year_count(2)
  expect wall.follow([first, first], [wet_season]) fails :wrong_year_count(1)
  expect_as_surveyed(wall)
}

fn totals_of(outcome: Outcome) -> (Int, Int, Int) {
  var too_thin = 0, exposed = 0, used = 0
  for year in outcome.record {
    (too_thin, exposed) = (too_thin + year.too_thin, exposed + year.exposed)
    used += year.plaster_used.sum()
  }

  (too_thin, exposed, used)
}

test "plans are ranked by shortfall, thin places, exposed places, plaster and then their order" {
  scopes: List<Scope> = [:thin_places, :blemishes, :exposed_brick, :blemishes]
  var plans: List<Plan> = [[idle, idle], patch_then_block()]
  for scope in scopes { plans.push([with_spout_blocked(patching(scope)), idle]) }

  wall = neglected_wall()
  outcomes = wall.compare(plans, two_seasons)
  expect outcomes.map(outcome => outcome.plan) == [4, 3, 5, 2, 1, 0]
  expect outcomes.map(outcome => totals_of(outcome))
    == [(0, 0, 40), (0, 0, 48), (0, 0, 48), (0, 2, 20), (1, 1, 69), (4, 6, 0)]
  expect outcomes[5].record.map(year => year.brick_lost) == [1, 3]
  expect_as_surveyed(wall)
}

test "upkeep that slows a hole beats doing nothing" {
  wall = dry_site.wall(masonry([(80, 20)], shea), [Spout { ..spout_at(0, 0), roof_area: 300 }])
  upkeep = Year { ..idle, round: [aimed(shea, 100, :blemishes)] }
  outcomes =
    wall.compare([List.filled(4, idle), List.filled(4, upkeep)], List.filled(4, wet_season))
  expect outcomes.map(outcome => outcome.plan) == [1, 0]
  expect outcomes[0].record.map(year => year.shortfall) == [20, 30, 35, 37]
  expect outcomes[1].record.map(year => year.shortfall) == [20, 50, 80, 80]
  expect outcomes.all(
    outcome => outcome.record.all(year => (year.too_thin, year.exposed) == (1, 1))
  )
}

test "how thin the places are counts for more than how many are thin" {
  plans: List<Plan> =
    [1, 0, 18].map(limit => [Year { ..idle, round: [aimed(mud, 20, :thin_places, limit: limit)] }])
  outcomes = dry_site.wall(masonry([(40, 0), (79, 0), (79, 0)])).compare(plans, [[]])
  expect outcomes.map(outcome => outcome.plan) == [2, 1, 0]
  expect outcomes.map(outcome => outcome.record[0].shortfall) == [22, 22, 39]
  expect outcomes.map(outcome => outcome.record[0].too_thin) == [1, 3, 1]
}

test "a thin coat each year doesn't stop the brick from wearing" {
  plans = [1, 6].map(stock => List.filled(20, Year {
    ..idle,
    round: [aimed(mud, stock, :exposed_brick)],
  }))

  season: Season = [Storm { ..calm, facade_rain: 100 }]
  outcomes = dry_site.wall(masonry([(90, 0)])).compare(plans, List.filled(20, season))
  expect outcomes.map(outcome => outcome.plan) == [1, 0]
  expect outcomes.map(outcome => outcome.record.sum(year => year.brick_lost)) == [8, 18]
  expect outcomes.map(outcome => outcome.record.sum(year => year.shortfall)) == [0, 36]
  expect outcomes[1].record.map(year => Int(year.too_thin))
    == List.filled(12, 0) + List.filled(8, 1)
}

// Adds up what the priorities say is lacking of the minimum, after each of a plan's years.
fn thinness_under(plan: Plan, seasons: [Season], take wall: Wall) -> Int {
  var thinness = 0
  for index, year in plan {
    _ = wall.follow([year], [seasons[index]])
    thinness += wall.priorities().sum(priority => priority.shortfall)
  }

  thinness
}

test "a plan never beats one that keeps the wall nearer to the minimum" {
  trial = draw_trial(each(0..500), :limited)
  var wall = trial.new_wall()
  for step in trial.steps {
    if step is :compare(plans, seasons) {
      outcomes = wall.compare(plans, seasons)
      expect outcomes.map(outcome => thinness_under(plans[outcome.plan], seasons, wall)).is_sorted()
    }

    take_step(edit wall, step)
  }
}

test "a comparison may have no plans, or no years" {
  expect neglected_wall().compare([], two_seasons).is_empty()
  expect neglected_wall().compare([[], []], [])
    == [Outcome { plan: 0, record: [] }, Outcome { plan: 1, record: [] }]
}

test "a comparison is refused whole for a fault in any plan" {
  wall = neglected_wall()
  unknown_mix = Year { ..idle, round: [aimed(2, 100, :blemishes)] }
  expect wall.compare([patch_then_block(), [idle]], two_seasons) fails :wrong_year_count(2)
  expect wall.compare([patch_then_block(), [idle, unknown_mix]], two_seasons) fails :no_such_mix(2)
  expect_as_surveyed(wall)
}
