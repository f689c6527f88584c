// Jobs that limit how thick they lay their plaster.

import ./earthwall { Wall }
import ./jobs { AimedJob, Job, Scope }
import ./layers { Coat }
import ./patches { Patch }
import ./plans { Plan, Year }
import ./samples {
  aimed, calm, draw, dry_site, masonry, mud, sample_materials, sample_rates, sample_standards, shea,
  spout_at, thicknesses, work,
}
import ./survey { Spout, Standards }
import ./weather { Storm }

// Places 2, 3 and 1 need 20, 16 and 8, and the first two are a gully. A spout spills on place 2.
// The places are 120, 112, 100, 104 and 118 thick.
fn hollowed_wall(minimum: Int = 80) -> Wall {
  places = masonry([(100, 20), (100, 12), (100, 0), (100, 4), (100, 18)]) + [:opening]
  dry_site.with_minimum(minimum).wall(places, [Spout { ..spout_at(2, 0), roof_area: 12 }])
}

fn year_of(coat_limit: Int) -> Year {
  Year { spout_changes: [], round: [aimed(mud, 100, :blemishes, limit: coat_limit)] }
}

test "a repair leaves a deep hollow partly filled" {
  var wall = hollowed_wall()
  expect wall.repair(Job { mix: mud, plaster: 100, scope: :blemishes, coat_limit: 10 }) == 28
  expect thicknesses(wall) == [120, 120, 110, 114, 118, 0]
  expect wall.priorities().map(each => (each.place, each.defect, each.plaster))
    == [(2, :blemish, 10), (3, :blemish, 6)]
}

fn work_on_hollows(round: [AimedJob]) -> List<(Int, Int, List<(Int, Int)>)> {
  var wall = hollowed_wall()
  work(edit wall, round)
}

test "what the limit holds back goes on to the next place" {
  expect work_on_hollows([aimed(mud, 25, :blemishes, limit: 10)])
    == [(25, 0, [(1, 5), (2, 10), (3, 10)])]
}

test "a limit of 0 is none, and so is the default" {
  unlimited = Job { mix: mud, plaster: 25, scope: :blemishes }
  job = each(unlimited, Job { ..unlimited, coat_limit: 0 })
  expect work_on_hollows([AimedJob { job, area: :whole_facade }]) == [(25, 0, [(2, 20), (3, 5)])]
}

test "a job with no limit can lay more than the largest limit" {
  standards = Standards { ..sample_standards, minimum_thickness: 10_000_000 }
  var wall = Wall.new(draw("a"), sample_materials, sample_rates, standards), other = copy wall
  job = Job { mix: mud, plaster: 99_000_000, scope: :whole_wall(10_000_000) }
  expect wall.repair(job) == 19_999_999
  expect other.repair(Job { ..job, coat_limit: 10_000_000 }) == 10_000_000
}

test "a later job gives a place more, as a coat of its own" {
  var wall = hollowed_wall()
  round = [aimed(shea, 100, :blemishes, :gullies, limit: 6), aimed(mud, 100, :blemishes, limit: 12)]
  expect work(edit wall, round) == [(12, 0, [(2, 6), (3, 6)]), (30, 0, [(1, 8), (2, 12), (3, 10)])]
  expect wall.coats_at(2).map(coat => (coat.mix, coat.thickness)) == [(shea, 6), (mud, 12)]
  expect thicknesses(wall)[2] == 118
}

test "the filling and the even coat share one limit" {
  expect work_on_hollows([aimed(mud, 100, :whole_wall(5), limit: 10)])
    == [(42, 0, [(0, 5), (1, 10), (2, 10), (3, 10), (4, 7)])]
}

test "the even coat is worked out over all the masonry, and what's held back of it is unused" {
  expect work_on_hollows([aimed(mud, 45, :whole_wall(5), limit: 10)])
    == [(38, 0, [(0, 3), (1, 10), (2, 10), (3, 10), (4, 5)])]
}

test "a later year gives a place more" {
  var wall = hollowed_wall()
  record = wall.follow([year_of(10), year_of(10)], [[], []])
  expect record.map(year => year.plaster_used) == [[28], [16]]
  expect wall.coats_at(2)
    == [Coat { mix: mud, thickness: 10, season: 0 }, Coat { mix: mud, thickness: 10, season: 1 }]
}

test "plans are compared within their limits" {
  plans: List<Plan> = [[year_of(10)], [year_of(0)], [year_of(15)]]
  outcomes = hollowed_wall().compare(plans, [[Storm { ..calm, roof_rain: 10 }]])
  expect outcomes.map(outcome => outcome.plan) == [2, 1, 0]
  years = outcomes.flat_map(outcome => outcome.record)
  expect years.map(year => year.plaster_used) == [[38], [44], [28]]
  expect years.map(year => (year.exposed, year.brick_lost)) == [(0, 0), (0, 0), (1, 0)]
}

// With a minimum of 110, places 2 and 3 lack 10 and 6 of it.

test "what a thin place was given counts toward the limit" {
  var wall = hollowed_wall(110)
  expect work(edit wall, [aimed(mud, 100, :blemishes, limit: 12)])
    == [(32, 0, [(1, 8), (2, 12), (3, 12)])]
}

fn work_beside_a_thin_place(scope: Scope) -> List<(Int, Int, List<(Int, Int)>)> {
  var wall = hollowed_wall(110)
  done = work(edit wall, [aimed(mud, 100, scope, limit: 8)])
  expect wall.priorities()[0].shortfall == 2
  done
}

test work_beside_a_thin_place {
  // The job goes as far as its scope, though the limit leaves place 2 too thin.
  :thin_places   => [(16, 0, [(2, 8), (3, 8)])]
  :exposed_brick => [(16, 0, [(2, 8), (3, 8)])]
  :blemishes     => [(24, 0, [(1, 8), (2, 8), (3, 8)])]
  :whole_wall(5) => [(36, 0, [(0, 5), (1, 8), (2, 8), (3, 8), (4, 7)])]
}

test "the work goes on in each of the rounds that it takes to make a thin place safe" {
  var wall = hollowed_wall(110)
  record = wall.follow([year_of(4), year_of(4), year_of(4)], [[], [], []])
  expect record.map(year => (year.plaster_used[0], year.too_thin)) == [(12, 2), (8, 1), (8, 0)]
}

test "a thin place passes over a job that has given its limit, even for one from another area" {
  var wall = hollowed_wall(110)
  round = [
    aimed(shea, 100, :blemishes, :places([1]), limit: 3),
    aimed(mud, 0, :blemishes),
    aimed(shea, 100, :blemishes, :places([])),
    aimed(mud, 100, :blemishes, :gullies, limit: 4),
  ]
  expect work(edit wall, round)
    == [(8, 5, [(1, 3), (2, 3), (3, 2)]), (0, 0, []), (3, 3, [(2, 3)]), (8, 0, [(2, 4), (3, 4)])]
}

test "a limit is each job's own, so several can together lay more at one thin place" {
  var wall = dry_site.wall(masonry([(100, 20), (100, 20), (30, 0), (100, 20), (100, 20)]))
  round = List.filled_by(5, at => aimed(mud, 100, :thin_places, :places([at]), limit: 10))
  reports = wall.do_round(round)
  expect reports.all(report => report.patches == [Patch { place: 2, thickness: 10 }])
  expect reports.map(report => report.outside) == [10, 10, 0, 10, 10]
  expect thicknesses(wall) == [120, 120, 80, 120, 120]
}

// Returns what one job gives to each place in a row.
fn gains(sections: [(Int, Int)], job: AimedJob) -> List<Int> {
  var wall = dry_site.wall(masonry(sections))
  before = thicknesses(wall)
  used = wall.do_round([job])[0].used
  gained = List.filled_by(before.size, at => thicknesses(wall)[at] - before[at])
  expect gained.sum() == used
  gained
}

test "a hollow that the limit leaves too thin doesn't keep the brick beside it bare" {
  sections = [(100, 20), (100, 0), (69, 0), (100, 0), (100, 20)]
  expect gains(sections, aimed(mud, 1000, :exposed_brick, limit: 10)) == [0, 10, 10, 10, 0]
  expect gains(sections, aimed(mud, 14, :exposed_brick, limit: 10)) == [0, 0, 10, 4, 0]
}

test "thin places draw first, and the job takes its turn with what's left" {
  sections = [(100, 0), (60, 0), (75, 0)]
  expect gains(sections, aimed(mud, 15, :blemishes, limit: 10)) == [0, 10, 5]
  expect gains(sections, aimed(mud, 17, :blemishes, limit: 10)) == [0, 10, 7]
  expect gains(sections, aimed(mud, 100, :blemishes, limit: 10)) == [10, 10, 10]
}
