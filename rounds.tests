// Rounds of jobs, each aimed at its own area.

import ./jobs { AimedJob, Scope }
import ./layers { Coat }
import ./priorities { Defect }
import ./samples { aimed, holds, mud, neglected_wall, shea, thicknesses, wall_of, work }
import ./trials { check_rounds }

test "a job leaves its area only to reach the minimum" {
  var wall = neglected_wall()
  expect work(edit wall, [aimed(shea, 100, :blemishes, :places([1]))])
    == [(18, 10, [(1, 8), (3, 10)])]
  expect wall.surface()[2].is_exposed
}

test "a thin place draws first on the jobs that hold it, and its coats go on in the jobs' order" {
  var wall = neglected_wall()
  round = [aimed(shea, 50, :blemishes, :places([1, 2])), aimed(mud, 6, :thin_places, :places([3]))]
  expect work(edit wall, round) == [(32, 4, [(1, 8), (2, 20), (3, 4)]), (6, 0, [(3, 6)])]
  expect wall.coats_at(3)
    == [Coat { mix: shea, thickness: 4, season: 0 }, Coat { mix: mud, thickness: 6, season: 0 }]
}

test "no job does its own work while a thin place could take its plaster" {
  var wall = neglected_wall()
  round = [aimed(shea, 3, :blemishes, :places([1])), aimed(mud, 4, :whole_wall(5), :places([0]))]
  expect work(edit wall, round) == [(3, 3, [(3, 3)]), (4, 4, [(3, 4)])]
  expect thicknesses(wall)[3] == 97 and wall.priorities()[0].place == 3
}

test "shea goes in the gullies, and mud finishes them and coats the rest" {
  var wall = neglected_wall()
  round = [aimed(shea, 35, :blemishes, :gullies), aimed(mud, 100, :whole_wall(3))]
  expect work(edit wall, round)
    == [(35, 0, [(2, 15), (3, 20)]), (30, 0, [(0, 3), (1, 11), (2, 8), (3, 3), (4, 5)])]
  expect wall.coats_at(3).map(coat => (coat.mix, coat.thickness)) == [(shea, 20), (mud, 3)]
  expect thicknesses(wall) == [123, 123, 123, 113, 123, 0]
}

test "the gullies are those that the round began with, even once they're filled" {
  var wall = wall_of("959")
  round = [aimed(mud, 99, :blemishes), aimed(shea, 99, :whole_wall(2), :gullies)]
  expect work(edit wall, round) == [(4, 0, [(1, 4)]), (2, 0, [(1, 2)])]
  expect work(edit wall, round) == [(0, 0, []), (0, 0, [])]
}

test "an even coat counts a place that's listed twice once, and ignores an opening" {
  var wall = neglected_wall()
  expect work(edit wall, [aimed(mud, 19, :whole_wall(5), :places([4, 0, 4, 5]))])
    == [(18, 10, [(0, 3), (3, 10), (4, 5)])]
}

test "a round with no jobs does nothing, and a job with no area still makes thin places safe" {
  var wall = neglected_wall()
  expect work(edit wall, []).is_empty() and thicknesses(wall) == thicknesses(neglected_wall())
  expect work(edit wall, [aimed(mud, 99, :whole_wall(5), :places([]))]) == [(10, 10, [(3, 10)])]
}

test "even coats add up where areas overlap" {
  var wall = wall_of("989")
  round = [
    aimed(mud, 99, :whole_wall(2), :places([0, 1])),
    aimed(shea, 99, :whole_wall(3), :places([1, 2])),
  ]
  expect work(edit wall, round) == [(5, 0, [(0, 2), (1, 3)]), (6, 0, [(1, 3), (2, 3)])]
}

test "a place keeps its rank and its defect after another job has partly filled it" {
  // Place 2 has 19 of the 20 that it needs, and is no longer bare, when the second job's turn
  // comes.
  var wall = neglected_wall()
  round = [
    aimed(shea, 19, :blemishes, :places([2])),
    aimed(mud, 99, :exposed_brick, :places([1, 2, 3])),
  ]
  expect work(edit wall, round) == [(19, 0, [(2, 19)]), (21, 0, [(2, 1), (3, 20)])]
}

test "slight wear isn't a blemish just because another job makes good all wear" {
  var wall = wall_of("878")
  round = [aimed(shea, 99, :blemishes), aimed(mud, 99, :whole_wall(0), :places([0]))]
  expect work(edit wall, round) == [(2, 0, [(1, 2)]), (1, 0, [(0, 1)])]
}

test "small jobs on a long wall report their places in the survey's order" {
  var wall = wall_of("5" + "9".repeat(200) + "a1")
  round = [
    aimed(shea, 99, :blemishes, :places([202, 0])),
    aimed(mud, 99, :whole_wall(1), :places([7, 0])),
  ]
  expect work(edit wall, round)
    == [(26, 14, [(0, 4), (201, 14), (202, 8)]), (2, 0, [(0, 1), (7, 1)])]
}

test "a round with an unknown place or mix is refused whole" {
  var wall = neglected_wall()
  first = aimed(mud, 100, :blemishes)
  expect wall.do_round([first, aimed(mud, 5, :blemishes, :places([6]))]) fails :no_such_place(6)
  expect wall.do_round([first, aimed(2, 0, :blemishes, :places([]))]) fails :no_such_mix(2)
  expect wall.surface() == neglected_wall().surface()
}

fn reaches(scope: Scope, defect: Defect) -> Bool {
  match scope {
    :thin_places => defect == :too_thin
    :exposed_brick => defect != :blemish
    :blemishes | :whole_wall(_) => true
  }
}

test "a job with plaster to spare only leaves a defect of its own at its limit" {
  check_rounds(each(0..500), (before, round, _) => {
    var wall = copy before
    reports = wall.do_round(round)
    (was, now) = (before.surface(), wall.surface())
    unfinished = before.priorities()
      .filter(each => now[each.place].thickness < was[each.place].thickness + each.plaster)
    for index, AimedJob { job, area } in round {
      if reports[index].used == job.plaster { continue }
      for left in unfinished {
        if not holds(area, left.place, before) or not reaches(job.scope, left.defect) { continue }
        expect reports[index].patches.any(
          patch => patch.place == left.place and patch.thickness == job.coat_limit
        )
      }
    }
  })
}
