// Where a round leaves the finished face, and the loss that then shows.

import ./gullies { Gully }
import ./jobs { Job }
import ./samples {
  aimed, calm, dry_site, holds, losses, masonry, mud, shea, spout_at, thicknesses, wall_of, work,
}
import ./sources { Share }
import ./survey { Spout }
import ./trials { check_rounds }
import ./weather { Storm }

test "wear is measured from the latest coat over the whole wall" {
  var wall = wall_of("9")
  _ = wall.repair(Job { mix: mud, plaster: 9, scope: :whole_wall(5) })
  wall.run_season([Storm { ..calm, facade_rain: 20 }])
  expect wall.surface()[0].loss == 2
}

test "a channel that replastering builds is reported, and can be filled" {
  var wall =
    dry_site.wall(masonry(List.filled(5, (100, 20))), [Spout { ..spout_at(2, 0), roof_area: 10 }])
  for _ in 0..10 {
    wall.run_season([Storm { ..calm, roof_rain: 10 }])
    _ = wall.do_round([aimed(mud, 1000, :whole_wall(5), limit: 10)])
  }

  expect thicknesses(wall) == [170, 170, 120, 170, 170]
  expect losses(wall) == [0, 0, 50, 0, 0]
  expect wall.priorities().map(each => (each.place, each.defect, each.plaster))
    == [(2, :blemish, 50)]
  expect wall.gullies().map(gully => (gully.places, gully.depth)) == [([2], 50)]
  expect wall.gullies()[0].sources == [Share { source: :spout(0), fraction: 1.0 }]
  expect wall.repair(Job { mix: mud, plaster: 1000, scope: :blemishes }) == 50
}

test "the face rises by the even coat or the limit, and what a place misses is loss" {
  sections = [(100, 20), (100, 12), (100, 0), (100, 4), (100, 18)]
  var thick = dry_site.wall(masonry(sections)), thin = dry_site.wall(masonry(sections))
  expect work(edit thick, [aimed(mud, 100, :whole_wall(5), limit: 10)])
    == [(42, 0, [(0, 5), (1, 10), (2, 10), (3, 10), (4, 7)])]
  expect losses(thick) == [0, 3, 15, 11, 0]
  expect work(edit thin, [aimed(mud, 100, :whole_wall(5), limit: 3)])
    == [(15, 0, [(0, 3), (1, 3), (2, 3), (3, 3), (4, 3)])]
  expect losses(thin) == [0, 8, 20, 16, 2]
}

test "rises add up where areas overlap, and only a later round fills what was missed" {
  var wall = dry_site.wall(masonry([(100, 20), (100, 10), (100, 20)]))
  round = [
    aimed(mud, 100, :whole_wall(5), limit: 10),
    aimed(shea, 100, :whole_wall(2), :places([1, 2])),
    aimed(mud, 100, :blemishes),
  ]
  expect work(edit wall, round)
    == [(20, 0, [(0, 5), (1, 10), (2, 5)]), (4, 0, [(1, 2), (2, 2)]), (0, 0, [])]
  expect (thicknesses(wall), losses(wall)) == ([125, 122, 127], [0, 5, 0])
  expect work(edit wall, [round[2]]) == [(5, 0, [(1, 5)])]
}

// The second place's face is at 60, which is 20 below the minimum. Returns its thickness and loss.
fn built_up_within(coat_limit: Int) -> (Int, Int) {
  var wall = dry_site.wall(masonry([(60, 20), (40, 20)]))
  _ = wall.do_round([aimed(mud, 100, :whole_wall(5), limit: coat_limit)])
  expect (thicknesses(wall)[0], losses(wall)[0]) == (85, 0)
  (thicknesses(wall)[1], losses(wall)[1])
}

test built_up_within {
  // The plaster that goes on reaching the minimum makes a new face, and the even coat raises that.
  0  => (85, 0)
  22 => (82, 3)
  20 => (80, 5)
  12 => (72, 5)
}

test "a place that's built up to the minimum and misses the even coat is a blemish and a gully" {
  var wall = dry_site.wall(masonry([(100, 20), (100, 20), (40, 20), (100, 20), (100, 20)]))
  expect work(edit wall, [aimed(mud, 100, :whole_wall(5), limit: 20)])
    == [(40, 0, [(0, 5), (1, 5), (2, 20), (3, 5), (4, 5)])]
  expect (thicknesses(wall)[2], losses(wall)[2]) == (80, 5)
  expect wall.priorities().map(each => (each.place, each.defect, each.source))
    == [(2, :blemish, none)]
  expect wall.gullies() == [Gully { places: [2], depth: 5, sources: [] }]

  expect wall.repair(Job { mix: mud, plaster: 100, scope: :blemishes }) == 5
  expect wall.priorities().is_empty() and wall.gullies().is_empty()
}

// Returns the coats that this stock gives, and the losses that it leaves.
fn coated_from_stock(stock: Size) -> (List<(Int, Int)>, List<Int>) {
  var wall = dry_site.wall(masonry([(100, 20), (100, 5), (100, 20)]))
  (_, _, coats) = work(edit wall, [aimed(mud, stock, :whole_wall(5), limit: 8)])[0]
  (coats, losses(wall))
}

test coated_from_stock {
  // The hollow takes 8, and the faces only rise by the even coat that the rest of the stock makes.
  14 => ([(0, 2), (1, 8), (2, 2)], [0, 9, 0])
  9  => ([(1, 8)], [0, 7, 0])
}

test "any step that a round builds between places that it coats alike shows as loss" {
  check_rounds(each(0..500), (before, round, standards) => {
    var wall = copy before, rises = Map<List<Bool>, Int>()
    _ = wall.do_round(round)
    now = wall.surface()
    for at, was in before.surface() {
      if was.is_opening { continue }

      // Reaching the minimum is the one reason for a place to stand out from the others.
      level = max(was.thickness + was.loss, min(now[at].thickness, standards.minimum_thickness))
      rise = now[at].thickness + now[at].loss - level
      coated_by =
        round.map(aimed => aimed.job.scope is :whole_wall(_) and holds(aimed.area, at, before))
      expect rises.get_or_insert(coated_by, rise) == rise
    }
  })
}

test "a place that a round leaves with any loss keeps its blame" {
  check_rounds(each(0..500), (before, round, _) => {
    var wall = copy before
    _ = wall.do_round(round)
    (blamed, now) = (before.priorities(), wall.surface())
    for left in wall.priorities() {
      earlier = blamed.first_where(each => each.place == left.place) else continue
      if now[left.place].loss > 0 { expect left.source == earlier.source }
    }
  })
}
