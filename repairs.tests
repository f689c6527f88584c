import ./jobs { Job, Scope }
import ./samples { calm, mud, shea, spout_at, thicknesses, wall_of }
import ./weather { Storm }

// The wall has slight wear, a blemish, bare brick, an opening and two thin places. They begin at
// 28, 25, 20, 0, 12 and 10, and the minimum is 15.
fn repaired(plaster: Size, scope: Scope) -> (Int, List<Int>) {
  var wall = wall_of("85t #lj")
  used = wall.repair(Job { mix: mud, plaster, scope })
  (used, thicknesses(wall))
}

test repaired {
  // Plaster that's short goes first to make thin places safe, and then down the priorities.
  0, :blemishes       => (0, [28, 25, 20, 0, 12, 10])
  6, :blemishes       => (6, [28, 25, 20, 0, 13, 15])
  9, :blemishes       => (9, [28, 25, 20, 0, 15, 16])
  20, :blemishes      => (20, [28, 25, 22, 0, 21, 19])
  // A job stops at the end of its scope.
  999, :thin_places   => (18, [28, 25, 20, 0, 21, 19])
  999, :exposed_brick => (27, [28, 25, 29, 0, 21, 19])
  999, :blemishes     => (31, [28, 29, 29, 0, 21, 19])
  999, :whole_wall(0) => (32, [29, 29, 29, 0, 21, 19])
  // A coat over the whole wall is always even.
  999, :whole_wall(3) => (47, [32, 32, 32, 0, 24, 22])
  46, :whole_wall(3)  => (42, [31, 31, 31, 0, 23, 21])
}

test "a wall that's all opening takes no plaster" {
  var wall = wall_of("#")
  expect wall.repair(Job { mix: mud, plaster: 9, scope: :whole_wall(3) }) == 0
}

test "an unknown mix is refused" {
  var wall = wall_of("1")
  expect wall.repair(Job { mix: 2, plaster: 9, scope: :blemishes }) fails :no_such_mix(2)
}

test "a repair is a new coat, even of the same mix, and wears away first" {
  var wall = wall_of("5")
  wall.run_season([])
  _ = wall.repair(Job { mix: mud, plaster: 9, scope: :blemishes })
  wall.run_season([Storm { ..calm, facade_rain: 10 }])
  expect wall.coats_at(0)
    == [Coat { mix: mud, thickness: 5, season: 0 }, Coat { mix: mud, thickness: 3, season: 1 }]
}

test "a coat is dated by the seasons that have passed, however many storms they had" {
  var wall = wall_of("9")
  for storms in [0, 3, 1] {
    wall.run_season(List.filled(storms, calm))
    _ = wall.repair(Job { mix: shea, plaster: 1, scope: :whole_wall(1) })
  }

  expect wall.coats_at(0).map(coat => coat.season) == [0, 1, 2, 3]
}

test "a gully keeps its source until it's filled" {
  var wall = wall_of("999", [spout_at(0, 0)])
  wall.run_season([Storm { ..calm, roof_rain: 60 }])
  _ = wall.repair(Job { mix: shea, plaster: 1, scope: :blemishes })
  expect wall.priorities()[0].source == :spout(0)

  _ = wall.repair(Job { mix: mud, plaster: 5, scope: :blemishes })
  expect wall.gullies().is_empty()
  wall.run_season([Storm { ..calm, facade_rain: 20 }])
  expect wall.priorities().map(priority => priority.source) == [:rain, :rain, :rain]
}
