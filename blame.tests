// Which water a surveyor is told to stop, mostly on walls whose answers can be worked out by hand.

import ./earthwall { Wall }
import ./jobs { Job }
import ./materials { Material, Materials }
import ./samples { Site, dry_site, fraction_of, losses, masonry }
import ./sources { Share, Source }
import ./survey { Section, Spout, Standards, Survey, Surveyed }
import ./trials { Trial, draw_trial }
import ./weather { Rates, Storm }

const plastered = Surveyed.masonry(Section { brick: 400, plaster: 200, mix: 0 })
const soft = Surveyed.masonry(Section { brick: 400, plaster: 200, mix: 1 })
const hard = Surveyed.masonry(Section { brick: 400, plaster: 200, mix: 2 })

fn material(resistance: Int) -> Material {
  Material { resistance, damp_fade: 300, daily_drying: 0 }
}

// Damp gets into a wall here, and never dries.
const damp_site = Site {
  materials: Materials {
    brick: material(900),
    mixes: [material(100), material(50), material(1000)],
  },
  rates: Rates { turning_depth: 1, saturating_water: 1000, damp_wear: 100 },
  standards: Standards {
    minimum_thickness: 400,
    sound_plaster: 200,
    blemish_depth: 5,
    gully_depth: 5,
  },
}

const sound_row: List<Surveyed> = List.filled(5, plastered)

fn spout_of(roof_area: Int, column: Int = 2, width: Int = 1) -> Spout {
  Spout { column, row: 0, width, roof_area, spill_per_mille: 1000 }
}

fn storm(facade_rain: Int, roof_rain: Int, ground_damp: Int, dry_days: Int) -> Storm {
  Storm { facade_rain, roof_rain, ground_damp, dry_days }
}

// Returns each priority's source, in the order of their places.
fn named(wall: Wall) -> List<Source?> {
  wall.priorities().sorted_by(priority => priority.place).map(priority => priority.source)
}

// Expects the wall to have this gully and no other.
fn expect_gully(wall: Wall, depth: Int, shares: [(Source, F64)], places: [Size] = [2]) {
  gullies = wall.gullies()
  expect gullies.map(gully => (gully.places, gully.depth)) == [(copy places, depth)]
  expect gullies[0].sources.map(share => (share.source, share.fraction.to_fixed(12)))
    == shares.map(((source, fraction)) => (source, fraction.to_fixed(12)))
}

test "rain that wore the whole row has no share in a spout's gully" {
  var wall = damp_site.wall(sound_row, [spout_of(100)])
  wall.run_season([storm(9000, 10, 0, 0)])
  expect losses(wall) == [90, 90, 100, 90, 90]
  expect_gully(wall, 10, [(:spout(0), 1.0)])
  expect named(wall) == [:rain, :rain, :rain, :rain, :rain]
}

test "rain has a share where it wore a soft place more than the rest" {
  var wall = damp_site.wall([plastered, plastered, soft, plastered, plastered], [spout_of(150)])
  wall.run_season([storm(1000, 10, 0, 0)])
  expect losses(wall) == [10, 10, 50, 10, 10]
  expect_gully(wall, 40, [(:spout(0), 0.75), (:rain, 0.25)])
}

test "where no source has extra wear, all the wear is shared" {
  var wall = damp_site.wall(sound_row, [spout_of(300, 0, 3), spout_of(300, 2, 3)])
  wall.run_season([storm(0, 10, 0, 0)])
  expect losses(wall) == [10, 10, 20, 10, 10]
  expect_gully(wall, 10, [(:spout(0), 0.5), (:spout(1), 0.5)])
}

test "on ground that's saturated anyway, a spout is only blamed for its running water" {
  var wall = damp_site.wall(sound_row, [spout_of(50)])
  wall.run_season([storm(0, 10, 1000, 100)])
  expect losses(wall) == [70, 70, 75, 70, 70]
  expect_gully(wall, 5, [(:spout(0), 1.0)])
  expect named(wall) == [:ground, :ground, :ground, :ground, :ground]
}

test "a source's median is the lower of the middle two, and is zero where it never wore" {
  // The first spout takes 2 units off half of the row.
  var wall =
    damp_site.wall([plastered, plastered, plastered, plastered], [spout_of(40, 2, 2), spout_of(60)])
  wall.run_season([storm(0, 10, 0, 0)])
  expect_gully(wall, 8, [(:spout(1), 0.75), (:spout(0), 0.25)])
}

test "openings don't count toward a source's median" {
  var wall = damp_site.wall([:opening, plastered, plastered, :opening, :opening], [spout_of(100)])
  wall.run_season([storm(9000, 10, 0, 0)])
  expect_gully(wall, 10, [(:spout(0), 1.0)])
}

test "less wear than usual at one place doesn't cancel extra wear at another" {
  // The rain takes 20 units off the soft place, 1 off the hard one, and 10 off the rest.
  var wall = damp_site.wall([plastered, soft, hard, plastered, plastered], [spout_of(3000)])
  wall.run_season([storm(1000, 10, 0, 0)])
  expect_gully(wall, 21, [(:spout(0), 0.75), (:rain, 0.25)], [1, 2])
}

test "a thousandth of a unit of extra wear counts, however much the row has lost" {
  // One spout covers the row and brings one more unit of water to its left end, where the other is.
  units = each(0..150)
  var wall =
    damp_site.wall([hard, hard, hard], [spout_of(3000 * units + 1, 0, 3), spout_of(9999, 0)])
  wall.run_season([storm(0, 1, 0, 0)])
  expect_gully(wall, 10, [(:spout(1), 0.9999), (:spout(0), 0.0001)], [0])
}

test "less than a thousandth of a unit counts as none" {
  // The second spout comes once the plaster is gone, and spills one unit of water on the brick.
  site = Site {
    ..damp_site,
    materials: Materials { brick: material(1001), mixes: [material(100)] },
    standards: Standards { ..damp_site.standards, sound_plaster: 5 },
  }

  var wall = site.wall(masonry(List.filled(3, (400, 5))), [spout_of(500), spout_of(0)])
  wall.run_season([storm(0, 1, 0, 0)])
  wall.replace_spout(1, spout_of(1))
  wall.run_season([storm(0, 1, 0, 0)])
  expect_gully(wall, 5, [(:spout(0), 1.0)])
}

fn expect_hollow_from_damp(wall: Wall) {
  expect losses(wall) == [0, 0, 100, 0, 0]
  expect_gully(wall, 100, [(:spout_damp(0), 0.95), (:spout(0), 0.05)])
  expect named(wall) == [:spout_damp(0)]
}

test "on dry ground, the damp under a spout is that spout's" {
  var wall = damp_site.wall(sound_row, [spout_of(50)])
  wall.run_season([storm(0, 10, 0, 475)])
  expect_hollow_from_damp(wall)
}

test "spouts share their damp by the water that each brought" {
  var wall = damp_site.wall(sound_row, [spout_of(10), spout_of(40)])
  wall.run_season([storm(0, 10, 0, 475)])
  expect_gully(wall, 100, [
    (:spout_damp(1), 0.76),
    (:spout_damp(0), 0.19),
    (:spout(1), 0.04),
    (:spout(0), 0.01),
  ])
}

test "damp keeps its proportions as it spreads, and that from below wins a tie" {
  var wall = damp_site.wall(sound_row, [spout_of(60)])
  wall.run_season([storm(100, 10, 300, 100)])
  expect losses(wall) == [11, 41, 77, 41, 11]
  expect_gully(wall, 36, [(:spout_damp(0), 0.5), (:ground, 1.0 / 3.0), (:spout(0), 1.0 / 6.0)])
  expect named(wall) == [:ground, :spout_damp(0), :spout_damp(0), :spout_damp(0), :ground]
}

test "damp is still a spout's after that spout has been moved and mended" {
  var wall = damp_site.wall(sound_row, [spout_of(50)])
  wall.run_season([storm(0, 10, 0, 0)])
  wall.replace_spout(0, Spout { ..spout_of(50, 0), spill_per_mille: 0 })
  wall.run_season([storm(0, 0, 0, 475)])
  expect_hollow_from_damp(wall)
}

test "damp is still a spout's after a repair" {
  var wall = damp_site.wall(sound_row, [spout_of(50)])
  wall.run_season([storm(0, 10, 0, 0)])
  expect wall.repair(Job { mix: 0, plaster: 99, scope: :blemishes }) == 5
  wall.run_season([storm(0, 0, 0, 475)])
  expect_gully(wall, 95, [(:spout_damp(0), 1.0)])
}

test "the wear that a coat had when it was covered isn't blamed on the water that uncovers it" {
  // The first spout takes 0.9 off the old coat. The second takes the new coat, and then 9.1 more.
  var wall = damp_site.wall(sound_row, [spout_of(90), spout_of(0)])
  wall.run_season([storm(0, 1, 0, 0)])
  _ = wall.repair(Job { mix: 0, plaster: 5, scope: :whole_wall(1) })
  wall.replace_spout(0, spout_of(0))
  wall.replace_spout(1, spout_of(1010))
  wall.run_season([storm(0, 1, 0, 0)])
  expect_gully(wall, 11, [(:spout(1), 1.0)])

  // The first spout then takes 9.9, against the second's 10.1.
  wall.replace_spout(0, spout_of(990))
  wall.replace_spout(1, spout_of(0))
  wall.run_season([storm(0, 1, 0, 0)])
  expect_gully(wall, 20, [(:spout(1), 0.505), (:spout(0), 0.495)])
}

test "a blocked spout can still lead a gully that was only partly refilled" {
  var wall = dry_site.wall(masonry(List.filled(3, (100, 20))), [spout_of(15, 1), spout_of(0, 1)])
  wall.run_season([storm(0, 10, 0, 0)])
  _ = wall.repair(Job { mix: 0, plaster: 100, scope: :blemishes, coat_limit: 14 })
  wall.replace_spout(0, spout_of(0, 1))
  wall.replace_spout(1, spout_of(5, 1))
  wall.run_season([storm(0, 10, 0, 0)])
  expect_gully(wall, 6, [(:spout(0), 0.75), (:spout(1), 0.25)], [1])
}

test "damp from the left wins a tie with damp from the right" {
  var wall = damp_site.wall(sound_row, [spout_of(100, 3), spout_of(100, 1)])
  wall.run_season([storm(0, 10, 0, 100)])
  expect named(wall)
    == [:spout_damp(1), :spout_damp(1), :spout_damp(1), :spout_damp(0), :spout_damp(0)]
}

// A spout brings the ground to 500, and then a second storm has this ground damp.
fn named_after(ground_damp: Int) -> List<Source?> {
  var wall = damp_site.wall([plastered], [spout_of(50, 0)])
  wall.run_season([storm(0, 10, 0, 0), storm(0, 0, ground_damp, 100)])
  named(wall)
}

test named_after {
  // A place only takes on new proportions if it's made damper, and then it does so wholly.
  500 => [:spout_damp(0)]
  501 => [:ground]
}

// It takes 1,000 units of water to add a thousandth to this ground's damp.
fn sources_on_thirsty_ground(spilled: Int) -> List<Source> {
  site = Site { ..damp_site, rates: Rates { ..damp_site.rates, saturating_water: 1_000_000 } }
  var wall = site.wall(sound_row, [spout_of(spilled)])
  wall.run_season([storm(100, 1, 400, 100)])
  wall.gullies()[0].sources.map(share => share.source)
}

test sources_on_thirsty_ground {
  // The rain brings 100 units. A spout whose water is then lost in the rounding has no damp.
  899 => [:spout(0)]
  // One more unit brings the place to 101, of which 400 parts in 401 are rising damp. That's more
  // than its neighbors' 100.
  900 => [:spout(0), :ground, :spout_damp(0)]
}

test "damp that the rain feeds is rising damp, even down a spout's channel" {
  // The spout cuts a channel and wets the ground to 500. The rain then brings that to 800.
  var wall = damp_site.wall(List.filled(6, plastered), [spout_of(50, 1)], height: 2)
  wall.run_season([storm(0, 10, 0, 0), storm(200, 0, 0, 1000)])
  expect wall.surface()[4].damp == 500
  expect named(wall) == [:ground, :ground, :ground, :ground]
}

test "equal shares are listed in the same order, however their wear was added up" {
  // Two spouts spill 700 units each. One does it all at once, and the other over several storms.
  (storms, sudden) = (each(7, 10, 14, 35, 100), each(0, 1))
  var wall = damp_site.wall(sound_row, [spout_of(0), spout_of(0)])
  wall.replace_spout(1 - sudden, spout_of(700 / storms))
  wall.run_season(List.filled(storms, storm(0, 1, 0, 0)))
  wall.replace_spout(1 - sudden, spout_of(0))
  wall.replace_spout(sudden, spout_of(700))
  wall.run_season([storm(0, 1, 0, 0)])
  expect_gully(wall, 14, [(:spout(0), 0.5), (:spout(1), 0.5)])
  expect named(wall) == [:spout(0)]
}

test "equal shares are listed as rain, rising damp, the spouts, and then the spouts' damp" {
  // Each source takes 6 units more off the soft place than off the ends of its row, which damp
  // can't reach. The ground is at 300 without the spouts, and 900 with them.
  top: List<Surveyed> = [plastered, :opening, soft, :opening, plastered]
  places = top + [:opening, :opening, plastered, :opening, :opening]
  var wall = damp_site.wall(places, [spout_of(300), spout_of(300)], height: 2)
  rain = each(2, 3, 4, 5, 6, 10, 12, 15)
  wall.run_season(List.filled(600 / rain, storm(rain, 0, 0, 0)) + [storm(0, 1, 300, 30)])
  in_order: List<Source> = [:rain, :ground, :spout(0), :spout(1), :spout_damp(0), :spout_damp(1)]
  expect_gully(wall, 36, in_order.map(source => (source, 1.0 / 6.0)))
}

// Returns each gully's sources after all of a trial's storms.
fn gully_sources(trial: Trial, spouts: [Spout]) -> List<List<Share>> {
  var wall =
    Wall.new(Survey { ..trial.survey, spouts }, trial.materials, trial.rates, trial.standards)
  for step in trial.steps {
    if step is :season(storms) { wall.run_season(storms) }
  }

  wall.gullies().map(gully => gully.sources)
}

test "the order in which spouts are listed doesn't change their blame" {
  trial = draw_trial(each(0..300))
  spouts = trial.survey.spouts
  (forward, backward) = (gully_sources(trial, spouts), gully_sources(trial, spouts.reversed()))
  expect forward.map(shares => shares.size) == backward.map(shares => shares.size)
  for at, shares in forward {
    for Share { source, fraction } in shares {
      same: Source = match source {
        :rain | :ground => source
        :spout(index) => :spout(spouts.size - 1 - index)
        :spout_damp(index) => :spout_damp(spouts.size - 1 - index)
      }

      expect (fraction - fraction_of(same, backward[at])).abs() <= 1e-12
    }
  }
}
