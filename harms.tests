// What must never mislead a surveyor, on walls that are drawn at random. These only look at what a
// caller can see, and don't use the model, which could share a mistake in a rule.

import random
import ./areas { Area }
import ./earthwall { Wall }
import ./jobs { AimedJob, Job, Scope }
import ./materials { Material, Materials }
import ./plans { Plan, Season }
import ./priorities { Defect }
import ./samples { calm, draw, sample_standards }
import ./survey { Standards }
import ./trials { Step, draw_gauged_trial, draw_limited_trial, take_step }
import ./weather { Rates, Storm }

fn round_of(step: Step) -> List<AimedJob>? {
  match step {
    :repair(job) => [AimedJob { job, area: :whole_facade }]
    :round(round) => round
    else => none
  }
}

// Checks each of a trial's repairs and rounds, given the wall as it begins.
fn check_rounds(seed: Int, check: fn(Wall, [AimedJob], Standards)) {
  trial = draw_limited_trial(seed)
  var wall = trial.new_wall()
  for step in trial.steps {
    if round_of(step) is some(round) { check(wall, round, trial.standards) }
    take_step(edit wall, step)
  }
}

fn holds(area: Area, at: Size, wall: Wall) -> Bool {
  match area {
    :whole_facade => true
    :places(listed) => listed.has(at)
    :gullies => wall.gullies().any(gully => gully.places.has(at))
  }
}

fn reaches(scope: Scope, defect: Defect) -> Bool {
  match scope {
    :thin_places => defect == :too_thin
    :exposed_brick => defect != :blemish
    :blemishes | :whole_wall(_) => true
  }
}

test "a job with plaster to spare only leaves a defect of its own at its limit" {
  check_rounds(each(0..500), (before, round, _) => {
    var wall = copy before
    reports = wall.do_round(round)
    (was, now) = (before.surface(), wall.surface())
    unfinished = before.priorities()
      .filter(each => now[each.place].thickness < was[each.place].thickness + each.plaster)
    for index, AimedJob { job, area } in round {
      if reports[index].used == job.plaster { continue }
      for left in unfinished {
        if not holds(area, left.place, before) or not reaches(job.scope, left.defect) { continue }
        expect reports[index].patches.any(
          patch => patch.place == left.place and patch.thickness == job.coat_limit
        )
      }
    }
  })
}

test "any step that a round builds between places that it coats alike shows as loss" {
  check_rounds(each(0..500), (before, round, standards) => {
    var wall = copy before, rises = Map<List<Bool>, Int>()
    _ = wall.do_round(round)
    now = wall.surface()
    for at, was in before.surface() {
      if was.is_opening { continue }

      // Reaching the minimum is the one reason for a place to stand out from the others.
      level = max(was.thickness + was.loss, min(now[at].thickness, standards.minimum_thickness))
      rise = now[at].thickness + now[at].loss - level
      coated_by =
        round.map(aimed => aimed.job.scope is :whole_wall(_) and holds(aimed.area, at, before))
      expect rises.get_or_insert(coated_by, rise) == rise
    }
  })
}

test "a place that a round leaves with any loss keeps its blame" {
  check_rounds(each(0..500), (before, round, _) => {
    var wall = copy before
    _ = wall.do_round(round)
    (blamed, now) = (before.priorities(), wall.surface())
    for left in wall.priorities() {
      earlier = blamed.first_where(each => each.place == left.place) else continue
      if now[left.place].loss > 0 { expect left.source == earlier.source }
    }
  })
}

// Adds up what the priorities say is lacking of the minimum, after each of a plan's years.
fn thinness_under(plan: Plan, seasons: [Season], take wall: Wall) -> Int {
  var thinness = 0
  for index, year in plan {
    _ = wall.follow([year], [seasons[index]])
    thinness += wall.priorities().sum(priority => priority.shortfall)
  }

  thinness
}

test "a plan never beats one that keeps the wall nearer to the minimum" {
  trial = draw_limited_trial(each(0..500))
  var wall = trial.new_wall()
  for step in trial.steps {
    if step is :compare(plans, seasons) {
      outcomes = wall.compare(plans, seasons)
      expect outcomes.map(outcome => thinness_under(plans[outcome.plan], seasons, wall)).is_sorted()
    }

    take_step(edit wall, step)
  }
}

test "whenever brick is bare, it has had all the wear that its coats didn't take" {
  var rng = random.new(each(0..500))

  // Each storm's damp comes from the ground alone, and lasts for just one day.
  kinds = List.filled_by(4, _ => Material {
    resistance: 1 + rng.below(8),
    damp_fade: 0,
    daily_drying: 1000,
  })

  materials = Materials { brick: kinds[3], mixes: kinds[..3] }
  rates = Rates { turning_depth: 0, saturating_water: 1_000_000, damp_wear: 1 + rng.below(3) }
  var wall = Wall.new(draw("z"), materials, rates, sample_standards)

  // In thousandths of a unit of water.
  var unspent = 0
  for _ in 0..80 {
    if rng.chance(0.2) {
      job = Job { mix: rng.below(3), plaster: 1 + rng.below(2), scope: :whole_wall(2) }
      unspent -= wall.repair(job) * materials.mixes[job.mix].resistance * 1000
    }

    storm = Storm { ..calm, facade_rain: rng.below(3), ground_damp: rng.below(1001), dry_days: 1 }
    wall.run_season([storm])
    unspent += storm.facade_rain * 1000 + storm.ground_damp * rates.damp_wear

    place = wall.surface()[0]
    if place.thickness == 0 { break }
    if place.is_exposed {
      expect 26 - place.brick == unspent / (materials.brick.resistance * 1000)
    }
  }
}

test "splitting a storm's dry days among storms with no water changes no thickness and no damp" {
  seed = each(0..500)
  (whole, split) = (draw_limited_trial(seed), draw_gauged_trial(seed))
  var wall = whole.new_wall(), gauged = split.new_wall()
  for index, step in whole.steps {
    take_step(edit wall, step)
    take_step(edit gauged, split.steps[index])
    expect gauged.surface() == wall.surface()
  }
}
