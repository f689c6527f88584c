// Draws small walls at random, each with its own materials and standards, and a history to follow.
// It draws from a seed because generated values lean toward 0, which leaves most walls dry.

import random { Rng }
import ./areas { Area }
import ./earthwall { Wall }
import ./jobs { AimedJob, Job, Scope }
import ./materials { Material, Materials }
import ./plans { Plan, Season, SpoutChange, Year }
import ./survey { Section, Spout, Standards, Survey, Surveyed }
import ./weather { Rates, Storm }

pub type Step =
  | season(List<Storm>)
  | repair(Job)
  | round(List<AimedJob>)
  | follow(Plan, List<Season>)
  | compare(List<Plan>, List<Season>)
  | replace_spout(Size, Spout)
  | go_on_with_a_copy

pub data Trial {
  survey: Survey,
  materials: Materials,
  rates: Rates,
  standards: Standards,
  steps: List<Step>,
}

pub fn Trial.new_wall(self) -> Wall { Wall.new(@survey, @materials, @rates, @standards) }

pub fn take_step(edit wall: Wall, step: Step) {
  match step {
    :season(storms) => wall.run_season(storms)
    :repair(job) => _ = wall.repair(job)
    :round(round) => _ = wall.do_round(round)
    :follow(plan, seasons) => _ = wall.follow(plan, seasons)
    :replace_spout(index, spout) => wall.replace_spout(index, spout)
    :compare(_, _) | :go_on_with_a_copy => {}
  }
}

fn round_of(step: Step) -> List<AimedJob>? {
  match step {
    :repair(job) => [AimedJob { job, area: :whole_facade }]
    :round(round) => round
    else => none
  }
}

// Checks each of a trial's repairs and rounds, given the wall as it begins.
pub fn check_rounds(seed: Int, check: fn(Wall, [AimedJob], Standards)) {
  trial = draw_limited_trial(seed)
  var wall = trial.new_wall()
  for step in trial.steps {
    if round_of(step) is some(round) { check(wall, round, trial.standards) }
    take_step(edit wall, step)
  }
}

pub fn draw_trial(seed: Int) -> Trial {
  var rng = random.new(seed)
  materials = Materials {
    brick: draw_material(edit rng),
    mixes: List.filled_by(pick(edit rng, 1, 5), _ => draw_material(edit rng)),
  }

  rates = Rates {
    turning_depth: pick(edit rng, 0, 4),
    saturating_water: pick(edit rng, 1, 400),
    damp_wear: pick(edit rng, 0, 30),
  }

  standards = Standards {
    minimum_thickness: pick(edit rng, 0, 30),
    sound_plaster: pick(edit rng, 1, 14),
    blemish_depth: pick(edit rng, 1, 6),
    gully_depth: pick(edit rng, 1, 6),
  }

  survey = draw_survey(edit rng, materials)
  steps = List.filled_by(10, _ => draw_step(edit rng, survey, materials))
  Trial { survey, materials, rates, standards, steps }
}

// Draws the same trial, but with some planned work between its steps.
pub fn draw_planned_trial(seed: Int) -> Trial {
  trial = draw_trial(seed)
  var rng = random.new(~seed), steps = List<Step>()
  for step in trial.steps {
    if rng.chance(0.5) {
      steps.push(draw_planned_work(edit rng, trial.survey, trial.materials))
    }

    steps.push(step)
  }

  Trial { ..trial, steps }
}

// Draws the same planned trial, but gives most of its jobs a coat limit.
pub fn draw_limited_trial(seed: Int) -> Trial {
  var trial = draw_planned_trial(seed), rng = random.new(seed ^ 0x5555)

  // Thin places can take all that the limits allow, so some walls ask for less.
  if rng.chance(0.5) { trial.standards.minimum_thickness /= 4 }

  for edit step in trial.steps {
    match edit step {
      :repair(job) => limit_job(edit rng, edit job)
      :round(round) => limit_round(edit rng, edit round)
      :follow(plan, _) => limit_plan(edit rng, edit plan)
      :compare(plans, _) => {
        for edit plan in plans { limit_plan(edit rng, edit plan) }
      }
      :season(_) | :replace_spout(_, _) | :go_on_with_a_copy => {}
    }
  }

  trial
}

// Draws the same limited trial, but leaves some of each storm's dry days to storms with no water.
pub fn draw_gauged_trial(seed: Int) -> Trial {
  var trial = draw_limited_trial(seed), rng = random.new(seed ^ 0x3333)
  for edit step in trial.steps {
    match edit step {
      :season(storms) => split_dry_days(edit rng, edit storms)
      :follow(_, seasons) | :compare(_, seasons) => {
        for edit storms in seasons { split_dry_days(edit rng, edit storms) }
      }
      :repair(_) | :round(_) | :replace_spout(_, _) | :go_on_with_a_copy => {}
    }
  }

  trial
}

fn split_dry_days(edit rng: Rng, edit storms: Season) {
  for storm in replace(edit storms, []) {
    var left: Int = pick(edit rng, 0, storm.dry_days)
    storms.push(Storm { ..storm, dry_days: storm.dry_days - left })
    while left > 0 {
      dry_days = pick(edit rng, 0, min(left, 3))
      storms.push(Storm { facade_rain: 0, roof_rain: 0, ground_damp: 0, dry_days })
      left -= dry_days
    }
  }
}

fn limit_job(edit rng: Rng, edit job: Job) {
  job.coat_limit = pick(edit rng, 0, if rng.chance(0.7) { 8 } else { 40 })
}

fn limit_round(edit rng: Rng, edit round: [AimedJob]) {
  for edit aimed in round { limit_job(edit rng, edit aimed.job) }
}

fn limit_plan(edit rng: Rng, edit plan: Plan) {
  for edit year in plan { limit_round(edit rng, edit year.round) }
}

// Includes both ends, and favors them.
fn pick(edit rng: Rng, low: Int, high: Int) -> Int {
  match rng.below(12) {
    0 => low
    1 => high
    else => low + rng.below(high - low + 1)
  }
}

fn draw_material(edit rng: Rng) -> Material {
  Material {
    resistance: pick(edit rng, 1, 100),
    damp_fade: pick(edit rng, 0, if rng.chance(0.2) { 1000 } else { 300 }),
    daily_drying: pick(edit rng, 0, if rng.chance(0.2) { 1000 } else { 150 }),
  }
}

fn draw_survey(edit rng: Rng, materials: Materials) -> Survey {
  (width, height) = (pick(edit rng, 1, 8), pick(edit rng, 1, 6))

  // On a level wall the water meets ties, and the priorities have them too.
  least_brick = if rng.chance(0.3) { 24 } else { 0 }
  places = List.filled_by(width * height, _ => {
    if rng.chance(0.12) { return Surveyed.opening }
    :masonry(Section {
      brick: pick(edit rng, least_brick, 24),
      plaster: pick(edit rng, 0, 12),
      mix: rng.below(materials.mixes.size),
    })
  })

  spouts = List.filled_by(pick(edit rng, 0, 4), _ => draw_spout(edit rng, width, height))
  Survey { width, height, places, spouts }
}

fn draw_spout(edit rng: Rng, width: Int, height: Int) -> Spout {
  column = rng.below(width)
  Spout {
    column,
    row: rng.below(height),
    width: pick(edit rng, 1, width - column),
    roof_area: pick(edit rng, 0, 12),
    spill_per_mille: pick(edit rng, 0, 1000),
  }
}

fn draw_storm(edit rng: Rng) -> Storm {
  Storm {
    facade_rain: pick(edit rng, 0, 12),
    roof_rain: pick(edit rng, 0, 12),
    ground_damp: pick(edit rng, 0, 1000),
    dry_days: pick(edit rng, 0, 12),
  }
}

fn draw_season(edit rng: Rng) -> Season {
  List.filled_by(pick(edit rng, 0, 3), _ => draw_storm(edit rng))
}

fn draw_job(edit rng: Rng, materials: Materials) -> Job {
  scope: Scope = match rng.below(5) {
    0 => :thin_places
    1 => :exposed_brick
    2 => :blemishes
    3 => :whole_wall(pick(edit rng, 0, 4))
    else => :whole_wall(pick(edit rng, 0, 10_000_000))
  }

  plaster = pick(edit rng, 0, if rng.chance(0.5) { 40 } else { 600 })
  Job { mix: rng.below(materials.mixes.size), plaster, scope }
}

fn draw_step(edit rng: Rng, survey: Survey, materials: Materials) -> Step {
  match rng.below(9) {
    0..=2 => :repair(draw_job(edit rng, materials))
    3 if not survey.spouts.is_empty() => {
      index = rng.below(survey.spouts.size)
      :replace_spout(index, draw_spout(edit rng, survey.width, survey.height))
    }
    4 => :go_on_with_a_copy
    else => :season(draw_season(edit rng))
  }
}

fn draw_area(edit rng: Rng, place_count: Int) -> Area {
  match rng.below(4) {
    0 => :whole_facade
    1 => :gullies
    else => :places(List.filled_by(pick(edit rng, 0, place_count), _ => rng.below(place_count)))
  }
}

fn draw_round(edit rng: Rng, survey: Survey, materials: Materials) -> List<AimedJob> {
  List.filled_by(pick(edit rng, 0, 4), _ => AimedJob {
    job: draw_job(edit rng, materials),
    area: draw_area(edit rng, survey.places.size),
  })
}

fn draw_year(edit rng: Rng, survey: Survey, materials: Materials) -> Year {
  changes = if survey.spouts.is_empty() { 0 } else { pick(edit rng, 0, 2) }
  spout_changes = List.filled_by(changes, _ => SpoutChange {
    index: rng.below(survey.spouts.size),
    spout: draw_spout(edit rng, survey.width, survey.height),
  })

  Year { spout_changes, round: draw_round(edit rng, survey, materials) }
}

fn draw_planned_work(edit rng: Rng, survey: Survey, materials: Materials) -> Step {
  if rng.chance(0.6) { return :round(draw_round(edit rng, survey, materials)) }

  seasons = List.filled_by(pick(edit rng, 0, 3), _ => draw_season(edit rng))
  plans = List.filled_by(
    pick(edit rng, 1, 4),
    _ => seasons.map(_ => draw_year(edit rng, survey, materials)),
  )
  if rng.chance(0.5) { :follow(plans[0], seasons) } else { :compare(plans, seasons) }
}
