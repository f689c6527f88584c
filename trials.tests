// Draws small walls at random, each with its own materials and standards, and a history to follow.
// It draws from a seed because generated values lean toward 0, which leaves most walls dry.

import random { Rng }
import ./areas { Area }
import ./earthwall { Wall }
import ./jobs { AimedJob, Job, Scope }
import ./materials { Material, Materials }
import ./plans { Plan, Season, SpoutChange, Year }
import ./survey { Section, Spout, Standards, Survey, Surveyed }
import ./weather { Rates, Storm }

pub type Step =
  | season(List<Storm>)
  | repair(Job)
  | round(List<AimedJob>)
  | follow(Plan, List<Season>)
  | compare(List<Plan>, List<Season>)
  | replace_spout(Size, Spout)
  | go_on_with_a_copy

pub data Trial {
  survey: Survey,
  materials: Materials,
  rates: Rates,
  standards: Standards,
  steps: List<Step>,
}

pub fn Trial.new_wall(self) -> Wall { Wall.new(@survey, @materials, @rates, @standards) }

pub fn take_step(edit wall: Wall, step: Step) {
  match step {
    :season(storms) => wall.run_season(storms)
    :repair(job) => _ = wall.repair(job)
    :round(round) => _ = wall.do_round(round)
    :follow(plan, seasons) => _ = wall.follow(plan, seasons)
    :replace_spout(index, spout) => wall.replace_spout(index, spout)
    :compare(_, _) | :go_on_with_a_copy => {}
  }
}

fn round_of(step: Step) -> List<AimedJob>? {
  match step {
    :repair(job) => [AimedJob { job, area: :whole_facade }]
    :round(round) => round
    else => none
  }
}

// Checks each of a trial's repairs and rounds, given the wall as it begins.
pub fn check_rounds(seed: Int, check: fn(Wall, [AimedJob], Standards)) {
  trial = draw_trial(seed, :limited)
  var wall = trial.new_wall()
  for step in trial.steps {
    if round_of(step) is some(round) { check(wall, round, trial.standards) }
    take_step(edit wall, step)
  }
}

// What a history has, besides seasons, repairs, changes of spout and copies. The simpler kinds
// leave more wear on the wall, and are easier to read when they fail.
pub table Kind | has_rounds_and_plans: Bool | has_coat_limits: Bool | splits_dry_days: Bool {
  simple       | false                      | false                 | false
  planned      | true                       | false                 | false
  limited      | true                       | true                  | false
  day_by_day   | true                       | true                  | true
}

// What a trial's steps have to suit.
data Setting { kind: Kind, survey: Survey, materials: Materials }

pub fn draw_trial(seed: Int, kind: Kind = :simple) -> Trial {
  var rng = random.new(seed)
  materials = Materials {
    brick: draw_material(edit rng),
    mixes: List.filled_by(pick(edit rng, 1, 5), _ => draw_material(edit rng)),
  }

  rates = Rates {
    turning_depth: pick(edit rng, 0, 4),
    saturating_water: pick(edit rng, 1, 400),
    damp_wear: pick(edit rng, 0, 30),
  }

  // Thin places can take all that the limits allow, so some of those walls ask for less.
  highest_minimum = if kind.has_coat_limits and rng.chance(0.5) { 7 } else { 30 }
  standards = Standards {
    minimum_thickness: pick(edit rng, 0, highest_minimum),
    sound_plaster: pick(edit rng, 1, 14),
    blemish_depth: pick(edit rng, 1, 6),
    gully_depth: pick(edit rng, 1, 6),
  }

  survey = draw_survey(edit rng, materials)
  setting = Setting { kind, survey, materials }
  var steps = List<Step>()
  for _ in 0..10 {
    if kind.has_rounds_and_plans and rng.chance(0.5) {
      steps.push(draw_planned_work(edit rng, setting))
    }

    steps.push(draw_step(edit rng, setting))
  }

  var trial = Trial { survey, materials, rates, standards, steps }
  if kind.splits_dry_days { trial.split_dry_days(edit rng) }
  trial
}

// Leaves some of each storm's dry days to storms with no water, which is the same weather.
pub fn Trial.split_dry_days(edit self, edit rng: Rng) {
  for edit step in @steps {
    match edit step {
      :season(storms) => split_season(edit rng, edit storms)
      :follow(_, seasons) | :compare(_, seasons) => {
        for edit storms in seasons { split_season(edit rng, edit storms) }
      }
      :repair(_) | :round(_) | :replace_spout(_, _) | :go_on_with_a_copy => {}
    }
  }
}

fn split_season(edit rng: Rng, edit storms: Season) {
  for storm in replace(edit storms, []) {
    var left: Int = pick(edit rng, 0, storm.dry_days)
    storms.push(Storm { ..storm, dry_days: storm.dry_days - left })
    while left > 0 {
      dry_days = pick(edit rng, 0, min(left, 3))
      storms.push(Storm { facade_rain: 0, roof_rain: 0, ground_damp: 0, dry_days })
      left -= dry_days
    }
  }
}

// Includes both ends, and favors them.
fn pick(edit rng: Rng, low: Int, high: Int) -> Int {
  match rng.below(12) {
    0 => low
    1 => high
    else => low + rng.below(high - low + 1)
  }
}

fn draw_material(edit rng: Rng) -> Material {
  Material {
    resistance: pick(edit rng, 1, 100),
    damp_fade: pick(edit rng, 0, if rng.chance(0.2) { 1000 } else { 300 }),
    daily_drying: pick(edit rng, 0, if rng.chance(0.2) { 1000 } else { 150 }),
  }
}

fn draw_survey(edit rng: Rng, materials: Materials) -> Survey {
  (width, height) = (pick(edit rng, 1, 8), pick(edit rng, 1, 6))

  // On a level wall the water meets ties, and the priorities have them too.
  least_brick = if rng.chance(0.3) { 24 } else { 0 }
  places = List.filled_by(width * height, _ => {
    if rng.chance(0.12) { return Surveyed.opening }
    :masonry(Section {
      brick: pick(edit rng, least_brick, 24),
      plaster: pick(edit rng, 0, 12),
      mix: rng.below(materials.mixes.size),
    })
  })

  spouts = List.filled_by(pick(edit rng, 0, 4), _ => draw_spout(edit rng, width, height))
  Survey { width, height, places, spouts }
}

fn draw_spout(edit rng: Rng, width: Int, height: Int) -> Spout {
  column = rng.below(width)
  Spout {
    column,
    row: rng.below(height),
    width: pick(edit rng, 1, width - column),
    roof_area: pick(edit rng, 0, 12),
    spill_per_mille: pick(edit rng, 0, 1000),
  }
}

fn draw_storm(edit rng: Rng) -> Storm {
  Storm {
    facade_rain: pick(edit rng, 0, 12),
    roof_rain: pick(edit rng, 0, 12),
    ground_damp: pick(edit rng, 0, 1000),
    dry_days: pick(edit rng, 0, 12),
  }
}

fn draw_season(edit rng: Rng) -> Season {
  List.filled_by(pick(edit rng, 0, 3), _ => draw_storm(edit rng))
}

fn draw_job(edit rng: Rng, setting: Setting) -> Job {
  scope: Scope = match rng.below(5) {
    0 => :thin_places
    1 => :exposed_brick
    2 => :blemishes
    3 => :whole_wall(pick(edit rng, 0, 4))
    else => :whole_wall(pick(edit rng, 0, 10_000_000))
  }

  plaster = pick(edit rng, 0, if rng.chance(0.5) { 40 } else { 600 })
  var job = Job { mix: rng.below(setting.materials.mixes.size), plaster, scope }
  if setting.kind.has_coat_limits {
    job.coat_limit = pick(edit rng, 0, if rng.chance(0.7) { 8 } else { 40 })
  }

  job
}

fn draw_step(edit rng: Rng, setting: Setting) -> Step {
  survey = setting.survey
  match rng.below(9) {
    0..=2 => :repair(draw_job(edit rng, setting))
    3 if not survey.spouts.is_empty() => {
      index = rng.below(survey.spouts.size)
      :replace_spout(index, draw_spout(edit rng, survey.width, survey.height))
    }
    4 => :go_on_with_a_copy
    else => :season(draw_season(edit rng))
  }
}

fn draw_area(edit rng: Rng, place_count: Int) -> Area {
  match rng.below(4) {
    0 => :whole_facade
    1 => :gullies
    else => :places(List.filled_by(pick(edit rng, 0, place_count), _ => rng.below(place_count)))
  }
}

fn draw_round(edit rng: Rng, setting: Setting) -> List<AimedJob> {
  List.filled_by(pick(edit rng, 0, 4), _ => AimedJob {
    job: draw_job(edit rng, setting),
    area: draw_area(edit rng, setting.survey.places.size),
  })
}

fn draw_year(edit rng: Rng, setting: Setting) -> Year {
  survey = setting.survey
  changes = if survey.spouts.is_empty() { 0 } else { pick(edit rng, 0, 2) }
  spout_changes = List.filled_by(changes, _ => SpoutChange {
    index: rng.below(survey.spouts.size),
    spout: draw_spout(edit rng, survey.width, survey.height),
  })

  Year { spout_changes, round: draw_round(edit rng, setting) }
}

fn draw_planned_work(edit rng: Rng, setting: Setting) -> Step {
  if rng.chance(0.6) { return :round(draw_round(edit rng, setting)) }

  seasons = List.filled_by(pick(edit rng, 0, 3), _ => draw_season(edit rng))
  plans = List.filled_by(pick(edit rng, 1, 4), _ => seasons.map(_ => draw_year(edit rng, setting)))
  if rng.chance(0.5) { :follow(plans[0], seasons) } else { :compare(plans, seasons) }
}
