// Maintenance plans, and the records of following them.

import ./jobs { AimedJob }
import ./survey { Spout }
import ./weather { Storm }

// Mends, blocks or moves the spout that has this index.
pub data SpoutChange { index: Size, spout: Spout }

// The work that's done before one season's rains, in this order. Either list may be empty.
pub data Year { spout_changes: List<SpoutChange>, round: List<AimedJob> }

pub type Plan = List<Year>
pub type Season = List<Storm>

pub data YearRecord {
  // By each of the round's jobs.
  plaster_used: List<Size>,
  // How many places are below the minimum after the season.
  too_thin: Size,
  // How many have exposed brick after it, thin or not.
  exposed: Size,
  // What the season took, summed over the wall.
  brick_lost: Int,
  // How far each thin place is below the minimum after the season, summed over the wall.
  shortfall: Size,
}

// How one of the plans in a comparison fared. `plan` is its index among them.
pub data Outcome { plan: Size, record: List<YearRecord> }

spec fn shortfall_in(outcome: Outcome) -> Int { outcome.record.sum(year => year.shortfall) }
spec fn too_thin_in(outcome: Outcome) -> Int { outcome.record.sum(year => year.too_thin) }
spec fn exposed_in(outcome: Outcome) -> Int { outcome.record.sum(year => year.exposed) }
spec fn plaster_in(outcome: Outcome) -> Int { outcome.record.sum(year => year.plaster_used.sum()) }

pub spec fn is_ahead_of(a: Outcome, b: Outcome) -> Bool {
  if shortfall_in(a) != shortfall_in(b) { return shortfall_in(a) < shortfall_in(b) }
  if too_thin_in(a) != too_thin_in(b) { return too_thin_in(a) < too_thin_in(b) }
  if exposed_in(a) != exposed_in(b) { return exposed_in(a) < exposed_in(b) }
  if plaster_in(a) != plaster_in(b) { return plaster_in(a) < plaster_in(b) }
  a.plan < b.plan
}

// Every year counts, since a plan's last year can hide a bad first one.
pub fn best_first(take outcomes: List<Outcome>) -> List<Outcome> {
  claim is_permutation(result, old outcomes)
  claim every later in 0..result.size {
    every earlier in 0..later { not is_ahead_of(result[later], result[earlier]) }
  }

  outcomes.sort_by(outcome => score_of(outcome))
  outcomes
}

fn score_of(outcome: Outcome) -> (Int, Int, Int, Int, Int) {
  claim result.0 == shortfall_in(outcome) and result.1 == too_thin_in(outcome)
  claim result.2 == exposed_in(outcome) and result.3 == plaster_in(outcome)
  claim result.4 == outcome.plan

  var shortfall = 0, too_thin = 0, exposed = 0, plaster = 0
  for year in outcome.record {
    shortfall += year.shortfall
    too_thin += year.too_thin
    exposed += year.exposed
    for used in year.plaster_used { plaster += used }
  }

  (shortfall, too_thin, exposed, plaster, outcome.plan)
}
