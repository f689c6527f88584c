// Maintenance plans, and the records of following them.

import ./repairs { AimedJob }
import ./survey { Spout }
import ./weather { Storm }

// Mends, blocks or moves the spout that has this index.
pub data SpoutChange { index: Size, spout: Spout }

// The work that's done before one season's rains, in this order. Either list may be empty.
pub data Year { spout_changes: List<SpoutChange>, round: List<AimedJob> }

pub type Plan = List<Year>
pub type Season = List<Storm>

pub data YearRecord {
  // By each of the round's jobs.
  plaster_used: List<Size>,
  // How many places are below the minimum after the season.
  too_thin: Size,
  // How many have exposed brick after it, thin or not.
  exposed: Size,
  // What the season took, summed over the wall.
  brick_lost: Int,
}

// How one of the plans in a comparison fared. `plan` is its index among them.
pub data Outcome { plan: Size, record: List<YearRecord> }

// Every year counts, since a plan's last year can hide a bad first one.
pub fn best_first(take outcomes: List<Outcome>) -> List<Outcome> {
  outcomes.sort_by(
    outcome => (
      outcome.record.sum(year => year.too_thin),
      outcome.record.sum(year => year.exposed),
      outcome.record.sum(year => year.plaster_used.sum()),
      outcome.plan,
    )
  )
  outcomes
}
