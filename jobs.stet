// What the masons are asked to do in a round, and how far each job may go.

import ./areas { Area, is_in }
import ./priorities { Priority }
import ./survey { Standards, Thickness }

// How far down the priorities a job goes. Each includes the ones before it.
pub type Scope =
  | thin_places
  | exposed_brick
  | blemishes
  // Makes good all wear, however slight, and then adds up to this much over the job's whole area.
  // What the job's limit keeps a place from having of that coat is loss.
  | whole_wall(Thickness)

pub fn Scope.includes(self, priority: Priority, standards: Standards) -> Bool {
  match self {
    :thin_places => priority.defect == :too_thin
    :exposed_brick => priority.defect != :blemish
    // Slighter wear is ranked too, if another job's scope is the whole wall.
    :blemishes => priority.defect != :blemish or priority.plaster >= standards.blemish_depth
    :whole_wall(_) => true
  }
}

pub data Job {
  mix: Size,
  // What's available. One unit of plaster makes one place one unit thicker.
  plaster: Size,
  scope: Scope,
  // The most that it gives to any one place in a round, or 0 for no limit.
  coat_limit: Thickness = 0,
}

// One of a round's jobs. Its plaster only leaves its area to bring a place up to the minimum.
pub data AimedJob { job: Job, area: Area }

pub spec fn is_due_even_coat(at: Int, round: [AimedJob], is_in_gully: [Bool]) -> Bool {
  any aimed in round {
    aimed.job.scope is :whole_wall(_) and is_in(aimed.area, at, is_in_gully)
  }
}

// Returns how much of what's wanted a job may give to a place, where it has already given some.
pub fn within_limit(wanted: Size, coat_limit: Thickness, given: Size) -> Size {
  if coat_limit == 0 { wanted } else { min(wanted, coat_limit - given) }
}

pub spec fn is_within(thickness: Int, coat_limit: Int) -> Bool {
  coat_limit == 0 or thickness <= coat_limit
}

pub spec fn is_at_limit(thickness: Int, coat_limit: Int) -> Bool {
  coat_limit > 0 and thickness == coat_limit
}
