// Shares out the stocks of a round of jobs, and applies them as new coats.

import ./areas { Area, Areas }
import ./layers { Coat }
import ./patches { Patch, Sheet }
import ./place { Place }
import ./priorities { Priority, rank }
import ./survey { Standards, Thickness }

// How far down the priorities a job goes. Each includes the ones before it.
pub type Scope =
  | thin_places
  | exposed_brick
  | blemishes
  // Makes good all wear, however slight, and then adds up to this much over the job's whole area.
  | whole_wall(Thickness)

pub data Job {
  mix: Size,
  // What's available. One unit of plaster makes one place one unit thicker.
  plaster: Size,
  scope: Scope,
}

// One of a round's jobs. Its plaster only leaves its area to bring a place up to the minimum.
pub data AimedJob { job: Job, area: Area }

// What one of a round's jobs did.
pub data JobReport {
  used: Size,
  // How much of that went outside its area.
  outside: Size,
  // Each place that it coated, in the survey's order.
  patches: List<Patch>,
}

// Returns what each job gives to each place.
pub fn allot(
  places: [Place],
  round: [AimedJob],
  is_in_gully: [Bool],
  standards: Standards,
) -> List<JobReport> {
  if round.is_empty() { return [] }

  counts_all_wear = round.any(aimed => aimed.job.scope is :whole_wall(_))
  blemish_depth = if counts_all_wear { 1 } else { standards.blemish_depth }
  priorities = rank(places, Standards { ..standards, blemish_depth })
  areas = Areas.new(round.map(aimed => aimed.area), is_in_gully, priorities)

  // Every thin place is made safe before any is made good.
  var stocks = round.map(aimed => aimed.job.plaster), needs = priorities.map(each => each.plaster)
  urgent = make_safe(priorities, areas, edit stocks, edit needs)

  var sheet = Sheet.new(places.size), reports = List<JobReport>()
  for index, aimed in round {
    for patch in urgent[index] { sheet.add(patch.place, patch.thickness) }

    var left = stocks[index]
    if left > 0 {
      for rank in areas.ranks_in(index, priorities) {
        if left == 0 or not includes(aimed.job.scope, priorities[rank], standards) { break }
        sheet.add(priorities[rank].place, draw(edit left, edit needs[rank]))
      }
    }

    if left > 0 and aimed.job.scope is :whole_wall(thickness) {
      spread(edit sheet, areas.masonry_in(index, places), thickness, left)
    }

    reports.push(report_of(sheet.take_patches(), index, areas))
  }

  reports
}

// Brings the thin places up to the minimum, and returns what each job gave for that.
fn make_safe(
  priorities: [Priority],
  areas: Areas,
  edit stocks: [Size],
  edit needs: [Size],
) -> List<List<Patch>> {
  var given = stocks.map(_ => List<Patch>()), first_stocked = 0
  for rank, priority in priorities {
    if priority.defect != :too_thin or first_stocked == stocks.size { break }

    var short = priority.shortfall
    for job in areas.jobs_holding(priority.place) {
      thickness = draw(edit stocks[job], edit short)
      if thickness > 0 { given[job].push(Patch { place: priority.place, thickness }) }
    }

    // If it's still short then those jobs have run out, so this only draws on the others.
    while short > 0 and first_stocked < stocks.size {
      thickness = draw(edit stocks[first_stocked], edit short)
      if thickness > 0 {
        given[first_stocked].push(Patch { place: priority.place, thickness })
      }

      if stocks[first_stocked] == 0 { first_stocked += 1 }
    }

    needs[rank] -= priority.shortfall - short
  }

  given
}

// Meets as much of a need as a stock can, and returns how much that is.
fn draw(edit stock: Size, edit need: Size) -> Size {
  amount = min(stock, need)
  stock -= amount
  need -= amount
  amount
}

fn includes(scope: Scope, priority: Priority, standards: Standards) -> Bool {
  match scope {
    :thin_places => priority.defect == :too_thin
    :exposed_brick => priority.defect != :blemish
    // Slighter wear is ranked too, if another job's scope is the whole wall.
    :blemishes => priority.defect != :blemish or priority.plaster >= standards.blemish_depth
    :whole_wall(_) => true
  }
}

// Adds an even coat. If plaster is short the coat is thinner, so that it leaves no step.
fn spread(edit sheet: Sheet, masonry: [Size], thickness: Thickness, left: Size) {
  if masonry.is_empty() { return }
  even = min(thickness, left / masonry.size)
  for place in masonry { sheet.add(place, even) }
}

fn report_of(take patches: List<Patch>, job: Size, areas: Areas) -> JobReport {
  used = patches.sum(patch => patch.thickness)
  outside = patches.sum(patch => if areas.holds(job, patch.place) { 0 } else { patch.thickness })
  JobReport { used, outside, patches }
}

// Puts on each job's coats, in the jobs' order.
pub fn apply(edit places: [Place], round: [AimedJob], reports: [JobReport], season: Size) {
  for index, aimed in round {
    for Patch { place, thickness } in reports[index].patches {
      places[place].add_coat(Coat { mix: aimed.job.mix, thickness, season })
    }
  }
}
