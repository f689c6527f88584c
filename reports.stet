// What each of a round's jobs did, and the terms in which claims speak of that.

import ./areas { Areas, is_in }
import ./jobs { AimedJob, is_at_limit, is_within }
import ./layers { Coat, LaidCoat }
import ./patches { Patch, are_in_order, thickness_at, total_of }
import ./place { Place }

// What one of a round's jobs did.
pub data JobReport {
  used: Size,
  // How much of that went outside its area.
  outside: Size,
  // Each place that it coated, in the survey's order.
  patches: List<Patch>,
}

pub fn report_of(take patches: List<Patch>, job: Size, areas: Areas) -> JobReport {
  claim result.patches == old patches and result.used == total_of(result.patches)
  claim result.outside
    == result.patches.sum(patch => if areas.covers(job, patch.place) { 0 } else { patch.thickness })

  used = patches.sum(patch => patch.thickness)
  outside = patches.sum(patch => if areas.holds(job, patch.place) { 0 } else { patch.thickness })
  JobReport { used, outside, patches }
}

// Says that a job kept within its stock and its limit, coated only masonry, and has its totals
// right.
pub spec fn is_sound(
  report: JobReport,
  aimed: AimedJob,
  places: [Place],
  is_in_gully: [Bool],
) -> Bool {
  report.used <= aimed.job.plaster
    and report.used == total_of(report.patches)
    and report.outside
      == report.patches.sum(patch => if is_in(aimed.area, patch.place, is_in_gully) {
        0
      } else {
        patch.thickness
      })
    and every patch in report.patches { is_within(patch.thickness, aimed.job.coat_limit) }
    and are_in_order(report.patches)
    and are_on_masonry(report.patches, places)
}

spec fn are_on_masonry(patches: [Patch], places: [Place]) -> Bool {
  every patch in patches {
    patch.place < places.size and not places[patch.place].is_opening
  }
}

// Says that each job has used all of its stock, or has given this place its whole limit.
pub spec fn have_no_more_for(at: Int, reports: [JobReport], round: [AimedJob]) -> Bool {
  reports.size <= round.size and every index, report in reports {
    report.used == round[index].job.plaster
      or is_at_limit(thickness_at(report.patches, at), round[index].job.coat_limit)
  }
}

// Returns what a place got from all the jobs.
pub spec fn gain_at(at: Int, reports: [JobReport]) -> Int {
  reports.sum(report => thickness_at(report.patches, at))
}

// Returns what a place got from the jobs whose limits would have let them give more to `thin`.
pub spec fn rival_gain_at(at: Int, thin: Int, reports: [JobReport], round: [AimedJob]) -> Int {
  last = reports.size - 1
  if not 0 <= last < round.size { return 0 }
  rival_gain_at(at, thin, reports[..last], round)
    + if is_at_limit(thickness_at(reports[last].patches, thin), round[last].job.coat_limit) {
      0
    } else {
      thickness_at(reports[last].patches, at)
    }
}

// Returns what a place got from the jobs whose areas don't hold it.
pub spec fn stray_gain_at(
  at: Int,
  reports: [JobReport],
  round: [AimedJob],
  is_in_gully: [Bool],
) -> Int {
  last = reports.size - 1
  if not 0 <= last < round.size { return 0 }
  stray_gain_at(at, reports[..last], round, is_in_gully)
    + if is_in(round[last].area, at, is_in_gully) {
      0
    } else {
      thickness_at(reports[last].patches, at)
    }
}

// Returns the coats that are reported for a place, in the jobs' order. They have no wear.
pub spec fn coats_for(
  at: Int,
  reports: [JobReport],
  round: [AimedJob],
  season: Size,
) -> [LaidCoat] {
  last = reports.size - 1
  if not 0 <= last < round.size { return [] }
  coats_for(at, reports[..last], round, season)
    + coat_for(at, reports[last].patches, round[last].job.mix, season)
}

pub spec fn coat_for(at: Int, patches: [Patch], mix: Size, season: Size) -> [LaidCoat] {
  patch = patches.first_where(each => each.place == at) else return []
  [LaidCoat { coat: Coat { mix, thickness: patch.thickness, season } }]
}
