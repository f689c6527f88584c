// Shares out the stocks of a round of jobs, and applies them as new coats.

part proofs/repairs

import ./areas { Areas }
import ./jobs { AimedJob, is_at_limit, is_due_even_coat }
import ./layers { Coat }
import ./patches { Patch, are_in_order, thickness_at, total_of }
import ./place { Place, Work, are_replastered, is_faced_by, volume }
import ./priorities { loss_of, rank, shortfall_of }
import ./reports {
  JobReport, coat_for, coats_for, gain_at, have_no_more_for, is_sound, rival_gain_at, stray_gain_at,
}
import ./stocks { Stock, are_drawn_from, has_no_more_for, keep_to_limits, make_safe, urgent_at }
import ./survey { Standards }
import ./turns { Allotment, Brief, take_turns }

// Works out what each job gives to each place, without yet changing any.
pub fn allot(
  places: [Place],
  round: [AimedJob],
  is_in_gully: [Bool],
  standards: Standards,
) -> Allotment {
  spec minimum = standards.minimum_thickness

  claim result.reports.size == round.size
  claim every index, report in result.reports {
    is_sound(report, round[index], places, is_in_gully)
  }

  claim every thin, left in places {
    if gain_at(thin, result.reports) < shortfall_of(left, minimum) {
      have_no_more_for(thin, result.reports, round) and every at, place in places {
        rival_gain_at(at, thin, result.reports, round) <= shortfall_of(place, minimum)
      }
    }
  }

  claim every at, place in places {
    stray_gain_at(at, result.reports, round, is_in_gully) <= shortfall_of(place, minimum)
  }

  // No place is given more than would bring it up to the face that its work makes.
  claim result.work.size == places.size
  claim every at, work in result.work {
    work.urgent
        <= gain_at(at, result.reports)
        <= max(loss_of(places[at]), work.urgent) + work.even_coats
      and (work.even_coats == 0 or is_due_even_coat(at, round, is_in_gully))
  }

  // A job for the whole wall makes good all wear, so then even the slightest is ranked.
  counts_all_wear = round.any(aimed => aimed.job.scope is :whole_wall(_))
  blemish_depth = if counts_all_wear { 1 } else { standards.blemish_depth }
  priorities = rank(places, Standards { ..standards, blemish_depth })
  areas = Areas.new(round.map(aimed => aimed.area), is_in_gully, priorities)

  // The thin places draw all that they can before any place is made good.
  stocks = make_safe(round, priorities, areas)

  // A place is only left short by jobs that have no more to give it.
  prove every at, place in places {
    urgent_at(at, stocks) >= shortfall_of(place, minimum)
      or every stock in stocks { has_no_more_for(at, stock) }
  }

  brief = Brief { round, places, is_in_gully, standards, priorities, areas }
  allotment = take_turns(stocks, brief)
  proof turns_keep_what_was_drawn(allotment.reports, stocks, brief)
  allotment
}

// Puts on each job's coats, in the jobs' order.
pub fn apply(
  edit places: [Place],
  round: [AimedJob],
  reports: [JobReport],
  take work: List<Work>,
  season: Size,
) {
  proved require reports.size == round.size and work.size == places.size
  proved require every report in reports { are_in_order(report.patches) }
  claim are_replastered(places, old places)
  claim every at, place in places { is_faced_by(place, (old places)[at], (old work)[at]) }
  claim volume(places) == volume(old places) + reports.sum(report => total_of(report.patches))
  claim every at, place in places {
    place.layers.coats == (old places)[at].layers.coats + coats_for(at, reports, round, season)
      and place.layers.thickness == (old places)[at].layers.thickness + gain_at(at, reports)
  }

  for index, aimed in round {
    apply_job(edit places, edit work, reports[index].patches, aimed.job.mix, season)
  }
}

// Says that each place that has been coated has had its work, and that the rest is still to come.
spec fn have_taken_work(now: [Place], left: [Work], before: [Place], work: [Work]) -> Bool {
  now.size == before.size
    and left.size == now.size
    and work.size == now.size
    and every at in 0..now.size {
      is_faced_by(now[at], before[at], work[at])
        and left[at]
          == if now[at].layers.thickness == before[at].layers.thickness {
            work[at]
          } else {
            Work {}
          }
    }
}

// `work` is what hasn't yet gone on with a coat.
fn apply_job(edit places: [Place], edit work: [Work], patches: [Patch], mix: Size, season: Size) {
  proved require are_in_order(patches) and work.size == places.size
  claim are_replastered(places, old places) and work.size == places.size
  claim have_taken_work(places, work, old places, old work)
  claim volume(places) == volume(old places) + total_of(patches)
  claim every at, place in places {
    place.layers.coats == (old places)[at].layers.coats + coat_for(at, patches, mix, season)
      and place.layers.thickness == (old places)[at].layers.thickness + thickness_at(patches, at)
  }

  for done, patch in patches {
    invariant volume(places) == volume(old places) + total_of(patches[..done])
    invariant every at, place in places {
      place.layers.coats
          == (old places)[at].layers.coats + coat_for(at, patches[..done], mix, season)
        and place.layers.thickness
          == (old places)[at].layers.thickness + thickness_at(patches[..done], at)
    }

    coat = Coat { mix, thickness: patch.thickness, season }
    places[patch.place].add_coat(coat, replace(edit work[patch.place], Work {}))
  }
}
