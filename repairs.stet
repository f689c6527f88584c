// Shares out the stocks of a round of jobs, and applies them as new coats.

import ./areas { Areas, is_in }
import ./jobs { AimedJob, Job, is_due_even_coat, is_within, within_limit }
import ./layers { Coat }
import ./patches { Patch, Sheet, are_in_order, thickness_at, total_of }
import ./place { Place, are_replastered, is_raised_from, volume }
import ./priorities { Priority, rank, shortfall_of }
import ./reports {
  JobReport, coat_for, coats_for, gain_at, have_no_more_for, is_sound, report_of, rival_gain_at,
  stray_gain_at,
}
import ./stocks { Stock, draw, has_no_more_for, make_safe, urgent_at }
import ./survey { Standards, Thickness }

// What a round is to do.
pub data Allotment {
  reports: List<JobReport>,
  // How far to raise each place's finished face, for the even coats that are aimed at it.
  rises: List<Size>,
}

// Returns what each job gives to each place, and how far the even coats raise its face.
pub fn allot(
  places: [Place],
  round: [AimedJob],
  is_in_gully: [Bool],
  standards: Standards,
) -> Allotment {
  spec minimum = standards.minimum_thickness

  claim result.reports.size == round.size
  claim every index, report in result.reports {
    is_sound(report, round[index], places, is_in_gully)
  }

  claim every thin, left in places {
    if gain_at(thin, result.reports) < shortfall_of(left, minimum) {
      have_no_more_for(thin, result.reports, round) and every at, place in places {
        rival_gain_at(at, thin, result.reports, round) <= shortfall_of(place, minimum)
      }
    }
  }

  claim every at, place in places {
    stray_gain_at(at, result.reports, round, is_in_gully) <= shortfall_of(place, minimum)
  }

  claim every at, rise in result.rises { rise == 0 or is_due_even_coat(at, round, is_in_gully) }

  if round.is_empty() { return Allotment { reports: [], rises: [] } }

  counts_all_wear = round.any(aimed => aimed.job.scope is :whole_wall(_))
  blemish_depth = if counts_all_wear { 1 } else { standards.blemish_depth }
  priorities = rank(places, Standards { ..standards, blemish_depth })
  areas = Areas.new(round.map(aimed => aimed.area), is_in_gully, priorities)

  // The thin places draw all that they can before any place is made good.
  var stocks =
    round.map(aimed => Stock { left: aimed.job.plaster, coat_limit: aimed.job.coat_limit })
  var needs = priorities.map(priority => priority.plaster)
  make_safe(priorities, areas, edit stocks, edit needs)
  prove every at: Int {
    urgent_at(at, stocks)
      <= if 0 <= at < places.size { shortfall_of(places[at], minimum) } else { 0 }
  }

  prove every at, place in places {
    urgent_at(at, stocks) >= shortfall_of(place, minimum)
      or every stock in stocks { has_no_more_for(at, stock) }
  }

  var sheet = Sheet.new(places.size), reports = List<JobReport>()
  var rises = List<Size>.filled(places.size, 0)
  for index, aimed in round {
    invariant reports.size == index and sheet.amounts.size == places.size
    invariant every amount in sheet.amounts { amount == 0 }
    invariant every at, rise in rises { rise == 0 or is_due_even_coat(at, round, is_in_gully) }
    invariant every done, report in reports {
      is_sound(report, round[done], places, is_in_gully)
        and report.used >= total_of(stocks[done].urgent)
    }

    invariant every at in 0..places.size {
      stray_gain_at(at, reports, round, is_in_gully) <= urgent_at(at, stocks[..index])
        and gain_at(at, reports) >= urgent_at(at, stocks[..index])
    }

    invariant every thin in 0..places.size {
      if every stock in stocks { has_no_more_for(thin, stock) } {
        have_no_more_for(thin, reports, round) and every at in 0..places.size {
          rival_gain_at(at, thin, reports, round) <= urgent_at(at, stocks[..index])
        }
      }
    }

    sheet.add_all(stocks[index].urgent)

    // An opening is never thin, so no job has given it any. The first step keeps the proof quick.
    prove every at in 0..places.size {
      thickness_at(stocks[index].urgent, at) <= urgent_at(at, stocks)
    } by {
      sum_without(stocks, index, stock => thickness_at(stock.urgent, at))
    }

    prove every at, place in places {
      if place.is_opening { sheet.amounts[at] == 0 }
    }

    var left = stocks[index].left
    if left > 0 {
      queue = areas.ranks_in(index, priorities)
      fill(edit sheet, queue, priorities, edit needs, aimed.job, standards, edit left)
    }

    if left > 0 and aimed.job.scope is :whole_wall(thickness) {
      masonry = areas.masonry_in(index, places)
      spread(edit sheet, edit rises, masonry, thickness, aimed.job.coat_limit, left)
    }

    patches = sheet.take_patches()
    proof sum_same(
      patches,
      patch => if areas.covers(index, patch.place) { 0 } else { patch.thickness },
      patch => if is_in(aimed.area, patch.place, is_in_gully) { 0 } else { patch.thickness },
    )
    reports.push(report_of(patches, index, areas))
  }

  add_build_up(edit rises, places, priorities, needs)
  Allotment { reports, rises }
}

// A thin place can be built up beyond its face, which makes a new one. Even coats rise from that.
fn add_build_up(edit rises: [Size], places: [Place], priorities: [Priority], needs: [Size]) {
  claim rises.size == old rises.size
  claim every at, rise in rises { rise == 0 or (old rises)[at] > 0 }

  for rank, Priority { place, defect, plaster, .. } in priorities {
    if defect != :too_thin { break }
    if rises[place] > 0 {
      rises[place] += max(plaster - needs[rank] - places[place].loss(), 0)
    }
  }
}

// Gives each place in the queue what it still needs, as far as the job's scope, stock and limit go.
fn fill(
  edit sheet: Sheet,
  queue: [Size],
  priorities: [Priority],
  edit needs: [Size],
  job: Job,
  standards: Standards,
  edit left: Size,
) {
  claim sheet.amounts.size == old sheet.amounts.size
  claim sheet.amounts.sum() + left == (old sheet.amounts).sum() + old left and left <= old left
  claim every at, amount in sheet.amounts {
    amount >= (old sheet.amounts)[at]
      and (amount == (old sheet.amounts)[at]
        or any rank in queue { rank < priorities.size and priorities[rank].place == at })
  }

  claim every at, amount in sheet.amounts {
    amount == (old sheet.amounts)[at] or is_within(amount, job.coat_limit)
  }

  for rank in queue {
    if left == 0 or not job.scope.includes(priorities[rank], standards) { break }

    place = priorities[rank].place
    allowed = within_limit(needs[rank], job.coat_limit, sheet.amounts[place])
    sheet.add(place, draw(edit left, edit needs[rank], allowed))
  }
}

// Adds an even coat. If plaster is short the coat is thinner, so that it leaves no step. What the
// limit holds back at one place doesn't thicken it at the others, and that place's face rises with
// theirs.
fn spread(
  edit sheet: Sheet,
  edit rises: [Size],
  masonry: [Size],
  thickness: Thickness,
  coat_limit: Thickness,
  left: Size,
) {
  claim sheet.amounts.size == old sheet.amounts.size
  claim (old sheet.amounts).sum() <= sheet.amounts.sum() <= (old sheet.amounts).sum() + left
  claim every at, amount in sheet.amounts {
    amount >= (old sheet.amounts)[at] and (amount == (old sheet.amounts)[at] or masonry.has(at))
  }

  claim every at, amount in sheet.amounts {
    amount == (old sheet.amounts)[at] or is_within(amount, coat_limit)
  }

  claim rises.size == old rises.size
  claim every at, rise in rises { rise == (old rises)[at] or masonry.has(at) }

  if masonry.is_empty() { return }
  even = min(thickness, left / masonry.size)
  for done, place in masonry {
    invariant sheet.amounts.sum() <= (old sheet.amounts).sum() + even * done

    sheet.add(place, within_limit(even, coat_limit, sheet.amounts[place]))
    rises[place] += within_limit(even, coat_limit, 0)
  }
}

// This comes before the coats go on, so that a place is only made good if it reaches its new face.
pub fn raise_faces(edit places: [Place], rises: [Size]) {
  claim places.size == old places.size and volume(places) == volume(old places)
  claim every at, place in places {
    is_raised_from(place, (old places)[at], if at < rises.size { rises[at] } else { 0 })
  }

  for at, rise in rises {
    if rise > 0 { places[at].raise_face(rise) }
  }
}

// Puts on each job's coats, in the jobs' order.
pub fn apply(edit places: [Place], round: [AimedJob], reports: [JobReport], season: Size) {
  proved require reports.size == round.size
  proved require every report in reports { are_in_order(report.patches) }
  claim are_replastered(places, old places)
  claim volume(places) == volume(old places) + reports.sum(report => total_of(report.patches))
  claim every at, place in places {
    place.layers.coats == (old places)[at].layers.coats + coats_for(at, reports, round, season)
      and place.layers.thickness == (old places)[at].layers.thickness + gain_at(at, reports)
  }

  for index, aimed in round {
    apply_job(edit places, reports[index].patches, aimed.job.mix, season)
  }
}

fn apply_job(edit places: [Place], patches: [Patch], mix: Size, season: Size) {
  proved require are_in_order(patches)
  claim are_replastered(places, old places)
  claim volume(places) == volume(old places) + total_of(patches)
  claim every at, place in places {
    place.layers.coats == (old places)[at].layers.coats + coat_for(at, patches, mix, season)
      and place.layers.thickness == (old places)[at].layers.thickness + thickness_at(patches, at)
  }

  for done, patch in patches {
    invariant volume(places) == volume(old places) + total_of(patches[..done])
    invariant every at, place in places {
      place.layers.coats
          == (old places)[at].layers.coats + coat_for(at, patches[..done], mix, season)
        and place.layers.thickness
          == (old places)[at].layers.thickness + thickness_at(patches[..done], at)
    }

    places[patch.place].add_coat(Coat { mix, thickness: patch.thickness, season })
  }
}
