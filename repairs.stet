// Shares out the stocks of a round of jobs, and applies them as new coats.

import ./areas { Areas, is_in }
import ./jobs { AimedJob, Job, is_due_even_coat, is_within, within_limit }
import ./layers { Coat }
import ./patches { Patch, Sheet, are_in_order, thickness_at, total_of }
import ./place { Place, Work, are_replastered, is_faced_by, volume }
import ./priorities { Priority, rank, shortfall_of }
import ./reports {
  JobReport, coat_for, coats_for, gain_at, have_no_more_for, is_sound, report_of, rival_gain_at,
  stray_gain_at,
}
import ./stocks { Stock, has_no_more_for, make_safe, urgent_at }
import ./survey { Standards, Thickness }

// What a round is to do, by job and by place.
pub data Allotment { reports: List<JobReport>, work: List<Work> }

// Returns what each job gives to each place, and what that adds up to there.
pub fn allot(
  places: [Place],
  round: [AimedJob],
  is_in_gully: [Bool],
  standards: Standards,
) -> Allotment {
  spec minimum = standards.minimum_thickness

  claim result.reports.size == round.size
  claim every index, report in result.reports {
    is_sound(report, round[index], places, is_in_gully)
  }

  claim every thin, left in places {
    if gain_at(thin, result.reports) < shortfall_of(left, minimum) {
      have_no_more_for(thin, result.reports, round) and every at, place in places {
        rival_gain_at(at, thin, result.reports, round) <= shortfall_of(place, minimum)
      }
    }
  }

  claim every at, place in places {
    stray_gain_at(at, result.reports, round, is_in_gully) <= shortfall_of(place, minimum)
  }

  claim round.is_empty() or result.work.size == places.size
  claim every at, work in result.work {
    work.mending <= gain_at(at, result.reports) <= work.mending + work.even_coats
      and (work.even_coats == 0 or is_due_even_coat(at, round, is_in_gully))
  }

  if round.is_empty() { return Allotment { reports: [], work: [] } }

  counts_all_wear = round.any(aimed => aimed.job.scope is :whole_wall(_))
  blemish_depth = if counts_all_wear { 1 } else { standards.blemish_depth }
  priorities = rank(places, Standards { ..standards, blemish_depth })
  areas = Areas.new(round.map(aimed => aimed.area), is_in_gully, priorities)

  // The thin places draw all that they can before any place is made good.
  var stocks =
    round.map(aimed => Stock { left: aimed.job.plaster, coat_limit: aimed.job.coat_limit })
  make_safe(priorities, areas, edit stocks)
  prove every at: Int {
    urgent_at(at, stocks)
      <= if 0 <= at < places.size { shortfall_of(places[at], minimum) } else { 0 }
  }

  prove every at, place in places {
    urgent_at(at, stocks) >= shortfall_of(place, minimum)
      or every stock in stocks { has_no_more_for(at, stock) }
  }

  var sheet = Sheet.new(places.size), reports = List<JobReport>()
  var work = List.filled(places.size, Work {})
  for stock in stocks {
    for patch in stock.urgent { work[patch.place].mending += patch.thickness }
  }

  for index, aimed in round {
    invariant reports.size == index and sheet.amounts.size == places.size
    invariant every amount in sheet.amounts { amount == 0 }
    invariant every at, each in work {
      each.even_coats == 0 or is_due_even_coat(at, round, is_in_gully)
    }

    invariant every done, report in reports {
      is_sound(report, round[done], places, is_in_gully)
        and report.used >= total_of(stocks[done].urgent)
    }

    invariant every at in 0..places.size {
      stray_gain_at(at, reports, round, is_in_gully) <= urgent_at(at, stocks[..index])
        and gain_at(at, reports) >= urgent_at(at, stocks[..index])
    }

    invariant every thin in 0..places.size {
      if every stock in stocks { has_no_more_for(thin, stock) } {
        have_no_more_for(thin, reports, round) and every at in 0..places.size {
          rival_gain_at(at, thin, reports, round) <= urgent_at(at, stocks[..index])
        }
      }
    }

    sheet.add_all(stocks[index].urgent)

    // An opening is never thin, so no job has given it any. The first step keeps the proof quick.
    prove every at in 0..places.size {
      thickness_at(stocks[index].urgent, at) <= urgent_at(at, stocks)
    } by {
      sum_without(stocks, index, stock => thickness_at(stock.urgent, at))
    }

    prove every at, place in places {
      if place.is_opening { sheet.amounts[at] == 0 }
    }

    var left = stocks[index].left
    if left > 0 {
      queue = areas.ranks_in(index, priorities)
      fill(edit sheet, edit work, queue, priorities, aimed.job, standards, edit left)
    }

    if left > 0 and aimed.job.scope is :whole_wall(thickness) {
      masonry = areas.masonry_in(index, places)
      spread(edit sheet, edit work, masonry, thickness, aimed.job.coat_limit, left)
    }

    patches = sheet.take_patches()
    proof sum_same(
      patches,
      patch => if areas.covers(index, patch.place) { 0 } else { patch.thickness },
      patch => if is_in(aimed.area, patch.place, is_in_gully) { 0 } else { patch.thickness },
    )
    reports.push(report_of(patches, index, areas))
  }

  Allotment { reports, work }
}

// Gives each place in the queue what it still needs, as far as the job's scope, stock and limit go.
fn fill(
  edit sheet: Sheet,
  edit work: [Work],
  queue: [Size],
  priorities: [Priority],
  job: Job,
  standards: Standards,
  edit left: Size,
) {
  claim sheet.amounts.size == old sheet.amounts.size
  claim sheet.amounts.sum() + left == (old sheet.amounts).sum() + old left and left <= old left
  claim every at, amount in sheet.amounts {
    amount >= (old sheet.amounts)[at]
      and (amount == (old sheet.amounts)[at]
        or any rank in queue { rank < priorities.size and priorities[rank].place == at })
  }

  claim every at, amount in sheet.amounts {
    amount == (old sheet.amounts)[at] or is_within(amount, job.coat_limit)
  }

  for rank in queue {
    if left == 0 or not job.scope.includes(priorities[rank], standards) { break }

    Priority { place, plaster, .. } = priorities[rank]
    need = plaster - work[place].mending
    amount = min(within_limit(need, job.coat_limit, sheet.amounts[place]), left)
    sheet.add(place, amount)
    work[place].mending += amount
    left -= amount
  }
}

// Adds an even coat. If plaster is short the coat is thinner, so that it leaves no step. What the
// limit holds back at one place doesn't thicken it at the others.
fn spread(
  edit sheet: Sheet,
  edit work: [Work],
  masonry: [Size],
  thickness: Thickness,
  coat_limit: Thickness,
  left: Size,
) {
  claim sheet.amounts.size == old sheet.amounts.size
  claim (old sheet.amounts).sum() <= sheet.amounts.sum() <= (old sheet.amounts).sum() + left
  claim every at, amount in sheet.amounts {
    amount >= (old sheet.amounts)[at] and (amount == (old sheet.amounts)[at] or masonry.has(at))
  }

  claim every at, amount in sheet.amounts {
    amount == (old sheet.amounts)[at] or is_within(amount, coat_limit)
  }

  claim work.size == old work.size
  claim every at, each in work { each == (old work)[at] or masonry.has(at) }

  if masonry.is_empty() { return }
  even = min(thickness, left / masonry.size)
  for done, place in masonry {
    invariant sheet.amounts.sum() <= (old sheet.amounts).sum() + even * done

    sheet.add(place, within_limit(even, coat_limit, sheet.amounts[place]))
    work[place].even_coats += within_limit(even, coat_limit, 0)
  }
}

// Puts on each job's coats, in the jobs' order.
pub fn apply(
  edit places: [Place],
  round: [AimedJob],
  reports: [JobReport],
  take work: List<Work>,
  season: Size,
) {
  proved require reports.size == round.size
  proved require every report in reports { are_in_order(report.patches) }
  claim are_replastered(places, old places)
  claim every at, each in old work {
    at < places.size and is_faced_by(places[at], (old places)[at], each)
  }

  claim volume(places) == volume(old places) + reports.sum(report => total_of(report.patches))
  claim every at, place in places {
    place.layers.coats == (old places)[at].layers.coats + coats_for(at, reports, round, season)
      and place.layers.thickness == (old places)[at].layers.thickness + gain_at(at, reports)
  }

  for index, aimed in round {
    apply_job(edit places, edit work, reports[index].patches, aimed.job.mix, season)
  }
}

// `work` is what hasn't yet gone on with a coat.
fn apply_job(edit places: [Place], edit work: [Work], patches: [Patch], mix: Size, season: Size) {
  proved require are_in_order(patches)
  claim are_replastered(places, old places)
  claim volume(places) == volume(old places) + total_of(patches)
  claim every at, place in places {
    place.layers.coats == (old places)[at].layers.coats + coat_for(at, patches, mix, season)
      and place.layers.thickness == (old places)[at].layers.thickness + thickness_at(patches, at)
  }

  for done, patch in patches {
    invariant volume(places) == volume(old places) + total_of(patches[..done])
    invariant every at, place in places {
      place.layers.coats
          == (old places)[at].layers.coats + coat_for(at, patches[..done], mix, season)
        and place.layers.thickness
          == (old places)[at].layers.thickness + thickness_at(patches[..done], at)
    }

    coat = Coat { mix, thickness: patch.thickness, season }
    places[patch.place].add_coat(coat, replace(edit work[patch.place], Work {}))
  }
}
