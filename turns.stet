// Lets a round's jobs take their turns, with the plaster that the thin places have left them.

import ./areas { Areas, is_in }
import ./jobs { AimedJob, Job, is_due_even_coat, is_within, within_limit }
import ./patches { Sheet, thickness_at, total_of }
import ./place { Place, Work }
import ./priorities { Priority }
import ./reports { JobReport, gain_at, is_sound, report_of }
import ./stocks { Stock, are_drawn_from, keep_to_limits, urgent_at }
import ./survey { Standards, Thickness }

// What the jobs go by. It's all taken as the round begins.
pub data Brief {
  round: [AimedJob],
  places: [Place],
  is_in_gully: [Bool],
  standards: Standards,
  priorities: [Priority],
  areas: Areas,
}

// What a round is to do, by job and by place.
pub data Allotment { reports: List<JobReport>, work: List<Work> }

// The plaster that has been given out, and what's still wanted.
data Ledger {
  // What the job whose turn it is has given to each place.
  sheet: Sheet,
  // What each priority still needs, beyond the minimum. If the thin places' draws left one short of
  // that, no job has any more for it.
  needs: List<Size>,
  work: List<Work>,
}

// Returns what each job gives in all, taking them in order.
pub fn take_turns(stocks: [Stock], brief: Brief) -> Allotment {
  spec round = brief.round
  spec size = brief.places.size

  proved require brief.is_true() and are_drawn_from(stocks, round) and keep_to_limits(stocks)
  proved require every at, place in brief.places {
    if place.is_opening { urgent_at(at, stocks) == 0 }
  }

  claim result.reports.size == round.size and result.work.size == size
  claim every index, report in result.reports { brief.allows(index, stocks[index], report) }

  // A place gets no more than it drew, what it needed beyond that, and the even coats.
  claim every at, work in result.work {
    work.urgent == urgent_at(at, stocks)
      and gain_at(at, result.reports) <= work.urgent + brief.need_at(at) + work.even_coats
      and (work.even_coats == 0 or is_due_even_coat(at, round, brief.is_in_gully))
  }

  var ledger = Ledger.new(stocks, brief), reports = List<JobReport>()
  for index, stock in stocks {
    invariant reports.size == index and ledger.is_between_turns(brief)
    invariant every at, work in ledger.work {
      work.urgent == urgent_at(at, stocks)
        and gain_at(at, reports) + ledger.need_at(at, brief)
          <= urgent_at(at, stocks[..index]) + brief.need_at(at) + work.even_coats
        and (work.even_coats == 0 or is_due_even_coat(at, round, brief.is_in_gully))
    }

    // An opening is never thin, so no job has given it any.
    prove every at in 0..size { thickness_at(stock.urgent, at) <= urgent_at(at, stocks) }

    reports.push(ledger.take_turn(index, stock, brief))
  }

  Allotment { reports, work: take ledger.work }
}

// Begins with what the thin places have drawn.
fn Ledger.new(stocks: [Stock], brief: Brief) -> Ledger {
  claim result.is_between_turns(brief)
  claim every at, work in result.work {
    work.urgent == urgent_at(at, stocks)
      and work.even_coats == 0
      and result.need_at(at, brief) == brief.need_at(at)
  }

  var work = List.filled(brief.places.size, Work {})
  for stock in stocks {
    for patch in stock.urgent { work[patch.place].urgent += patch.thickness }
  }

  needs = brief.priorities.map(priority => Size(priority.plaster - priority.shortfall))
  Ledger { sheet: Sheet.new(brief.places.size), needs, work }
}

// Returns all that a job gives, including what the thin places drew on it.
fn Ledger.take_turn(edit self, index: Size, stock: Stock, brief: Brief) -> JobReport {
  proved require brief.is_true() and @is_between_turns(brief) and index < brief.round.size
  proved require total_of(stock.urgent) + stock.left == brief.round[index].job.plaster
  proved require every at, place in brief.places {
    is_within(thickness_at(stock.urgent, at), brief.round[index].job.coat_limit)
      and if place.is_opening { thickness_at(stock.urgent, at) == 0 }
  }

  claim brief.allows(index, stock, result) and @is_between_turns(brief)
  claim every at, work in @work {
    more = thickness_at(result.patches, at) - thickness_at(stock.urgent, at)
    is_raised = work.even_coats != (old @work)[at].even_coats
    @accounts_for(more, at, old self, brief)
      and if is_raised { is_due_even_coat(at, brief.round, brief.is_in_gully) }
  }

  job = brief.round[index].job
  @sheet.add_all(stock.urgent)

  var left = stock.left
  if left > 0 {
    @fill(brief.areas.ranks_in(index, brief.priorities), job, brief, edit left)
  }

  if left > 0 and job.scope is :whole_wall(thickness) {
    @spread(brief.areas.masonry_in(index, brief.places), thickness, job.coat_limit, left)
  }

  patches = @sheet.take_patches()
  spec area = brief.round[index].area
  proof sum_same(
    patches,
    patch => if brief.areas.covers(index, patch.place) { 0 } else { patch.thickness },
    patch => if is_in(area, patch.place, brief.is_in_gully) { 0 } else { patch.thickness },
  )
  report_of(patches, index, brief.areas)
}

// Gives each place in the queue what it still needs, as far as the job's scope, stock and limit go.
fn Ledger.fill(edit self, queue: [Size], job: Job, brief: Brief, edit left: Size) {
  proved require brief.is_true()
  claim @sheet.amounts.size == old @sheet.amounts.size and @work == old @work
  claim @sheet.amounts.sum() + left == (old @sheet.amounts).sum() + old left and left <= old left
  claim every at, amount in @sheet.amounts {
    more = amount - (old @sheet.amounts)[at]
    more == (old self).need_at(at, brief) - @need_at(at, brief)
      and (more == 0
        or (more > 0 and is_within(amount, job.coat_limit) and any rank in queue {
          rank < brief.priorities.size and brief.priorities[rank].place == at
        }))
  }

  for rank in queue {
    priority = brief.priorities[rank]
    if left == 0 or not job.scope.includes(priority, brief.standards) { break }

    amount = min(within_limit(@needs[rank], job.coat_limit, @sheet.amounts[priority.place]), left)
    @sheet.add(priority.place, amount)
    @needs[rank] -= amount
    left -= amount
  }
}

// Adds an even coat. If plaster is short the coat is thinner, so that it leaves no step. What the
// limit holds back at one place doesn't thicken it at the others.
fn Ledger.spread(
  edit self,
  masonry: [Size],
  thickness: Thickness,
  coat_limit: Thickness,
  left: Size,
) {
  proved require @work.size == @sheet.amounts.size
  claim @sheet.amounts.size == old @sheet.amounts.size
    and @work.size == old @work.size
    and @needs == old @needs
  claim (old @sheet.amounts).sum() <= @sheet.amounts.sum() <= (old @sheet.amounts).sum() + left
  claim every at, amount in @sheet.amounts {
    more = amount - (old @sheet.amounts)[at]
    rise = @work[at].even_coats - (old @work)[at].even_coats
    0 <= more <= rise
      and (rise == 0 or masonry.has(at))
      and (more == 0 or is_within(amount, coat_limit))
      and @work[at].urgent == (old @work)[at].urgent
  }

  if masonry.is_empty() { return }
  even = within_limit(min(thickness, left / masonry.size), coat_limit, 0)
  for done, place in masonry {
    invariant @sheet.amounts.sum() <= (old @sheet.amounts).sum() + even * done

    @sheet.add(place, within_limit(even, coat_limit, @sheet.amounts[place]))
    @work[place].even_coats += even
  }
}

// Says that a job's report is sound, and has all that the thin places drew on it. It only has more
// in the job's own area, and if they left it some.
pub spec fn Brief.allows(self, index: Int, stock: Stock, report: JobReport) -> Bool {
  0 <= index < @round.size
    and is_sound(report, @round[index], @places, @is_in_gully)
    and report.used >= total_of(stock.urgent)
    and every at in 0..@places.size {
      more = thickness_at(report.patches, at) - thickness_at(stock.urgent, at)
      more == 0 or (more > 0 and stock.left > 0 and is_in(@round[index].area, at, @is_in_gully))
    }
}

// Says that the priorities are of the wall's masonry, and that the areas are the jobs'.
spec fn Brief.is_true(self) -> Bool {
  @areas.are_ranked_by(@priorities)
    and every job, aimed in @round {
      every at: Size {
        @areas.covers(job, at) == is_in(aimed.area, at, @is_in_gully)
      }
    }
    and every rank, priority in @priorities {
      priority.place < @places.size
        and not @places[priority.place].is_opening
        and every earlier in 0..rank { @priorities[earlier].place != priority.place }
    }
}

// Returns what a place needs beyond the minimum, as the round begins.
pub spec fn Brief.need_at(self, at: Int) -> Int {
  rank = @priorities.find_where(priority => priority.place == at) else return 0
  @priorities[rank].plaster - @priorities[rank].shortfall
}

spec fn Ledger.need_at(self, at: Int, brief: Brief) -> Int {
  rank = brief.priorities.find_where(priority => priority.place == at) else return 0
  if rank < @needs.size { @needs[rank] } else { 0 }
}

spec fn Ledger.is_between_turns(self, brief: Brief) -> Bool {
  @work.size == brief.places.size
    and @sheet.amounts.size == brief.places.size
    and every amount in @sheet.amounts { amount == 0 }
}

// Says that this much more plaster at a place has all either met a need or been part of an even
// coat.
spec fn Ledger.accounts_for(self, more: Int, at: Int, before: Ledger, brief: Brief) -> Bool {
  if not 0 <= at < min(@work.size, before.work.size) { return false }
  met = before.need_at(at, brief) - @need_at(at, brief)
  rise = @work[at].even_coats - before.work[at].even_coats
  more <= met + rise and @work[at].urgent == before.work[at].urgent
}
