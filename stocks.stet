// Draws on a round's stocks to bring the thin places up to the minimum.

import ./areas { Areas }
import ./jobs { AimedJob, is_at_limit, is_within, within_limit }
import ./patches { Patch, thickness_at, total_of }
import ./priorities { Priority }
import ./survey { Thickness }

// One job's plaster. `urgent` is what it has given to thin places.
pub data Stock { left: Size, coat_limit: Thickness, urgent: List<Patch> = [] }

// Returns what all the jobs have given to a thin place.
pub spec fn urgent_at(at: Int, stocks: [Stock]) -> Int {
  stocks.sum(stock => thickness_at(stock.urgent, at))
}

pub spec fn keep_to_limits(stocks: [Stock]) -> Bool {
  every stock in stocks {
    every at: Int { is_within(thickness_at(stock.urgent, at), stock.coat_limit) }
  }
}

pub spec fn has_no_more_for(at: Int, stock: Stock) -> Bool {
  stock.left == 0 or is_at_limit(thickness_at(stock.urgent, at), stock.coat_limit)
}

// Says that a job has given a place nothing yet, or else has just given it all that it can.
spec fn gives_once(stock: Stock, at: Int, short: Int) -> Bool {
  if stock.urgent.size > 0 and stock.urgent[stock.urgent.size - 1].place == at {
    short == 0 or has_no_more_for(at, stock)
  } else {
    thickness_at(stock.urgent, at) == 0
  }
}

// Says that these are the jobs' stocks, less what they've given.
pub spec fn are_drawn_from(stocks: [Stock], round: [AimedJob]) -> Bool {
  stocks.size == round.size and every index, stock in stocks {
    stock.coat_limit == round[index].job.coat_limit
      and total_of(stock.urgent) + stock.left == round[index].job.plaster
  }
}

// Says that each job's plaster is all accounted for.
spec fn are_balanced(now: [Stock], before: [Stock]) -> Bool {
  now.size == before.size and every job in 0..now.size {
    now[job].left <= before[job].left
      and now[job].coat_limit == before[job].coat_limit
      and total_of(now[job].urgent) + now[job].left
        == total_of(before[job].urgent) + before[job].left
  }
}

// Says that the jobs have given this much more to one place, and no more to any other.
spec fn have_given(now: [Stock], before: [Stock], place: Int, amount: Int) -> Bool {
  are_balanced(now, before)
    and every at: Int {
      urgent_at(at, now) == urgent_at(at, before) + if at == place { amount } else { 0 }
    }
    and every job in 0..now.size {
      every at: Int {
        at == place or thickness_at(now[job].urgent, at) == thickness_at(before[job].urgent, at)
      }
    }
}

// Goes through the thin places in order. Returns what each job gave them, and what it has left.
pub fn make_safe(round: [AimedJob], priorities: [Priority], areas: Areas) -> List<Stock> {
  proved require every later in 0..priorities.size {
    every earlier in 0..later {
      priorities[earlier].place != priorities[later].place
        and if priorities[later].defect == :too_thin { priorities[earlier].defect == :too_thin }
    }
  }

  claim are_drawn_from(result, round) and keep_to_limits(result)
  claim every at: Int {
    urgent_at(at, result) == 0 or any each in priorities { each.place == at }
  }

  claim every each in priorities { urgent_at(each.place, result) <= each.shortfall }
  claim every each in priorities {
    if each.defect == :too_thin and urgent_at(each.place, result) < each.shortfall {
      every stock in result { has_no_more_for(each.place, stock) }
    }
  }

  var stocks =
    round.map(aimed => Stock { left: aimed.job.plaster, coat_limit: aimed.job.coat_limit })
  var stocked = List<Size>.filled_by(stocks.size, job => job).reversed()
  for rank, priority in priorities {
    // A place that's left short has had all that each job could give it, and no stock grows again.
    invariant every done in priorities[..rank] {
      urgent_at(done.place, stocks) == done.shortfall
        or every stock in stocks { has_no_more_for(done.place, stock) }
    }

    if priority.defect != :too_thin or stocked.is_empty() { break }
    reach_minimum(priority, areas, edit stocks, edit stocked)
  }

  stocks
}

// `stocked` has the jobs that aren't known to have run out, last first, so that thousands of empty
// ones aren't asked again for each place.
fn reach_minimum(thin: Priority, areas: Areas, edit stocks: [Stock], edit stocked: List<Size>) {
  proved require urgent_at(thin.place, stocks) == 0 and keep_to_limits(stocks)
  proved require every job, stock in stocks { stock.left == 0 or stocked.has(job) }
  claim every job, stock in stocks { stock.left == 0 or stocked.has(job) }
  claim have_given(stocks, old stocks, thin.place, urgent_at(thin.place, stocks))
    and keep_to_limits(stocks)
  claim urgent_at(thin.place, stocks) == thin.shortfall
    or (urgent_at(thin.place, stocks) < thin.shortfall
      and every stock in stocks { has_no_more_for(thin.place, stock) })

  var short = thin.shortfall
  for job in areas.jobs_holding(thin.place) {
    invariant urgent_at(thin.place, stocks) + short == thin.shortfall

    give(edit stocks, job, thin.place, edit short)
  }

  // If it's still short then those jobs have given all they can, so this only draws on the others.
  var passed_over = List<Size>()
  while short > 0 and stocked.last() is some(job) {
    invariant urgent_at(thin.place, stocks) + short == thin.shortfall
    invariant every other, stock in stocks {
      stock.left == 0
        or stocked.has(other)
        or (passed_over.has(other) and has_no_more_for(thin.place, stock))
    }

    give(edit stocks, job, thin.place, edit short)
    if short == 0 { break }

    _ = stocked.pop()
    if stocks[job].left > 0 { passed_over.push(job) }
  }

  while passed_over.pop() is some(job) {
    invariant every other, stock in stocks {
      stock.left == 0 or stocked.has(other) or passed_over.has(other)
    }

    stocked.push(job)
  }
}

fn give(edit stocks: [Stock], job: Size, place: Size, edit short: Size) {
  proved require keep_to_limits(stocks)
    and every stock in stocks { gives_once(stock, place, short) }
  claim keep_to_limits(stocks) and every stock in stocks { gives_once(stock, place, short) }
  claim short <= old short and have_given(stocks, old stocks, place, old short - short)
  claim short == 0 or has_no_more_for(place, stocks[job])
  claim every other, stock in stocks { other == job or stock == (old stocks)[other] }

  // A job gives a place all that it can the first time that it's asked.
  if stocks[job].urgent.last()?.place == place { return }

  thickness = min(within_limit(short, stocks[job].coat_limit, 0), stocks[job].left)
  stocks[job].left -= thickness
  short -= thickness
  if thickness > 0 { stocks[job].urgent.push(Patch { place, thickness }) }
}
