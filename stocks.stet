// Draws on a round's stocks to bring the thin places up to the minimum.

import ./areas { Areas }
import ./patches { Patch, thickness_at, total_of }
import ./priorities { Priority }

// One job's plaster. `urgent` is what it has given to thin places.
pub data Stock { left: Size, urgent: List<Patch> = [] }

// Returns what all the jobs have given to a thin place.
pub spec fn urgent_at(at: Int, stocks: [Stock]) -> Int {
  stocks.sum(stock => thickness_at(stock.urgent, at))
}

// Says that each job's plaster is all accounted for.
spec fn are_balanced(now: [Stock], before: [Stock]) -> Bool {
  now.size == before.size and every job in 0..now.size {
    now[job].left <= before[job].left
      and total_of(now[job].urgent) + now[job].left
        == total_of(before[job].urgent) + before[job].left
  }
}

// Says that the jobs have given this much more to one place, and no more to any other.
spec fn have_given(now: [Stock], before: [Stock], place: Int, amount: Int) -> Bool {
  are_balanced(now, before) and every at: Int {
    urgent_at(at, now) == urgent_at(at, before) + if at == place { amount } else { 0 }
  }
}

// Goes through the thin places in order, and takes what each is given off its need.
pub fn make_safe(priorities: [Priority], areas: Areas, edit stocks: [Stock], edit needs: [Size]) {
  proved require every stock in stocks { stock.urgent.is_empty() }
  proved require every later in 0..priorities.size {
    every earlier in 0..later {
      priorities[earlier].place != priorities[later].place
        and if priorities[later].defect == :too_thin { priorities[earlier].defect == :too_thin }
    }
  }

  claim are_balanced(stocks, old stocks)
  claim every at: Int {
    urgent_at(at, stocks) == 0 or any each in priorities { each.place == at }
  }

  claim every each in priorities { urgent_at(each.place, stocks) <= each.shortfall }
  claim every stock in stocks { stock.left == 0 } or every each in priorities {
    if each.defect == :too_thin { urgent_at(each.place, stocks) == each.shortfall }
  }

  var spent: Size = 0
  for rank, priority in priorities {
    invariant every at: Int {
      urgent_at(at, stocks) == 0 or any done in priorities[..rank] { done.place == at }
    }

    if priority.defect != :too_thin or spent == stocks.size { break }
    needs[rank] -= reach_minimum(priority, areas, edit stocks, edit spent)
  }
}

// Returns how much the place was given. The first `spent` jobs are known to have run out.
fn reach_minimum(thin: Priority, areas: Areas, edit stocks: [Stock], edit spent: Size) -> Size {
  proved require spent <= stocks.size and every job in 0..spent { stocks[job].left == 0 }
  claim spent <= stocks.size and every job in 0..spent { stocks[job].left == 0 }
  claim have_given(stocks, old stocks, thin.place, result)
  claim result == thin.shortfall or (result < thin.shortfall and spent == stocks.size)

  var short = thin.shortfall
  for job in areas.jobs_holding(thin.place) { give(edit stocks, job, thin.place, edit short) }

  // If it's still short then those jobs have run out, so this only draws on the others.
  while short > 0 and spent < stocks.size {
    give(edit stocks, spent, thin.place, edit short)
    if stocks[spent].left == 0 { spent += 1 }
  }

  thin.shortfall - short
}

fn give(edit stocks: [Stock], job: Size, place: Size, edit short: Size) {
  claim short <= old short and have_given(stocks, old stocks, place, old short - short)

  thickness = draw(edit stocks[job].left, edit short)
  if thickness > 0 { stocks[job].urgent.push(Patch { place, thickness }) }
}

// Meets as much of a need as what's left of a stock can, and returns how much that is.
pub fn draw(edit left: Size, edit need: Size) -> Size {
  amount = min(left, need)
  left -= amount
  need -= amount
  amount
}
