// Shares out a stock of plaster, and applies it as new coats.

import ./layers { Coat, is_built_on }
import ./place { Place, is_coated_from, keeps_blame_until_filled, volume }
import ./priorities { Defect, rank, shortfall_of }
import ./survey { Standards, Thickness }

// How far down the priorities a job goes. Each includes the ones before it.
pub type Scope =
  | thin_places
  | exposed_brick
  | blemishes
  // Makes good all wear, however slight, and then adds up to this much over the whole facade.
  | whole_wall(Thickness)

pub data Job {
  mix: Size,
  // What's available. One unit of plaster makes one place one unit thicker.
  plaster: Size,
  scope: Scope,
}

table includes(scope: Scope, defect: Defect) -> Bool {
  :thin_places   | :exposed_brick or :blemish => false
  :exposed_brick | :blemish                   => false
  _              | _                          => true
}

// Returns how much plaster each place gets.
pub fn allot(places: [Place], job: Job, standards: Standards) -> List<Size> {
  spec minimum = standards.minimum_thickness

  claim result.size == places.size and result.sum() <= job.plaster
  claim every at, place in places {
    if place.is_opening { result[at] == 0 }
  }

  claim every at, place in places { result[at] >= shortfall_of(place, minimum) }
    or (result.sum() == job.plaster
      and every at, place in places { result[at] <= shortfall_of(place, minimum) })

  var amounts = List<Size>.filled(places.size, 0), left = job.plaster
  blemish_depth = if job.scope is :whole_wall(_) { 1 } else { standards.blemish_depth }
  priorities = rank(places, Standards { ..standards, blemish_depth })

  // Every thin place is made safe before any is made good.
  for done, priority in priorities {
    invariant amounts.size == places.size and amounts.sum() + left == job.plaster
    invariant left == 0
      or every each in priorities[..done] { amounts[each.place] >= each.shortfall }

    top_up(edit amounts[priority.place], priority.shortfall, edit left)
  }

  if left == 0 { return amounts }

  for priority in priorities {
    invariant amounts.size == places.size and amounts.sum() + left == job.plaster

    if not includes(job.scope, priority.defect) { break }
    top_up(edit amounts[priority.place], priority.plaster, edit left)
  }

  if job.scope is :whole_wall(thickness) { spread(edit amounts, places, thickness, left) }
  amounts
}

// Raises `amount` toward `wanted`, out of what's left.
fn top_up(edit amount: Size, wanted: Size, edit left: Size) {
  if amount >= wanted { return }
  given = min(wanted - amount, left)
  amount += given
  left -= given
}

// Adds an even coat. If plaster is short the coat is thinner, so that it leaves no step.
fn spread(edit amounts: [Size], places: [Place], thickness: Thickness, left: Size) {
  require amounts.size == places.size
  claim amounts.sum() <= (old amounts).sum() + left
  claim every at, amount in amounts { amount >= (old amounts)[at] }
  claim every at, place in places {
    if place.is_opening { amounts[at] == (old amounts)[at] }
  }

  area = places.count(place => not place.is_opening)
  if area == 0 { return }

  even = min(thickness, left / area)
  for at, place in places {
    invariant amounts.sum()
      == (old amounts).sum() + even * places[..at].count(each => not each.is_opening)

    if not place.is_opening { amounts[at] += even }
  }
}

// Gives each place its amount as one coat, and returns the total.
pub fn apply(edit places: [Place], amounts: [Size], mix: Size, season: Size) -> Size {
  require amounts.size == places.size
  proved require every at, place in places {
    if place.is_opening { amounts[at] == 0 }
  }

  claim places.size == old places.size
  claim result == amounts.sum() and volume(places) == volume(old places) + result
  claim every at, place in places {
    is_built_on(place.layers, (old places)[at].layers)
      and is_coated_from(place, (old places)[at], mix, season)
      and keeps_blame_until_filled(place, (old places)[at])
      and place.layers.thickness == (old places)[at].layers.thickness + amounts[at]
      and place.is_opening == (old places)[at].is_opening
      and identical(place.damp_from, (old places)[at].damp_from)
  }

  var used = 0
  for at, amount in amounts {
    if amount > 0 { places[at].add_coat(Coat { mix, thickness: amount, season }) }
    used += amount
  }

  used
}
