// Works out which places each of a round's jobs is aimed at.

import ./place { Place }
import ./priorities { Priority }

pub type Area =
  | whole_facade
  // A place that's listed twice counts once, and an opening is ignored.
  | places(List<Size>)
  // The places of all the gullies, as the round begins.
  | gullies

pub spec fn is_in(area: Area, at: Int, is_in_gully: [Bool]) -> Bool {
  match area {
    :whole_facade => true
    :places(listed) => any place in listed { place == at }
    :gullies => 0 <= at < is_in_gully.size and is_in_gully[at]
  }
}

// An area that can quickly say whether it holds a place.
type Region = everywhere | listed(Set<Size>) | gullies

// A round's areas, each named by its job's index. Lists are indexed, so that a round can have a job
// for each of thousands of small areas, without each of them searching the wall.
pub type Areas {
  regions: List<Region>,
  is_in_gully: [Bool],
  // The jobs whose areas aren't lists, and for each place, the jobs that list it.
  wide_jobs: List<Size>,
  jobs_listing: Map<Size, List<Size>>,
  // Where each listed place comes in the priorities, if it does.
  ranks: Map<Size, Size>,
}

pub spec fn Areas.covers(self, job: Int, at: Size) -> Bool {
  0 <= job < @regions.size and match @regions[job] {
    :everywhere => true
    :listed(listed) => listed.has(at)
    :gullies => at < @is_in_gully.size and @is_in_gully[at]
  }
}

pub spec fn Areas.are_ranked_by(self, priorities: [Priority]) -> Bool {
  every place, rank in @ranks { rank < priorities.size and priorities[rank].place == place }
}

// `is_in_gully` needs a value for each place only if some area is the gullies.
pub fn Areas.new(areas: [Area], is_in_gully: [Bool], priorities: [Priority]) -> Areas {
  claim result.are_ranked_by(priorities)
  claim every job, area in areas {
    every at: Size { result.covers(job, at) == is_in(area, at, is_in_gully) }
  }

  regions = areas.map(area => region_of(area))
  var wide_jobs = List<Size>(), jobs_listing = Map<Size, List<Size>>()
  for job, region in regions {
    if region is :listed(listed) {
      for place in listed { jobs_listing.get_or_insert(place, []).push(job) }
    } else {
      wide_jobs.push(job)
    }
  }

  var ranks = Map<Size, Size>()
  for rank, priority in priorities {
    if jobs_listing.has(priority.place) { ranks[priority.place] = rank }
  }

  Areas { regions, is_in_gully, wide_jobs, jobs_listing, ranks }
}

fn region_of(area: Area) -> Region {
  match area {
    :whole_facade => :everywhere
    :places(listed) => :listed(Set.of(listed))
    :gullies => :gullies
  }
}

pub fn Areas.holds(self, job: Size, place: Size) -> Bool {
  claim result == @covers(job, place)

  match @regions[job] {
    :everywhere => true
    :listed(listed) => listed.has(place)
    :gullies => @is_in_gully[place]
  }
}

// Returns the jobs whose areas hold a place, in their order.
pub fn Areas.jobs_holding(self, place: Size) -> List<Size> {
  var jobs = @wide_jobs.filter(job => @holds(job, place))
  if @jobs_listing.get(place) is some(listing) {
    jobs.extend(listing)
    jobs.sort()
  }

  jobs
}

// Returns the indexes of the priorities that are in a job's area, in order.
pub fn Areas.ranks_in(self, job: Size, priorities: [Priority]) -> List<Size> {
  proved require @are_ranked_by(priorities)
  claim every rank in result {
    rank < priorities.size and @covers(job, priorities[rank].place)
  }

  if @regions[job] is :listed(listed) {
    return listed.filter_map(place => @ranks.get(place)).sorted()
  }

  indexes_where(priorities.size, rank => @holds(job, priorities[rank].place))
}

pub fn Areas.masonry_in(self, job: Size, places: [Place]) -> List<Size> {
  claim every at in result {
    at < places.size and not places[at].is_opening and @covers(job, at)
  }

  if @regions[job] is :listed(listed) {
    return listed.keys().filter(at => not places[at].is_opening)
  }

  indexes_where(places.size, at => @holds(job, at) and not places[at].is_opening)
}

inline fn indexes_where(count: Size, is_wanted: fn(Size) -> Bool) -> List<Size> {
  var indexes = List<Size>()
  for index in 0..count {
    if is_wanted(index) { indexes.push(index) }
  }

  indexes
}
