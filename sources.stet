// Keeps count of which water did the wear.

import sorted { select_nth }

// `rain` is what's driven onto the facade, and `ground` is rising damp.
pub type Source = rain | ground | spout(Size)

// One source's part of the thickness that was worn away, from 0 to 1.
pub data Share { source: Source, fraction: F64 }

pub spec fn is_named_in(source: Source, shares: [Share]) -> Bool {
  any share in shares { share.source == source }
}

// The amount is a float because wear is shared out in fractions, and grows with every storm.
data Entry { source: Source, amount: F64 }

// Every place has one, and few sources reach most places, so this is a sorted list and not a map.
pub type Tally { entries: List<Entry> }

pub spec fn Tally.blames(self, source: Source) -> Bool {
  any entry in @entries { entry.source == source }
}

pub fn Tally.new() -> Tally { Tally { entries: [] } }

pub fn Tally.is_empty(self) -> Bool { @entries.is_empty() }

fn Tally.add(edit self, source: Source, amount: F64) {
  claim every other: Source {
    @blames(other) == (other == source or (old self).blames(other))
  }

  at = @position_of(source)
  if at < @entries.size and @entries[at].source == source {
    @entries[at].amount += amount
  } else {
    @entries.insert(at, Entry { source, amount })
  }
}

fn Tally.amount_of(self, source: Source) -> F64 {
  at = @position_of(source)
  if at < @entries.size and @entries[at].source == source { @entries[at].amount } else { 0.0 }
}

// Returns where a source's entry is, or would go.
fn Tally.position_of(self, source: Source) -> Size {
  @entries.partition_point(entry => sort_key(entry.source) < sort_key(source))
}

fn sort_key(source: Source) -> Int {
  match source {
    :rain => -2
    :ground => -1
    :spout(index) => index
  }
}

pub fn Tally.add_all(edit self, other: Tally) {
  claim every source: Source {
    @blames(source) == ((old self).blames(source) or other.blames(source))
  }

  for entry in other.entries { @add(entry.source, entry.amount) }
}

// Shares some wear among the sources of the water that did it, by how much each brought.
pub fn Tally.add_wear(edit self, flow: Flow, wear: F64) {
  claim every source: Source {
    @blames(source) == ((old self).blames(source) or flow.carries(source))
  }

  for entry in flow.makeup.entries { @add(entry.source, entry.amount * wear / F64(flow.water)) }
}

// Returns each source's median amount, which is the lower of the middle two. A tally that lacks a
// source counts as zero.
pub fn Tally.median_of(tallies: [read Tally]) -> Tally {
  var amounts_by_source = Map<Source, List<F64>>()
  for tally in tallies {
    for entry in tally.entries {
      amounts_by_source.get_or_insert(entry.source, []).push(entry.amount)
    }
  }

  var medians = Tally.new()
  for source, edit amounts in amounts_by_source {
    zeros = tallies.size - amounts.size
    middle = (tallies.size - 1) / 2 - zeros
    if middle < 0 { continue }
    select_nth(edit amounts, middle, (a, b) => a < b)
    medians.add(source, amounts[middle])
  }

  medians
}

// A thousandth of a unit, less a little so that rounding doesn't drop one that's exact.
const least_extra_wear = 0.001 - 1e-9

// Adds what each source has worn beyond its usual amount.
pub fn Tally.add_extra(edit self, worn: Tally, usual: Tally) {
  claim every source: Source {
    if @blames(source) { (old self).blames(source) or worn.blames(source) }
  }

  for entry in worn.entries {
    extra = entry.amount - usual.amount_of(entry.source)
    if extra >= least_extra_wear { @add(entry.source, extra) }
  }
}

// Returns the largest first.
pub fn Tally.shares(self) -> List<Share> {
  claim every source: Source { is_named_in(source, result) == @blames(source) }

  total = @entries.sum(entry => entry.amount)
  shares = @entries.map(entry => Share { source: entry.source, fraction: entry.amount / total })
  shares.sorted_by(share => -share.fraction)
}

pub fn Tally.largest(self) -> Source? {
  claim if result is some(source) { @blames(source) }

  @entries.max_by(entry => entry.amount)?.source
}

// The water at one place, and how much of it came from each source.
pub type Flow { pub readonly water: Size, makeup: Tally }
  claim (@water == 0) == @makeup.entries.is_empty()

pub spec fn Flow.carries(self, source: Source) -> Bool { @makeup.blames(source) }

pub fn Flow.new() -> Flow { Flow { water: 0, makeup: Tally.new() } }

pub fn Flow.of(source: Source, water: Size) -> Flow {
  var flow = Flow.new()
  flow.add(source, water)
  flow
}

pub fn Flow.add(edit self, source: Source, water: Size) {
  claim every other: Source {
    @carries(other) == ((old self).carries(other) or (other == source and water > 0))
  }

  if water == 0 { return }
  @water += water
  @makeup.add(source, F64(water))
}

pub fn Flow.join(edit self, take other: Flow) {
  claim every source: Source {
    @carries(source) == ((old self).carries(source) or (old other).carries(source))
  }

  if @water == 0 {
    self = other
  } else {
    @water += other.water
    @makeup.add_all(other.makeup)
  }
}
