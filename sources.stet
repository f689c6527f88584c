// Keeps count of which water did the wear.

import sorted { select_nth }

// `rain` is what's driven onto the facade, and `ground` is rising damp. `spout` is a spout's
// running water, and `spout_damp` is the damp that it adds to the ground.
pub type Source = rain | ground | spout(Size) | spout_damp(Size)

// One source's part of the thickness that was worn away, from 0 to 1.
pub data Share { source: Source, fraction: F64 }

pub spec fn is_named_in(source: Source, shares: [Share]) -> Bool {
  any share in shares { share.source == source }
}

// The amount is a float because wear is shared out in fractions, and grows with every storm.
data Entry { source: Source, amount: F64 }

// Every place has one, and few sources reach most places, so this is a sorted list and not a map.
pub type Tally { entries: List<Entry> }

pub spec fn Tally.blames(self, source: Source) -> Bool {
  any entry in @entries { entry.source == source }
}

pub fn Tally.new() -> Tally { Tally { entries: [] } }

pub fn Tally.is_empty(self) -> Bool { @entries.is_empty() }

fn Tally.add(edit self, source: Source, amount: F64) {
  claim every other: Source {
    @blames(other) == (other == source or (old self).blames(other))
  }

  at = @position_of(source)
  if at < @entries.size and @entries[at].source == source {
    @entries[at].amount += amount
  } else {
    @entries.insert(at, Entry { source, amount })
  }
}

fn Tally.amount_of(self, source: Source) -> F64 {
  at = @position_of(source)
  if at < @entries.size and @entries[at].source == source { @entries[at].amount } else { 0.0 }
}

// Returns where a source's entry is, or would go.
fn Tally.position_of(self, source: Source) -> Size {
  @entries.partition_point(entry => sort_key(entry.source) < sort_key(source))
}

fn sort_key(source: Source) -> (Int, Int) {
  match source {
    :rain => (0, 0)
    :ground => (1, 0)
    :spout(index) => (2, index)
    :spout_damp(index) => (3, index)
  }
}

pub fn Tally.add_all(edit self, other: Tally) {
  claim every source: Source {
    @blames(source) == ((old self).blames(source) or other.blames(source))
  }

  for entry in other.entries { @add(entry.source, entry.amount) }
}

// Shares some wear among the sources of the water that did it, by how much each brought.
pub fn Tally.add_wear(edit self, flow: Flow, wear: F64) {
  claim every source: Source {
    @blames(source) == ((old self).blames(source) or flow.carries(source))
  }

  for entry in flow.makeup.entries { @add(entry.source, entry.amount * wear / F64(flow.water)) }
}

// Returns each source's median amount, which is the lower of the middle two. A tally that lacks a
// source counts as zero.
pub fn Tally.median_of(tallies: [read Tally]) -> Tally {
  var amounts_by_source = Map<Source, List<F64>>()
  for tally in tallies {
    for entry in tally.entries {
      amounts_by_source.get_or_insert(entry.source, []).push(entry.amount)
    }
  }

  var medians = Tally.new()
  for source, edit amounts in amounts_by_source {
    zeros = tallies.size - amounts.size
    middle = (tallies.size - 1) / 2 - zeros
    if middle < 0 { continue }
    select_nth(edit amounts, middle, (a, b) => a < b)
    medians.add(source, amounts[middle])
  }

  medians
}

// A thousandth of a unit, less a little so that rounding doesn't drop one that's exact.
const least_extra_wear = 0.001 - 1e-9

// Adds what each source has worn beyond its usual amount.
pub fn Tally.add_extra(edit self, worn: Tally, usual: Tally) {
  claim every source: Source {
    if @blames(source) { (old self).blames(source) or worn.blames(source) }
  }

  for entry in worn.entries {
    extra = entry.amount - usual.amount_of(entry.source)
    if extra >= least_extra_wear { @add(entry.source, extra) }
  }
}

// Equal amounts that were added up in different ways can differ in their last digits.
fn is_tied_with(amount: F64, larger: F64) -> Bool { amount >= larger * (1.0 - 1e-9) }

// Returns the largest first.
pub fn Tally.shares(self) -> List<Share> {
  claim every source: Source { is_named_in(source, result) == @blames(source) }

  total = @entries.sum(entry => entry.amount)
  var shares = @entries.map(entry => Share { source: entry.source, fraction: entry.amount / total })
  shares.sort_by(share => -share.fraction)
  for at in 1..shares.size {
    larger = shares[at - 1].fraction
    if is_tied_with(shares[at].fraction, larger) { shares[at].fraction = larger }
  }

  shares.sorted_by(share => (-share.fraction, sort_key(share.source)))
}

pub fn Tally.largest(self) -> Source? {
  claim if result is some(source) { @blames(source) }

  most = try @entries.max_by(entry => entry.amount)
  @entries.first_where(entry => is_tied_with(entry.amount, most.amount))?.source
}

// The water at one place, and how much of it came from each source.
pub type Flow { pub readonly water: Size, makeup: Tally }
  claim (@water == 0) == @makeup.entries.is_empty()

pub spec fn Flow.carries(self, source: Source) -> Bool { @makeup.blames(source) }

pub fn Flow.new() -> Flow { Flow { water: 0, makeup: Tally.new() } }

pub fn Flow.of(source: Source, water: Size) -> Flow {
  var flow = Flow.new()
  flow.add(source, water)
  flow
}

// Returns how much of the water fell on the facade as rain.
pub fn Flow.rain(self) -> Size {
  @makeup.amount_of(:rain).to_int() else panic("a wall's rain is a whole number within 53 bits")
}

pub fn Flow.add(edit self, source: Source, water: Size) {
  claim every other: Source {
    @carries(other) == ((old self).carries(other) or (other == source and water > 0))
  }

  if water == 0 { return }
  @water += water
  @makeup.add(source, F64(water))
}

pub fn Flow.join(edit self, take other: Flow) {
  claim every source: Source {
    @carries(source) == ((old self).carries(source) or (old other).carries(source))
  }

  if @water == 0 {
    self = other
  } else {
    @water += other.water
    @makeup.add_all(other.makeup)
  }
}

// What fraction of some damp each source is to blame for. It has no entries if it's all rising
// damp, which is common, and then takes no memory of its own. Places can't share one by `Frozen`,
// or a wall and its copy couldn't be used on two threads.
pub type Proportions { fractions: Tally }
  claim every entry in @fractions.entries { entry.source is :ground | :spout_damp(_) }

pub spec fn Proportions.blames(self, source: Source) -> Bool {
  if @fractions.is_empty() { source == :ground } else { @fractions.blames(source) }
}

pub fn Proportions.all_rising() -> Proportions { Proportions { fractions: Tally.new() } }

// Blames the part of some damp that isn't rising damp on the spouts in the runoff, by the water
// that each brought.
pub fn Proportions.of(damp: Size, rising: Size, runoff: Flow) -> Proportions {
  require rising <= damp
  claim every index: Size {
    if result.blames(:spout_damp(index)) { rising < damp and runoff.carries(:spout(index)) }
  }

  if rising == damp { return Proportions.all_rising() }

  var fractions = Tally.new()
  if rising > 0 { fractions.add(:ground, F64(rising) / F64(damp)) }
  (fed, spilled) = (F64(damp - rising) / F64(damp), F64(runoff.water - runoff.rain()))
  for entry in runoff.makeup.entries {
    if entry.source is :spout(index) {
      fractions.add(:spout_damp(index), fed * entry.amount / spilled)
    }
  }

  Proportions { fractions }
}

// Returns some water that's made up in these proportions.
pub fn Proportions.flow_of(self, water: Size) -> Flow {
  claim result.water == water
  claim every source: Source { result.carries(source) == (water > 0 and @blames(source)) }

  if water == 0 or @fractions.is_empty() { return Flow.of(:ground, water) }
  entries = @fractions.entries.map(entry => Entry { ..entry, amount: entry.amount * F64(water) })
  Flow { water, makeup: Tally { entries } }
}
