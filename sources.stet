// Keeps count of which water did the wear.

// `rain` is what's driven onto the facade, and `ground` is rising damp.
pub type Source = rain | ground | spout(Size)

// One source's part of some wear, from 0 to 1.
pub data Share { source: Source, fraction: F64 }

pub spec fn is_named_in(source: Source, shares: [Share]) -> Bool {
  any share in shares { share.source == source }
}

// The wear is a float because it grows with every storm, and is only ever used in a ratio.
data Entry { source: Source, wear: F64 }

// Every place has one, and few sources reach most places, so this is a sorted list and not a map.
pub type Tally { entries: List<Entry> }

pub spec fn Tally.blames(self, source: Source) -> Bool {
  any entry in @entries { entry.source == source }
}

pub fn Tally.new() -> Tally { Tally { entries: [] } }

pub fn Tally.add(edit self, source: Source, wear: F64) {
  claim every other: Source {
    @blames(other) == (other == source or (old self).blames(other))
  }

  at = @entries.partition_point(entry => sort_key(entry.source) < sort_key(source))
  if at < @entries.size and @entries[at].source == source {
    @entries[at].wear += wear
  } else {
    @entries.insert(at, Entry { source, wear })
  }
}

fn sort_key(source: Source) -> Int {
  match source {
    :rain => -2
    :ground => -1
    :spout(index) => index
  }
}

pub fn Tally.add_all(edit self, other: Tally) {
  claim every source: Source {
    @blames(source) == ((old self).blames(source) or other.blames(source))
  }

  for entry in other.entries { @add(entry.source, entry.wear) }
}

// Returns the largest first.
pub fn Tally.shares(self) -> List<Share> {
  claim every source: Source { is_named_in(source, result) == @blames(source) }

  total = @entries.sum(entry => entry.wear)
  largest_first = @entries.sorted_by(entry => -entry.wear)
  largest_first.map(entry => Share { source: entry.source, fraction: entry.wear / total })
}

pub fn Tally.largest(self) -> Source? {
  claim if result is some(source) { @blames(source) }

  @entries.max_by(entry => entry.wear)?.source
}
