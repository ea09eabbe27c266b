// A count that several copies of a child add to. Each copy numbers what it adds from 1, so a copy
// that has heard of its third has heard of the first two, and nothing is ever counted twice.
import json { Json }

// Names one copy of a child, on one device.
pub type Source = Text

// A share is small enough that no file can make a total overflow.
pub type Tally { shares: Map<Source, u32> = Map() }

pub Tally is Json { omits_defaults = true }

pub fn Tally.new() -> Tally { Tally {} }

pub fn Tally.share(self, source: Str) -> u32 { @shares.get(source) else 0 }

// The total, for claims, where it can't overflow.
spec fn Tally.sum(self) -> Int { @shares.values().sum(share => Int(share)) }

pub fn Tally.total(self) -> Int {
  claim result == @sum()

  @shares.values().sum(share => Int(share))
}

pub fn Tally.is_empty(self) -> Bool { Tally().covers(self) }

// Whether it has all that the other has.
pub fn Tally.covers(self, other: Tally) -> Bool {
  claim result == every source: Source { @share(source) >= other.share(source) }

  other.shares.all((source, share) => @share(source) >= share)
}

pub fn Tally.add(edit self, source: Str, count: Size) {
  claim @sum() == (old self).sum() + count
  claim every other: Source {
    @share(other) == (old self).share(other) + (if other == source { count } else { 0 })
  }

  claim if count == 0 { identical(self, old self) }

  if count > 0 { @shares[source] = u32(@share(source) + count) }
}

pub fn Tally.merge(edit self, other: Tally) {
  claim every source: Source {
    @share(source) == max((old self).share(source), other.share(source))
  }

  claim @sum() >= (old self).sum()
  claim if (old self).covers(other) { identical(self, old self) }

  for source, share in other.shares {
    invariant @sum() >= (old self).sum()

    if share > @share(source) { @shares[source] = share }
  }
}

// The shares that are larger than the other's.
pub fn Tally.beyond(self, other: Tally) -> Tally {
  var shares = @shares
  shares.retain((source, share) => share > other.share(source))
  Tally { shares }
}
