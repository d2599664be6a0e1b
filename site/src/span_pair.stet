// Some shots in each of two places, and the shots that lie around them.
import ./edition { Span }

// Which way to look along a list. Adding `step` to a shot's number goes one shot that way. A rule
// that goes through `Direction.all` gives the earlier end first choice.
pub table Direction | step: Int {
  earlier           | -1
  later             | 1
}

pub fn Direction.opposite(self) -> Direction {
  if self == :later { :earlier } else { :later }
}

// The two places may be in two editions or in one. A pair that's the same footage is called a
// `twin`, and one that's to be searched is called an `area`.
pub data SpanPair { here: Span, there: Span }

pub fn SpanPair.flipped(self) -> SpanPair { SpanPair { here: @there, there: @here } }

// The number of shots in whichever span has more.
pub fn SpanPair.size(self) -> Int { max(@here.size(), @there.size()) }

// So many shots of each list, just outside the pair.
pub fn SpanPair.beside(self, direction: Direction, here_count: Int, there_count: Int) -> SpanPair {
  SpanPair {
    here: shots_beside(@here, direction, here_count),
    there: shots_beside(@there, direction, there_count),
  }
}

pub fn shots_beside(shots: Span, direction: Direction, count: Int) -> Span {
  from = if direction == :later { shots.to } else { shots.from - count }
  Span { from, to: from + count }
}

// So many shots of each list, just inside the pair's earlier or later end.
pub fn SpanPair.end(self, direction: Direction, here_count: Int, there_count: Int) -> SpanPair {
  @beside(direction, 0, 0).beside(direction.opposite(), here_count, there_count)
}

// What's left once that end is taken off.
pub fn SpanPair.without(self, end: SpanPair, direction: Direction) -> SpanPair {
  end.beside(direction.opposite(), @here.size() - end.here.size(), @there.size() - end.there.size())
}

// Both pairs, and whatever lies between them.
pub fn SpanPair.joined(self, other: SpanPair) -> SpanPair {
  SpanPair { here: joined(@here, other.here), there: joined(@there, other.there) }
}

fn joined(a: Span, b: Span) -> Span { Span { from: min(a.from, b.from), to: max(a.to, b.to) } }

// What lies before a pair that's inside this one, and what lies after it.
pub fn SpanPair.around(self, inner: SpanPair) -> List<SpanPair> {
  [
    SpanPair {
      here: Span { ..@here, to: inner.here.from },
      there: Span { ..@there, to: inner.there.from },
    },
    SpanPair {
      here: Span { ..@here, from: inner.here.to },
      there: Span { ..@there, from: inner.there.to },
    },
  ]
}

pub fn SpanPair.between(self, other: SpanPair) -> SpanPair {
  (first, last) = if @here.from < other.here.from { (self, other) } else { (other, self) }
  SpanPair {
    here: Span { from: first.here.to, to: last.here.from },
    there: Span { from: first.there.to, to: last.there.from },
  }
}
