// Two editions after matching, with the questions that the page asks of them.
import ./comparison { Classed, Comparison, Side }
import ./edition { Edition, Span, Stamp }
import ./lookup { Answer }
import ./matching/matcher
import ./passages { Passage }

// A time in one of the two editions.
pub data Spot { side: Side, time: Int }

pub type Analysis {
  pub readonly comparison: Comparison,
  their_passages: List<Passage>,
  my_passages: List<Passage>,
}
  claim passages.describes(@their_passages, @comparison.theirs)
  claim passages.describes(@my_passages, @comparison.mine)
  claim passages.tells_titles(@their_passages, @comparison.theirs)
  claim passages.tells_titles(@my_passages, @comparison.mine)
  claim passages.tells_trims(@their_passages, @comparison.theirs)
  claim passages.tells_trims(@my_passages, @comparison.mine)

pub fn Analysis.new(take theirs: Edition, take mine: Edition) -> Analysis {
  claim result.classed(:theirs).listed == theirs and result.classed(:mine).listed == mine

  comparison = matcher.compare(theirs, mine)
  Analysis {
    their_passages: passages.of(comparison, :theirs),
    my_passages: passages.of(comparison, :mine),
    comparison,
  }
}

pub fn Analysis.classed(self, side: Side) -> read Classed { @comparison.classed(side) }

pub fn Analysis.edition(self, side: Side) -> read Edition { @comparison.classed(side).edition }

pub fn Analysis.passages(self, side: Side) -> [Passage] {
  claim passages.describes(result, @comparison.classed(side))

  if side == :theirs { @their_passages } else { @my_passages }
}

pub fn Analysis.translate(self, spot: Spot) -> Answer {
  lookup.translate(@comparison, spot.side, spot.time)
}

pub fn Analysis.stamp(self, spot: Spot) -> Stamp { @edition(spot.side).stamp_at(spot.time) }

pub fn Analysis.passage_at(self, spot: Spot) -> Passage {
  spec cuts = @comparison.classed(spot.side).edition.cuts
  claim @passages(spot.side).has(result)
  claim cuts[result.shots.from] <= spot.time < cuts[result.shots.to]

  passages.containing(@passages(spot.side), @edition(spot.side).shot_at(spot.time))
}

pub fn Analysis.middle_of(self, side: Side, shots: Span) -> Spot {
  edition = @edition(side)
  Spot { side, time: (edition.cuts[shots.from] + edition.cuts[shots.to]) / 2 }
}

// A trim has no counterpart, so it's placed by the nearest moment of its own shot that does. Any
// other moment is returned as it is.
pub fn Analysis.beside_trim(self, spot: Spot) -> Spot {
  passage = @passage_at(spot)
  if passage.kind != :trim { return spot }
  period = @edition(spot.side).period_of(passage.shots)
  opens_shot = @classed(spot.side).listed.has_cut(period.start)
  Spot { ..spot, time: if opens_shot { period.end } else { period.start - 1 } }
}

// A scene takes its name from either list, and a repeat takes its original's.
pub fn Analysis.scene_name(self, side: Side, shot: Int) -> Text? {
  classed = @classed(side)
  middle = @middle_of(side, Span.single(shot)).time
  original = classed.edition.shot_at(lookup.original_of(classed, middle) else middle)
  if classed.edition.scene_name(original) is some(name) { return name }
  :matched(twin) = classed.class_of(classed.listed_shot(original)) else return none
  @edition(side.other()).scene_name(twin.there.from)
}

// The moved passages, joined wherever only a trim in either edition divides them.
pub fn Analysis.moved_scenes(self, side: Side) -> List<Passage> {
  var scenes = List<Passage>()
  for passage in @passages(side) {
    if passage.kind != :moved { continue }
    if scenes.last() is some(last) and @runs_on(side, last, passage) {
      scenes[scenes.size - 1].shots.to = passage.shots.to
    } else {
      scenes.push(passage)
    }
  }

  scenes
}

fn Analysis.runs_on(self, side: Side, first: Passage, next: Passage) -> Bool {
  (some(first_there), some(next_there)) =
    (first.counterpart(@classed(side)), next.counterpart(@classed(side))) else return false
  @is_trim_at_most(side, Span { from: first.shots.to, to: next.shots.from })
    and @is_trim_at_most(side.other(), Span { from: first_there.to, to: next_there.from })
}

// Whether nothing but a trim comes between two passages of one episode.
fn Analysis.is_trim_at_most(self, side: Side, between: Span) -> Bool {
  if between.size() < 0 or @edition(side).starts_episode(between.to) { return false }
  between.size() == 0
    or @passage_at(@middle_of(side, between)) == Passage { shots: between, kind: :trim }
}

// Whether a moved passage comes later in the other edition's story than in this one's.
pub fn Analysis.is_delayed(self, side: Side, moved: Passage) -> Bool {
  before = @passages(side).last_where(it => it.kind == :shared and it.shots.to <= moved.shots.from)
  anchor = before?.counterpart(@classed(side)) else return true
  moved.counterpart(@classed(side)) is some(there) and there.from >= anchor.to
}

// The longest passage of a kind, which makes a good example of it.
pub fn Analysis.example(self, side: Side, kind: passages.Kind) -> Passage? {
  @passages(side).filter(it => it.kind == kind).max_by(it => @edition(side).length_of(it.shots))
}

// The page opens on a dropped scene from the middle of the series, where there's something to see.
pub fn Analysis.opening_spot(self) -> Spot {
  dropped = @their_passages.filter(passage => passage.kind == :unique)
  passage = dropped.get(dropped.size / 2) else @their_passages[0]
  @middle_of(:theirs, passage.shots)
}
