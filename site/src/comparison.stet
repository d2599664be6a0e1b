// The class of every shot in both editions. The matcher only proposes classes. They're recorded
// here, where anything that would break a rule is refused.
import ./edition { Edition, Span, is_division_of }
import ./span_pair { SpanPair }

// How far two lists can disagree about the same footage. Each may have rounded both of its ends to
// a tenth of a second, which comes to over 0.2 s when one edition is sped up.
pub const slack = 250

// The most that an edition or a repeat may be sped up, in percent. Film on European television runs
// 4% fast.
pub const most_speedup = 12

pub table Side | title: Str {
  theirs       | "Your friends' edition"
  mine         | "Your edition"
}

pub fn Side.other(self) -> Side {
  claim result != self

  if self == :theirs { :mine } else { :theirs }
}

// `here` is the shot and `there` is the same footage elsewhere. That's one shot in each, unless a
// list missed or added a cut.
pub type Class =
  | matched(SpanPair)   // `there` is in the other edition.
  | repeated(SpanPair)  // `there` is the original, in its own edition.
  | unmatched

// An edition, with the class of each of its shots.
//
// Where only part of a shot is shared or repeated, `edition` divides it into *pieces*, just as a
// list might have. Each piece is then numbered and classed like any other shot. So whatever counts
// shots for a viewer goes by `listed`, which is the edition as it was given.
pub type Classed {
  pub readonly listed: Edition,
  pub readonly edition: Edition,
  pub readonly classes: List<Class>,
  pub readonly is_source: List<Bool>,  // Whether a repeat has ever pointed to each shot.
}
  claim is_division_of(@edition, @listed)
  // Every shot has exactly one class.
  claim @classes.size == @edition.shot_count() and @is_source.size == @classes.size
  claim every class in @classes {
    if class is :matched(twin) { twin.there.from < twin.there.to }
  }
  // A repeat's shots all point to the same original, which has no repeat in it, and lasts as long,
  // give or take a slight change of speed. A listed shot is never just partly a repeat.
  claim every shot, class in @classes {
    if class is :repeated(twin) {
      twin.here.has(shot)
        and is_inside(twin.here, @classes.size)
        and is_inside(twin.there, @classes.size)
        and @listed.cuts.has(@edition.cuts[twin.here.from])
        and @listed.cuts.has(@edition.cuts[twin.here.to])
        and could_be_same(@edition.length_of(twin.here), @edition.length_of(twin.there))
        and (every piece in twin.here.from..twin.here.to { @classes[piece] == class })
        and every source in twin.there.from..twin.there.to {
          @is_source[source] and @classes[source] is not :repeated(_)
        }
    }
  }

pub type Comparison { pub readonly theirs: Classed, pub readonly mine: Classed }
  claim matches_are_mutual(@theirs, @mine) and matches_are_mutual(@mine, @theirs)

// A shot's counterparts are matched back to it and to nothing else, and they last as long, give or
// take a slight change of speed.
pub spec fn matches_are_mutual(near: Classed, far: Classed) -> Bool {
  every shot, class in near.classes {
    if class is :matched(twin) {
      twin.here.has(shot)
        and is_inside(twin.here, near.classes.size)
        and is_inside(twin.there, far.classes.size)
        and could_be_same(near.edition.length_of(twin.here), far.edition.length_of(twin.there))
        and every other in twin.there.from..twin.there.to {
          far.classes[other] == :matched(twin.flipped())
        }
    }
  }
}

fn is_inside(span: Span, count: Int) -> Bool { 0 <= span.from < span.to <= count }

pub fn could_be_same(a: Int, b: Int) -> Bool {
  // The longer is at most 12% and a quarter of a second more than the shorter.
  claim result == (100 * (max(a, b) - 250) <= 112 * min(a, b))

  100 * ((a - b).abs() - slack) <= most_speedup * min(a, b)
}

// Starts with every shot unmatched.
pub fn Comparison.new(take theirs: Edition, take mine: Edition) -> Comparison {
  claim result.theirs.listed == theirs and result.mine.listed == mine
  claim result.theirs.edition == theirs and result.mine.edition == mine
  claim is_untouched(result.theirs) and is_untouched(result.mine)

  Comparison { theirs: Classed(theirs, theirs), mine: Classed(mine, mine) }
}

// Starts again with every shot unmatched, and divided at any of these times that are inside it.
pub fn Comparison.in_pieces(self, their_times: [Int], my_times: [Int]) -> Comparison {
  claim result.theirs.listed == @theirs.listed and result.mine.listed == @mine.listed
  claim is_untouched(result.theirs) and is_untouched(result.mine)

  Comparison {
    theirs: Classed(@theirs.listed, @theirs.listed.divided_at(their_times)),
    mine: Classed(@mine.listed, @mine.listed.divided_at(my_times)),
  }
}

spec fn is_untouched(classed: Classed) -> Bool {
  every shot, class in classed.classes { class == :unmatched and not classed.is_source[shot] }
}

fn Classed.new(take listed: Edition, take edition: Edition) -> Classed {
  proved require is_division_of(edition, listed)

  count = edition.shot_count()
  Classed {
    listed,
    edition,
    classes: List.filled(count, Class.unmatched),
    is_source: List.filled(count, false),
  }
}

pub fn Classed.pieces_of(self, listed_shot: Int) -> Span {
  @edition.shots_during(@listed.period_of(Span.single(listed_shot)))
}

pub fn Classed.listed_shot(self, piece: Int) -> Int { @listed.shot_at(@edition.cuts[piece]) }

// A listed shot is matched if any of it is, and then this is the class of its first such piece.
pub fn Classed.class_of(self, listed_shot: Int) -> Class {
  require 0 <= listed_shot < @listed.shot_count()
  claim (result is :matched(_)) == has_a_match(self, listed_shot)
  claim (result == :unmatched) == is_all_unmatched(self, listed_shot)

  pieces = @pieces_of(listed_shot)
  @classes[pieces.from..pieces.to].first_where(class => class is :matched(_))
    else @classes[pieces.from]
}

pub spec fn has_a_match(classed: Classed, listed_shot: Int) -> Bool {
  any piece, class in classed.classes {
    is_piece_of(classed, piece, listed_shot) and class is :matched(_)
  }
}

pub spec fn is_all_unmatched(classed: Classed, listed_shot: Int) -> Bool {
  every piece, class in classed.classes {
    if is_piece_of(classed, piece, listed_shot) { class == :unmatched }
  }
}

spec fn is_piece_of(classed: Classed, piece: Int, listed_shot: Int) -> Bool {
  0 <= piece < classed.classes.size
    and 0 <= listed_shot < classed.listed.shot_count()
    and classed.listed.cuts[listed_shot]
      <= classed.edition.cuts[piece]
      < classed.listed.cuts[listed_shot + 1]
}

pub fn Comparison.classed(self, side: Side) -> read Classed {
  claim if side == :mine { result == @mine } else { result == @theirs }

  if side == :theirs { @theirs } else { @mine }
}

// Records that these shots are the same footage. Returns false if they can't be.
pub fn Comparison.pair(edit self, theirs: Span, mine: Span) -> ignorable Bool {
  claim result
    == (is_free(old @theirs, theirs)
      and is_free(old @mine, mine)
      and could_be_same(@theirs.edition.length_of(theirs), @mine.edition.length_of(mine)))
  claim if result {
    is_reclassed(old @theirs, @theirs, theirs, :matched(SpanPair { here: theirs, there: mine }))
      and is_reclassed(old @mine, @mine, mine, :matched(SpanPair { here: mine, there: theirs }))
      and @theirs.is_source == old @theirs.is_source
      and @mine.is_source == old @mine.is_source
  } else {
    identical(self, old self)
  }

  if not is_open(@theirs, theirs) or not is_open(@mine, mine) { return false }
  if not could_be_same(@theirs.edition.length_of(theirs), @mine.edition.length_of(mine)) {
    return false
  }

  twin = SpanPair { here: theirs, there: mine }
  @theirs.classes[theirs.from..theirs.to].fill(:matched(twin))
  @mine.classes[mine.from..mine.to].fill(:matched(twin.flipped()))
  true
}

// These shots now have this class, and the other shots and the edition are as they were.
spec fn is_reclassed(before: Classed, after: Classed, shots: Span, class: Class) -> Bool {
  after.listed == before.listed
    and after.edition == before.edition
    and every shot, now in after.classes {
      now == if shots.has(shot) { class } else { before.classes[shot] }
    }
}

// None of the shots is matched, and any repeat among them is there in full.
spec fn is_free(classed: Classed, shots: Span) -> Bool {
  is_inside(shots, classed.classes.size) and every shot in shots.from..shots.to {
    match classed.classes[shot] {
      :matched(_) => false
      :repeated(twin) => shots.from <= twin.here.from and twin.here.to <= shots.to
      :unmatched => true
    }
  }
}

fn is_open(classed: Classed, shots: Span) -> Bool {
  claim result == is_free(classed, shots)

  is_inside(shots, classed.classes.size)
    and classed.classes[shots.from..shots.to].all(class => class is not :matched(_))
    and classed.classed_with(shots.from).from == shots.from
    and classed.classed_with(shots.to - 1).to == shots.to
}

// The shots that were classed together with this one, as a divided shot's pieces are.
pub fn Classed.classed_with(self, shot: Int) -> Span {
  match @classes.get(shot) {
    some(:matched(twin)) | some(:repeated(twin)) => twin.here
    else => Span.single(shot)
  }
}

// Each match once, in order.
pub fn Classed.matches(self) -> List<SpanPair> {
  var twins = List<SpanPair>()
  for shot, class in @classes {
    if class is :matched(twin) and shot == twin.here.from { twins.push(twin) }
  }

  twins
}

// Each repeat that begins in these shots once, in order.
pub fn Classed.repeats_in(self, shots: Span) -> List<SpanPair> {
  var twins = List<SpanPair>()
  for shot in shots.from..shots.to {
    if @classes[shot] is :repeated(twin) and shot == twin.here.from { twins.push(twin) }
  }

  twins
}

// Records that some unmatched shots show `source` again. Returns false if they can't.
pub fn Comparison.repeat(edit self, side: Side, shots: Span, source: Span) -> ignorable Bool {
  spec before = old @classed(side)
  claim result == is_sound_repeat(before, shots, source)
  claim @classed(side.other()) == old @classed(side.other())
  claim if result {
    is_reclassed(before, @classed(side), shots, :repeated(SpanPair { here: shots, there: source }))
      and every shot, is_source in @classed(side).is_source {
        is_source == (source.has(shot) or before.is_source[shot])
      }
  } else {
    identical(self, old self)
  }

  if side == :theirs { @theirs.repeat(shots, source) } else { @mine.repeat(shots, source) }
}

// How this edition would be classed if each of these were proposed as a repeat.
pub fn Classed.with_repeats(take self, repeats: [SpanPair]) -> Classed {
  for twin in repeats { _ = @repeat(twin.here, twin.there) }
  self
}

// The shots are whole and unmatched, and aren't anything's original. The source is somewhere else,
// has no repeat in it, and lasts about as long.
spec fn is_sound_repeat(classed: Classed, shots: Span, source: Span) -> Bool {
  is_inside(shots, classed.classes.size)
    and is_inside(source, classed.classes.size)
    and classed.listed.cuts.has(classed.edition.cuts[shots.from])
    and classed.listed.cuts.has(classed.edition.cuts[shots.to])
    and (every shot in shots.from..shots.to {
      classed.classes[shot] == :unmatched and not classed.is_source[shot] and not source.has(shot)
    })
    and (every shot in source.from..source.to { classed.classes[shot] is not :repeated(_) })
    and could_be_same(classed.edition.length_of(shots), classed.edition.length_of(source))
}

fn Classed.repeat(edit self, shots: Span, source: Span) -> Bool {
  is_sound = is_inside(shots, @classes.size)
    and is_inside(source, @classes.size)
    and @listed.has_cut(@edition.cuts[shots.from])
    and @listed.has_cut(@edition.cuts[shots.to])
    and (shots.to <= source.from or source.to <= shots.from)
    and @classes[shots.from..shots.to].all(class => class == :unmatched)
    and not @is_source[shots.from..shots.to].has(true)
    and @classes[source.from..source.to].all(class => class is not :repeated(_))
    and could_be_same(@edition.length_of(shots), @edition.length_of(source))
  if not is_sound { return false }

  @classes[shots.from..shots.to].fill(:repeated(SpanPair { here: shots, there: source }))
  @is_source[source.from..source.to].fill(true)
  true
}
