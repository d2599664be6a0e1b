// Follows a repeat across the shots that its two showings divide differently. `here` is in the one
// showing and `there` is in the other. `here` plays `speed` times as fast.
import ../comparison { slack }
import ../edition { Span }
import ../span_pair { Direction, SpanPair }
import ./divided_shots { most_in_pocket, most_pieces, same_footage }
import ./evenness
import ./fit { Fit, fits, fits_as_a_whole }
import ./free_shots { FreeShots }
import ./rhythm { Rhythm }
import ./run { Run }
import ./search

// Runs that follow one another in both showings. Between each two is a *seam*: a few shots that
// last as long in both, but have other cuts.
pub data Clip { spans: SpanPair, speed: F64, runs: List<Run>, seams: List<SpanPair>, evidence: F64 }

// The bits that a seam costs unless it's plainly a few divided shots, since chance often makes
// others.
const odd_seam_cost = 5.0

// Adds the runs that come before and after a run, inside `bounds`. Each has to add `least_gain`
// bits, unless it's an even scene that's cut off by plainly divided shots.
pub fn around(here: Rhythm, there: Rhythm, bounds: SpanPair, run: Run, least_gain: F64) -> Clip {
  var clip = Clip {
    spans: run.spans(),
    speed: run.speed,
    runs: [run],
    seams: [],
    evidence: run.evidence,
  }

  if not evenness.can_start_clip(here, there, run, least_gain) { return clip }
  for direction in Direction.all {
    while next_run(here, there, bounds, clip.spans, clip.speed, direction, least_gain)
        is some(next) {
      clip.spans = clip.spans.joined(next.run.spans())
      clip.runs.push(next.run)
      clip.seams.push(next.seam)
      clip.evidence += next.gain
    }
  }

  clip
}

data Continuation { seam: SpanPair, run: Run, gain: F64 }

fn next_run(
  here: Rhythm,
  there: Rhythm,
  bounds: SpanPair,
  clip: SpanPair,
  speed: F64,
  direction: Direction,
  least_gain: F64,
) -> Continuation? {
  room = room_beside(bounds, clip, direction)
  nearest = clip.beside(direction, 1, 1)
  var best: Continuation? = none, i = nearest.here.from, here_skipped = 0.0
  for _ in 0..min(most_in_pocket, room.here.size() - 1) {
    here_skipped += here.free.lengths[i]
    i += direction.step
    var j = nearest.there.from, there_skipped = 0.0
    for _ in 0..min(most_in_pocket, room.there.size() - 1) {
      there_skipped += there.free.lengths[j]
      j += direction.step

      // This is only a quick first look, so it leaves room for a shot that was paired by chance.
      is_likely = (here_skipped * speed - there_skipped).abs() <= F64(2 * slack)
        and fits(here.free.lengths[i], there.free.lengths[j], speed)
      if not is_likely { continue }
      run = search.follow(here, there, room, (i, j), speed)
      if run.evidence < least_gain and not evenness.is_one_scene(here, there, run, room) {
        continue
      }

      seam = same_footage(here.free, there.free, clip.between(run.spans()), speed) else continue
      is_plain = fringes(here.free, there.free, clip, speed, direction).has(seam)
      gain = if is_plain { run.evidence } else { run.evidence - odd_seam_cost }
      is_enough = gain > least_gain or (is_plain and evenness.is_one_scene(here, there, run, room))
      if is_enough and not (best is some(leader) and leader.gain >= gain) {
        best = Continuation { seam, run, gain }
      }
    }
  }

  best
}

// The showing that's `there` has to end before the one that's `here` begins.
fn room_beside(bounds: SpanPair, clip: SpanPair, direction: Direction) -> SpanPair {
  if direction == :later {
    SpanPair {
      here: Span { ..bounds.here, from: clip.here.to },
      there: Span { from: clip.there.to, to: min(bounds.there.to, clip.here.from) },
    }
  } else {
    SpanPair {
      here: Span { from: max(bounds.here.from, clip.there.to), to: clip.here.from },
      there: Span { ..bounds.there, to: clip.there.from },
    }
  }
}

// The shots beside a clip that could be more of it, because they pair off or one is divided in two
// or three. The first such *fringe* is empty. Chance makes these often, so none is evidence by
// itself.
pub fn fringes(
  here: FreeShots,
  there: FreeShots,
  clip: SpanPair,
  speed: F64,
  direction: Direction,
) -> List<SpanPair> {
  var found: List<SpanPair> = [clip.beside(direction, 0, 0)], next = 0
  while found.get(next) is some(fringe) {
    steps = List.filled_by(
      most_pieces,
      i => [fringe.beside(direction, 1, i + 1), fringe.beside(direction, i + 1, 1)].list(),
    )
    longer = steps.flatten()
      .filter(step => fits_as_a_whole(here, there, step, speed, fit_for(step, speed)))
      .map(step => fringe.joined(step))
    for spans in longer {
      if spans.size() <= most_in_pocket and not found.has(spans) { found.push(spans) }
    }

    next += 1
  }

  found
}

// At one speed, two showings of a shot are rounded to within a tenth. At two, they can be further
// apart.
fn fit_for(step: SpanPair, speed: F64) -> Fit {
  if step.size() == 1 and speed != 1.0 { :rough } else { :loose }
}

// The footage that the showings share, piece by piece. A seam comes first, since it may take in a
// shot of the run beside it.
pub fn Clip.pieces(self) -> List<SpanPair> {
  @seams
    + @runs.flat_map(run => List.filled_by(run.count, step => run.slice(step, step + 1).spans()))
}
