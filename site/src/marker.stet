// The moment that's being asked about, and the fields that it's typed in.
import ./analysis { Spot }
import ./clock
import ./library
import ./question

pub var spot = opening_spot()
pub var episode = library.analysis.stamp(@spot).episode
pub var typed_time = clock.text(library.analysis.stamp(@spot).offset)

// Why the fields don't name a moment. While there's a problem, `spot` is the last one that they
// did.
pub var problem: Text? = none

pub live answer = library.analysis.translate(@spot)

// The page opens beside a cut from the middle of the series, where there's something to see.
fn opening_spot() -> Spot {
  analysis = library.analysis
  passages = analysis.passages(:theirs)
  cuts = passages.filter(passage => passage.kind == :unique)
  passage = cuts.get(cuts.size * 2 / 5) else passages[0]
  as_typed(analysis.middle_of(:theirs, passage.shots))
}

// Rounds to the moment that the fields will name, unless that's in another passage.
pub fn as_typed(exact: Spot) -> Spot {
  analysis = library.analysis
  rounded = Spot {
    ..exact,
    time: question.middle_of_second(analysis.edition(exact.side), exact.time),
  }

  if analysis.passage_at(rounded) == analysis.passage_at(exact) { rounded } else { exact }
}

// Call this whenever another series is opened.
pub fn start_over() { place(opening_spot()) }

pub fn place(new_spot: Spot) {
  stamp = library.analysis.stamp(new_spot)
  (@spot, @episode, @typed_time, @problem) =
    (new_spot, stamp.episode, clock.text(stamp.offset), none)
}

pub fn enter(new_episode: Int, new_time: Str) {
  (@episode, @typed_time) = (new_episode, new_time)
  @spot.time = question.time_in(
    library.analysis.edition(@spot.side),
    new_episode,
    new_time,
  ) catch e {
    @problem = e.message
    return
  }

  @problem = none
}

// Asks from the other edition, at the same moment or as near to it as that edition gets.
pub fn swap_sides() {
  time = match @answer.outcome {
    :found(there) => there
    :missing(around) => around.after?.there else around.before?.there else 0
  }

  place(Spot { side: @spot.side.other(), time })
}
