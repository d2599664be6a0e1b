// The moment or the stretch that's being asked about, and the fields that it's typed in.
import ./analysis { Spot }
import ./clock
import ./edges
import ./edition { Period }
import ./itinerary
import ./library
import ./question
import ./stage/viewport

pub var spot = as_typed(library.analysis.opening_spot())
pub var episode = library.analysis.stamp(@spot).episode
pub var typed_time = clock.text(library.analysis.stamp(@spot).offset)

// The stretch that was meant, if two times were typed. `spot` is the first of them.
var stretch: Period? = none

// Why the fields don't name a moment. While there's a problem, `spot` is the last one that they
// did.
pub var problem: Text? = none

pub live answer = library.analysis.translate(@spot)

pub live plan = @stretch.map(period => itinerary.of(library.analysis, @spot.side, period))

// Rounds to the moment that the fields will name, unless that's in another passage.
pub fn as_typed(exact: Spot) -> Spot {
  analysis = library.analysis
  rounded = Spot {
    ..exact,
    time: question.middle_of_second(analysis.edition(exact.side), exact.time),
  }

  if analysis.passage_at(rounded) == analysis.passage_at(exact) { rounded } else { exact }
}

// Call this whenever another series is opened.
pub fn start_over() {
  place(as_typed(library.analysis.opening_spot()))
  viewport.start_over()
}

pub fn go_to(new_spot: Spot) {
  place(new_spot)
  viewport.show(new_spot)
}

// Goes to a moment that was chosen from further down the page.
pub fn visit(new_spot: Spot) {
  go_to(as_typed(new_spot))
  Window.scroll_to("translator")
}

// Moves the marker to a single moment, and leaves the stage where it is.
pub fn place(new_spot: Spot) {
  stamp = library.analysis.stamp(new_spot)
  (@spot, @stretch, @episode, @typed_time, @problem) =
    (new_spot, none, stamp.episode, clock.text(stamp.offset), none)
}

pub fn enter(new_episode: Int, new_time: Str) {
  (@episode, @typed_time) = (new_episode, new_time)
  times = question.times_in(library.analysis.edition(@spot.side), new_episode, new_time) catch e {
    @problem = e.message
    return
  }

  (@spot.time, @problem) = (times.start, none)
  typed = times.end.map(end => Period { start: times.start, end })
  @stretch = typed.map(it => edges.drawn_in(library.analysis, @spot.side, it, times.leeway))
  if @plan is some(plan) { viewport.show_stretch(plan) } else { viewport.show(@spot) }
}

// Asks from the other edition, at the same moment or as near to it as that edition gets.
pub fn swap_sides() {
  time = match @answer.outcome {
    :found(there) => there
    :missing(around) => around.after?.there else around.before?.there else 0
  }

  go_to(Spot { side: @spot.side.other(), time })
}
