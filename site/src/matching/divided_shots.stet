// The rule for footage that two lists divide into different shots.
import ../span_pair { Direction, SpanPair }
import ./fit { fits_as_a_whole }
import ./free_shots { FreeShots }

// The most pieces that a list may divide a shot into, unless it's in a pocket that's enclosed.
pub const most_pieces = 3

// The most shots that each list may have in a pocket that's known only by how long it lasts, and
// by what's on both sides of it.
pub const most_in_pocket = 8

// Shots with different cuts are the same footage if each list has few of them, and they last as
// long in both. Returns the shots that do.
//
// A piece of a divided shot can nearly fit another by chance, and be taken for part of the run
// beside it. That leaves the rest a little out, so it's also tried with such pairs put back.
pub fn same_footage(
  here: FreeShots,
  there: FreeShots,
  shots: SpanPair,
  speed: F64,
  most_shots: Int = most_in_pocket,
) -> SpanPair? {
  if shots.here.size() <= 0 or shots.there.size() <= 0 { return none }
  var wider = shots
  for direction in Direction.all {
    while wider.size() < most_shots {
      next = wider.beside(direction, 1, 1)
      if not fits_as_a_whole(here, there, next, speed, :rough)
          or fits_as_a_whole(here, there, next, speed, :close) {
        break
      }

      wider = wider.joined(next)
    }
  }

  [shots, wider].first_where(
    it => it.size() <= most_shots and fits_as_a_whole(here, there, it, speed, :rough)
  )
}
