// Looks for runs at a speed that's already known. scan.stet looks for them at any.
import ../span_pair { SpanPair }
import ./evidence { weigh }
import ./fit { fits }
import ./rhythm { Rhythm }
import ./run { Run }

// The longest run in the area that these two shots lead to. It's empty if they don't fit.
pub fn follow(here: Rhythm, there: Rhythm, area: SpanPair, shots: (Int, Int), speed: F64) -> Run {
  (i, j) = shots
  var count = 0, back = 0
  while i + count < area.here.to and j + count < area.there.to {
    if not fits(here.free.lengths[i + count], there.free.lengths[j + count], speed) { break }
    count += 1
  }

  while count > 0 and i - back > area.here.from and j - back > area.there.from {
    if not fits(here.free.lengths[i - back - 1], there.free.lengths[j - back - 1], speed) { break }
    back += 1
  }

  // Within two shots of either end, a rough fit is as likely as not to be chance.
  whole = Run { here: i - back, there: j - back, count: back + count, speed, evidence: 0.0 }
  var from = if whole.is_rough(here, there, 1) { 1 } else { 0 }
  var to = if whole.is_rough(here, there, whole.count - 2) { whole.count - 1 } else { whole.count }
  while whole.is_rough(here, there, from) { from += 1 }
  while whole.is_rough(here, there, to - 1) { to -= 1 }

  run = whole.slice(from, max(from, to))
  Run { ..run, evidence: weigh(here, there, run) }
}

// The runs in an area, and how many pairs of shots were tried to find them.
pub data Search { runs: List<Run> = [], tries: Int = 0 }

// This tries every pair of shots, so the area has to be small.
pub fn every_run(here: Rhythm, there: Rhythm, area: SpanPair, speed: F64) -> Search {
  var found = Search {}
  for i in area.here.from..area.here.to {
    if here.free.lengths[i] == 0.0 { continue }
    for j in area.there.from..area.there.to {
      if there.free.lengths[j] > 0.0 { found.tries += 1 }
      if not fits(here.free.lengths[i], there.free.lengths[j], speed) { continue }

      // A run is followed only from its first shots, so that each is followed once.
      is_inside = i > area.here.from and j > area.there.from
      if is_inside and fits(here.free.lengths[i - 1], there.free.lengths[j - 1], speed) { continue }
      found.runs.push(follow(here, there, area, (i, j), speed))
    }
  }

  found
}
