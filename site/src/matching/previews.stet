// Tells a preview from a scene that's recalled later. A preview strings together clips from the
// body of the next episode, so it shows as clips whose first showings touch.
import ../clock
import ../comparison { Cut }
import ../edition { Edition, Span }
import ./clips { Clip }
import ./repeats { edge, shots_in }
import ./rhythm { Area, Rhythm }
import ./scan

// A recap comes before there's been this much new footage, which may be clips that were too short
// to recognize.
const lead_in = 2 * clock.minute

pub fn find(cut: Cut, shots: Rhythm) -> List<Clip> {
  found = scan.repeated_clips(shots)
  var fresh = copy shots
  for clip in found { fresh.leave_out(clip.area.here) }
  credits = credits_in(cut.edition, found)
  likely = found.filter(
    clip => could_be_preview(cut.edition, fresh, clip.area)
      and not credits.has(clip.area.there.middle())
  )
  likely.filter(
    clip => likely.any(other => are_strung_together(cut.edition, shots, clip.area, other.area))
  )
}

// A cliffhanger also comes back in the next episode, but before its story, and credits at its very
// end. `fresh` has the shots that are shown for the first time.
fn could_be_preview(edition: Edition, fresh: Rhythm, clip: Area) -> Bool {
  (first, next) = (edition.episode_of(clip.there.from), edition.episode_of(clip.here.from))
  first.end == next.start
    and edition.cuts[clip.there.from] >= first.end - edge
    and edition.cuts[clip.here.to] < next.end - clock.minute / 2
    and fresh.total(Span { ..shots_in(edition, next), to: clip.here.from }) >= F64(lead_in)
}

// Credits may have a preview after them, so they're also known by closing a third episode.
fn credits_in(edition: Edition, found: [Clip]) -> Set<Int> {
  var shots = Set<Int>()
  for clip in found {
    (here, there) = (clip.area.here, clip.area.there)
    (first, later) = (edition.episode_of(there.from), edition.episode_of(here.from))
    if later.start <= first.end or edition.cuts[here.from] < later.end - edge { continue }
    for shot in there.from..there.to { shots.add(shot) }
  }

  shots
}

// Two clips that are side by side in both showings are one scene, which one of them has trimmed.
fn are_strung_together(edition: Edition, shots: Rhythm, a: Area, b: Area) -> Bool {
  (first, second) = if a.there.from < b.there.from { (a, b) } else { (b, a) }
  a != b
    and do_touch(shots, first, second)
    and (second.here.from - first.here.to).abs() > rhythm.most_in_stretch
    and not (is_in_opening(edition, a.here.from) and is_in_opening(edition, b.here.from))
}

// A clip may take in one shot too many by chance, or stop short at a divided shot, so the two
// needn't touch exactly.
fn do_touch(shots: Rhythm, first: Area, second: Area) -> Bool {
  gap = second.there.from - first.there.to
  if gap <= 1 or gap > rhythm.most_in_stretch { return -2 <= gap <= 1 }
  before_second = clips.fringes(shots, shots, second, -1)
  clips.fringes(shots, shots, first, 1)
    .any(after => before_second.any(before => after.there.to == before.there.from))
}

fn is_in_opening(edition: Edition, shot: Int) -> Bool {
  edition.cuts[shot] < edition.episode_of(shot).start + edge
}
