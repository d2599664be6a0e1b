// The words on the stage. Their places are in percent of its width, and `pixels` is about how wide
// that is, which decides how many there's room for.
import ../analysis { Analysis }
import ../clock
import ../comparison { Side }
import ../edition { Episode }
import ../wording { Tone }
import ./camera { Lane }
import ./shapes

pub data Label { key id: Int, left: F64, text: Text }

fn percent(lane: Lane, time: Int) -> F64 { lane.position(time) * 100.0 }

fn visible_episodes(analysis: Analysis, side: Side, lane: Lane) -> List<Episode> {
  analysis.edition(side).episodes
    .filter(it => percent(lane, it.end) > 0.0 and percent(lane, it.start) < 100.0)
}

// An episode that began off screen is named at the left edge.
pub fn episodes(analysis: Analysis, side: Side, lane: Lane, pixels: F64) -> List<Label> {
  edition = analysis.edition(side)
  usual_width = F64(edition.length()) / F64(edition.episodes.size) / lane.span * pixels
  step = [1, 2, 5, 10, 50].first_where(it => usual_width * F64(it) >= 22.0) else 1000
  visible_episodes(analysis, side, lane).filter_map(episode => {
    if episode.number % step != 0 { return none }
    left = max(percent(lane, episode.start), 0.0)
    room = (percent(lane, episode.end) - left) / 100.0 * pixels * F64(step)
    text = if min(room, usual_width) >= 90.0 {
      "Episode {episode.number}"
    } else if room >= 18.0 {
      "{episode.number}"
    } else {
      ""
    }

    Label { id: episode.number, left, text }
  })
}

const tick_seconds = [5, 10, 30, 60, 120, 300, 600, 1200, 1800]

// Round times, which start again with each episode as they do in a player.
pub fn ticks(analysis: Analysis, side: Side, lane: Lane, pixels: F64) -> List<Label> {
  per_second = F64(clock.second) / lane.span * pixels
  seconds = tick_seconds.first_where(it => F64(it) * per_second >= 64.0) else return []
  step = seconds * clock.second
  first = camera.spot_near(analysis, side, lane.time_at(0.0)).time
  last = camera.spot_near(analysis, side, lane.time_at(1.0)).time
  var labels = List<Label>()
  for episode in visible_episodes(analysis, side, lane) {
    var offset = max(1, (first - episode.start).ceil_div(step)) * step
    while episode.start + offset <= min(last, episode.end - step / 2) {
      time = episode.start + offset
      labels.push(Label { id: time, left: percent(lane, time), text: clock.text(offset) })
      offset += step
    }
  }

  labels
}

// Names a scene that was cut, moved or added. It's centered on `left`.
pub data Callout { key id: Int, left: F64, tone: Tone, title: Text, detail: Text }

const callout_pixels = 170.0

// The longest scenes are named first and trims last, and one that would overlap another is left
// out.
pub fn callouts(analysis: Analysis, side: Side, lane: Lane, pixels: F64) -> List<Callout> {
  edition = analysis.edition(side)
  var changes = shapes.visible_passages(analysis, side, lane).filter(it => it.kind.is_unmatched())
  if side == :mine { changes += analysis.moved_scenes(side) }
  changes.sort_by(it => (it.kind == :trim, -edition.length_of(it.shots), it.shots.from))
  room = min(callout_pixels / pixels * 100.0, 100.0)
  var placed = List<Callout>()
  for passage in changes {
    length = edition.length_of(passage.shots)
    (from, to) = (edition.cuts[passage.shots.from], edition.cuts[passage.shots.to])
    (start, end) = (max(percent(lane, from), 0.0), min(percent(lane, to), 100.0))

    // A name over a mere sliver would seem to belong to the scene beside it.
    if (end - start) / 100.0 * pixels < 7.0 { continue }
    left = ((start + end) / 2.0).clamp(room / 2.0, 100.0 - room / 2.0)
    if placed.any(other => (other.left - left).abs() < room) { continue }
    tone = wording.tone(side, passage.kind)
    title = analysis.scene_name(side, passage.shots.middle()) else ""
    placed.push(Callout {
      id: passage.shots.from,
      left,
      tone,
      title,
      detail: "{tone.verb} · {clock.duration(length)}",
    })
  }

  placed.sorted_by(callout => callout.id)
}
