// Tells a preview from a scene that's recalled later. Here and in originals.stet:
// - a *clip* is some shots that an edition shows twice, whichever showing is the original;
// - the *scene* is the showing that belongs to the story, and so should be the original;
// - a *preview* is any showing that comes before the scene, be it a "next time" or a cold open;
// - a *guess* is a clip that's taken for a preview until the other edition has had its say.
//
// A "next time" strings together clips from the next episode, so it shows as clips whose first
// showings touch. But one that comes back early in that episode may be a cliffhanger instead, and
// one list can't tell. So it stays a preview only if the other edition bears out the guess.
import ../clock
import ../comparison { Classed, Comparison, Side }
import ../edition { Edition, Span }
import ../span_pair { SpanPair }
import ./clips { Clip }
import ./divided_shots { most_in_pocket }
import ./evidence { evidence_needed }
import ./fit { fits_as_a_whole }
import ./free_shots { FreeShots }
import ./repeats { bookend_length }
import ./rhythm { Rhythm }
import ./scan
import ./search

// A recap comes before there's been this much new footage, which may be clips that were too short
// to recognize.
const lead_in = 2 * clock.minute

// Two clips with no more than this many shots between their scenes are from one place.
const most_trimmed = 8

// The clip's `there` is a preview of its `here`, if the other edition has what's needed.
pub data Guess { clip: Clip, needs: Need }

pub type Need =
  | nothing
  | lead_up(Span)       // It has the shots just before this scene, and runs on from them into it.
  | sole_lead_up(Span)  // It also shows the scene only once.

// The new footage that an episode has shown by the time that a clip comes back in it.
type Lead = nothing | maybe_recaps | some_story | whole_lead_in

// A clip that comes back in the next episode.
data Candidate { clip: Clip, scene: Span, lead: Lead }

// An edition's shots, its long repeats, each pointing to its first showing, and which may be
// previews.
pub data Survey { shots: Rhythm, found: List<Clip>, guesses: List<Guess> }

pub fn survey(edition: Edition) -> Survey {
  shots = Rhythm(edition)
  found = scan.repeated_clips(shots)
  likely = candidates(edition, shots, found)
  var guesses = List<Guess>()
  for one in likely {
    for other in likely {
      if not do_touch(shots.free, one.clip, other.clip) { continue }
      for needs in needs_of(edition, one, other) { guesses.push(Guess { clip: one.clip, needs }) }
    }
  }

  Survey { shots, found, guesses }
}

// A clip may have several guesses, which come together.
pub fn Survey.previews(self) -> List<Clip> {
  @guesses.chunks_by(guess => guess.clip.spans).map(same => same[0].clip)
}

// The scenes early in an episode that are guessed to have a preview, which the other edition may
// have too.
pub fn Survey.previewed_scenes(self) -> List<Span> {
  @guesses.filter(guess => guess.needs is :lead_up(_)).map(guess => guess.clip.spans.here)
}

fn candidates(edition: Edition, shots: Rhythm, found: [Clip]) -> List<Candidate> {
  var fresh = copy shots
  for clip in found { fresh.free.leave_out(clip.spans.here) }

  // The titles are fresh the first time, which needn't be in the first episode.
  var story = copy fresh.free
  for clip in found {
    (here, there) = (clip.spans.here, clip.spans.there)
    if is_in_opening(edition, here) and is_in_opening(edition, there) { story.leave_out(there) }
  }

  credits = credits_in(edition, found)
  found
    .filter(
      clip => could_be_preview(edition, clip.spans) and not credits.has(clip.spans.there.middle())
    )
    .map(clip => {
      whole = with_ragged_start(edition, shots.free, clip)
      Candidate {
        clip,
        scene: whole.here,
        lead: lead_of(edition, shots, fresh, story, Clip { ..clip, spans: whole }),
      }
    })
}

// A clip may have lost its first shots, to a rough fit or to the clip before it. They mustn't be
// taken for a lead-up to it.
fn with_ragged_start(edition: Edition, shots: FreeShots, clip: Clip) -> SpanPair {
  var spans = clip.spans
  while not edition.starts_episode(spans.here.from)
      and fits_as_a_whole(shots, shots, spans.beside(:earlier, 1, 1), clip.speed, :rough) {
    spans = spans.joined(spans.beside(:earlier, 1, 1))
  }

  spans
}

// `fresh` has the shots that are shown for the first time, and `story` those that aren't titles.
fn lead_of(edition: Edition, shots: Rhythm, fresh: Rhythm, story: FreeShots, clip: Clip) -> Lead {
  lead = fresh.free.trimmed(shots_before(edition, clip.spans.here))
  if lead.size() == 0 { return :nothing }
  if fresh.free.total(lead) >= F64(lead_in) { return :whole_lead_in }

  previous = edition.shots_in(edition.episode_of(clip.spans.there.middle()))
  is_doubtful = lead.to < clip.spans.here.from
    or story.count_in(lead) == 0
    or ends_with_recaps(fresh, shots, SpanPair { here: lead, there: previous }, clip.speed)
  if is_doubtful { :maybe_recaps } else { :some_story }
}

// Whether the last shots `here` are clips from `there`. One of two shots is too short to be marked
// as a recap, but several in a row are unlikely to be chance.
fn ends_with_recaps(fresh: Rhythm, shots: Rhythm, area: SpanPair, speed: F64) -> Bool {
  var rest = area.here, evidence = 0.0
  last_few = Span { ..rest, from: max(rest.from, rest.to - repeats.most_before_recap) }
  runs = search.every_run(fresh, shots, SpanPair { ..area, here: last_few }, speed).runs
  loop {
    run = runs
        .filter(it => it.count >= 2 and it.spans().here.to == rest.to)
        .max_by(it => it.evidence)
      else return false
    rest = fresh.free.trimmed(Span { ..rest, to: run.here })
    evidence += run.evidence - evidence_needed(area.there.size(), margin: 0.0)
    if evidence >= repeats.recap_margin(rest.size() == 0) { return true }
  }
}

// Credits also come back in the next episode, but at its very end.
fn could_be_preview(edition: Edition, clip: SpanPair) -> Bool {
  (first, next) = (edition.episode_of(clip.there.from), edition.episode_of(clip.here.from))
  first.end == next.start
    and edition.cuts[clip.there.from] >= first.end - bookend_length
    and edition.cuts[clip.here.to] < next.end - clock.minute / 2
}

// Credits may have a preview after them, so they're also known by closing a third episode.
fn credits_in(edition: Edition, found: [Clip]) -> Set<Int> {
  var shots = Set<Int>()
  for clip in found {
    (here, there) = (clip.spans.here, clip.spans.there)
    (first, later) = (edition.episode_of(there.from), edition.episode_of(here.from))
    if later.start <= first.end or edition.cuts[here.from] < later.end - bookend_length { continue }
    for shot in there.from..there.to { shots.add(shot) }
  }

  shots
}

// The ways in which a clip can be a preview's, given another that it touches.
fn needs_of(edition: Edition, one: Candidate, other: Candidate) -> List<Need> {
  is_strung = are_from_different_places(one.clip.spans, other.clip.spans)
  (own, others) = (one.scene, other.scene)
  (first, last) = if own.from < others.from { (own, others) } else { (others, own) }
  lead = if first == own { one.lead } else { other.lead }
  if lead == :whole_lead_in and not is_in_opening(edition, last) {
    return if is_strung { [:nothing] } else { [] }
  }

  var needs = List<Need>()
  if is_strung and lead is :some_story | :whole_lead_in { needs.push(:lead_up(first)) }

  // If both editions have the repeat, it may be a recap or a flashback in both. One that shows the
  // scene only once settles it.
  if one.lead != :nothing { needs.push(:sole_lead_up(own)) }
  needs
}

// Two clips that are side by side in both showings are one scene, which one of them has trimmed.
fn are_from_different_places(a: SpanPair, b: SpanPair) -> Bool {
  (first, second) = if a.there.from < b.there.from { (a, b) } else { (b, a) }
  (second.here.from - first.here.to).abs() > most_trimmed
}

// A clip may take in one shot too many by chance, or stop short at a divided shot, so the two
// needn't touch exactly.
fn do_touch(shots: FreeShots, first: Clip, second: Clip) -> Bool {
  if second.spans.there.from < first.spans.there.from { return do_touch(shots, second, first) }
  between = second.spans.there.from - first.spans.there.to
  if between <= 1 or between > most_in_pocket { return -2 <= between <= 1 }
  before_second = clips.fringes(shots, shots, second.spans, second.speed, :earlier)
  clips.fringes(shots, shots, first.spans, first.speed, :later)
    .any(after => before_second.any(before => after.there.to == before.there.from))
}

fn is_in_opening(edition: Edition, shots: Span) -> Bool {
  edition.cuts[shots.from] < edition.episode_of(shots.from).start + bookend_length
}

// The shots that come before these in their episode.
fn shots_before(edition: Edition, shots: Span) -> Span {
  Span { ..edition.shots_in(edition.episode_of(shots.from)), to: shots.from }
}

// Keeps the guesses that hold, in a comparison that was made as if they all did.
pub fn Survey.borne_out(self, guessed: Comparison, side: Side) -> Survey {
  (classed, other) = (guessed.classed(side), guessed.classed(side.other()))
  guesses = @guesses.filter(guess => match guess.needs {
    :nothing => true
    :lead_up(scene) => has_lead_up(classed, other, scene)
    :sole_lead_up(scene) =>
      has_lead_up(classed, other, scene) and is_shown_once(classed, other, scene)
  })

  Survey { ..self, guesses }
}

// Titles or a recap may come between the scene and its lead-up, in either edition.
fn has_lead_up(classed: Classed, other: Classed, scene: Span) -> Bool {
  before = shots_before(classed.edition, scene)
  some(:matched(last)) = classed.classes[before.from..before.to].last_where(
    it => it is not :repeated(_)
  ) else return false
  :matched(first) = classed.classes[scene.from] else return false
  last == first
    or (last.there.to <= first.there.from
      and other.classes[last.there.to..first.there.from].all(it => it is :repeated(_)))
}

fn is_shown_once(classed: Classed, other: Classed, scene: Span) -> Bool {
  classed.classes[scene.middle()] is :matched(twin) and not other.is_source[twin.there.from]
}
