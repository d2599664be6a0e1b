// Uses the other edition to check which showing of a repeat is the scene itself.
//
// One list can't tell a glimpse of what's to come from a scene that's recalled later. But if the
// wrong showing was taken for the original, it seems to have moved, while a repeat of it stands
// just where the other edition has the scene.
import ../comparison { Classed, Comparison, Side }
import ../edition { Span }
import ../passages { Passage }
import ./repeats

// A clip's edge may be off by this many shots, by chance or because they were shortened.
const ragged_edge = 2

// The `clip` was taken for the original of the `scene`, and matched to `there` in the other
// edition. It's strung together with another, as in a preview, if what's beside it moved too.
data Mixup { clip: Span, scene: Span, there: Span, is_strung: Bool }

// If any original was mistaken, returns the same repeats with that put right, and nothing paired.
// Each edition's `teased` scenes are those that it seems to preview early.
pub fn corrected(comparison: Comparison, their_teased: [Span], my_teased: [Span]) -> Comparison? {
  claim if result is some(again) {
    again.theirs.listed == comparison.theirs.listed and again.mine.listed == comparison.mine.listed
  }

  (theirs, mine) = (mixups(comparison, :theirs, my_teased), mixups(comparison, :mine, their_teased))
  if theirs.is_empty() and mine.is_empty() { return none }
  var again = Comparison(comparison.theirs.listed, comparison.mine.listed)
  mark_again(edit again, :theirs, comparison.theirs, theirs.filter(it => it.prevails_over(mine)))
  mark_again(edit again, :mine, comparison.mine, mine.filter(it => it.prevails_over(theirs)))
  again
}

// If both editions have both showings, and disagree about them, only one of them is wrong. The
// early showing is then a preview just if each edition strings it together with another clip.
fn Mixup.prevails_over(self, others: [Mixup]) -> Bool {
  rival = others.first_where(it => it.clip.has(@there.middle())) else return true
  if @clip.from < @scene.from { @is_strung } else { not rival.is_strung }
}

fn mark_again(edit again: Comparison, side: Side, before: Classed, found: [Mixup]) {
  // For each piece of a clip, the same footage in its scene.
  var scenes = Map<Span, Span>()
  for twin in found.flat_map(mixup => before.repeats_in(mixup.scene)) {
    _ = scenes.get_or_insert(twin.there, twin.here)
  }

  for clip, scene in scenes { again.repeat(side, clip, scene) }
  for twin in before.repeats_in(Span { from: 0, to: before.classes.size }) {
    original = scenes.get(twin.there) else twin.there
    if twin.here != original { again.repeat(side, twin.here, original) }
  }
}

// `teased` is in the other edition.
fn mixups(comparison: Comparison, side: Side, teased: [Span]) -> List<Mixup> {
  all = passages.of(comparison, side)
  List
    .filled_by(all.size, place => mixup_at(comparison.classed(side), all, place, teased))
    .filter_map(it => it)
}

// Checks whether the passage at `place` was taken for a repeat, but is the scene itself.
fn mixup_at(classed: Classed, all: [Passage], place: Int, teased: [Span]) -> Mixup? {
  scene = all[place]
  if not scene.kind.is_repeat() { return none }
  source = counterpart(classed, scene)
  clip_place = all.partition_point(it => it.shots.to <= source.middle())
  clip = all[clip_place]
  if not clip.kind.is_matched() { return none }

  // If more than the repeated shots moved, then a scene really did.
  if clip.shots.from < source.from - ragged_edge or source.to + ragged_edge < clip.shots.to {
    return none
  }

  // A recut may keep the other edition's preview, though it ends its episodes elsewhere. An early
  // clip doesn't seem to have moved then, since it outweighs the few shots that it jumps.
  beside = [clip_place - 1, clip_place + 1].filter_map(i => all.get(i))
  there = counterpart(classed, clip)
  if scene.kind == :recap
      and shows_any(classed, clip, teased)
      and beside.any(it => shows_any(classed, it, teased)) {
    return Mixup { clip: clip.shots, scene: scene.shots, there, is_strung: true }
  }

  // An early showing in a bookend is a glimpse, whatever is beside it. Otherwise the other
  // edition may have dropped the scene, and kept only its recap or its preview. Then the rest of
  // the scene is missing beside the clip, though in a bookend so may the credits be.
  is_in_bookend = is_in_a_bookend(classed, clip.shots)
  is_glimpse = is_in_bookend and clip_place < place
  gaps = beside.count(it => it.kind == :unique and it.shots.size() > ragged_edge)
  if not is_glimpse and gaps > (if is_in_bookend { 1 } else { 0 }) { return none }
  if opens_episode(classed, scene.shots) { return none }

  is_in_place = (clip.kind == :moved and is_in_order(classed, all, place, there, _ => true))
    or (is_glimpse and follows_its_lead_up(classed, all, place, there))
  if not is_in_place { return none }
  Mixup {
    clip: clip.shots,
    scene: scene.shots,
    there,
    is_strung: beside.any(it => it.kind == :moved),
  }
}

fn counterpart(classed: Classed, passage: Passage) -> Span {
  passage.counterpart(classed) else panic("it isn't unmatched")
}

fn shows_any(classed: Classed, passage: Passage, scenes: [Span]) -> Bool {
  passage.kind.is_matched() and scenes.any(it => it.has(counterpart(classed, passage).middle()))
}

fn is_in_a_bookend(classed: Classed, shots: Span) -> Bool {
  (episode, cuts) = (classed.edition.episode_of(shots.from), classed.edition.cuts)
  cuts[shots.from] < episode.start + repeats.bookend_length
    or cuts[shots.to] > episode.end - repeats.bookend_length
}

// What comes before an episode's story is a recap, wherever the other edition has it.
fn opens_episode(classed: Classed, shots: Span) -> Bool {
  first = classed.edition.shot_at(classed.edition.episode_of(shots.from).start)
  classed.classes[first..shots.from].count(class => class is not :repeated(_))
    <= repeats.most_before_recap
}

// Glimpses that outweigh the shots that they jump seem to be in place, and those shots to have
// moved. This is whether such shots lead up to the passage at `place`, and would keep to the
// story's order along with it if it weren't for the glimpses.
fn follows_its_lead_up(classed: Classed, all: [Passage], place: Int, there: Span) -> Bool {
  lead_up = all[..place].last_where(it => it.kind.is_matched()) else return false
  lead_up_there = counterpart(classed, lead_up)
  both = Span { ..there, from: lead_up_there.from }
  lead_up.kind == :moved
    and lead_up_there.to <= there.from
    and is_in_order(classed, all, place, both, it => not could_be_glimpse(classed, it.shots))
}

fn could_be_glimpse(classed: Classed, shots: Span) -> Bool {
  is_in_a_bookend(classed, shots)
    and classed.is_source[shots.from..shots.to].count(it => not it) <= 2 * ragged_edge
}

// Whether these shots of the other edition would keep to the story's order, if they were matched to
// the passage at `place`. It goes by the earlier passages that are `trusted`.
fn is_in_order(
  classed: Classed,
  all: [Passage],
  place: Int,
  there: Span,
  trusted: fn(Passage) -> Bool,
) -> Bool {
  before = all[..place]
    .last_where(it => it.kind == :shared and trusted(it))
    .map(it => counterpart(classed, it).to)
  after =
    all[place..].first_where(it => it.kind == :shared).map(it => counterpart(classed, it).from)
  (before else there.from) <= there.from and there.to <= (after else there.to)
}
