// Lets the other edition overrule which showing of a repeat is the scene itself, as README.md says
// under "Which showing is the original". previews.stet has the words for the showings.
//
// One list can't tell a preview from a scene that's recalled later. But if the wrong showing was
// taken for the original, it seems to have moved all by itself, while a repeat of it stands just
// where the other edition has the scene.
import ../comparison { Classed, Comparison, Side }
import ../edition { Span }
import ../passages { Passage }
import ./repeats

// A clip's edge may be off by this many shots, by chance or because they were shortened.
const ragged_edge = 2

// The `source` was taken for the original of the `scene`, and matched to `there` in the other
// edition. It's strung together with another clip, as in a preview, if what's beside it moved too.
data Mixup { source: Span, scene: Span, there: Span, is_strung: Bool }

// If any original was mistaken, returns the same repeats with that put right, and nothing paired.
// Each edition comes with the scenes that it's guessed to preview.
pub fn corrected(
  comparison: Comparison,
  their_previewed: [Span],
  my_previewed: [Span],
) -> Comparison? {
  claim if result is some(again) {
    again.theirs.listed == comparison.theirs.listed and again.mine.listed == comparison.mine.listed
  }

  theirs = mixups(comparison, :theirs, my_previewed)
  mine = mixups(comparison, :mine, their_previewed)
  if theirs.is_empty() and mine.is_empty() { return none }
  var again = Comparison(comparison.theirs.listed, comparison.mine.listed)
  mark_again(edit again, :theirs, comparison.theirs, theirs.filter(it => it.prevails_over(mine)))
  mark_again(edit again, :mine, comparison.mine, mine.filter(it => it.prevails_over(theirs)))
  again
}

// If both editions have both showings, and disagree about them, only one of them is wrong. The
// earlier showing is then a preview just if each edition strings it together with another clip.
fn Mixup.prevails_over(self, others: [Mixup]) -> Bool {
  rival = others.first_where(it => it.source.has(@there.middle())) else return true
  if @source.from < @scene.from { @is_strung } else { not rival.is_strung }
}

fn mark_again(edit again: Comparison, side: Side, before: Classed, found: [Mixup]) {
  // For each piece of a mistaken source, the same footage in its scene.
  var scenes = Map<Span, Span>()
  for twin in found.flat_map(mixup => before.repeats_in(mixup.scene)) {
    _ = scenes.get_or_insert(twin.there, twin.here)
  }

  for source, scene in scenes { again.repeat(side, source, scene) }
  for twin in before.repeats_in(Span { from: 0, to: before.classes.size }) {
    original = scenes.get(twin.there) else twin.there
    if twin.here != original { again.repeat(side, twin.here, original) }
  }
}

// `previewed` is in the other edition.
fn mixups(comparison: Comparison, side: Side, previewed: [Span]) -> List<Mixup> {
  all = passages.of(comparison, side)
  List
    .filled_by(all.size, place => mixup_at(comparison.classed(side), all, place, previewed))
    .filter_map(it => it)
}

// Checks whether the passage at `place` was taken for a repeat, but is the scene itself.
fn mixup_at(classed: Classed, all: [Passage], place: Int, previewed: [Span]) -> Mixup? {
  suspect = try suspect_at(classed, all, place)
  is_kept_preview = suspect.is_kept_preview(previewed)
  if not is_kept_preview and not suspect.is_overruled() { return none }
  Mixup {
    source: suspect.source.shots,
    scene: suspect.scene.shots,
    there: suspect.there,
    is_strung: is_kept_preview or suspect.beside_source.any(it => it.kind == :moved),
  }
}

// A repeat that may be the `scene` itself, since its `source` is matched all by itself, to `there`.
type Suspect {
  classed: read Classed,
  scene: Passage,
  source: Passage,
  there: Span,

  // The passages that touch the source, and all those on each side of the scene.
  beside_source: List<Passage>,
  before_scene: [Passage],
  after_scene: [Passage],
}

fn suspect_at(classed: Classed, all: [Passage], place: Int) -> Suspect? {
  scene = all[place]
  if not scene.kind.is_repeat() { return none }
  repeated = counterpart(classed, scene)
  source_place = all.partition_point(it => it.shots.to <= repeated.middle())
  source = all[source_place]

  // If more than the repeated shots moved, then a scene really did.
  is_by_itself = repeated.from - ragged_edge <= source.shots.from
    and source.shots.to <= repeated.to + ragged_edge
  if not source.kind.is_matched() or not is_by_itself { return none }
  Suspect {
    classed,
    scene,
    source,
    there: counterpart(classed, source),
    beside_source: [source_place - 1, source_place + 1].filter_map(i => all.get(i)),
    before_scene: all[..place],
    after_scene: all[place + 1..],
  }
}

fn counterpart(classed: Classed, passage: Passage) -> Span {
  passage.counterpart(classed) else panic("it isn't unmatched")
}

// A recut may keep the other edition's preview, though it ends its episodes elsewhere. The source
// needn't seem to have moved then, so it's known by showing a scene that's `previewed` there,
// beside a clip that shows another.
fn Suspect.is_kept_preview(self, previewed: [Span]) -> Bool {
  @scene.kind == :recap
    and shows_any(@classed, @source, previewed)
    and @beside_source.any(it => shows_any(@classed, it, previewed))
}

fn shows_any(classed: Classed, passage: Passage, scenes: [Span]) -> Bool {
  passage.kind.is_matched() and scenes.any(it => it.has(counterpart(classed, passage).middle()))
}

// The rule on overruling: the scene stands where the other edition has it, and neither exception
// applies.
fn Suspect.is_overruled(self) -> Bool {
  if @is_rest_dropped() or @opens_episode() { return false }
  @is_in_place() or @is_in_place_but_for_previews()
}

// Where the source stands, and on how many of its sides that accounts for unmatched footage.
table Standing   | unmatched_sides: Int {
  like_a_preview | 2  // It's in a bookend and before the scene, so anything may be beside it.
  in_a_bookend   | 1  // The credits may be beside it.
  mid_episode    | 0
}

fn Suspect.standing(self) -> Standing {
  if not is_in_a_bookend(@classed, @source.shots) { return :mid_episode }
  if @source.shots.from < @scene.shots.from { :like_a_preview } else { :in_a_bookend }
}

fn is_in_a_bookend(classed: Classed, shots: Span) -> Bool {
  (episode, cuts) = (classed.edition.episode_of(shots.from), classed.edition.cuts)
  cuts[shots.from] < episode.start + repeats.bookend_length
    or cuts[shots.to] > episode.end - repeats.bookend_length
}

// The first exception. The other edition may have dropped the scene, and kept only its recap or its
// preview. Then the source is the original after all, with the rest of the scene unmatched beside
// it.
fn Suspect.is_rest_dropped(self) -> Bool {
  sides = @beside_source.count(it => it.kind == :unique and it.shots.size() > ragged_edge)
  sides > @standing().unmatched_sides
}

// The second. What comes before an episode's story is a recap, wherever the other edition has it.
fn Suspect.opens_episode(self) -> Bool {
  (edition, from) = (@classed.edition, @scene.shots.from)
  first = edition.shot_at(edition.episode_of(from).start)
  @classed.classes[first..from].count(it => it is not :repeated(_)) <= repeats.most_before_recap
}

// The source seems to have moved, and the scene wouldn't have, if it were matched instead.
fn Suspect.is_in_place(self) -> Bool {
  @source.kind == :moved and @keeps_order(@before_scene.last_where(is_unmoved), @there)
}

// Previews that outweigh the shots that they jump seem to be in place, and those shots to have
// moved. This is whether such shots lead up to the scene, and would keep to the story's order along
// with it if it weren't for the previews.
fn Suspect.is_in_place_but_for_previews(self) -> Bool {
  if @standing() != :like_a_preview { return false }
  lead_up = @before_scene.last_where(it => it.kind.is_matched()) else return false
  lead_up_there = counterpart(@classed, lead_up)
  if lead_up.kind != :moved or lead_up_there.to > @there.from { return false }
  story = @before_scene.last_where(it => is_unmoved(it) and not may_be_preview(@classed, it.shots))
  @keeps_order(story, Span { ..@there, from: lead_up_there.from })
}

// The shots are in a bookend, and all but their edges are shown again.
fn may_be_preview(classed: Classed, shots: Span) -> Bool {
  is_in_a_bookend(classed, shots)
    and classed.is_source[shots.from..shots.to].count(it => not it) <= 2 * ragged_edge
}

fn is_unmoved(passage: Passage) -> Bool { passage.kind == :shared }

// Whether the other edition has these `shots` of its own after the `earlier` passage, and before
// the first unmoved one that follows the scene.
fn Suspect.keeps_order(self, earlier: Passage?, shots: Span) -> Bool {
  from = earlier.map(it => counterpart(@classed, it).to)
  to = @after_scene.first_where(is_unmoved).map(it => counterpart(@classed, it).from)
  (from else shots.from) <= shots.from and shots.to <= (to else shots.to)
}
