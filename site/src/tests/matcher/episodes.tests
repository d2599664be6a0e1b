// Draws the things that broadcasters put around a story, in any mix, and marks every answer.
import random { Rng }

import ../../comparison { Side }
import ../../sample/studio { Shot }
import ../helpers/footage { Listing, again, shoot }
import ../helpers/marking { Mistake, wrong_answers }

const episode_count = 3
const scene_count = 14

// Scenes last about a minute. Each episode has a tag of its own, to show after its story.
data Footage {
  story: List<List<List<Shot>>>,
  tags: List<List<Shot>>,
  titles: List<Shot>,
  credits: List<Shot>,
}

fn film(edit rng: Rng) -> Footage {
  count = episode_count * scene_count
  scenes = shoot(edit rng, count + episode_count + 2, size: 8)
  Footage {
    story: scenes[..count].chunks(scene_count).list().map(episode => episode.list()),
    tags: scenes[count + 2..],
    titles: scenes[count],
    credits: scenes[count + 1],
  }
}

// How the next episode shows an ending again. A `long` recap and a flashback each leave out a shot.
type Recall = nothing | cliffhanger | long | flashback

type Closing = preview | credits | tag

// A preview that one list alone can't tell from the scene itself: one of a single clip, one of the
// episode after next, the episode's own climax at its start, or titles that borrow from the story.
type LonePreview = one_clip | far_preview | cold_open | montage

data Format {
  has_titles: Bool,
  has_recap: Bool,
  recall: Recall,
  closing: List<Closing>,
  lone_preview: LonePreview? = none,

  // Which of the next episode's scenes a preview shows.
  previewed: List<Int> = [4, 8],
}

fn draw_format(edit rng: Rng) -> Format {
  Format {
    has_titles: rng.chance(0.5),
    has_recap: rng.chance(0.5),
    recall: Recall.all[rng.below(Recall.all.size)],
    closing: rng.sample(Closing.all, rng.between(0, 2)),
  }
}

// Only the plain story can tell a flashback's scene from a clip of the preview that it touches.
fn Format.is_unclear(self) -> Bool { @recall == :flashback and @closing.first() == :preview }

fn abridged(scenes: [List<Shot>]) -> List<Shot> {
  shots = again(scenes.flatten())
  shots[..10] + shots[11..]
}

fn Footage.opening(self, format: Format, episode: Int) -> List<Shot> {
  var shots = if format.has_titles { copy @titles } else { [] }
  if format.lone_preview == :montage { shots.extend(again(@story[1][2] + @story[0][5])) }
  if format.lone_preview == :cold_open { shots = again(@story[episode][9]) + shots }
  previous = @story.get(episode - 1) else return shots
  if format.has_recap { shots.extend(previous[6]) }
  if format.recall == :cliffhanger { shots.extend(previous[scene_count - 1]) }
  if format.recall == :long { shots.extend(abridged(previous.last_items(3))) }
  again(shots)
}

fn Footage.body(self, format: Format, episode: Int) -> List<Shot> {
  var scenes = copy @story[episode]
  if format.recall == :flashback and @story.get(episode - 1) is some(previous) {
    scenes.insert(6, abridged(previous.last_items(3)))
  }

  scenes.flatten()
}

fn Footage.preview(self, format: Format, episode: Int) -> List<Shot> {
  next =
    @story.get(episode + if format.lone_preview == :far_preview { 2 } else { 1 }) else return []
  again(
    if format.lone_preview == :one_clip {
      next[4]
    } else {
      format.previewed.flat_map(it => next[it])
    }
  )
}

fn Footage.closing(self, format: Format, episode: Int) -> List<Shot> {
  format.closing.flat_map(part => match part {
    :preview => @preview(format, episode)
    :credits => if episode == 0 { copy @credits } else { again(@credits) }
    :tag => copy @tags[episode]
  })
}

fn Footage.broadcast(self, format: Format) -> Listing {
  episodes =
    List.filled_by(episode_count, i => @opening(format, i) + @body(format, i) + @closing(format, i))
  Listing { episodes, frame_rate: 30.0 }
}

// The story alone, in one piece, with only so many of each episode's scenes.
fn Footage.plain(self, kept: Int) -> Listing {
  Listing { episodes: [@story.flat_map(scenes => scenes[..kept].flatten())], frame_rate: 28.8 }
}

fn wrong_on(side: Side, listing: Listing, other: Listing) -> List<Mistake> {
  if side == :theirs { wrong_answers(listing, other) } else { wrong_answers(other, listing) }
}

// The other edition is the plain story, the same without the endings, or a copy of this one.
fn wrong_in_broadcast(seed: Int) -> List<Mistake> {
  var rng = random.new(seed)
  (footage, format) = (film(edit rng), draw_format(edit rng))
  listing = footage.broadcast(format)
  others = [footage.plain(scene_count), footage.plain(scene_count - 4), listing]
  wrong_on(Side.all[seed / 3 % 2], listing, others[if format.is_unclear() { 0 } else { seed % 3 }])
}

test "every repeat points to its scene, however the episodes open and close" {
  set_time_limit(120s)
  expect wrong_in_broadcast(each(0..600)) == []
}

fn wrong_with_lone_preview(lone_preview: LonePreview, seed: Int) -> List<Mistake> {
  var rng = random.new(seed)
  footage = film(edit rng)
  listing = footage.broadcast(Format { ..draw_format(edit rng), lone_preview })
  wrong_on(Side.all[seed % 2], listing, footage.plain(scene_count))
}

test "footage that's shown early points to its scene, if the other edition has that in place" {
  set_time_limit(120s)
  expect wrong_with_lone_preview(each(LonePreview.all), each(0..150)) == []
}

// The preview has two or three clips in any order. One is among the first scenes, after as few as
// two shots of the story, and the rest may be too.
fn wrong_with_early_preview(seed: Int) -> List<Mistake> {
  var rng = random.new(seed), footage = film(edit rng), format = draw_format(edit rng)
  for edit scenes in footage.story { scenes[0].remove_range(1, rng.between(1, 7)) }

  // A preview has to begin in the last four minutes, so only a short one has anything after it.
  first = rng.between(1, 2)
  format.previewed = [first] + rng.sample([first + 3, first + 6], rng.between(1, 2))
  rng.shuffle(edit format.previewed)
  format.closing = rng.sample([Closing.credits, :tag], rng.between(0, 1)) + [Closing.preview]
  if format.previewed.size == 2 { rng.shuffle(edit format.closing) }

  listing = footage.broadcast(format)
  others = [
    footage.plain(scene_count),
    footage.broadcast(Format {
      ..draw_format(edit rng),
      has_titles: format.has_titles,
      closing: [],
    }),
    listing,
  ]
  wrong_on(Side.all[seed / 3 % 2], listing, others[if format.is_unclear() { 0 } else { seed % 3 }])
}

// Of the first 1,500 draws, two have other footage beside a clip that happens to last as long.
test "a preview points to its scenes, however early in the next episode they come" {
  set_time_limit(120s)
  expect wrong_with_early_preview(each(0..300)) == []
}

// Each episode has its own speed. They're as much as 1% apart, or 4%, or all that's allowed.
fn wrong_at_own_speeds(seed: Int) -> List<Mistake> {
  var rng = random.new(seed)
  (footage, format) = (film(edit rng), draw_format(edit rng))
  spread = [0.01, 0.04, 0.12][seed / 6 % 3]
  speeds = List.filled_by(episode_count, _ => 0.95 * (1.0 + spread * rng.float()))
  broadcast = footage.broadcast(format)
  others = [footage.plain(scene_count), footage.plain(scene_count - 4), broadcast]
  other = others[if format.is_unclear() { 0 } else { seed % 3 }]
  wrong_on(Side.all[seed / 3 % 2], Listing { ..broadcast, speeds }, other)
}

test "every repeat points to its scene, though each episode plays at its own speed" {
  set_time_limit(120s)
  expect wrong_at_own_speeds(each(0..540)) == []
}
