// Draws the things that broadcasters put around a story, in any mix, and marks every answer.
import random { Rng }

import ../comparison { Side }
import ../sample/studio { Shot }
import ./footage { Listing, Mistake, again, shoot, wrong_answers }

const episode_count = 3
const scene_count = 14

// Scenes last about a minute. Each episode has a tag of its own, to show after its story.
data Footage {
  story: List<List<List<Shot>>>,
  tags: List<List<Shot>>,
  titles: List<Shot>,
  credits: List<Shot>,
}

fn film(edit rng: Rng) -> Footage {
  count = episode_count * scene_count
  scenes = shoot(edit rng, count + episode_count + 2, size: 8)
  Footage {
    story: scenes[..count].chunks(scene_count).list().map(episode => episode.list()),
    tags: scenes[count + 2..],
    titles: scenes[count],
    credits: scenes[count + 1],
  }
}

// How the next episode shows an ending again. A `long` recap and a flashback each leave out a shot.
type Recall = nothing | cliffhanger | long | flashback

type Closing = preview | credits | tag

data Format { has_titles: Bool, has_recap: Bool, recall: Recall, closing: List<Closing> }

fn draw_format(edit rng: Rng) -> Format {
  Format {
    has_titles: rng.chance(0.5),
    has_recap: rng.chance(0.5),
    recall: Recall.all[rng.below(Recall.all.size)],
    closing: rng.sample(Closing.all, rng.between(0, 2)),
  }
}

fn abridged(scenes: [List<Shot>]) -> List<Shot> {
  shots = again(scenes.flatten())
  shots[..10] + shots[11..]
}

fn Footage.opening(self, format: Format, episode: Int) -> List<Shot> {
  var shots = if format.has_titles { copy @titles } else { [] }
  previous = @story.get(episode - 1) else return shots
  if format.has_recap { shots.extend(previous[6]) }
  if format.recall == :cliffhanger { shots.extend(previous[scene_count - 1]) }
  if format.recall == :long { shots.extend(abridged(previous.last_items(3))) }
  again(shots)
}

fn Footage.body(self, format: Format, episode: Int) -> List<Shot> {
  var scenes = copy @story[episode]
  if format.recall == :flashback and @story.get(episode - 1) is some(previous) {
    scenes.insert(6, abridged(previous.last_items(3)))
  }

  scenes.flatten()
}

fn Footage.closing(self, format: Format, episode: Int) -> List<Shot> {
  format.closing.flat_map(part => match part {
    :preview => if @story.get(episode + 1) is some(next) { again(next[4] + next[8]) } else { [] }
    :credits => if episode == 0 { copy @credits } else { again(@credits) }
    :tag => copy @tags[episode]
  })
}

fn Footage.broadcast(self, format: Format) -> Listing {
  episodes =
    List.filled_by(episode_count, i => @opening(format, i) + @body(format, i) + @closing(format, i))
  Listing { episodes, frame_rate: 30.0 }
}

// The story alone, in one piece, with only so many of each episode's scenes.
fn Footage.plain(self, kept: Int) -> Listing {
  Listing { episodes: [@story.flat_map(scenes => scenes[..kept].flatten())], frame_rate: 28.8 }
}

fn wrong_on(side: Side, listing: Listing, other: Listing) -> List<Mistake> {
  if side == :theirs { wrong_answers(listing, other) } else { wrong_answers(other, listing) }
}

// The other edition is the plain story, the same without the endings, or a copy of this one.
fn wrong_in_broadcast(seed: Int) -> List<Mistake> {
  var rng = random.new(seed)
  (footage, format) = (film(edit rng), draw_format(edit rng))

  // Nothing in one list tells a flashback's scene from a clip of the preview that it touches.
  if format.recall == :flashback and format.closing.first() == :preview { return [] }
  listing = footage.broadcast(format)
  other = [footage.plain(scene_count), footage.plain(scene_count - 4), listing][seed % 3]
  wrong_on(Side.all[seed / 3 % 2], listing, other)
}

test "every repeat points to its scene, however the episodes open and close" {
  set_time_limit(120s)
  expect wrong_in_broadcast(each(0..600)) == []
}
