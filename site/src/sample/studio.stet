// Shoots the invented series and cuts both editions of it. Each shot remembers which footage it is,
// so that tests can mark the matcher's work. The page itself sees only the lists of lengths.
import random { Rng }

import ./plot { Fate }

const original_episodes = 16
const recut_episodes = 40
const scenes_per_episode = 20

// The original runs at film's rate. The recut shows the same frames at 25 a second, which is 4%
// fast.
const original_frame_rate = 23.976
const recut_frame_rate = 25.0

pub data Shot { footage: Int, frames: Int, scene: Text = "", is_repeat: Bool = false }

// Each edition is a list of episodes.
pub data Series { original: List<List<Shot>>, recut: List<List<Shot>> }

data Scene { fate: Fate, shots: List<Shot> }

type Studio { rng: Rng, shots_taken: Int = 0 }

pub fn produce(seed: Int) -> Series {
  var studio = Studio { rng: random.new(seed) }
  titles = studio.shoot("Opening titles", 16, pace: 2.4)
  story = List.filled_by(original_episodes, i => studio.shoot_episode(i + 1))
  Series {
    original: studio.cut_original(story, titles),
    recut: studio.cut_recut(story.flatten(), titles),
  }
}

// Shot lengths in real films are close to log-normal. `pace` is the median, in seconds.
fn Studio.shoot(edit self, name: Str, count: Int, pace: F64) -> List<Shot> {
  List.filled_by(count, _ => {
    seconds = pace * (0.65 * @rng.normal()).exp()
    @shots_taken += 1
    Shot { footage: @shots_taken, frames: (seconds * 24.0).to_int_clamped(14, 1200), scene: name }
  })
}

fn Studio.shoot_episode(edit self, episode: Int) -> List<Scene> {
  List.filled_by(scenes_per_episode, place => {
    beat = plot.beats.first_where(it => it.episode == episode and it.place == place)
    name = beat?.name else "{@pick(plot.casts)} {@pick(plot.places)}"
    shots = @shoot(name, @rng.between(24, 48), pace: 2.8 + 2.4 * @rng.float())
    Scene { fate: beat?.fate else :kept, shots }
  })
}

fn Studio.pick(edit self, names: [Text]) -> Text { names[@rng.below(names.size)] }

// The original opens with a recap, and closes with a preview of the next episode.
fn Studio.cut_original(edit self, story: [List<Scene>], titles: [Shot]) -> List<List<Shot>> {
  credits = @shoot("Closing credits", 9, pace: 4.0)
  bodies = story.map(scenes => scenes.filter(it => it.fate != :added).flat_map(it => it.shots))
  List.filled_by(bodies.size, i => {
    recap = if bodies.get(i - 1) is some(previous) { @clips(previous, 2) } else { [] }
    preview = if bodies.get(i + 1) is some(next) { @clips(next, 2) } else { [] }
    stock(titles, i) + recap + bodies[i] + preview + stock(credits, i)
  })
}

// The recut breaks off in the middle of a scene, and winds back a little in the next episode.
fn Studio.cut_recut(edit self, scenes: [Scene], titles: [Shot]) -> List<List<Shot>> {
  end_card = @shoot("The channel's end card", 7, pace: 2.0)
  shots = reordered(scenes).flat_map(surviving_shots)
  bodies = shots.chunks(shots.size.ceil_div(recut_episodes)).list()
  List.filled_by(bodies.size, i => {
    recap = if bodies.get(i - 1) is some(previous) {
      @clips(previous, 1) + again(previous.last_items(@rng.between(7, 12)))
    } else {
      []
    }

    stock(titles, i) + recap + bodies[i].list() + stock(end_card, i)
  })
}

fn reordered(scenes: [Scene]) -> List<Scene> {
  order = List
    .filled_by(scenes.size, i => i)
    .sorted_by(i => if scenes[i].fate is :delayed(count) { 2 * (i + count) + 1 } else { 2 * i })
  order.map(i => scenes[i])
}

fn surviving_shots(scene: Scene) -> List<Shot> {
  third = scene.shots.size / 3
  match scene.fate {
    :cut => []
    :trimmed => scene.shots.first_items(third) + scene.shots.last_items(third)
    else => scene.shots
  }
}

// Takes one clip from each of `count` parts of an episode, keeping clear of its two ends.
fn Studio.clips(edit self, body: [Shot], count: Int) -> List<Shot> {
  part = (body.size - 120) / count
  List
    .filled_by(count, i => {
      from = 60 + i * part + @rng.below(part - 20)
      again(body[from..from + @rng.between(7, 10)])
    })
    .flatten()
}

fn again(shots: [Shot]) -> List<Shot> {
  shots.map(shot => Shot { ..shot, scene: "", is_repeat: true })
}

// Titles and credits are new in the first episode only.
fn stock(shots: [Shot], episode_index: Int) -> List<Shot> {
  if episode_index == 0 { shots.list() } else { again(shots) }
}

pub fn Series.original_list(self) -> Text { write_list(@original, original_frame_rate) }

pub fn Series.recut_list(self) -> Text { write_list(@recut, recut_frame_rate) }

// Writes a list as a cut detector would. It places each cut on a grid of 30 frames a second, so the
// two editions' lengths never agree exactly.
fn write_list(episodes: [List<Shot>], frame_rate: F64) -> Text {
  var text = ""
  for i, shots in episodes {
    text.add("Episode {i + 1}\n")
    var frames = 0, last_cut = 0.0
    for scene in shots.chunks_by(shot => shot.scene) {
      text.add("# {scene[0].scene}\n")
      for shot in scene {
        frames += shot.frames
        cut = (F64(frames) / frame_rate * 30.0).round() / 30.0
        text.add("{(cut - last_cut).to_fixed(2)} ")
        last_cut = cut
      }

      text.add("\n")
    }

    text.add("\n")
  }

  text
}
