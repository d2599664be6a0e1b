import random

import ../shot_list
import ../tests/helpers/footage { Listing, shoot }
import ../wording

// What comes between two scenes that stay in place.
type Edit = cut | moved | moved_with_a_cut

// The story's scenes are numbered from 0, and the near edition has them all in order. The far one
// has its `opening`, what stays, and then its `ending`.
type Recut {
  scene_count: Int = 0,
  opening: List<Int> = [],
  stays: List<Int> = [],
  ending: List<Int> = [],

  // For each cut, the scene that it should be placed after, if any.
  places: List<Int?> = [],
}

fn Recut.next_scene(edit self) -> Int {
  @scene_count += 1
  @scene_count - 1
}

// The scenes that move are put in reverse order, so that none seems to have stayed.
fn drawn(edit rng: random.Rng) -> Recut {
  var recut = Recut {}
  for slot in 0..=4 {
    for change in rng.sample(Edit.all, rng.between(0, 3)) {
      var scenes = [recut.next_scene()].list()
      if change == :cut {
        recut.places.push(recut.stays.last())
        continue
      }

      if change == :moved_with_a_cut {
        _ = recut.next_scene()
        recut.places.push(scenes[0])
        scenes.push(recut.next_scene())
      }

      edit moved = if slot < 2 { recut.ending } else { recut.opening }
      moved = scenes + moved
    }

    if slot == 4 { break }
    for _ in 0..4 { recut.stays.push(recut.next_scene()) }
  }

  recut
}

// Each scene is an episode of its own in the far edition, so a gap's episode tells which scene it's
// placed by. The seeds are fixed, so if this fails, the page has got worse.
test "a gap is placed where the story skips, or in the moved scene that it was cut from" {
  var rng = random.new(each(0..100))
  (recut, side) = (drawn(edit rng), each(Side.all))
  (scenes, order) = (shoot(edit rng, recut.scene_count), recut.opening + recut.stays + recut.ending)
  near = shot_list.read(Listing { episodes: [scenes.flatten()] }.text())
  far = shot_list.read(Listing { episodes: order.map(it => scenes[it]) }.text())
  analysis = if side == :theirs { Analysis(near, far) } else { Analysis(far, near) }
  expected = recut.places.map(place => {
    episode = far.episodes[order.find(place else recut.stays[0]) else panic("it wasn't cut")]
    if place is none { return "Before {wording.short_moment(far, episode.start)}" }
    "After {wording.short_moment(far, episode.end - 1)}"
  })

  expect only_in(analysis, side).places.map(row => row.elsewhere) == expected
}
