fn two_episodes() -> Edition {
  var edition = Edition(Reel { number: 3, lengths: [4000, 2500] })
  scenes: List<Scene> = [Scene { name: "The ferry", shots: Span { from: 1, to: 2 } }]
  edition.add(Reel { number: 5, lengths: [1000, 3000, 2000], scenes })
  edition
}

test "episodes are laid end to end" {
  edition = two_episodes()
  expect edition.cuts == [0, 4000, 6500, 7500, 10_500, 12_500]
  expect edition.shot_at(6499) == 1 and edition.shot_at(6500) == 2
  expect edition.stamp_at(6499) == Stamp { episode: 3, offset: 6499 }
  expect edition.stamp_at(6500) == Stamp { episode: 5, offset: 0 }
}

test "a stamp has to be inside an episode" {
  edition = two_episodes()
  expect edition.time_of(Stamp { episode: 5, offset: 5999 }) == 12_499
  expect edition.time_of(Stamp { episode: 4, offset: 0 }) fails StampError.no_such_episode
  expect edition.time_of(Stamp { episode: 3, offset: 6500 }) fails StampError.past_the_end(6500)
}

test "only a named scene's shots have its name" {
  edition = two_episodes()
  expect edition.scene_name(3) == "The ferry"
  expect edition.scene_name(2) is none and edition.scene_name(4) is none
}

test "dividing an edition adds just the cuts that are inside its shots, and keeps its scenes" {
  edition = two_episodes().divided_at([9000, 1000, 4000, 9000, 0, -5, 12_500, 20_000])
  expect edition.cuts == [0, 1000, 4000, 6500, 7500, 9000, 10_500, 12_500]
  expect edition.episodes == two_episodes().episodes
  expect [3, 4, 5, 6].map(shot => edition.scene_name(shot) else "")
    == ["", "The ferry", "The ferry", ""]
}
