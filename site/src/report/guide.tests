import ../lists { list_of, scene }
import ../shot_list

fn broken_at(shots: [Int], place: Int) -> Text {
  list_of([scene(1, 20) + shots[..place], shots[place..] + scene(2, 20)])
}

test "you catch up in the episode that has their last moment, wherever each edition breaks off" {
  (theirs, mine) = ([9000, 2000, 7000], [4000, 5000, 3500, 2500, 3000])
  (their_break, my_break) = (each(0..=3), each(0..=5))
  analysis = Analysis(
    shot_list.read(broken_at(theirs, their_break)),
    shot_list.read(broken_at(mine, my_break)),
  )
  is_ahead = theirs[..their_break].sum() > mine[..my_break].sum()
  expect entries(analysis).map(it => it.caught_up else 0) == [if is_ahead { 2 } else { 1 }, 2]
}
