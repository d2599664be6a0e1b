// A small pair of editions for tests, in which every scene lasts a minute. Mine runs 4% fast, so
// its minutes last 57.6 seconds.
//
//     theirs  Ep 1: Ferry, Pier, Market, Storm     Ep 2: a recap of Pier, Letter, Wedding, Goat
//     mine    Ep 1: Ferry, Market     Ep 2: a recap of Market, Letter, Wedding     Ep 3: Goat, Storm, Dream
import ../../analysis { Analysis }
import ../../shot_list
import ./lists { scaled, scene }
import ./outlines { passage_outline }

// Twelve shots that add up to a minute.
fn minute(number: Int) -> List<Int> {
  raw = scene(number, 12)
  lengths = raw[1..].map(length => length * 60_000 / raw.sum() / 25 * 25)
  [60_000 - lengths.sum()] + lengths
}

fn episode(number: Int, scenes: [(Str, Int)], thousandths: Int) -> Text {
  var text = "Episode {number}\n"
  for (name, footage) in scenes {
    lengths = scaled(minute(footage), thousandths).map(it => (F64(it) / 1000.0).to_fixed(3))
    text.add("# {name}\n{lengths.join(" ")}\n")
  }

  text
}

pub fn their_list() -> Text {
  episode(1, [("Ferry", 1), ("Pier", 2), ("Market", 3), ("Storm", 4)], 1000)
    + episode(2, [("", 2), ("Letter", 5), ("Wedding", 6), ("Goat", 7)], 1000)
}

pub fn my_list() -> Text {
  episode(1, [("", 1), ("", 3)], 960)
    + episode(2, [("", 3), ("", 5), ("", 6)], 960)
    + episode(3, [("", 7), ("", 4), ("Dream", 8)], 960)
}

pub fn analyzed_example() -> Analysis {
  Analysis(shot_list.read(their_list()), shot_list.read(my_list()))
}

test "the example is matched as its plan says" {
  expect passage_outline(analyzed_example().passages(:theirs))
    == "12 shared, 12 unique, 12 shared, 12 moved, 12 recap, 24 shared, 12 shared"
  expect passage_outline(analyzed_example().passages(:mine))
    == "12 shared, 12 shared, 12 recap, 24 shared, 12 shared, 12 moved, 12 unique"
}
