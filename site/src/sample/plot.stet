// The plot of an invented series, and what the recut did to it.

pub const title = "The Salt Letters"

// The series is made from random numbers. With this seed, no two shots are confused by chance.
pub const seed = 59

pub type Fate =
  | kept
  | cut
  | trimmed  // It loses its middle third.
  | delayed(scenes: Int)
  | added  // Only the recut has it.

// A scene worth naming. `place` counts the scenes before it in its original episode.
pub data Beat { episode: Int, place: Int, fate: Fate, name: Text }

fn beat(episode: Int, place: Int, fate: Fate, name: Str) -> Beat {
  Beat { episode, place, fate, name }
}

pub const beats: List<Beat> = [
  beat(1, 0, :kept, "A sack of letters washes ashore"),
  beat(1, 9, :cut, "The islanders vote on the broken bell"),
  beat(1, 16, :trimmed, "Hae-won misses the last ferry"),
  beat(2, 5, :cut, "Grandmother teaches Hae-won to dive"),
  beat(2, 12, :delayed(6), "Do-yun hides the blue envelope"),
  beat(3, 7, :trimmed, "Karaoke with the harbor police"),
  beat(3, 14, :cut, "Min-jae rehearses a proposal to a goat"),
  beat(4, 3, :added, "A walk along the sea wall"),
  beat(4, 11, :cut, "The postmaster's ledger from 1987"),
  beat(5, 6, :trimmed, "Making kimchi for the whole village"),
  beat(5, 17, :delayed(9), "Chairman Baek burns a photograph"),
  beat(6, 8, :cut, "Yu-ri's night shift at the clinic"),
  beat(6, 15, :trimmed, "The typhoon cuts the power"),
  beat(7, 3, :delayed(7), "The letter with no stamp"),
  beat(7, 8, :cut, "One umbrella on the pier"),
  beat(7, 14, :kept, "Do-yun reads the last page aloud"),
  beat(7, 17, :trimmed, "Soju and confessions in the orange tent"),
  beat(8, 5, :added, "Hae-won's dream of the city"),
  beat(8, 12, :cut, "The rite for the drowned"),
  beat(9, 4, :trimmed, "A board meeting in Seoul"),
  beat(9, 13, :delayed(26), "Who really wrote the letters"),
  beat(10, 10, :cut, "Grandmother sells her diving weights"),
  beat(11, 2, :cut, "Min-jae and Yu-ri are locked in the lighthouse"),
  beat(11, 15, :trimmed, "The search along the salt flats"),
  beat(12, 7, :added, "Do-yun repaints the ferry"),
  beat(12, 12, :cut, "The chairman eats alone"),
  beat(13, 5, :delayed(8), "A voice on the old cassette"),
  beat(13, 18, :trimmed, "First snow on the island"),
  beat(14, 9, :cut, "Hae-won writes back"),
  beat(15, 6, :trimmed, "The hearing at the county office"),
  beat(15, 13, :cut, "The goat attends the wedding"),
  beat(16, 11, :cut, "Three years later"),
  beat(16, 19, :kept, "The last letter is delivered"),
]

// The other scenes are named for who is in them, and where.
pub const casts: List<Text> = [
  "Hae-won and Do-yun", "Hae-won alone", "Grandmother and Hae-won", "Min-jae and Yu-ri",
  "Do-yun and his father", "The postmaster", "Chairman Baek", "The divers",
]

pub const places: List<Text> = [
  "on the ferry", "at the post office", "at the lighthouse", "in the fish market",
  "on the salt flats", "at the bus stop", "in the noodle shop", "on the rooftop", "at the harbor",
]
