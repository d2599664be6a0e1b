// Reads a list of shot lengths, such as this one.
//
//     Episode 1
//     # The ferry
//     4.2 1.75 3.04
//     0:12.5, 6
//
// A line that begins with "#" names the shots that follow, until the next name or episode.
import ./clock
import ./edition { Edition, Length, Reel, Scene, Span }

// Matching more than this would keep the page busy for many seconds.
pub const most_shots = 100_000

pub type ListError =
  | no_shots
  | too_many_shots
  | bad_length(line: Int, word: Text)
  | unclear_comma(line: Int, word: Text)
  | bad_heading(line: Int)
  | episode_out_of_order(line: Int, previous: Int)
  | empty_episode(number: Int)

pub fn ListError.message(self) -> Text {
  match self {
    :no_shots => "There are no shot lengths here yet."
    :too_many_shots => "A list can have at most {most_shots.with_commas()} shots."
    :bad_length(line, word) => "Line {line}: “{word}” isn't a shot length in seconds, such as 4.2."
    :unclear_comma(line, word) => "Line {line}: is “{word}” one length or two? Use a point for decimals, or a space between lengths."
    :bad_heading(line) => "Line {line}: an episode begins with a line such as “Episode 3”."
    :episode_out_of_order(line, previous) =>
      "Line {line}: this episode needs a number above {previous}."
    :empty_episode(number) => "Episode {number} has no shots."
  }
}

pub fn read(text: Str, limit: Int = most_shots) -> Edition {
  var reader = Reader {}
  for index, line in (text.strip_prefix("\u{feff}") else text).lines() {
    reader.read_line(line.trim(), index + 1)
    if reader.shot_count > limit { fail ListError.too_many_shots }
  }

  reader.end_episode()
  reader.edition else fail ListError.no_shots
}

type Reader {
  edition: Edition? = none,
  shot_count: Int = 0,

  // The rest is about the episode that's being read.
  number: Int? = none,
  lengths: List<Length> = [],
  scenes: List<Scene> = [],
}

fn Reader.read_line(edit self, line: Str, line_number: Int) {
  if line.strip_prefix("#") is some(name) {
    @scenes.push(Scene {
      name: name.trim(),
      shots: Span { from: @lengths.size, to: @lengths.size },
    })
  } else if line.lower_ascii().strip_prefix("episode") is some(rest) {
    @start_episode(rest.trim(), line_number)
  } else {
    for word in line.replace(";", " ").words() {
      for length in read_lengths(word, line_number) { @add_shot(length) }
    }
  }
}

fn Reader.start_episode(edit self, digits: Str, line_number: Int) {
  number = digits.parse_digits(10) else fail ListError.bad_heading(line_number)
  if @number is some(previous) and number <= previous {
    fail ListError.episode_out_of_order(line_number, previous)
  }

  @end_episode()
  @number = number
}

fn Reader.add_shot(edit self, length: Length) {
  if @number is none { @number = 1 }
  @lengths.push(length)
  @shot_count += 1
  if edit @scenes.last() is some(scene) { scene.shots.to = @lengths.size }
}

fn Reader.end_episode(edit self) {
  scenes = replace(edit @scenes, []).filter(scene => not scene.name.is_empty())
  number = @number else return
  if @lengths.is_empty() { fail ListError.empty_episode(number) }
  reel = Reel { number, lengths: replace(edit @lengths, []), scenes }
  if edit @edition is some(edition) { edition.add(reel) } else { @edition = Edition(reel) }
}

// Commas separate lengths. But much of the world writes 4.2 as "4,2", and reading that as two shots
// would spoil the whole list without a sign, so it's refused.
fn read_lengths(word: Str, line_number: Int) -> List<Length> {
  parts = word.split(',').list().filter(part => not part.is_empty())
  if parts.size == 2 and not word.has('.') {
    fail ListError.unclear_comma(line_number, word.first_bytes(30))
  }

  parts.map(
    part => read_length(part) else fail ListError.bad_length(line_number, part.first_bytes(30))
  )
}

fn read_length(word: Str) -> Length? { Length.of(try clock.read(word)) }
