// Reads the tests' lists as editions, and compares or analyzes two of them just as they're given.
import ../../analysis { Analysis }
import ../../comparison { Comparison }
import ../../edition { Edition }
import ../../matching/matcher
import ../../sample/studio { Series }
import ../../shot_list
import ./lists { list_of, numbered }

// Each episode is given by its shots' lengths.
pub fn edition_of(episodes: [List<Int>]) -> Edition { shot_list.read(list_of(episodes)) }

pub fn compared(theirs: [List<Int>], mine: [List<Int>]) -> Comparison {
  matcher.compare(edition_of(theirs), edition_of(mine))
}

pub fn analyzed(theirs: [List<Int>], mine: [List<Int>]) -> Analysis {
  Analysis(edition_of(theirs), edition_of(mine))
}

// The edition is given by a plan, as `numbered` reads one.
pub fn numbered_edition(plan: Str) -> Edition { shot_list.read(numbered(plan)) }

pub fn analyzed_numbered(theirs: Str, mine: Str) -> Analysis {
  Analysis(numbered_edition(theirs), numbered_edition(mine))
}

// An invented series' original is theirs, and its recut is mine.
pub fn editions_of(series: Series) -> (Edition, Edition) {
  (shot_list.read(series.original_list()), shot_list.read(series.recut_list()))
}

pub fn compared_series(series: Series) -> Comparison {
  (theirs, mine) = editions_of(series)
  matcher.compare(theirs, mine)
}

pub fn analyzed_series(series: Series) -> Analysis {
  (theirs, mine) = editions_of(series)
  Analysis(theirs, mine)
}
