// Marks the answers against the truth, which is the footage that each shot was drawn from.
import ../../comparison { Class, Comparison, Side }
import ../../lookup
import ../../matching/matcher
import ../../sample/studio { Shot }
import ../../shot_list
import ./footage { Listing }

pub data Mistake { side: Side, place: Int, shot: Shot, class: Class }

pub fn wrong_answers(theirs: Listing, mine: Listing) -> List<Mistake> {
  comparison = matcher.compare(shot_list.read(theirs.text()), shot_list.read(mine.text()))
  wrong_answers_in(comparison, theirs.episodes.flatten(), mine.episodes.flatten())
}

// Asks about the middle of every shot, and names those whose answer isn't the truth.
pub fn wrong_answers_in(comparison: Comparison, theirs: [Shot], mine: [Shot]) -> List<Mistake> {
  var wrong = List<Mistake>()
  for side in Side.all {
    (here, there) = if side == :theirs { (theirs, mine) } else { (mine, theirs) }
    (edition, other) = (comparison.classed(side).listed, comparison.classed(side.other()).listed)
    shared = Set.of(there.map(shot => shot.footage))
    for i, shot in here {
      answer = lookup.translate(comparison, side, (edition.cuts[i] + edition.cuts[i + 1]) / 2)
      is_original_right = match answer.repeat_of {
        some(time) => shot.is_repeat and is_scene_of(here[edition.shot_at(time)], shot)
        none => not shot.is_repeat
      }

      is_outcome_right = match answer.outcome {
        :found(time) => is_scene_of(there[other.shot_at(time)], shot)
        :missing(_) => not shared.has(shot.footage)
      }

      if is_original_right and is_outcome_right { continue }
      wrong.push(Mistake { side, place: i, shot, class: comparison.classed(side).class_of(i) })
    }
  }

  wrong
}

fn is_scene_of(found: Shot, asked: Shot) -> Bool {
  found.footage == asked.footage and not found.is_repeat
}
