// The rows of the lists of what changed.
import csv
import fields

import ../analysis { Analysis, Spot }
import ../clock
import ../comparison { Classed, Side }
import ../edition { Edition, Span }
import ../passages { Kind, Passage }
import ../tally
import ../wording

// A table sorts by `order` and `length`, and shows `when` and a duration in their place.
pub data Change {
  side: Side,
  order: Text,
  middle: Int,
  scene: Text,
  when: Text,
  length: Int,
  elsewhere: Text,
}

pub Change is fields.Fields

pub fn Change.spot(self) -> Spot { Spot { side: @side, time: @middle } }

pub data Lack { places: List<Change>, trims: List<Change> }

// What one edition has and the other lacks, and where the other skips it.
pub fn only_in(analysis: Analysis, side: Side) -> Lack {
  spec classed = analysis.comparison.classed(side)
  spec places = analysis.passages(side).filter(passage => passage.kind == :unique)
  spec trims = analysis.passages(side).filter(passage => passage.kind == :trim)

  // There's a row for each unmatched passage, and together they're all that's unmatched.
  claim result.places.map(row => row.length)
    == places.map(it => classed.edition.length_of(it.shots))
  claim result.trims.map(row => row.length) == trims.map(it => classed.edition.length_of(it.shots))
  claim result.places.sum(row => row.length) + result.trims.sum(row => row.length)
    == tally.unmatched_in(classed, 0, classed.classes.size)

  proof gaps_add_up(classed, analysis.passages(side), analysis.passages(side).size)
  Lack { places: gaps(analysis, side, :unique), trims: gaps(analysis, side, :trim) }
}

fn gaps(analysis: Analysis, side: Side, kind: Kind) -> List<Change> {
  listed = analysis.passages(side).filter(passage => passage.kind == kind)
  unmoved = analysis.passages(side).filter(passage => passage.kind == :shared)
  changes(analysis, side, listed, passage => gap_in_other(analysis, side, unmoved, passage))
}

proof fn gaps_add_up(classed: Classed, all: [Passage], count: Int) {
  require passages.describes(all, classed) and 0 <= count <= all.size
  claim all[..count].filter(it => it.kind == :unique).sum(it => classed.edition.length_of(it.shots))
      + all[..count].filter(it => it.kind == :trim).sum(it => classed.edition.length_of(it.shots))
    == tally.unmatched_in(classed, 0, if count == 0 { 0 } else { all[count - 1].shots.to })

  if count == 0 { return }
  gaps_add_up(classed, all, count - 1)
  tally.all_or_nothing(classed, all[count - 1].shots.from, all[count - 1].shots.to)
}

// A gap is between its neighbors if the other edition has those together. Otherwise one of them has
// gone elsewhere, as credits do, and the gap is placed by the footage that hasn't.
fn gap_in_other(analysis: Analysis, side: Side, unmoved: [Passage], passage: Passage) -> Text {
  :missing(around) = analysis.translate(analysis.middle_of(side, passage.shots)).outcome
    else panic("an unmatched shot is missing")
  (classed, other) = (analysis.classed(side), analysis.classed(side.other()))
  if around.before is some(before)
      and around.after is some(after)
      and are_together(other, before.there, after.there) {
    return "After {wording.short_moment(other.edition, before.there)}"
  }

  earlier = unmoved.partition_point(it => it.shots.from < passage.shots.from)
  if unmoved[..earlier].last()?.counterpart(classed) is some(there) {
    return "After {wording.short_moment(other.edition, other.edition.cuts[there.to] - 1)}"
  }

  if unmoved[earlier..].first()?.counterpart(classed) is some(there) {
    return "Before {wording.short_moment(other.edition, other.edition.cuts[there.from])}"
  }

  "Nothing is shared"
}

// Whether the second moment follows the first, with nothing matched between their shots.
fn are_together(classed: Classed, first: Int, second: Int) -> Bool {
  (from, to) = (classed.edition.shot_at(first) + 1, classed.edition.shot_at(second))
  from <= to and not classed.classes[from..to].any(class => class is :matched(_))
}

pub fn moved(analysis: Analysis) -> List<Change> {
  changes(analysis, :theirs, analysis.moved_scenes(:theirs), passage => {
    direction = if analysis.is_delayed(:theirs, passage) { "Later" } else { "Earlier" }
    "{direction}, at {when_shown_elsewhere(analysis, :theirs, :mine, passage)}"
  })
}

pub fn recaps(analysis: Analysis, side: Side) -> List<Change> {
  changes(
    analysis,
    side,
    analysis.passages(side).filter(passage => passage.kind is :recap | :preview),
    passage => {
      "{if passage.kind == :recap { "Recap" } else { "Preview" }} of {when_shown_elsewhere(analysis, side, side, passage)}"
    },
  )
}

fn when_shown(edition: Edition, shots: Span) -> Text {
  wording.short_period(edition, edition.period_of(shots))
}

fn when_shown_elsewhere(
  analysis: Analysis,
  side: Side,
  other_side: Side,
  passage: Passage,
) -> Text {
  there = passage.counterpart(analysis.classed(side)) else panic("it isn't unmatched")
  when_shown(analysis.edition(other_side), there)
}

fn changes(
  analysis: Analysis,
  side: Side,
  listed: [Passage],
  elsewhere: fn(Passage) -> Text,
) -> List<Change> {
  listed.map(passage => Change {
    side,
    order: passage.shots.from.zero_pad(6),
    middle: middle_of(analysis, side, passage).time,
    scene: analysis.scene_name(side, passage.shots.middle())
      else size_of(analysis.classed(side), passage),
    when: when_shown(analysis.edition(side), passage.shots),
    length: analysis.edition(side).length_of(passage.shots),
    elsewhere: elsewhere(passage),
  })
}

// A scene that moved may have a trim in its very middle.
fn middle_of(analysis: Analysis, side: Side, passage: Passage) -> Spot {
  middle = analysis.middle_of(side, passage.shots)
  if passage.kind == :moved { analysis.beside_trim(middle) } else { middle }
}

// A shot that's partly shared counts as matched, so a remainder adds nothing to a place's shots.
fn size_of(classed: Classed, passage: Passage) -> Text {
  period = classed.edition.period_of(passage.shots)
  match passage.kind {
    :trim => "Part of a shot"
    :unique => classed.listed.count_within(period).with_noun("shot", "shots")
    else => classed.listed.shots_during(period).size().with_noun("shot", "shots")
  }
}

pub fn as_csv(list: [Change], when_title: Str, elsewhere_title: Str) -> Text {
  var writer = csv.Writer.for_people(',')
  writer.write_row(["Scene", when_title, "Seconds", elsewhere_title])
  for change in list {
    seconds = (F64(change.length) / F64(clock.second)).to_fixed(1)
    writer.write_row([change.scene, change.when, seconds, change.elsewhere])
  }

  writer.take_text()
}
