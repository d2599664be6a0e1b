import ../itinerary
import ../tests/helpers/editions { analyzed_numbered }
import ../tests/helpers/example { analyzed_example }

fn is_about(a: F64, b: F64) -> Bool { (a - b).abs() < 2.0 }

test "either edition can lead, and the other shows the same moment" {
  // This is 30 seconds into Market.
  expect is_about(centered(analyzed_example(), :theirs, 150_000.0, 60_000.0).mine.center, 86_400.0)
  expect is_about(centered(analyzed_example(), :mine, 86_400.0, 60_000.0).theirs.center, 150_000.0)
}

test "your edition waits at the seam while a cut scene goes by" {
  center = each(61_000.0, 90_000.0, 119_000.0)
  expect centered(analyzed_example(), :theirs, center, 60_000.0).mine.center == 57_600.0
}

test "a moved scene is followed only when it's large on screen" {
  // This is 30 seconds into Storm.
  expect is_about(centered(analyzed_example(), :theirs, 210_000.0, 60_000.0).mine.center, 374_400.0)
  expect centered(analyzed_example(), :theirs, 210_000.0, 400_000.0).mine.center < 230_400.0
}

test "a zoom holds the moment under the pointer" {
  analysis = analyzed_example()
  before = centered(analysis, :theirs, 240_000.0, 200_000.0)
  after = before.moved(analysis, :theirs, 0.8, 0.0, 2.0)
  expect after.span() == 100_000.0 and is_about(after.theirs.time_at(0.8), 300_000.0)
}

test "no gesture can lose an edition" (steps: List<(Side, u8, i8, u8)>) {
  analysis = analyzed_example()
  var frame = centered(analysis, :theirs, 0.0, 60_000.0)
  for (lead, position, slide, scale) in steps {
    frame = frame.moved(analysis, lead, F64(position) / 255.0, F64(slide) / 16.0, F64(scale) / 32.0)
    expect 20_000.0 <= frame.span() <= 500_000.0
    expect 0.0 < frame.theirs.center < 480_000.0 and 0.0 < frame.mine.center < 460_800.0
  }
}

test "showing a moment brings its whole answer on screen" {
  analysis = analyzed_example()
  spot = Spot {
    side: each(Side.theirs, Side.mine),
    time: each(0, 130_000, 210_000, 250_000, 460_000),
  }

  frame = showing(analysis, spot, 20_000.0)
  answer = analysis.translate(spot)
  expect frame.shows(spot)
  if answer.repeat_of is some(time) { expect frame.shows(Spot { ..spot, time }) }
  if answer.outcome is :found(time) { expect frame.shows(Spot { side: spot.side.other(), time }) }
}

// Their shots 21 to 40 are my last, from 376.92 s. Their trim is 44.24 s into those.
test "your edition waits where a shot's shared part ends while its trim goes by, even if it moved" {
  analysis = analyzed_numbered("1-100", "1-20 41-100 21-27 28=4.12 29-40")
  expect is_about(centered(analysis, :theirs, 140_000.0, 30_000.0).mine.center, 421_160.0)
}

test "showing a stretch brings all of it on screen, with its originals and its parts" (
  side: Side,
  a: u16,
  b: u16,
) {
  (analysis, start) = (analyzed_example(), 7 * Int(min(a, b)))
  plan = itinerary.of(analysis, side, Period { start, end: 7 * Int(max(a, b)) + 1 })
  frame = showing_stretch(analysis, plan, 20_000.0)
  for time in plan.stretch.start..plan.stretch.end by 500 {
    answer = analysis.translate(Spot { side, time })
    expect frame.shows(Spot { side, time })
      and frame.shows(Spot { side, time: answer.repeat_of else time })
    if answer.outcome is :found(there) {
      expect frame.shows(Spot { side: side.other(), time: there })
    }
  }
}

test "showing a stretch zooms out no further than it has to" {
  plan = itinerary.of(analyzed_example(), :theirs, Period { start: 310_000, end: 350_000 })
  expect 40_000.0 < showing_stretch(analyzed_example(), plan, 20_000.0).span() < 52_000.0
  expect showing_stretch(analyzed_example(), plan, 90_000.0).theirs
    == Lane { center: 330_000.0, span: 90_000.0 }
}
