// Where the stage is looking, and how it gets there.
import extra/gestures { Motion }

import ../analysis { Spot }
import ../clock
import ../comparison { Side }
import ../itinerary { Itinerary }
import ../library
import ./camera { Frame }

pub const episodes_span = 150 * clock.minute
pub const scenes_span = 24 * clock.minute

// How quickly the picture catches up with `target`, in milliseconds.
const glide_time = 90.0

pub var target = opening_frame()
pub var shown = @target

// The zoom that was last asked for. An answer may need a wider one, but only for as long as it's
// shown.
var chosen_span = opening_span()

// The stage is nearly as wide as the window, which is close enough to decide what there's room for.
pub var pixels = stage_pixels()

fn stage_pixels() -> F64 { F64(Window.size().0.clamp(240, 1600)) * 0.94 }

task follow_window {
  loop {
    await Window.wait_for(["resize"])
    @pixels = stage_pixels()
  }
}

task glide {
  run while @shown != @target

  is_instant = Window.matches_media("(prefers-reduced-motion: reduce)")
  var last_frame = await Window.next_frame()
  loop {
    now = await Window.next_frame()
    fraction = if is_instant { 1.0 } else { 1.0 - ((last_frame - now) / glide_time).exp() }
    @shown = @shown.toward(@target, fraction)
    last_frame = now
  }
}

fn opening_span() -> F64 {
  F64(if stage_pixels() < 700.0 { scenes_span } else { episodes_span })
}

fn opening_frame() -> Frame {
  camera.showing(library.analysis, library.analysis.opening_spot(), opening_span())
}

pub fn start_over() {
  (@target, @chosen_span) = (opening_frame(), opening_span())
  @shown = @target
}

pub fn show(spot: Spot) {
  @target = camera.showing(library.analysis, spot, @chosen_span)
}

pub fn show_stretch(plan: Itinerary) {
  @target = camera.showing_stretch(library.analysis, plan, @chosen_span)
}

pub fn zoom_to(span: F64, spot: Spot) {
  @chosen_span = span
  @target = camera.centered(library.analysis, spot.side, F64(spot.time), span)
}

pub fn scroll_to(side: Side, time: F64) {
  @target = camera.centered(library.analysis, side, time, @target.span())
}

// Follows a key or a button. `width` is the stage's, in the motion's units.
pub fn glide_by(lead: Side, motion: Motion, width: F64) {
  @target = @target.moved(library.analysis, lead, motion.x / width, motion.dx / width, motion.scale)
  if motion.scale != 1.0 { @chosen_span = @target.span() }
}

// Follows a hand. The strip that's held keeps up with it exactly. The other goes along, and glides
// over whatever it has to skip.
pub fn drag(lead: Side, motion: Motion, width: F64) {
  before = @shown
  @target = before
  glide_by(lead, motion, width)
  @shown = before.carried_by(lead, @target.lane(lead))
}
