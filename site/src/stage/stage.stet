// The two editions as strips, joined by ribbons, to scroll, zoom and click.
import extra/gestures { Motion }
import extra/zoomable/buttons { Buttons }

import ../analysis { Spot }
import ../clock
import ../comparison { Side }
import ../library
import ../marker
import ../wording { Tone }
import ./camera
import ./overview { Overview }
import ./picture { Picture }
import ./viewport

// The whole series is wider than any list can be, and the camera stops at its ends.
table Zoom | label: Str | span: Int {
  series   | "Series"   | 100_000 * 24 * clock.hour
  episodes | "Episodes" | viewport.episodes_span
  scenes   | "Scenes"   | viewport.scenes_span
  shots    | "Shots"    | 4 * clock.minute
}

var pointers = gestures.Pointers.new()

// The edition whose half of the stage was last held.
var lead = Side.theirs
var hovered: (Side, F64)? = none

live marked = marker.plan?.middle() else marker.spot

// Zooming keeps the marker in view if it's there, and otherwise stays with what's in the middle.
live focus = if viewport.target.shows(@marked) {
  @marked
} else {
  camera.spot_near(library.analysis, @lead, viewport.target.lane(@lead).center)
}

fn side_under(event: PointerEvent) -> Side {
  if event.y < event.height / 2.0 { :theirs } else { :mine }
}

fn spot_at(side: Side, position: F64) -> Spot {
  camera.spot_near(library.analysis, side, viewport.shown.lane(side).time_at(position))
}

fn press(event: PointerEvent) {
  if event.button != 0 { return }
  if @pointers.count() == 0 { @lead = side_under(event) }
  @pointers.press(event)
}

fn move(event: PointerEvent) {
  if @pointers.move(event) is some(motion) { viewport.drag(@lead, motion, event.width) }
  @hovered = if event.touch or @pointers.count() > 0 {
    none
  } else {
    (side_under(event), event.x / event.width)
  }
}

fn lift(event: PointerEvent) {
  if @pointers.lift(event) {
    marker.place(marker.as_typed(spot_at(@lead, event.x / event.width)))
  }
}

// A plain turn of the wheel is left to scroll the page.
fn turn_wheel(event: PointerEvent) {
  var motion = gestures.wheel(event)
  if event.shift and motion.dx == 0.0 { (motion.dx, motion.dy) = (motion.dy, 0.0) }
  if not event.ctrl and not event.meta and motion.dx.abs() <= motion.dy.abs() { return }
  event.prevent_default()
  @lead = side_under(event)
  viewport.drag(@lead, motion, event.width)
}

fn press_key(event: KeyEvent) {
  if event.key == "Enter" { return marker.place(marker.as_typed(spot_at(@lead, 0.5))) }
  motion = gestures.key(event, viewport.pixels, 0.0) else return
  if motion.scale != 1.0 {
    zoom_by(motion.scale)
  } else if motion.dx != 0.0 {
    viewport.glide_by(@lead, motion, viewport.pixels)
  } else {
    return
  }

  event.prevent_default()
}

fn zoom_by(scale: F64) {
  x = viewport.target.lane(@focus.side).position(@focus.time)
  viewport.glide_by(@focus.side, Motion { x, y: 0.0, scale }, 1.0)
}

pub view Stage() {
  <section class="stage" aria-label="The two editions">
    <div class="bar">
      <Heading side={:theirs}/>
      <ZoomControls/>
    </div>
    <div
      class="screen"
      class.held={@pointers.count() > 0}
      tabindex="0"
      role="group"
      aria-label="Ribbons"
      aria-description="The left and right arrows scroll, + and - zoom, and Enter asks about the middle."
      on.pointerdown={press(event)}
      on.pointermove={move(event)}
      on.pointerup={lift(event)}
      on.pointercancel={@pointers.cancel(event)}
      on.pointerleave={@hovered = none}
      on.wheel={turn_wheel(event)}
      on.keydown={press_key(event)}
    >
      <Picture frame={viewport.shown} pixels={viewport.pixels}/>
    </div>
    <div class="bar">
      <Heading side={:mine}/>
      <Readout/>
    </div>
    <Overview/>
    <ul class="legend">
      for tone in Tone.all { <li class="tone-{tone.name}">{tone.label}</li> }
    </ul>
  </section>
}

view Heading(side: Side) {
  live edition = library.analysis.edition(side)

  <h2>
    "{side.title} "
    <small>
      "{@edition.episodes.size.with_noun("episode", "episodes")}, {clock.duration(@edition.length())}"
    </small>
  </h2>
}

view Readout() {
  <p class="readout">
    if @hovered is some((side, position)) {
      spot = spot_at(side, position)
      <strong>{wording.short_moment(library.analysis.edition(side), spot.time)}</strong>
      " {library.analysis.scene_name(side, library.analysis.edition(side).shot_at(spot.time)) else ""}"
    } else {
      "Drag to scroll, pinch or Ctrl + wheel to zoom, click to translate."
    }
  </p>
}

view ZoomControls() {
  live (narrowest, widest) =
    (camera.narrowest_span(library.analysis), camera.widest_span(library.analysis))
  live span = viewport.target.span()

  <div class="zoom">
    <div class="segmented" role="group" aria-label="Zoom">
      for zoom in Zoom.all if zoom == :series or F64(zoom.span) < @widest {
        <button
          class="small"
          aria-pressed={@span == min(F64(zoom.span), @widest)}
          on.click={viewport.zoom_to(F64(zoom.span), @focus)}
        >
          {zoom.label}
        </button>
      }
    </div>
    <Buttons
      can_zoom_in={@span > @narrowest}
      can_zoom_out={@span < @widest}
      on.zoom={zoom_by(value)}
    />
  </div>
}
