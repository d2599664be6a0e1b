// The whole series in miniature, which shows where the stage is looking and scrolls it.
import ../comparison { Side }
import ../library
import ./camera { Frame, Lane }
import ./picture { Layers }
import ./shapes { Layout }
import ./viewport

const layout = Layout { height: 40.0, gap: 22.0, strip: 9.0 }

// Here each edition fills the width, whatever its length.
fn whole(side: Side) -> Lane {
  length = F64(library.analysis.edition(side).length())
  Lane { center: length / 2.0, span: length }
}

live frame = Frame { theirs: whole(:theirs), mine: whole(:mine) }

pub view Overview() {
  var held: Side? = none

  fn scrub(event: PointerEvent) {
    side = @held else return
    viewport.scroll_to(side, whole(side).time_at(event.x / event.width))
  }

  fn hold(event: PointerEvent) {
    if event.button != 0 { return }
    @held = if event.y < event.height / 2.0 { :theirs } else { :mine }
    scrub(event)
  }

  <svg
    class="overview"
    viewBox="0 0 {shapes.width} {layout.height}"
    preserveAspectRatio="none"
    role="img"
    aria-label="The whole series"
    on.pointerdown={hold(event)}
    on.pointermove={scrub(event)}
    on.pointerup={@held = none}
    on.pointercancel={@held = none}
  >
    <g class="links">
      <Layers layers={shapes.ribbons(library.analysis, @frame, layout)}/>
      <Layers layers={shapes.wedges(library.analysis, @frame, layout)}/>
    </g>
    for side in Side.all {
      <g class="strips">
        <Layers layers={shapes.blocks(library.analysis, side, whole(side), layout)}/>
      </g>
    }
    <path class="window" d={shapes.window(@frame, viewport.shown, layout)}/>
  </svg>
}
