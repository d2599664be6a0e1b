// What the stage shows.
import ../analysis { Spot }
import ../comparison { Side }
import ../itinerary { Itinerary }
import ../library
import ../marker
import ./camera { Frame, Lane }
import ./labels
import ./shapes { Layer, Layout }

const layout = Layout { height: 340.0, gap: 148.0, strip: 40.0 }

pub view Picture(frame: Frame, pixels: F64) {
  <div class="picture" style.height="{layout.height}px" aria-hidden="true">
    <svg viewBox="0 0 {shapes.width} {layout.height}" preserveAspectRatio="none">
      <g class="ribbons"><Layers layers={shapes.ribbons(library.analysis, frame, layout)}/></g>
      <g class="wedges"><Layers layers={shapes.wedges(library.analysis, frame, layout)}/></g>
      if pixels_per_shot(:theirs, frame.theirs, pixels) >= 7.0 {
        <path class="threads" d={shapes.threads(library.analysis, frame, layout)}/>
      }
      for side in Side.all {
        <Strip side={side} lane={frame.lane(side)} pixels={pixels}/>
      }
      if marker.problem is none {
        if marker.plan is some(plan) {
          <StretchMarks frame={frame} plan={plan}/>
        } else {
          <MarkerLines frame={frame}/>
        }
      }
    </svg>
    for side in Side.all {
      <Labels side={side} lane={frame.lane(side)} pixels={pixels}/>
    }
    if marker.problem is none and marker.plan is none { <MarkerPins frame={frame}/> }
  </div>
}

pub view Layers(layers: List<Layer>) {
  for layer in layers { <path class="tone-{layer.tone.name}" d={layer.path}/> }
}

view Strip(side: Side, lane: Lane, pixels: F64) {
  live room = pixels_per_shot(side, lane, pixels)
  live is_detailed = @room >= 0.5

  <g class="strip {side.name}" class.detailed={@is_detailed} class.close={@room >= 3.0}>
    <g class="blocks"><Layers layers={shapes.blocks(library.analysis, side, lane, layout)}/></g>
    if @is_detailed {
      <g class="bars"><Layers layers={shapes.bars(library.analysis, side, lane, layout)}/></g>
    }
    <path class="arcs tone-recap" d={shapes.recap_arcs(library.analysis, side, lane, layout)}/>
  </g>
}

// This goes by the edition's average shot, so that the look depends on the zoom and not on the
// scene.
fn pixels_per_shot(side: Side, lane: Lane, pixels: F64) -> F64 {
  edition = library.analysis.classed(side).listed
  F64(edition.length()) / F64(edition.shot_count()) / lane.span * pixels
}

view Labels(side: Side, lane: Lane, pixels: F64) {
  <div class="labels {side.name}" style.height="{layout.y(:theirs)}px">
    for label in labels.ticks(library.analysis, side, lane, pixels) {
      <span class="tick" style.left="{label.left}%">{label.text}</span>
    }
    for label in labels.episodes(library.analysis, side, lane, pixels) {
      <span class="episode" class.begun={label.left == 0.0} style.left="{label.left}%">
        <b>{label.text}</b>
      </span>
    }
    for callout in labels.callouts(library.analysis, side, lane, pixels) {
      <span class="callout tone-{callout.tone.name}" style.left="{callout.left}%">
        <i>{callout.title}</i>
        <small>{callout.detail}</small>
      </span>
    }
  </div>
}

// The marker's answer is traced from the moment that was asked about, by way of its original if
// it's a repeat. A missing moment leads nowhere, so its two neighbors are traced instead.
view MarkerLines(frame: Frame) {
  live side = marker.spot.side
  live original = marker.answer.repeat_of else marker.spot.time
  live near = frame.lane(@side)

  fn across(here: Int, there: Int) -> Text {
    far = frame.lane(@side.other())
    shapes.thread(
      shapes.x_of(@near, here),
      layout.y(@side),
      shapes.x_of(far, there),
      layout.y(@side.other()),
    )
  }

  if marker.answer.repeat_of is some(time) {
    <path
      class="trace"
      d={shapes.arc(layout, @side, shapes.x_of(@near, marker.spot.time), shapes.x_of(@near, time))}
    />
  }
  match marker.answer.outcome {
    :found(there) => <path class="trace" d={across(@original, there)}/>
    :missing(around) => {
      if around.before is some(link) {
        <path class="trace neighbor" d={across(link.here, link.there)}/>
      }
      if around.after is some(link) {
        <path class="trace neighbor" d={across(link.here, link.there)}/>
      }
    }
  }
}

view StretchMarks(frame: Frame, plan: Itinerary) {
  <g class="stretch">
    <path class="legs" d={shapes.stretch_ribbons(plan, frame, layout)}/>
    <path class="trace" d={shapes.stretch_arcs(plan, frame.lane(plan.side), layout)}/>
    for side in Side.all {
      <path
        class="band {side.name}"
        d={shapes.stretch_blocks(plan, side, frame.lane(side), layout)}
      />
    }
  </g>
}

view MarkerPins(frame: Frame) {
  <Pin frame={frame} spot={marker.spot}/>
  if marker.answer.repeat_of is some(time) {
    <Pin frame={frame} spot={Spot { ..marker.spot, time }}/>
  }
  if marker.answer.outcome is :found(time) {
    <Pin frame={frame} spot={Spot { side: marker.spot.side.other(), time }}/>
  }
}

view Pin(frame: Frame, spot: Spot) {
  live position = frame.lane(spot.side).position(spot.time)
  live top = min(layout.y(spot.side), layout.y(spot.side, layout.strip))

  if 0.0 <= @position <= 1.0 {
    <span
      class="pin {spot.side.name}"
      style.left="{@position * 100.0}%"
      style.top="{@top}px"
      style.height="{layout.strip}px"
    ></span>
  }
}
