// The form that takes an episode and a time or a stretch, and its answer.
import icons { Icon }

import ./analysis { Spot }
import ./chat
import ./clock
import ./comparison { Side }
import ./edition { Period }
import ./itinerary { Itinerary }
import ./library
import ./lookup { Link, Neighbors }
import ./marker
import ./passages { Kind }
import ./wording

pub view Translator() {
  <section id="translator" class="translator" aria-label="Translate a time">
    <Question/>
    <button
      class="icon swap"
      aria-label="Swap the editions"
      data-tip="Ask from the other edition"
      on.click={marker.swap_sides()}
    >
      <Icon name={icons.arrow_right_left}/>
    </button>
    <div class="answer" role="status">
      if marker.problem is some(problem) {
        <p class="eyebrow">"In {wording.name(marker.spot.side.other())}"</p>
        <p class="problem">{problem}</p>
      } else if marker.plan is some(plan) {
        <StretchAnswer plan={plan}/>
      } else {
        <Answer/>
      }
    </div>
  </section>
}

view Question() {
  live side = marker.spot.side

  <form class="question" on.submit={marker.enter(marker.episode, marker.typed_time)}>
    <p class="eyebrow">"In {wording.name(@side)}"</p>
    <div class="fields">
      <label>
        "Episode"
        <select value={marker.episode} on.change={marker.enter(value, marker.typed_time)}>
          for episode in library.analysis.edition(@side).episodes {
            <option value="{episode.number}">"{episode.number}"</option>
          }
        </select>
      </label>
      <label>
        "Time"
        <input
          autocomplete="off"
          placeholder="23:14–25:40"
          aria-invalid={marker.problem is not none}
          value={marker.typed_time}
          on.input={marker.enter(marker.episode, value)}
        />
      </label>
    </div>
    <div class="examples">
      "Try"
      <Example label="a shared scene" side={:theirs} kind={:shared}/>
      <Example label="a cut one" side={:theirs} kind={:unique}/>
      <Example label="a moved one" side={:theirs} kind={:moved}/>
      <Example label="a recap" side={:mine} kind={:recap}/>
    </div>
  </form>
}

view Example(label: Str, side: Side, kind: Kind) {
  if library.analysis.example(side, kind) is some(passage) {
    <button
      type="button"
      class="small example tone-{wording.tone(side, kind).name}"
      on.click={marker.go_to(marker.as_typed(library.analysis.middle_of(side, passage.shots)))}
    >
      {label}
    </button>
  }
}

view Answer() {
  live side = marker.spot.side

  // A repeat is answered by its original.
  live original = Spot { side: @side, time: marker.answer.repeat_of else marker.spot.time }
  live passage = library.analysis.passage_at(@original)
  live scene =
    library.analysis.scene_name(@side, library.analysis.edition(@side).shot_at(@original.time))

  <div class="verdict tone-{wording.tone(@side, @passage.kind).name}">
    <p class="eyebrow">"In {wording.name(@side.other())}"</p>
    match marker.answer.outcome {
      :found(time) => <p class="headline">
        {wording.long_moment(library.analysis.edition(@side.other()), time)}
      </p>
      :missing(_) => <p class="headline">"This moment is missing"</p>
    }
    if @scene is some(name) { <p class="scene">{name}</p> }
    if marker.answer.repeat_of is not none { <RepeatNote original={@original}/> }
    match @passage.kind {
      :moved => {
        direction = if library.analysis.is_delayed(@side, @passage) { "later" } else { "earlier" }
        <p class="note">
          "This scene was moved. It comes {direction} in {wording.name(@side.other())}."
        </p>
      }
      :unique | :trim => <OnlyHere
        side={@side}
        period={library.analysis.edition(@side).period_of(@passage.shots)}
      />
      else => {}
    }
    <div class="share"><chat.CopyButton/></div>
  </div>
  if marker.answer.outcome is :missing(around) { <Survivors around={around}/> }
}

view RepeatNote(original: Spot) {
  <p class="note repeat">
    "You asked about {wording.repeat_of(library.analysis.passage_at(marker.spot).kind)} "
    <button class="link" on.click={marker.go_to(original)}>
      {wording.short_moment(library.analysis.edition(original.side), original.time)}
    </button>
    "."
  </p>
}

view StretchAnswer(plan: Itinerary) {
  live side = plan.side

  <div class="verdict">
    <p class="eyebrow">"In {wording.name(@side.other())}"</p>
    if plan.parts.is_empty() {
      <p class="headline tone-{wording.tone(@side, :unique).name}">"This stretch is missing"</p>
    } else {
      <ol class="parts" class.several={plan.parts.size > 1}>
        for i, part in plan.parts key i {
          <li class="tone-{wording.tone(@side, part.kind).name}">
            <p class="headline">
              {wording.long_period(library.analysis.edition(@side.other()), part.there)}
            </p>
            if wording.remark(part.kind) is some(remark) { <small>{remark}</small> }
          </li>
        }
      </ol>
      <p class="note">{wording.takes(plan)}</p>
    }
    for kind in Kind.all {
      <Originals side={@side} kind={kind} originals={plan.originals(kind)}/>
    }
    <div class="share"><chat.CopyButton/></div>
  </div>
  if not plan.gaps.is_empty() {
    <div class="gaps tone-{wording.tone(@side, :unique).name}">
      for i, gap in plan.gaps key i {
        <div class="gap">
          <div>
            if not plan.parts.is_empty() { <p class="eyebrow">"Missing"</p> }
            <OnlyHere side={@side} period={gap.here}/>
          </div>
          <Survivors around={gap.around}/>
        </div>
      }
    </div>
  }
}

view Originals(side: Side, kind: Kind, originals: List<Period>) {
  if not originals.is_empty() {
    <p class="note repeat">
      "It includes {wording.repeat_of(kind)} "
      for i, original in originals key i {
        if i > 0 { ", " }
        <button class="link" on.click={marker.go_to(Spot { side, time: original.start })}>
          {wording.short_period(library.analysis.edition(side), original)}
        </button>
      }
      "."
    </p>
  }
}

view OnlyHere(side: Side, period: Period) {
  when = wording.short_period(library.analysis.edition(side), period)

  <p class="note">"Only {wording.name(side)} has {when} ({clock.duration(period.length())})."</p>
}

view Survivors(around: Neighbors) {
  <div class="survivors">
    <Survivor
      title="Just before the gap"
      link={around.before}
      otherwise="Nothing earlier is shared"
    />
    <Survivor title="Just after the gap" link={around.after} otherwise="Nothing later is shared"/>
  </div>
}

view Survivor(title: Str, link: Link?, otherwise: Str) {
  live side = marker.spot.side

  if link is some(moment) {
    here = wording.short_moment(library.analysis.edition(@side), moment.here)
    there = wording.short_moment(library.analysis.edition(@side.other()), moment.there)
    <button class="plain survivor" on.click={marker.go_to(Spot { side: @side, time: moment.here })}>
      <small>{title}</small>
      <strong>{there}</strong>
      <small>"{here} in {if @side == :theirs { "theirs" } else { "yours" }}"</small>
    </button>
  } else {
    <p class="survivor"><small>{otherwise}</small></p>
  }
}
