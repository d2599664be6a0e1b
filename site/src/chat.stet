// Copies the answer as a sentence to send to the friends.
import icons { Icon }
import widgets/toasts

import ./analysis { Spot }
import ./clock
import ./comparison { Side }
import ./edition { Period }
import ./itinerary { Itinerary }
import ./library
import ./marker
import ./passages { Kind }
import ./wording

// The sentence is addressed to the friends, so their edition is "your" one.
fn owner(side: Side) -> Str {
  if side == :mine { "my" } else { "your" }
}

fn phrase(spot: Spot) -> Text {
  moment = wording.long_moment(library.analysis.edition(spot.side), spot.time)
  "{owner(spot.side)} {moment.lower_ascii()}"
}

fn sentence() -> Text {
  other = marker.spot.side.other()
  ending = match marker.answer.outcome {
    :found(time) if marker.answer.repeat_of is none => "is {phrase(Spot { side: other, time })}"
    :found(time) => "repeats {phrase(Spot { side: other, time })}"
    :missing(_) => "isn't in {owner(other)} edition"
  }

  "{library.title}: {phrase(marker.spot)} {ending}."
}

fn period_phrase(side: Side, period: Period) -> Text {
  "{owner(side)} {wording.long_period(library.analysis.edition(side), period).lower_ascii()}"
}

fn stretch_sentences(plan: Itinerary) -> Text {
  (side, other) = (plan.side, plan.side.other())
  parts = plan.parts.map(part => {
    place = period_phrase(other, part.there)
    if wording.remark(part.kind) is some(remark) { "{place} ({remark})" } else { place }
  })

  ending = if parts.is_empty() {
    "isn't in {owner(other)} edition."
  } else {
    "is {parts.join(", then ")}. {wording.takes(plan)}"
  }

  var text = "{library.title}: {period_phrase(side, plan.stretch)} {ending}"
  for kind in Kind.all {
    originals =
      plan.originals(kind).map(it => wording.short_period(library.analysis.edition(side), it))
    if originals.is_empty() { continue }
    text.add(" It includes {wording.repeat_of(kind)} {owner(side)} {originals.join(", ")}.")
  }

  for gap in plan.gaps {
    if gap.here == plan.stretch { continue }
    (place, length) = (period_phrase(side, gap.here), clock.duration(gap.here.length()))
    text.add(" Missing from {owner(other)} edition: {place} ({length}).")
  }

  text
}

action copy_sentence() {
  skip if running

  text = if marker.plan is some(plan) { stretch_sentences(plan) } else { sentence() }
  if await Clipboard.write(text) {
    toasts.show("Copied “{text}”", kind: :success)
  } else {
    toasts.show("This browser wouldn't copy it. {text}", kind: :error)
  }
}

pub view CopyButton() {
  <button class="ghost small" on.click={copy_sentence()}>
    <Icon name={icons.message_circle}/>
    "Copy for the chat"
  </button>
}
