// Copies the answer as a sentence to send to the friends.
import icons { Icon }
import widgets/toasts

import ./analysis { Spot }
import ./clock
import ./comparison { Side }
import ./library
import ./marker

// The sentence is addressed to the friends, so their edition is "your" one.
fn owner(side: Side) -> Str {
  if side == :mine { "my" } else { "your" }
}

fn phrase(spot: Spot) -> Text {
  stamp = library.analysis.stamp(spot)
  "{owner(spot.side)} episode {stamp.episode} at {clock.text(stamp.offset)}"
}

fn sentence() -> Text {
  other = marker.spot.side.other()
  ending = match marker.answer.outcome {
    :found(time) if marker.answer.repeat_of is none => "is {phrase(Spot { side: other, time })}"
    :found(time) => "repeats {phrase(Spot { side: other, time })}"
    :missing(_) => "isn't in {owner(other)} edition"
  }

  "{library.title}: {phrase(marker.spot)} {ending}."
}

action copy_sentence() {
  skip if running

  text = sentence()
  if await Clipboard.write(text) {
    toasts.show("Copied “{text}”", kind: :success)
  } else {
    toasts.show("This browser wouldn't copy it. {text}", kind: :error)
  }
}

pub view CopyButton() {
  <button class="ghost small" on.click={copy_sentence()}>
    <Icon name={icons.message_circle}/>
    "Copy for the chat"
  </button>
}
