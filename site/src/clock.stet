// Reads and writes times as a video player shows them. Every time is in milliseconds.

pub const second = 1000
pub const minute = 60 * second
pub const hour = 60 * minute

// Reads "754", "12:34" or "1:02:34", any of which may end in a fraction such as ".5".
pub fn read(text: Str) -> Int? {
  claim if result is some(time) { time >= 0 }

  (whole, fraction) = text.cut('.')
  parts = whole.split(':').list()
  if parts.size > 3 { return none }

  var seconds = 0
  for i, part in parts {
    number = try read_digits(part)
    if i > 0 and (part.size != 2 or number >= 60) { return none }
    seconds = seconds * 60 + number
  }

  seconds * second + try read_fraction(fraction else "0")
}

// Nine digits are more than any time needs, and can't overflow.
fn read_digits(text: Str) -> Int? {
  claim if result is some(number) { number >= 0 }

  if text.size > 9 { return none }
  text.parse_digits(10)
}

// Returns the digits after a decimal point, to the nearest millisecond. Always rounding down would
// add up over an episode's shots.
fn read_fraction(digits: Str) -> Int? {
  if digits.is_empty() or not digits.bytes.all(byte => byte.is_digit()) { return none }
  tenths_of_a_millisecond = try read_digits("{digits}000".first_bytes(4))
  (tenths_of_a_millisecond + 5) / 10
}

// Writes "4:07" or "1:02:34". Like a player, it rounds down.
pub fn text(time: Int) -> Text {
  (hours, minutes, seconds) = (time / hour, time / minute % 60, time / second % 60)
  if hours == 0 { return "{minutes}:{seconds.zero_pad(2)}" }
  "{hours}:{minutes.zero_pad(2)}:{seconds.zero_pad(2)}"
}

// Writes how long something lasts, such as "2 min 5 s", to the nearest second.
pub fn duration(length: Int) -> Text {
  if 0 < length < second / 2 { return "under 1 s" }
  seconds = (length + second / 2) / second
  parts = [(seconds / 3600, "h"), (seconds / 60 % 60, "min"), (seconds % 60, "s")]
  words = parts.filter(part => part.0 > 0).map(((count, unit)) => "{count} {unit}")
  if words.is_empty() { "0 s" } else { words.join(" ") }
}
