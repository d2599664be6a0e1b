expect read("754") == 754_000
expect read("12:34") == 754_000
expect read("1:02:34") == 3_754_000
expect read("62:34") == 3_754_000
expect read("4.2") == 4200
expect read("0:04.04171") == 4042
expect read("59.9996") == 60_000

test "what isn't a time is refused" {
  for wrong in ["", ":", "12:", "12:5", "12:60", "-4", "+4", "4.", "1.2.3", "1:02:03:04", "4e3"] {
    expect read(wrong) is none
  }

  expect read("99999999999999999999") is none
}

expect text(0) == "0:00"
expect text(247_999) == "4:07"
expect text(3_754_000) == "1:02:34"

test "a written time reads back, to the second" (time: u32) {
  expect read(text(time)) == Int(time) / 1000 * 1000
}

expect duration(0) == "0 s"
expect duration(200) == "under 1 s"
expect duration(59_600) == "1 min"
expect duration(125_000) == "2 min 5 s"
expect duration(3_605_000) == "1 h 5 s"
