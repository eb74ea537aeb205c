// A time in an episode, as people read and type it.
pub data Timestamp { ms: u32 }

pub Timestamp is Shown {
  fn text(self) -> Text {
    seconds = Int(@ms) / 1000
    clock = [seconds / 3600, seconds / 60 % 60, seconds % 60].map(part => part.zero_pad(2))
    "{clock.join(":")}.{(Int(@ms) % 1000).zero_pad(3)}"
  }
}

// As show notes write it: M:SS, or H:MM:SS from one hour, with .mmm unless that's zero.
pub fn Timestamp.short_text(self) -> Text {
  (seconds, fraction) = (Int(@ms) / 1000, Int(@ms) % 1000)
  (hours, minutes) = (seconds / 3600, seconds / 60 % 60)
  first = if hours > 0 { "{hours}:{minutes.zero_pad(2)}" } else { "{minutes}" }
  clock = "{first}:{(seconds % 60).zero_pad(2)}"
  if fraction == 0 { clock } else { "{clock}.{fraction.zero_pad(3)}" }
}

pub Timestamp is FromText {
  misfit = "has to be a time such as 90, 1:30 or 1:02:03.450, up to 1193:02:47.295"

  // Reads [[HOURS:]MINUTES:]SECONDS[.FRACTION]. Only the first number may be 60 or more.
  fn read(text: Str) -> Timestamp? {
    (clock, fraction) = text.cut('.')
    var seconds: u32 = 0
    for position, digits in clock.split(':').list() {
      number = try u32.of(try digits.parse_digits(10))
      if position > 2 or (position > 0 and number >= 60) { return none }
      seconds = try u32.of(Int(seconds) * 60 + number)
    }

    ms = if fraction is some(digits) { try fraction_in_ms(digits) } else { 0 }
    Timestamp { ms: try u32.of(Int(seconds) * 1000 + ms) }
  }
}

// A fraction that's finer than a millisecond can't be stored, so it's refused and not rounded.
fn fraction_in_ms(digits: Str) -> u16? {
  if not 1 <= digits.size <= 3 { return none }
  u16.of(try digits.pad_end(3, '0').parse_digits(10))
}

expect Timestamp { ms: 3_723_045 }.text() == "01:02:03.045"
expect Timestamp { ms: 3_599_050 }.short_text() == "59:59.050"
expect Timestamp { ms: 3_600_000 }.short_text() == "1:00:00"
expect Timestamp.read("90")?.ms == 90_000
expect Timestamp.read("90:01.5")?.ms == 5_401_500
expect Timestamp.read("1193:02:47.295")?.ms == 0xffff_ffff

test "what isn't a time is refused" {
  for text in ["", "-1", "+1", "1.", ".5", "1.2345", "1:60", "1::2", "1:2:3:4", "1193:02:47.296"] {
    expect Timestamp.read(text) is none
  }
}

test "a time can be typed as it's shown" (time: Timestamp) {
  expect Timestamp.read(time.text()) == time
  expect Timestamp.read(time.short_text()) == time
}
