// Simulated time, which is counted in minutes from the start and written as in 1d02h30m.

// When something happens, as a minute on the run's clock. It has no limit, since a run may go on
// past any time that a user can write.
pub type Time = Int

// How long something takes. The limit, which is over 8,000 years, keeps sums from overflowing.
pub type Span = Int where 0 <= it < 1 << 32

const hour = 60
const day = 24 * hour

// Reads days, hours and minutes, in that order. Any two of them may be left out. A Time is written
// as the Span since the start, so this reads both.
pub fn parse(text: Str) -> Span? {
  if text.is_empty() { return none }
  var rest = text, total = 0
  for (unit, size) in [("d", day), ("h", hour), ("m", 1)] {
    (digits, some(after)) = rest.cut_text(unit) else continue
    total += try Span.of(try digits.parse_digits(10)) * size
    rest = after
  }

  if rest.is_empty() { Span.of(total) } else { none }
}

pub fn format(time: Time) -> Text {
  minutes = time % hour
  hours = time % day / hour
  if time < hour { return "{minutes}m" }
  if time < day { return "{hours}h{minutes.zero_pad(2)}m" }
  "{time / day}d{hours.zero_pad(2)}h{minutes.zero_pad(2)}m"
}

test parse {
  "0m"          => 0
  "90m"         => 90
  "2h"          => 120
  "1d2h30m"     => 1590
  "1d5m"        => 1445
  "4294967295m" => 4_294_967_295
  "4294967296m" => none
  "4294967295d" => none
  ""            => none
  "5"           => none
  "h"           => none
  "-5m"         => none
  "5m2h"        => none
  "2h2h"        => none
}

test format {
  59   => "59m"
  60   => "1h00m"
  1439 => "23h59m"
  1445 => "1d00h05m"
}

test "a time reads back as it's written" (time: Span) { expect parse(format(time)) == time }
