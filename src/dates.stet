// The wall-clock time of segments. #EXT-X-PROGRAM-DATE-TIME dates one segment, and players date
// the rest by their durations: on from the last date, or back from the first (RFC 8216, section
// 6.3.3).
import time
import ./seconds { Time }

// This counts nanoseconds, which a Moment doesn't, so that no rounding adds up over the segments.
pub type Date { nanos: i128 }

// Besides RFC 3339, encoders write an offset as +0100 or +01, or leave it out to mean UTC.
pub fn parse(text: Str) -> Date? {
  minutes = text.last_bytes(2)
  with_colon = "{text.trim_suffix(minutes)}:{minutes}"
  moment = try (time.parse(text)
    else time.parse(with_colon)
    else time.parse("{text}:00")
    else time.parse("{text}Z"))
  Date { nanos: i128(moment.micros()) * 1000 }
}

pub fn Date.plus(self, duration: Time) -> Date { Date { nanos: @nanos + duration.units } }
pub fn Date.minus(self, duration: Time) -> Date { Date { nanos: @nanos - duration.units } }

// Returns none outside the years 0 to 9999.
pub fn Date.moment(self) -> Moment? {
  moment = try Moment.checked_from_micros(try Int.of(@nanos / 1000))
  if time.min_millis <= moment.ms() <= time.max_millis { moment } else { none }
}

test "each way to write an offset is read" {
  text = "2027-01-07T"
    + each("12:00:00Z", "12:00:00.000", "13:00:00+01:00", "13:30:00.000+0130", "11:00:00-01")
  expect parse(text)?.moment() == time.parse("2027-01-07T12:00:00Z")
}

test "anything else isn't" {
  expect parse(each("", "é", "noon", "2027-01-07", "2027-01-07T12:00")) is none
}
