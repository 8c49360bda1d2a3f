// Lengths of time, in decimal so that adding up thousands of segments loses nothing.
import decimal

// This is about 31 years. It keeps the sum of any two times far from overflowing.
pub const max_seconds = 1_000_000_000

pub type Seconds = Decimal(9)
pub type Time = Seconds where 0 <= it <= 1_000_000_000

const places = 9

// Reads a playlist's decimal number, rounded to the nearest nanosecond. Encoders that print a float
// may write many more places than that.
pub fn parse(text: Str) -> Time? {
  if not text.bytes.all(byte => byte.is_digit() or byte == '.') { return none }
  rounded(text)
}

// Reads a number that may have a sign or an exponent, to the nearest nanosecond. A half goes away
// from zero, and it's the result that has to be in range. A float has too few digits to do this.
pub fn rounded(text: Str) -> Time? {
  number = try decimal.split(text)
  (digits, scale) = number.significant()
  extra_places = max(-scale - places, 0)
  if extra_places > digits.size { return 0 }  // It's less than a tenth of a nanosecond.

  kept = digits[..digits.size - extra_places]
  truncated = try decimal.from_digits(try "0{kept}".to_int(), scale + extra_places, places)
  carry = if digits.get(kept.size) is some('5'..='9') { 1 } else { 0 }
  nanoseconds = try truncated.checked_add(carry)
  Time.of(Seconds.units(if number.is_negative { -nanoseconds } else { nanoseconds }))
}

// Returns how far apart the earliest and the latest are.
pub fn spread(times: [Seconds]) -> Seconds {
  (some(low), some(high)) = (times.min(), times.max()) else return 0
  high - low
}

pub fn show(time: Seconds) -> Text { time.text().without_trailing_zeros() }

pub fn places_needed(time: Seconds) -> Int { show(time).cut('.').1?.size else 0 }

pub fn show_fixed(time: Seconds, shown_places: Int) -> Text {
  require max(places_needed(time), 1) <= shown_places <= places

  text = time.text()
  text[..text.size - (places - shown_places)]
}

test "a number is read to the nearest nanosecond" {
  expect parse("6") == 6
  expect parse("6.006000") == 6.006
  expect parse(".5") == 0.5
  expect parse("4.170833333333333") == 4.170833333
  expect parse("5.9999999995") == 6
  expect parse("{max_seconds}") == 1_000_000_000
}

test "anything but a plain number in range is refused" {
  expect parse(each("", ".", "-1", "+1", "1e3", "1.2.3", " 1", "1000000000.1", "9".repeat(30)))
    is none
}

test "a time reads back" (time: Time) { expect parse(show(time)) == time }
