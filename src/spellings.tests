// Ways to write a time in a plan. This starts from the rounded time and works back to a number that
// rounds to it, so it shares nothing with the code that rounds.

pub type Digit = Int where 0 <= it <= 9
pub type Exponent = Int where -30 <= it <= 30

pub table Mark | letter: Str | plus: Str {
  lower        | "e"         | ""
  upper        | "E"         | "+"
  padded       | "e"         | "+000"
}

// `extra` is the digits after the ninth place.
pub data Spelling {
  extra: List<Digit>,
  exponent: (Mark, Exponent)?,
  has_signed_zero: Bool,
  is_quoted: Bool,
}

pub fn Spelling.of(self, nanoseconds: Int) -> Text {
  var extra = @extra.map(digit => "{digit}").join(""), truncated = nanoseconds.abs()
  if extra >= "5" {
    // A half or more rounds away from zero, and so never to it.
    if truncated == 0 { extra.insert(0, "0") } else { truncated -= 1 }
  }

  sign = if nanoseconds < 0 or (nanoseconds == 0 and @has_signed_zero) { "-" } else { "" }
  var text = sign + with_point("{truncated}{extra}", 9 + extra.size + (@exponent?.1 else 0))
  if @exponent is some((mark, power)) {
    text.add("{mark.letter}{if power < 0 { "" } else { mark.plus }}{power}")
  }

  if @is_quoted { "\"{text}\"" } else { text }
}

// Writes the digits divided by ten to the power of `places`, with no leading zeros, as JSON asks.
fn with_point(digits: Str, places: Int) -> Text {
  padded = "0".repeat(max(places, 0)) + digits + "0".repeat(max(-places, 0))
  point = padded.size - max(places, 0)
  whole = padded[min(padded.bytes.skip(0, "0"), point - 1)..point]
  if places > 0 { "{whole}.{padded[point..]}" } else { whole }
}
