// A model of a player, written from RFC 8216. It shares no code with the program.
import time

// What a player would fetch and how it would decode it, with every URI made absolute.
pub data Played {
  uri: Text,
  extinf: Text,
  range: (Int, Int)?,
  keys: List<Text>,
  init: Text?,
  init_keys: List<Text>,
  is_after_discontinuity: Bool,
  date: Moment?,  // It's none only if the whole playlist has no date.
  has_date_tag: Bool,
  bitrate: Int?,
}

fn attribute(line: Str, name: Str) -> Text? {
  items = try line.cut(':').1
  item = try items.split(',').first_where(each_item => each_item.starts_with("{name}="))
  item.trim_prefix("{name}=").replace("\"", "")
}

fn resolve(folder: Str, uri: Str) -> Text {
  if uri.contains("://") { return uri }

  var names = List<Text>()
  for name in "{folder}/{uri}".split('/') {
    if name == ".." { _ = names.pop() } else { names.push(name) }
  }

  names.join("/")
}

fn uri_in(line: Str, folder: Str) -> Text {
  resolve(folder, attribute(line, "URI") else panic("no URI"))
}

fn number(text: Str) -> Int { text.to_int() else panic("not a number") }

fn length_of(extinf: Str) -> Duration {
  seconds = extinf.trim_prefix("#EXTINF:").cut(',').0.to_float() else panic("not a duration")
  Duration.from_ms((seconds * 1000.0).round().to_int() else panic("too long"))
}

fn format_of(key: Str) -> Text { attribute(key, "KEYFORMAT") else "identity" }

// AES-128 always falls back on the sequence number (section 4.3.2.4). SAMPLE-AES does only with an
// identity key (section 5.2), since other formats bring their own IVs.
fn uses_sequence_number(key: Str) -> Bool {
  method = attribute(key, "METHOD")
  method == "AES-128" or (method == "SAMPLE-AES" and format_of(key) == "identity")
}

// An initialization section has no sequence number.
fn describe_keys(keys: [Text], folder: Str, sequence: Int?) -> List<Text> {
  keys
    .map(key => {
      method = attribute(key, "METHOD") else panic("no METHOD")
      implied = if uses_sequence_number(key) and sequence is some(n) { "0x{n.hex(32)}" } else { "" }
      "{format_of(key)} {method} {uri_in(key, folder)} {attribute(key, "IV") else implied}"
    })
    .sorted()
}

pub fn play(text: Str, folder: Str) -> List<Played> {
  var played = List<Played>(), sequence = 0, keys = List<Text>()
  var init: Text? = none, init_keys = List<Text>()
  var extinf = "", range: (Int, Int)? = none, is_after_discontinuity = false
  var date: Moment? = none, has_date_tag = false, bitrate: Int? = none
  for line in text.lines() {
    if line.strip_prefix("#EXT-X-MEDIA-SEQUENCE:") is some(value) {
      sequence = number(value)
    } else if line == "#EXT-X-KEY:METHOD=NONE" {
      keys.clear()
    } else if line.starts_with("#EXT-X-KEY:") {
      keys.retain(key => format_of(key) != format_of(line))
      keys.push(line)
    } else if line.starts_with("#EXT-X-MAP:") {
      init = "{uri_in(line, folder)} {attribute(line, "BYTERANGE") else ""}"
      init_keys = describe_keys(keys, folder, none)
    } else if line.strip_prefix("#EXT-X-BYTERANGE:") is some(value) {
      range = match value.cut('@') {
        (length, some(offset)) => (number(length), number(offset))
        (length, none) => {
          (last_length, last_offset) = played.last()?.range else panic("no range to follow")
          (number(length), last_offset + last_length)
        }
      }
    } else if line == "#EXT-X-DISCONTINUITY" {
      is_after_discontinuity = true
    } else if line.strip_prefix("#EXT-X-PROGRAM-DATE-TIME:") is some(value) {
      date = some(time.parse(value) else panic("not a date"))
      has_date_tag = true
    } else if line.strip_prefix("#EXT-X-BITRATE:") is some(value) {
      bitrate = number(value)
    } else if line.starts_with("#EXTINF:") {
      extinf = line
    } else if not line.starts_with("#") {
      played.push(Played {
        uri: resolve(folder, line),
        extinf,
        range,
        keys: describe_keys(keys, folder, sequence),
        init,
        init_keys,
        is_after_discontinuity,
        date,
        has_date_tag,
        bitrate,
      })

      date = date.map(start => start + length_of(extinf))
      sequence += 1
      range = none
      is_after_discontinuity = false
      has_date_tag = false
    }
  }

  // Segments before the first date count back from it (section 6.3.3).
  for at in reverse 1..played.size {
    if played[at - 1].date is none and played[at].date is some(end) {
      played[at - 1].date = end - length_of(played[at - 1].extinf)
    }
  }

  played
}
