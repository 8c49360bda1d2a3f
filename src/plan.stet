// The plan: a JSON file that lists the quality levels and what to join.
import decimal
import format
import json { Json }
import ./ad_breaks { Request }
import ./boundaries { Position, Window }
import ./seconds { Time, max_seconds }
import ./slots { MaxLength }

// A level's name is also the name of its joined playlist.
type LevelName = Text where is_level_name(it), "has to be letters, digits, and . - _ or @"
type Levels = List<LevelName> where it.size > 0, "can't be empty"
type Pieces = List<Playlists> where it.size > 0, "can't be empty"

// Where each level's playlist is: a path with {level} in it, or a path for each level by name.
pub type Playlists = pattern(Text) | by_level(Map<Text, Text>)

// A time that may be written with any number of places, as a script's floats are. A plain Time's
// reader would refuse more than nine.
pub data Rounded { time: Time }

pub Rounded is Json {
  fn put_to(self, edit out: json.Out, _: format.Levels) {
    out.put_json((edit text) => text.add(seconds.show(@time)))
  }

  fn get_from<I: format.Reader of json.In>(edit input: I, _: format.Levels) -> Rounded? {
    // The number may be in quotes.
    text = try input.json(value => some(json.unquote(value) else Text(value)))
    number = try input.read_or_unfit(json.Number.of(text), "must be a number")
    Rounded { time: try input.read_or_unfit(seconds.rounded(number.source), out_of_range) }
  }
}

// A number of pieces. A script may write it as 2.0, which a plain Int's reader would refuse.
pub data Whole { count: Size }

pub Whole is Json {
  fn put_to(self, edit out: json.Out, _: format.Levels) {
    out.put_json((edit text) => text.add_int(@count))
  }

  fn get_from<I: format.Reader of json.In>(edit input: I, _: format.Levels) -> Whole? {
    text = try input.json(value => some(Text(value)))
    Whole { count: try input.read_or_unfit(whole_number(text), not_a_piece) }
  }
}

fn whole_number(text: Str) -> Size? { Size.of(try decimal.read(text, 0)) }

// A break has either `at` or `after`, which `parse` checks.
pub data Break {
  at: Rounded? = none,
  early: Rounded? = none,
  late: Rounded? = none,
  after: Whole? = none,
  required: Bool = false,
  slot: Rounded? = none,
  playlists: Playlists,
}

// The default tolerance allows for a frame or two of video or audio.
pub data Plan {
  levels: Levels,
  pieces: Pieces,
  breaks: List<Break> = [],
  tolerance: Rounded = Rounded { time: 0.1 },
  early: Rounded? = none,
  late: Rounded? = none,
  spacing: Rounded = Rounded { time: 0 },
}

pub Playlists is Json { tag = :untagged }
pub Break is Json { null_is_none = false }
pub Plan is Json { null_is_none = false }

pub data Invalid { message: Text }

const out_of_range = "must be 0 to {max_seconds}"
const not_a_piece = "must be a whole number from 0 to the number of pieces"
const placeholder = "\{level}"
const name_chars = ascii_set_where(c => c.is_letter() or c.is_digit() or c is '.' | '-' | '_' | '@')

fn is_level_name(name: Str) -> Bool {
  not name.is_empty() and name.bytes.skip(0, name_chars) == name.size
}

pub fn parse(source: [u8]) -> Plan {
  plan = json.decode_strict<Plan>(source) catch e { fail Invalid { message: "{e}" } }

  // Some disks ignore case, and would take two such names for the same file.
  var seen = Set<Text>()
  for level in plan.levels {
    if not seen.add(level.lower_ascii()) {
      fail Invalid { message: "level {level} is listed twice" }
    }
  }

  for at, piece in plan.pieces { piece.check("piece {at + 1}", plan.levels) }
  for at, entry in plan.breaks {
    entry.check_position("breaks[{at}]", plan.pieces.size)
    entry.playlists.check("break {at + 1}", plan.levels)
  }

  plan
}

// Returns what each break asks for, with the defaults filled in.
pub fn Plan.requests(self) -> List<Request> {
  claim result.size == @breaks.size and every at, entry in @breaks {
    result[at].is_required == entry.required and match result[at].position {
      :after(count) => entry.after?.count == count
      :at(window) => entry.at?.time == window.wanted
        and window.early == (entry.early?.time else @early?.time else @tolerance.time)
        and window.late == (entry.late?.time else @late?.time else @tolerance.time)
    }
  }

  claim every at, entry in @breaks {
    result[at].max_length?.units == entry.slot.map(slot => slot.time.units + @tolerance.time.units)
  }

  @breaks.map(entry => Request {
    position: @position_of(entry),
    is_required: entry.required,
    max_length: entry.slot.map(slot => MaxLength(slot.time + @tolerance.time)),
  })
}

fn Plan.position_of(self, entry: Break) -> Position {
  if entry.after is some(after) { return :after(after.count) }
  at = entry.at else panic("a break has `at` or `after`")
  :at(Window {
    wanted: at.time,
    early: (entry.early else @early else @tolerance).time,
    late: (entry.late else @late else @tolerance).time,
  })
}

// `place` is the break's path in the plan, as the JSON reader would give it.
fn Break.check_position(self, place: Str, piece_count: Size) {
  if (@at is none) == (@after is none) {
    fail Invalid { message: "\"{place}\": must have exactly one of \"at\" and \"after\"" }
  }

  after = @after else return
  if @early is not none or @late is not none {
    fail Invalid { message: "\"{place}\": can't have \"early\" or \"late\" with \"after\"" }
  }

  if after.count > piece_count { fail Invalid { message: "\"{place}.after\": {not_a_piece}" } }
}

fn Playlists.check(self, label: Str, levels: [LevelName]) {
  match self {
    :pattern(path) => if levels.size > 1 and not path.contains(placeholder) {
      fail Invalid { message: "{label} needs {placeholder} in its path, or a path for each level" }
    }
    :by_level(paths) => for name, _ in paths {
      if not levels.any(level => level == name) {
        fail Invalid { message: "{label} names {name}, which isn't a level" }
      }
    }
  }
}

// Returns none if the plan has no playlist for this level.
pub fn Playlists.path_for(self, level: Str) -> Text? {
  match self {
    :pattern(path) => path.replace(placeholder, level)
    :by_level(paths) => paths.get(level)
  }
}
