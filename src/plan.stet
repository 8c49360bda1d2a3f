// The plan: a JSON file that lists the quality levels and what to join.
import format
import json { Json }
import ./boundaries { Window }
import ./join { Request }
import ./seconds { Time, max_seconds }

// A level's name is also the name of its joined playlist.
type LevelName = Text where is_level_name(it), "has to be letters, digits, and . - _ or @"
type Levels = List<LevelName> where it.size > 0, "can't be empty"
type Pieces = List<Playlists> where it.size > 0, "can't be empty"

// Where each level's playlist is: a path with {level} in it, or a path for each level by name.
pub type Playlists = pattern(Text) | by_level(Map<Text, Text>)

// A time that may be written with any number of places, as a script's floats are. A plain Time's
// reader would refuse more than nine.
pub data Rounded { time: Time }

pub Rounded is Json {
  fn put_to(self, edit out: json.Out, _: format.Levels) {
    out.put_json((edit text) => text.add(seconds.show(@time)))
  }

  fn get_from<I: format.Reader of json.In>(edit input: I, _: format.Levels) -> Rounded? {
    // The number may be in quotes.
    text = try input.json(value => some(json.unquote(value) else Text(value)))
    number = try input.read_or_unfit(json.Number.of(text), "must be a number")
    Rounded { time: try input.read_or_unfit(seconds.rounded(number.source), out_of_range) }
  }
}

pub data Break { at: Rounded, early: Rounded? = none, late: Rounded? = none, playlists: Playlists }

// The default tolerance allows for a frame or two of video or audio.
pub data Plan {
  levels: Levels,
  pieces: Pieces,
  breaks: List<Break> = [],
  tolerance: Rounded = Rounded { time: 0.1 },
  early: Rounded? = none,
  late: Rounded? = none,
}

pub Playlists is Json { tag = :untagged }
pub Break is Json { null_is_none = false }
pub Plan is Json { null_is_none = false }

pub data Invalid { message: Text }

const out_of_range = "must be 0 to {max_seconds}"
const placeholder = "\{level}"
const name_chars = ascii_set_where(c => c.is_letter() or c.is_digit() or c is '.' | '-' | '_' | '@')

fn is_level_name(name: Str) -> Bool {
  not name.is_empty() and name.bytes.skip(0, name_chars) == name.size
}

pub fn parse(source: [u8]) -> Plan {
  plan = json.decode_strict<Plan>(source) catch e { fail Invalid { message: "{e}" } }

  // Some disks ignore case, and would take two such names for the same file.
  var seen = Set<Text>()
  for level in plan.levels {
    if not seen.add(level.lower_ascii()) {
      fail Invalid { message: "level {level} is listed twice" }
    }
  }

  for at, piece in plan.pieces { piece.check("piece {at + 1}", plan.levels) }
  for at, entry in plan.breaks { entry.playlists.check("break {at + 1}", plan.levels) }
  plan
}

// Returns what each break asks for, with the defaults filled in.
pub fn Plan.requests(self) -> List<Request> {
  @breaks.map(entry => Request {
    window: Window {
      wanted: entry.at.time,
      early: (entry.early else @early else @tolerance).time,
      late: (entry.late else @late else @tolerance).time,
    },
  })
}

fn Playlists.check(self, label: Str, levels: [LevelName]) {
  match self {
    :pattern(path) => if levels.size > 1 and not path.contains(placeholder) {
      fail Invalid { message: "{label} needs {placeholder} in its path, or a path for each level" }
    }
    :by_level(paths) => for name, _ in paths {
      if not levels.any(level => level == name) {
        fail Invalid { message: "{label} names {name}, which isn't a level" }
      }
    }
  }
}

// Returns none if the plan has no playlist for this level.
pub fn Playlists.path_for(self, level: Str) -> Text? {
  match self {
    :pattern(path) => path.replace(placeholder, level)
    :by_level(paths) => paths.get(level)
  }
}
