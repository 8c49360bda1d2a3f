// Reads the plan and the playlists that it names. No other input is ever opened.
import io
import system
import ./join { Level }
import ./plan { Plan, Playlists }
import ./playlist { Part, Playlist }
import ./reader
import ./uris

// Has a line for each problem, so that one run shows every job that has to be redone.
pub data Unusable { problems: List<Text> }

data BadPart { problem: Text }
data InOutputFolder {}

fn unusable(problem: Str) -> Unusable { Unusable { problems: [problem] } }

pub fn read_plan(file: Path) -> Plan {
  source = io.read(file) catch e { fail unusable(e.unquoted()) }
  plan.parse(source) catch e { fail unusable("{file.display()}: {e.message}") }
}

// `plan` is the folder that the plan's paths start from, and `output` is the absolute path of the
// folder that the joined playlists will be in.
pub data Folders { plan: Text, output: Text }

// Fails unless every part can be read at every level.
pub fn read_levels(listed: Plan, folders: Folders) -> List<Level> {
  // No level and no part is ever skipped.
  claim if succeeds { result.size == listed.levels.size }
  claim if succeeds {
    every level in result {
      level.pieces.size == listed.pieces.size and level.breaks.size == listed.breaks.size
    }
  }

  claim if succeeds {
    every level in result { join.is_labeled(level) }
  }

  break_playlists = listed.breaks.map(entry => entry.playlists)
  var levels = List<Level>(), problems = List<Text>()
  for name in listed.levels {
    pieces = read_parts(listed.pieces, number => :piece(number), name, folders, edit problems)
    breaks = read_parts(break_playlists, number => :ad_break(number), name, folders, edit problems)
    levels.push(Level { name, pieces, breaks })
  }

  if not problems.is_empty() { fail Unusable { problems } }
  levels
}

fn read_parts(
  listed: [Playlists],
  part_of: fn(Int) -> Part,
  level: Str,
  folders: Folders,
  edit problems: List<Text>,
) -> List<Playlist> {
  claim result.size <= listed.size
  claim problems.size == (old problems).size + listed.size - result.size
  claim if result.size == listed.size {
    every at, found in result { playlist.is_labeled(found.segments, part_of(at + 1)) }
  }

  var parts = List<Playlist>()
  for at, playlists in listed {
    parts.push(read_part(playlists, part_of(at + 1), level, folders) catch e {
      problems.push(e.problem)
      continue
    })
  }

  parts
}

fn read_part(playlists: Playlists, part: Part, level: Str, folders: Folders) -> Playlist {
  label = "{part} at {level}"
  listed = playlists.path_for(level)
    else fail BadPart { problem: "{label}: the plan has no playlist for it" }
  path = if listed.starts_with("/") or folders.plan == "." {
    listed
  } else {
    "{folders.plan}/{listed}"
  }

  read_playlist(path, part, folders.output) catch e {
    problem = match e {
      io.Error(failure) => "{label}: {failure.unquoted()}"
      InOutputFolder(_) => "{label}: {path} is in the output folder, which would be replaced"
      reader.Invalid { line: some(line), problem: cause } =>
        "{label}: {path}:{line}: {cause.message}"
      reader.Invalid { line: none, problem: cause } => "{label}: {path}: {cause.message}"
    }

    fail BadPart { problem }
  }
}

// Whoever runs the command wrote the plan, so it may name a playlist anywhere, as an argument
// could.
fn read_playlist(path: Str, part: Part, output: Str) -> Playlist {
  file = system.any_path(path)
  text = io.read_text(file)
  if io.is_within(file, system.any_path(output)) { fail InOutputFolder {} }

  folder = io.real_path(system.any_path(folder_of(path)))
  route = uris.route(system.raw_name_bytes(output), system.raw_name_bytes(folder))
  reader.parse(text, part, route)
}

fn folder_of(path: Str) -> Str {
  slash = path.find_last('/') else return "."
  path[..=slash]
}
