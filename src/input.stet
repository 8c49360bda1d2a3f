// Reads the plan and the playlists that it names. No other input is ever opened.
import io
import system
import ./links
import ./plan { Plan, Playlists }
import ./playlist { Part, Playlist }
import ./quality { Level }
import ./reader
import ./uris

// Has a line for each problem, so that one run shows every job that has to be redone.
pub data Unusable { problems: List<Text> }

data BadPart { problem: Text }
data InOutputFolder {}

const block_bytes = 4096

fn unusable(problem: Str) -> Unusable { Unusable { problems: [problem] } }

pub fn read_plan(file: Path) -> Plan {
  claim never uses files except [io.read, is_other_data]
  claim before io.read(opened, _) { opened == file }
  claim before is_other_data(opened, _) { opened == file }

  is_other = is_other_data(file, '{') catch e { fail unusable(e.unquoted()) }
  if is_other {
    fail unusable("{file.display()}: it's damaged, or isn't a plan")
  }

  source = io.read(file) catch e { fail unusable(e.unquoted()) }
  plan.parse(source) catch e { fail unusable("{file.display()}: {e.message}") }
}

// Media that's named by mistake may be larger than memory, so this looks a block at a time. It says
// whether the file has a zero byte, or begins with something other than `opening`.
fn is_other_data(file: Path, opening: u8) -> Bool {
  claim never uses files except [io.stat, io.open, io.File.read_exact]
  claim before io.open(opened) { opened == file }

  // A pipe can only be read once.
  if io.stat(file)?.kind != :file { return false }

  // What's left after the last whole block is for the parser to judge.
  source = io.open(file)
  var at = 0
  while source.read_exact(at, block_bytes) is some(block) {
    if block.has(0) or (at == 0 and not may_open_with(block, opening)) { return true }
    at += block_bytes
  }

  false
}

fn may_open_with(block: [u8], opening: u8) -> Bool {
  text = (block.strip_prefix("\u{feff}") else block).trim_start()
  text.is_empty() or text[0] == opening
}

// `plan` is the folder that the plan's paths start from, and `output` is the absolute path of the
// folder that the joined playlists will be in.
pub data Folders { plan: Text, output: Text }

// Says that this is what was read from the path that the plan lists for a part at this level.
spec fn comes_from(found: Playlist, playlists: Playlists, level: Str, folders: Folders) -> Bool {
  any read_playlist(path, _, output) returned contents {
    identical(contents, found)
      and output == folders.output
      and names_path(playlists, level, folders, path)
  }
}

// Says that the plan lists this path for a part at this level. A relative one starts from its
// folder.
spec fn names_path(playlists: Playlists, level: Str, folders: Folders, path: [u8]) -> Bool {
  listed = playlists.path_for(level) else return false
  if listed.bytes.first() == '/' or folders.plan == "." {
    path == listed
  } else {
    path == folders.plan + "/" + listed
  }
}

// Says that the level has just the parts that the plan lists, in order, each from its own file.
spec fn is_as_listed(level: Level, level_index: Int, listed: Plan, folders: Folders) -> Bool {
  listed.levels.get(level_index) is some(name)
    and level.name == name
    and level.pieces.size == listed.pieces.size
    and level.reels.size == listed.breaks.size
    and (every at, piece in level.pieces { comes_from(piece, listed.pieces[at], name, folders) })
    and every at, reel in level.reels {
      comes_from(reel, listed.breaks[at].playlists, name, folders)
    }
}

// Fails unless every part can be read at every level.
pub fn read_levels(listed: Plan, folders: Folders) -> List<Level> {
  // No level and no part is ever skipped, and each comes from the file that the plan lists for it.
  claim if succeeds { result.size == listed.levels.size }
  claim if succeeds {
    every at, level in result { is_as_listed(level, at, listed, folders) }
  }

  claim if succeeds {
    every level in result { quality.is_labeled(level) }
  }

  // Every piece has something to play at every level.
  claim if succeeds {
    every level in result {
      every piece in level.pieces { playlist.has_media(piece.segments) }
    }
  }

  // It opens nothing but the playlists that the plan lists.
  claim before read_playlist(path, _, _) {
    any name in listed.levels {
      (any playlists in listed.pieces { names_path(playlists, name, folders, path) })
        or any entry in listed.breaks { names_path(entry.playlists, name, folders, path) }
    }
  }

  listed_reels = listed.breaks.map(entry => entry.playlists)
  var levels = List<Level>(), problems = List<Text>()
  for name in listed.levels {
    invariant if problems.is_empty() {
      every at, level in levels { is_as_listed(level, at, listed, folders) }
    }

    pieces = read_parts(listed.pieces, number => :piece(number), name, folders, edit problems)
    reels = read_parts(listed_reels, number => :ad_break(number), name, folders, edit problems)
    levels.push(Level { name, pieces, reels })
  }

  if not problems.is_empty() { fail Unusable { problems } }
  levels
}

fn read_parts(
  listed: [Playlists],
  part_of: fn(Int) -> Part,
  level: Str,
  folders: Folders,
  edit problems: List<Text>,
) -> List<Playlist> {
  claim result.size <= listed.size
  claim problems.size == (old problems).size + listed.size - result.size
  claim if result.size == listed.size {
    every at, found in result {
      playlist.is_labeled(found.segments, part_of(at + 1))
        and (part_of(at + 1) is :ad_break(_) or playlist.has_media(found.segments))
        and comes_from(found, listed[at], level, folders)
    }
  }

  var parts = List<Playlist>()
  for at, playlists in listed {
    parts.push(read_part(playlists, part_of(at + 1), level, folders) catch e {
      problems.push(e.problem)
      continue
    })
  }

  parts
}

fn read_part(playlists: Playlists, part: Part, level: Str, folders: Folders) -> Playlist {
  claim if succeeds {
    playlist.is_labeled(result.segments, part) and comes_from(result, playlists, level, folders)
  }

  claim if succeeds and part is :piece(_) { playlist.has_media(result.segments) }

  label = "{part} at {level}"
  listed = playlists.path_for(level)
    else fail BadPart { problem: "{label}: the plan has no playlist for it" }
  path = if listed.starts_with("/") or folders.plan == "." {
    listed
  } else {
    "{folders.plan}/{listed}"
  }

  read_playlist(path, part, folders.output) catch e {
    problem = match e {
      io.Error(failure) => "{label}: {io.error(system.any_path(path), failure.reason).unquoted()}"
      links.Switched(switched) => "{label}: {switched.message()}"
      InOutputFolder(_) => "{label}: {path} is in the output folder, which would be replaced"
      reader.Invalid { line: some(line), problem: cause } =>
        "{label}: {path}:{line}: {cause.message}"
      reader.Invalid { line: none, problem: cause } => "{label}: {path}: {cause.message}"
    }

    fail BadPart { problem }
  }
}

// Whoever runs the command wrote the plan, so it may name a playlist anywhere, as an argument
// could.
fn read_playlist(path: Str, part: Part, output: Str) -> Playlist {
  claim never uses files except [is_other_data, io.read_text, io.is_within, io.real_path]
  claim before is_other_data(file, _) { is_found_by(file, path) }
  claim before io.read_text(file, _) { is_found_by(file, path) }

  // The result is the text of the file at `path`, as the reader takes it. Its URIs lead to the very
  // folder that it was read from.
  claim if succeeds {
    any io.real_path(listed) returned folder {
      listed == system.any_path(folder_of(path)) and any io.read_text(file, _) returned text {
        file == file_in(folder, path) and any reader.parse(source, _, route) returned parsed {
          source == text and route == route_between(output, folder) and identical(parsed, result)
        }
      }
    }
  }

  // A link on the way may be switched at any time, so it's followed once, for both text and URIs.
  folder = resolve_folder(path)
  file = file_in(folder, path)
  text = read_unless_media(file)
  check_outside_output(file, output)
  check_not_switched(path, folder)
  reader.parse(text, part, route_between(output, folder))
}

// Returns the absolute path of the folder that holds `path`, with no links in it.
fn resolve_folder(path: Str) -> Text { io.real_path(system.any_path(folder_of(path))) }

fn read_unless_media(file: Path) -> Text {
  if is_other_data(file, '#') { fail reader.Invalid { line: none, problem: :other_data } }
  io.read_text(file)
}

// The output folder is replaced as a whole, so a playlist that's in it would be lost.
fn check_outside_output(file: Path, output: Str) {
  if io.is_within(file, system.any_path(output)) { fail InOutputFolder {} }
}

// `folder` is where the path led before the playlist was read. A switch since then does no harm,
// unless the playlist is itself a link out of that folder, and so may have led through the switch.
fn check_not_switched(path: Str, folder: Str) {
  if resolve_folder(path) == folder { return }
  if not io.is_within(file_in(folder, path), system.any_path(folder)) {
    fail links.Switched.playlist(path)
  }
}

// Says that this is the file at `path`, with the links to its folder resolved.
spec fn is_found_by(file: Path, path: Str) -> Bool {
  any io.real_path(listed) returned folder {
    listed == system.any_path(folder_of(path)) and file == file_in(folder, path)
  }
}

fn folder_of(path: Str) -> Str {
  slash = path.find_last('/') else return "."
  path[..=slash]
}

// Returns the file in `folder` that has the last name of `path`.
fn file_in(folder: Str, path: Str) -> Path {
  system.any_path("{folder}/{path.cut_last('/').1 else path}")
}

fn route_between(from: Str, to: Str) -> Text {
  uris.route(system.raw_name_bytes(from), system.raw_name_bytes(to))
}
