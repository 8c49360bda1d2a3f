// Saves the joined playlists as one folder, which appears whole or not at all.
import cli
import error
import file_trees
import io
import system
import ./links
import ./report
import ./writer

pub const report_name = "report.txt"
const extension = ".m3u8"

pub data Playlist { level: Text, text: Text }
pub data NotSaved { message: Text }

// Returns the absolute path that the folder will have, though it may not exist yet.
pub fn locate(folder: cli.File) -> Text {
  claim never uses files except [io.real_path, io.is_within]

  name = folder.path().name()
    else fail NotSaved { message: "{folder.text()}: name a folder for the output alone" }

  parent_path: Path = "{folder.setting().parent_folder()}"
  parent = io.real_path(parent_path) catch e { fail NotSaved { message: e.unquoted() } }

  // Each input is compared with the folder like this. If that can't be done, no input is to blame.
  _ = io.is_within(parent_path, folder.path()) catch e { fail NotSaved { message: e.unquoted() } }

  "{parent}/{system.decode_file_name(name.bytes)}"
}

// Replaces the folder only if it's empty or holds an earlier run's output. `location` is what
// `locate` gave for it.
pub fn save(out: cli.File, location: Str, playlists: [Playlist], report_text: Str) {
  // That the check is right, and that the folder is left alone if it fails, is only tested.
  claim if succeeds { check_replaceable(folder: out.path()) returned _ }

  // The new files are first written beside the folder. If a link has been switched already, that
  // would be in the wrong place, and a failure there would hide the switch.
  check_location(out, location)

  folder = out.path()
  options = system.TreeOptions {
    max_total_bytes: system.no_limit,
    mode: 0o666,
    replace_target: true,
  }

  file_trees.save_tree_with(folder, options, tree => {
    for playlist in playlists {
      tree.add_file(playlist.level + extension, add => add(playlist.text))
    }

    tree.add_file(report_name, add => add(report_text))

    // These come last, to leave the least time for the folder to change, or for a link to be
    // switched, before it's replaced.
    check_replaceable(folder, playlists.map(playlist => playlist.level))
    check_location(out, location)
  }) catch e {
    match e {
      links.Switched(switched) => fail switched
      NotSaved(refusal) => fail refusal
      io.Error(failure) => fail NotSaved { message: failure.unquoted() }
      error.Error(failure) => fail NotSaved { message: failure.operator_message() }
    }
  }
}

// The URIs start from `location`, so they would be wrong in any other folder.
fn check_location(out: cli.File, location: Str) {
  if locate(out) != location { fail links.Switched.output(out.text()) }
}

fn check_replaceable(folder: Path, levels: [Text]) {
  entries = io.list(folder) catch io.Error { reason: :missing, .. } { return }

  // Someone's copy of a playlist has the signature too, so its name has to be a level's as well.
  known_levels = earlier_levels(folder, entries) + levels
  for entry in entries {
    if not is_own_report(folder, entry) and not is_own_playlist(folder, entry, known_levels) {
      fail NotSaved {
        message: "{folder.display()} wasn't replaced, since it holds {entry.name}, which stitch didn't write",
      }
    }
  }
}

fn earlier_levels(folder: Path, entries: [io.Entry]) -> List<Text> {
  if not entries.any(entry => is_own_report(folder, entry)) { return [] }
  report.levels_in(io.read("{folder}/{report_name}").utf8_lossy())
}

fn is_own_report(folder: Path, entry: io.Entry) -> Bool {
  entry.name == report_name and is_signed(folder, entry, report.signature)
}

fn is_own_playlist(folder: Path, entry: io.Entry, levels: [Text]) -> Bool {
  levels.any(level => entry.name == level + extension)
    and is_signed(folder, entry, writer.signature)
}

fn is_signed(folder: Path, entry: io.Entry, signature: Str) -> Bool {
  if entry.stat.kind != :file { return false }
  start = io.open("{folder}/{entry.name}").read_exact(0, signature.size) else return false
  start == signature.bytes
}
