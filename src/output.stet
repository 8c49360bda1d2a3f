// Saves the joined playlists as one folder, which appears whole or not at all.
import cli
import file_trees
import io
import system

pub data File { name: Text, text: Text }
pub data NotSaved { message: Text }

// Returns the absolute path that the folder will have, though it may not exist yet.
pub fn locate(folder: cli.File) -> Text {
  name = folder.path().name()
    else fail NotSaved { message: "{folder.text()}: name a folder for the output alone" }
  parent = io.real_path("{folder.setting().parent_folder()}") catch e {
    fail NotSaved { message: e.unquoted() }
  }

  "{parent}/{system.decode_file_name(name.bytes)}"
}

pub fn save(folder: Path, files: [File]) {
  options = system.TreeOptions {
    max_total_bytes: system.no_limit,
    mode: 0o666,
    allow_empty_target: true,
  }

  file_trees.save_tree_with(folder, options, tree => {
    for file in files { tree.add_file(file.name, add => add(file.text)) }
  }) catch e {
    fail NotSaved { message: e.operator_message() }
  }
}
