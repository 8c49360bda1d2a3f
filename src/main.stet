// stitch PLAN OUT
import cli
import system
import ./input
import ./join { Joined }
import ./output
import ./report { Report }
import ./writer

// Joins the HLS playlists that PLAN lists, and writes one for each quality level to the folder OUT.
data Options {
  plan: cli.File,  // a JSON file that lists the levels, the pieces and any breaks
  out: cli.File,   // the folder to write, which replaces an earlier run's
}

Options is cli.Cli { plan as "PLAN", out as "OUT" }

const exit_findings = 1
const exit_stopped = 2
const exit_not_saved = 3

// Nothing is written until every playlist has been read, and every level has been joined.
claim before output.save(_, _, _) { input.read_levels returned _ and join.join returned _ }
claim never uses files except [files.read, output.save]

fn run(options: Options) -> u8 {
  plan = input.read_plan(options.plan.path())
  folders = input.Folders {
    plan: "{options.plan.setting().parent_folder()}",
    output: output.locate(options.out),
  }

  joined =
    join.join(input.read_levels(plan, folders), plan.breaks.map(entry => entry.at), plan.tolerance)
  findings = Report(joined, plan.tolerance)
  output.save(options.out.path(), write_levels(joined), findings.text())

  Console.print(
    "{findings.summary()}. See {options.out.text().trim_suffix("/")}/{output.report_name}"
  )
  if findings.is_clean() { 0 } else { exit_findings }
}

fn write_levels(joined: Joined) -> List<output.Playlist> {
  target_duration = joined.target_duration()
  joined.levels.map(level => output.Playlist {
    level: level.name,
    text: writer.write(level.playlist.header, target_duration, level.playlist.segments),
  })
}

fn complain(exit_code: u8, messages: [Text]) -> u8 {
  for message in messages { Log.line("stitch: {system.unquoted_line(message)}") }
  exit_code
}

fn main() -> u8 {
  options = cli.read<Options>("stitch") catch e { return cli.report(e) }
  run(options) catch e {
    match e {
      input.Unusable { problems } => complain(exit_stopped, problems)
      join.Refusal(refusal) => complain(exit_stopped, [refusal.message()])
      output.NotSaved { message } => complain(exit_not_saved, [message])
    }
  }
}
