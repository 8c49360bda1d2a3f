// stitch PLAN OUT
import cli
import system
import ./input
import ./join { Joined }
import ./links
import ./output
import ./refusals
import ./report { Report }
import ./writer

// Joins the HLS playlists that PLAN lists, and writes one for each quality level to the folder OUT.
data Options {
  plan: cli.File,  // a JSON file that lists the levels, the pieces and any breaks
  out: cli.File,   // the folder to write, which replaces an earlier run's
}

Options is cli.Cli { plan as "PLAN", out as "OUT" }

const exit_findings = 1
const exit_stopped = 2
const exit_not_saved = 3

// Nothing is written until every playlist has been read, and every level has been joined.
claim before output.save(_, _, _, _) { input.read_levels returned _ and join.join returned _ }
claim never uses files except [files.read, output.save]

// No media is opened: these are the only ways to a file, and the two that read inputs have claims.
claim never uses files except [input.read_plan, input.read_playlist, output.locate, output.save]
claim never uses input.read_playlist except [input.read_levels]

// The other modules' claims are about their arguments. These say that each gets the plan's own
// breaks, tolerance and spacing, and what the step before it returned.
claim before input.read_levels(listed, _) {
  last input.read_plan returned plan and identical(listed, plan)
}

claim before join.join(levels, requests, tolerance, spacing) {
  last input.read_plan returned plan
    and last input.read_levels returned as_read
    and identical(levels, as_read[..])
    and requests == plan.requests()
    and tolerance == plan.tolerance.time
    and spacing == plan.spacing.time
}

claim before Report.new(compared, tolerance) {
  last input.read_plan returned plan
    and last join.join returned joined
    and identical(compared, joined)
    and tolerance == plan.tolerance.time
}

claim before output.save(_, _, playlists, report_text) {
  last join.join returned joined
    and last Report.new returned findings
    and identical(playlists, write_levels(joined)[..])
    and report_text == findings.text()
}

fn run(options: Options) -> u8 {
  // The exit code is 0 exactly when every break went in and the levels match.
  claim if succeeds {
    last input.read_plan returned plan
      and last join.join returned joined
      and output.save returned _
      and result == if report.is_flawless(joined, plan.tolerance.time) { 0 } else { 1 }
  }

  plan = input.read_plan(options.plan.path())
  folders = input.Folders {
    plan: "{options.plan.setting().parent_folder()}",
    output: output.locate(options.out),
  }

  joined = join.join(
    input.read_levels(plan, folders),
    plan.requests(),
    plan.tolerance.time,
    plan.spacing.time,
  )
  findings = Report(joined, plan.tolerance.time)
  output.save(options.out, folders.output, write_levels(joined), findings.text())

  Console.print(
    "{findings.summary()}. See {options.out.text().trim_suffix("/")}/{output.report_name}"
  )
  if findings.is_clean() { 0 } else { exit_findings }
}

fn write_levels(joined: Joined) -> List<output.Playlist> {
  // Each level's file is written from that level's own segments.
  claim result.size == joined.levels.size and every at, level in joined.levels {
    result[at].level == level.name
      and result[at].text
        == writer.write(level.playlist.header, joined.target_duration(), level.playlist.segments)
  }

  target_duration = joined.target_duration()
  joined.levels.map(level => output.Playlist {
    level: level.name,
    text: writer.write(level.playlist.header, target_duration, level.playlist.segments),
  })
}

fn complain(exit_code: u8, messages: [Text]) -> u8 {
  for message in messages { Log.line("stitch: {system.unquoted_line(message)}") }
  exit_code
}

fn main() -> u8 {
  options = cli.read<Options>("stitch") catch e { return cli.report(e) }
  run(options) catch e {
    match e {
      input.Unusable { problems } => complain(exit_stopped, problems)
      refusals.Unplaced { problems } => complain(exit_stopped, problems)
      refusals.Refusal(refusal) => complain(exit_stopped, [refusal.message()])
      links.Switched(switched) => complain(exit_stopped, [switched.message()])
      output.NotSaved { message } => complain(exit_not_saved, [message])
    }
  }
}
