// Runs the command on the simulated machine, and reads what it saved in the folder `show`.
import server/scenarios { CommandResult, read_file, run_command }

pub fn stitch() -> CommandResult { run_command("jobs/plan.json show") }

// How a run ends if it saves two levels.
pub fn written(exit_code: Int, summary: Str) -> CommandResult {
  CommandResult { exit_code, stdout: "2 levels joined, {summary}. See show/report.txt\n" }
}

// Runs the command, which has to name just these problems, exit with 2 and write nothing.
pub fn expect_stopped(problems: [Str]) {
  stderr = problems.map(problem => "stitch: {problem}\n").join("")
  expect stitch() == CommandResult { exit_code: 2, stderr }
  for name in ["lo.m3u8", "hi.m3u8", "report.txt"] { expect read_file("show/{name}") is none }
}

pub fn saved(name: Str) -> Text {
  read_file("show/{name}") else panic("the run saved this file")
}

// The rows of each of the report's tables, with one space between their cells, and then its notes.
pub data SavedReport {
  durations: List<Text> = [],
  changes: List<Text> = [],
  breaks: List<Text> = [],
  notes: List<Text> = [],
}

pub fn saved_report() -> SavedReport {
  text = saved("report.txt")
  var report = SavedReport {}
  for paragraph in text.split_text("\n\n") {
    lines = paragraph.lines().map(line => line.words().list().join(" "))
    (heading, rows) = (lines[0], lines[1..])
    if heading.starts_with("Duration ") {
      report.durations.extend(rows)
    } else if heading.starts_with("Change of timeline ") {
      report.changes.extend(rows)
    } else if heading.starts_with("Break, in program time ") {
      report.breaks.extend(rows)
    } else if heading != "Report by stitch" {
      report.notes.extend(lines)
    }
  }

  report
}

pub const left_out_note =
  "A break is left out if the levels share no boundary there. Its row has their nearest."

pub const crowded_out_note =
  "A break is crowded out if none of its places keeps the order and the spacing."

pub fn too_short_note(number: Int) -> Text {
  "Break {number} is left out, since its slot is too short for its first segment."
}
