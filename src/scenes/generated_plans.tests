// Runs generated plans, and compares the output with the slow model's in timing.tests, or with that
// of another plan that should give the same.
import server/scenarios { CommandResult, read_file, remove_file }
import ../main
import ../player
import ../spellings { Spelling }
import ../timing { Clip, Show }
import ./jobs { TestBreak, TestPlan, write_job, write_plan }
import ./runs { saved, saved_report, stitch, too_short_note }

fn folder_of(part: Str) -> Text { part.replace(" ", "") }

// Saves a job's playlist at each level, and returns how the plan lists them.
fn add_timed_job(job: timing.Job, part: Str, level_count: Size) -> Text {
  for level in 0..level_count {
    write_job("{folder_of(part)}/{level}/list", timing.words_of(job, level))
  }

  "{folder_of(part)}/\{level}/list.m3u8"
}

// `spell` writes a time in milliseconds. It's also given the break's number, or 0 for the plan's
// own times.
fn write_show(show: Show, spell: fn(Int, Int) -> Text) {
  breaks = List.filled_by(show.breaks.size, at => {
    (entry, number) = (show.breaks[at], at + 1)
    var listed = TestBreak {
      playlists: add_timed_job(entry.job, "break {number}", show.level_count),
      after: show.pieces_before(entry),
      slot: entry.slot.map(slot => spell(slot.ms(), number)),
    }

    if entry.is_required { listed.required = true }
    if listed.after is none {
      listed.at = spell(entry.at(), number)
      listed.early = entry.early.map(reach => spell(reach.ms, number))
      listed.late = entry.late.map(reach => spell(reach.ms, number))
    }

    listed
  })

  write_plan(TestPlan {
    levels: List.filled_by(show.level_count, level => "{level}"),
    pieces: List.filled_by(
      show.pieces.size,
      at => add_timed_job(show.pieces[at], "piece {at + 1}", show.level_count),
    ),
    breaks,
    tolerance: if show.tolerance is :usual { none } else { spell(show.tolerance.ms, 0) },
    early: show.early.map(reach => spell(reach.ms, 0)),
    late: show.late.map(reach => spell(reach.ms, 0)),
    spacing: show.spacing.map(reach => spell(reach.ms, 0)),
  })
}

// Returns each segment's URI and duration, and whether a discontinuity comes before it.
fn as_played(clips: [Clip], level: Size) -> List<(Text, Text, Bool)> {
  List.filled_by(clips.size, at => {
    uri = "jobs/{folder_of(clips[at].part)}/{level}/{clips[at].number}.ts"
    (uri, "#EXTINF:{timing.decimal(clips[at].ms)},", timing.begins_run(clips, at))
  })
}

test "breaks, the report and the exit code agree with a slow model" (show: Show) with scenarios {
  check_against_model(show.joinable())
}

test "a join is refused for just the required breaks that the model can't place" (show: Show)
    with scenarios {
  check_against_model(show)
}

test "a plan with only times and a tolerance agrees with the model" (show: Show) with scenarios {
  check_against_model(show.unscheduled())
}

fn output_names(show: Show) -> List<Text> {
  List.filled_by(show.level_count, level => "{level}.m3u8") + ["report.txt"]
}

fn check_against_model(show: Show) {
  scenarios.run(main.main, autostart: false, () => {
    write_show(show, (ms, _) => timing.decimal(ms))
    expected = show.outcome()
    if not expected.unplaced.is_empty() {
      refused = stitch()
      expect (refused.exit_code, refused.stdout) == (2, "")
      expect refused.stderr.lines().map(line => Text(line.cut_text(" is required, but ").0))
        == expected.unplaced.map(part => "stitch: {part}")
      for at, entry in show.breaks {
        expect refused.stderr.contains("break {at + 1} is required, but its slot is too short")
          == (entry.is_required and show.is_too_short(at))
      }

      expect output_names(show).all(name => read_file("show/{name}") is none)
      return
    }

    expect stitch() == CommandResult {
      exit_code: expected.exit_code,
      stdout: "{expected.summary}. See show/report.txt\n",
    }

    for level, clips in expected.levels {
      played = player.play(saved("{level}.m3u8"), "show")
      expect played.map(segment => (segment.uri, segment.extinf, segment.is_after_discontinuity))
        == as_played(clips, level)
    }

    findings = saved_report()
    expect findings.durations + findings.changes + findings.breaks == expected.rows
    for at in 0..show.breaks.size {
      expect findings.notes.has(too_short_note(at + 1)) == show.is_too_short(at)
    }
  })
}

test "a plan gives just what it would with its times rounded by hand" (
  drawn: Show,
  spelled: [Spelling; 5],
) with scenarios {
  scenarios.run(main.main, autostart: false, () => {
    show = drawn.joinable()
    names = output_names(show)
    write_show(show, (ms, _) => timing.decimal(ms))
    expected = stitch()
    expected_files = names.map(name => saved(name))
    for name in names { remove_file("show/{name}") }

    write_show(show, (ms, number) => spelled[number].of(ms * 1_000_000))
    expect stitch() == expected
    for at, name in names { expect saved(name) == expected_files[at] }
  })
}

// Joins the show, and returns each level's URIs but for those of optional breaks. A required break
// is named by its number among the required ones.
fn required_schedule(show: Show) -> List<List<Text>> {
  write_show(show, (ms, _) => timing.decimal(ms))
  expect stitch().stderr == ""
  List.filled_by(show.level_count, level => {
    played = player.play(saved("{level}.m3u8"), "show")
    played.filter_map(segment => {
      (digits, rest) =
        (segment.uri.strip_prefix("jobs/break") else return some(segment.uri)).cut('/')
      number = digits.to_int() else panic("a break's folder has its number")
      rank = show.breaks[..number].count(entry => entry.is_required)
      if show.breaks[number - 1].is_required { some("required {rank}/{try rest}") } else { none }
    })
  })
}

test "required breaks are just where they'd be without the optional ones" (drawn: Show)
    with scenarios {
  scenarios.run(main.main, autostart: false, () => {
    show = drawn.joinable()
    alone = Show { ..show, breaks: show.breaks.filter(entry => entry.is_required) }
    expect required_schedule(show) == required_schedule(alone)
  })
}
