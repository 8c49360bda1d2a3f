// A whole run, from the plan to the saved files. The folder scenes/ has such tests for each
// subject.
import file_details
import io
import sim
import server/scenarios {
  CommandResult, check_all_or_nothing, check_concurrent, read_file, remove_file, run_command,
  write_file,
}
import ./player
import ./samples { playlist_text }
import ./scenes/jobs { JobWords, TestBreak, TestPlan, breaks_at, with_jobs, write_job, write_plan }
import ./scenes/runs {
  crowded_out_note, expect_stopped, left_out_note, saved, saved_report, stitch, too_short_note,
  written,
}

test "each level gets a playlist whose URIs lead back to its jobs" with scenarios {
  with_jobs(() => {
    write_job("2/hi", "12.0")
    expect stitch() == written(0, "0 mismatches")
    expect read_file("show/hi.m3u8") == """
      #EXTM3U
      # Joined by stitch
      #EXT-X-VERSION:3
      #EXT-X-TARGETDURATION:12
      #EXT-X-MEDIA-SEQUENCE:0
      #EXT-X-PLAYLIST-TYPE:VOD
      #EXTINF:6,
      ../jobs/1/0.ts
      #EXTINF:6,
      ../jobs/1/1.ts
      #EXT-X-DISCONTINUITY
      #EXTINF:12.0,
      ../jobs/2/0.ts
      #EXT-X-ENDLIST

      """
    expect saved("lo.m3u8").count("#EXTINF") == 4
  })
}

test "a missing piece stops the join for every level" with scenarios {
  with_jobs(() => {
    (piece, level) = (each(1, 2), each("lo", "hi"))
    remove_file("jobs/{piece}/{level}.m3u8")
    expect_stopped(["piece {piece} at {level}: jobs/{piece}/{level}.m3u8: no such file or folder"])
  })
}

test "every unusable playlist is named in one run" with scenarios {
  with_jobs(() => {
    write_file(
      "jobs/plan.json",
      `{"levels": ["lo", "hi"], "pieces": ["1/{level}.m3u8", {"lo": "2/lo.m3u8"}]}`,
    )
    write_file("jobs/1/lo.m3u8", "#EXTM3U\n#EXTINF:6,\n0.ts\n")
    write_job("1/hi", "6 six")
    expect_stopped([
      "piece 1 at lo: jobs/1/lo.m3u8: it has no #EXT-X-ENDLIST, so its job hasn't finished",
      "piece 1 at hi: jobs/1/hi.m3u8:4: expected a duration in seconds",
      "piece 2 at hi: the plan has no playlist for it",
    ])
  })
}

test "a piece that's all gaps is named with the others that are missing" with scenarios {
  with_jobs(() => {
    write_job("2/hi", "#EXT-X-GAP 6 #EXT-X-GAP 6")
    gaps = "piece 2 at hi: jobs/2/hi.m3u8: all of its segments are gaps, so it has no media"
    expect_stopped([gaps])

    remove_file("jobs/1/lo.m3u8")
    expect_stopped(["piece 1 at lo: jobs/1/lo.m3u8: no such file or folder", gaps])
  })
}

test "a piece needs only one segment that isn't a gap, and a break needs none" with scenarios {
  with_jobs(TestPlan { breaks: breaks_at(["12"]) }, () => {
    write_job("2/hi", "#EXT-X-GAP 4 4 #EXT-X-GAP 4")
    write_job("ad/lo", "6")
    write_job("ad/hi", "#EXT-X-GAP 6")
    expect stitch() == written(0, "1 of 1 break inserted, 0 mismatches")
    expect saved("hi.m3u8").count("#EXT-X-GAP") == 3
  })
}

test "a refusal at one level stops them all" with scenarios {
  with_jobs(() => {
    write_job("1/hi", `#EXT-X-MAP:URI="i" 6 6`)
    expect_stopped(["piece 2 at hi has no #EXT-X-MAP, so it would be played with that of piece 1"])
  })
}

test "a bad plan or output folder is reported" with scenarios {
  with_jobs(() => {
    expect run_command("none.json show")
      == CommandResult { exit_code: 2, stderr: "stitch: none.json: no such file or folder\n" }
    expect run_command("jobs/plan.json none/show")
      == CommandResult { exit_code: 3, stderr: "stitch: none: no such file or folder\n" }
    expect run_command("jobs/plan.json jobs/plan.json/show").exit_code == 3
    expect run_command("jobs/plan.json .")
      == CommandResult { exit_code: 3, stderr: "stitch: .: name a folder for the output alone\n" }
    write_file("jobs/plan.json", `{"levels": []}`)
    expect_stopped(["jobs/plan.json: \"levels\": can't be empty"])
  })
}

test "a mismatch is reported, and the playlists are still written" with scenarios {
  with_jobs(() => {
    write_job("1/hi", "6 6.25")
    write_job("2/hi", "6 5.75")
    expect stitch() == written(1, "3 mismatches")

    expect read_file("show/hi.m3u8") is not none
    expect read_file("show/report.txt") == """
      Report by stitch
      2 levels joined, 3 mismatches.
      Times are in seconds, and the tolerance is 0.1.

      Duration      lo      hi  apart
      piece 1   12.000  12.250  0.250  MISMATCH
      piece 2   12.000  11.750  0.250  MISMATCH
      total     24.000  24.000  0.000  ok

      Change of timeline      lo      hi  apart
      piece 1 to piece 2  12.000  12.250  0.250  MISMATCH

      """
  })
}

test "a piece resumes after a break with its own range, section and key" with scenarios {
  with_jobs(TestPlan { breaks: breaks_at(["6"]) }, () => {
    for level in ["lo", "hi"] {
      write_file(
        "jobs/1/{level}.m3u8",
        """
          #EXTM3U
          #EXT-X-MEDIA-SEQUENCE:7
          #EXT-X-MAP:URI="all.mp4",BYTERANGE="700@0"
          #EXT-X-KEY:METHOD=AES-128,URI="https://keys.example/1"
          #EXTINF:6.000,
          #EXT-X-BYTERANGE:1000@700
          all.mp4
          #EXTINF:6.000,
          #EXT-X-BYTERANGE:900
          all.mp4
          #EXT-X-ENDLIST
          """,
      )
      write_job("2/{level}", `#EXT-X-MAP:URI="init.mp4" 6`)
      write_job("ad/{level}", `#EXT-X-MAP:URI="init.mp4" 5`)
    }

    expect stitch().exit_code == 0
    expect saved("lo.m3u8").cut_text("VOD\n").1 == """
      #EXT-X-MAP:URI="../jobs/1/all.mp4",BYTERANGE="700@0"
      #EXT-X-KEY:METHOD=AES-128,URI="https://keys.example/1",IV=0x00000000000000000000000000000007
      #EXTINF:6.000,
      #EXT-X-BYTERANGE:1000@700
      ../jobs/1/all.mp4
      #EXT-X-DISCONTINUITY
      #EXT-X-KEY:METHOD=NONE
      #EXT-X-MAP:URI="../jobs/ad/init.mp4"
      #EXTINF:5,
      ../jobs/ad/0.ts
      #EXT-X-DISCONTINUITY
      #EXT-X-MAP:URI="../jobs/1/all.mp4",BYTERANGE="700@0"
      #EXT-X-KEY:METHOD=AES-128,URI="https://keys.example/1",IV=0x00000000000000000000000000000008
      #EXTINF:6.000,
      #EXT-X-BYTERANGE:900@1700
      ../jobs/1/all.mp4
      #EXT-X-DISCONTINUITY
      #EXT-X-KEY:METHOD=NONE
      #EXT-X-MAP:URI="../jobs/2/init.mp4"
      #EXTINF:6,
      ../jobs/2/0.ts
      #EXT-X-ENDLIST

      """
  })
}

test "the report says where each break went, or how near it came" with scenarios {
  with_jobs(TestPlan { breaks: breaks_at(["18", "6"]) }, () => {
    write_job("1/hi", "6.02 5.98")
    write_job("2/hi", "5 7")

    expect stitch().exit_code == 1
    expect read_file("show/report.txt") == """
      Report by stitch
      2 levels joined, 1 of 2 breaks inserted, 0 mismatches.
      Times are in seconds, and the tolerance is 0.1.

      Duration      lo      hi  apart
      piece 1   12.000  12.000  0.000  ok
      break 2   15.000  15.000  0.000  ok
      piece 2   12.000  12.000  0.000  ok
      total     39.000  39.000  0.000  ok

      Change of timeline      lo      hi  apart
      piece 1 to break 2   6.000   6.020  0.020  ok
      break 2 to piece 1  21.000  21.020  0.020  ok
      piece 1 to piece 2  27.000  27.000  0.000  ok

      Break, in program time      lo      hi  apart
      break 2 at 6             6.000   6.020  0.020  inserted
      break 1 at 18           18.000  17.000  1.000  LEFT OUT

      A break is left out if the levels share no boundary there. Its row has their nearest.

      """
  })
}

test "the report goes by the plan's tolerance" with scenarios {
  (tolerance, length, exit_code) = each(("0.01", "6.05", 1), ("0.5", "6.3", 0))
  with_jobs(TestPlan { tolerance }, () => {
    write_job("2/hi", "6 {length}")
    expect stitch().exit_code == exit_code
    expect saved("report.txt").contains("the tolerance is {tolerance}.\n")
  })
}

test "breaks are placed by the plan's tolerance" with scenarios {
  (tolerance, wanted, inserted) = each(("0.01", "6.05", 0), ("0.5", "6.3", 1))
  with_jobs(TestPlan { breaks: breaks_at([wanted]), tolerance }, () => {
    expect stitch().exit_code == 1 - inserted
    for level in ["lo", "hi"] { expect saved("{level}.m3u8").count("ad/0.ts") == inserted }
  })
}

// No float holds 2.002 exactly.
const inexact_jobs = JobWords { piece: "2.002 2.002 2.002 2.002", reel: "5" }

const one_piece = TestPlan { pieces: [`act/{level}.m3u8`] }

test "a break goes in at the time that a script's float stands for" with scenarios {
  plan = TestPlan { ..one_piece, breaks: breaks_at(["6.005999999999999"]), tolerance: "0" }
  with_jobs(plan, inexact_jobs, () => {
    expect stitch() == written(0, "1 of 1 break inserted, 0 mismatches")

    text = saved("lo.m3u8")
    expect text.contains("act/2.ts\n#EXT-X-DISCONTINUITY\n#EXTINF:5,\n../jobs/ad/0.ts")
    expect saved("report.txt").contains("\nbreak 1 at 6.006 ")
  })
}

test "levels are compared by the rounded tolerance" with scenarios {
  plan = TestPlan { ..one_piece, tolerance: "0.03336666666666667" }
  with_jobs(plan, inexact_jobs, () => {
    write_job("act/hi", "2.002 2.002 2.002 2.035366667")
    expect stitch() == written(0, "0 mismatches")
    write_job("act/hi", "2.002 2.002 2.002 2.035366668")
    expect stitch().exit_code == 1
  })
}

test "half a nanosecond rounds up, and anything less rounds down" with scenarios {
  plan = TestPlan {
    ..one_piece,
    breaks: breaks_at(["2.0019999995", "4.0040000004999999999999"]),
    tolerance: "0",
  }

  with_jobs(plan, inexact_jobs, () => {
    expect stitch() == written(0, "2 of 2 breaks inserted, 0 mismatches")
  })
}

test "a break that rounds to a nanosecond past its boundary is left out" with scenarios {
  plan = TestPlan { ..one_piece, breaks: breaks_at(["2.0020000005"]), tolerance: "0" }
  with_jobs(plan, inexact_jobs, () => {
    expect stitch() == written(1, "0 of 1 break inserted, 0 mismatches")
  })
}

test "breaks that round to the same time go in the plan's order" with scenarios {
  times: List<Str> = ["5.551115123125783e-17", "-2.7755575615628914e-17", "200.20000000000002E-2"]
  plan = TestPlan { ..one_piece, breaks: breaks_at(times), tolerance: "1e-10" }
  with_jobs(plan, inexact_jobs, () => {
    expect stitch() == written(0, "3 of 3 breaks inserted, 0 mismatches")

    expect saved("report.txt").contains("\nbreak 1 to break 2 ")
  })
}

test "a time that's out of range once it's rounded stops the join" with scenarios {
  (at, tolerance, place) =
    each(("-0.0000000005", "0", "breaks[1].at"), ("0", "1000000000.0000000005", "tolerance"))
  plan = TestPlan { ..one_piece, breaks: breaks_at(["6.005999999999999", at]), tolerance }
  with_jobs(plan, inexact_jobs, () => {
    expect_stopped(["jobs/plan.json: \"{place}\": must be 0 to 1000000000"])
  })
}

const three_segments = "6.006 6.006 6.006"

const long_jobs = JobWords { piece: three_segments, reel: "5.005" }

fn write_reels(low: Str, high: Str) {
  write_job("ad/lo", low)
  write_job("ad/hi", high)
}

test "a break moves within its own window, or else the plan's" with scenarios {
  breaks: List<TestBreak> = [
    TestBreak { at: "7" },
    TestBreak { at: "19", late: "5" },
    TestBreak { at: "31", early: "0.9699999999999989", late: "0" },
  ]
  with_jobs(TestPlan { breaks, early: "0", late: "6.1" }, long_jobs, () => {
    expect stitch() == written(1, "2 of 3 breaks inserted, 0 mismatches")
    expect saved_report().breaks == [
      "break 1 at 7 12.012 12.012 0.000 inserted",
      "break 2 at 19 18.018 18.018 0.000 LEFT OUT",
      "break 3 at 31 30.030 30.030 0.000 inserted",
    ]
    expect saved_report().notes == [left_out_note]
  })
}

test "a wide window doesn't hide a level that's short" with scenarios {
  plan = TestPlan {
    breaks: [TestBreak { at: "8" }, TestBreak { at: "35" }],
    early: "3.1",
    late: "3.1",
  }

  with_jobs(plan, long_jobs, () => {
    write_job("2/hi", "6.006 6.006 3.506")
    expect stitch() == written(1, "1 of 2 breaks inserted, 2 mismatches")
    expect saved_report().breaks
      == ["break 1 at 8 6.006 6.006 0.000 inserted", "break 2 at 35 36.036 33.536 2.500 LEFT OUT"]
    expect saved_report().notes == [left_out_note]
  })
}

test "breaks go between pieces, and play in order of time with the others" with scenarios {
  breaks: List<TestBreak> = [
    TestBreak { after: 2 },
    TestBreak { after: 0 },
    TestBreak { after: 1, required: false },
    TestBreak { at: "4" },
  ]
  with_jobs(TestPlan { breaks, late: "3" }, long_jobs, () => {
    expect stitch() == written(0, "4 of 4 breaks inserted, 0 mismatches")
    expect saved_report().breaks == [
      "break 2 after piece 0 0.000 0.000 0.000 inserted",
      "break 4 at 4 6.006 6.006 0.000 inserted",
      "break 3 after piece 1 18.018 18.018 0.000 inserted",
      "break 1 after piece 2 36.036 36.036 0.000 inserted",
    ]
    expect saved_report().notes.is_empty()
  })
}

test "a piece's end has its earliest level's time, and no window" with scenarios {
  plan = TestPlan {
    breaks: [TestBreak { at: "18" }, TestBreak { after: 1 }, TestBreak { after: 2 }],
    early: "9",
    late: "9",
  }

  with_jobs(plan, long_jobs, () => {
    write_job("1/hi", "6.006 6.006 5.906")
    write_job("2/hi", "6.006 6.006 6.005")
    expect stitch() == written(1, "2 of 3 breaks inserted, 1 mismatch")
    expect saved_report().breaks == [
      "break 2 after piece 1 18.018 17.918 0.100 inserted",
      "break 1 at 18 18.018 17.918 0.100 inserted",
      "break 3 after piece 2 36.036 35.935 0.101 LEFT OUT",
    ]
    expect saved_report().notes
      == ["A break after a piece is left out if the levels are too far apart there."]
  })
}

test "a break after a piece that isn't there stops the join" with scenarios {
  plan = TestPlan { breaks: [TestBreak { after: 2 }, TestBreak { after: 3 }] }
  with_jobs(plan, long_jobs, () => {
    expect_stopped([
      "jobs/plan.json: \"breaks[1].after\": must be a whole number from 0 to the number of pieces",
    ])
  })
}

test "a break that lands late crowds out the next, if that one had a place" with scenarios {
  breaks: List<TestBreak> = [
    TestBreak { at: "7", late: "6" },
    TestBreak { at: "8", early: "2" },
    TestBreak { at: "9" },
  ]
  with_jobs(TestPlan { breaks }, long_jobs, () => {
    expect stitch() == written(1, "1 of 3 breaks inserted, 0 mismatches")
    expect saved_report().breaks == [
      "break 1 at 7 12.012 12.012 0.000 inserted",
      "break 2 at 8 6.006 6.006 0.000 CROWDED OUT",
      "break 3 at 9 6.006 6.006 0.000 LEFT OUT",
    ]
    expect saved_report().notes == [left_out_note, crowded_out_note]
  })
}

test "breaks share a boundary, or else keep the spacing" with scenarios {
  breaks: List<TestBreak> = [
    TestBreak { at: "6" },
    TestBreak { at: "6" },
    TestBreak { at: "12" },
    TestBreak { at: "18" },
    TestBreak { at: "24", late: "7" },
  ]
  with_jobs(TestPlan { breaks, spacing: "12.012" }, long_jobs, () => {
    expect stitch() == written(1, "4 of 5 breaks inserted, 0 mismatches")
    expect saved_report().breaks == [
      "break 1 at 6 6.006 6.006 0.000 inserted",
      "break 2 at 6 6.006 6.006 0.000 inserted",
      "break 3 at 12 12.012 12.012 0.000 CROWDED OUT",
      "break 4 at 18 18.018 18.018 0.000 inserted",
      "break 5 at 24 30.030 30.030 0.000 inserted",
    ]
    expect saved_report().notes == [crowded_out_note]
  })
}

test "a required break crowds out optional ones on both sides" with scenarios {
  plan = TestPlan {
    breaks: [TestBreak { at: "6" }, TestBreak { at: "12", required: true }, TestBreak { at: "18" }],
    spacing: "10",
  }

  with_jobs(plan, long_jobs, () => {
    expect stitch() == written(1, "1 of 3 breaks inserted, 0 mismatches")
    expect saved_report().breaks == [
      "break 1 at 6 6.006 6.006 0.000 CROWDED OUT",
      "break 2 at 12 12.012 12.012 0.000 inserted",
      "break 3 at 18 18.018 18.018 0.000 CROWDED OUT",
    ]
    expect saved_report().notes == [crowded_out_note]
  })
}

test "an optional break moves away from a required one, or joins it" with scenarios {
  breaks: List<TestBreak> = [
    TestBreak { at: "11", early: "5", late: "2" },
    TestBreak { after: 1, required: true },
    TestBreak { at: "23", early: "5", late: "2" },
  ]
  with_jobs(TestPlan { breaks, spacing: "10" }, long_jobs, () => {
    expect stitch() == written(0, "3 of 3 breaks inserted, 0 mismatches")
    expect saved_report().breaks == [
      "break 1 at 11 6.006 6.006 0.000 inserted",
      "break 2 after piece 1 18.018 18.018 0.000 inserted",
      "break 3 at 23 18.018 18.018 0.000 inserted",
    ]
    expect saved_report().notes.is_empty()
  })
}

test "a required break with no place stops the join" with scenarios {
  breaks: List<TestBreak> = [
    TestBreak { at: "6", required: true },
    TestBreak { at: "15", early: "2", late: "2", required: true },
  ]
  with_jobs(TestPlan { breaks }, long_jobs, () => {
    expect_stopped(["break 2 is required, but the levels share no boundary there"])
  })
}

test "no required break is moved to make room, and each without a place is named" with scenarios {
  breaks: List<TestBreak> = [
    TestBreak { at: "11", early: "5", late: "2", required: true },
    TestBreak { after: 1, required: true },
    TestBreak { at: "24", required: true },
    TestBreak { at: "35", required: true },
  ]
  with_jobs(TestPlan { breaks, spacing: "10" }, long_jobs, () => {
    expect_stopped([
      "break 2 is required, but another required break crowds it out",
      "break 4 is required, but the levels share no boundary there",
    ])
  })
}

// The rows of the report's table of durations that are about breaks.
fn break_lengths() -> List<Text> {
  saved_report().durations.filter(row => row.starts_with("break"))
}

// Joins the output again with no tolerance, beside a third level of these words.
fn join_again_with(words: Str) -> CommandResult {
  write_file("want.m3u8", playlist_text(words))
  piece = `{"lo": "show/lo.m3u8", "hi": "show/hi.m3u8", "want": "want.m3u8"}`
  write_file(
    "check.json",
    `{"levels": ["lo", "hi", "want"], "tolerance": 0, "pieces": [` + piece + "]}",
  )
  run_command("check.json checked")
}

test "one reel is cut to each break's slot" with scenarios {
  breaks: List<TestBreak> = [
    TestBreak { at: "6.006", slot: "30" },
    TestBreak { after: 1, slot: "12", required: true },
    TestBreak { after: 2, slot: "20" },
  ]
  with_jobs(TestPlan { breaks }, long_jobs, () => {
    write_reels("6.006 ".repeat(8), "6.006 ".repeat(7) + "3")
    expect stitch() == written(0, "3 of 3 breaks inserted, 0 mismatches")
    expect break_lengths() == [
      "break 1 30.030 30.030 0.000 ok",
      "break 2 12.012 12.012 0.000 ok",
      "break 3 18.018 18.018 0.000 ok",
    ]

    // What's written can be joined again, and matches these timelines exactly.
    counts = [1, 5, 2, 2, 3, 3]
    expect join_again_with(counts.map(count => "6.006 ".repeat(count)).join("| "))
      == CommandResult { stdout: "3 levels joined, 0 mismatches. See checked/report.txt\n" }
  })
}

test "a break whose slot is too short is left out, and takes no room" with scenarios {
  breaks: List<TestBreak> = [
    TestBreak { at: "6.006", slot: "5.905" },
    TestBreak { at: "12.012", slot: "5.905999999999999" },
    TestBreak { at: "24.024", slot: "17.917" },
    TestBreak { after: 2, slot: "600" },
  ]
  with_jobs(TestPlan { breaks, spacing: "10" }, long_jobs, () => {
    write_reels(three_segments, three_segments)
    expect stitch() == written(1, "3 of 4 breaks inserted, 0 mismatches")
    expect break_lengths() == [
      "break 2 6.006 6.006 0.000 ok",
      "break 3 12.012 12.012 0.000 ok",
      "break 4 18.018 18.018 0.000 ok",
    ]
    expect saved_report().breaks == [
      "break 1 at 6.006 6.006 6.006 0.000 LEFT OUT",
      "break 2 at 12.012 12.012 12.012 0.000 inserted",
      "break 3 at 24.024 24.024 24.024 0.000 inserted",
      "break 4 after piece 2 36.036 36.036 0.000 inserted",
    ]
    expect saved_report().notes == [too_short_note(1)]
  })
}

test "a cut break ends with its reel's last tags, and has none of those dropped" with scenarios {
  low = "#EXT-X-CUE-OUT {"2.002 ".repeat(6)} #EXT-X-GAP {"2.002 ".repeat(4)} #EXT-X-CUE-IN"
  high = "#EXT-X-CUE-OUT 6.006 6.006 #EXT-X-GAP 6.006 #EXT-X-CUE-IN"
  plan = TestPlan { breaks: [TestBreak { at: "12.012", slot: "12.012" }], tolerance: "0" }
  with_jobs(plan, long_jobs, () => {
    write_reels(low, high)
    expect stitch() == written(0, "1 of 1 break inserted, 0 mismatches")
    expect break_lengths() == ["break 1 12.012 12.012 0.000 ok"]
    for (level, last) in [("lo", 5), ("hi", 1)] {
      text = saved("{level}.m3u8")
      expect text.contains("1/1.ts\n#EXT-X-DISCONTINUITY\n#EXT-X-CUE-OUT\n")
      expect text.contains("ad/{last}.ts\n#EXT-X-CUE-IN\n#EXT-X-DISCONTINUITY\n")
      expect not text.contains("#EXT-X-GAP")
    }
  })
}

// Each inserted break's segments and ad markers at one level, with the segments as their numbers.
fn marked_breaks(level: Str) -> List<Text> {
  text = saved("{level}.m3u8")
  runs = text.split_text("#EXT-X-DISCONTINUITY\n").filter(run => run.contains("jobs/ad"))
  runs.map(run => {
    lines = run.lines().filter(line => line.starts_with("#EXT-X-CUE") or line.ends_with(".ts"))
    words = lines.map(line => line.trim_prefix("#EXT-X-CUE-").trim_suffix(".ts"))
    words.map(word => word.cut_last('/').1 else word).join(" ")
  })
}

test "a cut closes the ad marker that its reel closed, and makes none up" with scenarios {
  slots_and_reels = [(6, "reel"), (12, "reel"), (14, "reel"), (6, "spots"), (6, "open")]
  breaks = List.filled_by(slots_and_reels.size, at => {
    (slot, reel) = slots_and_reels[at]
    TestBreak { at: "{6 * at + 6}", slot: "{slot}", playlists: "ad-{reel}/\{level}.m3u8" }
  })

  with_jobs(TestPlan { breaks }, JobWords { piece: "6 6 6" }, () => {
    (out, back) = ("#EXT-X-CUE-OUT:12", "#EXT-X-CUE-IN")
    for level in ["lo", "hi"] {
      write_job("ad-reel/{level}", "{out} 6 #EXT-X-CUE-OUT-CONT:6 6 {back} 2")
      write_job("ad-spots/{level}", "{out} 6 6 {back} | {out} 6 6 {back}")
      write_job("ad-open/{level}", "{out} 6 6")
    }

    expect stitch() == written(0, "5 of 5 breaks inserted, 0 mismatches")
    for level in ["lo", "hi"] {
      expect marked_breaks(level) == [
        "OUT:12 0 IN",
        "OUT:12 0 OUT-CONT:6 1 IN",
        "OUT:12 0 OUT-CONT:6 1 IN 2",
        "OUT:12 0 IN",
        "OUT:12 0",
      ]
    }
  })
}

test "a slot that cuts on both sides of a discontinuity stops every level there" with scenarios {
  breaks: List<TestBreak> = [
    TestBreak { at: "6", slot: "9", required: true },
    TestBreak { at: "12", slot: "12" },
    TestBreak { at: "18", slot: "17" },
    TestBreak { after: 2, slot: "18" },
    TestBreak { at: "27", slot: "9" },
  ]
  (out, back) = ("#EXT-X-CUE-OUT:6", "#EXT-X-CUE-IN")
  (low, high) = ("| {out} 2 2 2 {back} ".repeat(2), "| {out} 6 {back} ".repeat(2))
  with_jobs(TestPlan { breaks }, long_jobs, () => {
    write_reels("{out} 6 {back} {low}", "{out} 6 {back} {high}")
    expect stitch() == written(1, "4 of 5 breaks inserted, 0 mismatches")
    expect break_lengths() == [
      "break 1 6.000 6.000 0.000 ok",
      "break 2 12.000 12.000 0.000 ok",
      "break 3 12.000 12.000 0.000 ok",
      "break 4 18.000 18.000 0.000 ok",
    ]
    for level in ["lo", "hi"] {
      text = saved("{level}.m3u8")
      expect (text.count(out), text.count(back)) == (8, 8)
    }

    // What's written can be joined again, and matches these timelines exactly.
    want = "6.006 | 6 | 6.006 | 6 | 6 | 6.006 | 6 | 6 | {three_segments} | 6 | 6 | 6"
    expect join_again_with(want)
      == CommandResult { stdout: "3 levels joined, 0 mismatches. See checked/report.txt\n" }
  })
}

test "a slot can't stop a level before a discontinuity that its reel lacks" with scenarios {
  with_jobs(TestPlan { breaks: [TestBreak { at: "6", slot: "9" }] }, long_jobs, () => {
    write_reels("6 | 2 2 2", "6 6")
    expect_stopped([
      "break 1 has a different number of discontinuities at hi than at lo, within its slot",
    ])
  })
}

test "each level is cut by itself, and the report compares what plays" with scenarios {
  with_jobs(TestPlan { breaks: [TestBreak { after: 1, slot: "13" }] }, long_jobs, () => {
    write_reels("6 6 6", "6 5.5 6.5")
    expect stitch() == written(1, "1 of 1 break inserted, 3 mismatches")
    expect break_lengths() == ["break 1 12.000 11.500 0.500 MISMATCH"]
    expect saved("hi.m3u8").contains("#EXT-X-TARGETDURATION:6\n")
  })
}

test "a required break whose slot is too short stops the join" with scenarios {
  breaks: List<TestBreak> = [
    TestBreak { at: "6.006", slot: "12" },
    TestBreak { after: 1, slot: "5", required: true },
  ]
  with_jobs(TestPlan { breaks }, long_jobs, () => {
    write_reels(three_segments, three_segments)
    expect_stopped(["break 2 is required, but its slot is too short for its first segment"])
  })
}

test "a reel has to be finished and well formed past the cut" with scenarios {
  with_jobs(TestPlan { breaks: [TestBreak { at: "6.006", slot: "12" }] }, long_jobs, () => {
    write_reels("6.006 ".repeat(5), three_segments)
    (text, problem) = each(
      (
        playlist_text("6.006 ".repeat(4)).replace("#EXT-X-ENDLIST\n", ""),
        ": it has no #EXT-X-ENDLIST, so its job hasn't finished",
      ),
      (playlist_text("{three_segments} six"), ":8: expected a duration in seconds"),
    )
    write_file("jobs/ad/hi.m3u8", text)
    expect_stopped(["break 1 at hi: jobs/ad/hi.m3u8{problem}"])
  })
}

test "a slot that's out of range stops the join" with scenarios {
  with_jobs(TestPlan { breaks: [TestBreak { at: "6.006", slot: "-1" }] }, long_jobs, () => {
    write_reels(three_segments, three_segments)
    expect_stopped(["jobs/plan.json: \"breaks[0].slot\": must be 0 to 1000000000"])
  })
}

test "a break's missing playlist stops the join" with scenarios {
  with_jobs(TestPlan { breaks: breaks_at(["6"]) }, () => {
    remove_file("jobs/ad/hi.m3u8")
    expect_stopped(["break 1 at hi: jobs/ad/hi.m3u8: no such file or folder"])
  })
}

test "a piece resumes after a break with its own date" with scenarios {
  with_jobs(TestPlan { breaks: breaks_at(["6"]) }, () => {
    for level in ["lo", "hi"] {
      write_job("1/{level}", "#EXT-X-PROGRAM-DATE-TIME:2027-01-07T20:00:00+01:00 6 3 3")
    }

    expect stitch().exit_code == 0
    text = saved("lo.m3u8")
    expect text.contains("DATE-TIME:2027-01-07T20:00:00+01:00\n#EXTINF:6,\n../jobs/1/0.ts")
    expect text.contains("DATE-TIME:2027-01-07T19:00:06.000Z\n#EXTINF:3,\n../jobs/1/1.ts")
    expect text.count("DATE-TIME") == 2
  })
}

test "a gap or a date after a job's last segment doesn't fall on the next piece" with scenarios {
  with_jobs(() => {
    write_job("1/lo", "6 6 #EXT-X-PROGRAM-DATE-TIME:2027-01-07T20:00:00Z #EXT-X-GAP #EXT-X-CUE-IN")
    expect stitch().exit_code == 0
    text = saved("lo.m3u8")
    expect text.contains("1/1.ts\n#EXT-X-CUE-IN\n#EXT-X-DISCONTINUITY\n#EXTINF:6,\n../jobs/2/0.ts")
  })
}

test "an AES-128 key of another format keeps the IV that its job implied" with scenarios {
  with_jobs(() => {
    key = `#EXT-X-KEY:METHOD=AES-128,URI="/k",KEYFORMAT="com.example"`
    write_job("2/lo", "{key} 6 6")
    expect stitch().exit_code == 0
    text = saved("lo.m3u8")
    for number in 0..2 {
      expect text.contains("{key},IV=0x{number.hex(32)}\n#EXTINF:6,\n../jobs/2/{number}.ts")
    }
  })
}

test "a segment before its job's first date isn't dated from the piece before" with scenarios {
  with_jobs(() => {
    write_job("1/lo", "#EXT-X-PROGRAM-DATE-TIME:2027-01-07T10:00:00Z 6 6")
    write_job("2/lo", "6 #EXT-X-PROGRAM-DATE-TIME:2027-01-07T20:00:06Z 6")
    expect stitch().exit_code == 0
    text = saved("lo.m3u8")
    expect text.contains("DATE-TIME:2027-01-07T20:00:00.000Z\n#EXTINF:6,\n../jobs/2/0.ts")
  })
}

test "a break doesn't shift the dates after a job's own discontinuity" with scenarios {
  with_jobs(TestPlan { breaks: breaks_at(["9"]) }, () => {
    for level in ["lo", "hi"] {
      write_job("1/{level}", "#EXT-X-PROGRAM-DATE-TIME:2027-01-07T20:00:00Z 6 | 3 3")
    }

    expect stitch().exit_code == 0
    text = saved("lo.m3u8")
    expect text.contains("DATE-TIME:2027-01-07T20:00:09.000Z\n#EXTINF:3,\n../jobs/1/2.ts")
  })
}

test "a playlist with a block of zeros in it stops the join" with scenarios {
  with_jobs(() => {
    text = playlist_text("4 4 4")
    lost = "ts\n#EXTINF:4,\n1."
    write_file("jobs/2/lo.m3u8", text.replace(lost, "\u{0}".repeat(lost.size)))
    expect_stopped([
      "piece 2 at lo: jobs/2/lo.m3u8:3: it has a zero byte, so it's damaged or isn't a playlist",
    ])
  })
}

test "two playlists in one file stop the join, even with no newline between them" with scenarios {
  with_jobs(TestPlan { breaks: breaks_at(["6"]) }, () => {
    write_job("ad/lo", "6 6 6")

    keyed = playlist_text(`#EXT-X-KEY:METHOD=AES-128,URI="a.key" 6`).trim_end()
    write_file("jobs/2/lo.m3u8", keyed + playlist_text("6").trim_end())

    // This job was cut off in its second URI, and its retry was appended.
    retry = playlist_text("6 6 6").replace("\n", "\r\n")
    write_file("jobs/ad/hi.m3u8", retry.cut_text("1.ts").0 + "1" + retry)

    expect_stopped([
      "piece 2 at lo: jobs/2/lo.m3u8:5: another playlist begins here",
      "break 1 at hi: jobs/ad/hi.m3u8:5: another playlist begins here",
    ])
  })
}

test "two jobs that give one ID to different date ranges stop the join" with scenarios {
  with_jobs(() => {
    for piece in 1..=2 {
      date = "2027-01-07T1{piece}:00:00Z"
      range = "#EXT-X-DATERANGE:ID=\"1\",START-DATE=\"{date}\""
      write_job("{piece}/hi", "#EXT-X-PROGRAM-DATE-TIME:{date} {range} 6 6")
    }

    expect_stopped([
      "piece 2 at hi gives the #EXT-X-DATERANGE with ID \"1\" a different START-DATE than piece 1 does",
    ])
  })
}

test "a job that contradicts only its own date range is joined with both tags" with scenarios {
  with_jobs(() => {
    write_plan(TestPlan { levels: ["lo"], pieces: ["1/lo.m3u8", "2/lo.m3u8"] })
    date = "#EXT-X-PROGRAM-DATE-TIME:2026-01-01T00:00:00Z"
    range = `#EXT-X-DATERANGE:ID="1",START-DATE="2026-01-01T00:00:00Z"`
    write_job("1/lo", "{date} {range},DURATION=4 2 {range},DURATION=3 2")
    write_job("2/lo", "2")

    expect stitch()
      == CommandResult { stdout: "1 level joined, 0 mismatches. See show/report.txt\n" }
    expect saved("lo.m3u8").cut_text("VOD\n").1 == """
      {date}
      {range},DURATION=4
      #EXTINF:2,
      ../jobs/1/0.ts
      {range},DURATION=3
      #EXTINF:2,
      ../jobs/1/1.ts
      #EXT-X-DISCONTINUITY
      #EXTINF:2,
      ../jobs/2/0.ts
      #EXT-X-ENDLIST

      """
  })
}

const one_level = TestPlan { levels: ["lo"], pieces: ["2/lo.m3u8"] }

test "a second run replaces the first, and leaves no level of it behind" with scenarios {
  with_jobs(() => {
    expect stitch().exit_code == 0
    write_plan(one_level)
    expect stitch().exit_code == 0
    expect saved("lo.m3u8").count("#EXTINF") == 2
    expect read_file("show/hi.m3u8") is none
  })
}

test "a run that's stopped leaves the earlier output alone" with scenarios {
  with_jobs(() => {
    expect stitch().exit_code == 0
    before = read_file("show/lo.m3u8")
    write_job("2/lo", "3 9")
    remove_file("jobs/2/hi.m3u8")
    expect stitch().exit_code == 2
    expect read_file("show/lo.m3u8") == before
  })
}

test "a folder with anyone else's file isn't replaced" with scenarios {
  with_jobs(() => {
    expect stitch().exit_code == 0
    path = each("master.m3u8", "lo.m3u8", "report.txt", "0.ts", "more.m3u8/a")
    write_file("show/{path}", playlist_text("6"))
    expect stitch() == CommandResult {
      exit_code: 3,
      stderr: "stitch: show wasn't replaced, since it holds {path.cut('/').0}, which stitch didn't write\n",
    }

    expect read_file("show/{path}") == playlist_text("6")
  })
}

test "someone's copy of an earlier playlist isn't removed" with scenarios {
  with_jobs(() => {
    expect stitch().exit_code == 0
    kept = saved("lo.m3u8")
    write_file("show/kept.m3u8", kept)
    expect stitch() == CommandResult {
      exit_code: 3,
      stderr: "stitch: show wasn't replaced, since it holds kept.m3u8, which stitch didn't write\n",
    }

    expect read_file("show/kept.m3u8") == kept
  })
}

test "a file that's too short to have a signature isn't replaced" with scenarios {
  with_jobs(() => {
    path = each("show/lo.m3u8", "show/report.txt")
    write_file(path, "mine")
    expect stitch().exit_code == 3
    expect read_file(path) == "mine"
  })
}

test "without its report, an earlier output is replaced only by the same levels" with scenarios {
  with_jobs(() => {
    expect stitch().exit_code == 0
    remove_file("show/report.txt")
    expect stitch().exit_code == 0
    remove_file("show/report.txt")
    write_plan(one_level)
    expect stitch().exit_code == 3
    expect read_file("show/hi.m3u8") is not none
  })
}

test "an earlier output that's a piece isn't replaced" with scenarios {
  with_jobs(() => {
    expect stitch().exit_code == 0
    write_plan(TestPlan { levels: ["lo"], pieces: ["../show/lo.m3u8"] })
    expect stitch() == CommandResult {
      exit_code: 2,
      stderr: "stitch: piece 1 at lo: jobs/../show/lo.m3u8 is in the output folder, which would be replaced\n",
    }

    expect read_file("show/hi.m3u8") is not none
  })
}

test "whatever fails, the levels are all old or all new" with scenarios {
  with_jobs(() => {
    if each(false, true) { expect stitch().exit_code == 0 }
    for level in ["lo", "hi"] { write_job("2/{level}", "3 9") }
    check_all_or_nothing("jobs/plan.json show")
  })
}

test "two runs at once act as if one ran after the other" with scenarios {
  with_jobs(() => {
    write_file("jobs/other.json", one_level.json())
    if each(false, true) { expect stitch().exit_code == 0 }
    check_concurrent("jobs/plan.json show", "jobs/other.json show", busy: ["it's busy"])
  })
}

fn point_link_to(folder: Path) {
  io.remove("cur")
  file_details.make_symlink(folder, "cur")
}

// In each job's folder, own.m3u8 is its playlist, and linked.m3u8 leads to that by way of `cur`.
fn with_two_versions(piece: Str, scene: fn()) {
  scenarios.run(main, autostart: false, () => {
    write_file("plan.json", TestPlan { levels: ["a"], pieces: [piece] }.json())
    for version in 1..=2 {
      write_file("v{version}/own.m3u8", playlist_text("#EXT-X-BYTERANGE:{version}00@0 6"))
      file_details.make_symlink("../cur/own.m3u8", "v{version}/linked.m3u8")
    }

    point_link_to("v1")
    scene()
  })
}

test "whenever a link is switched, each byte range stays with its own job's media" with scenarios {
  piece = each("cur/own.m3u8", "cur/linked.m3u8", "v1/own.m3u8")
  out = each("show", "cur/show")
  with_two_versions(piece, () => {
    operation = each(1..=150)
    (outcome, switch) = sim.pause_at_file_operation(
      operation,
      1m,
      () => run_command("plan.json {out}"),
      _ => point_link_to("v2"),
    )
    if operation == 150 { expect switch is none }  // So no operation was left out.

    played = ["show", "v1/show", "v2/show"]
      .flat_map(folder => player.play(read_file("{folder}/a.m3u8") else "", folder))
      .map(segment => "{segment.range?.0 else 0} of {segment.uri}")
    if outcome.exit_code == 0 {
      expect played == ["100 of v1/0.ts"] or played == ["200 of v2/0.ts"]
    } else {
      expect (outcome.exit_code, played.size) == (2, 0)
      expect outcome.stderr.contains("a link on its path was switched")

      // An ordinary playlist is never refused for it.
      expect piece == "cur/linked.m3u8" or out == "cur/show"
    }
  })
}
