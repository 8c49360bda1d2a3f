// Reels are cut to their slots.
import server/scenarios { CommandResult, run_command, write_file }
import ../samples { playlist_text }
import ./jobs {
  JobWords, TestBreak, TestPlan, long_jobs, three_segments, with_jobs, write_job, write_plan,
  write_reels,
}
import ./runs { expect_stopped, saved, saved_report, stitch, too_short_note, written }

// The rows of the report's table of durations that are about breaks.
fn break_lengths() -> List<Text> {
  saved_report().durations.filter(row => row.starts_with("break"))
}

// Joins the output again with no tolerance, beside a third level of these words.
fn join_again_with(words: Str) -> CommandResult {
  write_file("want.m3u8", playlist_text(words))
  piece = `{"lo": "show/lo.m3u8", "hi": "show/hi.m3u8", "want": "want.m3u8"}`
  write_file(
    "check.json",
    `{"levels": ["lo", "hi", "want"], "tolerance": 0, "pieces": [` + piece + "]}",
  )
  run_command("check.json checked")
}

test "one reel is cut to each break's slot" with scenarios {
  breaks: List<TestBreak> = [
    TestBreak { at: "6.006", slot: "30" },
    TestBreak { after: 1, slot: "12", required: true },
    TestBreak { after: 2, slot: "20" },
  ]
  with_jobs(TestPlan { breaks }, long_jobs, () => {
    write_reels("6.006 ".repeat(8), "6.006 ".repeat(7) + "3")
    expect stitch() == written(0, "3 of 3 breaks inserted, 0 mismatches")
    expect break_lengths() == [
      "break 1 30.030 30.030 0.000 ok",
      "break 2 12.012 12.012 0.000 ok",
      "break 3 18.018 18.018 0.000 ok",
    ]

    // What's written can be joined again, and matches these timelines exactly.
    counts = [1, 5, 2, 2, 3, 3]
    expect join_again_with(counts.map(count => "6.006 ".repeat(count)).join("| "))
      == CommandResult { stdout: "3 levels joined, 0 mismatches. See checked/report.txt\n" }
  })
}

test "a break whose slot is too short is left out, and takes no room" with scenarios {
  breaks: List<TestBreak> = [
    TestBreak { at: "6.006", slot: "5.905" },
    TestBreak { at: "12.012", slot: "5.905999999999999" },
    TestBreak { at: "24.024", slot: "17.917" },
    TestBreak { after: 2, slot: "600" },
  ]
  with_jobs(TestPlan { breaks, spacing: "10" }, long_jobs, () => {
    write_reels(three_segments, three_segments)
    expect stitch() == written(1, "3 of 4 breaks inserted, 0 mismatches")
    expect break_lengths() == [
      "break 2 6.006 6.006 0.000 ok",
      "break 3 12.012 12.012 0.000 ok",
      "break 4 18.018 18.018 0.000 ok",
    ]
    expect saved_report().breaks == [
      "break 1 at 6.006 6.006 6.006 0.000 LEFT OUT",
      "break 2 at 12.012 12.012 12.012 0.000 inserted",
      "break 3 at 24.024 24.024 24.024 0.000 inserted",
      "break 4 after piece 2 36.036 36.036 0.000 inserted",
    ]
    expect saved_report().notes == [too_short_note(1)]
  })
}

test "a cut break ends with its reel's last tags, and has none of those dropped" with scenarios {
  low = "#EXT-X-CUE-OUT {"2.002 ".repeat(6)} #EXT-X-GAP {"2.002 ".repeat(4)} #EXT-X-CUE-IN"
  high = "#EXT-X-CUE-OUT 6.006 6.006 #EXT-X-GAP 6.006 #EXT-X-CUE-IN"
  plan = TestPlan { breaks: [TestBreak { at: "12.012", slot: "12.012" }], tolerance: "0" }
  with_jobs(plan, long_jobs, () => {
    write_reels(low, high)
    expect stitch() == written(0, "1 of 1 break inserted, 0 mismatches")
    expect break_lengths() == ["break 1 12.012 12.012 0.000 ok"]
    for (level, last) in [("lo", 5), ("hi", 1)] {
      text = saved("{level}.m3u8")
      expect text.contains("1/1.ts\n#EXT-X-DISCONTINUITY\n#EXT-X-CUE-OUT\n")
      expect text.contains("ad/{last}.ts\n#EXT-X-CUE-IN\n#EXT-X-DISCONTINUITY\n")
      expect not text.contains("#EXT-X-GAP")
    }
  })
}

// Each inserted break's segments and ad markers at one level, with the segments as their numbers.
fn marked_breaks(level: Str) -> List<Text> {
  text = saved("{level}.m3u8")
  runs = text.split_text("#EXT-X-DISCONTINUITY\n").filter(run => run.contains("jobs/ad"))
  runs.map(run => {
    lines = run.lines().filter(line => line.starts_with("#EXT-X-CUE") or line.ends_with(".ts"))
    words = lines.map(line => line.trim_prefix("#EXT-X-CUE-").trim_suffix(".ts"))
    words.map(word => word.cut_last('/').1 else word).join(" ")
  })
}

test "a cut closes the ad marker that its reel closed, and makes none up" with scenarios {
  slots_and_reels = [(6, "reel"), (12, "reel"), (14, "reel"), (6, "spots"), (6, "open")]
  breaks = List.filled_by(slots_and_reels.size, at => {
    (slot, reel) = slots_and_reels[at]
    TestBreak { at: "{6 * at + 6}", slot: "{slot}", playlists: "ad-{reel}/\{level}.m3u8" }
  })

  with_jobs(TestPlan { breaks }, JobWords { piece: "6 6 6" }, () => {
    (out, back) = ("#EXT-X-CUE-OUT:12", "#EXT-X-CUE-IN")
    for level in ["lo", "hi"] {
      write_job("ad-reel/{level}", "{out} 6 #EXT-X-CUE-OUT-CONT:6 6 {back} 2")
      write_job("ad-spots/{level}", "{out} 6 6 {back} | {out} 6 6 {back}")
      write_job("ad-open/{level}", "{out} 6 6")
    }

    expect stitch() == written(0, "5 of 5 breaks inserted, 0 mismatches")
    for level in ["lo", "hi"] {
      expect marked_breaks(level) == [
        "OUT:12 0 IN",
        "OUT:12 0 OUT-CONT:6 1 IN",
        "OUT:12 0 OUT-CONT:6 1 IN 2",
        "OUT:12 0 IN",
        "OUT:12 0",
      ]
    }
  })
}

test "a slot that cuts on both sides of a discontinuity stops every level there" with scenarios {
  breaks: List<TestBreak> = [
    TestBreak { at: "6", slot: "9", required: true },
    TestBreak { at: "12", slot: "12" },
    TestBreak { at: "18", slot: "17" },
    TestBreak { after: 2, slot: "18" },
    TestBreak { at: "27", slot: "9" },
  ]
  (out, back) = ("#EXT-X-CUE-OUT:6", "#EXT-X-CUE-IN")
  (low, high) = ("| {out} 2 2 2 {back} ".repeat(2), "| {out} 6 {back} ".repeat(2))
  with_jobs(TestPlan { breaks }, long_jobs, () => {
    write_reels("{out} 6 {back} {low}", "{out} 6 {back} {high}")
    expect stitch() == written(1, "4 of 5 breaks inserted, 0 mismatches")
    expect break_lengths() == [
      "break 1 6.000 6.000 0.000 ok",
      "break 2 12.000 12.000 0.000 ok",
      "break 3 12.000 12.000 0.000 ok",
      "break 4 18.000 18.000 0.000 ok",
    ]
    for level in ["lo", "hi"] {
      text = saved("{level}.m3u8")
      expect (text.count(out), text.count(back)) == (8, 8)
    }

    // What's written can be joined again, and matches these timelines exactly.
    want = "6.006 | 6 | 6.006 | 6 | 6 | 6.006 | 6 | 6 | {three_segments} | 6 | 6 | 6"
    expect join_again_with(want)
      == CommandResult { stdout: "3 levels joined, 0 mismatches. See checked/report.txt\n" }
  })
}

test "a slot can't stop a level before a discontinuity that its reel lacks" with scenarios {
  with_jobs(TestPlan { breaks: [TestBreak { at: "6", slot: "9" }] }, long_jobs, () => {
    write_reels("6 | 2 2 2", "6 6")
    expect_stopped([
      "break 1 has a different number of discontinuities at hi than at lo, within its slot",
    ])
  })
}

test "each level is cut by itself, and the report compares what plays" with scenarios {
  with_jobs(TestPlan { breaks: [TestBreak { after: 1, slot: "13" }] }, long_jobs, () => {
    write_reels("6 6 6", "6 5.5 6.5")
    expect stitch() == written(1, "1 of 1 break inserted, 3 mismatches")
    expect break_lengths() == ["break 1 12.000 11.500 0.500 MISMATCH"]
    expect saved("hi.m3u8").contains("#EXT-X-TARGETDURATION:6\n")
  })
}

test "a required break whose slot is too short stops the join" with scenarios {
  breaks: List<TestBreak> = [
    TestBreak { at: "6.006", slot: "12" },
    TestBreak { after: 1, slot: "5", required: true },
  ]
  with_jobs(TestPlan { breaks }, long_jobs, () => {
    write_reels(three_segments, three_segments)
    expect_stopped(["break 2 is required, but its slot is too short for its first segment"])
  })
}

test "a slot that's too short is the reason given, even if there's no boundary" with scenarios {
  plan = TestPlan {
    pieces: [`1/{level}.m3u8`],
    breaks: [TestBreak { at: "9", slot: "5", required: true }],
  }

  with_jobs(plan, JobWords { piece: "6 6 6" }, () => {
    write_reels("2 2 2", "6")
    expect_stopped(["break 1 is required, but its slot is too short for its first segment"])
  })
}

test "a reel's date range clashes with a piece's only if the cut keeps it" with scenarios {
  date = "2027-01-01T00:00:00Z"
  range = "#EXT-X-PROGRAM-DATE-TIME:{date} #EXT-X-DATERANGE:ID=\"x\",START-DATE=\"{date}\""
  words = JobWords { piece: "{range},DURATION=4 6 6", reel: "6 {range},DURATION=3 6" }
  plan = TestPlan { pieces: [`1/{level}.m3u8`], breaks: [TestBreak { at: "6", slot: "12" }] }
  with_jobs(plan, words, () => {
    expect_stopped([
      `break 1 at lo gives the #EXT-X-DATERANGE with ID "x" a different DURATION than piece 1 does`,
    ])

    write_plan(TestPlan { ..plan, breaks: [TestBreak { at: "6", slot: "6" }] })
    expect stitch() == written(0, "1 of 1 break inserted, 0 mismatches")
  })
}

test "a reel has to be finished and well formed past the cut" with scenarios {
  with_jobs(TestPlan { breaks: [TestBreak { at: "6.006", slot: "12" }] }, long_jobs, () => {
    write_reels("6.006 ".repeat(5), three_segments)
    (text, problem) = each(
      (
        playlist_text("6.006 ".repeat(4)).replace("#EXT-X-ENDLIST\n", ""),
        ": it has no #EXT-X-ENDLIST, so its job hasn't finished",
      ),
      (playlist_text("{three_segments} six"), ":8: expected a duration in seconds"),
    )
    write_file("jobs/ad/hi.m3u8", text)
    expect_stopped(["break 1 at hi: jobs/ad/hi.m3u8{problem}"])
  })
}

test "a slot that's out of range stops the join" with scenarios {
  with_jobs(TestPlan { breaks: [TestBreak { at: "6.006", slot: "-1" }] }, long_jobs, () => {
    write_reels(three_segments, three_segments)
    expect_stopped(["jobs/plan.json: \"breaks[0].slot\": must be 0 to 1000000000"])
  })
}
