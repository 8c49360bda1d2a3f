// What the report says, and the exit code that goes with it.
import server/scenarios { read_file }
import ./jobs { JobWords, TestBreak, TestPlan, breaks_at, with_jobs, write_job }
import ./runs {
  crowded_out_note, left_out_note, saved, saved_report, stitch, too_short_note, written,
}

test "a mismatch is reported, and the playlists are still written" with scenarios {
  with_jobs(() => {
    write_job("1/hi", "6 6.25")
    write_job("2/hi", "6 5.75")
    expect stitch() == written(1, "3 mismatches")

    expect read_file("show/hi.m3u8") is not none
    expect read_file("show/report.txt") == """
      Report by stitch
      2 levels joined, 3 mismatches.
      Times are in seconds, and the tolerance is 0.1.

      Duration      lo      hi  apart
      piece 1   12.000  12.250  0.250  MISMATCH
      piece 2   12.000  11.750  0.250  MISMATCH
      total     24.000  24.000  0.000  ok

      Change of timeline      lo      hi  apart
      piece 1 to piece 2  12.000  12.250  0.250  MISMATCH

      """
  })
}

test "the report says where each break went, or how near it came" with scenarios {
  with_jobs(TestPlan { breaks: breaks_at(["18", "6"]) }, () => {
    write_job("1/hi", "6.02 5.98")
    write_job("2/hi", "5 7")

    expect stitch().exit_code == 1
    expect read_file("show/report.txt") == """
      Report by stitch
      2 levels joined, 1 of 2 breaks inserted, 0 mismatches.
      Times are in seconds, and the tolerance is 0.1.

      Duration      lo      hi  apart
      piece 1   12.000  12.000  0.000  ok
      break 2   15.000  15.000  0.000  ok
      piece 2   12.000  12.000  0.000  ok
      total     39.000  39.000  0.000  ok

      Change of timeline      lo      hi  apart
      piece 1 to break 2   6.000   6.020  0.020  ok
      break 2 to piece 1  21.000  21.020  0.020  ok
      piece 1 to piece 2  27.000  27.000  0.000  ok

      Break, in program time      lo      hi  apart
      break 2 at 6             6.000   6.020  0.020  inserted
      break 1 at 18           18.000  17.000  1.000  LEFT OUT

      A break is left out if the levels share no boundary there. Its row has their nearest.

      """
  })
}

test "the report has a note for each reason that a break stayed out" with scenarios {
  breaks: List<TestBreak> = [
    TestBreak { at: "21" },
    TestBreak { at: "18" },
    TestBreak { at: "12", slot: "6" },
    TestBreak { at: "6", slot: "5", playlists: `uneven/{level}.m3u8` },
  ]
  plan = TestPlan { pieces: [`1/{level}.m3u8`], breaks, spacing: "10" }
  with_jobs(plan, JobWords { piece: "6 6 6 6 6", reel: "6 6" }, () => {
    write_job("uneven/lo", "2 | 2 2")
    write_job("uneven/hi", "6")
    expect stitch() == written(1, "1 of 4 breaks inserted, 0 mismatches")
    expect saved_report().breaks == [
      "break 4 at 6 6.000 6.000 0.000 LEFT OUT",
      "break 3 at 12 12.000 12.000 0.000 inserted",
      "break 2 at 18 18.000 18.000 0.000 CROWDED OUT",
      "break 1 at 21 18.000 18.000 0.000 LEFT OUT",
    ]
    expect saved_report().notes == [left_out_note, too_short_note(4), crowded_out_note]
  })
}

test "the report goes by the plan's tolerance" with scenarios {
  (tolerance, length, exit_code) = each(("0.01", "6.05", 1), ("0.5", "6.3", 0))
  with_jobs(TestPlan { tolerance }, () => {
    write_job("2/hi", "6 {length}")
    expect stitch().exit_code == exit_code
    expect saved("report.txt").contains("the tolerance is {tolerance}.\n")
  })
}
