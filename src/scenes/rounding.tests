// A plan's times are rounded to the nanosecond.
import server/scenarios
import ./jobs { JobWords, TestPlan, breaks_at, with_jobs, write_job }
import ./runs { expect_stopped, saved, stitch, written }

// No float holds 2.002 exactly.
const inexact_jobs = JobWords { piece: "2.002 2.002 2.002 2.002", reel: "5" }

const one_piece = TestPlan { pieces: [`act/{level}.m3u8`] }

test "a break goes in at the time that a script's float stands for" with scenarios {
  plan = TestPlan { ..one_piece, breaks: breaks_at(["6.005999999999999"]), tolerance: "0" }
  with_jobs(plan, inexact_jobs, () => {
    expect stitch() == written(0, "1 of 1 break inserted, 0 mismatches")

    text = saved("lo.m3u8")
    expect text.contains("act/2.ts\n#EXT-X-DISCONTINUITY\n#EXTINF:5,\n../jobs/ad/0.ts")
    expect saved("report.txt").contains("\nbreak 1 at 6.006 ")
  })
}

test "levels are compared by the rounded tolerance" with scenarios {
  plan = TestPlan { ..one_piece, tolerance: "0.03336666666666667" }
  with_jobs(plan, inexact_jobs, () => {
    write_job("act/hi", "2.002 2.002 2.002 2.035366667")
    expect stitch() == written(0, "0 mismatches")
    write_job("act/hi", "2.002 2.002 2.002 2.035366668")
    expect stitch().exit_code == 1
  })
}

test "half a nanosecond rounds up, and anything less rounds down" with scenarios {
  plan = TestPlan {
    ..one_piece,
    breaks: breaks_at(["2.0019999995", "4.0040000004999999999999"]),
    tolerance: "0",
  }

  with_jobs(plan, inexact_jobs, () => {
    expect stitch() == written(0, "2 of 2 breaks inserted, 0 mismatches")
  })
}

test "a break that rounds to a nanosecond past its boundary is left out" with scenarios {
  plan = TestPlan { ..one_piece, breaks: breaks_at(["2.0020000005"]), tolerance: "0" }
  with_jobs(plan, inexact_jobs, () => {
    expect stitch() == written(1, "0 of 1 break inserted, 0 mismatches")
  })
}

test "breaks that round to the same time go in the plan's order" with scenarios {
  times: List<Str> = ["5.551115123125783e-17", "-2.7755575615628914e-17", "200.20000000000002E-2"]
  plan = TestPlan { ..one_piece, breaks: breaks_at(times), tolerance: "1e-10" }
  with_jobs(plan, inexact_jobs, () => {
    expect stitch() == written(0, "3 of 3 breaks inserted, 0 mismatches")

    expect saved("report.txt").contains("\nbreak 1 to break 2 ")
  })
}

test "a time that's out of range once it's rounded stops the join" with scenarios {
  (at, tolerance, place) =
    each(("-0.0000000005", "0", "breaks[1].at"), ("0", "1000000000.0000000005", "tolerance"))
  plan = TestPlan { ..one_piece, breaks: breaks_at(["6.005999999999999", at]), tolerance }
  with_jobs(plan, inexact_jobs, () => {
    expect_stopped(["jobs/plan.json: \"{place}\": must be 0 to 1000000000"])
  })
}
