// Where breaks go: windows, the ends of pieces, spacing and required breaks.
import server/scenarios
import ./jobs { JobWords, TestBreak, TestPlan, breaks_at, long_jobs, with_jobs, write_job }
import ./runs {
  crowded_out_note, expect_stopped, left_out_note, saved, saved_report, stitch, written,
}

test "breaks are placed by the plan's tolerance" with scenarios {
  (tolerance, wanted, inserted) = each(("0.01", "6.05", 0), ("0.5", "6.3", 1))
  with_jobs(TestPlan { breaks: breaks_at([wanted]), tolerance }, () => {
    expect stitch().exit_code == 1 - inserted
    for level in ["lo", "hi"] { expect saved("{level}.m3u8").count("ad/0.ts") == inserted }
  })
}

test "a break moves within its own window, or else the plan's" with scenarios {
  breaks: List<TestBreak> = [
    TestBreak { at: "7" },
    TestBreak { at: "19", late: "5" },
    TestBreak { at: "31", early: "0.9699999999999989", late: "0" },
  ]
  with_jobs(TestPlan { breaks, early: "0", late: "6.1" }, long_jobs, () => {
    expect stitch() == written(1, "2 of 3 breaks inserted, 0 mismatches")
    expect saved_report().breaks == [
      "break 1 at 7 12.012 12.012 0.000 inserted",
      "break 2 at 19 18.018 18.018 0.000 LEFT OUT",
      "break 3 at 31 30.030 30.030 0.000 inserted",
    ]
    expect saved_report().notes == [left_out_note]
  })
}

test "a wide window doesn't hide a level that's short" with scenarios {
  plan = TestPlan {
    breaks: [TestBreak { at: "8" }, TestBreak { at: "35" }],
    early: "3.1",
    late: "3.1",
  }

  with_jobs(plan, long_jobs, () => {
    write_job("2/hi", "6.006 6.006 3.506")
    expect stitch() == written(1, "1 of 2 breaks inserted, 2 mismatches")
    expect saved_report().breaks
      == ["break 1 at 8 6.006 6.006 0.000 inserted", "break 2 at 35 36.036 33.536 2.500 LEFT OUT"]
    expect saved_report().notes == [left_out_note]
  })
}

test "breaks go between pieces, and play in order of time with the others" with scenarios {
  breaks: List<TestBreak> = [
    TestBreak { after: 2 },
    TestBreak { after: 0 },
    TestBreak { after: 1, required: false },
    TestBreak { at: "4" },
  ]
  with_jobs(TestPlan { breaks, late: "3" }, long_jobs, () => {
    expect stitch() == written(0, "4 of 4 breaks inserted, 0 mismatches")
    expect saved_report().breaks == [
      "break 2 after piece 0 0.000 0.000 0.000 inserted",
      "break 4 at 4 6.006 6.006 0.000 inserted",
      "break 3 after piece 1 18.018 18.018 0.000 inserted",
      "break 1 after piece 2 36.036 36.036 0.000 inserted",
    ]
    expect saved_report().notes.is_empty()
  })
}

test "a piece's end has its earliest level's time, and no window" with scenarios {
  plan = TestPlan {
    breaks: [TestBreak { at: "18" }, TestBreak { after: 1 }, TestBreak { after: 2 }],
    early: "9",
    late: "9",
  }

  with_jobs(plan, long_jobs, () => {
    write_job("1/hi", "6.006 6.006 5.906")
    write_job("2/hi", "6.006 6.006 6.005")
    expect stitch() == written(1, "2 of 3 breaks inserted, 1 mismatch")
    expect saved_report().breaks == [
      "break 2 after piece 1 18.018 17.918 0.100 inserted",
      "break 1 at 18 18.018 17.918 0.100 inserted",
      "break 3 after piece 2 36.036 35.935 0.101 LEFT OUT",
    ]
    expect saved_report().notes
      == ["A break after a piece is left out if the levels are too far apart there."]
  })
}

test "a break after a piece that isn't there stops the join" with scenarios {
  plan = TestPlan { breaks: [TestBreak { after: 2 }, TestBreak { after: 3 }] }
  with_jobs(plan, long_jobs, () => {
    expect_stopped([
      "jobs/plan.json: \"breaks[1].after\": must be a whole number from 0 to the number of pieces",
    ])
  })
}

test "a break that lands late crowds out the next, if that one had a place" with scenarios {
  breaks: List<TestBreak> = [
    TestBreak { at: "7", late: "6" },
    TestBreak { at: "8", early: "2" },
    TestBreak { at: "9" },
  ]
  with_jobs(TestPlan { breaks }, long_jobs, () => {
    expect stitch() == written(1, "1 of 3 breaks inserted, 0 mismatches")
    expect saved_report().breaks == [
      "break 1 at 7 12.012 12.012 0.000 inserted",
      "break 2 at 8 6.006 6.006 0.000 CROWDED OUT",
      "break 3 at 9 6.006 6.006 0.000 LEFT OUT",
    ]
    expect saved_report().notes == [left_out_note, crowded_out_note]
  })
}

test "breaks share a boundary, or else keep the spacing" with scenarios {
  breaks: List<TestBreak> = [
    TestBreak { at: "6" },
    TestBreak { at: "6" },
    TestBreak { at: "12" },
    TestBreak { at: "18" },
    TestBreak { at: "24", late: "7" },
  ]
  with_jobs(TestPlan { breaks, spacing: "12.012" }, long_jobs, () => {
    expect stitch() == written(1, "4 of 5 breaks inserted, 0 mismatches")
    expect saved_report().breaks == [
      "break 1 at 6 6.006 6.006 0.000 inserted",
      "break 2 at 6 6.006 6.006 0.000 inserted",
      "break 3 at 12 12.012 12.012 0.000 CROWDED OUT",
      "break 4 at 18 18.018 18.018 0.000 inserted",
      "break 5 at 24 30.030 30.030 0.000 inserted",
    ]
    expect saved_report().notes == [crowded_out_note]
  })
}

test "a required break crowds out optional ones on both sides" with scenarios {
  plan = TestPlan {
    breaks: [TestBreak { at: "6" }, TestBreak { at: "12", required: true }, TestBreak { at: "18" }],
    spacing: "10",
  }

  with_jobs(plan, long_jobs, () => {
    expect stitch() == written(1, "1 of 3 breaks inserted, 0 mismatches")
    expect saved_report().breaks == [
      "break 1 at 6 6.006 6.006 0.000 CROWDED OUT",
      "break 2 at 12 12.012 12.012 0.000 inserted",
      "break 3 at 18 18.018 18.018 0.000 CROWDED OUT",
    ]
    expect saved_report().notes == [crowded_out_note]
  })
}

test "an optional break moves away from a required one, or joins it" with scenarios {
  breaks: List<TestBreak> = [
    TestBreak { at: "11", early: "5", late: "2" },
    TestBreak { after: 1, required: true },
    TestBreak { at: "23", early: "5", late: "2" },
  ]
  with_jobs(TestPlan { breaks, spacing: "10" }, long_jobs, () => {
    expect stitch() == written(0, "3 of 3 breaks inserted, 0 mismatches")
    expect saved_report().breaks == [
      "break 1 at 11 6.006 6.006 0.000 inserted",
      "break 2 after piece 1 18.018 18.018 0.000 inserted",
      "break 3 at 23 18.018 18.018 0.000 inserted",
    ]
    expect saved_report().notes.is_empty()
  })
}

test "a required break with no place stops the join" with scenarios {
  breaks: List<TestBreak> = [
    TestBreak { at: "6", required: true },
    TestBreak { at: "15", early: "2", late: "2", required: true },
  ]
  with_jobs(TestPlan { breaks }, long_jobs, () => {
    expect_stopped(["break 2 is required, but the levels share no boundary there"])
  })
}

test "required breaks have their turns in order of time, and not of the plan" with scenarios {
  breaks: List<TestBreak> = [
    TestBreak { at: "12", required: true },
    TestBreak { at: "6", required: true },
  ]
  plan = TestPlan { pieces: [`1/{level}.m3u8`], breaks, spacing: "10" }
  with_jobs(plan, JobWords { piece: "6 6 6", reel: "6" }, () => {
    expect_stopped(["break 1 is required, but another required break crowds it out"])
  })
}

test "no required break is moved to make room, and each without a place is named" with scenarios {
  breaks: List<TestBreak> = [
    TestBreak { at: "11", early: "5", late: "2", required: true },
    TestBreak { after: 1, required: true },
    TestBreak { at: "24", required: true },
    TestBreak { at: "35", required: true },
  ]
  with_jobs(TestPlan { breaks, spacing: "10" }, long_jobs, () => {
    expect_stopped([
      "break 2 is required, but another required break crowds it out",
      "break 4 is required, but the levels share no boundary there",
    ])
  })
}
