// The output folder is replaced as a whole, and only if it holds nothing of anyone else's.
import server/scenarios {
  CommandResult, check_all_or_nothing, check_concurrent, read_file, remove_file, write_file,
}
import ../samples { playlist_text }
import ./jobs { TestPlan, with_jobs, write_job, write_plan }
import ./runs { saved, stitch }

const one_level = TestPlan { levels: ["lo"], pieces: ["2/lo.m3u8"] }

test "a second run replaces the first, and leaves no level of it behind" with scenarios {
  with_jobs(() => {
    expect stitch().exit_code == 0
    write_plan(one_level)
    expect stitch().exit_code == 0
    expect saved("lo.m3u8").count("#EXTINF") == 2
    expect read_file("show/hi.m3u8") is none
  })
}

test "a run that's stopped leaves the earlier output alone" with scenarios {
  with_jobs(() => {
    expect stitch().exit_code == 0
    before = read_file("show/lo.m3u8")
    write_job("2/lo", "3 9")
    remove_file("jobs/2/hi.m3u8")
    expect stitch().exit_code == 2
    expect read_file("show/lo.m3u8") == before
  })
}

test "a folder with anyone else's file isn't replaced" with scenarios {
  with_jobs(() => {
    if each(false, true) { expect stitch().exit_code == 0 }
    path = each("master.m3u8", "lo.m3u8", "report.txt", "0.ts", "more.m3u8/a")
    write_file("show/{path}", playlist_text("6"))
    expect stitch() == CommandResult {
      exit_code: 3,
      stderr: "stitch: show wasn't replaced, since it holds {path.cut('/').0}, which stitch didn't write\n",
    }

    expect read_file("show/{path}") == playlist_text("6")
  })
}

test "someone's copy of an earlier playlist isn't removed" with scenarios {
  with_jobs(() => {
    expect stitch().exit_code == 0
    kept = saved("lo.m3u8")
    write_file("show/kept.m3u8", kept)
    expect stitch() == CommandResult {
      exit_code: 3,
      stderr: "stitch: show wasn't replaced, since it holds kept.m3u8, which stitch didn't write\n",
    }

    expect read_file("show/kept.m3u8") == kept
  })
}

test "a file that's too short to have a signature isn't replaced" with scenarios {
  with_jobs(() => {
    path = each("show/lo.m3u8", "show/report.txt")
    write_file(path, "mine")
    expect stitch().exit_code == 3
    expect read_file(path) == "mine"
  })
}

test "without its report, an earlier output is replaced only by the same levels" with scenarios {
  with_jobs(() => {
    expect stitch().exit_code == 0
    remove_file("show/report.txt")
    expect stitch().exit_code == 0
    remove_file("show/report.txt")
    write_plan(one_level)
    expect stitch().exit_code == 3
    expect read_file("show/hi.m3u8") is not none
  })
}

test "an earlier output that's a piece isn't replaced" with scenarios {
  with_jobs(() => {
    expect stitch().exit_code == 0
    write_plan(TestPlan { levels: ["lo"], pieces: ["../show/lo.m3u8"] })
    expect stitch() == CommandResult {
      exit_code: 2,
      stderr: "stitch: piece 1 at lo: jobs/../show/lo.m3u8 is in the output folder, which would be replaced\n",
    }

    expect read_file("show/hi.m3u8") is not none
  })
}

test "whatever fails, the levels are all old or all new" with scenarios {
  with_jobs(() => {
    if each(false, true) { expect stitch().exit_code == 0 }
    for level in ["lo", "hi"] { write_job("2/{level}", "3 9") }
    check_all_or_nothing("jobs/plan.json show")
  })
}

test "two runs at once act as if one ran after the other" with scenarios {
  with_jobs(() => {
    write_file("jobs/other.json", one_level.json())
    if each(false, true) { expect stitch().exit_code == 0 }
    check_concurrent("jobs/plan.json show", "jobs/other.json show", busy: ["it's busy"])
  })
}
