// A whole run, from the plan to the saved files. The folder scenes/ has such tests for each
// subject.
import server/scenarios { CommandResult, read_file, remove_file, run_command, write_file }
import ./samples { playlist_text }
import ./scenes/jobs { TestPlan, breaks_at, with_jobs, write_job, write_plan }
import ./scenes/runs { expect_stopped, saved, stitch, written }

test "each level gets a playlist whose URIs lead back to its jobs" with scenarios {
  with_jobs(() => {
    write_job("2/hi", "12.0")
    expect stitch() == written(0, "0 mismatches")
    expect read_file("show/hi.m3u8") == """
      #EXTM3U
      # Joined by stitch
      #EXT-X-VERSION:3
      #EXT-X-TARGETDURATION:12
      #EXT-X-MEDIA-SEQUENCE:0
      #EXT-X-PLAYLIST-TYPE:VOD
      #EXTINF:6,
      ../jobs/1/0.ts
      #EXTINF:6,
      ../jobs/1/1.ts
      #EXT-X-DISCONTINUITY
      #EXTINF:12.0,
      ../jobs/2/0.ts
      #EXT-X-ENDLIST

      """
    expect saved("lo.m3u8").count("#EXTINF") == 4
  })
}

test "a missing piece stops the join for every level" with scenarios {
  with_jobs(() => {
    (piece, level) = (each(1, 2), each("lo", "hi"))
    remove_file("jobs/{piece}/{level}.m3u8")
    expect_stopped(["piece {piece} at {level}: jobs/{piece}/{level}.m3u8: no such file or folder"])
  })
}

test "every unusable playlist is named in one run" with scenarios {
  with_jobs(() => {
    write_file(
      "jobs/plan.json",
      `{"levels": ["lo", "hi"], "pieces": ["1/{level}.m3u8", {"lo": "2/lo.m3u8"}]}`,
    )
    write_file("jobs/1/lo.m3u8", "#EXTM3U\n#EXTINF:6,\n0.ts\n")
    write_job("1/hi", "6 six")
    expect_stopped([
      "piece 1 at lo: jobs/1/lo.m3u8: it has no #EXT-X-ENDLIST, so its job hasn't finished",
      "piece 1 at hi: jobs/1/hi.m3u8:4: expected a duration in seconds",
      "piece 2 at hi: the plan has no playlist for it",
    ])
  })
}

test "a piece that's all gaps is named with the others that are missing" with scenarios {
  with_jobs(() => {
    write_job("2/hi", "#EXT-X-GAP 6 #EXT-X-GAP 6")
    gaps = "piece 2 at hi: jobs/2/hi.m3u8: all of its segments are gaps, so it has no media"
    expect_stopped([gaps])

    remove_file("jobs/1/lo.m3u8")
    expect_stopped(["piece 1 at lo: jobs/1/lo.m3u8: no such file or folder", gaps])
  })
}

test "a piece needs only one segment that isn't a gap, and a break needs none" with scenarios {
  with_jobs(TestPlan { breaks: breaks_at(["12"]) }, () => {
    write_job("2/hi", "#EXT-X-GAP 4 4 #EXT-X-GAP 4")
    write_job("ad/lo", "6")
    write_job("ad/hi", "#EXT-X-GAP 6")
    expect stitch() == written(0, "1 of 1 break inserted, 0 mismatches")
    expect saved("hi.m3u8").count("#EXT-X-GAP") == 3
  })
}

test "a refusal at one level stops them all" with scenarios {
  with_jobs(() => {
    write_job("1/hi", `#EXT-X-MAP:URI="i" 6 6`)
    expect_stopped(["piece 2 at hi has no #EXT-X-MAP, so it would be played with that of piece 1"])
  })
}

test "a bad plan or output folder is reported" with scenarios {
  with_jobs(() => {
    expect run_command("none.json show")
      == CommandResult { exit_code: 2, stderr: "stitch: none.json: no such file or folder\n" }
    expect run_command("jobs/plan.json none/show")
      == CommandResult { exit_code: 3, stderr: "stitch: none: no such file or folder\n" }
    expect run_command("jobs/plan.json jobs/plan.json/show").exit_code == 3
    expect run_command("jobs/plan.json .")
      == CommandResult { exit_code: 3, stderr: "stitch: .: name a folder for the output alone\n" }
    write_file("jobs/plan.json", `{"levels": []}`)
    expect_stopped(["jobs/plan.json: \"levels\": can't be empty"])
  })
}

test "a mismatch is reported, and the playlists are still written" with scenarios {
  with_jobs(() => {
    write_job("1/hi", "6 6.25")
    write_job("2/hi", "6 5.75")
    expect stitch() == written(1, "3 mismatches")

    expect read_file("show/hi.m3u8") is not none
    expect read_file("show/report.txt") == """
      Report by stitch
      2 levels joined, 3 mismatches.
      Times are in seconds, and the tolerance is 0.1.

      Duration      lo      hi  apart
      piece 1   12.000  12.250  0.250  MISMATCH
      piece 2   12.000  11.750  0.250  MISMATCH
      total     24.000  24.000  0.000  ok

      Change of timeline      lo      hi  apart
      piece 1 to piece 2  12.000  12.250  0.250  MISMATCH

      """
  })
}

test "a piece resumes after a break with its own range, section and key" with scenarios {
  with_jobs(TestPlan { breaks: breaks_at(["6"]) }, () => {
    for level in ["lo", "hi"] {
      write_file(
        "jobs/1/{level}.m3u8",
        """
          #EXTM3U
          #EXT-X-MEDIA-SEQUENCE:7
          #EXT-X-MAP:URI="all.mp4",BYTERANGE="700@0"
          #EXT-X-KEY:METHOD=AES-128,URI="https://keys.example/1"
          #EXTINF:6.000,
          #EXT-X-BYTERANGE:1000@700
          all.mp4
          #EXTINF:6.000,
          #EXT-X-BYTERANGE:900
          all.mp4
          #EXT-X-ENDLIST
          """,
      )
      write_job("2/{level}", `#EXT-X-MAP:URI="init.mp4" 6`)
      write_job("ad/{level}", `#EXT-X-MAP:URI="init.mp4" 5`)
    }

    expect stitch().exit_code == 0
    expect saved("lo.m3u8").cut_text("VOD\n").1 == """
      #EXT-X-MAP:URI="../jobs/1/all.mp4",BYTERANGE="700@0"
      #EXT-X-KEY:METHOD=AES-128,URI="https://keys.example/1",IV=0x00000000000000000000000000000007
      #EXTINF:6.000,
      #EXT-X-BYTERANGE:1000@700
      ../jobs/1/all.mp4
      #EXT-X-DISCONTINUITY
      #EXT-X-KEY:METHOD=NONE
      #EXT-X-MAP:URI="../jobs/ad/init.mp4"
      #EXTINF:5,
      ../jobs/ad/0.ts
      #EXT-X-DISCONTINUITY
      #EXT-X-MAP:URI="../jobs/1/all.mp4",BYTERANGE="700@0"
      #EXT-X-KEY:METHOD=AES-128,URI="https://keys.example/1",IV=0x00000000000000000000000000000008
      #EXTINF:6.000,
      #EXT-X-BYTERANGE:900@1700
      ../jobs/1/all.mp4
      #EXT-X-DISCONTINUITY
      #EXT-X-KEY:METHOD=NONE
      #EXT-X-MAP:URI="../jobs/2/init.mp4"
      #EXTINF:6,
      ../jobs/2/0.ts
      #EXT-X-ENDLIST

      """
  })
}

test "the report says where each break went, or how near it came" with scenarios {
  with_jobs(TestPlan { breaks: breaks_at(["18", "6"]) }, () => {
    write_job("1/hi", "6.02 5.98")
    write_job("2/hi", "5 7")

    expect stitch().exit_code == 1
    expect read_file("show/report.txt") == """
      Report by stitch
      2 levels joined, 1 of 2 breaks inserted, 0 mismatches.
      Times are in seconds, and the tolerance is 0.1.

      Duration      lo      hi  apart
      piece 1   12.000  12.000  0.000  ok
      break 2   15.000  15.000  0.000  ok
      piece 2   12.000  12.000  0.000  ok
      total     39.000  39.000  0.000  ok

      Change of timeline      lo      hi  apart
      piece 1 to break 2   6.000   6.020  0.020  ok
      break 2 to piece 1  21.000  21.020  0.020  ok
      piece 1 to piece 2  27.000  27.000  0.000  ok

      Break, in program time      lo      hi  apart
      break 2 at 6             6.000   6.020  0.020  inserted
      break 1 at 18           18.000  17.000  1.000  LEFT OUT

      A break is left out if the levels share no boundary there. Its row has their nearest.

      """
  })
}

test "the report goes by the plan's tolerance" with scenarios {
  (tolerance, length, exit_code) = each(("0.01", "6.05", 1), ("0.5", "6.3", 0))
  with_jobs(TestPlan { tolerance }, () => {
    write_job("2/hi", "6 {length}")
    expect stitch().exit_code == exit_code
    expect saved("report.txt").contains("the tolerance is {tolerance}.\n")
  })
}

test "breaks are placed by the plan's tolerance" with scenarios {
  (tolerance, wanted, inserted) = each(("0.01", "6.05", 0), ("0.5", "6.3", 1))
  with_jobs(TestPlan { breaks: breaks_at([wanted]), tolerance }, () => {
    expect stitch().exit_code == 1 - inserted
    for level in ["lo", "hi"] { expect saved("{level}.m3u8").count("ad/0.ts") == inserted }
  })
}

test "a break's missing playlist stops the join" with scenarios {
  with_jobs(TestPlan { breaks: breaks_at(["6"]) }, () => {
    remove_file("jobs/ad/hi.m3u8")
    expect_stopped(["break 1 at hi: jobs/ad/hi.m3u8: no such file or folder"])
  })
}

test "a piece resumes after a break with its own date" with scenarios {
  with_jobs(TestPlan { breaks: breaks_at(["6"]) }, () => {
    for level in ["lo", "hi"] {
      write_job("1/{level}", "#EXT-X-PROGRAM-DATE-TIME:2027-01-07T20:00:00+01:00 6 3 3")
    }

    expect stitch().exit_code == 0
    text = saved("lo.m3u8")
    expect text.contains("DATE-TIME:2027-01-07T20:00:00+01:00\n#EXTINF:6,\n../jobs/1/0.ts")
    expect text.contains("DATE-TIME:2027-01-07T19:00:06.000Z\n#EXTINF:3,\n../jobs/1/1.ts")
    expect text.count("DATE-TIME") == 2
  })
}

test "a gap or a date after a job's last segment doesn't fall on the next piece" with scenarios {
  with_jobs(() => {
    write_job("1/lo", "6 6 #EXT-X-PROGRAM-DATE-TIME:2027-01-07T20:00:00Z #EXT-X-GAP #EXT-X-CUE-IN")
    expect stitch().exit_code == 0
    text = saved("lo.m3u8")
    expect text.contains("1/1.ts\n#EXT-X-CUE-IN\n#EXT-X-DISCONTINUITY\n#EXTINF:6,\n../jobs/2/0.ts")
  })
}

test "an AES-128 key of another format keeps the IV that its job implied" with scenarios {
  with_jobs(() => {
    key = `#EXT-X-KEY:METHOD=AES-128,URI="/k",KEYFORMAT="com.example"`
    write_job("2/lo", "{key} 6 6")
    expect stitch().exit_code == 0
    text = saved("lo.m3u8")
    for number in 0..2 {
      expect text.contains("{key},IV=0x{number.hex(32)}\n#EXTINF:6,\n../jobs/2/{number}.ts")
    }
  })
}

test "a segment before its job's first date isn't dated from the piece before" with scenarios {
  with_jobs(() => {
    write_job("1/lo", "#EXT-X-PROGRAM-DATE-TIME:2027-01-07T10:00:00Z 6 6")
    write_job("2/lo", "6 #EXT-X-PROGRAM-DATE-TIME:2027-01-07T20:00:06Z 6")
    expect stitch().exit_code == 0
    text = saved("lo.m3u8")
    expect text.contains("DATE-TIME:2027-01-07T20:00:00.000Z\n#EXTINF:6,\n../jobs/2/0.ts")
  })
}

test "a break doesn't shift the dates after a job's own discontinuity" with scenarios {
  with_jobs(TestPlan { breaks: breaks_at(["9"]) }, () => {
    for level in ["lo", "hi"] {
      write_job("1/{level}", "#EXT-X-PROGRAM-DATE-TIME:2027-01-07T20:00:00Z 6 | 3 3")
    }

    expect stitch().exit_code == 0
    text = saved("lo.m3u8")
    expect text.contains("DATE-TIME:2027-01-07T20:00:09.000Z\n#EXTINF:3,\n../jobs/1/2.ts")
  })
}

test "a playlist with a block of zeros in it stops the join" with scenarios {
  with_jobs(() => {
    text = playlist_text("4 4 4")
    lost = "ts\n#EXTINF:4,\n1."
    write_file("jobs/2/lo.m3u8", text.replace(lost, "\u{0}".repeat(lost.size)))
    expect_stopped([
      "piece 2 at lo: jobs/2/lo.m3u8:3: it has a zero byte, so it's damaged or isn't a playlist",
    ])
  })
}

test "two playlists in one file stop the join, even with no newline between them" with scenarios {
  with_jobs(TestPlan { breaks: breaks_at(["6"]) }, () => {
    write_job("ad/lo", "6 6 6")

    keyed = playlist_text(`#EXT-X-KEY:METHOD=AES-128,URI="a.key" 6`).trim_end()
    write_file("jobs/2/lo.m3u8", keyed + playlist_text("6").trim_end())

    // This job was cut off in its second URI, and its retry was appended.
    retry = playlist_text("6 6 6").replace("\n", "\r\n")
    write_file("jobs/ad/hi.m3u8", retry.cut_text("1.ts").0 + "1" + retry)

    expect_stopped([
      "piece 2 at lo: jobs/2/lo.m3u8:5: another playlist begins here",
      "break 1 at hi: jobs/ad/hi.m3u8:5: another playlist begins here",
    ])
  })
}

test "two jobs that give one ID to different date ranges stop the join" with scenarios {
  with_jobs(() => {
    for piece in 1..=2 {
      date = "2027-01-07T1{piece}:00:00Z"
      range = "#EXT-X-DATERANGE:ID=\"1\",START-DATE=\"{date}\""
      write_job("{piece}/hi", "#EXT-X-PROGRAM-DATE-TIME:{date} {range} 6 6")
    }

    expect_stopped([
      "piece 2 at hi gives the #EXT-X-DATERANGE with ID \"1\" a different START-DATE than piece 1 does",
    ])
  })
}

test "a job that contradicts only its own date range is joined with both tags" with scenarios {
  with_jobs(() => {
    write_plan(TestPlan { levels: ["lo"], pieces: ["1/lo.m3u8", "2/lo.m3u8"] })
    date = "#EXT-X-PROGRAM-DATE-TIME:2026-01-01T00:00:00Z"
    range = `#EXT-X-DATERANGE:ID="1",START-DATE="2026-01-01T00:00:00Z"`
    write_job("1/lo", "{date} {range},DURATION=4 2 {range},DURATION=3 2")
    write_job("2/lo", "2")

    expect stitch()
      == CommandResult { stdout: "1 level joined, 0 mismatches. See show/report.txt\n" }
    expect saved("lo.m3u8").cut_text("VOD\n").1 == """
      {date}
      {range},DURATION=4
      #EXTINF:2,
      ../jobs/1/0.ts
      {range},DURATION=3
      #EXTINF:2,
      ../jobs/1/1.ts
      #EXT-X-DISCONTINUITY
      #EXTINF:2,
      ../jobs/2/0.ts
      #EXT-X-ENDLIST

      """
  })
}
