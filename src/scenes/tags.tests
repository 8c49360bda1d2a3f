// Each segment keeps the keys, dates and other tags that its own job gave it.
import server/scenarios { CommandResult, write_file }
import ./jobs { JobWords, TestPlan, breaks_at, with_jobs, write_job, write_plan }
import ./runs { expect_stopped, saved, stitch }

test "a piece resumes after a break with its own range, section and key" with scenarios {
  with_jobs(TestPlan { breaks: breaks_at(["6"]) }, () => {
    for level in ["lo", "hi"] {
      write_file(
        "jobs/1/{level}.m3u8",
        """
          #EXTM3U
          #EXT-X-MEDIA-SEQUENCE:7
          #EXT-X-MAP:URI="all.mp4",BYTERANGE="700@0"
          #EXT-X-KEY:METHOD=AES-128,URI="https://keys.example/1"
          #EXTINF:6.000,
          #EXT-X-BYTERANGE:1000@700
          all.mp4
          #EXTINF:6.000,
          #EXT-X-BYTERANGE:900
          all.mp4
          #EXT-X-ENDLIST
          """,
      )
      write_job("2/{level}", `#EXT-X-MAP:URI="init.mp4" 6`)
      write_job("ad/{level}", `#EXT-X-MAP:URI="init.mp4" 5`)
    }

    expect stitch().exit_code == 0
    expect saved("lo.m3u8").cut_text("VOD\n").1 == """
      #EXT-X-MAP:URI="../jobs/1/all.mp4",BYTERANGE="700@0"
      #EXT-X-KEY:METHOD=AES-128,URI="https://keys.example/1",IV=0x00000000000000000000000000000007
      #EXTINF:6.000,
      #EXT-X-BYTERANGE:1000@700
      ../jobs/1/all.mp4
      #EXT-X-DISCONTINUITY
      #EXT-X-KEY:METHOD=NONE
      #EXT-X-MAP:URI="../jobs/ad/init.mp4"
      #EXTINF:5,
      ../jobs/ad/0.ts
      #EXT-X-DISCONTINUITY
      #EXT-X-MAP:URI="../jobs/1/all.mp4",BYTERANGE="700@0"
      #EXT-X-KEY:METHOD=AES-128,URI="https://keys.example/1",IV=0x00000000000000000000000000000008
      #EXTINF:6.000,
      #EXT-X-BYTERANGE:900@1700
      ../jobs/1/all.mp4
      #EXT-X-DISCONTINUITY
      #EXT-X-KEY:METHOD=NONE
      #EXT-X-MAP:URI="../jobs/2/init.mp4"
      #EXTINF:6,
      ../jobs/2/0.ts
      #EXT-X-ENDLIST

      """
  })
}

test "a break with no initialization section can't follow a piece that has one" with scenarios {
  words = JobWords { piece: `#EXT-X-MAP:URI="a.init" 6 6`, reel: `#EXT-X-MAP:URI="ad.init" 6` }
  with_jobs(TestPlan { pieces: [`1/{level}.m3u8`], breaks: breaks_at(["6"]) }, words, () => {
    write_job("ad/hi", "6")
    expect_stopped(["break 1 at hi has no #EXT-X-MAP, so it would be played with that of piece 1"])
  })
}

test "a piece resumes after a break with its own date" with scenarios {
  with_jobs(TestPlan { breaks: breaks_at(["6"]) }, () => {
    for level in ["lo", "hi"] {
      write_job("1/{level}", "#EXT-X-PROGRAM-DATE-TIME:2027-01-07T20:00:00+01:00 6 3 3")
    }

    expect stitch().exit_code == 0
    text = saved("lo.m3u8")
    expect text.contains("DATE-TIME:2027-01-07T20:00:00+01:00\n#EXTINF:6,\n../jobs/1/0.ts")
    expect text.contains("DATE-TIME:2027-01-07T19:00:06.000Z\n#EXTINF:3,\n../jobs/1/1.ts")
    expect text.count("DATE-TIME") == 2
  })
}

test "a gap or a date after a job's last segment doesn't fall on the next piece" with scenarios {
  with_jobs(() => {
    write_job("1/lo", "6 6 #EXT-X-PROGRAM-DATE-TIME:2027-01-07T20:00:00Z #EXT-X-GAP #EXT-X-CUE-IN")
    expect stitch().exit_code == 0
    text = saved("lo.m3u8")
    expect text.contains("1/1.ts\n#EXT-X-CUE-IN\n#EXT-X-DISCONTINUITY\n#EXTINF:6,\n../jobs/2/0.ts")
  })
}

test "an AES-128 key of another format keeps the IV that its job implied" with scenarios {
  with_jobs(() => {
    key = `#EXT-X-KEY:METHOD=AES-128,URI="/k",KEYFORMAT="com.example"`
    write_job("2/lo", "{key} 6 6")
    expect stitch().exit_code == 0
    text = saved("lo.m3u8")
    for number in 0..2 {
      expect text.contains("{key},IV=0x{number.hex(32)}\n#EXTINF:6,\n../jobs/2/{number}.ts")
    }
  })
}

test "a segment before its job's first date isn't dated from the piece before" with scenarios {
  with_jobs(() => {
    write_job("1/lo", "#EXT-X-PROGRAM-DATE-TIME:2027-01-07T10:00:00Z 6 6")
    write_job("2/lo", "6 #EXT-X-PROGRAM-DATE-TIME:2027-01-07T20:00:06Z 6")
    expect stitch().exit_code == 0
    text = saved("lo.m3u8")
    expect text.contains("DATE-TIME:2027-01-07T20:00:00.000Z\n#EXTINF:6,\n../jobs/2/0.ts")
  })
}

test "a break doesn't shift the dates after a job's own discontinuity" with scenarios {
  with_jobs(TestPlan { breaks: breaks_at(["9"]) }, () => {
    for level in ["lo", "hi"] {
      write_job("1/{level}", "#EXT-X-PROGRAM-DATE-TIME:2027-01-07T20:00:00Z 6 | 3 3")
    }

    expect stitch().exit_code == 0
    text = saved("lo.m3u8")
    expect text.contains("DATE-TIME:2027-01-07T20:00:09.000Z\n#EXTINF:3,\n../jobs/1/2.ts")
  })
}

test "two jobs that give one ID to different date ranges stop the join" with scenarios {
  with_jobs(() => {
    for piece in 1..=2 {
      date = "2027-01-07T1{piece}:00:00Z"
      range = "#EXT-X-DATERANGE:ID=\"1\",START-DATE=\"{date}\""
      write_job("{piece}/hi", "#EXT-X-PROGRAM-DATE-TIME:{date} {range} 6 6")
    }

    expect_stopped([
      "piece 2 at hi gives the #EXT-X-DATERANGE with ID \"1\" a different START-DATE than piece 1 does",
    ])
  })
}

test "a job that contradicts only its own date range is joined with both tags" with scenarios {
  with_jobs(() => {
    write_plan(TestPlan { levels: ["lo"], pieces: ["1/lo.m3u8", "2/lo.m3u8"] })
    date = "#EXT-X-PROGRAM-DATE-TIME:2026-01-01T00:00:00Z"
    range = `#EXT-X-DATERANGE:ID="1",START-DATE="2026-01-01T00:00:00Z"`
    write_job("1/lo", "{date} {range},DURATION=4 2 {range},DURATION=3 2")
    write_job("2/lo", "2")

    expect stitch()
      == CommandResult { stdout: "1 level joined, 0 mismatches. See show/report.txt\n" }
    expect saved("lo.m3u8").cut_text("VOD\n").1 == """
      {date}
      {range},DURATION=4
      #EXTINF:2,
      ../jobs/1/0.ts
      {range},DURATION=3
      #EXTINF:2,
      ../jobs/1/1.ts
      #EXT-X-DISCONTINUITY
      #EXTINF:2,
      ../jobs/2/0.ts
      #EXT-X-ENDLIST

      """
  })
}
