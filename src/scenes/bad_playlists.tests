// A playlist that's missing or damaged stops the join.
import server/scenarios { remove_file, write_file }
import ../samples { playlist_text }
import ./jobs { TestPlan, breaks_at, with_jobs, write_job }
import ./runs { expect_stopped, saved, stitch, written }

test "a missing piece stops the join for every level" with scenarios {
  with_jobs(() => {
    (piece, level) = (each(1, 2), each("lo", "hi"))
    remove_file("jobs/{piece}/{level}.m3u8")
    expect_stopped(["piece {piece} at {level}: jobs/{piece}/{level}.m3u8: no such file or folder"])
  })
}

test "every unusable playlist is named in one run" with scenarios {
  with_jobs(() => {
    write_file(
      "jobs/plan.json",
      `{"levels": ["lo", "hi"], "pieces": ["1/{level}.m3u8", {"lo": "2/lo.m3u8"}]}`,
    )
    write_file("jobs/1/lo.m3u8", "#EXTM3U\n#EXTINF:6,\n0.ts\n")
    write_job("1/hi", "6 six")
    expect_stopped([
      "piece 1 at lo: jobs/1/lo.m3u8: it has no #EXT-X-ENDLIST, so its job hasn't finished",
      "piece 1 at hi: jobs/1/hi.m3u8:4: expected a duration in seconds",
      "piece 2 at hi: the plan has no playlist for it",
    ])
  })
}

test "a piece that's all gaps is named with the others that are missing" with scenarios {
  with_jobs(() => {
    write_job("2/hi", "#EXT-X-GAP 6 #EXT-X-GAP 6")
    gaps = "piece 2 at hi: jobs/2/hi.m3u8: all of its segments are gaps, so it has no media"
    expect_stopped([gaps])

    remove_file("jobs/1/lo.m3u8")
    expect_stopped(["piece 1 at lo: jobs/1/lo.m3u8: no such file or folder", gaps])
  })
}

test "a piece needs only one segment that isn't a gap, and a break needs none" with scenarios {
  with_jobs(TestPlan { breaks: breaks_at(["12"]) }, () => {
    write_job("2/hi", "#EXT-X-GAP 4 4 #EXT-X-GAP 4")
    write_job("ad/lo", "6")
    write_job("ad/hi", "#EXT-X-GAP 6")
    expect stitch() == written(0, "1 of 1 break inserted, 0 mismatches")
    expect saved("hi.m3u8").count("#EXT-X-GAP") == 3
  })
}

test "a break's missing playlist stops the join" with scenarios {
  with_jobs(TestPlan { breaks: breaks_at(["6"]) }, () => {
    remove_file("jobs/ad/hi.m3u8")
    expect_stopped(["break 1 at hi: jobs/ad/hi.m3u8: no such file or folder"])
  })
}

test "a playlist with a block of zeros in it stops the join" with scenarios {
  with_jobs(() => {
    text = playlist_text("4 4 4")
    lost = "ts\n#EXTINF:4,\n1."
    write_file("jobs/2/lo.m3u8", text.replace(lost, "\u{0}".repeat(lost.size)))
    expect_stopped([
      "piece 2 at lo: jobs/2/lo.m3u8:3: it has a zero byte, so it's damaged or isn't a playlist",
    ])
  })
}

test "two playlists in one file stop the join, even with no newline between them" with scenarios {
  with_jobs(TestPlan { breaks: breaks_at(["6"]) }, () => {
    write_job("ad/lo", "6 6 6")

    keyed = playlist_text(`#EXT-X-KEY:METHOD=AES-128,URI="a.key" 6`).trim_end()
    write_file("jobs/2/lo.m3u8", keyed + playlist_text("6").trim_end())

    // This job was cut off in its second URI, and its retry was appended.
    retry = playlist_text("6 6 6").replace("\n", "\r\n")
    write_file("jobs/ad/hi.m3u8", retry.cut_text("1.ts").0 + "1" + retry)

    expect_stopped([
      "piece 2 at lo: jobs/2/lo.m3u8:5: another playlist begins here",
      "break 1 at hi: jobs/ad/hi.m3u8:5: another playlist begins here",
    ])
  })
}

test "a later #EXTM3U with a value stops the join" with scenarios {
  with_jobs(() => {
    write_job("1/hi", "#EXT-X-VERSION:6 #EXT-X-TARGETDURATION:6 6 #EXTM3U:1 6")
    expect_stopped(["piece 1 at hi: jobs/1/hi.m3u8:6: another playlist begins here"])
  })
}
