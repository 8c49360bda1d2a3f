// A whole run, from the plan to the saved files. The folder scenes/ has such tests for each
// subject.
import server/scenarios { CommandResult, read_file, run_command, write_file }
import ./scenes/jobs { with_jobs, write_job }
import ./scenes/runs { expect_stopped, saved, stitch, written }

test "each level gets a playlist whose URIs lead back to its jobs" with scenarios {
  with_jobs(() => {
    write_job("2/hi", "12.0")
    expect stitch() == written(0, "0 mismatches")
    expect read_file("show/hi.m3u8") == """
      #EXTM3U
      # Joined by stitch
      #EXT-X-VERSION:3
      #EXT-X-TARGETDURATION:12
      #EXT-X-MEDIA-SEQUENCE:0
      #EXT-X-PLAYLIST-TYPE:VOD
      #EXTINF:6,
      ../jobs/1/0.ts
      #EXTINF:6,
      ../jobs/1/1.ts
      #EXT-X-DISCONTINUITY
      #EXTINF:12.0,
      ../jobs/2/0.ts
      #EXT-X-ENDLIST

      """
    expect saved("lo.m3u8").count("#EXTINF") == 4
  })
}

test "a refusal at one level stops them all" with scenarios {
  with_jobs(() => {
    write_job("1/hi", `#EXT-X-MAP:URI="i" 6 6`)
    expect_stopped(["piece 2 at hi has no #EXT-X-MAP, so it would be played with that of piece 1"])
  })
}

test "a bad plan or output folder is reported" with scenarios {
  with_jobs(() => {
    expect run_command("none.json show")
      == CommandResult { exit_code: 2, stderr: "stitch: none.json: no such file or folder\n" }
    expect run_command("jobs/plan.json none/show")
      == CommandResult { exit_code: 3, stderr: "stitch: none: no such file or folder\n" }
    expect run_command("jobs/plan.json jobs/plan.json/show").exit_code == 3
    expect run_command("jobs/plan.json .")
      == CommandResult { exit_code: 3, stderr: "stitch: .: name a folder for the output alone\n" }
    write_file("jobs/plan.json", `{"levels": []}`)
    expect_stopped(["jobs/plan.json: \"levels\": can't be empty"])
  })
}
