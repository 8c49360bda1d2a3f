// A link to a job's folder is switched during a run.
import file_details
import io
import sim
import server/scenarios { read_file, run_command, write_file }
import ../main
import ../player
import ../samples { playlist_text }
import ./jobs { TestPlan }

fn point_link_to(folder: Path) {
  io.remove("cur")
  file_details.make_symlink(folder, "cur")
}

// In each job's folder, own.m3u8 is its playlist, and linked.m3u8 leads to that by way of `cur`.
fn with_two_versions(piece: Str, scene: fn()) {
  scenarios.run(main.main, autostart: false, () => {
    write_file("plan.json", TestPlan { levels: ["a"], pieces: [piece] }.json())
    for version in 1..=2 {
      write_file("v{version}/own.m3u8", playlist_text("#EXT-X-BYTERANGE:{version}00@0 6"))
      file_details.make_symlink("../cur/own.m3u8", "v{version}/linked.m3u8")
    }

    point_link_to("v1")
    scene()
  })
}

test "whenever a link is switched, each byte range stays with its own job's media" with scenarios {
  piece = each("cur/own.m3u8", "cur/linked.m3u8", "v1/own.m3u8")
  out = each("show", "cur/show")
  with_two_versions(piece, () => {
    operation = each(1..=150)
    (outcome, switch) = sim.pause_at_file_operation(
      operation,
      1m,
      () => run_command("plan.json {out}"),
      _ => point_link_to("v2"),
    )
    if operation == 150 { expect switch is none }  // So no operation was left out.

    played = ["show", "v1/show", "v2/show"]
      .flat_map(folder => player.play(read_file("{folder}/a.m3u8") else "", folder))
      .map(segment => "{segment.range?.0 else 0} of {segment.uri}")
    if outcome.exit_code == 0 {
      expect played == ["100 of v1/0.ts"] or played == ["200 of v2/0.ts"]
    } else {
      expect (outcome.exit_code, played.size) == (2, 0)
      expect outcome.stderr.contains("a link on its path was switched")

      // An ordinary playlist is never refused for it.
      expect piece == "cur/linked.m3u8" or out == "cur/show"
    }
  })
}
