// Sets up a plan and its jobs' playlists in the folder `jobs`, on a simulated machine that has the
// real main, and no media files at all.
import json
import server/scenarios { write_file }
import ../main
import ../samples { playlist_text }

// In these two, times are text, so that a test decides how each is spelled. A field that's none is
// left out of the plan.
pub data TestBreak {
  playlists: Text = `ad/{level}.m3u8`,
  at: Text? = none,
  after: Int? = none,
  early: Text? = none,
  late: Text? = none,
  slot: Text? = none,
  required: Bool? = none,
}

pub data TestPlan {
  levels: List<Text> = ["lo", "hi"],
  pieces: List<Text> = [`1/{level}.m3u8`, `2/{level}.m3u8`],
  breaks: List<TestBreak>? = none,
  tolerance: Text? = none,
  early: Text? = none,
  late: Text? = none,
  spacing: Text? = none,
}

// Each member's value is JSON already.
fn json_object(members: [(Str, Text?)]) -> Text {
  given = members.filter_map(((name, value)) => some("{json.quote(name)}: {try value}"))
  "\{{given.join(", ")}}"
}

fn TestBreak.json(self) -> Text {
  json_object([
    ("playlists", json.quote(@playlists)),
    ("at", @at),
    ("after", @after.map(count => "{count}")),
    ("early", @early),
    ("late", @late),
    ("slot", @slot),
    ("required", @required.map(is_required => "{is_required}")),
  ])
}

pub fn TestPlan.json(self) -> Text {
  json_object([
    ("levels", json.encode(@levels)),
    ("pieces", json.encode(@pieces)),
    ("breaks", @breaks.map(breaks => "[{breaks.map(entry => entry.json()).join(", ")}]")),
    ("tolerance", @tolerance),
    ("early", @early),
    ("late", @late),
    ("spacing", @spacing),
  ])
}

// An optional break at each of these times.
pub fn breaks_at(times: [Str]) -> List<TestBreak> { times.map(at => TestBreak { at }) }

pub fn write_plan(plan: TestPlan) { write_file("jobs/plan.json", plan.json()) }

// `words` are as `playlist_text` takes them.
pub fn write_job(path: Str, words: Str) { write_file("jobs/{path}.m3u8", playlist_text(words)) }

// Gives the usual break a different reel at each level.
pub fn write_reels(low: Str, high: Str) {
  write_job("ad/lo", low)
  write_job("ad/hi", high)
}

// The words of every piece, and of every break's reel.
pub data JobWords { piece: Text = "6 6", reel: Text = "15" }

pub const three_segments = "6.006 6.006 6.006"

pub const long_jobs = JobWords { piece: three_segments, reel: "5.005" }

// Runs a scene on a machine that has the plan, and each playlist that it lists.
pub fn with_jobs(plan: TestPlan = TestPlan {}, words: JobWords = JobWords {}, scene: fn()) {
  scenarios.run(main.main, autostart: false, () => {
    write_plan(plan)
    for pattern in plan.pieces { write_levels(plan, pattern, words.piece) }
    if plan.breaks is some(breaks) {
      for entry in breaks { write_levels(plan, entry.playlists, words.reel) }
    }

    scene()
  })
}

fn write_levels(plan: TestPlan, pattern: Str, words: Str) {
  for level in plan.levels {
    write_file("jobs/" + pattern.replace(`{level}`, level), playlist_text(words))
  }
}
