import ./boundaries { Window }
import ./playlist { Header }
import ./samples { level }
import ./seconds { Seconds }
import ./timing { Break, Show, Step, Wobble }

fn join_pieces(levels: [Level]) -> Joined { join(levels, [], 0.1, 0) }

// Each break is optional, and has the tolerance on each side.
fn join_at(levels: [Level], break_times: [Time], tolerance: Time) -> Joined {
  windows = break_times.map(wanted => Window { wanted, early: tolerance, late: tolerance })
  join(
    levels,
    windows.map(window => Request { position: :at(window), is_required: false }),
    tolerance,
    0,
  )
}

fn uris(joined: Joined, at: Size) -> Text {
  joined.levels[at].playlist.segments.map(segment => segment.uri).join(" ")
}

fn refusal(levels: [Level], break_times: [Time] = []) -> Text {
  _ = join_at(levels, break_times, 0.1) catch Refusal(e) { return e.message() }
  "it was joined"
}

test "each level gets its own segments, in order" {
  joined = join_pieces([level("lo", ["6 6", "6"]), level("hi", ["12", "3 3"])])
  expect uris(joined, 0) == "p1/0.ts p1/1.ts p2/0.ts"
  expect uris(joined, 1) == "p1/0.ts p2/0.ts p2/1.ts"
}

test "the target duration covers the longest segment of any level" {
  expect join_pieces([level("lo", ["6"]), level("hi", ["6.499"])]).target_duration() == 6
  expect join_pieces([level("lo", ["6"]), level("hi", ["6.5"])]).target_duration() == 7
  expect join_pieces([level("lo", ["0.2"])]).target_duration() == 1
}

test "the header says only what's true of every piece" {
  independent = "#EXT-X-INDEPENDENT-SEGMENTS 6"
  joined = join_pieces([
    level("lo", [independent, independent]),
    level("hi", [independent, "#EXT-X-VERSION:7 6"]),
  ])
  expect joined.levels[0].playlist.header == Header { has_independent_segments: true }
  expect joined.levels[1].playlist.header == Header { version: 7 }
}

test "pieces that can't play together are refused" {
  expect refusal([level("lo", ["6", "3 3"]), level("hi", ["6", "3 | 3"])])
    == "piece 2 has a different number of discontinuities at hi than at lo"
  expect refusal([level("lo", [`#EXT-X-MAP:URI="i" 6`, "6"])])
    == "piece 2 at lo has no #EXT-X-MAP, so it would be played with that of piece 1"
  expect refusal([level("lo", ["6", "#EXT-X-I-FRAMES-ONLY 6"])])
    == "piece 2 at lo: a playlist of I-frames can't be joined to one of whole segments"
  expect refusal([level("lo", ["1000000000", "1"])])
    == "level lo lasts more than 1,000,000,000 seconds"
}

test "breaks go in by program time, and then in the order of the plan" {
  joined =
    join_at([level("lo", ["6 6", "6"], ["30", "30", "30", "30", "30"])], [18, 6, 0, 6, 12], 0)
  expect uris(joined, 0) == "b3/0.ts p1/0.ts b2/0.ts b4/0.ts p1/1.ts b5/0.ts p2/0.ts b1/0.ts"
}

test "a break that one level has no boundary for is left out of all" {
  joined =
    join_at([level("lo", ["4 4 4 4"], ["9", "9"]), level("hi", ["8 8"], ["9", "9"])], [4, 8], 0.1)
  expect uris(joined, 0) == "p1/0.ts p1/1.ts b2/0.ts p1/2.ts p1/3.ts"
  expect uris(joined, 1) == "p1/0.ts b2/0.ts p1/1.ts"
}

test "a break that's left out doesn't hide the one before it from the next" {
  // The later two could only share the first one's boundary at lo, and come a segment later at hi.
  reels: List<Str> = ["9", "9", "9"]
  joined = join_at(
    [level("lo", ["6.1 6"], reels), level("hi", ["6 0.2 5.9"], reels)],
    [6, 6.15, 6.15],
    0.1,
  )
  expect uris(joined, 0) == "p1/0.ts b1/0.ts p1/1.ts"
  expect uris(joined, 1) == "p1/0.ts b1/0.ts p1/1.ts p1/2.ts"
}

test "a break has to be able to play with the program" {
  expect refusal([level("lo", ["6 6"], [`#EXT-X-MAP:URI="i" 6`])], [6])
    == "piece 1 at lo has no #EXT-X-MAP, so it would be played with that of break 1"
  expect refusal([level("lo", ["6 6"], ["3 3"]), level("hi", ["6 6"], ["3 | 3"])], [6])
    == "break 1 has a different number of discontinuities at hi than at lo"
  expect refusal([level("lo", ["6 6"], ["#EXT-X-I-FRAMES-ONLY 6"])], [6])
    .starts_with("break 1 at lo: ")
  expect refusal([level("lo", ["6"], ["1000000000"])], [6]).starts_with("level lo lasts more")
}

// Puts one break at the start of the program, and returns each level's URIs or the refusal.
fn with_slot(reels: [Str], max_length: MaxLength) -> Text {
  levels = List.filled_by(reels.size, at => level("{at}", ["6"], [reels[at]]))
  request = Request { position: :after(0), is_required: false, max_length }
  joined = join(levels, [request], 0.1, 0) catch Refusal(e) { return e.message() }
  List.filled_by(reels.size, at => uris(joined, at)).join(", ")
}

test "a slot that's too short at one level keeps the break out of all" {
  reels: List<Str> = each(["2 2", "6"], ["6", "2 2"])
  expect with_slot(reels, 5) == "p1/0.ts, p1/0.ts"
}

test "a break's discontinuities are compared as it's cut" {
  expect with_slot(["6 | 6", "6 6"], 6) == "b1/0.ts p1/0.ts, b1/0.ts p1/0.ts"
  expect with_slot(["6 | 6", "6 6"], 12)
    == "break 1 has a different number of discontinuities at 1 than at 0, within its slot"

  // None of it plays, so there's nothing to compare.
  expect with_slot(["2 | 2", each("6 | 2", "6")], 5) == "p1/0.ts, p1/0.ts"
}

test "levels that a slot would part all stop before the first discontinuity between them" {
  expect with_slot(["6 | 6", "6 | 6.5"], 12) == "b1/0.ts p1/0.ts, b1/0.ts p1/0.ts"
  expect with_slot(["1 | 1 | 1", "1 | 1 | 9", "1 1 9 | 1 | 1"], 3)
    == "b1/0.ts p1/0.ts, b1/0.ts p1/0.ts, b1/0.ts b1/1.ts p1/0.ts"

  // Every reel needs that discontinuity, but they may differ after it.
  expect with_slot(["1 | 1 | 1", "1 | 9"], 3) == "b1/0.ts p1/0.ts, b1/0.ts p1/0.ts"
  expect with_slot(["1 | 1 | 1", "1 | 9", "1 9"], 3)
    == "break 1 has a different number of discontinuities at 1 than at 0, within its slot"
}

test "no slot gets a reel refused that has as many discontinuities at every level" (
  job: timing.Job,
) {
  reels = List.filled_by(timing.max_levels, at => timing.words_of(job, at))
  for halves in 0..=26 {
    outcome = with_slot(
      reels.map(words => words[..]),
      MaxLength(seconds.Seconds.units(halves * 500_000_000)),
    )
    expect outcome.ends_with("p1/0.ts")
  }
}

test "what's past the cut can't clash with the program" {
  range = `#EXT-X-DATERANGE:ID="1",DURATION=`
  piece = "{range}1 6"
  reel = each("6 {range}2 6", `6 #EXT-X-MAP:URI="i" 6`, "6 1000000000")
  jobs = level("lo", [piece], [reel])
  expect refusal([jobs], [0]) != "it was joined"

  request = Request { position: :after(0), is_required: false, max_length: 6 }
  expect uris(join([jobs], [request], 0.1, 0), 0) == "b1/0.ts p1/0.ts"
}

const wobbles: List<Wobble> = [
  :exact,
  :longer(:small),
  :shorter(:small),
  :shorter(:usual),
  :split(:small),
  :split(:usual),
]

// Generated plans seldom put three breaks at one boundary, so this tries every such crowd.
test "breaks that crowd one boundary agree with a slow model" {
  first = Step { seconds: 1, wobbles: [wobbles[each(0..6)], wobbles[each(0..6)], :exact, :exact] }
  plain = Step { seconds: 1, wobbles: [:exact; 4] }
  second = Step {
    seconds: 1,
    wobbles: [:exact, each(:exact, :split_early(:small)), :exact, :exact],
  }

  piece: timing.Job = if each(false, true) { [[first], [second]] } else { [[first, second]] }
  levels = List.filled_by(2, at => level("{at}", [timing.words_of(piece, at)], ["1", "1", "1"]))

  for early in -3..=3 {
    for middle in early..=3 {
      for late in middle..=3 {
        breaks = [middle, late, early].map(offset => Break { second: 1, offset, job: [[plain]] })
        times = breaks.map(entry => Time(seconds.Seconds.units(entry.at() * 1_000_000)))
        joined = join_at(levels, times, 0.1)
        show = Show { level_count: 2, pieces: [piece], breaks, tolerance: :usual }
        for at, clips in show.outcome().levels {
          expect joined.levels[at].playlist.segments.map(segment => "{segment.timeline.part}")
            == clips.map(clip => clip.part)
        }
      }
    }
  }
}

type Bit = Int where 0 <= it <= 1

// A job's date range, before or after its one segment.
data Cue { id: Bit, start: Bit, duration: Bit?, is_after: Bool }

fn Cue.job(self) -> Text {
  var tag = "#EXT-X-DATERANGE:ID=\"{@id}\",START-DATE=\"2027-01-07T20:00:0{@start}Z\""
  if @duration is some(duration) { tag.add(",DURATION={duration}") }
  if @is_after { "6 {tag}" } else { "{tag} 6" }
}

fn Cue.contradicts(self, other: Cue) -> Bool {
  durations_differ = @duration is some(mine) and other.duration is some(theirs) and mine != theirs
  @id == other.id and (@start != other.start or durations_differ)
}

test "a join is refused exactly when date ranges in it would contradict each other" (
  pieces: [Cue; 2],
  reel: Cue,
  has_place: Bool,
) {
  jobs = level("lo", [pieces[0].job(), pieces[1].job()], [reel.job()])
  outcome = refusal([jobs], [if has_place { 6 } else { 3 }])

  var joined = List<Cue>() + pieces
  if has_place { joined.push(reel) }
  is_valid = joined.all(one => not joined.any(other => one.contradicts(other)))
  expect (outcome == "it was joined") == is_valid
}

test "date ranges stop a join only if two different parts contradict each other" (
  piece: [Cue; 2],
  reel: [Cue; 2],
) {
  (piece_job, reel_job) =
    (piece.map(cue => cue.job()).join(" "), reel.map(cue => cue.job()).join(" "))
  jobs = level("lo", [piece_job], [reel_job])

  // There's no boundary at 3, so the piece is alone.
  expect refusal([jobs], [3]) == "it was joined"

  // A piece is still one part when the break splits it in two.
  if not piece.any(one => reel.any(other => one.contradicts(other))) {
    expect refusal([jobs], [each(0, 6, 12)]) == "it was joined"
  }
}

test "if a job corrects its own date range, another part has to match the first value" {
  range = `#EXT-X-DATERANGE:ID="1",START-DATE="2027-01-07T20:00:00Z",DURATION=`
  corrected = "{range}4 6 {range}3 6"
  expect refusal([level("lo", [corrected, "{range}4 6"])]) == "it was joined"
  expect refusal([level("lo", [corrected, "{range}3 6"])])
    == `piece 2 at lo gives the #EXT-X-DATERANGE with ID "1" a different DURATION than piece 1 does`
}
