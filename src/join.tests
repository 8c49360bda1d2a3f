import ./samples { level }

fn uris(joined: Joined, at: Size) -> Text {
  joined.levels[at].playlist.segments.map(segment => segment.uri).join(" ")
}

fn refusal(levels: [Level]) -> Text {
  _ = join(levels) catch e { return e.message() }
  "it was joined"
}

test "each level gets its own segments, in order" {
  joined = join([level("lo", ["6 6", "6"]), level("hi", ["12", "3 3"])])
  expect uris(joined, 0) == "p1/0.ts p1/1.ts p2/0.ts"
  expect uris(joined, 1) == "p1/0.ts p2/0.ts p2/1.ts"
}

test "the target duration covers the longest segment of any level" {
  expect join([level("lo", ["6"]), level("hi", ["6.499"])]).target_duration() == 6
  expect join([level("lo", ["6"]), level("hi", ["6.5"])]).target_duration() == 7
  expect join([level("lo", ["0.2"])]).target_duration() == 1
}

test "the header says only what's true of every piece" {
  independent = "#EXT-X-INDEPENDENT-SEGMENTS 6"
  joined = join([
    level("lo", [independent, independent]),
    level("hi", [independent, "#EXT-X-VERSION:7 6"]),
  ])
  expect joined.levels[0].playlist.header == Header { has_independent_segments: true }
  expect joined.levels[1].playlist.header == Header { version: 7 }
}

test "pieces that can't play together are refused" {
  expect refusal([level("lo", ["6", "3 3"]), level("hi", ["6", "3 | 3"])])
    == "piece 2 has a different number of discontinuities at hi than at lo"
  expect refusal([level("lo", [`#EXT-X-MAP:URI="i" 6`, "6"])])
    == "piece 2 at lo has no #EXT-X-MAP, so it would be played with that of piece 1"
  expect refusal([level("lo", ["6", "#EXT-X-I-FRAMES-ONLY 6"])])
    == "piece 2 at lo: a playlist of I-frames can't be joined to one of whole segments"
  expect refusal([level("lo", ["1000000000", "1"])])
    == "level lo lasts more than 1,000,000,000 seconds"
}
