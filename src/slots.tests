import ./samples

fn reel(words: Str) -> List<Segment> { samples.level("lo", ["6"], [words]).breaks[0].segments }

test "a break stops before the segment that would take it too far" {
  expect count_played(reel("6 6 6"), 12) == 2
  expect count_played(reel("6 6 6"), 11.999999999) == 1
  expect count_played(reel("6 6 6"), 5.999999999) == 0
}

test "a segment that's too long isn't skipped for a shorter one" {
  expect count_played(reel("6 9 1 0"), 8) == 1
  expect count_played(reel("9 1"), 8) == 0
}

test "a segment of no length fits a full slot" {
  expect count_played(reel("6 0 0 1"), 6) == 3
  expect count_played(reel("0 1"), 0) == 1
}

test "a break plays whole and once if it's shorter than its slot, or has none" {
  segments = reel("#EXT-X-CUE-OUT 6 | 6 #EXT-X-CUE-IN")
  expect played(segments, 600) == segments
  expect played(segments, none) == segments
}

test "the longest segments don't overflow the longest slot" {
  expect count_played(reel("1000000000 ".repeat(20)), 2_000_000_000) == 2
}

test "dropped segments take their tags, but those after the last still end the break" {
  segments = reel("#EXT-X-CUE-OUT 6 #EXT-X-A 6 #EXT-X-GAP 6 #EXT-X-B 6 #EXT-X-GAP #EXT-X-CUE-IN")
  expect played(segments, 12) == reel("#EXT-X-CUE-OUT 6 #EXT-X-A 6 #EXT-X-CUE-IN")
  expect played(segments, 5).is_empty()
}
