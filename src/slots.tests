import ./samples

fn reel(words: Str) -> List<Segment> { samples.level("lo", ["6"], [words]).reels[0].segments }

test "a break stops before the segment that would take it too far" {
  expect count_fitting(reel("6 6 6"), 12) == 2
  expect count_fitting(reel("6 6 6"), 11.999999999) == 1
  expect count_fitting(reel("6 6 6"), 5.999999999) == 0
}

test "a segment that's too long isn't skipped for a shorter one" {
  expect count_fitting(reel("6 9 1 0"), 8) == 1
  expect count_fitting(reel("9 1"), 8) == 0
}

test "a segment of no length fits a full slot" {
  expect count_fitting(reel("6 0 0 1"), 6) == 3
  expect count_fitting(reel("0 1"), 0) == 1
}

test "a break plays whole and once if it's shorter than its slot, or has none" {
  segments = reel("#EXT-X-CUE-OUT 6 | 6 #EXT-X-CUE-IN")
  expect played(segments, Extent { max_length: 600 }) == segments
  expect played(segments, Extent {}) == segments
}

test "the longest segments don't overflow the longest slot" {
  expect count_fitting(reel("1000000000 ".repeat(20)), 2_000_000_000) == 2
}

test "dropped segments take their tags, but those after the last still end the break" {
  segments = reel("#EXT-X-CUE-OUT 6 #EXT-X-A 6 #EXT-X-GAP 6 #EXT-X-B 6 #EXT-X-GAP #EXT-X-CUE-IN")
  expect played(segments, Extent { max_length: 12 })
    == reel("#EXT-X-CUE-OUT 6 #EXT-X-A 6 #EXT-X-CUE-IN")
  expect played(segments, Extent { max_length: 5 }).is_empty()
}

test "a cut keeps just the first CUE-IN that it drops, and only if an ad is left open" {
  (out, back) = ("#EXT-X-CUE-OUT", "#EXT-X-CUE-IN")
  (whole, cut) = each(
    ("{out} 6 #EXT-X-A {back}:1 6 {out} 6 {back}:2 6 #EXT-X-B", "{out} 6 {back}:1 #EXT-X-B"),
    ("{out} 3 {back} {out}:9 3 {back} 6", "{out} 3 {back} {out}:9 3 {back}"),
    ("{out} 6 {back} 6 {out}", "{out} 6 {back} {out}"),
    ("{out} 6 {back}:1 6 {back}:2", "{out} 6 {back}:2"),
    ("{out} 3 {back} 3 {out} 6 {back} 6", "{out} 3 {back} 3"),
    ("{out}-CONT:6/12 6 {back} 6", "{out}-CONT:6/12 6"),
    ("6 {out} 6 {back} 6 {out}", "6 {out}"),
    ("{out} 6 {back}SIDE 6", "{out} 6"),
  )
  expect played(reel(whole), Extent { max_length: 6 }) == reel(cut)
}

test "a break that stops at a discontinuity has its ad closed too" {
  segments = reel("6 | #EXT-X-CUE-OUT 6 | 2 #EXT-X-CUE-IN 2")
  expect played(segments, Extent { max_length: 16, last_timeline: 1 })
    == reel("6 | #EXT-X-CUE-OUT 6 #EXT-X-CUE-IN")
}

table Tag      | text: Str {
  out          | "#EXT-X-CUE-OUT"
  timed_out    | "#EXT-X-CUE-OUT:12"
  continued    | "#EXT-X-CUE-OUT-CONT:6/12"
  back         | "#EXT-X-CUE-IN"
  back_with_id | "#EXT-X-CUE-IN:ID=1"
}

type Tags = List<Tag> where it.size <= 3

// The tags before each one-second segment, and those that close the job.
data Marked { before: List<Tags>, closing: Tags } where 1 <= before.size <= 4

fn Marked.segments(self) -> List<Segment> {
  groups = (List<Tags>() + @before + [@closing]).map(tags => tags.map(tag => tag.text).join(" "))
  reel(groups.join(" 1 "))
}

// What an ad server would believe after these tags.
fn is_in_ad(tags: [Text]) -> Bool {
  var in_ad = false
  for tag in tags {
    if tag == Tag.out.text or tag == Tag.timed_out.text { in_ad = true }
    if tag == Tag.back.text or tag == Tag.back_with_id.text { in_ad = false }
  }

  in_ad
}

fn tags_of(segments: [Segment]) -> List<Text> {
  segments.flat_map(segment => segment.tags + segment.tags_after)
}

test "no slot leaves viewers in an ad that the whole reel would have ended" (marked: Marked) {
  whole = marked.segments()
  for slot in 1..=whole.size {
    cut = played(whole, Extent { max_length: MaxLength(Seconds(slot)) })
    if is_in_ad(tags_of(cut)) { expect is_in_ad(tags_of(whole)) }
  }
}
