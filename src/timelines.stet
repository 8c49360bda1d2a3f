// Terms and lemmas for comparing the timelines that segments pass through. Nothing here runs.
import ./playlist { Part, Playlist, Segment, Timeline, timelines_in }

pub spec fn have_same_timelines(a: [Segment], b: [Segment]) -> Bool {
  timelines_in(a) == timelines_in(b)
}

pub spec fn pieces_have_same_timelines(a: [Playlist], b: [Playlist]) -> Bool {
  a.size == b.size and every at in 0..a.size { have_same_timelines(a[at].segments, b[at].segments) }
}

pub spec fn last_timeline_index(segments: [Segment]) -> Int {
  segments.last()?.timeline.index else -1
}

// A timeline that runs across the seam is listed once.
pub spec fn chained(a: [Timeline], b: [Timeline]) -> [Timeline] {
  if a.size > 0 and b.size > 0 and a[a.size - 1] == b[0] { a + b[1..] } else { a + b }
}

pub proof fn timelines_of_both(a: [Segment], b: [Segment]) {
  claim timelines_in(a + b) == chained(timelines_in(a), timelines_in(b))

  if b.size > 0 { timelines_of_both(a, b[..b.size - 1]) }
}

pub proof fn timelines_ascend(segments: [Segment], part: Part) {
  require playlist.is_labeled(segments, part)
  claim every segment in segments { 0 <= segment.timeline.index <= last_timeline_index(segments) }

  if segments.size > 0 { timelines_ascend(segments[..segments.size - 1], part) }
}

proof fn timelines_of_job(segments: [Segment], part: Part) {
  require playlist.is_labeled(segments, part)
  claim timelines_in(segments).size
    == if segments.size == 0 { 0 } else { segments[segments.size - 1].timeline.index + 1 }
  claim every at, timeline in timelines_in(segments) {
    timeline.part == part and timeline.index == at
  }

  if segments.size > 0 { timelines_of_job(segments[..segments.size - 1], part) }
}

// So to compare two levels' timelines in a part, it's enough to count them.
pub proof fn count_tells_timelines(a: [Segment], b: [Segment], part: Part) {
  require playlist.is_labeled(a, part), playlist.is_labeled(b, part)
  claim have_same_timelines(a, b) == (last_timeline_index(a) == last_timeline_index(b))

  timelines_of_job(a, part)
  timelines_of_job(b, part)
}

pub proof fn programs_match(a: [Playlist], b: [Playlist]) {
  require pieces_have_same_timelines(a, b)
  claim have_same_timelines(
    a.flat_map(piece => piece.segments),
    b.flat_map(piece => piece.segments),
  )

  if a.size > 0 {
    last = a.size - 1
    programs_match(a[..last], b[..last])
    timelines_of_both(a[..last].flat_map(piece => piece.segments), a[last].segments)
    timelines_of_both(b[..last].flat_map(piece => piece.segments), b[last].segments)
  }
}
