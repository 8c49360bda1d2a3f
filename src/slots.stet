// Cuts a break to the length of its slot.
import ./playlist { Segment }
import ./seconds { Seconds }

// The longest that a break may play: its slot plus the tolerance.
pub type MaxLength = Seconds where 0 <= it <= 2_000_000_000

// Returns how many of a break's segments play. With no slot, they all do.
pub fn count_played(segments: [Segment], max_length: MaxLength?) -> Size {
  limit = max_length else return segments.size
  var length: Seconds = 0
  for at, segment in segments {
    length += segment.duration
    if length > limit { return at }
  }

  segments.size
}

// Returns the segments that play. The tags from after the job's last segment still end the break.
pub fn played(segments: [Segment], max_length: MaxLength?) -> List<Segment> {
  var kept = copy segments[..count_played(segments, max_length)]
  if edit kept.last() is some(last) { last.tags_after = segments[segments.size - 1].tags_after }
  kept
}
