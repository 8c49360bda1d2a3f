// A media playlist with its tags resolved. Each segment holds all that applies to it, so it can be
// moved next to any other without changing its meaning.
import ./seconds { Time }

// Where a segment came from. Pieces and breaks are numbered from 1, in the order of the plan.
pub type Part = piece(Int) | ad_break(Int)

pub Part is Shown {
  fn text(self) -> Text {
    match self {
      :piece(number) => "piece {number}"
      :ad_break(number) => "break {number}"
    }
  }
}

// A run of segments whose timestamps continue from one to the next. `index` counts the
// discontinuities before it in its own playlist.
pub data Timeline { part: Part, index: Int }

pub data ByteRange { length: u64, offset: u64 }

// The attributes of each #EXT-X-KEY in force, by its KEYFORMAT. It's empty for clear media.
pub type Keys = Map<Text, Text>

// The format of a key that doesn't name one.
pub const identity_format = "identity"

// An initialization section: the attributes of its #EXT-X-MAP, and the keys in force at that tag,
// which may differ from those of its segments.
pub data Init { attributes: Text, keys: Keys }

pub data Segment {
  timeline: Timeline,
  uri: Text,
  duration: Time,
  info: Text,  // The value of #EXTINF as written, since `duration` may be rounded.
  range: ByteRange? = none,
  keys: Frozen<Keys>,
  init: Frozen<Init>?,
  bitrate: u64?,
  implied_date: Moment?,  // Set if it has no date among its tags, but its playlist has one.
  // The other tags before the segment. They're passed on as written, and are read only for gaps, ad
  // markers and date ranges.
  tags: List<Text> = [],
  // Such tags that close a piece or a break, if this segment is its last. In a break that was cut,
  // they may begin with a CUE-IN that was kept from a dropped segment.
  tags_after: List<Text> = [],
}

// A gap takes up its time, but has no media.
pub fn Segment.is_gap(self) -> Bool { @tags.any(tag => tag.cut(':').0 == "#EXT-X-GAP") }

pub spec fn has_media(segments: [Segment]) -> Bool {
  any segment in segments { not segment.is_gap() }
}

// The timelines that these segments pass through, in order.
pub spec fn timelines_in(segments: [Segment]) -> [Timeline] {
  claim (result.size == 0) == (segments.size == 0)
  claim if segments.size > 0 {
    result[0] == segments[0].timeline
      and result[result.size - 1] == segments[segments.size - 1].timeline
  }

  last = segments.last() else return []
  before = timelines_in(segments[..segments.size - 1])
  if is_inside_timeline(segments, segments.size - 1) { before } else { before + [last.timeline] }
}

// Says that the boundary before segment n has one timeline on both sides.
pub spec fn is_inside_timeline(segments: [Segment], n: Int) -> Bool {
  0 < n < segments.size and segments[n - 1].timeline == segments[n].timeline
}

// Says that every segment is labeled as this part's, with its timelines numbered in order from 0.
pub spec fn is_labeled(segments: [Segment], part: Part) -> Bool {
  every at, segment in segments {
    segment.timeline.part == part
      and if at == 0 {
        segment.timeline.index == 0
      } else {
        0 <= segment.timeline.index - segments[at - 1].timeline.index <= 1
      }
  }
}

// How long these segments play, in nanoseconds.
pub spec fn total_length(segments: [Segment]) -> Int {
  segments.sum(segment => segment.duration.units)
}

// How long a part plays among these segments, in nanoseconds.
pub spec fn length_of(segments: [Segment], part: Part) -> Int {
  claim result >= 0
  claim result == 0 or any segment in segments { segment.timeline.part == part }

  segments.sum(segment => if segment.timeline.part == part { segment.duration.units } else { 0 })
}

// What a playlist says about all of its segments.
pub data Header {
  version: u64 = 1,
  has_independent_segments: Bool = false,
  is_i_frames_only: Bool = false,
}

pub data Playlist { header: Header, segments: List<Segment> } where segments.size > 0

// These two are for a job's playlist or its first segments, which are all of one part.
pub fn Playlist.part(self) -> Part { @segments[0].timeline.part }

pub fn timeline_count(segments: [Segment]) -> Int {
  segments.last().map(last => last.timeline.index + 1) else 0
}
