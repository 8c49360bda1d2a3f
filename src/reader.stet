// Reads the media playlist that a job left (RFC 8216).
import ./playlist { ByteRange, Header, Part, Playlist, Segment, Timeline }
import ./seconds { Time }

pub table Problem    | message: Str {
  not_a_playlist     | "it doesn't begin with #EXTM3U"
  second_playlist    | "another playlist begins here"
  multivariant       | "this is a multivariant playlist, and not a list of segments"
  unsupported        | "variables and skipped segments aren't supported"
  bad_number         | "expected a whole number"
  bad_duration       | "expected a duration in seconds"
  bad_range          | "expected a byte range, such as 1000@0"
  range_has_no_start | "the byte range has no offset, and doesn't follow a range of the same file"
  repeated_tag       | "the segment already has this tag"
  no_duration        | "the segment has no #EXTINF"
  no_uri             | "the last segment has no URI"
  unfinished         | "it has no #EXT-X-ENDLIST, so its job hasn't finished"
  empty              | "it has no segments"
}

// `line` is none if the problem is with the playlist as a whole.
pub data Invalid { line: Int?, problem: Problem }

// The tags that apply only to the next segment.
data Pending {
  info: (Text, Time)? = none,
  range: (u64, u64?)? = none,  // The length, and the offset if it's given.
  is_discontinuity: Bool = false,
  tags: List<Text> = [],
}

type Reader {
  timeline: Timeline,
  header: Header = Header {},
  segments: List<Segment> = [],
  pending: Pending = Pending {},
  has_ended: Bool = false,
}

pub fn parse(text: Str, part: Part) -> Playlist {
  lines = text.trim_prefix("\u{feff}").lines()
  if lines.first()?.trim() != "#EXTM3U" { fail Invalid { line: none, problem: :not_a_playlist } }

  var reader = Reader { timeline: Timeline { part, index: 0 } }
  for index in 1..lines.size {
    reader.read_line(lines[index].trim()) catch problem {
      fail Invalid { line: index + 1, problem }
    }
  }

  reader.finish() catch problem { fail Invalid { line: none, problem } }
}

fn Reader.read_line(edit self, line: Str) {
  if line.starts_with("#EXT") {
    @read_tag(line)
  } else if not line.is_empty() and not line.starts_with("#") {
    @add_segment(line)
  }
}

fn Reader.read_tag(edit self, line: Str) {
  (name, rest) = line.cut(':')
  value = rest else ""
  match name {
    "#EXTINF" => {
      if @pending.info is not none { fail Problem.repeated_tag }
      duration = seconds.parse(value.cut(',').0.trim()) else fail Problem.bad_duration
      @pending.info = (Text(value), duration)
    }
    "#EXT-X-BYTERANGE" => {
      if @pending.range is not none { fail Problem.repeated_tag }
      @pending.range = parse_range(value) else fail Problem.bad_range
    }
    "#EXT-X-DISCONTINUITY" => @pending.is_discontinuity = true
    "#EXT-X-VERSION" => @header.version = value.to_u64() else fail Problem.bad_number
    "#EXT-X-INDEPENDENT-SEGMENTS" => @header.has_independent_segments = true
    "#EXT-X-I-FRAMES-ONLY" => @header.is_i_frames_only = true
    "#EXT-X-ENDLIST" => @has_ended = true

    // These describe the job's playlist, and would be wrong for the joined one.
    "#EXT-X-TARGETDURATION" | "#EXT-X-MEDIA-SEQUENCE" | "#EXT-X-DISCONTINUITY-SEQUENCE" => {}
    "#EXT-X-PLAYLIST-TYPE" | "#EXT-X-START" | "#EXT-X-ALLOW-CACHE" => {}

    // These only serve a live stream. Whole segments cover the same media as its partial ones.
    "#EXT-X-PART" | "#EXT-X-PART-INF" | "#EXT-X-PRELOAD-HINT" => {}
    "#EXT-X-SERVER-CONTROL" | "#EXT-X-RENDITION-REPORT" => {}

    "#EXTM3U" => fail Problem.second_playlist
    "#EXT-X-STREAM-INF" | "#EXT-X-I-FRAME-STREAM-INF" | "#EXT-X-MEDIA" => fail Problem.multivariant
    "#EXT-X-DEFINE" | "#EXT-X-SKIP" => fail Problem.unsupported
    else => @pending.tags.push(line)
  }
}

fn parse_range(value: Str) -> (u64, u64?)? {
  (length, offset) = value.cut('@')
  if offset is some(digits) { return (try length.to_u64(), some(try digits.to_u64())) }
  (try length.to_u64(), none)
}

fn Reader.add_segment(edit self, uri: Str) {
  Pending { info, range, is_discontinuity, tags } = replace(edit @pending, Pending {})
  (text, duration) = info else fail Problem.no_duration

  // A playlist's first segment begins a timeline whether or not it says so.
  if is_discontinuity and not @segments.is_empty() { @timeline.index += 1 }

  var segment = Segment { timeline: @timeline, uri, duration, info: text, tags }
  if range is some((length, offset)) {
    start = offset else @end_of_last_range(uri) else fail Problem.range_has_no_start
    if start.checked_add(length) is none { fail Problem.bad_range }
    segment.range = ByteRange { length, offset: start }
  }

  @segments.push(segment)
}

// Returns where the previous segment ended, if it was a range of this file.
fn Reader.end_of_last_range(self, uri: Str) -> u64? {
  last = try @segments.last()
  range = try last.range
  if last.uri == uri { range.offset + range.length } else { none }
}

fn Reader.finish(take self) -> Playlist {
  if not @has_ended { fail Problem.unfinished }
  if @pending.info is not none or @pending.range is not none { fail Problem.no_uri }

  edit last = @segments.last() else fail Problem.empty
  last.tags_after = @pending.tags
  Playlist { header: @header, segments: @segments }
}
