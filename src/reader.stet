// Reads the media playlist that a job left (RFC 8216).
import ./attributes { Attributes }
import ./dates { Date }
import ./playlist {
  ByteRange, Header, Init, Keys, Part, Playlist, Segment, Timeline, identity_format,
}
import ./seconds { Time }
import ./uris

pub table Problem      | message: Str {
  not_a_playlist       | "it doesn't begin with #EXTM3U"
  other_data           | "it's damaged, or isn't a playlist"
  zero_byte            | "it has a zero byte, so it's damaged or isn't a playlist"
  second_playlist      | "another playlist begins here"
  multivariant         | "this is a multivariant playlist, and not a list of segments"
  unsupported          | "variables and skipped segments aren't supported"
  bad_number           | "expected a whole number"
  bad_duration         | "expected a duration in seconds"
  bad_range            | "expected a byte range, such as 1000@0"
  range_has_no_start   | "the byte range has no offset, and doesn't follow a range of the same file"
  bad_date             | "expected a date and time in the years 0 to 9999"
  bad_attributes       | "expected a list of NAME=VALUE attributes"
  missing_attribute    | "the tag needs a URI, and a key needs a METHOD"
  init_has_no_iv       | "the key of an initialization section needs an IV"
  repeated_tag         | "the segment already has this tag"
  late_sequence_number | "#EXT-X-MEDIA-SEQUENCE has to come before the first segment"
  no_duration          | "the segment has no #EXTINF"
  no_uri               | "the last segment has no URI"
  unfinished           | "it has no #EXT-X-ENDLIST, so its job hasn't finished"
  empty                | "it has no segments"
  only_gaps            | "all of its segments are gaps, so it has no media"
}

// `line` is none if the problem is with the playlist as a whole.
pub data Invalid { line: Int?, problem: Problem }

// The tags that apply only to the next segment.
data Pending {
  info: (Text, Time)? = none,
  range: (u64, u64?)? = none,  // The length, and the offset if it's given.
  date: Date? = none,
  is_discontinuity: Bool = false,
  tags: List<Text> = [],
}

type Reader {
  folder: Text,
  timeline: Timeline,
  first_sequence_number: u64 = 0,
  keys: Frozen<Keys> = Frozen.of(Keys()),
  // The METHOD of each key in force whose IV is the sequence number, by its KEYFORMAT.
  implied_ivs: Map<Text, Text> = Map(),
  init: Frozen<Init>? = none,
  bitrate: u64? = none,
  first_date: (Size, Date)? = none,  // The first segment that states its date, and that date.
  next_date: Date? = none,
  header: Header = Header {},
  segments: List<Segment> = [],
  pending: Pending = Pending {},
  has_ended: Bool = false,
}

// `folder` is the route from the joined playlist to this one, which goes before relative URIs.
pub fn parse(text: Str, part: Part, folder: Str) -> Playlist {
  claim if succeeds { playlist.is_labeled(result.segments, part) }
  claim if succeeds and part is :piece(_) { playlist.has_media(result.segments) }

  // Every line that's a URI becomes one segment, in order.
  claim if succeeds {
    has_uris(result.segments, uris_in(text.trim_prefix("\u{feff}").lines()[1..]), folder)
  }

  lines = text.trim_prefix("\u{feff}").lines()
  if lines.first()?.trim() != "#EXTM3U" { fail Invalid { line: none, problem: :not_a_playlist } }

  var reader = Reader { folder, timeline: Timeline { part, index: 0 } }
  for index in 1..lines.size {
    invariant reader.is_labeled(part)
    invariant reader.folder == folder
      and has_uris(reader.segments, uris_in(lines[1..index]), folder)

    reader.read_line(lines[index].trim()) catch problem {
      fail Invalid { line: index + 1, problem }
    }
  }

  reader.finish() catch problem { fail Invalid { line: none, problem } }
}

// RFC 8216, section 4.1: a line is a URI unless it's blank or begins with #.
spec fn uris_in(lines: [Str]) -> [Str] {
  lines.filter(line => line.trim().size > 0 and line.trim()[0] != '#')
}

spec fn has_uris(segments: [Segment], lines: [Str], folder: Str) -> Bool {
  segments.size == lines.size
    and every at, segment in segments { segment.uri == uris.rebase(lines[at].trim(), folder) }
}

spec fn Reader.is_labeled(self, part: Part) -> Bool {
  playlist.is_labeled(@segments, part)
    and @timeline.part == part
    and @timeline.index == (@segments.last()?.timeline.index else 0)
}

fn Reader.read_line(edit self, line: Str) {
  // A crash can leave a block of zeros, which hides the segments that were there in one line.
  if line.has(0) { fail Problem.zero_byte }

  if begins_playlist(line) { fail Problem.second_playlist }

  if line.starts_with("#EXT") {
    @read_tag(line)
  } else if not line.is_empty() and not line.starts_with("#") {
    @add_segment(uris.rebase(line, @folder))
  }
}

// Says whether a line is the tag #EXTM3U, with or without a value, or ends with it. If a playlist
// stops in the middle of a line, one that's appended begins on that line.
fn begins_playlist(line: Str) -> Bool { line.starts_with("#EXTM3U:") or line.ends_with("#EXTM3U") }

fn Reader.read_tag(edit self, line: Str) {
  claim identical(@segments, old @segments)
    and @timeline == old @timeline
    and @folder == old @folder

  (name, rest) = line.cut(':')
  value = rest else ""
  match name {
    "#EXTINF" => {
      if @pending.info is not none { fail Problem.repeated_tag }
      duration = seconds.parse(value.cut(',').0.trim()) else fail Problem.bad_duration
      @pending.info = (Text(value), duration)
    }
    "#EXT-X-BYTERANGE" => {
      if @pending.range is not none { fail Problem.repeated_tag }
      @pending.range = parse_range(value) else fail Problem.bad_range
    }
    "#EXT-X-DISCONTINUITY" => @pending.is_discontinuity = true
    "#EXT-X-PROGRAM-DATE-TIME" => {
      @pending.date = some(dates.parse(value) else fail Problem.bad_date)
      @pending.tags.push(line)
    }
    "#EXT-X-KEY" => @read_key(attributes.parse(value) else fail Problem.bad_attributes)
    "#EXT-X-MAP" => @read_map(attributes.parse(value) else fail Problem.bad_attributes)
    "#EXT-X-BITRATE" => @bitrate = some(value.to_u64() else fail Problem.bad_number)
    "#EXT-X-MEDIA-SEQUENCE" => {
      if not @segments.is_empty() { fail Problem.late_sequence_number }
      @first_sequence_number = value.to_u64() else fail Problem.bad_number
    }
    "#EXT-X-VERSION" => @header.version = value.to_u64() else fail Problem.bad_number
    "#EXT-X-INDEPENDENT-SEGMENTS" => @header.has_independent_segments = true
    "#EXT-X-I-FRAMES-ONLY" => @header.is_i_frames_only = true
    "#EXT-X-ENDLIST" => @has_ended = true

    // These describe the job's playlist, and would be wrong for the joined one.
    "#EXT-X-TARGETDURATION" | "#EXT-X-DISCONTINUITY-SEQUENCE" => {}
    "#EXT-X-PLAYLIST-TYPE" | "#EXT-X-START" | "#EXT-X-ALLOW-CACHE" => {}

    // These only serve a live stream. Whole segments cover the same media as its partial ones.
    "#EXT-X-PART" | "#EXT-X-PART-INF" | "#EXT-X-PRELOAD-HINT" => {}
    "#EXT-X-SERVER-CONTROL" | "#EXT-X-RENDITION-REPORT" => {}

    "#EXT-X-STREAM-INF" | "#EXT-X-I-FRAME-STREAM-INF" | "#EXT-X-MEDIA" => fail Problem.multivariant
    "#EXT-X-DEFINE" | "#EXT-X-SKIP" => fail Problem.unsupported
    else => @pending.tags.push(line)
  }
}

fn Reader.read_key(edit self, take key: Attributes) {
  method = key.get("METHOD") else fail Problem.missing_attribute
  if method == "NONE" {
    @keys = Frozen.of(Keys())
    @implied_ivs.clear()
    return
  }

  format = Text(key.get("KEYFORMAT") else identity_format)
  if key.get("IV") is none and implies_iv(method, format) {
    @implied_ivs[format] = method
  } else {
    _ = @implied_ivs.swap_remove(format)
  }

  text = @rebased(key)
  @keys.edit_value(keys => keys[format] = text)
}

// Says whether a key with no IV uses each segment's sequence number. With SAMPLE-AES, other formats
// deliver the IV along with the key.
fn implies_iv(method: Str, format: Str) -> Bool {
  method == "AES-128" or (method == "SAMPLE-AES" and format == identity_format)
}

fn Reader.read_map(edit self, take map: Attributes) {
  // The section has no sequence number of its own, so RFC 8216 requires an IV.
  if @implied_ivs.get(identity_format) == "AES-128" { fail Problem.init_has_no_iv }

  @init = Frozen.of(Init { attributes: @rebased(map), keys: @keys.value })
}

fn Reader.rebased(self, take tag: Attributes) -> Text {
  uri = uris.rebase(tag.get("URI") else fail Problem.missing_attribute, @folder)
  tag.set_quoted("URI", uri)
  tag.text()
}

// Joining renumbers the segments, so an IV that was implied by the number has to be spelled out.
fn Reader.keys_for_next_segment(self) -> Frozen<Keys> {
  if @implied_ivs.is_empty() { return @keys }

  number = i128(@first_sequence_number) + @segments.size
  iv = ",IV=0x{u64(number >> 64).hex(16)}{u64.wrap(number).hex(16)}"
  var keys = copy @keys.value
  for format, _ in @implied_ivs { keys[format].add(iv) }
  Frozen.of(keys)
}

fn parse_range(value: Str) -> (u64, u64?)? {
  (length, offset) = value.cut('@')
  if offset is some(digits) { return (try length.to_u64(), some(try digits.to_u64())) }
  (try length.to_u64(), none)
}

fn Reader.add_segment(edit self, uri: Str) {
  claim if succeeds and (old self).is_labeled(@timeline.part) { @is_labeled(@timeline.part) }
  claim @timeline.part == old @timeline.part and @folder == old @folder
  claim if succeeds {
    @segments.size == (old @segments).size + 1
      and identical(@segments[..@segments.size - 1], (old @segments)[..])
      and @segments[@segments.size - 1].uri == uri
  }

  Pending { info, range, date, is_discontinuity, tags } = replace(edit @pending, Pending {})
  (text, duration) = info else fail Problem.no_duration

  // A playlist's first segment begins a timeline whether or not it says so.
  if is_discontinuity and not @segments.is_empty() { @timeline.index += 1 }

  implied_date = @advance_date(date, duration)
  var segment = Segment {
    timeline: @timeline,
    uri,
    duration,
    info: text,
    keys: @keys_for_next_segment(),
    init: @init,
    bitrate: @bitrate,
    implied_date,
    tags,
  }

  if range is some((length, offset)) {
    start = offset else @end_of_last_range(uri) else fail Problem.range_has_no_start
    if start.checked_add(length) is none { fail Problem.bad_range }
    segment.range = ByteRange { length, offset: start }
  }

  @segments.push(segment)
}

// Moves the date past a segment. Returns the segment's date, if that's known but wasn't stated.
fn Reader.advance_date(edit self, stated: Date?, duration: Time) -> Moment? {
  start = stated else @next_date else return none
  if @first_date is none { @first_date = (@segments.size, start) }
  @next_date = start.plus(duration)
  if stated is not none { return none }
  some(start.moment() else fail Problem.bad_date)
}

// Dates the segments that come before a playlist's first date, which is when they end.
fn date_backward(edit segments: [Segment], end: Date) {
  var start = end
  for at in reverse 0..segments.size {
    start = start.minus(segments[at].duration)
    segments[at].implied_date = some(start.moment() else fail Problem.bad_date)
  }
}

// Returns where the previous segment ended, if it was a range of this file.
fn Reader.end_of_last_range(self, uri: Str) -> u64? {
  last = try @segments.last()
  range = try last.range
  if last.uri == uri { range.offset + range.length } else { none }
}

fn Reader.finish(take self) -> Playlist {
  if not @has_ended { fail Problem.unfinished }
  if @pending.info is not none or @pending.range is not none { fail Problem.no_uri }

  if @first_date is some((at, date)) { date_backward(edit @segments[..at], date) }

  edit last = @segments.last() else fail Problem.empty
  last.tags_after = @pending.tags.filter(tag => not describes_next_segment(tag))

  // A break may be all gaps, but such a piece is missing.
  is_piece = @timeline.part is :piece(_)
  if is_piece and @segments.all(segment => segment.is_gap()) { fail Problem.only_gaps }

  Playlist { header: @header, segments: @segments }
}

// After a job's last segment these mean nothing, but once joined they would fall on another's.
fn describes_next_segment(tag: Str) -> Bool {
  tag.cut(':').0 is "#EXT-X-GAP" | "#EXT-X-PROGRAM-DATE-TIME"
}
