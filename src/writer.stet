// Writes segments as one playlist, restating each persistent tag wherever its value changes.
part writer_terms

import time
import ./playlist { Header, Init, Keys, Segment }

// What goes in the playlist after its header. A segment stands for its own tags and its URI.
type Line =
  | discontinuity
  | clear_keys
  | key(format: Text, attributes: Text)
  | map(attributes: Text)
  | segment(Size)

// The lines so far, and the persistent tags that they leave in force.
type Body { lines: List<Line> = [], keys: Keys = Keys(), init: Frozen<Init>? = none }

// HLS has no tag that ends an initialization section. Returns the first segment that has none, and
// would be played with the previous segment's.
pub fn find_inherited_init(segments: [Segment]) -> Size? {
  claim (result is none) == every at in 1..segments.size {
    segments[at].init is not none or segments[at - 1].init is none
  }

  for at in 1..segments.size {
    if segments[at].init is none and segments[at - 1].init is not none { return at }
  }

  none
}

// A bitrate can't be ended either, but it's only a hint, so a playlist can do without them all.
pub fn must_drop_bitrates(segments: [Segment]) -> Bool {
  first = segments.find_where(segment => segment.bitrate is not none) else return false
  segments[first..].any(segment => segment.bitrate is none)
}

fn begins_timeline(segments: [Segment], at: Size) -> Bool {
  at > 0 and segments[at].timeline != segments[at - 1].timeline
}

fn lay_out(segments: [Segment]) -> List<Line> {
  require find_inherited_init(segments) is none

  // A player gets each segment once and in order, with its own keys and initialization section.
  claim plays(result, segments, segments.size)

  var body = Body {}
  for at, segment in segments {
    invariant plays(body.lines, segments, at) and marks_after(body.lines) == 0
    invariant has_keys(body.lines, body.keys) and has_init(body.lines, body.init)
    invariant body.init is none or (at > 0 and segments[at - 1].init is not none)

    if begins_timeline(segments, at) { body.lines.push(:discontinuity) }
    proof later_tags_play_nothing(body.lines, segments, at)
    if segment.init is some(init) and segment.init != body.init { body.set_init(init) }
    body.set_keys(segment.keys)
    prove has_init(body.lines, segment.init)
    body.lines.push(:segment(at))
  }

  body.lines
}

fn Body.set_init(edit self, init: Frozen<Init>) {
  proved require has_keys(@lines, @keys)
  claim has_keys(@lines, @keys) and has_init(@lines, init) and identical(@init, some(init))
  claim adds_no_segment(old @lines, @lines)

  @set_keys(init.keys)
  @lines.push(:map(init.attributes))
  @init = init
}

fn Body.set_keys(edit self, wanted: Keys) {
  proved require has_keys(@lines, @keys)
  claim has_keys(@lines, @keys) and has_keys(@lines, wanted)
  claim identical(@init, old @init) and has_same_map(old @lines, @lines)
  claim adds_no_segment(old @lines, @lines)

  // A key can be replaced by one of its own format, but the only way to remove it is to clear all.
  if @keys.any((format, _) => not wanted.has(format)) {
    @lines.push(:clear_keys)
    @keys.clear()
  }

  for format, attributes in wanted {
    invariant has_keys(@lines, @keys) and has_same_map(old @lines, @lines)
    invariant every other: Text {
      if @keys.has(other) { wanted.has(other) }
    }

    invariant every other: Text {
      if wanted.has(other) and not _rest.has(other) { @keys.get(other) == wanted.get(other) }
    }

    if @keys.get(format) == attributes { continue }
    @lines.push(:key(format, attributes))
    @keys[format] = attributes
  }
}

// The lowest protocol version that allows what's written for this segment (RFC 8216, section 7). A
// job's own version covers the tags that are passed on.
fn version_needed(segment: Segment) -> u64 {
  if segment.init is not none { return 6 }
  if segment.keys.any((format, _) => format != playlist.identity_format) { return 5 }
  if segment.range is not none { 4 } else { 3 }
}

// Marks a playlist as this program's own.
pub const signature = "#EXTM3U\n# Joined by stitch\n"

pub fn write(header: Header, target_duration: Int, segments: [Segment]) -> Text {
  var version = header.version
  for segment in segments { version = max(version, version_needed(segment)) }

  var out = Text(signature)
  out.add("#EXT-X-VERSION:{version}\n")
  out.add("#EXT-X-TARGETDURATION:{target_duration}\n")
  out.add("#EXT-X-MEDIA-SEQUENCE:0\n#EXT-X-PLAYLIST-TYPE:VOD\n")
  if header.has_independent_segments { out.add("#EXT-X-INDEPENDENT-SEGMENTS\n") }
  if header.is_i_frames_only { out.add("#EXT-X-I-FRAMES-ONLY\n") }

  has_bitrates = not must_drop_bitrates(segments)
  for line in lay_out(segments) {
    match line {
      :discontinuity => out.add("#EXT-X-DISCONTINUITY\n")
      :clear_keys => out.add("#EXT-X-KEY:METHOD=NONE\n")
      :key(_, attributes) => out.add("#EXT-X-KEY:{attributes}\n")
      :map(attributes) => out.add("#EXT-X-MAP:{attributes}\n")
      :segment(at) => {
        if has_bitrates { write_bitrate(edit out, segments, at) }
        write_date(edit out, segments, at)
        write_segment(edit out, segments[at])
      }
    }
  }

  out.add("#EXT-X-ENDLIST\n")
  out
}

fn write_bitrate(edit out: Text, segments: [Segment], at: Size) {
  bitrate = segments[at].bitrate else return
  if at == 0 or segments[at - 1].bitrate != bitrate { out.add("#EXT-X-BITRATE:{bitrate}\n") }
}

// Where a part begins or resumes, a player would otherwise work out its dates from another part's.
fn write_date(edit out: Text, segments: [Segment], at: Size) {
  date = segments[at].implied_date else return
  if at == 0 or segments[at - 1].timeline.part != segments[at].timeline.part {
    out.add("#EXT-X-PROGRAM-DATE-TIME:{time.format_ms(date)}\n")
  }
}

fn write_segment(edit out: Text, segment: Segment) {
  for tag in segment.tags { out.add("{tag}\n") }
  out.add("#EXTINF:{segment.info}\n")

  // The offset is always given, since the range that it followed may no longer come just before it.
  if segment.range is some(range) { out.add("#EXT-X-BYTERANGE:{range.length}@{range.offset}\n") }
  out.add("{segment.uri}\n")
  for tag in segment.tags_after { out.add("{tag}\n") }
}
