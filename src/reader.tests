import time

fn read_body(body: Str) -> Playlist { parse("#EXTM3U\n{body}\n#EXT-X-ENDLIST\n", :piece(1), "") }

fn problem_in(body: Str) -> Problem? {
  _ = read_body(body) catch e { return e.problem }
  none
}

test "a duration is kept as it was written, with its title" {
  segment = read_body("#EXTINF:4.170833333333333,Act 1, scene 2\na.ts").segments[0]
  expect segment.info == "4.170833333333333,Act 1, scene 2"
  expect segment.duration == 4.170833333
  expect segment.uri == "a.ts"
}

test "a byte-order mark, CR LF, blank lines and comments are skipped" {
  text = "\u{feff}#EXTM3U\r\n\r\n# a comment\r\n#EXTINF:6,\r\na.ts\r\n#EXT-X-ENDLIST"
  expect parse(text, :piece(1), "") == read_body("#EXTINF:6,\na.ts")
}

test "a byte range with no offset starts where the previous one ended" {
  playlist = read_body("""
    #EXTINF:6,
    #EXT-X-BYTERANGE:100@50
    a.ts
    #EXT-X-BYTERANGE:30
    #EXTINF:6,
    a.ts
    #EXTINF:6,
    b.ts
    """)
  expect playlist.segments[0].range == ByteRange { length: 100, offset: 50 }
  expect playlist.segments[1].range == ByteRange { length: 30, offset: 150 }
  expect playlist.segments[2].range is none
}

test "a byte range with no offset has to follow a range of the same file" {
  before = each("", "#EXTINF:6,\na.ts", "#EXTINF:6,\n#EXT-X-BYTERANGE:5@0\nb.ts")
  expect problem_in("{before}\n#EXTINF:6,\n#EXT-X-BYTERANGE:5\na.ts") == :range_has_no_start
}

test "only a discontinuity between two segments begins a new timeline" {
  mark = "#EXT-X-DISCONTINUITY\n"
  segment = "#EXTINF:6,\na.ts\n"
  playlist = read_body("{mark}{segment}{segment}{mark}{mark}{segment}{mark}")
  expect playlist.segments.map(each_one => each_one.timeline.index) == [0, 0, 1]
}

test "other tags stay with their segment" {
  playlist = read_body("""
    #EXT-X-TARGETDURATION:6
    #EXT-X-START:TIME-OFFSET=3
    #EXTINF:6,
    a.ts
    #EXT-X-CUE-OUT:6
    #EXT-X-GAP
    #EXTINF:6,
    b.ts
    #EXT-X-CUE-IN
    """)
  expect playlist.segments[0].tags.is_empty()
  expect playlist.segments[1].tags == ["#EXT-X-CUE-OUT:6", "#EXT-X-GAP"]
  expect playlist.segments[1].tags_after == ["#EXT-X-CUE-IN"]
}

test "the header's tags are read" {
  body = "#EXT-X-VERSION:7\n#EXT-X-INDEPENDENT-SEGMENTS\n#EXT-X-I-FRAMES-ONLY\n#EXTINF:6,\na.ts"
  expect read_body(body).header
    == Header { version: 7, has_independent_segments: true, is_i_frames_only: true }
}

test "a playlist that's cut short anywhere is refused" {
  text = "#EXTM3U\n#EXTINF:6,\na.ts\n#EXTINF:6,\nb.ts\n#EXT-X-ENDLIST"
  expect parse(text.first_bytes(each(0..text.size)), :piece(1), "") fails Invalid { .. }
}

test "a malformed playlist is refused" {
  expect read_body("\n#EXTINF:soon,\na.ts") fails Invalid { line: some(3), problem: :bad_duration }
  expect problem_in("") == :empty
  expect problem_in("a.ts") == :no_duration
  expect problem_in("#EXTINF:6,\na.ts\n#EXTINF:6,") == :no_uri
  expect problem_in("#EXTINF:6,\n#EXTINF:6,\na.ts") == :repeated_tag
  expect problem_in("#EXT-X-BYTERANGE:1@0\n#EXT-X-BYTERANGE:1@0") == :repeated_tag
  expect problem_in("#EXT-X-BYTERANGE:1@") == :bad_range
  expect problem_in("#EXT-X-BYTERANGE:1@18446744073709551615\n#EXTINF:6,\na.ts") == :bad_range
  expect problem_in("#EXT-X-VERSION:new") == :bad_number
  expect problem_in("#EXT-X-BITRATE:high") == :bad_number
  expect problem_in("#EXT-X-MEDIA-SEQUENCE:-1") == :bad_number
  expect problem_in("#EXTM3U") == :second_playlist
  expect problem_in("#EXT-X-STREAM-INF:BANDWIDTH=1\nlow.m3u8") == :multivariant
  expect problem_in("#EXT-X-SKIP:SKIPPED-SEGMENTS=3") == :unsupported
}

test "relative URIs are rebased in segments, keys and initialization sections" {
  text = """
    #EXTM3U
    #EXT-X-MAP:URI="init.mp4",BYTERANGE="700@0"
    #EXT-X-KEY:METHOD=AES-128,URI="a.key",IV=0x07
    #EXTINF:6,
    a.m4s
    #EXT-X-ENDLIST
    """
  segment = parse(text, :piece(1), "../1/").segments[0]
  expect segment.uri == "../1/a.m4s"
  expect segment.init?.attributes == `URI="../1/init.mp4",BYTERANGE="700@0"`
  expect segment.keys.values() == [`METHOD=AES-128,URI="../1/a.key",IV=0x07`]
}

test "a key lasts until one of its own format replaces it, or all are cleared" {
  playlist = read_body("""
    #EXT-X-KEY:METHOD=SAMPLE-AES,URI="a",KEYFORMAT="one"
    #EXT-X-KEY:METHOD=SAMPLE-AES,URI="b",KEYFORMAT="two"
    #EXTINF:6,
    a.ts
    #EXT-X-KEY:METHOD=SAMPLE-AES,URI="c",KEYFORMAT="one"
    #EXTINF:6,
    b.ts
    #EXT-X-KEY:METHOD=NONE
    #EXTINF:6,
    c.ts
    """)
  expect playlist.segments[1].keys.values()
    == [`METHOD=SAMPLE-AES,URI="c",KEYFORMAT="one"`, `METHOD=SAMPLE-AES,URI="b",KEYFORMAT="two"`]
  expect playlist.segments[2].keys.is_empty()
}

test "an implied IV is the segment's original sequence number" {
  key = `METHOD=AES-128,URI="k"`
  playlist = read_body("""
    #EXT-X-MEDIA-SEQUENCE:18446744073709551615
    #EXT-X-KEY:{key}
    #EXTINF:6,
    a.ts
    #EXTINF:6,
    b.ts
    """)
  expect playlist.segments[0].keys.values() == ["{key},IV=0x0000000000000000ffffffffffffffff"]
  expect playlist.segments[1].keys.values() == ["{key},IV=0x00000000000000010000000000000000"]
}

test "a method that takes no IV isn't given one" {
  key = `METHOD=SAMPLE-AES-CTR,URI="k"`
  expect read_body("#EXT-X-KEY:{key}\n#EXTINF:6,\na.ts").segments[0].keys.values() == [key]
}

test "an initialization section keeps the keys that were in force at its tag" {
  playlist = read_body("""
    #EXT-X-KEY:METHOD=AES-128,URI="k",IV=0x01
    #EXT-X-MAP:URI="init.mp4"
    #EXT-X-KEY:METHOD=NONE
    #EXT-X-BITRATE:800
    #EXTINF:6,
    a.m4s
    #EXTINF:6,
    b.m4s
    """)
  segment = playlist.segments[1]
  expect segment.init?.keys.values() == some([`METHOD=AES-128,URI="k",IV=0x01`])
  expect segment.keys.is_empty()
  expect segment.bitrate == 800
}

test "a malformed persistent tag is refused" {
  expect problem_in(`#EXT-X-MAP:URI="a`) == :bad_attributes
  expect problem_in(each(`#EXT-X-KEY:URI="k"`, "#EXT-X-KEY:METHOD=AES-128")) == :missing_attribute
  expect problem_in("#EXT-X-KEY:METHOD=AES-128,URI=\"k\"\n#EXT-X-MAP:URI=\"i\"") == :init_has_no_iv
  expect problem_in("#EXTINF:6,\na.ts\n#EXT-X-MEDIA-SEQUENCE:4") == :late_sequence_number
}

test "a date carries to both ends of its playlist" {
  playlist = read_body("""
    #EXTINF:2.5,
    first.ts
    #EXT-X-PROGRAM-DATE-TIME:2027-01-07T23:59:58.000+0000
    #EXTINF:6.006,
    a.ts
    #EXTINF:6,
    b.ts
    #EXT-X-DISCONTINUITY
    #EXTINF:6,
    c.ts
    """)
  expect playlist.segments.map(segment => segment.implied_date) == [
    time.parse("2027-01-07T23:59:55.500Z"),
    none,
    time.parse("2027-01-08T00:00:04.006Z"),
    time.parse("2027-01-08T00:00:10.006Z"),
  ]
}

test "a date that can't be carried is refused" {
  date = each("today", "9999-12-31T23:59:59Z")
  expect problem_in("#EXT-X-PROGRAM-DATE-TIME:{date}\n#EXTINF:6,\na.ts\n#EXTINF:6,\nb.ts")
    == :bad_date

  earliest = "#EXT-X-PROGRAM-DATE-TIME:0000-01-01T00:00:00Z"
  expect problem_in("#EXTINF:6,\na.ts\n{earliest}\n#EXTINF:6,\nb.ts") == :bad_date
}

const every_tag = """
  #EXTM3U
  #EXT-X-MEDIA-SEQUENCE:7
  #EXT-X-MAP:URI="é.mp4",BYTERANGE="7@0"
  #EXT-X-KEY:METHOD=AES-128,URI="k"
  #EXT-X-PROGRAM-DATE-TIME:2027-01-07T20:00:00+0100
  #EXT-X-BITRATE:800
  #EXTINF:6.006,é
  #EXT-X-BYTERANGE:10@7
  é.mp4
  #EXTINF:6,
  #EXT-X-BYTERANGE:9
  é.mp4
  #EXT-X-ENDLIST
  """

test "a damaged playlist is read or refused, and never crashes" (changes: List<(u16, Char?)>) {
  var chars = every_tag.char_list()
  for (position, char) in changes.first_items(3) {
    at = Int(position) % chars.size
    if char is some(new) { chars[at] = new } else { _ = chars.remove(at) }
  }

  var text = ""
  for char in chars { text.push_char(char) }
  _ = parse(text, :piece(1), "../") catch _ { return }
}

test "a playlist with zeros over any stretch of it is refused" (from: u16, length: u8) {
  chars = every_tag.char_list()
  start = Int(from) % chars.size

  var text = ""
  for at, char in chars {
    text.push_char(if start <= at <= start + length { '\u{0}' } else { char })
  }

  expect parse(text, :piece(1), "../") fails Invalid { .. }
}

test "wherever a playlist stops, one that's appended to it is refused" {
  ending = each("\n", "\r\n")
  whole = every_tag.replace("#EXT-X-BITRATE", "# a note\n#EXT-X-BITRATE") + "\n"
  first = whole.replace("\n", ending)
  second = each("", "\u{feff}") + "#EXTM3U\n#EXTINF:6,\nb.ts\n#EXT-X-ENDLIST".replace("\n", ending)
  for size in 1..=first.size {
    start = first.first_bytes(size)
    line = start.count("\n") + 1
    refusal = if line == 1 {
      Invalid { line: none, problem: :not_a_playlist }
    } else {
      Invalid { line, problem: :second_playlist }
    }

    expect parse(start + second, :piece(1), "") fails Invalid(found) and found == refusal
  }
}

test "#EXTM3U with a value begins another playlist, but a longer name doesn't" {
  expect problem_in(each("#EXTM3U:1", "#EXTM3U:")) == :second_playlist
  expect read_body("#EXTM3U8:1\n#EXTINF:6,\na.ts").segments[0].tags == ["#EXTM3U8:1"]
}

test "in the middle of a line, #EXTM3U means nothing" {
  segment = read_body("# an #EXTM3U file\n#EXTINF:6,#EXTM3U 1\na#EXTM3U.ts").segments[0]
  expect (segment.info, segment.uri) == ("6,#EXTM3U 1", "a#EXTM3U.ts")
}

test "a job is refused for its gaps exactly if it's a piece and has nothing else" (
  gaps: [Bool; 3],
) {
  (part, count) = (each(Part.piece(1), Part.ad_break(1)), each(1..=3))
  gap_segment = each("#EXT-X-GAP\n#EXTINF:6,\na.ts\n", "#EXTINF:6,\n#EXT-X-GAP\na.ts\n")
  var text = "#EXTM3U\n"
  for is_gap in gaps[..count] {
    text.add(if is_gap { gap_segment } else { "#EXTINF:6,\na.ts\n" })
  }

  // One after the last segment marks nothing.
  text.add(each("", "#EXT-X-GAP\n") + "#EXT-X-ENDLIST\n")
  if part is :piece(_) and not gaps[..count].has(false) {
    expect parse(text, part, "") fails Invalid { line: none, .. }
  } else {
    expect parse(text, part, "").segments.size == count
  }
}
