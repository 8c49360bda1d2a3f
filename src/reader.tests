fn read_body(body: Str) -> Playlist { parse("#EXTM3U\n{body}\n#EXT-X-ENDLIST\n", :piece(1)) }

fn problem_in(body: Str) -> Problem? {
  _ = read_body(body) catch e { return e.problem }
  none
}

test "a duration is kept as it was written, with its title" {
  segment = read_body("#EXTINF:4.170833333333333,Act 1, scene 2\na.ts").segments[0]
  expect segment.info == "4.170833333333333,Act 1, scene 2"
  expect segment.duration == 4.170833333
  expect segment.uri == "a.ts"
}

test "a byte-order mark, CR LF, blank lines and comments are skipped" {
  text = "\u{feff}#EXTM3U\r\n\r\n# a comment\r\n#EXTINF:6,\r\na.ts\r\n#EXT-X-ENDLIST"
  expect parse(text, :piece(1)) == read_body("#EXTINF:6,\na.ts")
}

test "a byte range with no offset starts where the previous one ended" {
  playlist = read_body("""
    #EXTINF:6,
    #EXT-X-BYTERANGE:100@50
    a.ts
    #EXT-X-BYTERANGE:30
    #EXTINF:6,
    a.ts
    #EXTINF:6,
    b.ts
    """)
  expect playlist.segments[0].range == ByteRange { length: 100, offset: 50 }
  expect playlist.segments[1].range == ByteRange { length: 30, offset: 150 }
  expect playlist.segments[2].range is none
}

test "a byte range with no offset has to follow a range of the same file" {
  before = each("", "#EXTINF:6,\na.ts", "#EXTINF:6,\n#EXT-X-BYTERANGE:5@0\nb.ts")
  expect problem_in("{before}\n#EXTINF:6,\n#EXT-X-BYTERANGE:5\na.ts") == :range_has_no_start
}

test "only a discontinuity between two segments begins a new timeline" {
  mark = "#EXT-X-DISCONTINUITY\n"
  segment = "#EXTINF:6,\na.ts\n"
  playlist = read_body("{mark}{segment}{segment}{mark}{mark}{segment}{mark}")
  expect playlist.segments.map(each_one => each_one.timeline.index) == [0, 0, 1]
}

test "other tags stay with their segment" {
  playlist = read_body("""
    #EXT-X-TARGETDURATION:6
    #EXT-X-START:TIME-OFFSET=3
    #EXTINF:6,
    a.ts
    #EXT-X-CUE-OUT:6
    #EXT-X-GAP
    #EXTINF:6,
    b.ts
    #EXT-X-CUE-IN
    """)
  expect playlist.segments[0].tags.is_empty()
  expect playlist.segments[1].tags == ["#EXT-X-CUE-OUT:6", "#EXT-X-GAP"]
  expect playlist.segments[1].tags_after == ["#EXT-X-CUE-IN"]
}

test "the header's tags are read" {
  body = "#EXT-X-VERSION:7\n#EXT-X-INDEPENDENT-SEGMENTS\n#EXT-X-I-FRAMES-ONLY\n#EXTINF:6,\na.ts"
  expect read_body(body).header
    == Header { version: 7, has_independent_segments: true, is_i_frames_only: true }
}

test "a playlist that's cut short anywhere is refused" {
  text = "#EXTM3U\n#EXTINF:6,\na.ts\n#EXTINF:6,\nb.ts\n#EXT-X-ENDLIST"
  expect parse(text.first_bytes(each(0..text.size)), :piece(1)) fails Invalid { .. }
}

test "a malformed playlist is refused" {
  expect read_body("\n#EXTINF:soon,\na.ts") fails Invalid { line: some(3), problem: :bad_duration }
  expect problem_in("") == :empty
  expect problem_in("a.ts") == :no_duration
  expect problem_in("#EXTINF:6,\na.ts\n#EXTINF:6,") == :no_uri
  expect problem_in("#EXTINF:6,\n#EXTINF:6,\na.ts") == :repeated_tag
  expect problem_in("#EXT-X-BYTERANGE:1@0\n#EXT-X-BYTERANGE:1@0") == :repeated_tag
  expect problem_in("#EXT-X-BYTERANGE:1@") == :bad_range
  expect problem_in("#EXT-X-BYTERANGE:1@18446744073709551615\n#EXTINF:6,\na.ts") == :bad_range
  expect problem_in("#EXT-X-VERSION:new") == :bad_number
  expect problem_in("#EXTM3U") == :second_playlist
  expect problem_in("#EXT-X-STREAM-INF:BANDWIDTH=1\nlow.m3u8") == :multivariant
  expect problem_in("#EXT-X-SKIP:SKIPPED-SEGMENTS=3") == :unsupported
}
