import ./reader

// Each body is a piece, and gets one segment after its tags.
fn pieces(bodies: [Str]) -> List<Segment> {
  var segments = List<Segment>()
  for at, body in bodies {
    text = "#EXTM3U\n{body}\n#EXTINF:6,\n{at}.ts\n#EXT-X-ENDLIST"
    segments.append(reader.parse(text, :piece(at + 1), "").segments)
  }

  segments
}

// Returns the lines after the header, without the durations and the end.
fn tags_of(bodies: [Str]) -> List<Text> {
  text = write(Header {}, 6, pieces(bodies))
  text.lines()[6..]
    .filter(line => line is not "#EXTINF:6," | "#EXT-X-ENDLIST")
    .map(line => Text(line))
}

const mark = "#EXT-X-DISCONTINUITY"
const no_key = "#EXT-X-KEY:METHOD=NONE"
const key = `#EXT-X-KEY:METHOD=AES-128,URI="k",IV=0x01`
const drm = `#EXT-X-KEY:METHOD=SAMPLE-AES,URI="skd://k",KEYFORMAT="drm"`
const map_a = `#EXT-X-MAP:URI="a.mp4"`
const map_b = `#EXT-X-MAP:URI="b.mp4"`

test "a whole playlist" {
  segments =
    pieces(["#EXT-X-GAP\n#EXTINF:5.500,one\n#EXT-X-BYTERANGE:9@1\n0.ts\n#EXT-X-BYTERANGE:7"])
  expect write(Header { has_independent_segments: true }, 6, segments) == """
    #EXTM3U
    # Joined by stitch
    #EXT-X-VERSION:4
    #EXT-X-TARGETDURATION:6
    #EXT-X-MEDIA-SEQUENCE:0
    #EXT-X-PLAYLIST-TYPE:VOD
    #EXT-X-INDEPENDENT-SEGMENTS
    #EXT-X-GAP
    #EXTINF:5.500,one
    #EXT-X-BYTERANGE:9@1
    0.ts
    #EXTINF:6,
    #EXT-X-BYTERANGE:7@10
    0.ts
    #EXT-X-ENDLIST

    """
}

test "a playlist of I-frames says so" {
  is_i_frames_only = each(false, true)
  expect write(Header { is_i_frames_only }, 6, pieces([""])).contains("\n#EXT-X-I-FRAMES-ONLY\n")
    == is_i_frames_only
}

test "a key doesn't leak into a clear piece" {
  expect tags_of([key, "", key]) == [key, "0.ts", mark, no_key, "1.ts", mark, key, "2.ts"]
}

test "a key of another format doesn't leak either" {
  expect tags_of([drm, key]) == [drm, "0.ts", mark, no_key, key, "1.ts"]
}

test "a tag that's still in force isn't repeated" {
  both = "{map_a}\n{key}"
  expect tags_of([both, both]) == [map_a, key, "0.ts", mark, "1.ts"]
}

test "a clear initialization section isn't written under the previous piece's key" {
  expect tags_of(["{map_a}\n{key}", "{map_b}\n{key}"])
    == [map_a, key, "0.ts", mark, no_key, map_b, key, "1.ts"]
}

test "a segment with no initialization section can't follow one that has one" {
  expect find_inherited_init(pieces(["", map_a, map_b])) is none
  expect find_inherited_init(pieces(["", map_a, ""])) == 2
}

test "bitrates are kept unless one would spill into a piece that has none" {
  rate = "#EXT-X-BITRATE:800"
  expect tags_of(["", rate, rate]) == ["0.ts", mark, rate, "1.ts", mark, "2.ts"]
  expect tags_of([rate, ""]) == ["0.ts", mark, "1.ts"]
}

test "the version covers what's written" {
  (body, version) = each(("", 3), (key, 3), (drm, 5), (map_a, 6))
  expect write(Header {}, 6, pieces([body])).contains("#EXT-X-VERSION:{version}\n")
  expect write(Header { version: 7 }, 6, pieces([body])).contains("#EXT-X-VERSION:7\n")
}
