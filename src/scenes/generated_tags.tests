// Joins generated jobs that have keys, initialization sections, byte ranges, dates and bitrates,
// and plays the result with the model in player.tests.
import server/scenarios { read_file, write_file }
import ../main
import ../player { Played }
import ./jobs { TestBreak, TestPlan, write_plan }
import ./runs { saved, stitch }

table Method | text: Str {
  whole      | "AES-128"
  samples    | "SAMPLE-AES"
  counter    | "SAMPLE-AES-CTR"
}

table KeySource | attributes: Str {
  unnamed       | `URI="../a.key"`
  identity      | `URI="b.key",KEYFORMAT="identity"`
  fairplay      | `URI="skd://c",KEYFORMAT="fairplay"`
  widevine      | `URI="d.key",KEYFORMAT="widevine"`
}

data NewKey { method: Method, source: KeySource, has_iv: Bool }
type KeyChange = same | clear | set(NewKey)

fn KeyChange.tag(self) -> Text {
  match self {
    :same => ""
    :clear => "#EXT-X-KEY:METHOD=NONE"
    :set(key) => {
      iv = if key.has_iv { ",IV=0x0b" } else { "" }
      "#EXT-X-KEY:METHOD={key.method.text},{key.source.attributes}{iv}"
    }
  }
}

table MapChange | tag: Str {
  same          | ""
  whole         | `#EXT-X-MAP:URI="init.mp4"`
  ranged        | `#EXT-X-MAP:URI="init.mp4",BYTERANGE="9@1"`
  shared        | `#EXT-X-MAP:URI="../init.mp4"`
}

// The lengths are whole seconds and the tolerance is less, so a boundary is shared or it isn't.
type SegmentSeconds = Int where 1 <= it <= 3
type BreakTime = Int where 0 <= it <= 12
type Minute = Int where 0 <= it <= 59
type Bitrate = Int where 1 <= it <= 3

data TaggedSegment {
  keys: [KeyChange; 2],
  map: MapChange,
  length: SegmentSeconds,
  bytes: u8?,
  date: Minute?,
  bitrate: Bitrate?,
}

type TaggedTimeline = List<TaggedSegment> where 1 <= it.size <= 3

// Each level has its own segments. If `second` is there, a discontinuity comes before it.
data TaggedJob { sequence: u8, first: [TaggedTimeline; 2], second: [TaggedTimeline; 2]? }
type TaggedPieces = List<TaggedJob> where 1 <= it.size <= 3
type SlotSeconds = Int where 0 <= it <= 12
type TaggedBreaks = List<(BreakTime, TaggedJob, SlotSeconds?)> where it.size <= 3

fn job_text(job: TaggedJob, level: Size, has_maps: Bool) -> Text {
  var lines: List<Text> = ["#EXTM3U", "#EXT-X-MEDIA-SEQUENCE:{job.sequence}"]
  if has_maps { lines.push(`#EXT-X-MAP:URI="first.mp4"`) }

  var follows_range = false, lacks_iv = false
  for at, segment in job.first[level]
      + (job.second.map(timelines => List<TaggedSegment>() + timelines[level]) else []) {
    if at == job.first[level].size { lines.push("#EXT-X-DISCONTINUITY") }
    for index, key in segment.keys {
      // A map goes between the two keys. RFC 8216 forbids one under a key that has no IV.
      if index == 1 and has_maps and not lacks_iv { lines.push(segment.map.tag) }
      lines.push(key.tag())
      if key is :clear { lacks_iv = false }
      if key is :set(new) and new.source is :unnamed | :identity {
        lacks_iv = new.method is :whole and not new.has_iv
      }
    }

    if segment.date is some(minute) {
      lines.push("#EXT-X-PROGRAM-DATE-TIME:2027-01-07T23:{minute.zero_pad(2)}:58.250+01:00")
    }

    if segment.bitrate is some(bitrate) { lines.push("#EXT-X-BITRATE:{bitrate}") }
    lines.push("#EXTINF:{segment.length}.0,segment {at}")
    if segment.bytes is some(size) {
      lines.push("#EXT-X-BYTERANGE:{size}{if follows_range { "" } else { "@5" }}")
    }

    follows_range = segment.bytes is not none
    lines.push(if follows_range { "{level}.mp4" } else { "{level}-{at}.mp4" })
  }

  lines.filter(line => not line.is_empty()).join("\n") + "\n#EXT-X-ENDLIST\n"
}

// Saves a job's playlist, and returns what it plays by itself, as a new timeline.
fn add_job(folder: Str, job: TaggedJob, level: Size, has_maps: Bool) -> List<Played> {
  text = job_text(job, level, has_maps)
  write_file("{folder}/{level}.m3u8", text)
  var played = player.play(text, folder)
  played[0].is_after_discontinuity = true
  played
}

fn seconds_in(played: [Played]) -> Int {
  played.sum(segment => Int(segment.extinf["#EXTINF:".size] - '0'))
}

fn timelines_in(played: [Played]) -> Int { played.count(segment => segment.is_after_discontinuity) }

// Returns what a break plays within its slot.
fn within(take reel: List<Played>, slot: SlotSeconds?) -> List<Played> {
  while slot is some(limit) and seconds_in(reel) > limit { _ = reel.pop() }
  reel
}

// Returns the number of segments before this time, if it's a boundary, and then the number of
// timelines begun before it, and whether one begins or ends there.
fn boundary_at(program: [Played], wanted: Int) -> (Int, (Int, Bool))? {
  for count in 0..=program.size {
    before = program[..count]
    if seconds_in(before) == wanted {
      is_edge = count == program.size or program[count].is_after_discontinuity
      return (count, (timelines_in(before), is_edge))
    }
  }

  none
}

test "a player gets from the joined playlists just what it got from the jobs'" (
  pieces: TaggedPieces,
  breaks: TaggedBreaks,
  has_maps: Bool,
) with scenarios {
  scenarios.run(main.main, autostart: false, () => {
    write_plan(TestPlan {
      levels: ["0", "1"],
      pieces: List.filled_by(pieces.size, at => "p{at}/\{level}.m3u8"),
      breaks: List.filled_by(breaks.size, at => TestBreak {
        playlists: "b{at}/\{level}.m3u8",
        at: "{breaks[at].0}",
        slot: breaks[at].2.map(limit => "{limit}"),
      }),
    })

    var programs: [List<Played>; 2] = [[], []]
    for level in 0..2 {
      for at, job in pieces {
        programs[level].append(add_job("jobs/p{at}", job, level, has_maps))
      }
    }

    // The last break goes in first, so that the positions of the others stay as they were.
    var expected = copy programs
    for at in reverse List.filled_by(breaks.size, at => at).sorted_by(at => breaks[at].0) {
      (wanted, job, slot) = breaks[at]
      var reels = [0, 1].map(level => within(add_job("jobs/b{at}", job, level, has_maps), slot))
      if reels.any(reel => reel.is_empty()) { continue }
      for level in 0..2 {
        while timelines_in(reels[level]) > timelines_in(reels[1 - level]) { _ = reels[level].pop() }
      }

      [some(low), some(high)] =
        programs.map(program => boundary_at(program, wanted))[..] else continue
      if low.1 != high.1 { continue }

      for level, count in [low.0, high.0] {
        var rest = expected[level].split_off(count)
        if not rest.is_empty() { rest[0].is_after_discontinuity = true }
        expected[level].append(reels[level] + rest)
      }
    }

    expect stitch().stderr == ""
    report_text = saved("report.txt")
    for level in 0..2 {
      expected[level][0].is_after_discontinuity = false

      // No tag ends a bitrate, so a level in which one would have to end has none.
      rates = expected[level].map(segment => segment.bitrate)
      loses_rates = any at in 1..rates.size { rates[at] is none and rates[at - 1] is not none }
      if loses_rates {
        for edit segment in expected[level] { segment.bitrate = none }
      }

      expect report_text.contains("\n{level} has no #EXT-X-BITRATE tags") == loses_rates

      var played = player.play(read_file("show/{level}.m3u8") else "", "show")
      expect played.size == expected[level].size

      // A dated job's segment may have its date restated. An undated job's mustn't be given a tag,
      // though nothing can stop a player from counting on into it.
      for at, wanted in expected[level] {
        if wanted.date is none {
          played[at].date = none
        } else if not wanted.has_date_tag {
          played[at].has_date_tag = false
        }
      }

      expect played == expected[level]
    }
  })
}
