// Compares the joined levels: how long each part lasts, and when each timeline begins.
import unicode
import ./join { Joined }
import ./playlist { Part, Segment }
import ./seconds { Seconds, Time }
import ./writer

// One length or moment, with its value at each level.
data Row { label: Text, times: List<Seconds> }

pub type Report {
  levels: List<Text>,
  tolerance: Time,
  durations: List<Row>,
  changes: List<Row>,
  notes: List<Text>,
}

// Marks a report as this program's own.
pub const signature = "Report by stitch\n"

pub fn Report.new(joined: Joined, tolerance: Time) -> Report {
  Report {
    levels: joined.levels.map(level => level.name),
    tolerance,
    durations: compare(joined, durations_of),
    changes: compare(joined, changes_in),
    notes: joined.levels.filter_map(level => if writer.must_drop_bitrates(level.playlist.segments) {
      some(
        "{level.name} has no #EXT-X-BITRATE tags, since one would have applied to a part that has none."
      )
    } else {
      none
    }),
  }
}

fn compare(joined: Joined, measure: fn([Segment]) -> List<(Text, Seconds)>) -> List<Row> {
  columns = joined.levels.map(level => measure(level.playlist.segments))
  labels = columns[0].map(((label, _)) => label)
  if columns.any(column => column.map(((label, _)) => label) != labels) {
    panic("the join gives every level the same timelines")
  }

  List.filled_by(labels.size, at => Row {
    label: labels[at],
    times: columns.map(column => column[at].1),
  })
}

fn durations_of(segments: [Segment]) -> List<(Text, Seconds)> {
  var by_part = Map<Part, Seconds>()
  for segment in segments {
    by_part.get_or_insert(segment.timeline.part, 0) += segment.duration
  }

  var durations = by_part.map((part, duration) => ("{part}", duration))
  durations.push(("total", segments.sum(segment => Seconds(segment.duration))))
  durations
}

// Differences that are each within the tolerance can add up, which only these times show.
fn changes_in(segments: [Segment]) -> List<(Text, Seconds)> {
  var changes = List<(Text, Seconds)>(), time: Seconds = 0
  for at in 1..segments.size {
    time += segments[at - 1].duration
    (before, after) = (segments[at - 1].timeline, segments[at].timeline)
    if before == after { continue }
    label = if before.part == after.part {
      "within {after.part}"
    } else {
      "{before.part} to {after.part}"
    }

    changes.push((label, time))
  }

  changes
}

fn Row.is_mismatch(self, tolerance: Time) -> Bool { seconds.spread(@times) > tolerance }

fn Report.mismatch_count(self) -> Int {
  @durations.count(row => row.is_mismatch(@tolerance))
    + @changes.count(row => row.is_mismatch(@tolerance))
}

pub fn Report.is_clean(self) -> Bool { @mismatch_count() == 0 }

pub fn Report.summary(self) -> Text {
  "{@levels.size.with_noun("level", "levels")} joined, {@mismatch_count().with_noun("mismatch", "mismatches")}"
}

pub fn Report.text(self) -> Text {
  var out = "{signature}{@summary()}.\n"
  out.add("Times are in seconds, and the tolerance is {seconds.show(@tolerance)}.\n")
  out.add(@section("Duration", @durations, row => @verdict(row)))
  out.add(@section("Change of timeline", @changes, row => @verdict(row)))
  for note in @notes { out.add("\n{note}\n") }
  out
}

fn Report.verdict(self, row: Row) -> Text {
  if row.is_mismatch(@tolerance) { "MISMATCH" } else { "ok" }
}

fn Report.section(self, title: Str, rows: [Row], verdict: fn(Row) -> Text) -> Text {
  if rows.is_empty() { return "" }

  // Every number gets the same places, so that the points line up and nothing is rounded.
  var places = 3
  for row in rows {
    for time in row.times { places = max(places, seconds.places_needed(time)) }
  }

  var cells: List<List<Text>> = [[Text(title)] + @levels + ["apart"]]
  for row in rows {
    numbers =
      (row.times + [seconds.spread(row.times)]).map(time => seconds.show_fixed(time, places))
    cells.push([row.label] + numbers + [verdict(row)])
  }

  alignments = [unicode.Align.left] + List.filled(@levels.size + 1, unicode.Align.right)
  "\n" + unicode.format_table(cells, alignments)
}
