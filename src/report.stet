// Compares the joined levels: how long each part lasts, and when each timeline begins.
part report_terms

import unicode
import ./ad_breaks { Placement }
import ./boundaries { Position }
import ./join { Joined }
import ./playlist { Part, Segment, length_of, total_length }
import ./seconds { Seconds, Time }
import ./writer

// What a row is about.
type Subject = part(Part) | total | change(from: Part, to: Part) | place(Part, Position)

fn Subject.label(self) -> Text {
  match self {
    :part(part) => "{part}"
    :total => "total"
    :change(from, to) => if from == to { "within {to}" } else { "{from} to {to}" }
    :place(part, :at(window)) => "{part} at {seconds.show(window.wanted)}"
    :place(part, :after(count)) => "{part} after piece {count}"
  }
}

// One level's lengths or moments.
type Column = List<(Subject, Seconds)>

// One length or moment, with its value at each level.
data Row { subject: Subject, times: List<Seconds>, verdict: Verdict }

table Verdict | text: Str {
  ok          | "ok"
  mismatch    | "MISMATCH"
  inserted    | "inserted"
  left_out    | "LEFT OUT"
  crowded_out | "CROWDED OUT"
}

pub type Report {
  levels: List<Text>,
  tolerance: Time,
  durations: List<Row>,
  changes: List<Row>,
  breaks: List<Row>,
  notes: List<Text>,
}

// Marks a report as this program's own.
pub const signature = "Report by stitch\n"

const durations_title = "Duration"

pub fn Report.new(joined: Joined, tolerance: Time) -> Report {
  claim are_true(result.durations, result.changes, joined, tolerance)

  // No difference beyond the tolerance goes unreported, and nor does a break that's left out.
  claim result.is_clean() == is_flawless(joined, tolerance)

  durations = compare(joined.levels.map(level => durations_of(level.playlist.segments)), tolerance)
  changes = compare(joined.levels.map(level => changes_in(level.playlist.segments)), tolerance)
  proof verdicts_are_exact(durations, changes, joined, tolerance)
  Report {
    levels: joined.levels.map(level => level.name),
    tolerance,
    durations,
    changes,
    breaks: joined.placements.map(break_row),
    notes: notes_on(joined),
  }
}

fn verdict_on(times: [Seconds], tolerance: Time) -> Verdict {
  claim (result is :ok) == every one in times {
    every other in times { one - other <= tolerance }
  }

  claim result is :ok | :mismatch

  if seconds.spread(times) > tolerance { :mismatch } else { :ok }
}

fn compare(columns: [Column], tolerance: Time) -> List<Row> {
  claim every row in result { row.times.size == columns.size and is_judged(row, tolerance) }
  claim every i, column in columns {
    column.size == result.size
      and every at, row in result { row.subject == column[at].0 and row.times[i] == column[at].1 }
  }

  subjects = columns[0].map(((subject, _)) => subject)
  if columns.any(column => column.map(((subject, _)) => subject) != subjects) {
    panic("the join gives every level the same timelines")
  }

  List.filled_by(subjects.size, at => {
    times = columns.map(column => column[at].1)
    Row { subject: subjects[at], times, verdict: verdict_on(times, tolerance) }
  })
}

fn durations_of(segments: [Segment]) -> Column {
  claim every entry in result { is_length(segments, entry.0, entry.1) }
  claim any entry in result { entry.0 is :total }
  claim every segment in segments {
    any entry in result { entry.0 == :part(segment.timeline.part) }
  }

  var by_part = Map<Part, Seconds>()
  for at, segment in segments {
    invariant every part: Part {
      (by_part.get(part) else 0).units == length_of(segments[..at], part)
    }

    invariant every done in segments[..at] { by_part.has(done.timeline.part) }

    by_part.get_or_insert(segment.timeline.part, 0) += segment.duration
  }

  var durations = by_part.map((part, duration) => (Subject.part(part), duration))
  durations.push((:total, segments.sum(segment => Seconds(segment.duration))))
  durations
}

// Differences that are each within the tolerance can add up, which only these times show.
fn changes_in(segments: [Segment]) -> Column {
  claim result.size == change_times(segments).size
  claim every at, entry in result { entry.1.units == change_times(segments)[at] }

  var changes = Column(), time: Seconds = 0
  for at in 1..segments.size {
    invariant if at <= segments.size {
      time.units == total_length(segments[..at - 1])
        and changes.map(entry => entry.1.units) == change_times(segments[..at])
    }

    time += segments[at - 1].duration
    (before, after) = (segments[at - 1].timeline, segments[at].timeline)
    if before != after { changes.push((:change(before.part, after.part), time)) }
  }

  changes
}

fn break_row(placement: Placement) -> Row {
  Row {
    subject: :place(placement.fitted.part(), placement.fitted.request.position),
    times: placement.times,
    verdict: match placement.outcome {
      :inserted(_) => :inserted
      :no_boundary | :slot_too_short => :left_out
      :crowded_out => :crowded_out
    },
  }
}

fn notes_on(joined: Joined) -> List<Text> {
  var notes = List<Text>()
  left_out = joined.placements.filter(placement => placement.outcome is :no_boundary)
  if left_out.any(placement => placement.fitted.request.position is :at(_)) {
    notes.push(
      "A break is left out if the levels share no boundary there. Its row has their nearest."
    )
  }

  if left_out.any(placement => placement.fitted.request.position is :after(_)) {
    notes.push("A break after a piece is left out if the levels are too far apart there.")
  }

  for placement in joined.placements {
    if placement.outcome is :slot_too_short {
      notes.push(
        "Break {placement.fitted.index + 1} is left out, since its slot is too short for its first segment."
      )
    }
  }

  if joined.placements.any(placement => placement.outcome is :crowded_out) {
    notes.push("A break is crowded out if none of its places keeps the order and the spacing.")
  }

  for level in joined.levels {
    if writer.must_drop_bitrates(level.playlist.segments) {
      notes.push("{level.name} has no #EXT-X-BITRATE tags, since some of its parts have none.")
    }
  }

  notes
}

fn Report.count(self, verdict: Verdict) -> Int {
  (@durations + @changes + @breaks).count(row => row.verdict == verdict)
}

pub fn Report.is_clean(self) -> Bool {
  claim result == (has_no_flaw(@durations) and has_no_flaw(@changes) and has_no_flaw(@breaks))

  @count(:mismatch) == 0 and @count(:left_out) == 0 and @count(:crowded_out) == 0
}

pub fn Report.summary(self) -> Text {
  var out = "{@levels.size.with_noun("level", "levels")} joined, "
  if not @breaks.is_empty() {
    out.add("{@count(:inserted)} of {@breaks.size.with_noun("break", "breaks")} inserted, ")
  }

  out + @count(:mismatch).with_noun("mismatch", "mismatches")
}

pub fn Report.text(self) -> Text {
  var out = "{signature}{@summary()}.\n"
  out.add("Times are in seconds, and the tolerance is {seconds.show(@tolerance)}.\n")
  out.add(@section(durations_title, @durations))
  out.add(@section("Change of timeline", @changes))
  out.add(@section("Break, in program time", @breaks))
  for note in @notes { out.add("\n{note}\n") }
  out
}

// Returns the levels that a report's text is about, from the heading of its first table.
pub fn levels_in(text: Str) -> List<Text> {
  for line in text.lines() {
    words = line.words().map(word => Text(word))
    if words.size > 2 and words[0] == durations_title { return words[1..words.size - 1] }
  }

  []
}

fn Report.section(self, title: Str, rows: [Row]) -> Text {
  if rows.is_empty() { return "" }

  // Every number gets the same places, so that the points line up and nothing is rounded.
  var places = 3
  for row in rows {
    for time in row.times { places = max(places, seconds.places_needed(time)) }
  }

  var cells: List<List<Text>> = [[Text(title)] + @levels + ["apart"]]
  for row in rows {
    numbers =
      (row.times + [seconds.spread(row.times)]).map(time => seconds.show_fixed(time, places))
    cells.push([row.subject.label()] + numbers + [Text(row.verdict.text)])
  }

  alignments = [unicode.Align.left] + List.filled(@levels.size + 1, unicode.Align.right)
  "\n" + unicode.format_table(cells, alignments)
}
