// What a true report says. Only claims use these terms, and their times are in nanoseconds.
part of report

// The time at which each timeline after the first begins.
spec fn change_times(segments: [Segment]) -> [Int] {
  if segments.size < 2 { return [] }
  before = segments[..segments.size - 1]
  is_change = segments[segments.size - 1].timeline != before[before.size - 1].timeline
  if is_change { change_times(before) + [total_length(before)] } else { change_times(before) }
}

spec fn is_length(segments: [Segment], subject: Subject, time: Seconds) -> Bool {
  match subject {
    :part(part) => time.units == length_of(segments, part)
    :total => time.units == total_length(segments)
    :change(_, _) | :place(_, _) => false
  }
}

// Says that a row is marked as a mismatch exactly when two of its times are too far apart.
spec fn is_judged(row: Row, tolerance: Time) -> Bool {
  row.verdict is :ok | :mismatch
    and (row.verdict is :ok) == every one in row.times {
      every other in row.times { one - other <= tolerance }
    }
}

// Says that the rows have this level's true lengths: of each of its parts, and in total.
spec fn has_lengths(rows: [Row], level_index: Int, segments: [Segment]) -> Bool {
  (every row in rows {
    row.times.get(level_index) is some(time) and is_length(segments, row.subject, time)
  })
    and (any row in rows { row.subject is :total })
    and every segment in segments {
      any row in rows { row.subject == :part(segment.timeline.part) }
    }
}

// Says that the rows have the true time of each of this level's changes of timeline.
spec fn has_changes(rows: [Row], level_index: Int, segments: [Segment]) -> Bool {
  rows.size == change_times(segments).size and every at, row in rows {
    row.times.get(level_index) is some(time) and time.units == change_times(segments)[at]
  }
}

// Says that the tables have every level's true times, and that each row is judged by the tolerance.
spec fn are_true(durations: [Row], changes: [Row], joined: Joined, tolerance: Time) -> Bool {
  (every at, level in joined.levels {
    has_lengths(durations, at, level.playlist.segments)
      and has_changes(changes, at, level.playlist.segments)
  })
    and (every row in durations {
      row.times.size == joined.levels.size and is_judged(row, tolerance)
    })
    and every row in changes {
      row.times.size == joined.levels.size and is_judged(row, tolerance)
    }
}

spec fn has_no_flaw(rows: [Row]) -> Bool {
  every row in rows { row.verdict is :ok | :inserted }
}

spec fn are_ok(rows: [Row]) -> Bool {
  every row in rows { row.verdict is :ok }
}

// Says that no part, no total and no change of timeline is longer or later in `a` than in `b` by
// more than the tolerance.
pub spec fn keeps_pace(a: [Segment], b: [Segment], tolerance: Time) -> Bool {
  (every part: Part { length_of(a, part) - length_of(b, part) <= tolerance.units })
    and total_length(a) - total_length(b) <= tolerance.units
    and change_times(a).size == change_times(b).size
    and every at, time in change_times(a) { time - change_times(b)[at] <= tolerance.units }
}

pub spec fn levels_match(joined: Joined, tolerance: Time) -> Bool {
  every a in joined.levels {
    every b in joined.levels {
      keeps_pace(a.playlist.segments, b.playlist.segments, tolerance)
    }
  }
}

// Says that every break went in, and that no two levels differ by more than the tolerance.
pub spec fn is_flawless(joined: Joined, tolerance: Time) -> Bool {
  levels_match(joined, tolerance)
    and every placement in joined.placements { placement.outcome is :inserted(_) }
}

proof fn misses_nothing(
  durations: [Row],
  changes: [Row],
  joined: Joined,
  tolerance: Time,
  i: Int,
  j: Int,
) {
  require are_true(durations, changes, joined, tolerance), are_ok(durations), are_ok(changes)
  require 0 <= i < joined.levels.size, 0 <= j < joined.levels.size
  claim keeps_pace(
    joined.levels[i].playlist.segments,
    joined.levels[j].playlist.segments,
    tolerance,
  )
}

proof fn verdicts_are_exact(durations: [Row], changes: [Row], joined: Joined, tolerance: Time) {
  require are_true(durations, changes, joined, tolerance)
  claim (are_ok(durations) and are_ok(changes)) == levels_match(joined, tolerance)

  if are_ok(durations) and are_ok(changes) {
    prove every i in 0..joined.levels.size {
      every j in 0..joined.levels.size {
        keeps_pace(
          joined.levels[i].playlist.segments,
          joined.levels[j].playlist.segments,
          tolerance,
        )
      }
    } by {
      misses_nothing(durations, changes, joined, tolerance, i, j)
    }
  }
}
