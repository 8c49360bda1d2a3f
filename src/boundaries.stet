// Finds where a break can go: a segment boundary that every level shares.
part boundaries_terms

import ./playlist { Segment }
import ./seconds { Seconds, Time }

// A level's boundary number n has n segments before it. Its `stage` goes up by one on entering a
// timeline and again on leaving it, so it's even at the edge of a timeline and odd inside one.
pub data Boundary { time: Seconds, stage: Int }

// The number of a boundary in each level.
pub type Cut = List<Size>

// The time that a break asks for, and how long before and after it the break may be.
pub data Window { wanted: Time, early: Time, late: Time }

pub fn list(segments: [Segment]) -> List<Boundary> {
  claim are_boundaries_of(result, segments)
  claim is_rising(result)

  var boundaries: List<Boundary> = [Boundary { time: 0, stage: 0 }]
  var time: Seconds = 0, finished_timelines = 0
  for at, segment in segments {
    invariant boundaries.size == at + 1 and time.units == time_at(segments, at)
    invariant 2 * finished_timelines
      == stage_at(segments, at) - if playlist.is_inside_timeline(segments, at) { 1 } else { 0 }

    time += segment.duration
    ends_timeline = at + 1 == segments.size or segments[at + 1].timeline != segment.timeline
    if ends_timeline { finished_timelines += 1 }
    boundaries.push(Boundary {
      time,
      stage: 2 * finished_timelines + if ends_timeline { 0 } else { 1 },
    })
  }

  boundaries
}

// Returns the best cut for a break, or none if the levels share no boundary in its window.
//
// `previous` is the cut of the break before. This one has to follow it directly in all levels or in
// none, or they would have different numbers of discontinuities.
pub fn find_cut(levels: [List<Boundary>], window: Window, tolerance: Time, previous: Cut?) -> Cut? {
  proved require levels.size > 0 and every level in levels { is_rising(level) }
  proved require is_cut_or_none(levels, previous)
  claim if result is some(cut) { is_allowed(levels, cut, window, tolerance, previous) }

  // The search misses no place.
  claim every cut: Cut {
    if is_allowed(levels, cut, window, tolerance, previous) { result is not none }
  }

  var best: (Seconds, Cut)? = none
  cuts = candidates(levels, window, tolerance, previous)
  for done, cut in cuts {
    invariant if best is some((_, found)) { is_allowed(levels, found, window, tolerance, previous) }
    invariant best is not none
      or every i in 0..done { not fits(levels, cuts[i], window, tolerance) }

    if not is_shared(levels, cut, window, tolerance) { continue }
    rank = (cost(levels, cut, window.wanted), cut)
    if best is not some(least) or rank < least { best = rank }
  }

  best?.1
}

// Any shared cut has an earliest boundary. Moving the other levels as close after it as they can go
// leaves the cut shared and no worse, so one candidate for each nearby boundary is enough.
fn candidates(
  levels: [List<Boundary>],
  window: Window,
  tolerance: Time,
  previous: Cut?,
) -> List<Cut> {
  proved require levels.size > 0 and every level in levels { is_rising(level) }
  proved require is_cut_or_none(levels, previous)
  claim every cut in result { is_cut(levels, cut) and may_follow(cut, previous) }
  claim every other: Cut {
    if is_allowed(levels, other, window, tolerance, previous) {
      any cut in result { fits(levels, cut, window, tolerance) }
    }
  }

  var cuts = List<Cut>()
  if previous is some(cut) { cuts.push(cut) }
  for at, level in levels {
    invariant (any cut in cuts { fits(levels, cut, window, tolerance) }) or every other: Cut {
      if is_allowed(levels, other, window, tolerance, previous) {
        every leader in 0..at { not is_led_by(levels, other, leader) }
      }
    }

    first = level.partition_point(boundary => boundary.time < window.wanted - window.early)
    for number in first..level.size {
      invariant (any cut in cuts { fits(levels, cut, window, tolerance) }) or every other: Cut {
        if is_allowed(levels, other, window, tolerance, previous) {
          (every leader in 0..at { not is_led_by(levels, other, leader) })
            and (other[at] >= number or not is_led_by(levels, other, at))
        }
      }

      earliest = level[number]
      if earliest.time > window.wanted + window.late { break }
      if cut_from(levels, earliest, previous) is some(cut) { cuts.push(cut) }
    }
  }

  prove every other: Cut {
    if fits(levels, other, window, tolerance) {
      any leader in 0..levels.size { is_led_by(levels, other, leader) }
    }
  } by {
    some_level_leads(levels, other, window, tolerance)
  }

  cuts
}

// Takes each level's first boundary that's after `previous`, and isn't before `earliest`.
fn cut_from(levels: [List<Boundary>], earliest: Boundary, previous: Cut?) -> Cut? {
  proved require is_cut_or_none(levels, previous) and every level in levels { is_rising(level) }
  claim if result is some(cut) {
    starts_from(levels, cut, earliest) and may_follow(cut, previous)
  }

  claim every other: Cut {
    if starts_from(levels, other, earliest) and may_follow(other, previous) and other != previous {
      result is some(cut) and every i in 0..levels.size { cut[i] <= other[i] }
    }
  }

  var cut = Cut()
  for at, level in levels {
    var number =
      level.partition_point(each => each.time < earliest.time or each.stage < earliest.stage)
    if previous is some(taken) { number = max(number, taken[at] + 1) }
    if number >= level.size { return none }
    cut.push(number)
  }

  cut
}

fn is_shared(levels: [List<Boundary>], cut: Cut, window: Window, tolerance: Time) -> Bool {
  chosen = chosen_by(levels, cut)
  chosen.all(
    one => window.wanted - window.early <= one.time <= window.wanted + window.late
      and chosen.all(other => one.stage == other.stage and one.time - other.time <= tolerance)
  )
}

// A cut is better if it's nearer to the wanted time, and if its levels are nearer to each other.
fn cost(levels: [List<Boundary>], cut: Cut, wanted: Time) -> Seconds {
  times = chosen_by(levels, cut).map(boundary => boundary.time)
  distance = times.map(time => (time - wanted).abs()).max() else panic("there's a level")
  distance + seconds.spread(times)
}

pub fn chosen_by(levels: [List<Boundary>], cut: Cut) -> List<Boundary> {
  List.filled_by(levels.size, at => levels[at][cut[at]])
}

pub fn nearest_time(level: [Boundary], wanted: Time) -> Seconds {
  nearest =
    level.min_by(boundary => (boundary.time - wanted).abs()) else panic("a level has a start")
  nearest.time
}
