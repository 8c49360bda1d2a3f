// Finds where a break can go: a segment boundary that every level shares.
import ./playlist { Segment }
import ./seconds { Seconds, Time }

// A level's boundary number n has n segments before it. Its `stage` goes up by one on entering a
// timeline and again on leaving it, so it's even at the edge of a timeline and odd inside one.
pub data Boundary { time: Seconds, stage: Int }

// The number of a boundary in each level.
pub type Cut = List<Size>

// The time of boundary number n, in nanoseconds.
pub spec fn time_at(segments: [Segment], n: Int) -> Int {
  require 0 <= n <= segments.size

  segments[..n].sum(segment => segment.duration.units)
}

pub spec fn is_cut(levels: [List<Boundary>], cut: [Size]) -> Bool {
  cut.size == levels.size and every i in 0..levels.size { cut[i] < levels[i].size }
}

pub spec fn is_cut_or_none(levels: [List<Boundary>], cut: Cut?) -> Bool {
  cut is not some(numbers) or is_cut(levels, numbers)
}

// Says that every level breaks at the same stage, within the tolerance of the wanted time and of
// every other level.
pub spec fn fits(levels: [List<Boundary>], cut: [Size], wanted: Time, tolerance: Time) -> Bool {
  is_cut(levels, cut) and every i in 0..levels.size {
    one = levels[i][cut[i]]
    wanted - tolerance <= one.time <= wanted + tolerance and every j in 0..levels.size {
      one.time - levels[j][cut[j]].time <= tolerance and one.stage == levels[j][cut[j]].stage
    }
  }
}

// Says that a cut is the same as an earlier one, or else comes after it in every level.
pub spec fn may_follow(cut: [Size], previous: Cut?) -> Bool {
  earlier = previous else return true
  cut == earlier or (cut.size == earlier.size and every i in 0..cut.size { cut[i] > earlier[i] })
}

pub fn list(segments: [Segment]) -> List<Boundary> {
  claim result.size == segments.size + 1
  claim every n in 0..result.size { result[n].time.units == time_at(segments, n) }

  var boundaries: List<Boundary> = [Boundary { time: 0, stage: 0 }]
  var time: Seconds = 0, finished_timelines = 0
  for at, segment in segments {
    time += segment.duration
    ends_timeline = at + 1 == segments.size or segments[at + 1].timeline != segment.timeline
    if ends_timeline { finished_timelines += 1 }
    boundaries.push(Boundary {
      time,
      stage: 2 * finished_timelines + if ends_timeline { 0 } else { 1 },
    })
  }

  boundaries
}

// Returns the best cut for a break at `wanted`, or none if the levels share no boundary there.
//
// `previous` is the cut of the break before. This one has to follow it directly in all levels or in
// none, or they would have different numbers of discontinuities.
pub fn find_cut(levels: [List<Boundary>], wanted: Time, tolerance: Time, previous: Cut?) -> Cut? {
  proved require is_cut_or_none(levels, previous)
  claim if result is some(cut) {
    fits(levels, cut, wanted, tolerance) and may_follow(cut, previous)
  }

  var best: (Seconds, Cut)? = none
  for cut in candidates(levels, wanted, tolerance, previous) {
    invariant if best is some((_, found)) {
      fits(levels, found, wanted, tolerance) and may_follow(found, previous)
    }

    if not is_shared(levels, cut, wanted, tolerance) { continue }
    rank = (cost(levels, cut, wanted), cut)
    if best is not some(least) or rank < least { best = rank }
  }

  best?.1
}

// Any shared cut has an earliest boundary. Moving the other levels as close after it as they can go
// leaves the cut shared and no worse, so one candidate for each nearby boundary is enough.
fn candidates(
  levels: [List<Boundary>],
  wanted: Time,
  tolerance: Time,
  previous: Cut?,
) -> List<Cut> {
  proved require is_cut_or_none(levels, previous)
  claim every cut in result { is_cut(levels, cut) and may_follow(cut, previous) }

  var cuts = List<Cut>()
  if previous is some(cut) { cuts.push(cut) }
  for level in levels {
    first = level.partition_point(boundary => boundary.time < wanted - tolerance)
    for earliest in level[first..] {
      if earliest.time > wanted + tolerance { break }
      if cut_from(levels, earliest, previous) is some(cut) { cuts.push(cut) }
    }
  }

  cuts
}

// Takes each level's first boundary that's after `previous`, and isn't before `earliest`.
fn cut_from(levels: [List<Boundary>], earliest: Boundary, previous: Cut?) -> Cut? {
  proved require is_cut_or_none(levels, previous)
  claim if result is some(cut) { is_cut(levels, cut) and may_follow(cut, previous) }

  var cut = Cut()
  for at, level in levels {
    var number =
      level.partition_point(each => each.time < earliest.time or each.stage < earliest.stage)
    if previous is some(taken) { number = max(number, taken[at] + 1) }
    if number >= level.size { return none }
    cut.push(number)
  }

  cut
}

fn is_shared(levels: [List<Boundary>], cut: Cut, wanted: Time, tolerance: Time) -> Bool {
  chosen = chosen_by(levels, cut)
  chosen.all(
    one => (one.time - wanted).abs() <= tolerance
      and chosen.all(other => one.stage == other.stage and one.time - other.time <= tolerance)
  )
}

// A cut is better if it's nearer to the wanted time, and if its levels are nearer to each other.
fn cost(levels: [List<Boundary>], cut: Cut, wanted: Time) -> Seconds {
  times = chosen_by(levels, cut).map(boundary => boundary.time)
  distance = times.map(time => (time - wanted).abs()).max() else panic("there's a level")
  distance + seconds.spread(times)
}

pub fn chosen_by(levels: [List<Boundary>], cut: Cut) -> List<Boundary> {
  List.filled_by(levels.size, at => levels[at][cut[at]])
}

pub fn nearest_time(level: [Boundary], wanted: Time) -> Seconds {
  nearest =
    level.min_by(boundary => (boundary.time - wanted).abs()) else panic("a level has a start")
  nearest.time
}
