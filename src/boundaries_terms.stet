// What makes a place right for a break. Only claims use these terms.
part of boundaries

// The time of boundary number n, in nanoseconds.
pub spec fn time_at(segments: [Segment], n: Int) -> Int {
  require 0 <= n <= segments.size

  segments[..n].sum(segment => segment.duration.units)
}

pub spec fn stage_at(segments: [Segment], n: Int) -> Int {
  require 0 <= n <= segments.size

  2 * playlist.timelines_in(segments[..n]).size
    - if playlist.is_inside_timeline(segments, n) { 1 } else { 0 }
}

pub spec fn are_boundaries_of(level: [Boundary], segments: [Segment]) -> Bool {
  level.size == segments.size + 1 and every n in 0..level.size {
    level[n].time.units == time_at(segments, n) and level[n].stage == stage_at(segments, n)
  }
}

pub spec fn is_place(levels: [List<Boundary>], place: [Size]) -> Bool {
  place.size == levels.size and every i in 0..levels.size { place[i] < levels[i].size }
}

pub spec fn is_place_or_none(levels: [List<Boundary>], place: Place?) -> Bool {
  place is not some(numbers) or is_place(levels, numbers)
}

// Says that every level breaks at the same stage, and within the tolerance of every other level.
pub spec fn is_in_step(levels: [List<Boundary>], place: [Size], tolerance: Time) -> Bool {
  is_place(levels, place) and every i in 0..levels.size {
    every j in 0..levels.size {
      (one, other) = (levels[i][place[i]], levels[j][place[j]])
      one.time - other.time <= tolerance and one.stage == other.stage
    }
  }
}

// Says that the levels are in step at the place, and that each is where the break asks to be.
pub spec fn Search.fits(self, place: [Size], position: Position) -> Bool {
  is_in_step(@levels, place, @tolerance) and match position {
    :at(window) => every i in 0..@levels.size {
      -window.early <= @levels[i][place[i]].time - window.wanted <= window.late
    }
    :after(count) => count < @piece_ends.size and place == @piece_ends[count]
  }
}

// Says that this is the break's `at`, or the earliest of the levels' times at its piece's end.
pub spec fn Search.is_time_of(self, position: Position, time: Seconds) -> Bool {
  match position {
    :at(window) => time == window.wanted
    :after(count) => @piece_ends.get(count) is some(place)
      and (every i in 0..@levels.size { time <= @levels[i][place[i]].time })
      and any i in 0..@levels.size { time == @levels[i][place[i]].time }
  }
}

// Says that two places are the same, or else in order and at least the spacing apart in every
// level.
pub spec fn Search.are_spaced(self, first: Place?, second: Place?) -> Bool {
  earlier = first else return true
  later = second else return true
  earlier == later
    or (is_place(@levels, earlier) and is_place(@levels, later) and every i in 0..@levels.size {
      earlier[i] < later[i] and @levels[i][earlier[i]].time + @spacing <= @levels[i][later[i]].time
    })
}

// Says that the boundaries' times and stages never go down.
pub spec fn is_rising(level: [Boundary]) -> Bool {
  every b in 0..level.size {
    every a in 0..b {
      level[a].time <= level[b].time and level[a].stage <= level[b].stage
    }
  }
}

pub spec fn Search.is_allowed(
  self,
  place: Place,
  position: Position,
  previous: Place?,
  next: Place?,
) -> Bool {
  @fits(place, position) and @are_spaced(previous, place) and @are_spaced(place, next)
}

// Says that no level's boundary in the place is before this one.
spec fn starts_from(levels: [List<Boundary>], place: [Size], earliest: Boundary) -> Bool {
  is_place(levels, place) and every i in 0..levels.size {
    levels[i][place[i]].time >= earliest.time and levels[i][place[i]].stage >= earliest.stage
  }
}

// Says that `found` is the first place, in every level, that may follow `previous` without sharing
// it and isn't before `earliest`, or that there's no such place.
spec fn Search.is_first_from(self, found: Place?, earliest: Boundary, previous: Place?) -> Bool {
  (found is not some(place)
      or (starts_from(@levels, place, earliest) and @are_spaced(previous, place)))
    and every other: Place {
      if starts_from(@levels, other, earliest)
          and @are_spaced(previous, other)
          and other != previous {
        found is some(least) and every i in 0..@levels.size { least[i] <= other[i] }
      }
    }
}

// Says that this is the place's earliest boundary.
spec fn leads(levels: [List<Boundary>], leader: Boundary, place: [Size]) -> Bool {
  starts_from(levels, place, leader) and any i in 0..levels.size { levels[i][place[i]] == leader }
}

spec fn is_by_time(all: [Boundary]) -> Bool {
  every b in 0..all.size {
    every a in 0..b { all[a].time <= all[b].time }
  }
}

// Says that every shared place's leader is among these.
spec fn are_leaders(leaders: [Boundary], levels: [List<Boundary>], tolerance: Time) -> Bool {
  every place: Place {
    if is_in_step(levels, place, tolerance) {
      any leader in leaders { leads(levels, leader, place) }
    }
  }
}

// Says that this boundary leads no place that the break may take.
spec fn Search.is_dead_end(
  self,
  leader: Boundary,
  window: Window,
  previous: Place?,
  next: Place?,
) -> Bool {
  every place: Place {
    not (leads(@levels, leader, place) and @is_allowed(place, :at(window), previous, next))
  }
}

// Says that the break may take the place that's been found, or else that it may take neither
// neighbor's.
spec fn Search.is_progress(
  self,
  found: Place?,
  window: Window,
  previous: Place?,
  next: Place?,
) -> Bool {
  if found is some(place) { return @is_allowed(place, :at(window), previous, next) }
  (previous is not some(earlier) or not @fits(earlier, :at(window)))
    and (next is not some(later) or not @fits(later, :at(window)))
}

proof fn one_candidate_is_enough(
  search: Search,
  leader: Boundary,
  candidate: Place?,
  window: Window,
  previous: Place?,
  next: Place?,
) {
  require search.is_first_from(candidate, leader, previous)
  claim if search.is_progress(none, window, previous, next) {
    search.is_dead_end(leader, window, previous, next)
      or (candidate is some(place) and search.is_allowed(place, :at(window), previous, next))
  }
}

// Of the first `count` levels, the one whose boundary in the place is earliest.
spec fn earliest_of(levels: [List<Boundary>], place: [Size], count: Int) -> Int {
  require is_place(levels, place), 1 <= count <= levels.size
  claim 0 <= result < count
  claim every i in 0..count {
    levels[result][place[result]].time <= levels[i][place[i]].time
  }

  if count == 1 { return 0 }
  (best, last) = (earliest_of(levels, place, count - 1), count - 1)
  if levels[last][place[last]].time < levels[best][place[best]].time { last } else { best }
}
