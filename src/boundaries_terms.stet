// What makes a cut a place for a break. Only claims use these terms.
part of boundaries

// The time of boundary number n, in nanoseconds.
pub spec fn time_at(segments: [Segment], n: Int) -> Int {
  require 0 <= n <= segments.size

  segments[..n].sum(segment => segment.duration.units)
}

pub spec fn stage_at(segments: [Segment], n: Int) -> Int {
  require 0 <= n <= segments.size

  2 * playlist.timelines_in(segments[..n]).size
    - if playlist.is_inside_timeline(segments, n) { 1 } else { 0 }
}

pub spec fn are_boundaries_of(level: [Boundary], segments: [Segment]) -> Bool {
  level.size == segments.size + 1 and every n in 0..level.size {
    level[n].time.units == time_at(segments, n) and level[n].stage == stage_at(segments, n)
  }
}

pub spec fn is_cut(levels: [List<Boundary>], cut: [Size]) -> Bool {
  cut.size == levels.size and every i in 0..levels.size { cut[i] < levels[i].size }
}

pub spec fn is_cut_or_none(levels: [List<Boundary>], cut: Cut?) -> Bool {
  cut is not some(numbers) or is_cut(levels, numbers)
}

// Says that every level breaks at the same stage, and within the tolerance of every other level.
pub spec fn is_in_step(levels: [List<Boundary>], cut: [Size], tolerance: Time) -> Bool {
  is_cut(levels, cut) and every i in 0..levels.size {
    every j in 0..levels.size {
      (one, other) = (levels[i][cut[i]], levels[j][cut[j]])
      one.time - other.time <= tolerance and one.stage == other.stage
    }
  }
}

// Says that the levels are in step at the cut, and that each is where the break asks to be.
pub spec fn Search.fits(self, cut: [Size], position: Position) -> Bool {
  is_in_step(@levels, cut, @tolerance) and match position {
    :at(window) => every i in 0..@levels.size {
      -window.early <= @levels[i][cut[i]].time - window.wanted <= window.late
    }
    :after(count) => count < @piece_ends.size and cut == @piece_ends[count]
  }
}

// Says that this is the break's `at`, or the earliest of the levels' times at its piece's end.
pub spec fn Search.is_time_of(self, position: Position, time: Seconds) -> Bool {
  match position {
    :at(window) => time == window.wanted
    :after(count) => @piece_ends.get(count) is some(cut)
      and (every i in 0..@levels.size { time <= @levels[i][cut[i]].time })
      and any i in 0..@levels.size { time == @levels[i][cut[i]].time }
  }
}

// Says that a cut is the same as an earlier one, or else comes after it in every level.
pub spec fn may_follow(cut: [Size], previous: Cut?) -> Bool {
  earlier = previous else return true
  cut == earlier or (cut.size == earlier.size and every i in 0..cut.size { cut[i] > earlier[i] })
}

// Says that two cuts are the same, or else in order and at least the spacing apart in every level.
pub spec fn Search.are_spaced(self, first: Cut?, second: Cut?) -> Bool {
  earlier = first else return true
  later = second else return true
  earlier == later
    or (is_cut(@levels, earlier) and is_cut(@levels, later) and every i in 0..@levels.size {
      earlier[i] < later[i] and @levels[i][earlier[i]].time + @spacing <= @levels[i][later[i]].time
    })
}

// Says that the boundaries' times and stages never go down.
pub spec fn is_rising(level: [Boundary]) -> Bool {
  every b in 0..level.size {
    every a in 0..b {
      level[a].time <= level[b].time and level[a].stage <= level[b].stage
    }
  }
}

pub spec fn Search.is_allowed(
  self,
  cut: Cut,
  position: Position,
  previous: Cut?,
  next: Cut?,
) -> Bool {
  @fits(cut, position) and @are_spaced(previous, cut) and @are_spaced(cut, next)
}

// Says that no level's boundary in the cut is before this one.
spec fn starts_from(levels: [List<Boundary>], cut: [Size], earliest: Boundary) -> Bool {
  is_cut(levels, cut) and every i in 0..levels.size {
    levels[i][cut[i]].time >= earliest.time and levels[i][cut[i]].stage >= earliest.stage
  }
}

// Says that `found` is the first cut, in every level, that may follow `previous` without sharing it
// and isn't before `earliest`, or that there's no such cut.
spec fn Search.is_first_from(self, found: Cut?, earliest: Boundary, previous: Cut?) -> Bool {
  (found is not some(cut) or (starts_from(@levels, cut, earliest) and @are_spaced(previous, cut)))
    and every other: Cut {
      if starts_from(@levels, other, earliest)
          and @are_spaced(previous, other)
          and other != previous {
        found is some(least) and every i in 0..@levels.size { least[i] <= other[i] }
      }
    }
}

// Says that this is the cut's earliest boundary.
spec fn leads(levels: [List<Boundary>], leader: Boundary, cut: [Size]) -> Bool {
  starts_from(levels, cut, leader) and any i in 0..levels.size { levels[i][cut[i]] == leader }
}

spec fn is_by_time(all: [Boundary]) -> Bool {
  every b in 0..all.size {
    every a in 0..b { all[a].time <= all[b].time }
  }
}

// Says that every shared cut's leader is among these.
spec fn are_leaders(leaders: [Boundary], levels: [List<Boundary>], tolerance: Time) -> Bool {
  every cut: Cut {
    if is_in_step(levels, cut, tolerance) {
      any leader in leaders { leads(levels, leader, cut) }
    }
  }
}

// Says that this boundary leads no cut that the break may take.
spec fn Search.is_dead_end(
  self,
  leader: Boundary,
  window: Window,
  previous: Cut?,
  next: Cut?,
) -> Bool {
  every cut: Cut {
    not (leads(@levels, leader, cut) and @is_allowed(cut, :at(window), previous, next))
  }
}

// Says that the break may take the cut that's been found, or else that it may take neither
// neighbor's.
spec fn Search.is_progress(self, found: Cut?, window: Window, previous: Cut?, next: Cut?) -> Bool {
  if found is some(cut) { return @is_allowed(cut, :at(window), previous, next) }
  (previous is not some(earlier) or not @fits(earlier, :at(window)))
    and (next is not some(later) or not @fits(later, :at(window)))
}

proof fn one_candidate_is_enough(
  search: Search,
  leader: Boundary,
  candidate: Cut?,
  window: Window,
  previous: Cut?,
  next: Cut?,
) {
  require search.is_first_from(candidate, leader, previous)
  claim if search.is_progress(none, window, previous, next) {
    search.is_dead_end(leader, window, previous, next)
      or (candidate is some(cut) and search.is_allowed(cut, :at(window), previous, next))
  }
}

// Of the first `count` levels, the one whose boundary in the cut is earliest.
spec fn earliest_of(levels: [List<Boundary>], cut: [Size], count: Int) -> Int {
  require is_cut(levels, cut), 1 <= count <= levels.size
  claim 0 <= result < count
  claim every i in 0..count { levels[result][cut[result]].time <= levels[i][cut[i]].time }

  if count == 1 { return 0 }
  (best, last) = (earliest_of(levels, cut, count - 1), count - 1)
  if levels[last][cut[last]].time < levels[best][cut[best]].time { last } else { best }
}
