// Finds where a break can go: a segment boundary that every level shares.
part boundaries_terms

import ./playlist { Segment }
import ./seconds { Seconds, Time }

// A level's boundary number n has n segments before it. Its `stage` goes up by one on entering a
// timeline and again on leaving it, so it's even at the edge of a timeline and odd inside one.
pub data Boundary { time: Seconds, stage: Int }

// The number of a boundary in each level.
pub type Cut = List<Size>

// The time that a break asks for, and how long before and after it the break may be.
pub data Window { wanted: Time, early: Time, late: Time }

// Where a break asks to be: near a time, or just after this number of pieces.
pub type Position = at(Window) | after(Size)

pub fn list(segments: [Segment]) -> List<Boundary> {
  claim are_boundaries_of(result, segments)
  claim is_rising(result)

  var boundaries: List<Boundary> = [Boundary { time: 0, stage: 0 }]
  var time: Seconds = 0, finished_timelines = 0
  for at, segment in segments {
    invariant boundaries.size == at + 1 and time.units == time_at(segments, at)
    invariant 2 * finished_timelines
      == stage_at(segments, at) - if playlist.is_inside_timeline(segments, at) { 1 } else { 0 }

    time += segment.duration
    ends_timeline = at + 1 == segments.size or segments[at + 1].timeline != segment.timeline
    if ends_timeline { finished_timelines += 1 }
    boundaries.push(Boundary {
      time,
      stage: 2 * finished_timelines + if ends_timeline { 0 } else { 1 },
    })
  }

  boundaries
}

// The levels' boundaries, made ready for many breaks.
//
// A cut's earliest boundary is its leader. Moving the other levels as close after it as they can go
// leaves a shared cut shared and no worse, so one candidate for each leader is enough. Only the
// leaders of shared cuts are listed, so a long stretch with none takes no time to cross.
pub type Search {
  pub readonly levels: List<List<Boundary>>,
  pub readonly piece_ends: List<Cut>,  // The start, and then the end of each piece.
  pub readonly tolerance: Time,
  pub readonly spacing: Time,
  leaders: List<Boundary>,
}
  claim @levels.size > 0 and every level in @levels { is_rising(level) }
  claim every cut in @piece_ends { is_cut(@levels, cut) }
  claim is_by_time(@leaders)
  claim are_leaders(@leaders, @levels, @tolerance)

pub fn Search.new(
  take levels: List<List<Boundary>>,
  take piece_ends: List<Cut>,
  tolerance: Time,
  spacing: Time,
) -> Search {
  proved require levels.size > 0 and every level in levels { is_rising(level) }
  proved require every cut in piece_ends { is_cut(levels, cut) }

  leaders = merged(levels).filter(boundary => can_lead(levels, boundary, tolerance))
  prove every cut: Cut {
    if is_in_step(levels, cut, tolerance) {
      any leader in leaders { leads(levels, leader, cut) }
    }
  } by {
    if is_in_step(levels, cut, tolerance) {
      i = earliest_of(levels, cut, levels.size)
      prove leads(levels, levels[i][cut[i]], cut)
    }
  }

  Search { levels, piece_ends, tolerance, spacing, leaders }
}

// Returns the boundaries of all levels in one list. Levels mostly agree, so repeats are dropped.
fn merged(levels: [List<Boundary>]) -> List<Boundary> {
  claim is_by_time(result)
  claim every level in levels {
    every boundary in level { result.has(boundary) }
  }

  var all = List<Boundary>()
  for level in levels { all.extend(level) }
  all.sort_by(boundary => boundary.time)
  all.dedup()
  all
}

// Says whether every level reaches the leader's stage no more than the tolerance after it.
fn can_lead(levels: [List<Boundary>], leader: Boundary, tolerance: Time) -> Bool {
  claim if every level in levels { is_rising(level) } {
    every cut: Cut {
      if is_in_step(levels, cut, tolerance) and leads(levels, leader, cut) { result }
    }
  }

  levels.all(
    level => level.get(first_from(level, leader)) is some(found)
      and found.stage == leader.stage
      and found.time - leader.time <= tolerance
  )
}

// Returns the number of the first boundary that isn't before `earliest`.
fn first_from(level: [Boundary], earliest: Boundary) -> Int {
  claim 0 <= result <= level.size
  claim if is_rising(level) {
    every at, boundary in level {
      (at >= result) == (boundary.time >= earliest.time and boundary.stage >= earliest.stage)
    }
  }

  level.partition_point(each => each.time < earliest.time or each.stage < earliest.stage)
}

// A cut's cost and then the cut, so that the least is the best.
type Ranked = (Seconds, Cut)

// Returns the best cut for a break, or none if it has no place. `previous` and `next` are the cuts
// of the nearest breaks that are already placed, before it and after it in the order.
pub fn Search.find_cut(self, position: Position, previous: Cut?, next: Cut?) -> Cut? {
  proved require is_cut_or_none(@levels, previous) and is_cut_or_none(@levels, next)
  proved require @are_spaced(previous, next)
  claim if result is some(cut) { @is_allowed(cut, position, previous, next) }

  // The search misses no place.
  claim every cut: Cut {
    if @is_allowed(cut, position, previous, next) { result is not none }
  }

  match position {
    :at(window) => @best_in(window, previous, next)
    :after(count) => {
      cut = @piece_ends[count]
      if @is_shared(cut) and @has_room(previous, cut) and @has_room(cut, next) { cut } else { none }
    }
  }
}

fn Search.best_in(self, window: Window, previous: Cut?, next: Cut?) -> Cut? {
  proved require is_cut_or_none(@levels, previous) and is_cut_or_none(@levels, next)
  proved require @are_spaced(previous, next)
  claim if result is some(cut) { @is_allowed(cut, :at(window), previous, next) }
  claim every cut: Cut {
    if @is_allowed(cut, :at(window), previous, next) { result is not none }
  }

  var low = window.wanted - window.early, high = window.wanted + window.late
  if previous is some(cut) { low = max(low, @earliest_time(cut) + @spacing) }
  if next is some(cut) { high = min(high, @earliest_time(cut) - @spacing) }
  first = @leaders.partition_point(leader => leader.time < low)
  middle = @leaders.partition_point(leader => leader.time < window.wanted)
  end = @leaders.partition_point(leader => leader.time <= high)

  // A break may share a neighbor's cut, whatever the spacing.
  var best = @better(none, previous, window, next)
  best = @better(best, next, window, next)

  // Working outward from the wanted time makes a wide window as quick as a narrow one.
  for at in max(first, middle)..end {
    invariant @is_progress(best?.1, window, previous, next)
    invariant best is not none or every i, leader in @leaders {
      if i < first or i >= end or middle <= i < at { @is_dead_end(leader, window, previous, next) }
    }

    if is_out_of_reach(@leaders[at], window, best) { break }
    cut = @cut_from(@leaders[at], previous)
    proof one_candidate_is_enough(self, @leaders[at], cut, window, previous, next)
    best = @better(best, cut, window, next)
  }

  for at in reverse first..min(middle, end) {
    invariant @is_progress(best?.1, window, previous, next)
    invariant best is not none or every i, leader in @leaders {
      if i < first or i >= at { @is_dead_end(leader, window, previous, next) }
    }

    if is_out_of_reach(@leaders[at], window, best) { break }
    cut = @cut_from(@leaders[at], previous)
    proof one_candidate_is_enough(self, @leaders[at], cut, window, previous, next)
    best = @better(best, cut, window, next)
  }

  best?.1
}

// A cut costs at least its leader's distance from the wanted time.
fn is_out_of_reach(leader: Boundary, window: Window, best: Ranked?) -> Bool {
  best is some((least, _)) and (leader.time - window.wanted).abs() > least
}

// Returns the candidate if the break can go there and it beats `best`. The caller has already made
// sure that it may follow the break before.
fn Search.better(self, take best: Ranked?, candidate: Cut?, window: Window, next: Cut?) -> Ranked? {
  proved require is_cut_or_none(@levels, candidate) and is_cut_or_none(@levels, next)
  claim if candidate is some(cut) and @is_allowed(cut, :at(window), none, next) {
    result?.1 == cut or (best is not none and result == best)
  } else {
    result == best
  }

  cut = candidate else return best
  if not (@is_shared(cut) and @is_inside(cut, window) and @has_room(cut, next)) { return best }
  rank = (cost(@times_at(cut), window.wanted), cut)
  if best is some(least) and least <= rank { best } else { rank }
}

// Takes each level's first boundary that's far enough after `previous`, and isn't before
// `earliest`.
fn Search.cut_from(self, earliest: Boundary, previous: Cut?) -> Cut? {
  proved require is_cut_or_none(@levels, previous)
  claim @is_first_from(result, earliest, previous)

  var cut = Cut()
  for at, level in @levels {
    invariant if previous is some(taken) {
      every i in 0..at {
        taken[i] < cut[i] and @levels[i][taken[i]].time + @spacing <= @levels[i][cut[i]].time
      }
    }

    var number = first_from(level, earliest)
    if previous is some(taken) {
      last = level[taken[at]]
      spaced = first_from(level, Boundary { ..last, time: last.time + @spacing })
      number = max(number, max(spaced, taken[at] + 1))
    }

    if number >= level.size { return none }
    cut.push(number)
  }

  cut
}

fn Search.is_shared(self, cut: Cut) -> Bool {
  chosen = chosen_by(@levels, cut)
  chosen.all(
    one => chosen.all(other => one.stage == other.stage and one.time - other.time <= @tolerance)
  )
}

fn Search.is_inside(self, cut: Cut, window: Window) -> Bool {
  @times_at(cut).all(time => window.wanted - window.early <= time <= window.wanted + window.late)
}

// Says whether two breaks can be at these cuts, in this order. One has to follow the other directly
// in all levels or in none, or they would have different numbers of discontinuities.
fn Search.has_room(self, first: Cut?, second: Cut?) -> Bool {
  (some(earlier), some(later)) = (first, second) else return true
  earlier == later or every at, level in @levels {
    earlier[at] < later[at] and level[later[at]].time - level[earlier[at]].time >= @spacing
  }
}

// A cut is better if it's nearer to the wanted time, and if its levels are nearer to each other.
fn cost(times: [Seconds], wanted: Time) -> Seconds {
  distance = times.map(time => (time - wanted).abs()).max() else panic("there's a level")
  distance + seconds.spread(times)
}

fn chosen_by(levels: [List<Boundary>], cut: Cut) -> List<Boundary> {
  List.filled_by(levels.size, at => levels[at][cut[at]])
}

pub fn Search.times_at(self, cut: Cut) -> List<Seconds> {
  claim result.size == @levels.size
    and every i in 0..@levels.size { result[i] == @levels[i][cut[i]].time }

  chosen_by(@levels, cut).map(boundary => boundary.time)
}

fn Search.earliest_time(self, cut: Cut) -> Seconds {
  proved require is_cut(@levels, cut)
  claim every i in 0..@levels.size { result <= @levels[i][cut[i]].time }
  claim any i in 0..@levels.size { result == @levels[i][cut[i]].time }

  @times_at(cut).min() else panic("there's a level")
}

// Returns the time that gives a break its place in the order.
pub fn Search.time_of(self, position: Position) -> Seconds {
  claim @is_time_of(position, result)

  match position {
    :at(window) => window.wanted
    :after(count) => @earliest_time(@piece_ends[count])
  }
}

// Returns the time at which each level would break if it were the only one, and had no window.
pub fn Search.nearest_times(self, position: Position) -> List<Seconds> {
  match position {
    :at(window) => @levels.map(level => nearest_time(level, window.wanted))
    :after(count) => @times_at(@piece_ends[count])
  }
}

fn nearest_time(level: [Boundary], wanted: Time) -> Seconds {
  nearest =
    level.min_by(boundary => (boundary.time - wanted).abs()) else panic("a level has a start")
  nearest.time
}
