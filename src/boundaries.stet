// Finds where a break can go: a segment boundary that every level shares.
part boundaries_terms

import ./playlist { Segment }
import ./seconds { Seconds, Time }

// A level's boundary number n has n segments before it. Its `stage` goes up by one on entering a
// timeline and again on leaving it, so it's even at the edge of a timeline and odd inside one.
pub data Boundary { time: Seconds, stage: Int }

// Where a break might go: the number of a boundary in each level.
pub type Place = List<Size>

// The time that a break asks for, and how long before and after it the break may be.
pub data Window { wanted: Time, early: Time, late: Time }

// Where a break asks to be: near a time, or just after this number of pieces.
pub type Position = at(Window) | after(Size)

pub fn list(segments: [Segment]) -> List<Boundary> {
  claim are_boundaries_of(result, segments)
  claim is_rising(result)

  var boundaries: List<Boundary> = [Boundary { time: 0, stage: 0 }]
  var time: Seconds = 0, finished_timelines = 0
  for at, segment in segments {
    invariant boundaries.size == at + 1 and time.units == time_at(segments, at)
    invariant 2 * finished_timelines
      == stage_at(segments, at) - if playlist.is_inside_timeline(segments, at) { 1 } else { 0 }

    time += segment.duration
    ends_timeline = at + 1 == segments.size or segments[at + 1].timeline != segment.timeline
    if ends_timeline { finished_timelines += 1 }
    boundaries.push(Boundary {
      time,
      stage: 2 * finished_timelines + if ends_timeline { 0 } else { 1 },
    })
  }

  boundaries
}

// The levels' boundaries, made ready for many breaks.
//
// A place's earliest boundary is its leader. Moving the other levels as close after it as they can
// go leaves a shared place shared and no worse, so one candidate for each leader is enough. Only
// the leaders of shared places are listed, so a long stretch with none takes no time to cross.
pub type Search {
  pub readonly levels: List<List<Boundary>>,
  pub readonly piece_ends: List<Place>,  // The start, and then the end of each piece.
  pub readonly tolerance: Time,
  pub readonly spacing: Time,
  leaders: List<Boundary>,
}
  claim @levels.size > 0 and every level in @levels { is_rising(level) }
  claim every place in @piece_ends { is_place(@levels, place) }
  claim is_by_time(@leaders)
  claim are_leaders(@leaders, @levels, @tolerance)

pub fn Search.new(
  take levels: List<List<Boundary>>,
  take piece_ends: List<Place>,
  tolerance: Time,
  spacing: Time,
) -> Search {
  proved require levels.size > 0 and every level in levels { is_rising(level) }
  proved require every place in piece_ends { is_place(levels, place) }

  leaders = merged(levels).filter(boundary => can_lead(levels, boundary, tolerance))
  prove every place: Place {
    if is_in_step(levels, place, tolerance) {
      any leader in leaders { leads(levels, leader, place) }
    }
  } by {
    if is_in_step(levels, place, tolerance) {
      i = earliest_of(levels, place, levels.size)
      prove leads(levels, levels[i][place[i]], place)
    }
  }

  Search { levels, piece_ends, tolerance, spacing, leaders }
}

// Returns the boundaries of all levels in one list. Levels mostly agree, so repeats are dropped.
fn merged(levels: [List<Boundary>]) -> List<Boundary> {
  claim is_by_time(result)
  claim every level in levels {
    every boundary in level { result.has(boundary) }
  }

  var all = List<Boundary>()
  for level in levels { all.extend(level) }
  all.sort_by(boundary => boundary.time)
  all.dedup()
  all
}

// Says whether every level reaches the leader's stage no more than the tolerance after it.
fn can_lead(levels: [List<Boundary>], leader: Boundary, tolerance: Time) -> Bool {
  claim if every level in levels { is_rising(level) } {
    every place: Place {
      if is_in_step(levels, place, tolerance) and leads(levels, leader, place) { result }
    }
  }

  levels.all(
    level => level.get(first_from(level, leader)) is some(found)
      and found.stage == leader.stage
      and found.time - leader.time <= tolerance
  )
}

// Returns the number of the first boundary that isn't before `earliest`.
fn first_from(level: [Boundary], earliest: Boundary) -> Int {
  claim 0 <= result <= level.size
  claim if is_rising(level) {
    every at, boundary in level {
      (at >= result) == (boundary.time >= earliest.time and boundary.stage >= earliest.stage)
    }
  }

  level.partition_point(each => each.time < earliest.time or each.stage < earliest.stage)
}

// A place's cost and then the place, so that the least is the best.
type Ranked = (Seconds, Place)

// Returns the best place for a break, if it has any. `previous` and `next` are the places of the
// nearest breaks that are already placed, before it and after it in the order.
pub fn Search.find_place(self, position: Position, previous: Place?, next: Place?) -> Place? {
  proved require is_place_or_none(@levels, previous) and is_place_or_none(@levels, next)
  proved require @are_spaced(previous, next)
  claim if result is some(place) { @is_allowed(place, position, previous, next) }

  // The search misses no place.
  claim every place: Place {
    if @is_allowed(place, position, previous, next) { result is not none }
  }

  match position {
    :at(window) => @best_in(window, previous, next)
    :after(count) => {
      place = @piece_ends[count]
      if @is_shared(place) and @has_room(previous, place) and @has_room(place, next) {
        place
      } else {
        none
      }
    }
  }
}

fn Search.best_in(self, window: Window, previous: Place?, next: Place?) -> Place? {
  proved require is_place_or_none(@levels, previous) and is_place_or_none(@levels, next)
  proved require @are_spaced(previous, next)
  claim if result is some(place) { @is_allowed(place, :at(window), previous, next) }
  claim every place: Place {
    if @is_allowed(place, :at(window), previous, next) { result is not none }
  }

  var low = window.wanted - window.early, high = window.wanted + window.late
  if previous is some(place) { low = max(low, @earliest_time(place) + @spacing) }
  if next is some(place) { high = min(high, @earliest_time(place) - @spacing) }
  first = @leaders.partition_point(leader => leader.time < low)
  middle = @leaders.partition_point(leader => leader.time < window.wanted)
  end = @leaders.partition_point(leader => leader.time <= high)

  // A break may share a neighbor's place, whatever the spacing.
  var best = @better(none, previous, window, next)
  best = @better(best, next, window, next)

  // Working outward from the wanted time makes a wide window as quick as a narrow one.
  for at in max(first, middle)..end {
    invariant @is_progress(best?.1, window, previous, next)
    invariant best is not none or every i, leader in @leaders {
      if i < first or i >= end or middle <= i < at { @is_dead_end(leader, window, previous, next) }
    }

    if is_out_of_reach(@leaders[at], window, best) { break }
    place = @place_from(@leaders[at], previous)
    proof one_candidate_is_enough(self, @leaders[at], place, window, previous, next)
    best = @better(best, place, window, next)
  }

  for at in reverse first..min(middle, end) {
    invariant @is_progress(best?.1, window, previous, next)
    invariant best is not none or every i, leader in @leaders {
      if i < first or i >= at { @is_dead_end(leader, window, previous, next) }
    }

    if is_out_of_reach(@leaders[at], window, best) { break }
    place = @place_from(@leaders[at], previous)
    proof one_candidate_is_enough(self, @leaders[at], place, window, previous, next)
    best = @better(best, place, window, next)
  }

  best?.1
}

// A place costs at least its leader's distance from the wanted time.
fn is_out_of_reach(leader: Boundary, window: Window, best: Ranked?) -> Bool {
  best is some((least, _)) and (leader.time - window.wanted).abs() > least
}

// Returns the candidate if the break can go there and it beats `best`. The caller has already made
// sure that it may follow the break before.
fn Search.better(
  self,
  take best: Ranked?,
  candidate: Place?,
  window: Window,
  next: Place?,
) -> Ranked? {
  proved require is_place_or_none(@levels, candidate) and is_place_or_none(@levels, next)
  claim if candidate is some(place) and @is_allowed(place, :at(window), none, next) {
    result?.1 == place or (best is not none and result == best)
  } else {
    result == best
  }

  place = candidate else return best
  if not (@is_shared(place) and @is_inside(place, window) and @has_room(place, next)) {
    return best
  }

  rank = (cost(@times_at(place), window.wanted), place)
  if best is some(least) and least <= rank { best } else { rank }
}

// Takes each level's first boundary that's far enough after `previous`, and isn't before
// `earliest`.
fn Search.place_from(self, earliest: Boundary, previous: Place?) -> Place? {
  proved require is_place_or_none(@levels, previous)
  claim @is_first_from(result, earliest, previous)

  var place = Place()
  for at, level in @levels {
    invariant if previous is some(taken) {
      every i in 0..at {
        taken[i] < place[i] and @levels[i][taken[i]].time + @spacing <= @levels[i][place[i]].time
      }
    }

    var number = first_from(level, earliest)
    if previous is some(taken) {
      last = level[taken[at]]
      spaced = first_from(level, Boundary { ..last, time: last.time + @spacing })
      number = max(number, max(spaced, taken[at] + 1))
    }

    if number >= level.size { return none }
    place.push(number)
  }

  place
}

fn Search.is_shared(self, place: Place) -> Bool {
  chosen = chosen_by(@levels, place)
  chosen.all(
    one => chosen.all(other => one.stage == other.stage and one.time - other.time <= @tolerance)
  )
}

fn Search.is_inside(self, place: Place, window: Window) -> Bool {
  @times_at(place).all(time => window.wanted - window.early <= time <= window.wanted + window.late)
}

// Says whether two breaks can be at these places, in this order. One has to follow the other
// directly in all levels or in none, or they would have different numbers of discontinuities.
fn Search.has_room(self, first: Place?, second: Place?) -> Bool {
  (some(earlier), some(later)) = (first, second) else return true
  earlier == later or every at, level in @levels {
    earlier[at] < later[at] and level[later[at]].time - level[earlier[at]].time >= @spacing
  }
}

// A place is better if it's nearer to the wanted time, and if its levels are nearer to each other.
fn cost(times: [Seconds], wanted: Time) -> Seconds {
  distance = times.map(time => (time - wanted).abs()).max() else panic("there's a level")
  distance + seconds.spread(times)
}

fn chosen_by(levels: [List<Boundary>], place: Place) -> List<Boundary> {
  List.filled_by(levels.size, at => levels[at][place[at]])
}

pub fn Search.times_at(self, place: Place) -> List<Seconds> {
  claim result.size == @levels.size
    and every i in 0..@levels.size { result[i] == @levels[i][place[i]].time }

  chosen_by(@levels, place).map(boundary => boundary.time)
}

fn Search.earliest_time(self, place: Place) -> Seconds {
  proved require is_place(@levels, place)
  claim every i in 0..@levels.size { result <= @levels[i][place[i]].time }
  claim any i in 0..@levels.size { result == @levels[i][place[i]].time }

  @times_at(place).min() else panic("there's a level")
}

// Returns the time that puts a break in order with the others.
pub fn Search.time_of(self, position: Position) -> Seconds {
  claim @is_time_of(position, result)

  match position {
    :at(window) => window.wanted
    :after(count) => @earliest_time(@piece_ends[count])
  }
}

// Returns the time at which each level would break if it were the only one, and had no window.
pub fn Search.nearest_times(self, position: Position) -> List<Seconds> {
  match position {
    :at(window) => @levels.map(level => nearest_time(level, window.wanted))
    :after(count) => @times_at(@piece_ends[count])
  }
}

fn nearest_time(level: [Boundary], wanted: Time) -> Seconds {
  nearest =
    level.min_by(boundary => (boundary.time - wanted).abs()) else panic("a level has a start")
  nearest.time
}
