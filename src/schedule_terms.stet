// What a correct schedule is. Only claims use these terms.
part of schedule

// Says that each index below `count` has just one placement, and that there are no others.
pub spec fn has_each_index(placements: [Placement], count: Int) -> Bool {
  is_permutation(placements.map(placement => Int(placement.fitted.index)), range_list(0, count))
}

// Says that there's one placement for each break of the plan, and that it has that break's request.
pub spec fn covers_plan(placements: [Placement], requests: [Request]) -> Bool {
  has_each_index(placements, requests.size) and every placement in placements {
    requests.get(placement.fitted.index) == placement.fitted.request
  }
}

// Says that in every level, just the segments of the first `count` pieces come before the place.
pub spec fn is_piece_end(levels: [Level], place: [Size], count: Int) -> Bool {
  place.size == levels.size and every i, level in levels {
    0 <= count <= level.pieces.size
      and place[i] == level.pieces[..count].sum(piece => piece.segments.size)
  }
}

// Says that every level has the place's boundary, within the tolerance of every other level's and
// at the same stage of its timelines, and that it's inside the window or at the piece's end.
pub spec fn can_break(levels: [Level], place: [Size], position: Position, tolerance: Time) -> Bool {
  place.size == levels.size
    and (every i in 0..levels.size { place[i] <= program_of(levels[i]).size })
    and (every i in 0..levels.size {
      every j in 0..levels.size {
        (one, other) = (program_of(levels[i]), program_of(levels[j]))
        time_at(one, place[i]) - time_at(other, place[j]) <= tolerance.units
          and stage_at(one, place[i]) == stage_at(other, place[j])
      }
    })
    and match position {
      :at(window) => every i in 0..levels.size {
        -window.early.units
          <= time_at(program_of(levels[i]), place[i]) - window.wanted.units
          <= window.late.units
      }
      :after(count) => is_piece_end(levels, place, count)
    }
}

// Says that this is the break's `at`, or the earliest of the levels' times at its piece's end.
pub spec fn is_time_of(levels: [Level], position: Position, time: Seconds) -> Bool {
  match position {
    :at(window) => time == window.wanted
    :after(count) => (every level in levels {
      time_after(level, count) is some(end) and time.units <= end
    }) and any level in levels { time_after(level, count) == time.units }
  }
}

// The level's time at the end of its first `count` pieces, if it has that many.
pub spec fn time_after(level: Level, count: Size) -> Int? {
  if count > level.pieces.size { return none }
  number = level.pieces[..count].sum(piece => piece.segments.size)
  if 0 <= number <= program_of(level).size { time_at(program_of(level), number) } else { none }
}

// Says that the breaks are in order of time, and then of the plan.
pub spec fn is_in_order(placements: [Placement]) -> Bool {
  every b in 0..placements.size {
    every a in 0..b {
      (first, second) = (placements[a], placements[b])
      first.wanted < second.wanted
        or (first.wanted == second.wanted and first.fitted.index < second.fitted.index)
    }
  }
}

// Says that two places are the same, or else in order in every level, with at least `spacing` of
// the program between them.
pub spec fn are_spaced(levels: [Level], first: Place?, second: Place?, spacing: Time) -> Bool {
  earlier = first else return true
  later = second else return true
  earlier == later
    or (earlier.size == levels.size and later.size == levels.size and every i in 0..levels.size {
      program = program_of(levels[i])
      earlier[i] < later[i] <= program.size
        and time_at(program, later[i]) - time_at(program, earlier[i]) >= spacing.units
    })
}

// Says that every two inserted breaks are spaced, in the order that they have here.
pub spec fn keeps_spacing(levels: [Level], placements: [Placement], spacing: Time) -> Bool {
  every b, second in placements {
    every first in placements[..b] { are_spaced(levels, first.place(), second.place(), spacing) }
  }
}

// Says that placement a has its turn before placement b.
pub spec fn goes_first(placements: [Placement], a: Int, b: Int) -> Bool {
  require 0 <= a < placements.size, 0 <= b < placements.size

  is_required = placements[a].fitted.request.is_required
  if is_required == placements[b].fitted.request.is_required { a < b } else { is_required }
}

// Says that placement number `at` could take the place, and keep the order and the spacing with
// every break that has its turn first.
pub spec fn is_free(
  levels: [Level],
  place: Place,
  placements: [Placement],
  at: Int,
  spacing: Time,
) -> Bool {
  require 0 <= at < placements.size

  every other, placement in placements {
    if goes_first(placements, other, at) {
      if other < at {
        are_spaced(levels, placement.place(), place, spacing)
      } else {
        are_spaced(levels, place, placement.place(), spacing)
      }
    }
  }
}

// Says that the search means the same by its terms as those above do for these levels.
pub spec fn stands_for(search: Search, levels: [Level]) -> Bool {
  search.levels.size == levels.size
    and (every i, level in levels {
      boundaries.are_boundaries_of(search.levels[i], program_of(level))
    })
    and (every place: Place {
      every position: Position {
        can_break(levels, place, position, search.tolerance) == search.fits(place, position)
      }
    })
    and (every first: Place? {
      every second: Place? {
        are_spaced(levels, first, second, search.spacing) == search.are_spaced(first, second)
      }
    })
    and every position: Position {
      every time: Seconds {
        if search.is_time_of(position, time) { is_time_of(levels, position, time) }
      }
    }
}

// Says that each place that suits placement number `at` clashes with a break that had its turn
// first.
pub spec fn had_no_room(search: Search, placements: [Placement], at: Int) -> Bool {
  require 0 <= at < placements.size

  every place: Place {
    if search.fits(place, placements[at].fitted.request.position) {
      any other, placement in placements {
        goes_first(placements, other, at)
          and not if other < at {
            search.are_spaced(placement.place(), place)
          } else {
            search.are_spaced(place, placement.place())
          }
      }
    }
  }
}
