// Decides which breaks go in, and where. Required breaks have their turns first, and then the
// others.
part schedule_terms, schedule_lemmas

import ./ad_breaks { FittedBreak, Outcome, Placement, Request }
import ./boundaries { Place, Position, Search, stage_at, time_at }
import ./playlist { Playlist, Segment }
import ./quality { Level, are_programs_of, program_of }
import ./seconds { Seconds, Time }

// `programs` has each level's pieces, end to end.
pub fn search_in(
  levels: [Level],
  programs: [List<Segment>],
  tolerance: Time,
  spacing: Time,
) -> Search {
  proved require levels.size > 0 and are_programs_of(programs, levels)
  proved require every level in levels { level.pieces.size == levels[0].pieces.size }
  claim stands_for(result, levels) and result.tolerance == tolerance and result.spacing == spacing

  ends = piece_ends(levels)
  prove every count, place in ends {
    every i, level in levels { place[i] <= program_of(level).size }
  } by {
    pieces_are_in_program(level.pieces, count)
  }

  search = Search(programs.map(program => boundaries.list(program)), ends, tolerance, spacing)
  proof boundaries_stand_for_levels(search, levels)
  search
}

// Returns the place at the start of the program, and then the one at the end of each piece.
fn piece_ends(levels: [Level]) -> List<Place> {
  claim result.size == levels[0].pieces.size + 1
  claim every count, place in result { is_piece_end(levels, place, count) }

  var ends: List<Place> = [List.filled(levels.size, Size(0))]
  for piece in 0..levels[0].pieces.size {
    ends.push(
      List.filled_by(
        levels.size,
        at => Size(ends[piece][at] + levels[at].pieces[piece].segments.size),
      )
    )
  }

  ends
}

// A break whose slot is too short gets no turn, so it takes no room from the others.
pub fn place_breaks(search: Search, breaks: [FittedBreak]) -> List<Placement> {
  proved require every at, fitted in breaks { fitted.index == at }
  claim has_each_index(result, breaks.size)
  claim every placement in result {
    breaks.get(placement.fitted.index) == placement.fitted
      and (placement.outcome is :slot_too_short) == (placement.fitted.fit is :too_short)
  }

  claim every placement in result {
    search.is_time_of(placement.fitted.request.position, placement.wanted)
  }

  claim every at, placement in result {
    placement.outcome is :inserted(_) | :slot_too_short or had_no_room(search, result, at)
  }

  claim every placement in result {
    (placement.outcome is :crowded_out)
      == (placement.outcome is not :inserted(_)
        and placement.outcome is not :slot_too_short
        and any place: Place { search.fits(place, placement.fitted.request.position) })
  }

  claim is_in_order(result)
  claim every b, second in result {
    every first in result[..b] { search.are_spaced(first.place(), second.place()) }
  }

  claim every placement in result {
    if placement.outcome is :inserted(place) {
      search.fits(place, placement.fitted.request.position)
        and placement.times.size == search.levels.size
        and every i in 0..search.levels.size {
          placement.times[i] == search.levels[i][place[i]].time
        }
    }
  }

  break_times = breaks.map(fitted => search.time_of(fitted.request.position))
  order = order_by_time(break_times)
  queue = order.map(index => breaks[index])
  first_round = queue.map(fitted => fitted.request.is_required and fitted.fit is not :too_short)
  second_round =
    queue.map(fitted => not fitted.request.is_required and fitted.fit is not :too_short)
  required = take_turns(search, queue, List.filled(queue.size, none), first_round)
  places = take_turns(search, queue, required, second_round)

  var placements = List<Placement>()
  for at, fitted in queue {
    invariant placements.size == at and every a, placement in placements {
      placement.fitted == queue[a]
        and placement.wanted == break_times[order[a]]
        and placement.place() == places[a]
        and (placement.outcome is :slot_too_short) == (queue[a].fit is :too_short)
    }

    placements.push(Placement {
      fitted,
      wanted: break_times[fitted.index],
      times: if places[at] is some(place) {
        search.times_at(place)
      } else {
        search.nearest_times(fitted.request.position)
      },
      outcome: outcome_of(search, fitted, places[at]),
    })
  }

  prove placements.map(placement => Int(placement.fitted.index)) == order
  prove every at, placement in placements {
    placement.outcome is :inserted(_) | :slot_too_short or had_no_room(search, placements, at)
  } by {
    if placement.outcome is :no_boundary | :crowded_out {
      had_its_turn(search, placements, required, places, at)
    }
  }

  placements
}

// Returns the breaks' indexes in order of time. Those with the same time stay in the order of the
// plan.
fn order_by_time(break_times: [Seconds]) -> List<Int> {
  claim is_permutation(result, range_list(0, break_times.size))
  claim every index in result { 0 <= index < break_times.size }
  claim every b in 0..result.size {
    every a in 0..b {
      (first, second) = (break_times[result[a]], break_times[result[b]])
      first < second or (first == second and result[a] < result[b])
    }
  }

  List.filled_by(break_times.size, at => Int(at)).sorted_by(at => break_times[at])
}

// Gives a turn to each break in the queue that `has_turn` marks, and returns every break's place.
// `placed` has the places so far, which stay where they are.
fn take_turns(
  search: Search,
  queue: [FittedBreak],
  placed: [Place?],
  has_turn: [Bool],
) -> List<Place?> {
  proved require placed.size == queue.size and is_schedule(search, queue, placed)
  proved require has_turn.size == queue.size
  proved require every at in 0..queue.size { not has_turn[at] or placed[at] is none }

  claim result.size == queue.size and is_schedule(search, queue, result)
  claim every at in 0..queue.size { has_turn[at] or result[at] == placed[at] }

  claim every at, fitted in queue {
    if has_turn[at] and result[at] is none {
      is_blocked(search, fitted.request.position, result, placed, at)
    }
  }

  var places = List<Place?>(), previous: Place? = none, ahead = 0
  for at, fitted in queue {
    invariant previous is none or any a in 0..at { places[a] == previous }
    invariant every a in 0..at {
      if previous is none { places[a] is none } else { search.are_spaced(places[a], previous) }
    }

    invariant every b in at..queue.size { search.are_spaced(previous, placed[b]) }

    // `ahead` only moves forward, so finding every break's next neighbor takes one pass.
    while ahead < queue.size and (ahead <= at or placed[ahead] is none) {
      invariant 0 <= ahead <= queue.size and every b in at + 1..ahead { placed[b] is none }

      ahead += 1
    }

    next = if ahead < queue.size { placed[ahead] } else { none }
    place = if has_turn[at] {
      search.find_place(fitted.request.position, previous, next)
    } else {
      placed[at]
    }

    // A place that's clear of the break before it is clear of all earlier ones.
    proof spacing_carries_over(search, previous)

    // The same goes for the later ones.
    proof spacing_carries_over(search, next)
    places.push(place)
    previous = place else previous
  }

  places
}

// `place` is what the break got at its turn, if it had one.
fn outcome_of(search: Search, fitted: FittedBreak, place: Place?) -> Outcome {
  if place is some(found) { return :inserted(found) }
  if fitted.fit is :too_short { return :slot_too_short }
  place_if_alone = search.find_place(fitted.request.position, none, none)
  if place_if_alone is none { :no_boundary } else { :crowded_out }
}
