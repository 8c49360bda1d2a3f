// Joins the pieces and breaks of every level, or refuses to if the result wouldn't play correctly.
part join_terms, join_lemmas

import ./ad_breaks { FittedBreak, Outcome, Placement, Request, cut_reel, cuts_have_same_timelines }
import ./boundaries { Place, Position, Search, stage_at, time_at }
import ./date_ranges
import ./level_checks
import ./playlist { Header, Part, Playlist, Segment, timelines_in }
import ./quality { Level, is_labeled, program_of }
import ./refusals { Refusal }
import ./seconds { Seconds, Time }
import ./slots { MaxLength, is_even_reel, is_too_short }
import ./splice { Insert }
import ./timelines {
  chained, have_same_timelines, pieces_have_same_timelines, programs_match, timelines_of_both,
}
import ./writer

pub data JoinedLevel { name: Text, playlist: Playlist }
pub data Joined { levels: List<JoinedLevel>, placements: List<Placement> }

// A break's time is measured in the program alone, so earlier breaks don't move it.
pub fn join(levels: [Level], requests: [Request], tolerance: Time, spacing: Time) -> Joined {
  require levels.size > 0
  proved require every level in levels { is_labeled(level) }
  proved require every level in levels {
    level.pieces.size == levels[0].pieces.size and level.reels.size == requests.size
  }

  claim if succeeds {
    result.levels.size == levels.size
      and every i in 0..levels.size { keeps_program(levels[i], result.levels[i]) }
  }

  // Each level is its own pieces, with what plays of each inserted break's reel. One list
  // of placements serves every level, so a break is in all of them or in none.
  claim if succeeds {
    every i in 0..levels.size {
      result.levels[i].name == levels[i].name
        and identical(
          result.levels[i].playlist.segments[..],
          splice.spliced(program_of(levels[i]), inserts_for(levels[i], i, result.placements)),
        )
    }
  }

  // A break is cut only by its slot, and where the levels have to stop to stay in step.
  claim if succeeds {
    every placement in result.placements { placement.fitted.is_fitted_to(levels) }
  }

  // No break plays for longer than its slot plus the tolerance.
  claim if succeeds {
    every level in result.levels {
      every index, request in requests {
        if request.max_length is some(limit) {
          playlist.length_of(level.playlist.segments, :ad_break(index + 1)) <= limit.units
        }
      }
    }
  }

  // A slot counts as too short exactly if a first segment doesn't fit, and then the break stays
  // out.
  claim if succeeds {
    every placement in result.placements {
      (placement.outcome is :slot_too_short)
        == is_too_short(levels, placement.fitted.index, placement.fitted.request.max_length)
    }
  }

  // If a reel has equally many discontinuities at every level, no slot makes them differ.
  claim if fails Refusal(:unequal_timelines(part, _, _, _)) {
    part is not :ad_break(number) or not is_even_reel(levels, number - 1)
  }

  // Each break of the plan is placed or left out once.
  claim if succeeds { covers_plan(result.placements, requests) }

  claim if succeeds {
    every placement in result.placements {
      is_time_of(levels, placement.fitted.request.position, placement.wanted)
    }
  }

  // A break goes only where all levels have a boundary within the tolerance, inside its window or
  // at its piece's end.
  claim if succeeds {
    every placement in result.placements {
      if placement.outcome is :inserted(place) {
        can_break(levels, place, placement.fitted.request.position, tolerance)
          and placement.times.size == levels.size
          and every i in 0..levels.size {
            placement.times[i].units == boundaries.time_at(program_of(levels[i]), place[i])
          }
      }
    }
  }

  claim if succeeds {
    every placement in result.placements {
      not placement.fitted.request.is_required or placement.outcome is :inserted(_)
    }
  }

  // Otherwise it's left out only if no such place remains at its turn.
  claim if succeeds {
    every at, placement in result.placements {
      every place: Place {
        if placement.outcome is not :slot_too_short
            and can_break(levels, place, placement.fitted.request.position, tolerance)
            and is_free(levels, place, result.placements, at, spacing) {
          placement.outcome is :inserted(_)
        }
      }
    }
  }

  // It counts as crowded out exactly if it has no place, though it fits and there's such a place.
  claim if succeeds {
    every placement in result.placements {
      (placement.outcome is :crowded_out)
        == (placement.outcome is not :inserted(_)
          and placement.outcome is not :slot_too_short
          and any place: Place {
            can_break(levels, place, placement.fitted.request.position, tolerance)
          })
    }
  }

  claim if succeeds { is_in_order(result.placements) }
  claim if succeeds { keeps_spacing(levels, result.placements, spacing) }

  // All levels pass through the same timelines in the same order.
  claim if succeeds {
    every level in result.levels {
      timelines_in(level.playlist.segments) == timelines_in(result.levels[0].playlist.segments)
    }
  }

  breaks = ad_breaks.fit_breaks(levels, requests)
  level_checks.check_levels(levels, breaks)
  programs = levels.map(level => splice.concatenate(level.pieces))
  ends = piece_ends(levels)
  prove every count, place in ends {
    every i, level in levels { place[i] <= program_of(level).size }
  } by {
    pieces_are_in_program(level.pieces, count)
  }

  search = Search(programs.map(program => boundaries.list(program)), ends, tolerance, spacing)
  proof boundaries_stand_for_levels(search, levels)
  placements = place_breaks(search, breaks)
  refusals.check_required(placements)

  proof labels_tell_program_from_breaks(levels)
  var joined = List<JoinedLevel>()
  for at, level in levels { joined.push(join_level(level, at, programs[at], placements)) }
  prove every i in 0..levels.size {
    have_same_timelines(joined[i].playlist.segments, joined[0].playlist.segments)
  } by {
    joins_match(levels, i, 0, placements, tolerance)
  }

  prove every i in 0..levels.size {
    every index, request in requests {
      if request.max_length is some(limit) {
        playlist.length_of(joined[i].playlist.segments, :ad_break(index + 1)) <= limit.units
      }
    }
  } by {
    break_keeps_to_slot(levels[i], i, placements, requests, index)
  }

  Joined { levels: joined, placements }
}

// Returns the place at the start of the program, and then the one at the end of each piece.
fn piece_ends(levels: [Level]) -> List<Place> {
  claim result.size == levels[0].pieces.size + 1
  claim every count, place in result { is_piece_end(levels, place, count) }

  var ends: List<Place> = [List.filled(levels.size, Size(0))]
  for piece in 0..levels[0].pieces.size {
    ends.push(
      List.filled_by(
        levels.size,
        at => Size(ends[piece][at] + levels[at].pieces[piece].segments.size),
      )
    )
  }

  ends
}

// Returns the breaks' indexes in order of time. Those with the same time stay in the order of the
// plan.
fn order_by_time(break_times: [Seconds]) -> List<Int> {
  claim is_permutation(result, range_list(0, break_times.size))
  claim every index in result { 0 <= index < break_times.size }
  claim every b in 0..result.size {
    every a in 0..b {
      (first, second) = (break_times[result[a]], break_times[result[b]])
      first < second or (first == second and result[a] < result[b])
    }
  }

  List.filled_by(break_times.size, at => Int(at)).sorted_by(at => break_times[at])
}

// A break whose slot is too short gets no turn, so it takes no room from the others.
fn place_breaks(search: Search, breaks: [FittedBreak]) -> List<Placement> {
  proved require every at, fitted in breaks { fitted.index == at }
  claim has_each_index(result, breaks.size)
  claim every placement in result {
    breaks.get(placement.fitted.index) == placement.fitted
      and (placement.outcome is :slot_too_short) == (placement.fitted.fit is :too_short)
  }

  claim every placement in result {
    search.is_time_of(placement.fitted.request.position, placement.wanted)
  }

  claim every at, placement in result {
    placement.outcome is :inserted(_) | :slot_too_short or had_no_room(search, result, at)
  }

  claim every placement in result {
    (placement.outcome is :crowded_out)
      == (placement.outcome is not :inserted(_)
        and placement.outcome is not :slot_too_short
        and any place: Place { search.fits(place, placement.fitted.request.position) })
  }

  claim is_in_order(result)
  claim every b, second in result {
    every first in result[..b] { search.are_spaced(first.place(), second.place()) }
  }

  claim every placement in result {
    if placement.outcome is :inserted(place) {
      search.fits(place, placement.fitted.request.position)
        and placement.times.size == search.levels.size
        and every i in 0..search.levels.size {
          placement.times[i] == search.levels[i][place[i]].time
        }
    }
  }

  break_times = breaks.map(fitted => search.time_of(fitted.request.position))
  order = order_by_time(break_times)
  queue = order.map(index => breaks[index])
  first_round = queue.map(fitted => fitted.request.is_required and fitted.fit is not :too_short)
  second_round =
    queue.map(fitted => not fitted.request.is_required and fitted.fit is not :too_short)
  required = take_turns(search, queue, List.filled(queue.size, none), first_round)
  places = take_turns(search, queue, required, second_round)

  var placements = List<Placement>()
  for at, fitted in queue {
    invariant placements.size == at and every a, placement in placements {
      placement.fitted == queue[a]
        and placement.wanted == break_times[order[a]]
        and placement.place() == places[a]
        and (placement.outcome is :slot_too_short) == (queue[a].fit is :too_short)
    }

    placements.push(Placement {
      fitted,
      wanted: break_times[fitted.index],
      times: if places[at] is some(place) {
        search.times_at(place)
      } else {
        search.nearest_times(fitted.request.position)
      },
      outcome: outcome_of(search, fitted, places[at]),
    })
  }

  prove placements.map(placement => Int(placement.fitted.index)) == order
  prove every at, placement in placements {
    placement.outcome is :inserted(_)
      or placement.outcome is :slot_too_short
      or had_no_room(search, placements, at)
  } by {
    if placement.outcome is not :inserted(_) and placement.outcome is not :slot_too_short {
      had_its_turn(search, placements, required, places, at)
    }
  }

  placements
}

// `place` is what the break got at its turn, if it had one.
fn outcome_of(search: Search, fitted: FittedBreak, place: Place?) -> Outcome {
  if place is some(found) { return :inserted(found) }
  if fitted.fit is :too_short { return :slot_too_short }
  place_if_alone = search.find_place(fitted.request.position, none, none)
  if place_if_alone is none { :no_boundary } else { :crowded_out }
}

// Gives a turn to each break in the queue that `has_turn` marks, and returns every break's place.
// `placed` has the places so far, which stay where they are.
fn take_turns(
  search: Search,
  queue: [FittedBreak],
  placed: [Place?],
  has_turn: [Bool],
) -> List<Place?> {
  proved require placed.size == queue.size and is_schedule(search, queue, placed)
  proved require has_turn.size == queue.size
  proved require every at in 0..queue.size { not has_turn[at] or placed[at] is none }

  claim result.size == queue.size and is_schedule(search, queue, result)
  claim every at in 0..queue.size { has_turn[at] or result[at] == placed[at] }

  claim every at, fitted in queue {
    if has_turn[at] and result[at] is none {
      is_blocked(search, fitted.request.position, result, placed, at)
    }
  }

  var places = List<Place?>(), previous: Place? = none, ahead = 0
  for at, fitted in queue {
    invariant previous is none or any a in 0..at { places[a] == previous }
    invariant every a in 0..at {
      if previous is none { places[a] is none } else { search.are_spaced(places[a], previous) }
    }

    invariant every b in at..queue.size { search.are_spaced(previous, placed[b]) }

    // `ahead` only moves forward, so finding every break's next neighbor takes one pass.
    while ahead < queue.size and (ahead <= at or placed[ahead] is none) {
      invariant 0 <= ahead <= queue.size and every b in at + 1..ahead { placed[b] is none }

      ahead += 1
    }

    next = if ahead < queue.size { placed[ahead] } else { none }
    place = if has_turn[at] {
      search.find_place(fitted.request.position, previous, next)
    } else {
      placed[at]
    }

    // A place that's clear of the break before it is clear of all earlier ones.
    proof spacing_carries_over(search, previous)

    // The same goes for the later ones.
    proof spacing_carries_over(search, next)
    places.push(place)
    previous = place else previous
  }

  places
}

fn join_level(
  level: Level,
  level_index: Size,
  program: [Segment],
  placements: [Placement],
) -> JoinedLevel {
  claim never fails Refusal(:unequal_timelines(_, _, _, _))
  claim if succeeds and every reel in level.reels { splice.is_break(reel.segments) } {
    identical(splice.program_in(result.playlist.segments), splice.program_in(program))
  }

  claim if succeeds {
    result.name == level.name
      and identical(
        result.playlist.segments[..],
        splice.spliced(program, inserts_for(level, level_index, placements)),
      )
  }

  var header = level.pieces[0].header
  for piece in level.pieces { header = merge(header, piece, level.name) }

  var inserts = List<Insert>()
  for at, placement in placements {
    invariant identical(inserts[..], inserts_for(level, level_index, placements[..at]))
    invariant if every reel in level.reels { splice.is_break(reel.segments) } {
      every insert in inserts { splice.is_break(insert.segments) }
    }

    :inserted(place) = placement.outcome else continue
    reel = level.reels[placement.fitted.index]
    header = merge(header, reel, level.name)
    inserts.push(Insert {
      position: place[level_index],
      segments: slots.played(reel.segments, placement.fitted.extent()),
    })
  }

  segments = splice.splice(program, inserts)
  if writer.find_inherited_init(segments) is some(at) {
    fail Refusal.inherited_init(
      segments[at].timeline.part,
      level.name,
      segments[at - 1].timeline.part,
    )
  }

  if date_ranges.find_conflict(segments) is some(conflict) {
    fail Refusal.date_range_conflict(conflict, level.name)
  }

  JoinedLevel { name: level.name, playlist: Playlist { header, segments } }
}

// Returns a header that's also true of `part`.
fn merge(header: Header, part: Playlist, level: Str) -> Header {
  if part.header.is_i_frames_only != header.is_i_frames_only {
    fail Refusal.mixed_i_frames(part.part(), level)
  }

  Header {
    ..header,
    version: max(header.version, part.header.version),
    has_independent_segments: header.has_independent_segments
      and part.header.has_independent_segments,
  }
}

// RFC 8216 asks for one target duration in all levels, which no rounded duration exceeds.
pub fn Joined.target_duration(self) -> Int {
  var target = 1
  for level in @levels {
    for segment in level.playlist.segments {
      target = max(target, segment.duration.to_int(:half_up))
    }
  }

  target
}
