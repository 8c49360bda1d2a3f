// Joins the pieces and breaks of every level, or refuses to if the result wouldn't play correctly.
part join_slot_lemmas, join_timeline_lemmas

import ./ad_breaks { Placement, Request, cut_reel, cuts_have_same_timelines }
import ./assembly { JoinedLevel, inserts_for, keeps_program }
import ./boundaries { Place, stage_at }
import ./level_checks
import ./playlist { Part, Segment, timelines_in }
import ./quality { Level, is_labeled, program_of }
import ./refusals { Refusal }
import ./schedule { can_break, covers_plan, is_free, is_in_order, is_time_of, keeps_spacing }
import ./seconds { Time }
import ./slots { MaxLength, is_even_reel, is_too_short }
import ./splice { Insert }
import ./timelines {
  chained, have_same_timelines, pieces_have_same_timelines, programs_match, timelines_of_both,
}

pub data Joined { levels: List<JoinedLevel>, placements: List<Placement> }

// A break's time is measured in the program alone, so earlier breaks don't move it.
pub fn join(levels: [Level], requests: [Request], tolerance: Time, spacing: Time) -> Joined {
  require levels.size > 0
  proved require every level in levels { is_labeled(level) }
  proved require every level in levels {
    level.pieces.size == levels[0].pieces.size and level.reels.size == requests.size
  }

  claim if succeeds {
    result.levels.size == levels.size
      and every i in 0..levels.size { keeps_program(levels[i], result.levels[i]) }
  }

  // Each level is its own pieces, with what plays of each inserted break's reel. One list of
  // placements serves every level, so a break is in all of them or in none.
  claim if succeeds {
    every i in 0..levels.size {
      result.levels[i].name == levels[i].name
        and identical(
          result.levels[i].playlist.segments[..],
          splice.spliced(program_of(levels[i]), inserts_for(levels[i], i, result.placements)),
        )
    }
  }

  // A break is cut only by its slot, and where the levels have to stop to stay in step.
  claim if succeeds {
    every placement in result.placements { placement.fitted.is_fitted_to(levels) }
  }

  // No break plays for longer than its slot plus the tolerance.
  claim if succeeds {
    every i, level in result.levels {
      every index, request in requests {
        if request.max_length is some(limit) {
          playlist.length_of(level.playlist.segments, :ad_break(index + 1)) <= limit.units
        }
      }
    }
  } by {
    break_keeps_to_slot(levels[i], i, result.placements, requests, index)
  }

  // A slot counts as too short exactly if a first segment doesn't fit, and then the break stays
  // out.
  claim if succeeds {
    every placement in result.placements {
      (placement.outcome is :slot_too_short)
        == is_too_short(levels, placement.fitted.index, placement.fitted.request.max_length)
    }
  }

  // If a reel has equally many discontinuities at every level, no slot makes them differ.
  claim if fails Refusal(:unequal_timelines(part, _, _, _)) {
    part is not :ad_break(number) or not is_even_reel(levels, number - 1)
  }

  // Each break of the plan is placed or left out once.
  claim if succeeds { covers_plan(result.placements, requests) }

  claim if succeeds {
    every placement in result.placements {
      is_time_of(levels, placement.fitted.request.position, placement.wanted)
    }
  }

  // A break goes only where all levels have a boundary within the tolerance, inside its window or
  // at its piece's end.
  claim if succeeds {
    every placement in result.placements {
      if placement.outcome is :inserted(place) {
        can_break(levels, place, placement.fitted.request.position, tolerance)
          and placement.times.size == levels.size
          and every i in 0..levels.size {
            placement.times[i].units == boundaries.time_at(program_of(levels[i]), place[i])
          }
      }
    }
  }

  claim if succeeds {
    every placement in result.placements {
      not placement.fitted.request.is_required or placement.outcome is :inserted(_)
    }
  }

  // Otherwise it's left out only if no such place remains at its turn.
  claim if succeeds {
    every at, placement in result.placements {
      every place: Place {
        if placement.outcome is not :slot_too_short
            and can_break(levels, place, placement.fitted.request.position, tolerance)
            and is_free(levels, place, result.placements, at, spacing) {
          placement.outcome is :inserted(_)
        }
      }
    }
  }

  // It counts as crowded out exactly if it has no place, though it fits and there's such a place.
  claim if succeeds {
    every placement in result.placements {
      (placement.outcome is :crowded_out)
        == (placement.outcome is not :inserted(_)
          and placement.outcome is not :slot_too_short
          and any place: Place {
            can_break(levels, place, placement.fitted.request.position, tolerance)
          })
    }
  }

  claim if succeeds { is_in_order(result.placements) }
  claim if succeeds { keeps_spacing(levels, result.placements, spacing) }

  // All levels pass through the same timelines in the same order.
  claim if succeeds {
    every i, level in result.levels {
      timelines_in(level.playlist.segments) == timelines_in(result.levels[0].playlist.segments)
    }
  } by {
    joins_match(levels, i, 0, result.placements, tolerance)
  }

  breaks = ad_breaks.fit_breaks(levels, requests)
  level_checks.check_levels(levels, breaks)
  programs = levels.map(level => splice.concatenate(level.pieces))
  search = schedule.search_in(levels, programs, tolerance, spacing)
  placements = schedule.place_breaks(search, breaks)
  refusals.check_required(placements)

  var joined = List<JoinedLevel>()
  for at, level in levels {
    joined.push(assembly.assemble(level, at, programs[at], placements))
  }

  Joined { levels: joined, placements }
}

// RFC 8216 asks for one target duration in all levels, which no rounded duration exceeds.
pub fn Joined.target_duration(self) -> Int {
  var target = 1
  for level in @levels {
    for segment in level.playlist.segments {
      target = max(target, segment.duration.to_int(:half_up))
    }
  }

  target
}
