// Checks the levels before any break is placed: that none is too long, and that a player could
// switch between them.
part level_checks_lemmas

import ./ad_breaks { FittedBreak, cut_reel, cuts_have_same_timelines }
import ./playlist { Part, Segment, timeline_count }
import ./quality { Level, is_labeled }
import ./refusals { Refusal }
import ./seconds { Seconds, max_seconds }
import ./slots { Extent, discontinuities_in_reel, discontinuities_in_slot, is_even_reel }
import ./timelines {
  count_tells_timelines, last_timeline_index, pieces_have_same_timelines, timelines_ascend,
}

pub fn check_levels(levels: [Level], breaks: [FittedBreak]) {
  proved require every level in levels {
    is_labeled(level) and level.pieces.size == levels[0].pieces.size
  }

  proved require every fitted in breaks { fitted.is_fitted_to(levels) }

  claim if succeeds {
    every level in levels { can_switch_between(level, levels[0], breaks) }
  }

  // If a reel has equally many discontinuities at every level, no slot gets it refused.
  claim if fails Refusal(:unequal_timelines(:ad_break(number), _, _, _)) {
    not is_even_reel(levels, number - 1)
  }

  for level in levels {
    prove every fitted in breaks {
      if is_even_reel(levels, fitted.index) and fitted.fit is not :too_short {
        cuts_have_same_timelines(level, levels[0], fitted)
      }
    } by {
      even_reel_is_cut_evenly(levels, fitted)
    }

    check_length(level, breaks)
    check_timelines(level, levels[0], breaks)
  }
}

// Says that two levels have the same timelines in each piece, and in each break that could go in.
pub spec fn can_switch_between(a: Level, b: Level, breaks: [FittedBreak]) -> Bool {
  pieces_have_same_timelines(a.pieces, b.pieces) and every fitted in breaks {
    fitted.fit is :too_short or cuts_have_same_timelines(a, b, fitted)
  }
}

// Once this has passed, no sum of the level's durations can overflow.
fn check_length(level: Level, breaks: [FittedBreak]) {
  claim succeeds or fails Refusal(:too_long(_))

  var parts = level.pieces.map(piece => piece.segments[..]), total: Seconds = 0
  for fitted in breaks { parts.push(kept_by_cut(level, fitted)) }
  for segments in parts {
    for segment in segments {
      total += segment.duration
      if total > Seconds(max_seconds) { fail Refusal.too_long(level.name) }
    }
  }
}

// A player that switches levels finds its place by counting discontinuities, so one extra would
// misplace it for the rest of the program.
fn check_timelines(level: Level, other: Level, breaks: [FittedBreak]) {
  proved require is_labeled(level) and is_labeled(other) and level.pieces.size == other.pieces.size
  claim if succeeds { can_switch_between(level, other, breaks) }
  claim if fails Refusal(:unequal_timelines(:ad_break(number), _, _, _)) {
    any fitted in breaks {
      number == fitted.index + 1
        and fitted.fit is not :too_short
        and not cuts_have_same_timelines(level, other, fitted)
    }
  }

  for at, piece in level.pieces {
    if timeline_count(piece.segments) != timeline_count(other.pieces[at].segments) {
      fail Refusal.unequal_timelines(piece.part(), level.name, other.name, has_slot: false)
    }
  }

  for fitted in breaks {
    if fitted.fit is :too_short { continue }
    proof count_tells_timelines(cut_reel(level, fitted), cut_reel(other, fitted), fitted.part())
    if timeline_count(kept_by_cut(level, fitted)) != timeline_count(kept_by_cut(other, fitted)) {
      has_slot = fitted.request.max_length is not none
      fail Refusal.unequal_timelines(fitted.part(), level.name, other.name, has_slot)
    }
  }
}

// Returns the segments that the cut keeps of this level's reel. Unlike `slots.played`, it doesn't
// copy them, and so doesn't give them the closing tags.
fn kept_by_cut(level: Level, fitted: FittedBreak) -> [Segment] {
  claim result.last()?.timeline == cut_reel(level, fitted).last()?.timeline

  reel = level.reels[fitted.index].segments
  reel[..slots.count_played(reel, fitted.extent())]
}
