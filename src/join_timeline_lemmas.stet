// Proves that all joined levels pass through the same timelines. Nothing here runs.
part of join

// Says that two levels have the same timelines in what they play of every inserted break.
spec fn inserts_have_same_timelines(a: Level, b: Level, placements: [Placement]) -> Bool {
  a.reels.size == b.reels.size and every placement in placements {
    placement.outcome is not :inserted(_) or cuts_have_same_timelines(a, b, placement.fitted)
  }
}

// The stages at the ends of a stretch of the program say which timelines it passes through.
proof fn timelines_of_stretch(program: [Segment], start: Int, end: Int) {
  require 0 <= start < end <= program.size
  claim 0
    <= stage_at(program, start) / 2
    <= (stage_at(program, end) + 1) / 2
    <= timelines_in(program).size
  claim timelines_in(program[start..end])
    == timelines_in(program)[stage_at(program, start) / 2..(stage_at(program, end) + 1) / 2]

  timelines_of_both(program[..start], program[start..end])
}

// Only a program's start has the first stage, and only its end has the last.
proof fn stage_shows_edges(program: [Segment], n: Int) {
  require 0 <= n <= program.size
  claim (n == 0) == (stage_at(program, n) == 0)
  claim (n == program.size) == (stage_at(program, n) == 2 * timelines_in(program).size)
}

spec fn are_same_stage(a: [Segment], b: [Segment], in_a: Int, in_b: Int) -> Bool {
  0 <= in_a <= a.size and 0 <= in_b <= b.size and stage_at(a, in_a) == stage_at(b, in_b)
}

proof fn stretches_match(
  a: [Segment],
  b: [Segment],
  start_a: Int,
  start_b: Int,
  end_a: Int,
  end_b: Int,
) {
  require have_same_timelines(a, b),
    are_same_stage(a, b, start_a, start_b),
    are_same_stage(a, b, end_a, end_b)
  require (start_a == end_a and start_b == end_b) or (start_a < end_a and start_b < end_b)
  claim have_same_timelines(a[start_a..end_a], b[start_b..end_b])

  if start_a < end_a {
    timelines_of_stretch(a, start_a, end_a)
    timelines_of_stretch(b, start_b, end_b)
  }
}

// Says that levels i and j take each place at the same stage, and that both or neither have some of
// the program between it and the given ends.
spec fn break_at_same_stage(
  levels: [Level],
  i: Int,
  j: Int,
  placement: Placement,
  end_i: Int,
  end_j: Int,
) -> Bool {
  require 0 <= i < levels.size, 0 <= j < levels.size

  place = placement.place() else return true
  place.size == levels.size
    and are_same_stage(program_of(levels[i]), program_of(levels[j]), place[i], place[j])
    and ((place[i] == end_i and place[j] == end_j) or (place[i] < end_i and place[j] < end_j))
}

spec fn joined_up_to(levels: [Level], i: Int, placements: [Placement], end: Int) -> [Segment] {
  require 0 <= i < levels.size, 0 <= end <= program_of(levels[i]).size

  splice.spliced(program_of(levels[i])[..end], inserts_for(levels[i], i, placements))
}

proof fn joins_match_up_to(
  levels: [Level],
  i: Int,
  j: Int,
  placements: [Placement],
  end_i: Int,
  end_j: Int,
) {
  require 0 <= i < levels.size, 0 <= j < levels.size
  require have_same_timelines(program_of(levels[i]), program_of(levels[j]))
  require inserts_have_same_timelines(levels[i], levels[j], placements)
  require are_same_stage(program_of(levels[i]), program_of(levels[j]), end_i, end_j)
  require keeps_spacing(levels, placements, 0)
  require every placement in placements {
    break_at_same_stage(levels, i, j, placement, end_i, end_j)
  }

  claim have_same_timelines(
    joined_up_to(levels, i, placements, end_i),
    joined_up_to(levels, j, placements, end_j),
  )
  decreases placements.size

  (a, b) = (program_of(levels[i]), program_of(levels[j]))
  if placements.last() is some(last) {
    earlier = placements[..placements.size - 1]
    if last.outcome is :inserted(place) and last.fitted.index < levels[i].reels.size {
      joins_match_up_to(levels, i, j, earlier, place[i], place[j])
      stretches_match(a, b, place[i], place[j], end_i, end_j)
      last_break_chains(levels, i, placements, end_i, place[i])
      last_break_chains(levels, j, placements, end_j, place[j])
    } else {
      joins_match_up_to(levels, i, j, earlier, end_i, end_j)
    }
  } else {
    stretches_match(a, b, 0, 0, end_i, end_j)
  }
}

proof fn last_break_chains(
  levels: [Level],
  i: Int,
  placements: [Placement],
  end: Int,
  position: Int,
) {
  require 0 <= i < levels.size,
    0 <= position <= end <= program_of(levels[i]).size,
    placements.size > 0
  require placements[placements.size - 1].outcome is :inserted(place)
    and i < place.size
    and place[i] == position
  require placements[placements.size - 1].fitted.index < levels[i].reels.size
  claim timelines_in(joined_up_to(levels, i, placements, end)) == chained(
    chained(
      timelines_in(joined_up_to(levels, i, placements[..placements.size - 1], position)),
      timelines_in(cut_reel(levels[i], placements[placements.size - 1].fitted)),
    ),
    timelines_in(program_of(levels[i])[position..end]),
  )

  before = joined_up_to(levels, i, placements[..placements.size - 1], position)
  played = cut_reel(levels[i], placements[placements.size - 1].fitted)
  rest = program_of(levels[i])[position..end]

  // The joined level ends with these three, one after another.
  prove identical(joined_up_to(levels, i, placements, end), before + played + rest)
  timelines_of_both(before + played, rest)
}

proof fn joins_match(levels: [Level], i: Int, j: Int, placements: [Placement], tolerance: Time) {
  require 0 <= i < levels.size, 0 <= j < levels.size
  require pieces_have_same_timelines(levels[i].pieces, levels[j].pieces),
    inserts_have_same_timelines(levels[i], levels[j], placements)
  require keeps_spacing(levels, placements, 0)
  require every placement in placements {
    if placement.outcome is :inserted(place) {
      can_break(levels, place, placement.fitted.request.position, tolerance)
    }
  }

  claim have_same_timelines(
    splice.spliced(program_of(levels[i]), inserts_for(levels[i], i, placements)),
    splice.spliced(program_of(levels[j]), inserts_for(levels[j], j, placements)),
  )

  (a, b) = (program_of(levels[i]), program_of(levels[j]))
  programs_match(levels[i].pieces, levels[j].pieces)
  prove every placement in placements {
    break_at_same_stage(levels, i, j, placement, a.size, b.size)
  } by {
    if placement.outcome is :inserted(place) {
      stage_shows_edges(a, place[i])
      stage_shows_edges(b, place[j])
    }
  }

  joins_match_up_to(levels, i, j, placements, a.size, b.size)
}
