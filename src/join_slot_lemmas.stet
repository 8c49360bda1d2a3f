// Proves that no break in a joined level outlasts its slot. Nothing here runs.
part of join

proof fn lengths_add_up(program: [Segment], inserts: [Insert], part: Part) {
  claim playlist.length_of(splice.spliced(program, inserts), part)
    == playlist.length_of(program, part)
      + inserts.sum(insert => playlist.length_of(insert.segments, part))

  if inserts.last() is some(last) {
    lengths_add_up(program[..min(last.position, program.size)], inserts[..inserts.size - 1], part)
  }
}

proof fn inserts_keep_to_slot(
  level: Level,
  level_index: Int,
  placements: [Placement],
  index: Size,
  limit: MaxLength,
) {
  require is_labeled(level)
  require every b in 0..placements.size {
    every a in 0..b { placements[a].fitted.index != placements[b].fitted.index }
  }

  require every placement in placements {
    placement.fitted.index != index or placement.fitted.extent().max_length == limit
  }

  claim inserts_for(level, level_index, placements)
      .sum(insert => playlist.length_of(insert.segments, :ad_break(index + 1)))
    <= if any placement in placements { placement.fitted.index == index } { limit.units } else { 0 }

  if placements.last() is some(last) {
    inserts_keep_to_slot(level, level_index, placements[..placements.size - 1], index, limit)
    if level.reels.get(last.fitted.index) is some(reel) {
      kept = slots.cut_to(reel.segments, last.fitted.extent())
      prove playlist.length_of(kept, :ad_break(index + 1))
        <= if last.fitted.index == index { limit.units } else { 0 }
    }
  }
}

proof fn break_keeps_to_slot(
  level: Level,
  level_index: Int,
  placements: [Placement],
  requests: [Request],
  index: Size,
) {
  require is_labeled(level), covers_plan(placements, requests), index < requests.size
  require every placement in placements {
    placement.fitted.extent().max_length == placement.fitted.request.max_length
  }

  claim if requests[index].max_length is some(limit) {
    playlist.length_of(
      splice.spliced(program_of(level), inserts_for(level, level_index, placements)),
      :ad_break(index + 1),
    ) <= limit.units
  }

  if requests[index].max_length is some(limit) {
    prove every segment in program_of(level) { segment.timeline.part is :piece(_) }
    lengths_add_up(
      program_of(level),
      inserts_for(level, level_index, placements),
      :ad_break(index + 1),
    )
    inserts_keep_to_slot(level, level_index, placements, index, limit)
  }
}
