// What a correct join is. Only claims use these terms.
part of join

pub spec fn program_of(level: Level) -> [Segment] { level.pieces.flat_map(piece => piece.segments) }

// Says that the joined level, less its breaks, is the pieces' segments in order and unchanged.
pub spec fn keeps_program(level: Level, joined: JoinedLevel) -> Bool {
  if every part in level.breaks { splice.is_break(part.segments) } {
    identical(splice.program_in(joined.playlist.segments), splice.program_in(program_of(level)))
  } else {
    true
  }
}

// This level's own playlist for each break that has a cut, at this level's place in that cut.
pub spec fn inserts_for(level: Level, level_index: Int, placements: [Placement]) -> [Insert] {
  last = placements.last() else return []
  earlier = inserts_for(level, level_index, placements[..placements.size - 1])
  position = last.cut?.get(level_index) else return earlier
  inserted = level.breaks.get(last.index) else return earlier
  earlier + [Insert { position, segments: inserted.segments }]
}
