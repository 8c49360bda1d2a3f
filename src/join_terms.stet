// What a correct join is. Only claims use these terms.
part of join

// Says that the joined level, less its breaks, is the pieces' segments in order and unchanged.
pub spec fn keeps_program(level: Level, joined: JoinedLevel) -> Bool {
  identical(splice.program_in(joined.playlist.segments), program_of(level))
}

// This level's own playlist for each break that has a place, as much of it as its extent allows, at
// this level's boundary in that place.
pub spec fn inserts_for(level: Level, level_index: Int, placements: [Placement]) -> [Insert] {
  last = placements.last() else return []
  earlier = inserts_for(level, level_index, placements[..placements.size - 1])
  position = last.place()?.get(level_index) else return earlier
  reel = level.reels.get(last.fitted.index) else return earlier
  earlier + [Insert { position, segments: slots.cut_to(reel.segments, last.fitted.extent()) }]
}
