// Assembles one level's playlist from its program and its inserted breaks.
import ./ad_breaks { Placement }
import ./date_ranges
import ./playlist { Header, Playlist, Segment }
import ./quality { Level, is_labeled, program_of }
import ./refusals { Refusal }
import ./slots
import ./splice { Insert }
import ./writer

pub data JoinedLevel { name: Text, playlist: Playlist }

// Says that the joined level, less its breaks, is the pieces' segments in order and unchanged.
pub spec fn keeps_program(level: Level, joined: JoinedLevel) -> Bool {
  identical(splice.program_in(joined.playlist.segments), program_of(level))
}

// This level's own reel for each inserted break, cut to its extent, at this level's boundary in the
// break's place.
pub spec fn inserts_for(level: Level, level_index: Int, placements: [Placement]) -> [Insert] {
  last = placements.last() else return []
  earlier = inserts_for(level, level_index, placements[..placements.size - 1])
  position = last.place()?.get(level_index) else return earlier
  reel = level.reels.get(last.fitted.index) else return earlier
  earlier + [Insert { position, segments: slots.cut_to(reel.segments, last.fitted.extent()) }]
}

// `program` is the level's pieces, end to end. Fails if the parts can't be in one playlist.
pub fn assemble(
  level: Level,
  level_index: Size,
  program: [Segment],
  placements: [Placement],
) -> JoinedLevel {
  proved require is_labeled(level) and identical(program, program_of(level))
  claim never fails Refusal(:unequal_timelines(_, _, _, _))
  claim if succeeds { keeps_program(level, result) }

  claim if succeeds {
    result.name == level.name
      and identical(
        result.playlist.segments[..],
        splice.spliced(program, inserts_for(level, level_index, placements)),
      )
  }

  proof labels_tell_program_from_breaks(level)
  var header = level.pieces[0].header
  for piece in level.pieces { header = merge(header, piece, level.name) }

  var inserts = List<Insert>()
  for at, placement in placements {
    invariant identical(inserts[..], inserts_for(level, level_index, placements[..at]))
    invariant every insert in inserts { splice.is_break(insert.segments) }

    :inserted(place) = placement.outcome else continue
    reel = level.reels[placement.fitted.index]
    header = merge(header, reel, level.name)
    inserts.push(Insert {
      position: place[level_index],
      segments: slots.played(reel.segments, placement.fitted.extent()),
    })
  }

  segments = splice.splice(program, inserts)
  if writer.find_inherited_init(segments) is some(at) {
    fail Refusal.inherited_init(
      segments[at].timeline.part,
      level.name,
      segments[at - 1].timeline.part,
    )
  }

  if date_ranges.find_conflict(segments) is some(conflict) {
    fail Refusal.date_range_conflict(conflict, level.name)
  }

  JoinedLevel { name: level.name, playlist: Playlist { header, segments } }
}

// Returns a header that's also true of `part`.
fn merge(header: Header, part: Playlist, level: Str) -> Header {
  if part.header.is_i_frames_only != header.is_i_frames_only {
    fail Refusal.mixed_i_frames(part.part(), level)
  }

  Header {
    ..header,
    version: max(header.version, part.header.version),
    has_independent_segments: header.has_independent_segments
      and part.header.has_independent_segments,
  }
}

proof fn labels_tell_program_from_breaks(level: Level) {
  require is_labeled(level)
  claim identical(splice.program_in(program_of(level)), program_of(level))
  claim every reel in level.reels { splice.is_break(reel.segments) }
}
