// Joins the pieces of every level, or refuses to if the result wouldn't play correctly.
import ./playlist { Header, Part, Playlist, Segment }
import ./seconds { Seconds, max_seconds }
import ./writer

// The playlists of one quality level, in the order of the plan. Every level has the same parts.
pub data Level { name: Text, pieces: List<Playlist> }

pub data JoinedLevel { name: Text, playlist: Playlist }
pub data Joined { levels: List<JoinedLevel> }

pub type Refusal =
  | too_long(level: Text)
  | unequal_timelines(part: Part, level: Text, other_level: Text)
  | mixed_i_frames(part: Part, level: Text)
  | inherited_init(part: Part, level: Text, follows: Part)

pub fn Refusal.message(self) -> Text {
  match self {
    :too_long(level) => "level {level} lasts more than {max_seconds.with_commas()} seconds"
    :unequal_timelines(part, level, other) =>
      "{part} has a different number of discontinuities at {level} than at {other}"
    :mixed_i_frames(part, level) =>
      "{part} at {level}: a playlist of I-frames can't be joined to one of whole segments"
    :inherited_init(part, level, follows) =>
      "{part} at {level} has no #EXT-X-MAP, so it would be played with that of {follows}"
  }
}

pub fn join(levels: [Level]) -> Joined {
  require levels.size > 0

  for level in levels {
    check_length(level)
    check_timelines(level, levels[0])
  }

  Joined { levels: levels.map(level => join_level(level)) }
}

// Once this has passed, no sum of the level's durations can overflow.
fn check_length(level: Level) {
  var total: Seconds = 0
  for part in level.pieces {
    for segment in part.segments {
      total += segment.duration
      if total > Seconds(max_seconds) { fail Refusal.too_long(level.name) }
    }
  }
}

// A player that switches levels finds its place by counting discontinuities, so one extra would
// misplace it for the rest of the program.
fn check_timelines(level: Level, other: Level) {
  for at, piece in level.pieces {
    if piece.timeline_count() != other.pieces[at].timeline_count() {
      fail Refusal.unequal_timelines(piece.part(), level.name, other.name)
    }
  }
}

fn join_level(level: Level) -> JoinedLevel {
  var header = level.pieces[0].header
  for piece in level.pieces { header = merge(header, piece, level.name) }

  segments = concatenate(level.pieces)
  if writer.find_inherited_init(segments) is some(at) {
    fail Refusal.inherited_init(
      segments[at].timeline.part,
      level.name,
      segments[at - 1].timeline.part,
    )
  }

  JoinedLevel { name: level.name, playlist: Playlist { header, segments } }
}

fn concatenate(pieces: [Playlist]) -> List<Segment> {
  var segments = List<Segment>()
  for piece in pieces { segments.extend(piece.segments) }
  segments
}

// Returns a header that's also true of `part`.
fn merge(header: Header, part: Playlist, level: Str) -> Header {
  if part.header.is_i_frames_only != header.is_i_frames_only {
    fail Refusal.mixed_i_frames(part.part(), level)
  }

  Header {
    ..header,
    version: max(header.version, part.header.version),
    has_independent_segments: header.has_independent_segments
      and part.header.has_independent_segments,
  }
}

// RFC 8216 asks for one target duration in all levels, which no rounded duration exceeds.
pub fn Joined.target_duration(self) -> Int {
  var target = 1
  for level in @levels {
    for segment in level.playlist.segments {
      target = max(target, segment.duration.to_int(:half_up))
    }
  }

  target
}
