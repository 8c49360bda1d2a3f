// One quality level, as its jobs left it.
import ./playlist { Playlist, Segment }

// The playlists of one quality level, in the order of the plan. A reel is a break's whole playlist,
// before any cut. Every level has the same parts.
pub data Level { name: Text, pieces: List<Playlist>, reels: List<Playlist> = [] }

pub spec fn program_of(level: Level) -> [Segment] { level.pieces.flat_map(piece => piece.segments) }

pub spec fn are_programs_of(programs: [List<Segment>], levels: [Level]) -> Bool {
  programs.size == levels.size
    and every at, level in levels { identical(programs[at][..], program_of(level)) }
}

// Says that each playlist is labeled with its own number in the plan.
pub spec fn is_labeled(level: Level) -> Bool {
  (every at, piece in level.pieces { playlist.is_labeled(piece.segments, :piece(at + 1)) })
    and every at, reel in level.reels { playlist.is_labeled(reel.segments, :ad_break(at + 1)) }
}
