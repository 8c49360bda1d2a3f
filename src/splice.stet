// Puts one level's segments in their final order. No segment is changed.
import ./playlist { Playlist, Segment }

pub fn concatenate(pieces: [Playlist]) -> List<Segment> {
  var segments = List<Segment>()
  for piece in pieces { segments.extend(piece.segments) }
  segments
}

// A break's segments, and the number of the program's segments that come before them.
pub data Insert { position: Size, segments: List<Segment> }

// The inserts have to be in order of position.
pub fn splice(program: [Segment], inserts: [Insert]) -> List<Segment> {
  var segments = List<Segment>(), done = 0
  for insert in inserts {
    segments.extend(program[done..insert.position])
    segments.extend(insert.segments)
    done = insert.position
  }

  segments.extend(program[done..])
  segments
}
