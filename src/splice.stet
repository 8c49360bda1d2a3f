// Puts one level's segments in their final order. No segment is changed.
import ./playlist { Playlist, Segment }

pub spec fn program_in(segments: [Segment]) -> [Segment] {
  segments.filter(segment => segment.timeline.part is :piece(_))
}

pub spec fn is_break(segments: [Segment]) -> Bool {
  every segment in segments { segment.timeline.part is :ad_break(_) }
}

pub fn concatenate(pieces: [Playlist]) -> List<Segment> {
  claim identical(result[..], pieces.flat_map(piece => piece.segments)[..])

  var segments = List<Segment>()
  for piece in pieces { segments.extend(piece.segments) }
  segments
}

// A break's segments, and the number of the program's segments that come before them.
pub data Insert { position: Size, segments: List<Segment> }

spec fn start_of(inserts: [Insert], i: Int) -> Int {
  require 0 <= i < inserts.size

  inserts[i].position + inserts[..i].sum(insert => insert.segments.size)
}

spec fn is_at(whole: [Segment], part: [Segment], start: Int) -> Bool {
  0 <= start
    and start + part.size <= whole.size
    and identical(whole[start..start + part.size], part)
}

// The program with each insert put in at its position. It doesn't go by the segments' labels.
pub spec fn spliced(program: [Segment], inserts: [Insert]) -> [Segment] {
  last = inserts.last() else return program
  position = min(last.position, program.size)
  spliced(program[..position], inserts[..inserts.size - 1]) + last.segments + program[position..]
}

// The inserts have to be in order of position.
pub fn splice(program: [Segment], inserts: [Insert]) -> List<Segment> {
  claim identical(result[..], spliced(program, inserts))

  // Take the breaks out again, and what's left is the program.
  claim if every insert in inserts { is_break(insert.segments) } {
    identical(program_in(result), program_in(program))
  }

  // Each break is there whole, after its share of the program and the breaks before it.
  claim every i in 0..inserts.size { is_at(result, inserts[i].segments, start_of(inserts, i)) }
  claim result.size == program.size + inserts.sum(insert => insert.segments.size)

  var segments = List<Segment>(), done = 0
  for at, insert in inserts {
    invariant done <= program.size
    invariant every end in done..=program.size {
      identical(segments + program[done..end], spliced(program[..end], inserts[..at]))
    }

    invariant segments.size == done + inserts[..at].sum(each => each.segments.size)
    invariant every i in 0..at { is_at(segments, inserts[i].segments, start_of(inserts, i)) }

    segments.extend(program[done..insert.position])
    segments.extend(insert.segments)
    done = insert.position
  }

  segments.extend(program[done..])
  segments
}
