// The lemmas behind the schedule's claims. Nothing here runs.
part of schedule

proof fn boundaries_stand_for_levels(search: Search, levels: [Level]) {
  require search.levels.size == levels.size
  require every i in 0..levels.size {
    boundaries.are_boundaries_of(search.levels[i], program_of(levels[i]))
  }

  require every level in levels { search.piece_ends.size == level.pieces.size + 1 }
  require every count, place in search.piece_ends { is_piece_end(levels, place, count) }
  claim stands_for(search, levels)
}

proof fn pieces_are_in_program(pieces: [Playlist], count: Int) {
  require 0 <= count <= pieces.size
  claim pieces[..count].sum(piece => piece.segments.size)
    <= pieces.flat_map(piece => piece.segments).size

  if pieces.size > 0 {
    pieces_are_in_program(pieces[..pieces.size - 1], min(count, pieces.size - 1))
  }
}

// Says that each place suits its break in the queue, and that they keep the order and the spacing.
spec fn is_schedule(search: Search, queue: [FittedBreak], places: [Place?]) -> Bool {
  places.size <= queue.size
    and (every at in 0..places.size {
      places[at] is not some(place) or search.fits(place, queue[at].request.position)
    })
    and every b in 0..places.size {
      every a in 0..b { search.are_spaced(places[a], places[b]) }
    }
}

// Says that each of the places of break number `at` clashes with one of the `earlier` places before
// that number, or one of the `later` places after it.
spec fn is_blocked(
  search: Search,
  position: Position,
  earlier: [Place?],
  later: [Place?],
  at: Int,
) -> Bool {
  require 0 <= at < earlier.size

  every place: Place {
    if search.fits(place, position) {
      (any a in 0..at { not search.are_spaced(earlier[a], place) })
        or any b in at + 1..later.size { not search.are_spaced(place, later[b]) }
    }
  }
}

proof fn had_its_turn(
  search: Search,
  placements: [Placement],
  required: [Place?],
  places: [Place?],
  at: Int,
) {
  require 0 <= at < placements.size,
    required.size == placements.size,
    places.size == placements.size
  require every a, placement in placements {
    places[a] == placement.place()
      and required[a] == if placement.fitted.request.is_required { places[a] } else { none }
  }

  require if placements[at].fitted.request.is_required {
    is_blocked(search, placements[at].fitted.request.position, required, [], at)
  } else {
    is_blocked(search, placements[at].fitted.request.position, places, required, at)
  }

  claim had_no_room(search, placements, at)
}

// So a break only has to keep its distance from its nearest neighbors.
proof fn spacing_carries_over(search: Search, middle: Place?) {
  claim every first: Place? {
    every last: Place? {
      if middle is not none
          and search.are_spaced(first, middle)
          and search.are_spaced(middle, last) {
        search.are_spaced(first, last)
      }
    }
  }
}
