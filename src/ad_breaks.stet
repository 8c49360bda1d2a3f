// A break on its way through the join, from what the plan asks for to what became of it.
import ./boundaries { Place, Position }
import ./seconds { Seconds }
import ./slots { Extent, MaxLength }

// What the plan asks for one break. It has a `max_length` if it has a slot.
pub data Request { position: Position, is_required: Bool, max_length: MaxLength? = none }

pub type Outcome =
  | inserted(Place)
  | no_boundary     // It would have had no place even as the plan's only break.
  | crowded_out     // It has no place, but would have had one as the plan's only break.
  | slot_too_short  // No place was looked for.

// What became of the break at `index` in the plan.
pub data Placement {
  index: Size,
  request: Request,
  extent: Extent,        // How much of it plays, if it's inserted.
  wanted: Seconds,       // The time that puts it in order with the others.
  times: List<Seconds>,  // Each level's chosen boundary, or else its nearest.
  outcome: Outcome,
}

pub spec fn Placement.place(self) -> Place? {
  if @outcome is :inserted(place) { place } else { none }
}
