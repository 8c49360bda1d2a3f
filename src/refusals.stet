// The reasons that a join can be refused, and how each is worded.
import ./ad_breaks { Placement }
import ./date_ranges
import ./playlist { Part }
import ./seconds { max_seconds }

pub type Refusal =
  | too_long(level: Text)
  | unequal_timelines(part: Part, level: Text, other_level: Text, has_slot: Bool)
  | mixed_i_frames(part: Part, level: Text)
  | inherited_init(part: Part, level: Text, follows: Part)
  | date_range_conflict(conflict: date_ranges.Conflict, level: Text)

pub fn Refusal.message(self) -> Text {
  match self {
    :too_long(level) => "level {level} lasts more than {max_seconds.with_commas()} seconds"
    :unequal_timelines(
      part, level, other, has_slot,
    ) => "{part} has a different number of discontinuities at {level} than at {other}"
      + if has_slot { ", within its slot" } else { "" }
    :mixed_i_frames(part, level) =>
      "{part} at {level}: a playlist of I-frames can't be joined to one of whole segments"
    :inherited_init(part, level, follows) =>
      "{part} at {level} has no #EXT-X-MAP, so it would be played with that of {follows}"
    :date_range_conflict(conflict, level) =>
      "{conflict.part} at {level} gives the #EXT-X-DATERANGE with ID \"{conflict.id}\""
        + " a different {conflict.attribute} than {conflict.earlier_part} does"
  }
}

// Has a line for each required break that has no place.
pub data Unplaced { problems: List<Text> }

pub fn check_required(placements: [Placement]) {
  claim succeeds == every placement in placements {
    not placement.fitted.request.is_required or placement.outcome is :inserted(_)
  }

  problems = placements.filter_map(why_unplaced)
  if not problems.is_empty() { fail Unplaced { problems } }
}

// Returns none unless the break is required, and didn't go in.
fn why_unplaced(placement: Placement) -> Text? {
  if not placement.fitted.request.is_required { return none }

  cause = match placement.outcome {
    :inserted(_) => return none
    :no_boundary => "the levels share no boundary there"
    :crowded_out => "another required break crowds it out"
    :slot_too_short => "its slot is too short for its first segment"
  }

  "{placement.fitted.part()} is required, but {cause}"
}
