// An #EXT-X-DATERANGE's ID holds for its whole playlist. Tags that share one describe the same
// range, and have to agree on any attribute that both have (RFC 8216, section 4.3.2.7).
import ./attributes
import ./playlist { Part, Segment }

pub data Conflict { id: Text, attribute: Text, part: Part, earlier_part: Part }

// Only looks for what joining would cause. A job's own conflicts and malformed tags are passed on.
pub fn find_conflict(segments: [Segment]) -> Conflict? {
  // The first value of each ID's attributes, and the part that gave it.
  var given = Map<(Text, Text), (Text, Part)>()
  for segment in segments {
    part = segment.timeline.part
    for tag in segment.tags + segment.tags_after {
      list = tag.strip_prefix("#EXT-X-DATERANGE:") else continue
      range = attributes.parse(list) else continue
      id = range.get("ID") else continue
      for (attribute, value) in range.pairs() {
        (first_value, earlier_part) = given.get_or_insert((Text(id), attribute), (value, part))
        if value != first_value and part != earlier_part {
          return Conflict { id, attribute, part, earlier_part }
        }
      }
    }
  }

  none
}
