// The tags that tell an ad server where an ad begins and ends. They don't nest.

pub fn is_cue_out(tag: Str) -> Bool { tag.cut(':').0 == "#EXT-X-CUE-OUT" }
pub fn is_cue_in(tag: Str) -> Bool { tag.cut(':').0 == "#EXT-X-CUE-IN" }

// Says whether the last marker among these tags is a CUE-OUT.
pub fn ends_in_ad(tags: [Text]) -> Bool {
  last = tags.last_where(tag => is_cue_out(tag) or is_cue_in(tag)) else return false
  is_cue_out(last)
}

// Says that some CUE-IN comes after the tag at this position.
pub spec fn is_closed(tags: [Text], at: Int) -> Bool {
  any later, tag in tags { later > at and is_cue_in(tag) }
}
