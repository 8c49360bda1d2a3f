// The tags that tell an ad server where an ad begins and ends. They don't nest.

pub fn is_cue_out(tag: Str) -> Bool { tag.cut(':').0 == "#EXT-X-CUE-OUT" }
pub fn is_cue_in(tag: Str) -> Bool { tag.cut(':').0 == "#EXT-X-CUE-IN" }

// Says that some CUE-IN comes after the tag at this position.
pub spec fn is_closed(tags: [Text], at: Int) -> Bool {
  any later, tag in tags { later > at and is_cue_in(tag) }
}
