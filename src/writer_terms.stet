// What the writer's lines mean to a player. Only claims use these terms.
part of writer

// The next three say what a player has in force after these lines (RFC 8216, section 4.3.2).
spec fn key_after(lines: [Line], format: Text) -> Text? {
  last = lines.last() else return none
  if last is :clear_keys { return none }
  if last is :key(its_format, attributes) and its_format == format { return attributes }
  key_after(lines[..lines.size - 1], format)
}

spec fn map_after(lines: [Line]) -> Text? {
  last = lines.last() else return none
  if last is :map(attributes) { attributes } else { map_after(lines[..lines.size - 1]) }
}

spec fn map_key_after(lines: [Line], format: Text) -> Text? {
  last = lines.last() else return none
  before = lines[..lines.size - 1]
  if last is :map(_) { key_after(before, format) } else { map_key_after(before, format) }
}

spec fn has_keys(lines: [Line], keys: Keys) -> Bool {
  every format: Text { key_after(lines, format) == keys.get(format) }
}

spec fn has_init(lines: [Line], wanted: Frozen<Init>?) -> Bool {
  init = wanted else return map_after(lines) is none
  map_after(lines) == init.attributes
    and every format: Text { map_key_after(lines, format) == init.keys.get(format) }
}

// Counts the discontinuities since the last segment.
spec fn marks_after(lines: [Line]) -> Int {
  last = lines.last() else return 0
  if last is :segment(_) { return 0 }
  marks_after(lines[..lines.size - 1]) + if last is :discontinuity { 1 } else { 0 }
}

// Says that the lines list the first `count` segments, each once and in order, each under its own
// keys and initialization section, and with one discontinuity wherever the timeline changes.
spec fn plays(lines: [Line], segments: [Segment], count: Int) -> Bool {
  last = lines.last() else return count == 0
  before = lines[..lines.size - 1]
  :segment(at) = last else return plays(before, segments, count)
  at == count - 1
    and at < segments.size
    and marks_after(before)
      == (if at > 0 and segments[at].timeline != segments[at - 1].timeline { 1 } else { 0 })
    and has_keys(before, segments[at].keys)
    and has_init(before, segments[at].init)
    and plays(before, segments, count - 1)
}

spec fn through_last_segment(lines: [Line]) -> [Line] {
  last = lines.last() else return []
  if last is :segment(_) { lines } else { through_last_segment(lines[..lines.size - 1]) }
}

proof fn later_tags_play_nothing(lines: [Line], segments: [Segment], count: Int) {
  claim plays(lines, segments, count) == plays(through_last_segment(lines), segments, count)
}

spec fn adds_no_segment(before: [Line], after: [Line]) -> Bool {
  identical(through_last_segment(after), through_last_segment(before))
    and marks_after(after) == marks_after(before)
}

spec fn has_same_map(before: [Line], after: [Line]) -> Bool {
  map_after(after) == map_after(before) and every format: Text {
    map_key_after(after, format) == map_key_after(before, format)
  }
}
