// What a correct cut is. Only claims use these terms.
part of slots

// The most segments, from the first on, that last no longer than `max_length`.
pub spec fn most_that_fit(segments: [Segment], max_length: MaxLength?) -> Int {
  claim 0 <= result <= segments.size
  claim if max_length is some(limit) {
    every count in 0..=segments.size {
      (count <= result) == (total_length(segments[..count]) <= limit.units)
    }
  }

  limit = max_length else return segments.size
  if total_length(segments) <= limit.units { return segments.size }
  most_that_fit(segments[..segments.size - 1], max_length)
}

// The most segments, from the first on, that fit and don't go past the last timeline.
pub spec fn most_within(segments: [Segment], extent: Extent) -> Int {
  fitting = most_that_fit(segments, extent.max_length)
  last = extent.last_timeline else return fitting
  min(fitting, segments.find_where(segment => segment.timeline.index > last) else segments.size)
}

// Those segments, unchanged but that the last ends with the break's closing tags.
pub spec fn cut_to(segments: [Segment], extent: Extent) -> [Segment] {
  count = most_within(segments, extent)
  if count == 0 { return [] }
  tags_after = closing_tags(segments, count)
  segments[..count - 1] + [Segment { ..segments[count - 1], tags_after }]
}

// The tags that come before each of these segments, in order.
spec fn own_tags(segments: [Segment]) -> [Text] { segments.flat_map(segment => segment.tags) }

// Those, and then the ones that follow the last segment.
spec fn all_tags(segments: [Segment]) -> [Text] {
  last = segments.last() else return []
  own_tags(segments) + last.tags_after
}

// How many discontinuities this level has in the whole reel of the break at `index`.
pub spec fn discontinuities_in_reel(level: Level, index: Int) -> Int {
  reel = level.reels.get(index) else return 0
  reel.segments.last()?.timeline.index else 0
}

// How many of those it would play past, if it were cut with no regard to the other levels.
pub spec fn discontinuities_in_slot(level: Level, index: Int, max_length: MaxLength?) -> Int {
  reel = level.reels.get(index) else return 0
  reel.segments[..most_that_fit(reel.segments, max_length)].last()?.timeline.index else 0
}

// Says that the whole reel of the break at `index` has equally many discontinuities at every level.
pub spec fn is_even_reel(levels: [Level], index: Int) -> Bool {
  every level in levels {
    every other in levels {
      discontinuities_in_reel(level, index) == discontinuities_in_reel(other, index)
    }
  }
}

// Says that in some level, the first segment of the break at `index` is longer than it may play.
pub spec fn is_too_short(levels: [Level], index: Int, max_length: MaxLength?) -> Bool {
  limit = max_length else return false
  any level in levels {
    level.reels.get(index) is some(reel) and reel.segments[0].duration > limit
  }
}

// Says that the break at `index` stops before the first discontinuity that some level wouldn't play
// past by itself, unless its slot is too short or some level's reel lacks that one.
pub spec fn is_fit_of(levels: [Level], index: Int, max_length: MaxLength?, fit: Fit) -> Bool {
  if is_too_short(levels, index, max_length) { return fit is :too_short }
  match fit {
    :too_short => false
    :through_timeline(last) => (any level in levels {
      discontinuities_in_slot(level, index, max_length) == last
    })
      and every level in levels {
        discontinuities_in_slot(level, index, max_length) >= last
          and discontinuities_in_reel(level, index) > last
      }
    :by_length => any lacking in levels {
      every level in levels {
        discontinuities_in_slot(level, index, max_length) >= discontinuities_in_reel(lacking, index)
      }
    }
  }
}
