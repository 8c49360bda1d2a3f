// Cuts a break's reel to its slot: decides where the levels stop, and which tags close the break.
part slots_terms

import ./markers
import ./playlist { Segment, timeline_count, total_length }
import ./quality { Level, is_labeled }
import ./seconds { Seconds }
import ./timelines { timelines_ascend }

// The longest that a break may play: its slot plus the tolerance.
pub type MaxLength = Seconds where 0 <= it <= 2_000_000_000

// How a break's reel fits its slot, with all the levels taken together.
pub type Fit =
  | by_length              // Each level plays the segments that fit, or with no slot, all of them.
  | through_timeline(Int)  // The same, but no level plays past the timeline with this index.
  | too_short              // In some level, not even the first segment fits.

// The limits that every level's reel is cut to. If there's a `last_timeline`, the break stops
// before the discontinuity that ends the timeline with that index.
pub data Extent { max_length: MaxLength? = none, last_timeline: Int? = none }

// Measures the reel of the break at `index` in the plan. A slot may stop one level before a
// discontinuity that another would play past. Every level then stops before the first such one,
// unless some level's reel doesn't have it.
pub fn fit_of(levels: [Level], index: Size, max_length: MaxLength?) -> Fit {
  proved require every level in levels { is_labeled(level) }
  claim is_fit_of(levels, index, max_length, result)

  reels = levels.map(level => level.reels[index].segments[..])
  reached = reels.map(reel => timeline_count(reel[..count_fitting(reel, max_length)]))
  fewest = reached.min() else panic("there's a level")

  prove every at, level in levels {
    timeline_count(reels[at]) == discontinuities_in_reel(level, index) + 1
      and if reached[at] > 0 {
        reached[at] == discontinuities_in_slot(level, index, max_length) + 1
      } else {
        reached[at] == 0 and is_too_short(levels, index, max_length)
      }
  } by {
    timelines_ascend(level.reels[index].segments, :ad_break(index + 1))
  }

  if fewest == 0 { return :too_short }
  can_stop = reels.all(reel => timeline_count(reel) > fewest)
  if can_stop { :through_timeline(fewest - 1) } else { :by_length }
}

// Returns how many of a reel's segments fit its slot. With no slot, they all do.
fn count_fitting(segments: [Segment], max_length: MaxLength?) -> Size {
  claim result == most_that_fit(segments, max_length)

  limit = max_length else return segments.size
  var length: Seconds = 0
  for at, segment in segments {
    length += segment.duration
    if length > limit { return at }
  }

  segments.size
}

// Returns how many of a reel's segments play.
pub fn count_played(segments: [Segment], extent: Extent) -> Size {
  claim result == most_within(segments, extent)

  fitting = count_fitting(segments, extent.max_length)
  last = extent.last_timeline else return fitting
  segments[..fitting].find_where(segment => segment.timeline.index > last) else fitting
}

// Returns the tags that end a break of the first `count` segments. Those from after the job's last
// segment still do, and so does a dropped CUE-IN if nothing else would end the ad.
fn closing_tags(segments: [Segment], count: Size) -> List<Text> {
  require 0 < count <= segments.size

  // None of the job's is lost, and none is made up.
  claim result == segments[segments.size - 1].tags_after or any tag in own_tags(segments[count..]) {
    markers.is_cue_in(tag) and result == [tag] + segments[segments.size - 1].tags_after
  }

  closing = segments[segments.size - 1].tags_after
  is_left_open = markers.ends_in_ad(segments[..count].flat_map(segment => segment.tags))
    and not closing.any(markers.is_cue_in)
  if not is_left_open { return closing }

  dropped = segments[count..].flat_map(segment => segment.tags)
  cue_in = dropped.first_where(markers.is_cue_in) else return closing
  [cue_in] + closing
}

// Returns the segments that play, with the break's closing tags on the last of them.
pub fn played(segments: [Segment], extent: Extent) -> List<Segment> {
  claim identical(result[..], cut_to(segments, extent))
  claim if extent.max_length is some(limit) { total_length(result) <= limit.units }
  claim if extent == Extent {} { identical(result[..], segments) }

  // A cut never leaves open a CUE-OUT that the reel closed.
  claim every at, tag in own_tags(result) {
    if markers.is_cue_out(tag) and markers.is_closed(all_tags(segments), at) {
      markers.is_closed(all_tags(result), at)
    }
  }

  count = count_played(segments, extent)
  var kept = copy segments[..count]
  if edit kept.last() is some(last) { last.tags_after = closing_tags(segments, count) }
  kept
}
