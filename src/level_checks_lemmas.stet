// Proves that if a reel has equally many discontinuities at every level, so does what its slot lets
// them play. Nothing here runs.
part of level_checks

proof fn even_reel_is_cut_evenly(levels: [Level], fitted: FittedBreak) {
  require every level in levels { is_labeled(level) and fitted.index < level.reels.size }
  require fitted.is_fitted_to(levels)
  claim if is_even_reel(levels, fitted.index) and fitted.fit is not :too_short {
    every level in levels {
      every other in levels { cuts_have_same_timelines(level, other, fitted) }
    }
  }

  (index, max_length) = (fitted.index, fitted.request.max_length)
  if is_even_reel(levels, index) and fitted.fit is not :too_short {
    if fitted.fit is :through_timeline(last) {
      prove every level in levels { last_timeline_index(cut_reel(level, fitted)) == last } by {
        prove every other in levels { discontinuities_in_slot(other, index, max_length) >= 0 } by {
          timelines_ascend(other.reels[index].segments, :ad_break(index + 1))
        }

        stops_in_last_timeline(level.reels[index].segments, fitted.part(), fitted.extent())
      }
    } else {
      prove every level in levels {
        last_timeline_index(cut_reel(level, fitted)) == discontinuities_in_reel(level, index)
      } by {
        timelines_ascend(level.reels[index].segments, :ad_break(index + 1))
        prove discontinuities_in_slot(level, index, max_length)
          == discontinuities_in_reel(level, index)
      }
    }

    prove every level in levels {
      every other in levels { cuts_have_same_timelines(level, other, fitted) }
    } by {
      count_tells_timelines(cut_reel(level, fitted), cut_reel(other, fitted), fitted.part())
    }
  }
}

proof fn stops_in_last_timeline(segments: [Segment], part: Part, extent: Extent) {
  require playlist.is_labeled(segments, part)
  claim if extent.last_timeline is some(last)
      and 0
        <= last
        <= last_timeline_index(segments[..slots.most_that_fit(segments, extent.max_length)]) {
    last_timeline_index(slots.cut_to(segments, extent)) == last
  }
}
