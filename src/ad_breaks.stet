// A break on its way through the join, from what the plan asks for to what became of it.
import ./boundaries { Place, Position }
import ./playlist { Part, Segment }
import ./quality { Level, is_labeled }
import ./seconds { Seconds }
import ./slots { Extent, Fit, MaxLength }
import ./timelines { have_same_timelines }

// What the plan asks for one break. It has a `max_length` if it has a slot.
pub data Request { position: Position, is_required: Bool, max_length: MaxLength? = none }

// The break at `index` in the plan, once its reel has been measured against its slot.
pub data FittedBreak { index: Size, request: Request, fit: Fit }

// What became of a break.
pub data Placement {
  fitted: FittedBreak,
  wanted: Seconds,       // The time that puts it in order with the others.
  times: List<Seconds>,  // Each level's chosen boundary, or else its nearest.
  outcome: Outcome,
}

pub type Outcome =
  | inserted(Place)
  | no_boundary     // It would have had no place even as the plan's only break.
  | crowded_out     // It has no place, but would have had one as the plan's only break.
  | slot_too_short  // No place was looked for.

pub fn FittedBreak.part(self) -> Part { :ad_break(@index + 1) }

pub fn FittedBreak.extent(self) -> Extent {
  // The join's claims about what plays go by this function, so it has its own.
  claim result.max_length == @request.max_length
  claim every last: Int {
    (result.last_timeline == last) == (@fit == :through_timeline(last))
  }

  Extent {
    max_length: @request.max_length,
    last_timeline: if @fit is :through_timeline(last) { last } else { none },
  }
}

pub fn fit_breaks(levels: [Level], requests: [Request]) -> List<FittedBreak> {
  proved require every level in levels { is_labeled(level) and level.reels.size == requests.size }
  claim result.size == requests.size and every at, fitted in result {
    fitted.index == at and fitted.request == requests[at] and fitted.is_fitted_to(levels)
  }

  List.filled_by(requests.size, index => FittedBreak {
    index,
    request: requests[index],
    fit: slots.fit_of(levels, index, requests[index].max_length),
  })
}

// Says that every level has this break's reel, and that the fit is the right one for them.
pub spec fn FittedBreak.is_fitted_to(self, levels: [Level]) -> Bool {
  (every level in levels { @index < level.reels.size })
    and slots.is_fit_of(levels, @index, @request.max_length, @fit)
}

// What a level plays of a break, if the break goes in.
pub spec fn cut_reel(level: Level, fitted: FittedBreak) -> [Segment] {
  reel = level.reels.get(fitted.index) else return []
  slots.cut_to(reel.segments, fitted.extent())
}

// Says that what two levels play of a break passes through the same timelines.
pub spec fn cuts_have_same_timelines(a: Level, b: Level, fitted: FittedBreak) -> Bool {
  have_same_timelines(cut_reel(a, fitted), cut_reel(b, fitted))
}

pub spec fn Placement.place(self) -> Place? {
  if @outcome is :inserted(place) { place } else { none }
}
