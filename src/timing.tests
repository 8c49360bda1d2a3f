// A slow model of where breaks go and what the report says, written from NOTES.md. It shares no
// code with the program. Its times are in milliseconds.

// How a level's segment differs from the whole seconds that were asked for.
pub type Wobble =
  | exact
  | longer(Slip)
  | shorter(Slip)
  | split(Slip)
  | split_early(Slip)
  | merged_with_next

pub table Slip | ms: Int {
  nothing      | 0
  small        | 50
  usual        | 100
  just_over    | 101
}

pub table Tolerance | ms: Int {
  usual             | 100
  zero              | 0
  tight             | 50
  loose             | 250
  whole_segments    | 1500
}

// One side of a window, or the spacing.
pub table Reach | ms: Int {
  zero          | 0
  slip          | 100
  segment       | 1000
  segments      | 2500
  endless       | 100_000_000
}

pub const max_levels = 4
pub type LevelCount = Int where 1 <= it <= max_levels
pub type Length = Int where 1 <= it <= 2
pub data Step { seconds: Length, wobbles: [Wobble; max_levels] }
pub type Run = List<Step> where 1 <= it.size <= 3

// A discontinuity comes between a job's runs.
pub type Job = List<Run> where 1 <= it.size <= 2
pub type Pieces = List<Job> where 1 <= it.size <= 3

pub type PieceCount = Int where 0 <= it <= 3
pub type Second = Int where 0 <= it <= 5
pub type Twentieths = Int where -3 <= it <= 3

pub data Slot { second: Second, offset: Twentieths }

pub fn Slot.ms(self) -> Int { max(@second * 1000 + @offset * 50, 0) }

pub data Break {
  second: Second,
  offset: Twentieths,
  job: Job,
  after: PieceCount? = none,  // If it's there, the plan has no time or window for the break.
  is_required: Bool = false,
  early: Reach? = none,
  late: Reach? = none,
  slot: Slot? = none,
}

pub type Breaks = List<Break> where it.size <= 4

pub data Show {
  level_count: LevelCount,
  pieces: Pieces,
  breaks: Breaks,
  tolerance: Tolerance,
  early: Reach? = none,
  late: Reach? = none,
  spacing: Reach? = none,
}

// The same show, in a plan that has only an `at` for each break, and a tolerance.
pub fn Show.unscheduled(self) -> Show {
  breaks =
    @breaks.map(entry => Break { second: entry.second, offset: entry.offset, job: entry.job })
  Show { level_count: @level_count, pieces: @pieces, breaks, tolerance: @tolerance }
}

// The same show, but a required break that has no place is optional, so that something is written.
pub fn Show.joinable(self) -> Show {
  var show = copy self
  unplaced = show.outcome().unplaced
  for at, edit entry in show.breaks {
    if unplaced.has("break {at + 1}") { entry.is_required = false }
  }

  show
}

pub fn Break.at(self) -> Int { max(@second * 1000 + @offset * 50, 0) }

pub fn Show.pieces_before(self, entry: Break) -> Int? {
  entry.after.map(count => count % (@pieces.size + 1))
}

// Each level's time at the end of this many pieces.
fn Show.times_after(self, count: Int) -> List<Int> {
  List.filled_by(
    @level_count,
    level => @pieces[..count].sum(job => length(clips_of(job, "", level))),
  )
}

fn Show.time_of(self, entry: Break) -> Int {
  count = @pieces_before(entry) else return entry.at()
  @times_after(count).min() else panic("there's a level")
}

pub fn decimal(ms: Int) -> Text { "{ms / 1000}.{(ms % 1000).zero_pad(3)}" }

// A segment, with its part's name and its place in its job's playlist.
pub data Clip { part: Text, run: Int, number: Int, ms: Int }

pub fn clips_of(job: Job, part: Str, level: Size) -> List<Clip> {
  var clips = List<Clip>()
  for run, steps in job {
    var lengths = List<Int>(), carried = 0
    for at, step in steps {
      ms = replace(edit carried, 0) + step.seconds * 1000
      match step.wobbles[level] {
        :merged_with_next if at + 1 < steps.size => carried = ms
        :merged_with_next | :exact => lengths.push(ms)
        :longer(slip) => lengths.push(ms + slip.ms)
        :shorter(slip) => lengths.push(ms - slip.ms)
        :split(slip) => lengths.append([ms - slip.ms, slip.ms])
        :split_early(slip) => lengths.append([slip.ms, ms - slip.ms])
      }
    }

    for ms in lengths { clips.push(Clip { part, run, number: clips.size, ms }) }
  }

  clips
}

pub fn begins_run(clips: [Clip], at: Size) -> Bool {
  at > 0 and (clips[at].part != clips[at - 1].part or clips[at].run != clips[at - 1].run)
}

// Returns a job's playlist at one level, in the words that samples.tests takes.
pub fn words_of(job: Job, level: Size) -> Text {
  clips = clips_of(job, "", level)
  var words = ""
  for at, clip in clips {
    if begins_run(clips, at) { words.add("| ") }
    words.add("{decimal(clip.ms)} ")
  }

  words
}

fn length(clips: [Clip]) -> Int { clips.sum(clip => clip.ms) }

fn program_time(clips: [Clip]) -> Int {
  length(clips.filter(clip => clip.part.starts_with("piece")))
}

fn spread(times: [Int]) -> Int { (times.max() else 0) - (times.min() else 0) }

// What each level plays of a break, or none if its slot is too short.
fn Show.cut_reels(self, index: Int) -> List<List<Clip>>? {
  var reels = List.filled_by(@level_count, level => {
    var clips = clips_of(@breaks[index].job, "break {index + 1}", level)
    while @breaks[index].slot is some(slot) and length(clips) > slot.ms() + @tolerance.ms {
      _ = clips.pop()
    }

    clips
  })

  if reels.any(clips => clips.is_empty()) { return none }

  // Run n follows the nth discontinuity.
  for n in 1..@breaks[index].job.size {
    plays_past = reels.map(clips => clips.any(clip => clip.run == n))
    if plays_past.has(true) and plays_past.has(false) {
      for edit clips in reels { clips.retain(clip => clip.run < n) }
    }
  }

  reels
}

pub fn Show.is_too_short(self, index: Int) -> Bool { @cut_reels(index) is none }

// A way to put a break into one level, and the program time that it would be at. `start` is
// the number of clips before it.
data Choice { clips: List<Clip>, start: Int, time: Int, runs: List<(Text, Int)> }

// A break goes after all of the `earlier` breaks that are already in, and before all of the others.
fn choices(clips: [Clip], reel: [Clip], earlier: [Text]) -> List<Choice> {
  first = clips.find_last_where(clip => earlier.has(clip.part)).map(at => at + 1) else 0
  last = clips.find_where(clip => clip.part.starts_with("break") and not earlier.has(clip.part))
    else clips.size
  List.filled_by(last + 1 - first, step => {
    with_break = List<Clip>() + clips[..first + step] + reel + clips[first + step..]
    var runs = with_break.map(clip => (clip.part, clip.run))
    runs.dedup()
    Choice {
      clips: with_break,
      start: first + step,
      time: program_time(clips[..first + step]),
      runs,
    }
  })
}

fn Show.is_wanted(self, entry: Break, choice: Choice) -> Bool {
  if @pieces_before(entry) is some(count) {
    return every at, clip in choice.clips {
      clip.part.strip_prefix("piece ")?.to_int() is not some(piece)
        or (at < choice.start) == (piece <= count)
    }
  }

  (own, of_plan) = if choice.time < entry.at() {
    (entry.early, @early)
  } else {
    (entry.late, @late)
  }

  (choice.time - entry.at()).abs() <= (own?.ms else of_plan?.ms else @tolerance.ms)
}

// Says whether each stretch of the program that has a break on both sides is long enough.
fn Show.keeps_spacing(self, clips: [Clip]) -> Bool {
  in_breaks = List.filled_by(clips.size, at => at).filter(at => clips[at].part.starts_with("break"))
  every nth in 1..in_breaks.size {
    stretch = clips[in_breaks[nth - 1] + 1..in_breaks[nth]]
    stretch.is_empty() or length(stretch) >= (@spacing?.ms else 0)
  }
}

// Tries every combination of boundaries, earliest first. Whether the levels still match is judged
// by the runs that result.
fn best_choices(by_level: [List<Choice>], wanted: Int, tolerance: Int) -> List<Choice>? {
  var combinations: List<List<Choice>> = [[]]
  for level in by_level {
    combinations = combinations
      .flat_map(chosen => level.map(choice => chosen + [choice]))
      .filter(chosen => chosen.all(choice => choice.runs == chosen[0].runs))
      .filter(chosen => spread(chosen.map(choice => choice.time)) <= tolerance)
  }

  combinations.min_by(chosen => {
    times = chosen.map(choice => choice.time)
    (times.map(time => (time - wanted).abs()).max() else 0) + spread(times)
  })
}

// The breaks' indexes, in the order that they play.
fn Show.order(self) -> List<Int> {
  List.filled_by(@breaks.size, at => Int(at)).sorted_by(at => (@time_of(@breaks[at]), at))
}

fn Show.best_place(self, levels: [List<Clip>], index: Int) -> List<Choice>? {
  (entry, order) = (@breaks[index], @order())
  earlier = order[..order.find(index) else panic("it's a break")].map(at => "break {at + 1}")
  reels = try @cut_reels(index)
  by_level = List.filled_by(@level_count, level => {
    choices(levels[level], reels[level], earlier)
      .filter(choice => @is_wanted(entry, choice) and @keeps_spacing(choice.clips))
  })

  best_choices(by_level, @time_of(entry), @tolerance.ms)
}

// `rows` are the rows of the report's tables, with one space between their cells. If any
// required breaks are `unplaced`, nothing is written.
pub data Outcome {
  levels: List<List<Clip>>,
  rows: List<Text>,
  summary: Text,
  exit_code: Int,
  unplaced: List<Text>,
}

fn row(label: Str, times: [Int], verdict: Str) -> Text {
  "{label} {times.map(decimal).join(" ")} {decimal(spread(times))} {verdict}"
}

fn comparisons(levels: [List<Clip>]) -> List<(Text, List<Int>)> {
  var parts = List<Text>()
  for clip in levels[0] { parts.push_unique(clip.part) }

  var found =
    parts.map(part => (part, levels.map(clips => length(clips.filter(clip => clip.part == part)))))
  found.push(("total", levels.map(clips => length(clips))))

  changes =
    levels.map(clips => List.filled_by(clips.size, at => at).filter(at => begins_run(clips, at)))
  for nth, at in changes[0] {
    (from, to) = (levels[0][at - 1].part, levels[0][at].part)
    times = List.filled_by(levels.size, level => length(levels[level][..changes[level][nth]]))
    found.push((if from == to { "within {to}" } else { "{from} to {to}" }, times))
  }

  found
}

pub fn Show.outcome(self) -> Outcome {
  programs = List.filled_by(@level_count, level => {
    List
      .filled_by(@pieces.size, at => clips_of(@pieces[at], "piece {at + 1}", level))
      .flat_map(clips => clips)
  })

  var levels = copy programs, break_rows = Map<Int, Text>(), inserted = 0, unplaced = List<Text>()
  for index in @order().sorted_by(at => not @breaks[at].is_required) {
    (part, wanted) = ("break {index + 1}", @time_of(@breaks[index]))
    (label, own_times) = match @pieces_before(@breaks[index]) {
      some(count) => ("{part} after piece {count}", @times_after(count))
      none => (
        "{part} at {decimal(wanted).without_trailing_zeros()}",
        programs.map(clips => nearest(clips, wanted)),
      )
    }

    if @best_place(levels, index) is some(chosen) {
      levels = chosen.map(choice => choice.clips)
      break_rows[index] = row(label, chosen.map(choice => choice.time), "inserted")
      inserted += 1
    } else {
      verdict = if @best_place(programs, index) is none { "LEFT OUT" } else { "CROWDED OUT" }
      break_rows[index] = row(label, own_times, verdict)
      if @breaks[index].is_required { unplaced.push(part) }
    }
  }

  var rows = List<Text>(), mismatches = 0
  for (label, times) in comparisons(levels) {
    is_mismatch = spread(times) > @tolerance.ms
    if is_mismatch { mismatches += 1 }
    rows.push(row(label, times, if is_mismatch { "MISMATCH" } else { "ok" }))
  }

  var summary = "{@level_count.with_noun("level", "levels")} joined, "
  if not @breaks.is_empty() {
    summary.add("{inserted} of {@breaks.size.with_noun("break", "breaks")} inserted, ")
  }

  Outcome {
    levels,
    rows: rows + @order().map(index => break_rows[index]),
    summary: summary + mismatches.with_noun("mismatch", "mismatches"),
    exit_code: if mismatches > 0 or inserted < @breaks.size { 1 } else { 0 },
    unplaced,
  }
}

fn nearest(clips: [Clip], wanted: Int) -> Int {
  times = List.filled_by(clips.size + 1, count => length(clips[..count]))
  times.min_by(time => (time - wanted).abs()) else panic("there's a start")
}
