# stitch

Joins the HLS playlists that separate transcoding jobs left, and inserts breaks where all quality
levels have a segment boundary. It writes one playlist for each level and a report of duration
mismatches. It reads only playlists, and never opens media.

## Running it

    stet build
    tmp/main example/plan.json tmp/show

That writes `360p.m3u8`, `720p.m3u8` and `report.txt` to tmp/show. The example has a piece that's
too long at one level and a break that has no boundary, so that the report has something to show:

    2 levels joined, 1 of 2 breaks inserted, 2 mismatches. See tmp/show/report.txt

The plan is a JSON file:

    {
      "levels": ["360p", "720p"],
      "pieces": ["act1/{level}.m3u8", "act2/{level}.m3u8"],
      "breaks": [
        {"at": 6, "playlists": "ad/{level}.m3u8"},
        {"at": 15, "playlists": "ad/{level}.m3u8"}
      ],
      "tolerance": 0.1
    }

- Paths start from the plan's folder. In place of a path with `{level}` in it, a piece or a break
  can name each file: `{"360p": "act1/360p.m3u8", "720p": "act1/720p.m3u8"}`.
- `breaks` is optional. `at` counts seconds of the program, without any breaks.
- `tolerance` is how many seconds levels may be from each other, and is 0.1 if it's left out.
- A break's `early` and `late` are its window: how many seconds before and after `at` every level's
  boundary may be, ends included. Each defaults to the plan's field of that name, and else to the
  tolerance. `"early": 0, "late": 100000` asks for the next shared boundary. Moving within the
  window doesn't affect the exit code.
- In place of `at`, `"after": 2` puts a break exactly at the end of piece 2 in every level, if the
  levels are within the tolerance there. 0 is the very start. It has no window. Breaks play in order
  of time, and then of the plan, and this one's time is the earliest of the levels' times there.
- `spacing` is 0 if it's left out. Two inserted breaks either share a boundary in every level, or
  have at least that many seconds of the program between them in every level.
- Breaks with `"required": true` are placed first, and then the others, in playing order. Each takes
  its best place that keeps the order and the spacing with all that are placed so far. **None is
  moved later to make room,** so a break can be crowded out, even a required one, though another
  arrangement would have held them all. If a required break has no place, nothing is written.
- `"slot": 30` cuts a break, with `at` or `after`, to 30 seconds. Each level plays it from its first
  segment, and stops before the one that would take it past the slot plus the tolerance. No segment
  is split, skipped or repeated, and a shorter break plays whole. Dropped segments take their tags
  with them, but those after the job's last segment, such as `#EXT-X-CUE-IN`, still end the break.
  The playlist has to be finished and well formed past the cut. The report measures what plays, and
  being cut doesn't affect the exit code. If the first segment doesn't fit, the break has no place,
  and the report or the error says that its slot is too short.
- If a slot would stop one level before its nth discontinuity while another plays past its own, every
  level stops before its nth, for the least such n. If some level's whole reel has no nth, the join
  is refused.
- If the last ad marker that a level plays of a break is `#EXT-X-CUE-OUT`, with or without a value,
  the first `#EXT-X-CUE-IN` that the cut drops follows the break's last segment, unless the tags
  that close the job have one already. Markers don't nest, and `#EXT-X-CUE-OUT-CONT` isn't one. None
  is made up, and lengths in tags stay as written. **Other kinds of marker aren't closed,** such as
  an `#EXT-X-DATERANGE` with `SCTE35-OUT`.
- A time may have any number of digits, and an exponent. It's rounded to the nearest nanosecond from
  the digits as written, with a half going away from zero, so a script's `6.005999999999999` is
  6.006. Only the rounded time is used, and it has to be from 0 to 1,000,000,000.

In the report, a break that didn't go in reads `CROWDED OUT` if it would have had a place as the
plan's only break, and otherwise `LEFT OUT`.

A piece whose segments are all `#EXT-X-GAP` at some level is missing, and stops the join. One segment
that isn't a gap is enough, and a break may be all gaps. **A finished playlist that lost its first
segments can't be told from a short one,** so it shows only if the levels' lengths differ.

Relative URIs are rewritten to lead from the output folder to the jobs' files, so publish the
folders in the same arrangement.

A link to a job's folder may be switched during a run. Each playlist's URIs lead to the folder that
it was read from, or else nothing is written. But **different playlists may come from either side of
a switch, and folders mustn't be renamed during a run.** Nor may a link be switched and then switched
back, if the output is behind it, or a playlist that's itself a link leads through it a second time.

The output folder belongs to stitch. It's replaced as a whole, and only if it holds nothing but an
earlier run's files. So keep your multivariant playlist beside it, and not in it. Edits by hand to
stitch's own files are lost, and nothing else may write there during a run.

| Exit code | Meaning |
|-|-|
| 0 | Written, with nothing to report |
| 1 | Written, but the report has a mismatch or a break that was left out or crowded out |
| 2 | Nothing written: a bad plan, a required break with no place, a link that was switched, or playlists that are missing, unfinished or can't play together |
| 3 | The output couldn't be saved |

If the files are saved but the summary can't be printed, the code is 101, or 141 for a closed pipe.

A day of two-second segments at ten levels, with 143 breaks, takes under a second and about 450 MB,
even if every window spans the day and the levels share no boundary in it. A reel is read whole for
each break, so cutting all 143 from one of half an hour takes about a second and 1.1 GB.

## What's proved
These are about runs that get as far as saving. That a valid plan isn't refused is only tested,
except as Slots says below.

They're also about the plan and the segments as stitch read them. **Understanding the text that goes
in, and printing the text that comes out, are only tested.** That includes each segment's duration,
byte range, keys, IV, initialization section and discontinuity, and noticing that a playlist is
unfinished or malformed.
- **Reading.** Nothing is written unless every piece and break was read at every level, each from
  the path that the plan lists for it. The plan and those playlists are the only inputs opened. Each
  URI line of a playlist becomes one segment of that piece or break, in order. Every piece has a
  segment that isn't a gap, at every level. A playlist's folder is resolved before it's read, and
  its URIs are rewritten for that same folder. Telling which segments are gaps, finding the plan's
  folder, filling in `{level}`, splitting a path and the rewriting itself are only tested.
- **The program.** With its breaks taken out, each joined level is exactly its pieces' segments, in
  order, with their durations, byte ranges and initialization references.
- **Breaks.** Each break is in every level or in none, once, and with no slot it's whole and
  unchanged. It's inside its window or at its piece's end, with the levels within the plan's
  tolerance of each other. The search checks the window and the tolerance on every call.
- **Slots.** No break plays for longer than its slot plus the plan's tolerance. Each level has as
  many of its first segments as fit, up to the first discontinuity that some level doesn't get past,
  if every level's reel has that one. The last of them gains the tags that closed the job. A reel
  with equally many discontinuities at every level is never refused for their number, whatever the
  slot. A slot is too short exactly if some level's first segment doesn't fit, and then the break
  stays out. Which tags are a segment's own and which close the job is only tested.
- **Ad markers.** A `CUE-OUT` that plays has a `CUE-IN` after it in its break, if it had one in the
  reel. A cut adds at most one tag to the job's closing ones, and that's a `CUE-IN` that it dropped.
  Telling which tags are markers is only tested. So is that it's the first one dropped, and that it's
  kept only where it's needed.
- **The schedule.** Inserted breaks keep the order and the spacing. A break stays out only if its
  slot is too short, or it has no place that keeps the levels' timelines in step, and the order and
  the spacing with the breaks placed so far. Every required break is in, which is checked on every
  run. That a break takes the best of several places is only tested, and so is that optional breaks
  never affect where a required one goes.
- **Timelines.** All levels pass through the same timelines in the same order. A timeline is a run of
  one piece or break between its job's own discontinuities.
- **Tags.** The tags that are chosen give each segment its own keys and initialization section, and
  give that section its own keys. There's one discontinuity wherever the timeline changes, and none
  elsewhere. Dates, bitrates and the playlist's header are only tested.
- **The report.** It has each level's true length for every piece, every inserted break and the
  total, and its true time for every change of timeline. Such a row is a mismatch exactly when two
  of its times are further apart than the plan's tolerance. The table of where breaks went is only
  tested, though the schedule is proved to count a break as crowded out exactly if it stayed out
  but would have gone in alone.
- **The exit code** is 0 if there's no mismatch and every break went in, and otherwise 1. That the
  process then exits with it is only tested.
- **Saving.** What's handed over to be saved is that report, and for each level the text of its own
  joined segments. No other code can change a file. The saving itself is only tested.

## What's only tested
- A model of a player gets the same URIs, durations, byte ranges, keys, IVs, initialization
  sections, dates and bitrates from the joined text as from the jobs', on generated jobs and breaks,
  with and without slots.
- The places of breaks, the report's rows, the summary, the exit code and the required breaks that
  an error names agree with a slow model, on generated plans of one to four levels, with durations
  in milliseconds, five sizes each of tolerance, window and spacing, and slots of up to five seconds.
- Required breaks go to the same places with and without the optional ones, on such plans.
- A plan's times are rounded to the right nanosecond, on generated numbers across the whole range,
  and generated plans give the same output as they do when they're rounded by hand.
- Headers, refusals, exit codes 2 and 3, and the wording of the report and the errors, by examples.
- After a kill, a power cut, a failing disk or a second run at the same time, the output is all old
  or all new.
- Other people's files, links and copies of earlier playlists aren't replaced. To tell, stitch reads
  an earlier report and the first bytes of its playlists. The folder is checked before the new one
  is synced and swapped in, so a file that's put there meanwhile is lost. For a day's program that's
  about 50 ms, and longer on a slow disk.
- That clashing date ranges, zeroed playlists and media named by mistake are refused, on generated
  cases, and that a job which contradicts only its own date range isn't.
- That a playlist which is appended to another is refused, wherever the first one stops.
- That a byte range stays with its own job's media if a link is switched once, before any file
  operation of a run, whether the link leads to a piece or to the output.
- That no input crashes it, on damaged plans and playlists.

It hasn't been tried with a real player.
