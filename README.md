# stitch

A streaming service often encodes a long program in pieces, each at several quality levels, and
every one of those jobs leaves its own HLS playlist. stitch joins them into one playlist for each
level, and can insert breaks, such as ads, where all the levels have a segment boundary. It also
writes a report of any durations that don't match between the levels. It reads only playlists, and
never opens the media.

## A first run

Build the command, and give it a plan and a folder to write:

    stet build
    tmp/main example/plan.json tmp/show

It prints this:

    2 levels joined, 1 of 2 breaks inserted, 2 mismatches. See tmp/show/report.txt

The plan, example/plan.json, asks for two pieces at two levels, with breaks at 6 and 15 seconds:

    {
      "levels": ["360p", "720p"],
      "pieces": ["act1/{level}.m3u8", "act2/{level}.m3u8"],
      "breaks": [
        {"at": 6, "playlists": "ad/{level}.m3u8"},
        {"at": 15, "playlists": "ad/{level}.m3u8"}
      ],
      "tolerance": 0.1
    }

The folder tmp/show now holds the joined playlists, `360p.m3u8` and `720p.m3u8`, and this report:

    Report by stitch
    2 levels joined, 1 of 2 breaks inserted, 2 mismatches.
    Times are in seconds, and the tolerance is 0.1.

    Duration    360p    720p  apart
    piece 1   12.012  12.012  0.000  ok
    break 1    5.005   5.005  0.000  ok
    piece 2   10.010  10.210  0.200  MISMATCH
    total     27.027  27.227  0.200  MISMATCH

    Change of timeline    360p    720p  apart
    piece 1 to break 1   6.006   6.006  0.000  ok
    break 1 to piece 1  11.011  11.011  0.000  ok
    piece 1 to piece 2  17.017  17.017  0.000  ok

    Break, in program time    360p    720p  apart
    break 1 at 6             6.006   6.006  0.000  inserted
    break 2 at 15           12.012  12.012  0.000  LEFT OUT

    A break is left out if the levels share no boundary there. Its row has their nearest.

The example has two faults on purpose, so the command exits with 1. Piece 2 is 0.2 seconds longer at
720p than at 360p, which also shows in the total. And the levels have no boundary at 15 seconds, so
break 2 is left out of both.

## The words used here
- A **level** is one quality of the stream, such as 360p.
- A **piece** is a stretch of the program that was encoded by itself. It has a playlist at each
  level.
- A **reel** is the playlist that a break plays, such as a run of ads. It too has one for each
  level.
- A **slot** is the time that a break may take. A reel that's longer is **cut** to fit it.
- A **boundary** is the start or the end of a segment.
- A **timeline** is a run of segments with no discontinuity in it. A new one begins wherever a piece
  or a break begins or resumes, and at each discontinuity in a job's own playlist.

## Writing a plan

A plan is a JSON file. It needs only `levels` and `pieces`.

| Field | Meaning |
|-|-|
| `levels` | The levels' names. Each is also the name of that level's joined playlist. |
| `pieces` | The path of each piece's playlists, in playing order. |
| `breaks` | The breaks to insert. |
| `tolerance` | How many seconds the levels may be from each other. The default is 0.1. |
| `early`, `late` | The defaults for the breaks' own `early` and `late`. Each defaults to the tolerance. |
| `spacing` | The fewest seconds of the program between two breaks that don't share a boundary. The default is 0. |

Paths start from the plan's folder, and `{level}` stands for each level's name. In place of one such
path, you can name each file, as in `{"360p": "act1/low.m3u8", "720p": "act1/high.m3u8"}`.

Each break needs `playlists`, and either `at` or `after`.

| Field | Meaning |
|-|-|
| `playlists` | The path of the break's reel, written like a piece's. |
| `at` | The time that the break asks for, in seconds of the program without any breaks. |
| `early`, `late` | The break's window: how many seconds before and after `at` it may go, ends included. |
| `after` | The number of the piece that the break follows, or 0 for the very start. Such a break has no window. |
| `slot` | The seconds that the reel is cut to. Without a slot, the reel plays whole. |
| `required` | If this is `true` and the break can't go in, nothing is written. Other breaks are just left out. |

A time may have any number of digits, and an exponent. It's rounded to the nearest nanosecond from
the digits as written, with a half going away from zero, so a script's `6.005999999999999` is 6.006.
Only the rounded time is used, and it has to be from 0 to 1,000,000,000.

### Where breaks go
A break goes into every level or into none. It needs a boundary in each level that's inside its
window, or exactly at its piece's end, and those boundaries have to be within the tolerance of each
other. To ask for the next boundary that the levels share, write `"early": 0, "late": 100000`.

Breaks play in order of time, and those with the same time play in the order of the plan. Required
breaks are placed first, and then the others, each in that order. A break takes its best place that
keeps the order and the spacing, in every level, with all the breaks that are placed so far.

### Cutting a reel to a slot
Slots let one long reel fill breaks of different lengths. With `"slot": 30`, each level plays the
reel from its first segment, and stops before the one that would take it past 30 seconds plus the
tolerance. No segment is split, skipped or repeated, and a shorter reel plays whole. If even the
first segment doesn't fit at some level, the slot is too short, and the break can't go in.

If one level has to stop before a discontinuity in the reel, the others stop before it too. If a cut
falls inside an ad, the `#EXT-X-CUE-IN` that ended that ad moves to the end of the break.

## Reading the result

A row of the report reads `MISMATCH` if its levels are further apart than the tolerance. A break is
measured as it plays, after any cut. A break that didn't go in reads `CROWDED OUT` if it would have
had a place as the plan's only break, and otherwise `LEFT OUT`.

| Exit code | Meaning |
|-|-|
| 0 | The files were written, and there's nothing to report. Breaks may have been cut, or moved within their windows. |
| 1 | The files were written, but the report has a mismatch, or a break that didn't go in. |
| 2 | Nothing was written. The plan is bad, a required break has no place, a link was switched, or playlists are missing, unfinished or can't play together. |
| 3 | The output couldn't be saved. |

If the files are saved but the summary can't be printed, the code is 101, or 141 for a closed pipe.

A piece that's missing at one level stops the join for all of them. A piece also counts as missing
if all of its segments are `#EXT-X-GAP` at some level, though a reel may be all gaps.

## Publishing the output

Relative URIs are rewritten to lead from the output folder to the jobs' files, so publish the
folders in the same arrangement.

The output folder belongs to stitch. It's replaced as a whole, and only if it holds nothing but an
earlier run's files. So keep your multivariant playlist beside it, and not in it.

## Limits

**Breaks**
- No break is moved to make room for a later one. So a break can be crowded out, even a required
  one, though another arrangement would have held them all.
- A break can land inside the program's own ad markers, between a `CUE-OUT` and its `CUE-IN`.
- A dated reel that's used in several breaks repeats its dates and its date ranges' IDs. RFC 8216
  forbids the repeated dates, and a player may take the ranges for a single ad.

**Slots**
- A slot can cut levels a whole segment apart. With `"slot": 30`, segments of 6.006 seconds play for
  30.030, and those of 6.037 for 24.148. That's reported as a mismatch, but the levels are still
  written, and stay out of step for the rest of the program.
- A cut closes only `#EXT-X-CUE-OUT`, and not other kinds of marker, such as an `#EXT-X-DATERANGE`
  with `SCTE35-OUT`. Lengths in tags, as in `#EXT-X-CUE-OUT:180`, stay as they were written.

**Playlists**
- A persistent tag that stitch doesn't know, such as `#EXT-X-FAXS-CM`, spills onto later pieces and
  breaks. A URI in it isn't rewritten, since only those of segments, keys and initialization
  sections are.
- A finished playlist that lost its first segments can't be told from a short one, so it shows only
  if the levels' lengths differ.

**Links and folders**
- Symbolic links are resolved before URIs are rewritten, which can give URIs that don't work once
  they're published. If `www/jobs` is a link to `store`, the playlists in `www/show` get URIs such
  as `../../store/job/b.ts`, which lead out of `www`.
- A link to a job's folder may be switched during a run. Each playlist's URIs then lead to the
  folder that it was read from, or else nothing is written. But different playlists may come from
  either side of the switch.
- Folders mustn't be renamed during a run. Nor may a link be switched and then switched back, if the
  output is behind it, or if a playlist that's itself a link leads through it a second time.
- Edits by hand to stitch's own files are lost at the next run. Nothing else may write to the output
  folder during a run, since a file that arrives between the last check and the swap is lost too.
  For a day's program that gap is about 50 ms, and it's longer on a slow disk.

**Time and memory**
- A day of two-second segments at ten levels, with 143 breaks, takes under a second and about 450
  MB, even if every window spans the day and the levels share no boundary in it.
- A reel is read whole for each break, so cutting all 143 from one of half an hour takes about a
  second and 1.1 GB.

## What's proved
Stet's prover shows that the statements below hold for every input, in any run that gets as far as
saving. That a valid plan isn't refused is only tested, except as Slots says below.

The statements are about the plan and the segments as stitch read them. **Understanding the text
that goes in, and printing the text that comes out, are only tested.** That includes each segment's
duration, byte range, keys, IV, initialization section and discontinuity, and noticing that a
playlist is unfinished or malformed.

- **Reading.** Nothing is written unless every piece and break was read at every level, each from
  the path that the plan lists for it. The plan and those playlists are the only inputs opened. Each
  URI line of a playlist becomes one segment of that piece or break, in order. Every piece has a
  segment that isn't a gap, at every level. A playlist's folder is resolved before it's read, and
  its URIs are rewritten for that same folder. Telling which segments are gaps, finding the plan's
  folder, filling in `{level}`, splitting a path and the rewriting itself are only tested.
- **The program.** With its breaks taken out, each joined level is exactly its pieces' segments, in
  order, with their durations, byte ranges and initialization references.
- **Breaks.** Each break is in every level or in none, once, and with no slot it's whole and
  unchanged. It's inside its window or at its piece's end, with the levels within the plan's
  tolerance of each other. The search checks the window and the tolerance on every call.
- **Slots.** No break plays for longer than its slot plus the plan's tolerance. Each level has as
  many of its first segments as fit, up to the first discontinuity that some level doesn't get past,
  if every level's reel has that one. The last of them gains the tags that closed the job. A reel
  with equally many discontinuities at every level is never refused for their number, whatever the
  slot. A slot is too short exactly if some level's first segment doesn't fit, and then the break
  stays out. Which tags are a segment's own and which close the job is only tested.
- **Ad markers.** A `CUE-OUT` that plays has a `CUE-IN` after it in its break, if it had one in the
  reel. A cut adds at most one tag to the job's closing ones, and that's a `CUE-IN` that it dropped.
  Telling which tags are markers is only tested. So is that it's the first one dropped, and that
  it's kept only where it's needed.
- **The schedule.** Inserted breaks keep the order and the spacing. A break stays out only if its
  slot is too short, or it has no place that keeps the levels' timelines in step, and the order and
  the spacing with the breaks placed so far. Every required break is in, which is checked on every
  run. That a break takes the best of several places is only tested, and so is that optional breaks
  never affect where a required one goes.
- **Timelines.** All levels pass through the same timelines in the same order.
- **Tags.** The tags that are chosen give each segment its own keys and initialization section, and
  give that section its own keys. There's one discontinuity wherever the timeline changes, and none
  elsewhere. Dates, bitrates and the playlist's header are only tested.
- **The report.** It has each level's true length for every piece, every inserted break and the
  total, and its true time for every change of timeline. Such a row is a mismatch exactly when two
  of its times are further apart than the plan's tolerance. The table of where breaks went is only
  tested, though the schedule is proved to count a break as crowded out exactly if it stayed out
  but would have gone in alone.
- **The exit code** is 0 if there's no mismatch and every break went in, and otherwise 1. That the
  process then exits with it is only tested.
- **Saving.** What's handed over to be saved is that report, and for each level the text of its own
  joined segments. No other code can change a file. The saving itself is only tested.

## What's only tested
- A model of a player gets the same URIs, durations, byte ranges, keys, IVs, initialization
  sections, dates and bitrates from the joined text as from the jobs', on generated jobs and breaks,
  with and without slots.
- The places of breaks, the report's rows, the summary, the exit code and the required breaks that
  an error names agree with a slow model, on generated plans of one to four levels, with durations
  in milliseconds, five sizes each of tolerance, window and spacing, and slots of up to five
  seconds.
- Required breaks go to the same places with and without the optional ones, on such plans.
- A plan's times are rounded to the right nanosecond, on generated numbers across the whole range,
  and generated plans give the same output as they do when they're rounded by hand.
- Headers, refusals, exit codes 2 and 3, and the wording of the report and the errors are checked
  against examples.
- After a kill, a power cut, a failing disk or a second run at the same time, the output is all old
  or all new.
- Other people's files, links and copies of earlier playlists aren't replaced. To tell, stitch reads
  an earlier report and the first bytes of its playlists.
- Clashing date ranges, zeroed playlists and media named by mistake are refused, on generated
  cases. A job that contradicts only its own date range isn't.
- A playlist that's appended to another is refused, wherever the first one stops.
- A byte range stays with its own job's media if a link is switched once, before any file
  operation of a run, whether the link leads to a piece or to the output.
- Damaged plans and playlists don't crash it.

It hasn't been tried with a real player.

## Working on it

NOTES.md has the rules that must always hold, and the finer ones that aren't given here. AGENTS.md
says where things are in the code. These two commands check a change:

    stet prove --thorough
    stet test --thorough --scripts
