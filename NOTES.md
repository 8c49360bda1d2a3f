# Notes

## Rules that must always hold
1. Viewers get every segment of the program, once and in order, with the exact duration and byte
   range that its job gave it. Switching a folder's link never gives one job's byte ranges to
   another's media.
2. Every segment is played with its own initialization section and keys, and never with those of
   the piece or the break before it.
3. A break is in every level or in none. It's inside its window, or at its piece's end, in every
   level, with the levels within the tolerance of each other and the order and spacing kept. None is
   left out while such a place remains at its turn, unless its slot is too short.
4. Every change of timeline is marked, and all levels have the same changes in the same order. If a
   reel has equally many discontinuities at every level, no slot makes them differ.
5. If a piece is missing at any level, nothing is written for any level.
6. No difference beyond the tolerance goes unreported, in the duration of a piece, an inserted break
   or the whole, or in the time of a change of timeline.
7. No media is opened, and no file of the user's is overwritten or removed. But the output folder
   belongs to stitch: edits by hand to its own files are lost, and nothing else may write there
   during a run.
8. A plan gives just the files, summary and exit code that it would give with each of its times
   rounded to the nanosecond by hand. No time with nine places or fewer is changed, however large.
9. If anything is written, every required break is in it, at just the place in the program that it
   would have without the optional breaks.
10. No break plays for longer than its slot plus the tolerance.
11. A cut never leaves open a `CUE-OUT` that the reel closed.

## Other rules

### The plan
- A level's name has only ASCII letters, digits and `. - _ @`, and no two may differ only in case.
- A time may be in quotes, and is then read like the same JSON number without them.
- `after` may be written as `2.0` or `2e0`, but it isn't rounded, and can't be in quotes.
- No field may be `null`.

### Reading playlists
- A playlist with no `#EXT-X-ENDLIST` or no segments counts as missing, since its job may not have
  finished. A missing reel stops the join, even if its break is optional. One run names every
  playlist that's missing or malformed.
- A playlist with a zero byte anywhere is refused as damaged. Media that's named by mistake, as a
  playlist or as the plan, is refused by how it begins, and isn't loaded unless it comes by a pipe.
- A line after the first is refused as the start of another playlist if it ends in `#EXTM3U`, even
  as a comment, or begins with `#EXTM3U:`. Anywhere else, `#EXTM3U` means nothing.
- `#EXTINF` is copied as it was written. For comparisons it's rounded to the nanosecond. A level,
  with all the plan's breaks as they're cut, can last up to 1,000,000,000 seconds.

### Joining
- Every piece and break begins a new timeline, since only the media could show that its timestamps
  continue from the one before.
- The join is refused if a piece or a break has more discontinuities at one level than at another,
  if a segment with no `#EXT-X-MAP` would follow one that has one, or if a level mixes I-frame
  playlists with others. HLS can't express these so that they play correctly.
- The join is also refused if two of a level's parts have an `#EXT-X-DATERANGE` with the same ID,
  and one writes an attribute differently from its first value, which the other gave. Those that
  agree are kept, so a range can span pieces. An ID is never renamed.
- A job that contradicts only its own date range is joined, and both tags are kept as written.
  Its first value counts: after `DURATION=4` and then 3, another part may give 4, and not 3.

### Placing breaks
- A break can't be at a change of timeline in one level and inside a timeline in another.
- Of several places for a break, it takes the one with the least sum of its furthest level's
  distance from `at` and the distance between its levels. A tie goes to the earlier.
- A break may be at the very start or end, whatever the spacing. Two that share a boundary in one
  level share it in all. The two ends of a segment of no length are different boundaries.
- The order of breaks goes by the times that they ask for, and not by where they land. So a break
  that lands late can crowd out the next, even if that one has a free boundary before it. The time
  of a break with `after` is the earliest of the levels' times at the end of its piece.
- A required break with no place takes no room from those after it. The error has a line for each
  that has none.

### Cutting reels
- A slot is too short if the reel's first segment doesn't fit at some level. Its break takes no room
  from others and is never crowded out, and its discontinuities aren't compared. The report or the
  error gives the slot as the reason, even if the break has no boundary either.
- If a slot would stop one level before its nth discontinuity while another plays past its own,
  every level stops before its nth, for the least such n. If some level's whole reel has no nth, the
  join is refused. Only a discontinuity between two segments counts.
- A reel has to be finished and well formed past the cut. But it's checked against other levels and
  parts as it's cut, so discontinuities, date ranges, bitrates and durations past the cut don't
  count.
- The segments that a cut drops take their tags with them, but the tags after the reel's last
  segment still close the break. The segments that it keeps have the dates that their job gave them,
  even by a tag past the cut.
- If the last ad marker that a level plays of a break is `#EXT-X-CUE-OUT`, the first `#EXT-X-CUE-IN`
  that the cut drops goes after the break's last segment, and before the reel's closing tags. That
  isn't done if those tags have a `CUE-IN` already, and a `CUE-OUT` among them doesn't call for one.
  None is made up.
- Either ad marker may have a value. They don't nest, and `#EXT-X-CUE-OUT-CONT` isn't one.

### The joined playlists
- Every segment's byte range is written with its offset, and an IV that the sequence number implied
  is written out, since the joined playlist is numbered from 0. An IV is implied by an `AES-128` key
  of any format, and by a `SAMPLE-AES` key of the identity format.
- `METHOD=NONE` ends the keys of every format.
- A job's dates run on across its own discontinuities, and back from its first date. Where a dated
  job begins or resumes with no date tag, one is written in UTC, to the millisecond. A date with no
  offset is taken as UTC. An undated job gets no tag, so a player dates it from its neighbors.
- If an `#EXT-X-BITRATE` would spill onto segments that had none, that level loses all of those
  tags. The report says so, and the exit code isn't affected.
- All levels get the same target duration. `#EXT-X-INDEPENDENT-SEGMENTS` is kept only if every part
  of the level has it.
- Comments, `#EXT-X-START`, `#EXT-X-ALLOW-CACHE` and low-latency tags are dropped. `#EXT-X-DEFINE`
  and `#EXT-X-SKIP` are refused. Any other tag stays with its segment, as it was written.
- A date or an `#EXT-X-GAP` after a job's last segment is dropped, since it would otherwise apply to
  the next part's first segment.
- A URI that has a scheme or begins with a slash is left alone. Others are rewritten between the
  folders' real locations, with symbolic links resolved. If a playlist is itself a link, its URIs
  start from the link's folder.

### The report
- A stretch between two changes of timeline isn't compared by itself, so it can differ by up to
  twice the tolerance. Timelines of 6, 6 and 6 seconds pass against 5.9, 6.2 and 5.9.
- Breaks are listed in order of time, and then of the plan. The row of one with `at` that's left out
  or crowded out has each level's boundary nearest to `at`, even outside its window.
- One fault can show in several rows, and so count as several mismatches.

### Files and folders
- A switched link stops the join, with exit code 2, only if the output's path then leads elsewhere,
  or if it's switched while a playlist behind it is read that's itself a link out of its folder.
- A playlist in the output folder counts as an earlier run's if it begins with stitch's own comment,
  and is named for a level of this plan or of the report beside it. Its replacement's permissions
  come from the umask.
- The folder that holds the output folder has to exist.
- Of two runs that save to the same folder at once, one may stop with exit code 3.
