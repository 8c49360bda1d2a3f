# Notes

## Open questions
- Do rules 10 and 12 bind only what those fields brought? They're read so. Word for word, they'd
  forbid mending any fault in a plan that lacks the fields, such as by refusing a piece of gaps.

## Rules that must always hold
1. Viewers get every segment of the program, once and in order, with the exact duration and byte
   range that its job gave it.
2. Every segment is played with its own initialization section and keys, and never with those of
   the piece or the break before it.
3. A break is in every level or in none. It's inside its window, or at its piece's end, in every
   level, with the levels within the tolerance of each other and the order and spacing kept. None is
   left out while such a place remains at its turn, unless its slot is too short.
4. Every change of timeline is marked, and all levels have the same changes in the same order.
5. If a piece is missing at any level, nothing is written for any level.
6. No difference beyond the tolerance goes unreported, in the duration of a piece, an inserted break
   or the whole, or in the time of a change of timeline.
7. No media is opened, and no file of mine is overwritten or removed. But the output folder belongs
   to stitch: edits by hand to its own files are lost, and nothing else may write there during a run.
8. A plan gives just the files, summary and exit code that it would give with each of its times
   rounded to the nanosecond by hand. No time with nine places or fewer is changed, however large.
9. If anything is written, every required break is in it, at just the place in the program that it
   would have without the optional breaks.
10. A plan with no `early`, `late`, `after`, `spacing`, `required` or `slot` gives the same
    playlists, summary and exit code as it did before there were such fields.
11. No break plays for longer than its slot plus the tolerance.
12. A plan with no `slot` gives the same files, summary and exit code as it did before there were
    slots.
13. A cut never leaves open a `CUE-OUT` that the reel closed.
14. If a reel has equally many discontinuities at every level, no slot makes them differ.
15. Switching a folder's link never gives one job's byte ranges to another's media.

## Other rules
- An optional break with no place is left out of every level, and a mismatch is only reported.
  Neither stops the join, but a break's missing playlist does.
- A stretch between two changes of timeline isn't compared by itself, so it can differ by up to twice
  the tolerance. Timelines of 6, 6 and 6 seconds pass against 5.9, 6.2 and 5.9.
- A playlist with no `#EXT-X-ENDLIST` or no segments counts as missing, since its job may not have
  finished. So does a piece whose segments are all `#EXT-X-GAP`. One run names every playlist that's
  missing or malformed.
- A playlist with a zero byte anywhere is refused as damaged. Media that's named by mistake, as a
  playlist or as the plan, is refused by how it begins, and isn't loaded unless it comes by a pipe.
- Any line after the first that ends in `#EXTM3U`, even a comment, is refused as the start of another
  playlist. In the middle of a line it means nothing.
- Every piece and break begins a new timeline, since only the media could show that its timestamps
  continue from the one before.
- The join is refused if a piece or a break has more discontinuities at one level than at another,
  if a segment with no `#EXT-X-MAP` would follow one that has one, or if a level mixes I-frame
  playlists with others. HLS can't express these so that they play correctly.
- The join is also refused if two of a level's parts have an `#EXT-X-DATERANGE` with the same ID, and
  one writes an attribute differently from its first value, which the other gave. Those that agree
  are kept, so a range can span pieces. An ID is never renamed.
- A job that contradicts only its own date range is joined, and both tags are kept as written.
  Its first value counts: after `DURATION=4` and then 3, another part may give 4, and not 3.
- A break can't be at a change of timeline in one level and inside a timeline in another.
- Of several places for a break, it takes the one with the least sum of its furthest level's
  distance from `at` and the distance between its levels. A tie goes to the earlier.
- Several breaks may share a boundary, and one may be at the very start or end, whatever the
  spacing. Two that share a boundary in one level share it in all. The two ends of a segment of no
  length are different boundaries.
- The order of breaks goes by the times that they ask for, and not by where they land. So a break
  that lands late can crowd out the next, even if that one has a free boundary before it.
- A required break with no place takes no room from those after it. The error has a line for each
  that has none.
- A slot that's too short for the first segment at any one level keeps the break out of all. That
  break takes no room from others and is never crowded out. The slot is given as the reason, even if
  the break has no boundary either.
- A break with a slot is checked against other levels and parts as it's cut. So discontinuities, date
  ranges, bitrates and durations past the cut don't count, and if its slot is too short, its
  discontinuities aren't compared at all.
- Only a discontinuity between two segments counts, so one after a reel's last segment gives a cut
  nowhere to stop.
- The segments that a cut keeps have the dates that their job gave them, even by a tag past the cut.
  A length in a tag that's passed on, such as `#EXT-X-CUE-OUT:180`, isn't changed to suit the slot.
- A `#EXT-X-CUE-IN` with a value is a marker too. One that a cut keeps goes before the tags that
  close the job, as it did in the reel. A `CUE-OUT` among those tags doesn't call for one.
- The report lists breaks in order of time, and then of the plan. The row of one with `at` that's
  left out or crowded out has each level's boundary nearest to `at`, even outside its window.
- One fault can show in several rows of the report, and so count as several mismatches.
- `#EXTINF` is copied as it was written. For comparisons it's rounded to the nanosecond. A level,
  with all the plan's breaks as they're cut, can last up to 1,000,000,000 seconds.
- A time in the plan may be in quotes, and is then read like the same JSON number without them.
- `after` may be written as `2.0` or `2e0`, but it isn't rounded, and can't be in quotes. No
  field of the plan may be `null`.
- Every segment's byte range is written with its offset, and an IV that the sequence number implied
  is written out, since the joined playlist is numbered from 0. An IV is implied by an `AES-128` key
  of any format, and by a `SAMPLE-AES` key of the identity format.
- `METHOD=NONE` ends the keys of every format.
- A job's dates run on across its own discontinuities, and back from its first date. Where a dated
  job begins or resumes with no date tag, one is written in UTC, to the millisecond. A date with no
  offset is taken as UTC. An undated job gets no tag, so a player dates it from its neighbors.
- If an `#EXT-X-BITRATE` would spill onto segments that had none, that level loses all of those
  tags. The report says so, and the exit code isn't affected.
- All levels get the same target duration. `#EXT-X-INDEPENDENT-SEGMENTS` is kept only if every part
  of the level has it.
- Comments, `#EXT-X-START`, `#EXT-X-ALLOW-CACHE` and low-latency tags are dropped. `#EXT-X-DEFINE`
  and `#EXT-X-SKIP` are refused. Any other tag stays with its segment unread, so a URI in it isn't
  rewritten.
- A date or an `#EXT-X-GAP` after a job's last segment is dropped, since it would otherwise apply to
  the next part's first segment.
- URIs are rewritten between the folders' real locations, with symbolic links resolved. One that has
  a scheme or begins with a slash is left alone. If a playlist is itself a link, its URIs start from
  the link's folder.
- A switched link stops the join, with exit code 2, only if the output's path then leads elsewhere,
  or if it's switched while a playlist behind it is read that's itself a link out of its folder.
- A level's name has only ASCII letters, digits and `. - _ @`, and no two may differ only in case.
- A playlist in the output folder counts as an earlier run's if it begins with stitch's own comment,
  and is named for a level of this plan or of the report beside it. Its replacement's permissions
  come from the umask.
- The folder that holds the output folder has to exist. Of two runs that save to the same folder at
  once, one may stop with exit code 3.
