# Notes

## Open questions
- **What is the tolerance measured between?** The spec doesn't say, so both readings are enforced:
  each level's boundary is within it of the requested time, and of every other level's boundary.
- **Does a break with no shared boundary stop the join?** Breaks are optional, so it doesn't. The
  break is left out of every level, and the report and the exit code say so.
- **Does a duration mismatch stop the join?** The spec only asks for a report, so it doesn't.
- **Which durations have to match?** Those of each piece, each inserted break and the total, and the
  time of each change of timeline. A stretch between two changes isn't compared by itself, so it can
  differ by up to twice the tolerance while both its ends are within it. Timelines of 6, 6 and 6
  seconds pass against 5.9, 6.2 and 5.9. Comparing them would also flag two well-placed breaks.
- **Is a break's missing playlist a missing piece?** It's treated as one, and stops the join.
- **Should clashing `#EXT-X-DATERANGE` IDs be renamed?** The join is refused, since other systems may
  know a cue by its ID. Renaming would let jobs that each number their cues from 1 be joined.
- **May a run discard changes made by hand to its earlier output?** It does, as a build would: edits
  are lost, and the files' permissions come from the umask again. A checksum in each file would let
  it refuse an edited one, which would then have to be moved away before every run.
- **Does anything else write to the output folder during a run?** It's assumed not to. A file that
  arrives while the new folder is being synced is lost. Preventing that would take the right to
  write beside the output folder, to keep the old one there.

## Rules that must always hold
1. Viewers get every segment of the program, once and in order, with the exact duration and byte
   range that its job gave it.
2. Every segment is played with its own initialization section and keys, and never with those of
   the piece or the break before it.
3. A break is in every level or in none, and only where all levels have a boundary within the
   tolerance.
4. Every change of timeline is marked, and all levels have the same changes in the same order.
5. If a piece is missing at any level, nothing is written for any level.
6. No difference beyond the tolerance goes unreported, in the duration of a piece, an inserted break
   or the whole, or in the time of a change of timeline.
7. No media is opened, and no file of mine is overwritten or removed. See the last two questions.
8. A plan gives just the files, summary and exit code that it would give with each of its times
   rounded to the nanosecond by hand. No time with nine places or fewer is changed, however large.

## Other rules
- A playlist with no `#EXT-X-ENDLIST` or no segments counts as missing, since its job may not have
  finished. One run names every playlist that's missing or malformed.
- A playlist with a zero byte anywhere is refused as damaged. Media that's named by mistake, as a
  playlist or as the plan, is refused by how it begins, and isn't loaded unless it comes by a pipe.
- Every piece and break begins a new timeline, since only the media could show that its timestamps
  continue from the one before.
- The join is refused if a piece or a break has more discontinuities at one level than at another,
  if a segment with no `#EXT-X-MAP` would follow one that has one, or if a level mixes I-frame
  playlists with others. HLS can't express these so that they play correctly.
- The join is also refused if two of a level's parts have an `#EXT-X-DATERANGE` with the same ID, and
  one writes an attribute differently from its first value, which the other gave. Those that agree
  are kept, so a range can span pieces.
- A job that contradicts only its own date range is joined, and both tags are kept as written.
- A break can't be at a change of timeline in one level and inside a timeline in another.
- Of several places for a break, it takes the one with the least sum of its furthest level's
  distance from `at` and the distance between its levels. A tie goes to the earlier.
- Breaks are placed in order of `at`, and then of the plan. Several may share a boundary, and one
  may be at the very start or end. A later break never goes before an earlier one.
- One fault can show in several rows of the report, and so count as several mismatches.
- `#EXTINF` is copied as it was written. For comparisons it's rounded to the nanosecond. A level,
  with all the plan's breaks, can last up to 1,000,000,000 seconds.
- A time in the plan may be in quotes, and is then read like the same JSON number without them.
- Every segment's byte range is written with its offset, and an IV that the sequence number implied
  is written out, since the joined playlist is numbered from 0. An IV is implied by an `AES-128` key
  of any format, and by a `SAMPLE-AES` key of the identity format.
- `METHOD=NONE` ends the keys of every format.
- A job's dates run on across its own discontinuities, and back from its first date. Where a dated
  job begins or resumes with no date tag, one is written in UTC, to the millisecond. A date with no
  offset is taken as UTC. An undated job gets no tag, so a player dates it from its neighbors.
- If an `#EXT-X-BITRATE` would spill onto segments that had none, that level loses all of those
  tags. The report says so, and the exit code isn't affected.
- All levels get the same target duration. `#EXT-X-INDEPENDENT-SEGMENTS` is kept only if every part
  of the level has it.
- Comments, `#EXT-X-START`, `#EXT-X-ALLOW-CACHE` and low-latency tags are dropped. `#EXT-X-DEFINE`
  and `#EXT-X-SKIP` are refused. Any other tag stays with its segment unread, so a URI in it isn't
  rewritten.
- A date or an `#EXT-X-GAP` after a job's last segment is dropped, since it would otherwise apply to
  the next part's first segment.
- URIs are rewritten between the folders' real locations, with symbolic links resolved. One that has
  a scheme or begins with a slash is left alone. If a playlist is itself a link, its URIs start from
  the link's folder.
- A level's name has only ASCII letters, digits and `. - _ @`, and no two may differ only in case.
- A playlist in the output folder counts as an earlier run's if it begins with stitch's own comment,
  and is named for a level of this plan or of the report beside it. Edits to such a file are lost.
- The folder that holds the output folder has to exist. Of two runs that save to the same folder at
  once, one may stop with exit code 3.
