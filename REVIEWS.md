# Reviews

## 2027-01-07, at 972a65e (after slots)
No bug found that gives a wrong playlist, report or exit code for valid input.

One cosmetic fault: with 2,880 breaks, the summary reads `2880 of 2,880 breaks inserted`. The two
numbers should be written alike.

### What was tried, on the built program
- 10,000 random plans against a separate model of a player and a brute-force schedule. They had one
  to three levels, slots, windows, `after`, spacing, required breaks, segments of no length, keys,
  IVs, initialization sections, byte ranges, dates and closing tags. All agreed, in the segments,
  the breaks' verdicts, the number of mismatches and the exit code.
- Slots at the edge to the nanosecond, out of range and malformed. Odd dates, keys and level names.
- A playlist cut short at every byte, an earlier output used twice as a piece, linked folders and
  playlists, odd folder names, and an output that's a link, is a file or holds someone else's files.
- 40 pairs of runs that saved to one folder at once, with a kill in half of them. The output was
  always all one run's.
- Ten levels of a day with 2,880 breaks, with 10,800 pieces or with drifting levels, and of a week
  with 1,008 breaks. None took over 3.5 seconds. The week took the most memory, 2.2 GB.

### For the owner to decide
Each was seen. All but the last follow README.md or NOTES.md, and could still hurt a user.
1. **An optional break's slot can stop the whole join** (the open question in NOTES.md). Take a reel
   of six 30-second ads with discontinuities between them, in 6-second segments at one level and
   2-second segments at another. With no slot or `"slot": 30`, it exits with 0. With `"slot": 32`,
   it exits with 2 and writes nothing, even if that break has no boundary and would be left out.
   The ticket says that being cut doesn't itself affect the exit code.
2. **A cut can leave an ad marker open, with exit code 0.** If a reel's `#EXT-X-CUE-IN` comes before
   its last segment, such as a closing slate, the cut drops it and keeps the `#EXT-X-CUE-OUT`. A
   player or ad server may then take the rest of the program for an ad.
3. **A cut break still states the reel's length.** `#EXT-X-CUE-OUT:180` stays in a 30-second slot,
   and so does the `DURATION` of a closing `#EXT-X-DATERANGE`.
4. **Levels that nearly agree can be cut a whole segment apart.** With `"slot": 30`, segments of
   6.006 play for 30.030 and those of 6.037 for 24.148. It's reported, with exit code 1, but the
   levels are written 5.9 seconds out of step for the rest of the program.
5. **A dated reel dates an undated program.** The segments after the break get no date tag, so a
   player carries on from the reel's date, however old that is.
6. **Some relative URIs aren't rewritten, and lead nowhere from the output folder,** with exit code 0.
   One is a date range's `X-ASSET-URI="ad.m3u8"`. Another is a segment named
   `seg-2027-01-07T12:00:00.ts`, since all before its first colon counts as a scheme.
7. **Dropping a job's closing date can leave a date range with no date.** If the job's only
   `#EXT-X-PROGRAM-DATE-TIME` follows its last segment, its `#EXT-X-DATERANGE` is written to a
   playlist with no date tag, which RFC 8216 forbids.
8. **Two kinds of damaged playlist are joined, with exit code 0.** One that goes on after
   `#EXT-X-ENDLIST` and is then cut off in a URI gives a segment named `b.t`. In one with lone
   carriage returns, `a.ts\r#EXTINF:6,\rb.ts` is taken as a single URI.

## 2027-01-08, at 55354ba (a second look, where the first didn't)
Two bugs. Each writes a wrong playlist with exit code 0, and each needs an unusual situation. None
was found with well-formed playlists that stay put during the run.

### Bugs, worst first
1. **Two playlists in one file are joined as one job, if the first has no final newline.**

       printf '#EXTM3U\n#EXT-X-KEY:METHOD=AES-128,URI="a.key"\n#EXTINF:6,\na.ts\n#EXT-X-ENDLIST' > one
       printf '#EXTM3U\n#EXTINF:6,\nb.ts\n#EXT-X-ENDLIST' > two
       cat one two > p.m3u8
       echo '{"levels": ["a"], "pieces": ["p.m3u8"]}' > plan.json
       stitch plan.json out

   - Right: exit code 2 and nothing written. That's what happens with the newline ("another playlist
     begins here"), and rules 2 and 4 in NOTES.md rule out joining them like this.
   - Seen: exit code 0. The clear `b.ts` is played with `a.key`, there's no discontinuity before it,
     and the line `#EXT-X-ENDLIST#EXTM3U` is written in the middle of the output.
   - The same goes for a job that's cut off in a line, with its retry appended. Three segments cut off
     in the second URI came out as `s0.ts`, `s1#EXTM3U`, `s0.ts`, `s1.ts`, `s2.ts`, with exit code 0.
     Either is refused if the second playlist has an `#EXT-X-MEDIA-SEQUENCE` after a first's segment.
2. **If a link to a job's folder is switched during a run, one job's byte ranges can be given to
   another's media.** `cur` links to `v1`, and is switched to `v2` as its playlist is read. The pipe
   here only fixes the timing:

       mkdir v1 v2; ln -s v1 cur; mkfifo v1/a.m3u8
       list() { printf '#EXTM3U\n#EXTINF:6,\n#EXT-X-BYTERANGE:%s@0\nm.ts\n#EXT-X-ENDLIST\n' $1; }
       list 200 > v2/a.m3u8
       echo '{"levels": ["a"], "pieces": ["cur/a.m3u8"]}' > plan.json
       { list 100; ln -sfn v2 cur; } > v1/a.m3u8 &
       stitch plan.json out

   - Right: `100@0` of `../v1/m.ts`, or `200@0` of `../v2/m.ts`, or a refusal. SPEC.md and rule 1
     say that a segment keeps the byte range that its job gave it.
   - Seen: `100@0` of `../v2/m.ts`, which neither job listed, with exit code 0.
   - With ordinary files of 1,800 segments at two levels, and one switch at a random time in the
     run's first 4 ms, it happened in 53 of 1,500 runs. Another 253 took one level from each job,
     which a reader of separate files can't always prevent.

### What was tried, on the built program
- 2,800 random plans of two to eight levels, with durations and tolerances down to a nanosecond.
  Every number in the report, the target duration, the bitrates and `#EXT-X-INDEPENDENT-SEGMENTS`
  agreed with the playlists. Reversing the levels changed no playlist. Joining the output again
  changed only its URIs, and the date of an undated start.
- Over 100 ways to name the plan, the output and a piece: `..` after a link, `/./`, `--`, names that
  aren't UTF-8, and the like. Every URI that was written led back to its file.
- Keys of several formats around initialization sections, I-frames, leap seconds and other dates,
  byte-order marks, repeated names in the plan, level names such as `..`, and a playlist cut off at
  every byte with another appended.
- A limit on file size, a full standard output, input by a pipe, and an output folder's permissions.
- A day with a key and a 600-byte signed URI for each segment, and weeks with thousands of breaks.

### For the owner to decide
Each was seen, and none is ruled out by SPEC.md, README.md or NOTES.md. The numbers follow on.

9. **A piece that's mostly or wholly absent can pass, with exit code 0.** One whose segments are all
   `#EXT-X-GAP` at one level gets "0 mismatches". So does a finished playlist that kept only its last
   few segments (`#EXT-X-MEDIA-SEQUENCE:595`), as an encoder with a sliding window leaves it, unless
   the levels differ. Partial segments after the last whole one are dropped, also without a word.
10. **One dated reel in several breaks repeats its dates and its date range's ID.** Two places in the
    playlist then have the same date, which RFC 8216 forbids, and the breaks' `#EXT-X-DATERANGE`
    tags count as one range, so a player may signal only one ad. Reusing a reel is what slots are for.
11. **A break can land inside the program's own ad markers.** At the end of a stretch between
    `#EXT-X-CUE-OUT` and `#EXT-X-CUE-IN`, it goes before the `CUE-IN`. If it has its own markers, the
    order is OUT, OUT, IN, IN.
12. **A persistent tag that stitch doesn't know spills onto other parts.** `#EXT-X-FAXS-CM`, which is
    DRM data, stays in force over a clear break, and its relative URI isn't rewritten.
13. **Links can give URIs that don't work once published,** with exit code 0. With `www/jobs` linked
    to `store`, `www/show` gets `../../store/job/b.ts`, which is outside `www`. With `latest/a.m3u8`
    linked to a job's playlist, it gets `../../latest/b.ts`, which doesn't exist.
14. **Breaks that stay out are slow to report on a long program.** A week of 2.002-second segments at
    ten levels, with six breaks every ten minutes, takes 10 seconds if all go in, and 54 if nine in
    ten are left out. A day takes about one either way.
15. **Memory grows with the reel's length for each break.** That week takes 4.4 GB with a three-minute
    reel, and one with 1,008 breaks from a half-hour reel takes 4.9 GB.
16. **A second run loosens a playlist's permissions,** from 640 to 644, though it may hold key URIs.
    The folder keeps a mode of 750. But with that mode and a group that the user isn't in, every
    later run stopped with exit code 3 and just "access is denied". That was tried only as root.
