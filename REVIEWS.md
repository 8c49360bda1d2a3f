# Reviews

## 2027-01-07, at 972a65e (after slots)
No bug found that gives a wrong playlist, report or exit code for valid input.

One cosmetic fault: with 2,880 breaks, the summary reads `2880 of 2,880 breaks inserted`. The two
numbers should be written alike.

### What was tried, on the built program
- 10,000 random plans against a separate model of a player and a brute-force schedule. They had one
  to three levels, slots, windows, `after`, spacing, required breaks, segments of no length, keys,
  IVs, initialization sections, byte ranges, dates and closing tags. All agreed, in the segments,
  the breaks' verdicts, the number of mismatches and the exit code.
- Slots at the edge to the nanosecond, out of range and malformed. Odd dates, keys and level names.
- A playlist cut short at every byte, an earlier output used twice as a piece, linked folders and
  playlists, odd folder names, and an output that's a link, is a file or holds someone else's files.
- 40 pairs of runs that saved to one folder at once, with a kill in half of them. The output was
  always all one run's.
- Ten levels of a day with 2,880 breaks, with 10,800 pieces or with drifting levels, and of a week
  with 1,008 breaks. None took over 3.5 seconds. The week took the most memory, 2.2 GB.

### For the owner to decide
Each was seen. All but the last follow README.md or NOTES.md, and could still hurt a user.
1. **An optional break's slot can stop the whole join** (the open question in NOTES.md). Take a reel
   of six 30-second ads with discontinuities between them, in 6-second segments at one level and
   2-second segments at another. With no slot or `"slot": 30`, it exits with 0. With `"slot": 32`,
   it exits with 2 and writes nothing, even if that break has no boundary and would be left out.
   The ticket says that being cut doesn't itself affect the exit code.
2. **A cut can leave an ad marker open, with exit code 0.** If a reel's `#EXT-X-CUE-IN` comes before
   its last segment, such as a closing slate, the cut drops it and keeps the `#EXT-X-CUE-OUT`. A
   player or ad server may then take the rest of the program for an ad.
3. **A cut break still states the reel's length.** `#EXT-X-CUE-OUT:180` stays in a 30-second slot,
   and so does the `DURATION` of a closing `#EXT-X-DATERANGE`.
4. **Levels that nearly agree can be cut a whole segment apart.** With `"slot": 30`, segments of
   6.006 play for 30.030 and those of 6.037 for 24.148. It's reported, with exit code 1, but the
   levels are written 5.9 seconds out of step for the rest of the program.
5. **A dated reel dates an undated program.** The segments after the break get no date tag, so a
   player carries on from the reel's date, however old that is.
6. **Some relative URIs aren't rewritten, and lead nowhere from the output folder,** with exit code 0.
   One is a date range's `X-ASSET-URI="ad.m3u8"`. Another is a segment named
   `seg-2027-01-07T12:00:00.ts`, since all before its first colon counts as a scheme.
7. **Dropping a job's closing date can leave a date range with no date.** If the job's only
   `#EXT-X-PROGRAM-DATE-TIME` follows its last segment, its `#EXT-X-DATERANGE` is written to a
   playlist with no date tag, which RFC 8216 forbids.
8. **Two kinds of damaged playlist are joined, with exit code 0.** One that goes on after
   `#EXT-X-ENDLIST` and is then cut off in a URI gives a segment named `b.t`. In one with lone
   carriage returns, `a.ts\r#EXTINF:6,\rb.ts` is taken as a single URI.
