# Notes

## Open questions
- **What is the tolerance measured between?** The spec doesn't say, so both readings are enforced:
  each level's boundary is within it of the requested time, and of every other level's boundary.
- **Does a break with no shared boundary stop the join?** Breaks are optional, so it doesn't. The
  break is left out of every level, and the report and the exit code say so.
- **Does a duration mismatch stop the join?** The spec only asks for a report, so it doesn't.
- **Is a break's missing playlist a missing piece?** It's treated as one, and stops the join.

## Rules that must always hold
1. Viewers get every segment of the program, once and in order, with the exact duration and byte
   range that its job gave it.
2. Every segment is played with its own initialization section and keys, and never with those of
   the piece or the break before it.
3. A break is in every level or in none, and only where all levels have a boundary within the
   tolerance.
4. Every change of timeline is marked, and all levels have the same changes in the same order.
5. If a piece is missing at any level, nothing is written for any level.
6. No difference in duration beyond the tolerance goes unreported.
7. No media is opened, and no file of mine is overwritten or removed.
