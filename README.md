# stitch

Joins the HLS playlists that separate transcoding jobs left, and inserts breaks where all quality
levels have a segment boundary. It writes one playlist for each level and a report of duration
mismatches. It reads only playlists, and never opens media.

## Running it

    stet build
    tmp/main example/plan.json tmp/show

That writes `360p.m3u8`, `720p.m3u8` and `report.txt` to tmp/show. The example has a piece that's
too long at one level and a break that has no boundary, so that the report has something to show:

    2 levels joined, 1 of 2 breaks inserted, 2 mismatches. See tmp/show/report.txt

The plan is a JSON file:

    {
      "levels": ["360p", "720p"],
      "pieces": ["act1/{level}.m3u8", "act2/{level}.m3u8"],
      "breaks": [
        {"at": 6, "playlists": "ad/{level}.m3u8"},
        {"at": 15, "playlists": "ad/{level}.m3u8"}
      ],
      "tolerance": 0.1
    }

- Paths start from the plan's folder. In place of a path with `{level}` in it, a piece or a break
  can name each file: `{"360p": "act1/360p.m3u8", "720p": "act1/720p.m3u8"}`.
- `breaks` is optional. `at` counts seconds of the program, without any breaks.
- `tolerance` is in seconds, and is 0.1 if it's left out. It's how far a break may be from `at`, and
  how far levels may be from each other.

Relative URIs are rewritten to lead from the output folder to the jobs' files, so publish the
folders in the same arrangement. The output folder is replaced as a whole, and only if it holds
nothing but an earlier run's files. So keep your multivariant playlist beside it, and not in it.

| Exit code | Meaning |
|-|-|
| 0 | Written, with nothing to report |
| 1 | Written, but the report has a mismatch or a break that was left out |
| 2 | Nothing written: a bad plan, or playlists that are missing, unfinished or can't play together |
| 3 | The output couldn't be saved |

A day of two-second segments at ten levels takes about a second and 450 MB.

## What's proved
These are about playlists once they've been read. Reading and printing their text is only tested.
- With its breaks taken out, each joined level is exactly its pieces' segments, in order, with their
  durations, byte ranges and initialization references unchanged.
- The key and map tags that are chosen give each segment its own keys and initialization section,
  and give that section its own keys. There's one discontinuity wherever the timeline changes, and
  none elsewhere.
- The search for a break's place only returns boundaries that are within the tolerance of the
  requested time and of each other, since it checks each candidate on every call. A boundary's time
  is the sum of the durations before it. That the search finds the best place if there is one, and
  that the break is then put there in every level, is only tested.
- Nothing is written unless every piece and break was read at every level.
- A row of the report is a mismatch exactly when two of its times are further apart than the
  tolerance. Working out those times is only tested.

## What's only tested
- A model of a player gets the same URIs, durations, byte ranges, keys, IVs and initialization
  sections from the joined text as from the jobs', on generated jobs and breaks.
- Dates, bitrates, headers, and the wording of the report and the errors, by examples.
- After a kill, a power cut, a failing disk or a second run at the same time, the output is all old
  or all new. Other people's files aren't replaced, and the join needs no media to be there.
- That all levels have the same changes of timeline, which is also checked on every run.

It hasn't been tried with a real player.
