#!/bin/sh
# Joins a whole day of two-second segments at ten levels, with a break every ten minutes. Every
# segment has a byte range and an implied IV, which is the most work for each.
set -e

awk 'BEGIN {
  for (level = 0; level < 10; level++) {
    for (piece = 0; piece <= 48; piece++) {
      # The last of them is the break.
      file = piece "-" level ".m3u8"
      print "#EXTM3U\n#EXT-X-MAP:URI=\"" piece ".init\"" > file
      print "#EXT-X-KEY:METHOD=AES-128,URI=\"" piece ".key\"" > file
      for (segment = 0; segment < (piece < 48 ? 900 : 15); segment++) {
        print "#EXTINF:2.002,\n#EXT-X-BYTERANGE:500000" (segment ? "" : "@0") "\n" piece ".mp4" > file
      }
      print "#EXT-X-ENDLIST" > file
      close(file)
    }
    levels = levels (level ? "," : "") "\"" level "\""
  }
  for (piece = 0; piece < 48; piece++) pieces = pieces (piece ? "," : "") "\"" piece "-{level}.m3u8\""
  for (n = 1; n < 144; n++) {
    breaks = breaks (n > 1 ? "," : "") sprintf("{\"at\": %.1f, \"playlists\": \"48-{level}.m3u8\"}", n * 600.6)
  }
  print "{\"levels\": [" levels "], \"pieces\": [" pieces "], \"breaks\": [" breaks "], \"tolerance\": 0}"
}' > plan.json

"$PROGRAM" plan.json show > out
echo '10 levels joined, 143 of 143 breaks inserted, 0 mismatches. See show/report.txt' | diff - out
test "$(grep -c '^#EXTINF:2.002,$' show/9.m3u8)" = $((48 * 900 + 143 * 15))
test "$(grep -c '^#EXT-X-DISCONTINUITY$' show/9.m3u8)" = $((143 * 2))
grep -q '^total  *90780.690 ' show/report.txt

# Runs the same breaks with more members in the plan, and checks the exit code and the summary. It
# takes about a second. Trying every boundary in a window that spans the day takes about 40.
schedule() {
  sed "s/\"tolerance\": 0/$1/" plan.json > scheduled.json
  code=0
  (ulimit -t 15; "$PROGRAM" scheduled.json show > out) || code=$?
  test "$code" = "$2"
  echo "10 levels joined, $3. See show/report.txt" | diff - out
}

schedule '"early": 0, "late": 100000' 0 '143 of 143 breaks inserted, 0 mismatches'
schedule '"late": 100000, "spacing": 6006' 1 '141 of 143 breaks inserted, 0 mismatches'

# With one break required, such a spacing leaves the others only its boundary, before it or after.
cp plan.json optional.json
sed 's/"at": 42042.0/"required": true, "after": 24/' optional.json > plan.json
schedule '"early": 100000, "late": 100000, "spacing": 100000' 0 '143 of 143 breaks inserted, 0 mismatches'
test "$(grep -c ' 43243.200  0.000  inserted$' show/report.txt)" = 143
mv optional.json plan.json

# Every break is now cut from a reel of half an hour, which is the first piece.
cp plan.json whole.json
sed 's/"playlists": "48-/"slot": 20, "playlists": "0-/g' whole.json > plan.json
schedule '"tolerance": 0.02' 0 '143 of 143 breaks inserted, 0 mismatches'
test "$(grep -c '^#EXTINF:2.002,$' show/9.m3u8)" = $((48 * 900 + 143 * 10))
mv whole.json plan.json

# One level now has a boundary with the others only at the start, and at the ends of pieces.
for piece in $(seq 0 47); do
  awk '/^#EXTINF/ { n++; if (n == 1) $0 = "#EXTINF:1.002,"; if (n == 900) $0 = "#EXTINF:3.002," } 1' \
    $piece-9.m3u8 > shifted
  mv shifted $piece-9.m3u8
done
schedule '"early": 0, "late": 100000' 0 '143 of 143 breaks inserted, 0 mismatches'
grep -q '^break 1 at 600.6  *1801.800 ' show/report.txt

# With a longer first segment, it shares only the start.
sed 's/^#EXTINF:1.002,/#EXTINF:1.502,/' 0-9.m3u8 > shifted
mv shifted 0-9.m3u8
schedule '"early": 0, "late": 100000' 1 '0 of 143 breaks inserted, 49 mismatches'
schedule '"early": 100000, "late": 100000' 1 '143 of 143 breaks inserted, 49 mismatches'
