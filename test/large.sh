#!/bin/sh
# Joins a whole day of two-second segments at ten levels, with a break every ten minutes. Every
# segment has a byte range and an implied IV, which is the most work for each.
set -e

awk 'BEGIN {
  for (level = 0; level < 10; level++) {
    for (piece = 0; piece <= 48; piece++) {
      # The last of them is the break.
      file = piece "-" level ".m3u8"
      print "#EXTM3U\n#EXT-X-MAP:URI=\"" piece ".init\"" > file
      print "#EXT-X-KEY:METHOD=AES-128,URI=\"" piece ".key\"" > file
      for (segment = 0; segment < (piece < 48 ? 900 : 15); segment++) {
        print "#EXTINF:2.002,\n#EXT-X-BYTERANGE:500000" (segment ? "" : "@0") "\n" piece ".mp4" > file
      }
      print "#EXT-X-ENDLIST" > file
      close(file)
    }
    levels = levels (level ? "," : "") "\"" level "\""
  }
  for (piece = 0; piece < 48; piece++) pieces = pieces (piece ? "," : "") "\"" piece "-{level}.m3u8\""
  for (n = 1; n < 144; n++) {
    breaks = breaks (n > 1 ? "," : "") sprintf("{\"at\": %.1f, \"playlists\": \"48-{level}.m3u8\"}", n * 600.6)
  }
  print "{\"levels\": [" levels "], \"pieces\": [" pieces "], \"breaks\": [" breaks "], \"tolerance\": 0}"
}' > plan.json

"$PROGRAM" plan.json show > out
echo '10 levels joined, 143 of 143 breaks inserted, 0 mismatches. See show/report.txt' | diff - out
test "$(grep -c '^#EXTINF:2.002,$' show/9.m3u8)" = $((48 * 900 + 143 * 15))
test "$(grep -c '^#EXT-X-DISCONTINUITY$' show/9.m3u8)" = $((143 * 2))
grep -q '^total  *90780.690 ' show/report.txt
