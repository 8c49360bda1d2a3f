#EXTM3U
#EXT-X-VERSION:6
#EXT-X-TARGETDURATION:6
#EXT-X-MAP:URI="720p-init.mp4"
#EXTINF:5.005,
720p-0.m4s
#EXT-X-ENDLIST
