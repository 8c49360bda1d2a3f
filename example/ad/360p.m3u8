#EXTM3U
#EXT-X-VERSION:6
#EXT-X-TARGETDURATION:6
#EXT-X-MAP:URI="360p-init.mp4"
#EXTINF:5.005,
360p-0.m4s
#EXT-X-ENDLIST
