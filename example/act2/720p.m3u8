#EXTM3U
#EXT-X-VERSION:6
#EXT-X-TARGETDURATION:6
#EXT-X-MAP:URI="720p-init.mp4"
#EXT-X-KEY:METHOD=AES-128,URI="https://keys.example/act2"
#EXTINF:6.006,
720p-0.m4s
#EXTINF:4.204,
720p-1.m4s
#EXT-X-ENDLIST
