#EXTM3U
#EXT-X-VERSION:6
#EXT-X-TARGETDURATION:6
#EXT-X-MAP:URI="360p-init.mp4"
#EXT-X-KEY:METHOD=AES-128,URI="https://keys.example/act2"
#EXTINF:6.006,
360p-0.m4s
#EXTINF:4.004,
360p-1.m4s
#EXT-X-ENDLIST
