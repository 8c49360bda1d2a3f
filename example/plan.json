{
  "levels": ["360p", "720p"],
  "pieces": ["act1/{level}.m3u8", "act2/{level}.m3u8"],
  "breaks": [
    {"at": 6, "playlists": "ad/{level}.m3u8"},
    {"at": 15, "playlists": "ad/{level}.m3u8"}
  ],
  "tolerance": 0.1
}
