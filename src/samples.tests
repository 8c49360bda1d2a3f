// Small playlists for the tests of other modules.

// Builds a playlist from words. A number is a segment of that duration, named after its position,
// | is a discontinuity, and any other word is a tag.
pub fn playlist_text(words: Str) -> Text {
  var text = "#EXTM3U\n", count = 0
  for word in words.words() {
    if word == "|" {
      text.add("#EXT-X-DISCONTINUITY\n")
    } else if word.starts_with("#") {
      text.add("{word}\n")
    } else {
      text.add("#EXTINF:{word},\n{count}.ts\n")
      count += 1
    }
  }

  text + "#EXT-X-ENDLIST\n"
}
