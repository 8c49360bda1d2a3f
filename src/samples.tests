// Small playlists for the tests of other modules.
import ./join { Level }
import ./playlist { Playlist }
import ./reader

// Builds a playlist from words. A number is a segment of that duration, named after its position,
// | is a discontinuity, and any other word is a tag.
pub fn playlist_text(words: Str) -> Text {
  var text = "#EXTM3U\n", count = 0
  for word in words.words() {
    if word == "|" {
      text.add("#EXT-X-DISCONTINUITY\n")
    } else if word.starts_with("#") {
      text.add("{word}\n")
    } else {
      text.add("#EXTINF:{word},\n{count}.ts\n")
      count += 1
    }
  }

  text + "#EXT-X-ENDLIST\n"
}

// Each piece is given as words, and is in a folder named p1, p2 and so on.
pub fn level(name: Str, pieces: [Str]) -> Level {
  var parsed = List<Playlist>()
  for at, words in pieces {
    parsed.push(reader.parse(playlist_text(words), :piece(at + 1), "p{at + 1}/"))
  }

  Level { name, pieces: parsed }
}
