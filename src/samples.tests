// Small playlists for the tests of other modules.
import ./playlist { Part, Playlist }
import ./quality { Level }
import ./reader

// Builds a playlist from words. A number is a segment of that duration, named after its position,
// | is a discontinuity, and any other word is a tag.
pub fn playlist_text(words: Str) -> Text {
  var text = "#EXTM3U\n", count = 0
  for word in words.words() {
    if word == "|" {
      text.add("#EXT-X-DISCONTINUITY\n")
    } else if word.starts_with("#") {
      text.add("{word}\n")
    } else {
      text.add("#EXTINF:{word},\n{count}.ts\n")
      count += 1
    }
  }

  text + "#EXT-X-ENDLIST\n"
}

// Each part is given as words. Pieces are in the folders p1, p2 and so on, and reels in b1, b2.
pub fn level(name: Str, pieces: [Str], reels: [Str] = []) -> Level {
  Level {
    name,
    pieces: List.filled_by(pieces.size, at => parsed(pieces[at], :piece(at + 1), "p{at + 1}/")),
    reels: List.filled_by(reels.size, at => parsed(reels[at], :ad_break(at + 1), "b{at + 1}/")),
  }
}

fn parsed(words: Str, part: Part, folder: Str) -> Playlist {
  reader.parse(playlist_text(words), part, folder) catch _ { panic("a sample is valid") }
}
