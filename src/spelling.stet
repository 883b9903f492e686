// When two spellings are the same name.
import unicode

// These have no ink, but some fonts leave a gap for them: the blank Braille cell and Hangul
// fillers.
const fillers: [Char] = ['\u{2800}', '\u{115f}', '\u{1160}', '\u{3164}', '\u{ffa0}']

// Two names are the same if they share a key. A filler may pass for a space or for nothing, so
// there is a key for each.
pub fn keys(name: Str) -> [Text; 2] { [key(name, filler: " "), key(name, filler: "")] }

fn key(name: Str, filler: Str) -> Text {
  var seen = ""
  for character in name.chars {
    if fillers.has(character) {
      seen.add(filler)
    } else if character.is_space() or not is_invisible(character) {
      seen.push_char(character)
    }
  }

  unicode.name_key(unicode.words(seen).join(" "))
}

fn is_invisible(character: Char) -> Bool {
  unicode.is_default_ignorable(character) or unicode.category(character) is :control | :format
}
