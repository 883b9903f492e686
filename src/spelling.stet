// When two spellings are the same name.
import unicode
import ./unseen

// Names that are the same share this key, as do those that differ only in where their words break.
pub fn key(name: Str) -> Text { read_name(name).letters }

// A blank glyph may pass for a space or for nothing, and each one by itself.
pub fn are_same(one: Str, other: Str) -> Bool {
  (first, second) = (read_name(one), read_name(other))
  first.letters == second.letters and first.has_spaces_of(second) and second.has_spaces_of(first)
}

// `spaces` and `blanks` are offsets in `letters`.
data Reading { letters: Text = "", spaces: List<Int> = [], blanks: List<Int> = [] }

fn Reading.has_spaces_of(self, other: Reading) -> Bool {
  other.spaces.all(at => at == 0 or at == @letters.size or @spaces.has(at) or @blanks.has(at))
}

const dot_above: Char = '\u{307}'

fn read_name(name: Str) -> Reading {
  var reading = Reading {}, is_on_an_i = false
  for character in unicode.nfd(unicode.fold_full(unicode.nfd(name))).chars {
    if unseen.is_blank_glyph(character) {
      reading.blanks.push(reading.letters.size)
    } else if character.is_space() {
      reading.spaces.push(reading.letters.size)
    } else if not unseen.is_ignored_in_names(character) {
      // Turkish pairs I with ı and İ with i, so all four are one letter.
      if is_on_an_i and character == dot_above { continue }
      letter = if character == 'ı' { 'i' } else { character }
      if unicode.mark_category(letter) is none { is_on_an_i = letter == 'i' }
      reading.letters.push_char(letter)
    }
  }

  // Accents that something unseen kept apart go in their usual order.
  Reading { ..reading, letters: unicode.nfd(reading.letters) }
}
