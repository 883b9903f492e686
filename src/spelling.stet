// When two spellings are the same name, and which characters a new name can't have.
import unicode
import ../share/writing

// Names that are the same share this key, as do those that differ only in where their words break.
pub fn key(name: Str) -> Text { read_name(name).letters }

// A blank may pass for a space or for nothing, and each one by itself.
pub fn are_same(one: Str, other: Str) -> Bool {
  (first, second) = (read_name(one), read_name(other))
  first.letters == second.letters and first.has_spaces_of(second) and second.has_spaces_of(first)
}

// `spaces` and `blanks` are offsets in `letters`.
data Reading { letters: Text = "", spaces: List<Int> = [], blanks: List<Int> = [] }

fn Reading.has_spaces_of(self, other: Reading) -> Bool {
  other.spaces.all(at => at == 0 or at == @letters.size or @spaces.has(at) or @blanks.has(at))
}

const dot_above: Char = '\u{307}'

fn read_name(name: Str) -> Reading {
  var reading = Reading {}, is_on_an_i = false
  for character in unicode.nfd(unicode.fold_full(unicode.nfd(name))).chars {
    if writing.is_blank(character) {
      reading.blanks.push(reading.letters.size)
    } else if character.is_space() {
      reading.spaces.push(reading.letters.size)
    } else if not is_invisible(character) and not (is_on_an_i and character == dot_above) {
      // Turkish pairs I with ı and İ with i, so all four are one letter.
      letter = if character == 'ı' { 'i' } else { character }
      if unicode.mark_category(letter) is none { is_on_an_i = letter == 'i' }
      reading.letters.push_char(letter)
    }
  }

  // Accents that something unseen kept apart go in their usual order.
  Reading { ..reading, letters: unicode.nfd(reading.letters) }
}

fn is_invisible(character: Char) -> Bool {
  unicode.is_default_ignorable(character) or unicode.category(character) is :control | :format
}

// Many of these can't be seen and yet change the order in which the rest is drawn, so comparing
// letters wouldn't be enough.
pub fn has_hidden_characters(name: Str) -> Bool {
  name.chars.any(character => {
    is_unprinted = unicode.category(character) is :control | :format | :paragraph_separator
    writing.is_blank(character) or (is_unprinted and not only_joins_or_breaks(character))
  })
}

// Persian, Sinhala, Thai, Mongolian and emoji are written with these, and none has a direction.
fn only_joins_or_breaks(character: Char) -> Bool {
  character is '\u{ad}' | '\u{180e}' | '\u{200b}'..='\u{200d}' | '\u{2060}'
    | '\u{e0020}'..='\u{e007f}'
}
