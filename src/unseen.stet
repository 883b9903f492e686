// Characters that can't be seen. The rules ask three things about one, and each has its own answer:
// - `leaves_no_mark`: would a name or a title of only these show nothing? That's also true of
//   spaces, and of accents that have no letter.
// - `is_ignored_in_names`: is it left out when two names are compared? An accent isn't.
// - `is_barred_from_names`: is a new name refused for having it? The joiners that languages need
//   are ignored, and yet aren't barred.
//
// A blank glyph leaves no mark and is barred. In a name that's already saved, it counts both as a
// space and as nothing. unseen.tests has an example of each sort.
import unicode

pub fn leaves_no_mark(character: Char) -> Bool {
  unicode.char_width(character) == 0
    or unicode.is_default_ignorable(character)
    or unicode.trim("{character}").is_empty()
    or is_blank_glyph(character)
}

pub fn is_ignored_in_names(character: Char) -> Bool {
  unicode.is_default_ignorable(character) or unicode.category(character) is :control | :format
}

// Many of these change the order in which the rest is drawn, so ignoring them wouldn't be enough.
pub fn is_barred_from_names(character: Char) -> Bool {
  is_unprinted = unicode.category(character) is :control | :format | :paragraph_separator
  is_blank_glyph(character) or (is_unprinted and not only_joins_or_breaks(character))
}

// Persian, Sinhala, Thai, Mongolian and emoji are written with these, and none has a direction.
fn only_joins_or_breaks(character: Char) -> Bool {
  character is '\u{ad}' | '\u{180e}' | '\u{200b}'..='\u{200d}' | '\u{2060}'
    | '\u{e0020}'..='\u{e007f}'
}

// These aren't spaces, but fonts may draw them as a gap or as nothing. So may one that Unicode
// hasn't given a look.
pub fn is_blank_glyph(character: Char) -> Bool {
  blank_glyphs.has(character) or unicode.category(character) is :unassigned | :private_use
}

const blank_glyphs: [Char] = [
  '\u{115f}', '\u{1160}', '\u{3164}', '\u{ffa0}',  // Hangul fillers
  '\u{2800}',                                      // an empty Braille cell
  '\u{303f}',                                      // an ideographic half fill
  '\u{fffc}',                                      // the place of an object
  '\u{13441}', '\u{13442}',                        // hieroglyphic blanks
  '\u{16fe4}',                                     // a Khitan filler
  '\u{1d159}',                                     // a musical note with no head
]
