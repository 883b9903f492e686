import unicode

// Whether someone has written something, in no more than `limit` characters. A space of any kind
// isn't something, since a title of those would be a link that nobody could see.
pub fn fits(text: Str, limit: Int) -> Bool {
  not unicode.trim(text).is_empty() and text.char_count() <= limit
}

expect fits("café", 4) and not fits("cafés", 4)
expect not fits(each("", " \n", "\u{a0}\u{3000}"), 4)

pub fn can_be_seen(text: Str) -> Bool { not unicode.trim_where(text, leaves_no_mark).is_empty() }

fn leaves_no_mark(character: Char) -> Bool {
  unicode.char_width(character) == 0
    or unicode.is_default_ignorable(character)
    or unicode.trim("{character}").is_empty()
    or is_blank(character)
}

// These aren't spaces, but fonts may draw them as a gap or as nothing. So may one that Unicode
// hasn't given a look.
pub fn is_blank(character: Char) -> Bool {
  blanks.has(character) or unicode.category(character) is :unassigned | :private_use
}

const blanks: [Char] = [
  '\u{115f}', '\u{1160}', '\u{3164}', '\u{ffa0}',  // Hangul fillers
  '\u{2800}',                                      // an empty Braille cell
  '\u{303f}',                                      // an ideographic half fill
  '\u{fffc}',                                      // the place of an object
  '\u{13441}', '\u{13442}',                        // hieroglyphic blanks
  '\u{16fe4}',                                     // a Khitan filler
  '\u{1d159}',                                     // a musical note with no head
]
