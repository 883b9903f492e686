import unicode

// Whether someone has written something, in no more than `limit` characters. A space of any kind
// isn't something, since a title of those would be a link that nobody could see.
pub fn fits(text: Str, limit: Int) -> Bool {
  not unicode.trim(text).is_empty() and text.char_count() <= limit
}

expect fits("café", 4) and not fits("cafés", 4)
expect not fits(each("", " \n", "\u{a0}\u{3000}"), 4)

pub fn can_be_seen(text: Str) -> Bool { not unicode.trim_where(text, leaves_no_mark).is_empty() }

const braille_blank: Char = '\u{2800}'

fn leaves_no_mark(character: Char) -> Bool {
  unicode.char_width(character) == 0
    or unicode.is_default_ignorable(character)
    or unicode.trim("{character}").is_empty()
    or character == braille_blank
}
