import unicode

// Whether someone has written something, in no more than `limit` characters. A space of any kind
// isn't something, since a title of those would be a link that nobody could see.
pub fn fits(text: Str, limit: Int) -> Bool {
  not unicode.trim(text).is_empty() and text.char_count() <= limit
}

expect fits("café", 4) and not fits("cafés", 4)
expect not fits(each("", " \n", "\u{a0}\u{3000}"), 4)
