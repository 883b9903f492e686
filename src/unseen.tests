// names.tests tries every such character on the rules. This shows how the answers differ.
table Sort       | example: Char | no_mark: Bool | ignored: Bool | barred: Bool | blank: Bool {
  letter         | 'a'           | false         | false         | false        | false
  space          | '\u{a0}'      | true          | false         | false        | false
  accent         | '\u{301}'     | true          | false         | false        | false
  joiner         | '\u{200d}'    | true          | true          | false        | false
  direction_mark | '\u{200f}'    | true          | true          | true         | false
  blank_glyph    | '\u{2800}'    | true          | false         | true         | true
}

test "each sort of character gets its own answers" (sort: Sort) {
  expect leaves_no_mark(sort.example) == sort.no_mark
  expect is_ignored_in_names(sort.example) == sort.ignored
  expect is_barred_from_names(sort.example) == sort.barred
  expect is_blank_glyph(sort.example) == sort.blank
}
