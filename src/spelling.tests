const unseen: [Str] = [
  "", "\u{200b}", "\u{200d}", "\u{feff}", "\u{ad}", "\u{202e}", "\u{34f}", "\u{fe0f}", "\u{e0041}",
  "\u{fff9}", "\u{7}", "\u{3164}", "\u{2800}",
]

const spaces: [Str] = [
  " ",
  "  ",
  "\t",
  "\n",
  "\u{85}",
  "\u{a0}",
  "\u{2009}",
  "\u{3000}",
  " \u{200b} ",
]

data Disguise { is_capital: Bool, unseen: u8, space: u8 }

test "no mix of capitals, invisible characters and spaces makes another name" (
  disguises: [Disguise; 10],
) {
  var name = ""
  for i, part in [" ", "z", "o", "e", "\u{308}", " ", "l", "e", "e", " "] {
    it = disguises[i]
    spelled: Text = if part == " " { spaces[Int(it.space) % spaces.size] } else { part }
    name.add(if it.is_capital { unicode.upper(spelled) } else { spelled })
    name.add(unseen[Int(it.unseen) % unseen.size])
  }

  expect are_same(name, "Zoë Lee")
  expect not are_same(name, each("Zoe Lee", "ZoëLee", "Zoë Leeds"))
}

test "a filler can't pass for a space" {
  expect are_same("Ann Lee", each("Ann\u{2800}Lee", "Ann\u{3164}Lee"))
}

test "capitals are ignored in any script" {
  expect are_same("ΟΔΥΣΣΕΑΣ", "Οδυσσεας") and are_same("ИВАН", "Иван")
  expect are_same("STRAUSS", "Strauß")
}

test "lookalike letters aren't guessed at" { expect not are_same("Admin", "\u{410}dmin") }
