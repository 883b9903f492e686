// Tries whole classes of disguise on `State.rules`, which every route has to pass.
import unicode
import ./forum_rules { thread_by }
import ./state { State, Thread, Title, broken_rule }

// Whether Bo may take a name, while Ann has the `saved` one.
fn is_free(name: Str, saved: Str) -> Bool {
  var before = State {}
  before.names.put("ann", saved)
  broken_rule(before, "bo", :member, db => db.names.put("bo", name)) == ""
}

// Unicode calls these letters, marks or symbols, but they have no ink.
const inkless: [Char] = [
  '\u{2800}', '\u{303f}', '\u{fffc}', '\u{13441}', '\u{13442}', '\u{16fe4}', '\u{1d159}',
]

// The characters that a browser needn't draw. There are so many unassigned and private ones that
// this takes only the first of each run.
fn undrawn() -> List<Char> {
  var found = List<Char>(), last_kind = unicode.Category.control
  for code in 0..=0x10ffff {
    character = Char.of(code) else continue
    kind = unicode.category(character)
    is_in_a_run = kind is :unassigned | :private_use and kind == last_kind
    is_drawn = unicode.is_printable(character)
      and not unicode.is_default_ignorable(character)
      and not inkless.has(character)

    if not is_drawn and not is_in_a_run { found.push(character) }
    last_kind = kind
  }

  found
}

test "no character that isn't drawn makes a name or a title, or tells one name from another" {
  set_time_limit(2m)
  for character in undrawn() {
    if Title.of("{character}") is some(title) {  // The type itself refuses a space.
      thread = Thread { ..thread_by("bo"), title }
      expect broken_rule(State {}, "bo", :member, db => db.threads.put("new", thread)) != ""
      expect not is_free(title, "Admin")
    }

    expect not is_free("Admin{character}", "Admin") and not is_free("Admin", "Admin{character}")
  }
}

// A browser draws the Latin name backward after the first. After the others, or any blank that has
// a direction of its own, it swaps the Hebrew name's words.
test "no name is turned round to look like another" {
  expect not is_free("\u{202e}nimdA", "Admin")
  turn = each('\u{200e}', '\u{202a}', '\u{202d}', '\u{2066}', '\u{2029}', '\u{2800}', '\u{3164}')
  expect not is_free("לוי{turn} דנה", "דנה לוי")
}

type Filler = none_at_all | braille | hangul | half_width | object

table filling(filler: Filler) -> Str {
  :none_at_all => ""
  :braille     => "\u{2800}"
  :hangul      => "\u{1160}"
  :half_width  => "\u{ffa0}"
  :object      => "\u{fffc}"
}

// An earlier release may have saved the disguised one.
test "fillers in any mix, for spaces or for nothing, make no other name" (fillers: [Filler; 8]) {
  var name = ""
  for i, letter in ["A", "n", "n", " ", "L", "e", "e", ""] {
    is_replaced = letter == " " and fillers[i] != :none_at_all
    name.add("{if is_replaced { "" } else { letter }}{filling(fillers[i])}")
  }

  expect not is_free(name, "Ann Lee") and not is_free("Ann Lee", name)
  expect is_free("Ann Leeds", name)
}

test "I, İ, i and ı are one letter, however it's encoded or accented" {
  forms: [Str] = ["I", "İ", "i", "ı", "I\u{307}", "i\u{307}"]
  for accent in ["", "\u{301}", "\u{323}"] {
    for one in forms {
      for other in forms { expect not is_free("Al{one}{accent}", "Al{other}{accent}") }
    }
  }

  expect is_free("Alí", "Ali") and is_free("Żak", "Zak")
}

test "what languages need is allowed in a name" {
  name = each(
    "علی\u{200c}رضا",
    "ශ්\u{200d}රී",
    "葛\u{e0100}城",
    "ᠪᠠᠲᠤ\u{180e}ᠠ\u{180b}",
    "สม\u{200b}ชาย",
    "山田\u{3000}太郎",
    "\u{1100}\u{1175}\u{11b7}",
    "Nguyễn O'Brien-Ō",
    "❤\u{fe0f}",
  )

  expect is_free(name, "Admin")
}
