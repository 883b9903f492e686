// Nobody passes as someone else, and every name can be seen, as can every thread's title.
import calls { Edit }
import tasks
import test_tabs { css, open_tab }
import unicode
import server/scenarios { anonymous, checkpoint, start }
import ../share/joining { anyone_may_join }
import ./account { joined, signed_in }
import ./forum_rules { thread_by }
import ./mailbox { mailed_code }
import ./main { play }
import ./people { invited }
import ./posts
import ./spelling { are_same }
import ./state { State, Thread, Title, broken_rule }
import ./threads { started }

with scenarios

// ## Which spellings are one name

const invisibles: [Str] = [
  "", "\u{200b}", "\u{200d}", "\u{feff}", "\u{ad}", "\u{202e}", "\u{34f}", "\u{fe0f}", "\u{e0041}",
  "\u{fff9}", "\u{7}", "\u{3164}", "\u{2800}",
]

const spaces: [Str] = [
  " ",
  "  ",
  "\t",
  "\n",
  "\u{85}",
  "\u{a0}",
  "\u{2009}",
  "\u{3000}",
  " \u{200b} ",
]

data Disguise { is_capital: Bool, invisible: u8, space: u8 }

test "no mix of capitals, invisible characters and spaces makes another name" (
  disguises: [Disguise; 10],
) {
  var name = ""
  for i, part in [" ", "z", "o", "e", "\u{308}", " ", "l", "e", "e", " "] {
    it = disguises[i]
    spelled: Text = if part == " " { spaces[Int(it.space) % spaces.size] } else { part }
    name.add(if it.is_capital { unicode.upper(spelled) } else { spelled })
    name.add(invisibles[Int(it.invisible) % invisibles.size])
  }

  expect are_same(name, "Zoë Lee")
  expect not are_same(name, each("Zoe Lee", "ZoëLee", "Zoë Leeds"))
}

test "a filler can't pass for a space" {
  expect are_same("Ann Lee", each("Ann\u{2800}Lee", "Ann\u{3164}Lee"))
}

test "capitals are ignored in any script" {
  expect are_same("ΟΔΥΣΣΕΑΣ", "Οδυσσεας") and are_same("ИВАН", "Иван")
  expect are_same("STRAUSS", "Strauß")
}

test "lookalike letters aren't guessed at" { expect not are_same("Admin", "\u{410}dmin") }

// ## Whole classes of disguise, tried on `State.rules`, which every route has to pass

// Whether Bo may take a name, while Ann has the `saved` one.
fn is_free(name: Str, saved: Str) -> Bool {
  var before = State {}
  before.names.put("ann", saved)
  broken_rule(before, "bo", :member, db => db.names.put("bo", name)) == ""
}

// Unicode calls these letters, marks or symbols, but they have no ink.
const inkless: [Char] = [
  '\u{2800}', '\u{303f}', '\u{fffc}', '\u{13441}', '\u{13442}', '\u{16fe4}', '\u{1d159}',
]

// The characters that a browser needn't draw. There are so many unassigned and private ones that
// this takes only the first of each run.
fn undrawn() -> List<Char> {
  var found = List<Char>(), last_kind = unicode.Category.control
  for code in 0..=0x10ffff {
    character = Char.of(code) else continue
    kind = unicode.category(character)
    is_in_a_run = kind is :unassigned | :private_use and kind == last_kind
    is_drawn = unicode.is_printable(character)
      and not unicode.is_default_ignorable(character)
      and not inkless.has(character)

    if not is_drawn and not is_in_a_run { found.push(character) }
    last_kind = kind
  }

  found
}

test "no character that isn't drawn makes a name or a title, or tells one name from another" {
  set_time_limit(2m)
  for character in undrawn() {
    if Title.of("{character}") is some(title) {  // The type itself refuses a space.
      thread = Thread { ..thread_by("bo"), title }
      expect broken_rule(State {}, "bo", :member, db => db.threads.put("new", thread)) != ""
      expect not is_free(title, "Admin")
    }

    expect not is_free("Admin{character}", "Admin") and not is_free("Admin", "Admin{character}")
  }
}

// A browser draws the Latin name backward after the first. After the others, or any blank that has
// a direction of its own, it swaps the Hebrew name's words.
test "no name is turned round to look like another" {
  expect not is_free("\u{202e}nimdA", "Admin")
  turn = each('\u{200e}', '\u{202a}', '\u{202d}', '\u{2066}', '\u{2029}', '\u{2800}', '\u{3164}')
  expect not is_free("לוי{turn} דנה", "דנה לוי")
}

type Filler = none_at_all | braille | hangul | half_width | object

table filling(filler: Filler) -> Str {
  :none_at_all => ""
  :braille     => "\u{2800}"
  :hangul      => "\u{1160}"
  :half_width  => "\u{ffa0}"
  :object      => "\u{fffc}"
}

// An earlier release may have saved the disguised one.
test "fillers in any mix, for spaces or for nothing, make no other name" (fillers: [Filler; 8]) {
  var name = ""
  for i, letter in ["A", "n", "n", " ", "L", "e", "e", ""] {
    is_replaced = letter == " " and fillers[i] != :none_at_all
    name.add("{if is_replaced { "" } else { letter }}{filling(fillers[i])}")
  }

  expect not is_free(name, "Ann Lee") and not is_free("Ann Lee", name)
  expect is_free("Ann Leeds", name)
}

test "I, İ, i and ı are one letter, however it's encoded or accented" {
  forms: [Str] = ["I", "İ", "i", "ı", "I\u{307}", "i\u{307}"]
  for accent in ["", "\u{301}", "\u{323}"] {
    for one in forms {
      for other in forms { expect not is_free("Al{one}{accent}", "Al{other}{accent}") }
    }
  }

  expect is_free("Alí", "Ali") and is_free("Żak", "Zak")
}

test "what languages need is allowed in a name" {
  name = each(
    "علی\u{200c}رضا",
    "ශ්\u{200d}රී",
    "葛\u{e0100}城",
    "ᠪᠠᠲᠤ\u{180e}ᠠ\u{180b}",
    "สม\u{200b}ชาย",
    "山田\u{3000}太郎",
    "\u{1100}\u{1175}\u{11b7}",
    "Nguyễn O'Brien-Ō",
    "❤\u{fe0f}",
  )

  expect is_free(name, "Admin")
}

// ## What each route saves

type Route = join | invite | rename_account | start_thread | rename_thread

fn save_by(route: Route, label: Str) {
  admin = signed_in("admin")
  match route {
    :join if anyone_may_join => {
      (since, email) = (checkpoint(), "ann@example.com")
      anonymous().send(Server.account.join(label, email, "a-password", none))
      anonymous().send(Server.account.join(label, email, "a-password", mailed_code("ann", since)))
    }
    :join | :invite => admin.send(Server.people.invite(label, "ann@example.com", :member))
    :rename_account =>
      _ = admin.send(Server.account.rename(Edit.of(admin.send(Server.account.my_name()), label)))
    :start_thread => _ = started(admin, label)
    :rename_thread =>
      _ = admin.send(Server.threads.rename(started(admin, "A"), Edit.of("A", label)))
  }
}

test "no route saves a name or a title that can't be seen" {
  set_time_limit(2m)
  play(() => {
    route = Route.all[each(0..Route.all.size)]
    unseen = each(
      "\u{200b}",
      "\u{feff} \u{2060}",
      "\u{ad}",
      "\u{202e}",
      "\u{3164}",
      "\u{2800}",
      "\u{7}",
      "\u{fffc}",
    )
    expect save_by(route, unseen) fails e
      and e.message == "A name or a title needs something that people can see."
  })
}

test "every route saves one in any script, even with invisible characters in it" {
  set_time_limit(2m)
  play(() => {
    route = Route.all[each(0..Route.all.size)]
    save_by(route, each("?", "語", "⠁ ⠃", "نامه\u{200c}ها", "👩\u{200d}🔧"))
  })
}

test "a blank Braille cell is refused in a name, but not in a title" {
  play(() => {
    route = Route.all[each(0..Route.all.size)]
    if route is :start_thread | :rename_thread { return save_by(route, "⠁\u{2800}⠃") }
    expect save_by(route, "⠁\u{2800}⠃") fails e and e.message.contains("hidden characters")
  })
}

// ## Names that are taken

test "a member can't take the admin's name" {
  play(() => {
    expect joined("ann").send(Server.account.rename(Edit.of("ann", "Admin"))) fails e
      and e.kind is :invalid
  })
}

const taken = "Someone else already has that name."

type Standing = active | disabled | only_invited

test "no route gives out another account's name, even a disabled or an invited one's" {
  set_time_limit(2m)
  play(() => {
    admin = signed_in("admin")
    standing = each(Standing.active, :disabled, :only_invited)
    if standing == :only_invited {
      admin.send(Server.people.invite("Ann Lee", "lee@example.com", :member))
    } else {
      (lee, id) = invited("lee")
      _ = lee.send(Server.account.rename(Edit.of("lee", "Ann Lee")))
      admin.send(Server.people.set_disabled(id, standing == :disabled))
    }

    (route, everyone) =
      (each(Route.join, :invite, :rename_account), admin.send(Server.people.list()))
    name = each("ann  LEE", "Ann\u{a0}Lee", "Ann Lee\u{200b}", "Ann Leeds")
    if name == "Ann Leeds" { return save_by(route, name) }
    expect save_by(route, name) fails e and e.message == taken
    expect admin.send(Server.people.list()) == everyone
  })
}

const hidden = "A name can't have hidden characters, such as blanks or direction marks."

test "no route gives out a name that only unseen characters or a Turkish I tell from another" {
  set_time_limit(2m)
  play(() => {
    admin = signed_in("admin")
    for i, name in ["Ann Lee", "Işık", "Ali"] {
      admin.send(Server.people.invite(name, "member{i}@example.com", :member))
    }

    route = each(Route.join, :invite, :rename_account)
    if route == :rename_account {
      _ = admin.send(Server.account.rename(Edit.of("Admin", "Margaret")))
      admin.send(Server.people.invite("Admin", "other@example.com", :member))
    }

    for (name, reason) in [
      ("Admin\u{fffc}", taken),
      ("\u{202e}nimdA", hidden),
      ("Ann\u{2800}Le\u{1160}e", taken),
      ("IŞIK", taken),
      ("ALİ", taken),
    ] {
      expect save_by(route, name) fails e and e.message == reason
    }
  })
}

test "a zero-width space isn't a space, and a direction mark is refused only in a name" {
  play(() => {
    (ann, bo, cy) = (joined("ann"), joined("bo"), joined("cy"))
    _ = ann.send(Server.account.rename(Edit.of("ann", "Ann Lee")))
    _ = bo.send(Server.account.rename(Edit.of("bo", "Ann\u{200b}Lee")))
    for (name, reason) in [("AnnLee", taken), ("Cy\u{200f}", hidden)] {
      expect cy.send(Server.account.rename(Edit.of("cy", name))) fails e and e.message == reason
    }

    expect cy.send(Server.threads.one(started(cy, "Cy\u{200f}"))).title == "Cy\u{200f}"
  })
}

test "names in any language work, and Işık can respell theirs in capitals" {
  play(() => {
    ann = joined("ann")
    _ = joined("lee").send(Server.account.rename(Edit.of("lee", "Ann Lee")))
    for name in ["Ann Leeds", "דנה לוי", "김민수", "علی\u{200c}رضا", "Işık", "IŞIK"] {
      was = ann.send(Server.account.my_name())
      expect ann.send(Server.account.rename(Edit.of(was, name))) == name
    }
  })
}

test "someone can respell their name, and it's free once they've left it" {
  play(() => {
    (ann, bo) = (joined("ann"), joined("bo"))
    _ = ann.send(Server.account.rename(Edit.of("ann", "Ann Lee")))
    _ = ann.send(Server.account.rename(Edit.of("Ann Lee", "ANN LEE")))
    _ = ann.send(Server.account.rename(Edit.of("ANN LEE", "Ann B")))
    expect bo.send(Server.account.rename(Edit.of("bo", "Ann Lee"))) == "Ann Lee"
  })
}

test "an invitation can be sent again under its name or a new one, which is free once it's withdrawn" {
  play(() => {
    admin = signed_in("admin")
    for name in ["an", "ann", "ann"] {
      admin.send(Server.people.invite(name, "lee@example.com", :member))
    }

    admin.send(Server.people.withdraw(admin.send(Server.people.list())[1].id))
    expect joined("ann").send(Server.account.my_name()) == "ann"
  })
}

test "if several people ask for a name at once, one gets it" {
  play(() => {
    names = ["ann", "bo", "cy"]
    members = names.map(name => joined(name))
    replies =
      tasks.map_index(3, i => members[i].post_call(Server.account.rename(Edit.of(names[i], "Lee"))))
    expect replies.count(it => it.status() == 200) == 1
    expect replies.count(it => it.contains(taken)) == 2
  })
}

test "someone whose name is refused as they join picks another, with the same code" with test_tabs {
  if not anyone_may_join { return }
  play(() => {
    (tab, since) = (open_tab("/account"), checkpoint())
    tab.click("Create an account")
    tab.type("Email", "ann@example.com")
    tab.type("Name", "admin")
    tab.type("Password", "a-password")
    tab.click("Join")
    tab.type("Code", mailed_code("ann", since))
    tab.click("Join")
    expect tab.is_visible(taken)
    tab.type("Name", "Ann")
    tab.click("Join")
    expect tab.value("Your name") == "Ann"

    tab.type("Your name", "Admin")
    tab.click("Change name")
    expect tab.is_visible(taken)
  })
}

test "an admin is added though a member is called Admin, and only the admin has the badge"
    with test_tabs {
  play(() => {
    _ = signed_in("admin").send(Server.account.rename(Edit.of("Admin", "Margaret")))
    _ = joined("ann").send(Server.account.rename(Edit.of("ann", "Admin")))
    start(["ADMIN_EMAIL=owner@example.com"])
    (ann, owner) = (signed_in("ann"), signed_in("owner"))
    bridge = started(ann, "Bridge")
    _ = owner.send(Server.posts.reply(bridge, "It's closed."))
    expect ann.open_tab("/threads/{bridge}").texts(css(".post strong, .post .badge"))
      == ["Admin", "Starter", "Admin", "Editor"]

    _ = ann.send(Server.account.rename(Edit.of("Admin", "ADMIN")))
    _ = ann.send(Server.account.rename(Edit.of("ADMIN", "Ann")))
    expect ann.send(Server.account.rename(Edit.of("Ann", "Admin"))) fails e and e.message == taken
  })
}
