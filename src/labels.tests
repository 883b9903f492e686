// Names and titles, by every route that saves one.
import calls { Edit }
import server/scenarios { anonymous, checkpoint }
import ../share/joining { anyone_may_join }
import ./account { signed_in }
import ./mailbox { mailed_code }
import ./main { play }
import ./people
import ./threads { started }

with scenarios

pub type Route = join | invite | rename_account | start_thread | rename_thread

pub fn save_by(route: Route, label: Str) {
  admin = signed_in("admin")
  match route {
    :join if anyone_may_join => {
      (since, email) = (checkpoint(), "ann@example.com")
      anonymous().send(Server.account.join(label, email, "a-password", none))
      anonymous().send(Server.account.join(label, email, "a-password", mailed_code("ann", since)))
    }
    :join | :invite => admin.send(Server.people.invite(label, "ann@example.com", :member))
    :rename_account =>
      _ = admin.send(Server.account.rename(Edit.of(admin.send(Server.account.my_name()), label)))
    :start_thread => _ = started(admin, label)
    :rename_thread =>
      _ = admin.send(Server.threads.rename(started(admin, "A"), Edit.of("A", label)))
  }
}

test "no route saves a name or a title that can't be seen" {
  set_time_limit(2m)
  play(() => {
    route = Route.all[each(0..Route.all.size)]
    unseen = each(
      "\u{200b}",
      "\u{feff} \u{2060}",
      "\u{ad}",
      "\u{202e}",
      "\u{3164}",
      "\u{2800}",
      "\u{7}",
      "\u{fffc}",
    )
    expect save_by(route, unseen) fails e
      and e.message == "A name or a title needs something that people can see."
  })
}

test "every route saves one in any script, even with invisible characters in it" {
  set_time_limit(2m)
  play(() => {
    route = Route.all[each(0..Route.all.size)]
    save_by(route, each("?", "語", "⠁ ⠃", "نامه\u{200c}ها", "👩\u{200d}🔧"))
  })
}

test "a blank Braille cell is refused in a name, but not in a title" {
  play(() => {
    route = Route.all[each(0..Route.all.size)]
    if route is :start_thread | :rename_thread { return save_by(route, "⠁\u{2800}⠃") }
    expect save_by(route, "⠁\u{2800}⠃") fails e and e.message.contains("hidden characters")
  })
}
