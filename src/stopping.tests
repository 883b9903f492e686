import calls { Edit }
import tasks
import test_tabs { css, open_tab }
import server/scenarios { OutgoingCall, Reply, anonymous, checkpoint, set_peer, stored_rows, wait }
import ./circulation { numbers }
import ./mailbox { code_in, headlines_in, link_in, mails_to, only_mail_to, stop_code_in }
import ./mailing { town_with_readers }
import ./main { is_saved, play }
import ./outcomes { record_outcome }
import ./posts
import ./publishing { published }
import ./subscribing { ask_for, asked, press_confirm, subscribed }
import ./threads

with scenarios

fn one_click_path(mail: OutgoingCall) -> Text {
  expect mail.header("list-unsubscribe-post") == "List-Unsubscribe=One-Click"
  link = mail.header("list-unsubscribe")
  Text(link.strip_prefix("<https://app.example")?.strip_suffix(">") else panic("no link"))
}

fn one_click(path: Str) -> Reply { anonymous().post(path, "List-Unsubscribe=One-Click", :form) }

fn listed(code: Str) -> List<Text>? {
  (try anonymous().send(Server.stopping.topics(code))).map(it => it.headline else "every issue")
}

test "every mail to an address has a link that lists what it gets, for as long as it gets any" {
  play(() => {
    town = town_with_readers()
    town.make_news()
    since = checkpoint()
    _ = published(town.ed)
    (a, b) = (stop_code_in(only_mail_to("a", since)), stop_code_in(only_mail_to("b", since)))
    d = stop_code_in(subscribed("d", :story(town.skip)))
    wait(400 * 24h)
    expect listed(a) == ["every issue", "Bridge"] and listed(b) == ["Bridge", "Pool"]
    expect listed(d) == ["Skip"]

    anonymous().send(Server.stopping.one(b, :story(town.bridge)))
    expect listed(a) == ["every issue", "Bridge"] and listed(b) == ["Pool"]
    anonymous().send(Server.stopping.one(b, :story(town.pool)))
    expect listed(b) is none and not is_saved("b@example.com")
  })
}

test "waiting mail loses what's stopped, and asking again doesn't bring that back" {
  play(() => {
    town = town_with_readers()
    (for_a, for_b) = (asked("a"), asked("b", :story(town.pool)))
    for_d = [subscribed("d"), asked("d")]
    subscribed("d", :story(town.skip))
    town.make_news()
    wait(1s)
    set_peer("smtp", :down)
    since = checkpoint()
    _ = published(town.ed)
    anonymous().send(Server.stopping.one(stop_code_in(for_a), :every_issue))
    anonymous().send(Server.stopping.one(stop_code_in(for_b), :story(town.pool)))
    anonymous().send(Server.stopping.one(stop_code_in(for_d[0]), :every_issue))
    for mail in [for_a, for_b, for_d[1]] { press_confirm(mail) }
    set_peer("smtp", :ok)
    wait(20m)
    expect headlines_in(only_mail_to("a", since)) == ["Bridge"]
    expect headlines_in(only_mail_to("b", since)) == ["Bridge"]
    expect mails_to("d", since).is_empty()
  })
}

test "one-click Unsubscribe stops everything and cancels requests, and the address is forgotten" {
  play(() => {
    town = town_with_readers()
    (used, unconfirmed) = (subscribed("kim", :story(town.bridge)), asked("kim"))
    town.make_news()
    since = checkpoint()
    _ = published(town.ed)
    path = one_click_path(only_mail_to("kim", since))
    record_outcome(town.ann, town.bridge, :open)
    set_peer("smtp", :down)
    _ = published(town.ed)
    ask_for("kim", :story(town.pool))

    expect one_click(path).status() == 200
    for mail in [used, unconfirmed] { expect press_confirm(mail) fails e and e.kind is :not_found }

    set_peer("smtp", :ok)
    wait(20m)
    ask_for("kim")  // Stopping doesn't give back any of its three links.
    wait(48h - 20m)
    _ = only_mail_to("kim", since)
    expect (numbers(town.ed, 2), numbers(town.ed, 3)) == ((3, 0, 0, 0), (2, 0, 0, 1))
    expect not is_saved("kim@") and is_saved("b@example.com")
    expect since.places_reached("kim@example.com") == [:mail("kim@example.com")]
    expect since.places_reached(stop_code_in(used)) == [:mail("kim@example.com")]
  })
}

test "opening a link stops nothing, and nor does one with a character changed" {
  play(() => {
    mail = subscribed("kim")
    (code, path) = (stop_code_in(mail), one_click_path(mail))
    wait(1s)
    before = stored_rows("readers")
    expect anonymous().get(path).header("location") == "/stop#{code}"

    for at in [0, code.size - 1] {
      wrong = "{code[..at]}{if code[at] == '0' { "1" } else { "0" }}{code[at + 1..]}"
      expect listed(wrong) is none and one_click("/unsubscribe/{wrong}").status() == 404
      expect anonymous().send(Server.stopping.everything(wrong)) fails e and e.kind is :not_found
      expect anonymous().send(Server.stopping.one(wrong, :every_issue)) fails e
        and e.kind is :not_found
    }

    expect listed(code_in(mail)) is none
    expect listed(code) == ["every issue"] and stored_rows("readers") == before
  })
}

test "a reader who stops while confirming something else is left with nothing" {
  play(() => {
    (first, second) = (subscribed("kim"), asked("kim"))
    code = stop_code_in(first)
    _ = simulate(
      only: [],
      () => tasks.all(
        () => anonymous().post_call(Server.stopping.everything(code)),
        () => anonymous().post_call(Server.subscribing.confirm(code_in(second))),
      ),
    )

    expect listed(code) == []
  })
}

test "a reader stops one thing on the page, and then the rest" with test_tabs {
  play(() => {
    town = town_with_readers()
    link = link_in(subscribed("b"), "/stop")
    wait(1s)
    before = stored_rows()
    tab = open_tab(link)
    rows = css("main li > div")
    expect tab.texts(rows) == ["Follow-ups of “Bridge”", "Follow-ups of “Pool”", "Every issue"]
    expect stored_rows() == before

    tab.click("Stop: Follow-ups of “Bridge”")
    expect tab.texts(rows) == ["Follow-ups of “Pool”", "Every issue"]
    if each(false, true) { wait(25h) }  // Its requests have then gone, so it's forgotten at once.
    tab.click("Stop everything")
    expect tab.texts(css("h1")) == ["Everything is stopped"]
    town.make_news()
    since = checkpoint()
    _ = published(town.ed)
    _ = only_mail_to("a", since)
    expect mails_to("b", since).is_empty()
  })
}

test "a link with a character added shows nothing" with test_tabs {
  play(() => {
    tab = open_tab(link_in(subscribed("kim"), "/stop") + "0")
    expect tab.texts(css("h1, main li, main button")) == ["This link doesn't work"]
  })
}

test "no mail or page for a reader has words from the forum or the draft" with test_tabs {
  play(() => {
    (town, since) = (town_with_readers(), checkpoint())
    record_outcome(town.ann, town.bridge, :resolved, "Zebra")
    ready = publishing.prepare(town.ed)
    _ = town.ann.send(Server.threads.rename(town.bridge, Edit.of("Bridge", "Zebra")))
    _ = town.ann.send(Server.posts.reply(town.bridge, "Zebra"))
    town.ed.send(Server.publishing.publish(ready))
    record_outcome(town.ann, town.bridge, :open, "Zebra again")
    _ = publishing.prepare(town.ed)  // The draft's headline is now "Zebra".

    request = asked("kim", :story(town.bridge))
    tab = open_tab(link_in(request, "/confirm"))
    tab.click("Confirm")
    tab.visit(link_in(request, "/stop"))
    expect tab.is_visible("Follow-ups of “Bridge”")
    expect headlines_in(only_mail_to("b", since)) == ["Bridge"]
    expect tab.received_text().contains("Bridge") and not tab.received_text().contains("Zebra")
    expect since.places_reached("Bridge").size == 3 and since.places_reached("Zebra").is_empty()
  })
}

test "a link isn't called dead while its code is unknown, as when the server draws it"
    with test_tabs {
  play(() => {
    tab = open_tab(each("/stop", "/confirm"))
    expect tab.has_text(css("main"), "Opening your link…") and tab.count(css("h1")) == 0
  })
}
