import calls { CallErrorKind }
import test_tabs { css, open_tab }
import server/scenarios { TestClient, anonymous, becomes_true, checkpoint, set_peer, wait }
import ./account { joined, signed_in }
import ./mailbox { only_mail_to, stop_code_in }
import ./mailing { town_with_readers }
import ./main { play }
import ./people
import ./publishing { prepare, published }
import ./stopping
import ./subscribing { asked, subscribed }
import ./threads { started }

with scenarios

// Returns how many of an issue's mails are sent, waiting, failed and dropped.
pub fn numbers(ed: TestClient, number: Int) -> (Int, Int, Int, Int)? {
  report = try ed.send(Server.circulation.reports()).first_where(it => it.number == number)
  (report.sent, report.waiting, report.failed, report.dropped)
}

test "the desk counts each follow-up's followers, and the preview who would get the issue"
    with test_tabs {
  play(() => {
    town = town_with_readers()
    _ = (asked("d"), asked("e", :story(town.pool)))  // They haven't confirmed.
    town.make_news()
    _ = prepare(town.ed)
    tab = town.ed.open_tab("/desk")
    expect tab.texts(css(".follow-ups .source, .followers"))
      == ["Bridge", "2 addresses follow this story", "Pool", "1 address follows this story"]
    tab.click("Preview and publish")
    expect tab.texts(css(".audience"))
      == ["By email, 1 address would get the whole issue, and 1 would get part of it."]

    tab.click("Publish No. 2")
    subscribed("kim")
    now_two = "By email, 2 addresses would get the whole issue, and 1 would get part of it."
    expect becomes_true(5s, () => tab.texts(css(".audience")) == [now_two])
    since = checkpoint()
    tab.click("Publish it")
    expect only_mail_to("kim", since).header("subject") == "No. 2: News 2"
    expect numbers(town.ed, 2) == (3, 0, 0, 0)
  })
}

test "editors see what became of each mailed issue, and never an address" with test_tabs {
  play(() => {
    ed = people.editor("ed")
    bridge = started(ed, "Bridge")
    _ = published(ed, [bridge])
    tab = ed.open_tab("/desk")
    tab.click("Mailed issues")
    expect tab.is_visible("No issue has been mailed yet.")

    codes = ["kim", "lee", "max"].map(name => stop_code_in(subscribed(name)))
    _ = published(ed, [bridge])
    wait(1m)
    set_peer("smtp", :down)
    _ = published(ed, [bridge])
    anonymous().send(Server.stopping.everything(codes[0]))
    tab.reload()
    expect tab.texts(css("tbody td"))
      == ["No. 3: News 3", "0", "2", "0", "1", "No. 2: News 2", "3", "0", "0", "0"]
    expect not tab.received_text().contains("@example.com")
  })
}

test "a member or a visitor is refused the numbers" {
  play(() => {
    for (outsider, kind) in [
      (joined("ann"), CallErrorKind.forbidden),
      (anonymous(), CallErrorKind.signed_out),
    ] {
      expect outsider.send(Server.circulation.reports()) fails e and e.kind == kind
      expect outsider.send(Server.circulation.audience()) fails e and e.kind == kind
    }

    expect signed_in("admin").send(Server.circulation.reports()).is_empty()
  })
}

// two_worlds can't test this, since it hands its outsiders the reader's private link.
test "no screen tells anyone a reader's address or link" with test_tabs {
  set_time_limit(2m)
  play(() => {
    town = town_with_readers()
    code = stop_code_in(subscribed("kim", :story(town.bridge)))
    town.make_news()
    _ = published(town.ed)
    _ = prepare(town.ed, [town.bridge])
    tab = each(signed_in("admin"), town.ann, anonymous()).open_tab("/")
    for path in ["/issues/2", "/forum", "/people", "/desk", "/desk/preview", "/desk/mail"] {
      tab.visit(path)
    }

    tab.visit("/stories/{town.bridge}")
    tab.visit("/stop#{stop_code_in(subscribed("lee", :story(town.bridge)))}")
    expect tab.is_visible("Follow-ups of “Bridge”")
    for secret in ["kim@", "lee@", code] { expect not tab.received_text().contains(secret) }
  })
}
