import test_tabs { css, open_tab }
import server/scenarios { wait }
import ../share/verdicts { Verdict }
import ./account { joined }
import ./main { play }
import ./outcomes { record_outcome }
import ./people { editor }
import ./publishing { published }
import ./threads { started }

with scenarios

// The bridge and the pool are in the first issue. The second, two days later, follows up the
// bridge, and has the pool again and the fair for the first time.
fn publish_two_issues() {
  (ann, ed) = (joined("ann"), editor("ed"))
  (pool, bridge, fair) = (started(ann, "Pool"), started(ann, "Bridge"), started(ann, "Fair"))
  _ = published(ed, [pool, bridge])
  wait(24h)
  record_outcome(ann, bridge, :partly_resolved)
  record_outcome(ann, bridge, :resolved)
  record_outcome(ann, fair, :fell_through)
  wait(24h)
  _ = published(ed, [fair, pool])
}

test "a visitor is told if there's nothing to read" with test_tabs {
  play(() => {
    unfeatured = started(joined("ann"), "Bridge")
    expect open_tab("/").is_visible("The first issue is still to come")
    expect open_tab("/issues").is_visible("Nothing has been published yet.")
    expect open_tab("/issues/1").is_visible("That issue hasn't been published.")
    expect open_tab("/stories/{unfeatured}").is_visible("The digest hasn't covered that story.")
  })
}

test "the front page has the latest issue, and the stories that are still open" with test_tabs {
  play(() => {
    publish_two_issues()
    tab = open_tab("/")
    expect tab.texts(css(".dateline > *, h1, .edited-by"))
      == ["No. 2", "Wednesday, March 3, 2027", "News 2", "Edited by ed"]
    expect tab.texts(css(".follow-ups a, .follow-ups p, .follow-ups .verdict, .follow-ups time"))
      == [
        "Bridge", "Bridge in No. 2.", "Was open in No. 1", "Partly resolved", "Mar 2", "Resolved",
        "Mar 2",
      ]
    expect tab.texts(css(".picks a, .picks .verdict"))
      == ["Fair", "Fell through", "Pool", "Open", "No change since No. 1"]
    expect tab.texts(css(".open-stories a, .open-stories small"))
      == ["Pool", "Last mentioned in No. 2"]
  })
}

test "a visitor finds an old issue as it was, and follows a story on from it" with test_tabs {
  play(() => {
    publish_two_issues()
    tab = open_tab("/issues")
    expect tab.texts(css("li a, li small, li .badge")) == [
      "No. 2: News 2", "March 3, 2027 · 3 stories", "1 follow-up",
      "No. 1: News 1", "March 1, 2027 · 2 stories",
    ]

    tab.click("No. 2: News 2")
    expect tab.texts(css("main nav a")) == ["← No. 1"]
    tab.click("← No. 1")
    expect tab.texts(css("main nav a")) == ["No. 2 →"]
    expect tab.texts(css(".story h3, .story .verdict")) == ["Pool", "Open", "Bridge", "Open"]

    tab.click("Bridge")
    expect tab.is_visible("Mentioned in 2 issues")
    expect tab.texts(css(".story-line")) == ["Bridge in No. 1.", "Bridge in No. 2."]
  })
}

test "a follow-up starts from the last verdict in the last issue that had the story"
    with test_tabs {
  play(() => {
    ed = editor("ed")
    (bridge, pool) = (started(ed, "Bridge"), started(ed, "Pool"))
    record_outcome(ed, bridge, :fell_through)
    record_outcome(ed, bridge, :partly_resolved)
    for id in [bridge, bridge, pool] { _ = published(ed, [id]) }
    record_outcome(ed, bridge, :resolved)
    _ = published(ed)

    standing = css(".standing a, .standing .verdict")
    expect open_tab("/issues/1").texts(standing) == ["Partly resolved"]
    expect open_tab("/issues/4").texts(standing) == ["Was partly resolved in No. 2", "Resolved"]

    for verdict in [Verdict.fell_through, :open] {
      record_outcome(ed, bridge, verdict)
      _ = published(ed)
    }

    expect open_tab("/issues/5").texts(standing) == ["Was resolved in No. 4", "Fell through"]
    expect open_tab("/issues/6").texts(standing) == ["Had fallen through in No. 5", "Open"]
  })
}

test "the front page lists the five latest open stories, including a reopened one" with test_tabs {
  play(() => {
    ed = editor("ed")
    ids = ["A", "B", "C", "D", "E", "F"].map(title => started(ed, title))
    _ = published(ed, ids)
    record_outcome(ed, ids[5], :resolved)
    record_outcome(ed, ids[5], :open)
    _ = published(ed)
    expect open_tab("/").texts(css(".open-stories a")) == ["F", "A", "B", "C", "D"]
  })
}
