// Follows the steps under "Try it" in README.md.
import test_tabs { BrowserTab, css, open_tab }
import server/scenarios
import ./account { sign_in_by_form }
import ./desk { write_by_form }
import ./main { play }

fn publish_bridge(tab: BrowserTab, number: Int, title: Str, line: Str) {
  tab.type("Title of the issue", title)
  tab.click("Save title")
  write_by_form(tab, "Bridge", line)
  for button in ["Preview and publish", "Publish No. {number}", "Publish it"] { tab.click(button) }
}

test "a newcomer gets from an empty site to an issue with a follow-up" with scenarios, test_tabs {
  play(() => {
    tab = open_tab("/")
    tab.click("Sign in or join")
    sign_in_by_form(tab, "admin", "a-password")

    tab.click("Start a thread")
    tab.type("Title", "Bridge")
    tab.type("First post", "When will it reopen?")
    tab.click("Start the thread")

    for button in ["Editor's desk", "Add Bridge"] { tab.click(button) }
    publish_bridge(tab, 1, "High water", "The bridge is shut.")

    tab.click("Forum")
    tab.click(css(".thread-title", text: "Bridge"))
    for button in ["Record the outcome", "Resolved"] { tab.click(button) }
    tab.type("What happened?", "It reopened today.")
    tab.click("Record it")

    tab.click("Editor's desk")
    expect tab.texts(css(".follow-ups h2, .follow-ups .source")) == ["Follow-ups you owe", "Bridge"]
    publish_bridge(tab, 2, "Dry again", "The bridge is open.")

    issue = open_tab("/", browser: "a visitor's")
    expect issue.texts(css(".issue :is(h1, h2, h3, .story-line, .standing a, .verdict)")) == [
      "Dry again",
      "How it turned out",
      "Bridge",
      "The bridge is open.",
      "Was open in No. 1",
      "Resolved",
    ]
  })
}
