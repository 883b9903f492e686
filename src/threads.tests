import test_tabs { css }
import server/scenarios { TestClient, becomes_true }
import ./account { joined }
import ./main { play }
import ./threads

with scenarios

// Starts a thread, and returns its id.
pub fn started(member: TestClient, title: Title) -> Text {
  member.send(Server.threads.start(title, "What does everyone think?"))
}

test "a member starts a thread, and sees another's reply arrive" with test_tabs {
  play(() => {
    ann = joined("ann").open_tab("/forum")
    ann.click("Start a thread")
    ann.type("Title", " ")
    ann.type("First post", "It's closed.")
    ann.click("Start the thread")
    expect ann.is_visible("Enter a title of up to 120 characters.")
    ann.type("Title", "The bridge")
    ann.click("Start the thread")
    expect ann.is_visible("Started by ann on March 1, 2027")

    bo = joined("bo").open_tab("/forum")
    bo.click("The bridge")
    bo.type("Your reply", "Since when?")
    bo.click("Post reply")
    expect bo.value("Your reply") == ""
    expect becomes_true(2s, () => ann.texts(css(".post .typed")) == ["It's closed.", "Since when?"])
    expect ann.texts(css(".post strong, .post .badge")) == ["ann", "Starter", "bo"]
  })
}
