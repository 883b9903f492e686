import server/scenarios { TestClient }
import ./threads

// Starts a thread, and returns its id.
pub fn started(member: TestClient, title: Title) -> Text {
  member.send(Server.threads.start(title, "What does everyone think?"))
}
