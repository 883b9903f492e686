// The page that a mail's link for stopping opens, which is /stop#CODE.
import router
import ../../src/stopping
import ../../src/subscribing { ShownTopic }
import ./layout { AwaitingCode, Column }

view StopScreen() at "/stop" in Column {
  <title>"Your email · The Follow-Up"</title>
  <Subscriptions key={router.fragment()} code={router.fragment()}/>
}

view Subscriptions(code: Text) {
  live topics = Server.stopping.topics(code)

  // An address that gets nothing may be forgotten at once, and its link then stops working.
  var has_stopped_some = false

  if code.is_empty() {
    <AwaitingCode/>
  } else if @topics is some(some(listed)) and not (listed.is_empty() and @has_stopped_some) {
    <h1>"What this address gets"</h1>
    if listed.is_empty() { <p class="empty">"Nothing has been confirmed."</p> }
    <ul class="list">
      for it in listed {
        <TopicRow
          shown={it}
          on.stop={
            await Server.stopping.one(code, it.topic)
            @has_stopped_some = true
          }
        />
      }
    </ul>
    <div class="captioned">
      <button
        class="primary"
        on.click={
          await Server.stopping.everything(code)
          @has_stopped_some = true
        }
      >
        "Stop everything"
      </button>
      <small class="muted">"That also cancels any request that hasn't been confirmed."</small>
    </div>
  } else if @topics is not none and @has_stopped_some {
    <h1>"Everything is stopped"</h1>
    <p role="status">
      "You'll get no more issues or follow-ups, unless one was already on its way."
    </p>
  } else if @topics is some(none) {
    <h1>"This link doesn't work"</h1>
    <p>
      "Its address may have stopped everything already. If you still get email from us, use the link in the latest one."
    </p>
  } else if @topics.failure is some(error) {
    <h1>{error.message}</h1>
  }
}

view TopicRow(shown: ShownTopic, on.stop) {
  live name: Text = if shown.headline is some(headline) {
    "Follow-ups of “{headline}”"
  } else {
    "Every issue"
  }

  <li>
    <div>{@name}</div>
    <button class="small" aria-label="Stop: {@name}" on.click={await on.stop()}>"Stop"</button>
  </li>
}
