// The page that a request's link opens, which is /confirm#CODE, or /confirm?story=ID#CODE.
import router
import ../../src/reader { Topic }
import ../../src/subscribing { ShownTopic }
import ./layout { AwaitingCode, Column }
import ./subscribe_form { SubscribeForm }

view ConfirmScreen(story: Text?) at "/confirm" in Column {
  <title>"Confirm your request · The Follow-Up"</title>
  <Confirmation
    key={router.fragment()}
    code={router.fragment()}
    topic={if story is some(id) { :story(id) } else { :every_issue }}
  />
}

// `topic` is only for asking again. What's confirmed comes from the server.
view Confirmation(code: Text, topic: Topic) {
  live offer = Server.subscribing.offer(code)
  var confirmed: ShownTopic? = none

  action confirm(wanted: ShownTopic) {
    skip if running

    await Server.subscribing.confirm(code)
    @confirmed = wanted
  }

  if code.is_empty() {
    <AwaitingCode/>
  } else if @confirmed is some(wanted) {
    <h1>"You're on the list"</h1>
    <p role="status">"From the next issue on, you'll get {in_words(wanted)} by email."</p>
    <p><a class="button" href="/">"Go to the latest issue"</a></p>
  } else if @offer is some(some(wanted)) {
    <h1>"Confirm your request"</h1>
    <p>"Press Confirm to get {in_words(wanted)} by email."</p>
    <p><button class="primary" on.click={confirm(wanted)}>"Confirm"</button></p>
  } else if @offer is some(none) and not confirm.running {
    <h1>"This link no longer works"</h1>
    <p>"A link works once, for 24 hours. If you haven't confirmed yet, you can ask again."</p>
    <SubscribeForm topic={topic}/>
  } else if @offer.failure is some(error) {
    <h1>{error.message}</h1>
  }
}

fn in_words(wanted: ShownTopic) -> Text {
  if wanted.headline is some(headline) { "the follow-ups of “{headline}”" } else { "every issue" }
}
