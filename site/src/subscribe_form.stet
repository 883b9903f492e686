// The form that asks for every issue by mail, or for one story's follow-ups.
import ../../src/reader { Topic }
import ../../src/subscribing
import ./layout { Field }

pub view SubscribeForm(topic: Topic) {
  var is_sent = false

  <section class="card stack subscribe">
    if topic is :every_issue {
      <h2 class="kicker">"Get every issue by email"</h2>
      <p>"You don't need an account, and you can stop at any time."</p>
    } else {
      <h2 class="kicker">"Follow this story by email"</h2>
      <p>"You'll only hear from us when an issue follows it up. You don't need an account."</p>
    }
    <form
      key={topic}
      on.submit={
        @is_sent = false
        await Server.subscribing.ask(topic, form)
        form.reset()
        @is_sent = true
      }
    >
      <Field label="Your email" name="address" type="email" required autocomplete="email"/>
      <button>"Send me a link"</button>
    </form>
    <p role="status">
      if @is_sent {
        "Check your email for a link, and press Confirm there. We send an address at most three links in 24 hours."
      }
    </p>
  </section>
}
