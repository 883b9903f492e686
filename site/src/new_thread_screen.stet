// The form that starts a thread.
import router
import ../../src/account
import ../../src/threads
import ./layout { Column, Field, TextField }

view NewThreadScreen() at "/forum/new" in Column {
  live name = await Server.account.my_name()

  <title>"Start a thread · The Follow-Up"</title>
  <form
    on.submit={
      id = await Server.threads.start(form)
      router.push("/threads/{id}")
    }
  >
    <hgroup>
      <h1>"Start a thread"</h1>
      <p>"When it comes to something, {@name}, you'll be the one to say how it turned out."</p>
    </hgroup>
    <Field label="Title" name="title" required autofocus autocomplete="off"/>
    <TextField label="First post" name="text" class="tall" required/>
    <footer>
      <button type="button" on.click={router.push("/forum")}>"Cancel"</button>
      <button class="primary">"Start the thread"</button>
    </footer>
  </form>
}
