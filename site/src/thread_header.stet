// A thread's title, with the ways to rename it, take it down or delete the thread.
import calls
import editing { Draft }
import icons { Icon }
import locale
import router
import widgets/dialog
import ../../share/removed
import ../../src/takedowns
import ../../src/threads { ShownThread }
import ./layout { Field }
import ./take_down_button { TakeDownButton }

pub view ThreadHeader(thread: ShownThread) {
  live decision = calls.deciding_on(thread.revision)
  var is_renaming = false

  action delete() {
    skip if running

    detail = "That removes {thread.post_count.with_noun("post", "posts")}, and can't be undone."
    if await dialog.confirm(
      "Delete this thread?",
      detail,
      accept: "Delete it",
      is_destructive: true,
    ) {
      await Server.threads.delete(thread.id, @decision.seen)
      router.replace("/forum")
    }
  }

  <header>
    <hgroup>
      <h1>{thread.title}</h1>
      <p>"Started by {thread.starter} on {locale.moment_date(thread.started, :long)}"</p>
    </hgroup>
    if thread.is_mine {
      <button class="ghost" on.click={@is_renaming = true}>
        <Icon name={icons.pencil}/>"Rename"
      </button>
    }
    if thread.may_take_down and thread.title != removed.title {
      <TakeDownButton
        what="title"
        words={thread.title}
        class="ghost"
        on.confirm={await Server.takedowns.title(thread.id, value)}
      />
    }
    if thread.may_delete {
      <button class="ghost" on.click={delete()}><Icon name={icons.trash}/>"Delete thread"</button>
    }
  </header>
  if @is_renaming {
    <RenameDialog thread={thread} on.close={@is_renaming = false}/>
  }
}

view RenameDialog(thread: ShownThread, on.close) {
  var draft = Draft.of(thread.title)

  <dialog.AlertDialog aria-label="Rename the thread" on.close={on.close()}>
    <form
      edits={edit @draft}
      key={thread.id}
      on.submit={
        await Server.threads.rename(thread.id, form)
        on.close()
      }
    >
      <h2>"Rename the thread"</h2>
      <Field label="Title" value={edit @draft} required autofocus/>
      <footer>
        <button type="button" on.click={on.close()}>"Cancel"</button>
        <button class="primary">"Save"</button>
      </footer>
    </form>
  </dialog.AlertDialog>
}
