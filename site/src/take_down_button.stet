// The button with which an editor takes down a title, a note or a name.
import calls { Seen }
import icons { Icon }
import widgets/dialog

// `on.confirm` is given the words as the editor saw them.
pub view TakeDownButton(what: Str, words: Text, on.confirm: Seen<Text>, ...button) {
  live decision = calls.deciding_on(words)

  action take_down() {
    skip if running

    detail = "“{words}” will be removed, and that can't be undone. Published issues and the draft stay as they are."
    if await dialog.confirm(
      "Take down this {what}?",
      detail,
      accept: "Take it down",
      is_destructive: true,
    ) {
      await on.confirm(@decision.seen)
    }
  }

  <button ... on.click={take_down()}><Icon name={icons.eraser}/>"Take down {what}"</button>
}
