// Finds any thread by words in its title, and adds it to the next issue.
import calls
import locale
import widgets/combobox
import ../../src/drafting
import ../../src/finder { Match, Matches }
import ../../src/forum { Search }
import ../../src/suggestions

type Choice = thread(Match) | newer | older(cursor: Text)

// This draws its own field, since a Combobox would close its list as the page is turned.
pub view ThreadFinder(number: Int) {
  var search: Search = ""
  var cursors: List<Text> = []  // of each page after the first, up to the one that's shown
  live answer = Server.suggestions.find(@search, @cursors.last() else "")
  live found = calls.keep_previous(@answer)
  live choices = choices_in(@found.value, has_newer: not @cursors.is_empty())
  live list = combobox.choices(@choices, on.pick: choose(value))

  fn look_for(words: Search) { (@search, @cursors) = (words, []) }

  action choose(choice: Choice) {
    overlap if running

    match choice {
      :thread(thread) => {
        look_for("")
        await Server.drafting.pick(number, thread.thread_id)
      }
      :newer => {
        _ = @cursors.pop()
        @list.start_over()
      }
      :older(cursor) => {
        if not @cursors.has(cursor) { @cursors.push(cursor) }
        @list.start_over()
      }
    }
  }

  <div class="finder">
    <input
      role="combobox"
      aria-label="Add any other thread"
      aria-autocomplete="list"
      aria-expanded={@list.is_showing}
      aria-controls={@list.id}
      aria-activedescendant={@list.active_id}
      autocomplete="off"
      placeholder="Add any other thread…"
      maxlength="120"
      value={@search}
      on.input={
        if Search.of(value) is some(typed) { look_for(typed) }
        @list.start_over()
      }
      on.click={@list.open()}
      on.keydown={_ = @list.press(event)}
      on.blur={@list.close()}
    />
    <combobox.Listbox list={@list} no_options="No threads match.">
      view row(choice) {
        match choice {
          :thread(thread) => <MatchRow thread={thread}/>
          :newer => <span class="turn">"Newer matches"</span>
          :older(_) => <span class="turn older">"Older matches"</span>
        }
      }
    </combobox.Listbox>
  </div>
}

fn choices_in(page: Matches?, has_newer: Bool) -> List<Choice> {
  Matches { threads, next } = page else return []
  var choices = List<Choice>()
  if has_newer { choices.push(:newer) }
  for thread in threads { choices.push(:thread(thread)) }
  if next is some(cursor) { choices.push(:older(cursor)) }
  choices
}

view MatchRow(thread: Match) {
  <div class="match">
    <strong>{thread.title}</strong>
    <small class="muted">
      <bdi>{thread.starter}</bdi>
      " · {locale.date_time(thread.started, time_style: :medium)}"
      " · {thread.post_count.with_noun("post", "posts")}"
    </small>
    <small class="opening">{thread.opening}</small>
  </div>
}
