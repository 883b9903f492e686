// The threads that an editor might add to the next issue.
import icons { Icon }
import ../../src/drafting
import ../../src/suggestions { Suggestion }
import ./thread_finder { ThreadFinder }

pub view SuggestionsPanel(number: Int, ranked: List<Suggestion>, is_full: Bool) {
  live period = period_before(number)

  <section class="card stack suggestions">
    <div class="captioned">
      <h2 class="kicker">"Suggestions"</h2>
      <small class="muted">"By how many different people have posted {@period}"</small>
    </div>
    if is_full {
      <p class="alert">"Every place is taken. Take a pick out to add another."</p>
    }
    if ranked.is_empty() {
      <p class="muted">"No other thread has had a post {@period}."</p>
    }
    for suggestion in ranked {
      <SuggestionRow
        suggestion={suggestion}
        most_people={ranked[0].people}
        is_full={is_full}
        on.add={await Server.drafting.pick(number, suggestion.thread_id)}
      />
    }
    if not is_full { <ThreadFinder number={number}/> }
  </section>
}

fn period_before(number: Int) -> Text {
  if number > 1 { "since No. {number - 1}" } else { "so far" }
}

view SuggestionRow(suggestion: Suggestion, most_people: Int, is_full: Bool, on.add) {
  <div class="suggestion">
    <div class="captioned">
      <a class="thread-title" href="/threads/{suggestion.thread_id}">{suggestion.title}</a>
      <small class="muted">
        "{suggestion.people.with_noun("person", "people")} · {suggestion.posts.with_noun("post", "posts")}"
        if suggestion.verdict != :open { " · {suggestion.verdict.label}" }
        if suggestion.was_featured { " · Featured before" }
      </small>
      <div class="bar" style.width="{100.0 * F64(suggestion.people) / F64(most_people)}%"></div>
    </div>
    <button
      class="small"
      aria-label="Add {suggestion.title}"
      disabled={is_full}
      on.click={await on.add()}
    >
      <Icon name={icons.plus}/>"Add"
    </button>
  </div>
}
