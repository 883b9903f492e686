// Where editors put the next issue together.
import drafts
import extra/sortable { Sortable }
import ../../share/limits { max_picks }
import ../../share/ordering
import ../../src/desk { Desk, Entry }
import ../../src/drafting
import ../../src/suggestions
import ./entry_card { EntryCard }
import ./heading_card { HeadingCard }
import ./layout { Shell }
import ./suggestions_panel { SuggestionsPanel }

view DeskScreen() at "/desk" in Shell {
  live next = await Server.desk.overview()
  live ranked = await Server.suggestions.ranked()
  live entries = @next.follow_ups + @next.picks

  <title>"Editor's desk · The Follow-Up"</title>
  <header>
    <hgroup>
      <h1>"Issue No. {@next.number}"</h1>
      <p>
        "{@entries.count(it => it.progress == :ready)} of {@entries.size.with_noun("story", "stories")} ready"
      </p>
    </hgroup>
    <div class="row">
      <a class="button" href="/desk/mail">"Mailed issues"</a>
      <a class="button primary" href="/desk/preview">"Preview and publish"</a>
    </div>
  </header>
  <drafts.UnsavedDrafts/>
  <div class="with-sidebar">
    <div class="stack sections">
      <HeadingCard key={@next.number} number={@next.number} heading={@next.heading}/>
      <FollowUps next={@next}/>
      <Picks next={@next}/>
    </div>
    <SuggestionsPanel
      number={@next.number}
      ranked={@ranked}
      is_full={@next.picks.size >= max_picks}
    />
  </div>
}

view FollowUps(next: Desk) {
  <section class="stack follow-ups">
    <hgroup>
      <h2>"Follow-ups you owe"</h2>
      <p>"Their outcomes have changed since they were featured, so they go first."</p>
    </hgroup>
    if next.follow_ups.is_empty() {
      <p class="placeholder">"None. Readers are up to date on every story."</p>
    }
    for entry in next.follow_ups {
      <div class="card"><EntryCard number={next.number} entry={entry} is_owed={true}/></div>
    }
  </section>
}

view Picks(next: Desk) {
  // A move shows at once, and goes back if the server refuses it.
  live picks = in_order(
    next.picks,
    Server.drafting.move.pending.map(it => (it.args.thread_id, it.args.ahead_of)),
  )

  <section class="stack picks">
    <hgroup>
      <h2>"Your picks"</h2>
      <p>"{@picks.size} of {max_picks} places taken"</p>
    </hgroup>
    if @picks.is_empty() {
      <p class="placeholder">"Add a thread from the suggestions."</p>
    }
    <Sortable
      items={@picks}
      id={entry => entry.thread_id}
      name={entry => entry.title}
      label="Your picks"
      by_handle_only={true}
      on.move={Server.drafting.move(next.number, value.id, value.before)}
    >
      view row(entry) {
        <EntryCard number={next.number} entry={entry} is_owed={false}/>
      }
    </Sortable>
  </section>
}

fn in_order(picks: [Entry], moves: [(Text, Text?)]) -> List<Entry> {
  var ids = picks.map(entry => entry.thread_id)
  for (id, ahead_of) in moves { ordering.move(edit ids, id, ahead_of) }
  ids.filter_map(id => picks.first_where(entry => entry.thread_id == id))
}
