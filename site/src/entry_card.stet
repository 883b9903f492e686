// One story on the editor's desk: what has happened in its thread, and what they write about it.
import calls
import drafts
import editing { Draft }
import locale
import ../../share/limits { max_line_length }
import ../../src/desk { Entry }
import ../../src/drafting
import ./layout { Field, TextField }
import ./typing
import ./verdict_views { VerdictBadge }

pub view EntryCard(number: Int, entry: Entry, is_owed: Bool) {
  var is_editing = false
  live is_writing = @is_editing or entry.progress != :ready or typing.is_in_story(number, entry)

  <div class="stack entry">
    <div class="row">
      <a class="source" href="/threads/{entry.thread_id}">{entry.title}</a>
      match entry.progress {
        :unwritten => <span class="status end">"Needs a line"</span>
        :outdated => <span class="status warning end">"Outcome changed"</span>
        :ready => <span class="status success end">"Ready"</span>
      }
      if not @is_writing {
        <button class="small" aria-label="Edit {entry.title}" on.click={@is_editing = true}>
          "Edit"
        </button>
      }
      if not is_owed {
        <button
          class="small ghost"
          aria-label="Take out {entry.title}"
          on.click={await Server.drafting.take_out(number, entry.thread_id)}
        >
          "Take out"
        </button>
      }
    </div>
    if is_owed {
      <small class="muted followers">
        "{entry.followers.with_noun("address follows", "addresses follow")} this story"
      </small>
    }
    <Background entry={entry}/>
    if @is_writing {
      <LineForm number={number} entry={entry} is_open={edit @is_editing}/>
    } else if entry.wording is some(wording) {
      <div class="captioned">
        <h3 class="headline">{wording.headline}</h3>
        <p class="story-line">{wording.line}</p>
      </div>
    }
  </div>
}

// What readers were last told, and each outcome that they haven't heard.
view Background(entry: Entry) {
  if entry.last_mention is none and entry.untold.is_empty() { return }

  <dl class="background">
    if entry.last_mention is some(mention) {
      <dt class="muted">"No. {mention.number} said"</dt>
      <dd class="muted">{mention.story.line}</dd>
    }
    for i, outcome in entry.untold key i {
      <dt><VerdictBadge verdict={outcome.verdict}/></dt>
      <dd>
        "{outcome.note} "
        <span class="muted">
          "({entry.starter}, {locale.moment_date(outcome.recorded, :month_and_day)})"
        </span>
      </dd>
    }
  </dl>
}

// Typing sets `is_open`, so that the form stays if another editor saves a line meanwhile.
view LineForm(number: Int, entry: Entry, edit is_open: Bool) {
  live decision = calls.deciding_on(entry.outcome_steps)
  live typed_for = typing.outcome_steps_when_typed(number, entry) else entry.outcome_steps
  var draft = Draft.of(entry.wording).preset((edit new) => {
    if entry.wording is none { new.headline.set(entry.title) }
  })

  <form
    edits={edit @draft}
    key={entry.thread_id}
    on.input={@is_open = true}
    on.submit={
      await Server.drafting.write_up(number, entry.thread_id, @decision.seen, form)
      @is_open = false
    }
  >
    if entry.progress == :outdated or @typed_for < entry.outcome_steps {
      <p class="alert warning">
        if entry.was_undone {
          "An outcome has been undone since this was written. Check it, and save it again."
        } else {
          "This was written before the latest outcome. Check it, and save it again."
        }
      </p>
    }
    <Field
      label="Headline"
      aria-label="Headline for {entry.title}"
      value={edit @draft.headline}
      required
      autocomplete="off"
    />
    <TextField label="Line" aria-label="Line for {entry.title}" value={edit @draft.line} required/>
    // This carries the typing over if a pick turns into a follow-up, which draws a new form.
    <drafts.Autosave name={typing.story_name(number, entry, @typed_for)}/>
    <footer>
      length = @draft.line.text().char_count()
      <small class="count {if length > max_line_length { "danger" } else { "muted" }}">
        "{length} / {max_line_length}"
      </small>
      if entry.progress == :ready {
        <button
          type="button"
          on.click={
            form.reset()
            @is_open = false
          }
        >
          "Cancel"
        </button>
      }
      <button aria-label="Save story about {entry.title}">"Save story"</button>
    </footer>
  </form>
}
