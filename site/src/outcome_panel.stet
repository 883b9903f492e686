// How a thread has turned out so far, and where its starter records that or undoes it.
import calls { Seen }
import icons { Icon }
import locale
import widgets/dialog
import ../../share/removed
import ../../share/verdicts { Verdict }
import ../../src/outcomes
import ../../src/takedowns
import ../../src/threads { ShownThread }
import ./layout { TextField }
import ./take_down_button { TakeDownButton }
import ./verdict_views { VerdictBadge }

pub view OutcomePanel(thread: ShownThread) {
  var is_recording = false

  action undo() {
    skip if running

    latest = thread.outcomes.last() else return

    // allow(unchecked-edit): the question quotes this outcome, and no later one may take its place.
    seen = Seen.of(thread.outcome_steps)
    detail = "{latest.verdict.label}: “{latest.note}” will be removed from this thread."
    if await dialog.confirm("Undo this outcome?", detail, accept: "Undo it", is_destructive: true) {
      await Server.outcomes.undo(thread.id, seen)
    }
  }

  <section class="card stack outcome">
    <h2 class="kicker">"How it turned out"</h2>
    if thread.outcomes.is_empty() {
      <p class="muted">
        if thread.is_mine {
          "No outcome yet. When there is one, it's yours to record."
        } else {
          "No outcome yet. {thread.starter} can record one when there is."
        }
      </p>
    } else {
      <ol class="timeline">
        for place, outcome in reverse thread.outcomes key place {
          <li class.muted={place < thread.outcomes.size - 1}>
            <div class="row">
              <VerdictBadge verdict={outcome.verdict}/>
              <small class="muted">{locale.date_time(outcome.recorded)}</small>
            </div>
            <p class="typed">{outcome.note}</p>
            if thread.is_mine and place == thread.outcomes.size - 1 {
              <UndoButton thread_id={thread.id} is_asking={undo.running} on.click={undo()}/>
            }
            if thread.may_take_down and outcome.note != removed.note {
              <div>
                <TakeDownButton
                  what="note"
                  words={outcome.note}
                  class="small"
                  aria-label="Take down note {place + 1}"
                  on.confirm={await Server.takedowns.note(thread.id, place, value)}
                />
              </div>
            }
          </li>
        }
      </ol>
    }
    if thread.is_mine {
      <button on.click={@is_recording = true}>
        if thread.outcomes.is_empty() { "Record the outcome" } else { "Record a change" }
      </button>
    }
  </section>
  if @is_recording {
    <OutcomeDialog thread={thread} on.close={@is_recording = false}/>
  }
}

// The question would close if its button went, and the starter wouldn't learn why it's too late.
view UndoButton(thread_id: Text, is_asking: Bool, ...button) {
  live may_undo = Server.outcomes.may_undo(thread_id)

  if @may_undo == true or is_asking {
    <div><button ... class="small"><Icon name={icons.undo_2}/>"Undo"</button></div>
  }
}

table meaning(verdict: Verdict) -> Str {
  :open            => "It isn't over after all."
  :resolved        => "It was answered, decided or done."
  :partly_resolved => "Some of it worked out."
  :fell_through    => "It isn't going to happen."
}

view OutcomeDialog(thread: ShownThread, on.close) {
  live decision = calls.deciding_on(thread.outcome_steps)

  <dialog.AlertDialog aria-label="How did it turn out?" on.close={on.close()}>
    <form
      on.submit={
        await Server.outcomes.record(thread.id, @decision.seen, form)
        on.close()
      }
    >
      <h2>"How did it turn out?"</h2>
      <fieldset>
        <legend class="sr-only">"Verdict"</legend>
        for verdict in Verdict.all if verdict != :open or not thread.outcomes.is_empty() {
          <label>
            <input
              type="radio"
              name="verdict"
              value={verdict.name}
              aria-label={verdict.label}
              required
            />
            <span>
              <strong>"{verdict.label}. "</strong><span class="muted">{meaning(verdict)}</span>
            </span>
          </label>
        }
      </fieldset>
      <TextField label="What happened?" name="note" required/>
      <p class="muted">
        "This can't be edited afterward, but you can always record a newer outcome."
      </p>
      <footer>
        <button type="button" on.click={on.close()}>"Cancel"</button>
        <button class="primary">"Record it"</button>
      </footer>
    </form>
  </dialog.AlertDialog>
}
