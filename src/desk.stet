// What an editor sees of the next issue.
import json { Json }
import server/backend { Staff, User }
import ./access
import ./account
import ./digest { Mention }
import ./digest_rules
import ./lineup { Progress }
import ./manuscript { Heading, Manuscript, Wording }
import ./outcomes { ShownOutcome }
import ./state { State, Title }

// A thread that has a place in the next issue.
pub data Entry {
  key thread_id: Text,
  title: Title,
  starter: Text,
  outcome_steps: Int,
  was_undone: Bool,
  last_mention: Mention?,
  untold: List<ShownOutcome>,
  wording: Wording?,
  progress: Progress,
  followers: Int,  // how many addresses follow this story
}

// A desk that was opened before a release knows the field by its first name.
pub Entry is Json { outcome_steps as "outcome_count" }

pub data Desk { number: Int, heading: Heading?, follow_ups: List<Entry>, picks: List<Entry> }

export query overview(editor: Staff, db: State) -> Desk {
  claim if succeeds {
    every it in result.follow_ups + result.picks { shows_what_it_counts(db, it) }
  }

  // An editor couldn't write about an owed thread that wasn't listed, and so could never publish.
  claim if succeeds {
    every id: Text {
      result.follow_ups.any(it => it.thread_id == id) == digest_rules.was_owed(db, db, id)
    }
  }

  manuscript = access.next_manuscript(db, editor)
  Desk {
    number: lineup.next_number(db),
    heading: manuscript.heading,
    follow_ups: entries(db, editor, manuscript, lineup.follow_ups(db)),
    picks: entries(db, editor, manuscript, lineup.picks(db, manuscript)),
  }
}

// The page sends `outcome_steps` back with a line, as what its editor was shown. So each outcome
// that it counts has been undone or published, or is in `untold`.
spec fn shows_what_it_counts(db: State, shown: Entry) -> Bool {
  history = db.outcomes.row(shown.thread_id) else []
  told = db.told.row(shown.thread_id) else 0
  shown.outcome_steps == lineup.outcome_steps_in(db, shown.thread_id)
    and told + shown.untold.size == history.size
    and every i in 0..shown.untold.size {
      (outcome, saved) = (shown.untold[i], history[told + i])
      (outcome.verdict, outcome.recorded, outcome.note)
        == (saved.change.verdict, saved.change.recorded, saved.note)
    }
}

fn entries(db: State, editor: Staff, manuscript: Manuscript, ids: [Text]) -> List<Entry> {
  claim if succeeds {
    result.size == ids.size and every i in 0..ids.size {
      result[i].thread_id == ids[i] and shows_what_it_counts(db, result[i])
    }
  }

  ids.map(id => entry(db, editor, manuscript, id))
}

fn entry(db: State, editor: Staff, manuscript: Manuscript, thread_id: Str) -> Entry {
  thread = access.thread(db, User.of_staff(editor), thread_id)
  Entry {
    thread_id,
    title: thread.title,
    starter: account.name_of(db, thread.starter_id),
    outcome_steps: db.outcome_steps(thread_id),
    was_undone: db.was_undone(thread_id),
    last_mention: digest.mentions(db, thread_id).last(),
    untold: outcomes.shown(lineup.untold(db, thread_id)),
    wording: manuscript.write_ups.get(thread_id)?.wording,
    progress: lineup.progress(db, manuscript, thread_id),
    followers: db.readers.count_by(it => it.story, thread_id),
  }
}
