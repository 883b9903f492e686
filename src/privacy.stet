// Proves that the queries give away nothing that's hidden from their caller, even by a count, an
// order or a refusal. Nothing calls this code. Add a proof here for each new query.
import server/backend { Now, User }
import server/store
import ./delivery
import ./digest
import ./forum { Filter, Search }
import ./mailing { QueuedMail }
import ./outcomes
import ./posts
import ./state { State }
import ./stopping
import ./subscribing
import ./threads

type Reply<T, E> = sent(T) | refused(E)

fn reply<T, E>(db: State, query: fn(State) -> T fails E) -> Reply<T, E> {
  :sent(query(db) catch refusal { return :refused(refusal) })
}

// Whether a server that had nothing but the published issues would give the same reply.
fn needs_only_issues<T, E>(db: State, query: fn(State) -> T fails E) -> ProofOnly<Bool> {
  (full, bare) = (reply(db, query), reply(State { issues: copy db.issues }, query))
  proof_only(identical(full, bare))
}

// Whether a server that had no forum and no draft would give the same reply.
fn needs_no_forum<T, E>(db: State, query: fn(State) -> T fails E) -> ProofOnly<Bool> {
  without = State {
    issues: copy db.issues,
    readers: copy db.readers,
    requests: copy db.requests,
    outbox: copy db.outbox,
  }

  (full, bare) = (reply(db, query), reply(without, query))
  proof_only(identical(full, bare))
}

// Whether a server that had no draft, and mailed nobody, would give the same reply.
fn needs_no_draft<T, E>(db: State, query: fn(State) -> T fails E) -> ProofOnly<Bool> {
  without = State {
    ..copy db,
    manuscripts: store.Table(),
    readers: store.Table(),
    requests: store.Table(),
    backlogs: store.Table(),
    outbox: store.Table(),
    tallies: store.Table(),
  }

  (full, bare) = (reply(db, query), reply(without, query))
  proof_only(identical(full, bare))
}

// ## Visitors

pub fn issue_hides_the_forum(db: State, number: Int) -> ProofOnly<Bool> fails nothing {
  claim result

  needs_only_issues(db, it => digest.read_issue(it, number))
}

pub fn latest_hides_the_forum(db: State) -> ProofOnly<Bool> fails nothing {
  claim result

  needs_only_issues(db, it => digest.latest(it))
}

pub fn count_hides_the_forum(db: State) -> ProofOnly<Bool> fails nothing {
  claim result

  needs_only_issues(db, it => digest.issue_count(it))
}

pub fn archive_hides_the_forum(db: State) -> ProofOnly<Bool> fails nothing {
  claim result

  needs_only_issues(db, it => digest.archive(it))
}

pub fn story_hides_the_forum(db: State, id: Text) -> ProofOnly<Bool> fails nothing {
  claim result

  needs_only_issues(db, it => digest.story_so_far(it, id))
}

pub fn open_stories_hide_the_forum(db: State) -> ProofOnly<Bool> fails nothing {
  claim result

  needs_only_issues(db, it => digest.open_stories(it))
}

// ## Readers

pub fn offer_hides_the_forum(db: State, now: Now, code: Text) -> ProofOnly<Bool> fails nothing {
  claim result

  needs_no_forum(db, it => subscribing.offer(it, now, code))
}

pub fn topics_hide_the_forum(db: State, code: Text) -> ProofOnly<Bool> fails nothing {
  claim result

  needs_no_forum(db, it => stopping.topics(it, code))
}

pub fn confirmation_hides_the_forum(
  db: State,
  site_url: Href,
  key: Text,
  now: Moment,
) -> ProofOnly<Bool> fails nothing {
  claim result

  needs_no_forum(db, it => delivery.confirmation(it, site_url, key, now))
}

pub fn issue_mail_hides_the_forum(db: State, site_url: Href, queued: QueuedMail) -> ProofOnly<Bool>
    fails nothing {
  claim result

  needs_no_forum(db, it => delivery.issue_mail(it, site_url, queued))
}

// ## Members

pub fn thread_hides_the_draft(db: State, user: User, id: Text) -> ProofOnly<Bool> fails nothing {
  claim result

  needs_no_draft(db, it => threads.one(user, it, id))
}

pub fn undo_hides_the_draft(db: State, user: User, now: Now, id: Text) -> ProofOnly<Bool>
    fails nothing {
  claim result

  needs_no_draft(db, it => outcomes.may_undo(user, it, now, id))
}

pub fn posts_hide_the_draft(db: State, user: User, id: Text, page: Int) -> ProofOnly<Bool>
    fails nothing {
  claim result

  needs_no_draft(db, it => posts.page(user, it, id, page))
}

pub fn reminders_hide_the_draft(db: State, user: User) -> ProofOnly<Bool> fails nothing {
  claim result

  needs_no_draft(db, it => forum.awaiting_my_outcome(user, it))
}

pub fn list_hides_the_draft(
  db: State,
  user: User,
  filter: Filter,
  search: Search,
  cursor: Text,
) -> ProofOnly<Bool> fails nothing {
  claim result

  needs_no_draft(db, it => forum.list(user, it, filter, search, cursor))
}
