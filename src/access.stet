// Who may see and do what. Queries and mutations get their rows from these functions, and don't
// test the user themselves. One that takes a User can't be called for a visitor, and one that takes
// Staff can only be called for an editor.
import calls
import server/backend { Staff, Tx, User }
import server/members { Member }
import server/private_rows { Private }
import ./lineup
import ./manuscript { Manuscript }
import ./reader { Reader, Request }
import ./roles { Role }
import ./state { Post, State, Thread }

pub fn is_editor(user: User) -> Bool { user.role >= Role.editor.rank() }

pub fn is_admin(user: User) -> Bool { user.role >= Role.admin.rank() }

pub fn is_by_an_admin(tx: Tx) -> Bool { tx.role >= Role.admin.rank() }

pub fn has_editor_badge(member: Member) -> Bool { member.role >= Role.editor.rank() }

pub fn check_may_give_roles(staff: Staff) {
  if staff.role < Role.admin.rank() { fail calls.forbidden("You aren't allowed to do that.") }
}

// These are the accounts that Stet lets them disable.
pub fn may_change(staff: Staff, member: Member) -> Bool {
  member.role < staff.role
    or (member.role == staff.role and staff.role >= Role.admin.rank() and member.id != staff.id)
}

pub fn name_to_take_down(db: State, tx: Tx, editor: Staff, user_id: Str) -> Text {
  member = tx.members.get(user_id) else fail calls.not_found()
  if not may_change(editor, member) {
    fail calls.forbidden("You can only take down the name of someone whom you may disable.")
  }

  db.names.get(user_id) else fail calls.not_found()
}

// Every member may read every thread, and reply to it.
pub fn thread(db: State, _member: User, id: Str) -> Thread {
  db.threads.get(id) else fail calls.not_found("That thread isn't here. It may have been deleted.")
}

pub fn is_starter(user: User, saved: Thread) -> Bool { saved.starter_id == user.id }

pub fn own_thread(db: State, user: User, id: Str) -> Thread {
  saved = thread(db, user, id)
  if not is_starter(user, saved) {
    fail calls.forbidden("Only the person who started this thread can do that.")
  }

  saved
}

pub fn thread_to_delete(db: State, user: User, id: Str) -> Thread {
  if deletion_refusal(db, user, id) is some(reason) { fail calls.forbidden(reason) }
  thread(db, user, id)
}

// The page asks this too, so that it offers only what the server would allow.
pub fn deletion_refusal(db: State, user: User, thread_id: Str) -> Str? {
  if not is_editor(user) { return "Only an editor can delete a thread." }
  if db.told.has(thread_id) {
    return "This thread has been in the digest, so it has to stay."
  }

  none
}

pub fn has_post_limit(tx: Tx) -> Bool { tx.role < Role.editor.rank() }

// Every member may read every post.
pub fn read_post(_member: User, stored: Private<Post>) -> Post {
  stored.read(private_rows.read_as(stored.owner)) else panic("a row's owner can read it")
}

pub type PostAction = update | remove

pub fn post_refusal(user: User, stored: Private<Post>, action: PostAction) -> Str? {
  post_rules(action, is_author: stored.owner == user.id, is_an_editor: is_editor(user))
}

table post_rules(action: PostAction, is_author: Bool, is_an_editor: Bool) -> Str? {
  _       | true  | _     => none
  :update | false | _     => "Only its author can edit a post."
  :remove | false | true  => none
  :remove | false | false => "Only its author or an editor can remove a post."
}

pub fn post(db: State, user: User, key: (Text, Text), action: PostAction) -> Post {
  stored = db.posts.get(key) else fail calls.not_found("That post has been removed.")
  if post_refusal(user, stored, action) is some(reason) { fail calls.forbidden(reason) }
  read_post(user, stored)
}

// Only editors may see the next issue.
pub fn next_manuscript(db: State, _editor: Staff) -> Manuscript {
  stored = db.manuscripts.get(lineup.next_number(db)) else return Manuscript {}
  stored.read(private_rows.read_as(stored.owner)) else panic("a row's owner can read it")
}

// The same, for an editor who believes that they're working on issue `number`.
pub fn manuscript_for(db: State, editor: Staff, number: Int) -> Manuscript {
  if db.issues.has(number) {
    fail calls.invalid("No. {number} has already been published, and can't be changed.")
  }

  if number != lineup.next_number(db) { fail calls.not_found("That isn't the next issue.") }
  next_manuscript(db, editor)
}

// Whoever has a request's link may confirm it.
pub fn waiting_request(db: State, code: Str, now: Moment) -> Request? {
  request = try db.requests.get(reader.key_of(code))
  if request.is_waiting(now) { request } else { none }
}

// Whoever has an address's link for stopping may see what it gets, and stop that. This also returns
// the address.
pub fn reader_with_link(db: State, code: Str) -> (Text, Reader)? {
  db.readers.find(it => it.stop_key, reader.key_of(code))
}
