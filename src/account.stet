// Joining, signing in, and a user's own account.
import calls { Edit }
import error
import server/backend { Password, Session, User }
import ../share/joining { anyone_may_join }
import ../share/removed
import ./access
import ./mail_settings
import ./spelling
import ./state { database, State }

pub type UserName = state.UserName

pub fn name_of(db: State, user_id: Str) -> Text { db.names.get(user_id) else "" }

export query my_name(user: User, db: State) -> UserName { name_of(db, user.id) }

export mutation rename(user: User, edit db: State, change: Edit<UserName>) -> UserName {
  name = change.over(name_of(db, user.id))
  set_name(edit db, user.id, name)
  name
}

pub fn set_name(edit db: State, user_id: Str, name: UserName) {
  if is_taken(db, user_id, name) {
    fail error.bad_request("Someone else already has that name.")
  }

  db.names.put(user_id, name)
}

// Anyone may respell their own name, even one that they already share.
fn is_taken(db: State, user_id: Str, name: Str) -> Bool {
  current = db.names.get(user_id)
  namesakes = db.names.all_with_key(it => it.spelling, spelling.key(name)).keys()
  name != removed.name and namesakes.any(holder => {
    theirs = name_of(db, holder)
    is_shared = current is some(was) and spelling.are_same(was, theirs)
    holder != user_id and not is_shared and spelling.are_same(name, theirs)
  })
}

// What the page needs to know about whoever is signed in.
pub data Me { name: UserName, is_editor: Bool }

// Returns none for a visitor.
export query me(user: User?, db: State) -> Me? by anyone {
  member = try user
  Me { name: try db.names.get(member.id), is_editor: access.is_editor(member) }
}

export query is_admin(user: User) -> Bool { access.is_admin(user) }

// Those who are now editors or admins. A query that takes `db` can't see roles, so this is apart
// from the one for posts.
export query editor_ids(_: User) -> List<Text> {
  database.members().list().items.filter(access.has_editor_badge).map(it => it.id)
}

// The page calls this twice: the first call mails a code, and the second brings it. Without that, a
// stranger could join under someone else's address. The name is set in the change that adds the
// account, so nobody is added if it's taken.
export mutation join(
  edit session: Session,
  name: UserName,
  email: Text,
  password: Password,
  code: Text?,
) by anyone {
  safe to repeat

  if not anyone_may_join { fail calls.forbidden("You need an invitation to join.") }
  mail_settings.check_can_send()
  backend.sign_up_with_code(edit session, email, password, code, database, (draft, user) => {
    set_name(edit draft.state, user.id, name)
  })
}

export mutation sign_in(edit session: Session, email: Text, password: Password) by anyone {
  safe to repeat

  backend.sign_in(edit session, email, password, database)
}

export mutation change_password(
  edit session: Session,
  user: User,
  old_password: Password,
  new_password: Password,
) {
  backend.change_password(edit session, user, old_password, new_password, database, (_, _) => {})
}
