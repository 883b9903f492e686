// Who may see and do what. Queries and mutations get their rows from these functions, and don't
// test the user themselves. One that takes a User can't be called for a visitor.
import calls
import server/backend { User }
import server/private_rows { Private }
import ./roles { Role }
import ./state { Post, State, Thread }

pub fn is_editor(user: User) -> Bool { user.role >= Role.editor.rank() }

// Every member may read every thread, and reply to it.
pub fn thread(db: State, _member: User, id: Str) -> Thread {
  db.threads.get(id) else fail calls.not_found("That thread isn't here. It may have been deleted.")
}

// Every member may read every post.
pub fn read_post(_member: User, stored: Private<Post>) -> Post {
  stored.read(private_rows.read_as(stored.owner)) else panic("a row's owner can read it")
}
