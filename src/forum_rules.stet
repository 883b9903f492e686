// What each rule about the forum means. `State.rules` applies them to every change.
import server/saved_state { Tx }
import ./state { State }

pub fn authors_are_real(before: State, after: State, tx: Tx) -> Bool {
  after.threads.all_new_values(before.threads, it => it.starter_id, id => id == tx.user_id)
    and after.posts.all_new_values(before.posts, it => it.owner, id => id == tx.user_id)
}
