// What each rule about the forum means. `State.rules` applies them to every change.
import server/saved_state { Tx }
import ./state { State }

pub fn starters_are_real(before: State, after: State, tx: Tx) -> Bool {
  after.threads.all_new_values(before.threads, it => it.starter_id, id => id == tx.user_id)
}
