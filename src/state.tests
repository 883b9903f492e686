// The tests of rules break each one on purpose. The mutations never do, so nothing else would
// notice if a rule were weakened or removed.

// Returns the name of the first rule that this edit breaks, or "" if it's allowed.
pub fn broken_rule(before: State, user_id: Str, role: Role, make_edit: fn(edit State)) -> Text {
  var after = copy before, tx = saved_state.fake_tx(user_id, Moment.epoch(), role.rank())
  make_edit(edit after)
  saved_state.run_rules(before, after, edit tx)
  if tx.broken_rule is some(rule) { "{rule.text()}" } else { "" }
}
