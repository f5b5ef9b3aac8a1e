// These tests break each rule in `State.rules` on purpose. The routes never do, so nothing else
// would notice if a rule were weakened or removed.

// Returns whether the rules let `member` make this edit.
fn is_allowed(before: State, member: Str, make_edit: fn(edit State)) -> Bool {
  var after = copy before, tx = saved_state.fake_tx(member, Moment.epoch())
  make_edit(edit after)
  saved_state.run_rules(before, after, edit tx)
  tx.broken_rule is none
}

test "only a member can change what they accept" {
  expect is_allowed(State {}, "ann", state => state.accepted_forms.put("ann", [:audio]))
  expect not is_allowed(State {}, "bo", state => state.accepted_forms.put("ann", [:audio]))
}

test "a removed member's private rows are deleted, and nobody else's are" {
  var state = State {}, tx = saved_state.fake_tx("ann", Moment.epoch())
  for member in ["ann", "bo"] { state.accepted_forms.put(member, [:audio]) }
  state.remove_member(edit tx, "ann")
  expect state.accepted_forms.all().keys() == ["bo"]
}
