// These tests break each rule in `State.rules` on purpose. The mutations never do, so nothing else
// would notice if a rule were weakened or removed.
import ./fixtures { sample_class }

// Returns whether the rules let `user_id` make this edit, starting from a State in which Tess
// teaches one class.
fn is_allowed(user_id: Str, role: Int = 0, make_edit: fn(edit State)) -> Bool {
  var before = State {}
  before.classes.insert("1", sample_class())
  var after = copy before, tx = saved_state.fake_tx(user_id, Moment.epoch(), role)
  make_edit(edit after)
  saved_state.run_rules(before, after, edit tx)
  tx.broken_rule is none  // It's an Error, whose text() is the rule's message, or else its name.
}

test "only staff can set someone else's name" {
  expect is_allowed("ann", current => current.names.put("ann", "Ann"))
  expect not is_allowed("bo", current => current.names.put("ann", "Ann"))
  expect is_allowed("bo", Role.teacher.rank(), current => current.names.put("ann", "Ann"))
}

test "only a teacher posts a class, in her own name" {
  teacher = Role.teacher.rank()
  expect is_allowed("tess", teacher, current => current.classes.put("2", sample_class()))
  expect not is_allowed("tess", current => current.classes.put("2", sample_class()))
  expect not is_allowed("uma", teacher, current => current.classes.put("2", sample_class()))
}
