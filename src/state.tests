// These tests break each rule in `State.rules` on purpose. The mutations never do, so nothing else
// would notice if a rule were weakened or removed. The same works for a rule that you add.

const teacher = Role.teacher.rank()

fn is_allowed(user_id: Str, role: Int = 0, make_edit: fn(edit State)) -> Bool {
  before = State {}
  var after = copy before, tx = saved_state.fake_tx(user_id, Moment.epoch(), role)
  make_edit(edit after)
  saved_state.run_rules(before, after, edit tx)
  tx.broken_rule is none
}

test "only a teacher can set someone else's name" {
  expect is_allowed("ann", db => db.names.put("ann", "Ann"))
  expect not is_allowed("bo", db => db.names.put("ann", "Ann"))
  expect is_allowed("bo", teacher, db => db.names.put("ann", "Ann"))
}

test "only a teacher changes the program" {
  role = each(0, teacher)
  group = Group { name: "Oak", hue: 1 }
  expect is_allowed("ann", role, db => db.groups.put("oak", group)) == (role == teacher)
}
