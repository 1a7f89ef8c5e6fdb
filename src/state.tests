// These tests break each rule in `State.rules` on purpose. The mutations never do, so nothing else
// would notice if a rule were weakened or removed.

const posted_at = Moment.epoch()

fn commendation(head_id: Str, recipient_id: Str, at: Moment = posted_at) -> Commendation {
  diagram = Diagram(head_id, recipient_id, "Well done.", at) catch _ { panic("they differ") }
  Commendation { title: "Steel order", diagram }
}

// Returns whether the rules let `user_id` make this edit.
fn is_allowed(user_id: Str, role: Role = :member, make_edit: fn(edit State)) -> Bool {
  var before = State {}
  for name in ["mori", "sato", "ito"] { before.names.insert(name, name) }
  var after = copy before, tx = saved_state.fake_tx(user_id, posted_at, role.rank())
  make_edit(edit after)
  saved_state.run_rules(before, after, edit tx)
  tx.broken_rule is none
}

test "only a head can set someone else's name" {
  expect is_allowed("sato", db => db.names.put("sato", "Sato"))
  expect not is_allowed("ito", db => db.names.put("sato", "Sato"))
  expect is_allowed("mori", :head, db => db.names.put("sato", "Sato"))
}

test "only a head posts a commendation, in their own name" {
  by_mori = commendation("mori", "sato")
  expect is_allowed("mori", :head, db => db.commendations.put("new", by_mori))
  expect not is_allowed("mori", :member, db => db.commendations.put("new", by_mori))
  expect not is_allowed("ito", :head, db => db.commendations.put("new", by_mori))

  misdated = commendation("mori", "sato", posted_at + 1h)
  expect not is_allowed("mori", :head, db => db.commendations.put("new", misdated))
}
