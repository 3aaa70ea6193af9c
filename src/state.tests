// These tests break each rule in `State.rules` on purpose. The mutations never do, so nothing else
// would notice if a rule were weakened or removed.

// Ines is the only auditor. Ann is the mill's contact, and Bo is the forge's.
fn rank_of(user_id: Str) -> Int {
  if user_id == "ines" { Role.auditor.rank() } else { Role.contact.rank() }
}

fn factory(owner: Str) -> Private<Factory> {
  Private(owner, Factory { details: records.Details { name: "A factory", place: "Porto" } })
}

fn sample_state() -> State {
  var sample = State {}
  for id in ["mill", "forge"] { sample.factories.insert(id, factory(id)) }
  sample.contacts.insert("ann", "mill")
  sample.contacts.insert("bo", "forge")
  sample
}

fn is_allowed(user_id: Str, make_edit: fn(edit State)) -> Bool {
  before = sample_state()
  var after = copy before, tx = saved_state.fake_tx(user_id, Moment.epoch(), rank_of(user_id))
  make_edit(edit after)
  saved_state.run_rules(before, after, edit tx)
  tx.broken_rule is none
}

test "only an auditor sets someone else's name" {
  expect is_allowed(each("ann", "ines"), db => db.names.put("ann", "Ann"))
  expect not is_allowed("bo", db => db.names.put("ann", "Ann"))
}

test "only an auditor adds or edits a factory, and nobody removes one" {
  expect is_allowed("ines", db => db.factories.put("kiln", factory("kiln")))
  expect not is_allowed("ann", db => db.factories.put("kiln", factory("kiln")))
  expect not is_allowed("ines", db => db.factories.put("kiln", factory("mill")))
  expect not is_allowed("ines", db => db.factories.remove("forge"))
}

test "only an auditor says who belongs to a factory" {
  expect is_allowed("ines", db => db.contacts.put("ann", "forge"))
  expect not is_allowed("ann", db => db.contacts.put("ann", "forge"))
  expect not is_allowed("ann", db => db.contacts.remove("bo"))
}
