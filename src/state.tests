// These tests break each rule in `State.rules` on purpose. The mutations never do, so nothing else
// would notice if a rule were weakened or removed.

import ../share/schedule { day }

// Ines is the only auditor. Ann is the mill's contact, and Bo is the forge's.
fn rank_of(user_id: Str) -> Int {
  if user_id == "ines" { Role.auditor.rank() } else { Role.contact.rank() }
}

fn factory(owner: Str) -> Private<Factory> {
  Private(owner, Factory { details: records.Details { name: "A factory", place: "Porto" } })
}

fn visit(text: Str, lines: List<scoring.Line> = []) -> Private<Visit> {
  Private("mill", Visit {
    day: day(text),
    auditor_id: "ines",
    summary: "",
    observations: [],
    lines,
  })
}

fn sample_state() -> State {
  var sample = State {}
  for id in ["mill", "forge"] { sample.factories.insert(id, factory(id)) }
  sample.contacts.insert("ann", "mill")
  sample.contacts.insert("bo", "forge")
  sample.visits.insert(("mill", 1), visit("2027-01-04"))
  sample
}

fn is_allowed(user_id: Str, make_edit: fn(edit State)) -> Bool {
  before = sample_state()
  var after = copy before
  var tx = saved_state.fake_tx(user_id, day("2027-03-01").start_of_day(), rank_of(user_id))
  make_edit(edit after)
  saved_state.run_rules(before, after, edit tx)
  tx.broken_rule is none
}

test "only an auditor sets someone else's name" {
  expect is_allowed(each("ann", "ines"), db => db.names.put("ann", "Ann"))
  expect not is_allowed("bo", db => db.names.put("ann", "Ann"))
}

test "only an auditor adds or edits a factory, and nobody removes one" {
  expect is_allowed("ines", db => db.factories.put("kiln", factory("kiln")))
  expect not is_allowed("ann", db => db.factories.put("kiln", factory("kiln")))
  expect not is_allowed("ines", db => db.factories.put("kiln", factory("mill")))
  expect not is_allowed("ines", db => db.factories.remove("forge"))
}

test "only an auditor says who belongs to a factory" {
  expect is_allowed("ines", db => db.contacts.put("ann", "forge"))
  expect not is_allowed("ann", db => db.contacts.put("ann", "forge"))
  expect not is_allowed("ann", db => db.contacts.remove("bo"))
}

test "only an auditor records a visit" {
  expect is_allowed("ines", db => db.visits.put(("mill", 2), visit("2027-03-01")))
  expect not is_allowed("ann", db => db.visits.put(("mill", 2), visit("2027-03-01")))
  expect not is_allowed("ann", db => db.visits.remove(("mill", 1)))
  expect not is_allowed("ines", db => db.visits.put(("forge", 1), visit("2027-03-01")))
}

test "visits are in the order of their days, and none is in the future" {
  text = each("2027-01-03", "2027-01-04", "2027-03-02")
  expect not is_allowed("ines", db => db.visits.put(("mill", 2), visit(text)))
  expect not is_allowed("ines", db => db.visits.put(("mill", 3), visit("2027-03-01")))
}
