// These tests break each rule in `State.rules` on purpose. The mutations never do, so nothing else
// would notice if a rule were weakened or removed.

import ../share/schedule { day }

// Ines is the only auditor. Ann is the mill's contact, and Bo is the forge's.
fn rank_of(user_id: Str) -> Int {
  if user_id == "ines" { Role.auditor.rank() } else { Role.contact.rank() }
}

fn factory(owner: Str) -> Private<Factory> {
  Private(owner, Factory { details: records.Details { name: "A factory", place: "Porto" } })
}

fn visit(text: Str, lines: List<Line> = [fire, wages]) -> Private<Visit> {
  Private("mill", Visit {
    day: day(text),
    auditor_id: "ines",
    summary: "",
    observations: [],
    lines,
  })
}

fn fix(author_id: Str) -> Private<Fix> {
  Private("mill", Fix { author_id, text: "Done.", sent_at: Moment.epoch() })
}

fn review(verdict: records.Verdict) -> Private<Review> {
  (decided_at, decided_on) = (Moment.epoch(), day("2027-02-01"))
  Private("mill", Review { auditor_id: "ines", verdict, note: "", decided_at, day: decided_on })
}

const fire = Line { topic: :fire, raised_at: 1, severity: :minor }
const wages = Line { topic: :wages, raised_at: 1, severity: :major }
const first_fire_fix: FixKey = ("mill", 1, "fire", 1)

// The mill has findings on fire and wages, and Ann has sent a fix for the first.
fn sample_state() -> State {
  var sample = State {}
  for id in ["mill", "forge"] { sample.factories.insert(id, factory(id)) }
  sample.contacts.insert("ann", "mill")
  sample.contacts.insert("bo", "forge")
  sample.visits.insert(("mill", 1), visit("2027-01-04"))
  sample.fixes.insert(first_fire_fix, fix("ann"))
  sample
}

fn is_allowed(user_id: Str, make_edit: fn(edit State)) -> Bool {
  is_allowed_after(_ => {}, user_id, make_edit)
}

fn is_allowed_after(set_up: fn(edit State), user_id: Str, make_edit: fn(edit State)) -> Bool {
  var before = sample_state()
  set_up(edit before)
  var after = copy before
  var tx = saved_state.fake_tx(user_id, day("2027-03-01").start_of_day(), rank_of(user_id))
  make_edit(edit after)
  saved_state.run_rules(before, after, edit tx)
  tx.broken_rule is none
}

test "only an auditor sets someone else's name" {
  expect is_allowed(each("ann", "ines"), db => db.names.put("ann", "Ann"))
  expect not is_allowed("bo", db => db.names.put("ann", "Ann"))
}

test "only an auditor adds or edits a factory, and nobody removes one" {
  expect is_allowed("ines", db => db.factories.put("kiln", factory("kiln")))
  expect not is_allowed("ann", db => db.factories.put("kiln", factory("kiln")))
  expect not is_allowed("ines", db => db.factories.put("kiln", factory("mill")))
  expect not is_allowed("ines", db => db.factories.remove("forge"))
}

test "only an auditor says who belongs to a factory" {
  expect is_allowed("ines", db => db.contacts.put("ann", "forge"))
  expect not is_allowed("ann", db => db.contacts.put("ann", "forge"))
  expect not is_allowed("ann", db => db.contacts.remove("bo"))
}

test "only an auditor records a visit" {
  expect is_allowed("ines", db => db.visits.put(("mill", 2), visit("2027-03-01")))
  expect not is_allowed("ann", db => db.visits.put(("mill", 2), visit("2027-03-01")))
  expect not is_allowed_after(db => db.fixes.clear(), "ann", db => db.visits.remove(("mill", 1)))
  expect not is_allowed("ines", db => db.visits.put(("forge", 1), visit("2027-03-01")))
}

test "visits are in the order of their days, and none is in the future" {
  text = each("2027-01-03", "2027-01-04", "2027-03-02")
  expect not is_allowed("ines", db => db.visits.put(("mill", 2), visit(text)))
  expect not is_allowed("ines", db => db.visits.put(("mill", 3), visit("2027-03-01", [])))
}

test "only a factory's own contacts describe its fixes" {
  key: FixKey = ("mill", 1, "wages", 1)
  expect is_allowed("ann", db => db.fixes.put(key, fix("ann")))
  expect not is_allowed("ann", db => db.fixes.put(key, fix("bo")))
  outsider = each("bo", "ines")
  expect not is_allowed(outsider, db => db.fixes.put(key, fix(outsider)))
}

fn accept_fire_fix(edit db: State) { db.reviews.put(first_fire_fix, review(:accepted)) }

fn return_fire_fix(edit db: State) { db.reviews.put(first_fire_fix, review(:returned)) }

test "no factory closes its own finding" {
  expect is_allowed("ines", accept_fire_fix)
  expect not is_allowed(each("ann", "bo"), accept_fire_fix)
  expect not is_allowed_after(db => db.contacts.put("ines", "mill"), "ines", accept_fire_fix)
  expect not is_allowed_after(
    db => db.fixes.put(first_fire_fix, fix("ines")),
    "ines",
    accept_fire_fix,
  )
  expect not is_allowed("ines", db => db.reviews.put(("mill", 1, "wages", 1), review(:accepted)))
}

test "nobody changes a fix or a decision" {
  expect not is_allowed_after(return_fire_fix, "ines", accept_fire_fix)
  expect not is_allowed_after(db => db.fixes.put(first_fire_fix, fix("cy")), "ann", db => {
    db.fixes.put(first_fire_fix, fix("ann"))
  })
}

fn send_second_fire_fix(edit db: State) { db.fixes.put(("mill", 1, "fire", 2), fix("ann")) }

test "a fix answers a finding that's waiting for one" {
  expect is_allowed_after(return_fire_fix, "ann", send_second_fire_fix)
  expect not is_allowed_after(accept_fire_fix, "ann", send_second_fire_fix)
  expect not is_allowed("ann", send_second_fire_fix)
  expect not is_allowed("ann", db => db.fixes.put(("mill", 1, "hours", 1), fix("ann")))
}

fn may_record(set_up: fn(edit State), lines: List<Line>, on: Str = "2027-03-01") -> Bool {
  is_allowed_after(set_up, "ines", db => db.visits.put(("mill", 2), visit(on, lines)))
}

test "a finding is only a repeat of one that had an accepted fix" {
  fire_again = Line { ..fire, raised_at: 2, repeat_of: 1 }
  expect may_record(accept_fire_fix, [fire_again, wages])

  hours = Line { topic: :hours, raised_at: 2, severity: :minor, repeat_of: 1 }
  expect not may_record(accept_fire_fix, [hours, wages])
}

test "a finding that's still open counts exactly once" {
  fire_again = Line { ..fire, raised_at: 2 }
  expect may_record(return_fire_fix, [fire, wages])
  expect not may_record(return_fire_fix, [wages])
  expect not may_record(return_fire_fix, [fire, fire_again, wages])
  expect not may_record(return_fire_fix, [fire_again, wages])
  expect not may_record(accept_fire_fix, [fire, wages])
  expect may_record(accept_fire_fix, [fire, wages], on: "2027-01-31")
}

test "a correction keeps open what its visit counted, unless it moves the visit to a later day" {
  (on, lines, is_fair) = each(
    ("2027-02-01", [fire, wages][..], true),
    ("2027-02-01", [wages][..], false),
    ("2027-02-02", [fire, wages][..], false),
    ("2027-02-02", [wages][..], true),
  )

  expect is_fair == may_record(db => {
    db.visits.put(("mill", 2), visit("2027-02-01", [Line { ..fire, severity: :major }, wages]))
    accept_fire_fix(edit db)
  }, lines, on: on)
}

test "only the latest visit changes, and only until it's answered" {
  expect not is_allowed("ines", db => db.visits.remove(("mill", 1)))
  expect not is_allowed("ines", db => db.visits.put(("mill", 1), visit("2027-01-05")))
  expect is_allowed_after(db => db.fixes.clear(), "ines", db => db.visits.remove(("mill", 1)))
  expect not is_allowed_after(
    db => {
      db.fixes.clear()
      db.visits.put(("mill", 2), visit("2027-02-01"))
    },
    "ines",
    db => db.visits.remove(("mill", 1)),
  )
}
