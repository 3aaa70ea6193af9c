// These tests break each rule in `State.rules` on purpose. The mutations never do, so nothing else
// would notice if a rule were weakened or removed.

import ../share/schedule { day }

// Ada is the admin and Ines an auditor. Ann is the mill's contact, and Bo is the forge's.
fn rank_of(user_id: Str) -> Int {
  match user_id {
    "ada" => Role.admin.rank()
    "ines" => Role.auditor.rank()
    else => Role.contact.rank()
  }
}

fn factory(owner: Str) -> Private<Factory> {
  Private(owner, Factory { details: records.Details { name: "A factory", place: "Porto" } })
}

// Unless it's told what was seen, the auditor saw just what the lines say.
fn visit(
  text: Str,
  lines: List<Line> = [fire, wages],
  seen: List<Line>? = none,
  recorded_at: Moment? = none,
) -> Private<Visit> {
  observations = (seen else lines).map(line => {
    records.Observation { topic: line.topic, severity: line.severity, note: "Seen." }
  })

  Private("mill", Visit {
    day: day(text),
    auditor_id: "ines",
    summary: "",
    observations,
    lines,
    recorded_at,
  })
}

// An older row has no day saved.
fn fix(author_id: Str, on: Str = "2027-02-01", is_older: Bool = false) -> Private<Fix> {
  saved_day: Date? = if is_older { none } else { day(on) }
  Private("mill", Fix { author_id, text: "Done.", sent_at: day(on).start_of_day(), day: saved_day })
}

fn review(verdict: records.Verdict) -> Private<Review> {
  (decided_at, decided_on) = (Moment.epoch(), day("2027-02-01"))
  Private("mill", Review { auditor_id: "ines", verdict, note: "", decided_at, day: decided_on })
}

const fire = Line { topic: :fire, raised_at: 1, severity: :minor }
const wages = Line { topic: :wages, raised_at: 1, severity: :major }
const first_fire_fix: FixKey = ("mill", 1, "fire", 1)

// The mill has findings on fire and wages, and Ann has sent a fix for the first.
fn sample_state() -> State {
  var sample = State {}
  for id in ["mill", "forge"] { sample.factories.insert(id, factory(id)) }
  sample.contacts.insert("ann", "mill")
  sample.contacts.insert("bo", "forge")
  sample.visits.insert(("mill", 1), visit("2027-01-04"))
  sample.fixes.insert(first_fire_fix, fix("ann"))
  sample
}

fn is_allowed(user_id: Str, make_edit: fn(edit State)) -> Bool {
  is_allowed_after(_ => {}, user_id, make_edit)
}

fn is_allowed_after(set_up: fn(edit State), user_id: Str, make_edit: fn(edit State)) -> Bool {
  var before = sample_state()
  set_up(edit before)
  var after = copy before
  var tx = saved_state.fake_tx(user_id, day("2027-03-01").start_of_day(), rank_of(user_id))
  make_edit(edit after)
  saved_state.run_rules(before, after, edit tx)
  tx.broken_rule is none
}

test "only an auditor sets someone else's name" {
  expect is_allowed(each("ann", "ines"), db => db.names.put("ann", "Ann"))
  expect not is_allowed("bo", db => db.names.put("ann", "Ann"))
}

test "only an auditor adds or edits a factory, and nobody removes one" {
  expect is_allowed("ines", db => db.factories.put("kiln", factory("kiln")))
  expect not is_allowed("ann", db => db.factories.put("kiln", factory("kiln")))
  expect not is_allowed("ines", db => db.factories.put("kiln", factory("mill")))
  expect not is_allowed("ines", db => db.factories.remove("forge"))
}

test "only an auditor says who belongs to a factory" {
  expect is_allowed("ines", db => db.contacts.put("ann", "forge"))
  expect not is_allowed("ann", db => db.contacts.put("ann", "forge"))
  expect not is_allowed("ann", db => db.contacts.remove("bo"))
}

test "only an auditor records a visit" {
  expect is_allowed("ines", db => db.visits.put(("mill", 2), visit("2027-03-01")))
  expect not is_allowed("ann", db => db.visits.put(("mill", 2), visit("2027-03-01")))
  expect not is_allowed_after(db => db.fixes.clear(), "ann", db => db.visits.remove(("mill", 1)))
  expect not is_allowed("ines", db => db.visits.put(("forge", 1), visit("2027-03-01")))
}

test "visits are in the order of their days, and none is in the future" {
  text = each("2027-01-03", "2027-01-04", "2027-03-02")
  expect not is_allowed("ines", db => db.visits.put(("mill", 2), visit(text)))
  expect not is_allowed("ines", db => db.visits.put(("mill", 3), visit("2027-03-01", [])))
}

test "only a factory's own contacts describe its fixes" {
  key: FixKey = ("mill", 1, "wages", 1)
  expect is_allowed("ann", db => db.fixes.put(key, fix("ann")))
  expect not is_allowed("ann", db => db.fixes.put(key, fix("bo")))
  outsider = each("bo", "ines")
  expect not is_allowed(outsider, db => db.fixes.put(key, fix(outsider)))
}

fn accept_fire_fix(edit db: State) { db.reviews.put(first_fire_fix, review(:accepted)) }

fn return_fire_fix(edit db: State) { db.reviews.put(first_fire_fix, review(:returned)) }

test "no factory closes its own finding" {
  expect is_allowed("ines", accept_fire_fix)
  expect not is_allowed(each("ann", "bo"), accept_fire_fix)
  expect not is_allowed_after(db => db.contacts.put("ines", "mill"), "ines", accept_fire_fix)
  expect not is_allowed_after(
    db => db.fixes.put(first_fire_fix, fix("ines")),
    "ines",
    accept_fire_fix,
  )
  expect not is_allowed("ines", db => db.reviews.put(("mill", 1, "wages", 1), review(:accepted)))
}

test "nobody changes a fix or a decision" {
  expect not is_allowed_after(return_fire_fix, "ines", accept_fire_fix)
  expect not is_allowed_after(db => db.fixes.put(first_fire_fix, fix("cy")), "ann", db => {
    db.fixes.put(first_fire_fix, fix("ann"))
  })
}

fn send_second_fire_fix(edit db: State) { db.fixes.put(("mill", 1, "fire", 2), fix("ann")) }

test "a fix answers a finding that's waiting for one" {
  expect is_allowed_after(return_fire_fix, "ann", send_second_fire_fix)
  expect not is_allowed_after(accept_fire_fix, "ann", send_second_fire_fix)
  expect not is_allowed("ann", send_second_fire_fix)

  // Wages was raised at visit 1, and only carried over to visit 2.
  key = each<FixKey>(
    ("mill", 1, "hours", 1),
    ("mill", 1, "wages", 0),
    ("mill", 2, "wages", 1),
    ("mill", 3, "wages", 1),
  )

  expect not is_allowed_after(db => db.visits.put(("mill", 2), visit("2027-02-01")), "ann", db => {
    db.fixes.put(key, fix("ann"))
  })
}

fn may_record(set_up: fn(edit State), lines: List<Line>, on: Str = "2027-03-01") -> Bool {
  is_allowed_after(set_up, "ines", db => db.visits.put(("mill", 2), visit(on, lines)))
}

test "a finding is only a repeat of one that had an accepted fix" {
  fire_again = Line { ..fire, raised_at: 2, repeat_of: 1 }
  expect may_record(accept_fire_fix, [fire_again, wages])

  hours = Line { topic: :hours, raised_at: 2, severity: :minor, repeat_of: 1 }
  expect not may_record(accept_fire_fix, [hours, wages])

  // The other rules would let this be carried over.
  carried_repeat = Line { ..wages, repeat_of: 1 }
  expect not may_record(
    db => db.visits.put(("mill", 1), visit("2027-01-04", [fire, carried_repeat])),
    [fire, carried_repeat],
  )
}

// Whether visit 4 may have this fire finding. The fix was accepted on February 1.
fn may_find_fire(visit_before_last: Str, repeat_of: VisitNumber?) -> Bool {
  is_allowed_after(
    db => {
      accept_fire_fix(edit db)
      db.visits.put(("mill", 2), visit(visit_before_last, [wages]))
      db.visits.put(("mill", 3), visit("2027-02-15", [wages]))
    },
    "ines",
    db => {
      fire_again = Line { ..fire, raised_at: 4, repeat_of }
      db.visits.put(("mill", 4), visit("2027-03-01", [fire_again, wages]))
    },
  )
}

test "a new finding is a repeat just when its topic was fixed lately" {
  expect may_find_fire("2027-02-01", 1) and not may_find_fire("2027-02-01", none)
  expect may_find_fire("2027-02-02", none) and not may_find_fire("2027-02-02", 1)
  expect not may_find_fire("2027-02-01", 2)
  expect not may_record(accept_fire_fix, [Line { ..fire, raised_at: 2 }, wages])
}

fn may_rate(seen: List<Line>, lines: List<Line>) -> Bool {
  is_allowed("ines", db => db.visits.put(("mill", 2), visit("2027-03-01", lines, seen)))
}

test "a new finding is rated as the auditor entered it" {
  waste = Line { topic: :waste, raised_at: 2, severity: each(:minor, :major) }
  misrated = Line { ..waste, severity: if waste.severity is :minor { :major } else { :minor } }
  expect may_rate([waste], [fire, wages, waste])
  expect not may_rate([waste], [fire, wages, misrated])
  expect not may_rate([waste], [fire, wages])
  expect not may_rate([], [fire, wages, waste])
}

test "an open finding is raised just when it's seen to be major, and is never lowered" {
  (major_fire, minor_wages) =
    (Line { ..fire, severity: :major }, Line { ..wages, severity: :minor })
  expect may_rate([major_fire, minor_wages], [major_fire, wages])
  expect not may_rate([major_fire], [fire, wages])
  expect not may_rate(each<List<Line>>([fire], []), [major_fire, wages])
  expect not may_rate(each<List<Line>>([minor_wages], []), [fire, minor_wages])
}

test "a finding that's still open counts exactly once" {
  fire_again = Line { ..fire, raised_at: 2 }
  expect may_record(return_fire_fix, [fire, wages])
  expect not may_record(return_fire_fix, [wages])
  expect not may_record(return_fire_fix, [fire, fire_again, wages])
  expect not may_record(return_fire_fix, [fire_again, wages])
  expect not may_record(return_fire_fix, [fire, fire, wages])
  expect not may_record(return_fire_fix, [Line { ..fire, raised_at: 0 }, wages])
  expect not may_record(return_fire_fix, [fire, wages, Line { ..fire, topic: :waste }])
  expect not may_record(accept_fire_fix, [fire, wages])
  expect may_record(accept_fire_fix, [fire, wages], on: "2027-01-31")
}

test "a correction keeps open what its visit counted, unless it moves the visit past the fix" {
  (on, lines, is_fair) = each(
    ("2027-02-01", [fire, wages][..], true),
    ("2027-02-01", [wages][..], false),
    ("2027-02-02", [fire, wages][..], false),
    ("2027-02-02", [wages][..], true),
  )

  expect is_fair == may_record(db => {
    db.visits.put(("mill", 2), visit("2027-02-01", seen: []))
    accept_fire_fix(edit db)
  }, lines, on: on)
}

test "a correction to the day of a fix takes it in just when the visit was saved after it" {
  is_saved_first = each(true, false)
  is_counted = each(true, false)
  lines: List<Line> = if is_counted { [fire, wages] } else { [wages] }
  expect (is_counted == is_saved_first) == may_record(db => {
    recorded_at = if is_saved_first { Moment.epoch() - 1h } else { Moment.epoch() + 1h }
    db.visits.put(("mill", 2), visit("2027-01-31", seen: [], recorded_at: recorded_at))
    accept_fire_fix(edit db)
  }, lines, on: "2027-02-01")
}

test "a correction doesn't reopen a finding that its visit counted as fixed" {
  (lines, is_fair) = each<(List<Line>, Bool)>(([wages], true), ([fire, wages], false))
  expect is_fair == may_record(db => {
    accept_fire_fix(edit db)
    db.visits.put(("mill", 2), visit("2027-03-01", [wages], seen: []))
  }, lines)
}

// The fix was sent on January 20, and accepted on February 1.
fn accept_early_fire_fix(edit db: State, is_older: Bool = false) {
  db.fixes.put(first_fire_fix, fix("ann", on: "2027-01-20", is_older: is_older))
  accept_fire_fix(edit db)
}

test "a new visit takes in an accepted fix just when it was sent before the visit's day" {
  (on, is_older) = (each("2027-01-20", "2027-01-21"), each(false, true))
  is_repeat = each(false, true)
  line = if is_repeat { Line { ..fire, raised_at: 2, repeat_of: 1 } } else { fire }
  expect (is_repeat == (on == "2027-01-21"))
    == may_record(db => accept_early_fire_fix(edit db, is_older: is_older), [line, wages], on: on)
}

test "a saved visit that counted such a finding keeps it, unless it came last and is moved later" {
  (recorded_at, on, keeps_it) = each<(Moment?, Str, Bool)>(
    (Moment.epoch() + 1h, "2027-01-25", true),
    (Moment.epoch() + 1h, "2027-01-26", false),
    (Moment.epoch() - 1h, "2027-01-26", true),
    (none, "2027-01-31", true),
    (none, "2027-02-01", false),
  )

  is_counted = each(false, true)
  expect (is_counted == keeps_it) == may_record(
    db => {
      db.visits.put(("mill", 2), visit("2027-01-25", seen: [], recorded_at: recorded_at))
      accept_early_fire_fix(edit db)
    },
    if is_counted { [fire, wages] } else { [wages] },
    on: on,
  )
}

test "a repeat stays one for as long as it's open" {
  fire_again = Line { ..fire, raised_at: 2, repeat_of: 1 }
  repeat_of = each<VisitNumber?>(1, none)
  expect (repeat_of == 1)
    == is_allowed_after(
      db => {
        accept_fire_fix(edit db)
        db.visits.put(("mill", 2), visit("2027-02-15", [fire_again, wages]))
      },
      "ines",
      db => db.visits.put(("mill", 3), visit("2027-03-01", [
        Line { ..fire_again, repeat_of },
        wages,
      ])),
    )
}

test "only the latest visit changes, and only until it's answered" {
  expect not is_allowed("ines", db => db.visits.remove(("mill", 1)))
  expect not is_allowed("ines", db => db.visits.put(("mill", 1), visit("2027-01-05")))
  expect is_allowed_after(db => db.fixes.clear(), "ines", db => db.visits.remove(("mill", 1)))
  expect not is_allowed_after(
    db => {
      db.fixes.clear()
      db.visits.put(("mill", 2), visit("2027-02-01"))
    },
    "ines",
    db => db.visits.remove(("mill", 1)),
  )
}

// ## Withdrawing an answered visit

const true_entry = Withdrawal {
  number: 1,
  visit_day: day("2027-01-04"),
  admin_id: "ada",
  day: day("2027-03-01"),
  reason: "Meant for the forge.",
  fixes_removed: 1,
}

fn withdraw(edit db: State, entry: Withdrawal = true_entry) {
  db.visits.remove(("mill", entry.number))
  db.fixes.remove(first_fire_fix)
  db.reviews.remove(first_fire_fix)
  db.withdrawals.put(("mill", 1), Private("mill", entry))
}

test "only an admin withdraws an answered visit" {
  user_id = each("ada", "ines", "ann")
  expect (user_id == "ada") == is_allowed_after(accept_fire_fix, user_id, db => {
    withdraw(edit db, entry: Withdrawal { ..true_entry, admin_id: user_id })
  })
}

type Kept = the_visit | a_corrected_visit | the_fix | the_decision | both_answers | no_entry

test "a visit goes with all of its fixes and decisions, and leaves an entry" {
  kept = each(Kept.all)
  expect not is_allowed_after(accept_fire_fix, "ada", db => {
    withdraw(edit db)
    if kept is :the_visit { db.visits.put(("mill", 1), visit("2027-01-04")) }
    if kept is :a_corrected_visit { db.visits.put(("mill", 1), visit("2027-01-05")) }
    if kept is :the_fix | :both_answers { db.fixes.put(first_fire_fix, fix("ann")) }
    if kept is :the_decision | :both_answers { accept_fire_fix(edit db) }
    if kept is :no_entry { db.withdrawals.clear() }
  })
}

test "even an admin can't remove a fix or a decision by itself" {
  expect not is_allowed("ada", db => db.fixes.remove(first_fire_fix))
  expect not is_allowed_after(accept_fire_fix, "ada", db => db.reviews.remove(first_fire_fix))
}

// Visit 2 raised a finding on hours, which Ann has answered.
fn add_answered_visit(edit db: State) {
  hours = Line { topic: :hours, raised_at: 2, severity: :minor }
  db.visits.put(("mill", 2), visit("2027-02-01", [fire, hours, wages]))
  db.fixes.put(("mill", 2, "hours", 1), fix("ann"))
}

test "a withdrawal takes only the latest visit, and none of an earlier one's fixes" {
  expect not is_allowed_after(add_answered_visit, "ada", db => withdraw(edit db))

  takes_earlier_fix = each(false, true)
  expect takes_earlier_fix != is_allowed_after(add_answered_visit, "ada", db => {
    withdraw(edit db, entry: Withdrawal { ..true_entry, number: 2, visit_day: day("2027-02-01") })
    db.fixes.remove(("mill", 2, "hours", 1))
    if not takes_earlier_fix { db.fixes.put(first_fire_fix, fix("ann")) }
  })
}

test "an entry has to be true" {
  entry = each(
    Withdrawal { ..true_entry, visit_day: day("2027-01-05") },
    Withdrawal { ..true_entry, admin_id: "ines" },
    Withdrawal { ..true_entry, day: day("2027-02-28") },
    Withdrawal { ..true_entry, fixes_removed: 2 },
  )

  expect not is_allowed("ada", db => withdraw(edit db, entry: entry))
  expect not is_allowed("ada", db => db.withdrawals.put(("mill", 1), Private("mill", true_entry)))
  expect not is_allowed_after(db => db.fixes.clear(), "ada", db => {
    withdraw(edit db, entry: Withdrawal { ..true_entry, fixes_removed: 0 })
  })
}

test "nobody changes or removes an entry" {
  expect not is_allowed_after(db => withdraw(edit db), "ada", db => db.withdrawals.clear())

  // The new one would be true of this change.
  old_entry = Private("mill", Withdrawal { ..true_entry, reason: "An earlier mistake." })
  expect not is_allowed_after(db => db.withdrawals.put(("mill", 1), old_entry), "ada", db => {
    withdraw(edit db)
    db.withdrawals.put(("mill", 2), Private("mill", true_entry))
  })
}

// ## Extensions

const wages_extension: ExtensionKey = ("mill", 1, "wages", 1)

fn extension(
  auditor_id: Str,
  owner: Str = "mill",
  until: Str = "2027-06-30",
) -> Private<Extension> {
  (given_on, reason) = (day("2027-03-01"), "It takes time.")
  Private(owner, Extension {
    auditor_id,
    day: given_on,
    until: day(until),
    reason,
    answers_before: 0,
  })
}

// The visit is left unanswered, so that it can change.
fn extend_wages(edit db: State) {
  db.fixes.clear()
  db.extensions.put(wages_extension, extension("ines"))
}

test "only an auditor extends a deadline, in their own name" {
  user_id = each("ines", "ann", "bo")
  expect (user_id == "ines")
    == is_allowed(user_id, db => db.extensions.put(wages_extension, extension(user_id)))
  forged = each(extension("ada"), extension("ines", owner: "forge"))
  expect not is_allowed("ines", db => db.extensions.put(wages_extension, forged))
}

test "nobody changes an extension, or removes one by itself" {
  expect not is_allowed_after(extend_wages, "ines", db => db.extensions.clear())
  expect not is_allowed_after(extend_wages, "ines", db => {
    db.extensions.put(wages_extension, extension("ines", until: "2027-07-01"))
  })
}

test "an extension goes when a correction or a withdrawal removes its finding" {
  (is_withdrawn, is_cleared) = (each(true, false), each(true, false))
  expect is_cleared == is_allowed_after(extend_wages, "ines", db => {
    db.visits.put(("mill", 1), visit("2027-01-04", [fire]))
    if is_withdrawn { db.visits.remove(("mill", 1)) }
    if is_cleared { db.extensions.clear() }
  })
}

// ## Reminders

fn remind_of_wages(edit db: State, urgencies: [records.Urgency], owner: Str = "mill") {
  deadline = day("2027-02-03")
  sent = urgencies.map(urgency => Reminder { raised_at: 1, topic: :wages, deadline, urgency })
  db.reminders.put(("mill", 1, "wages"), Private(owner, sent))
}

fn warn_of_wages(edit db: State) {
  db.fixes.clear()
  remind_of_wages(edit db, [:near])
}

test "a reminder is forgotten with its finding, and only then" {
  expect is_allowed_after(warn_of_wages, "", db => remind_of_wages(edit db, [:near, :overdue]))
  expect not is_allowed_after(warn_of_wages, "", db => remind_of_wages(edit db, [:overdue]))
  expect not is_allowed("", db => remind_of_wages(edit db, [:near], owner: "forge"))

  (is_withdrawn, is_cleared) = (each(true, false), each(true, false))
  expect (is_withdrawn == is_cleared) == is_allowed_after(warn_of_wages, "ines", db => {
    if is_withdrawn { db.visits.remove(("mill", 1)) }
    if is_cleared { db.reminders.clear() }
  })
}
