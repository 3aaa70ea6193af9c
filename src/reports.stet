// A visit's report, and putting right one that was entered wrongly.
import calls { Edit, Seen }
import time { Date }
import server/backend { Now, Staff, Tx, User }
import server/private_rows { Private }
import ../share/checklist { Check, Checklist }
import ../share/scoring { Line, Past, VisitNumber }
import ../share/topics { Topic }
import ../share/visit_stamps { VisitStamp }
import ./access { Viewer }
import ./account
import ./history
import ./notices
import ./records { Observation, Reason, Visit, Withdrawal }
import ./scoring_proof
import ./state { ExtensionKey, FixKey, State, VisitKey }
import ./visits { VisitForm }

// What the reader can do if the visit was entered wrongly.
pub type Remedy = nothing | correct_or_withdraw | withdraw_answered(fixes: Size) | ask_an_admin

pub data Report {
  factory_id: Text,
  factory_name: Text,
  is_retired: Bool,
  number: VisitNumber,
  day: Date,
  auditor: Text,
  corrected_by: Text?,
  summary: Text,
  observations: List<Observation>,
  lines: List<Line>,
  is_latest: Bool,
  remedy: Remedy,
}

export query one(user: User, db: State, factory_id: Text, number: VisitNumber) -> Report {
  viewer = access.viewer(db, user, factory_id)
  visit = viewer.visit(db, number)
  details = viewer.factory(db).details
  Report {
    factory_id,
    factory_name: details.name,
    is_retired: details.is_retired,
    number,
    day: visit.day,
    auditor: account.name_of(db.names, visit.auditor_id),
    corrected_by: visit.corrected_by.map(id => account.name_of(db.names, id)),
    summary: visit.summary,
    observations: visit.observations,
    lines: visit.lines,
    is_latest: is_latest(db, viewer, number),
    remedy: remedy(db, viewer, user, number),
  }
}

fn is_latest(db: State, viewer: Viewer, number: VisitNumber) -> Bool {
  not db.visits.has((viewer.factory_id(), Size(number + 1)))
}

// How many fixes have been sent for the findings that this visit raised.
fn fix_count(db: State, viewer: Viewer, number: VisitNumber) -> Size {
  db.fixes.count_under((viewer.factory_id(), number))
}

fn remedy(db: State, viewer: Viewer, user: User, number: VisitNumber) -> Remedy {
  if not access.is_auditor(user) or not is_latest(db, viewer, number) { return :nothing }
  fixes = fix_count(db, viewer, number)
  if fixes == 0 { return :correct_or_withdraw }
  if access.is_admin(user) { :withdraw_answered(fixes) } else { :ask_an_admin }
}

// A visit can't change once a later one rests on it.
fn latest_visit(db: State, viewer: Viewer, number: VisitNumber) -> Visit {
  claim if succeeds {
    db.visit(viewer.factory_id(), number) == result
      and db.visit(viewer.factory_id(), number + 1) is none
  }

  visit = viewer.visit(db, number)
  if not is_latest(db, viewer, number) {
    fail calls.invalid("Only the latest visit can be changed.")
  }

  visit
}

fn visit_to_change(db: State, viewer: Viewer, number: VisitNumber) -> Visit {
  claim if succeeds {
    db.visit(viewer.factory_id(), number) == result
      and db.visit(viewer.factory_id(), number + 1) is none
      and state.is_unanswered(db.fixes, viewer.factory_id(), number)
  }

  visit = latest_visit(db, viewer, number)
  if fix_count(db, viewer, number) > 0 {
    fail calls.invalid(
      "The factory has answered this visit's findings, so it can't be corrected. An admin can withdraw it, with a reason."
    )
  }

  visit
}

// What the auditor entered, with a row for every topic.
fn checklist_of(visit: Visit) -> Checklist {
  checks = Topic.all.map(topic => {
    seen = visit.observation(topic)
    Check { topic, severity: seen?.severity, note: seen?.note else "" }
  })

  Checklist { day: visit.day, summary: visit.summary, checks }
}

pub data CorrectionForm { form: VisitForm, saved: Checklist, recorded_at: VisitStamp }

// All that a correction goes by. The stamp keeps it out of a visit that has replaced its own.
pub data Correctable { past: Past, recorded_at: VisitStamp }

export query correction_form(
  staff: Staff,
  db: State,
  now: Now,
  factory_id: Text,
  number: VisitNumber,
) -> CorrectionForm {
  viewer = access.viewer(db, User.of_staff(staff), factory_id)
  visit = visit_to_change(db, viewer, number)
  form = VisitForm(viewer.factory(db), now, history.load_without_latest(db, viewer))
  CorrectionForm { form, saved: checklist_of(visit), recorded_at: visit.recorded_at }
}

export mutation correct(
  staff: Staff,
  edit db: State,
  edit tx: Tx,
  factory_id: Text,
  seen: Seen<Correctable>,
  change: Edit<Checklist>,
) -> Checklist {
  // A visit that changes keeps who recorded it and when, says who corrected it, and has what they
  // entered.
  claim if succeeds and db.visit(factory_id, seen.value.past.next_number()) is some(visit) {
    (old db).visit(factory_id, seen.value.past.next_number()) is some(saved)
      and (visit == saved
        or (visit.auditor_id == saved.auditor_id
          and visit.recorded_at == saved.recorded_at
          and visit.corrected_by == tx.user_id
          and visits.is_as_entered(visit, change.over(checklist_of(saved)))))
  }

  viewer = access.viewer(db, User.of_staff(staff), factory_id)
  number = seen.value.past.next_number()
  saved = visit_to_change(db, viewer, number)
  (factory, so_far) = (viewer.factory(db), history.load_without_latest(db, viewer))
  past = so_far.past(factory)
  current = Correctable { past, recorded_at: saved.recorded_at }
  seen.check_unchanged(current, message: visits.past_has_changed)

  today = factory.today(tx.now)
  var visit = visits.scored_visit(change.over(checklist_of(saved)), past, today, saved.auditor_id)
  if checklist_of(visit) != checklist_of(saved) {
    visit.corrected_by = tx.user_id
    visit.recorded_at = saved.recorded_at
    key: VisitKey = (factory_id, number)
    proof scoring_proof.scored_visit_passes(db, key, factory, so_far, past, visit)
    visits.save(edit db, key, visit)
    clear_removed_findings(edit db, key, visit.lines)
    notices.tell_contacts(db, edit tx, factory_id, :visit_corrected)
  }

  checklist_of(visit)
}

// A later finding can have the same visit number and topic, and mustn't inherit any extensions or
// reminders. `lines` are what the visit has now.
fn clear_removed_findings(edit db: State, key: VisitKey, lines: [Line]) {
  claim identical(db, State { ..old db, extensions: db.extensions, reminders: db.reminders })
  claim every it: ExtensionKey {
    identical(db.extensions.row(it), (old db).extensions.row(it))
      or (db.extensions.row(it) is none
        and (it.0, it.1) == key
        and not lines.any(line => line.raised_at == key.1 and line.topic.name == it.2))
  }

  for topic in Topic.all {
    if lines.any(line => line.raised_at == key.1 and line.topic == topic) { continue }
    _ = db.extensions.remove_range(:under((key.0, key.1, topic.name)))
    db.reminders.remove((key.0, key.1, topic.name))
  }
}

// For a visit that should never have been recorded, as when it's under the wrong factory.
export mutation withdraw(staff: Staff, edit db: State, edit tx: Tx, seen: Seen<Report>) {
  (user, factory_id, number) = (User.of_staff(staff), seen.value.factory_id, seen.value.number)
  _ = visit_to_change(db, access.viewer(db, user, factory_id), number)
  seen.check_unchanged(one(user, db, factory_id, number))
  db.visits.remove((factory_id, number))
  clear_removed_findings(edit db, (factory_id, number), [])
  notices.tell_contacts(db, edit tx, factory_id, :visit_withdrawn)
}

// The same for one that has been answered. Its findings' fixes go too, and an entry says so. The
// store frees their photos.
export mutation withdraw_answered(
  staff: Staff,
  edit db: State,
  edit tx: Tx,
  seen: Seen<Report>,
  reason: Reason,
) {
  spec withdrawn = (seen.value.factory_id, seen.value.number)

  // The visit goes, with each fix and decision for the findings that it raised, and no other.
  claim if succeeds {
    db.visits.row(withdrawn) is none and db.visits.differs_only_at(old db.visits, withdrawn)
  }

  claim every key: FixKey {
    if succeeds and (key.0, key.1) == withdrawn {
      db.fixes.row(key) is none and db.reviews.row(key) is none
    } else {
      identical(db.fixes.row(key), (old db).fixes.row(key))
        and identical(db.reviews.row(key), (old db).reviews.row(key))
    }
  }

  // Only the entries gain any text, so no other table gets a copy of the reason.
  claim identical(db.names, old db.names)
    and identical(db.factories, old db.factories)
    and identical(db.contacts, old db.contacts)

  claim every key: ExtensionKey {
    identical(db.extensions.row(key), (old db).extensions.row(key))
      or (db.extensions.row(key) is none and (key.0, key.1) == withdrawn)
  }

  (user, factory_id, number) = (User.of_staff(staff), seen.value.factory_id, seen.value.number)
  if not access.is_admin(user) {
    fail calls.forbidden("Only an admin can withdraw a visit that has been answered.")
  }

  viewer = access.viewer(db, user, factory_id)
  visit = latest_visit(db, viewer, number)
  seen.check_unchanged(one(user, db, factory_id, number))
  fixes_removed = fix_count(db, viewer, number)
  if fixes_removed == 0 {
    fail calls.invalid("This visit hasn't been answered, so withdraw it without a reason.")
  }

  entry = Withdrawal {
    number,
    visit_day: visit.day,
    admin_id: tx.user_id,
    day: viewer.factory(db).today(tx.now),
    reason,
    fixes_removed,
  }

  position = db.withdrawals.count_under(factory_id) + 1
  db.withdrawals.insert((factory_id, position), Private(factory_id, entry))
  db.visits.remove((factory_id, number))
  _ = db.fixes.remove_range(:under((factory_id, number)))
  _ = db.reviews.remove_range(:under((factory_id, number)))
  clear_removed_findings(edit db, (factory_id, number), [])
  notices.tell_contacts(db, edit tx, factory_id, :visit_withdrawn)
}
