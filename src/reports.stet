// A visit's report, and the steps that correcting and withdrawing it share. Those two are parts of
// this module, which keeps their calls at /_calls/reports/.
part corrections
part withdrawals

import calls { Edit, Seen }
import time { Date }
import server/backend { Now, Staff, Tx, User }
import server/private_rows { Private }
import ../share/checklist { Check, Checklist }
import ../share/scoring { Line, Past, VisitNumber }
import ../share/topics { Topic }
import ../share/visit_stamps { VisitStamp }
import ./access { Viewer }
import ./account
import ./history
import ./notices
import ./records { Observation, Reason, Visit, Withdrawal }
import ./scoring_proof
import ./state { ExtensionKey, FixKey, State, VisitKey }
import ./visits { VisitForm }

// What the reader can do if the visit was entered wrongly.
pub type Remedy = nothing | correct_or_withdraw | withdraw_answered(fixes: Size) | ask_an_admin

pub data Report {
  factory_id: Text,
  factory_name: Text,
  is_retired: Bool,
  number: VisitNumber,
  day: Date,
  auditor: Text,
  corrected_by: Text?,
  summary: Text,
  observations: List<Observation>,
  lines: List<Line>,
  is_latest: Bool,
  remedy: Remedy,
}

export query one(user: User, db: State, factory_id: Text, number: VisitNumber) -> Report {
  viewer = access.viewer(db, user, factory_id)
  visit = viewer.visit(db, number)
  details = viewer.factory(db).details
  Report {
    factory_id,
    factory_name: details.name,
    is_retired: details.is_retired,
    number,
    day: visit.day,
    auditor: account.name_of(db.names, visit.auditor_id),
    corrected_by: visit.corrected_by.map(id => account.name_of(db.names, id)),
    summary: visit.summary,
    observations: visit.observations,
    lines: visit.lines,
    is_latest: is_latest(db, viewer, number),
    remedy: remedy(db, viewer, user, number),
  }
}

fn is_latest(db: State, viewer: Viewer, number: VisitNumber) -> Bool {
  not db.visits.has((viewer.factory_id(), Size(number + 1)))
}

// How many fixes have been sent for the findings that this visit raised.
fn fix_count(db: State, viewer: Viewer, number: VisitNumber) -> Size {
  db.fixes.count_under((viewer.factory_id(), number))
}

fn remedy(db: State, viewer: Viewer, user: User, number: VisitNumber) -> Remedy {
  if not access.is_auditor(user) or not is_latest(db, viewer, number) { return :nothing }
  fixes = fix_count(db, viewer, number)
  if fixes == 0 { return :correct_or_withdraw }
  if access.is_admin(user) { :withdraw_answered(fixes) } else { :ask_an_admin }
}

// ## For a correction or a withdrawal

// A visit can't change once a later one rests on it.
fn visit_if_latest(db: State, viewer: Viewer, number: VisitNumber) -> Visit {
  claim if succeeds {
    db.visit(viewer.factory_id(), number) == result
      and db.visit(viewer.factory_id(), number + 1) is none
  }

  visit = viewer.visit(db, number)
  if not is_latest(db, viewer, number) {
    fail calls.invalid("Only the latest visit can be changed.")
  }

  visit
}

// Once a finding that it raised has a fix, only `withdraw_answered` can change it.
fn visit_if_latest_and_unanswered(db: State, viewer: Viewer, number: VisitNumber) -> Visit {
  claim if succeeds {
    db.visit(viewer.factory_id(), number) == result
      and db.visit(viewer.factory_id(), number + 1) is none
      and state.is_unanswered(db.fixes, viewer.factory_id(), number)
  }

  visit = visit_if_latest(db, viewer, number)
  if fix_count(db, viewer, number) > 0 {
    fail calls.invalid(
      "The factory has answered this visit's findings, so it can't be corrected. An admin can withdraw it, with a reason."
    )
  }

  visit
}

// A later finding can have the same visit number and topic, and mustn't inherit any extensions or
// reminders. `lines` are what the visit has now.
fn clear_removed_findings(edit db: State, key: VisitKey, lines: [Line]) {
  claim identical(db, State { ..old db, extensions: db.extensions, reminders: db.reminders })
  claim every it: ExtensionKey {
    identical(db.extensions.row(it), (old db).extensions.row(it))
      or (db.extensions.row(it) is none
        and (it.0, it.1) == key
        and not lines.any(line => line.raised_at == key.1 and line.topic.name == it.2))
  }

  for topic in Topic.all {
    if lines.any(line => line.raised_at == key.1 and line.topic == topic) { continue }
    _ = db.extensions.remove_range(:under((key.0, key.1, topic.name)))
    db.reminders.remove((key.0, key.1, topic.name))
  }
}
