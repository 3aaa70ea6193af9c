// Recording a visit, and reading its report.
import calls { Seen }
import time { Date }
import unicode
import server/backend { Now, Staff, Tx, User }
import server/private_rows { Private }
import ../share/checklist { Check, Checklist }
import ../share/scoring { Line, Past, VisitNumber }
import ./access { Viewer }
import ./account
import ./history
import ./records { Observation, Visit }
import ./state { State }

// `past` lets the page show how each topic will count, before the visit is saved.
pub data VisitForm { factory_name: Text, today: Date, past: Past }

export query blank_form(staff: Staff, db: State, now: Now, factory_id: Text) -> VisitForm {
  viewer = access.viewer(db, User.of_staff(staff), factory_id)
  factory = viewer.factory(db)
  past = history.load(db, viewer).past()
  VisitForm { factory_name: factory.details.name, today: factory.today(now), past }
}

// The auditor was shown a score that came from `seen`, so this refuses to save a different one.
export mutation record(
  staff: Staff,
  edit db: State,
  edit tx: Tx,
  factory_id: Text,
  seen: Seen<Past>,
  checklist: Checklist,
) -> VisitNumber {
  viewer = access.viewer(db, User.of_staff(staff), factory_id)
  past = history.load(db, viewer).past()
  seen.check_unchanged(past, message: past_has_changed)
  add_visit(edit db, tx, viewer, past, checklist)
  past.next_number()
}

const past_has_changed =
  "This factory's visits or fixes have changed since you began. Check the points, and save again."

fn add_visit(edit db: State, tx: Tx, viewer: Viewer, past: Past, filled: Checklist) {
  check_day(filled.day, past, viewer.factory(db).today(tx.now))
  visit = Visit {
    day: filled.day,
    auditor_id: tx.user_id,
    summary: filled.summary,
    observations: observations(filled.checks),
    lines: past.score(filled.day, checklist.severities(filled.checks)),
  }

  db.visits.insert((viewer.factory_id(), past.next_number()), Private(viewer.factory_id(), visit))
}

fn check_day(day: Date, past: Past, today: Date) {
  if day > today {
    fail calls.invalid("That day hasn't come yet at this factory.", field: "day")
  }

  if past.visit_days.last() is some(last) and day <= last {
    fail calls.invalid("Choose a day after the last visit, which was on {last}.", field: "day")
  }
}

fn observations(checks: [Check]) -> List<Observation> {
  var found = List<Observation>()
  for i, check in checks {
    if checks[..i].any(earlier => earlier.topic == check.topic) {
      fail calls.invalid("{check.topic.title} is listed twice. A topic gets one finding.")
    }

    severity = check.severity else continue
    if unicode.trim(check.note).is_empty() {
      fail calls.invalid("Say what you saw, so that it can be fixed.", field: "checks.{i}.note")
    }

    found.push(Observation { topic: check.topic, severity, note: check.note })
  }

  found
}

pub data Report {
  factory_name: Text,
  day: Date,
  auditor: Text,
  summary: Text,
  observations: List<Observation>,
  lines: List<Line>,
  is_latest: Bool,
}

export query report(user: User, db: State, factory_id: Text, number: VisitNumber) -> Report {
  viewer = access.viewer(db, user, factory_id)
  visits = viewer.visits(db)
  visit = visits.get(number - 1) else fail calls.not_found("We can't find that visit.")
  Report {
    factory_name: viewer.factory(db).details.name,
    day: visit.day,
    auditor: account.name_of(db, visit.auditor_id),
    summary: visit.summary,
    observations: visit.observations,
    lines: visit.lines,
    is_latest: number == visits.size,
  }
}
