// Recording a visit.
import calls { Seen }
import time { Date }
import unicode
import server/backend { Now, Staff, Tx, User }
import server/private_rows { Private }
import ../share/checklist { Check, Checklist }
import ../share/scoring { Line, Past, VisitNumber }
import ./access
import ./history { History }
import ./notices
import ./records { Factory, Observation, Visit }
import ./state { State }

// `past` lets the page show how each topic will count, before the visit is saved.
pub data VisitForm { factory_name: Text, today: Date, past: Past, in_review: List<Line> }

pub fn VisitForm.new(factory: Factory, now: Moment, so_far: History) -> VisitForm {
  VisitForm {
    factory_name: factory.details.name,
    today: factory.today(now),
    past: so_far.past(),
    in_review: so_far.in_review().map(finding => finding.line),
  }
}

export query blank_form(staff: Staff, db: State, now: Now, factory_id: Text) -> VisitForm {
  viewer = access.viewer(db, User.of_staff(staff), factory_id)
  VisitForm(viewer.factory(db), now, history.load(db, viewer))
}

// The auditor was shown a score that came from `seen`, so this refuses to save a different one.
export mutation record(
  staff: Staff,
  edit db: State,
  edit tx: Tx,
  factory_id: Text,
  seen: Seen<Past>,
  checklist: Checklist,
) -> VisitNumber {
  viewer = access.viewer(db, User.of_staff(staff), factory_id)
  past = history.load(db, viewer).past()
  seen.check_unchanged(past, message: past_has_changed)
  visit = scored_visit(checklist, past, viewer.factory(db).today(tx.now), tx.user_id)
  db.visits.insert((factory_id, past.next_number()), Private(factory_id, visit))
  notices.tell_contacts(db, edit tx, factory_id, :visit_recorded)
  past.next_number()
}

pub const past_has_changed =
  "This factory's visits or fixes have changed since you began. Check the points, and save again."

// Checks what an auditor has filled in, and scores it as the visit that follows `past`.
pub fn scored_visit(filled: Checklist, past: Past, today: Date, auditor_id: Str) -> Visit {
  check_day(filled.day, past, today)
  Visit {
    day: filled.day,
    auditor_id,
    summary: filled.summary,
    observations: observations(filled.checks),
    lines: past.score(filled.day, checklist.severities(filled.checks)),
  }
}

fn check_day(day: Date, past: Past, today: Date) {
  if day > today {
    fail calls.invalid("That day hasn't come yet at this factory.", field: "day")
  }

  if past.visit_days.last() is some(last) and day <= last {
    fail calls.invalid("Choose a day after the last visit, which was on {last}.", field: "day")
  }
}

fn observations(checks: [Check]) -> List<Observation> {
  var found = List<Observation>()
  for i, check in checks {
    if checks[..i].any(earlier => earlier.topic == check.topic) {
      fail calls.invalid("{check.topic.title} is listed twice. A topic gets one finding.")
    }

    severity = check.severity else continue
    if unicode.trim(check.note).is_empty() {
      fail calls.invalid("Say what you saw, so that it can be fixed.", field: "checks.{i}.note")
    }

    found.push(Observation { topic: check.topic, severity, note: check.note })
  }

  found
}
