// Recording a visit.
import calls { Seen }
import time { Date }
import server/backend { Now, Staff, Tx, User }
import server/private_rows { Private }
import ../share/checklist { Check, Checklist }
import ../share/scoring { Line, Past, VisitNumber }
import ../share/topics { Topic }
import ./access
import ./history { History }
import ./notices
import ./records { Factory, Observation, Visit }
import ./scoring_proof
import ./state { State, VisitKey }

// What an auditor wrote when they last saw a finding.
pub data LastNote { line: Line, text: Text }

// `past` lets the page show how each topic will count, before the visit is saved.
pub data VisitForm {
  factory_name: Text,
  is_retired: Bool,
  today: Date,
  past: Past,
  in_review: List<Line>,
  last_notes: List<LastNote>,
}

pub fn VisitForm.new(factory: Factory, now: Moment, so_far: History) -> VisitForm {
  // Only a finding that counted at the last visit can be open at this one, whatever its day.
  counted = so_far.findings.filter(finding => finding.counted_at == so_far.visits.size)
  VisitForm {
    factory_name: factory.details.name,
    is_retired: factory.details.is_retired,
    today: factory.today(now),
    past: so_far.past(factory),
    in_review: so_far.in_review().map(finding => finding.line),
    last_notes: counted.map(finding => LastNote { line: finding.line, text: finding.note }),
  }
}

export query blank_form(staff: Staff, db: State, now: Now, factory_id: Text) -> VisitForm {
  viewer = access.viewer(db, User.of_staff(staff), factory_id)
  VisitForm(viewer.factory(db), now, history.load(db, viewer))
}

// The auditor was shown a score that came from `seen`, so this refuses to save a different one.
export mutation record(
  staff: Staff,
  edit db: State,
  edit tx: Tx,
  factory_id: Text,
  seen: Seen<Past>,
  checklist: Checklist,
) -> VisitNumber {
  claim if succeeds { (old db).visit(factory_id, result) is none }
  claim if succeeds {
    db.visit(factory_id, result) is some(visit)
      and is_as_entered(visit, checklist)
      and visit.auditor_id == tx.user_id
      and visit.corrected_by is none
      and visit.recorded_at == tx.now
  }

  viewer = access.viewer(db, User.of_staff(staff), factory_id)
  (factory, so_far) = (viewer.factory(db), history.load(db, viewer))
  past = so_far.past(factory)
  seen.check_unchanged(past, message: past_has_changed)
  var visit = scored_visit(checklist, past, factory.today(tx.now), tx.user_id)
  visit.recorded_at = tx.now
  key: VisitKey = (factory_id, past.next_number())
  proof scoring_proof.scored_visit_passes(db, key, factory, so_far, past, visit)
  save(edit db, key, visit)
  notices.tell_contacts(db, edit tx, factory_id, :visit_recorded)
  past.next_number()
}

// The proofs of `State.rules` go by these claims, and needn't look at how the visit was made.
pub fn save(edit db: State, key: VisitKey, visit: Visit) {
  proved require if db.is_sound() { db.is_rightly_scored(key, visit) }
  proved require if db.visit(key.0, key.1) is not none {
    db.visit(key.0, key.1 + 1) is none and state.is_unanswered(db.fixes, key.0, key.1)
  }

  claim if (old db).is_sound() { state.is_fair_change(old db, db) }
  claim identical(db, State { ..old db, visits: db.visits })
  claim db.visits.differs_only_at(old db.visits, key) and db.visits.row(key)?.owner == key.0
  claim identical(db.visit(key.0, key.1), some(visit))
  claim if (old db).is_sound() and db.visit(key.0, key.1) is some(saved) {
    (old db).is_rightly_scored(key, saved)
  }

  proof if db.is_sound() { state.rightly_scored_is_sound(db, key, visit) }
  db.visits.put(key, Private(key.0, visit))
}

pub const past_has_changed =
  "This factory's visits or fixes have changed since you began. Check the points, and save again."

// Checks what an auditor has filled in, and scores it as the visit that follows `past`.
pub fn scored_visit(filled: Checklist, past: Past, today: Date, auditor_id: Str) -> Visit {
  claim if succeeds {
    scoring_proof.is_scored_from(result, past) and result.day <= today
  }

  claim if succeeds {
    is_as_entered(result, filled)
      and result.auditor_id == auditor_id
      and result.corrected_by is none
  }

  check_day(filled.day, past, today)
  Visit {
    day: filled.day,
    auditor_id,
    summary: filled.summary,
    observations: observations(filled.checks),
    lines: past.score(filled.day, checklist.severities(filled.checks)),
  }
}

fn check_day(day: Date, past: Past, today: Date) {
  if day > today {
    fail calls.invalid("That day hasn't come yet at this factory.", field: "day")
  }

  if past.visit_days.last() is some(last) and day <= last {
    fail calls.invalid("Choose a day after the last visit, which was on {last}.", field: "day")
  }
}

fn observations(checks: [Check]) -> List<Observation> {
  claim if succeeds { are_entered_in(checks, result) }

  var found = List<Observation>()
  for i, check in checks {
    invariant are_entered_in(checks[..i], found)

    if checks[..i].any(earlier => earlier.topic == check.topic) {
      fail calls.invalid("{check.topic.title} is listed twice. A topic gets one finding.")
    }

    severity = check.severity else continue
    if check.note.is_blank() {
      fail calls.invalid("Say what you saw, so that it can be fixed.", field: "checks.{i}.note")
    }

    found.push(Observation { topic: check.topic, severity, note: check.note })
  }

  found
}

pub spec fn is_as_entered(visit: Visit, filled: Checklist) -> Bool {
  visit.day == filled.day
    and visit.summary == filled.summary
    and are_entered_in(filled.checks, visit.observations)
}

// Each problem that was entered is there, once and as it was written, and there's no other.
spec fn are_entered_in(checks: [Check], found: [Observation]) -> Bool {
  (every j in 0..checks.size {
    every i in 0..j { checks[i].topic != checks[j].topic }
  })
    and (every check in checks {
      if check.severity is some(severity) {
        found.has(Observation { topic: check.topic, severity, note: check.note })
      }
    })
    and every it in found {
      checks.has(Check { topic: it.topic, severity: it.severity, note: it.note })
    }
}
