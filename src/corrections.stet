// Putting right a visit that was entered wrongly.
part of reports

// What the auditor entered, with a row for every topic.
fn checklist_of(visit: Visit) -> Checklist {
  checks = Topic.all.map(topic => {
    seen = visit.observation(topic)
    Check { topic, severity: seen?.severity, note: seen?.note else "" }
  })

  Checklist { day: visit.day, summary: visit.summary, checks }
}

pub data CorrectionForm { form: VisitForm, saved: Checklist, recorded_at: VisitStamp }

// All that a correction goes by. The stamp keeps it out of a visit that has replaced its own.
pub data Correctable { past: Past, recorded_at: VisitStamp }

export query correction_form(
  staff: Staff,
  db: State,
  now: Now,
  factory_id: Text,
  number: VisitNumber,
) -> CorrectionForm {
  viewer = access.viewer(db, User.of_staff(staff), factory_id)
  visit = visit_if_latest_and_unanswered(db, viewer, number)
  form = VisitForm(viewer.factory(db), now, history.load_without_latest(db, viewer))
  CorrectionForm { form, saved: checklist_of(visit), recorded_at: visit.recorded_at }
}

export mutation correct(
  staff: Staff,
  edit db: State,
  edit tx: Tx,
  factory_id: Text,
  seen: Seen<Correctable>,
  change: Edit<Checklist>,
) -> Checklist {
  // A visit that changes keeps who recorded it and when, says who corrected it, and has what they
  // entered.
  claim if succeeds and db.visit(factory_id, seen.value.past.next_number()) is some(visit) {
    (old db).visit(factory_id, seen.value.past.next_number()) is some(saved)
      and (visit == saved
        or (visit.auditor_id == saved.auditor_id
          and visit.recorded_at == saved.recorded_at
          and visit.corrected_by == tx.user_id
          and visits.is_as_entered(visit, change.over(checklist_of(saved)))))
  }

  viewer = access.viewer(db, User.of_staff(staff), factory_id)
  number = seen.value.past.next_number()
  saved = visit_if_latest_and_unanswered(db, viewer, number)
  (factory, so_far) = (viewer.factory(db), history.load_without_latest(db, viewer))
  past = so_far.past(factory)
  current = Correctable { past, recorded_at: saved.recorded_at }
  seen.check_unchanged(current, message: visits.past_has_changed)

  today = factory.today(tx.now)
  var visit = visits.scored_visit(change.over(checklist_of(saved)), past, today, saved.auditor_id)
  if checklist_of(visit) != checklist_of(saved) {
    visit.corrected_by = tx.user_id
    visit.recorded_at = saved.recorded_at
    key: VisitKey = (factory_id, number)
    proof scoring_proof.scored_visit_passes(db, key, factory, so_far, past, visit)
    visits.save(edit db, key, visit)
    clear_removed_findings(edit db, key, visit.lines)
    notices.tell_contacts(db, edit tx, factory_id, :visit_corrected)
  }

  checklist_of(visit)
}
