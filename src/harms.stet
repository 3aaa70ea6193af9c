// What must never be true of a factory's saved record, in the brief's own terms. Each is proved of
// any sound store, and so of all that the mutations can lead to. None of this is ever run.
part of state

// No factory is blamed for a repeat unless an earlier visit there raised a finding on that topic,
// and a fix for it has been accepted. That was by the day of this visit, or else the fix was sent
// before it. An older fix has no day saved.
pub proof fn no_saved_repeat_without_a_fix(
  db: State,
  factory_id: Text,
  number: VisitNumber,
  line: Line,
) {
  require db.is_sound(), db.lines(factory_id, number).has(line)
  claim if line.repeat_of is some(earlier) {
    earlier < line.raised_at
      and (any first in db.lines(factory_id, earlier) {
        first.topic == line.topic and first.raised_at == earlier
      })
      and any attempt: Size {
        db.fix((factory_id, earlier, line.topic.name, attempt)) is some(fix)
          and db.review((factory_id, earlier, line.topic.name, attempt)) is some(review)
          and review.verdict == :accepted
          and db.visit(factory_id, number) is some(visit)
          and (review.day <= visit.day or fix.day is not some(sent) or sent < visit.day)
      }
  }

  saved_visit_is_sound(db, factory_id, number)
  unfold State.is_sound_visit
  if line.repeat_of is some(repeated) {
    prove every attempt: Size {
      if db.review((factory_id, repeated, line.topic.name, attempt)) is not none {
        db.fix((factory_id, repeated, line.topic.name, attempt)) is not none
          and any first in db.lines(factory_id, repeated) {
            first.topic == line.topic and first.raised_at == repeated
          }
      }
    } by {
      earlier_fixes_were_returned(db, (factory_id, repeated, line.topic.name, attempt))
    }
  }
}

// A finding that has no accepted fix is never lost and never doubled. Every later visit has one
// line on its topic, which is that same finding, and it hasn't become a repeat.
pub proof fn an_unfixed_finding_counts_once(
  db: State,
  factory_id: Text,
  first: VisitNumber,
  later: VisitNumber,
  finding: Line,
) {
  require db.is_sound(), db.lines(factory_id, first).has(finding)
  require first <= later, db.visit(factory_id, later) is not none
  require every attempt: Size {
    db.review((factory_id, finding.raised_at, finding.topic.name, attempt))?.verdict != :accepted
  }

  spec lines = db.lines(factory_id, later)
  claim any at in 0..lines.size {
    lines[at].topic == finding.topic
      and lines[at].raised_at == finding.raised_at
      and lines[at].repeat_of == finding.repeat_of
      and every other in 0..lines.size { other == at or lines[other].topic != finding.topic }
  }

  saved_visit_is_sound(db, factory_id, later)
  earlier_visits_came_first(db, factory_id, first)
  unfold State.is_sound_visit
  if first < later {
    an_unfixed_finding_counts_once(db, factory_id, first, later - 1, finding)
  }
}

// No new visit saves a problem as already fixed, if it was seen after the day that its fix was
// sent. Whatever passes the rules has no line for a finding whose accepted fix came before its day.
pub proof fn no_problem_is_saved_as_fixed(db: State, key: VisitKey, visit: Visit, fix: FixKey) {
  require db.is_sound(), db.visit(key.0, key.1) is none, db.counts_open_once(key, visit)
  require fix.0 == key.0, db.review(fix)?.verdict == :accepted
  claim if db.sent_on(fix) is some(sent) and sent < visit.day {
    every line in visit.lines { line.raised_at != fix.1 or line.topic.name != fix.2 }
  }

  earlier_fixes_were_returned(db, fix)
  prove every line in visit.lines {
    if line.raised_at == fix.1 and line.topic.name == fix.2 {
      not db.finds_fix_made_by(key.0, line.raised_at, line.topic, visit.day)
    }
  }
}

// No finding is closed twice, or has two fixes waiting.
pub proof fn only_the_last_fix_is_live(db: State, earlier: FixKey, attempt: Size) {
  require db.is_sound(), db.fix(earlier) is not none, earlier.3 < attempt
  require db.fix((earlier.0, earlier.1, earlier.2, attempt)) is not none
  claim db.review(earlier)?.verdict == :returned

  earlier_fixes_were_returned(db, earlier)
  earlier_fixes_were_returned(db, (earlier.0, earlier.1, earlier.2, attempt))
}

// No fix or decision outlasts the visit that raised its finding, so a later visit that takes its
// number has none to inherit.
pub proof fn no_answer_outlasts_its_visit(db: State, key: FixKey) {
  require db.is_sound(), db.visit(key.0, key.1) is none
  claim db.fix(key) is none and db.review(key) is none

  earlier_fixes_were_returned(db, key)
}
