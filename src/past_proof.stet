// Proves that `History.past` is a true summary of a factory's saved rows. None of this is ever run.
import time { Date }
import ../share/scoring { Earlier, Line, Past, VisitNumber, accepted_fix_of }
import ./history { Finding, History }
import ./records { Factory, Visit }
import ./state { FixKey, State, VisitKey }

// `past` has all that the rows say about the visits before visit `number`, and nothing else.
pub spec fn sums_up(past: Past, db: State, factory_id: Text, number: VisitNumber) -> Bool {
  number == past.visit_days.size + 1
    and (every i, day in past.visit_days { db.visit(factory_id, i + 1)?.day == day })
    and (every earlier in past.findings { is_as_saved(earlier, db, factory_id, number) })
    and (every line in db.lines(factory_id, number - 1) {
      any earlier in past.findings { earlier.line == line }
    })
    and every raised_at in 0..number {
      every line in db.lines(factory_id, raised_at) {
        any earlier in past.findings {
          earlier.line.raised_at == line.raised_at and earlier.line.topic == line.topic
        }
      }
    }
}

// It has the days of its accepted fix. Unless it's a line of the last visit, it's settled.
spec fn is_as_saved(earlier: Earlier, db: State, factory_id: Text, number: VisitNumber) -> Bool {
  earlier.line.raised_at < number
    and has_days_of_fix(earlier, db, factory_id)
    and match earlier.fix {
      :settled(_) => not db.lines(factory_id, number - 1).has(earlier.line)
      :unsettled(_, open_through) => db.lines(factory_id, number - 1).has(earlier.line)
        and every day: Date {
          (open_through is some(through) and day <= through)
            == db.stays_open((factory_id, number), day, earlier.line)
        }
    }
}

spec fn has_days_of_fix(earlier: Earlier, db: State, factory_id: Text) -> Bool {
  every day: Date {
    every since: Date? {
      db.has_fix_made_by(factory_id, earlier.line.raised_at, earlier.line.topic, day, since)
        == (scoring.was_made_by(earlier, day)
          and (since is not some(start)
            or (accepted_fix_of(earlier) is some(fix) and start <= fix.accepted_on)))
    }
  }
}

// A finding's last attempt is the only one that can have been accepted.
proof fn days_of_fix_are_right(
  db: State,
  factory_id: Text,
  factory: Factory,
  finding: Finding,
  earlier: Earlier,
) {
  require db.is_sound(),
    db.factory(factory_id) == factory,
    finding.has_attempts_from(db, factory_id)
  require earlier.line == finding.line, finding.accepted_fix(factory) returns _
  require accepted_fix_of(earlier) == finding.accepted_fix(factory)
  claim has_days_of_fix(earlier, db, factory_id)
  claim finding.acceptance()
    == db.acceptance(factory_id, finding.line.raised_at, finding.line.topic)

  (raised_at, topic) = (finding.line.raised_at, finding.line.topic.name)
  prove every attempt: Size {
    if db.review((factory_id, raised_at, topic, attempt))?.verdict == :accepted {
      attempt == finding.attempts.size and attempt >= 1
    }
  } by {
    state.earlier_fixes_were_returned(db, (factory_id, raised_at, topic, attempt))
    state.earlier_fixes_were_returned(db, (factory_id, raised_at, topic, finding.attempts.size))
  }

  latest: FixKey = (factory_id, raised_at, topic, finding.attempts.size)
  prove if accepted_fix_of(earlier) is some(fix) { db.sent_on(latest) == fix.sent_on }
  prove if accepted_fix_of(earlier) is not none {
    db.accepted_fix(factory_id, raised_at, finding.line.topic) == latest
  }

  prove every day: Date {
    every since: Date? {
      db.finds_fix_made_by(factory_id, raised_at, finding.line.topic, day, since)
        == state.counts_as_made(finding.acceptance(), accepted_fix_of(earlier)?.sent_on, day, since)
    }
  } by {
    unfold State.finds_fix_made_by
  }
}

proof fn open_through_is_right(db: State, key: VisitKey, saved: Visit, finding: Finding) {
  require db.visit(key.0, key.1) == saved
  require finding.acceptance() == db.acceptance(key.0, finding.line.raised_at, finding.line.topic)
  require state.counts(saved.lines, finding.line) == saved.lines.any(
    it => it.raised_at == finding.line.raised_at and it.topic == finding.line.topic
  )
  claim every day: Date {
    (finding.open_through(saved) is some(through) and day <= through)
      == db.stays_open(key, day, finding.line)
  }
}

proof fn finding_is_as_saved(
  db: State,
  factory_id: Text,
  factory: Factory,
  so_far: History,
  finding: Finding,
  earlier: Earlier,
) {
  require db.is_sound(), so_far.is_read_from(db, factory_id), so_far.findings.has(finding)
  require db.factory(factory_id) == factory, so_far.gives_earlier(factory, finding, earlier)
  claim is_as_saved(earlier, db, factory_id, so_far.visits.size + 1)

  last = so_far.visits.size
  unfold History.gives_earlier
  days_of_fix_are_right(db, factory_id, factory, finding, earlier)
  state.lines_come_from_where_they_say(db, factory_id, finding.counted_at)
  state.saved_visit_is_sound(db, factory_id, finding.counted_at + 1)
  state.saved_visit_is_sound(db, factory_id, last + 1)
  state.saved_visit_is_sound(db, factory_id, last)
  state.earlier_visits_came_first(db, factory_id, last)
  unfold State.is_sound_visit
  prove db.lines(factory_id, finding.counted_at).has(finding.line)
  prove every later in finding.counted_at + 1..=last {
    every line in db.lines(factory_id, later) {
      line.raised_at != finding.line.raised_at or line.topic != finding.line.topic
    }
  }

  if finding.counted_at < last {
    prove not state.counts(db.lines(factory_id, finding.counted_at + 1), finding.line)
    prove accepted_fix_of(earlier) is not none
  } else if so_far.being_corrected is some(saved) {
    prove state.counts(saved.lines, finding.line) == saved.lines.any(
      it => it.raised_at == finding.line.raised_at and it.topic == finding.line.topic
    )
    open_through_is_right(db, (factory_id, last + 1), saved, finding)
  }
}

proof fn line_has_a_finding(
  db: State,
  factory_id: Text,
  factory: Factory,
  so_far: History,
  past: Past,
  number: VisitNumber,
  line: Line,
) {
  require db.is_sound(), so_far.is_read_from(db, factory_id), so_far.gives(factory, past)
  require number <= so_far.visits.size, db.lines(factory_id, number).has(line)
  claim any earlier in past.findings {
    earlier.line.raised_at == line.raised_at and earlier.line.topic == line.topic
  }

  claim if number == so_far.visits.size {
    any earlier in past.findings { earlier.line == line }
  }

  state.saved_visit_is_sound(db, factory_id, number)
  unfold State.is_sound_visit
  unfold History.gives_earlier
  prove number >= 1 and so_far.visits[number - 1].lines.has(line)
  found = so_far.findings.find_where(
    it => it.line.raised_at == line.raised_at
      and it.line.topic == line.topic
      and it.counted_at >= number
  )
  prove found is some(at) and past.findings[at].line == so_far.findings[at].line
}

pub proof fn past_sums_up(
  db: State,
  factory_id: Text,
  factory: Factory,
  so_far: History,
  past: Past,
) {
  require db.factory(factory_id) == factory
  require db.is_sound(), so_far.is_read_from(db, factory_id), so_far.gives(factory, past)
  claim sums_up(past, db, factory_id, so_far.visits.size + 1)

  last = so_far.visits.size
  prove every i in 0..past.findings.size {
    is_as_saved(past.findings[i], db, factory_id, last + 1)
  } by {
    finding_is_as_saved(db, factory_id, factory, so_far, so_far.findings[i], past.findings[i])
  }

  prove every line in db.lines(factory_id, last) {
    any earlier in past.findings { earlier.line == line }
  } by {
    line_has_a_finding(db, factory_id, factory, so_far, past, last, line)
  }

  prove every number in 0..=last {
    every line in db.lines(factory_id, number) {
      any earlier in past.findings {
        earlier.line.raised_at == line.raised_at and earlier.line.topic == line.topic
      }
    }
  } by {
    line_has_a_finding(db, factory_id, factory, so_far, past, number, line)
  }
}
