// Proves that `History.past` is a true summary of a factory's saved rows. None of this is ever run.
import time { Date }
import ../share/scoring { Earlier, Line, Past, VisitNumber }
import ./history { Finding, History }
import ./state { State }

// `past` has all that the rows say about the visits before visit `number`, and nothing else.
pub spec fn sums_up(past: Past, db: State, factory_id: Text, number: VisitNumber) -> Bool {
  number == past.visit_days.size + 1
    and (every i, day in past.visit_days { db.visit(factory_id, i + 1)?.day == day })
    and (every earlier in past.findings { is_as_saved(earlier, db, factory_id, number) })
    and (every line in db.lines(factory_id, number - 1) {
      any earlier in past.findings { earlier.line == line }
    })
    and every raised_at in 0..number {
      every line in db.lines(factory_id, raised_at) {
        any earlier in past.findings {
          earlier.line.raised_at == line.raised_at and earlier.line.topic == line.topic
        }
      }
    }
}

// It has the day of its accepted fix. Unless it's a line of the last visit, it was closed by then.
spec fn is_as_saved(earlier: Earlier, db: State, factory_id: Text, number: VisitNumber) -> Bool {
  earlier.line.raised_at < number
    and is_day_of_fix(earlier.fixed_on, db, factory_id, earlier.line)
    and (every day: Date {
      (earlier.open_through is some(through) and day <= through)
        == db.stays_open((factory_id, number), day, earlier.line)
    })
    and (db.lines(factory_id, number - 1).has(earlier.line)
      or (db.visit(factory_id, number - 1) is some(last)
        and (earlier.open_through is not some(through) or through <= last.day)
        and is_between(earlier.fixed_on, last.day, none)))
}

spec fn is_day_of_fix(fixed_on: Date?, db: State, factory_id: Text, line: Line) -> Bool {
  every day: Date {
    every since: Date? {
      db.has_accepted_fix(factory_id, line.raised_at, line.topic, day, since)
        == is_between(fixed_on, day, since)
    }
  }
}

spec fn is_between(fixed_on: Date?, day: Date, since: Date?) -> Bool {
  fixed_on is some(fixed) and fixed <= day and (since is not some(start) or start <= fixed)
}

// A finding's last attempt is the only one that can have been accepted.
proof fn fixed_on_is_right(db: State, factory_id: Text, finding: Finding) {
  require db.is_sound(), finding.has_attempts_from(db, factory_id)
  claim is_day_of_fix(finding.fixed_on(), db, factory_id, finding.line)
  claim finding.acceptance()
    == db.acceptance(factory_id, finding.line.raised_at, finding.line.topic)

  (raised_at, topic) = (finding.line.raised_at, finding.line.topic.name)
  prove every attempt: Size {
    if db.review((factory_id, raised_at, topic, attempt))?.verdict == :accepted {
      attempt == finding.attempts.size and attempt >= 1
    }
  } by {
    state.earlier_fixes_were_returned(db, (factory_id, raised_at, topic, attempt))
    state.earlier_fixes_were_returned(db, (factory_id, raised_at, topic, finding.attempts.size))
  }
}

proof fn finding_is_as_saved(
  db: State,
  factory_id: Text,
  so_far: History,
  finding: Finding,
  earlier: Earlier,
) {
  require db.is_sound(), so_far.is_read_from(db, factory_id), so_far.findings.has(finding)
  require earlier == so_far.earlier(finding)
  claim is_as_saved(earlier, db, factory_id, so_far.visits.size + 1)

  last = so_far.visits.size
  fixed_on_is_right(db, factory_id, finding)
  state.lines_come_from_where_they_say(db, factory_id, finding.counted_at)
  state.saved_visit_is_sound(db, factory_id, finding.counted_at + 1)
  state.saved_visit_is_sound(db, factory_id, last + 1)
  state.saved_visit_is_sound(db, factory_id, last)
  state.earlier_visits_came_first(db, factory_id, last)
  unfold State.is_sound_visit
  prove db.lines(factory_id, finding.counted_at).has(finding.line)
  prove every later in finding.counted_at + 1..=last {
    every line in db.lines(factory_id, later) {
      line.raised_at != finding.line.raised_at or line.topic != finding.line.topic
    }
  }

  if finding.counted_at < last {
    prove not state.counts(db.lines(factory_id, finding.counted_at + 1), finding.line)
    prove db.visit(factory_id, finding.counted_at + 1) is some(next)
      and is_between(earlier.fixed_on, next.day, none)
    prove not state.counts(db.lines(factory_id, last + 1), finding.line)
  }
}

proof fn line_has_a_finding(
  db: State,
  factory_id: Text,
  so_far: History,
  past: Past,
  number: VisitNumber,
  line: Line,
) {
  require db.is_sound(), so_far.is_read_from(db, factory_id), so_far.gives(past)
  require number <= so_far.visits.size, db.lines(factory_id, number).has(line)
  claim any earlier in past.findings {
    earlier.line.raised_at == line.raised_at and earlier.line.topic == line.topic
  }

  claim if number == so_far.visits.size {
    any earlier in past.findings { earlier.line == line }
  }

  state.saved_visit_is_sound(db, factory_id, number)
  unfold State.is_sound_visit
  prove number >= 1 and so_far.visits[number - 1].lines.has(line)
  found = so_far.findings.find_where(
    it => it.line.raised_at == line.raised_at
      and it.line.topic == line.topic
      and it.counted_at >= number
  )
  prove found is some(at) and past.findings[at].line == so_far.findings[at].line
}

pub proof fn past_sums_up(db: State, factory_id: Text, so_far: History, past: Past) {
  require db.is_sound(), so_far.is_read_from(db, factory_id), so_far.gives(past)
  claim sums_up(past, db, factory_id, so_far.visits.size + 1)

  last = so_far.visits.size
  prove every i in 0..past.findings.size {
    is_as_saved(past.findings[i], db, factory_id, last + 1)
  } by {
    finding_is_as_saved(db, factory_id, so_far, so_far.findings[i], past.findings[i])
  }

  prove every line in db.lines(factory_id, last) {
    any earlier in past.findings { earlier.line == line }
  } by {
    line_has_a_finding(db, factory_id, so_far, past, last, line)
  }

  prove every number in 0..=last {
    every line in db.lines(factory_id, number) {
      any earlier in past.findings {
        earlier.line.raised_at == line.raised_at and earlier.line.topic == line.topic
      }
    }
  } by {
    line_has_a_finding(db, factory_id, so_far, past, number, line)
  }
}
