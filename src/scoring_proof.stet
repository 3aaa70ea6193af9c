// Proves that a visit which is scored from `History.past` passes the checks in record_checks.stet.
// The scoring looks at every finding that there has ever been, and the checks look at the last
// visit and the decisions, so this rests on the rows being sound. None of this is ever run.
import time { Date }
import ../share/ratings { Severity }
import ../share/scoring { Line, Past, VisitNumber }
import ../share/topics { Topic }
import ./history { History }
import ./past_proof { sums_up }
import ./records { Factory, Visit }
import ./state { State, VisitKey }

// What `visits.scored_visit` makes.
pub spec fn is_scored_from(visit: Visit, past: Past) -> Bool {
  (if past.visit_days.last() is some(last) { last < visit.day })
    and state.are_in_topic_order(visit.lines)
    and (every line in visit.lines { due_line(visit, past, line.topic) == line })
    and every topic: Topic {
      if due_line(visit, past, topic) is some(line) { visit.lines.has(line) }
    }
}

spec fn due_line(visit: Visit, past: Past, topic: Topic) -> Line? {
  past.line_for(visit.day, topic, visit.observation(topic)?.severity)
}

// ## From a Past to each topic's line

spec fn is_ready(db: State, key: VisitKey, past: Past, day: Date) -> Bool {
  db.is_sound()
    and sums_up(past, db, key.0, key.1)
    and if past.visit_days.last() is some(last) { last < day }
}

proof fn open_means_left_open(db: State, key: VisitKey, past: Past, day: Date, topic: Topic) {
  require is_ready(db, key, past, day)
  claim every earlier in past.findings {
    scoring.was_open(earlier, topic, day)
      == (earlier.line.topic == topic
        and db.lines(key.0, key.1 - 1).has(earlier.line)
        and db.is_open_at(key, day, earlier.line))
  }
}

proof fn fixed_lately_means_watched(db: State, key: VisitKey, past: Past, day: Date, topic: Topic) {
  require is_ready(db, key, past, day)
  claim every earlier in past.findings {
    scoring.was_fixed_lately(past, earlier, topic, day)
      == (earlier.line.topic == topic and db.is_watched(key, day, topic, earlier.line.raised_at))
  }

  state.earlier_visits_came_first(db, key.0, 0)
  prove db.visit(key.0, key.1 - 2)?.day == past.watched_since()
}

proof fn watched_has_a_finding(
  db: State,
  key: VisitKey,
  past: Past,
  day: Date,
  topic: Topic,
  raised_at: VisitNumber,
) {
  require is_ready(db, key, past, day), db.is_watched(key, day, topic, raised_at)
  claim any earlier in past.findings {
    earlier.line.raised_at == raised_at and earlier.line.topic == topic
  }

  prove every attempt: Size {
    if db.review((key.0, raised_at, topic.name, attempt)) is not none {
      any line in db.lines(key.0, raised_at) { line.raised_at == raised_at and line.topic == topic }
    }
  } by {
    state.earlier_fixes_were_returned(db, (key.0, raised_at, topic.name, attempt))
  }
}

// What the rows say that a topic's line has to be.
spec fn is_due(
  db: State,
  key: VisitKey,
  day: Date,
  topic: Topic,
  seen: Severity?,
  due: Line?,
) -> Bool {
  if db.lines(key.0, key.1 - 1).first_where(it => it.topic == topic and db.is_open_at(key, day, it))
      is some(open) {
    due == Line { ..open, severity: if seen == :major { :major } else { open.severity } }
  } else if due is some(line) {
    line.topic == topic
      and line.raised_at == key.1
      and seen == line.severity
      and db.is_right_repeat(key, day, line)
  } else {
    seen is none
  }
}

proof fn line_is_due(
  db: State,
  key: VisitKey,
  past: Past,
  day: Date,
  topic: Topic,
  seen: Severity?,
) {
  require is_ready(db, key, past, day)
  claim is_due(db, key, day, topic, seen, past.line_for(day, topic, seen))

  state.saved_visit_is_sound(db, key.0, key.1 - 1)
  unfold State.is_sound_visit
  open_means_left_open(db, key, past, day, topic)
  fixed_lately_means_watched(db, key, past, day, topic)
  prove every number in 0..key.1 {
    if db.is_watched(key, day, topic, number) {
      any earlier in past.findings { scoring.was_fixed_lately(past, earlier, topic, day) }
    }
  } by {
    watched_has_a_finding(db, key, past, day, topic, number)
  }
}

// ## From those lines to the checks

spec fn has_due_lines(db: State, key: VisitKey, visit: Visit) -> Bool {
  db.is_sound()
    and db.is_in_order(key, visit)
    and state.are_in_topic_order(visit.lines)
    and every topic: Topic {
      is_due(
        db,
        key,
        visit.day,
        topic,
        visit.observation(topic)?.severity,
        visit.lines.first_where(it => it.topic == topic),
      )
    }
}

// A line is either carried over or new.
proof fn line_passes(db: State, key: VisitKey, visit: Visit, line: Line) {
  require has_due_lines(db, key, visit), visit.lines.has(line)

  spec last_lines = db.lines(key.0, key.1 - 1)
  spec seen = visit.observation(line.topic)?.severity
  claim if line.raised_at == key.1 {
    seen == line.severity and db.is_right_repeat(key, visit.day, line)
  } else {
    (line.severity == :major)
      == (seen == :major
        or any last in last_lines { last.topic == line.topic and last.severity == :major })
  }

  claim if line.repeat_of is some(number) {
    db.has_fix_made_by_or_undated(key.0, number, line.topic, visit.day)
  }

  state.saved_visit_is_sound(db, key.0, key.1 - 1)
  state.lines_come_from_where_they_say(db, key.0, key.1 - 1)
  unfold State.is_sound_visit
  prove is_due(db, key, visit.day, line.topic, seen, line)
}

proof fn due_lines_count_open_once(db: State, key: VisitKey, visit: Visit) {
  require has_due_lines(db, key, visit)
  claim db.has_just_what_is_open(key, visit)

  state.saved_visit_is_sound(db, key.0, key.1 - 1)
  state.lines_come_from_where_they_say(db, key.0, key.1 - 1)
  unfold State.is_sound_visit
  prove every line in visit.lines {
    is_due(db, key, visit.day, line.topic, visit.observation(line.topic)?.severity, line)
  }

  prove every line in db.lines(key.0, key.1 - 1) {
    state.counts(visit.lines, line) == db.is_open_at(key, visit.day, line)
  }

  prove every line in visit.lines {
    line.raised_at == key.1 or state.counts(db.lines(key.0, key.1 - 1), line)
  }
}

proof fn due_lines_are_as_entered(db: State, key: VisitKey, visit: Visit) {
  require has_due_lines(db, key, visit)
  claim db.is_rated_as_entered(key, visit)

  prove every seen in visit.observations {
    visit.lines.first_where(it => it.topic == seen.topic) is not none
  }

  prove every line in visit.lines { db.is_rated_line(key, visit, line) } by {
    line_passes(db, key, visit, line)
  }
}

proof fn due_lines_mark_repeats(db: State, key: VisitKey, visit: Visit) {
  require has_due_lines(db, key, visit)
  claim db.has_right_repeats(key, visit)
  claim db.has_fair_repeats(key, visit)

  prove every line in visit.lines {
    (if line.raised_at == key.1 { db.is_right_repeat(key, visit.day, line) })
      and if line.repeat_of is some(number) {
        db.has_fix_made_by_or_undated(key.0, number, line.topic, visit.day)
      }
  } by {
    line_passes(db, key, visit, line)
  }
}

pub proof fn scored_visit_passes(
  db: State,
  key: VisitKey,
  factory: Factory,
  so_far: History,
  past: Past,
  visit: Visit,
) {
  require so_far.is_read_from(db, key.0), so_far.gives(factory, past), is_scored_from(visit, past)
  require db.factory(key.0) == factory, key.1 == past.next_number()
  claim if db.is_sound() { db.is_rightly_scored(key, visit) }

  if db.is_sound() {
    past_proof.past_sums_up(db, key.0, factory, so_far, past)
    prove every topic: Topic {
      is_due(
        db,
        key,
        visit.day,
        topic,
        visit.observation(topic)?.severity,
        visit.lines.first_where(it => it.topic == topic),
      )
    } by {
      line_is_due(db, key, past, visit.day, topic, visit.observation(topic)?.severity)
    }

    due_lines_count_open_once(db, key, visit)
    due_lines_are_as_entered(db, key, visit)
    due_lines_mark_repeats(db, key, visit)
  }
}
