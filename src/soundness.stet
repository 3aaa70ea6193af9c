// What's true of the saved rows as a whole. A new store has it and every change keeps it, so the
// proofs of the rules can start from it. None of this is ever run.
part of state

pub spec fn State.is_sound(self) -> Bool {
  opaque

  (every key: VisitKey {
    if @visit(key.0, key.1) is some(visit) { @is_sound_visit(key, visit) }
  })
    and (every key: FixKey {
      if @fix(key) is not none { @is_turn_of(key) }
    })
    and every key: FixKey {
      if @review(key) is not none { @fix(key) is not none }
    }
}

pub spec fn State.is_sound_visit(self, key: VisitKey, visit: Visit) -> Bool {
  opaque

  @is_in_order(key, visit)
    and are_in_topic_order(visit.lines)
    and (every line in visit.lines {
      line.raised_at == key.1 or counts(@lines(key.0, key.1 - 1), line)
    })
    and (every line in @lines(key.0, key.1 - 1) {
      counts(visit.lines, line)
        or @has_fix_made_by_or_undated(key.0, line.raised_at, line.topic, visit.day)
    })
    and every line in visit.lines {
      if line.repeat_of is some(earlier) {
        earlier < line.raised_at
          and @has_fix_made_by_or_undated(key.0, earlier, line.topic, visit.day)
      }
    }
}

// A fix for this finding counts as made by `day`, and wasn't accepted before `since`.
pub spec fn State.has_fix_made_by(
  self,
  factory_id: Str,
  raised_at: VisitNumber,
  topic: Topic,
  day: Date,
  since: Date?,
) -> Bool {
  opaque

  any attempt: Size {
    counts_as_made(
      @review((factory_id, raised_at, topic.name, attempt)),
      @sent_on((factory_id, raised_at, topic.name, attempt)),
      day,
      since,
    )
  }
}

// This is weaker than `has_fix_made_by`: an accepted fix with no day saved passes, whenever it was
// sent. A new time zone can move such a fix's day, so only this stays true of a saved visit.
pub spec fn State.has_fix_made_by_or_undated(
  self,
  factory_id: Str,
  raised_at: VisitNumber,
  topic: Topic,
  day: Date,
) -> Bool {
  any attempt: Size {
    @is_made_by_or_undated((factory_id, raised_at, topic.name, attempt), day)
  }
}

// A fix for this finding counts as made by `day`, and was accepted since the visit before last.
pub spec fn State.is_watched(
  self,
  key: VisitKey,
  day: Date,
  topic: Topic,
  raised_at: VisitNumber,
) -> Bool {
  raised_at < key.1
    and @has_fix_made_by(key.0, raised_at, topic, day, @visit(key.0, key.1 - 2)?.day)
}

pub spec fn State.is_right_repeat(self, key: VisitKey, day: Date, line: Line) -> Bool {
  if line.repeat_of is some(earlier) {
    @is_watched(key, day, line.topic, earlier)
  } else {
    every earlier in 0..key.1 { not @is_watched(key, day, line.topic, earlier) }
  }
}

pub spec fn State.is_open_at(self, key: VisitKey, day: Date, line: Line) -> Bool {
  @stays_open(key, day, line) or not @has_fix_made_by(key.0, line.raised_at, line.topic, day, none)
}

// These two say what `marks_due_repeats` and `counts_open_once` answer. Those may load a time zone,
// which the prover can't show to return.
pub spec fn State.has_right_repeats(self, key: VisitKey, visit: Visit) -> Bool {
  every line in visit.lines {
    line.raised_at != key.1 or @is_right_repeat(key, visit.day, line)
  }
}

pub spec fn State.has_just_what_is_open(self, key: VisitKey, visit: Visit) -> Bool {
  are_in_topic_order(visit.lines)
    and (every line in @lines(key.0, key.1 - 1) {
      counts(visit.lines, line) == @is_open_at(key, visit.day, line)
    })
    and every line in visit.lines {
      line.raised_at == key.1 or counts(@lines(key.0, key.1 - 1), line)
    }
}

// All that `State.rules` asks of a visit's lines.
pub spec fn State.is_rightly_scored(self, key: VisitKey, visit: Visit) -> Bool {
  @is_in_order(key, visit)
    and @has_fair_repeats(key, visit)
    and @has_right_repeats(key, visit)
    and @is_rated_as_entered(key, visit)
    and @has_just_what_is_open(key, visit)
}

pub proof fn a_new_store_is_sound() { claim State {}.is_sound() }

// ## Every change keeps it

// The parts of `State.rules` that it depends on.
pub spec fn is_fair_change(before: State, after: State) -> Bool {
  opaque

  (every key: VisitKey {
    if before.visit(key.0, key.1) is some(was) and after.visit(key.0, key.1) != was {
      after.visit(key.0, key.1 + 1) is none and is_unanswered(after.fixes, key.0, key.1)
    }
  })
    and (every key: VisitKey {
      if after.visit(key.0, key.1) is some(visit) and before.visit(key.0, key.1) != visit {
        before.is_sound_visit(key, visit)
      }
    })
    and (every key: FixKey {
      after.fix(key) == before.fix(key)
        or (before.fix(key) is none and before.is_turn_of(key))
        or is_withdrawn_with_its_visit(before, after, key)
    })
    and every key: FixKey {
      after.review(key) == before.review(key)
        or (before.review(key) is none and after.fix(key) is not none)
        or is_withdrawn_with_its_visit(before, after, key)
    }
}

// The fix and its decision are gone, and so is the visit that raised their finding, which was the
// latest.
spec fn is_withdrawn_with_its_visit(before: State, after: State, key: FixKey) -> Bool {
  after.fix(key) is none
    and after.review(key) is none
    and before.visit(key.0, key.1) is not none
    and before.visit(key.0, key.1 + 1) is none
    and after.visit(key.0, key.1) is none
}

pub spec fn is_unanswered(
  fixes: store.Table<FixKey, Private<Fix>>,
  factory_id: Str,
  number: VisitNumber,
) -> Bool {
  every key: FixKey {
    if key.0 == factory_id and key.1 == number { fixes.row(key) is none }
  }
}

pub proof fn rightly_scored_is_sound(db: State, key: VisitKey, visit: Visit) {
  require db.is_sound(), db.is_rightly_scored(key, visit)
  claim db.is_sound_visit(key, visit)

  unfold State.is_sound_visit
  unfold State.has_fix_made_by
  if key.1 > 0 {
    saved_visit_is_sound(db, key.0, key.1 - 1)
    lines_come_from_where_they_say(db, key.0, key.1 - 1)
  }
}

// A withdrawal takes no decision from a finding that a remaining visit could count.
proof fn earlier_decisions_stay(before: State, after: State, key: VisitKey) {
  require before.is_sound(), is_fair_change(before, after), after.visit(key.0, key.1) is not none
  claim every fix: FixKey {
    if fix.0 == key.0 and fix.1 <= key.1 and before.review(fix) is not none {
      after.review(fix) == before.review(fix) and after.fix(fix) == before.fix(fix)
    }
  }

  unfold before.is_sound()
  unfold is_fair_change
  earlier_visits_came_first(before, key.0, key.1)
  if key.1 > 0 { earlier_visits_came_first(before, key.0, key.1 - 1) }
}

proof fn visit_stays_sound(before: State, after: State, key: VisitKey, visit: Visit) {
  require before.is_sound(), is_fair_change(before, after), after.visit(key.0, key.1) == visit
  claim after.is_sound_visit(key, visit)

  unfold before.is_sound()
  unfold is_fair_change
  unfold State.is_sound_visit
  prove before.is_sound_visit(key, visit)
  earlier_decisions_stay(before, after, key)
  if key.1 > 0 {
    lines_come_from_where_they_say(before, key.0, key.1 - 1)
    last: VisitKey = (key.0, Size(key.1 - 1))
    prove after.visit(last.0, last.1) == before.visit(last.0, last.1) or key.1 == 1
  }
}

pub proof fn stays_sound(before: State, after: State) {
  require before.is_sound(), is_fair_change(before, after)

  about is_fair_change(before, after)
  claim after.is_sound()

  unfold State.is_sound
  unfold is_fair_change
  prove every key: VisitKey {
    if after.visit(key.0, key.1) is some(visit) { after.is_sound_visit(key, visit) }
  } by {
    if after.visit(key.0, key.1) is some(saved) { visit_stays_sound(before, after, key, saved) }
  }

  prove every key: FixKey {
    if after.fix(key) is not none { after.is_turn_of(key) }
  }
}

// ## What follows from it

pub proof fn saved_visit_is_sound(db: State, factory_id: Text, number: VisitNumber) {
  require db.is_sound()
  claim if db.visit(factory_id, number) is some(visit) {
    db.is_sound_visit((factory_id, number), visit)
  }

  unfold db.is_sound()
}

pub proof fn earlier_visits_came_first(db: State, factory_id: Text, number: VisitNumber) {
  require db.is_sound()
  claim if db.visit(factory_id, number) is some(visit) {
    number >= 1 and every earlier in 1..number {
      db.visit(factory_id, earlier) is some(it) and it.day < visit.day
    }
  }

  saved_visit_is_sound(db, factory_id, number)
  unfold State.is_sound_visit
  if number > 0 { earlier_visits_came_first(db, factory_id, number - 1) }
}

pub proof fn lines_come_from_where_they_say(db: State, factory_id: Text, number: VisitNumber) {
  require db.is_sound()
  claim every line in db.lines(factory_id, number) {
    1 <= line.raised_at <= number and counts(db.lines(factory_id, line.raised_at), line)
  }

  saved_visit_is_sound(db, factory_id, number)
  unfold State.is_sound_visit
  if number > 0 { lines_come_from_where_they_say(db, factory_id, number - 1) }
}

pub proof fn earlier_fixes_were_returned(db: State, key: FixKey) {
  require db.is_sound()
  claim if db.fix(key) is not none or db.review(key) is not none {
    key.3 >= 1
      and db.fix(key) is not none
      and (any line in db.lines(key.0, key.1) {
        line.raised_at == key.1 and line.topic.name == key.2
      })
      and every earlier in 1..key.3 {
        db.fix((key.0, key.1, key.2, earlier)) is not none
          and db.review((key.0, key.1, key.2, earlier))?.verdict == :returned
      }
  }

  decreases key.3

  unfold db.is_sound()
  if key.3 > 0 {
    earlier_fixes_were_returned(db, (key.0, key.1, key.2, key.3 - 1))
  }
}
