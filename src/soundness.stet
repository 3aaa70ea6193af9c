// What's true of the saved rows as a whole. A new store has it, and every change that passes
// `State.rules` keeps it, so the proofs of the other rules can start from it. None of this is ever
// run.
part of state

pub spec fn State.is_sound(self) -> Bool {
  opaque

  (every key: VisitKey {
    if @visit(key.0, key.1) is some(visit) { @is_sound_visit(key, visit) }
  })
    and (every key: FixKey {
      if @fix(key) is not none { @is_turn_of(key) }
    })
    and every key: FixKey {
      if @review(key) is not none { @fix(key) is not none }
    }
}

pub spec fn State.is_sound_visit(self, key: VisitKey, visit: Visit) -> Bool {
  opaque

  (key.1 == 1 or (@visit(key.0, key.1 - 1) is some(last) and last.day < visit.day))
    and are_in_topic_order(visit.lines)
    and (every line in visit.lines {
      line.raised_at == key.1 or counts(@lines(key.0, key.1 - 1), line)
    })
    and (every line in @lines(key.0, key.1 - 1) {
      counts(visit.lines, line)
        or @has_accepted_fix(key.0, line.raised_at, line.topic, visit.day, none)
    })
    and every line in visit.lines {
      if line.repeat_of is some(earlier) {
        @has_accepted_fix(key.0, earlier, line.topic, visit.day, none)
      }
    }
}

pub spec fn State.has_accepted_fix(
  self,
  factory_id: Str,
  raised_at: VisitNumber,
  topic: Topic,
  day: Date,
  since: Date?,
) -> Bool {
  any attempt: Size {
    accepts(@review((factory_id, raised_at, topic.name, attempt)), day, since)
  }
}

pub proof fn a_new_store_is_sound() { claim State {}.is_sound() }

// ## Every change keeps it

// The parts of `State.rules` that it depends on.
pub spec fn is_fair_change(before: State, after: State, now: Moment) -> Bool {
  opaque

  (every key: VisitKey {
    after.visit(key.0, key.1) == before.visit(key.0, key.1) or is_fair_edit(before, after, key, now)
  })
    and (every key: FixKey {
      after.fix(key) == before.fix(key) or (before.fix(key) is none and before.is_turn_of(key))
    })
    and every key: FixKey {
      after.review(key) == before.review(key)
        or (before.review(key) is none and before.fix(key) is not none)
    }
}

spec fn is_fair_edit(before: State, after: State, key: VisitKey, now: Moment) -> Bool {
  (if before.visit(key.0, key.1) is not none {
    after.visit(key.0, key.1 + 1) is none and every fix: FixKey {
      if fix.0 == key.0 and fix.1 == key.1 { after.fix(fix) is none }
    }
  })
    and if after.visit(key.0, key.1) is some(visit) {
      before.is_in_order(key, visit, now)
        and before.counts_open_once(key, visit)
        and before.has_fair_repeats(key, visit)
    }
}

proof fn visit_stays_sound(before: State, after: State, key: VisitKey, visit: Visit, now: Moment) {
  require before.is_sound(), is_fair_change(before, after, now), after.visit(key.0, key.1) == visit
  claim after.is_sound_visit(key, visit)

  unfold before.is_sound()
  unfold is_fair_change
  unfold State.is_sound_visit
  prove before.is_sound_visit(key, visit)
  if key.1 > 0 {
    last: VisitKey = (key.0, Size(key.1 - 1))
    prove after.visit(last.0, last.1) == before.visit(last.0, last.1) or key.1 == 1
  }
}

pub proof fn stays_sound(before: State, after: State, now: Moment) {
  require before.is_sound(), is_fair_change(before, after, now)

  about is_fair_change(before, after, now)
  claim after.is_sound()

  unfold State.is_sound
  unfold is_fair_change
  prove every key: VisitKey {
    if after.visit(key.0, key.1) is some(visit) { after.is_sound_visit(key, visit) }
  } by {
    if after.visit(key.0, key.1) is some(saved) {
      visit_stays_sound(before, after, key, saved, now)
    }
  }

  prove every key: FixKey {
    if after.fix(key) is not none { after.is_turn_of(key) }
  }
}
