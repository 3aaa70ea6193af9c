// What `State.rules` checks of a visit, a fix or a withdrawal. This works from the saved rows, and
// not from the scoring code, so that a slip there isn't also made here.
part of state

// A claim in main.stet keeps anything but the rules and other claims from calling this.
fn opened<T: Copy + Owned>(row: Private<T>?) -> T? {
  stored = try row
  stored.read(private_rows.read_as(stored.owner))
}

pub fn State.factory(self, id: Str) -> Factory? { opened(@factories.get(id)) }

pub fn State.visit(self, factory_id: Str, number: Int) -> Visit? {
  opened(@visits.get((factory_id, try Size.of(number))))
}

pub fn State.fix(self, key: FixKey) -> Fix? { opened(@fixes.get(key)) }

pub fn State.review(self, key: FixKey) -> Review? { opened(@reviews.get(key)) }

pub fn State.extension(self, key: ExtensionKey) -> Extension? { opened(@extensions.get(key)) }

pub fn State.lines(self, factory_id: Str, number: Int) -> List<Line> {
  @visit(factory_id, number)?.lines else []
}

// The key of the fix that closed a finding, if one has.
pub fn State.accepted_fix(self, factory_id: Str, raised_at: VisitNumber, topic: Topic) -> FixKey? {
  claim never panics
  claim if result is some(key) {
    key == (factory_id, raised_at, topic.name, key.3) and @review(key)?.verdict == :accepted
  }

  claim every attempt: Size {
    if @is_sound() and @review((factory_id, raised_at, topic.name, attempt))?.verdict == :accepted {
      result?.3 == attempt
    }
  }

  // A finding's fixes are reviewed in turn, and each but the last was returned.
  prove every attempt: Size {
    if @is_sound() and @review((factory_id, raised_at, topic.name, attempt)) is not none {
      attempt >= 1 and every earlier in 1..attempt {
        @review((factory_id, raised_at, topic.name, earlier))?.verdict == :returned
      }
    }
  } by {
    earlier_fixes_were_returned(self, (factory_id, raised_at, topic.name, attempt))
  }

  for attempt in 1..=Size.largest() {
    key: FixKey = (factory_id, raised_at, topic.name, attempt)
    review = @review(key) else break
    if review.verdict is :accepted { return key }
  }

  none
}

pub fn State.acceptance(self, factory_id: Str, raised_at: VisitNumber, topic: Topic) -> Review? {
  @review(try @accepted_fix(factory_id, raised_at, topic))
}

// ## Whether a fix counts as made
// share/made_fixes.stet explains the rule. Nothing here may call it.

// Works out `has_fix_made_by`, which only a proof can use.
pub fn State.finds_fix_made_by(
  self,
  factory_id: Str,
  raised_at: VisitNumber,
  topic: Topic,
  day: Date,
  since: Date? = none,
) -> Bool {
  claim never panics
  claim if @is_sound() {
    result == @has_fix_made_by(factory_id, raised_at, topic, day, since)
  }

  @accepted_fix(factory_id, raised_at, topic) is some(key)
    and counts_as_made(@review(key), @sent_on(key), day, since)
}

pub fn counts_as_made(decision: Review?, sent_on: Date?, day: Date, since: Date?) -> Bool {
  decision is some(review)
    and review.verdict == :accepted
    and (review.day <= day or (sent_on is some(sent) and sent < day))
    and (since is not some(start) or start <= review.day)
}

// The checks' own version of `Fix.sent_on`. It's none where that would panic.
pub fn State.sent_on(self, key: FixKey) -> Date? {
  fix = try @fix(key)
  if fix.day is none { @factory(key.0)?.day_by_clock(fix.sent_at) } else { fix.day }
}

// `has_fix_made_by_or_undated` says why a fix with no day saved passes.
pub fn State.is_made_by_or_undated(self, key: FixKey, day: Date) -> Bool {
  @review(key) is some(review)
    and review.verdict == :accepted
    and (review.day <= day or @fix(key)?.day is not some(sent) or sent < day)
}

// ## A visit that's about to be saved
// Each of these is given the rows as they were before the change.

// Whether each visit that the change adds or corrects passes.
inline fn all_saved_visits(
  before: State,
  after: State,
  passes: fn(VisitKey, Visit) -> Bool,
) -> Bool {
  after.visits.all_changes(before.visits, (key, _, row) => {
    opened(row) is not some(visit) or passes(key, visit)
  })
}

pub fn State.is_in_order(self, key: VisitKey, visit: Visit) -> Bool {
  key.1 == 1 or (@visit(key.0, key.1 - 1) is some(last) and last.day < visit.day)
}

pub fn State.has_happened(self, key: VisitKey, visit: Visit, now: Moment) -> Bool {
  @factory(key.0) is some(factory) and visit.day <= factory.today(now)
}

pub fn State.has_fair_repeats(self, key: VisitKey, visit: Visit) -> Bool {
  visit.lines.all(line => {
    earlier = line.repeat_of else return true
    @accepted_fix(key.0, earlier, line.topic) is some(fix)
      and @is_made_by_or_undated(fix, visit.day)
  })
}

pub fn State.marks_due_repeats(self, key: VisitKey, visit: Visit) -> Bool {
  claim if @is_sound() { result == @has_right_repeats(key, visit) }

  visit.lines.all(line => line.raised_at != key.1 or @is_marked_if_due(key, visit.day, line))
}

pub fn State.is_marked_if_due(self, key: VisitKey, day: Date, line: Line) -> Bool {
  claim never panics
  claim if @is_sound() { result == @is_right_repeat(key, day, line) }

  (factory_id, number) = key
  since: Date? = @visit(factory_id, number - 2)?.day
  if line.repeat_of is some(earlier) {
    return earlier < number and @finds_fix_made_by(factory_id, earlier, line.topic, day, since)
  }

  for earlier in 0..number {
    if @finds_fix_made_by(factory_id, earlier, line.topic, day, since) { return false }
  }

  true
}

// The topics are in order with none twice, and the lines that aren't new are just those that the
// last visit left open.
pub fn State.counts_open_once(self, key: VisitKey, visit: Visit) -> Bool {
  claim if @is_sound() { result == @has_just_what_is_open(key, visit) }

  (factory_id, number) = key
  last_lines = @lines(factory_id, number - 1)
  carries_what_is_open = last_lines.all(line => {
    is_open = @stays_open(key, visit.day, line)
      or not @finds_fix_made_by(factory_id, line.raised_at, line.topic, visit.day)
    counts(visit.lines, line) == is_open
  })

  carries_what_is_open
    and are_in_topic_order(visit.lines)
    and visit.lines.all(line => line.raised_at == number or counts(last_lines, line))
}

// Whether a visit that's corrected to `day` came before this finding's fix. It did if it counted
// the finding and is no later now, or if it was saved first and isn't now on a later day than the
// acceptance. An older row doesn't say when it was saved, and only goes by the days.
pub fn State.stays_open(self, key: VisitKey, day: Date, line: Line) -> Bool {
  saved = @visit(key.0, key.1) else return false
  is_counted = counts(saved.lines, line)
  if day <= saved.day and is_counted { return true }
  review = @acceptance(key.0, line.raised_at, line.topic) else return false
  recorded = saved.recorded_at else return is_counted and day < review.day

  // Whatever the clock said, it wasn't saved first if it took the fix in without being past it.
  recorded <= review.decided_at and (is_counted or review.day < saved.day) and day <= review.day
}

pub fn are_in_topic_order(lines: [Line]) -> Bool {
  every j in 0..lines.size {
    every i in 0..j { Int(lines[i].topic) < Int(lines[j].topic) }
  }
}

// These three stay the same for as long as a finding is open.
pub fn counts(lines: [Line], finding: Line) -> Bool {
  lines.any(line => {
    line.topic == finding.topic
      and line.raised_at == finding.raised_at
      and line.repeat_of == finding.repeat_of
  })
}

pub fn State.is_rated_as_entered(self, key: VisitKey, visit: Visit) -> Bool {
  visit.observations.all(seen => visit.lines.any(line => line.topic == seen.topic))
    and visit.lines.all(line => @is_rated_line(key, visit, line))
}

pub fn State.is_rated_line(self, key: VisitKey, visit: Visit, line: Line) -> Bool {
  (factory_id, number) = key
  seen = visit.observation(line.topic)?.severity
  if line.raised_at == number { return seen == line.severity }
  last_lines = @lines(factory_id, number - 1)
  was_major = last_lines.any(last => last.topic == line.topic and last.severity == :major)
  (line.severity == :major) == (was_major or seen == :major)
}

// ## A fix that's about to be saved

pub fn State.is_turn_of(self, key: FixKey) -> Bool {
  (factory_id, number, topic, attempt) = key
  if attempt > 1 {
    return @review((factory_id, number, topic, attempt - 1))?.verdict == :returned
  }

  lines = @lines(factory_id, number)
  attempt == 1 and lines.any(line => line.raised_at == number and line.topic.name == topic)
}

// ## A finding that may have been removed

pub fn State.has_finding(self, factory_id: Str, raised_at: VisitNumber, topic_name: Str) -> Bool {
  lines = @lines(factory_id, raised_at)
  lines.any(line => line.raised_at == raised_at and line.topic.name == topic_name)
}

fn State.has_no_leftovers(self, key: VisitKey) -> Bool {
  Topic.all.all(topic => {
    finding: FindingKey = (key.0, key.1, topic.name)
    @has_finding(key.0, key.1, topic.name)
      or (@extensions.count_under(finding) == 0 and not @reminders.has(finding))
  })
}

// ## A withdrawal that's about to be saved

// Whether the change adds an entry for this visit, as the factory's next.
fn has_new_entry(before: State, after: State, factory_id: Str, number: VisitNumber) -> Bool {
  key: WithdrawalKey = (factory_id, before.withdrawals.count_under(factory_id) + 1)
  not before.withdrawals.has(key) and opened(after.withdrawals.get(key))?.number == number
}

// Whether the change removes the factory's latest visit, which had been answered, and the entry has
// the right days and count.
fn is_true_entry(
  before: State,
  after: State,
  factory_id: Str,
  entry: Withdrawal,
  now: Moment,
) -> Bool {
  before.visit(factory_id, entry.number)?.day == entry.visit_day
    and before.visit(factory_id, entry.number + 1) is none
    and after.visit(factory_id, entry.number) is none
    and before.factory(factory_id) is some(factory)
    and factory.today(now) == entry.day
    and entry.fixes_removed == before.fixes.count_under((factory_id, entry.number))
    and entry.fixes_removed > 0
}
