// What `State.rules` checks of a visit or a fix. This works from the saved rows, and not from the
// scoring code, so that a slip there isn't also made here.
part of state

// A claim in main.stet keeps anything but the rules and other claims from calling this.
fn opened<T: Copy + Owned>(row: Private<T>?) -> T? {
  stored = try row
  stored.read(private_rows.read_as(stored.owner))
}

pub fn State.visit(self, factory_id: Str, number: Int) -> Visit? {
  opened(@visits.get((factory_id, try Size.of(number))))
}

pub fn State.fix(self, key: FixKey) -> Fix? { opened(@fixes.get(key)) }

pub fn State.review(self, key: FixKey) -> Review? { opened(@reviews.get(key)) }

fn State.lines(self, factory_id: Str, number: Int) -> List<Line> {
  @visit(factory_id, number)?.lines else []
}

fn State.is_in_order(self, key: VisitKey, now: Moment) -> Bool {
  (factory_id, number) = key
  visit = @visit(factory_id, number) else return true
  factory = opened(@factories.get(factory_id)) else return false
  if visit.day > factory.today(now) { return false }
  number == 1 or (@visit(factory_id, number - 1) is some(last) and last.day < visit.day)
}

// Whether a fix for this finding was accepted by `day`, and not before `since`.
fn State.was_fixed(
  self,
  factory_id: Str,
  raised_at: VisitNumber,
  topic: Topic,
  day: Date,
  since: Date? = none,
) -> Bool {
  @reviews.all().under((factory_id, raised_at, topic.name)).values().any(row => {
    review = opened(some(row)) else return false
    review.verdict == :accepted
      and review.day <= day
      and (since is not some(start) or start <= review.day)
  })
}

fn State.has_fair_repeats(self, key: VisitKey) -> Bool {
  visit = @visit(key.0, key.1) else return true
  visit.lines.all(line => {
    earlier = line.repeat_of else return true
    @was_fixed(key.0, earlier, line.topic, visit.day)
  })
}

fn State.marks_due_repeats(self, key: VisitKey) -> Bool {
  (factory_id, number) = key
  visit = @visit(factory_id, number) else return true
  since = @visit(factory_id, number - 2)?.day
  visit.lines.all(line => {
    if line.raised_at != number { return true }
    if line.repeat_of is some(earlier) {
      return earlier < number and @was_fixed(factory_id, earlier, line.topic, visit.day, since)
    }

    every earlier in 0..number {
      not @was_fixed(factory_id, earlier, line.topic, visit.day, since)
    }
  })
}

// The topics are in order with none twice, and the lines that aren't new are just those that the
// last visit left open. `replaced` is the visit as it was before a correction.
fn State.counts_open_once(self, key: VisitKey, replaced: Visit?) -> Bool {
  (factory_id, number) = key
  visit = @visit(factory_id, number) else return true
  last_lines = @lines(factory_id, number - 1)
  carries_what_is_open = last_lines.all(line => {
    was_counted = replaced is some(saved) and visit.day <= saved.day and counts(saved.lines, line)
    is_open = was_counted or not @was_fixed(factory_id, line.raised_at, line.topic, visit.day)
    counts(visit.lines, line) == is_open
  })

  carries_what_is_open
    and are_in_topic_order(visit.lines)
    and visit.lines.all(line => line.raised_at == number or counts(last_lines, line))
}

fn are_in_topic_order(lines: [Line]) -> Bool {
  every j in 0..lines.size {
    every i in 0..j { Int(lines[i].topic) < Int(lines[j].topic) }
  }
}

// These three stay the same for as long as a finding is open.
fn counts(lines: [Line], finding: Line) -> Bool {
  lines.any(line => {
    line.topic == finding.topic
      and line.raised_at == finding.raised_at
      and line.repeat_of == finding.repeat_of
  })
}

fn State.is_rated_as_entered(self, key: VisitKey) -> Bool {
  (factory_id, number) = key
  visit = @visit(factory_id, number) else return true
  last_lines = @lines(factory_id, number - 1)
  has_all_seen = visit.observations.all(seen => visit.lines.any(line => line.topic == seen.topic))
  has_all_seen and visit.lines.all(line => {
    seen = visit.observation(line.topic)?.severity
    if line.raised_at == number { return seen == line.severity }
    was_major = last_lines.any(last => last.topic == line.topic and last.severity == :major)
    (line.severity == :major) == (was_major or seen == :major)
  })
}

fn State.is_turn_of(self, key: FixKey) -> Bool {
  (factory_id, number, topic, attempt) = key
  if attempt > 1 {
    return opened(@reviews.get((factory_id, number, topic, attempt - 1)))?.verdict == :returned
  }

  visit = opened(@visits.get((factory_id, number))) else return false
  attempt == 1 and visit.lines.any(line => line.raised_at == number and line.topic.name == topic)
}
