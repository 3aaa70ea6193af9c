// What `State.rules` checks of a visit or a fix. This works from the saved rows, and not from the
// scoring code, so that a slip there isn't also made here.
part of state

// A claim in main.stet keeps anything but the rules from calling this.
fn opened<T: Copy + Owned>(row: Private<T>?) -> T? {
  stored = try row
  stored.read(private_rows.read_as(stored.owner))
}

fn State.is_in_order(self, key: (Text, VisitNumber), now: Moment) -> Bool {
  (factory_id, number) = key
  visit = opened(@visits.get(key)) else return true
  factory = opened(@factories.get(factory_id)) else return false
  if visit.day > factory.today(now) { return false }
  number == 1
    or (number > 1
      and opened(@visits.get((factory_id, number - 1))) is some(last)
      and last.day < visit.day)
}

fn State.was_fixed_by(
  self,
  factory_id: Str,
  raised_at: VisitNumber,
  topic: Topic,
  day: Date,
) -> Bool {
  @reviews.all().under((factory_id, raised_at, topic.name)).values().any(row => {
    opened(some(row)) is some(review) and review.verdict == :accepted and review.day <= day
  })
}

fn State.has_fair_repeats(self, key: (Text, VisitNumber)) -> Bool {
  visit = opened(@visits.get(key)) else return true
  visit.lines.all(line => {
    earlier = line.repeat_of else return true
    @was_fixed_by(key.0, earlier, line.topic, visit.day)
  })
}

// No topic is listed twice, and the lines that aren't new are just those that the last visit left
// open. `replaced` is the visit as it was before a correction.
fn State.counts_open_once(self, key: (Text, VisitNumber), replaced: Visit?) -> Bool {
  (factory_id, number) = key
  visit = opened(@visits.get(key)) else return true
  last_visit = if number > 1 { opened(@visits.get((factory_id, number - 1))) } else { none }
  left_open = (last_visit?.lines else []).filter(line => {
    was_counted = replaced is some(saved)
      and visit.day <= saved.day
      and saved.lines.any(it => identity(it) == identity(line))
    was_counted or not @was_fixed_by(factory_id, line.raised_at, line.topic, visit.day)
  })

  carried_over = visit.lines.filter(line => line.raised_at != number)
  Set.of(visit.lines.map(line => line.topic)).size == visit.lines.size
    and carried_over.map(identity) == left_open.map(identity)
}

// What stays the same for as long as a finding is open.
fn identity(line: Line) -> (Topic, VisitNumber, VisitNumber?) {
  (line.topic, line.raised_at, line.repeat_of)
}

fn State.is_turn_of(self, key: FixKey) -> Bool {
  (factory_id, number, topic, attempt) = key
  if attempt > 1 {
    return opened(@reviews.get((factory_id, number, topic, attempt - 1)))?.verdict == :returned
  }

  visit = opened(@visits.get((factory_id, number))) else return false
  attempt == 1 and visit.lines.any(line => line.raised_at == number and line.topic.name == topic)
}
