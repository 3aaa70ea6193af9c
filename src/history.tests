// Plays made-up histories through the real server, and compares each visit with a plain model. The
// model counts visits where the app compares days, and shares none of its code.
import calls
import zone { format }
import server/scenarios { TestClient, checkpoint, move_clock, wait }
import ../share/checklist { Check, Checklist }
import ../share/ratings { Severity }
import ../share/schedule
import ./factories { ListedWithdrawal }
import ./helpers {
  Zone, auditor_and_mill, both, contact_at, correcting, decide_on, extending, fix, late, mail_to,
  near, record_visit, recording, reminders_to, set_time_zone, signed_in, standing_of,
  whole_schedule, withdraw_answered_visit, withdraw_visit,
}
import ./main { play }
import ./visits

type Answer = ignored | sent | returned | accepted

// What's seen on one topic at a visit, and how far an open finding gets before the next.
data Turn { seen: Severity?, answer: Answer }

data OpenFinding { visit: Int, is_major: Bool, repeat_of: Int?, last_seen_on: Int }
data LatestFix { visit: Int, day: Int, visits_since: Int = 0 }

// One topic. Days are counted from the start of the scene.
data Model { open: OpenFinding? = none, fix: LatestFix? = none }

// Returns the topic's points at this visit.
fn Model.visit(edit self, number: Int, day: Int, seen: Severity?) -> Int {
  if edit @fix is some(fix) and fix.day < day { fix.visits_since += 1 }
  if @open is none and seen is not none {
    repeat_of = if @fix is some(fix) and fix.visits_since <= 2 { fix.visit } else { none }
    @open = OpenFinding { visit: number, is_major: false, repeat_of, last_seen_on: day }
  }

  if edit @open is some(finding) and seen == :major { finding.is_major = true }
  if edit @open is some(finding) and seen is not none { finding.last_seen_on = day }
  open = @open else return 0
  match (open.is_major, open.repeat_of is not none) {
    (false, false) => 1
    (true, true) => 6
    else => 3
  }
}

fn Model.accept(edit self, day: Int) {
  closed = @open.take() else panic("only an open finding has a fix")
  @fix = LatestFix { visit: closed.visit, day }
}

fn answer(
  auditor: TestClient,
  contact: TestClient,
  mill: Str,
  visit: Int,
  topic: Topic,
  how: Answer,
) {
  if how is :ignored { return }
  if standing_of(contact, mill, visit, topic).status != :in_review {
    fix(contact, mill, visit, topic)
  }

  if how is :returned { decide_on(auditor, mill, visit, topic, :returned) }
  if how is :accepted { decide_on(auditor, mill, visit, topic, :accepted) }
}

test "every visit's points and due day match the model" (rounds: [[Turn; 3]; 7]) with scenarios {
  set_time_limit(5m)
  topics = [Topic.fire, Topic.wages, Topic.records]
  play(() => {
    (auditor, mill) = auditor_and_mill()
    ann = contact_at(mill, "ann")
    var models = [Model {}, Model {}, Model {}]
    for i, turns in rounds {
      var found = List<(Topic, Severity)>(), points = 0
      for t, turn in turns {
        if turn.seen is some(severity) { found.push((topics[t], severity)) }
        points += models[t].visit(i + 1, i, turn.seen)
      }

      today = auditor.send(Server.visits.blank_form(mill)).today
      record_visit(auditor, mill, "{today}", found)
      whole = whole_schedule(auditor)
      expect whole.rows[0].points == points
      expect whole.rows[0].due == today.plus_days(364 - 14 * points)

      for t, turn in turns {
        open = copy (models[t].open else continue)
        answer(auditor, ann, mill, open.visit, topics[t], turn.answer)
        if turn.answer is :accepted { models[t].accept(i) }
      }

      move_clock(24h)
    }
  })
}

// ## Late write-ups, corrections, withdrawals and new time zones
// The model puts what happened at the factory in order, and scores it all again from the start.

const two_topics = [Topic.fire, Topic.wages]

type Sightings = [Severity?; 2]
type Happened = visited(Sightings) | accepted(topic: Size, raised_at: Int, sent_on: Int)

// `turn` counts the entries in the order that they were first saved.
data Entry { day: Int, turn: Int, what: Happened }

data Diary {
  entries: List<Entry> = [],
  turns: Int = 0,
  today: Int = 0,
  fixes: List<Int> = [],     // for each fix, the visit that raised its finding
  answered_on: Int? = none,  // the latest day of a fix, a decision or an admin's withdrawal
  withdrawals: List<ListedWithdrawal> = [],
  steps: List<Step> = [],
}

// A factory's day is its clock's, but a new zone never takes it back past what has happened there.
fn Diary.change_zone(edit self, day_by_clock: Int) {
  @today =
    max(day_by_clock, max(@entries.last()?.day else day_by_clock, @answered_on else day_by_clock))
  for step in @steps {
    if step.what is :extended(_) { @today = max(@today, step.day) }
  }
}

fn Diary.next_turn(edit self) -> Int {
  @turns += 1
  @turns
}

// Within a day, things happened in the order that they were first saved.
fn Diary.add(edit self, take entry: Entry) {
  @entries.push(entry)
  @entries.sort_by(it => (it.day, it.turn))
}

// A fix that was sent before a visit's day, and accepted before the visit was first saved, counts
// as made by then. So it moves ahead of that visit.
fn Diary.in_order_of_effect(self) -> List<Entry> {
  var ordered = List<Entry>()
  for entry in @entries {
    first_to_count_it = ordered.find_where(it => {
      entry.what is :accepted(_, _, sent_on)
        and it.what is :visited(_)
        and sent_on < it.day
        and entry.turn < it.turn
    })

    ordered.insert(first_to_count_it else ordered.size, entry)
  }

  ordered
}

// A visit's day and points, and each topic as the visit left it.
data Scored { day: Int, points: Int, topics: [Model; 2] }

// Returns the visits, and each topic as it stands today.
fn Diary.replay(self) -> (List<Scored>, [Model; 2]) {
  var visits = List<Scored>(), topics = [Model {}, Model {}]
  for entry in @in_order_of_effect() {
    match entry.what {
      :accepted(t, _, _) => topics[t].accept(entry.day)
      :visited(seen) => {
        var points = 0
        for t in 0..2 {
          points += topics[t].visit(visits.size + 1, entry.day, seen[t])
        }

        visits.push(Scored { day: entry.day, points, topics })
      }
    }
  }

  (visits, topics)
}

fn Diary.visit_count(self) -> Int { @entries.count(entry => entry.what is :visited(_)) }

fn Diary.latest_visit(self) -> Size? { @entries.find_last_where(it => it.what is :visited(_)) }

// This and the next two return whether it's allowed.
fn Diary.record(edit self, day: Int, turn: Int, seen: Sightings) -> Bool {
  if day > @today or (@latest_visit() is some(at) and day <= @entries[at].day) { return false }
  @add(Entry { day, turn, what: :visited(seen) })
  true
}

fn Diary.withdraw(edit self) -> Bool {
  if @fixes.has(@visit_count()) { return false }
  _ = @entries.remove(@latest_visit() else return false)
  true
}

fn Diary.correct(edit self, day: Int, seen: Sightings) -> Bool {
  turn = @entries[@latest_visit() else return false].turn
  var corrected = copy self
  if not (corrected.withdraw() and corrected.record(day, turn, seen)) { return false }
  self = corrected
  true
}

// The visit goes, and so does all that was done about the findings that it raised.
fn Diary.withdraw_answered(edit self) {
  number = @visit_count()
  visit = @entries.remove(@latest_visit() else panic("it has been answered"))
  @withdrawals.push(ListedWithdrawal {
    visit_day: date_of(visit.day),
    admin: "Admin",
    day: date_of(@today),
    reason: "A mistake.",
    fixes_removed: @fixes.count(raised_at => raised_at == number),
  })

  @fixes.retain(raised_at => raised_at != number)
  @entries.retain(entry => not (entry.what is :accepted(_, raised_at, _) and raised_at == number))
  @answered_on = @today
}

// ## Deadlines
// The model lives through each day of a finding, where the app works out the answer in one go.

type Done = sent | returned | extended(until: Int) | reminded(deadline: Int, is_overdue: Bool)

// Something that was done about the finding that `visit` raised on `topic`.
data Step { visit: Int, topic: Size, day: Int, what: Done }

data Timing {
  deadline: Int,
  overdue_since: Int? = none,
  waiting_since: Int? = none,
  fixes: Int = 0,
}

fn Timing.has_fix_in_time(self) -> Bool { @waiting_since is some(sent) and sent <= @deadline }

fn Timing.apply(edit self, day: Int, what: Done) {
  match what {
    :sent => {
      @waiting_since = day
      @fixes += 1
    }
    :returned => {
      if @has_fix_in_time() and @fixes == 1 { @deadline = max(@deadline, day + 14) }
      if @has_fix_in_time() and day > @deadline { @overdue_since = day }
      @waiting_since = none
    }
    :extended(until) if until > @deadline => {
      @deadline = until
      @overdue_since = none
    }
    else => {}
  }
}

// None unless the topic has an open finding.
fn Diary.timing(self, topic: Size) -> Timing? {
  (visits, topics) = @replay()
  number = try topics[topic].open?.visit
  raised = visits[number - 1]
  as_raised = raised.topics[topic].open else panic("that visit raised it")
  steps_up = [as_raised.is_major, as_raised.repeat_of is not none].count(it => it)
  var timing = Timing { deadline: raised.day + [90, 30, 14][steps_up] }
  for day in -3..=@today {
    if timing.overdue_since is none and day > timing.deadline and not timing.has_fix_in_time() {
      timing.overdue_since = day
    }

    for step in @steps {
      if (step.visit, step.topic, step.day) == (number, topic, day) { timing.apply(day, step.what) }
    }
  }

  timing
}

fn Diary.next_audit(self) -> Int? {
  (visits, topics) = @replay()
  latest = try visits.last()
  var due = latest.day + 364 - 14 * latest.points
  for t, model in topics {
    open = model.open else continue
    since = @timing(t)?.overdue_since else continue
    days = if open.is_major or open.repeat_of is not none { 56 } else { 182 }
    due = min(due, max(since, latest.day) + days)
  }

  due
}

// Returns what today's mail says, if there is one.
fn Diary.remind(edit self) -> List<Text> {
  var said = List<Bool>()
  for topic, model in @replay().1 {
    visit = model.open?.visit else continue
    timing = @timing(topic) else panic("it's open")
    is_overdue = timing.overdue_since is not none
    is_near = timing.waiting_since is none and timing.deadline - @today <= 7
    what = Done.reminded(timing.deadline, is_overdue)
    is_new = not @steps.any(it => (it.visit, it.topic, it.what) == (visit, topic, what))
    if is_new and (is_overdue or is_near) {
      @steps.push(Step { visit, topic, day: @today, what })
      said.push(is_overdue)
    }
  }

  if said.is_empty() { return [] }
  [Text(if not said.has(true) { near } else if said.has(false) { both } else { late })]
}

// What the auditor is told of the fix that's waiting on this topic.
fn Diary.alert(self, topic: Size) -> Text {
  open = @replay().1[topic].open else panic("only an open finding has a fix")
  timing = @timing(topic) else panic("it's open")
  rating =
    ["minor", "major", "critical"][[open.is_major, open.repeat_of is not none].count(it => it)]
  deadline = format("%-d %B %Y", date_of(timing.deadline).start_of_day())
  when = if timing.has_fix_in_time() { "in time" } else { "late" }
  "The finding is {rating}, and its deadline is {deadline}. The fix is {when}."
}

fn Diary.forget_removed_findings(edit self) {
  visits = @replay().0
  @steps.retain(step => visits.get(step.visit - 1)?.topics[step.topic].open?.visit == step.visit)
}

// ## The server beside the model

fn date_of(day: Int) -> Date {
  Date.from_day_number(schedule.day("2027-03-01").day_number() + day)
}

fn note_on(day: Int, topic: Size) -> Text { "Saw {two_topics[topic].name} on day {day}." }

fn checklist_for(day: Int, seen: Sightings) -> Checklist {
  checks =
    List.filled_by(2, t => Check { topic: two_topics[t], severity: seen[t], note: note_on(day, t) })
  Checklist { day: date_of(day), summary: "Entered at {Clock.now()}.", checks }
}

// Each of these three returns whether the server took it.
fn tries_to_record(auditor: TestClient, mill: Str, filled: Checklist) -> Bool {
  recorded = recording(auditor, mill, filled)
  is_taken(() => { _ = auditor.send(recorded) })
}

fn tries_to_correct(auditor: TestClient, mill: Str, number: Int, filled: Checklist) -> Bool {
  is_taken(() => {
    _ = auditor.send(correcting(auditor, mill, number, saved => { saved = filled }))
  })
}

fn tries_to_withdraw(auditor: TestClient, mill: Str, number: Int) -> Bool {
  is_taken(() => withdraw_visit(auditor, mill, number))
}

fn is_taken(send: fn() fails calls.CallError) -> Bool {
  send() catch refusal {
    expect refusal.kind is :invalid
    return false
  }

  true
}

fn lines_of(topics: [Model; 2]) -> List<Line> {
  [0, 1].filter_map(t => {
    OpenFinding { visit, is_major, repeat_of, .. } = try topics[t].open
    severity: Severity = if is_major { :major } else { :minor }
    Line {
      topic: two_topics[t],
      raised_at: visit,
      severity,
      repeat_of: repeat_of.map(n => Size(n)),
    }
  })
}

fn expect_same(diary: Diary, auditor: TestClient, mill: Str) {
  (visits, topics) = diary.replay()
  page = auditor.send(Server.factories.one(mill))
  expect page.today == date_of(diary.today) and page.withdrawals == diary.withdrawals
  expect page.visits.map(visit => ("{visit.day}", visit.lines))
    == visits.map(visit => ("{date_of(visit.day)}", lines_of(visit.topics)))

  open_lines = page.open_findings.map(finding => finding.line)
  expect open_lines.sorted_by(line => Int(line.topic)) == lines_of(topics)
  watched =
    [0, 1].filter(t => topics[t].open is none and topics[t].fix?.visits_since is some(0 | 1))
  expect page.watched == watched.map(t => two_topics[t])

  whole = whole_schedule(auditor)
  expect page.next_audit?.by_points
    == visits.last().map(it => date_of(it.day + 364 - 14 * it.points))
  due = diary.next_audit().map(date_of)
  expect whole.rows[0].due == due and page.next_audit?.due == due

  last_notes = auditor.send(Server.visits.blank_form(mill)).last_notes
  for t, topic in two_topics {
    if topics[t].open is some(open) {
      notes = last_notes.filter(it => open_lines.has(it.line) and it.line.topic == topic)
      expect notes.map(it => it.text) == [note_on(open.last_seen_on, t)]
    }

    timing = diary.timing(t)
    shown = page.open_findings.first_where(it => it.line.topic == topic)?.deadline
    expect shown?.day == timing.map(it => date_of(it.deadline))
    expect shown?.overdue_since(page.today) == (timing?.overdue_since).map(date_of)
    expect whole.overdue.any(it => it.line.topic == topic) == (timing?.overdue_since is not none)
  }
}

type Days = Int where 0 <= it <= 2
type Amendment = nothing | reworded(Sightings) | moved(days_ago: Days) | withdrawn

// Counted from the deadline, or from today if that's later.
type MoreDays = Int where -1 <= it <= 20

// Some days pass, the time zone may change, fixes are answered, and a visit is written up.
// Deadlines may be extended, more fixes are answered, and then the latest visit may be amended.
data Round {
  days_later: Days,
  new_zone: Zone?,
  answers_before: [Answer; 2],
  days_ago: Days,
  seen: Sightings,
  more_days: [MoreDays?; 2],
  answers_after: [Answer; 2],
  amendment: Amendment,
}

fn answer_both(edit diary: Diary, auditor: TestClient, ann: TestClient, mill: Str, how: [Answer]) {
  for t, model in diary.replay().1 {
    open = model.open else continue
    was_waiting = standing_of(ann, mill, open.visit, two_topics[t]).status is :in_review
    if how[t] is :ignored or (how[t] is :sent and was_waiting) { continue }
    step = Step { visit: open.visit, topic: t, day: diary.today, what: :sent }
    if not was_waiting {
      since = checkpoint()
      fix(ann, mill, open.visit, two_topics[t])
      diary.fixes.push(open.visit)
      diary.steps.push(step)
      wait(1s)
      [mail] = mail_to("admin", since) else panic("a fix has one mail")
      expect mail.body.lines()[0] == diary.alert(t)
      expect mail.body.ends_with("/findings/{open.visit}/{two_topics[t].name}\n")
    }

    answer(auditor, ann, mill, open.visit, two_topics[t], how[t])
    if how[t] is :returned { diary.steps.push(Step { ..step, what: :returned }) }
    diary.answered_on = diary.today
    if how[t] is :accepted {
      sent_on = diary.timing(t)?.waiting_since else panic("its fix was waiting")
      turn = diary.next_turn()
      diary.add(Entry { day: diary.today, turn, what: :accepted(t, open.visit, sent_on) })
    }
  }

  expect_same(diary, auditor, mill)
}

fn extend_both(edit diary: Diary, auditor: TestClient, mill: Str, more_days: [MoreDays?]) {
  for t, model in diary.replay().1 {
    visit = model.open?.visit else continue
    deadline = diary.timing(t)?.deadline else panic("it's open")
    until = max(deadline, diary.today) + (more_days[t] else continue)
    extension = extending(mill, "{date_of(until)}", raised_at: visit, topic: two_topics[t])
    is_allowed = until > deadline and until >= diary.today
    expect is_taken(() => auditor.send(extension)) == is_allowed
    if is_allowed {
      diary.steps.push(Step { visit, topic: t, day: diary.today, what: :extended(until) })
    }
  }
}

fn amend(edit diary: Diary, auditor: TestClient, mill: Str, amendment: Amendment) {
  latest = copy diary.entries[diary.latest_visit() else return]
  :visited(seen_then) = latest.what else panic("it's a visit")
  number = diary.visit_count()
  (day, seen) = match amendment {
    :nothing => return
    :reworded(seen_now) => (latest.day, seen_now)
    :moved(days_ago) => (diary.today - days_ago, seen_then)
    :withdrawn => {
      is_withdrawn = diary.withdraw()
      expect tries_to_withdraw(auditor, mill, number) == is_withdrawn
      if not is_withdrawn {
        withdraw_answered_visit(auditor, mill, number, reason: "A mistake.")
        diary.withdraw_answered()
      }

      return
    }
  }

  filled = checklist_for(day, seen)
  expect tries_to_correct(auditor, mill, number, filled) == diary.correct(day, seen)
}

// `pauses` are more days that pass before each round.
fn play_rounds(rounds: [Round], pauses: [Int]) {
  play(() => {
    mill = auditor_and_mill().1
    _ = contact_at(mill, "ann")
    move_clock(90m)
    var diary = Diary {}, day_in_utc = 0, zone = Zone.london
    for i, round in rounds {
      (days, since) = (round.days_later + pauses[i], checkpoint())
      move_clock(24h * days)
      wait(10s)
      day_in_utc += days
      diary.today = max(diary.today, day_in_utc + zone.days_ahead)
      if days > 0 {
        expected = diary.remind()
        expect reminders_to("ann", since) == expected
      }

      (auditor, ann) = (signed_in("admin"), signed_in("ann"))
      if round.new_zone is some(chosen) {
        zone = chosen
        set_time_zone(auditor, mill, zone.iana_name)
        diary.change_zone(day_in_utc + zone.days_ahead)
      }

      answer_both(edit diary, auditor, ann, mill, round.answers_before)

      day = diary.today - round.days_ago
      filled = checklist_for(day, round.seen)
      turn = diary.next_turn()
      expect tries_to_record(auditor, mill, filled) == diary.record(day, turn, round.seen)
      extend_both(edit diary, auditor, mill, round.more_days)
      answer_both(edit diary, auditor, ann, mill, round.answers_after)

      amend(edit diary, auditor, mill, round.amendment)
      diary.forget_removed_findings()
      expect_same(diary, auditor, mill)
    }
  })
}

test "histories with late, corrected and withdrawn visits match the model" (rounds: [Round; 12])
    with scenarios {
  set_time_limit(5m)
  play_rounds(rounds, [0; 12])
}

// With up to two more days, these end on both sides of each deadline and reminder.
table Pause   | days: Int {
  nothing     | 0
  week        | 6
  fortnight   | 13
  three_weeks | 22
  month       | 29
  season      | 89
}

test "histories that run past their deadlines match the model" (
  rounds: [Round; 12],
  pauses: [Pause; 12],
) with scenarios {
  set_time_limit(5m)
  play_rounds(rounds, pauses.map(pause => pause.days))
}

// Each round leaves a fix waiting, which the next accepts before its visit is written up.
test "histories of fixes that are accepted before a late write-up match the model" (
  rounds: [Round; 8],
) with scenarios {
  set_time_limit(5m)
  late_rounds = rounds.map(round => Round {
    ..round,
    answers_before: [:accepted, round.answers_before[1]],
    answers_after: [:sent, :sent],
  })

  play_rounds(late_rounds, [1; 8])
}
