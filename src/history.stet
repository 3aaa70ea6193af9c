// One factory's visits, and the findings that they add up to.
import time { Date }
import ../share/deadlines { Deadline, MoreTime, SentFix }
import ../share/made_fixes { AcceptedFix }
import ../share/next_audit { NextAudit, Overdue }
import ../share/ratings { Rating }
import ../share/schedule
import ../share/scoring { Earlier, Line, Past, VisitNumber }
import ../share/topics { Topic }
import ../share/visit_stamps { VisitStamp }
import ./access { Attempt, Viewer }
import ./records { Extension, Factory, Review, Visit, Withdrawal }
import ./state { State }

pub data Finding {
  line: Line,               // how it counted at its latest visit
  counted_at: VisitNumber,  // which visit that was
  raised_on: Date,
  raised_as: Rating,        // Its deadline goes by this, whatever a later visit rates it.
  recorded_at: VisitStamp,  // of the visit that raised it
  first_note: Text,
  note: Text,  // what the auditor wrote when they last saw it
  attempts: List<Attempt> = [],
  extensions: List<Extension> = [],
}

pub table Status | title: Str {
  needs_fix      | "Needs a fix"
  in_review      | "In review"
  returned       | "Fix returned"
  fixed          | "Fixed"
}

pub fn Finding.status(self) -> Status {
  latest = @attempts.last() else return :needs_fix
  review = latest.review else return :in_review
  if review.verdict is :accepted { :fixed } else { :returned }
}

pub fn Finding.accepted_on(self) -> Date? {
  // A fix that's waiting, or that was returned, never closes a finding or makes a later one a
  // repeat.
  claim (result is not none) == (@attempts.last()?.review?.verdict == :accepted)

  @acceptance()?.day
}

pub fn Finding.acceptance(self) -> Review? {
  review = try @attempts.last()?.review
  if review.verdict is :accepted { review } else { none }
}

pub fn Finding.accepted_fix(self, factory: Factory) -> AcceptedFix? {
  accepted_on = try @accepted_on()
  AcceptedFix { sent_on: try @attempts.last()?.fix.sent_on(factory), accepted_on }
}

// Deadlines aren't saved, but worked out from what has happened. Only an open finding has one.
pub fn Finding.deadline(self, factory: Factory) -> Deadline {
  require @status() is not :fixed

  // It's never overdue while a fix that was sent by its deadline waits for the auditor.
  claim every today: Date {
    if @attempts.last() is some(latest)
        and latest.review is none
        and latest.fix.sent_on(factory) <= result.day {
      result.overdue_since(today) is none
    }
  }

  fixes = @attempts.map(it => {
    SentFix { sent_on: it.fix.sent_on(factory), returned_on: it.review?.day }
  })

  // The first fix and its return are a finding's first two answers.
  more_time =
    @extensions.map(it => MoreTime { until: it.until, is_after_return: it.answers_before >= 2 })
  deadlines.deadline(@raised_on, @raised_as, fixes, more_time)
}

// The latest day that `visit` can be corrected to without taking in a fix that came after it. It's
// none if a correction needn't keep this finding open (share/made_fixes.stet).
pub fn Finding.open_through(self, visit: Visit) -> Date? {
  is_counted =
    visit.lines.any(line => line.raised_at == @line.raised_at and line.topic == @line.topic)
  if is_counted { @stays_open_through(visit) } else { @reopens_through(visit) }
}

// The visit counted this finding, so a correction does too, unless it moves the visit to a later
// day.
fn Finding.stays_open_through(self, visit: Visit) -> Date? {
  review = @acceptance() else return visit.day
  if review.day <= visit.day { return visit.day }
  match saved_first(visit, review) {
    :acceptance => visit.day
    :visit => review.day
    :unknown => review.day.plus_days(-1)  // By the days alone, a fix counts once it's accepted.
  }
}

// The visit counted this finding's fix as made. If it was saved first, that's only because it has
// been moved past the acceptance, so moving it back reopens the finding. If it isn't past the
// acceptance, it was saved second, even if a clock that was set back says otherwise.
fn Finding.reopens_through(self, visit: Visit) -> Date? {
  review = try @acceptance()
  if saved_first(visit, review) is :visit and review.day < visit.day { review.day } else { none }
}

type SavedFirst = visit | acceptance | unknown

// This goes by the server's clock. An older visit doesn't say when it was saved.
fn saved_first(visit: Visit, acceptance: Review) -> SavedFirst {
  recorded = visit.recorded_at else return :unknown
  if recorded <= acceptance.decided_at { :visit } else { :acceptance }
}

// Both lists have the oldest first. A visit that's being corrected is left out of them.
pub data History { visits: List<Visit>, findings: List<Finding>, being_corrected: Visit? }

pub fn load(db: State, viewer: Viewer) -> History {
  claim result.is_read_from(db, viewer.factory_id()) and result.being_corrected is none

  visits = viewer.visits(db)
  History {
    findings: with_their_rows(db, viewer, findings_of(visits)),
    visits,
    being_corrected: none,
  }
}

// The history as it would be if the latest visit hadn't been recorded.
pub fn load_without_latest(db: State, viewer: Viewer) -> History {
  claim result.is_read_from(db, viewer.factory_id())

  var visits = viewer.visits(db)
  being_corrected = visits.pop()
  History { findings: with_their_rows(db, viewer, findings_of(visits)), visits, being_corrected }
}

fn with_their_rows(db: State, viewer: Viewer, findings: [Finding]) -> List<Finding> {
  findings.map(finding => Finding {
    ..finding,
    attempts: viewer.attempts(db, finding.line.raised_at, finding.line.topic),
    extensions: viewer.extensions(db, finding.line.raised_at, finding.line.topic),
  })
}

type Tally = Map<(VisitNumber, Topic), Finding>

// Their attempts and extensions are left empty.
fn findings_of(visits: [Visit]) -> List<Finding> {
  claim are_findings_of(visits, result)

  var findings = Tally()
  for i, visit in visits {
    invariant is_tally_of(visits, findings, i, i)

    for j, line in visit.lines {
      invariant is_tally_of(visits, findings, i, i + 1)
      invariant has_counted(findings, visit.lines[..j], i + 1)

      seen = visit.observation(line.topic)
      if edit findings.get((line.raised_at, line.topic)) is some(carried_over) {
        carried_over.line = line
        carried_over.counted_at = i + 1
        if seen is some(again) { carried_over.note = again.note }
        continue
      }

      note = seen?.note else panic("a new finding was observed")
      findings[(line.raised_at, line.topic)] = Finding {
        line,
        counted_at: i + 1,
        raised_on: visit.day,
        raised_as: line.rating(),
        recorded_at: visit.recorded_at,
        first_note: note,
        note,
      }
    }
  }

  findings.values()
}

pub fn History.finding(self, raised_at: VisitNumber, topic: Topic) -> Finding? {
  @findings.first_where(it => it.line.raised_at == raised_at and it.line.topic == topic)
}

pub fn History.past(self, factory: Factory) -> Past {
  claim @gives(factory, result)

  Past {
    visit_days: @visits.map(visit => visit.day),
    findings: @findings.map(it => @earlier(it, it.accepted_fix(factory))),
  }
}

pub fn History.earlier(self, finding: Finding, accepted: AcceptedFix?) -> Earlier {
  if accepted is some(fix) and finding.counted_at < @visits.size {
    return Earlier { line: finding.line, fix: :settled(fix) }
  }

  open_through = if @being_corrected is some(visit) { finding.open_through(visit) } else { none }
  Earlier { line: finding.line, fix: :unsettled(accepted, open_through) }
}

// The latest day that a visit, a fix, a decision, an extension or a withdrawal has.
pub fn History.latest_day(self, factory: Factory, withdrawals: [Withdrawal]) -> Date? {
  var days: List<Date> = @visits.map(visit => visit.day)
  for entry in withdrawals { days.push(entry.day) }
  for extension in @findings.flat_map(finding => finding.extensions) { days.push(extension.day) }
  for attempt in @findings.flat_map(finding => finding.attempts) {
    days.push(attempt.review?.day else attempt.fix.sent_on(factory))
  }

  days.max()
}

// The heaviest come first, and then the oldest.
pub fn History.open_findings(self) -> List<Finding> {
  @findings.filter(it => it.status() is not :fixed).sorted_by(it => -it.line.points())
}

// None is due before the first visit, or once the factory is no longer audited.
pub fn History.next_audit(self, factory: Factory, today: Date) -> NextAudit? {
  claim (result is none) == (factory.details.is_retired or @visits.is_empty())

  // Whatever is overdue, the points' day is the latest visit's own. The audit is never after that,
  // and if it's before, it's at least 8 weeks after the visit.
  claim if result is some(next) and @visits.last() is some(latest) {
    next.by_points == schedule.due_day(latest.day, scoring.points(latest.lines))
      and next.due <= next.by_points
      and (next.due == next.by_points or next.due.day_number() >= latest.day.day_number() + 56)
  }

  if factory.details.is_retired { return none }
  latest = try @visits.last()
  overdue = @findings.filter_map(it => {
    if it.status() is :fixed { return none }
    Overdue { line: it.line, since: try it.deadline(factory).overdue_since(today) }
  })

  NextAudit(latest.day, scoring.points(latest.lines), overdue)
}

pub fn History.in_review(self) -> List<Finding> {
  @findings.filter(it => it.status() is :in_review)
}

pub fn History.watched_topics(self, factory: Factory, today: Date) -> List<Topic> {
  past = @past(factory)
  Topic.all.filter(topic => {
    past.open_finding(topic, today) is none and past.watched_finding(topic, today) is not none
  })
}

// ## What it means to be read rightly, for the claims above

pub spec fn History.is_read_from(self, db: State, factory_id: Str) -> Bool {
  (every i, visit in @visits { db.visit(factory_id, i + 1) == visit })
    and db.visit(factory_id, @visits.size + 1) == @being_corrected
    and are_findings_of(@visits, @findings)
    and every finding in @findings { finding.has_attempts_from(db, factory_id) }
}

pub spec fn History.gives(self, factory: Factory, past: Past) -> Bool {
  past.visit_days.size == @visits.size
    and past.findings.size == @findings.size
    and (every i, visit in @visits { past.visit_days[i] == visit.day })
    and every i, finding in @findings { @gives_earlier(factory, finding, past.findings[i]) }
}

pub spec fn History.gives_earlier(
  self,
  factory: Factory,
  finding: Finding,
  earlier: Earlier,
) -> Bool {
  opaque

  finding.accepted_fix(factory) returns _
    and if finding.accepted_fix(factory) returns accepted { earlier == @earlier(finding, accepted) }
}

// Each finding is a line of the latest visit that counted it. None is missing, or listed twice.
spec fn are_findings_of(visits: [Visit], findings: [Finding]) -> Bool {
  (every finding in findings { finding.is_counted_in(visits) })
    and (every i, visit in visits {
      every line in visit.lines {
        any finding in findings { is_same(finding.line, line) and finding.counted_at > i }
      }
    })
    and every j in 0..findings.size {
      every i in 0..j { not is_same(findings[i].line, findings[j].line) }
    }
}

spec fn is_same(a: Line, b: Line) -> Bool { a.raised_at == b.raised_at and a.topic == b.topic }

spec fn Finding.is_counted_in(self, visits: [Visit]) -> Bool {
  1 <= @counted_at <= visits.size and visits[@counted_at - 1].lines.has(@line)
}

pub spec fn Finding.has_attempts_from(self, db: State, factory_id: Str) -> Bool {
  access.are_attempts_at(db, factory_id, @line.raised_at, @line.topic, @attempts)
}

// It has every line of the first `done` visits, and none from after visit `latest`.
spec fn is_tally_of(visits: [Visit], findings: Tally, done: Size, latest: VisitNumber) -> Bool {
  (done <= visits.size and every i in 0..done { has_counted(findings, visits[i].lines, i + 1) })
    and every key, it in findings {
      key == (it.line.raised_at, it.line.topic)
        and it.counted_at <= latest
        and it.is_counted_in(visits)
    }
}

spec fn has_counted(findings: Tally, lines: [Line], number: VisitNumber) -> Bool {
  every line in lines {
    findings.get((line.raised_at, line.topic)) is some(it) and it.counted_at >= number
  }
}
