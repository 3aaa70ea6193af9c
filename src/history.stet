// One factory's visits, and the findings that they add up to.
import time { Date }
import ../share/scoring { Earlier, Line, Past, VisitNumber }
import ../share/topics { Topic }
import ./access { Attempt, Viewer }
import ./records { Visit }
import ./state { State }

pub data Finding {
  line: Line,  // how it counted at its latest visit
  raised_on: Date,
  first_note: Text,
  note: Text,  // what the auditor wrote when they last saw it
  attempts: List<Attempt>,
}

pub table Status | title: Str {
  needs_fix      | "Needs a fix"
  in_review      | "In review"
  returned       | "Fix returned"
  fixed          | "Fixed"
}

pub fn Finding.status(self) -> Status {
  latest = @attempts.last() else return :needs_fix
  review = latest.review else return :in_review
  if review.verdict is :accepted { :fixed } else { :returned }
}

pub fn Finding.fixed_on(self) -> Date? {
  // A fix that's waiting, or that was returned, never closes a finding or makes a later one a
  // repeat.
  claim (result is not none) == (@attempts.last()?.review?.verdict == :accepted)

  review = try @attempts.last()?.review
  if review.verdict is :accepted { review.day } else { none }
}

// Both lists have the oldest first. A visit that's being corrected is left out of them.
pub data History { visits: List<Visit>, findings: List<Finding>, being_corrected: Visit? = none }

pub fn load(db: State, viewer: Viewer) -> History { of_visits(db, viewer, viewer.visits(db)) }

// The history as it would be if the latest visit hadn't been recorded.
pub fn load_without_latest(db: State, viewer: Viewer) -> History {
  var visits = viewer.visits(db)
  latest = visits.pop()
  History { ..of_visits(db, viewer, visits), being_corrected: latest }
}

fn of_visits(db: State, viewer: Viewer, take visits: List<Visit>) -> History {
  var findings = Map<(VisitNumber, Topic), Finding>()
  for visit in visits {
    for line in visit.lines {
      seen = visit.observation(line.topic)
      if edit findings.get((line.raised_at, line.topic)) is some(carried_over) {
        carried_over.line = line
        if seen is some(again) { carried_over.note = again.note }
        continue
      }

      note = seen?.note else panic("a new finding was observed")
      findings[(line.raised_at, line.topic)] = Finding {
        line,
        raised_on: visit.day,
        first_note: note,
        note,
        attempts: viewer.attempts(db, line.raised_at, line.topic),
      }
    }
  }

  History { visits, findings: findings.values() }
}

pub fn History.finding(self, raised_at: VisitNumber, topic: Topic) -> Finding? {
  @findings.first_where(it => it.line.raised_at == raised_at and it.line.topic == topic)
}

pub fn History.past(self) -> Past {
  Past {
    visit_days: @visits.map(visit => visit.day),
    findings: @findings.map(finding => Earlier {
      line: finding.line,
      fixed_on: finding.fixed_on(),
      open_through: @open_through(finding.line),
    }),
  }
}

fn History.open_through(self, line: Line) -> Date? {
  visit = try @being_corrected
  is_counted = visit.lines.any(it => it.raised_at == line.raised_at and it.topic == line.topic)
  if is_counted { visit.day } else { none }
}

// The heaviest come first, and then the oldest.
pub fn History.open_findings(self) -> List<Finding> {
  @findings.filter(it => it.status() is not :fixed).sorted_by(it => -it.line.points())
}

pub fn History.in_review(self) -> List<Finding> {
  @findings.filter(it => it.status() is :in_review)
}

pub fn History.watched_topics(self, today: Date) -> List<Topic> {
  past = @past()
  Topic.all.filter(topic => {
    past.open_finding(topic, today) is none and past.watched_finding(topic, today) is not none
  })
}
