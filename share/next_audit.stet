// When the next audit is due: on the day that the points give, unless an overdue finding calls for
// an earlier one.
import time { Date }
import ./deadlines
import ./ratings { Rating }
import ./schedule { VisitDay }
import ./scoring { Line }

pub fn weeks_when_overdue(rating: Rating) -> Int {
  if rating is :minor { 26 } else { 8 }
}

// `line` is how the finding counts now.
pub data Overdue { line: Line, since: Date }

fn Overdue.calls_for(self, visited: Date) -> Date {
  deadlines.days_after(max(@since, visited), 7 * weeks_when_overdue(@line.rating()))
}

// `causes` are the findings that set `due`, if that's before the points' day.
pub data NextAudit { due: Date, by_points: Date, causes: List<Overdue> }

pub fn NextAudit.new(visited: VisitDay, points: Size, overdue: [Overdue]) -> NextAudit {
  claim result.by_points == schedule.due_day(visited, points)

  // It's the earliest of the points' day and those that the findings call for.
  claim every it in overdue { result.due.day_number() <= called_for(it, visited) }
  claim result.due == result.by_points or not result.causes.is_empty()
  claim every it: Overdue {
    result.causes.has(it)
      == (overdue.has(it)
        and result.due < result.by_points
        and called_for(it, visited) == result.due.day_number())
  }

  // Being overdue never puts an audit off, or brings it to less than 8 weeks after the visit.
  claim result.due <= result.by_points
  claim result.due == result.by_points or result.due.day_number() >= visited.day_number() + 56

  by_points = schedule.due_day(visited, points)
  var due = by_points
  for finding in overdue { due = min(due, finding.calls_for(visited)) }
  causes = overdue.filter(finding => due < by_points and finding.calls_for(visited) == due)
  NextAudit { due, by_points, causes }
}

// The rule as NOTES.md has it, for the claims above.
spec fn called_for(finding: Overdue, visited: Date) -> Int {
  is_minor = finding.line.severity == :minor and finding.line.repeat_of is none
  max(finding.since.day_number(), visited.day_number()) + if is_minor { 182 } else { 56 }
}
