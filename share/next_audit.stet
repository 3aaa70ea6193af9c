// When the next audit is due: on the day that the points give, unless an overdue finding calls for
// an earlier one.
import time { Date }
import ./deadlines
import ./ratings { Rating }
import ./schedule { VisitDay }
import ./scoring { Line }

pub fn weeks_when_overdue(rating: Rating) -> Int {
  if rating is :minor { 26 } else { 8 }
}

// `line` is how the finding counts now.
pub data Overdue { line: Line, since: Date }

fn Overdue.calls_for(self, visited: Date) -> Date {
  deadlines.days_after(max(@since, visited), 7 * weeks_when_overdue(@line.rating()))
}

// `causes` are the findings that set `due`, if that's before the points' day.
pub data NextAudit { due: Date, by_points: Date, causes: List<Overdue> }

pub fn NextAudit.new(visited: VisitDay, points: Size, overdue: [Overdue]) -> NextAudit {
  by_points = schedule.due_day(visited, points)
  var due = by_points
  for finding in overdue { due = min(due, finding.calls_for(visited)) }
  causes = overdue.filter(finding => due < by_points and finding.calls_for(visited) == due)
  NextAudit { due, by_points, causes }
}
