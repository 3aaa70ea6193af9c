// One factory's visits, and the findings that they add up to.
import time { Date }
import ../share/scoring { Earlier, Line, Past, VisitNumber }
import ../share/topics { Topic }
import ./access { Viewer }
import ./records { Visit }
import ./state { State }

// A finding begins at the visit that raised it. `line` is how it counted at its latest visit.
pub data Finding { line: Line, raised_on: Date, note: Text }

// Both lists have the oldest first.
pub data History { visits: List<Visit>, findings: List<Finding> }

pub fn load(db: State, viewer: Viewer) -> History {
  visits = viewer.visits(db)
  var findings = Map<(VisitNumber, Topic), Finding>()
  for visit in visits {
    for line in visit.lines {
      note = visit.observation(line.topic)?.note else ""
      first_seen = Finding { line, raised_on: visit.day, note }
      findings.get_or_insert((line.raised_at, line.topic), first_seen).line = line
    }
  }

  History { visits, findings: findings.values() }
}

pub fn History.visit(self, number: VisitNumber) -> read Visit? { @visits.get(number - 1) }

pub fn History.past(self) -> Past {
  Past {
    visit_days: @visits.map(visit => visit.day),
    findings: @findings.map(finding => Earlier { line: finding.line }),
  }
}
