// What an auditor fills in at a visit.
import ./ratings { Severity }
import ./schedule { VisitDay }
import ./topics { Topic }

pub type Note = Text where it.char_count() <= 2_000, "Keep this to 2,000 characters."

// `severity` is none if nothing was wrong.
pub data Check { key topic: Topic, severity: Severity? = none, note: Note = "" }

pub data Checklist { day: VisitDay, summary: Note = "", checks: List<Check> }

pub fn severities(checks: [Check]) -> Map<Topic, Severity> {
  claim every check in checks {
    if check.severity is not none { result.has(check.topic) }
  }

  claim every topic, severity in result {
    any check in checks { check.topic == topic and check.severity == severity }
  }

  var seen = Map<Topic, Severity>()
  for check in checks {
    if check.severity is some(severity) { seen[check.topic] = severity }
  }

  seen
}
