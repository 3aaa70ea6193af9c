import ./schedule { day }

const fire = Line { topic: :fire, raised_at: 1, severity: :major }
const wages = Line { topic: :wages, raised_at: 1, severity: :minor }

// The day that's due after a visit on 2027-03-01, and the topics that set it.
fn outcome(points: Size, overdue: [(Line, Str)]) -> (Text, List<Text>) {
  findings = overdue.map(((line, since)) => Overdue { line, since: day(since) })
  next = NextAudit(day("2027-03-01"), points, findings)
  ("{next.due}", next.causes.map(cause => Text(cause.line.topic.name)))
}

test "an overdue finding calls for an audit in 8 weeks, or 26 if it's rated minor" {
  expect outcome(4, []) == ("2028-01-03", [])
  expect outcome(4, [(wages, "2027-05-31")]) == ("2027-11-29", ["wages"])
  expect outcome(4, [(wages, "2027-05-31"), (fire, "2027-04-01")]) == ("2027-05-27", ["fire"])
  minor_repeat = Line { ..wages, raised_at: 2, repeat_of: 1 }
  expect outcome(4, [(minor_repeat, "2027-04-01")]) == ("2027-05-27", ["wages"])
}

test "findings that were overdue before the latest visit count from it, and all are named in a tie" {
  hours = Line { ..fire, topic: :hours }
  expect outcome(7, [(fire, "2026-04-01"), (wages, "2026-01-01"), (hours, "2027-02-28")])
    == ("2027-04-26", ["fire", "hours"])
}

test "a finding that calls for the points' day, or a later one, isn't a cause" {
  expect outcome(22, [(fire, each("2027-03-01", "2027-03-02"))]) == ("2027-04-26", [])
}
