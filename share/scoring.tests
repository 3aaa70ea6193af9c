import ./schedule { day }

// Visits on the first of January, February and so on, and a fire finding from the first of them.
// Any fix for it was sent and accepted on one day.
fn past_with_fire(visits: Int, severity: Severity, fixed_on: Str?) -> Past {
  line = Line { topic: :fire, raised_at: 1, severity }
  accepted = fixed_on.map(text => AcceptedFix { sent_on: day(text), accepted_on: day(text) })
  Past {
    visit_days: List.filled_by(visits, i => day("2027-{(i + 1).zero_pad(2)}-01")),
    findings: [Earlier { line, fix: :unsettled(accepted, none) }],
  }
}

fn fire_in_june(past: Past, seen: Severity?) -> Line? {
  past.line_for(day("2027-06-01"), :fire, seen)
}

test "a problem that returns after a fix is raised one step" {
  past = past_with_fire(1, :minor, "2027-01-10")
  expect fire_in_june(past, :minor)?.rating() == :major
  expect fire_in_june(past, :major)?.rating() == :critical
  expect fire_in_june(past, :minor)?.repeat_of == 1
  expect fire_in_june(past, none) is none
  expect past.line_for(day("2027-06-01"), :wages, :minor)?.rating() == :minor
}

test "a fix is watched for two visits, and not a third" {
  expect fire_in_june(past_with_fire(each(1, 2), :minor, "2027-01-10"), :minor)?.repeat_of == 1
  expect fire_in_june(past_with_fire(3, :minor, "2027-01-10"), :minor)?.rating() == :minor
}

test "the two visits are counted from the fix, however old the finding is" {
  expect fire_in_june(past_with_fire(5, :minor, "2027-04-01"), :minor)?.rating() == :major
  expect fire_in_june(past_with_fire(5, :minor, "2027-03-31"), :minor)?.rating() == :minor
}

test "a finding that's still open counts once, whether or not it's seen again" {
  lines = past_with_fire(2, :major, none).score(
    day("2027-06-01"),
    if each(true, false) { Map.of([Topic.fire], topic => (topic, Severity.minor)) } else { Map() },
  )
  expect lines == [Line { topic: :fire, raised_at: 1, severity: :major }]
  expect points(lines) == 3
}

test "an open finding that has got worse counts as major, and not as a repeat" {
  worse = Line { topic: :fire, raised_at: 1, severity: :major }
  expect fire_in_june(past_with_fire(1, :minor, none), :major) == worse
}

test "a fix that was accepted after the day of a visit doesn't make that visit's finding a repeat" {
  expect fire_in_june(past_with_fire(1, :minor, "2027-06-02"), :minor)?.raised_at == 1
  expect fire_in_june(past_with_fire(1, :minor, "2027-06-01"), :minor)?.repeat_of == 1
}

test "a first visit that finds nothing has no points" {
  expect Past {}.score(day("2027-06-01"), Map()).is_empty()
}
