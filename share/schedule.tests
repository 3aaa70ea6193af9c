// Reads a date such as "2027-03-01".
pub fn day(text: Str) -> Date { Date.parse(text) else panic("that isn't a date") }

test "each point takes two weeks off a year, down to four weeks" {
  visited = day("2027-03-01")
  expect due_day(visited, 0) == day("2028-02-28")
  expect due_day(visited, 1) == day("2028-02-14")
  expect due_day(visited, 23) == day("2027-04-12")
  expect due_day(visited, each(24, 25, 72)) == day("2027-03-29")
}

test "the last day that can be entered still has a next audit" {
  expect due_day(day("2999-12-31"), 0) == day("3000-12-30")
}
