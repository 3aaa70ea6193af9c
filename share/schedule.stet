// How a visit's points set the day of the next audit.
import time { Date }

pub const longest_weeks = 52
pub const shortest_weeks = 4
pub const weeks_per_point = 2

// A year outside these is a slip of the keyboard.
pub type VisitDay = Date where 2000 <= it.year <= 2999, "Enter the day of the visit."

pub fn weeks_until_due(points: Size) -> Int {
  claim result == max(4, 52 - 2 * points)

  max(shortest_weeks, longest_weeks - weeks_per_point * points)
}

pub fn due_day(visited: VisitDay, points: Size) -> Date {
  claim result.day_number() == visited.day_number() + 7 * weeks_until_due(points)

  // No factory goes unvisited for over a year, and each gets four weeks to fix what was found.
  claim 28 <= result.day_number() - visited.day_number() <= 365

  Date.from_day_number(visited.day_number() + 7 * weeks_until_due(points))
}

// More points never put an audit off, and they bring it forward until it's four weeks away.
pub proof fn more_points_come_sooner(visited: VisitDay, fewer: Size, more: Size) {
  require fewer < more
  claim due_day(visited, more).day_number() < due_day(visited, fewer).day_number()
    or due_day(visited, fewer).day_number() == visited.day_number() + 28
  claim due_day(visited, more).day_number() <= due_day(visited, fewer).day_number()
}
