// When a finding's fix is due, and when the finding is overdue. Every day is the factory's own.
import time { Date }
import ./ratings { Rating }

pub table days_to_fix(rating: Rating) -> Int {
  :minor    => 90
  :major    => 30
  :critical => 14
}

pub const days_after_return = 14
pub const days_of_warning = 7
pub const longest_extension_days = 365  // from the day that it's given

// A fix for an open finding. It's waiting for the auditor until it's returned.
pub data SentFix { sent_on: Date, returned_on: Date? = none }

// An extension, and whether the finding's first fix had been returned when it was given.
pub data MoreTime { until: Date, is_after_return: Bool = false }

// `overdue_from` is none while a fix that's in time is waiting.
pub data Deadline { day: Date, overdue_from: Date? }

pub fn days_after(day: Date, days: Int) -> Date {
  claim result.day_number() == day.day_number() + days

  Date.from_day_number(day.day_number() + days)
}

// `rating` is the one that the finding was raised with, and `fixes` has the oldest first.
pub fn deadline(
  raised_on: Date,
  rating: Rating,
  fixes: [SentFix],
  extensions: [MoreTime],
) -> Deadline {
  spec usual_day = raised_on.day_number() + match rating {
    :minor => 90
    :major => 30
    :critical => 14
  }

  spec day_number = result.day.day_number()

  // The deadline is the latest of the usual day, each extension, and 14 days after the return of a
  // first fix that was in time.
  spec after_return = if fixes.first() is some(first)
      and first.returned_on is some(returned)
      and (first.sent_on.day_number() <= usual_day
        or any it in extensions { not it.is_after_return and first.sent_on <= it.until }) {
    returned.day_number() + 14
  } else {
    usual_day
  }

  claim usual_day <= day_number and after_return <= day_number
  claim every it in extensions { it.until <= result.day }
  claim day_number == usual_day
    or after_return == day_number
    or any it in extensions { it.until == result.day }

  // It's overdue from the next day, or from the later return of a fix that was in time. Only such a
  // fix that's still waiting holds it for longer.
  claim if result.overdue_from is some(from) {
    result.day < from
      and (from.day_number() == day_number + 1
        or any fix in fixes { fix.sent_on <= result.day and fix.returned_on == from })
  } else {
    any fix in fixes { fix.sent_on <= result.day and fix.returned_on is none }
  }

  // A factory is never blamed for the time that the auditor takes over a fix that was in time.
  claim if fixes.last() is some(last) and last.sent_on <= result.day {
    result.overdue_from is not some(from)
      or (last.returned_on is some(returned) and returned <= from)
  }

  usual = days_after(raised_on, days_to_fix(rating))
  var day = extended(usual, extensions)
  if fixes.first() is some(first)
      and first.returned_on is some(returned)
      and first.sent_on <= extended(usual, extensions.filter(it => not it.is_after_return)) {
    day = max(day, days_after(returned, days_after_return))
  }

  // A fix that's in time holds the finding back from being overdue until it's returned.
  next_day = days_after(day, 1)
  in_time = fixes.last_where(fix => fix.sent_on <= day)
    else return Deadline { day, overdue_from: next_day }
  Deadline { day, overdue_from: in_time.returned_on.map(it => max(it, next_day)) }
}

fn extended(usual: Date, extensions: [MoreTime]) -> Date {
  claim usual <= result and every it in extensions { it.until <= result }
  claim result == usual or any it in extensions { it.until == result }

  var day = usual
  for extension in extensions { day = max(day, extension.until) }
  day
}

// The day that the finding became overdue, if it has.
pub fn Deadline.overdue_since(self, today: Date) -> Date? {
  since = try @overdue_from
  if since <= today { since } else { none }
}

// This is 1 on the day that it becomes overdue, and 0 before.
pub fn Deadline.days_overdue(self, today: Date) -> Int {
  time.days_between(@overdue_since(today) else return 0, today) + 1
}

// Whether time is running out, with no fix waiting.
pub fn Deadline.is_near(self, today: Date) -> Bool {
  @overdue_from is not none and 0 <= time.days_between(today, @day) <= days_of_warning
}

// Silence doesn't pay: with no fix and no extension, any finding is overdue within 91 days, and
// stays so. Nor is it ever overdue in its first two weeks.
pub proof fn an_ignored_finding_becomes_overdue(raised_on: Date, rating: Rating, today: Date) {
  spec days = today.day_number() - raised_on.day_number()
  claim if deadline(raised_on, rating, [], []) returns it {
    (days <= 90 or it.overdue_since(today) is not none)
      and (days > 14 or it.overdue_since(today) is none)
  }
}
