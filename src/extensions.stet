// Giving a factory more time to fix a finding.
import calls { Seen }
import time { Date }
import server/backend { Staff, Tx, User }
import server/private_rows { Private }
import ../share/deadlines { longest_extension_days }
import ./access
import ./findings { Standing }
import ./notices
import ./records { Extension, Reason }
import ./state { ExtensionKey, State }

// All that the auditor goes by. It's refused if someone else has moved the deadline meanwhile.
pub data Extendable { standing: Standing, deadline: Date }

export mutation extend(
  staff: Staff,
  edit db: State,
  edit tx: Tx,
  seen: Seen<Extendable>,
  until: Date,
  reason: Reason,
) {
  // What's saved is as the auditor entered it, for the finding that they saw, and its new day is
  // from the factory's today to 365 days ahead.
  claim every key: ExtensionKey {
    identical(db.extensions.row(key), (old db).extensions.row(key))
      or ((old db).extensions.row(key) is none
        and db.extensions.row(key)?.owner == key.0
        and key.0 == seen.value.standing.factory_id
        and key.1 == seen.value.standing.line.raised_at
        and key.2 == seen.value.standing.line.topic.name
        and db.extension(key) is some(it)
        and (it.auditor_id, it.until, it.reason) == (tx.user_id, until, reason))
  }

  claim if succeeds and (old db).factory(seen.value.standing.factory_id) is some(factory) {
    0 <= until.day_number() - factory.today(tx.now).day_number() <= 365
  }

  // So it changes no points, and isn't an answer.
  claim identical(db, State { ..old db, extensions: db.extensions })

  Standing { factory_id, line, .. } = seen.value.standing
  viewer = access.viewer(db, User.of_staff(staff), factory_id)
  finding = findings.current_finding(db, viewer, line)
  if finding.status() is :fixed {
    fail calls.invalid("This finding has been closed, so it has no deadline.")
  }

  factory = viewer.factory(db)
  (today, deadline) = (factory.today(tx.now), finding.deadline(factory).day)
  seen.check_unchanged(Extendable { standing: Standing(viewer, finding), deadline })
  check_new_day(until, deadline, today)

  answers_before = finding.attempts.size + finding.attempts.count(it => it.review is not none)
  extension = Extension { auditor_id: tx.user_id, day: today, until, reason, answers_before }
  key: ExtensionKey = (factory_id, line.raised_at, line.topic.name, finding.extensions.size + 1)
  db.extensions.insert(key, Private(factory_id, extension))
  notices.tell_contacts(db, edit tx, factory_id, :deadline_extended)
}

fn check_new_day(until: Date, deadline: Date, today: Date) {
  if until <= deadline {
    fail calls.invalid("Choose a day after the deadline, which is {deadline}.", field: "until")
  }

  if not (0 <= time.days_between(today, until) <= longest_extension_days) {
    fail calls.invalid(
      "Choose a day from today at the factory to {longest_extension_days} days ahead.",
      field: "until",
    )
  }
}
