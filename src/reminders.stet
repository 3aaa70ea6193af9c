// Reminds a factory's contacts of a deadline that's near, and of a finding that's overdue.
import json { Json }
import time { Date }
import server/backend { Tx }
import server/jobs
import server/private_rows { Private }
import ./access
import ./history
import ./mailing { Mailer }
import ./records { Reminder, Urgency }
import ./state { database, FindingKey, State }

// `day` is the factory's day when it was queued.
data Letter { user_id: Text, factory_id: Text, day: Date, reminders: List<Reminder> }

Letter is Json { is_saved = true }

data Letters {}

Letters is jobs.Queue {
  name = "reminders"
  Value = Letter
}

// Runs until the server stops. Every time zone's midnight falls on a quarter of an hour.
pub fn queue_all() { jobs.every(database, "reminders", 15m, queue_new) }

// A reminder is noted in the change that queues its mail, so a crash can't lose or repeat it.
fn queue_new(edit db: State, edit tx: Tx) {
  for factory_id in db.factories.all().keys() {
    viewer = access.viewer_for_jobs(factory_id)
    day = viewer.factory(db).today(tx.now)
    var reminders = List<Reminder>()
    for reminder in that_apply(db, viewer, day) {
      key: FindingKey = (factory_id, reminder.raised_at, reminder.topic.name)
      earlier = viewer.reminders(db, key)
      if earlier.has(reminder) { continue }
      db.reminders.put(key, Private(factory_id, earlier + [reminder]))
      reminders.push(reminder)
    }

    if reminders.is_empty() { continue }
    for user_id in db.contacts.all_with_key(it => it.factory, factory_id).keys() {
      Letters {}.add(edit tx, factory_id, Letter {
        user_id,
        factory_id,
        day,
        reminders: copy reminders,
      })
    }
  }
}

fn that_apply(db: State, viewer: access.Viewer, today: Date) -> List<Reminder> {
  factory = viewer.factory(db)
  if factory.details.is_retired { return [] }
  history.load(db, viewer).open_findings().filter_map(finding => {
    deadline = finding.deadline(factory)
    is_overdue = deadline.overdue_since(today) is not none
    if not (is_overdue or deadline.is_near(today)) { return none }
    urgency: Urgency = if is_overdue { :overdue } else { :near }
    Reminder {
      raised_at: finding.line.raised_at,
      topic: finding.line.topic,
      deadline: deadline.day,
      urgency,
    }
  })
}

pub fn send_all(mailer: Mailer, give_up: jobs.GiveUp) {
  options = jobs.Options { give_up }

  // allow(mass-assignment): only queue_new writes a letter, and its reminders are only compared.
  Letters {}.run_calls(database, :one_peer, job => send(mailer, job), options: options)
}

// A letter may have been held up for days, so this leaves out whatever no longer applies. It
// never goes by an earlier day than its own, or a clock that's set back would lose it for good.
fn send(mailer: Mailer, job: jobs.Job<Letter>) {
  Letter { user_id, factory_id, day, reminders } = job.value
  (db, viewer) = (database.state(), access.viewer_for_jobs(factory_id))
  current = that_apply(db, viewer, max(day, viewer.factory(db).today(Clock.now())))
  urgencies = reminders.filter(it => current.has(it)).map(it => it.urgency)
  subject = subject_for(urgencies.has(:overdue), urgencies.has(:near)) else return
  mailer.send_to_contact(job.idempotency_key, user_id, factory_id, subject)
}

table subject_for(has_overdue: Bool, has_near: Bool) -> Str? {
  true  | true  => "A finding is overdue, and another's deadline is near"
  true  | false => "A finding is overdue"
  false | true  => "A finding's deadline is near"
  false | false => none
}
