// Mails an auditor when a fix arrives, or the admins if that auditor has left. The fix's words and
// photos stay behind the sign-in.
import json { Json }
import time { Date }
import zone
import server/backend { Tx }
import server/jobs
import server/saved_state
import ../share/scoring { Line, VisitNumber }
import ../share/topics { Topic }
import ./access { Viewer }
import ./history { Finding }
import ./mailing { Mailer }
import ./roles { Role }
import ./state { database, State }

// Names one fix. A withdrawn fix's numbers are used again, and `sent_at` tells the two apart.
pub data FixId {
  factory_id: Text,
  raised_at: VisitNumber,
  topic: Topic,
  attempt: Size,
  sent_at: Moment,
}

pub FixId is Json { is_saved = true }

// `stand_ins` are the admins who have been given this alert in its auditor's place, if any have.
data Alert { fix: FixId, user_id: Text, stand_ins: List<Text> = [] }

Alert is Json { is_saved = true }

data Alerts {}

Alerts is jobs.Queue {
  name = "fix_alerts"
  Value = Alert
}

// Call this in the change that saves the fix, so that both are saved or neither is.
pub fn tell_auditor(edit tx: Tx, auditor_id: Str, fix: FixId) {
  Alerts {}.add(edit tx, fix.factory_id, Alert { fix, user_id: auditor_id })
}

pub fn send_all(mailer: Mailer, give_up: jobs.GiveUp) {
  options = jobs.Options { give_up }
  Alerts {}.run(database, :one_peer, job => send(mailer, job.value), pass_on, options: options)
}

type Outcome = mailed | no_longer_waiting | reader_has_left

// An alert may have been held up for days, so this goes by how things stand now.
fn send(mailer: Mailer, alert: Alert) -> Outcome {
  // No factory learns of another's findings by this mail, and nor does anyone who's disabled.
  claim before Mailer.send(_, _, reader, _, _) {
    not reader.disabled and reader.role >= Role.auditor.rank()
  }

  claim before Mailer.send(_, _, _, _, _) { still_waiting returned some(_) }
  claim if succeeds and result is :mailed { Mailer.send returned _ }

  // So trouble with mail can't change a deadline, the points or the next audit.
  claim never uses saved_state.Store except [
    saved_state.Database.state,
    saved_state.Database.members,
  ]

  Alert { fix, user_id, stand_ins } = alert
  (db, viewer) = (database.state(), access.viewer_for_jobs(fix.factory_id))
  finding = still_waiting(db, viewer, fix) else return :no_longer_waiting
  member = database.members().get(user_id) else return :reader_has_left
  role: Role = if stand_ins.is_empty() { :auditor } else { :admin }
  if not access.is_active_as(member, role) { return :reader_has_left }

  factory = viewer.factory(db)
  sent_on = finding.attempts[fix.attempt - 1].fix.sent_on(factory)
  subject: Text = "A fix is waiting: {fix.topic.title} at {factory.details.name}"
  link: Href =
    "{mailer.site_url}/factories/{fix.factory_id}/findings/{fix.raised_at}/{fix.topic.name}"
  text = text_for(finding.line, finding.deadline(factory).day, sent_on, link)

  // Two admins who leave can each pass this on to the same new one, whose mailbox then shows one.
  idempotency_key: Text = "{link} {fix.attempt} {fix.sent_at} {user_id}"
  mailer.send(idempotency_key, member, subject, text)
  :mailed
}

// Each admin has a job of their own, so that one bad address doesn't hold up the others.
fn pass_on(edit db: State, edit tx: Tx, alert: Alert, outcome: Outcome) {
  claim identical(db, old db)

  if outcome is not :reader_has_left { return }
  admins = tx.members.list().items.filter(member => access.is_active_as(member, :admin))
  new_ids = admins.map(admin => admin.id).filter(id => not alert.stand_ins.has(id))
  var passed = Alert { ..alert, stand_ins: alert.stand_ins + new_ids }
  for user_id in new_ids {
    passed.user_id = user_id
    Alerts {}.add(edit tx, alert.fix.factory_id, passed)
  }
}

// Returns the fix's finding, or none if the fix has been accepted, returned or withdrawn.
fn still_waiting(db: State, viewer: Viewer, fix: FixId) -> Finding? {
  spec key = (viewer.factory_id(), fix.raised_at, fix.topic.name, fix.attempt)
  claim if result is not none {
    db.fix(key)?.sent_at == fix.sent_at and db.review(key) is none
  }

  finding = try history.load(db, viewer).finding(fix.raised_at, fix.topic)
  latest = try finding.attempts.last()
  is_this_fix = finding.attempts.size == fix.attempt and latest.fix.sent_at == fix.sent_at
  if is_this_fix and latest.review is none { finding } else { none }
}

fn text_for(line: Line, deadline: Date, sent_on: Date, link: Href) -> Text {
  day = zone.format("%-d %B %Y", deadline.start_of_day())
  timing = if sent_on <= deadline { "in time" } else { "late" }
  """
    The finding is {line.rating().name}, and its deadline is {day}. The fix is {timing}.

    Sign in to accept or return it:

    {link}

    """
}
