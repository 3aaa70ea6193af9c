// Mails a factory's contacts when the auditor has done something. A mail only says what kind of
// thing it was, so the findings themselves stay behind the sign-in.
import json { Json }
import server/backend { Tx }
import server/jobs
import ./mailing { Mailer }
import ./state { database, State }

pub table News      | subject: Str {
  visit_recorded    | "Your audit report is ready"
  visit_corrected   | "Your audit report has been corrected"
  visit_withdrawn   | "Your audit report has been withdrawn"
  fix_accepted      | "Your fix has been accepted"
  fix_returned      | "Your fix has been returned"
  deadline_extended | "A deadline has been extended"
}

data Notice { user_id: Text, factory_id: Text, news: News }

Notice is Json { is_saved = true }

data Notices {}

Notices is jobs.Queue {
  name = "notices"
  Value = Notice
}

// The mails are queued in the same change as their news, so a crash can't lose them.
pub fn tell_contacts(db: State, edit tx: Tx, factory_id: Str, news: News) {
  for user_id in db.contacts.all_with_key(it => it.factory, factory_id).keys() {
    Notices {}.add(edit tx, factory_id, Notice { user_id, factory_id, news })
  }
}

pub fn send_all(mailer: Mailer, give_up: jobs.GiveUp) {
  options = jobs.Options { give_up }
  Notices {}.run_calls(database, :one_peer, job => send(mailer, job), options: options)
}

fn send(mailer: Mailer, job: jobs.Job<Notice>) {
  Notice { user_id, factory_id, news } = job.value
  mailer.send_to_contact(job.idempotency_key, user_id, factory_id, news.subject)
}
