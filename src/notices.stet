// Mails a factory's contacts when the auditor has done something. A mail only says what kind of
// thing it was, so the findings themselves stay behind the sign-in.
import error
import json { Json }
import smtp
import server/backend { Tx }
import server/jobs
import server/mail
import server/members { Member }
import ./mail_settings { Mailer }
import ./state { database, State }

pub table News      | subject: Str {
  visit_recorded    | "Your audit report is ready"
  visit_corrected   | "Your audit report has been corrected"
  visit_withdrawn   | "Your audit report has been withdrawn"
  fix_accepted      | "Your fix has been accepted"
  fix_returned      | "Your fix has been returned"
  deadline_extended | "A deadline has been extended"
}

data Notice { user_id: Text, factory_id: Text, news: News }

Notice is Json { is_saved = true }

data Notices {}

Notices is jobs.Queue {
  name = "notices"
  Value = Notice
}

// The mails are queued in the same change as their news, so a crash can't lose them.
pub fn tell_contacts(db: State, edit tx: Tx, factory_id: Str, news: News) {
  for user_id in db.contacts.all_with_key(it => it.factory, factory_id).keys() {
    Notices {}.add(edit tx, factory_id, Notice { user_id, factory_id, news })
  }
}

// Runs until the server stops. account_mail logs what's wrong with the settings.
pub fn send_all() {
  (mailer, site_url) = (mail_settings.mailer(), mail_settings.site_url()) catch _ { return }
  options = jobs.Options { give_up: :after(31 * 24h) }  // so that it outlasts 30 days of trouble
  Notices {}.run_calls(database, :one_peer, job => send(mailer, site_url, job), options: options)
}

fn send(mailer: Mailer, site_url: Href, job: jobs.Job<Notice>) {
  Notice { user_id, factory_id, news } = job.value
  mail_contact(mailer, site_url, job.idempotency_key, user_id, factory_id, news.subject)
}

// Sends nothing if they're no longer that factory's contact.
pub fn mail_contact(
  mailer: Mailer,
  site_url: Href,
  idempotency_key: Str,
  user_id: Str,
  factory_id: Str,
  subject: Str,
) {
  member = database.members().get(user_id) else return
  if member.disabled or database.state().contacts.get(user_id) != factory_id { return }

  link: Href = "{site_url}/factories/{factory_id}"
  text: Text = "{subject}. Sign in to see where your factory stands:\n\n{link}\n"
  mail_member(mailer, idempotency_key, member, subject, text)
}

// One try, for a job's handler. The caller sees to it that they may read this.
pub fn mail_member(mailer: Mailer, idempotency_key: Str, member: Member, subject: Str, text: Str) {
  address = smtp.Address.parse_international(member.name)
    else fail jobs.give_up(error.other("someone's address can't be mailed"))
  message = smtp.Mail {
    sender: smtp.Mailbox { name: "", address: mailer.sender },
    to: [smtp.Mailbox { name: "", address }],
    subject,
    text,
  }

  jobs.require_sent(mail.try_send_smtp(mailer.relay, idempotency_key, message))
}
