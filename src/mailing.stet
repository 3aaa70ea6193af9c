// How one mail is sent. mail_queues.stet says which kinds there are, and how long each is tried.
import calls
import error
import smtp
import server/jobs
import server/mail
import server/members { Member }
import ./mail_settings
import ./state { database }

pub type Mailer {
  pub readonly relay: mail.Relay,
  pub readonly sender: smtp.Address,

  // Start a link with this, as in "{site_url}/factories/{id}", which escapes the values.
  pub readonly site_url: Href,
}

// Fails if a setting is missing or wrong.
pub fn Mailer.from_settings() -> Mailer {
  Mailer {
    relay: mail_settings.relay(),
    sender: mail_settings.sender(),
    site_url: mail_settings.site_url(),
  }
}

// Keeps someone from waiting for a mail that can't come.
pub fn check_can_send() {
  _ = Mailer.from_settings() catch _ { fail calls.forbidden("This site can't send email yet.") }
}

// One try, for a job's handler, which fails if the relay doesn't take the mail. The caller sees to
// it that `member` may read this. A mailbox shows just one of the mails that have the same key.
pub fn Mailer.send(self, idempotency_key: Str, member: Member, subject: Str, text: Str) {
  address = smtp.Address.parse_international(member.name)
    else fail jobs.give_up(error.other("someone's address can't be mailed"))
  message = smtp.Mail {
    sender: smtp.Mailbox { name: "", address: @sender },
    to: [smtp.Mailbox { name: "", address }],
    subject,
    text,
  }

  jobs.require_sent(mail.try_send_smtp(@relay, idempotency_key, message))
}

// The mail has just its subject and a link to the factory. Nothing is sent if they've been
// disabled, or are no longer that factory's contact.
pub fn Mailer.send_to_contact(
  self,
  idempotency_key: Str,
  user_id: Str,
  factory_id: Str,
  subject: Str,
) {
  member = database.members().get(user_id) else return
  if member.disabled or database.state().contacts.get(user_id) != factory_id { return }

  link: Href = "{@site_url}/factories/{factory_id}"
  text: Text = "{subject}. Sign in to see where your factory stands:\n\n{link}\n"
  @send(idempotency_key, member, subject, text)
}
