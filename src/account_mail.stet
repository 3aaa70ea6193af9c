// The mail with a link to choose a password, for an invitation or a forgotten password.
import server/mail
import server/password_reset
import ./mailing { Mailer }
import ./state { database }

// Stet has the queue for these, and makes each link's code as it sends the mail.
pub fn send_links(mailer: Mailer) {
  with mail.Transport = mailer.relay {
    password_reset.mail_codes(
      mailer.sender.as_str(),
      database,
      code => link_text(mailer.site_url, code, "an hour"),
      subject: "Reset your password",
      invitation_text: code => link_text(mailer.site_url, code, "a week of being invited"),
      invitation_subject: "You're invited",
    )
  }
}

// A browser doesn't send what follows the # to any server, so the code stays out of access logs.
fn link_text(site_url: Href, code: Str, limit: Str) -> Text {
  link: Href = "{site_url}/reset#{code}"
  "{link}\n\nTo choose a password, open that link within {limit}. {closing}"
}

const closing = "If you didn't expect this email, ignore it.\n"
