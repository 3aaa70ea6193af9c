// Each kind of mail has a queue. A mail is queued in the change that causes it, so a crash can't
// lose it, and is then tried until it's sent or its queue's limit is reached.
import logging
import server/backend
import server/jobs { GiveUp }
import ./account_mail
import ./fix_alerts
import ./mailing { Mailer }
import ./notices
import ./reminders

// ## How long each kind is tried
// A link to choose a password is tried for three days, which Stet sets.

// A contact's news outlasts 30 days of trouble.
const notice_limit: GiveUp = :after(31 * 24h)

// A reminder is tried for as long as it applies. `:not_ever` would also keep trying one that the
// relay has refused, so this gives a century instead.
const reminder_limit: GiveUp = :after(36_525 * 24h)

// A fix can wait for months, and its mail is tried for as long, even if the relay refuses it.
const fix_alert_limit: GiveUp = :not_ever

// ## Running the queues

// Each queue runs until the server stops.
pub fn add_senders(edit router: backend.Router) {
  router.background(() => warn_of_bad_settings())
  router.background(() => if_set_up(mailer => account_mail.send_links(mailer)))
  router.background(() => if_set_up(mailer => notices.send_all(mailer, notice_limit)))
  router.background(() => if_set_up(mailer => reminders.send_all(mailer, reminder_limit)))
  router.background(() => if_set_up(mailer => fix_alerts.send_all(mailer, fix_alert_limit)))
}

// If the settings are wrong, the rest of the portal still works. No queue runs, so the mail waits
// for a restart with better ones.
fn if_set_up(run_queue: fn(Mailer)) {
  mailer = Mailer.from_settings() catch _ { return }
  run_queue(mailer)
}

// This is apart from `if_set_up` so that it's said once, and not for each queue.
fn warn_of_bad_settings() {
  _ = Mailer.from_settings() catch e {
    logging.warn("nobody can join, be invited or reset a password, since mail can't be sent: {e}")
    return
  }
}
