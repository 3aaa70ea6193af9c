// What the server saves, and the rules that every change has to follow. Rows are held in memory,
// and each change is synced to a log on disk before the reply is sent.
part harms
part record_checks
part rules
part soundness

import time { Date }
import server/attachments
import server/members
import server/private_rows { Private }
import server/saved_state
import server/store
import ../share/scoring { Line, VisitNumber }
import ../share/topics { Topic }
import ./records { Extension, Factory, Fix, Name, Reminder, Review, Visit, Withdrawal }
import ./roles { Role }

// A factory's id, and which of its visits this is.
pub type VisitKey = (Text, VisitNumber)

// A factory's id, the visit that raised the finding, and its topic's name.
pub type FindingKey = (Text, VisitNumber, Text)

// A factory's id, the visit that raised the finding, its topic's name, and which of its fixes this
// is, counting from 1.
pub type FixKey = (Text, VisitNumber, Text, Size)

// The same for a finding's extensions.
pub type ExtensionKey = (Text, VisitNumber, Text, Size)

// A factory's id, and which of its withdrawals this is, counting from 1.
pub type WithdrawalKey = (Text, Size)

pub type Names = store.Table<Text, Name>

// A private row's owner is its factory's id, and only access.stet can look inside one.
pub type State {
  pub names: store.Table<Text, Name> = store.Table(),                  // by user id
  pub factories: store.Table<Text, Private<Factory>> = store.Table(),  // by id

  // The id of each contact's factory, by their user id.
  pub contacts: store.Table<Text, Text, store.InMemory, ContactIndexes> = store.Table(),

  pub visits: store.Table<VisitKey, Private<Visit>> = store.Table(),

  // A review has the key of its fix, so a fix can't have two.
  pub fixes: store.Table<FixKey, Private<Fix>> = store.Table(),
  pub reviews: store.Table<FixKey, Private<Review>> = store.Table(),

  pub withdrawals: store.Table<WithdrawalKey, Private<Withdrawal>> = store.Table(),
  pub extensions: store.Table<ExtensionKey, Private<Extension>> = store.Table(),

  // The reminders that have been queued about each finding.
  pub reminders: store.Table<FindingKey, Private<List<Reminder>>> = store.Table(),
}

pub State is store.Tables

pub data ContactIndexes { factory: store.Index<Text> }

pub ContactIndexes is store.Indexes<Text, Text> {
  fn add_keys(edit self, _user_id: Text, factory_id: Text) { @factory.add(factory_id) }
}

pub const database = saved_state.Database<State>.new()

// Users sign in with an email address that they've shown is theirs. Their session is in a cookie.
pub const store_options: saved_state.Options = saved_state.Options {
  members: members.Options {
    token_transport: :cookie,
    names: :confirmed_emails,
    top_role: Role.admin.rank(),  // so that an admin who leaves can be removed by another
  },
  files: attachments.Options { max_bytes_per_owner: 2_000_000_000 },
}

pub State is saved_state.Stored {
  keeps_members = true
  keeps_jobs = true
  keeps_files = true
  staff_role = Role.auditor.rank()

  // This runs after every change, whichever mutation or job made it. If a rule is broken, nothing
  // is saved. The rules themselves are in rules.stet.
  fn rules(before: State, after: State, edit tx: saved_state.Tx) {
    // A new table won't compile until it's listed here, so give it its rules.
    State {
      names: _,
      factories: _,
      contacts: _,
      visits: _,
      fixes: _,
      reviews: _,
      withdrawals: _,
      extensions: _,
      reminders: _,
    } = after

    guard_people_and_factories(before, after, edit tx)
    guard_visits(before, after, edit tx)
    guard_scores(before, after, edit tx)
    guard_fixes(before, after, edit tx)
    guard_decisions(before, after, edit tx)
    guard_withdrawals(before, after, edit tx)
    guard_extensions_and_reminders(before, after, edit tx)

    // Every change keeps the store sound, so the next one's proofs can start from that.
    if not tx.skips_proof {
      proved require if before.is_sound() { is_fair_change(before, after) and after.is_sound() }
    }
  }
}
