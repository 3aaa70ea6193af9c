// Who may see and do what. Queries and mutations get their rows from a Viewer, and don't test the
// user themselves.
import calls
import server/backend { User }
import server/members { Member }
import server/private_rows { Private, Reader }
import ../share/scoring { VisitNumber }
import ../share/topics { Topic }
import ./records { Extension, Factory, Fix, Reminder, Review, Visit, Withdrawal }
import ./roles { Role }
import ./state { FindingKey, FixKey, State }

// One person's right to see one factory. It can't be saved, so each call has to get its own.
pub check Viewer { reader: Reader }

pub fn is_auditor(user: User) -> Bool { user.role >= Role.auditor.rank() }

pub fn is_admin(user: User) -> Bool { user.role >= Role.admin.rank() }

// For mail, since its reader may have been disabled or given another role while it was held up.
pub fn is_active_as(member: Member, least: Role) -> Bool {
  not member.disabled and member.role >= least.rank()
}

// This is a caller's only way to look inside a factory's rows. Someone who has no business there
// gets the same answer whether or not the factory exists.
pub fn viewer(db: State, user: User, factory_id: Str) -> Viewer {
  spec belongs = user.role >= Role.auditor.rank() or db.contacts.row(user.id) == factory_id
  claim succeeds == (belongs and db.factories.has(factory_id))
  claim if succeeds { result.reader.owner == factory_id }

  may_see = is_auditor(user) or db.contacts.get(user.id) == factory_id
  if not may_see or not db.factories.has(factory_id) {
    fail calls.not_found("We can't find that factory.")
  }

  Viewer { reader: private_rows.read_as(factory_id) }
}

// Nobody is signed in when mail is sent. A claim in main.stet keeps all other code from this.
pub fn viewer_for_jobs(factory_id: Str) -> Viewer {
  Viewer { reader: private_rows.read_as(factory_id) }
}

// The ids of the factories that someone may see.
pub fn factory_ids(db: State, user: User) -> List<Text> {
  if is_auditor(user) { return db.factories.all().keys() }
  if db.contacts.get(user.id) is some(id) { [id] } else { [] }
}

pub fn Viewer.factory_id(self) -> Str { @reader.owner }

fn Viewer.open<T: Copy + Owned>(self, row: Private<T>) -> T {
  row.read(@reader) else panic("a row is saved under the id of the factory that owns it")
}

pub fn Viewer.factory(self, db: State) -> Factory {
  claim db.factory(@factory_id()) == result

  @open(db.factories.get(@factory_id()) else panic("a factory is never removed"))
}

pub fn Viewer.visit(self, db: State, number: VisitNumber) -> Visit {
  @open(
    db.visits.get((@factory_id(), number)) else fail calls.not_found("We can't find that visit.")
  )
}

// Oldest first.
pub fn Viewer.visits(self, db: State) -> List<Visit> {
  claim every i, visit in result { db.visit(@factory_id(), i + 1) == visit }
  claim db.visit(@factory_id(), result.size + 1) is none

  var found = List<Visit>()
  while db.visits.get((@factory_id(), found.size + 1)) is some(row) {
    invariant every i, visit in found { db.visit(@factory_id(), i + 1) == visit }

    found.push(@open(row))
  }

  found
}

// A fix, and the decision on it if there is one yet.
pub data Attempt { fix: Fix, review: Review? }

// The fixes that have been sent for one finding, oldest first.
pub fn Viewer.attempts(self, db: State, raised_at: VisitNumber, topic: Topic) -> List<Attempt> {
  claim are_attempts_at(db, @factory_id(), raised_at, topic, result)

  var found = List<Attempt>()
  loop {
    key: FixKey = (@factory_id(), raised_at, topic.name, found.size + 1)
    fix = @open(db.fixes.get(key) else return found)
    found.push(Attempt { fix, review: db.reviews.get(key).map(review => @open(review)) })
  }
}

pub spec fn are_attempts_at(
  db: State,
  factory_id: Str,
  raised_at: VisitNumber,
  topic: Topic,
  attempts: [Attempt],
) -> Bool {
  db.fix((factory_id, raised_at, topic.name, attempts.size + 1)) is none
    and every i, attempt in attempts {
      identical(db.fix((factory_id, raised_at, topic.name, i + 1)), some(attempt.fix))
        and db.review((factory_id, raised_at, topic.name, i + 1)) == attempt.review
    }
}

// The extensions of one finding's deadline, oldest first.
pub fn Viewer.extensions(self, db: State, raised_at: VisitNumber, topic: Topic) -> List<Extension> {
  claim every number in 1..=result.size {
    db.extension((@factory_id(), raised_at, topic.name, number)) == result[number - 1]
  }

  claim db.extension((@factory_id(), raised_at, topic.name, result.size + 1)) is none

  var found = List<Extension>()
  while db.extensions.get((@factory_id(), raised_at, topic.name, found.size + 1)) is some(row) {
    found.push(@open(row))
  }

  found
}

pub fn Viewer.reminders(self, db: State, key: FindingKey) -> List<Reminder> {
  @open(db.reminders.get(key) else return [])
}

// Oldest first. A reason may name another factory, so a contact gets none of these.
pub fn Viewer.withdrawals(self, db: State, user: User) -> List<Withdrawal> {
  if not is_auditor(user) { return [] }
  db.withdrawals.all().under(@factory_id()).values().map(row => @open(row))
}

// ## Fixes
// Each returns why someone may not, or none if they may. The page is told the same answers.

pub fn Viewer.fix_refusal(self, db: State, user: User) -> Str? {
  if db.contacts.get(user.id) == @factory_id() { return none }
  "Only the factory's own contacts can describe its fixes."
}

pub fn Viewer.review_refusal(self, db: State, user: User, key: FixKey) -> Str? {
  if not is_auditor(user) or db.contacts.get(user.id) == key.0 {
    return "Only an auditor can accept or return a fix."
  }

  fix = @open(db.fixes.get(key) else return "There's no fix to review yet.")
  if fix.author_id == user.id {
    return "You wrote this fix, so another auditor has to review it."
  }

  none
}
