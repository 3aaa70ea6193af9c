// Who may see and do what. Queries and mutations get their rows from a Viewer, and don't test the
// user themselves.
import calls
import server/backend { User }
import server/private_rows { Private, Reader }
import ../share/scoring { VisitNumber }
import ../share/topics { Topic }
import ./records { Factory, Fix, Review, Visit }
import ./roles { Role }
import ./state { FixKey, State }

// One person's right to see one factory. It can't be saved, so each call has to get its own.
pub check Viewer { reader: Reader }

pub fn is_auditor(user: User) -> Bool { user.role >= Role.auditor.rank() }

// This is the only way to look inside a factory's rows. Someone who has no business there gets the
// same answer whether or not the factory exists.
pub fn viewer(db: State, user: User, factory_id: Str) -> Viewer {
  spec belongs = user.role >= Role.auditor.rank() or db.contacts.row(user.id) == factory_id
  claim succeeds == (belongs and db.factories.has(factory_id))
  claim if succeeds { result.reader.owner == factory_id }

  may_see = is_auditor(user) or db.contacts.get(user.id) == factory_id
  if not may_see or not db.factories.has(factory_id) {
    fail calls.not_found("We can't find that factory.")
  }

  Viewer { reader: private_rows.read_as(factory_id) }
}

// The ids of the factories that someone may see.
pub fn factory_ids(db: State, user: User) -> List<Text> {
  if is_auditor(user) { return db.factories.all().keys() }
  if db.contacts.get(user.id) is some(id) { [id] } else { [] }
}

pub fn Viewer.factory_id(self) -> Str { @reader.owner }

fn Viewer.open<T: Copy + Owned>(self, row: Private<T>) -> T {
  row.read(@reader) else panic("a row is saved under the id of the factory that owns it")
}

pub fn Viewer.factory(self, db: State) -> Factory {
  @open(db.factories.get(@factory_id()) else panic("a factory is never removed"))
}

pub fn Viewer.visit(self, db: State, number: VisitNumber) -> Visit {
  @open(
    db.visits.get((@factory_id(), number)) else fail calls.not_found("We can't find that visit.")
  )
}

// Oldest first.
pub fn Viewer.visits(self, db: State) -> List<Visit> {
  db.visits.all().under(@factory_id()).values().map(row => @open(row))
}

// A fix, and the decision on it if there is one yet.
pub data Attempt { fix: Fix, review: Review? }

// The fixes that have been sent for one finding, oldest first.
pub fn Viewer.attempts(self, db: State, raised_at: VisitNumber, topic: Topic) -> List<Attempt> {
  db.fixes.all().under((@factory_id(), raised_at, topic.name)).map(row => Attempt {
    fix: @open(row.value()),
    review: db.reviews.get(row.key()).map(review => @open(review)),
  })
}

// ## Fixes
// Each returns why someone may not, or none if they may. The page is told the same answers.

pub fn Viewer.fix_refusal(self, db: State, user: User) -> Str? {
  if db.contacts.get(user.id) == @factory_id() { return none }
  "Only the factory's own contacts can describe its fixes."
}

pub fn Viewer.review_refusal(self, db: State, user: User, key: FixKey) -> Str? {
  if not is_auditor(user) or db.contacts.get(user.id) == key.0 {
    return "Only an auditor can accept or return a fix."
  }

  fix = @open(db.fixes.get(key) else return "There's no fix to review yet.")
  if fix.author_id == user.id {
    return "You wrote this fix, so another auditor has to review it."
  }

  none
}
