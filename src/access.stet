// Who may see and do what. Queries and mutations get their rows from a Viewer, and don't test the
// user themselves.
import calls
import server/backend { User }
import server/private_rows { Private, Reader }
import ./records { Factory, Visit }
import ./roles { Role }
import ./state { State }

// One person's right to see one factory. It can't be saved, so each call has to get its own.
pub check Viewer { reader: Reader }

pub fn is_auditor(user: User) -> Bool { user.role >= Role.auditor.rank() }

// This is the only way to look inside a factory's rows. Someone who has no business there gets the
// same answer whether or not the factory exists.
pub fn viewer(db: State, user: User, factory_id: Str) -> Viewer {
  spec belongs = user.role >= Role.auditor.rank() or db.contacts.row(user.id) == factory_id
  claim succeeds == (belongs and db.factories.has(factory_id))
  claim if succeeds { result.reader.owner == factory_id }

  may_see = is_auditor(user) or db.contacts.get(user.id) == factory_id
  if not may_see or not db.factories.has(factory_id) {
    fail calls.not_found("We can't find that factory.")
  }

  Viewer { reader: private_rows.read_as(factory_id) }
}

// The ids of the factories that someone may see.
pub fn factory_ids(db: State, user: User) -> List<Text> {
  if is_auditor(user) { return db.factories.all().keys() }
  if db.contacts.get(user.id) is some(id) { [id] } else { [] }
}

pub fn Viewer.factory_id(self) -> Str { @reader.owner }

fn Viewer.open<T: Copy + Owned>(self, row: Private<T>) -> T {
  row.read(@reader) else panic("a row is saved under the id of the factory that owns it")
}

pub fn Viewer.factory(self, db: State) -> Factory {
  @open(db.factories.get(@factory_id()) else panic("a factory is never removed"))
}

// Oldest first.
pub fn Viewer.visits(self, db: State) -> List<Visit> {
  db.visits.all().under(@factory_id()).values().map(row => @open(row))
}
