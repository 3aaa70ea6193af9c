// Proves that what a contact is sent doesn't depend on any other factory's records, or on
// any withdrawal's entry, even at their own. Each proof
// makes one call in two stores, which can differ in all of those, and compares the replies or
// refusals. Nothing calls this code. privacy.tests fails if an export that doesn't take `Staff` has
// no proof here in the form of the others, unless it's listed there as left out.
import calls { Edit, Seen }
import server/backend { Now, Tx, User }
import server/backend_uploads { Change, SavedFile }
import server/members { Members }
import ../share/checklist { Note }
import ../share/scoring { VisitNumber }
import ../share/topics { Topic }
import ./access { Attempt, Viewer }
import ./account
import ./factories
import ./findings { NewFix, Standing }
import ./history
import ./overview
import ./photos
import ./records { Name, Verdict }
import ./reports
import ./roles { Role }
import ./state { ExtensionKey, FixKey, State, VisitKey }

// The user is no auditor, and the stores agree on their factory, on names and on who belongs where.
// This doesn't call access.stet, or a slip there would change the promise along with the code.
spec fn look_alike(a: State, b: State, user: User) -> Bool {
  user.role < Role.auditor.rank()
    and identical(a.names, b.names)
    and identical(a.contacts, b.contacts)
    and if a.contacts.row(user.id) is some(own) { agree_on(a, b, own) }
}

spec fn agree_on(a: State, b: State, factory_id: Str) -> Bool {
  identical(a.factories.row(factory_id), b.factories.row(factory_id))
    and (every key: VisitKey {
      if key.0 == factory_id { identical(a.visits.row(key), b.visits.row(key)) }
    })
    and (every key: ExtensionKey {
      if key.0 == factory_id { identical(a.extensions.row(key), b.extensions.row(key)) }
    })
    and every key: FixKey {
      if key.0 == factory_id {
        identical(a.fixes.row(key), b.fixes.row(key))
          and identical(a.reviews.row(key), b.reviews.row(key))
      }
    }
}

type Outcome<T, E> = replied(T) | refused(E)

fn outcome<T, E>(call: fn() -> T fails E) -> Outcome<T, E> {
  :replied(call() catch refusal { return :refused(refusal) })
}

// ## Queries

pub fn same_report(a: State, b: State, user: User, id: Text, number: VisitNumber) -> ProofOnly<Bool>
    fails nothing {
  claim if look_alike(a, b, user) { result }

  from_a = outcome(() => reports.one(user, a, id, number))
  from_b = outcome(() => reports.one(user, b, id, number))
  proof_only(identical(from_a, from_b))
}

pub fn same_list(a: State, b: State, user: User) -> ProofOnly<Bool> fails nothing {
  claim if look_alike(a, b, user) { result }

  from_a = outcome(() => factories.list(user, a))
  from_b = outcome(() => factories.list(user, b))
  prove if look_alike(a, b, user) and from_a is :replied(x) and from_b is :replied(y) {
    x.size == y.size and x.size <= 1 and (x.is_empty() or x[0] == y[0])
  }

  proof_only(identical(from_a, from_b))
}

pub fn same_factory(a: State, b: State, user: User, now: Now, id: Text) -> ProofOnly<Bool>
    fails nothing {
  claim if look_alike(a, b, user) { result }

  proof same_histories(a, b)
  from_a = outcome(() => factories.one(user, a, now, id))
  from_b = outcome(() => factories.one(user, b, now, id))
  proof_only(identical(from_a, from_b))
}

pub fn same_contacts(a: State, b: State, user: User, accounts: Members, id: Text) -> ProofOnly<Bool>
    fails nothing {
  claim if look_alike(a, b, user) { result }

  from_a = outcome(() => factories.enabled_contacts(user, a, accounts, id))
  from_b = outcome(() => factories.enabled_contacts(user, b, accounts, id))
  proof_only(identical(from_a, from_b))
}

pub fn same_home(a: State, b: State, user: User, now: Now) -> ProofOnly<Bool> fails nothing {
  claim if look_alike(a, b, user) { result }

  proof same_histories(a, b)
  from_a = outcome(() => overview.home(user, a, now))
  from_b = outcome(() => overview.home(user, b, now))
  proof_only(identical(from_a, from_b))
}

pub fn same_finding(
  a: State,
  b: State,
  user: User,
  now: Now,
  id: Text,
  raised_at: VisitNumber,
  topic: Topic,
) -> ProofOnly<Bool> fails nothing {
  claim if look_alike(a, b, user) { result }

  proof same_histories(a, b)
  from_a = outcome(() => findings.one(user, a, now, id, raised_at, topic))
  from_b = outcome(() => findings.one(user, b, now, id, raised_at, topic))
  proof_only(identical(from_a, from_b))
}

pub fn same_me(a: State, b: State, user: User) -> ProofOnly<Bool> fails nothing {
  claim if look_alike(a, b, user) { result }

  from_a = outcome(() => account.me(user, a))
  from_b = outcome(() => account.me(user, b))
  proof_only(identical(from_a, from_b))
}

pub fn same_photo(
  a: State,
  b: State,
  user: User,
  id: Text,
  raised_at: VisitNumber,
  topic: Text,
  attempt: Size,
  index: Size,
) -> ProofOnly<Bool> fails nothing {
  claim if look_alike(a, b, user) { result }

  prove every viewer: Viewer {
    every named: Topic {
      if agree_on(a, b, viewer.factory_id())
          and viewer.attempts(a, raised_at, named) returns x
          and viewer.attempts(b, raised_at, named) returns y {
        identical(x, y)
      }
    }
  } by {
    same_attempts(a, b, viewer, raised_at, named)
  }

  from_a = outcome(() => photos.find(a, user, id, raised_at, topic, attempt, index))
  from_b = outcome(() => photos.find(b, user, id, raised_at, topic, attempt, index))
  proof_only(identical(from_a, from_b))
}

// ## Mutations
// The two stores still look alike afterwards, so no later reply can tell them apart either.

pub fn same_fix(
  edit a: State,
  edit b: State,
  edit tx: Tx,
  user: User,
  fix: NewFix,
  files: [SavedFile],
) -> ProofOnly<Bool> fails nothing {
  claim if look_alike(old a, old b, user) { result and look_alike(a, b, user) }

  proof same_histories(a, b)
  from_a = outcome(() => fix.save(user, edit a, edit tx, files))
  from_b = outcome(() => fix.save(user, edit b, edit tx, files))
  proof_only(identical(from_a, from_b))
}

pub fn same_decision(
  edit a: State,
  edit b: State,
  edit tx: Tx,
  user: User,
  seen: Seen<Standing>,
  verdict: Verdict,
  note: Note,
) -> ProofOnly<Bool> fails nothing {
  claim if look_alike(old a, old b, user) { result and look_alike(a, b, user) }

  proof same_histories(a, b)
  from_a = outcome(() => findings.decide(user, edit a, edit tx, seen, verdict, note))
  from_b = outcome(() => findings.decide(user, edit b, edit tx, seen, verdict, note))
  proof_only(identical(from_a, from_b))
}

pub fn same_rename(edit a: State, edit b: State, user: User, change: Edit<Name>) -> ProofOnly<Bool>
    fails nothing {
  claim if look_alike(old a, old b, user) { result and look_alike(a, b, user) }

  from_a = outcome(() => account.rename(user, edit a, change))
  from_b = outcome(() => account.rename(user, edit b, change))
  proof_only(identical(from_a, from_b))
}

// ## Two stores that agree on a factory's rows give it the same history

proof fn attempt_is_saved(
  db: State,
  factory_id: Text,
  raised_at: VisitNumber,
  topic: Topic,
  attempts: [Attempt],
  at: Size,
) {
  require access.are_attempts_at(db, factory_id, raised_at, topic, attempts), at < attempts.size
  claim db.fix((factory_id, raised_at, topic.name, at + 1)) is not none

  prove identical(db.fix((factory_id, raised_at, topic.name, at + 1)), some(attempts[at].fix))
}

proof fn one_list_of_attempts(
  db: State,
  factory_id: Text,
  raised_at: VisitNumber,
  topic: Topic,
  x: [Attempt],
  y: [Attempt],
) {
  require access.are_attempts_at(db, factory_id, raised_at, topic, x)
  require access.are_attempts_at(db, factory_id, raised_at, topic, y)
  claim identical(x, y)

  if x.size < y.size {
    attempt_is_saved(db, factory_id, raised_at, topic, y, x.size)
  }

  if y.size < x.size {
    attempt_is_saved(db, factory_id, raised_at, topic, x, y.size)
  }

  prove x.size == y.size
  prove every i in 0..x.size { identical(x[i], y[i]) }
}

proof fn same_attempts(a: State, b: State, viewer: Viewer, raised_at: VisitNumber, topic: Topic) {
  require agree_on(a, b, viewer.factory_id())
  claim if viewer.attempts(a, raised_at, topic) returns x
      and viewer.attempts(b, raised_at, topic) returns y {
    identical(x, y)
  }

  if viewer.attempts(a, raised_at, topic) returns in_a
      and viewer.attempts(b, raised_at, topic) returns in_b {
    prove access.are_attempts_at(a, viewer.factory_id(), raised_at, topic, in_a)
    prove access.are_attempts_at(b, viewer.factory_id(), raised_at, topic, in_b)
    prove access.are_attempts_at(a, viewer.factory_id(), raised_at, topic, in_b)
    one_list_of_attempts(a, viewer.factory_id(), raised_at, topic, in_a, in_b)
  }
}

proof fn same_visits(a: State, b: State, viewer: Viewer) {
  require agree_on(a, b, viewer.factory_id())
  claim if viewer.visits(a) returns x and viewer.visits(b) returns y { identical(x, y) }

  if viewer.visits(a) returns in_a and viewer.visits(b) returns in_b {
    next = min(in_a.size, in_b.size) + 1
    prove a.visit(viewer.factory_id(), next) == b.visit(viewer.factory_id(), next)
    prove in_a.size == in_b.size
    prove every i in 0..in_a.size { in_a[i] == in_b[i] }
  }
}

proof fn same_extensions(a: State, b: State, viewer: Viewer, raised_at: VisitNumber, topic: Topic) {
  require agree_on(a, b, viewer.factory_id())
  claim if viewer.extensions(a, raised_at, topic) returns x
      and viewer.extensions(b, raised_at, topic) returns y {
    identical(x, y)
  }

  if viewer.extensions(a, raised_at, topic) returns in_a
      and viewer.extensions(b, raised_at, topic) returns in_b {
    next: ExtensionKey = (viewer.factory_id(), raised_at, topic.name, min(in_a.size, in_b.size) + 1)
    prove a.extension(next) == b.extension(next)
    prove in_a.size == in_b.size
    prove every i in 0..in_a.size { in_a[i] == in_b[i] }
  }
}

proof fn same_history(a: State, b: State, viewer: Viewer) {
  require agree_on(a, b, viewer.factory_id())
  claim if history.load(a, viewer) returns x and history.load(b, viewer) returns y {
    identical(x, y)
  }

  unfold history.load
  same_visits(a, b, viewer)
  prove every raised_at: VisitNumber {
    every topic: Topic {
      if viewer.attempts(a, raised_at, topic) returns x
          and viewer.attempts(b, raised_at, topic) returns y {
        identical(x, y)
      }
    }
  } by {
    same_attempts(a, b, viewer, raised_at, topic)
  }

  prove every raised_at: VisitNumber {
    every topic: Topic {
      if viewer.extensions(a, raised_at, topic) returns x
          and viewer.extensions(b, raised_at, topic) returns y {
        identical(x, y)
      }
    }
  } by {
    same_extensions(a, b, viewer, raised_at, topic)
  }
}

proof fn same_histories(a: State, b: State) {
  claim every viewer: Viewer {
    if agree_on(a, b, viewer.factory_id())
        and history.load(a, viewer) returns x
        and history.load(b, viewer) returns y {
      identical(x, y)
    }
  } by {
    same_history(a, b, viewer)
  }
}
