// The factories that are audited.
import calls { Edit }
import time { Date }
import tzdata
import server/backend { Now, Staff, Tx, User }
import server/members { Members }
import server/private_rows { Private }
import ../share/deadlines { Deadline }
import ../share/next_audit { NextAudit }
import ../share/schedule { VisitDay }
import ../share/scoring { Line, VisitNumber }
import ../share/topics { Topic }
import ./access
import ./account
import ./history { Finding, Status }
import ./records { Details, Factory, Visit, Withdrawal }
import ./state { database, Names, State }

pub data FactoryName { key id: Text, name: Text, place: Text }

export query list(user: User, db: State) -> List<FactoryName> {
  access.factory_ids(db, user).map(id => {
    details = access.viewer(db, user, id).factory(db).details
    FactoryName { id, name: details.name, place: details.place }
  })
}

pub data ListedVisit { key number: VisitNumber, day: VisitDay, auditor: Text, lines: List<Line> }
pub data OpenFinding { line: Line, raised_on: Date, note: Text, status: Status, deadline: Deadline }

pub data ListedWithdrawal {
  visit_day: Date,
  admin: Text,
  day: Date,
  reason: Text,
  fixes_removed: Size,
}

pub data FactoryPage {
  id: Text,
  details: Details,
  today: Date,
  visits: List<ListedVisit>,  // oldest first
  next_audit: NextAudit?,
  open_findings: List<OpenFinding>,
  watched: List<Topic>,  // A finding on one of these at the next visit would be a repeat.
  withdrawals: List<ListedWithdrawal>,  // oldest first
  is_auditor: Bool,
}

export query one(user: User, db: State, now: Now, id: Text) -> FactoryPage {
  viewer = access.viewer(db, user, id)
  (factory, so_far) = (viewer.factory(db), history.load(db, viewer))
  today = factory.today(now)
  FactoryPage {
    id,
    details: factory.details,
    today,
    visits: List.filled_by(so_far.visits.size, i => listed(db.names, i + 1, so_far.visits[i])),
    next_audit: so_far.next_audit(factory, today),
    open_findings: so_far.open_findings().map(it => listed_finding(factory, it)),
    watched: so_far.watched_topics(factory, today),
    withdrawals: viewer.withdrawals(db, user).map(entry => listed_withdrawal(db.names, entry)),
    is_auditor: access.is_auditor(user),
  }
}

fn listed(names: Names, number: VisitNumber, visit: Visit) -> ListedVisit {
  auditor = account.name_of(names, visit.auditor_id)
  ListedVisit { number, day: visit.day, auditor, lines: visit.lines }
}

fn listed_finding(factory: Factory, finding: Finding) -> OpenFinding {
  Finding { line, raised_on, note, .. } = finding
  OpenFinding {
    line,
    raised_on,
    note,
    status: finding.status(),
    deadline: finding.deadline(factory),
  }
}

fn listed_withdrawal(names: Names, entry: Withdrawal) -> ListedWithdrawal {
  Withdrawal { visit_day, admin_id, day, reason, fixes_removed, .. } = entry
  ListedWithdrawal {
    visit_day,
    admin: account.name_of(names, admin_id),
    day,
    reason,
    fixes_removed,
  }
}

// This is apart from `one`, since a query that takes `db` can't tell who is disabled.
export query contacts(user: User, id: Text) -> List<Text> {
  enabled_contacts(user, database.state(), database.members(), id)
}

pub fn enabled_contacts(user: User, db: State, accounts: Members, id: Str) -> List<Text> {
  viewer = access.viewer(db, user, id)
  user_ids = db.contacts.all_with_key(it => it.factory, viewer.factory_id()).keys()
  enabled = user_ids.filter(user_id => accounts.get(user_id)?.disabled == false)
  enabled.map(user_id => account.name_of(db.names, user_id))
}

export mutation add(_: Staff, edit db: State, edit tx: Tx, details: Details) -> Text {
  check_time_zone(details)
  id = tx.new_id()
  db.factories.insert(id, Private(id, Factory { details }))
  id
}

export mutation update(staff: Staff, edit db: State, id: Text, change: Edit<Details>) -> Details {
  user = User.of_staff(staff)
  viewer = access.viewer(db, user, id)
  saved = viewer.factory(db)
  details = change.over(saved.details)
  check_time_zone(details)
  latest_day = history.load(db, viewer).latest_day(saved, viewer.withdrawals(db, user))
  db.factories.put(id, Private(id, Factory { details, latest_day }))
  details
}

export query time_zones(_: Staff) -> List<Text> { tzdata.names().filter(name => name.has('/')) }

fn check_time_zone(details: Details) {
  if details.time_zone is some(name) and tzdata.load(name) is none {
    fail calls.invalid("Choose a time zone from the list.", field: "time_zone")
  }
}
