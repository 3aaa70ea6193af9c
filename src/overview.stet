// The first screen: an auditor's schedule, or a contact's own factory.
import fields
import time { Date }
import server/backend { Now, User }
import ../share/deadlines { Deadline }
import ../share/scoring { Line }
import ./access
import ./factories { FactoryPage }
import ./history { History }
import ./records { Factory }
import ./state { State }

// `due` is none for a factory that has had no visit, or is no longer audited.
pub data ScheduleRow {
  id: Text,
  name: Text,
  place: Text,
  today: Date,
  due: Date?,
  last_visit: Date?,
  points: Size?,
  repeats: Size,  // among those points
  open_findings: Size,
  is_retired: Bool,
}

pub ScheduleRow is fields.Fields

pub data WaitingFix {
  factory_id: Text,
  factory_name: Text,
  line: Line,
  text: Text,
  sent_at: Moment,
  sent_on: Date,
}

pub data OverdueFinding {
  factory_id: Text,
  factory_name: Text,
  today: Date,
  line: Line,
  deadline: Deadline,
}

// The fixes that have waited longest come first, and so do the findings that are longest overdue.
pub data Schedule {
  rows: List<ScheduleRow> = [],
  waiting: List<WaitingFix> = [],
  overdue: List<OverdueFinding> = [],
}

pub type Home = schedule(Schedule) | factory(FactoryPage) | no_factory

export query home(user: User, db: State, now: Now) -> Home {
  if access.is_auditor(user) { return :schedule(whole_schedule(db, user, now)) }
  id = access.factory_ids(db, user).first() else return :no_factory
  :factory(factories.one(user, db, now, id))
}

fn whole_schedule(db: State, user: User, now: Moment) -> Schedule {
  var whole = Schedule {}
  for id in access.factory_ids(db, user) {
    viewer = access.viewer(db, user, id)
    (factory, so_far) = (viewer.factory(db), history.load(db, viewer))
    today = factory.today(now)
    whole.rows.push(schedule_row(id, factory, so_far, today))
    whole.waiting.append(waiting_fixes(id, factory, so_far))
    whole.overdue.append(overdue_findings(id, factory, so_far, today))
  }

  whole.waiting.sort_by(fix => fix.sent_at)
  whole.overdue.sort_by(it => -it.deadline.days_overdue(it.today))
  whole
}

fn schedule_row(id: Str, factory: Factory, so_far: History, today: Date) -> ScheduleRow {
  latest = so_far.visits.last()
  ScheduleRow {
    id,
    name: factory.details.name,
    place: factory.details.place,
    today,
    due: so_far.next_audit(factory, today)?.due,
    last_visit: latest?.day,
    points: latest.map(visit => scoring.points(visit.lines)),
    repeats: latest?.lines.count(line => line.repeat_of is not none) else 0,
    open_findings: so_far.open_findings().size,
    is_retired: factory.details.is_retired,
  }
}

fn waiting_fixes(factory_id: Str, factory: Factory, so_far: History) -> List<WaitingFix> {
  so_far.in_review().filter_map(finding => {
    fix = try finding.attempts.last()?.fix
    WaitingFix {
      factory_id,
      factory_name: factory.details.name,
      line: finding.line,
      text: fix.text,
      sent_at: fix.sent_at,
      sent_on: fix.sent_on(factory),
    }
  })
}

fn overdue_findings(
  factory_id: Str,
  factory: Factory,
  so_far: History,
  today: Date,
) -> List<OverdueFinding> {
  if factory.details.is_retired { return [] }
  so_far.open_findings().filter_map(finding => {
    deadline = finding.deadline(factory)
    if deadline.overdue_since(today) is none { return none }
    OverdueFinding {
      factory_id,
      factory_name: factory.details.name,
      today,
      line: finding.line,
      deadline,
    }
  })
}
