// The first screen. An auditor sees where to go next and what to review, and a contact sees their
// own factory.
import icons { Icon }
import locale
import time
import extra/data_table { DataTable }
import ../../src/overview { OverdueFinding, Schedule, ScheduleRow, WaitingFix }
import ./factory_dialogs { NewFactoryDialog }
import ./factory_screen { FactoryView }
import ./labels { DeadlineLabel, DueBadge, RatingBadge }
import ./layout { Shell }

view HomeScreen() at "/" in Shell {
  live home = await Server.overview.home()

  match @home {
    :schedule(schedule) => <ScheduleView schedule={schedule}/>
    :factory(factory) => <FactoryView factory={factory}/>
    :no_factory => <p class="empty">
      "You don't belong to a factory at the moment. Ask your auditor to add you to yours."
    </p>
  }
}

view ScheduleView(schedule: Schedule) {
  var is_adding = false

  <title>"Audit schedule"</title>
  <header>
    <h1>"Audit schedule"</h1>
    <button class="primary" on.click={@is_adding = true}>
      <Icon name={icons.plus}/>
      "Add a factory"
    </button>
  </header>
  if @is_adding { <NewFactoryDialog on.close={@is_adding = false}/> }
  if schedule.rows.is_empty() {
    <p class="empty">"Add the first factory that you audit, and then record a visit to it."</p>
  } else {
    <Totals schedule={schedule}/>
    <ScheduleTable rows={schedule.rows}/>
    <section id="to-review">
      <h2>"Fixes to review"</h2>
      if schedule.waiting.is_empty() { <p class="empty">"No fixes are waiting for you."</p> }
      <ul class="list waiting">
        for fix in schedule.waiting key (fix.factory_id, fix.line.topic) { <WaitingRow fix={fix}/> }
      </ul>
    </section>
    <section>
      <h2>"Overdue findings"</h2>
      if schedule.overdue.is_empty() { <p class="empty">"No finding is overdue."</p> }
      <ul class="list overdue">
        for finding in schedule.overdue key (finding.factory_id, finding.line.topic) {
          <OverdueRow finding={finding}/>
        }
      </ul>
    </section>
  }
}

view Totals(schedule: Schedule) {
  live days_left = schedule.rows.filter_map(row => time.days_between(row.today, try row.due))
  live overdue = @days_left.count(days => days < 0)
  live with_repeats = schedule.rows.count(row => row.repeats > 0 and not row.is_retired)

  <dl class="stats">
    <div><dt>"Audits overdue"</dt><dd class.danger={@overdue > 0}>{@overdue}</dd></div>
    <div><dt>"Due within 30 days"</dt><dd>{@days_left.count(days => 0 <= days <= 30)}</dd></div>
    <div><dt><a href="#to-review">"Fixes to review"</a></dt><dd>{schedule.waiting.size}</dd></div>
    <div><dt>"Factories with repeats"</dt><dd>{@with_repeats}</dd></div>
  </dl>
}

view ScheduleTable(rows: List<ScheduleRow>) {
  live columns = [
    data_table.column("name", "Factory", cell_class: "wrap"),
    data_table.column("place", "Place", filter: true, cell_class: "wrap"),
    data_table.column("due", "Next audit"),
    data_table.column("last_visit", "Last visit", cell_class: "wide-only"),
    data_table.column("points", "Points"),
    data_table.column("repeats", "Repeats"),
    data_table.column("open_findings", "Still open"),
  ]
  live table = data_table.table(rows, row => row.id, @columns, default_sort: "due")

  <DataTable table={@table} label="Factories">
    view cell(row, field) {
      match field {
        "name" => <a class="row-link" href="/factories/{row.id}">{row.name}</a>
        "due" => <DueCell row={row}/>
        "last_visit" => "{row.last_visit.map(day => locale.date(day)) else ""}"
        else => "{@table.cell_text(row, field)}"
      }
    }
  </DataTable>
}

view DueCell(row: ScheduleRow) {
  if row.due is some(due) {
    <span class="due-day">{locale.date(due)}</span>
    " "
    <DueBadge due={due} today={row.today}/>
  } else if row.is_retired {
    <span class="muted">"No longer audited"</span>
  } else {
    <span class="badge primary">"Needs a first visit"</span>
  }
}

view WaitingRow(fix: WaitingFix) {
  <li>
    <div>
      <a href={labels.finding_link(fix.factory_id, fix.line)}>
        "{fix.line.topic.title} at {fix.factory_name}"
      </a>
      <p class="excerpt">{fix.text}</p>
      <small>"Sent {locale.date(fix.sent_on)}"</small>
    </div>
    <RatingBadge line={fix.line}/>
  </li>
}

view OverdueRow(finding: OverdueFinding) {
  <li>
    <div>
      <a href={labels.finding_link(finding.factory_id, finding.line)}>
        "{finding.line.topic.title} at {finding.factory_name}"
      </a>
      <DeadlineLabel deadline={finding.deadline} today={finding.today}/>
    </div>
    <RatingBadge line={finding.line}/>
  </li>
}
