// One factory: when its next audit is due and why, and what it still has to fix.
import icons { Icon }
import locale
import time { Date }
import ../../share/next_audit { NextAudit, Overdue }
import ../../src/factories { FactoryPage, ListedVisit, ListedWithdrawal, OpenFinding }
import ./explanation { Breakdown, Working, YearBar }
import ./factory_dialogs { EditFactoryDialog }
import ./labels {
  DeadlineLabel, DueBadge, NoAuditDue, RatingBadge, StatusLabel, fixes_text, weeks_text,
}
import ./layout { Shell }
import ./people_dialogs { InviteDialog }
import ./topic_history { TopicHistory, VisitList }

view FactoryScreen(id: Text) at "/factories/{id}" in Shell {
  live factory = await Server.factories.one(id)

  <FactoryView factory={@factory}/>
}

pub view FactoryView(factory: FactoryPage) {
  live contacts = Server.factories.contacts(factory.id)

  <title>{factory.details.name}</title>
  <header>
    <hgroup>
      <h1>{factory.details.name}</h1>
      <p>
        {factory.details.place}
        if @contacts is some(names) and not names.is_empty() { " · {locale.list(names)}" }
      </p>
    </hgroup>
    if factory.is_auditor { <AuditorButtons factory={factory}/> }
  </header>
  if @contacts is some([]) and not factory.details.is_retired {
    <p class="alert">
      "Nobody at this factory can see its findings until you invite a contact, or enable one under People."
    </p>
  }
  if factory.details.is_retired { <NoAuditDue/> }
  if factory.visits.last() is some(latest) {
    <div class="panels standing">
      if factory.next_audit is some(next) {
        <DueDay factory={factory} latest={latest} next={next}/>
      }
      <OpenFindings factory={factory}/>
      if factory.next_audit is some(next) {
        <PointsSum factory={factory} latest={latest} next={next}/>
      }
    </div>
    <TopicHistory factory={factory}/>
    <VisitList factory={factory}/>
  } else {
    <p class="empty">"There hasn't been a visit yet. The first one sets when the next is due."</p>
  }
  if not factory.withdrawals.is_empty() { <Withdrawals entries={factory.withdrawals}/> }
}

view AuditorButtons(factory: FactoryPage) {
  var is_editing = false
  var is_inviting = false

  <div class="row screen-only">
    <button class="ghost" on.click={@is_editing = true}>"Edit"</button>
    <button class="ghost" on.click={@is_inviting = true}>"Invite a contact"</button>
    <a class="button primary" href="/factories/{factory.id}/new-visit">
      <Icon name={icons.plus}/>
      "Record a visit"
    </a>
  </div>
  if @is_inviting {
    <InviteDialog factory_id={factory.id} on.close={@is_inviting = false}/>
  }
  if @is_editing {
    <EditFactoryDialog id={factory.id} details={factory.details} on.close={@is_editing = false}/>
  }
}

view DueDay(factory: FactoryPage, latest: ListedVisit, next: NextAudit) {
  <section class="card stack next-audit" aria-label="Next audit">
    <div>
      <h2 class="eyebrow">"Next audit due"</h2>
      <p class="row">
        <strong class="due">{locale.date(next.due, :long)}</strong>
        <DueBadge due={next.due} today={factory.today}/>
      </p>
    </div>
    if not next.causes.is_empty() {
      <div class="causes">
        for cause in next.causes key cause.line.topic {
          <p>
            <a href={labels.finding_link(factory.id, cause.line)}>{cause.line.topic.title}</a>
            " {why_sooner(cause, latest.day)}"
          </p>
        }
        <p class="muted">"The points alone give {locale.date(next.by_points, :long)}."</p>
      </div>
    }
  </section>
}

fn why_sooner(cause: Overdue, visited: Date) -> Text {
  weeks = weeks_text(next_audit.weeks_when_overdue(cause.line.rating()))
  start = if cause.since < visited { "the latest visit" } else { "that" }
  "has been overdue since {locale.date(cause.since)}, so the audit is due {weeks} after {start}."
}

view PointsSum(factory: FactoryPage, latest: ListedVisit, next: NextAudit) {
  live has_overdue = factory.open_findings.any(it => it.deadline.days_overdue(factory.today) > 0)

  <section class="card stack points-sum" aria-label="The sum of points">
    <h2 class="eyebrow">"The points give {locale.date(next.by_points, :long)}"</h2>
    <YearBar visited={latest.day} lines={latest.lines}/>
    <Working visited={latest.day} lines={latest.lines} has_overdue={@has_overdue}/>
    if not latest.lines.is_empty() {
      <Breakdown factory_id={factory.id} number={latest.number} lines={latest.lines}/>
      <small class="muted">
        "A visit's points don't change. Once a fix is accepted, its finding won't count at the next one."
      </small>
    }
  </section>
}

view OpenFindings(factory: FactoryPage) {
  <section class="stack open-findings" aria-label="Open findings">
    <h2>"Open findings"</h2>
    if factory.open_findings.is_empty() { <p class="empty">"Nothing is left to fix."</p> }
    <ul class="findings">
      for finding in factory.open_findings key finding.line.topic {
        <FindingCard factory_id={factory.id} finding={finding} today={factory.today}/>
      }
    </ul>
  </section>
}

view FindingCard(factory_id: Str, finding: OpenFinding, today: Date) {
  live line = finding.line

  <li class="card finding {@line.rating().name}">
    <div class="row">
      <a href={labels.finding_link(factory_id, @line)} aria-label="Open {@line.topic.title}">
        {@line.topic.title}
      </a>
      <RatingBadge line={@line}/>
    </div>
    <p class="excerpt">{finding.note}</p>
    <DeadlineLabel deadline={finding.deadline} today={today}/>
    <div class="row">
      <StatusLabel status={finding.status}/>
      <small class="muted end">"Found {locale.date(finding.raised_on)}"</small>
    </div>
  </li>
}

view Withdrawals(entries: List<ListedWithdrawal>) {
  <section aria-label="Withdrawn visits">
    <h2>"Withdrawn visits"</h2>
    <p class="muted">"Only auditors and admins see these."</p>
    <ul class="list withdrawals">
      for i, entry in entries.reversed() key i {
        <li>
          <div>
            "The visit of {locale.date(entry.visit_day, :long)}"
            <small>
              "Withdrawn by {entry.admin} on {locale.date(entry.day, :long)} · {fixes_text(entry.fixes_removed)} removed"
            </small>
            <p class="written">{entry.reason}</p>
          </div>
        </li>
      }
    </ul>
  </section>
}
