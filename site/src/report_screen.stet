// The report of one visit, which is also fit to print.
import calls
import icons { Icon }
import locale
import router
import widgets/dialog { Dialog }
import widgets/toasts
import ../../share/schedule
import ../../share/scoring { VisitNumber }
import ../../src/records { Reason }
import ../../src/reports { Report }
import ./explanation { Breakdown, OnlyByPoints, Working, YearBar }
import ./labels { NoAuditDue, fixes_text }
import ./layout { BackLink, Shell }

view ReportScreen(
  factory_id: Text,
  number: VisitNumber,
) at "/factories/{factory_id}/visits/{number}" in Shell {
  live report = await Server.reports.one(factory_id, number)

  <title>"Visit {number} to {@report.factory_name}"</title>
  <header>
    <hgroup>
      <BackLink factory_id={factory_id} name={@report.factory_name}/>
      <h1>"Visit {number}"</h1>
      <p>
        "{locale.date(@report.day, :long)} · {@report.auditor}"
        if @report.corrected_by is some(name) { " · Corrected by {name}" }
      </p>
    </hgroup>
    match @report.remedy {
      :correct_or_withdraw => <ChangeButtons report={@report}/>
      :withdraw_answered(fixes) => <WithdrawAnswered report={@report} fixes={fixes}/>
      :ask_an_admin => <small class="muted screen-only">
        "This visit has been answered. If it's a mistake, an admin can withdraw it."
      </small>
      :nothing => {}
    }
  </header>
  <div class="panels">
    <div class="stack">
      if not @report.summary.is_blank() { <p class="written">{@report.summary}</p> }
      if @report.lines.is_empty() { <p class="empty">"Nothing was found at this visit."</p> }
      <Breakdown
        factory_id={factory_id}
        number={number}
        lines={@report.lines}
        observations={@report.observations}
      />
    </div>
    if @report.is_latest and @report.is_retired {
      <NoAuditDue/>
    } else {
      <Outcome report={@report}/>
    }
  </div>
}

view Outcome(report: Report) {
  <aside class="card stack">
    <div>
      <h2 class="eyebrow">
        if report.is_latest {
          "Its points set the next visit for"
        } else {
          "Its points had set the next visit for"
        }
      </h2>
      <strong class="due">
        {locale.date(schedule.due_day(report.day, scoring.points(report.lines)), :long)}
      </strong>
    </div>
    <OnlyByPoints/>
    <YearBar visited={report.day} lines={report.lines}/>
    <Working visited={report.day} lines={report.lines}/>
  </aside>
}

view ChangeButtons(report: Report) {
  live decision = calls.deciding_on(report)

  fn withdraw() {
    is_sure = await dialog.confirm(
      "Withdraw visit {report.number}?",
      detail: "Its report and its new findings are deleted, as if it had never been recorded.",
      accept: "Withdraw it",
      is_destructive: true,
    )
    if not is_sure { return }

    await Server.reports.withdraw(@decision.seen)
    leave_withdrawn(report.factory_id)
  }

  <div class="row screen-only">
    <a class="button" href="/factories/{report.factory_id}/visits/{report.number}/correct">
      <Icon name={icons.pencil}/>
      "Correct"
    </a>
    <button class="ghost" on.click={await withdraw()}>"Withdraw"</button>
  </div>
}

view WithdrawAnswered(report: Report, fixes: Size) {
  live decision = calls.deciding_on(report)
  var is_asking = false

  fn withdraw(reason: Reason) {
    await Server.reports.withdraw_answered(@decision.seen, reason)
    leave_withdrawn(report.factory_id)
  }

  <button class="ghost screen-only" on.click={@is_asking = true}>"Withdraw"</button>
  if @is_asking {
    <Dialog aria-label="Withdraw this visit" on.close={@is_asking = false}>
      <h2>"Withdraw visit {report.number}?"</h2>
      <form on.submit={await withdraw(form)}>
        <p>
          "Its report and its new findings are deleted, as if it had never been recorded. "
          <strong>"{fixes_text(fixes)} will go too"</strong>
          ", with any decisions and photos. This can't be undone."
        </p>
        <div>
          <label>
            "Your reason"
            <textarea name="reason" rows="3" required autofocus></textarea>
          </label>
          <small class="muted">
            "This stays on the factory's page for good. Only auditors and admins see it."
          </small>
        </div>
        <footer>
          <button type="button" on.click={@is_asking = false}>"Cancel"</button>
          <button class="danger">"Withdraw it"</button>
        </footer>
      </form>
    </Dialog>
  }
}

fn leave_withdrawn(factory_id: Str) {
  toasts.show("The visit has been withdrawn.")
  router.replace("/factories/{factory_id}")
}
