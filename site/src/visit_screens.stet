// The screens on which an auditor records a visit, or corrects the latest one.
import calls
import drafts
import editing { Draft }
import router
import widgets/dialog
import ../../share/checklist { Check, Checklist }
import ../../share/schedule { VisitDay }
import ../../share/scoring { VisitNumber }
import ../../share/topics { Topic }
import ../../share/visit_stamps
import ../../src/reports { Correctable }
import ../../src/visits
import ./checklist_fields { ChecklistFields }
import ./labels
import ./layout { BackLink, Shell }

view NewVisit(factory_id: Text) at "/factories/{factory_id}/new-visit" in Shell {
  live sheet = await Server.visits.blank_form(factory_id)
  live decision = calls.deciding_on(@sheet.past)
  var draft = Draft<Checklist>.blank().preset((edit new) => {
    if VisitDay.of(@sheet.today) is some(today) { new.day.set(today) }
    new.checks.set(Topic.all.map(topic => Check { topic }))
  })

  <title>"Record a visit to {@sheet.factory_name}"</title>
  <header>
    <hgroup>
      <BackLink factory_id={factory_id} name={@sheet.factory_name}/>
      <h1>"Record visit {@sheet.past.next_number()}"</h1>
    </hgroup>
  </header>
  for line in @sheet.in_review {
    <p class="alert warning">
      <span>
        <a href={labels.finding_link(factory_id, line)}>"A fix for {line.topic.title}"</a>
        " is waiting for review. Its finding counts at this visit unless the fix is accepted before you save. A fix that wasn't sent before the day of the visit also has to be accepted by that day."
      </span>
    </p>
  }
  <form
    class="full"
    edits={edit @draft}
    key={factory_id}
    on.submit={
      number = await Server.visits.record(factory_id, @decision.seen, form)
      router.push("/factories/{factory_id}/visits/{number}")
    }
  >
    <drafts.Autosave name="visit"/>
    <ChecklistFields draft={edit @draft} sheet={@sheet}>
      <button class="primary">"Save the visit"</button>
      <button
        type="button"
        on.click={
          if await confirm_discard() {
            form.reset()
            router.push("/factories/{factory_id}")
          }
        }
      >
        "Cancel"
      </button>
    </ChecklistFields>
  </form>
}

view CorrectVisit(
  factory_id: Text,
  number: VisitNumber,
) at "/factories/{factory_id}/visits/{number}/correct" in Shell {
  live correction = await Server.reports.correction_form(factory_id, number)
  live decision = calls.deciding_on(Correctable {
    past: @correction.form.past,
    recorded_at: @correction.recorded_at,
  })

  var draft = Draft.of(@correction.saved)

  // The form and its draft go by this, so both start afresh if the visit is replaced.
  live stamp = visit_stamps.as_number(@correction.recorded_at)

  // The layout would otherwise list a withdrawn visit's draft as unsaved typing. Only earlier
  // stamps go, since this tab may be behind another that has a draft for the next visit.
  task forget_withdrawn_drafts {
    restart on @stamp

    for other in drafts.all {
      is_here = other.path == "/factories/{factory_id}/visits/{number}/correct"
      if is_here and stamp_of(other) is some(theirs) and theirs < @stamp { drafts.discard(other) }
    }
  }

  <title>"Correct a visit to {@correction.form.factory_name}"</title>
  <header>
    <hgroup>
      <BackLink factory_id={factory_id} name={@correction.form.factory_name}/>
      <h1>"Correct visit {number}"</h1>
    </hgroup>
  </header>
  <form
    class="full"
    edits={edit @draft}
    key={@stamp}
    on.submit={
      await Server.reports.correct(factory_id, @decision.seen, form)
      router.push("/factories/{factory_id}/visits/{number}")
    }
  >
    <drafts.Autosave name="{correction_of}{@stamp}"/>
    <ChecklistFields draft={edit @draft} sheet={@correction.form}>
      <button class="primary">"Save the correction"</button>
      <button
        type="button"
        on.click={
          form.reset()
          router.push("/factories/{factory_id}/visits/{number}")
        }
      >
        "Cancel"
      </button>
    </ChecklistFields>
  </form>
}

// A correction's draft is named by this and its stamp. Changing it would strand the saved drafts.
const correction_of = "correction of "

// Stet doesn't give a draft's name, so this relies on `place` ending in it, which isn't documented.
// If that changed, a withdrawn visit's draft would stay listed, and src/corrections.tests would
// fail.
fn stamp_of(draft: drafts.Summary) -> Int? { draft.place.cut_text(correction_of).1?.to_int() }

fn confirm_discard() -> Bool {
  await dialog.confirm(
    "Discard this visit?",
    accept: "Discard",
    decline: "Keep it",
    is_destructive: true,
  )
}
