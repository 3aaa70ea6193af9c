// A row for every topic, and beside them the score that the visit would get.
import editing { Draft }
import locale
import time { Date }
import ../../share/checklist { Check, Checklist }
import ../../share/ratings { Severity }
import ../../share/schedule { VisitDay }
import ../../share/scoring { Line, Past }
import ../../share/topics { Topic }
import ../../src/visits { VisitForm }
import ./explanation { OnlyByPoints, Working, YearBar }
import ./labels { NoAuditDue, RatingBadge, points_text }
import ./layout { Field }

// `children` are the form's buttons.
pub view ChecklistFields(edit draft: Draft<Checklist>, sheet: VisitForm, children: view()) {
  live day = @draft.day.value() else sheet.today
  live chosen = @draft.checks.filter_map(row => {
    Check { topic: try row.topic.value(), severity: row.severity.value() }
  })

  live lines = sheet.past.score(@day, checklist.severities(@chosen))

  <div class="panels">
    <div class="stack">
      <div class="day">
        <Field
          label="Day of the visit"
          type="date"
          max="{sheet.today}"
          value={edit @draft.day}
          required
        />
        if sheet.past.visit_days.last() is some(last) {
          <small class="muted">"It has to be after the last visit, on {locale.date(last)}."</small>
        }
      </div>
      <div>
        for i, row in @draft.checks {
          topic = row.topic.value() else continue
          line = @lines.first_where(it => it.topic == topic)
          <TopicRow
            check={edit @draft.checks[i]}
            topic={topic}
            warning={warning(sheet.past, topic, @day, line)}
            is_raised_from_minor={is_raised_from_minor(sheet.past, topic, @day)}
            last_note={last_note(sheet, topic, @day)}
            line={line}
          />
        }
      </div>
      <div>
        <label>
          "Summary (optional)" <textarea rows="3" value={edit @draft.summary}></textarea>
        </label>
      </div>
    </div>
    <aside class="card stack preview">
      if sheet.is_retired {
        <NoAuditDue/>
      } else if VisitDay.of(@day) is some(visited) {
        <Preview visited={visited} lines={@lines}/>
      }
      <div class="row">children()</div>
    </aside>
  </div>
}

// What the auditor should know about a topic before they look at it. `line` is what its badge
// shows.
fn warning(past: Past, topic: Topic, day: Date, line: Line?) -> Text? {
  if past.open_finding(topic, day) is some(open) and line is some(counted) {
    if open.fix.accepted() is some(fix) {
      if fix.accepted_on <= day {
        return "Still open at this visit, which was saved before its fix was accepted. It counts once."
      }

      return "Still open on this day, since its fix was accepted on {locale.date(fix.accepted_on)}. It counts once."
    }

    return "Still open from visit {open.line.raised_at}, and rated {counted.rating().name}. It counts once."
  }

  fix = try past.watched_finding(topic, day)?.fix.accepted()
  if day < fix.accepted_on {
    return "Counts as fixed, since its fix was sent on {locale.date(fix.sent_on)} and has been accepted. A finding here would be a repeat."
  }

  "Fixed on {locale.date(fix.accepted_on)}. A finding here would be a repeat."
}

// Such a finding is called major, but the button that agrees with that is Minor.
fn is_raised_from_minor(past: Past, topic: Topic, day: Date) -> Bool {
  open = past.open_finding(topic, day) else return false
  open.line.severity is :minor and open.line.repeat_of is not none
}

fn last_note(sheet: VisitForm, topic: Topic, day: Date) -> Text? {
  open = try sheet.past.open_finding(topic, day)
  sheet.last_notes.first_where(note => note.line == open.line)?.text
}

table Choice | title: Str | severity: Severity? {
  nothing    | "None"     | none
  minor      | "Minor"    | :minor
  major      | "Major"    | :major
}

view TopicRow(
  edit check: Draft<Check>,
  topic: Topic,
  warning: Text?,
  is_raised_from_minor: Bool,
  last_note: Text?,
  line: Line?,
) {
  var is_typing = false  // since a rating was last chosen

  <div class="topic" role="group" aria-label={topic.title}>
    <div class="name">
      <p class="row">
        <strong>{topic.title}</strong>
        if line is some(counted) { <RatingBadge line={counted}/> }
      </p>
      <small class="muted">{topic.covers}</small>
      if warning is some(text) { <small class="history">{text}</small> }
      if is_raised_from_minor {
        <small class="advice">
          "It was raised from minor as a repeat. Minor keeps it as it is, and Major makes it critical."
        </small>
      }
    </div>
    <div class="segmented" form-part={edit @check.severity}>
      for choice in Choice.all {
        <button
          type="button"
          class={choice.name}
          aria-label="{topic.title}: {choice.title}"
          aria-pressed={@check.severity.value() == choice.severity}
          on.click={
            @check.severity.set(choice.severity)
            @is_typing = false
          }
        >
          {choice.title}
        </button>
      }
    </div>
    if last_note is some(text) {
      <p class="last-note written"><span class="muted">"Last seen: "</span>{text}</p>
    }
    // Even at None, a note that's too long stops the save. So it stays until it has been mended.
    if @check.severity.value() is not none or @check.note.value() is none or @is_typing {
      <div class="note">
        <textarea
          aria-label="{topic.title}: what you saw"
          placeholder="What did you see, and where?"
          rows="2"
          value={edit @check.note}
          on.input={@is_typing = true}
        ></textarea>
      </div>
    }
  </div>
}

view Preview(visited: VisitDay, lines: List<Line>) {
  live points = scoring.points(lines)

  <div>
    <h2 class="eyebrow">"With {points_text(@points)}, the next audit is due"</h2>
    <strong class="due">{locale.date(schedule.due_day(visited, @points), :long)}</strong>
  </div>
  <OnlyByPoints/>
  <YearBar visited={visited} lines={lines}/>
  <Working visited={visited} lines={lines}/>
}
