// The words and badges that several screens share.
import icons { Icon }
import locale
import time { Date }
import ../../share/deadlines { Deadline }
import ../../share/scoring { Line }
import ../../src/history { Status }

pub fn points_text(points: Int) -> Text { points.with_noun("point", "points") }

pub fn fixes_text(fixes: Int) -> Text { fixes.with_noun("fix", "fixes") }

pub fn days_text(days: Int) -> Text { days.with_noun("day", "days") }

pub fn weeks_text(weeks: Int) -> Text { weeks.with_noun("week", "weeks") }

pub fn time_left(due: Date, today: Date) -> Text {
  days = time.days_between(today, due)
  if days < 0 { return "{days_text(-days)} overdue" }
  if days == 0 { return "Due today" }
  if days < 60 { "In {days_text(days)}" } else { "In {weeks_text(days / 7)}" }
}

pub fn finding_link(factory_id: Str, line: Line) -> Href {
  "/factories/{factory_id}/findings/{line.raised_at}/{line.topic.name}"
}

pub view RatingBadge(line: Line) {
  <span class="badge rating {line.rating().name}">
    if line.repeat_of is none {
      {line.rating().title}
    } else {
      <Icon name={icons.rotate_ccw}/>
      "{line.rating().title} repeat"
    }
  </span>
}

pub view StatusLabel(status: Status) {
  <span class="status {tone(status)}">{status.title}</span>
}

table tone(status: Status) -> Literal {
  :needs_fix => "warning"
  :in_review => "primary"
  :returned  => "danger"
  :fixed     => "success"
}

pub view DueBadge(due: Date, today: Date) {
  live days = time.days_between(today, due)

  <span class="badge" class.danger={@days < 0} class.warning={0 <= @days <= 30}>
    {time_left(due, today)}
  </span>
}

pub view DeadlineLabel(deadline: Deadline, today: Date) {
  live overdue = deadline.days_overdue(today)
  live left = time.days_between(today, deadline.day)

  <p class="row deadline">
    <span>"Deadline {locale.date(deadline.day)}"</span>
    if @overdue > 0 {
      <span class="badge danger">"{days_text(@overdue)} overdue"</span>
    } else if @left < 0 {
      <span class="badge">"Fix sent in time"</span>
    } else {
      <span class="badge" class.warning={deadline.is_near(today)}>
        if @left == 0 { "Due today" } else { "{days_text(@left)} left" }
      </span>
    }
  </p>
}

pub view NoAuditDue() {
  <p class="alert">"This factory is no longer audited, so no visit is due."</p>
}
