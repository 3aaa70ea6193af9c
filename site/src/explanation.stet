// Shows how a visit's findings set the day of the next audit.
import icons { Icon }
import locale
import ../../share/schedule { VisitDay, longest_weeks, shortest_weeks, weeks_per_point }
import ../../share/scoring { Line, VisitNumber }
import ../../src/records { Observation }
import ./labels { RatingBadge, points_text, weeks_text }

// A year, drawn from the visit onward. Each finding takes its share off the far end.
pub view YearBar(visited: VisitDay, lines: List<Line>) {
  live weeks = schedule.weeks_until_due(scoring.points(lines))

  <figure class="year">
    <div class="bar" role="img" aria-label="{@weeks} of {longest_weeks} weeks are left">
      <div class="left" style.width="{@weeks * 100 / longest_weeks}%">"{@weeks} wk"</div>
      for line in heaviest_first(lines) {
        <div
          class="taken {line.rating().name}"
          class.repeat={line.repeat_of is not none}
          style.flex-grow={line.points()}
          title="{line.topic.title}: {points_text(line.points())}"
        ></div>
      }
    </div>
    <figcaption>
      <span>"Visited {locale.date(visited)}"</span>
      <span>"With no findings, {locale.date(schedule.due_day(visited, 0))}"</span>
    </figcaption>
  </figure>
}

fn heaviest_first(lines: [Line]) -> List<Line> { lines.sorted_by(line => -line.points()) }

// The sum, and what the repeats have added to it. An overdue finding could set the audit's day with
// or without them, so then they're only said to move the points' day.
pub view Working(visited: VisitDay, lines: List<Line>, has_overdue: Bool = false) {
  live points = scoring.points(lines)
  live plain_points = scoring.points_without_repeats(lines)
  live weeks_lost = schedule.weeks_until_due(@plain_points) - schedule.weeks_until_due(@points)

  <p class="working">{working(@points)}</p>
  if @weeks_lost > 0 {
    without = locale.date(schedule.due_day(visited, @plain_points))
    <p class="alert warning repeats">
      <Icon name={icons.rotate_ccw}/>
      <span>
        if has_overdue {
          "Problems that came back brought the points' day forward by {weeks_text(@weeks_lost)}. Without them, the points would give {without}."
        } else {
          "Problems that came back brought this audit forward by {weeks_text(@weeks_lost)}. Without them, it would be due on {without}."
        }
      </span>
    </p>
  }
}

fn working(points: Size) -> Text {
  if points == 0 {
    return "No findings count, which earns the full {longest_weeks} weeks."
  }

  weeks_off = points * weeks_per_point
  sum = "At {weeks_per_point} weeks a point, {points_text(points)} would take {weeks_off} weeks off {longest_weeks}"
  if longest_weeks - weeks_off < shortest_weeks {
    return "{sum}, but there are always at least {shortest_weeks} weeks between audits."
  }

  "{points_text(points)} at {weeks_per_point} weeks each: {longest_weeks} − {weeks_off} = {schedule.weeks_until_due(points)} weeks after the visit."
}

// Why a finding counts as it does at the visit with this number.
fn reason(line: Line, number: VisitNumber) -> Text {
  if line.raised_at != number {
    return "Still open from visit {line.raised_at}, and counted once"
  }

  earlier = line.repeat_of else return "New at this visit"
  "Raised from {line.severity.name}: found at visit {earlier}, fixed, and back again"
}

// With `observations`, this also quotes what the auditor saw.
pub view Breakdown(
  factory_id: Str,
  number: VisitNumber,
  lines: List<Line>,
  observations: List<Observation> = [],
) {
  <ul class="list breakdown" aria-label="Points">
    for line in heaviest_first(lines) {
      <li>
        <a href={labels.finding_link(factory_id, line)}>{line.topic.title}</a>
        <RatingBadge line={line}/>
        <span class="points number">{points_text(line.points())}</span>
        if observations.first_where(it => it.topic == line.topic) is some(seen) {
          <p class="written">{seen.note}</p>
        }
        <small class="muted">{reason(line, number)}</small>
      </li>
    }
  </ul>
}

// For a screen that shows what one visit's points give.
pub view OnlyByPoints() {
  <small class="muted by-points">
    "This is the day that the points give. An overdue finding can bring the audit sooner, and the factory's page shows when it's due."
  </small>
}
