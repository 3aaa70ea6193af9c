// A factory's whole record: a grid of topics by visits, in which a problem that keeps coming back
// stands out, and a list of the visits.
import fields
import locale
import extra/data_table { Column }
import ../../share/scoring
import ../../share/topics { Topic }
import ../../src/factories { FactoryPage, ListedVisit }
import ./labels { RatingBadge, points_text }

data TopicRow { topic: Topic, title: Text }

TopicRow is fields.Fields

const visits_shown = 6

pub view TopicHistory(factory: FactoryPage) {
  live recent =
    factory.visits[max(0, factory.visits.size - visits_shown)..].map(visit => copy visit)
  live rows = Topic.all
    .filter(topic => factory.watched.has(topic) or @recent.any(visit => counts_at(visit, topic)))
    .map(topic => TopicRow { topic, title: topic.title })
  live columns = grid_columns(@recent)
  live table = data_table.table(@rows, row => row.topic.name, @columns)

  if not @rows.is_empty() {
    <section>
      <h2>"Topic by topic"</h2>
      <data_table.Table table={@table} label="Topics" cards={false} class="pin-first topic-grid">
        view cell(row, field) {
          match field {
            "title" => "{row.title}"
            "next" => <Outlook factory={factory} topic={row.topic}/>
            else => <VisitCell factory={factory} topic={row.topic} number={field.to_int() else 0}/>
          }
        }
      </data_table.Table>
    </section>
  }
}

fn counts_at(visit: ListedVisit, topic: Topic) -> Bool { visit.lines.any(it => it.topic == topic) }

// A visit's column has its number as its field.
fn grid_columns(visits: [ListedVisit]) -> List<Column> {
  var columns: List<Column> = [data_table.column("title", "Topic", sortable: false)]
  for visit in visits {
    label =
      "Visit {visit.number} · {locale.month_name(visit.day.month, short: true)} {visit.day.year}"
    columns.push(data_table.column("{visit.number}", label, has_data: false))
  }

  columns.push(data_table.column("next", "At the next visit", has_data: false))
  columns
}

view VisitCell(factory: FactoryPage, topic: Topic, number: Int) {
  visit = factory.visits.get(number - 1) else return

  if visit.lines.first_where(it => it.topic == topic) is some(line) {
    <a href={labels.finding_link(factory.id, line)}>
      if line.raised_at == number {
        <RatingBadge line={line}/>
      } else {
        <span class="badge rating carried {line.rating().name}">"Still open"</span>
      }
    </a>
  } else {
    <span class="muted">"–"</span>
  }
}

view Outlook(factory: FactoryPage, topic: Topic) {
  if factory.open_findings.any(finding => finding.line.topic == topic) {
    <span class="status warning">"Counts until it's fixed"</span>
  } else if factory.watched.has(topic) {
    <span class="status primary">"Fixed, but would be a repeat"</span>
  } else {
    <span class="status success">"Clean slate"</span>
  }
}

pub view VisitList(factory: FactoryPage) {
  <section>
    <h2>"Visits"</h2>
    <ul class="list visits">
      for visit in factory.visits.reversed() {
        <li>
          <div>
            <a href="/factories/{factory.id}/visits/{visit.number}">"Visit {visit.number}"</a>
            <small>"{locale.date(visit.day, :long)} · {visit.auditor}"</small>
          </div>
          <span class="muted">{visit.lines.size.with_noun("finding", "findings")}</span>
          <span class="points number">{points_text(scoring.points(visit.lines))}</span>
        </li>
      }
    </ul>
  </section>
}
