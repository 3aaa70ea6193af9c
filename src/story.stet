// Everything that has happened to one finding, in the order of its days.
import time { Date }
import ../share/ratings { Rating }
import ../share/scoring { VisitNumber }
import ./account
import ./history { Finding, History }
import ./records { Factory }
import ./state { Names }

pub type Happening =
  | raised(Rating)
  | seen_again(Rating)
  | carried_over(Rating)
  | fix_sent(attempt: Size, photos: Size)
  | returned
  | accepted
  | extended(until: Date)
  | came_back(VisitNumber)

pub data Event { what: Happening, day: Date, person: Text, text: Text }

pub fn events(names: Names, factory: Factory, so_far: History, finding: Finding) -> List<Event> {
  // The sort is stable, so a day's visit comes before its fixes, and a fix before its review.
  answers = fix_events(names, factory, finding)
  all = visit_events(names, so_far, finding) + with_extensions(names, finding, answers)
  all.sorted_by(event => event.day) + returns(names, so_far, finding)
}

fn visit_events(names: Names, so_far: History, finding: Finding) -> List<Event> {
  (raised_at, topic) = (finding.line.raised_at, finding.line.topic)
  var found = List<Event>()
  for i, visit in so_far.visits {
    line =
      visit.lines.first_where(it => it.raised_at == raised_at and it.topic == topic) else continue
    note = visit.observation(topic)?.note
    what: Happening = if i + 1 == raised_at {
      :raised(line.rating())
    } else if note is none {
      :carried_over(line.rating())
    } else {
      :seen_again(line.rating())
    }

    person = account.name_of(names, visit.auditor_id)
    found.push(Event { what, day: visit.day, person, text: note else "" })
  }

  found
}

fn fix_events(names: Names, factory: Factory, finding: Finding) -> List<Event> {
  var found = List<Event>()
  for i, attempt in finding.attempts {
    found.push(Event {
      what: :fix_sent(i + 1, attempt.fix.photos.size),
      day: attempt.fix.sent_on(factory),
      person: account.name_of(names, attempt.fix.author_id),
      text: attempt.fix.text,
    })

    review = attempt.review else continue
    found.push(Event {
      what: if review.verdict is :accepted { :accepted } else { :returned },
      day: review.day,
      person: account.name_of(names, review.auditor_id),
      text: review.note,
    })
  }

  found
}

// Puts each extension after the fixes and decisions that came before it.
fn with_extensions(names: Names, finding: Finding, take answers: List<Event>) -> List<Event> {
  for earlier, it in finding.extensions {
    person = account.name_of(names, it.auditor_id)
    event = Event { what: :extended(it.until), day: it.day, person, text: it.reason }
    answers.insert(it.answers_before + earlier, event)
  }

  answers
}

// The later finding that repeated this one, if there was one.
fn returns(names: Names, so_far: History, finding: Finding) -> List<Event> {
  repeats = so_far.findings.filter(later => {
    later.line.topic == finding.line.topic and later.line.repeat_of == finding.line.raised_at
  })

  repeats.map(later => Event {
    what: :came_back(later.line.raised_at),
    day: later.raised_on,
    person: account.name_of(names, so_far.visits[later.line.raised_at - 1].auditor_id),
    text: later.first_note,
  })
}
