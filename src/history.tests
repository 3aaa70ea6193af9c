// Plays made-up histories through the real server, and compares each visit with a plain model. The
// model counts visits where the app compares days, and shares none of its code.
import server/scenarios { TestClient, move_clock }
import ../share/ratings { Severity }
import ./findings { decide_on, fix, standing_of }
import ./main { play }
import ./people { contact_at }
import ./visits { auditor_and_mill, record_visit }
import ./overview

type Answer = ignored | sent | returned | accepted

// What's seen on one topic at a visit, and how far an open finding gets before the next.
data Turn { seen: Severity?, answer: Answer }

data OpenFinding { visit: Int, is_major: Bool, is_repeat: Bool }
data Model { open: OpenFinding? = none, visits_since_fix: Int? = none }

// Returns the topic's points at this visit.
fn Model.visit(edit self, number: Int, seen: Severity?) -> Int {
  @visits_since_fix = @visits_since_fix.map(visits => visits + 1)
  if @open is none and seen is not none {
    is_repeat = @visits_since_fix is some(1 | 2)
    @open = OpenFinding { visit: number, is_major: false, is_repeat }
  }

  if edit @open is some(finding) and seen == :major { finding.is_major = true }
  open = @open else return 0
  match (open.is_major, open.is_repeat) {
    (false, false) => 1
    (true, true) => 6
    else => 3
  }
}

fn answer(
  auditor: TestClient,
  contact: TestClient,
  mill: Str,
  visit: Int,
  topic: Topic,
  how: Answer,
) {
  if how is :ignored { return }
  if standing_of(contact, mill, visit, topic).status != :in_review {
    fix(contact, mill, visit, topic)
  }

  if how is :returned { decide_on(auditor, mill, visit, topic, :returned) }
  if how is :accepted { decide_on(auditor, mill, visit, topic, :accepted) }
}

test "every visit's points and due day match the model" (rounds: [[Turn; 3]; 7]) with scenarios {
  set_time_limit(5m)
  topics = [Topic.fire, Topic.wages, Topic.records]
  play(() => {
    (auditor, mill) = auditor_and_mill()
    ann = contact_at(mill, "ann")
    var models = [Model {}, Model {}, Model {}]
    for i, turns in rounds {
      var found = List<(Topic, Severity)>(), points = 0
      for t, turn in turns {
        if turn.seen is some(severity) { found.push((topics[t], severity)) }
        points += models[t].visit(i + 1, turn.seen)
      }

      today = auditor.send(Server.visits.blank_form(mill)).today
      record_visit(auditor, mill, "{today}", found)
      :schedule(whole) = auditor.send(Server.overview.home()) else panic("they're an auditor")
      expect whole.rows[0].points == points
      expect whole.rows[0].due == today.plus_days(364 - 14 * points)

      for t, turn in turns {
        open = copy (models[t].open else continue)
        answer(auditor, ann, mill, open.visit, topics[t], turn.answer)
        if turn.answer is :accepted { models[t] = Model { visits_since_fix: 0 } }
      }

      move_clock(24h)
    }
  })
}
