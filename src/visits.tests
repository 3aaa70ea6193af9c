import calls { ExportCall }
import tasks
import server/scenarios { TestClient, kill, start, wait }
import ../share/ratings { Severity }
import ../share/schedule { day }
import ../share/topics { Topic }
import ./account { signed_in }
import ./factories { add_factory }
import ./main { play }
import ./people { contact_at, invited }
import ./records { Details }
import ./reports

with scenarios

// The call that records a visit, from a screen that's up to date now.
fn recording(
  auditor: TestClient,
  factory_id: Str,
  on: Str,
  found: [(Topic, Severity)],
  note: Str = "As seen on the floor.",
) -> ExportCall<VisitNumber> {
  past = auditor.send(Server.visits.blank_form(factory_id)).past
  checks = found.map(((topic, severity)) => Check { topic, severity, note })
  Server.visits.record(factory_id, Seen.of(past), Checklist { day: day(on), checks })
}

pub fn record_visit(
  auditor: TestClient,
  factory_id: Str,
  on: Str,
  found: [(Topic, Severity)],
  note: Str = "As seen on the floor.",
) {
  _ = auditor.send(recording(auditor, factory_id, on, found, note: note))
}

// How each finding counted at a visit, as in "fire major, from visit 1".
pub fn scored(reader: TestClient, factory_id: Str, number: Int) -> List<Text> {
  lines = reader.send(Server.reports.one(factory_id, number)).lines
  lines.map(line => "{line.topic.name} {line.rating().name}, from visit {line.raised_at}")
}

// The admin, and a factory that has had no visits.
pub fn auditor_and_mill() -> (TestClient, Text) {
  auditor = signed_in("admin")
  (copy auditor, add_factory(auditor, "Douro Mills"))
}

test "open findings are carried from visit to visit, each once and at its worst" {
  play(() => {
    (auditor, mill) = auditor_and_mill()
    record_visit(auditor, mill, "2026-09-01", [(:wages, :minor), (:fire, :minor)])
    record_visit(auditor, mill, "2026-12-01", [(:fire, :major), (:hours, :minor)])
    record_visit(auditor, mill, "2027-03-01", [])

    ann = contact_at(mill, "ann")
    expect scored(ann, mill, 1) == ["fire minor, from visit 1", "wages minor, from visit 1"]
    expect scored(ann, mill, each(2, 3))
      == ["fire major, from visit 1", "hours minor, from visit 2", "wages minor, from visit 1"]
  })
}

test "a visit has to come after the last one, and can't be in the future" {
  play(() => {
    (auditor, mill) = auditor_and_mill()
    record_visit(auditor, mill, "2027-02-01", [])
    expect record_visit(auditor, mill, each("2027-01-31", "2027-02-01"), []) fails e
      and e.message == "Choose a day after the last visit, which was on 2027-02-01."
    expect record_visit(auditor, mill, "2027-03-02", []) fails e
      and e.message == "That day hasn't come yet at this factory."
  })
}

test "today is the factory's own day" {
  play(() => {
    (auditor, porto) = auditor_and_mill()
    details = Details { name: "Saigon Shoes", place: "Vietnam", time_zone: "Asia/Ho_Chi_Minh" }
    saigon = auditor.send(Server.factories.add(details))
    wait(9h)
    record_visit(auditor, saigon, "2027-03-02", [])
    expect record_visit(auditor, porto, "2027-03-02", []) fails e and e.kind is :invalid
  })
}

test "a finding needs a description, and a topic gets only one" {
  play(() => {
    (auditor, mill) = auditor_and_mill()
    expect record_visit(auditor, mill, "2027-03-01", [(:fire, :minor)], note: " ") fails e
      and e.message == "Say what you saw, so that it can be fixed."
    expect record_visit(auditor, mill, "2027-03-01", [(:fire, :minor), (:fire, :major)]) fails e
      and e.message == "Fire safety is listed twice. A topic gets one finding."
  })
}

test "a factory can't record a visit, or read another's" {
  play(() => {
    (auditor, mill) = auditor_and_mill()
    record_visit(auditor, mill, "2027-02-01", [(:fire, :major)])
    clean_visit = recording(auditor, mill, "2027-03-01", [])
    expect contact_at(mill, "ann").send(clean_visit) fails e and e.kind is :forbidden

    bo = contact_at(add_factory(auditor, "Forge"), "bo")
    expect scored(bo, each(mill, "no-such-id"), 1) fails e
      and e.message == "We can't find that factory."
    expect scored(auditor, mill, each(0, 2)) fails e and e.message == "We can't find that visit."
  })
}

test "of two auditors who record a visit at once, one is told that things have changed" {
  play(() => {
    simulate(only: [], () => {
      (first, mill) = auditor_and_mill()
      auditors = [first, invited("ines", :auditor).0]
      saves = ["2027-02-28", "2027-03-01"].map(on => recording(auditors[0], mill, on, []))
      replies = tasks.map_index(2, i => auditors[i].post_call(saves[i]))
      expect replies.count(reply => reply.status() == 200) == 1
      expect replies.count(reply => reply.contains("have changed since you began")) == 1
    })
  })
}

test "a visit is recorded once, even if it's sent again after the server is killed" {
  play(() => {
    (auditor, mill) = auditor_and_mill()
    save = recording(auditor, mill, "2027-03-01", [(:fire, :major)])
    same_call = auditor.with_header("idempotency-key", "visit")
    expect same_call.send(save) == 1
    kill()
    start([])
    expect same_call.send(save) == 1
    expect auditor.send(Server.reports.one(mill, 1)).is_latest
  })
}
