import tasks
import test_tabs { BrowserTab, css }
import server/scenarios { kill, start, wait }
import ../share/ratings { Severity }
import ../share/schedule { day }
import ../share/topics { Topic }
import ./examples { Example, example }
import ./factories
import ./helpers {
  add_factory, ann, auditor, auditor_and_mill, contact_at, decide_on, filled_in, fix, go_to,
  invited, mill_with_finding, record_visit, recording, scored, visited_kiln,
}
import ./main { play }
import ./records { Details }
import ./reports

with scenarios

test "open findings are carried from visit to visit, each once and at its worst" {
  play(() => {
    (auditor, mill) = auditor_and_mill()
    record_visit(auditor, mill, "2026-09-01", [(:wages, :minor), (:fire, :minor)])
    record_visit(auditor, mill, "2026-12-01", [(:fire, :major), (:hours, :minor)])
    record_visit(auditor, mill, "2027-03-01", [])

    ann = contact_at(mill, "ann")
    expect scored(ann, mill, 1) == ["fire minor, from visit 1", "wages minor, from visit 1"]
    expect scored(ann, mill, each(2, 3))
      == ["fire major, from visit 1", "hours minor, from visit 2", "wages minor, from visit 1"]
  })
}

test "a visit has to come after the last one, and can't be in the future" {
  play(() => {
    (auditor, mill) = auditor_and_mill()
    record_visit(auditor, mill, "2027-02-01", [])
    expect record_visit(auditor, mill, each("2027-01-31", "2027-02-01"), []) fails e
      and e.message == "Choose a day after the last visit, which was on 2027-02-01."
    expect record_visit(auditor, mill, "2027-03-02", []) fails e
      and e.message == "That day hasn't come yet at this factory."
  })
}

test "today is the factory's own day" {
  play(() => {
    (auditor, porto) = auditor_and_mill()
    details = Details { name: "Saigon Shoes", place: "Vietnam", time_zone: "Asia/Ho_Chi_Minh" }
    saigon = auditor.send(Server.factories.add(details))
    wait(9h)
    record_visit(auditor, saigon, "2027-03-02", [])
    expect record_visit(auditor, porto, "2027-03-02", []) fails e and e.kind is :invalid
  })
}

test "a finding needs a description, and a topic gets only one" {
  play(() => {
    (auditor, mill) = auditor_and_mill()
    expect record_visit(auditor, mill, "2027-03-01", [(:fire, :minor)], note: " ") fails e
      and e.message == "Say what you saw, so that it can be fixed."
    expect record_visit(auditor, mill, "2027-03-01", [(:fire, :minor), (:fire, :major)]) fails e
      and e.message == "Fire safety is listed twice. A topic gets one finding."
  })
}

test "a factory can't record a visit, or read another's" {
  play(() => {
    (auditor, mill) = auditor_and_mill()
    record_visit(auditor, mill, "2027-02-01", [(:fire, :major)])
    clean_visit = recording(auditor, mill, filled_in("2027-03-01", []))
    expect contact_at(mill, "ann").send(clean_visit) fails e and e.kind is :forbidden

    bo = contact_at(add_factory(auditor, "Forge"), "bo")
    expect scored(bo, each(mill, "no-such-id"), 1) fails e
      and e.message == "We can't find that factory."
    expect scored(auditor, mill, each(0, 2)) fails e and e.message == "We can't find that visit."
  })
}

test "of two auditors who record a visit at once, one is told that things have changed" {
  play(() => {
    (first, mill) = auditor_and_mill()
    auditors = [first, invited("ines", :auditor).0]
    saves = ["2027-02-28", "2027-03-01"].map(on => recording(auditors[0], mill, filled_in(on, [])))
    replies = simulate(only: [], () => tasks.map_index(2, i => auditors[i].post_call(saves[i])))
    expect replies.count(reply => reply.status() == 200) == 1
    expect replies.count(reply => reply.contains("have changed since you began")) == 1
  })
}

test "a visit is recorded once, even if it's sent again after the server is killed" {
  play(() => {
    (auditor, mill) = auditor_and_mill()
    save = recording(auditor, mill, filled_in("2027-03-01", [(:fire, :major)]))
    same_call = auditor.with_header("idempotency-key", "visit")
    expect same_call.send(save) == 1
    kill()
    start([])
    expect same_call.send(save) == 1
    expect auditor.send(Server.reports.one(mill, 1)).is_latest
  })
}

// ## Through the page

test "the form shows how each topic will count, and the report agrees" with test_tabs {
  play(() => {
    Example { ines, mill, .. } = example()
    decide_on(ines, mill, 2, :fire, :accepted)
    tab = ines.open_tab("/factories/{mill}")
    tab.click("Record a visit")
    expect tab.value("Day of the visit") == "2027-03-21"
    expect tab.texts(css(".history")) == [
      "Fixed on Mar 21, 2027. A finding here would be a repeat.",
      "Still open from visit 2, and rated major. It counts once.",
      "Still open from visit 2, and rated major. It counts once.",
      "Still open from visit 1, and rated minor. It counts once.",
      "Fixed on Mar 1, 2027. A finding here would be a repeat.",
    ]
    expect tab.texts(css(".last-note")) == [
      "Last seen: Carding machine 4 runs with no belt guard.",
      "Last seen: Solvent is kept in unmarked water bottles.",
      "Last seen: Packers worked nine days in a row in May.",
    ]

    // Machines, chemicals and hours are open for 7 points, and a minor fire repeat adds 3.
    expect tab.has_text(css(".preview"), "With 7 points")
    tab.click("Fire safety: Minor")
    tab.type("Fire safety: what you saw", "The barrier has been moved.")
    tab.click("Wages: Major")
    expect tab.has_text(css(".preview"), "With 13 points")
    tab.click("Wages: None")
    expect tab.texts(css(".due")) == ["October 31, 2027"]

    tab.click("Save the visit")
    expect tab.address() == "/factories/{mill}/visits/3"
    expect tab.texts(css(".due")) == ["October 31, 2027"]
    expect tab.texts(css(".breakdown a"))
      == ["Fire safety", "Machine guarding", "Chemicals", "Working hours"]
    expect tab.texts(css(".breakdown .points")) == ["3 points", "3 points", "3 points", "1 point"]
    expect tab.texts(css(".breakdown p")) == ["The barrier has been moved."]
  })
}

// A topic's badge, how it stands, and what was last written about it.
fn shown_under(tab: BrowserTab, topic: Topic) -> List<Text> {
  tab.texts(css("[aria-label='{topic.title}'] :is(.badge, .history, .last-note)"))
}

test "the form has each open finding's last words, and the rating on its badge" with test_tabs {
  play(() => {
    kiln = visited_kiln()
    go_to("03-10")
    fix(ann(), kiln, 1, :fire)
    decide_on(auditor(), kiln, 1, :fire, :accepted)
    go_to("06-01")
    checks: List<Check> = [
      Check { topic: :fire, severity: :major, note: "Pallets block the east exit." },
      Check { topic: :wages, severity: :minor, note: "May's payslips are late too." },
    ]

    filled = Checklist { day: day("2027-06-01"), checks }
    _ = auditor().send(recording(auditor(), kiln, filled))

    go_to("06-02")
    tab = auditor().open_tab("/factories/{kiln}/new-visit")
    expect shown_under(tab, :fire) == [
      "Critical repeat",
      "Still open from visit 2, and rated critical. It counts once.",
      "Last seen: Pallets block the east exit.",
    ]
    expect shown_under(tab, :wages) == [
      "Minor",
      "Still open from visit 1, and rated minor. It counts once.",
      "Last seen: May's payslips are late too.",
    ]

    tab.click("Wages: Major")
    expect shown_under(tab, :wages)[..2]
      == ["Major", "Still open from visit 1, and rated major. It counts once."]

    // A correction goes by the visits before its own, when fire had been fixed.
    tab.visit("/factories/{kiln}/visits/2/correct")
    expect tab.texts(css(".last-note")) == ["Last seen: As seen on the floor."]
    expect shown_under(tab, :wages).last() == "Last seen: As seen on the floor."
  })
}

const raised_from_minor =
  "It was raised from minor as a repeat. Minor keeps it as it is, and Major makes it critical."

test "the form says how to keep a major repeat as it is" with test_tabs {
  (choice, points, due) = each(
    ("Minor", "With 6 points", "December 25, 2027"),
    ("Major", "With 9 points", "November 13, 2027"),
  )
  play(() => {
    kiln = visited_kiln()
    go_to("03-02")
    fix(ann(), kiln, 1, :wages)
    decide_on(auditor(), kiln, 1, :wages, :accepted)
    go_to("03-10")
    record_visit(auditor(), kiln, "2027-03-10", [(:wages, :minor)])

    go_to("03-20")
    tab = auditor().open_tab("/factories/{kiln}/new-visit")
    expect shown_under(tab, :wages)[1]
      == "Still open from visit 2, and rated major. It counts once."
    expect tab.has_text(css("[aria-label=Wages]"), raised_from_minor)
    expect not tab.has_text(css("[aria-label='Fire safety']"), "raised from")
    tab.click("Wages: {choice}")
    tab.type("Wages: what you saw", "Payslips are still late.")
    expect tab.has_text(css(".preview"), points) and tab.texts(css(".due")) == [due]
    tab.click("Save the visit")
    expect tab.texts(css(".due")) == [due]

    tab.click("Correct")
    expect tab.has_text(css("[aria-label=Wages]"), raised_from_minor)
  })
}

// Why a finding is still open at the visit whose form is shown.
type StillOpen = unanswered | accepted_after_the_day | accepted_after_saving

test "agreeing with the form about an open finding costs no points, unless it warns"
    with test_tabs {
  (severity, is_repeat) = (each(Severity.all), each(false, true))
  (path, reason) = each(
    ("new-visit", StillOpen.unanswered),
    ("new-visit", StillOpen.accepted_after_the_day),
    ("visits/3/correct", StillOpen.unanswered),
    ("visits/3/correct", StillOpen.accepted_after_saving),
  )

  play(() => {
    (auditor, ann, mill) = mill_with_finding()
    fix(ann, mill, 1, :fire)
    decide_on(auditor, mill, 1, :fire, :accepted)
    topic: Topic = if is_repeat { :fire } else { :wages }
    record_visit(auditor, mill, "2027-03-01", [(topic, severity)])
    go_to("03-03")
    if path != "new-visit" { record_visit(auditor, mill, "2027-03-03", []) }
    if reason is not :unanswered {
      fix(ann, mill, 2, topic)
      decide_on(auditor, mill, 2, topic, :accepted)
    }

    tab = auditor.open_tab("/factories/{mill}/{path}")
    if reason is :accepted_after_the_day { tab.type("Day of the visit", "2027-03-02") }
    is_warned = tab.has_text(css("[aria-label='{topic.title}']"), raised_from_minor)
    badge = shown_under(tab, topic)[0]
    tab.click("{topic.title}: Minor")
    expect shown_under(tab, topic)[0] == badge
    if not badge.starts_with("Minor") { tab.click("{topic.title}: Major") }
    expect shown_under(tab, topic)[0] == if is_warned { "Critical repeat" } else { badge }
    expect not (is_warned and badge == "Critical repeat")
  })
}

test "a half-filled visit outlasts a reload, and a mistake in it is explained" with test_tabs {
  play(() => {
    (auditor, mill) = auditor_and_mill()
    tab = auditor.open_tab("/factories/{mill}/new-visit")
    tab.click("Fire safety: Major")
    tab.type("Fire safety: what you saw", "No alarm.")
    tab.click("Wages: Minor")
    wait(5s)
    tab.reload()
    expect tab.value("Fire safety: what you saw") == "No alarm."

    tab.click("Save the visit")
    expect tab.has_text(css("[aria-label=Wages]"), "Say what you saw, so that it can be fixed.")
    tab.type("Wages: what you saw", "No payslips.")
    tab.click("Save the visit")
    expect scored(auditor, mill, 1) == ["fire major, from visit 1", "wages minor, from visit 1"]

    tab.visit("/factories/{mill}/new-visit")
    expect tab.attribute("Fire safety: None", "aria-pressed") == "true"
  })
}

test "a fix that's accepted while the form is open stops the first save" with test_tabs {
  play(() => {
    (auditor, ann, mill) = mill_with_finding()
    fix(ann, mill, 1, :fire)
    tab = auditor.open_tab("/factories/{mill}/new-visit")
    tab.click("Fire safety: Major")
    tab.type("Fire safety: what you saw", "It's locked now.")
    decide_on(invited("ines", :auditor).0, mill, 1, :fire, :accepted)
    tab.click("Save the visit")
    expect tab.has_text(css("body"), "changed") and tab.has_text(css(".preview"), "With 6 points")
    tab.click("Save the visit")
    expect scored(ann, mill, 2) == ["fire critical, from visit 2"]
  })
}

test "the form points to a fix that's waiting, and keeps what was typed meanwhile" with test_tabs {
  play(() => {
    (auditor, ann, mill) = mill_with_finding()
    fix(ann, mill, 1, :fire)
    tab = auditor.open_tab("/factories/{mill}/new-visit")
    tab.click("Wages: Major")
    tab.type("Wages: what you saw", "No payslips.")
    tab.click("A fix for Fire safety")
    tab.click("Accept fix")
    tab.click("Accept")
    tab.back()
    expect tab.value("Wages: what you saw") == "No payslips."
    expect tab.has_text(css(".preview"), "With 3 points")
      and not tab.is_visible("A fix for Fire safety")
  })
}

test "the form scores a visit that's written up late as things stood on its day" with test_tabs {
  play(() => {
    (auditor, ann, mill) = mill_with_finding()
    fix(ann, mill, 1, :fire)
    decide_on(auditor, mill, 1, :fire, :accepted)
    tab = auditor.open_tab("/factories/{mill}/new-visit")
    tab.click("Fire safety: Minor")
    expect tab.has_text(css(".preview"), "With 3 points")
    expect tab.count(css(".last-note")) == 0
    tab.type("Day of the visit", "2027-02-26")
    expect tab.texts(css(".last-note")) == ["Last seen: An exit is blocked."]
    expect tab.has_text(css(".preview"), "With 1 point,")
    expect tab.has_text(css(".history"), "since its fix was accepted on Mar 1, 2027")
  })
}

test "a note that stops the save is shown, even if its topic is back at None" with test_tabs {
  play(() => {
    (auditor, mill) = auditor_and_mill()
    tab = auditor.open_tab("/factories/{mill}/new-visit")
    tab.click("Fire safety: Major")
    tab.paste("Fire safety: what you saw", "x".repeat(2_001))
    tab.click("Fire safety: None")
    tab.click("Save the visit")
    expect tab.has_text(css("[aria-label='Fire safety']"), "Keep this to 2,000 characters.")
  })
}

test "whatever a topic has, its visit is saved or can be mended at that topic" with test_tabs {
  (note, choice) = (each("", "No payslips.", "x".repeat(2_001)), each("None", "Minor", "Major"))
  play(() => {
    (auditor, mill) = auditor_and_mill()
    tab = auditor.open_tab("/factories/{mill}/new-visit")
    tab.click("Wages: Minor")
    tab.paste("Wages: what you saw", note)
    tab.click("Wages: {choice}")
    tab.click("Save the visit")
    if note.size > 2_000 or (note == "" and choice != "None") {
      expect tab.attribute("Wages: what you saw", "aria-invalid") == "true"
      tab.type("Wages: what you saw", "No payslips.")
      tab.click("Save the visit")
    }

    expect scored(auditor, mill, 1)
      == if choice == "None" { [] } else { ["wages {choice.lower_ascii()}, from visit 1"] }
  })
}
