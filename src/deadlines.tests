// Deadlines, through the server and the page. The days were worked out by hand, and are in 2027
// unless they say otherwise.
import test_tabs { css }
import time
import server/scenarios { TestClient, move_clock, wait }
import ./account { signed_in }
import ./factories { add_factory }
import ./findings { decide_on, fix }
import ./main { play }
import ./people { contact_at }
import ./visits { record_visit }

with scenarios

// These sign in afresh, since a scene lasts longer than a session. Ann is Kiln's contact.
pub fn auditor() -> TestClient { signed_in("admin") }

pub fn ann() -> TestClient { signed_in("ann") }

// Visit 1, on March 1, finds fire major and wages minor. That's 4 points, which give 2028-01-03.
// Fire's deadline is March 31, and wages' is May 30.
pub fn visited_kiln() -> Text {
  kiln = add_factory(auditor(), "Kiln")
  record_visit(auditor(), kiln, "2027-03-01", [(:fire, :major), (:wages, :minor)])
  _ = contact_at(kiln, "ann")
  kiln
}

// Moves the clock to a day such as "03-31", and a time in UTC.
pub fn go_to(month_and_day: Str, at: Str = "09:00") {
  moment = time.parse("2027-{month_and_day}T{at}:00Z") else panic("that isn't a time")
  move_clock(moment - Clock.now())
}

// Each open finding, as in "fire by 2027-03-31, overdue since 2027-04-01".
pub fn deadlines_at(reader: TestClient, factory_id: Str) -> List<Text> {
  page = reader.send(Server.factories.one(factory_id))
  page.open_findings.map(it => {
    overdue = it.deadline.overdue_since(page.today).map(since => ", overdue since {since}")
    "{it.line.topic.name} by {it.deadline.day}{overdue else ""}"
  })
}

test "each open finding shows its deadline, and the days left or overdue" with test_tabs {
  (today, fire, wages) = each(
    ("03-01", "30 days left", "90 days left"),
    ("03-30", "1 day left", "61 days left"),
    ("03-31", "Due today", "60 days left"),
    ("04-01", "1 day overdue", "59 days left"),
  )

  play(() => {
    _ = visited_kiln()
    go_to(today)
    tab = ann().open_tab("/")
    expect tab.texts(css(".deadline span"))
      == ["Deadline Mar 31, 2027", fire, "Deadline May 30, 2027", wages]
    tab.click("Open Fire safety")
    expect tab.texts(css(".deadline span")) == ["Deadline Mar 31, 2027", fire]
  })
}

test "a finding whose fix was in time says so, and has no deadline once it's fixed" with test_tabs {
  play(() => {
    kiln = visited_kiln()
    go_to("03-31")
    fix(ann(), kiln, 1, :fire)
    go_to("04-05")
    tab = ann().open_tab("/factories/{kiln}/findings/1/fire")
    expect tab.texts(css(".deadline span")) == ["Deadline Mar 31, 2027", "Fix sent in time"]
    decide_on(auditor(), kiln, 1, :fire, :accepted)
    tab.reload()
    expect tab.count(css(".deadline")) == 0
  })
}
