// Deadlines, through the server and the page. The days were worked out by hand, and are in 2027
// unless they say otherwise.
import test_tabs { css }
import server/scenarios
import ../share/topics { Topic }
import ./factories
import ./helpers {
  add_factory, ann, audit_due, auditor, contact_at, correct_visit, deadlines_at, decide_on,
  dhaka_factory, fix, go_to, record_visit, retire, signed_in, visited_kiln, whole_schedule,
  withdraw_visit,
}
import ./main { play }

with scenarios

test "each open finding shows its deadline, and the days left or overdue" with test_tabs {
  (today, fire, wages) = each(
    ("03-01", "30 days left", "90 days left"),
    ("03-30", "1 day left", "61 days left"),
    ("03-31", "Due today", "60 days left"),
    ("04-01", "1 day overdue", "59 days left"),
  )

  play(() => {
    _ = visited_kiln()
    go_to(today)
    tab = ann().open_tab("/")
    expect tab.texts(css(".deadline span"))
      == ["Deadline Mar 31, 2027", fire, "Deadline May 30, 2027", wages]
    tab.click("Open Fire safety")
    expect tab.texts(css(".deadline span")) == ["Deadline Mar 31, 2027", fire]
  })
}

test "a finding whose fix was in time says so, and has no deadline once it's fixed" with test_tabs {
  play(() => {
    kiln = visited_kiln()
    go_to("03-31")
    fix(ann(), kiln, 1, :fire)
    go_to("04-05")
    tab = ann().open_tab("/factories/{kiln}/findings/1/fire")
    expect tab.texts(css(".deadline span")) == ["Deadline Mar 31, 2027", "Fix sent in time"]
    decide_on(auditor(), kiln, 1, :fire, :accepted)
    tab.reload()
    expect tab.count(css(".deadline")) == 0
  })
}

// ## The next audit

const wages_in_time = "wages by 2027-05-30"

test "a finding that's ignored brings the audit forward, and adds no points" with test_tabs {
  play(() => {
    kiln = visited_kiln()
    go_to("03-31", at: "23:59")
    expect deadlines_at(kiln) == ["fire by 2027-03-31", wages_in_time]
    expect audit_due(kiln) == "2028-01-03"
    expect ann().open_tab("/").count(css(".causes")) == 0
    expect auditor().open_tab("/").is_visible("No finding is overdue.")

    go_to("04-01", at: "00:00")
    tab = ann().open_tab("/")
    expect tab.texts(css(".due")) == ["May 27, 2027"]
    expect tab.texts(css(".causes p")) == [
      "Fire safety has been overdue since Apr 1, 2027, so the audit is due 8 weeks after that.",
      "The points alone give January 3, 2028.",
    ]
    expect tab.texts(css(".standing h2"))
      == ["Next audit due", "Open findings", "The points give January 3, 2028"]
    expect tab.has_text(css(".working"), "4 points")

    tab.click("Visit 1")
    expect tab.texts(css(".due")) == ["January 3, 2028"]
    expect tab.has_text(css("aside"), "This is the day that the points give.")

    office = auditor().open_tab("/")
    expect office.texts(css(".due-day")) == ["May 27, 2027"]
    expect office.texts(css(".overdue a, .overdue .deadline span"))
      == ["Fire safety at Kiln", "Deadline Mar 31, 2027", "1 day overdue"]
    office.visit("/factories/{kiln}/new-visit")
    expect office.has_text(css(".preview"), "This is the day that the points give.")
  })
}

test "a late fix ends nothing until it's accepted" {
  play(() => {
    kiln = visited_kiln()
    overdue: List<Text> = ["fire by 2027-03-31, overdue since 2027-04-01", wages_in_time]
    go_to("04-10")
    fix(ann(), kiln, 1, :fire)
    expect deadlines_at(kiln) == overdue and audit_due(kiln) == "2027-05-27"
    go_to("04-12")
    decide_on(auditor(), kiln, 1, :fire, :returned)
    expect deadlines_at(kiln) == overdue and audit_due(kiln) == "2027-05-27"

    go_to("04-15")
    fix(ann(), kiln, 1, :fire)
    decide_on(auditor(), kiln, 1, :fire, :accepted)
    expect audit_due(kiln) == "2028-01-03" and whole_schedule(auditor()).overdue.is_empty()
    go_to("05-31")
    expect deadlines_at(kiln) == ["wages by 2027-05-30, overdue since 2027-05-31"]
    expect audit_due(kiln) == "2027-11-29"
  })
}

test "a fix that's in time costs nothing while it waits, and only the first return gives more time" {
  play(() => {
    kiln = visited_kiln()
    go_to("03-31")
    fix(ann(), kiln, 1, :fire)
    for today in ["04-01", "05-10"] {
      go_to(today)
      expect deadlines_at(kiln)[0] == "fire by 2027-03-31" and audit_due(kiln) == "2028-01-03"
    }

    decide_on(auditor(), kiln, 1, :fire, :returned)
    expect deadlines_at(kiln)[0] == "fire by 2027-05-24"
    go_to("05-24")
    fix(ann(), kiln, 1, :fire)
    go_to("05-28")
    expect audit_due(kiln) == "2028-01-03"

    decide_on(auditor(), kiln, 1, :fire, :returned)
    if each(false, true) { fix(ann(), kiln, 1, :fire) }
    expect deadlines_at(kiln)[0] == "fire by 2027-05-24, overdue since 2027-05-28"
    expect audit_due(kiln) == "2027-07-23"
  })
}

test "a later visit moves no deadline, and the weeks count from it" {
  play(() => {
    kiln = visited_kiln()
    go_to("05-27")
    record_visit(auditor(), kiln, "2027-05-27", [(:fire, :major), (:wages, :major)])
    expect "{ann().send(Server.factories.one(kiln)).next_audit?.by_points else panic("it's audited")}"
      == "2028-03-02"
    expect deadlines_at(kiln) == ["fire by 2027-03-31, overdue since 2027-04-01", wages_in_time]
    expect audit_due(kiln) == "2027-07-22"
    withdraw_visit(auditor(), kiln, 2)
    expect audit_due(kiln) == "2027-05-27"
  })
}

test "a finding that a later visit raised to major calls for an audit in 8 weeks" {
  play(() => {
    kiln = visited_kiln()
    fix(ann(), kiln, 1, :fire)
    go_to("05-31")
    record_visit(auditor(), kiln, "2027-05-27", [(:wages, :major)])
    expect audit_due(kiln) == "2027-07-26"
  })
}

test "a repeat's deadline goes by its raised rating, and a correction works it out again"
    with test_tabs {
  play(() => {
    kiln = visited_kiln()
    go_to("03-10")
    for topic in [Topic.fire, :wages] {
      fix(ann(), kiln, 1, topic)
      decide_on(auditor(), kiln, 1, topic, :accepted)
    }

    go_to("06-01")
    record_visit(auditor(), kiln, "2027-06-01", [(:fire, :major)])
    expect deadlines_at(kiln) == ["fire by 2027-06-15"] and audit_due(kiln) == "2028-03-07"
    expect ann().open_tab("/").texts(css(".repeats")) == [
      "Problems that came back brought this audit forward by 6 weeks. Without them, it would be due on Apr 18, 2028.",
    ]

    go_to("06-16")
    expect audit_due(kiln) == "2027-08-11"
    expect ann().open_tab("/").texts(css(".repeats")) == [
      "Problems that came back brought the points' day forward by 6 weeks. Without them, the points would give Apr 18, 2028.",
    ]

    correct_visit(auditor(), kiln, 2, on: "2027-06-01", found: [(:fire, :minor)])
    expect deadlines_at(kiln) == ["fire by 2027-07-01"] and audit_due(kiln) == "2028-04-18"
  })
}

test "the page names every finding that sets the day" with test_tabs {
  play(() => {
    kiln = visited_kiln()
    go_to("06-10")
    record_visit(auditor(), kiln, "2027-06-10", [(:wages, :major), (:hours, :major)])
    expect ann().open_tab("/").texts(css(".due, .causes p")) == [
      "August 5, 2027",
      "Fire safety has been overdue since Apr 1, 2027, so the audit is due 8 weeks after the latest visit.",
      "Wages has been overdue since May 31, 2027, so the audit is due 8 weeks after the latest visit.",
      "The points alone give February 3, 2028.",
    ]
  })
}

test "findings become overdue at the factory's midnight, and never put its audit off" {
  play(() => {
    dhaka = dhaka_factory()
    go_to("03-31", at: "17:59")
    expect whole_schedule(auditor()).overdue.is_empty()
    go_to("03-31", at: "18:00")
    expect whole_schedule(auditor()).overdue.size == 8 and audit_due(dhaka) == "2027-03-29"
    expect auditor().send(Server.factories.one(dhaka)).next_audit?.causes == some([])
  })
}

test "the schedule lists the longest overdue first, and none of a retired factory's"
    with test_tabs {
  play(() => {
    kiln = visited_kiln()
    forge = add_factory(auditor(), "Forge")
    record_visit(auditor(), forge, "2027-02-01", [(:fire, :major), (:hours, :minor)])
    fix(contact_at(forge, "bo"), forge, 1, :fire)
    decide_on(auditor(), forge, 1, :fire, :returned)
    fix(signed_in("bo"), forge, 1, :fire)

    // Forge's fire has the earliest deadline, March 15, but its fix was in time and has waited.
    go_to("06-02")
    decide_on(auditor(), forge, 1, :fire, :returned)
    tab = auditor().open_tab("/")
    expect tab.texts(css(".overdue a"))
      == ["Fire safety at Kiln", "Working hours at Forge", "Wages at Kiln", "Fire safety at Forge"]
    expect tab.texts(css(".overdue .danger"))
      == ["63 days overdue", "31 days overdue", "3 days overdue", "1 day overdue"]

    retire(auditor(), kiln)
    tab.reload()
    expect tab.texts(css(".overdue a")) == ["Working hours at Forge", "Fire safety at Forge"]
    expect audit_due(kiln) == "none"
  })
}

test "the guide explains deadlines" with test_tabs {
  play(() => {
    guide = auditor().open_tab("/guide").screen()
    expect guide.contains(
      "90 days after the visit that raised a minor finding, 30 for a major and 14"
    )
    expect guide.contains("at least 14 days") and guide.contains("mailed 7 days before")
    expect guide.contains("8 weeks after it became overdue, or 26 weeks if it's now rated minor")
  })
}
