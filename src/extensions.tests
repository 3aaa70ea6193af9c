// Each scene starts from Kiln's first visit (helpers.tests).
import json
import tasks
import test_tabs { css }
import server/scenarios { checkpoint, kill, start, stored_rows, wait }
import ../share/schedule { day }
import ./factories
import ./findings
import ./helpers {
  Zone, ann, audit_due, auditor, correct_visit, deadlines_at, decide_on, extending, fix, go_to,
  invited, mail_to, new_doors, record_visit, report, set_time_zone, subjects_to, visited_kiln,
  withdraw_answered_visit, withdraw_visit, withdrawing,
}
import ./main { play }

with scenarios

fn fire_deadline(factory_id: Str) -> Text {
  deadlines_at(factory_id).first_where(it => it.starts_with("fire")) else "none"
}

fn extend_with(factory_id: Str, reason: Str) -> scenarios.Reply {
  standing = auditor().post_call(Server.findings.one(factory_id, 1, :fire)).json_at("standing")
  seen = "\{\"standing\":{standing},\"deadline\":\"2027-03-31\"}"
  auditor().post(
    "/_calls/extensions/extend",
    "\{\"seen\":{seen},\"until\":\"2027-06-30\",\"reason\":{json.encode(reason)}}",
  )
}

test "an extension takes an auditor, a reason, and a day from today to 365 days ahead" {
  play(() => {
    kiln = visited_kiln()
    go_to("04-05")
    expect ann().send(extending(kiln, "2027-06-30")) fails e and e.kind is :forbidden
    for reason in ["", " \n", "\u{200B}", "e".repeat(2_001)] {
      expect extend_with(kiln, reason).contains("Give a reason")
    }

    for until in ["2027-04-04", "2028-04-05", "9999-12-31"] {
      expect auditor().send(extending(kiln, until)) fails e and e.message.contains("365 days ahead")
    }

    expect audit_due(kiln) == "2027-05-27" and stored_rows("extensions").is_empty()
    if each(true, false) {
      expect extend_with(kiln, "é".repeat(2_000)).status() == 200
    } else {
      for until in ["2027-04-05", "2028-04-04"] {
        auditor().send(extending(kiln, until))
        expect fire_deadline(kiln) == "fire by {until}"
      }
    }
  })
}

test "an extension moves the audit back and is mailed, and goes with a withdrawn visit" {
  play(() => {
    kiln = visited_kiln()
    go_to("04-05")
    wait(1h)
    since = checkpoint()
    auditor().send(extending(kiln, "2027-06-30"))
    wait(1m)
    [mail] = mail_to("ann", since) else panic("she's mailed once")
    expect mail.contains("A deadline has been extended.")
    expect since.places_reached("doors").is_empty()

    kill()
    start([])
    expect fire_deadline(kiln) == "fire by 2027-06-30" and audit_due(kiln) == "2028-01-03"
    expect auditor().send(extending(kiln, "2027-06-30")) fails e
      and e.message == "Choose a day after the deadline, which is 2027-06-30."

    withdraw_visit(auditor(), kiln, 1)
    record_visit(auditor(), kiln, "2027-03-01", [(:fire, :major), (:wages, :minor)])
    expect audit_due(kiln) == "2027-05-27" and stored_rows("extensions").is_empty()
  })
}

test "an extension with a reason of one word is saved, and is mailed once" with test_tabs {
  play(() => {
    kiln = visited_kiln()
    go_to("04-05")
    wait(1h)
    expect audit_due(kiln) == "2027-05-27"
    since = checkpoint()
    auditor().send(extending(kiln, "2027-04-30", reason: "Rain."))
    wait(1m)
    kill()
    start([])
    wait(1h)
    expect subjects_to("ann", since) == ["A deadline has been extended"]
    expect fire_deadline(kiln) == "fire by 2027-04-30" and audit_due(kiln) == "2028-01-03"
    tab = ann().open_tab("/factories/{kiln}/findings/1/fire")
    expect tab.texts(css(".story li:last-child p")) == ["Rain."]
  })
}

test "a closed finding can't be extended" {
  play(() => {
    kiln = visited_kiln()
    fix(ann(), kiln, 1, :fire)
    decide_on(auditor(), kiln, 1, :fire, :accepted)
    expect auditor().send(extending(kiln, "2027-06-30")) fails e
      and e.message.contains("been closed")
  })
}

test "an extension stands through a correction if it's later, and goes with its finding" {
  play(() => {
    kiln = visited_kiln()
    auditor().send(extending(kiln, "2027-04-20"))
    auditor().send(extending(kiln, "2027-06-30", topic: :wages))
    expect report(auditor(), kiln, 1).remedy is :correct_or_withdraw

    correct_visit(auditor(), kiln, 1, on: "2027-02-20", found: [(:fire, :minor), (:wages, :major)])
    expect deadlines_at(kiln) == ["wages by 2027-06-30", "fire by 2027-05-21"]
    correct_visit(auditor(), kiln, 1, on: "2027-03-01", found: [(:fire, :major)])
    expect deadlines_at(kiln) == ["fire by 2027-04-20"]
    correct_visit(auditor(), kiln, 1, on: "2027-03-01", found: [(:fire, :major), (:wages, :minor)])
    expect deadlines_at(kiln) == ["fire by 2027-04-20", "wages by 2027-05-30"]
  })
}

test "an admin's withdrawal takes its own findings' extensions, and not an earlier one's" {
  play(() => {
    kiln = visited_kiln()
    go_to("03-02")
    record_visit(auditor(), kiln, "2027-03-02", [(:fire, :major), (:hours, :major)])
    auditor().send(extending(kiln, "2027-06-30"))
    auditor().send(extending(kiln, "2027-06-30", raised_at: 2, topic: :hours))
    fix(ann(), kiln, 2, :hours)
    withdraw_answered_visit(auditor(), kiln, 2)
    record_visit(auditor(), kiln, "2027-03-02", [(:hours, :major)])
    expect deadlines_at(kiln)
      == ["fire by 2027-06-30", "hours by 2027-04-01", "wages by 2027-05-30"]
  })
}

test "a late fix is in time if the extension comes before its return, even on the same day" {
  is_extended_first = each(true, false)
  play(() => {
    kiln = visited_kiln()
    go_to("04-10")
    fix(ann(), kiln, 1, :fire)
    if is_extended_first { auditor().send(extending(kiln, "2027-04-12")) }
    decide_on(auditor(), kiln, 1, :fire, :returned)
    if not is_extended_first { auditor().send(extending(kiln, "2027-04-12")) }
    expect fire_deadline(kiln)
      == if is_extended_first { "fire by 2027-04-24" } else { "fire by 2027-04-12" }
  })
}

test "an extension has its factory's day, which a change of time zone doesn't go back past" {
  play(() => {
    kiln = visited_kiln()
    go_to("04-05", at: "10:30")
    set_time_zone(auditor(), kiln, Zone.kiribati.iana_name)
    expect auditor().send(extending(kiln, "2027-04-05")) fails e and e.kind is :invalid
    auditor().send(extending(kiln, "2027-04-06"))
    set_time_zone(auditor(), kiln, Zone.samoa.iana_name)
    expect ann().send(Server.factories.one(kiln)).today == day("2027-04-06")
  })
}

test "a screen that's behind can't extend a deadline that has moved, or the next visit's" {
  play(() => {
    kiln = visited_kiln()
    stale = extending(kiln, "2027-06-30")
    if each(true, false) {
      auditor().send(extending(kiln, "2027-04-30"))
    } else {
      withdraw_visit(auditor(), kiln, 1)
      record_visit(auditor(), kiln, "2027-03-01", [(:fire, :major)])
    }

    expect auditor().send(stale) fails e and e.code == "changed_elsewhere"
  })
}

test "of two extensions and a withdrawal at once, at most one extension is saved, and then goes" {
  play(() => {
    kiln = visited_kiln()
    (admin, ines) = (auditor(), invited("ines", :auditor).0)
    requests = [
      admin.new_call(extending(kiln, "2027-04-30")),
      ines.new_call(extending(kiln, "2027-06-30")),
      admin.new_call(withdrawing(admin, kiln, 1)),
    ]

    saved = simulate(only: [], () => tasks.map(requests, it => it.send().status() == 200))
    expect not (saved[0] and saved[1]) and saved[2] and stored_rows("extensions").is_empty()
  })
}

// ## On the page

test "an auditor extends a deadline, and the factory reads who, when, until when and why"
    with test_tabs {
  play(() => {
    kiln = visited_kiln()
    go_to("04-05")
    office = auditor().open_tab("/factories/{kiln}/findings/1/fire")
    office.click("Extend the deadline")
    expect office.attribute("New deadline", "min") == "2027-04-05"
    expect office.attribute("New deadline", "max") == "2028-04-04"
    office.type("New deadline", "2027-06-30")
    office.type("Your reason", " ")
    office.click("Extend it")
    expect office.has_text(css("form"), "Give a reason")
    office.type("Your reason", new_doors)
    office.click("Extend it")
    expect office.texts(css(".deadline span")) == ["Deadline Jun 30, 2027", "86 days left"]
    address = office.address()
    office.click("Extend the deadline")
    expect office.value("Your reason") == ""

    kill()
    start([])
    tab = ann().open_tab(address)
    expect tab.texts(css(".story li:last-child :is(h2, small, p)"))
      == ["Deadline extended to June 30, 2027", "Admin · Apr 5, 2027", new_doors]
    expect not tab.is_visible("Extend the deadline")
  })
}

test "a finding's story keeps each extension in its place, also once it's closed" with test_tabs {
  play(() => {
    kiln = visited_kiln()
    auditor().send(extending(kiln, "2027-04-01"))
    fix(ann(), kiln, 1, :fire)
    auditor().send(extending(kiln, "2027-04-02"))
    auditor().send(extending(kiln, "2027-04-03"))
    decide_on(auditor(), kiln, 1, :fire, :accepted)
    tab = auditor().open_tab("/factories/{kiln}/findings/1/fire")
    expect not tab.is_visible("Extend the deadline")
    expect tab.texts(css(".story h2")) == [
      "Found, and counted as major",
      "Deadline extended to April 1, 2027",
      "Fix described",
      "Deadline extended to April 2, 2027",
      "Deadline extended to April 3, 2027",
      "Fix accepted",
    ]
  })
}
