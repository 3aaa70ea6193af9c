// A factory's days are its own, wherever they're read and whatever its time zone later becomes.
import test_tabs { css }
import server/scenarios { TestClient, move_clock }
import ./factories
import ./helpers {
  Zone, correct_visit, decide_on, fix, mill_with_finding, record_visit, scored, set_time_zone,
  withdraw_answered_visit,
}
import ./main { play }

with scenarios

test "a fix has one day on every screen, which is its factory's when it was sent" with test_tabs {
  (sent_in, later_in) = (each(Zone.all), each(Zone.all))
  play(() => {
    (auditor, ann, mill) = mill_with_finding()
    move_clock(90m)
    set_time_zone(auditor, mill, sent_in.iana_name)
    fix(ann, mill, 1, :fire)
    set_time_zone(auditor, mill, later_in.iana_name)

    sent_on = ["Feb 28, 2027", "Mar 1, 2027", "Mar 2, 2027"][sent_in.days_ahead + 1]
    tab = auditor.open_tab("/")
    expect tab.texts(css(".waiting small")) == ["Sent {sent_on}"]
    tab.click("Fire safety at Douro Mills")
    expect tab.texts(css(".story small")).last() == "ann · {sent_on}"
  })
}

// Visit 2 is on March 2 in UTC, and raised a wages finding. The mill is then given its real zone,
// in which it's still March 1.
fn mill_moved_west() -> (TestClient, TestClient, Text) {
  (auditor, ann, mill) = mill_with_finding()
  move_clock(16h)
  record_visit(auditor, mill, "2027-03-02", [(:wages, :minor)])
  set_time_zone(auditor, mill, "America/Mexico_City")
  (auditor, ann, mill)
}

test "a fix that follows a change of time zone is still watched for two visits" {
  play(() => {
    (auditor, ann, mill) = mill_moved_west()
    fix(ann, mill, 2, :wages)
    decide_on(auditor, mill, 2, :wages, :accepted)
    move_clock(120h)
    record_visit(auditor, mill, "2027-03-03", [])
    record_visit(auditor, mill, "2027-03-04", [(:wages, :minor)])
    expect scored(ann, mill, 4) == ["fire minor, from visit 1", "wages major, from visit 4"]
  })
}

test "a change of time zone doesn't stop a visit from being corrected" {
  play(() => {
    (auditor, ann, mill) = mill_moved_west()
    correct_visit(auditor, mill, 2, found: [(:fire, :major), (:wages, :minor)])
    expect scored(ann, mill, 2) == ["fire major, from visit 1", "wages minor, from visit 2"]
  })
}

test "a change of time zone doesn't give a topic that was just fixed a clean slate" {
  play(() => {
    (auditor, ann, mill) = mill_with_finding()
    fix(ann, mill, 1, :fire)
    move_clock(16h)
    decide_on(auditor, mill, 1, :fire, :accepted)
    set_time_zone(auditor, mill, "America/Mexico_City")
    expect ann.send(Server.factories.one(mill)).watched == [:fire]
  })
}

test "a withdrawal has its factory's day, which a change of time zone doesn't go back past" {
  play(() => {
    (admin, ann, mill) = mill_with_finding()
    fix(ann, mill, 1, :fire)
    move_clock(90m)
    set_time_zone(admin, mill, Zone.kiribati.iana_name)
    withdraw_answered_visit(admin, mill, 1)
    set_time_zone(admin, mill, Zone.samoa.iana_name)
    page = admin.send(Server.factories.one(mill))
    expect "{page.withdrawals[0].day}" == "2027-03-02" and "{page.today}" == "2027-03-02"
  })
}
