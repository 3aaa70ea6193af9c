// Visits that are written up after a fix has been accepted. Each scene starts from Kiln's first
// visit (helpers.tests), and the days were worked out by hand.
import test_tabs { css }
import server/scenarios
import ../share/ratings { Severity }
import ./factories
import ./helpers {
  ann, auditor, correct_visit, deadlines_at, decide_on, fix, go_to, invited, record_visit, scored,
  signed_in, standing_of, visited_kiln, withdraw_visit,
}
import ./main { play }

with scenarios

const fire = "fire major, from visit 1"
const carried_over: List<Text> = [fire, "wages major, from visit 1"]
const repeated: List<Text> = [fire, "wages critical, from visit 2"]

fn kiln_with_wages_fix(sent_on: Str) -> Text {
  kiln = visited_kiln()
  _ = invited("bea", :auditor)
  go_to(sent_on)
  fix(ann(), kiln, 1, :wages)
  kiln
}

// Bea accepts the fix on March 11. It's the next day when this returns.
fn accept_wages_fix(kiln: Str) {
  go_to("03-11")
  decide_on(signed_in("bea"), kiln, 1, :wages, :accepted)
  go_to("03-12")
}

fn record_wages(kiln: Str, on: Str, severity: Severity? = :major) {
  record_visit(auditor(), kiln, "2027-{on}", if severity is some(it) { [(:wages, it)] } else { [] })
}

fn points_day(kiln: Str) -> Text {
  "{ann().send(Server.factories.one(kiln)).next_audit?.by_points else panic("it's audited")}"
}

test "a problem that's seen after its fix was sent is an open repeat" with test_tabs {
  play(() => {
    kiln = kiln_with_wages_fix("03-05")
    accept_wages_fix(kiln)
    tab = auditor().open_tab("/factories/{kiln}/new-visit")
    tab.type("Day of the visit", "2027-03-10")
    expect tab.has_text(css("[aria-label=Wages]"), "A finding here would be a repeat.")
    tab.click("Wages: Major")
    tab.type("Wages: what you saw", "Nobody has been paid.")
    expect tab.has_text(css(".preview"), "With 9 points")
    expect tab.texts(css(".due")) == ["November 3, 2027"]
    tab.click("Save the visit")

    if each(false, true) { correct_visit(auditor(), kiln, 2, summary: "A short visit.") }
    expect scored(ann(), kiln, 2) == repeated and points_day(kiln) == "2027-11-03"
    expect deadlines_at(kiln) == ["wages by 2027-03-24", "fire by 2027-03-31"]
    expect standing_of(ann(), kiln, 1, :wages).status is :fixed
    expect ann()
      .open_tab("/factories/{kiln}/findings/2/wages")
      .has_text(
        css("aside"),
        "accepted on Mar 11, 2027. That fix was sent before the day of the visit",
      )
    fix(ann(), kiln, 2, :wages)
    expect standing_of(ann(), kiln, 2, :wages).status is :in_review
  })
}

test "a finding whose fix was sent before a visit doesn't count there, and its topic is watched" {
  play(() => {
    kiln = kiln_with_wages_fix("03-05")
    accept_wages_fix(kiln)
    record_wages(kiln, "03-10", severity: none)
    expect scored(ann(), kiln, 2) == [fire] and points_day(kiln) == "2028-01-26"
    expect ann().send(Server.factories.one(kiln)).watched == [:wages]
  })
}

test "a minor problem that's seen after its fix was sent is a major repeat" {
  play(() => {
    kiln = kiln_with_wages_fix(each("03-05", "03-09"))
    accept_wages_fix(kiln)
    record_wages(kiln, "03-10", severity: :minor)
    expect scored(ann(), kiln, 2) == [fire, "wages major, from visit 2"]
    expect deadlines_at(kiln) == ["fire by 2027-03-31", "wages by 2027-04-09"]
    expect points_day(kiln) == "2027-12-15"
  })
}

test "a fix that's sent on a visit's day, and accepted after it, doesn't count at that visit" {
  play(() => {
    kiln = kiln_with_wages_fix("03-10")
    accept_wages_fix(kiln)
    record_wages(kiln, "03-10")
    expect scored(ann(), kiln, 2) == carried_over and points_day(kiln) == "2027-12-15"
    expect standing_of(ann(), kiln, 1, :wages).status is :fixed
  })
}

test "a fix that's accepted after a visit was saved only counts if that's recorded again" {
  play(() => {
    kiln = kiln_with_wages_fix("03-05")
    go_to("03-10")
    record_wages(kiln, "03-10")
    accept_wages_fix(kiln)
    correct_visit(auditor(), kiln, 2, summary: "A short visit.")
    expect scored(ann(), kiln, 2) == carried_over and points_day(kiln) == "2027-12-15"
    expect standing_of(ann(), kiln, 1, :wages).status is :fixed

    withdraw_visit(auditor(), kiln, 2)
    record_wages(kiln, "03-10")
    expect scored(ann(), kiln, 2) == repeated and points_day(kiln) == "2027-11-03"
  })
}

test "a correction only takes in such a fix while its visit is on a day after the acceptance" {
  play(() => {
    kiln = kiln_with_wages_fix("03-05")
    go_to("03-10")
    record_wages(kiln, "03-10")
    accept_wages_fix(kiln)

    correct_visit(auditor(), kiln, 2, on: "2027-03-11")
    expect scored(ann(), kiln, 2) == carried_over and points_day(kiln) == "2027-12-16"
    correct_visit(auditor(), kiln, 2, on: "2027-03-12")
    expect scored(ann(), kiln, 2) == repeated and points_day(kiln) == "2027-11-05"
    expect deadlines_at(kiln)[0] == "wages by 2027-03-26"
    correct_visit(auditor(), kiln, 2, on: "2027-03-10")
    expect scored(ann(), kiln, 2) == carried_over and points_day(kiln) == "2027-12-15"
  })
}

test "an earlier fix that was returned doesn't make a later one count sooner" {
  play(() => {
    kiln = kiln_with_wages_fix("03-05")
    decide_on(auditor(), kiln, 1, :wages, :returned)
    go_to("03-10")
    fix(ann(), kiln, 1, :wages)
    accept_wages_fix(kiln)
    record_wages(kiln, "03-10")
    expect scored(ann(), kiln, 2) == carried_over
  })
}

test "a correction to the day of a late write-up goes by the day that the fix was sent" {
  play(() => {
    kiln = kiln_with_wages_fix("03-05")
    accept_wages_fix(kiln)
    record_wages(kiln, "03-05")
    correct_visit(auditor(), kiln, 2, on: "2027-03-06", found: [(:wages, :major)])
    expect scored(ann(), kiln, 2) == repeated
    correct_visit(auditor(), kiln, 2, on: "2027-03-05", found: [(:wages, :major)])
    expect scored(ann(), kiln, 2) == carried_over
  })
}

test "a correction doesn't undo such a repeat if the clock had been set back" {
  play(() => {
    kiln = kiln_with_wages_fix("03-05")
    accept_wages_fix(kiln)
    go_to("03-11", at: "08:00")
    record_wages(kiln, each("03-10", "03-11"))
    correct_visit(auditor(), kiln, 2, summary: "A short visit.")
    expect scored(ann(), kiln, 2) == repeated
  })
}

test "the form says when a waiting fix would count, and why an accepted one does" with test_tabs {
  play(() => {
    kiln = kiln_with_wages_fix("03-05")
    expect auditor().open_tab("/factories/{kiln}/new-visit").texts(css(".alert.warning")) == [
      "A fix for Wages is waiting for review. Its finding counts at this visit unless the fix is accepted before you save. A fix that wasn't sent before the day of the visit also has to be accepted by that day.",
    ]

    accept_wages_fix(kiln)
    tab = auditor().open_tab("/factories/{kiln}/new-visit")
    warnings = ["03-05", "03-06", "03-11"].flat_map(on => {
      tab.type("Day of the visit", "2027-{on}")
      tab.texts(css("[aria-label=Wages] .history"))
    })

    expect warnings == [
      "Still open on this day, since its fix was accepted on Mar 11, 2027. It counts once.",
      "Counts as fixed, since its fix was sent on Mar 5, 2027 and has been accepted. A finding here would be a repeat.",
      "Fixed on Mar 11, 2027. A finding here would be a repeat.",
    ]
  })
}

test "a topic is still watched for two visits after its fix was accepted" {
  (clean_days, wages) = each<(List<Str>, Str)>(
    (["03-10", "03-12"], "wages critical, from visit 4"),
    (["03-10", "03-12", "03-13"], "wages major, from visit 5"),
  )

  play(() => {
    kiln = kiln_with_wages_fix("03-05")
    accept_wages_fix(kiln)
    go_to("03-14")
    for on in clean_days { record_wages(kiln, on, severity: none) }
    record_wages(kiln, "03-14")
    expect scored(ann(), kiln, clean_days.size + 2) == [fire, wages]
  })
}
