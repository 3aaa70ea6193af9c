// The figures were worked out by hand.
import calls { Seen }
import json
import tasks
import test_tabs { css }
import server/scenarios {
  TestClient, checkpoint, count_files_containing, kill, move_clock, start, stored_rows, wait,
}
import ../share/ratings { Severity }
import ../share/schedule { day }
import ../share/topics { Topic }
import ./factories { ListedWithdrawal }
import ./findings
import ./helpers {
  add_factory, ann, auditor, contact_at, correct_visit, decide_on, edit_factory, fix, invited,
  mail_to, mill_with_finding, no_photos, one_photo, record_visit, report, scored, signed_in,
  standing_of, visited_kiln, whole_schedule, withdraw_answered_visit, withdraw_visit, withdrawing,
  withdrawing_answered,
}
import ./main { play }
import ./overview
import ./reports

with scenarios

test "withdrawing a visit takes back all that it did" {
  play(() => {
    (auditor, ann, mill) = mill_with_finding()
    record_visit(auditor, mill, "2027-03-01", [(:fire, :major), (:wages, :minor)])
    withdraw_visit(auditor, mill, 2)
    expect report(ann, mill, 1).is_latest
    expect standing_of(ann, mill, 1, :fire).line.severity == :minor
    expect standing_of(ann, mill, 2, :wages) fails e and e.kind is :not_found
  })
}

test "if a visit is withdrawn as its finding is answered, just one of the two is saved" {
  play(() => {
    (auditor, ann, mill) = mill_with_finding()
    seen = Seen.of(standing_of(ann, mill, 1, :fire))
    requests = [
      ann.new_call(Server.findings.send_fix(seen, "Done.", no_photos)),
      auditor.new_call(withdrawing(auditor, mill, 1)),
    ]

    replies = simulate(only: [], () => tasks.map(requests, request => request.send()))
    statuses = ann.send(Server.factories.one(mill)).open_findings.map(finding => finding.status)
    if replies[0].status() == 200 {
      expect replies[1].contains("has answered") and statuses == [:in_review]
    } else {
      expect replies[0].contains("can't find that finding")
      expect replies[1].status() == 200 and statuses.is_empty()
    }
  })
}

// ## A visit that has been answered

data Mistake { admin: TestClient, ines: TestClient, ann: TestClient, kiln: Text }

// Kiln's visit 2 was meant for Forge, and Kiln's contact Ann has answered its fire finding. Ines is
// an auditor. Today is January 7 when this returns, and wages has been overdue since December 31.
fn mistake(also_found: List<(Topic, Severity)> = []) -> Mistake {
  move_clock(-53 * 24h)
  (admin, ines) = (signed_in("admin"), invited("Ines", :auditor).0)
  kiln = add_factory(admin, "Kiln")
  ann = contact_at(kiln, "ann")
  record_visit(ines, kiln, "2026-10-01", [(:wages, :minor)], note: "Payslips are late.")
  found: List<(Topic, Severity)> = [(:fire, :major), (:hiring, :major)]
  record_visit(ines, kiln, "2027-01-06", found + also_found, note: "Seen at Forge.")
  fix(ann, kiln, 2, :fire, text: "This isn't ours.", photos: one_photo("our own exit"))
  Mistake { admin, ines, ann, kiln }
}

// The first factory's points, the day that they give, and its next audit.
fn outlook(auditor: TestClient) -> Text {
  row = copy whole_schedule(auditor).rows[0]
  points = row.points else panic("it has had a visit")
  next = auditor.send(Server.factories.one(row.id)).next_audit else panic("it's audited")
  expect row.due == next.due
  "{points}, by points {next.by_points}, due {next.due}"
}

fn entries(reader: TestClient, factory_id: Str) -> List<ListedWithdrawal> {
  reader.send(Server.factories.one(factory_id)).withdrawals
}

const the_entry = ListedWithdrawal {
  visit_day: day("2027-01-06"),
  admin: "Admin",
  day: day("2027-01-08"),
  reason: "Meant for Forge.",
  fixes_removed: 1,
}

test "an admin withdraws an answered visit, and only its entry is left" {
  play(() => {
    Mistake { admin, ines, ann, kiln } = mistake()
    photo = "/photos/{kiln}/2/fire/1/0"
    expect outlook(ines) == "7, by points 2027-09-29, due 2027-07-07"
      and ann.get(photo).status() == 200
    wait(24h)
    since = checkpoint()
    withdraw_answered_visit(admin, kiln, 2)
    wait(1m)
    [mail] = mail_to("ann", since) else panic("she's mailed once")
    expect mail.contains("Your audit report has been withdrawn.")
    expect since.places_reached("Forge").is_empty()
    if each(false, true) {
      kill()
      start([])
    }

    expect outlook(ines) == "1, by points 2027-09-16, due 2027-07-01"
      and whole_schedule(ines).waiting.is_empty()
    expect ann.send(Server.factories.one(kiln)).open_findings.map(it => it.line.topic) == [:wages]
    for reader in [ann, ines] {
      expect report(reader, kiln, 2) fails e and e.kind is :not_found
      expect standing_of(reader, kiln, 2, :fire) fails e and e.kind is :not_found
      expect standing_of(reader, kiln, 2, :hiring) fails e and e.kind is :not_found
      expect reader.get(photo).status() == 404
    }

    expect entries(ines, kiln) == [the_entry] and entries(ann, kiln).is_empty()
    expect not ann.post_call(Server.overview.home()).contains("Forge")
    expect not ann.post_call(Server.factories.one(kiln)).contains("Forge")
  })
}

test "editing a factory after a withdrawal shows its contact nothing of the reason" {
  play(() => {
    kiln = visited_kiln()
    ines = invited("ines", :auditor).0
    fix(ann(), kiln, 1, :fire)
    since = checkpoint()
    withdraw_answered_visit(auditor(), kiln, 1, reason: "Meant for Forge.")
    edit_factory(ines, kiln, details => { details.name = "Kiln Works" })
    wait(1m)

    details = ann().send(Server.factories.one(kiln)).details
    expect details.name == "Kiln Works" and details.place == "Porto, Portugal"
    replies = [
      ann().post_call(Server.overview.home()),
      ann().post_call(Server.factories.list()),
      ann().post_call(Server.factories.one(kiln)),
    ]

    expect replies.all(reply => reply.contains("Kiln Works") and not reply.contains("Forge"))
    expect since.places_reached("Forge").is_empty()
    expect entries(ines, kiln).map(entry => entry.reason) == ["Meant for Forge."]
  })
}

test "a withdrawn visit's photo is erased from the disk" {
  play(() => {
    Mistake { admin, kiln, .. } = mistake()
    expect count_files_containing("our own exit") == 1
    withdraw_answered_visit(admin, kiln, 2)
    wait(10m)
    expect count_files_containing("our own exit") == 0
  })
}

fn withdraw_with(admin: TestClient, kiln: Str, reason: Str) -> scenarios.Reply {
  seen = admin.post_call(Server.reports.one(kiln, 2)).body
  admin.post(
    "/_calls/reports/withdraw_answered",
    "\{\"seen\":{seen},\"reason\":{json.encode(reason)}}",
  )
}

test "nobody but an admin with a reason withdraws an answered visit, and nobody corrects one" {
  play(() => {
    Mistake { admin, ines, ann, kiln } = mistake()
    plainly = withdrawing(ines, kiln, 2)
    expect ann.send(plainly) fails e and e.kind is :forbidden
    for person in [ines, admin] {
      expect person.send(plainly) fails e and e.message.contains("An admin can withdraw it")
    }

    expect ann.send(withdrawing_answered(admin, kiln, 2)) fails e and e.kind is :forbidden
    expect ines.send(withdrawing_answered(admin, kiln, 2)) fails e
      and e.message.starts_with("Only an admin")
    for reason in ["", " \n", "\u{200B}", "e".repeat(2_001)] {
      expect withdraw_with(admin, kiln, reason).contains("Give a reason")
    }

    expect correct_visit(admin, kiln, 2, found: [(:fire, :major)]) fails e
      and e.message.contains("can't be corrected")
    expect outlook(ines) == "7, by points 2027-09-29, due 2027-07-07"
      and whole_schedule(ines).waiting.size == 1
    expect entries(ines, kiln).is_empty()

    expect withdraw_with(admin, kiln, "é".repeat(2_000)).status() == 200
  })
}

test "a visit that takes a withdrawn one's number inherits nothing from it" {
  play(() => {
    Mistake { admin, ines, ann, kiln } = mistake()
    decide_on(ines, kiln, 2, :fire, :accepted)
    expect ann.send(Server.factories.one(kiln)).watched == [:fire]
    move_clock(24h)
    withdraw_answered_visit(admin, kiln, 2)
    expect ann.send(Server.factories.one(kiln)).watched.is_empty()

    move_clock(24h)
    record_visit(ines, kiln, "2027-01-09", [(:fire, :major)])
    expect scored(ann, kiln, 2) == ["fire major, from visit 2", "wages minor, from visit 1"]
    expect ann.send(Server.findings.one(kiln, 2, :fire)).events.map(it => it.what)
      == [:raised(:major)]
    expect outlook(ines) == "4, by points 2027-11-13, due 2027-07-10"
      and entries(ines, kiln) == [the_entry]

    fix(ann, kiln, 2, :fire)
    expect standing_of(ann, kiln, 2, :fire).status is :in_review
    expect ann.get("/photos/{kiln}/2/fire/1/0").status() == 404
  })
}

test "an earlier finding goes back to its rating, and keeps a fix that was sent since" {
  play(() => {
    Mistake { admin, ines, ann, kiln } = mistake(also_found: [(:wages, :major)])
    fix(ann, kiln, 1, :wages)
    expect outlook(ines).starts_with("9,")
    move_clock(24h)
    withdraw_answered_visit(admin, kiln, 2)
    expect entries(ines, kiln) == [the_entry]

    wages = standing_of(ann, kiln, 1, :wages)
    expect wages.line.severity is :minor and wages.status is :in_review
    expect wages.note == "Payslips are late."
    decide_on(ines, kiln, 1, :wages, :accepted)
    expect outlook(ines) == "1, by points 2027-09-16, due 2027-09-16"
  })
}

test "an earlier visit can be withdrawn once the later ones have been" {
  play(() => {
    Mistake { admin, ines, kiln, .. } = mistake()
    move_clock(24h)
    record_visit(ines, kiln, "2027-01-08", [])
    expect admin.send(withdrawing_answered(admin, kiln, 2)) fails e
      and e.message.contains("Only the latest")
    expect admin.send(withdrawing_answered(admin, kiln, 3)) fails e
      and e.message.contains("hasn't been answered")

    withdraw_visit(ines, kiln, 3)
    expect entries(ines, kiln).is_empty()
    withdraw_answered_visit(admin, kiln, 2)
    expect outlook(ines) == "1, by points 2027-09-16, due 2027-07-01"
      and entries(ines, kiln) == [the_entry]
  })
}

// Withdraws visit 2, and records one that reads just the same.
fn replace_visit(admin: TestClient, kiln: Str) {
  withdraw_answered_visit(admin, kiln, 2)
  found: List<(Topic, Severity)> = [(:fire, :major), (:hiring, :major)]
  record_visit(admin, kiln, "2027-01-06", found, note: "Seen at Forge.")
}

test "a screen from before a withdrawal can't answer or close a finding of the next visit" {
  play(() => {
    Mistake { admin, ines, ann, kiln } = mistake()
    (fire, hiring) = (standing_of(ines, kiln, 2, :fire), standing_of(ann, kiln, 2, :hiring))
    replace_visit(admin, kiln)
    fix(ann, kiln, 2, :fire, text: "A fix that Ines hasn't read.")
    expect ines.send(Server.findings.decide(Seen.of(fire), :accepted, "")) fails e
      and e.code == "changed_elsewhere"
    expect ann.send(Server.findings.send_fix(Seen.of(hiring), "Not ours.", no_photos)) fails e
      and e.code == "changed_elsewhere"
  })
}

// ## At the same time

fn send_together(requests: [scenarios.Call]) -> List<Bool> {
  simulate(only: [], () => tasks.map(requests, request => request.send().status() == 200))
}

test "if a fix is sent as its visit is withdrawn, just one of the two is saved" {
  play(() => {
    Mistake { admin, ann, kiln, .. } = mistake()
    seen = Seen.of(standing_of(ann, kiln, 2, :hiring))
    saved = send_together([
      ann.new_call(Server.findings.send_fix(seen, "Nor is this.", no_photos)),
      admin.new_call(withdrawing_answered(admin, kiln, 2)),
    ])

    expect saved[0] != saved[1]
    expect (stored_rows("fixes").size, entries(admin, kiln).size)
      == if saved[0] { (2, 0) } else { (0, 1) }
  })
}

test "two withdrawals and a decision at once leave one entry, and no decision" {
  play(() => {
    Mistake { admin, ines, kiln, .. } = mistake()
    seen = Seen.of(standing_of(ines, kiln, 2, :fire))
    saved = send_together([
      admin.new_call(withdrawing_answered(admin, kiln, 2)),
      admin.new_call(withdrawing_answered(admin, kiln, 2)),
      ines.new_call(Server.findings.decide(seen, :accepted, "")),
    ])

    expect saved[0] != saved[1] and entries(admin, kiln).size == 1
    expect stored_rows("reviews").is_empty()
      and outlook(admin) == "1, by points 2027-09-16, due 2027-07-01"
  })
}

test "a withdrawal that meets a crash or a bad disk is saved whole or not at all" {
  set_time_limit(2m)
  play(() => {
    Mistake { admin, ines, kiln, .. } = mistake()
    decide_on(ines, kiln, 2, :fire, :accepted)
    request = admin.new_call(withdrawing_answered(admin, kiln, 2))
    reply = simulate(() => request.send())
    rows = ["visits", "fixes", "reviews", "withdrawals"].map(name => stored_rows(name).size)
    expect rows == [1, 0, 0, 1] or (rows == [2, 1, 1, 0] and reply.end is not :status(200))
  })
}

// ## On the page

test "an admin is told how many fixes will go, and auditors then see the entry" with test_tabs {
  play(() => {
    Mistake { admin, ines, ann, kiln } = mistake()
    decide_on(ines, kiln, 2, :fire, :returned)
    fix(ann, kiln, 2, :fire)
    fix(ann, kiln, 1, :wages)
    move_clock(24h)
    tab = admin.open_tab("/factories/{kiln}/visits/2")
    expect not tab.is_visible("Correct")
    tab.click("Withdraw")
    expect tab.is_visible("2 fixes will go too")
    tab.type("Your reason", " ")
    tab.click("Withdraw it")
    expect tab.has_text(css("form"), "Give a reason")
    tab.type("Your reason", "Meant for Forge.")
    tab.click("Withdraw it")
    expect tab.texts(css(".due")) == ["July 1, 2027"]
    expect tab.is_visible("The points give September 16, 2027")

    for reader in [tab, ines.open_tab("/factories/{kiln}")] {
      expect reader.has_text(css(".withdrawals"), "The visit of January 6, 2027")
      expect reader.texts(css(".withdrawals small, .withdrawals p"))
        == ["Withdrawn by Admin on January 8, 2027 · 2 fixes removed", "Meant for Forge."]
    }

    shown = ann.open_tab(each("/", "/factories/{kiln}")).screen()
    expect shown.contains("September 16, 2027")
    expect not shown.contains("Forge") and not shown.contains("Withdrawn")
  })
}

test "another auditor is told that an admin can withdraw an answered visit" with test_tabs {
  play(() => {
    Mistake { admin, ines, ann, kiln } = mistake()
    tab = ines.open_tab("/factories/{kiln}/visits/2")
    expect tab.has_text(css("main"), "an admin can withdraw it")
    expect not tab.is_visible("Withdraw") and not tab.is_visible("Correct")
    for (reader, number) in [(ann, 2), (ines, 1), (admin, 1)] {
      shown = reader.open_tab("/factories/{kiln}/visits/{number}").screen()
      expect not shown.lower_ascii().contains("withdraw")
    }
  })
}

test "the entries are listed newest first, even when no visit is left" with test_tabs {
  play(() => {
    Mistake { admin, ann, kiln, .. } = mistake()
    fix(ann, kiln, 1, :wages)
    withdraw_answered_visit(admin, kiln, 2)
    withdraw_answered_visit(admin, kiln, 1, reason: "Only a trial.")
    tab = admin.open_tab("/factories/{kiln}")
    expect tab.has_text(css("main"), "There hasn't been a visit yet.")
    expect tab.texts(css(".withdrawals p")) == ["Only a trial.", "Meant for Forge."]
    expect entries(admin, add_factory(admin, "Forge")).is_empty()
  })
}

test "a fix that comes while the admin is typing stops the first press" with test_tabs {
  play(() => {
    Mistake { admin, ann, kiln, .. } = mistake()
    tab = admin.open_tab("/factories/{kiln}/visits/2")
    tab.click("Withdraw")
    expect tab.is_visible("1 fix will go too")
    tab.type("Your reason", "Meant for Forge.")
    fix(ann, kiln, 2, :hiring)
    wait(5s)
    tab.click("Withdraw it")
    expect entries(admin, kiln).is_empty() and tab.is_visible("2 fixes will go too")

    wait(5s)
    tab.click("Withdraw it")
    expect entries(admin, kiln).map(it => (it.reason, it.fixes_removed))
      == [("Meant for Forge.", 2)]
  })
}

test "what was typed about a withdrawn finding stays out of the next visit's" with test_tabs {
  play(() => {
    Mistake { admin, ines, ann, kiln } = mistake()
    (reader, topic, field) =
      each((ann, "hiring", "Describe your fix"), (ines, "fire", "Your note to the factory"))
    tab = reader.open_tab("/factories/{kiln}/findings/2/{topic}")
    tab.type(field, "This is Forge's.")
    wait(5s)
    has_left = each(true, false)
    if has_left { tab.click("How it works") } else { tab.hide() }
    replace_visit(admin, kiln)
    fix(ann, kiln, 2, :fire)
    if has_left { tab.back() } else { tab.show() }
    wait(5s)
    expect tab.value(field) == ""
  })
}

// A browser goes on showing the picture that it has, for as long as the address is the same.
test "a tab that showed a withdrawn fix's photo fetches the later one's" with test_tabs {
  play(() => {
    Mistake { admin, ines, ann, kiln } = mistake()
    tab = ines.open_tab("/factories/{kiln}/findings/2/fire")
    before = tab.attribute(css(".photos img"), "src")
    tab.hide()
    replace_visit(admin, kiln)
    fix(ann, kiln, 2, :fire, photos: one_photo("a new door"))
    tab.show()
    wait(5s)
    after = tab.attribute(css(".photos img"), "src") else panic("the fix has a photo")
    expect before != after and ines.get(after).contains("a new door")
  })
}
