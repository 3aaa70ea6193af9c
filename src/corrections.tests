import tasks
import test_tabs { BrowserTab, css }
import server/scenarios { TestClient, move_clock, wait }
import ./helpers {
  auditor, correct_visit, correcting, decide_on, fix, fixing, invited, mill_with_finding,
  record_visit, report, scored, visited_kiln, withdraw_visit, withdrawing,
}
import ./main { play }

with scenarios

fn make_fire_major(edit filled: Checklist) {
  filled.checks[0] = Check { topic: :fire, severity: :major, note: "Two exits are locked." }
}

test "a corrected visit is scored again, and says that it was corrected" {
  play(() => {
    (auditor, ann, mill) = mill_with_finding()
    fix(ann, mill, 1, :fire)
    decide_on(auditor, mill, 1, :fire, :accepted)
    record_visit(auditor, mill, "2027-03-01", [(:fire, :minor)])
    expect report(ann, mill, 2).corrected_by is none

    correct_visit(auditor, mill, 2, found: [(:fire, :major)])
    expect scored(ann, mill, 2) == ["fire critical, from visit 2"]
    expect report(ann, mill, 2).corrected_by == "Admin"
  })
}

// Visit 2 is today, and saw that the fire finding was still open. Its fix was accepted afterwards.
fn mill_with_fix_after_visit() -> (TestClient, TestClient, Text) {
  (auditor, ann, mill) = mill_with_finding()
  fix(ann, mill, 1, :fire)
  record_visit(auditor, mill, "2027-03-01", [(:fire, :minor)])
  decide_on(auditor, mill, 1, :fire, :accepted)
  (auditor, ann, mill)
}

test "a correction doesn't turn what its visit saw into a repeat of a later fix" with test_tabs {
  play(() => {
    (auditor, ann, mill) = mill_with_fix_after_visit()
    tab = auditor.open_tab("/factories/{mill}/visits/2/correct")
    expect tab.has_text(css(".history"), "which was saved before its fix was accepted")
    tab.type("Summary (optional)", "A quiet day.")
    expect tab.has_text(css(".preview"), "With 1 point,")
    tab.click("Save the correction")
    expect report(ann, mill, 2).summary == "A quiet day."
    expect scored(ann, mill, 2) == ["fire minor, from visit 1"]
  })
}

test "a visit that's moved to a day after a fix was accepted counts that fix" {
  play(() => {
    (auditor, ann, mill) = mill_with_fix_after_visit()
    move_clock(24h)
    correct_visit(auditor, mill, 2, on: "2027-03-02")
    expect scored(ann, mill, 2) == ["fire major, from visit 2"]
  })
}

test "putting a visit's day right doesn't make it a repeat of a fix that came after it" {
  play(() => {
    (auditor, ann, mill) = mill_with_finding()
    fix(ann, mill, 1, :fire)
    record_visit(auditor, mill, "2027-02-28", [(:fire, :major)])  // It was really today.
    decide_on(auditor, mill, 1, :fire, :accepted)
    correct_visit(auditor, mill, 2, on: "2027-03-01")
    expect scored(ann, mill, 2) == ["fire major, from visit 1"]
  })
}

test "a visit that's moved past a fix by mistake, and then back, is scored as it was" {
  play(() => {
    (auditor, ann, mill) = mill_with_fix_after_visit()
    move_clock(24h)
    correct_visit(auditor, mill, 2, on: "2027-03-02")
    correct_visit(auditor, mill, 2, on: "2027-03-01")
    expect scored(ann, mill, 2) == ["fire minor, from visit 1"]
  })
}

test "a visit that someone else corrects keeps its own auditor" {
  play(() => {
    (_, ann, mill) = mill_with_finding()
    ines = invited("Ines", :auditor).0
    correct_visit(ines, mill, 1, found: [(:fire, :major)])
    corrected = report(ann, mill, 1)
    expect corrected.auditor == "Admin" and corrected.corrected_by == "Ines"
  })
}

test "a correction is refused if a fix has been accepted since its form was opened" {
  play(() => {
    (auditor, ann, mill) = mill_with_finding()
    fix(ann, mill, 1, :fire)
    record_visit(auditor, mill, "2027-02-15", [])
    correction = correcting(auditor, mill, 2, make_fire_major)
    decide_on(auditor, mill, 1, :fire, :accepted)
    expect auditor.send(correction) fails e and e.message.contains("have changed since you began")
    expect scored(ann, mill, 2) == ["fire minor, from visit 1"]

    correct_visit(auditor, mill, 2, found: [(:fire, :major)])
    expect scored(ann, mill, 2) == ["fire major, from visit 1"]
  })
}

test "a correction doesn't undo one that was saved since its form was opened" {
  play(() => {
    (auditor, ann, mill) = mill_with_finding()
    rewording = correcting(auditor, mill, 1, filled => { filled.summary = "A quiet day." })
    correct_visit(auditor, mill, 1, found: [(:fire, :major)])
    expect auditor.send(rewording) fails e and e.code == "changed_elsewhere"
    expect scored(ann, mill, 1) == ["fire major, from visit 1"]
  })
}

test "a correction is stopped if the day of a visit with an open finding has moved meanwhile" {
  play(() => {
    (auditor, _, mill) = mill_with_finding()
    record_visit(auditor, mill, "2027-02-15", [])
    correction = correcting(auditor, mill, 2, make_fire_major)
    correct_visit(auditor, mill, 2, on: "2027-02-16")
    expect auditor.send(correction) fails e and e.message.contains("have changed since you began")
  })
}

test "a visit is settled once it has been answered, or followed by another" {
  play(() => {
    (auditor, ann, mill) = mill_with_finding()
    (seen, withdrawal) = (report(auditor, mill, 1), withdrawing(auditor, mill, 1))
    correction = correcting(auditor, mill, 1, make_fire_major)
    expect seen.remedy is :correct_or_withdraw and report(ann, mill, 1).remedy is :nothing
    expect ann.send(correction) fails e and e.kind is :forbidden
    expect ann.send(withdrawal) fails e and e.kind is :forbidden

    is_answered = each(true, false)
    if is_answered {
      fix(ann, mill, 1, :fire)
    } else {
      record_visit(auditor, mill, "2027-03-01", [])
    }

    reason = if is_answered { "has answered" } else { "Only the latest" }
    expect report(auditor, mill, 1).remedy
      == if is_answered { :withdraw_answered(1) } else { :nothing }
    expect auditor.send(correction) fails e and e.message.contains(reason)
    expect auditor.send(withdrawal) fails e and e.message.contains(reason)
  })
}

test "a screen from before a correction can't answer the finding, or withdraw the visit" {
  play(() => {
    (auditor, ann, mill) = mill_with_finding()
    sending = fixing(ann, mill, 1, :fire)
    withdrawal = withdrawing(auditor, mill, 1)
    correct_visit(auditor, mill, 1, found: [(:fire, :major)])
    expect ann.send(sending) fails e and e.code == "changed_elsewhere"
    expect auditor.send(withdrawal) fails e and e.code == "changed_elsewhere"
  })
}

test "an auditor corrects a visit on the page, and then withdraws it" with test_tabs {
  play(() => {
    (auditor, ann, mill) = mill_with_finding()
    expect not ann.open_tab("/factories/{mill}/visits/1").is_visible("Correct")
    tab = auditor.open_tab("/factories/{mill}/visits/1")
    tab.click("Correct")
    expect tab.value("Fire safety: what you saw") == "An exit is blocked."
    tab.click("Fire safety: None")
    tab.click("Save the correction")
    expect tab.is_visible("Nothing was found at this visit.")
    expect tab.has_text(css("hgroup"), "Corrected by Admin")
    expect tab.texts(css(".due")) == ["January 31, 2028"]

    tab.click("Withdraw")
    tab.click("Withdraw it")
    expect tab.has_text(css("main"), "There hasn't been a visit yet.")
  })
}

test "a half-made correction outlasts a reload" with test_tabs {
  play(() => {
    (auditor, _, mill) = mill_with_finding()
    tab = auditor.open_tab("/factories/{mill}/visits/1/correct")
    tab.click("Fire safety: Major")
    wait(5s)
    tab.reload()
    expect tab.attribute("Fire safety: Major", "aria-pressed") == "true"
  })
}

type Interruption = reloaded | left_and_came_back | closed | canceled

test "either form of a visit keeps all that was entered, until it's canceled" with test_tabs {
  (path, interruption) = (each("visits/1/correct", "new-visit"), each(Interruption.all))
  play(() => {
    (auditor, _, mill) = mill_with_finding()
    address: Text = "/factories/{mill}/{path}"
    var tab = auditor.open_tab(address)
    untouched = tab.screen()
    tab.type("Day of the visit", "2027-02-20")
    tab.click("Wages: Major")
    tab.type("Wages: what you saw", "No payslips.")
    tab.type("Summary (optional)", "A busy day.")
    wait(5s)
    filled = tab.texts(css("[aria-pressed=true]"))
    match interruption {
      :reloaded => tab.reload()
      :left_and_came_back => {
        tab.click("How it works")
        tab.back()
      }
      :closed => {
        tab.close()
        tab = auditor.open_tab(address)
      }
      :canceled => {
        tab.click("Cancel")
        if tab.is_visible("Discard") { tab.click("Discard") }
        tab.visit(address)
        expect tab.screen() == untouched
        return
      }
    }

    expect tab.texts(css("[aria-pressed=true]")) == filled
    typed =
      ["Day of the visit", "Wages: what you saw", "Summary (optional)"].map(it => tab.value(it))
    expect typed == ["2027-02-20", "No payslips.", "A busy day."]
  })
}

test "a draft of a correction stays out of a visit that takes its visit's place" with test_tabs {
  play(() => {
    (auditor, ann, mill) = mill_with_finding()
    tab = auditor.open_tab("/factories/{mill}/visits/1/correct")
    tab.click("Wages: Major")
    tab.type("Wages: what you saw", "No payslips.")
    wait(5s)
    tab.click("How it works")
    withdraw_visit(auditor, mill, 1)
    record_visit(auditor, mill, "2027-02-20", [(:hours, :minor)])

    tab.visit("/factories/{mill}/visits/1/correct")
    tab.click("Save the correction")
    expect scored(ann, mill, 1) == ["hours minor, from visit 1"]
  })
}

const acid_leak = "Forge's acid drums leak."

fn start_correcting(auditor: TestClient, factory_id: Str) -> BrowserTab {
  tab = auditor.open_tab("/factories/{factory_id}/visits/1")
  tab.click("Correct")
  tab.click("Chemicals: Major")
  tab.type("Chemicals: what you saw", acid_leak)
  wait(5s)
  tab
}

test "a withdrawn visit's draft stays out of one that's recorded for the same day" with test_tabs {
  is_by_another = each(false, true)
  play(() => {
    kiln = visited_kiln()
    tab = start_correcting(auditor(), kiln)
    tab.click("Kiln")
    recorder = if is_by_another { invited("ines", :auditor).0 } else { auditor() }
    withdraw_visit(recorder, kiln, 1)
    record_visit(recorder, kiln, "2027-03-01", [(:hours, :minor)])

    tab.visit("/factories/{kiln}/visits/1")
    tab.click("Correct")
    expect tab.attribute("Chemicals: None", "aria-pressed") == "true"
    expect tab.screen() == auditor().open_tab(tab.address(), browser: "another").screen()
    tab.type("Summary (optional)", "A short visit.")
    tab.click("Save the correction")
    expect report(recorder, kiln, 1).summary == "A short visit."
    expect scored(recorder, kiln, 1) == ["hours minor, from visit 1"]
  })
}

type Meanwhile = nothing | corrected_day | replaced_alike | replaced_same_day | replaced_other_day
type Absence = left | closed | open | offline

test "an unsaved correction is there for just as long as its own visit stands" with test_tabs {
  (meanwhile, absence) = (each(Meanwhile.all), each(Absence.all))
  play(() => {
    (auditor, _, mill) = mill_with_finding()
    var tab = start_correcting(auditor, mill)
    address = tab.address()
    if absence is :left { tab.click("How it works") }
    if absence is :closed { tab.close() }
    if absence is :offline { tab.set_network(:offline) }

    is_replaced = meanwhile is not (:nothing | :corrected_day)
    if meanwhile is :corrected_day { correct_visit(auditor, mill, 1, on: "2027-02-02") }
    if is_replaced {
      withdraw_visit(auditor, mill, 1)
      on = if meanwhile is :replaced_other_day { "2027-02-20" } else { "2027-02-01" }
      topic: Topic = if meanwhile is :replaced_alike { :fire } else { :hours }
      record_visit(auditor, mill, on, [(topic, :minor)], note: "An exit is blocked.")
    }

    if absence is :left { tab.back() }
    if absence is :closed { tab = auditor.open_tab(address) }
    if absence is :offline { tab.set_network(:ok) }
    for is_reloaded in [false, true] {
      if is_reloaded { tab.reload() }
      wait(1m)
      if is_replaced {
        // Someone whose form changes while it's open is shown what they had typed, once.
        if absence is :open | :offline and not is_reloaded { tab.click("Dismiss") }
        expect tab.screen() == auditor.open_tab(address, browser: "another").screen()
      } else {
        expect tab.value("Chemicals: what you saw") == acid_leak
      }
    }
  })
}

test "a correction can't be saved to a visit that has replaced its own, however alike they are" {
  play(() => {
    (auditor, ann, mill) = mill_with_finding()
    correction = correcting(auditor, mill, 1, make_fire_major)
    withdraw_visit(auditor, mill, 1)
    record_visit(auditor, mill, "2027-02-01", [(:fire, :minor)], note: "An exit is blocked.")
    expect auditor.send(correction) fails e and e.message.contains("have changed since you began")
    expect scored(ann, mill, 1) == ["fire minor, from visit 1"]
  })
}

test "a correction that's saved leaves no draft, even if it changed the day" with test_tabs {
  play(() => {
    (auditor, _, mill) = mill_with_finding()
    tab = auditor.open_tab("/factories/{mill}/visits/1/correct")
    tab.type("Day of the visit", "2027-02-02")
    tab.type("Summary (optional)", "A busy day.")
    wait(5s)
    tab.click("Save the correction")
    tab.click("Correct")
    expect tab.screen() == auditor.open_tab(tab.address(), browser: "another").screen()
  })
}
