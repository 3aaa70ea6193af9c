import tasks
import test_tabs { BrowserTab, css }
import server/scenarios { becomes_true, checkpoint, move_clock, wait }
import ./examples { Example, example }
import ./factories
import ./helpers {
  add_factory, all_mail, contact_at, decide_on, fix, fixing, invited, mill_with_finding,
  record_visit, scored, signed_in, standing_of,
}
import ./main { play }
import ./people
import ./records { Details }

with scenarios

test "only an accepted fix makes the next finding on its topic a repeat" {
  play(() => {
    (auditor, ann, mill) = mill_with_finding()
    fix(ann, mill, 1, :fire)
    verdict: Verdict? = each(none, some(:returned), some(:accepted))
    if verdict is some(decided) { decide_on(auditor, mill, 1, :fire, decided) }

    record_visit(auditor, mill, "2027-03-01", [(:fire, :minor)])
    expected = if verdict == :accepted {
      "fire major, from visit 2"
    } else {
      "fire minor, from visit 1"
    }

    expect scored(ann, mill, 2) == [expected]
  })
}

test "a repeat points to the fix that was accepted, and not to one that was returned" {
  play(() => {
    (auditor, ann, mill) = mill_with_finding()
    fix(ann, mill, 1, :fire, text: "We'll look into it.")
    decide_on(auditor, mill, 1, :fire, :returned)
    fix(ann, mill, 1, :fire, text: "It's clear.")
    decide_on(auditor, mill, 1, :fire, :accepted)
    record_visit(auditor, mill, "2027-03-01", [(:fire, :minor)])
    expect ann.send(Server.findings.one(mill, 2, :fire)).precedent?.fix == "It's clear."
  })
}

test "another factory's fix makes no repeat here" {
  play(() => {
    (auditor, ann, mill) = mill_with_finding()
    fix(ann, mill, 1, :fire)
    decide_on(auditor, mill, 1, :fire, :accepted)
    forge = add_factory(auditor, "Forge")
    record_visit(auditor, forge, "2027-03-01", [(:fire, :minor)])
    expect scored(auditor, forge, 1) == ["fire minor, from visit 1"]
  })
}

test "a problem that stays away for two visits is forgiven" {
  play(() => {
    (auditor, ann, mill) = mill_with_finding()
    fix(ann, mill, 1, :fire)
    decide_on(auditor, mill, 1, :fire, :accepted)
    move_clock(120h)
    clean_visits = each(1, 2)
    for i in 0..clean_visits { record_visit(auditor, mill, "2027-03-0{2 + i}", []) }
    record_visit(auditor, mill, "2027-03-05", [(:fire, :major)])
    expected = if clean_visits == 1 {
      "fire critical, from visit 3"
    } else {
      "fire major, from visit 4"
    }

    expect scored(ann, mill, clean_visits + 2) == [expected]
  })
}

test "a fix is dated by the factory's clock, so one that's accepted in its evening counts that day" {
  play(() => {
    auditor = signed_in("admin")
    details = Details { name: "Bajío", place: "León", time_zone: "America/Mexico_City" }
    leon = auditor.send(Server.factories.add(details))
    record_visit(auditor, leon, "2027-02-01", [(:fire, :minor)])
    fix(contact_at(leon, "ann"), leon, 1, :fire)
    move_clock(16h)  // It's March 2 in UTC.
    decide_on(auditor, leon, 1, :fire, :accepted)
    record_visit(auditor, leon, "2027-03-01", [])
    expect scored(auditor, leon, 2).is_empty()
  })
}

test "a returned fix needs a reason, and can be followed by another until one is accepted" {
  play(() => {
    (auditor, ann, mill) = mill_with_finding()
    expect decide_on(auditor, mill, 1, :fire, :accepted) fails e
      and e.message == "There's no fix to review yet."
    fix(ann, mill, 1, :fire)
    expect fix(ann, mill, 1, :fire) fails e and e.message.contains("already waiting")
    expect decide_on(auditor, mill, 1, :fire, :returned, note: " ") fails e
      and e.message == "Tell the factory what's missing."

    decide_on(auditor, mill, 1, :fire, :returned)
    fix(ann, mill, 1, :fire)
    decide_on(auditor, mill, 1, :fire, :accepted, note: "")
    expect standing_of(ann, mill, 1, :fire).status == :fixed
    expect fix(ann, mill, 1, :fire) fails e and e.message.contains("has been closed")
  })
}

test "a zero-width space is no description of a finding, and no reason to return a fix" {
  play(() => {
    (auditor, ann, mill) = mill_with_finding()
    fix(ann, mill, 1, :fire)
    if each(true, false) {
      expect record_visit(auditor, mill, "2027-03-01", [(:wages, :minor)], note: "\u{200B}") fails e
        and e.message == "Say what you saw, so that it can be fixed."
    } else {
      expect decide_on(auditor, mill, 1, :fire, :returned, note: "\u{200B}") fails e
        and e.message == "Tell the factory what's missing."
    }
  })
}

test "a contact can't accept their own fix, even once they've been made an auditor" {
  play(() => {
    (auditor, _, mill) = mill_with_finding()
    (bo, bo_id) = invited("bo", factory_id: mill)
    fix(bo, mill, 1, :fire)
    expect decide_on(bo, mill, 1, :fire, :accepted) fails e and e.kind is :forbidden
    auditor.send(Server.people.set_role(bo_id, :auditor))
    expect decide_on(bo, mill, 1, :fire, :accepted) fails e
      and e.message == "You wrote this fix, so another auditor has to review it."
  })
}

test "neither an auditor nor another factory can describe a fix" {
  play(() => {
    (auditor, ann, mill) = mill_with_finding()
    sending = fixing(ann, mill, 1, :fire)
    expect auditor.send(sending) fails e and e.kind is :forbidden
    bo = contact_at(add_factory(auditor, "Forge"), "bo")
    expect bo.send(sending) fails e and e.kind is :not_found
  })
}

test "an auditor whose screen is behind can't accept a fix that they haven't read" {
  play(() => {
    (auditor, ann, mill) = mill_with_finding()
    fix(ann, mill, 1, :fire)
    first_fix = Seen.of(standing_of(auditor, mill, 1, :fire))
    decide_on(invited("ines", :auditor).0, mill, 1, :fire, :returned)
    fix(ann, mill, 1, :fire, text: "Something else.")
    expect auditor.send(Server.findings.decide(first_fix, :accepted, "")) fails e
      and e.code == "changed_elsewhere"
  })
}

test "a fix isn't accepted from a screen that doesn't show that the problem was seen again" {
  play(() => {
    (auditor, ann, mill) = mill_with_finding()
    fix(ann, mill, 1, :fire)
    before_the_visit = Seen.of(standing_of(auditor, mill, 1, :fire))
    record_visit(auditor, mill, "2027-03-01", [(:fire, :minor)], note: "It's still blocked.")
    expect auditor.send(Server.findings.decide(before_the_visit, :accepted, "")) fails e
      and e.code == "changed_elsewhere"
    expect ann.send(Server.factories.one(mill)).open_findings[0].note == "It's still blocked."
  })
}

test "of two contacts who send a fix at once, one is told that another is waiting" {
  play(() => {
    (_, ann, mill) = mill_with_finding()
    contacts = [copy ann, contact_at(mill, "bo")]
    sending = fixing(ann, mill, 1, :fire)
    replies = simulate(only: [], () => tasks.map_index(2, i => contacts[i].post_call(sending)))
    expect replies.count(reply => reply.contains("already waiting")) == 1
    expect standing_of(ann, mill, 1, :fire).fixes_sent == 1
  })
}

test "if one auditor accepts a fix as another returns it, only one decision is saved" {
  play(() => {
    (auditor, ann, mill) = mill_with_finding()
    fix(ann, mill, 1, :fire)
    auditors = [auditor, invited("ines", :auditor).0]
    seen = Seen.of(standing_of(ann, mill, 1, :fire))
    decisions = Verdict.all.map(verdict => Server.findings.decide(seen, verdict, "Checked."))
    replies = simulate(only: [], () => tasks.map_index(2, i => auditors[i].post_call(decisions[i])))
    expect replies.count(reply => reply.contains("already been reviewed")) == 1
    expect ann.send(Server.findings.one(mill, 1, :fire)).events.size == 3
  })
}

test "a fix is saved once, even if the server crashes or its disk fails" {
  play(() => {
    (_, ann, mill) = mill_with_finding()
    sending = fixing(ann, mill, 1, :fire)
    same_call = ann.with_header("idempotency-key", "first-fix")
    _ = simulate(() => same_call.post_call(sending))
    same_call.send(sending)
    expect standing_of(ann, mill, 1, :fire).fixes_sent == 1
  })
}

// ## Through the page

test "a fix goes back and forth until it's accepted, and each side sees the other" with test_tabs {
  play(() => {
    (auditor, ann, mill) = mill_with_finding()
    factory = ann.open_tab("/factories/{mill}")
    factory.click("Open Fire safety")
    office = auditor.open_tab(factory.address())
    expect office.is_visible("Waiting for the factory to describe a fix.")

    factory.type("Describe your fix", "We'll look into it.")
    factory.click("Send to the auditor")
    expect factory.is_visible("Waiting for the auditor to review the fix.")
    expect not factory.is_visible("Accept fix")
    expect becomes_true(15s, () => office.is_visible("We'll look into it."))
    office.reload()
    office.click("Return fix")
    expect office.is_visible("Tell the factory what's missing.")
    office.type("Your note to the factory", "Clear it first.")
    office.click("Return fix")

    factory.reload()
    expect factory.is_visible("Clear it first.") and factory.value("Describe your fix") == ""
    factory.type("Describe your fix", "It's clear.")
    factory.click("Send to the auditor")
    office.reload()
    office.click("Accept fix")
    office.click("Accept")
    expect office.texts(css("hgroup .status")) == ["Fixed"]
    expect office.texts(css(".story h2")) == [
      "Found, and counted as minor",
      "Fix described",
      "Fix returned",
      "Fix described",
      "Fix accepted",
    ]
  })
}

fn press_decision(tab: BrowserTab, verdict: Verdict) {
  tab.click(if verdict is :accepted { "Accept fix" } else { "Return fix" })
  if tab.is_visible("Accept this fix?") { tab.click("Accept") }
}

test "a decision's note that's too long is refused, and stays whole in its box" with test_tabs {
  verdict = each(Verdict.all)
  note = "Unlock the east exit.\n".repeat(104).first_bytes(2_279)
  play(() => {
    (auditor, ann, mill) = mill_with_finding()
    fix(ann, mill, 1, :fire)
    wait(1m)
    (tab, since) = (auditor.open_tab("/factories/{mill}/findings/1/fire"), checkpoint())
    tab.paste("Your note to the factory", note)
    press_decision(tab, verdict)
    wait(1m)
    expect standing_of(ann, mill, 1, :fire).status is :in_review
    expect all_mail(since).is_empty()
    expect tab.is_visible("Keep this to 2,000 characters.")
    expect tab.value("Your note to the factory") == note

    tab.type("Your note to the factory", note.first_bytes(2_000))
    press_decision(tab, verdict)
    decision = ann.send(Server.findings.one(mill, 1, :fire)).events[2]
    expect decision.what == if verdict is :accepted { :accepted } else { :returned }
    expect decision.text == note.first_bytes(2_000)
  })
}

test "a note outlasts a reload, and a change of mind about accepting" with test_tabs {
  play(() => {
    (auditor, ann, mill) = mill_with_finding()
    fix(ann, mill, 1, :fire)
    tab = auditor.open_tab("/factories/{mill}/findings/1/fire")
    tab.type("Your note to the factory", "Clear it first.")
    if each(false, true) {
      tab.click("Accept fix")
      tab.click("Cancel")
    } else {
      tab.reload()
    }

    expect tab.value("Your note to the factory") == "Clear it first."
    tab.click("Return fix")
    expect standing_of(ann, mill, 1, :fire).status is :returned
  })
}

test "a fix is sent once, whatever the network does" with test_tabs {
  play(() => {
    (_, ann, mill) = mill_with_finding()
    tab = ann.open_tab("/factories/{mill}/findings/1/fire")
    tab.type("Describe your fix", "It's clear.")
    tab.set_network(each(:lost_request(1), :lost_reply(1), :repeat(5s)))
    tab.click("Send to the auditor")
    wait(45s)
    expect tab.texts(css(".story h2")) == ["Found, and counted as minor", "Fix described"]
    expect not tab.has_text(css("body"), "already waiting")
  })
}

test "a repeat shows the fix that didn't last, and the two findings link up" with test_tabs {
  play(() => {
    Example { rui, mill, .. } = example()
    tab = rui.open_tab("/factories/{mill}/findings/2/fire")
    expect tab.has_text(css("aside"), "rated it major. It counts as critical")
    expect tab.has_text(css("aside"), "accepted on Mar 1, 2027")
    expect tab.has_text(css("aside"), "We moved the bales")

    tab.click("Open the earlier finding")
    expect tab.texts(css(".story small")) == [
      "Ines Duarte · Jun 15, 2026",
      "Rui Matos · Mar 1, 2027",
      "Ines Duarte · Mar 1, 2027",
      "Ines Duarte · Mar 15, 2027",
    ]
    tab.click("Came back at visit 2")
    expect tab.address() == "/factories/{mill}/findings/2/fire"
    expect tab.texts(css(".story h2")) == ["Found, and counted as critical", "Fix described"]
  })
}

test "an open finding's story has each visit that it counted at" with test_tabs {
  play(() => {
    (auditor, ann, mill) = mill_with_finding()
    record_visit(auditor, mill, "2027-02-10", [])
    fix(ann, mill, 1, :fire)
    record_visit(auditor, mill, "2027-02-20", [(:fire, :major)])
    expect ann.open_tab("/factories/{mill}/findings/1/fire").texts(css(".story h2")) == [
      "Found, and counted as minor",
      "Still open at a visit, and counted once as minor",
      "Seen again while open, and counted once as major",
      "Fix described",
    ]
  })
}

test "a fix that arrives while Accept is being confirmed isn't accepted unread" with test_tabs {
  play(() => {
    (auditor, ann, mill) = mill_with_finding()
    fix(ann, mill, 1, :fire)
    tab = auditor.open_tab("/factories/{mill}/findings/1/fire")
    tab.click("Accept fix")
    tab.set_network(:offline)
    decide_on(invited("ines", :auditor).0, mill, 1, :fire, :returned)
    fix(ann, mill, 1, :fire, text: "Something else.")
    tab.set_network(:ok)
    wait(each(0s, 1m))
    tab.click("Accept")
    wait(5s)
    expect standing_of(ann, mill, 1, :fire).status == :in_review
    expect tab.has_text(css("body"), "changed")
  })
}
