import server/scenarios { Checkpoint, checkpoint, set_peer, wait }
import ./helpers {
  add_factory, contact_at, correct_visit, decide_on, extending, fix, invited, keep_failing_for,
  last_mail_to, mail_to, mill_with_finding, moving, once_relay_is_back, record_visit, retire,
  told_to, withdraw_visit,
}
import ./main { play }
import ./people
import ./records { Verdict }

with scenarios

fn read_after_a_minute(since: Checkpoint) -> Text {
  wait(1m)
  last_mail_to("ann", since)
}

test "a factory's contacts hear of a decision and a visit, but not what was written" {
  play(() => {
    (auditor, ann, mill) = mill_with_finding()
    fix(ann, mill, 1, :fire)
    since = checkpoint()
    verdict = each(Verdict.accepted, Verdict.returned)
    decide_on(auditor, mill, 1, :fire, verdict, note: "A private note.")
    expect read_after_a_minute(since).starts_with("Your fix has been {verdict.name}.")

    record_visit(auditor, mill, "2027-03-01", [(:wages, :major)])
    expect read_after_a_minute(since).lines() == [
      "Your audit report is ready. Sign in to see where your factory stands:",
      "",
      "https://app.example/factories/{mill}",
    ]
    expect mail_to("ann", since).size == 2
  })
}

test "each of a factory's contacts is mailed" {
  play(() => {
    (auditor, _, mill) = mill_with_finding()
    _ = contact_at(mill, "bo")
    since = checkpoint()
    record_visit(auditor, mill, "2027-03-01", [])
    wait(1m)
    expect ["ann", "bo"].map(name => mail_to(name, since).size) == [1, 1]
  })
}

test "a correction and a withdrawal are each mailed as what they are" {
  play(() => {
    (auditor, _, mill) = mill_with_finding()
    since = checkpoint()
    correct_visit(auditor, mill, 1, found: [(:fire, :major)])
    expect read_after_a_minute(since).starts_with("Your audit report has been corrected.")

    // The second time, this changes nothing.
    correct_visit(auditor, mill, 1, found: [(:fire, :major)])
    withdraw_visit(auditor, mill, 1)
    expect read_after_a_minute(since).starts_with("Your audit report has been withdrawn.")
    expect mail_to("ann", since).size == 2
  })
}

test "mail that was held up isn't sent to a contact who has left the factory meanwhile" {
  play(() => {
    (auditor, _, mill) = mill_with_finding()
    (forge, bo_id) = (add_factory(auditor, "Forge"), invited("bo", factory_id: mill).1)
    set_peer("smtp", :down)
    record_visit(auditor, mill, "2027-03-01", [])
    wait(1m)
    _ = auditor.send(moving(bo_id, mill, each(some(forge), none)))

    since = once_relay_is_back()
    expect ["ann", "bo"].map(name => mail_to(name, since).size) == [1, 0]
  })
}

test "whatever holds up any kind of news, it's tried for 30 days, unless the relay refuses it" {
  news = each(News.all)
  trouble: scenarios.PeerResponse = each(:down, :stall, :status(451), :status(550))
  play(() => {
    (auditor, ann, mill) = mill_with_finding()
    retire(auditor, mill)  // so that it gets no reminders
    if news is :fix_accepted | :fix_returned { fix(ann, mill, 1, :fire) }
    wait(1m)
    set_peer("smtp", trouble)
    match news {
      :visit_recorded => record_visit(auditor, mill, "2027-03-01", [])
      :visit_corrected => correct_visit(auditor, mill, 1, found: [(:fire, :major)])
      :visit_withdrawn => withdraw_visit(auditor, mill, 1)
      :fix_accepted => decide_on(auditor, mill, 1, :fire, :accepted)
      :fix_returned => decide_on(auditor, mill, 1, :fire, :returned)
      :deadline_extended => auditor.send(extending(mill, "2027-06-01"))
    }

    keep_failing_for(30)
    wait(1h)
    expect told_to("ann", once_relay_is_back())
      == if trouble is :status(550) { [] } else { [Text(news.subject)] }
  })
}

test "nothing is mailed to another factory, or to someone who has been disabled" {
  play(() => {
    (auditor, _, mill) = mill_with_finding()
    _ = contact_at(add_factory(auditor, "Forge"), "bo")
    auditor.send(Server.people.set_disabled(invited("cy", factory_id: mill).1, true))
    since = checkpoint()
    record_visit(auditor, mill, "2027-03-01", [])
    wait(1m)
    expect ["ann", "bo", "cy"].map(name => mail_to(name, since).size) == [1, 0, 0]
  })
}
