import calls { Seen }
import server/scenarios { Checkpoint, checkpoint, last_as_reply, set_peer, wait }
import ./helpers {
  add_factory, contact_at, correct_visit, decide_on, extending, fix, invited, keep_failing_for,
  mill_with_finding, moving, once_relay_is_back, record_visit, retire, withdraw_visit,
}
import ./main { play }
import ./people
import ./records { Verdict }

with scenarios

fn mail_count(name: Str, since: Checkpoint) -> Int {
  since.outgoing_calls("MAIL {name}@example.com").size
}

fn last_mail_to_ann(since: Checkpoint) -> Text {
  wait(1m)
  copy last_as_reply(since.outgoing_calls("MAIL ann@example.com")).body
}

test "a factory's contacts hear of a decision and a visit, but not what was written" {
  play(() => {
    (auditor, ann, mill) = mill_with_finding()
    fix(ann, mill, 1, :fire)
    since = checkpoint()
    verdict = each(Verdict.accepted, Verdict.returned)
    decide_on(auditor, mill, 1, :fire, verdict, note: "A private note.")
    expect last_mail_to_ann(since).starts_with("Your fix has been {verdict.name}.")

    record_visit(auditor, mill, "2027-03-01", [(:wages, :major)])
    expect last_mail_to_ann(since).lines() == [
      "Your audit report is ready. Sign in to see where your factory stands:",
      "",
      "https://app.example/factories/{mill}",
    ]
    expect mail_count("ann", since) == 2
  })
}

test "each of a factory's contacts is mailed" {
  play(() => {
    (auditor, _, mill) = mill_with_finding()
    _ = contact_at(mill, "bo")
    since = checkpoint()
    record_visit(auditor, mill, "2027-03-01", [])
    wait(1m)
    expect ["ann", "bo"].map(name => mail_count(name, since)) == [1, 1]
  })
}

test "a correction and a withdrawal are each mailed as what they are" {
  play(() => {
    (auditor, _, mill) = mill_with_finding()
    since = checkpoint()
    correct_visit(auditor, mill, 1, found: [(:fire, :major)])
    expect last_mail_to_ann(since).starts_with("Your audit report has been corrected.")

    // The second time, this changes nothing.
    correct_visit(auditor, mill, 1, found: [(:fire, :major)])
    withdraw_visit(auditor, mill, 1)
    expect last_mail_to_ann(since).starts_with("Your audit report has been withdrawn.")
    expect mail_count("ann", since) == 2
  })
}

test "mail that was held up isn't sent to a contact who has left the factory meanwhile" {
  play(() => {
    (auditor, _, mill) = mill_with_finding()
    (forge, bo_id) = (add_factory(auditor, "Forge"), invited("bo", factory_id: mill).1)
    set_peer("smtp", :down)
    record_visit(auditor, mill, "2027-03-01", [])
    wait(1m)
    _ = auditor.send(moving(bo_id, mill, each(some(forge), none)))

    since = checkpoint()
    set_peer("smtp", :ok)
    wait(1h)
    expect ["ann", "bo"].map(name => mail_count(name, since)) == [1, 0]
  })
}

test "whatever holds up any kind of news, it's tried for 30 days, unless the relay refuses it" {
  news = each(News.all)
  trouble: scenarios.PeerResponse = each(:down, :stall, :status(451), :status(550))
  play(() => {
    (auditor, ann, mill) = mill_with_finding()
    retire(auditor, mill)  // so that it gets no reminders
    if news is :fix_accepted | :fix_returned { fix(ann, mill, 1, :fire) }
    wait(1m)
    set_peer("smtp", trouble)
    match news {
      :visit_recorded => record_visit(auditor, mill, "2027-03-01", [])
      :visit_corrected => correct_visit(auditor, mill, 1, found: [(:fire, :major)])
      :visit_withdrawn => withdraw_visit(auditor, mill, 1)
      :fix_accepted => decide_on(auditor, mill, 1, :fire, :accepted)
      :fix_returned => decide_on(auditor, mill, 1, :fire, :returned)
      :deadline_extended => auditor.send(extending(mill, "2027-06-01"))
    }

    keep_failing_for(30)
    wait(1h)
    expect once_relay_is_back() == if trouble is :status(550) { [] } else { [Text(news.subject)] }
  })
}

test "nothing is mailed to another factory, or to someone who has been disabled" {
  play(() => {
    (auditor, _, mill) = mill_with_finding()
    _ = contact_at(add_factory(auditor, "Forge"), "bo")
    auditor.send(Server.people.set_disabled(invited("cy", factory_id: mill).1, true))
    since = checkpoint()
    record_visit(auditor, mill, "2027-03-01", [])
    wait(1m)
    expect ["ann", "bo", "cy"].map(name => mail_count(name, since)) == [1, 0, 0]
  })
}
