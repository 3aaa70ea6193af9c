// Each scene starts from Kiln's first visit (helpers.tests), so fire's deadline is March 31.
import server/scenarios { checkpoint, kill, set_peer, start, wait }
import ../share/topics { Topic }
import ./helpers {
  add_factory, all_mail, ann, auditor, both, contact_at, correct_visit, decide_on, dhaka_factory,
  extending, fix, go_to, invited, keep_failing_for, last_mail_to, late, mail_to, message_ids, near,
  once_relay_is_back, record_visit, reminders_to, retire, set_time_zone, told_to, visited_kiln,
  withdraw_visit,
}
import ./main { play }
import ./people

with scenarios

// The reminders that Ann gets in the first hour of a day.
fn early_on(month_and_day: Str) -> List<Text> {
  since = checkpoint()
  go_to(month_and_day, at: "00:00")
  wait(1h)
  reminders_to("ann", since)
}

fn in_an_hour() -> List<Text> {
  since = checkpoint()
  wait(1h)
  reminders_to("ann", since)
}

fn after_restart() -> List<Text> {
  since = checkpoint()
  kill()
  start([])
  wait(1h)
  reminders_to("ann", since)
}

test "a silent factory is reminded once before its deadline and once after, and no other is" {
  play(() => {
    kiln = visited_kiln()
    forge = add_factory(auditor(), "Forge")
    record_visit(auditor(), forge, "2027-03-01", [(:fire, :minor)])
    _ = contact_at(forge, "bo")
    wait(1m)
    since = checkpoint()
    expect early_on("03-23") == []
    expect early_on("03-24") == [near] and after_restart() == []
    expect early_on("03-25") == [] and early_on("03-31") == []
    expect early_on("04-01") == [late] and after_restart() == [] and early_on("04-02") == []
    expect last_mail_to("ann", since).lines() == [
      "A finding is overdue. Sign in to see where your factory stands:",
      "",
      "https://app.example/factories/{kiln}",
    ]
    expect all_mail(since).size == 2
  })
}

test "each contact who isn't disabled is reminded" {
  play(() => {
    kiln = visited_kiln()
    _ = contact_at(kiln, "bo")
    auditor().send(Server.people.set_disabled(invited("cy", factory_id: kiln).1, true))
    since = checkpoint()
    _ = early_on("03-24")
    expect ["ann", "bo", "cy"].map(name => reminders_to(name, since).size) == [1, 1, 0]
  })
}

test "no reminder comes while a fix that's in time waits, and a new deadline has its own" {
  play(() => {
    kiln = visited_kiln()
    fix(ann(), kiln, 1, :wages)
    expect early_on("03-24") == [near] and early_on("03-31") == []
    fix(ann(), kiln, 1, :fire)
    expect early_on("04-01") == [] and early_on("05-10") == []
    decide_on(auditor(), kiln, 1, :fire, :returned)
    expect early_on("05-16") == [] and early_on("05-17") == [near] and early_on("05-24") == []
    fix(ann(), kiln, 1, :fire)
    expect early_on("05-28") == []
    decide_on(auditor(), kiln, 1, :fire, :returned)
    expect in_an_hour() == [late] and early_on("05-31") == []
  })
}

test "no reminder comes for a finding that has been fixed" {
  play(() => {
    kiln = visited_kiln()
    go_to("03-10")
    for topic in [Topic.fire, :wages] {
      fix(ann(), kiln, 1, topic)
      decide_on(auditor(), kiln, 1, topic, :accepted)
    }

    expect ["03-24", "04-01", "05-23", "05-31"].flat_map(today => early_on(today)) == []
  })
}

test "reminders that fall together share one mail, at the factory's own midnight" {
  play(() => {
    _ = dhaka_factory()
    _ = early_on("03-31")
    since = checkpoint()
    go_to("03-31", at: "17:00")
    wait(59m)
    expect reminders_to("bo", since) == []
    wait(1h)
    expect reminders_to("bo", since) == [late]
  })
}

test "one mail tells of both a deadline that's near and one that's past" {
  play(() => {
    kiln = visited_kiln()
    auditor().send(extending(kiln, "2027-05-22"))
    expect early_on("05-15") == [near] and early_on("05-23") == [both]
  })
}

test "a reminder that's missed while the server is off follows its start, if it still applies" {
  is_retired = each(false, true)
  play(() => {
    kiln = visited_kiln()
    _ = early_on("03-19")
    if is_retired { retire(auditor(), kiln) }
    expect early_on("03-20") == []
    kill()
    go_to("04-02")
    since = checkpoint()
    start([])
    wait(2h)
    expect reminders_to("ann", since) == if is_retired { [] } else { [late] }
  })
}

type Meanwhile = nothing | fix_sent | retired | deadline_passed

test "a reminder that the mail relay held up is only sent if it still applies" {
  meanwhile = each(Meanwhile.all)
  play(() => {
    kiln = visited_kiln()
    set_peer("smtp", :down)
    _ = early_on("03-31")
    if meanwhile is :fix_sent { fix(ann(), kiln, 1, :fire) }
    if meanwhile is :retired { retire(auditor(), kiln) }
    if meanwhile is :deadline_passed { go_to("04-01") }
    expect reminders_to("ann", once_relay_is_back()) == match meanwhile {
      :nothing => [near]
      :fix_sent | :retired => []
      :deadline_passed => [late]
    }
  })
}

test "a reminder outlasts ten days without a relay, and a restart, if it still applies" {
  is_fixed = each(false, true)
  play(() => {
    kiln = visited_kiln()
    expect early_on("03-24") == [near]
    go_to("03-31", at: "23:00")
    set_peer("smtp", :down)
    wait(4 * 24h)
    if is_fixed {
      fix(ann(), kiln, 1, :fire)
      decide_on(auditor(), kiln, 1, :fire, :accepted)
    }

    kill()
    start([])
    wait(6 * 24h)
    expect told_to("ann", once_relay_is_back())
      == [Text(if is_fixed { "Your fix has been accepted" } else { late })]
    expect early_on("04-12") == []
  })
}

test "after twenty days without a relay, a contact hears of a return and that they're overdue" {
  play(() => {
    kiln = visited_kiln()
    fix(ann(), kiln, 1, :fire)
    go_to("04-10")
    wait(1m)
    set_peer("smtp", :down)
    decide_on(auditor(), kiln, 1, :fire, :returned)
    wait(20 * 24h)
    expect told_to("ann", once_relay_is_back()).sorted() == [late, "Your fix has been returned"]
  })
}

test "whatever holds up a reminder, it's tried for as long as it applies" {
  trouble: scenarios.PeerResponse = each(:down, :stall, :status(451))
  (from, days, expected) = each(("03-24", 7, near), ("05-31", 1_000, late))
  play(() => {
    kiln = visited_kiln()
    fix(ann(), kiln, 1, :wages)
    wait(1m)
    set_peer("smtp", trouble)
    go_to(from)
    keep_failing_for(days)
    expect told_to("ann", once_relay_is_back()) == [Text(expected)]
  })
}

test "a reminder that the relay refuses isn't tried again" {
  play(() => {
    _ = visited_kiln()
    set_peer("smtp", :status(550))
    _ = early_on("04-01")
    expect told_to("ann", once_relay_is_back()) == []
  })
}

test "a reminder isn't lost if the factory's day goes back before it's sent" {
  play(() => {
    kiln = visited_kiln()
    set_peer("smtp", :down)
    _ = early_on("04-01")
    if each(true, false) {
      go_to("03-31", at: "23:55")
    } else {
      set_time_zone(auditor(), kiln, "America/Mexico_City")
    }

    set_peer("smtp", :ok)
    since = checkpoint()
    wait(24h)
    expect reminders_to("ann", since).count(said => said == late) == 1
  })
}

test "a deadline that a correction brings back isn't reminded of again, but a new finding's is" {
  play(() => {
    kiln = visited_kiln()
    expect early_on("04-01") == [late]
    correct_visit(auditor(), kiln, 1, on: "2027-03-05", found: [(:fire, :major)])
    expect in_an_hour() == [near]
    correct_visit(auditor(), kiln, 1, on: "2027-03-01", found: [(:fire, :major)])
    expect in_an_hour() == []

    withdraw_visit(auditor(), kiln, 1)
    record_visit(auditor(), kiln, "2027-03-01", [(:fire, :major)])
    expect in_an_hour() == [late]
  })
}

test "a reminder that meets a crash or a bad disk is neither lost nor made twice" {
  set_time_limit(2m)
  play(() => {
    _ = visited_kiln()
    expect early_on("03-31") == [near]
    go_to("03-31", at: "23:50")
    wait(9m + 58s)
    since = checkpoint()
    simulate(() => wait(10s))
    wait(1h)
    ids = message_ids(mail_to("ann", since))
    expect ids.size == 1 and not ids.has("")
    expect reminders_to("ann", since).all(said => said == late)
  })
}
