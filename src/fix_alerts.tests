// The days were worked out by hand, and are in 2027.
import tasks
import test_tabs { css, open_tab }
import server/scenarios { Checkpoint, checkpoint, kill, set_peer, start, wait }
import ./helpers {
  add_factory, all_mail, ann, audit_due, contact_at, correct_visit, deadlines_at, decide_on,
  extending, fix, fixing, go_to, id_of, invited, mail_to, message_ids, moving, once_relay_is_back,
  one_photo, record_visit, retire, set_time_zone, sign_in_by_form, signed_in, standing_of,
  visited_kiln, withdraw_answered_visit,
}
import ./main { play }
import ./people
import ./records { Verdict }
import ./roles { Role }

with scenarios

// Al and Bea are auditors, Admin and Dee are admins, and it's Al who recorded Kiln's visit.
fn staff_and_kiln(name: Str = "Kiln") -> Text {
  _ = (invited("al", :auditor), invited("bea", :auditor), invited("dee", :admin))
  visited_kiln(recorded_by: "al", name: name)
}

// Who has been mailed about a fix, and what they were told, in alphabetical order.
fn alerts(since: Checkpoint) -> List<Text> {
  ["admin", "al", "ann", "bea", "dee"].flat_map(name => alerts_to(name, since)).sorted()
}

fn alerts_to(name: Str, since: Checkpoint) -> List<Text> {
  mail_to(name, since).filter_map(mail => {
    subject = mail.header("subject")
    some(Text("{name}: {try subject.strip_prefix("A fix is waiting: ")}. {mail.body.lines()[0]}"))
  })
}

fn alerts_for_fix(kiln: Str, raised_at: Int, topic: Topic) -> List<Text> {
  since = checkpoint()
  fix(ann(), kiln, raised_at, topic)
  wait(1m)
  alerts(since)
}

const fire = "Fire safety at Kiln. The finding is major, and its deadline is 31 March 2027."
const wages = "Wages at Kiln. The finding is minor, and its deadline is 30 May 2027."
const in_time = "The fix is in time."
const late = "The fix is late."

test "a fix brings its auditor one mail, with a link and none of what was sent" with test_tabs {
  play(() => {
    kiln = staff_and_kiln()
    go_to("03-10")
    since = checkpoint()
    fix(ann(), kiln, 1, :fire, text: "The exit is clear.", photos: one_photo("a clear exit"))
    wait(1m)
    expect alerts(since) == ["al: {fire} {in_time}"]

    expect fix(ann(), kiln, 1, :fire) fails e and e.kind is :invalid
    kill()
    start([])
    wait(1h)
    [mail] = all_mail(since) else panic("nobody else is mailed, and Al only once")
    expect mail.header("subject") == "A fix is waiting: Fire safety at Kiln"
    expect mail.header("content-type").starts_with("text/plain")
    expect mail.body.lines() == [
      "The finding is major, and its deadline is 31 March 2027. The fix is in time.",
      "",
      "Sign in to accept or return it:",
      "",
      "https://app.example/factories/{kiln}/findings/1/fire",
    ]
    expect since.places_reached("The exit is clear.") == []

    tab = open_tab(mail.body.lines()[4].replace("https://app.example", ""))
    sign_in_by_form(tab, "al", "a-password")
    expect tab.has_text(css("h1"), "Fire safety") and tab.is_visible("The exit is clear.")
    expect tab.is_visible("Accept fix")
  })
}

test "each late fix has its own mail, whoever returned the one before" {
  play(() => {
    kiln = staff_and_kiln()
    go_to("04-10")
    since = checkpoint()
    expect alerts_for_fix(kiln, 1, :fire) == ["al: {fire} {late}"]
    expect audit_due(kiln) == "2027-05-27"
    go_to("04-12")
    decide_on(signed_in("bea"), kiln, 1, :fire, :returned)
    expect audit_due(kiln) == "2027-05-27"
    go_to("04-13")
    expect alerts_for_fix(kiln, 1, :fire) == ["al: {fire} {late}"]
    expect audit_due(kiln) == "2027-05-27"

    // A mailbox would hide the second if it had the same id.
    ids = message_ids(mail_to("al", since))
    expect ids.size == 2
  })
}

test "a correction or a later visit doesn't change who is mailed" {
  play(() => {
    kiln = staff_and_kiln()
    go_to("03-02")
    correct_visit(signed_in("bea"), kiln, 1, summary: "A short visit.")
    go_to("03-20")
    record_visit(signed_in("bea"), kiln, "2027-03-20", [(:wages, :major), (:chemicals, :minor)])

    go_to("03-21")
    expect alerts_for_fix(kiln, 1, :wages)
      == ["al: Wages at Kiln. The finding is major, and its deadline is 30 May 2027. {in_time}"]
    expect alerts_for_fix(kiln, 2, :chemicals) == [
      "bea: Chemicals at Kiln. The finding is minor, and its deadline is 18 June 2027. {in_time}",
    ]
  })
}

test "a fix is in time through its deadline, even at a factory that's no longer audited" {
  (today, timing) = each(("05-30", in_time), ("05-31", late))
  play(() => {
    kiln = staff_and_kiln()
    go_to("03-05")
    retire(signed_in("al"), kiln)
    go_to(today)
    expect alerts_for_fix(kiln, 1, :wages) == ["al: {wages} {timing}"]
  })
}

test "a fix is late or in time by its factory's own day" {
  (time_zone, today, at, timing) =
    each(("Asia/Dhaka", "03-31", "18:30", late), ("America/Mexico_City", "04-01", "05:30", in_time))
  play(() => {
    kiln = staff_and_kiln()
    set_time_zone(signed_in("al"), kiln, time_zone)
    go_to(today, at: at)
    expect alerts_for_fix(kiln, 1, :fire) == ["al: {fire} {timing}"]
  })
}

test "a factory's name can't stop its mail, or add a header" {
  (name, shown) = each(
    ("Kiln\r\nBcc: ann@example.com", "Kiln  Bcc: ann@example.com"),
    ("窯".repeat(100), "窯".repeat(100)),
  )

  play(() => {
    kiln = staff_and_kiln(name)
    expect alerts_for_fix(kiln, 1, :fire) == ["al: {fire.replace("Kiln", shown)} {in_time}"]
  })
}

test "of two contacts who send a fix at once, only the one that's saved is mailed" {
  play(() => {
    kiln = staff_and_kiln()
    contacts = [ann(), contact_at(kiln, "bo")]
    sending = fixing(ann(), kiln, 1, :fire)
    since = checkpoint()
    replies = simulate(only: [], () => tasks.map_index(2, i => contacts[i].post_call(sending)))
    wait(1m)
    expect replies.count(reply => reply.status() == 200) == 1
    expect alerts(since) == ["al: {fire} {in_time}"]
  })
}

// ## Mail that's held up

test "mail that's held up outlasts a restart, and only goes if its fix is still waiting" {
  (verdict, is_withdrawn) = (each(Verdict.all), each(false, true))
  play(() => {
    kiln = staff_and_kiln()
    go_to("03-10")
    set_peer("smtp", :down)
    fix(ann(), kiln, 1, :fire)
    fix(ann(), kiln, 1, :wages)
    decide_on(signed_in("bea"), kiln, 1, :fire, verdict)
    kill()
    start([])
    if is_withdrawn {
      withdraw_answered_visit(signed_in("dee"), kiln, 1)
      record_visit(signed_in("al"), kiln, "2027-03-01", [(:fire, :major), (:wages, :minor)])
    }

    expect alerts(once_relay_is_back()) == if is_withdrawn { [] } else { ["al: {wages} {in_time}"] }
  })
}

test "mail that's held up doesn't take a later fix for its own" {
  is_withdrawn = each(false, true)
  play(() => {
    kiln = staff_and_kiln()
    set_peer("smtp", :down)
    fix(ann(), kiln, 1, :fire)
    if is_withdrawn {
      withdraw_answered_visit(signed_in("dee"), kiln, 1)
      record_visit(signed_in("bea"), kiln, "2027-03-01", [(:fire, :major)])
    } else {
      decide_on(signed_in("bea"), kiln, 1, :fire, :returned)
    }

    fix(ann(), kiln, 1, :fire)
    reader = if is_withdrawn { "bea" } else { "al" }
    expect alerts(once_relay_is_back()) == ["{reader}: {fire} {in_time}"]
  })
}

test "a week's trouble at the relay loses no mail, and changes no deadline or audit" {
  trouble: scenarios.PeerResponse = each(:down, :stall, :status(550))
  play(() => {
    kiln = staff_and_kiln()
    go_to("03-31")
    wait(1m)
    set_peer("smtp", trouble)
    fix(ann(), kiln, 1, :fire)
    wait(7 * 24h)
    expect deadlines_at(kiln) == ["fire by 2027-03-31", "wages by 2027-05-30"]
    expect audit_due(kiln) == "2028-01-03"
    expect alerts(once_relay_is_back()) == ["al: {fire} {in_time}"]
  })
}

test "mail that's held up gives the rating and the deadline as they are when it goes" {
  play(() => {
    kiln = staff_and_kiln()
    go_to("06-01")
    set_peer("smtp", :down)
    fix(ann(), kiln, 1, :wages)
    record_visit(signed_in("bea"), kiln, "2027-06-01", [(:wages, :major)])
    signed_in("bea").send(extending(kiln, "2027-06-05", topic: :wages))
    expect alerts(once_relay_is_back())
      == ["al: Wages at Kiln. The finding is major, and its deadline is 5 June 2027. {in_time}"]
  })
}

// ## When the auditor has left

fn disable(name: Str, admin: Str = "admin") {
  client = signed_in(admin)
  client.send(Server.people.set_disabled(id_of(client, name), true))
}

fn give_role(name: Str, role: Role) {
  admin = signed_in("admin")
  admin.send(Server.people.set_role(id_of(admin, name), role))
}

fn about_fire(names: [Text]) -> List<Text> { names.map(name => "{name}: {fire} {in_time}") }

test "if the auditor is disabled, each admin who isn't is mailed instead" {
  play(() => {
    kiln = staff_and_kiln()
    disable("al")
    expect alerts_for_fix(kiln, 1, :fire) == about_fire(["admin", "dee"])
    disable("admin", admin: "dee")
    expect alerts_for_fix(kiln, 1, :wages) == ["dee: {wages} {in_time}"]
  })
}

test "an admin who recorded the visit is the only one mailed" {
  play(() => {
    kiln = staff_and_kiln()
    give_role("al", :admin)
    expect alerts_for_fix(kiln, 1, :fire) == about_fire(["al"])
  })
}

test "an auditor who's now another factory's contact learns nothing of this one's fix" {
  is_held_up = each(false, true)
  play(() => {
    (kiln, admin) = (staff_and_kiln(), signed_in("admin"))
    set_peer("smtp", :down)
    if is_held_up { fix(ann(), kiln, 1, :fire) }
    give_role("al", :contact)
    _ = admin.send(moving(id_of(admin, "al"), none, add_factory(admin, "Forge")))
    if not is_held_up { fix(ann(), kiln, 1, :fire) }
    expect alerts(once_relay_is_back()) == about_fire(["admin", "dee"])
  })
}

type Meanwhile = nothing | dee_disabled | dee_demoted | bea_takes_over | accepted

test "mail that's held up passes to the admins if its reader leaves meanwhile" {
  meanwhile = each(Meanwhile.all)
  play(() => {
    kiln = staff_and_kiln()
    set_peer("smtp", :down)
    fix(ann(), kiln, 1, :fire)
    disable("al")
    wait(1h)
    match meanwhile {
      :nothing => {}
      :dee_disabled => disable("dee")
      :dee_demoted => give_role("dee", :auditor)
      :accepted => decide_on(signed_in("bea"), kiln, 1, :fire, :accepted)
      :bea_takes_over => {
        disable("dee")
        wait(1h)
        give_role("bea", :admin)
        disable("admin", admin: "bea")
      }
    }

    expect alerts(once_relay_is_back()) == match meanwhile {
      :nothing => about_fire(["admin", "dee"])
      :dee_disabled | :dee_demoted => about_fire(["admin"])
      :bea_takes_over => about_fire(["bea"])
      :accepted => []
    }
  })
}

test "an admin who takes over from two gets their held-up mail under one id" {
  play(() => {
    kiln = staff_and_kiln()
    disable("al")
    set_peer("smtp", :down)
    fix(ann(), kiln, 1, :fire)
    wait(1h)
    give_role("bea", :admin)
    for name in ["admin", "dee"] { disable(name, admin: "bea") }
    since = once_relay_is_back()
    expect Set.of(alerts(since)) == Set.of(about_fire(["bea"]))
    expect message_ids(all_mail(since)).size == 1
  })
}

test "through a crash or a bad disk, a fix has its mail just if it was saved" {
  set_time_limit(3m)
  readers: List<Text> = each(["al"], ["admin", "dee"])
  play(() => {
    kiln = staff_and_kiln()
    if not readers.has("al") { disable("al") }
    contact = ann()
    sending = fixing(contact, kiln, 1, :fire)
    since = checkpoint()
    simulate(() => {
      _ = contact.post_call(sending)
      wait(2s)
    })

    wait(1h)
    ids = message_ids(all_mail(since))
    mailed: List<Text> = if standing_of(ann(), kiln, 1, :fire).fixes_sent == 1 {
      readers
    } else {
      []
    }

    expect ids.size == mailed.size
    expect Set.of(alerts(since)) == Set.of(about_fire(mailed))
  })
}
