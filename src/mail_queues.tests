// What becomes of each kind of mail while none can be sent. Each scene starts from Kiln's first
// visit (helpers.tests).
import server/scenarios { checkpoint, set_peer, start, wait }
import ./helpers {
  all_mail, ann, auditor, decide_on, fix, go_to, id_of, keep_failing_for, late, mail_to,
  once_relay_is_back, standing_of, subjects_to, visited_kiln,
}
import ./main { play }
import ./people

with scenarios

test "after 35 days without a relay, a fix's mail and a reminder still come, but news doesn't" {
  play(() => {
    kiln = visited_kiln()
    fix(ann(), kiln, 1, :fire)
    go_to("04-10")
    wait(1m)
    set_peer("smtp", :down)
    decide_on(auditor(), kiln, 1, :fire, :returned)
    fix(ann(), kiln, 1, :wages)
    keep_failing_for(35)

    since = once_relay_is_back()
    expect subjects_to("admin", since) == ["A fix is waiting: Wages at Kiln"]
    expect subjects_to("ann", since) == [late]
  })
}

test "an invitation outlasts two days without a relay, and after four it takes a new link" {
  (outage, does_come) = each((48h, true), (96h, false))
  play(() => {
    kiln = visited_kiln()
    set_peer("smtp", :down)
    auditor().send(Server.people.invite("Bo", "bo@example.com", :contact, kiln))
    wait(outage)

    since = once_relay_is_back()
    if not does_come {
      expect mail_to("bo", since).is_empty()
      auditor().send(Server.people.send_new_link(id_of(auditor(), "bo")))
      wait(1m)
    }

    expect subjects_to("bo", since) == ["You're invited"]
  })
}

test "while a mail setting is wrong, the log says so once, and the mail waits for a restart" {
  (wrong, right) = each(
    ("MAIL_FROM=nobody", "MAIL_FROM=app@example.com"),
    ("SITE_URL=nowhere", "SITE_URL=https://app.example"),
  )

  play(() => {
    kiln = visited_kiln()
    wait(1m)
    since = checkpoint()
    start([wrong])
    fix(ann(), kiln, 1, :fire)
    fix(ann(), kiln, 1, :wages)
    decide_on(auditor(), kiln, 1, :wages, :accepted)
    expect auditor().send(Server.people.invite("Bo", "bo@example.com", :contact, kiln)) fails e
      and e.message == "This site can't send email yet."
    wait(1h)
    expect all_mail(since).is_empty()
    expect since.log_lines().count(line => line.contains("mail can't be sent")) == 1

    start([right])
    wait(1h)
    expect standing_of(ann(), kiln, 1, :fire).status is :in_review
    expect standing_of(ann(), kiln, 1, :wages).status is :fixed
    expect subjects_to("admin", since) == ["A fix is waiting: Fire safety at Kiln"]
    expect subjects_to("ann", since) == ["Your fix has been accepted"]
    expect all_mail(since).size == 2
  })
}
