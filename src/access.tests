import calls { Edit, Seen }
import server/access_test { Customer }
import server/scenarios { TestClient, anonymous }
import server/two_worlds
import ../share/checklist { Checklist }
import ../share/ratings { Severity }
import ../share/schedule { day }
import ../share/scoring { Past }
import ../share/topics { Topic }
import ./extensions { Extendable }
import ./factories
import ./findings { Standing }
import ./helpers {
  add_factory, contact_at, decide_on, extending, fix, invited, joined, mill_with_finding, moving,
  no_photos, one_photo, record_visit, signed_in, standing_of, withdrawing_answered,
}
import ./main { play }
import ./people
import ./records { Details }
import ./reports { Correctable }

// This fails if one factory can see or change another's rows, or use what's only for auditors. It
// finds each export by itself.
test "each route keeps users apart" with scenarios {
  set_time_limit(5m)
  access_test.run(play, set_up_users, [
    :shared("/_calls/account/join"),
    :shared("/_calls/reset/*"),
  ])
}

// Each of these plays a scene twice, changing only a secret, and fails if any route then sends an
// outsider something different.
test "only auditors can tell what someone's email address is" with scenarios {
  set_time_limit(5m)
  two_worlds.run(play, worlds => {
    (admin, ann, mill) = mill_with_finding()
    _ = worlds.secretly_either(
      owner: admin,
      outsiders: [ann, anonymous()],
      () => admin.post_call(Server.people.invite("Cy", "cy@example.com", :contact, mill)),
      () => admin.post_call(Server.people.invite("Cy", "cyd@example.com", :contact, mill)),
    )
    pry_into([ann, anonymous()], standing_of(admin, mill, 1, :fire))
    try_new_links([ann, anonymous()], admin)
  })
}

test "a factory can't tell what has happened at another" with scenarios {
  set_time_limit(5m)
  two_worlds.run(play, worlds => {
    (auditor, ann, mill) = mill_with_finding()
    forge = add_factory(auditor, "Forge")
    record_visit(auditor, forge, "2027-02-01", [(:fire, :minor)])
    bo = contact_at(forge, "bo")
    before = standing_of(ann, mill, 1, :fire)
    _ = worlds.secretly(owner: ann, outsiders: [bo, anonymous()], () => {
      fix(ann, mill, 1, :fire, photos: one_photo("a clear exit"))
      decide_on(auditor, mill, 1, :fire, :accepted)
      record_visit(auditor, mill, "2027-03-01", [(:fire, :major)])
      auditor.post_call(Server.factories.add(Details { name: "Kiln", place: "Stoke" }))
    })

    pry_into([bo, anonymous()], before)
  })
}

test "a factory can't tell that another's fix was returned and sent again" with scenarios {
  set_time_limit(5m)
  two_worlds.run(play, worlds => {
    auditor = signed_in("admin")
    (kiln, forge) = (add_factory(auditor, "Kiln"), add_factory(auditor, "Forge"))
    record_visit(auditor, kiln, "2026-10-01", [(:wages, :minor)])
    (ann, bo) = (contact_at(kiln, "ann"), contact_at(forge, "bo"))
    fix(ann, kiln, 1, :wages)
    before = standing_of(ann, kiln, 1, :wages)
    _ = worlds.secretly(owner: ann, outsiders: [bo, anonymous()], () => {
      decide_on(auditor, kiln, 1, :wages, :returned)
      seen = Seen.of(standing_of(ann, kiln, 1, :wages))
      ann.post_call(Server.findings.send_fix(seen, "Paid in full.", no_photos))
    })

    pry_into([bo, anonymous()], before)
  })
}

test "a factory can't tell that another's deadline was extended" with scenarios {
  set_time_limit(5m)
  two_worlds.run(play, worlds => {
    (auditor, ann, mill) = mill_with_finding()
    forge = add_factory(auditor, "Forge")
    record_visit(auditor, forge, "2027-02-01", [(:fire, :minor)])
    bo = contact_at(forge, "bo")
    extension = extending(mill, "2027-06-30")
    _ = worlds.secretly(
      owner: auditor,
      outsiders: [bo, anonymous()],
      () => auditor.post_call(extension),
    )
    pry_into([bo, anonymous()], standing_of(ann, mill, 1, :fire))
    try_new_links([bo, anonymous()], auditor)
  })
}

// privacy.stet doesn't cover what an admin's mutation might copy elsewhere.
test "no contact can tell what a withdrawal's reason was, even at its own factory" with scenarios {
  set_time_limit(5m)
  two_worlds.run(play, worlds => {
    (admin, ann, mill) = mill_with_finding()
    bo = contact_at(add_factory(admin, "Forge"), "bo")
    fix(ann, mill, 1, :fire)
    _ = worlds.secretly_either(
      owner: admin,
      outsiders: [ann, bo, anonymous()],
      () => admin.post_call(withdrawing_answered(admin, mill, 1, reason: "Meant for Forge.")),
      () => admin.post_call(withdrawing_answered(admin, mill, 1, reason: "A trial.")),
    )
    record_visit(admin, mill, "2027-03-01", [(:fire, :minor)])
    fix(ann, mill, 1, :fire)
    pry_into([ann, bo, anonymous()], standing_of(ann, mill, 1, :fire))
    try_new_links([ann, bo, anonymous()], admin)
  })
}

// privacy.stet doesn't cover names, or who belongs where.
test "a factory can't tell who works at another" with scenarios {
  set_time_limit(5m)
  two_worlds.run(play, worlds => {
    (auditor, _, mill) = mill_with_finding()
    bo = contact_at(add_factory(auditor, "Forge"), "bo")
    _ = worlds.secretly(owner: auditor, outsiders: [bo, anonymous()], () => {
      auditor.post_call(Server.people.invite("Cy", "cy@example.com", :contact, mill))
    })

    pry_into([bo, anonymous()], standing_of(auditor, mill, 1, :fire))
    try_new_links([bo, anonymous()], auditor)
  })
}

// two_worlds can't make up these calls.
fn pry_into(outsiders: [TestClient], standing: Standing) {
  topic = standing.line.topic
  for outsider in outsiders {
    _ = outsider.post_call(Server.findings.one(standing.factory_id, 1, topic))
    _ = outsider.get("/photos/{standing.factory_id}/1/{topic.name}/1/0")
    _ = outsider.post_call(Server.findings.decide(Seen.of(standing), :accepted, ""))
    _ = outsider.post_call(Server.findings.send_fix(Seen.of(standing), "Done.", no_photos))
    seen = Seen.of(Extendable { standing, deadline: day("2027-05-02") })
    _ = outsider.post_call(Server.extensions.extend(seen, day("2027-06-30"), "It takes time."))
    visit = Seen.of(Correctable { past: Past {}, recorded_at: standing.recorded_at })
    clean = Checklist { day: day("2027-02-01"), checks: [] }
    _ = outsider.post_call(
      Server.reports.correct(standing.factory_id, visit, Edit.of(clean, clean))
    )
  }
}

fn try_new_links(outsiders: [TestClient], auditor: TestClient) {
  newest = auditor.send(Server.people.list()).last() else panic("they're listed themselves")
  for outsider in outsiders {
    _ = outsider.post_call(Server.people.send_new_link(newest.id))
  }
}

// List what a lower role may use after `except`, so that a route that's added later is refused too.
const only_for_admins = """
  /_calls/people/* except /_calls/people/list /_calls/people/invite /_calls/people/withdraw
  /_calls/people/send_new_link /_calls/people/set_disabled /_calls/people/set_factory
  """

const only_for_auditors: List<Text> = [
  "/_calls/people/*",
  "/_calls/visits/*",
  "/_calls/extensions/*",
  "/_calls/factories/add",
  "/_calls/factories/update",
  "/_calls/factories/time_zones",
  "/_calls/findings/decide",
  "/_calls/reports/correction_form",
  "/_calls/reports/correct",
  "/_calls/reports/withdraw",
  "/_calls/reports/withdraw_answered",
]

// This is called for each of two factories, on one server. If the test can't make an export work,
// it prints a line to add here.
fn set_up_users(name: Str) -> Customer {
  (signed_out, admin) = (joined("old-{name}"), signed_in("admin"))
  expect signed_out.post("/_calls/sign_out", "").status() == 204
  details = Details { name: "{name} mill", place: "{name} town", time_zone: "Europe/Lisbon" }
  factory_id = admin.send(Server.factories.add(details))
  (contact, (auditor, _)) = (contact_at(factory_id, name), invited("auditor-{name}", :auditor))
  (leaver, leaver_id) = invited("left-{name}", factory_id: factory_id)

  // The test varies this call, and may unlink whoever it names. So that's a spare.
  _ = admin.send(moving(invited("spare-{name}").1, none, factory_id))
  add_history(admin, contact, factory_id, name)
  Customer {
    people: [contact],
    staff: [copy admin, copy auditor],  // They may see every factory.
    staff_only: only_for_auditors,
    refused: [
      (signed_out, "/_calls/account/me"),
      (auditor, only_for_admins),
      (auditor, "/_calls/reports/withdraw_answered"),
    ],
    leavers: [(leaver, admin.new_call(moving(leaver_id, factory_id, none)))],
  }
}

// This leaves a fix to review, a finding to answer and a visit to correct.
fn add_history(auditor: TestClient, contact: TestClient, factory_id: Str, name: Str) {
  found = Topic.all.map(topic => (topic, Severity.minor))
  record_visit(auditor, factory_id, "2027-01-04", found, note: "{name} has a problem")
  fix(contact, factory_id, 1, :fire, text: "{name} cleared the exits", photos: one_photo(name))
  expect contact.get("/photos/{factory_id}/1/fire/1/0").status() == 200
  record_visit(auditor, factory_id, "2027-02-01", [(:fire, :major)], note: "{name} is worse")
}
