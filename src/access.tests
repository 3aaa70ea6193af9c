import server/access_test { Customer }
import server/scenarios { anonymous }
import server/two_worlds
import ./account { joined, signed_in }
import ./factories { add_factory }
import ./findings { decide_on, fix }
import ./main { play }
import ./visits { record_visit }
import ./people { contact_at, invited }

// This fails if a user can see or change what's another's, or use what's only for staff. It finds
// each export by itself, so keep it when you replace the example. If the app is meant to share
// something, list that here.
test "each route keeps users apart" with scenarios {
  set_time_limit(5m)
  access_test.run(play, set_up_users, [
    :shared("/_calls/account/join"),
    :shared("/_calls/reset/*"),
  ])
}

// The test above lets a `:shared` route send anything. This one plays a scene twice, changing only
// a secret, and fails if any route then sends an outsider something different. Copy it for each
// thing that your app hides, such as a private title or a bid.
test "only staff can tell what a member's email address is" with scenarios {
  set_time_limit(5m)
  two_worlds.run(play, worlds => {
    (admin, (bo, _)) = (signed_in("admin"), invited("bo"))
    _ = worlds.secretly_either(
      owner: admin,
      outsiders: [bo, anonymous()],
      () => admin.post_call(Server.people.invite("Ann", "ann@example.com", :contact)),
      () => admin.post_call(Server.people.invite("Ann", "amy@example.com", :contact)),
    )
  })
}

// List what a lower role may use after `except`, so that a route that's added later is refused too.
const only_for_admins = """
  /_calls/people/* except /_calls/people/list /_calls/people/invite /_calls/people/withdraw
  /_calls/people/set_disabled /_calls/people/set_factory
  """

// This is called for each of two factories, on one server. If the test can't make an export work,
// it prints a line to add here, and a release waits for that.
fn set_up_users(name: Str) -> Customer {
  (signed_out, admin) = (joined("old-{name}"), signed_in("admin"))
  factory_id = add_factory(admin, "{name} mill")
  user = contact_at(factory_id, name)
  record_visit(
    admin,
    factory_id,
    "2027-01-04",
    [(:fire, :minor), (:wages, :major)],
    note: "{name} blocks its exits",
  )
  expect signed_out.post("/_calls/sign_out", "").status() == 204
  fix(user, factory_id, 1, :fire, text: "{name} cleared them")
  decide_on(admin, factory_id, 1, :fire, :returned)
  fix(user, factory_id, 1, :fire, text: "{name} painted lines")
  fix(user, factory_id, 1, :wages, text: "{name} paid")
  decide_on(admin, factory_id, 1, :wages, :returned)
  ((auditor, _), (leaver, leaver_id)) =
    (invited("auditor-{name}", :auditor), invited("left-{name}", factory_id: factory_id))
  Customer {
    people: [user],
    staff: [copy admin, copy auditor],  // They may see every user's data.
    staff_only: [
      "/_calls/people/*", "/_calls/factories/add", "/_calls/visits/record",
      "/_calls/findings/decide", "/_calls/visits/blank_form",
    ],
    refused: [(signed_out, "/_calls/account/me"), (auditor, only_for_admins)],
    leavers: [(leaver, admin.new_call(Server.people.set_disabled(leaver_id, true)))],
  }
}
