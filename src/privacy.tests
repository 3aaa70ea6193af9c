// Fails if a contact can call a route that has no proof in privacy.stet, and isn't left out below.
// The routes come from the running server, so this finds a new export by itself.
import server/scenarios { TestClient, served_routes }
import ./helpers { joined }
import ./main { play }

// Each route that needs no proof, and why.
const left_out: [(Str, Str)] = [
  ("POST /_calls/account/join", "It's always refused, since everyone has to be invited."),
  ("POST /_calls/account/sign_in", "It reads only the accounts."),
  ("POST /_calls/account/change_password", "It reads only the accounts."),
  ("POST /_calls/reset/send_link", "It reads only the accounts."),
  ("POST /_calls/reset/set_password", "It reads only the accounts."),
  ("POST /_calls/session", "It's Stet's own, and says who is signed in."),
  ("POST /_calls/sign_out", "It's Stet's own, and ends the session."),
  ("POST /_calls/live", "It's Stet's own, and only runs the other queries again as its caller."),
  ("GET /assets/*", "The page's files are the same for everyone."),
  ("GET /*", "The page's files are the same for everyone."),
  ("GET /healthz", "It always says yes."),
]

// Each of these routes leaves the rows to one function, which is what its proof calls.
const handed_to: [(Str, Str)] = [
  ("POST /_calls/factories/contacts", "factories.enabled_contacts"),
  ("POST /_calls/findings/send_fix", "fix.save"),
  ("GET /photos/:factory_id/:raised_at/:topic_name/:attempt/:index", "photos.find"),
]

const proofs: Str = embed "privacy.stet"

// Whether a proof calls `function` in both stores, and claims that the outcomes are the same. One
// that's written in some other way doesn't count, so a change of style fails the test.
fn has_proof(source: Str, function: Str) -> Bool {
  source.split_text("\npub fn ").list()[1..].any(rest => {
    lines = rest.cut_text("\n}").0.lines()
    lines.any(
      line => line is "  claim if look_alike(a, b, user) \{ result }"
        | "  claim if look_alike(old a, old b, user) \{ result and look_alike(a, b, user) }"
    )
      and ["a", "b"].all(store => lines.any(line => is_call_in(store, function, line)))
      and lines.last() == "  proof_only(identical(from_a, from_b))"
  })
}

fn is_call_in(store: Str, function: Str, line: Str) -> Bool {
  arguments = line.strip_prefix("  from_{store} = outcome(() => {function}(") else return false
  arguments.replace(",", " ").replace(")", " ").words().list().has(store)
}

fn is_covered(route: Str) -> Bool {
  if handed_to.first_where(it => it.0 == route) is some((_, function)) {
    return has_proof(proofs, function)
  }

  route.strip_prefix("POST /_calls/") is some(name) and has_proof(proofs, name.replace("/", "."))
}

// An export that takes `Staff` refuses a contact before it reads its arguments. Any other complains
// that these aren't JSON.
fn is_only_for_staff(contact: TestClient, route: Str) -> Bool {
  (method, path) = route.cut(' ')
  contact.call(method, path else panic("a route has a path"), "not JSON").status() == 403
}

test "each route that a contact can call has a privacy proof, or is left out for a reason"
    with scenarios {
  play(() => {
    ann = joined("ann")
    routes = served_routes().map(((method, path)) => "{method} {path}")
    expect left_out.all(((route, reason)) => routes.has(route) and not reason.is_blank())
    expect handed_to.all(((route, _)) => routes.has(route))
    expect not is_only_for_staff(ann, "POST /_calls/findings/decide")

    needing_a_proof = routes.filter(route => {
      not (left_out.any(it => it.0 == route) or is_only_for_staff(ann, route) or is_covered(route))
    })

    expect needing_a_proof == []
  })
}

test "a proof only counts if it compares that export in both stores" {
  expect is_covered("POST /_calls/reports/one")
  expect not is_covered(each("POST /_calls/reports/on", "POST /_calls/new/one", "GET /reports/one"))

  (right, wrong) = each(
    ("reports.one(user, b,", "reports.one(user, a,"),
    ("  claim if look_alike", "  // claim if look_alike"),
    ("pub fn same_report", "fn same_report"),
    ("identical(from_a, from_b)", "identical(from_a, from_a)"),
  )

  expect not has_proof(proofs.replace(right, wrong), "reports.one")
}
