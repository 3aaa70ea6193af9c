// The server's routes.
import server/backend
import server/http
import server/verbs { Verbs }
import ./account
import ./extensions
import ./factories
import ./findings
import ./mail_queues
import ./overview
import ./people
import ./photos
import ./reminders
import ./reports
import ./reset
import ./state { database }
import ./visits

// To keep one user from filling the server, add `calls_per_tenant` (`stet doc OVERLOAD`).
pub fn config() -> http.Config {
  http.Config {
    logged_params: ["id"],  // The log shows each mutation's id, so it mustn't be a secret.
  }
}

// A file's add_routes serves its queries and mutations.
pub fn add(edit router: backend.Router) {
  account.add_routes(edit router)
  extensions.add_routes(edit router)
  factories.add_routes(edit router)
  findings.add_routes(edit router)
  overview.add_routes(edit router)
  people.add_routes(edit router)
  reports.add_routes(edit router)
  reset.add_routes(edit router)
  visits.add_routes(edit router)
  router.stream("GET /photos/:factory_id/:raised_at/:topic_name/:attempt/:index", photos.send)
  backend.add_sign_out(edit router, database)
  router.background(() => reminders.queue_all())
  mail_queues.add_senders(edit router)
}

// Says who sent each request.
pub fn identify(request: backend.Credentials) -> backend.Identity {
  backend.identify(request, database.members())
}
