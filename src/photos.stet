// Sends the photos that came with a fix, to those who may see its factory.
import calls
import server/backend { Request }
import server/backend_uploads
import server/http
import ../share/topics { Topic }
import ./access
import ./state { database }

pub fn send(
  caller: http.SignedIn<Text>,
  edit out: http.Stream,
  request: Request,
  factory_id: Str,
  raised_at: Size,
  topic_name: Str,
  attempt: Size,
  index: Size,
) {
  folder = database.upload_folder()
  backend_uploads.send(request, caller, database.state(), folder, edit out, (db, user) => {
    topic = Topic.from_name(topic_name) else fail calls.not_found()
    attempts = access.viewer(db, user, factory_id).attempts(db, raised_at, topic)
    attempts.get(attempt - 1)?.fix.photos.get(index) else fail calls.not_found()
  })
}
