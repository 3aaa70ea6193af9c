// Sends the photos that came with a fix, to those who may see its factory.
import calls
import server/backend { Request, User }
import server/backend_uploads { SavedFile }
import server/http
import ../share/topics { Topic }
import ./access
import ./state { database, State }

pub fn send(
  caller: http.SignedIn<Text>,
  edit out: http.Stream,
  request: Request,
  factory_id: Str,
  raised_at: Size,
  topic_name: Str,
  attempt: Size,
  index: Size,
) {
  folder = database.upload_folder()
  backend_uploads.send(request, caller, database.state(), folder, edit out, (db, user) => {
    find(db, user, factory_id, raised_at, topic_name, attempt, index)
  })
}

pub fn find(
  db: State,
  user: User,
  factory_id: Str,
  raised_at: Size,
  topic_name: Str,
  attempt: Size,
  index: Size,
) -> SavedFile {
  topic = Topic.from_name(topic_name) else fail calls.not_found()
  attempts = access.viewer(db, user, factory_id).attempts(db, raised_at, topic)
  attempts.get(attempt - 1)?.fix.photos.get(index) else fail calls.not_found()
}
