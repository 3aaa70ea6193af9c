// The factories that are audited.
import calls
import tzdata
import server/backend { Staff, Tx, User }
import server/private_rows { Private }
import ./access
import ./records { Details, Factory }
import ./state { State }

pub data FactoryName { key id: Text, name: Text }

export query list(user: User, db: State) -> List<FactoryName> {
  access.factory_ids(db, user).map(id => {
    FactoryName { id, name: access.viewer(db, user, id).factory(db).details.name }
  })
}

export mutation add(_: Staff, edit db: State, edit tx: Tx, details: Details) -> Text {
  check_time_zone(details)
  id = tx.new_id()
  db.factories.insert(id, Private(id, Factory { details }))
  id
}

fn check_time_zone(details: Details) {
  if details.time_zone is some(name) and tzdata.load(name) is none {
    fail calls.invalid("Choose a time zone from the list.", field: "time_zone")
  }
}
