// Who may see and do what. Queries and mutations get their rows from these functions, and don't
// test the user themselves.
import calls
import server/backend { User }
import server/private_rows { Reader }
import ./saved/outline { Memoir }
import ./saved/persons { Role, client_id, writer_id }
import ./state { State }

// A user who has a seat in one memoir. Only this module can make one, or use its Reader.
pub check Viewer { pub readonly memoir_id: Text, pub readonly person_id: Text, reader: Reader }

pub fn viewer_for(db: State, user: User, memoir_id: Str) -> Viewer {
  claim succeeds == db.seats.has((user.id, memoir_id))
  claim if succeeds {
    result.reader.owner == memoir_id
      and result.memoir_id == memoir_id
      and db.seats.get((user.id, memoir_id)) == result.person_id
  }

  person_id = db.seats.get((user.id, memoir_id)) else fail calls.not_found(no_such_memoir)
  Viewer { memoir_id, person_id, reader: private_rows.read_as(memoir_id) }
}

const no_such_memoir = "That memoir doesn't exist, or you aren't part of it."

pub fn Viewer.role(self) -> Role { persons.role_of(@person_id) }

// ## Memoirs

pub fn memoir_ids(db: State, user: User) -> List<Text> {
  db.seats.all().under(user.id).keys().map(((_, memoir_id)) => memoir_id)
}

// What everyone in a memoir may know of it.
pub data Cover { title: Text, writer: Text, client: Text }

pub fn cover(db: State, viewer: Viewer) -> Cover { read_cover(db, viewer.reader) }

fn read_cover(db: State, reader: Reader) -> Cover {
  Cover {
    title: read_memoir(db, reader).title,
    writer: db.people.get((reader.owner, writer_id))?.name else panic("a memoir has a writer"),
    client: db.people.get((reader.owner, client_id))?.name else panic("a memoir has a client"),
  }
}

fn read_memoir(db: State, reader: Reader) -> Memoir {
  stored = db.memoirs.get(reader.owner) else fail calls.not_found(no_such_memoir)
  stored.read(reader) else fail calls.not_found(no_such_memoir)
}
