// Starting, renaming and deleting a memoir, and listing one's own.
import calls { Edit }
import email { Email }
import unicode
import server/backend { Tx, User }
import server/private_rows { Private }
import ./access { Cover, Viewer }
import ./account
import ./facts
import ./letters
import ./requests
import ./saved/outline { Memoir, Title }
import ./saved/persons { Name, Person, Role, client_id, writer_id }
import ./soundness
import ./state { State }
import ./storage

// `role` is the user's own.
pub data Listed { key id: Text, cover: Cover, role: Role }

export query mine(user: User, db: State) -> List<Listed> {
  listed = access.memoir_ids(db, user).map(id => describe(db, access.viewer_for(db, user, id)))
  listed.sorted_by(memoir => memoir.cover.title.lower_ascii())
}

// For the screens that show a whole memoir, so a relative is refused.
export query one(user: User, db: State, memoir_id: Text) -> Listed {
  viewer = access.viewer_for(db, user, memoir_id)
  viewer.permit(:read_everything)
  describe(db, viewer)
}

fn describe(db: State, viewer: Viewer) -> Listed {
  Listed { id: viewer.memoir_id, cover: access.cover(db, viewer), role: viewer.role() }
}

// Whoever starts a memoir is its writer. Returns its id.
export mutation start(
  user: User,
  edit db: State,
  edit tx: Tx,
  title: Title,
  client_name: Name,
  client_email: Email,
) -> Text {
  own = account.of(db, user.id)
  client = Person { name: client_name, email: "{client_email}" }
  if client.email == own.email {
    fail calls.invalid("That's your address. Your client needs their own.", field: "client_email")
  }

  storage.charge(edit db, user.id, storage.title_bytes + 2 * storage.person_bytes)
  id = state.random_id()
  writer = Person { name: own.name, email: own.email, invitation: :accepted(user.id) }
  db.memoirs.insert(id, Private(id, Memoir { title }))
  db.people.insert((id, writer_id), writer)
  db.people.insert((id, client_id), client)
  db.seats.insert((user.id, id), writer_id)
  letters.send(edit db, edit tx, id, client_id)
  id
}

export mutation rename(user: User, edit db: State, memoir_id: Text, change: Edit<Title>) -> Title {
  claim identical(db.passages, old db.passages) and identical(db.replies, old db.replies)
  claim if succeeds {
    facts.memoir(old db, memoir_id) is some(before)
      and facts.memoir(db, memoir_id) is some(after)
      and after.title == result
      and identical(after.chapters, before.chapters)
      and db.memoirs.differs_only_at(old db.memoirs, memoir_id)
  }

  memoir = access.outline(db, access.writer(db, user, memoir_id))
  title = change.over(memoir.title)
  if unicode.trim(title).is_empty() { fail calls.invalid("Enter a title.") }
  db.put_memoir(memoir_id, Memoir { ..memoir, title })
  title
}

// A client who has joined can't be replaced, so this is how the writer shuts out the wrong one.
export mutation delete(user: User, edit db: State, edit tx: Tx, memoir_id: Text, title: Text) {
  // The writer can always do this, with its title, and nobody else can.
  claim succeeds
    == ((old db).seats.row((user.id, memoir_id)) == writer_id
      and facts.is_whole(old db, memoir_id)
      and facts.memoir(old db, memoir_id) is some(saved)
      and as_shown(saved.title) == as_shown(title))

  claim if succeeds and soundness.seats_match_people(old db) { facts.has_nothing_of(db, memoir_id) }
  claim facts.differ_only_in(db, old db, memoir_id)

  writer = access.viewer_for(db, user, memoir_id)
  writer.permit(:delete)
  memoir = access.outline(db, writer)
  if as_shown(title) != as_shown(memoir.title) {
    fail calls.invalid("That isn't the memoir's title, so nothing was deleted.", field: "title")
  }

  sizes = memoir.passage_ids().map(id => storage.passage_bytes(access.passage(db, writer, id)))
  storage.charge(edit db, user.id, -(storage.outline_bytes(memoir) + sizes.sum()))
  for person in access.people(db, writer).values() {
    storage.refund_person(edit db, user.id, person)
  }

  requests.drop_all(edit db, writer, db.carried.all().under(memoir_id).keys())
  db.remove_memoir(memoir_id)
  letters.cancel_all(edit tx, memoir_id)
}

// A page doesn't show a title's extra spaces or how its accents were typed, so those can't matter.
fn as_shown(title: Str) -> Text { unicode.nfc(unicode.trim(title)).words().list().join(" ") }
