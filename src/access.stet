// Who may see and do what. Queries and mutations get their rows from these functions, and don't
// test the user themselves.
import calls
import server/backend { User }
import server/private_rows { Private, Reader }
import ./account
import ./saved/outline { Memoir, Title }
import ./saved/persons { Person, Role, client_id, writer_id }
import ./saved/wording { Carried, Passage, Reply }
import ./state { State }

// A user who has a seat in one memoir. Only this module can make one, or use its Reader.
pub check Viewer { pub readonly memoir_id: Text, pub readonly person_id: Text, reader: Reader }
  where reader.owner == memoir_id

pub fn viewer_for(db: State, user: User, memoir_id: Str) -> Viewer {
  claim succeeds == db.seats.has((user.id, memoir_id))
  claim if succeeds {
    result.reader.owner == memoir_id
      and result.memoir_id == memoir_id
      and db.seats.get((user.id, memoir_id)) == result.person_id
  }

  person_id = db.seats.get((user.id, memoir_id)) else fail calls.not_found(no_such_memoir)
  Viewer { memoir_id, person_id, reader: private_rows.read_as(memoir_id) }
}

pub const no_such_memoir = "That memoir doesn't exist, or you aren't part of it."

pub fn Viewer.role(self) -> Role { persons.role_of(@person_id) }

pub type Action = read_everything | write | decide | delete

pub table refusal(action: Action, role: Role) -> Str? {
  :read_everything | :writer or :client => none
  :read_everything | :relative          => "Only the writer and the client have the whole memoir."
  :write           | :writer            => none
  :write           | _                  => "Only the writer can change the manuscript."
  :decide          | :client            => none
  :decide          | _                  => "Only the client can decide that."
  :delete          | :writer            => none
  :delete          | _                  => "Only the writer can delete the memoir."
}

pub fn Viewer.permit(self, action: Action) {
  if refusal(action, @role()) is some(reason) { fail calls.forbidden(reason) }
}

pub fn writer(db: State, user: User, memoir_id: Str) -> Viewer {
  viewer = viewer_for(db, user, memoir_id)
  viewer.permit(:write)
  viewer
}

pub fn client(db: State, user: User, memoir_id: Str) -> Viewer {
  viewer = viewer_for(db, user, memoir_id)
  viewer.permit(:decide)
  viewer
}

// ## Memoirs

pub fn memoir_ids(db: State, user: User) -> List<Text> {
  db.seats.all().under(user.id).keys().map(((_, memoir_id)) => memoir_id)
}

// What everyone in a memoir may know of it.
pub data Cover { title: Title, writer: Text, client: Text }

pub fn cover(db: State, viewer: Viewer) -> Cover { read_cover(db, viewer.reader) }

fn read_cover(db: State, reader: Reader) -> Cover {
  Cover {
    title: read_memoir(db, reader).title,
    writer: db.people.get((reader.owner, writer_id))?.name else panic("a memoir has a writer"),
    client: db.people.get((reader.owner, client_id))?.name else panic("a memoir has a client"),
  }
}

pub fn outline(db: State, viewer: Viewer) -> Memoir {
  claim if succeeds {
    viewer.person_id == writer_id or viewer.person_id == client_id
  }

  viewer.permit(:read_everything)
  read_memoir(db, viewer.reader)
}

fn read_memoir(db: State, reader: Reader) -> Memoir {
  stored = db.memoirs.get(reader.owner) else fail calls.not_found(no_such_memoir)
  stored.read(reader) else fail calls.not_found(no_such_memoir)
}

// ## Passages

pub fn passage(db: State, viewer: Viewer, id: Str) -> Passage {
  claim if succeeds {
    viewer.person_id == writer_id or viewer.person_id == client_id
  }

  viewer.permit(:read_everything)
  read_passage(db, viewer, id)
    else fail calls.not_found("That passage has been deleted, split or joined.")
}

// In the order of the book. These are for looking passages up, and mustn't be sent to a relative.
pub fn passage_ids(db: State, viewer: Viewer) -> List<Text> {
  read_memoir(db, viewer.reader).passage_ids()
}

// The only way that a relative gets a passage.
pub fn released_passage(db: State, viewer: Viewer, id: Str) -> Passage? {
  claim if result is some(found) { found.is_released and found.tagged.has(viewer.person_id) }

  saved = try read_passage(db, viewer, id)
  if saved.is_released and saved.tagged.has(viewer.person_id) { saved } else { none }
}

fn read_passage(db: State, viewer: Viewer, id: Str) -> Passage? {
  stored = try db.passages.get((viewer.memoir_id, id))
  stored.read(viewer.reader)
}

// ## Replies

// A relative gets only their own.
pub fn reply(db: State, viewer: Viewer, passage_id: Str, person_id: Str) -> Reply? {
  claim if result is not none {
    viewer.person_id == person_id or viewer.person_id == writer_id or viewer.person_id == client_id
  }

  if viewer.role() is :relative and person_id != viewer.person_id { return none }
  stored = try db.replies.get((viewer.memoir_id, passage_id, person_id))
  stored.read(viewer.reader)
}

// The ids of the people whose latest reply to a passage asks for a change.
pub fn objectors(db: State, viewer: Viewer, passage_id: Str) -> List<Text> {
  claim every id: Text {
    if reply(db, viewer, passage_id, id)?.verdict is some(:wants_change(_)) { result.has(id) }
  }

  authors = db.replies.all().under((viewer.memoir_id, passage_id)).keys().map(key => key.2)
  prove every id: Text {
    if db.replies.row((viewer.memoir_id, passage_id, id)) is not none { authors.has(id) }
  }

  authors.filter(id => reply(db, viewer, passage_id, id)?.verdict is some(:wants_change(_)))
}

// A relative gets only their own, which is for removing it. They're never sent it.
pub fn carried(db: State, viewer: Viewer, passage_id: Str, person_id: Str) -> Carried? {
  claim if result is not none {
    viewer.person_id == person_id or viewer.person_id == writer_id or viewer.person_id == client_id
  }

  if viewer.role() is :relative and person_id != viewer.person_id { return none }
  stored = try db.carried.get((viewer.memoir_id, passage_id, person_id))
  stored.read(viewer.reader)
}

// ## People

// Everyone in the memoir, by id.
pub fn people(db: State, viewer: Viewer) -> Map<Text, Person> {
  claim succeeds == (viewer.role() is not :relative)
  claim if succeeds {
    every id: Text { result.has(id) == db.people.has((viewer.memoir_id, id)) }
  }

  claim if succeeds {
    every id, person in result { db.people.row((viewer.memoir_id, id)) == person }
  }

  viewer.permit(:read_everything)
  Map.of(db.people.all().under(viewer.memoir_id).to_list(), ((key, person)) => (key.1, person))
}

pub fn family_member(db: State, viewer: Viewer, id: Str) -> Person {
  viewer.permit(:read_everything)
  if id != writer_id and db.people.get((viewer.memoir_id, id)) is some(person) { return person }
  fail calls.not_found("That person isn't in this memoir's family.")
}

// The writer sets people up, and the client takes over once they've been brought in.
pub fn Viewer.may_change(self, id: Str, person: Person) -> Bool {
  match @role() {
    :client => true
    :writer => if id == client_id { not person.has_joined() } else { person.invitation is :unsent }
    :relative => false
  }
}

pub fn person_to_change(db: State, viewer: Viewer, id: Str) -> Person {
  person = family_member(db, viewer, id)
  if not viewer.may_change(id, person) {
    fail calls.forbidden("Only the client can change {person.name}'s details now.")
  }

  person
}

// ## Invitations

// The memoir and the person that each of the user's open invitations is for.
pub fn invitations(db: State, user: User) -> List<(Text, Text)> {
  db.people.all_with_key(it => it.invited_address, account.of(db, user.id).email).keys()
}

// Whom the user has been invited as, and that person's id.
pub fn invitee(db: State, user: User, memoir_id: Str) -> (Text, Person) {
  (_, person_id) = invitations(db, user).first_where(key => key.0 == memoir_id)
    else fail calls.not_found(no_such_invitation)

  (person_id, invited_person(db, user, memoir_id, person_id))
}

// The cover is all that someone may see until they accept.
pub fn cover_for_invitee(db: State, user: User, memoir_id: Str, person_id: Str) -> Cover {
  claim if succeeds {
    db.people.get((memoir_id, person_id)) is some(person)
      and person.invitation is :sent
      and db.accounts.get(user.id)?.email == person.email
  }

  _ = invited_person(db, user, memoir_id, person_id)
  read_cover(db, private_rows.read_as(memoir_id))
}

fn invited_person(db: State, user: User, memoir_id: Str, person_id: Str) -> Person {
  person = db.people.get((memoir_id, person_id)) else fail calls.not_found(no_such_invitation)
  if person.invitation is :sent and person.email == account.of(db, user.id).email { return person }
  fail calls.not_found(no_such_invitation)
}

const no_such_invitation = "That invitation is no longer open."
