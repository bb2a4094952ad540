// The client and their relatives, as the writer and the client see them.
import calls { Edit, Seen }
import email { Email }
import server/backend { Tx, User }
import ./access { Viewer }
import ./facts
import ./letters
import ./requests
import ./saved/persons { Name, Person, Relation, Role, writer_id }
import ./soundness
import ./state { State }
import ./storage

pub type Status = not_invited | invited | declined | joined
pub data Details { name: Name, relation: Relation, email: Email }

pub data FirstAddress { email: Text, was_declined: Bool }

// `may_change` says whether the user may edit or remove them. A relative has a `first_address` if
// their invitation has been moved, since the client could then be answering in their name.
pub data Member {
  key id: Text,
  details: Details,
  role: Role,
  status: Status,
  may_change: Bool,
  first_address: FirstAddress?,
}

// The client comes first, and then the relatives by name.
export query list(user: User, db: State, memoir_id: Text) -> List<Member> {
  members(db, access.viewer_for(db, user, memoir_id))
}

pub fn members(db: State, viewer: Viewer) -> List<Member> {
  claim succeeds == (viewer.role() is not :relative)
  claim if succeeds {
    every id: Text {
      if is_family(db, viewer, id) {
        any it in result { it.id == id }
      }
    }
  }

  claim if succeeds {
    every it in result { is_described(db, viewer, it) }
  }

  var found = List<Member>()
  everyone = access.people(db, viewer)
  for id, person in everyone {
    invariant every it in found { is_described(db, viewer, it) }
    invariant every done, _ in everyone {
      if done != writer_id and not _rest.has(done) {
        any it in found { it.id == done }
      }
    }

    if id != writer_id { found.push(describe(viewer, id, person)) }
  }

  found.sorted_by(member => (member.role is :relative, member.details.name.lower_ascii()))
}

spec fn is_family(db: State, viewer: Viewer, id: Str) -> Bool {
  id != writer_id and db.people.has((viewer.memoir_id, id))
}

spec fn is_described(db: State, viewer: Viewer, member: Member) -> Bool {
  is_family(db, viewer, member.id)
    and db.people.row((viewer.memoir_id, member.id))?.has_joined() == (member.status is :joined)
}

fn describe(viewer: Viewer, id: Str, person: Person) -> Member {
  Member {
    id,
    details: details_of(person),
    role: persons.role_of(id),
    status: match person.invitation {
      :unsent => :not_invited
      :sent => :invited
      :declined => :declined
      :accepted(_) => :joined
    },
    may_change: viewer.may_change(id, person),
    first_address: if persons.role_of(id) is :relative { first_address(person) } else { none },
  }
}

fn first_address(person: Person) -> FirstAddress? {
  first = try person.first_invitation()
  if first.email == person.email { return none }
  FirstAddress { email: first.email, was_declined: first.was_declined }
}

fn details_of(person: Person) -> Details {
  address = Email.read(person.email) else panic("a client's or a relative's address was an Email")
  Details { name: person.name, relation: person.relation, email: address }
}

// They aren't told until the client releases a passage to them. Returns their id.
export mutation add(user: User, edit db: State, memoir_id: Text, details: Details) -> Text {
  viewer = access.viewer_for(db, user, memoir_id)
  check_address_is_free(db, viewer, details.email)
  storage.charge(edit db, user.id, storage.person_bytes)

  id = state.random_id()
  relative = Person {
    name: details.name,
    relation: details.relation,
    email: "{details.email}",
    added_by: user.id,
  }

  db.people.insert((memoir_id, id), relative)
  id
}

export mutation correct(
  user: User,
  edit db: State,
  edit tx: Tx,
  memoir_id: Text,
  id: Text,
  change: Edit<Details>,
) -> Details {
  viewer = access.viewer_for(db, user, memoir_id)
  person = access.person_to_change(db, viewer, id)
  details = change.over(details_of(person))
  address: Text = "{details.email}"
  is_new_address = address != person.email
  if is_new_address and person.has_joined() {
    fail calls.invalid("They've joined with that address, so it can't be changed.", field: "email")
  }

  if is_new_address { check_address_is_free(db, viewer, details.email) }

  is_moved = is_new_address and person.invitation is not :unsent
  var corrected = Person { ..person, name: details.name, relation: details.relation }
  if is_moved { corrected.invite_at(address) } else { corrected.email = address }
  db.people.put((memoir_id, id), corrected)
  if is_moved { letters.send(edit db, edit tx, memoir_id, id) }

  details
}

export mutation remove(user: User, edit db: State, memoir_id: Text, id: Text, seen: Seen<Details>) {
  viewer = access.viewer_for(db, user, memoir_id)
  person = access.person_to_change(db, viewer, id)
  seen.check_unchanged(details_of(person))
  if persons.role_of(id) is :client { fail calls.invalid("A memoir can't do without its client.") }

  proof if soundness.lists_each_passage_once(db) {
    soundness.chapters_have_the_saved_passages(db, memoir_id)
  }

  passage_ids = access.outline(db, viewer).passage_ids()
  if passage_ids.any(passage_id => access.passage(db, viewer, passage_id).tagged.has(id)) {
    fail calls.invalid("{person.name} can't be removed while they're tagged in a passage.")
  }

  prove if soundness.lists_each_passage_once(db) {
    every passage_id: Text {
      if facts.passage(db, memoir_id, passage_id) is not none { passage_ids.has(passage_id) }
    }
  }

  db.people.remove((memoir_id, id))
  if person.invitation is :accepted(account_id) { db.seats.remove((account_id, memoir_id)) }
  db.remove_replies(db.replies.all().under(memoir_id).keys().filter(key => key.2 == id))
  requests.drop_all(
    edit db,
    viewer,
    db.carried.all().under(memoir_id).keys().filter(key => key.2 == id),
  )
  storage.refund_person(edit db, user.id, person)
}

// Whoever has an address answers for it, so two people can't share one.
fn check_address_is_free(db: State, viewer: Viewer, address: Email) {
  if access.people(db, viewer).values().first_where(it => it.email == "{address}") is some(other) {
    fail calls.invalid(
      "That's {other.name}'s address. Each person needs their own.",
      field: "email",
    )
  }
}
