// The invitations that have been sent to a user's address.
import server/backend { User }
import ./access { Cover }
import ./saved/persons { Role }
import ./state { State }

pub data Invitation { key memoir_id: Text, cover: Cover, role: Role }

export query mine(user: User, db: State) -> List<Invitation> {
  access.invitations(db, user).map(((memoir_id, person_id)) => Invitation {
    memoir_id,
    cover: access.cover_for_invitee(db, user, memoir_id, person_id),
    role: persons.role_of(person_id),
  })
}

export mutation accept(user: User, edit db: State, memoir_id: Text) {
  if db.seats.has((user.id, memoir_id)) { return }

  (person_id, person) = access.invitee(db, user, memoir_id)
  db.people.put((memoir_id, person_id), persons.Person { ..person, invitation: :accepted(user.id) })
  db.seats.insert((user.id, memoir_id), person_id)
}

export mutation decline(user: User, edit db: State, memoir_id: Text) {
  (person_id, person) = access.invitee(db, user, memoir_id)
  db.people.put((memoir_id, person_id), persons.Person {
    ..person,
    invitation: :declined,
    waiting_letter: none,
  })
}
