// How much one account may store. Anyone can join, and a full server refuses everyone's changes.
// Replies aren't counted, so that an objection is never refused for want of room.
import calls
import ./saved/outline { Memoir }
import ./saved/persons { Person }
import ./saved/wording { Carried, Passage }
import ./state { State }

pub const max_bytes = 30_000_000

// Titles and people's details are short, so each counts as the most that it could take.
pub const title_bytes = 1_000
pub const person_bytes = 1_500

pub fn outline_bytes(memoir: Memoir) -> Int { title_bytes * (1 + memoir.chapters.size) }

// Besides its words, it has its keys, a place in the outline, and an id for each tag.
pub fn passage_bytes(passage: Passage) -> Int { 200 + passage.text.size + 40 * passage.tagged.size }

// Unlike a reply, this is counted, since each split makes another copy.
pub fn carried_bytes(carried: Carried) -> Int {
  200 + carried.requests.sum(request => 40 + request.note.size)
}

// `bytes` is negative for a removal. A total can be too, if it's for rows from an early release.
pub fn charge(edit db: State, user_id: Str, bytes: Int) {
  total = (db.bytes_stored.get(user_id) else 0) + bytes
  if bytes > 0 and total > max_bytes {
    fail calls.invalid(
      "Your account has no room for that. Delete some passages that you no longer need."
    )
  }

  db.bytes_stored.put(user_id, total)
}

// The writer and the client can each remove a relative that the other added.
pub fn refund_person(edit db: State, remover_id: Str, person: Person) {
  charge(edit db, person.added_by else remover_id, -person_bytes)
}

pub fn refund_carried(edit db: State, carried: Carried) {
  total = (db.bytes_stored.get(carried.paid_by) else 0) - carried_bytes(carried)
  db.bytes_stored.put(carried.paid_by, total)
}
