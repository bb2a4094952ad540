// A proof that what a relative is sent doesn't depend on anyone else's reply. It reads their
// screen, adds or replaces another person's reply, and reads it again. Nothing calls it.
import server/backend { User }
import ./reading
import ./saved/wording { Reply }
import ./state { State }

// A refusal could give a secret away too, so it's compared as well.
type Outcome<T, E> = shown(T) | refused(E)

fn outcome<T, E>(query: fn() -> T fails E) -> Outcome<T, E> {
  :shown(query() catch refusal { return :refused(refusal) })
}

pub fn others_replies_make_no_difference(
  edit db: State,
  user: User,
  memoir_id: Text,
  passage_id: Text,
  author_id: Text,
  other_reply: Reply,
) -> ProofOnly<Bool> fails nothing {
  claim result

  if db.seats.get((user.id, memoir_id)) == author_id { return proof_only(true) }

  before = outcome(() => reading.mine(user, db, memoir_id))
  db.put_reply(memoir_id, passage_id, author_id, other_reply)
  after = outcome(() => reading.mine(user, db, memoir_id))
  proof_only(identical(before, after))
}
