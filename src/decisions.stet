// What the client decides about each passage: whether they agree to it, and whether it's released.
import calls { Seen }
import server/backend { Tx, User }
import ./access { Viewer }
import ./letters
import ./manuscript { Version }
import ./saved/wording { Passage, Reply, Verdict }
import ./state { State }

// So that one sitting's releases make one letter for each relative.
const time_between_notices = 1h

export mutation answer(
  user: User,
  edit db: State,
  edit tx: Tx,
  memoir_id: Text,
  id: Text,
  seen: Seen<Version>,
  verdict: Verdict,
) {
  client = access.client(db, user, memoir_id)
  passage = as_seen(db, client, id, seen)
  db.put_reply(memoir_id, id, client.person_id, Reply(passage, verdict, tx.now))
}

// The client can agree in the same step, or wait to hear what the relatives say.
export mutation release(
  user: User,
  edit db: State,
  edit tx: Tx,
  memoir_id: Text,
  id: Text,
  seen: Seen<Version>,
  also_agree: Bool,
) {
  client = access.client(db, user, memoir_id)
  passage = as_seen(db, client, id, seen)
  if passage.tagged.is_empty() {
    fail calls.invalid("Nobody is tagged, so there's nobody to release it to.")
  }

  if passage.is_released {
    fail calls.invalid("That passage has already been released.")
  }

  db.put_passage(memoir_id, id, Passage { ..passage, is_released: true })
  if also_agree {
    db.put_reply(memoir_id, id, client.person_id, Reply(passage, :agreed, tx.now))
  }

  for relative_id in passage.tagged {
    relative = access.family_member(db, client, relative_id)
    if relative.invitation is :declined
        or relative.was_mailed_since(tx.now - time_between_notices) {
      continue
    }

    letters.send(edit db, edit tx, memoir_id, relative_id)
  }
}

// Hiding a passage is always safe, so this works from a screen that's out of date.
export mutation take_back(user: User, edit db: State, memoir_id: Text, id: Text) {
  passage = access.passage(db, access.client(db, user, memoir_id), id)
  db.put_passage(memoir_id, id, Passage { ..passage, is_released: false })
}

fn as_seen(db: State, client: Viewer, id: Str, seen: Seen<Version>) -> Passage {
  seen.check_unchanged(
    manuscript.version(db, client, id),
    "This passage has changed since you saw it. Please read it again.",
  )
  access.passage(db, client, id)
}
