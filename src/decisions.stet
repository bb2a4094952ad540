// What the client decides about each passage: whether they agree to it, and whether it's released.
import calls { Seen }
import server/backend { Tx, User }
import ./access { Viewer }
import ./facts
import ./letters
import ./manuscript { Version }
import ./passages { Content }
import ./requests
import ./saved/persons { client_id, writer_id }
import ./saved/wording { Passage, Reply, Verdict }
import ./state { State }

// So that one sitting's releases make one letter for each relative.
const time_between_notices = 1h

export mutation answer(
  user: User,
  edit db: State,
  edit tx: Tx,
  memoir_id: Text,
  id: Text,
  seen: Seen<Version>,
  verdict: Verdict,
) {
  // An answer is taken just when it's the client's, and their screen was up to date.
  claim succeeds
    == (db.seats.row((user.id, memoir_id)) == client_id
      and is_up_to_date(old db, memoir_id, id, seen.value))

  // It's saved with the verdict that they gave, for the words that they were shown, and it counts.
  claim if succeeds {
    facts.said(db, memoir_id, id, client_id, verdict, seen.value.content.text)
      and facts.answer(db, memoir_id, id, client_id) is not :awaited
      and db.replies.differs_only_at(old db.replies, (memoir_id, id, client_id))
  }

  // If it still has to be released, the client's yes is `release`.
  claim if succeeds
      and verdict is :agreed
      and (seen.value.is_released or seen.value.content.tagged.is_empty()) {
    facts.is_freed_as_promised(old db, db, memoir_id, id, client_id)
  }

  client = access.client(db, user, memoir_id)
  passage = as_seen(db, client, id, seen)
  db.put_reply(memoir_id, id, client.person_id, Reply(passage, verdict, tx.now))
  requests.drop(edit db, client, id, client.person_id)
}

// The client can agree in the same step, or wait to hear what the relatives say.
export mutation release(
  user: User,
  edit db: State,
  edit tx: Tx,
  memoir_id: Text,
  id: Text,
  seen: Seen<Version>,
  also_agree: Bool,
) {
  // It's taken just when the client's screen was up to date, so mail can't get it refused.
  claim succeeds
    == (db.seats.row((user.id, memoir_id)) == client_id
      and is_up_to_date(old db, memoir_id, id, seen.value)
      and not seen.value.is_released
      and not seen.value.content.tagged.is_empty())

  // Only the words that the client was shown are released, and only to the people and addresses
  // that they were shown.
  claim if succeeds {
    has_content(db, memoir_id, id, seen.value.content)
      and has_addresses(old db, memoir_id, seen.value)
      and facts.passage(db, memoir_id, id)?.is_released == true
      and db.passages.differs_only_at(old db.passages, (memoir_id, id))
  }

  claim if succeeds and also_agree {
    facts.said(db, memoir_id, id, client_id, :agreed, seen.value.content.text)
      and facts.answer(db, memoir_id, id, client_id) is :agreed
      and facts.is_freed_as_promised(old db, db, memoir_id, id, client_id)
      and db.replies.differs_only_at(old db.replies, (memoir_id, id, client_id))
  }

  claim if succeeds { letters.has_only_mailed(old db, db, memoir_id) }

  // Releasing isn't agreeing.
  claim also_agree or identical(db.replies, old db.replies)

  client = access.client(db, user, memoir_id)
  passage = as_seen(db, client, id, seen)
  if passage.tagged.is_empty() {
    fail calls.invalid("Nobody is tagged, so there's nobody to release it to.")
  }

  if passage.is_released {
    fail calls.invalid("That passage has already been released.")
  }

  db.put_passage(memoir_id, id, Passage { ..passage, is_released: true })
  if also_agree {
    db.put_reply(memoir_id, id, client.person_id, Reply(passage, :agreed, tx.now))
    requests.drop(edit db, client, id, client.person_id)
  }

  spec before = db
  for relative_id in passage.tagged {
    invariant letters.has_only_mailed(before, db, memoir_id)

    relative = access.family_member(db, client, relative_id)
    if relative.invitation is :declined
        or relative.was_mailed_since(tx.now - time_between_notices) {
      continue
    }

    letters.send_or_hold(edit db, edit tx, memoir_id, relative_id)
  }
}

// Hiding a passage is always safe, so this works from a screen that's out of date.
export mutation take_back(user: User, edit db: State, memoir_id: Text, id: Text) {
  claim succeeds
    == (db.seats.row((user.id, memoir_id)) == client_id
      and facts.passage(old db, memoir_id, id) is not none)
  claim if succeeds {
    facts.passage(old db, memoir_id, id) is some(earlier)
      and facts.passage(db, memoir_id, id) == Passage { ..earlier, is_released: false }
      and db.passages.differs_only_at(old db.passages, (memoir_id, id))
  }

  passage = access.passage(db, access.client(db, user, memoir_id), id)
  db.put_passage(memoir_id, id, Passage { ..passage, is_released: false })
}

fn as_seen(db: State, client: Viewer, id: Str, seen: Seen<Version>) -> Passage {
  current = manuscript.version(db, client, id)
  seen.check_unchanged(current, what_changed(db, client, seen.value, current))
  access.passage(db, client, id)
}

fn what_changed(db: State, client: Viewer, seen: Version, current: Version) -> Text {
  var news = ""
  addresses: [Text] = if seen.content == current.content { current.addresses } else { [] }
  for i, address in addresses {
    if seen.addresses.get(i) == address { continue }
    name = db.people.get((client.memoir_id, current.content.tagged[i]))?.name
      else panic("that's where the address came from")
    news.add("{name}'s address has changed to {address}. ")
  }

  if news.is_empty() {
    return "This passage has changed since you saw it. Please read it again."
  }

  "{news}If that's right, press again."
}

spec fn is_up_to_date(db: State, memoir_id: Str, id: Str, version: Version) -> Bool {
  has_content(db, memoir_id, id, version.content)
    and has_addresses(db, memoir_id, version)
    and facts.passage(db, memoir_id, id)?.is_released == version.is_released
    and facts.answer(db, memoir_id, id, client_id) == version.client_answer
}

spec fn has_content(db: State, memoir_id: Str, id: Str, content: Content) -> Bool {
  facts.passage(db, memoir_id, id) is some(saved)
    and saved.text == content.text
    and saved.tagged == content.tagged
}

spec fn has_addresses(db: State, memoir_id: Str, version: Version) -> Bool {
  version.addresses.size == version.content.tagged.size and every i, id in version.content.tagged {
    id != writer_id and db.people.row((memoir_id, id))?.email == version.addresses[i]
  }
}
