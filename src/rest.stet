// The client's one press that agrees to the rest of a chapter, and releases it.
import calls { Seen }
import server/backend { Tx, User }
import ./access { Viewer }
import ./chapters
import ./decisions
import ./facts
import ./letters
import ./manuscript
import ./requests
import ./saved/persons { client_id }
import ./saved/wording { Passage, Reply, Request }
import ./state { State }

// A revision stands for a passage's words and tags, since a chapter's wouldn't fit in a request.
// It's none if the client may not have noticed them.
pub data Covered { id: Text, revision: Int?, is_released: Bool }

// What the client's screen says that the press covers. `addresses` are those of the relatives who
// are tagged there, by their ids.
pub data Rest { passages: List<Covered>, addresses: Map<Text, Text> }

// Agrees to all of them or none, and returns how many.
export mutation agree(
  user: User,
  edit db: State,
  edit tx: Tx,
  memoir_id: Text,
  chapter_id: Text,
  seen: Seen<Rest>,
) -> Int {
  spec covered_ids = seen.value.passages.map(it => it.id)

  claim if succeeds {
    db.seats.row((user.id, memoir_id)) == client_id and result == seen.value.passages.size
  }

  // It's only for the words, tags and addresses that the client was shown, in that chapter.
  claim if succeeds {
    every it in seen.value.passages { is_as_shown(old db, memoir_id, it, seen.value.addresses) }
  }

  claim if succeeds {
    facts.memoir(old db, memoir_id) is some(memoir) and any chapter in memoir.chapters {
      chapter.id == chapter_id and every id in covered_ids { chapter.passage_ids.has(id) }
    }
  }

  // Each of those is left as its own button would have left it, and nothing else changes.
  claim if succeeds {
    every id in covered_ids {
      has_agreed_and_released(old db, db, memoir_id, id, old tx.now)
    }
  }

  claim if succeeds { has_only_decided(old db, db, memoir_id, covered_ids) }
  claim if succeeds { letters.has_only_mailed(old db, db, memoir_id) }

  // Whatever is sent, it never replaces the client's answer, or passes over a request.
  claim if succeeds {
    every id: Text {
      if facts.answer(old db, memoir_id, id, client_id) is not :awaited {
        is_untouched(old db, db, memoir_id, id)
      }
    }
  }

  claim if succeeds {
    every id: Text, person_id: Text, request: Request {
      if facts.is_beside(old db, memoir_id, id, person_id, request) {
        is_untouched(old db, db, memoir_id, id)
          and facts.is_beside(db, memoir_id, id, person_id, request)
      }
    }
  }

  client = access.client(db, user, memoir_id)
  memoir = access.outline(db, client)
  ids = memoir.chapters[chapters.position(memoir, chapter_id)].passage_ids
  current = as_saved(db, client, ids, seen.value)
  seen.check_unchanged(
    current,
    "This chapter has changed since you saw it. Please look, and press again.",
  )

  spec before = db
  for done, covered in current.passages {
    invariant every i in 0..done {
      has_agreed_and_released(before, db, memoir_id, covered_ids[i], tx.now)
    }

    invariant has_only_decided(before, db, memoir_id, covered_ids[..done])
    invariant letters.has_only_mailed(before, db, memoir_id)

    prove covered.id == covered_ids[done]
    prove facts.passage(db, memoir_id, covered.id) == facts.passage(before, memoir_id, covered.id)
      or has_agreed_and_released(before, db, memoir_id, covered.id, tx.now)
    prove db.carried.row((memoir_id, covered.id, client_id)) is none
    press_own_button(user, edit db, edit tx, client, covered.id)
    prove has_agreed_and_released(before, db, memoir_id, covered.id, tx.now)
  }

  current.passages.size
}

// This goes through the routes that a passage's own button calls, so it saves and mails as they do.
fn press_own_button(user: User, edit db: State, edit tx: Tx, client: Viewer, id: Text) {
  claim if succeeds {
    has_agreed_and_released(old db, db, client.memoir_id, id, tx.now)
  }

  claim if succeeds and (old db).carried.row((client.memoir_id, id, client_id)) is none {
    has_only_decided(old db, db, client.memoir_id, [id])
  }

  version = manuscript.version(db, client, id)
  if version.is_released or version.content.tagged.is_empty() {
    decisions.answer(user, edit db, edit tx, client.memoir_id, id, Seen.of(version), :agreed)
  } else {
    decisions.release(user, edit db, edit tx, client.memoir_id, id, Seen.of(version), true)
  }
}

// Those of the seen passages that the press may still cover, as they are now. `ids` are the
// chapter's.
fn as_saved(db: State, client: Viewer, ids: [Text], seen: Rest) -> Rest {
  proved require client.role() is :client
  claim if succeeds {
    every it in result.passages {
      ids.has(it.id)
        and is_open(db, client.memoir_id, it.id)
        and is_as_shown(db, client.memoir_id, it, result.addresses)
    }
  }

  seen_ids = Set.of(seen.passages.map(it => copy it.id))
  var current = Rest { passages: [], addresses: Map() }
  for id in ids {
    invariant every it in current.passages {
      ids.has(it.id)
        and is_open(db, client.memoir_id, it.id)
        and is_as_shown(db, client.memoir_id, it, current.addresses)
    }

    if not seen_ids.has(id) or not may_cover(db, client, id) { continue }
    passage = access.passage(db, client, id)
    add_addresses(edit current.addresses, db, client, passage.tagged)
    current.passages.push(Covered {
      id,
      revision: passage.revision,
      is_released: passage.is_released,
    })
  }

  current
}

fn add_addresses(edit addresses: Map<Text, Text>, db: State, client: Viewer, person_ids: [Text]) {
  claim if succeeds {
    every id: Text {
      if person_ids.has(id) or has_address(db, client.memoir_id, old addresses, id) {
        has_address(db, client.memoir_id, addresses, id)
      }
    }
  }

  spec before = addresses
  for done, person_id in person_ids {
    invariant every id: Text {
      if person_ids[..done].has(id) or has_address(db, client.memoir_id, before, id) {
        has_address(db, client.memoir_id, addresses, id)
      }
    }

    addresses[person_id] = access.family_member(db, client, person_id).email
  }
}

fn may_cover(db: State, client: Viewer, id: Str) -> Bool {
  claim if succeeds and result and client.role() is :client { is_open(db, client.memoir_id, id) }

  manuscript.version(db, client, id).client_answer is :awaited
    and not requests.has_any(db, client, id)
}

spec fn is_open(db: State, memoir_id: Str, id: Str) -> Bool {
  facts.answer(db, memoir_id, id, client_id) is :awaited and every person_id: Text {
    db.carried.row((memoir_id, id, person_id)) is none
      and facts.reply(db, memoir_id, id, person_id)?.verdict is not some(:wants_change(_))
  }
}

spec fn is_as_shown(
  db: State,
  memoir_id: Str,
  covered: Covered,
  addresses: Map<Text, Text>,
) -> Bool {
  facts.passage(db, memoir_id, covered.id) is some(saved)
    and covered.revision == saved.revision
    and covered.is_released == saved.is_released
    and every person_id in saved.tagged { has_address(db, memoir_id, addresses, person_id) }
}

spec fn has_address(db: State, memoir_id: Str, addresses: Map<Text, Text>, id: Text) -> Bool {
  db.people.row((memoir_id, id)) is some(person) and addresses.get(id) == person.email
}

spec fn has_agreed_and_released(
  before: State,
  after: State,
  memoir_id: Str,
  id: Str,
  at: Moment,
) -> Bool {
  facts.passage(before, memoir_id, id) is some(earlier)
    and facts.passage(after, memoir_id, id)
      == Passage { ..earlier, is_released: earlier.is_released or not earlier.tagged.is_empty() }
    and facts.reply(after, memoir_id, id, client_id)
      == Reply { verdict: :agreed, text: earlier.text, revision: earlier.revision, at }
}

// Only these passages differ, and the client's replies to them.
spec fn has_only_decided(before: State, after: State, memoir_id: Str, ids: [Text]) -> Bool {
  facts.differ_only_in_passages(before, after, memoir_id, ids) and every key: (Text, Text, Text) {
    identical(before.carried.row(key), after.carried.row(key))
      and (key.2 == client_id or identical(before.replies.row(key), after.replies.row(key)))
  }
}

spec fn is_untouched(before: State, after: State, memoir_id: Str, id: Str) -> Bool {
  facts.passage(after, memoir_id, id) == facts.passage(before, memoir_id, id)
    and facts.reply(after, memoir_id, id, client_id)
      == facts.reply(before, memoir_id, id, client_id)
}
