// The client's one press that agrees to the rest of a chapter, and releases it.
import calls { Seen }
import server/backend { Tx, User }
import ./access { Viewer }
import ./chapters
import ./decisions
import ./manuscript
import ./requests
import ./state { State }

// A revision stands for a passage's words and tags, since a chapter's wouldn't fit in a request.
// It's none if the client may not have noticed them.
pub data Covered { id: Text, revision: Int?, is_released: Bool }

// What the client's screen says that the press covers. `addresses` are those of the relatives who
// are tagged there, by their ids.
pub data Rest { passages: List<Covered>, addresses: Map<Text, Text> }

// Agrees to all of them or none, and returns how many.
export mutation agree(
  user: User,
  edit db: State,
  edit tx: Tx,
  memoir_id: Text,
  chapter_id: Text,
  seen: Seen<Rest>,
) -> Int {
  client = access.client(db, user, memoir_id)
  memoir = access.outline(db, client)
  ids = memoir.chapters[chapters.position(memoir, chapter_id)].passage_ids
  current = as_saved(db, client, ids, seen.value)
  seen.check_unchanged(
    current,
    "This chapter has changed since you saw it. Please look, and press again.",
  )

  for covered in current.passages { press_own_button(user, edit db, edit tx, client, covered.id) }

  current.passages.size
}

// This goes through the routes that a passage's own button calls, so it saves and mails as they do.
fn press_own_button(user: User, edit db: State, edit tx: Tx, client: Viewer, id: Text) {
  version = manuscript.version(db, client, id)
  if version.is_released or version.content.tagged.is_empty() {
    decisions.answer(user, edit db, edit tx, client.memoir_id, id, Seen.of(version), :agreed)
  } else {
    decisions.release(user, edit db, edit tx, client.memoir_id, id, Seen.of(version), true)
  }
}

// Those of the seen passages that the press may still cover, as they are now. `ids` are the
// chapter's.
fn as_saved(db: State, client: Viewer, ids: [Text], seen: Rest) -> Rest {
  seen_ids = Set.of(seen.passages.map(it => copy it.id))
  var current = Rest { passages: [], addresses: Map() }
  for id in ids {
    if not seen_ids.has(id) { continue }
    version = manuscript.version(db, client, id)
    if version.client_answer is not :awaited or requests.has_any(db, client, id) { continue }

    revision = access.passage(db, client, id).revision
    current.passages.push(Covered { id, revision, is_released: version.is_released })
    for i, person_id in version.content.tagged {
      current.addresses[person_id] = version.addresses[i]
    }
  }

  current
}
