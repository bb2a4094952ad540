// The requests for a change that outlast a split or a join.
import server/private_rows { Private }
import ./access { Viewer }
import ./facts
import ./saved/wording { Carried, Request }
import ./state { State }
import ./storage

// Every request that's shown beside these passages, by its author's id.
pub fn beside(db: State, writer: Viewer, passage_ids: [Text]) -> Map<Text, List<Request>> {
  proved require writer.role() is :writer
  claim every id in passage_ids {
    every person_id: Text, request: Request {
      if facts.is_beside(db, writer.memoir_id, id, person_id, request) {
        is_among(result, person_id, request)
      }
    }
  }

  author_ids = passage_ids.flat_map(id => authors(db, writer, id))

  Map.of(author_ids, author_id => (author_id, all_made_by(db, writer, passage_ids, author_id)))
}

// Whether anyone's request is shown beside this passage, whatever words it was about.
pub fn has_any(db: State, viewer: Viewer, passage_id: Str) -> Bool {
  claim if viewer.role() is not :relative and not result {
    every person_id: Text {
      db.carried.row((viewer.memoir_id, passage_id, person_id)) is none
        and facts.reply(db, viewer.memoir_id, passage_id, person_id)?.verdict
          is not some(:wants_change(_))
    }
  }

  not access.objectors(db, viewer, passage_id).is_empty()
    or not carried_authors(db, viewer, passage_id).is_empty()
}

fn authors(db: State, writer: Viewer, passage_id: Str) -> List<Text> {
  claim if writer.role() is :writer {
    every person_id: Text, request: Request {
      if facts.is_beside(db, writer.memoir_id, passage_id, person_id, request) {
        result.has(person_id)
      }
    }
  }

  access.objectors(db, writer, passage_id) + carried_authors(db, writer, passage_id)
}

fn all_made_by(db: State, writer: Viewer, passage_ids: [Text], author_id: Str) -> List<Request> {
  claim if writer.role() is :writer {
    every id in passage_ids {
      every request: Request {
        if facts.is_beside(db, writer.memoir_id, id, author_id, request) { result.has(request) }
      }
    }
  }

  var found = List<Request>()
  for done, id in passage_ids {
    invariant if writer.role() is :writer {
      every i in 0..done {
        every request: Request {
          if facts.is_beside(db, writer.memoir_id, passage_ids[i], author_id, request) {
            found.has(request)
          }
        }
      }
    }

    found += made_by(db, writer, id, author_id)
  }

  without_repeats(found)
}

pub fn carried_authors(db: State, viewer: Viewer, passage_id: Str) -> List<Text> {
  claim every person_id: Text {
    if db.carried.row((viewer.memoir_id, passage_id, person_id)) is not none {
      result.has(person_id)
    }
  }

  db.carried.all().under((viewer.memoir_id, passage_id)).keys().map(key => key.2)
}

fn made_by(db: State, writer: Viewer, passage_id: Str, author_id: Str) -> List<Request> {
  claim if writer.role() is :writer {
    every request: Request {
      result.has(request) == facts.is_beside(db, writer.memoir_id, passage_id, author_id, request)
    }
  }

  var found = access.carried(db, writer, passage_id, author_id)?.requests else []
  if access.reply(db, writer, passage_id, author_id) is some(reply)
      and reply.verdict is :wants_change(note) {
    found.push(Request { note, at: reply.at })
  }

  found
}

// Two halves that are joined again have the same requests.
fn without_repeats(requests: [Request]) -> List<Request> {
  claim every request in requests { result.has(request) }

  var seen = Set<Request>(), kept = List<Request>()
  for request in requests {
    invariant every it: Request { seen.has(it) == kept.has(it) }

    if seen.add(request) { kept.push(request) }
  }

  kept
}

pub fn carry(
  edit db: State,
  user_id: Str,
  memoir_id: Str,
  passage_id: Str,
  found: Map<Text, List<Request>>,
) {
  claim if succeeds {
    every person_id: Text, request: Request {
      if is_among(found, person_id, request) {
        facts.is_carried(db, memoir_id, passage_id, person_id, request)
      }
    }
  }

  claim every key: (Text, Text, Text) {
    (key.0 == memoir_id and key.1 == passage_id)
      or identical(db.carried.row(key), old db.carried.row(key))
  }

  spec before = db.carried
  for author_id, requests in found {
    invariant every person_id, theirs in found {
      if not _rest.has(person_id) {
        every request in theirs {
          facts.is_carried(db, memoir_id, passage_id, person_id, request)
        }
      }
    }

    invariant every key: (Text, Text, Text) {
      (key.0 == memoir_id and key.1 == passage_id)
        or identical(db.carried.row(key), before.row(key))
    }

    carried = Carried { requests, paid_by: user_id }
    storage.charge(edit db, user_id, storage.carried_bytes(carried))
    db.carried.put((memoir_id, passage_id, author_id), Private(memoir_id, carried))
  }
}

// Removes one person's requests from beside a passage, and gives the writer back their room.
pub fn drop(edit db: State, viewer: Viewer, passage_id: Str, author_id: Str) {
  if access.carried(db, viewer, passage_id, author_id) is some(carried) {
    storage.refund_carried(edit db, carried)
  }

  db.carried.remove((viewer.memoir_id, passage_id, author_id))
}

pub fn drop_all(edit db: State, viewer: Viewer, keys: [(Text, Text, Text)]) {
  proved require every key in keys { key.0 == viewer.memoir_id }
  claim every key: (Text, Text, Text) {
    identical(db.carried.row(key), old db.carried.row(key))
      or (keys.has(key) and db.carried.row(key) is none)
  }

  claim every key in keys { db.carried.row(key) is none }

  spec before = db.carried
  for done, key in keys {
    invariant every i in 0..done { db.carried.row(keys[i]) is none }
    invariant every other: (Text, Text, Text) {
      identical(db.carried.row(other), before.row(other))
        or (keys.has(other) and db.carried.row(other) is none)
    }

    drop(edit db, viewer, key.1, key.2)
  }
}

spec fn is_among(found: Map<Text, List<Request>>, person_id: Text, request: Request) -> Bool {
  found.get(person_id) is some(requests) and requests.has(request)
}
