// The requests for a change that outlast a split or a join.
import server/private_rows { Private }
import ./access { Viewer }
import ./saved/wording { Carried, Request }
import ./state { State }
import ./storage

// Every request that's shown beside these passages, by its author's id.
pub fn beside(db: State, writer: Viewer, passage_ids: [Text]) -> Map<Text, List<Request>> {
  author_ids =
    passage_ids.flat_map(id => access.objectors(db, writer, id) + carried_authors(db, writer, id))
  Map.of(author_ids, author_id => {
    (author_id, without_repeats(passage_ids.flat_map(id => made_by(db, writer, id, author_id))))
  })
}

pub fn carried_authors(db: State, viewer: Viewer, passage_id: Str) -> List<Text> {
  db.carried.all().under((viewer.memoir_id, passage_id)).keys().map(key => key.2)
}

fn made_by(db: State, writer: Viewer, passage_id: Str, author_id: Str) -> List<Request> {
  var found = access.carried(db, writer, passage_id, author_id)?.requests else []
  if access.reply(db, writer, passage_id, author_id) is some(reply)
      and reply.verdict is :wants_change(note) {
    found.push(Request { note, at: reply.at })
  }

  found
}

// Two halves that are joined again have the same requests.
fn without_repeats(requests: [Request]) -> List<Request> {
  var seen = Set<Request>(), kept = List<Request>()
  for request in requests {
    if seen.add(request) { kept.push(request) }
  }

  kept
}

pub fn carry(
  edit db: State,
  user_id: Str,
  memoir_id: Str,
  passage_id: Str,
  found: Map<Text, List<Request>>,
) {
  for author_id, requests in found {
    carried = Carried { requests, paid_by: user_id }
    storage.charge(edit db, user_id, storage.carried_bytes(carried))
    db.carried.put((memoir_id, passage_id, author_id), Private(memoir_id, carried))
  }
}

// Removes one person's requests from beside a passage, and gives the writer back their room.
pub fn drop(edit db: State, viewer: Viewer, passage_id: Str, author_id: Str) {
  if access.carried(db, viewer, passage_id, author_id) is some(carried) {
    storage.refund_carried(edit db, carried)
  }

  db.carried.remove((viewer.memoir_id, passage_id, author_id))
}

pub fn drop_all(edit db: State, viewer: Viewer, keys: [(Text, Text, Text)]) {
  for (_, passage_id, author_id) in keys { drop(edit db, viewer, passage_id, author_id) }
}
