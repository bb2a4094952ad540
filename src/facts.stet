// What the saved rows say about a memoir, in the words of NOTES.md. Only claims can call these.
// They read the tables for themselves, and share no code with what they check, so that one slip
// can't change both.
import server/private_rows { Private }
import ./clearance { Answer }
import ./saved/outline { Memoir }
import ./saved/persons { client_id, writer_id }
import ./saved/wording { Passage, Reply, Request, Verdict }
import ./state { State }

// ## Rows

spec fn opened<T: Copy + Owned>(row: Private<T>?, memoir_id: Str) -> T? {
  stored = try row
  stored.read(private_rows.read_as(memoir_id))
}

pub spec fn memoir(db: State, memoir_id: Str) -> Memoir? {
  opened(db.memoirs.row(memoir_id), memoir_id)
}

pub spec fn passage(db: State, memoir_id: Str, id: Str) -> Passage? {
  opened(db.passages.row((memoir_id, id)), memoir_id)
}

pub spec fn reply(db: State, memoir_id: Str, id: Str, person_id: Str) -> Reply? {
  opened(db.replies.row((memoir_id, id, person_id)), memoir_id)
}

pub spec fn is_carried(
  db: State,
  memoir_id: Str,
  id: Str,
  person_id: Str,
  request: Request,
) -> Bool {
  opened(db.carried.row((memoir_id, id, person_id)), memoir_id) is some(row)
    and row.requests.has(request)
}

// The margin shows each reply that asks for a change, whatever it was to, and each carried request.
pub spec fn is_beside(
  db: State,
  memoir_id: Str,
  id: Str,
  person_id: Str,
  request: Request,
) -> Bool {
  is_carried(db, memoir_id, id, person_id, request)
    or (reply(db, memoir_id, id, person_id) is some(latest)
      and latest.verdict is :wants_change(note)
      and request == Request { note, at: latest.at })
}

// In the order of the book.
pub spec fn passage_ids(db: State, memoir_id: Str) -> [Text] {
  saved = memoir(db, memoir_id) else return []
  saved.chapters.flat_map(chapter => chapter.passage_ids)
}

// The memoir is there, and so is each passage that its chapters list.
pub spec fn is_whole(db: State, memoir_id: Str) -> Bool {
  memoir(db, memoir_id) is some(saved) and every chapter in saved.chapters {
    every id in chapter.passage_ids { passage(db, memoir_id, id) is not none }
  }
}

// No table has a row about this memoir.
pub spec fn has_nothing_of(db: State, memoir_id: Str) -> Bool {
  db.memoirs.row(memoir_id) is none
    and (every key: (Text, Text) {
      (key.0 != memoir_id or (db.people.row(key) is none and db.passages.row(key) is none))
        and (key.1 != memoir_id or db.seats.row(key) is none)
    })
    and every key: (Text, Text, Text) {
      key.0 != memoir_id or (db.replies.row(key) is none and db.carried.row(key) is none)
    }
}

// The accounts, their counts of mail and every other memoir's rows are the same.
pub spec fn differ_only_in(a: State, b: State, memoir_id: Str) -> Bool {
  identical(a.accounts, b.accounts)
    and identical(a.letter_counts, b.letter_counts)
    and a.memoirs.differs_only_at(b.memoirs, Text(memoir_id))
    and (every key: (Text, Text) {
      (key.0 == memoir_id
          or (identical(a.people.row(key), b.people.row(key))
            and identical(a.passages.row(key), b.passages.row(key))))
        and (key.1 == memoir_id or identical(a.seats.row(key), b.seats.row(key)))
    })
    and every key: (Text, Text, Text) {
      key.0 == memoir_id
        or (identical(a.replies.row(key), b.replies.row(key))
          and identical(a.carried.row(key), b.carried.row(key)))
    }
}

// Every other passage is the same, with the same replies.
pub spec fn differ_only_in_passages(a: State, b: State, memoir_id: Str, ids: [Text]) -> Bool {
  (every key: (Text, Text) {
    (key.0 == memoir_id and ids.has(key.1)) or identical(a.passages.row(key), b.passages.row(key))
  })
    and every key: (Text, Text, Text) {
      (key.0 == memoir_id and ids.has(key.1)) or identical(a.replies.row(key), b.replies.row(key))
    }
}

// Nothing differs but the order of one memoir, which lists each passage as often as it did.
pub spec fn differ_only_in_order(a: State, b: State, memoir_id: Text) -> Bool {
  identical(a.passages, b.passages)
    and identical(a.replies, b.replies)
    and identical(a.carried, b.carried)
    and identical(a.people, b.people)
    and a.memoirs.differs_only_at(b.memoirs, memoir_id)
    and memoir(a, memoir_id) is some(in_a)
    and memoir(b, memoir_id) is some(in_b)
    and in_a.title == in_b.title
    and every id: Text { in_a.times_listed(id) == in_b.times_listed(id) }
}

// ## People

pub spec fn is_writer_or_client(db: State, user_id: Str, memoir_id: Str) -> Bool {
  db.seats.row((user_id, memoir_id)) is some(seat) and (seat == writer_id or seat == client_id)
}

pub spec fn is_released_to(db: State, memoir_id: Str, id: Str, person_id: Str) -> Bool {
  passage(db, memoir_id, id) is some(saved) and saved.is_released and saved.tagged.has(person_id)
}

pub spec fn released_ids(db: State, memoir_id: Str, person_id: Str) -> [Text] {
  passage_ids(db, memoir_id).filter(id => is_released_to(db, memoir_id, id, person_id))
}

// ## Agreement

pub spec fn said(
  db: State,
  memoir_id: Str,
  id: Str,
  person_id: Str,
  verdict: Verdict,
  text: Str,
) -> Bool {
  reply(db, memoir_id, id, person_id) is some(latest)
    and latest.verdict == verdict
    and latest.text == text
}

// Their latest reply only counts if it's to the passage's present words. The client's also has to
// be from since the last change of tags.
pub spec fn answer(db: State, memoir_id: Str, id: Str, person_id: Str) -> Answer {
  saved = passage(db, memoir_id, id) else return :awaited
  latest = reply(db, memoir_id, id, person_id) else return :awaited
  is_current =
    latest.text == saved.text and (person_id != client_id or latest.revision == saved.revision)
  match latest.verdict {
    :agreed if is_current => :agreed
    :wants_change(_) if is_current => :wants_change
    else => :awaited
  }
}

spec fn has_agreed(db: State, memoir_id: Str, id: Str, person_id: Str) -> Bool {
  answer(db, memoir_id, id, person_id) is :agreed
}

// The client and everyone tagged have agreed, and those who are tagged can still read it.
pub spec fn is_cleared(db: State, memoir_id: Str, id: Str) -> Bool {
  passage(db, memoir_id, id) is some(saved)
    and has_agreed(db, memoir_id, id, client_id)
    and (saved.is_released or saved.tagged.is_empty())
    and every person_id in saved.tagged { has_agreed(db, memoir_id, id, person_id) }
}

pub spec fn cleared_text(db: State, memoir_id: Str, id: Str) -> Text? {
  if is_cleared(db, memoir_id, id) { Text((try passage(db, memoir_id, id)).text) } else { none }
}

// ## Whose reply is needed

// They can see the passage and haven't answered it. The client is also awaited for a release.
pub spec fn is_awaited(db: State, memoir_id: Str, id: Str, person_id: Str) -> Bool {
  saved = passage(db, memoir_id, id) else return false
  given = answer(db, memoir_id, id, person_id)
  if person_id != client_id {
    return given is :awaited and is_released_to(db, memoir_id, id, person_id)
  }

  given is :awaited or (given is :agreed and not saved.is_released and not saved.tagged.is_empty())
}

// They're awaited, and theirs is the only yes that's missing.
pub spec fn would_free(db: State, memoir_id: Str, id: Str, person_id: Str) -> Bool {
  passage(db, memoir_id, id) is some(saved)
    and is_awaited(db, memoir_id, id, person_id)
    and (person_id == client_id or has_agreed(db, memoir_id, id, client_id))
    and every tagged_id in saved.tagged {
      has_agreed(db, memoir_id, id, tagged_id)
        or (tagged_id == person_id and person_id != client_id)
    }
}

// If they were awaited before their yes, then it cleared the passage just if `would_free` said so.
// The client is never tagged (`soundness.tags_only_relatives`).
pub spec fn is_freed_as_promised(
  before: State,
  after: State,
  memoir_id: Str,
  id: Str,
  person_id: Str,
) -> Bool {
  saved = passage(before, memoir_id, id) else return false
  if is_awaited(before, memoir_id, id, person_id) and not saved.tagged.has(client_id) {
    is_cleared(after, memoir_id, id) == would_free(before, memoir_id, id, person_id)
  }
}
