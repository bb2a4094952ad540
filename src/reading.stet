// What a relative reads, and their replies.
import calls { Seen }
import server/backend { Tx, User }
import ./access { Cover, Viewer }
import ./clearance { Answer }
import ./facts
import ./manuscript { LastReply }
import ./requests
import ./saved/wording { Reply, Verdict }
import ./state { State }

// All that a relative is told about a passage. The answer and the reply are their own.
pub data Excerpt { key id: Text, text: Text, answer: Answer, last_reply: LastReply? }
pub data Reading { cover: Cover, excerpts: List<Excerpt> }

export query mine(user: User, db: State, memoir_id: Text) -> Reading {
  claim succeeds == (db.seats.has((user.id, memoir_id)) and facts.memoir(db, memoir_id) is not none)

  // They get each passage that's been released to them, in order, with their own reply.
  claim if succeeds {
    db.seats.row((user.id, memoir_id)) is some(person_id)
      and identical(result.excerpts, due_excerpts(db, memoir_id, person_id))
  }

  // They never get words that are held back, or aren't about them.
  claim if succeeds {
    db.seats.row((user.id, memoir_id)) is some(person_id)
      and every shown in result.excerpts { may_read(db, memoir_id, person_id, shown) }
  }

  // What their screen promises: a passage needs their agreement for as long as it's there.
  claim if succeeds {
    every shown in result.excerpts {
      shown.answer is :agreed or not facts.is_cleared(db, memoir_id, shown.id)
    }
  }

  viewer = access.viewer_for(db, user, memoir_id)
  Reading { cover: access.cover(db, viewer), excerpts: excerpts(db, viewer) }
}

fn excerpts(db: State, viewer: Viewer) -> List<Excerpt> {
  claim if succeeds {
    identical(result, due_excerpts(db, viewer.memoir_id, viewer.person_id))
  }

  claim if succeeds {
    every shown in result { may_read(db, viewer.memoir_id, viewer.person_id, shown) }
  }

  found = access.passage_ids(db, viewer).map(id => excerpt(db, viewer, id))
  prove identical(
    found,
    facts.passage_ids(db, viewer.memoir_id)
      .map(id => due_excerpt(db, viewer.memoir_id, id, viewer.person_id)),
  )
  proof skipping_is_filtering(
    db,
    viewer.memoir_id,
    facts.passage_ids(db, viewer.memoir_id),
    viewer.person_id,
  )
  found.filter_map(it => it)
}

fn excerpt(db: State, viewer: Viewer, id: Str) -> Excerpt? {
  claim identical(result, due_excerpt(db, viewer.memoir_id, id, viewer.person_id))

  passage = try access.released_passage(db, viewer, id)
  reply = access.reply(db, viewer, id, viewer.person_id)
  Excerpt {
    id,
    text: passage.text,
    answer: clearance.answer(passage, viewer.person_id, reply),
    last_reply: reply.map(it => LastReply(passage, it)),
  }
}

export mutation answer(
  user: User,
  edit db: State,
  edit tx: Tx,
  memoir_id: Text,
  seen: Seen<Excerpt>,
  verdict: Verdict,
) {
  // A reply is taken just when their screen was up to date.
  claim succeeds
    == (db.seats.row((user.id, memoir_id)) is some(person_id)
      and due_excerpt(old db, memoir_id, seen.value.id, person_id) == seen.value)

  // It's saved as their own, with the verdict that they gave, for the words that they were shown.
  claim if succeeds {
    db.seats.row((user.id, memoir_id)) is some(person_id)
      and facts.said(db, memoir_id, seen.value.id, person_id, verdict, seen.value.text)
      and facts.reply(db, memoir_id, seen.value.id, person_id)?.at == tx.now
      and db.replies.differs_only_at(old db.replies, (memoir_id, seen.value.id, person_id))
  }

  // A relative's yes clears the passage just when the ranking said that it would.
  claim if succeeds and verdict is :agreed {
    db.seats.row((user.id, memoir_id)) is some(person_id)
      and facts.is_freed_as_promised(old db, db, memoir_id, seen.value.id, person_id)
  }

  (viewer, id) = (access.viewer_for(db, user, memoir_id), seen.value.id)

  // The refusal is the same whether the passage is hidden or doesn't exist.
  (some(passage), some(current)) = (
    access.released_passage(db, viewer, id),
    excerpt(db, viewer, id),
  ) else fail calls.not_found("That passage isn't open for your reply. It may be being reworded.")

  seen.check_unchanged(current, "This passage has changed since you saw it. Please read it again.")
  db.put_reply(memoir_id, id, viewer.person_id, Reply(passage, verdict, tx.now))
  requests.drop(edit db, viewer, id, viewer.person_id)
}

// ## What the claims mean

spec fn may_read(db: State, memoir_id: Str, person_id: Str, shown: Excerpt) -> Bool {
  facts.passage(db, memoir_id, shown.id) is some(passage)
    and passage.text == shown.text
    and passage.is_released
    and passage.tagged.has(person_id)
}

pub spec fn due_excerpts(db: State, memoir_id: Str, person_id: Str) -> [Excerpt] {
  facts.released_ids(db, memoir_id, person_id).map(id => excerpt_of(db, memoir_id, id, person_id))
}

spec fn due_excerpt(db: State, memoir_id: Str, id: Text, person_id: Str) -> Excerpt? {
  if not facts.is_released_to(db, memoir_id, id, person_id) { return none }
  excerpt_of(db, memoir_id, id, person_id)
}

pub spec fn excerpt_of(db: State, memoir_id: Str, id: Text, person_id: Str) -> Excerpt {
  text = Text(facts.passage(db, memoir_id, id)?.text else "")
  Excerpt {
    id,
    text,
    answer: facts.answer(db, memoir_id, id, person_id),
    last_reply: facts.reply(db, memoir_id, id, person_id).map(it => LastReply {
      verdict: it.verdict,
      at: it.at,
      earlier_text: if it.text == text { none } else { some(it.text) },
    }),
  }
}

// Skipping each hidden passage comes to the same as picking the released ones first.
proof fn skipping_is_filtering(db: State, memoir_id: Str, ids: [Text], person_id: Str) {
  claim identical(
    ids.map(id => due_excerpt(db, memoir_id, id, person_id)).filter_map(it => it),
    ids
      .filter(id => facts.is_released_to(db, memoir_id, id, person_id))
      .map(id => excerpt_of(db, memoir_id, id, person_id)),
  )

  if ids.size > 0 {
    skipping_is_filtering(db, memoir_id, ids[..ids.size - 1], person_id)
  }
}
