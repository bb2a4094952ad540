// What a relative reads, and their replies.
import calls { Seen }
import server/backend { Tx, User }
import ./access { Cover, Viewer }
import ./clearance { Answer }
import ./manuscript { LastReply }
import ./saved/wording { Reply, Verdict }
import ./state { State }

// All that a relative is told about a passage. The answer and the reply are their own.
pub data Excerpt { key id: Text, text: Text, answer: Answer, last_reply: LastReply? }
pub data Reading { cover: Cover, excerpts: List<Excerpt> }

export query mine(user: User, db: State, memoir_id: Text) -> Reading {
  viewer = access.viewer_for(db, user, memoir_id)
  Reading { cover: access.cover(db, viewer), excerpts: excerpts(db, viewer) }
}

pub fn excerpts(db: State, viewer: Viewer) -> List<Excerpt> {
  claim if succeeds {
    every shown in result {
      viewer.stored(db.passages.row((viewer.memoir_id, shown.id))) is some(passage)
        and passage.text == shown.text
        and passage.is_released
        and passage.tagged.has(viewer.person_id)
    }
  }

  access.passage_ids(db, viewer).map(id => excerpt(db, viewer, id)).filter_map(found => found)
}

fn excerpt(db: State, viewer: Viewer, id: Str) -> Excerpt? {
  passage = try access.released_passage(db, viewer, id)
  reply = access.reply(db, viewer, id, viewer.person_id)
  Excerpt {
    id,
    text: passage.text,
    answer: clearance.answer(passage, viewer.person_id, reply),
    last_reply: reply.map(it => LastReply(passage, it)),
  }
}

export mutation answer(
  user: User,
  edit db: State,
  edit tx: Tx,
  memoir_id: Text,
  seen: Seen<Excerpt>,
  verdict: Verdict,
) {
  (viewer, id) = (access.viewer_for(db, user, memoir_id), seen.value.id)

  // The refusal is the same whether the passage is hidden or doesn't exist.
  (some(passage), some(current)) = (
    access.released_passage(db, viewer, id),
    excerpt(db, viewer, id),
  ) else fail calls.not_found("That passage isn't open for your reply. It may be being reworded.")

  seen.check_unchanged(current, "This passage has changed since you saw it. Please read it again.")
  db.put_reply(memoir_id, id, viewer.person_id, Reply(passage, verdict, tx.now))
}
