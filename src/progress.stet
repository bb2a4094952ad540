// Which chapters are ready, and whose reply would free the most passages.
import calls
import server/backend { Tx, User }
import ./access { Viewer }
import ./clearance { Clearance, Stage }
import ./family { Member }
import ./letters
import ./manuscript
import ./saved/outline { Chapter }
import ./saved/persons { client_id }
import ./state { State }

// `stages` has one for each of its passages, in order.
pub data ChapterProgress { key id: Text, title: Text, stages: List<Stage>, is_ready: Bool }

// `waiting` passages need this person, and `frees` of those need nobody else.
pub data Awaited { member: Member, frees: Int, waiting: Int, mailed_at: Moment? }

pub data Overview { chapters: List<ChapterProgress>, awaited: List<Awaited> }

export query overview(user: User, db: State, memoir_id: Text) -> Overview {
  viewer = access.viewer_for(db, user, memoir_id)
  Overview {
    chapters: access.outline(db, viewer).chapters.map(it => chapter_progress(db, viewer, it)),
    awaited: ranked(tallies(db, viewer)),
  }
}

fn chapter_progress(db: State, viewer: Viewer, chapter: Chapter) -> ChapterProgress {
  stages = chapter.passage_ids.map(id => manuscript.clearance_of(db, viewer, id).stage())
  is_ready = not stages.is_empty() and stages.all(stage => stage is :printable)
  ChapterProgress { id: chapter.id, title: chapter.title, stages, is_ready }
}

fn tallies(db: State, viewer: Viewer) -> List<Awaited> {
  all = clearances(db, viewer)
  family.members(db, viewer).map(member => Awaited {
    member,
    frees: all.count(it => it.is_freed_by(member.id)),
    waiting: all.count(it => it.awaits(member.id)),
    mailed_at: access.family_member(db, viewer, member.id).mailed_at,
  })
}

fn ranked(everyone: [Awaited]) -> List<Awaited> {
  claim every i in 1..result.size { result[i - 1].frees >= result[i].frees }

  everyone.filter(it => it.waiting > 0).sorted_by(it => (-it.frees, -it.waiting))
}

fn clearances(db: State, viewer: Viewer) -> List<Clearance> {
  access.outline(db, viewer).passage_ids().map(id => manuscript.clearance_of(db, viewer, id))
}

// Mails someone who has passages waiting, or a client who hasn't joined.
export mutation remind(user: User, edit db: State, edit tx: Tx, memoir_id: Text, id: Text) {
  viewer = access.viewer_for(db, user, memoir_id)
  person = access.family_member(db, viewer, id)
  is_missing_client = id == client_id and not person.has_joined()
  if not is_missing_client and not clearances(db, viewer).any(it => it.awaits(id)) {
    fail calls.invalid("Nothing is waiting for {person.name}.")
  }

  if person.was_mailed_since(tx.now - 24h) {
    fail calls.invalid("We wrote to {person.name} less than a day ago. Give them a little longer.")
  }

  letters.send(edit db, edit tx, memoir_id, id)
}
