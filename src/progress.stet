// Which chapters are ready, and whose reply would free the most passages.
import calls
import server/backend { Now, Tx, User }
import ./access { Viewer }
import ./book
import ./clearance { Clearance, Stage }
import ./facts
import ./family { Member }
import ./letters
import ./manuscript
import ./saved/outline { Chapter }
import ./saved/persons { Person, client_id, writer_id }
import ./state { State }

// `stages` has one for each of its passages, in order.
pub data ChapterProgress { key id: Text, title: Text, stages: List<Stage>, is_ready: Bool }

// Why a reminder would be refused just now.
pub type Obstacle = mail_waiting | mailed_recently | daily_limit

const time_between_reminders = 24h

// `waiting` passages need this person, and `frees` of those need nobody else. `remind_from` is when
// their last mail stops being in the way of a reminder.
pub data Awaited {
  member: Member,
  frees: Int,
  waiting: Int,
  mailed_at: Moment?,
  remind_from: Moment?,
  obstacle: Obstacle?,
}

// A client who hasn't joined is in `missing_client` while no passage is waiting for them.
pub data Overview {
  chapters: List<ChapterProgress>,
  awaited: List<Awaited>,
  missing_client: Awaited?,
}

export query overview(user: User, db: State, now: Now, memoir_id: Text) -> Overview {
  claim succeeds
    == (facts.is_writer_or_client(db, user.id, memoir_id) and facts.is_whole(db, memoir_id))

  claim if succeeds {
    facts.memoir(db, memoir_id) is some(memoir)
      and result.chapters.size == memoir.chapters.size
      and every i, chapter in memoir.chapters {
        is_progress_of(db, memoir_id, chapter, result.chapters[i])
      }
  }

  // Each count is right, and whoever would free the most comes first.
  claim if succeeds {
    every it in result.awaited { it.waiting > 0 and is_tally(db, memoir_id, it) }
  }

  claim if succeeds { is_in_order(result.awaited) }

  // Nobody who is awaited is left out.
  claim if succeeds {
    every id: Text {
      if id != writer_id
          and db.people.has((memoir_id, id))
          and waiting_count(db, memoir_id, id) > 0 {
        any it in result.awaited { it.member.id == id }
      }
    }
  }

  // `remind` claims that it works for just the same people.
  claim if succeeds {
    every id: Text {
      result.offers_remind(id) == may_be_reminded(db, user.id, memoir_id, id, now)
    }
  }

  viewer = access.viewer_for(db, user, memoir_id)
  chapters = access.outline(db, viewer).chapters.map(it => chapter_progress(db, viewer, it))
  everyone = tallies(db, viewer, user.id, now)
  Overview {
    chapters,
    awaited: ranked(everyone),
    missing_client: everyone.first_where(
      it => it.member.id == client_id and it.member.status is not :joined and it.waiting == 0
    ),
  }
}

fn chapter_progress(db: State, viewer: Viewer, chapter: Chapter) -> ChapterProgress {
  claim if succeeds { is_progress_of(db, viewer.memoir_id, chapter, result) }

  stages = chapter.passage_ids.map(id => manuscript.clearance_of(db, viewer, id).stage())
  is_ready = not stages.is_empty() and stages.all(stage => stage is :printable)
  ChapterProgress { id: chapter.id, title: chapter.title, stages, is_ready }
}

fn tallies(db: State, viewer: Viewer, user_id: Str, now: Moment) -> List<Awaited> {
  claim succeeds == (viewer.role() is not :relative and facts.is_whole(db, viewer.memoir_id))
  claim if succeeds {
    every it in result { is_tally(db, viewer.memoir_id, it) }
  }

  claim if succeeds {
    every id: Text {
      if id != writer_id and db.people.has((viewer.memoir_id, id)) {
        any it in result { it.member.id == id }
      }
    }
  }

  claim if succeeds {
    every it in result {
      it.member.id != writer_id
        and db.people.row((viewer.memoir_id, it.member.id)) is some(person)
        and it.obstacle == obstacle(db, user_id, person, now)
        and (it.member.status is :joined) == person.has_joined()
    }
  }

  all = clearances(db, viewer)
  earliest = if letters.has_room(db, user_id, now) { now } else { letters.next_midnight(now) }
  family.members(db, viewer).map(member => {
    person = access.family_member(db, viewer, member.id)
    Awaited {
      member,
      frees: all.count(it => it.is_freed_by(member.id)),
      waiting: all.count(it => it.awaits(member.id)),
      mailed_at: person.mailed_at,
      remind_from: person.mailed_at.map(at => max(at + time_between_reminders, earliest)),
      obstacle: obstacle(db, user_id, person, now),
    }
  })
}

fn ranked(everyone: [Awaited]) -> List<Awaited> {
  claim is_in_order(result)
  claim is_permutation(result, everyone.filter(it => it.waiting > 0))

  everyone.filter(it => it.waiting > 0).sorted_by(it => (-it.frees, -it.waiting))
}

fn clearances(db: State, viewer: Viewer) -> List<Clearance> {
  claim succeeds == (viewer.role() is not :relative and facts.is_whole(db, viewer.memoir_id))
  claim if succeeds {
    every person_id: Text {
      result.count(it => it.awaits(person_id)) == waiting_count(db, viewer.memoir_id, person_id)
        and result.count(it => it.is_freed_by(person_id))
          == freed_count(db, viewer.memoir_id, person_id)
    }
  }

  access.outline(db, viewer).passage_ids().map(id => manuscript.clearance_of(db, viewer, id))
}

// Mails someone who has passages waiting, or a client who hasn't joined.
export mutation remind(user: User, edit db: State, edit tx: Tx, memoir_id: Text, id: Text) {
  claim if facts.is_whole(old db, memoir_id) and tx.user_id == user.id {
    succeeds
      == (facts.is_writer_or_client(old db, user.id, memoir_id)
        and may_be_reminded(old db, user.id, memoir_id, id, tx.now))
  }

  viewer = access.viewer_for(db, user, memoir_id)
  person = access.family_member(db, viewer, id)
  is_missing_client = id == client_id and not person.has_joined()
  if not is_missing_client and not clearances(db, viewer).any(it => it.awaits(id)) {
    fail calls.invalid("Nothing is waiting for {person.name}.")
  }

  if obstacle(db, user.id, person, tx.now) is some(reason) {
    fail calls.invalid(match reason {
      :mail_waiting => "An email to {person.name} is already waiting to be sent."
      :mailed_recently =>
        "We wrote to {person.name} less than a day ago. Give them a little longer."
      :daily_limit => letters.limit_reached
    })
  }

  letters.send(edit db, edit tx, memoir_id, id)
}

fn obstacle(db: State, sender_id: Str, person: Person, now: Moment) -> Obstacle? {
  if person.waiting_letter is not none { return :mail_waiting }
  if person.was_mailed_since(now - time_between_reminders) { return :mailed_recently }
  if letters.has_room(db, sender_id, now) { none } else { :daily_limit }
}

// ## What the claims mean

// A chapter is called ready just when the book prints it, with every one of its passages. Nothing
// calls this.
pub fn ready_means_printed_whole(user: User, db: State, now: Now, memoir_id: Text, at: Size) -> Bool
    fails nothing {
  claim result

  shown = overview(user, db, now, memoir_id) catch _ { return true }
  printed = book.today(user, db, memoir_id) catch _ { return false }
  chapter = shown.chapters.get(at) else return printed.chapters.size <= at
  in_book = printed.chapters.get(at) else return false
  is_whole = in_book.passages.size == chapter.stages.size and in_book.left_out == 0
  in_book.id == chapter.id and chapter.is_ready == (is_whole and not in_book.passages.is_empty())
}

// They have passages waiting or are a client who hasn't joined, and nothing is in the way.
spec fn may_be_reminded(db: State, user_id: Str, memoir_id: Str, id: Str, now: Moment) -> Bool {
  person = db.people.row((memoir_id, id)) else return false
  is_needed = waiting_count(db, memoir_id, id) > 0 or (id == client_id and not person.has_joined())
  id != writer_id and is_needed and obstacle(db, user_id, person, now) is none
}

spec fn Overview.offers_remind(self, id: Str) -> Bool {
  (any it in @awaited { it.member.id == id and it.obstacle is none })
    or (@missing_client is some(client) and client.member.id == id and client.obstacle is none)
}

// A chapter is ready when it has passages, and all of them are cleared.
spec fn is_progress_of(
  db: State,
  memoir_id: Str,
  chapter: Chapter,
  shown: ChapterProgress,
) -> Bool {
  ids = chapter.passage_ids
  shown.id == chapter.id
    and shown.title == chapter.title
    and shown.is_ready == (ids.size > 0 and every id in ids { facts.is_cleared(db, memoir_id, id) })
    and shown.stages.size == ids.size
    and every i, id in ids {
      (shown.stages[i] is :printable) == facts.is_cleared(db, memoir_id, id)
    }
}

spec fn is_tally(db: State, memoir_id: Str, shown: Awaited) -> Bool {
  shown.waiting == waiting_count(db, memoir_id, shown.member.id)
    and shown.frees == freed_count(db, memoir_id, shown.member.id)
}

spec fn freed_count(db: State, memoir_id: Str, person_id: Str) -> Int {
  facts.passage_ids(db, memoir_id).count(id => facts.would_free(db, memoir_id, id, person_id))
}

spec fn waiting_count(db: State, memoir_id: Str, person_id: Str) -> Int {
  facts.passage_ids(db, memoir_id).count(id => facts.is_awaited(db, memoir_id, id, person_id))
}

// A tie goes to whoever has more waiting.
spec fn is_in_order(ranking: [Awaited]) -> Bool {
  every i in 1..ranking.size {
    (above, below) = (ranking[i - 1], ranking[i])
    above.frees > below.frees or (above.frees == below.frees and above.waiting >= below.waiting)
  }
}
