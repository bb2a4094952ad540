// What's true of the saved rows between changes. `State.rules` has the prover show that each change
// keeps all of this true, so none of it is checked at run time.
import ./facts
import ./saved/outline
import ./saved/persons { client_id, writer_id }
import ./state { State }

pub proof fn a_new_server_is_sound() {
  claim lists_each_passage_once(state.empty()) and tags_only_relatives(state.empty())
  claim seats_match_people(state.empty()) and no_reply_is_ahead(state.empty())
}

// For a change that leaves the people alone.
pub spec fn is_kept(before: State, after: State) -> Bool {
  (if lists_each_passage_once(before) { lists_each_passage_once(after) })
    and (if tags_only_relatives(before) { tags_only_relatives(after) })
    and (if no_reply_is_ahead(before) { no_reply_is_ahead(after) })
}

pub spec fn lists_each_passage_once(db: State) -> Bool {
  every memoir_id: Text, id: Text {
    times_listed(db, memoir_id, id) == if facts.passage(db, memoir_id, id) is none { 0 } else { 1 }
  }
}

spec fn times_listed(db: State, memoir_id: Str, id: Text) -> Int {
  memoir = facts.memoir(db, memoir_id) else return 0
  memoir.times_listed(id)
}

// The book, the ranking and a relative's screen go by the chapters. So they miss no saved passage
// and repeat none, and aren't refused for one that's gone.
pub proof fn chapters_have_the_saved_passages(db: State, memoir_id: Text) {
  require lists_each_passage_once(db)
  claim every id: Text {
    facts.passage_ids(db, memoir_id).count(it => it == id)
      == if facts.passage(db, memoir_id, id) is none { 0 } else { 1 }
  }

  claim facts.is_whole(db, memoir_id) == (facts.memoir(db, memoir_id) is not none)

  if facts.memoir(db, memoir_id) is some(memoir) {
    prove every id: Text {
      memoir.chapters.flat_map(chapter => chapter.passage_ids).count(it => it == id)
        == memoir.times_listed(id)
    } by {
      outline.counts_add_up(memoir.chapters, id)
    }
  }
}

// So a passage never waits for someone who has been removed.
pub spec fn tags_only_relatives(db: State) -> Bool {
  every memoir_id: Text, id: Text {
    if facts.passage(db, memoir_id, id) is some(passage) {
      every person_id in passage.tagged {
        person_id != writer_id and person_id != client_id and db.people.has((memoir_id, person_id))
      }
    }
  }
}

// So no two accounts answer as one person, no account has two parts in one memoir, and someone who
// is removed loses their seat.
pub spec fn seats_match_people(db: State) -> Bool {
  every account_id: Text, memoir_id: Text, person_id: Text {
    (db.seats.row((account_id, memoir_id)) == person_id)
      == (db.people.row((memoir_id, person_id))?.invitation == some(:accepted(account_id)))
  }
}

pub proof fn a_seat_has_its_person(db: State, account_id: Text, memoir_id: Text, person_id: Text) {
  require seats_match_people(db) and db.seats.row((account_id, memoir_id)) == person_id
  claim db.people.row((memoir_id, person_id))?.invitation == some(:accepted(account_id))
}

// So no earlier yes of the client's counts for a new revision, and no reply outlives its passage.
pub spec fn no_reply_is_ahead(db: State) -> Bool {
  every memoir_id: Text, id: Text, person_id: Text {
    if facts.reply(db, memoir_id, id, person_id) is some(reply) {
      facts.passage(db, memoir_id, id) is some(passage) and reply.revision <= passage.revision
    }
  }
}
