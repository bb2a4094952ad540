// The version of a memoir that could be printed today.
import server/backend { User }
import ./access { Cover, Viewer }
import ./manuscript
import ./saved/outline { Chapter }
import ./saved/persons { client_id }
import ./state { State }

// `left_out` is how many of its passages aren't cleared.
pub data PrintedChapter { key id: Text, title: Text, passages: List<Text>, left_out: Int }
pub data Book { cover: Cover, chapters: List<PrintedChapter> }

export query today(user: User, db: State, memoir_id: Text) -> Book {
  viewer = access.viewer_for(db, user, memoir_id)
  Book {
    cover: access.cover(db, viewer),
    chapters: access.outline(db, viewer).chapters.map(it => printed_chapter(db, viewer, it)),
  }
}

fn printed_chapter(db: State, viewer: Viewer, chapter: Chapter) -> PrintedChapter {
  claim if succeeds {
    every text in result.passages {
      any id in chapter.passage_ids { all_agreed_to(db, viewer, id, text) }
    }
  }

  texts = chapter.passage_ids.map(id => printable_text(db, viewer, id))
  PrintedChapter {
    id: chapter.id,
    title: chapter.title,
    passages: texts.filter_map(text => text),
    left_out: texts.count(text => text is none),
  }
}

fn printable_text(db: State, viewer: Viewer, id: Str) -> Text? {
  claim if succeeds and result is some(text) { all_agreed_to(db, viewer, id, text) }

  if manuscript.clearance_of(db, viewer, id).stage() is not :printable { return none }
  access.passage(db, viewer, id).text
}

// Nobody is printed against their will: these are the passage's words, and the client and everyone
// tagged in it last said yes to just these words. It reads the saved rows for itself, so that it
// shares no code with what it checks.
spec fn all_agreed_to(db: State, viewer: Viewer, id: Text, text: Text) -> Bool {
  viewer.stored(db.passages.row((viewer.memoir_id, id))) is some(passage)
    and passage.text == text
    and has_agreed_to(db, viewer, id, client_id, text)
    and every person_id in passage.tagged { has_agreed_to(db, viewer, id, person_id, text) }
}

spec fn has_agreed_to(db: State, viewer: Viewer, id: Text, person_id: Text, text: Text) -> Bool {
  viewer.stored(db.replies.row((viewer.memoir_id, id, person_id))) is some(reply)
    and reply.verdict is :agreed
    and reply.text == text
}
