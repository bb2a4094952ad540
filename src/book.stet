// The version of a memoir that could be printed today.
import server/backend { User }
import ./access { Cover, Viewer }
import ./facts
import ./manuscript
import ./saved/outline { Chapter }
import ./saved/persons { client_id }
import ./state { State }

// `left_out` is how many of its passages aren't cleared.
pub data PrintedChapter { key id: Text, title: Text, passages: List<Text>, left_out: Int }
pub data Book { cover: Cover, chapters: List<PrintedChapter> }

export query today(user: User, db: State, memoir_id: Text) -> Book {
  claim succeeds
    == (facts.is_writer_or_client(db, user.id, memoir_id) and facts.is_whole(db, memoir_id))

  // Each chapter has all of its cleared passages, in order, and nothing else.
  claim if succeeds {
    facts.memoir(db, memoir_id) is some(memoir)
      and result.chapters.size == memoir.chapters.size
      and every i, chapter in memoir.chapters {
        is_printing_of(db, memoir_id, chapter, result.chapters[i])
      }
  }

  // Nothing is printed against the will of the client, or of anyone who is tagged in it.
  claim if succeeds {
    facts.memoir(db, memoir_id) is some(memoir) and every i, chapter in memoir.chapters {
      every text in result.chapters[i].passages {
        any id in chapter.passage_ids { all_agreed_to(db, memoir_id, id, text) }
      }
    }
  }

  viewer = access.viewer_for(db, user, memoir_id)
  memoir = access.outline(db, viewer)
  Book {
    cover: access.cover(db, viewer),
    chapters: memoir.chapters.map(it => printed_chapter(db, viewer, it)),
  }
}

fn printed_chapter(db: State, viewer: Viewer, chapter: Chapter) -> PrintedChapter {
  claim if succeeds { is_printing_of(db, viewer.memoir_id, chapter, result) }
  claim if succeeds {
    every text in result.passages {
      any id in chapter.passage_ids { all_agreed_to(db, viewer.memoir_id, id, text) }
    }
  }

  texts = chapter.passage_ids.map(id => printable_text(db, viewer, id))
  prove identical(
    texts,
    chapter.passage_ids.map(id => facts.cleared_text(db, viewer.memoir_id, id)),
  )
  PrintedChapter {
    id: chapter.id,
    title: chapter.title,
    passages: texts.filter_map(text => text),
    left_out: texts.count(text => text is none),
  }
}

fn printable_text(db: State, viewer: Viewer, id: Str) -> Text? {
  claim if succeeds { result == facts.cleared_text(db, viewer.memoir_id, id) }
  claim if succeeds and result is some(text) { all_agreed_to(db, viewer.memoir_id, id, text) }

  if manuscript.clearance_of(db, viewer, id).stage() is not :printable { return none }
  access.passage(db, viewer, id).text
}

spec fn is_printing_of(
  db: State,
  memoir_id: Str,
  chapter: Chapter,
  printed: PrintedChapter,
) -> Bool {
  texts = chapter.passage_ids.map(id => facts.cleared_text(db, memoir_id, id))
  printed.id == chapter.id
    and printed.title == chapter.title
    and printed.passages == texts.filter_map(text => text)
    and printed.left_out == chapter.passage_ids.count(id => not facts.is_cleared(db, memoir_id, id))
}

// These are the passage's words. The client said yes to them after the last change of tags, and
// everyone who is tagged said yes and can still change their mind. This doesn't use
// `facts.is_cleared`, so that a slip there can't loosen it.
spec fn all_agreed_to(db: State, memoir_id: Str, id: Text, text: Text) -> Bool {
  facts.passage(db, memoir_id, id) is some(passage)
    and passage.text == text
    and has_agreed_to(db, memoir_id, id, client_id, text)
    and facts.reply(db, memoir_id, id, client_id)?.revision == passage.revision
    and every person_id in passage.tagged {
      passage.is_released and has_agreed_to(db, memoir_id, id, person_id, text)
    }
}

spec fn has_agreed_to(db: State, memoir_id: Str, id: Text, person_id: Text, text: Text) -> Bool {
  facts.reply(db, memoir_id, id, person_id) is some(reply)
    and reply.verdict is :agreed
    and reply.text == text
}
