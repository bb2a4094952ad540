// A memoir's chapters, and the writer's changes to them.
import calls { Edit }
import server/backend { User }
import ./access
import ./facts
import ./saved/outline { Chapter, Memoir, Place, Title }
import ./state { State }
import ./storage

pub data Heading { key id: Text, title: Text }

export query list(user: User, db: State, memoir_id: Text) -> List<Heading> {
  memoir = access.outline(db, access.viewer_for(db, user, memoir_id))
  memoir.chapters.map(chapter => Heading { id: chapter.id, title: chapter.title })
}

// Returns its id.
export mutation add(user: User, edit db: State, memoir_id: Text, title: Title) -> Text {
  var memoir = access.outline(db, access.writer(db, user, memoir_id))
  storage.charge(edit db, user.id, storage.title_bytes)
  id = state.random_id()
  memoir.chapters.push(Chapter { id, title })
  db.put_memoir(memoir_id, memoir)
  id
}

export mutation rename(
  user: User,
  edit db: State,
  memoir_id: Text,
  id: Text,
  change: Edit<Title>,
) -> Title {
  var memoir = access.outline(db, access.writer(db, user, memoir_id))
  at = position(memoir, id)
  title = change.over(memoir.chapters[at].title)
  memoir.chapters[at].title = title
  db.put_memoir(memoir_id, memoir)
  title
}

// Puts it just before another chapter, or last.
export mutation move(user: User, edit db: State, memoir_id: Text, id: Text, before_id: Text?) {
  claim if succeeds { facts.differ_only_in_order(db, old db, memoir_id) }
  claim if succeeds {
    facts.memoir(old db, memoir_id) is some(before)
      and facts.memoir(db, memoir_id) is some(after)
      and is_permutation(after.chapters, before.chapters)
  }

  var memoir = access.outline(db, access.writer(db, user, memoir_id))
  from = position(memoir, id)
  gap = if before_id is some(next_id) { position(memoir, next_id) } else { memoir.chapters.size }
  memoir.move_chapter(from, if gap > from { gap - 1 } else { gap })
  db.put_memoir(memoir_id, memoir)
}

export mutation delete(user: User, edit db: State, memoir_id: Text, id: Text) {
  var memoir = access.outline(db, access.writer(db, user, memoir_id))
  chapter = memoir.chapters.remove(position(memoir, id))
  if not chapter.passage_ids.is_empty() {
    fail calls.invalid("That chapter still has passages. Delete them first.")
  }

  storage.charge(edit db, user.id, -storage.title_bytes)
  db.put_memoir(memoir_id, memoir)
}

pub fn position(memoir: Memoir, id: Str) -> Size {
  memoir.chapters.find_where(chapter => chapter.id == id)
    else fail calls.not_found("That chapter has been deleted.")
}

pub fn put_at(edit memoir: Memoir, passage_ids: [Text], id: Str, place: Place) {
  claim if succeeds { memoir.has_only_added(old memoir, passage_ids, id, place) }
  claim if succeeds {
    every other: Text {
      memoir.times_listed(other)
        == old memoir.times_listed(other) + passage_ids.count(it => it == other)
    }
  }

  if not memoir.add_passages(passage_ids, position(memoir, id), place) {
    fail calls.invalid(
      "The passage that this was to follow is no longer there. Choose another place."
    )
  }
}
