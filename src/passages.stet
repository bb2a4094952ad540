// The writer's changes to a memoir's passages.
import calls { Edit, Seen }
import unicode
import server/backend { User }
import ../share/pasting
import ./access { Viewer }
import ./chapters
import ./facts
import ./requests
import ./saved/outline { Place }
import ./saved/persons
import ./saved/wording { Passage, PassageText }
import ./soundness
import ./state { State }
import ./storage { passage_bytes }

// What the writer enters: the words, and the ids of the relatives that they mention.
pub data Content { text: PassageText, tagged: List<Text> = [] }

pub fn content_of(passage: Passage) -> Content {
  Content { text: passage.text, tagged: passage.tagged }
}

// Returns its id.
export mutation add(
  user: User,
  edit db: State,
  memoir_id: Text,
  chapter_id: Text,
  content: Content,
  place: Place = :end,
) -> Text {
  claim if succeeds {
    facts.passage(old db, memoir_id, result) is none
      and facts.passage(db, memoir_id, result)?.is_released == false
      and db.passages.differs_only_at(old db.passages, (memoir_id, result))
  }

  claim if succeeds {
    facts.passage(db, memoir_id, result) is some(saved)
      and is_as_entered(content_of(saved), content)
  }

  // Only the new id is added to the outline, and only once.
  claim if succeeds {
    facts.memoir(old db, memoir_id) is some(before)
      and facts.memoir(db, memoir_id) is some(after)
      and after.has_only_added(before, [result], chapter_id, place)
      and db.memoirs.differs_only_at(old db.memoirs, memoir_id)
      and every id: Text {
        after.times_listed(id) == before.times_listed(id) + if id == result { 1 } else { 0 }
      }
  }

  writer = access.writer(db, user, memoir_id)
  add_all(edit db, user, writer, [content], chapter_id, place)[0]
}

// `tags` has a list of relatives' ids for each of the text's pieces.
pub data Paste { text: Text, tags: List<List<Text>> = [] }

// Saves every piece or none, and returns their ids.
export mutation paste(
  user: User,
  edit db: State,
  memoir_id: Text,
  chapter_id: Text,
  place: Place,
  pasted: Paste,
) -> List<Text> {
  writer = access.writer(db, user, memoir_id)
  if pasting.problem(pasted.text) is some(problem) { fail calls.invalid(problem, field: "text") }

  pieces = pasting.pieces(pasted.text)
  if pieces.size != pasted.tags.size {
    fail calls.invalid("Each piece needs its own list of tags.")
  }

  contents = List.filled_by(pieces.size, i => Content {
    text: PassageText.of(pieces[i]) else panic("the paste has no problem"),
    tagged: pasted.tags[i],
  })

  add_all(edit db, user, writer, contents, chapter_id, place)
}

// Saves these as new passages, in order, and returns their ids.
pub fn add_all(
  edit db: State,
  user: User,
  writer: Viewer,
  contents: [Content],
  chapter_id: Str,
  place: Place,
) -> List<Text> {
  relative_ids = relatives(db, writer)
  var memoir = access.outline(db, writer), ids = List<Text>()
  for content in contents {
    Content { text, tagged } = tidied(content, relative_ids)
    id = state.random_id()
    if db.passages.has((writer.memoir_id, id)) { panic("random ids don't repeat") }

    passage = Passage { text, tagged }
    storage.charge(edit db, user.id, passage_bytes(passage))
    db.put_passage(writer.memoir_id, id, passage)
    ids.push(id)
  }

  chapters.put_at(edit memoir, ids, chapter_id, place)
  db.put_memoir(writer.memoir_id, memoir)
  ids
}

// A revised passage goes back to the client, so saving the form as it was mustn't count as one.
export mutation revise(
  user: User,
  edit db: State,
  memoir_id: Text,
  id: Text,
  change: Edit<Content>,
) -> Content {
  // Rewording one passage leaves agreement on the others untouched.
  claim identical(db.replies, old db.replies)
  claim db.passages.differs_only_at(old db.passages, (memoir_id, id))
  claim every other: Text {
    other == id
      or facts.is_cleared(db, memoir_id, other) == facts.is_cleared(old db, memoir_id, other)
  }

  // What's saved is what the writer entered.
  claim if succeeds {
    facts.passage(old db, memoir_id, id) is some(earlier)
      and facts.passage(db, memoir_id, id) is some(saved)
      and content_of(saved) == result
      and is_as_entered(result, entered(change, content_of(earlier)))
  }

  // A passage that changes goes back to the client.
  claim identical(db.passages, old db.passages)
    or facts.passage(db, memoir_id, id)?.is_released == false

  // New words or tags are never printed on the strength of earlier replies.
  claim if soundness.no_reply_is_ahead(old db) {
    facts.passage(db, memoir_id, id) == facts.passage(old db, memoir_id, id)
      or not facts.is_cleared(db, memoir_id, id)
  }

  writer = access.writer(db, user, memoir_id)
  passage = access.passage(db, writer, id)
  content = tidied(change.over(content_of(passage)), relatives(db, writer))
  if content != content_of(passage) {
    revised = Passage { text: content.text, tagged: content.tagged, revision: passage.revision + 1 }
    storage.charge(edit db, user.id, passage_bytes(revised) - passage_bytes(passage))
    db.put_passage(memoir_id, id, revised)
  }

  content
}

export mutation move(
  user: User,
  edit db: State,
  memoir_id: Text,
  id: Text,
  chapter_id: Text,
  place: Place,
) {
  writer = access.writer(db, user, memoir_id)
  _ = access.passage(db, writer, id)
  var memoir = access.outline(db, writer)
  memoir.drop_passage(id)
  chapters.put_at(edit memoir, [copy id], chapter_id, place)
  db.put_memoir(memoir_id, memoir)
}

export mutation delete(user: User, edit db: State, memoir_id: Text, id: Text, seen: Seen<Content>) {
  claim if succeeds {
    facts.passage(db, memoir_id, id) is none
      and db.passages.differs_only_at(old db.passages, (memoir_id, id))
  }

  // The other passages keep their replies.
  claim every key: (Text, Text, Text) {
    (key.0 == memoir_id and key.1 == id) or identical(db.replies.row(key), old db.replies.row(key))
  }

  claim if succeeds {
    facts.memoir(old db, memoir_id) is some(before)
      and facts.memoir(db, memoir_id) is some(after)
      and after.has_only_dropped(before, id)
      and db.memoirs.differs_only_at(old db.memoirs, memoir_id)
      and every other: Text {
        after.times_listed(other) == if other == id { 0 } else { before.times_listed(other) }
      }
  }

  writer = access.writer(db, user, memoir_id)
  seen.check_unchanged(content_of(access.passage(db, writer, id)))
  discard(edit db, user, writer, id)
}

// Removes a passage and all that's beside it.
pub fn discard(edit db: State, user: User, writer: Viewer, id: Text) {
  memoir_id = writer.memoir_id
  storage.charge(edit db, user.id, -passage_bytes(access.passage(db, writer, id)))

  var memoir = access.outline(db, writer)
  memoir.drop_passage(id)
  db.put_memoir(memoir_id, memoir)
  db.passages.remove((memoir_id, id))
  db.remove_replies(db.replies.all().under((memoir_id, id)).keys())
  requests.drop_all(edit db, writer, db.carried.all().under((memoir_id, id)).keys())
}

fn relatives(db: State, writer: Viewer) -> List<Text> {
  claim if succeeds {
    every id in result {
      persons.role_of(id) is :relative and db.people.has((writer.memoir_id, id))
    }
  }

  access.people(db, writer).keys().filter(id => persons.role_of(id) is :relative)
}

// A stray space or another order of tags shouldn't cost anyone's agreement.
fn tidied(content: Content, relative_ids: [Text]) -> Content {
  claim if succeeds { is_as_entered(result, content) }
  claim if succeeds {
    every id in result.tagged { relative_ids.has(id) }
  }

  if not content.tagged.all(id => relative_ids.has(id)) {
    fail calls.invalid("Only the relatives on the Family page can be tagged.")
  }

  Content {
    text: PassageText.of(unicode.trim(content.text))
      else fail calls.invalid("Write something first."),
    tagged: relative_ids.filter(id => content.tagged.has(id)),
  }
}

// A tag that went missing would let the passage be printed without that relative being asked.
spec fn is_as_entered(saved: Content, content: Content) -> Bool {
  saved.text == unicode.trim(content.text)
    and every id: Text { saved.tagged.has(id) == content.tagged.has(id) }
}

spec fn entered(change: Edit<Content>, saved: Content) -> Content {
  change.over(saved) catch _ { saved }
}
