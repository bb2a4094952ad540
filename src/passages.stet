// The writer's changes to a memoir's passages.
import calls { Edit, Seen }
import unicode
import server/backend { User }
import ../share/pasting
import ./access { Viewer }
import ./chapters
import ./facts
import ./hiding
import ./requests
import ./saved/outline { Place }
import ./saved/persons { writer_id }
import ./saved/wording { Passage, PassageText }
import ./soundness
import ./state { State }
import ./storage { passage_bytes }

// What the writer enters: the words, and the ids of the relatives that they mention.
pub data Content { text: PassageText, tagged: List<Text> = [] }

pub fn content_of(passage: Passage) -> Content {
  Content { text: passage.text, tagged: passage.tagged }
}

// ## The routes

// Returns its id.
export mutation add(
  user: User,
  edit db: State,
  memoir_id: Text,
  chapter_id: Text,
  content: Content,
  place: Place = :end,
) -> Text {
  claim if succeeds {
    facts.passage(old db, memoir_id, result) is none
      and facts.passage(db, memoir_id, result)?.is_released == false
      and facts.differ_only_in_passages(db, old db, memoir_id, [result])
  }

  claim if succeeds {
    facts.passage(db, memoir_id, result) is some(saved)
      and is_as_entered(content_of(saved), content)
  }

  // Only the new id is added to the outline, and only once.
  claim if succeeds {
    has_listed(old db, db, memoir_id, [result], chapter_id, place)
  }

  claim if succeeds { hiding.hides_change(old db, db, memoir_id, []) }

  writer = access.writer(db, user, memoir_id)
  add_all(edit db, user, writer, [content], chapter_id, place)[0]
}

// `tags` has a list of relatives' ids for each of the text's pieces.
pub data Paste { text: Text, tags: List<List<Text>> = [] }

// Saves every piece or none, and returns their ids.
export mutation paste(
  user: User,
  edit db: State,
  memoir_id: Text,
  chapter_id: Text,
  place: Place,
  pasted: Paste,
) -> List<Text> {
  claim if succeeds {
    result.size == pasted.tags.size and every i, id in result {
      (old db).passages.row((memoir_id, id)) is none
        and facts.passage(db, memoir_id, id) is some(saved)
        and not saved.is_released
        and every person_id: Text { saved.tagged.has(person_id) == pasted.tags[i].has(person_id) }
    }
  }

  claim if succeeds { facts.differ_only_in_passages(db, old db, memoir_id, result) }
  claim if succeeds { has_listed(old db, db, memoir_id, result, chapter_id, place) }
  claim if succeeds {
    db.seats.row((user.id, memoir_id)) == writer_id and soundness.is_kept(old db, db)
  }

  claim if succeeds { hiding.hides_change(old db, db, memoir_id, []) }

  writer = access.writer(db, user, memoir_id)
  if pasting.problem(pasted.text, it => PassageText.of(it) is not none) is some(problem) {
    fail calls.invalid(problem, field: "text")
  }

  pieces = pasting.pieces(pasted.text)
  if pieces.size != pasted.tags.size {
    fail calls.invalid("Each piece needs its own list of tags.")
  }

  contents = List.filled_by(pieces.size, i => Content {
    text: PassageText.of(pieces[i]) else panic("the paste has no problem"),
    tagged: pasted.tags[i],
  })

  add_all(edit db, user, writer, contents, chapter_id, place)
}

// A revised passage goes back to the client, so saving the form as it was mustn't count as one.
export mutation revise(
  user: User,
  edit db: State,
  memoir_id: Text,
  id: Text,
  change: Edit<Content>,
) -> Content {
  // Rewording one passage leaves agreement on the others untouched.
  claim identical(db.replies, old db.replies)
  claim db.passages.differs_only_at(old db.passages, (memoir_id, id))
  claim every other: Text {
    other == id
      or facts.is_cleared(db, memoir_id, other) == facts.is_cleared(old db, memoir_id, other)
  }

  // What's saved is what the writer entered.
  claim if succeeds {
    facts.passage(old db, memoir_id, id) is some(earlier)
      and facts.passage(db, memoir_id, id) is some(saved)
      and content_of(saved) == result
      and is_as_entered(result, entered(change, content_of(earlier)))
  }

  // A passage that changes goes back to the client.
  claim identical(db.passages, old db.passages)
    or facts.passage(db, memoir_id, id)?.is_released == false

  // New words or tags are never printed on the strength of earlier replies.
  claim if soundness.no_reply_is_ahead(old db) {
    facts.passage(db, memoir_id, id) == facts.passage(old db, memoir_id, id)
      or not facts.is_cleared(db, memoir_id, id)
  }

  writer = access.writer(db, user, memoir_id)
  passage = access.passage(db, writer, id)
  content = tidied(change.over(content_of(passage)), relatives(db, writer))
  if content != content_of(passage) {
    revised = Passage { text: content.text, tagged: content.tagged, revision: passage.revision + 1 }
    storage.charge(edit db, user.id, passage_bytes(revised) - passage_bytes(passage))
    db.put_passage(memoir_id, id, revised)
  }

  content
}

// No passage is lost or doubled, and none of their words, tags, releases or replies changes.
export mutation move(
  user: User,
  edit db: State,
  memoir_id: Text,
  id: Text,
  chapter_id: Text,
  place: Place,
) {
  claim if succeeds and soundness.lists_each_passage_once(old db) {
    facts.differ_only_in_order(db, old db, memoir_id)
  }

  claim if succeeds { hiding.hides_change(old db, db, memoir_id, [id]) }

  writer = access.writer(db, user, memoir_id)
  _ = access.passage(db, writer, id)
  var memoir = access.outline(db, writer)
  spec (before, earlier) = (db, memoir)
  prove if soundness.lists_each_passage_once(db) { memoir.times_listed(id) == 1 }
  memoir.drop_passage(id)
  spec without = memoir
  chapters.put_at(edit memoir, [copy id], chapter_id, place)
  prove every other: Text {
    memoir.times_listed(other) == if other == id { 1 } else { earlier.times_listed(other) }
  }

  db.put_memoir(memoir_id, memoir)
  proof hiding.moving_is_hidden(before, db, memoir_id, without, id, chapter_id, place)
}

export mutation delete(user: User, edit db: State, memoir_id: Text, id: Text, seen: Seen<Content>) {
  claim if succeeds {
    facts.passage(db, memoir_id, id) is none
      and db.passages.differs_only_at(old db.passages, (memoir_id, id))
  }

  // The other passages keep their replies.
  claim every key: (Text, Text, Text) {
    (key.0 == memoir_id and key.1 == id) or identical(db.replies.row(key), old db.replies.row(key))
  }

  claim if succeeds {
    has_unlisted(old db, db, memoir_id, id) and soundness.is_kept(old db, db)
  }

  claim if succeeds { hiding.hides_change(old db, db, memoir_id, [id]) }

  writer = access.writer(db, user, memoir_id)
  seen.check_unchanged(content_of(access.passage(db, writer, id)))
  discard(edit db, user, writer, id)
}

// ## The steps that splitting and joining share with those routes

// Saves these as new passages, in order, and returns their ids.
pub fn add_all(
  edit db: State,
  user: User,
  writer: Viewer,
  contents: [Content],
  chapter_id: Str,
  place: Place,
) -> List<Text> {
  claim if succeeds { has_saved(old db, db, writer.memoir_id, contents, result) }
  claim if succeeds {
    has_listed(old db, db, writer.memoir_id, result, chapter_id, place)
  }

  claim if succeeds { soundness.is_kept(old db, db) }
  claim if succeeds { hiding.hides_change(old db, db, writer.memoir_id, []) }

  var memoir = access.outline(db, writer)
  spec before = db
  ids = save_all(edit db, user, writer, contents)
  chapters.put_at(edit memoir, ids, chapter_id, place)
  db.put_memoir(writer.memoir_id, memoir)
  proof hiding.adding_is_hidden(before, db, writer.memoir_id, ids, chapter_id, place)

  ids
}

fn save_all(edit db: State, user: User, writer: Viewer, contents: [Content]) -> List<Text> {
  claim if succeeds { has_saved(old db, db, writer.memoir_id, contents, result) }

  relative_ids = relatives(db, writer)
  var ids = List<Text>()
  spec before = db
  for done, content in contents {
    invariant ids.size == done and has_only_filled(before, db, writer.memoir_id, ids)
    invariant every i, id in ids { is_new(db, writer.memoir_id, id, contents[i]) }

    Content { text, tagged } = tidied(content, relative_ids)
    id = state.random_id()
    if db.passages.has((writer.memoir_id, id)) { panic("random ids don't repeat") }

    passage = Passage { text, tagged }
    storage.charge(edit db, user.id, passage_bytes(passage))
    spec earlier = db
    db.put_passage(writer.memoir_id, id, passage)
    prove is_new(db, writer.memoir_id, id, content)
    prove every other in ids {
      other != id
        and facts.passage(db, writer.memoir_id, other)
          == facts.passage(earlier, writer.memoir_id, other)
    }

    ids.push(id)
  }

  ids
}

// Removes a passage and all that's beside it.
pub fn discard(edit db: State, user: User, writer: Viewer, id: Text) {
  claim if succeeds {
    facts.passage(old db, writer.memoir_id, id) is not none
      and db.passages.row((writer.memoir_id, id)) is none
      and db.passages.differs_only_at(old db.passages, (writer.memoir_id, id))
  }

  claim every key: (Text, Text, Text) {
    (key.0 == writer.memoir_id and key.1 == id)
      or (identical(db.replies.row(key), old db.replies.row(key))
        and identical(db.carried.row(key), old db.carried.row(key)))
  }

  claim if succeeds {
    every key: (Text, Text, Text) {
      if key.0 == writer.memoir_id and key.1 == id {
        db.replies.row(key) is none and db.carried.row(key) is none
      }
    }
  }

  claim if succeeds { has_unlisted(old db, db, writer.memoir_id, id) }
  claim if succeeds { soundness.is_kept(old db, db) }
  claim if succeeds { hiding.hides_change(old db, db, writer.memoir_id, [id]) }

  spec before = db
  memoir_id = writer.memoir_id
  storage.charge(edit db, user.id, -passage_bytes(access.passage(db, writer, id)))

  var memoir = access.outline(db, writer)
  memoir.drop_passage(id)
  db.put_memoir(memoir_id, memoir)
  db.passages.remove((memoir_id, id))
  db.remove_replies(db.replies.all().under((memoir_id, id)).keys())
  requests.drop_all(edit db, writer, db.carried.all().under((memoir_id, id)).keys())
  prove has_unlisted(before, db, memoir_id, id)  // This makes the next step quicker.
  proof hiding.dropping_is_hidden(before, db, memoir_id, id)
}

// ## Checking what was entered

fn relatives(db: State, writer: Viewer) -> List<Text> {
  claim if succeeds {
    every id in result {
      persons.role_of(id) is :relative and db.people.has((writer.memoir_id, id))
    }
  }

  access.people(db, writer).keys().filter(id => persons.role_of(id) is :relative)
}

// A stray space or another order of tags shouldn't cost anyone's agreement.
fn tidied(content: Content, relative_ids: [Text]) -> Content {
  claim if succeeds { is_as_entered(result, content) }
  claim if succeeds {
    every id in result.tagged { relative_ids.has(id) }
  }

  if not content.tagged.all(id => relative_ids.has(id)) {
    fail calls.invalid("Only the relatives on the Family page can be tagged.")
  }

  Content {
    text: PassageText.of(unicode.trim(content.text))
      else fail calls.invalid("Write something first."),
    tagged: relative_ids.filter(id => content.tagged.has(id)),
  }
}

// ## What the claims mean

// A tag that went missing would let the passage be printed without that relative being asked.
spec fn is_as_entered(saved: Content, content: Content) -> Bool {
  saved.text == unicode.trim(content.text)
    and every id: Text { saved.tagged.has(id) == content.tagged.has(id) }
}

// Each of these has a new id of its own and is unreleased, and no other passage has changed.
spec fn has_saved(
  before: State,
  after: State,
  memoir_id: Str,
  contents: [Content],
  ids: [Text],
) -> Bool {
  ids.size == contents.size
    and has_only_filled(before, after, memoir_id, ids)
    and every i, id in ids { is_new(after, memoir_id, id, contents[i]) }
}

spec fn has_only_filled(before: State, after: State, memoir_id: Str, ids: [Text]) -> Bool {
  (every id: Text { ids.count(it => it == id) <= 1 })
    and (every id in ids {
      before.passages.row((memoir_id, id)) is none
        and facts.passage(after, memoir_id, id) is not none
    })
    and every key: (Text, Text) {
      (key.0 == memoir_id and ids.has(key.1))
        or identical(after.passages.row(key), before.passages.row(key))
    }
}

spec fn is_new(db: State, memoir_id: Str, id: Str, content: Content) -> Bool {
  facts.passage(db, memoir_id, id) is some(saved)
    and not saved.is_released
    and is_as_entered(content_of(saved), content)
    and every person_id in saved.tagged {
      persons.role_of(person_id) is :relative and db.people.has((memoir_id, person_id))
    }
}

// These ids are added to the outline once each, at that place, and nothing else there has changed.
spec fn has_listed(
  before: State,
  after: State,
  memoir_id: Text,
  ids: [Text],
  chapter_id: Str,
  place: Place,
) -> Bool {
  facts.memoir(before, memoir_id) is some(earlier)
    and facts.memoir(after, memoir_id) is some(memoir)
    and memoir.has_only_added(earlier, ids, chapter_id, place)
    and after.memoirs.differs_only_at(before.memoirs, memoir_id)
    and every id: Text {
      memoir.times_listed(id) == earlier.times_listed(id) + ids.count(it => it == id)
    }
}

spec fn has_unlisted(before: State, after: State, memoir_id: Text, id: Text) -> Bool {
  facts.memoir(before, memoir_id) is some(earlier)
    and facts.memoir(after, memoir_id) is some(memoir)
    and memoir.has_only_dropped(earlier, id)
    and after.memoirs.differs_only_at(before.memoirs, memoir_id)
    and every other: Text {
      memoir.times_listed(other) == if other == id { 0 } else { earlier.times_listed(other) }
    }
}

spec fn entered(change: Edit<Content>, saved: Content) -> Content {
  change.over(saved) catch _ { saved }
}
