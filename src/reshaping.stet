// Splitting a passage, and joining two. What these make has new ids, so no earlier reply counts.
import calls { Seen }
import server/backend { User }
import ../share/splitting
import ./access { Viewer }
import ./passages { Content }
import ./requests
import ./saved/outline { Chapter }
import ./saved/wording { PassageText }
import ./state { State }

const changed = "The words or tags have changed since you saw them. Please look again."

// `start` is all of its text that comes before the point. Returns the halves' ids.
export mutation split(
  user: User,
  edit db: State,
  memoir_id: Text,
  id: Text,
  seen: Seen<Content>,
  start: Text,
) -> List<Text> {
  writer = access.writer(db, user, memoir_id)
  whole = passages.content_of(access.passage(db, writer, id))
  seen.check_unchanged(whole, changed)
  (first, second) = splitting.halves(whole.text, start)
    else fail calls.invalid("Pick a point that has words on both sides.")

  halves = [first, second].map(half => Content {
    text: PassageText.of(half) else panic("a half has words, and is shorter than the whole"),
    tagged: whole.tagged,
  })

  replace_with(edit db, user, writer, [id], halves)
}

// Two neighbors, as the writer saw them.
pub data Pair { first_id: Text, first: Content, second_id: Text, second: Content }

// Returns the new passage's id.
export mutation join(user: User, edit db: State, memoir_id: Text, seen: Seen<Pair>) -> Text {
  writer = access.writer(db, user, memoir_id)
  (first_id, second_id) = (seen.value.first_id, seen.value.second_id)
  first = passages.content_of(access.passage(db, writer, first_id))
  second = passages.content_of(access.passage(db, writer, second_id))
  seen.check_unchanged(Pair { first_id, first, second_id, second }, changed)
  if chapter_with(db, writer, first_id).place_of(second_id) != some(:after(first_id)) {
    fail calls.invalid("A passage can only be joined to the next in its chapter.")
  }

  text = PassageText.of("{first.text}\n\n{second.text}") else fail calls.invalid(
    "Together they're too long. A passage can have up to 10,000 characters."
  )

  joined = Content { text, tagged: first.tagged + second.tagged }
  replace_with(edit db, user, writer, [first_id, second_id], [joined])[0]
}

// Puts new passages where the old ones were, each with all of their requests for a change.
fn replace_with(
  edit db: State,
  user: User,
  writer: Viewer,
  old_ids: [Text],
  contents: [Content],
) -> List<Text> {
  chapter = chapter_with(db, writer, old_ids[0])
  place = chapter.place_of(old_ids[0]) else panic("it was found there")
  found = requests.beside(db, writer, old_ids)

  // The old ones go first, so that their room can be used again.
  for id in old_ids { passages.discard(edit db, user, writer, id) }

  new_ids = passages.add_all(edit db, user, writer, contents, chapter.id, place)
  for id in new_ids {
    requests.carry(edit db, user.id, writer.memoir_id, id, found)
  }

  new_ids
}

fn chapter_with(db: State, writer: Viewer, passage_id: Str) -> Chapter {
  access.outline(db, writer).chapters.first_where(it => it.passage_ids.has(passage_id))
    else panic("each saved passage is in a chapter")
}
