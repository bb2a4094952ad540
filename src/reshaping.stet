// Splitting a passage, and joining two. What these make has new ids, so no earlier reply counts.
import calls { Seen }
import unicode
import server/backend { User }
import ../share/splitting
import ./access { Viewer }
import ./facts
import ./hiding
import ./passages { Content }
import ./requests
import ./saved/outline { Place }
import ./saved/wording { PassageText, Request }
import ./soundness
import ./state { State }

const changed = "The words or tags have changed since you saw them. Please look again."

// `start` is all of its text that comes before the point. Returns the halves' ids.
export mutation split(
  user: User,
  edit db: State,
  memoir_id: Text,
  id: Text,
  seen: Seen<Content>,
  start: Text,
) -> List<Text> {
  // The halves have all the words and tags that the writer saw, less any space at the point.
  claim if succeeds {
    facts.passage(old db, memoir_id, id) is some(whole)
      and passages.content_of(whole) == seen.value
      and whole.text.strip_prefix(start) is some(rest)
      and result.size == 2
      and has(db, memoir_id, result[0], start, whole.tagged)
      and has(db, memoir_id, result[1], rest, whole.tagged)
  }

  claim if succeeds { has_replaced(old db, db, memoir_id, [id], result) }
  claim if succeeds {
    hiding.hides_change(old db, db, memoir_id, [id]) and soundness.is_kept(old db, db)
  }

  writer = access.writer(db, user, memoir_id)
  whole = passages.content_of(access.passage(db, writer, id))
  seen.check_unchanged(whole, changed)
  (first, second) = splitting.halves(whole.text, start)
    else fail calls.invalid("Pick a point that has words on both sides.")

  halves = [first, second].map(half => Content {
    text: PassageText.of(half) else panic("a half has words, and is shorter than the whole"),
    tagged: whole.tagged,
  })

  // The old passage goes first, so that its room can be used again.
  (chapter_id, place) = whereabouts(db, writer, id)
  found = requests.beside(db, writer, [id])
  passages.discard(edit db, user, writer, id)
  ids = passages.add_all(edit db, user, writer, halves, chapter_id, place)
  if ids.has(id) { panic("random ids don't repeat") }

  requests.carry(edit db, user.id, memoir_id, ids[0], found)
  requests.carry(edit db, user.id, memoir_id, ids[1], found)
  ids
}

// Two neighbors, as the writer saw them.
pub data Pair { first_id: Text, first: Content, second_id: Text, second: Content }

// Returns the new passage's id.
export mutation join(user: User, edit db: State, memoir_id: Text, seen: Seen<Pair>) -> Text {
  // It has all the words and tags that the writer saw in both.
  claim if succeeds {
    facts.passage(old db, memoir_id, seen.value.first_id) is some(first)
      and facts.passage(old db, memoir_id, seen.value.second_id) is some(second)
      and passages.content_of(first) == seen.value.first
      and passages.content_of(second) == seen.value.second
      and has(db, memoir_id, result, "{first.text}\n\n{second.text}", first.tagged + second.tagged)
  }

  claim if succeeds {
    has_replaced(old db, db, memoir_id, [seen.value.first_id, seen.value.second_id], [result])
  }

  claim if succeeds {
    hiding.hides_change(old db, db, memoir_id, [seen.value.first_id, seen.value.second_id])
      and soundness.is_kept(old db, db)
  }

  writer = access.writer(db, user, memoir_id)
  (first_id, second_id) = (seen.value.first_id, seen.value.second_id)
  first = passages.content_of(access.passage(db, writer, first_id))
  second = passages.content_of(access.passage(db, writer, second_id))
  seen.check_unchanged(Pair { first_id, first, second_id, second }, changed)
  if whereabouts(db, writer, second_id).1 != :after(first_id) {
    fail calls.invalid("A passage can only be joined to the next in its chapter.")
  }

  text = PassageText.of("{first.text}\n\n{second.text}") else fail calls.invalid(
    "Together they're too long. A passage can have up to 10,000 characters."
  )

  joined = Content { text, tagged: first.tagged + second.tagged }
  (chapter_id, place) = whereabouts(db, writer, first_id)
  found = requests.beside(db, writer, [first_id, second_id])
  passages.discard(edit db, user, writer, first_id)
  passages.discard(edit db, user, writer, second_id)
  id = passages.add_all(edit db, user, writer, [joined], chapter_id, place)[0]
  if id == first_id or id == second_id { panic("random ids don't repeat") }

  requests.carry(edit db, user.id, memoir_id, id, found)
  id
}

// A passage's chapter, and its place there.
fn whereabouts(db: State, writer: Viewer, id: Str) -> (Text, Place) {
  for chapter in access.outline(db, writer).chapters {
    if chapter.place_of(id) is some(place) { return (chapter.id, place) }
  }

  panic("each saved passage is in a chapter")
}

// ## What the claims mean

spec fn has(db: State, memoir_id: Str, id: Str, text: Str, tagged: [Text]) -> Bool {
  facts.passage(db, memoir_id, id) is some(saved)
    and saved.text == unicode.trim(text)
    and every person_id: Text { saved.tagged.has(person_id) == tagged.has(person_id) }
}

// The old passages are gone, and no other has changed. Each new one has all of their requests for a
// change, is unreleased, and has no reply, so it isn't printed until everyone has agreed afresh.
spec fn has_replaced(
  before: State,
  after: State,
  memoir_id: Str,
  old_ids: [Text],
  new_ids: [Text],
) -> Bool {
  facts.differ_only_in_passages(after, before, memoir_id, old_ids + new_ids)
    and (every id in old_ids { facts.passage(after, memoir_id, id) is none })
    and every id in new_ids {
      facts.passage(before, memoir_id, id) is none
        and facts.passage(after, memoir_id, id)?.is_released == false
        and (if soundness.no_reply_is_ahead(before) {
          every person_id: Text { facts.reply(after, memoir_id, id, person_id) is none }
        })
        and every old_id in old_ids {
          every person_id: Text, request: Request {
            if facts.is_beside(before, memoir_id, old_id, person_id, request) {
              facts.is_carried(after, memoir_id, id, person_id, request)
            }
          }
        }
    }
}
