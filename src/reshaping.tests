import server/scenarios { stored_rows }
import ./helpers { Story, Written, story_with_song }
import ./main { play }
import ./book
import ./memoirs

with scenarios

fn earlier(story: Story, passage: Written) -> List<Text> {
  by_author = story.entry(passage).earlier
  by_author.flat_map(it => it.requests.map(request => "{it.name}: {request.note}")).sorted()
}

fn tags(story: Story, passage: Written) -> List<Text> {
  story.entry(passage).relatives.map(it => copy it.name)
}

fn printed(story: Story) -> List<Text> {
  story.cora.send(Server.book.today(story.id)).chapters.flat_map(it => it.passages)
}

test "the halves of a split start afresh, and keep a request until its author replies" {
  play(() => {
    (story, boat, rosa, tom) = story_with_song()
    story.reword(boat, "Tom sold the boat. Rosa wept.")
    story.release(boat)
    story.reply(rosa, boat, :agreed)
    story.reply(tom, boat, :wants_change("Father told me to."))
    late_reply = story.replying(tom, boat, :agreed)

    (sold, wept) = story.split(boat, "Tom sold the boat. ")
    expect story.listing(boat.chapter_id) == ["1.1 Tom sold the boat.", "1.2 Rosa wept."]
    for half in [sold, wept] {
      expect tags(story, half) == ["Rosa", "Tom"] and story.entry(half).stage is :with_client
      expect earlier(story, half) == ["Tom: Father told me to."]
    }

    expect story.excerpts(rosa).is_empty() and story.excerpts(tom).is_empty()
    expect tom.user.send(late_reply) fails e and e.kind is :not_found

    _ = story.wren.send(story.revising(wept, "Rosa wept.", [rosa.id]))
    for half in [sold, wept] { story.release(half) }

    expect story.excerpts(rosa).map(it => (it.answer, it.last_reply is none))
      == [(:awaited, true), (:awaited, true)]
    expect story.excerpts(tom).map(it => (it.answer, it.last_reply is none)) == [(:awaited, true)]
    expect printed(story).is_empty()
    story.reply(rosa, wept, :agreed)
    expect printed(story) == ["Rosa wept."]
    story.reply(tom, sold, :agreed)
    expect earlier(story, sold).is_empty() and earlier(story, wept) == ["Tom: Father told me to."]
  })
}

test "every request is carried, through rewording and another split, and its room comes back" {
  play(() => {
    (story, song, rosa, tom) = story_with_song()
    story.reply(rosa, song, :wants_change("Not me."))
    story.reply(tom, song, :wants_change("Nor me."))
    story.cora.send(story.answering(song, :wants_change("Say where.")))
    _ = story.wren.send(story.revising(song, "One. Two. Three.", [rosa.id]))
    (one, rest) = story.split(song, "One.")
    story.reword(rest, "Two! Three!")
    (two, three) = story.split(rest, "Two!")
    all: List<Text> = ["Cora: Say where.", "Rosa: Not me.", "Tom: Nor me."]
    for part in [one, two, three] { expect earlier(story, part) == all }

    // A release isn't a reply, unless the client agrees with it.
    story.cora.send(story.releasing(one, also_agree: false))
    story.release(two)
    story.cora.send(story.answering(three, :wants_change("Still.")))
    expect [one, two, three].map(it => earlier(story, it).size) == [3, 2, 2]

    story.cora.send(story.removing(tom.id))
    story.wren.send(story.deleting(one))
    expect earlier(story, two) == ["Rosa: Not me."] and stored_rows("carried").size == 2
    story.wren.send(Server.memoirs.delete(story.id, "Salt and Oranges"))
    expect stored_rows("carried").is_empty()
    expect stored_rows("bytes_stored").all(row => row.value == "0")
  })
}

test "a split is refused if it leaves no words on a side, or the words or tags have changed" {
  play(() => {
    (story, song, rosa, _) = story_with_song()
    for start in ["", "Rosa and Tom sang.", "Tom"] {
      expect story.split(song, start) fails e and e.message.contains("words on both sides")
    }

    late = story.splitting(song, "Rosa and")
    both = copy story.entry(song).version.content.tagged
    _ = story.wren.send(
      each(
        story.revising(song, "Rosa and Tom left.", both),
        story.revising(song, "Rosa and Tom sang.", [rosa.id]),
      )
    )
    expect story.wren.send(late) fails e and e.code == "changed_elsewhere"
    expect story.entries(song.chapter_id).size == 1
  })
}

test "a join has the tags of both, and no earlier yes counts even for the same words" {
  play(() => {
    (story, sang, rosa, tom) = story_with_song()
    _ = story.wren.send(story.revising(sang, "Rosa sang.", [rosa.id]))
    story.release(sang)
    story.reply(rosa, sang, :agreed)
    expect printed(story) == ["Rosa sang."]

    both = story.join(sang, story.write(sang.chapter_id, "Tom drank.", [tom.id]))
    expect story.listing(sang.chapter_id) == ["1.1 Rosa sang.\n\nTom drank."]
    expect tags(story, both) == ["Rosa", "Tom"] and printed(story).is_empty()
    expect story.excerpts(rosa).is_empty() and story.excerpts(tom).is_empty()

    (again, _) = story.split(both, "Rosa sang.\n")
    _ = story.wren.send(story.revising(again, "Rosa sang.", [rosa.id]))
    story.release(again)
    expect printed(story).is_empty()
    story.reply(rosa, again, :agreed)
    expect printed(story) == ["Rosa sang."]
  })
}

test "a join keeps the requests beside both passages, and shows each once" {
  play(() => {
    (story, song, _, tom) = story_with_song()
    story.reply(tom, song, :wants_change("No."))
    (first, second) = story.split(song, "Rosa")
    third = story.write(song.chapter_id, "Tom left.", [tom.id])
    story.release(third)
    story.reply(tom, third, :wants_change("I stayed."))
    whole = story.join(story.join(first, second), third)
    expect earlier(story, whole) == ["Tom: I stayed.", "Tom: No."]
      and tags(story, whole) == ["Rosa", "Tom"]
  })
}

test "a join can reach the limit on length, and can't pass it" {
  size = each(4_999, 5_000)
  play(() => {
    story = Story()
    chapter = story.add_chapter("One")
    [a, b] = [size, 4_999].map(it => story.write(chapter, "é".repeat(it), [])) else never
    reply = story.wren.post_call(story.joining(a, b))
    expect reply.status() == if size == 4_999 { 200 } else { 400 }
    expect story.entries(chapter).map(it => it.version.content.text.char_count())
      == if size == 4_999 { [10_000] } else { [5_000, 4_999] }
  })
}

test "only a passage and the next in its chapter are joined, as the writer saw them" {
  play(() => {
    story = Story()
    (one, two) = (story.add_chapter("One"), story.add_chapter("Two"))
    [a, b, c] = ["A.", "B.", "C."].map(text => story.write(one, text, [])) else never
    d = story.write(two, "D.", [])
    (late_ab, late_bc) = (story.joining(a, b), story.joining(b, c))
    story.wren.send(story.moving(c, one, :after(a.id)))
    for call in [late_ab, late_bc, story.joining(b, d), story.joining(a, a)] {
      expect story.wren.send(call) fails e and e.message.contains("the next in its chapter")
    }

    late = story.joining(a, c)
    story.reword(each(a, c), "New.")
    expect story.wren.send(late) fails e and e.code == "changed_elsewhere"
    expect story.entries(one).size == 3
  })
}
