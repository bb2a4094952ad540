import server/scenarios { stored_rows }
import ./helpers { Story }
import ./main { play }

with scenarios

test "passages are numbered in order, and a deleted one leaves no gap" {
  play(() => {
    story = Story()
    chapter = story.add_chapter("The Harbor")
    ids = ["One.", "Two.", "Three."].map(text => story.write(chapter, text, []))
    story.wren.send(story.deleting(ids[1]))
    expect story.entries(chapter).map(it => "{it.number} {it.version.content.text}")
      == ["1.1 One.", "1.2 Three."]
  })
}

test "only this memoir's relatives can be tagged, and each only once" {
  play(() => {
    story = Story()
    (chapter, rosa) = (story.add_chapter("The Harbor"), story.add_relative("Rosa"))
    expect story.write(chapter, "Hello.", [each("writer", "client", "nobody")]) fails e
      and e.message == "Only the relatives on the Family page can be tagged."

    song = story.write(chapter, "Rosa sang.", [rosa, rosa])
    expect story.entry(song).relatives.map(it => it.name) == ["Rosa"]
    expect story.wren.send(story.removing(rosa)) fails e
      and e.message == "Rosa can't be removed while they're tagged in a passage."
  })
}

test "a screen that's out of date can't overwrite or delete newer words" {
  play(() => {
    story = Story()
    song = story.write(story.add_chapter("The Harbor"), "We sang.", [])
    (late_edit, late_delete) = (story.revising(song, "We hummed.", []), story.deleting(song))
    story.reword(song, "We danced.")
    expect story.wren.send(late_edit) fails e and e.code == "changed_elsewhere"
    expect story.wren.send(late_delete) fails e and e.code == "changed_elsewhere"
  })
}

test "a chapter can only be deleted once it's empty" {
  play(() => {
    story = Story()
    chapter = story.add_chapter("The Harbor")
    song = story.write(chapter, "We sang.", [])
    expect story.wren.send(Server.chapters.delete(story.id, chapter)) fails e
      and e.message == "That chapter still has passages. Delete them first."

    story.wren.send(story.deleting(song))
    story.wren.send(Server.chapters.delete(story.id, chapter))
    expect story.write(chapter, "Too late.", []) fails e
      and e.message == "That chapter has been deleted."
  })
}

test "a new passage goes where the writer chose, or is refused" {
  play(() => {
    story = Story()
    (chapter, other) = (story.add_chapter("One"), story.add_chapter("Two"))
    [a, b] = ["A.", "B."].map(text => story.write(chapter, text, [])) else never
    for (text, place) in [
      ("First.", Place.start),
      ("Between.", :after(a.id)),
      ("Last.", :after(b.id)),
    ] {
      _ = story.wren.send(Server.passages.add(story.id, chapter, Content { text }, place: place))
    }

    expect story.listing(chapter) == ["1.1 First.", "1.2 A.", "1.3 Between.", "1.4 B.", "1.5 Last."]
    story.wren.send(story.deleting(a))
    for (chapter_id, id) in [(chapter, a.id), (other, b.id)] {
      adding =
        Server.passages.add(story.id, chapter_id, Content { text: "Late." }, place: :after(id))
      expect story.wren.send(adding) fails e and e.message.contains("is no longer there")
    }
  })
}

test "the largest paste is saved in order" {
  set_time_limit(3m)
  play(() => {
    story = Story()
    chapter = story.add_chapter("One")
    lines = List.filled_by(500, i => Text("{i} ".pad_end(399, fill: '.')))
    ids = story.wren.send(story.pasting(chapter, :end, lines.join("\n")))
    entries = story.entries(chapter)
    expect entries.map(it => Text(it.version.content.text)) == lines
    expect entries.map(it => copy it.id) == ids and entries.all(it => it.stage is :with_client)
  })
}

test "a paste that's refused saves nothing" {
  play(() => {
    story = Story()
    (chapter, too_long) = (story.add_chapter("One"), "x".repeat(10_001))
    before = (stored_rows("passages"), stored_rows("memoirs"), stored_rows("bytes_stored"))
    for (call, reason) in [
      (story.pasting(chapter, :end, "a\n".repeat(501)), "up to 500"),
      (story.pasting(chapter, :end, "   "), "some words"),
      (story.pasting(chapter, :end, "a\nb\n{too_long}"), "Piece 3 is too long"),
      (story.pasting(chapter, :after("gone"), "a\nb"), "no longer there"),
      (
        Server.passages.paste(story.id, chapter, :end, Paste { text: "a\nb", tags: [[]] }),
        "its own list",
      ),
      (
        Server.passages.paste(story.id, chapter, :end, Paste {
          text: "a\nb",
          tags: [[], ["client"]],
        }),
        "Only the relatives",
      ),
    ] {
      expect story.wren.send(call) fails e and e.message.contains(reason)
    }

    expect (stored_rows("passages"), stored_rows("memoirs"), stored_rows("bytes_stored")) == before
  })
}
