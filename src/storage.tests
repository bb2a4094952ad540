import server/scenarios { stored_rows }
import ./helpers { Story, Written, story_with_song }
import ./main { play }
import ./memoirs
import ./passages { Content }

with scenarios

// Has the writer add this passage until it's refused, but at most 1,000 times.
fn fill(story: Story, chapter_id: Str, text: Str) {
  for _ in 0..1_000 {
    reply = story.wren.post_call(Server.passages.add(story.id, chapter_id, Content { text }))
    if reply.status() != 200 { return }
  }
}

test "one account can't fill the server, and a full one holds up no reply or deletion" {
  set_time_limit(5m)
  play(() => {
    (story, song, rosa, _) = story_with_song()
    (more, largest) = (story.add_chapter("More"), "😀".repeat(10_000))
    first = story.write(song.chapter_id, largest, [])
    ends = story.write(song.chapter_id, "The end.", [])
    fill(story, more, largest)
    fill(story, more, "x".repeat(500))
    expect story.write(more, largest, []) fails e and e.message.contains("has no room")
    expect story.add_chapter("Again") fails e and e.message.contains("has no room")
    expect story.add_relative("Uma") fails e and e.message.contains("has no room")

    story.reply(rosa, song, :wants_change("No."))
    story.reword(song, "Rosa sang.")
    story.release(song)

    // A split needs more room, and a join frees some.
    fill(story, more, "x")
    expect story.split(song, "Rosa") fails e and e.message.contains("has no room")
    story.wren.send(story.moving(ends, song.chapter_id, :after(song.id)))
    _ = story.join(song, ends)

    // There's now room for two of these three.
    story.wren.send(story.deleting(first))
    (half, count) = ("😀".repeat(4_900), story.entries(song.chapter_id).size)
    expect story.wren.send(story.pasting(song.chapter_id, :end, "{half}\n".repeat(3))) fails e
      and e.message.contains("has no room")
    expect story.entries(song.chapter_id).size == count
    for id in story.wren.send(story.pasting(song.chapter_id, :end, "{half}\n".repeat(2))) {
      story.wren.send(story.deleting(Written { chapter_id: song.chapter_id, id }))
    }

    _ = story.write(more, largest, [])

    expect story.sequel("Pepper") fails e and e.message.contains("has no room")
    story.wren.send(Server.memoirs.delete(story.id, "Salt and Oranges"))
    sequel = story.sequel("Pepper")
    _ = sequel.write(sequel.add_chapter("One"), largest, [])
  })
}

test "a relative's room goes back to whoever added them" {
  play(() => {
    story = Story()
    before = stored_rows("bytes_stored").map(row => copy row.value)
    uma = story.add_relative("Uma")
    story.cora.send(story.removing(uma))
    expect stored_rows("bytes_stored").map(row => copy row.value) == before
  })
}

test "there's room for thirty books of 80,000 words" {
  passage = Passage { text: "memoir ".repeat(100), tagged: ["rosa", "tom", "uma"] }
  book = 800 * passage_bytes(passage) + 31 * title_bytes + 42 * person_bytes
  expect 30 * book <= max_bytes
}
