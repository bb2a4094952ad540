import test_tabs { css }
import server/scenarios { stored_rows, wait }
import ./helpers { Story, Written, story_with_song }
import ./main { play }
import ./memoirs

with scenarios

fn earlier(story: Story, passage: Written) -> List<Text> {
  by_author = story.entry(passage).earlier
  by_author.flat_map(it => it.requests.map(request => "{it.name}: {request.note}")).sorted()
}

fn tags(story: Story, passage: Written) -> List<Text> {
  story.entry(passage).relatives.map(it => copy it.name)
}

test "the halves of a split start afresh, and keep a request until its author replies" {
  play(() => {
    (story, boat, rosa, tom) = story_with_song()
    story.reword(boat, "Tom sold the boat. Rosa wept.")
    story.release(boat)
    story.reply(rosa, boat, :agreed)
    story.reply(tom, boat, :wants_change("Father told me to."))
    late_reply = story.replying(tom, boat, :agreed)

    (sold, wept) = story.split(boat, "Tom sold the boat. ")
    expect story.listing(boat.chapter_id) == ["1.1 Tom sold the boat.", "1.2 Rosa wept."]
    for half in [sold, wept] {
      expect tags(story, half) == ["Rosa", "Tom"] and story.entry(half).stage is :with_client
      expect earlier(story, half) == ["Tom: Father told me to."]
    }

    expect story.excerpts(rosa).is_empty() and story.excerpts(tom).is_empty()
    expect tom.user.send(late_reply) fails e and e.kind is :not_found

    _ = story.wren.send(story.revising(wept, "Rosa wept.", [rosa.id]))
    for half in [sold, wept] { story.release(half) }

    expect story.excerpts(rosa).map(it => (it.answer, it.last_reply is none))
      == [(:awaited, true), (:awaited, true)]
    expect story.excerpts(tom).map(it => (it.answer, it.last_reply is none)) == [(:awaited, true)]
    expect story.printed().is_empty()
    story.reply(rosa, wept, :agreed)
    expect story.printed() == ["Rosa wept."]
    story.reply(tom, sold, :agreed)
    expect earlier(story, sold).is_empty() and earlier(story, wept) == ["Tom: Father told me to."]
  })
}

test "every request is carried, through rewording and another split, and its room comes back" {
  play(() => {
    (story, song, rosa, tom) = story_with_song()
    story.reply(rosa, song, :wants_change("Not me."))
    story.reply(tom, song, :wants_change("Nor me."))
    story.cora.send(story.answering(song, :wants_change("Say where.")))
    _ = story.wren.send(story.revising(song, "One. Two. Three.", [rosa.id]))
    (one, rest) = story.split(song, "One.")
    story.reword(rest, "Two! Three!")
    (two, three) = story.split(rest, "Two!")
    all: List<Text> = ["Cora: Say where.", "Rosa: Not me.", "Tom: Nor me."]
    for part in [one, two, three] { expect earlier(story, part) == all }

    // A release isn't a reply, unless the client agrees with it.
    story.cora.send(story.releasing(one, also_agree: false))
    story.release(two)
    story.cora.send(story.answering(three, :wants_change("Still.")))
    expect [one, two, three].map(it => earlier(story, it).size) == [3, 2, 2]

    story.cora.send(story.removing(tom.id))
    story.wren.send(story.deleting(one))
    expect earlier(story, two) == ["Rosa: Not me."] and stored_rows("carried").size == 2
    story.wren.send(Server.memoirs.delete(story.id, "Salt and Oranges"))
    expect stored_rows("carried").is_empty()
    expect stored_rows("bytes_stored").all(row => row.value == "0")
  })
}

test "a split is refused if it leaves no words on a side, or the words or tags have changed" {
  play(() => {
    (story, song, rosa, _) = story_with_song()
    for start in ["", "Rosa and Tom sang.", "Tom"] {
      expect story.split(song, start) fails e and e.message.contains("words on both sides")
    }

    late = story.splitting(song, "Rosa and")
    both = copy story.entry(song).version.content.tagged
    _ = story.wren.send(
      each(
        story.revising(song, "Rosa and Tom left.", both),
        story.revising(song, "Rosa and Tom sang.", [rosa.id]),
      )
    )
    expect story.wren.send(late) fails e and e.code == "changed_elsewhere"
    expect story.entries(song.chapter_id).size == 1
  })
}

test "a join has the tags of both, and no earlier yes counts even for the same words" {
  play(() => {
    (story, sang, rosa, tom) = story_with_song()
    _ = story.wren.send(story.revising(sang, "Rosa sang.", [rosa.id]))
    story.release(sang)
    story.reply(rosa, sang, :agreed)
    expect story.printed() == ["Rosa sang."]

    both = story.join(sang, story.write(sang.chapter_id, "Tom drank.", [tom.id]))
    expect story.listing(sang.chapter_id) == ["1.1 Rosa sang.\n\nTom drank."]
    expect tags(story, both) == ["Rosa", "Tom"] and story.printed().is_empty()
    expect story.excerpts(rosa).is_empty() and story.excerpts(tom).is_empty()

    (again, _) = story.split(both, "Rosa sang.\n")
    _ = story.wren.send(story.revising(again, "Rosa sang.", [rosa.id]))
    story.release(again)
    expect story.printed().is_empty()
    story.reply(rosa, again, :agreed)
    expect story.printed() == ["Rosa sang."]
  })
}

test "a join keeps the requests beside both passages, and shows each once" {
  play(() => {
    (story, song, _, tom) = story_with_song()
    story.reply(tom, song, :wants_change("No."))
    (first, second) = story.split(song, "Rosa")
    third = story.write(song.chapter_id, "Tom left.", [tom.id])
    story.release(third)
    story.reply(tom, third, :wants_change("I stayed."))
    whole = story.join(story.join(first, second), third)
    expect earlier(story, whole) == ["Tom: I stayed.", "Tom: No."]
      and tags(story, whole) == ["Rosa", "Tom"]
  })
}

test "a join can reach the limit on length, and can't pass it" {
  size = each(4_999, 5_000)
  play(() => {
    story = Story()
    chapter = story.add_chapter("One")
    [a, b] = [size, 4_999].map(it => story.write(chapter, "é".repeat(it), [])) else never
    reply = story.wren.post_call(story.joining(a, b))
    expect reply.status() == if size == 4_999 { 200 } else { 400 }
    expect story.entries(chapter).map(it => it.version.content.text.char_count())
      == if size == 4_999 { [10_000] } else { [5_000, 4_999] }
  })
}

test "only a passage and the next in its chapter are joined, as the writer saw them" {
  play(() => {
    story = Story()
    (one, two) = (story.add_chapter("One"), story.add_chapter("Two"))
    [a, b, c] = ["A.", "B.", "C."].map(text => story.write(one, text, [])) else never
    d = story.write(two, "D.", [])
    (late_ab, late_bc) = (story.joining(a, b), story.joining(b, c))
    story.wren.send(story.moving(c, one, :after(a.id)))
    for call in [late_ab, late_bc, story.joining(b, d), story.joining(a, a)] {
      expect story.wren.send(call) fails e and e.message.contains("the next in its chapter")
    }

    late = story.joining(a, c)
    story.reword(each(a, c), "New.")
    expect story.wren.send(late) fails e and e.code == "changed_elsewhere"
    expect story.entries(one).size == 3
  })
}

// ## Through the page

const cursor_field = "Put the cursor where the second half begins"

test "the writer splits by keyboard, is warned first, and the request shows beside both halves"
    with test_tabs {
  set_time_limit(3m)
  play(() => {
    (story, boat, _, tom) = story_with_song()
    story.reword(boat, "Tom é 😀. Rosa wept.")
    story.release(boat)
    story.reply(tom, boat, :wants_change("Father told me to."))
    tab = story.wren.open_tab(story.chapter_address(boat.chapter_id))
    tab.press_in("Split 1.1", "enter")
    expect tab.is_focused(cursor_field)
      and tab.has_text(css("dialog"), "everyone has to agree again")
    tab.press_in("Split passage", "enter")
    expect tab.has_text(css(".form-error"), "Pick a point that has words on both sides.")

    tab.focus(cursor_field)
    for _ in 0..9 { tab.press("right") }

    for key in ["x", "backspace"] { tab.press(key) }

    expect tab.value(cursor_field) == "Tom é 😀. Rosa wept."
    expect tab.texts(css(".half")) == ["Tom é 😀.", "Rosa wept."]
    tab.press_in("Split passage", "enter")
    expect tab.texts(css("p.wording")) == ["Tom é 😀.", "Rosa wept."]
    expect tab.has_text(css("article:focus"), "Tom é")

    for reader in [tab, story.cora.open_tab(tab.address())] {
      expect reader.texts(css(".earlier .signoff"))
        == List.filled(2, Text("Tom asked for a change to earlier words"))
      expect reader.texts(css(".earlier .note")) == List.filled(2, Text("Father told me to."))
      expect reader.texts(css(".stage")) == ["With the client", "With the client"]
    }

    story.release(Written { ..boat, id: story.entries(boat.chapter_id)[0].id })
    toms = tom.user.open_tab("/reading/{story.id}")
    expect toms.is_visible("You've replied to 0 of 1.")
      and not toms.received_text().contains("Father")
  })
}

test "on a phone, a tap picks where to split" with test_tabs {
  set_time_limit(3m)
  play(() => {
    story = Story()
    passage = story.write(story.add_chapter("One"), "One.\nTwo.", [])
    tab = story.wren.open_tab(story.chapter_address(passage.chapter_id))
    tab.resize(360, 740)
    tab.tap("Split 1.1")
    tab.finger_down(cursor_field, 200.0, 20.0)
    tab.finger_up()
    expect tab.texts(css(".half")) == ["One.", "Two."]
      and not tab.overflows_horizontally(css("dialog"))
    tab.tap("Split passage")
    expect story.listing(passage.chapter_id) == ["1.1 One.", "1.2 Two."]
  })
}

test "the writer is warned before a join, which is stopped if a passage changes under their eyes"
    with test_tabs {
  play(() => {
    (story, song, _, _) = story_with_song()
    next = story.write(song.chapter_id, "We left.", [])
    tab = story.wren.open_tab(story.chapter_address(song.chapter_id))
    expect not tab.is_visible("Join 1.2 to the next")
    tab.click("Join 1.1 to the next")
    expect tab.has_text(css("dialog"), "everyone has to agree again")
    story.reword(next, "We stayed.")
    wait(5s)
    tab.click("Join passages")
    expect story.entries(song.chapter_id).size == 2
    wait(1s)
    tab.click("Join passages")
    expect story.listing(song.chapter_id) == ["1.1 Rosa and Tom sang.\n\nWe stayed."]
    expect tab.count(css("dialog")) == 0 and tab.has_text(css("article:focus"), "We stayed.")
  })
}
