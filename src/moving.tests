// Moving passages and chapters.
import test_tabs { css }
import server/scenarios { checkpoint, kill, start, stored_rows, wait }
import ./helpers { Story, story_with_song }
import ./main { play }
import ./book
import ./chapters
import ./progress

with scenarios, test_tabs

test "a move changes the numbers, the overview and the book, and nobody is asked again" {
  play(() => {
    story = Story()
    [rosa_id, tom_id] = ["Rosa", "Tom"].map(name => story.add_relative(name)) else never
    (one, two) = (story.add_chapter("One"), story.add_chapter("Two"))
    (a, b) = (story.write(one, "A.", [rosa_id]), story.write(one, "B.", [tom_id]))
    c = story.write(two, "C.", [rosa_id])
    for passage in [a, b, c] { story.release(passage) }

    (rosa, tom) = (story.bring_in(rosa_id), story.bring_in(tom_id))
    for passage in [a, c] { story.reply(rosa, passage, :agreed) }

    wait(2h)
    (since, screens) = (checkpoint(), [rosa, tom].map(it => story.excerpts(it)))
    toms = tom.user.open_tab("/reading/{story.id}")

    tab = story.wren.open_tab(story.chapter_address(one))
    tab.click("Move 1.2")
    tab.type("Chapter", "2. Two")
    expect tab.texts(css("dialog option"))[2..] == ["At the start", "After 2.1: C.", "At the end"]
    tab.click("Move passage")
    expect tab.texts(css("p.wording")) == ["A."] and story.listing(two) == ["2.1 B.", "2.2 C."]
    overview = story.cora.send(Server.progress.overview(story.id))
    expect overview.chapters.map(it => it.is_ready) == [true, false]
    expect overview.awaited.map(it => "{it.member.details.name} {it.frees}") == ["Tom 1"]
    expect [rosa, tom].map(it => story.excerpts(it)) == screens

    wait(5s)
    toms.click("I agree to passage 1")
    expect toms.is_visible("You agreed to this.")

    tab.click("Overview")
    tab.press_in("Move Two", "space")
    for key in ["up", "space"] { tab.press(key) }

    wait(1s)
    expect tab.texts(css(".chapters h3")) == ["Two", "One"]
      and tab.texts(css(".numeral")) == ["1", "2"]
    expect story.listing(two) == ["1.1 B.", "1.2 C."]
    kill()
    start([])
    printed = story.cora.send(Server.book.today(story.id))
    expect printed.chapters.flat_map(it => it.passages) == ["B.", "C.", "A."]
    expect story.excerpts(rosa).map(it => "{it.text} {it.answer.name}")
      == ["C. agreed", "A. agreed"]
    wait(1m)
    expect since.outgoing_calls("MAIL").is_empty()
  })
}

test "a passage is moved within its chapter by keyboard, and the client's answer is still taken" {
  play(() => {
    story = Story()
    chapter = story.add_chapter("One")
    [a, _, _] = ["A.", "B.", "C."].map(text => story.write(chapter, text, [])) else never
    [tab, coras] =
      [story.wren, story.cora].map(it => it.open_tab(story.chapter_address(chapter))) else never
    tab.press_in("Move 1.1", "enter")
    expect tab.is_focused("Chapter")
    tab.type("Place", "After 1.2: B.")
    tab.press_in("Move passage", "enter")
    expect tab.texts(css("p.wording")) == ["B.", "A.", "C."]
    expect tab.has_text(css("article:focus-within"), "A.")

    wait(5s)
    coras.click("Agree to 1.2")
    expect story.entry(a).stage is :printable
  })
}

test "a move to a place that isn't there is refused, and changes nothing" {
  play(() => {
    (story, song, _, _) = story_with_song()
    (two, gone) = (story.add_chapter("Two"), story.write(song.chapter_id, "Gone.", []))
    (elsewhere, left) = (story.sequel("Pepper").add_chapter("One"), story.write(two, "Left.", []))
    story.wren.send(story.deleting(gone))
    before = stored_rows("memoirs")
    for (call, reason) in [
      (story.moving(song, song.chapter_id, :after(gone.id)), "no longer there"),
      (story.moving(song, song.chapter_id, :after(left.id)), "no longer there"),
      (story.moving(song, song.chapter_id, :after(song.id)), "no longer there"),
      (story.moving(song, elsewhere, :start), "That chapter has been deleted."),
      (story.moving(gone, two, :start), "That passage has been deleted, split or joined."),
    ] {
      expect story.wren.send(call) fails e and e.message.contains(reason)
    }

    expect stored_rows("memoirs") == before
  })
}

test "a chapter lands before the one that was chosen, or last, or is refused" {
  play(() => {
    story = Story()
    [a, b, c, gone] = ["A", "B", "C", "Gone"].map(title => story.add_chapter(title)) else never
    story.wren.send(Server.chapters.delete(story.id, gone))
    moves: List<(Text, Text?, Text)> = [(a, c, "BAC"), (c, b, "CBA"), (c, none, "BAC")]
    for (id, before, order) in moves {
      story.wren.send(Server.chapters.move(story.id, id, before))
      expect story.wren.send(Server.chapters.list(story.id)).map(it => Text(it.title)).join("")
        == order
    }

    for (id, before) in [(a, gone), (gone, a), (a, story.sequel("Pepper").add_chapter("One"))] {
      expect story.wren.send(Server.chapters.move(story.id, id, before)) fails e
        and e.kind is :not_found
    }

    expect story.wren.send(Server.chapters.list(story.id)).map(it => copy it.id) == [b, a, c]
  })
}

test "on a phone, a chapter is moved by two taps" {
  play(() => {
    story = Story()
    for title in ["One", "Two", "Three"] { _ = story.add_chapter(title) }

    tab = story.wren.open_tab("/memoirs/{story.id}")
    tab.resize(360, 740)
    tab.tap("Move One")
    tab.tap("Move Three")
    wait(1s)
    expect story.wren.send(Server.chapters.list(story.id)).map(it => Text(it.title))
      == ["Two", "Three", "One"]
    expect not story.cora.open_tab(tab.address()).is_visible("Move One")
  })
}
