import test_tabs { css }
import server/scenarios { wait }
import ./helpers { story_with_song }
import ./main { play }
import ./screens

with scenarios, test_tabs

test "the book and its download have just the cleared passages, in order" {
  play(() => {
    (story, song, rosa, tom) = story_with_song()
    tab = story.cora.open_tab("/memoirs/{story.id}/book")
    expect tab.is_visible("0 of 1 passage, 0 words") and not tab.is_visible("Print")

    _ = story.write(song.chapter_id, "I lied.", [])
    _ = story.write(story.add_chapter("The Feud"), "Rosa eloped.", [rosa.id])
    school = story.write(story.add_chapter("School"), "I read.\n\nI wrote too.", [])
    story.cora.send(story.answering(school, :agreed))
    for relative in [copy rosa, copy tom] { story.reply(relative, song, :agreed) }

    wait(5s)
    expect tab.is_visible("2 of 4 passages, 9 words") and tab.is_visible("Print")
    expect tab.texts(css(".chapter h3")) == ["The Harbor", "School"]
    expect tab.texts(css(".chapter p")) == ["Rosa and Tom sang.", "I read.", "I wrote too."]
    expect tab.texts(css(".left-out")) == ["1 passage is left out of this chapter"]

    tab.click("Download as text")
    expect tab.downloads()[0].text()
      == "Salt and Oranges\nCora, with Wren\n\n\nThe Harbor\n\nRosa and Tom sang.\n\n\nSchool\n\nI read.\n\nI wrote too.\n"

    story.reply(tom, song, :wants_change("I've thought again."))
    wait(5s)
    expect tab.texts(css(".chapter p")) == ["I read.", "I wrote too."]
  })
}

test "the printed book doesn't say that passages were left out" {
  play(() => {
    (story, song, _, _) = story_with_song()
    story.cora.send(story.answering(story.write(song.chapter_id, "I read.", []), :agreed))
    tab = story.cora.open_tab("/memoirs/{story.id}/book")
    expect tab.is_visible("1 passage is left out of this chapter")
    tab.set_printing(true)
    expect not tab.is_visible("1 passage is left out of this chapter")
  })
}

test "a printout has the cover, the chapters' titles and the cleared words, and nothing else" {
  play(() => {
    // One chapter is then whole, one is partly cleared, and two have nothing to print.
    (story, crossing, _) = screens.lifelike()
    story.cora.send(story.answering(story.write(crossing, "We landed.", []), :agreed))
    tab = each(copy story.wren, copy story.cora).open_tab("/memoirs/{story.id}/book")
    tab.set_printing(true)
    chapters = story.cora.send(Server.book.today(story.id)).chapters
    pages = chapters
      .filter(it => not it.passages.is_empty())
      .flat_map(it => [copy it.title] + it.passages)
    expect tab.screen().words().list()[2..].join(" ")
      == "Salt and Oranges Cora with Wren {pages.join(" ")}"
  })
}
