// Pasting, through the page.
import test_tabs { BrowserTab, css, role }
import server/scenarios { checkpoint, wait }
import ./helpers { Story, story_with_song }
import ./main { play }
import ./progress

with scenarios, test_tabs

fn chips(tab: BrowserTab) -> List<List<Text>> {
  List.filled_by(tab.count(css(".piece")), i => {
    labels = tab.texts(css(`.piece[aria-label="Piece ` + "{i + 1}" + `"] .chip`))
    labels.map(label => Text(label.cut(' ').0))
  })
}

const three = "Rosa sang.\nThen she wept.\n  \nThe tomatoes ripened.\n\n\nTom and Rosa rowed.\n"

test "the writer pastes between two cleared passages, and changes a piece's tags first" {
  play(() => {
    (story, a, rosa, tom) = story_with_song()
    for relative in [copy rosa, tom] { story.reply(relative, a, :agreed) }

    story.cora.send(story.answering(story.write(a.chapter_id, "B.", []), :agreed))
    wait(2h)
    (rosas, since) = (story.excerpts(rosa), checkpoint())

    tab = story.wren.open_tab(story.chapter_address(a.chapter_id))
    tab.click("Paste text after 1.1")
    tab.type("Text to paste", three)
    expect tab.texts(css(".piece .wording"))
      == ["Rosa sang. Then she wept.", "The tomatoes ripened.", "Tom and Rosa rowed."]
    expect chips(tab) == [["Rosa"], [], ["Rosa", "Tom"]]
    tab.click(css(`.piece[aria-label="Piece 3"] .chip:first-of-type .chip-remove`))
    tab.click("Add 3 passages")

    expect tab.texts(css(".place")) == ["1.1", "1.2", "1.3", "1.4", "1.5"]
    expect story.listing(a.chapter_id)[1..] == [
      "1.2 Rosa sang.\nThen she wept.",
      "1.3 The tomatoes ripened.",
      "1.4 Tom and Rosa rowed.",
      "1.5 B.",
    ]
    pasted = story.entries(a.chapter_id)[1..4].list()
    expect pasted.map(it => it.relatives.map(relative => Text(relative.name)))
      == [["Rosa"], [], ["Tom"]]
    expect pasted.all(it => it.stage is :with_client)
    expect story.printed() == ["Rosa and Tom sang.", "B."]
    expect not story.cora.send(Server.progress.overview(story.id)).chapters[0].is_ready
    wait(1m)
    expect story.excerpts(rosa) == rosas and since.outgoing_calls("MAIL").is_empty()
    expect not tab.screen().contains("haven't saved")
  })
}

test "an unsaved paste comes back with its tags, which last until their piece is changed" {
  is_reloaded = each(true, false)
  play(() => {
    (story, song, _, _) = story_with_song()
    address = story.chapter_address(song.chapter_id)
    var tab = story.wren.open_tab(address)
    tab.click("Paste text at the start")
    tab.type("Text to paste", "We sang.\nWe sang.\nRosa left.")
    tab.type("Piece 2: relatives mentioned", "bro")
    tab.click(role(:option, "Tom (Brother)"))
    if is_reloaded {
      tab.reload()
      expect tab.value("Place") == "start"
    } else {
      tab.close()
      wait(60h)
      tab = story.wren.open_tab(address)
      tab.click("Go back to the text that you pasted and haven't saved")
    }

    expect chips(tab) == [[], ["Tom"], ["Rosa"]]
    tab.type("Text to paste", "Tom came.\nWe sang.\nWe sang.\nShe left.")
    expect chips(tab) == [["Tom"], [], ["Tom"], []]

    tab.click("Cancel")
    tab.click("Paste text at the start")
    expect tab.value("Text to paste") == ""
  })
}

test "a refusal names the piece that's too long, and the text outlasts a reload" {
  play(() => {
    story = Story()
    (chapter, text) = (story.add_chapter("One"), "One.\nTwo.\n" + "x".repeat(10_001))
    tab = story.wren.open_tab(story.paste_address(chapter))
    tab.paste("Text to paste", text)
    tab.click("Add 3 passages")
    expect tab.has_text(css(".field-error"), "Piece 3 is too long.")
    tab.reload()
    expect tab.value("Text to paste") == text and story.entries(chapter).is_empty()

    tab.type("Text to paste", "")
    tab.paste("Text to paste", "a\n".repeat(501))
    tab.click("Add passages")
    expect tab.has_text(css(".field-error"), "That makes 501 passages.")
  })
}

test "if its place has gone, a paste is refused and can be given another" {
  play(() => {
    (story, song, _, _) = story_with_song()
    tab = story.wren.open_tab(story.chapter_address(song.chapter_id))
    tab.click("Paste text after 1.1")
    tab.type("Text to paste", "One.\r\nTwo.\r\n\r\n")
    story.wren.send(story.deleting(song))
    wait(5s)
    tab.click("Add 2 passages")
    expect tab.has_text(css(".form-error"), "Choose another place.")
    tab.type("Place", "At the end")
    tab.click("Add 2 passages")
    expect tab.texts(css("p.wording")) == ["One.", "Two."]
  })
}

test "a paste is saved once, even if its answer is lost and the page is reloaded" {
  play(() => {
    story = Story()
    chapter = story.add_chapter("One")
    tab = story.wren.open_tab(story.paste_address(chapter))
    tab.type("Text to paste", "One.\nTwo.")
    tab.set_network(:lost_reply(1))
    tab.click("Add 2 passages")
    tab.reload()
    wait(45s)
    expect story.listing(chapter) == ["1.1 One.", "1.2 Two."] and tab.value("Text to paste") == ""
  })
}

test "500 lines are previewed, kept through a reload and saved, on a phone" {
  set_time_limit(5m)
  play(() => {
    (story, song, _, _) = story_with_song()
    lines = List.filled_by(500, i => Text("Rosa {i} ".pad_end(399, fill: '.')))
    tab = story.wren.open_tab(story.paste_address(song.chapter_id))
    tab.resize(360, 740)
    tab.paste("Text to paste", lines.join("\n"))
    tab.reload()
    expect tab.count(css(".piece .chip")) == 500 and not tab.overflows_horizontally(css("html"))
    tab.click("Skip to the last of 500 pieces")
    expect tab.has_text(css(".piece:focus"), "Rosa 499")
    tab.click("Add 500 passages")
    expect tab.count(css("article")) == 501 and not tab.overflows_horizontally(css("html"))
    expect story.entries(song.chapter_id)[1..].map(it => Text(it.version.content.text)) == lines
  })
}
