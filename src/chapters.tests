import test_tabs { css, role }
import server/scenarios { wait }
import ./helpers { Story, story_with_song }
import ./main { play }

with scenarios, test_tabs

test "the writer starts a chapter, and writes, tags, rewords and deletes a passage" {
  play(() => {
    story = Story()
    _ = (story.add_relative("Rosa", "Sister"), story.add_relative("Tom"))
    tab = story.wren.open_tab("/memoirs/{story.id}")
    tab.type("New chapter's title", "The Harbor")
    tab.click("Add chapter")
    tab.type("New passage", "My sister sang.")
    tab.type("New passage: relatives mentioned", "sis")
    tab.click(role(:option, "Rosa (Sister)"))
    tab.click("Add passage")
    expect tab.texts(css(".signoff")) == ["Cora hasn't replied", "Rosa can't see it yet"]
    expect tab.value("New passage") == "" and tab.count(css(".chip")) == 0

    tab.click("Edit 1.1")
    tab.type("Wording of 1.1", " ")
    tab.click("Save")
    expect tab.is_visible("Write a passage of up to 10,000 characters.")
    tab.type("Wording of 1.1", "My sister hummed.")
    tab.click("Save")
    expect tab.texts(css("p.wording")) == ["My sister hummed."]

    tab.click("Delete 1.1")
    tab.click("Delete it")
    expect tab.is_visible("This chapter has no passages yet.")
  })
}

test "the margin has everyone's reply, and keeps a request in view after a rewording" {
  play(() => {
    (story, song, rosa, tom) = story_with_song()
    story.reply(rosa, song, :agreed)
    story.reply(tom, song, :wants_change("I never sang."))
    tab = story.wren.open_tab(story.chapter_address(song.chapter_id))
    expect tab.texts(css(".signoff")) == ["Cora agreed", "Rosa agreed", "Tom asked for a change"]
    expect tab.texts(css(".stage")) == ["Change asked for"]
      and tab.is_visible("Released for checking")

    tab.click("Edit 1.1")
    tab.type("Wording of 1.1", "Rosa sang to Tom.")
    tab.click("Save")
    expect tab.texts(css(".signoff"))
      == ["Cora hasn't replied to this version", "Rosa can't see it yet", "Tom can't see it yet"]
    expect tab.is_visible("I never sang.") and tab.is_visible("Hidden from relatives")
  })
}

test "the writer turns to the next chapter, renames it and deletes it" {
  play(() => {
    story = Story()
    (first, _) = (story.add_chapter("The Harbor"), story.add_chapter("Shcool"))
    tab = story.wren.open_tab(story.chapter_address(first))
    tab.click("Shcool →")
    tab.click("Chapter options")
    tab.click("Rename chapter")
    tab.type("Chapter's title", "School")
    tab.click("Rename")
    expect tab.texts(css("h1")) == ["School"] and tab.is_visible("← The Harbor")

    tab.click("Chapter options")
    tab.click("Delete chapter")
    expect tab.texts(css(".chapters h3")) == ["The Harbor"]
  })
}

test "a relative who is named but not tagged is pointed out, and one press tags them" {
  play(() => {
    story = Story()
    (chapter, tom, _) =
      (story.add_chapter("One"), story.add_relative("Tom"), story.add_relative("Rosa"))
    song = story.write(chapter, "Rosa and Tom sang to Cora.", [tom])
    tab = story.wren.open_tab(story.chapter_address(chapter))
    expect tab.texts(css("article .alert"))
      == ["Rosa is named here but not tagged, so won't be asked."]
    tab.click("Edit 1.1")
    tab.click("Tag Rosa")
    tab.click("Save")
    expect story.entry(song).relatives.map(it => it.name) == ["Rosa", "Tom"]
    expect tab.count(css("article .alert")) == 0
  })
}

test "the writer inserts a passage at the start and between two others, by keyboard" {
  play(() => {
    (story, song, _, _) = story_with_song()
    _ = story.write(song.chapter_id, "We left.", [])
    tab = story.wren.open_tab(story.chapter_address(song.chapter_id))
    for (words, text) in [("after 1.1", "We bowed."), ("at the start", "We came.")] {
      tab.press_in("Insert a passage {words}", "enter")
      expect tab.is_focused("New passage {words}")
      tab.type("New passage {words}", text)
      tab.press_in("Insert passage", "enter")
      expect tab.has_text(css("article:focus"), text)
    }

    expect tab.texts(css("p.wording"))
      == ["We came.", "Rosa and Tom sang.", "We bowed.", "We left."]
    expect story.entry(song).stage is :with_relatives
    expect not story.cora.open_tab(tab.address()).screen().contains("Insert")
  })
}

// ## Unsaved writing

test "a passage that the writer hadn't added is still there after the weekend" {
  play(() => {
    story = Story()
    address = story.chapter_address(story.add_chapter("One"))
    friday = story.wren.open_tab(address)
    friday.type("New passage", "An hour's work.")
    friday.close()
    wait(60h)
    expect story.wren.open_tab(address).value("New passage") == "An hour's work."
  })
}
