import test_tabs { BrowserTab, css, open_tab }
import server/scenarios { wait }
import ./account { joined }
import ./helpers { Story, story_with_song }
import ./main { play }
import ./decisions

with scenarios

test "a relative gets just the released passages that they're tagged in" {
  play(() => {
    (story, song, rosa, tom) = story_with_song()
    held = story.write(song.chapter_id, "Rosa left.", [rosa.id])
    toms = story.write(song.chapter_id, "Tom stayed.", [tom.id])
    story.release(toms)
    expect story.excerpts(rosa).map(it => it.text) == ["Rosa and Tom sang."]
    expect story.excerpts(tom).map(it => it.text) == ["Rosa and Tom sang.", "Tom stayed."]

    // Even a right guess at a hidden passage is refused as if there were no such thing.
    for (id, text) in [(held.id, "Rosa left."), (toms.id, "Tom stayed."), ("none", "")] {
      guess = Seen.of(Excerpt { id, text, answer: :awaited, last_reply: none })
      expect rosa.user.send(Server.reading.answer(story.id, guess, :agreed)) fails e
        and e.message.starts_with("That passage isn't open for your reply.")
    }
  })
}

test "a passage needs everyone's agreement, and anyone can change their mind" {
  play(() => {
    (story, song, rosa, tom) = story_with_song()
    story.reply(rosa, song, :agreed)
    expect story.entry(song).stage is :with_relatives
    story.reply(tom, song, :agreed)
    expect story.entry(song).stage is :printable

    story.cora.send(Server.decisions.take_back(story.id, song.id))
    expect story.entry(song).stage is :with_client and story.excerpts(rosa).is_empty()
    story.release(song)
    expect story.entry(song).stage is :printable

    story.reply(rosa, song, :wants_change("On second thoughts, no."))
    expect story.entry(song).stage is :needs_change
  })
}

test "rewording a passage asks everyone again about that one, and no other" {
  play(() => {
    (story, song, rosa, tom) = story_with_song()
    dance = story.write(song.chapter_id, "Rosa and Tom danced.", [rosa.id, tom.id])
    story.release(dance)
    for passage in [copy song, copy dance] {
      for relative in [copy rosa, copy tom] { story.reply(relative, passage, :agreed) }
    }

    untouched = story.entry(dance)
    story.reword(song, "Rosa and Tom hummed.")
    expect story.entry(dance) == untouched and untouched.stage is :printable
    expect story.entry(song).stage is :with_client
    expect story.excerpts(rosa).map(it => it.id) == [dance.id]

    story.release(song)
    expect story.excerpts(rosa).map(it => it.answer) == [:awaited, :agreed]
  })
}

test "saving a passage as it was costs nobody's agreement" {
  play(() => {
    (story, song, rosa, tom) = story_with_song()
    before = story.entry(song)
    _ = story.wren.send(story.revising(song, " Rosa and Tom sang.\n", [tom.id, rosa.id]))
    _ = story.wren.send(story.revising(song, "Rosa and Tom sang.", [rosa.id, tom.id]))
    story.reword(song, "\u{3000}Rosa and Tom sang.\u{a0}")
    expect story.entry(song) == before
  })
}

test "a late agreement doesn't count for newer words, or undo a newer objection" {
  play(() => {
    (story, song, rosa, tom) = story_with_song()
    (rosas, toms) = (story.replying(rosa, song, :agreed), story.replying(tom, song, :agreed))
    story.reply(tom, song, :wants_change("I never sang."))
    expect tom.user.send(toms) fails e and e.code == "changed_elsewhere"

    story.reword(song, "Rosa sang, badly.")
    expect rosa.user.send(rosas) fails e and e.kind is :not_found
    story.release(song)
    expect rosa.user.send(rosas) fails e and e.code == "changed_elsewhere"
  })
}

// ## Through the page

test "a relative accepts, asks for a change, sees it made, and agrees" with test_tabs {
  play(() => {
    story = Story()
    (chapter, rosa) = (story.add_chapter("The Feud"), story.add_relative("Rosa"))
    [song, _, dance] = ["Rosa sang badly.", "Rosa eloped.", "Rosa danced."].map(
      text => story.write(chapter, text, [rosa])
    ) else never
    story.release(song)
    story.release(dance)

    tab = joined("Rosa").open_tab("/")
    tab.click("Accept the invitation to Salt and Oranges")
    expect tab.texts(css("p.wording")) == ["Rosa sang badly.", "Rosa danced."]
    expect tab.is_visible("You've replied to 0 of 2.")
    tab.click("I agree to passage 2")
    tab.click("Ask for a change to passage 1")
    tab.type("What would you like changed?", "I sang well.")
    tab.click("Send request")
    expect tab.texts(css("article .status")) == ["You asked for a change.", "You agreed to this."]
    expect tab.is_visible("You've replied to 2 of 2. Thank you!")

    story.reword(song, "Rosa sang loudly.")
    wait(5s)
    expect tab.texts(css("p.wording")) == ["Rosa danced."]
    story.release(song)
    wait(5s)
    expect tab.is_visible("You've replied to 1 of 2.")
    tab.click("See what's changed since you replied")
    expect tab.has_text(css("del"), "badly") and tab.has_text(css("ins"), "loudly")
    tab.click("I agree to passage 1")
    expect story.entry(song).stage is :printable

    received = tab.received_text()
    expect ["danced", "eloped", "Feud"].map(word => received.contains(word)) == [true, false, false]
  })
}

test "a relative who opens the client's address is told why they can't" with test_tabs {
  play(() => {
    (story, _, rosa, _) = story_with_song()
    tab = rosa.user.open_tab("/memoirs/{story.id}")
    expect tab.is_visible("Only the writer and the client have the whole memoir.")
  })
}

// ## What a relative is promised

const explanation =
  "A passage needs your agreement for as long as it's on this page, and you can change your mind. "
    + "Cora and the writer, Wren, choose what's on this page, and a passage that leaves it may be printed without your agreement. "
    + "Only they see your replies."

test "a relative has been told that a passage which leaves their page may be printed"
    with test_tabs {
  play(() => {
    (story, song, rosa, tom) = story_with_song()
    ring = story.write(song.chapter_id, "Rosa sold the ring.", [rosa.id])
    story.release(ring)
    story.reply(rosa, ring, :wants_change("I didn't."))
    tab = rosa.user.open_tab("/reading/{story.id}")
    expect tab.is_visible(explanation)

    _ = story.wren.send(story.revising(ring, "Rosa sold the ring.", []))
    coras = story.cora.open_tab(story.chapter_address(song.chapter_id))
    expect coras.is_visible("Rosa objected, and is no longer tagged")
    coras.click("Agree to 1.2")
    expect story.printed() == ["Rosa sold the ring."]
    wait(5s)
    expect tab.is_visible(explanation) and not tab.is_visible("Rosa sold the ring.")
    expect tom.user.open_tab("/reading/{story.id}").is_visible(explanation)
  })
}

type Leaving = untagged | retyped | reworded_without_her | taken_back

// These are all of the screen's words about the rule, so that a new promise has to be tried here.
test "however a passage leaves a relative's page, what they were told comes true" with test_tabs {
  (leaving, has_objected) = (each(Leaving.all), each(false, true))
  told = [explanation, "A passage leaves this page when it's reworded, and may not come back."]
  play(() => {
    (story, song, rosa, tom) = story_with_song()
    story.reply(tom, song, :agreed)
    if has_objected { story.reply(rosa, song, :wants_change("No.")) }
    tab = rosa.user.open_tab("/reading/{story.id}")
    expect tab.texts(css("main .muted")) == told and story.printed().is_empty()

    var latest = copy song
    match leaving {
      :untagged => _ = story.wren.send(story.revising(song, "Rosa and Tom sang.", []))
      :reworded_without_her => _ = story.wren.send(story.revising(song, "We sang.", []))
      :taken_back => story.cora.send(Server.decisions.take_back(story.id, song.id))
      :retyped => {
        story.wren.send(story.deleting(song))
        latest = story.write(song.chapter_id, "Rosa and Tom sang.", [])
      }
    }

    story.cora.send(story.answering(latest, :agreed))
    wait(5s)
    expect story.printed().is_empty() == (leaving is :taken_back)
    expect tab.texts(css("main .muted")) == told and tab.count(css("article")) == 0
  })
}

test "the welcome page promises a relative no more than their own page does" with test_tabs {
  play(() => {
    tab = open_tab("/")
    expect tab.texts(css(".headline, li p")) == [
      "One life story, checked with the family.",
      "The writer sets it down in passages, and tags the relatives in each.",
      "The client reads it all, and chooses what to release for checking.",
      "Each relative reads only the passages that the writer and the client put on their page. A passage needs their agreement for as long as it's there.",
    ]
  })
}

test "one press reaches the next unanswered passage, from the top or from another" with test_tabs {
  set_time_limit(3m)
  play(() => {
    (story, song, rosa, _) = story_with_song()
    passages = [copy song]
      + List.filled_by(29, i => story.write(song.chapter_id, "Day {i + 2}.", [copy rosa.id]))
    for i, passage in passages {
      if i > 0 { story.release(passage) }
      if i != 24 { story.reply(rosa, passage, :agreed) }
    }

    tab = rosa.user.open_tab("/reading/{story.id}")
    tab.resize(360, 740)
    expect is_in_view(tab, "Next unanswered passage")
      and not is_in_view(tab, css("p", text: "Day 25."))
    tab.click("Next unanswered passage")
    expect is_in_view(tab, css("p", text: "Day 25."))
      and tab.is_focused(css("#passage-{passages[24].id}"))

    for i in [2, 27] {
      story.reword(passages[i], "Another day.")
      story.release(passages[i])
    }

    wait(5s)
    for (from, to) in [(25, 28), (28, 3), (3, 25)] {
      tab.click("Next unanswered after passage {from}")
      expect tab.is_focused(css("#passage-{passages[to - 1].id}"))
    }

    for i in [2, 24, 27] { story.reply(rosa, passages[i], :agreed) }

    wait(5s)
    expect not tab.screen().contains("Next unanswered")
  })
}

// On a phone, and clear of the bar along its top.
fn is_in_view(tab: BrowserTab, target: Str) -> Bool {
  (box, bar) = (tab.bounding_box(target), tab.bounding_box(css(".shell > header")))
  box.y >= max(bar.y + bar.height, 0.0) and box.y + box.height <= 740.0
}
