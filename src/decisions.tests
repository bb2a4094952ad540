import test_tabs { css }
import server/scenarios { checkpoint, wait }
import ./account { joined }
import ./helpers { Story, letters_to, story_with_song }
import ./main { play }
import ./invitations

with scenarios

test "a release invites those who are tagged, once in a sitting, and quotes nothing" {
  play(() => {
    story = Story()
    (chapter, rosa, _) =
      (story.add_chapter("One"), story.add_relative("Rosa"), story.add_relative("Tom"))
    since = checkpoint()
    for _ in 0..2 { story.release(story.write(chapter, "Rosa sang.", [rosa])) }

    expect letters_to("rosa", since).size == 1 and letters_to("tom", since).is_empty()
    wait(61m)
    story.release(story.write(chapter, "Rosa sang.", [rosa]))
    expect letters_to("rosa", since).map(letter => letter.contains("sang")) == [false, false]
  })
}

test "a release doesn't write again to someone who has declined" {
  play(() => {
    story = Story()
    (chapter, rosa) = (story.add_chapter("One"), story.add_relative("Rosa"))
    story.release(story.write(chapter, "Rosa sang.", [rosa]))
    joined("Rosa").send(Server.invitations.decline(story.id))
    wait(2h)
    since = checkpoint()
    story.release(story.write(chapter, "Rosa left.", [rosa]))
    expect letters_to("rosa", since).is_empty()
  })
}

test "releasing isn't agreeing" {
  play(() => {
    (story, song, rosa, _) = story_with_song()
    solo = story.write(song.chapter_id, "Rosa left.", [rosa.id])
    story.cora.send(story.releasing(solo, also_agree: false))
    story.reply(rosa, solo, :agreed)
    expect story.entry(solo).stage is :with_client
    story.cora.send(story.answering(solo, :agreed))
    expect story.entry(solo).stage is :printable
  })
}

test "the client can't agree to or release words or tags that they haven't seen" {
  play(() => {
    (story, song, rosa, _) = story_with_song()
    solo = story.write(song.chapter_id, "Rosa left.", [rosa.id])
    late_calls = [story.answering(solo, :agreed), story.releasing(solo)]
    both = copy story.entry(song).version.content.tagged
    _ = story.wren.send(
      each(story.revising(solo, "Rosa fled.", [rosa.id]), story.revising(solo, "Rosa left.", both))
    )
    for call in late_calls {
      expect story.cora.send(call) fails e and e.code == "changed_elsewhere"
    }
  })
}

test "a release doesn't go to an address that the writer has changed since the client looked" {
  play(() => {
    story = Story()
    (rosa, mal) = (story.add_relative("Rosa"), joined("Mal"))
    song = story.write(story.add_chapter("One"), "Rosa sang.", [rosa])
    late_release = story.releasing(song)
    _ = story.wren.send(story.readdressing(rosa, "mal"))
    expect story.cora.send(late_release) fails e and e.code == "changed_elsewhere"
    expect mal.send(Server.invitations.mine()).is_empty()
  })
}

test "removing an objector's tag needs the client's agreement, and they see the objection" {
  play(() => {
    (story, song, rosa, tom) = story_with_song()
    story.reply(rosa, song, :agreed)
    story.reply(tom, song, :wants_change("I never sang."))
    _ = story.wren.send(story.revising(song, "Rosa and Tom sang.", [rosa.id]))
    entry = story.entry(song)
    expect entry.stage is :with_client and entry.untagged.map(it => it.name) == ["Tom"]
    expect story.wren.send(story.removing(tom.id)) fails e and e.kind is :forbidden

    // The words are the same, so Rosa isn't asked twice.
    story.release(song)
    expect story.entry(song).stage is :printable

    story.cora.send(story.removing(tom.id))
    expect story.entry(song).untagged.is_empty()
    expect story.excerpts(tom) fails e and e.kind is :not_found
  })
}

// ## Through the page

test "the client agrees, releases, takes back and asks for a change" with test_tabs {
  play(() => {
    story = Story()
    (chapter, rosa) = (story.add_chapter("One"), story.add_relative("Rosa"))
    _ = (story.write(chapter, "I read.", []), story.write(chapter, "Rosa sang.", [rosa]))
    tab = story.cora.open_tab(story.chapter_address(chapter))
    expect tab.is_visible("Releasing this will invite Rosa at rosa@example.com.")
    expect not tab.is_visible("Edit 1.1") and not tab.is_visible("Add passage")

    tab.click("Agree to 1.1")
    tab.click("Release 1.2, and decide later")
    expect tab.texts(css(".signoff"))
      == ["Cora agreed", "Cora hasn't replied", "Rosa hasn't replied"]
    tab.click("Take back 1.2")
    expect tab.is_visible("Hidden from relatives")
    tab.click("Agree and release 1.2")
    expect tab.texts(css(".stage")) == ["Cleared", "With relatives"]

    tab.click("Ask for a change to 1.1")
    tab.type("What would you like changed?", "Say which book.")
    tab.click("Send request")
    expect tab.texts(css(".stage")) == ["Change asked for", "With relatives"]
    expect tab.texts(css(".note")) == ["Say which book."] and not tab.is_visible("Send request")
  })
}

test "if a passage changes under the client's eyes, their next press is stopped" with test_tabs {
  play(() => {
    story = Story()
    passage = story.write(story.add_chapter("One"), "I read.", [])
    tab = story.cora.open_tab(story.chapter_address(passage.chapter_id))
    story.reword(passage, "I never read.")
    wait(5s)
    tab.click("Agree to 1.1")
    expect tab.has_text(css("body"), "has changed since")
      and story.entry(passage).stage is :with_client
    tab.click("Agree to 1.1")
    expect story.entry(passage).stage is :printable
  })
}

test "a press is stopped even if the change has replaced its button" with test_tabs {
  play(() => {
    story = Story()
    passage = story.write(story.add_chapter("One"), "Rosa sang.", [story.add_relative("Rosa")])
    tab = story.cora.open_tab(story.chapter_address(passage.chapter_id))
    expect tab.is_visible("Agree and release 1.1")
    _ = story.wren.send(story.revising(passage, "My sister stole.", []))
    wait(5s)
    tab.click("Agree to 1.1")
    expect story.entry(passage).stage is :with_client
  })
}

type Standing = unread | objected | released | agreed | taken_back
type Change = words | tags | both
type Press = main_button | release_only

test "whatever the writer changes, the client's next press neither agrees nor releases"
    with test_tabs {
  (standing, is_tagged) = (each(Standing.all), each(true, false))
  (change, press) = (each(Change.all), each(Press.all))
  ends_tagged = is_tagged == (change is :words)
  if not is_tagged and standing is :released | :taken_back { return }
  if not ends_tagged and press is :release_only { return }

  play(() => {
    story = Story()
    rosa = story.add_relative("Rosa")
    passage =
      story.write(story.add_chapter("One"), "We sang.", if is_tagged { [copy rosa] } else { [] })
    match standing {
      :unread => {}
      :objected => story.cora.send(story.answering(passage, :wants_change("No.")))
      :released => story.cora.send(story.releasing(passage, also_agree: false))
      :agreed if not is_tagged => story.cora.send(story.answering(passage, :agreed))
      :agreed | :taken_back => story.release(passage)
    }

    if standing is :taken_back {
      story.cora.send(Server.decisions.take_back(story.id, passage.id))
    }

    tab = story.cora.open_tab(story.chapter_address(passage.chapter_id))
    text = if change is :tags { "We sang." } else { "We stole." }
    _ = story.wren.send(story.revising(passage, text, if ends_tagged { [rosa] } else { [] }))
    wait(5s)

    revised = story.entry(passage)
    button = if press is :main_button {
      css("article .primary")
    } else {
      "Release 1.1, and decide later"
    }

    tab.click(button)
    expect story.entry(passage) == revised and tab.has_text(css("body"), "has changed since")

    // Now that they've been told, the same press works.
    tab.click(button)
    decided = story.entry(passage).version
    expect decided.is_released == ends_tagged
    expect (decided.client_answer is :agreed) == (press is :main_button)
  })
}

test "a double click doesn't get past the stop, and a request for a change survives it"
    with test_tabs {
  play(() => {
    story = Story()
    passage = story.write(story.add_chapter("One"), "I read.", [])
    tab = story.cora.open_tab(story.chapter_address(passage.chapter_id))
    story.reword(passage, "I never read.")
    wait(5s)
    tab.double_click("Agree to 1.1")
    expect story.entry(passage).stage is :with_client

    tab.click("Ask for a change to 1.1")
    tab.type("What would you like changed?", "Say why.")
    story.reword(passage, "I seldom read.")
    wait(5s)
    tab.click("Send request")
    expect story.entry(passage).stage is :with_client
    tab.click("Send request")
    expect story.entry(passage).client.last_reply?.verdict == some(:wants_change("Say why."))
  })
}

test "a press is stopped if the words or an address are changed and then changed back"
    with test_tabs {
  is_address = each(false, true)
  play(() => {
    story = Story()
    rosa = story.add_relative("Rosa")
    passage = story.write(story.add_chapter("One"), "Rosa stole.", [copy rosa])
    tab = story.cora.open_tab(story.chapter_address(passage.chapter_id))
    for (text, mailbox) in [("Rosa sang.", "rose"), ("Rosa stole.", "rosa")] {
      if is_address {
        _ = story.wren.send(story.readdressing(rosa, mailbox))
      } else {
        story.reword(passage, text)
      }

      wait(5s)
    }

    tab.click("Agree and release 1.1")
    expect story.entry(passage).stage is :with_client
    tab.click("Agree and release 1.1")
    expect story.entry(passage).stage is :with_relatives
  })
}

test "if only an address has changed, the client is told whose and to what" with test_tabs {
  is_press_first = each(false, true)
  play(() => {
    story = Story()
    [davi, rosa] = ["Davi", "Rosa"].map(name => story.add_relative(name)) else never
    passage = story.write(story.add_chapter("One"), "Davi sang.", [copy davi, rosa])
    tab = story.cora.open_tab(story.chapter_address(passage.chapter_id))
    if is_press_first {
      tab.set_network(:late_request(2s))
      tab.click("Agree and release 1.1")
    }

    _ = story.wren.send(story.readdressing(davi, "davi2"))
    wait(5s)
    if not is_press_first { tab.click("Agree and release 1.1") }
    expect tab.is_visible(
      "Davi's address has changed to davi2@example.com. If that's right, press again."
    )
    expect story.entry(passage).stage is :with_client
    wait(5s)
    tab.click("Agree and release 1.1")
    expect story.entry(passage).stage is :with_relatives
  })
}

test "a change of address doesn't hide an earlier change from the client" with test_tabs {
  is_reworded = each(true, false)
  play(() => {
    story = Story()
    [davi, rosa] = ["Davi", "Rosa"].map(name => story.add_relative(name)) else never
    passage = story.write(story.add_chapter("One"), "We sang.", [copy davi, copy rosa])
    tab = story.cora.open_tab(story.chapter_address(passage.chapter_id))
    if is_reworded {
      story.reword(passage, "We stole.")
    } else {
      _ = story.wren.send(story.readdressing(rosa, "rosa2"))
    }

    wait(5s)
    _ = story.wren.send(story.readdressing(davi, "davi2"))
    wait(5s)
    tab.click("Agree and release 1.1")
    expect tab.has_text(css("body"), "Please read it again.") == is_reworded
    for news in ["Rosa's address has changed to rosa2@", "Davi's address has changed to davi2@"] {
      expect tab.has_text(css("body"), news) == not is_reworded
    }
  })
}

test "one refusal names an address that the screen had, and one that it hadn't" with test_tabs {
  play(() => {
    story = Story()
    [davi, rosa] = ["Davi", "Rosa"].map(name => story.add_relative(name)) else never
    passage = story.write(story.add_chapter("One"), "We sang.", [copy davi, copy rosa])
    tab = story.cora.open_tab(story.chapter_address(passage.chapter_id))
    _ = story.wren.send(story.readdressing(rosa, "rosa2"))
    wait(5s)
    tab.set_network(:late_request(2s))
    tab.click("Agree and release 1.1")
    _ = story.wren.send(story.readdressing(davi, "davi2"))
    wait(5s)
    for news in ["Rosa's address has changed to rosa2@", "Davi's address has changed to davi2@"] {
      expect tab.has_text(css("body"), news)
    }

    tab.click("Agree and release 1.1")
    expect story.entry(passage).stage is :with_relatives
  })
}

test "words that first come with a refusal stop the next press too" with test_tabs {
  play(() => {
    story = Story()
    passage = story.write(story.add_chapter("One"), "I read.", [])
    tab = story.cora.open_tab(story.chapter_address(passage.chapter_id))
    tab.set_network(:late_request(2s))
    tab.click("Agree to 1.1")
    story.reword(passage, "I stole.")
    for _ in 0..2 {
      wait(5s)
      expect tab.is_visible("This passage has changed since you saw it. Please read it again.")
      expect story.printed().is_empty()
      tab.click("Agree to 1.1")
    }

    expect story.printed() == ["I stole."]
  })
}

test "a rewording that was undone before the screen had it stops nothing" with test_tabs {
  play(() => {
    story = Story()
    passage = story.write(story.add_chapter("One"), "I read.", [])
    tab = story.cora.open_tab(story.chapter_address(passage.chapter_id))
    tab.set_network(:offline)
    for text in ["I stole.", "I read."] { story.reword(passage, text) }

    tab.set_network(:ok)
    wait(40s)
    tab.click("Agree to 1.1")
    expect story.printed() == ["I read."]
  })
}
