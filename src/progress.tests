import test_tabs { css }
import time
import server/scenarios { checkpoint, wait }
import ./account { joined }
import ./helpers { Story, address, letters_to, story_with_song }
import ./main { play }
import ./invitations
import ./memoirs

with scenarios

test "the overview counts each stage, and ranks people by what they'd free" with test_tabs {
  play(() => {
    (story, song, rosa, tom) = story_with_song()
    (school, sea, _) =
      (story.add_chapter("School"), story.add_chapter("Sea"), story.add_chapter("Home"))
    story.cora.send(story.answering(story.write(school, "I read.", []), :agreed))
    _ = story.write(sea, "Rosa sailed.", [rosa.id])
    story.release(story.write(sea, "Tom swam.", [tom.id]))
    for _ in 0..3 {
      disputed = story.write(sea, "Rosa and Tom fought.", [rosa.id, tom.id])
      story.release(disputed)
      story.reply(tom, disputed, :wants_change("We didn't."))
    }

    // Rosa has the most waiting, but her replies alone would free nothing.
    tab = story.cora.open_tab("/memoirs/{story.id}")
    expect tab.texts(css(".stats dt"))
      == ["Cleared", "With relatives", "With the client", "Change asked for"]
    expect tab.texts(css(".stats dd")) == ["1", "2", "1", "3"]
    expect Stage.all.map(it => tab.count(css(".strip [data-stage={it.name}]"))) == [1, 2, 1, 3]
    expect tab.texts(css(".tally"))
      == ["0 of 1 cleared", "Ready", "0 of 5 cleared", "No passages yet"]
    expect tab.is_visible("1 of 4 ready to print")
    expect tab.texts(css(".awaited strong")) == ["Tom", "Rosa", "Cora"]
    expect tab.texts(css(".awaited p"))
      == ["2 passages waiting", "4 passages waiting", "1 passage waiting"]
    expect tab.texts(css(".awaited .badge")) == ["Would free 1"]
    expect tab.is_visible("A yes from Tom would free 1 passage.")

    story.reply(tom, song, :agreed)
    wait(5s)
    expect tab.is_visible("2 people could each free 1 passage.")
    story.reply(rosa, song, :agreed)
    story.cora.send(story.answering(story.write(sea, "I rowed.", []), :agreed))
    wait(5s)
    expect tab.texts(css(".tally")) == ["Ready", "Ready", "1 of 6 cleared", "No passages yet"]
  })
}

test "a new memoir has nothing ready, and nobody to wait for" with test_tabs {
  play(() => {
    story = Story()
    tab = story.cora.open_tab("/memoirs/{story.id}")
    expect tab.is_visible("There are no chapters yet.") and tab.is_visible("Nobody owes a reply.")
    expect not tab.is_visible("Add chapter")
  })
}

test "someone is reminded at most once a day, and only if they're awaited" with test_tabs {
  play(() => {
    (story, song, rosa, tom) = story_with_song()
    story.reply(tom, song, :agreed)
    wait(25h)
    (tab, since) = (story.wren.open_tab("/memoirs/{story.id}"), checkpoint())
    tab.click("Remind Rosa")
    expect tab.is_visible("An email is on its way to Rosa.")
    wait(10s)
    expect not tab.is_visible("Remind Rosa")
    expect story.wren.send(Server.progress.remind(story.id, rosa.id)) fails e
      and e.message == "We wrote to Rosa less than a day ago. Give them a little longer."
    expect letters_to("rosa", since).size == 1
    expect story.cora.send(Server.progress.remind(story.id, tom.id)) fails e
      and e.message == "Nothing is waiting for Tom."
  })
}

test "with no passages, a client who has declined can be invited again after a day" with test_tabs {
  play(() => {
    (wren, cora) = (joined("Wren"), joined("Cora"))
    id = wren.send(Server.memoirs.start("Salt", "Cora", address("cora")))
    cora.send(Server.invitations.decline(id))
    first_tab = wren.open_tab("/memoirs/{id}")
    expect first_tab.has_text(css(".awaited"), "Declined the invitation.")
    expect first_tab.has_text(css(".obstacle"), "Can be reminded after Mar 2, 2027, 9:00")
    expect not first_tab.is_visible("Remind Cora")
    first_tab.close()

    wait(24h + 1m)
    (tab, since) = (wren.open_tab("/memoirs/{id}"), checkpoint())
    tab.click("Remind Cora")
    expect letters_to("cora", since).size == 1
    cora.send(Server.invitations.accept(id))
    wait(5s)
    expect tab.count(css(".awaited li")) == 0
  })
}

test "someone who has just been mailed has no Remind button" with test_tabs {
  play(() => {
    (story, _, _, _) = story_with_song()
    tab = story.wren.open_tab("/memoirs/{story.id}")
    expect not tab.is_visible("Remind Rosa") and tab.is_visible("Emailed just now")
  })
}

test "the overview says once when someone was mailed, and when they can be reminded"
    with test_tabs {
  play(() => {
    story = Story()
    wait(2h + 30m)
    story.release(story.write(story.add_chapter("One"), "Rosa sang.", [story.add_relative("Rosa")]))
    tab = story.wren.open_tab("/memoirs/{story.id}")
    expect tab.texts(css(".awaited small")).map(it => it.replace("\u{202f}", " "))
      == ["Hasn't joined yet. Emailed just now", "Can be reminded after Mar 2, 2027, 11:30 AM"]
  })
}

test "an account that's at its limit isn't told that it can remind someone later today" {
  set_time_limit(3m)
  play(() => {
    (story, _, _, _) = story_with_song()
    wait(20h)
    story.sequel("Pepper").release_to_crowd(100)
    awaited = story.cora.send(Server.progress.overview(story.id)).awaited
    expect awaited.map(it => it.remind_from) == List.filled(2, time.parse("2027-03-03T00:00:00Z"))
  })
}

test "Remind appears on an open overview once the day has passed" with test_tabs {
  play(() => {
    (story, _, _, _) = story_with_song()
    wait(24h - 3m)
    tab = story.wren.open_tab("/memoirs/{story.id}")
    expect not tab.is_visible("Remind Rosa")
    wait(5m)
    expect tab.is_visible("Remind Rosa")
  })
}

type Standing = invited | declined | joined

// Whoever is looking has a Remind button for just those others whom the server would mail.
fn expect_buttons_to_match(story: Story, viewer: Str, people: [(Str, Str)]) {
  user = if viewer == "Wren" { story.wren } else { story.cora }
  tab = user.open_tab("/memoirs/{story.id}")
  offered = people.map(((name, _)) => tab.is_visible("Remind {name}"))
  tab.close()
  expect offered
    == people.map(((_, id)) => user.post_call(Server.progress.remind(story.id, id)).status() == 200)
}

test "Remind is offered for the client just when it would work" with test_tabs {
  (standing, has_passage) = (each(Standing.all), each(false, true))
  elapsed = each(0s, 24h - 1m, 24h + 1m)
  play(() => {
    (wren, cora) = (joined("Wren"), joined("Cora"))
    id = wren.send(Server.memoirs.start("Salt", "Cora", address("cora")))
    story = Story { id, wren, cora }
    if standing is :declined { story.cora.send(Server.invitations.decline(id)) }
    if standing is :joined { story.cora.send(Server.invitations.accept(id)) }
    if has_passage { _ = story.write(story.add_chapter("One"), "I read.", []) }
    wait(elapsed)
    expect_buttons_to_match(story, "Wren", [("Cora", "client")])
  })
}

type Release = never_made | yesterday | today | over_the_limit | before_the_limit

test "Remind is offered for a relative just when it would work" with test_tabs {
  set_time_limit(3m)
  (release, viewer) = (each(Release.all), each("Wren", "Cora"))
  play(() => {
    story = Story()
    rosa = story.add_relative("Rosa")
    song = story.write(story.add_chapter("One"), "Rosa sang.", [copy rosa])
    if release is :over_the_limit { story.sequel("Pepper").release_to_crowd(100) }
    if release is not :never_made { story.release(song) }
    if release is :yesterday | :before_the_limit { wait(25h) }
    if release is :before_the_limit { story.sequel("Pepper").release_to_crowd(100) }
    expect_buttons_to_match(story, viewer, [("Rosa", rosa)])
  })
}

test "no screen says that something happened \"now\"" with test_tabs {
  play(() => {
    (story, song, _, _) = story_with_song()
    addresses = ["/memoirs/{story.id}", story.chapter_address(song.chapter_id)]
    tabs = addresses.map(address => story.wren.open_tab(address))
    var seen = Set<Text>()
    for _ in 0..50 {
      for tab in tabs {
        for text in tab.texts(css("time")) { _ = seen.add(text) }
      }

      wait(2s)
    }

    expect seen == Set.of([Text("just now"), "1 minute ago"])
  })
}
