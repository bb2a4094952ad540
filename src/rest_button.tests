// The client's button at the foot of a chapter, through the page.
import test_tabs { BrowserTab, css }
import server/scenarios { checkpoint, kill, start, wait }
import ./helpers { Relative, Story, letters_to }
import ./main { play }
import ./progress

with scenarios, test_tabs

const button = "Agree and release the rest"
const request_field = "What would you like changed?"

// Rosa and Tom have joined, and were last mailed yesterday. The one chapter is empty.
fn settled_story() -> (Story, Text, Relative, Relative) {
  (story, song, rosa, tom) = helpers.story_with_song()
  story.wren.send(story.deleting(song))
  wait(24h)
  (story, song.chapter_id, rosa, tom)
}

fn reading(story: Story, chapter_id: Str) -> BrowserTab {
  story.cora.open_tab(story.chapter_address(chapter_id))
}

fn terms(tab: BrowserTab) -> List<Text> { tab.texts(css("#rest p")) }

fn shown_to(story: Story, relative: Relative) -> List<Text> {
  story.excerpts(relative).map(it => copy it.text)
}

test "one press agrees to a chapter, releases it, and mails each relative once" {
  play(() => {
    (story, one, rosa, tom) = settled_story()
    _ = story.write(one, "A.", [])
    (b, c) = (story.write(one, "B.", [rosa.id]), story.write(one, "C.", [rosa.id, tom.id]))
    d = story.write(story.add_chapter("Two"), "D.", [])
    (tab, since) = (reading(story, one), checkpoint())
    expect terms(tab) == ["This covers 3 passages, and leaves 0 unanswered passages for you."]

    tab.click(button)
    expect tab.is_visible("You agreed to 3 passages.") and not tab.is_visible(button)
    expect story.printed() == ["A."] and story.entry(d).stage is :with_client
    expect shown_to(story, rosa) == ["B.", "C."] and shown_to(story, tom) == ["C."]
    expect letters_to("rosa", since).size == 1 and letters_to("tom", since).size == 1

    story.reply(rosa, b, :agreed)
    for relative in [rosa, tom] { story.reply(relative, c, :agreed) }

    for _ in 0..2 {
      overview = story.cora.send(Server.progress.overview(story.id))
      expect overview.chapters.map(it => it.is_ready) == [true, false]
      kill()
      start([])
    }
  })
}

test "it covers what was released to decide later, and nothing that has been answered" {
  play(() => {
    (story, one, rosa, tom) = settled_story()
    (e, f) = (story.write(one, "E.", [rosa.id]), story.write(one, "F.", []))
    (g, h) = (story.write(one, "G.", [tom.id]), story.write(one, "H.", [tom.id]))
    for passage in [copy e, copy h] { story.cora.send(story.releasing(passage, also_agree: false)) }

    story.reply(rosa, e, :agreed)
    story.cora.send(story.answering(f, :wants_change("Not so.")))
    story.release(g)
    for passage in [copy g, h] { story.take_back(passage) }

    (tab, answered) = (reading(story, one), [story.entry(f), story.entry(g)])
    expect terms(tab) == ["This covers 2 passages, and leaves 0 unanswered passages for you."]
    tab.click(button)
    expect story.printed() == ["E."] and shown_to(story, tom) == ["H."]
    expect [story.entry(f), story.entry(g)] == answered and tab.texts(css(".note")) == ["Not so."]
  })
}

test "it leaves a passage with a request beside it, or one being typed" {
  play(() => {
    (story, one, rosa, tom) = settled_story()
    (j, whole) = (story.write(one, "J.", [tom.id]), story.write(one, "K. L.", [rosa.id]))
    for (passage, relative) in [(copy j, tom), (copy whole, rosa)] {
      story.release(passage)
      story.reply(relative, passage, :wants_change("Not so."))
    }

    _ = story.wren.send(story.revising(j, "J.", []))
    _ = (story.split(whole, "K."), story.write(one, "M.", []), story.write(one, "N.", []))
    (tab, before) = (reading(story, one), story.entries(one))
    tab.click("Ask for a change to 1.4")
    tab.type(request_field, "Say when.")
    expect terms(tab) == ["This covers 1 passage, and leaves 4 unanswered passages for you."]

    tab.click(button)
    expect tab.is_visible("You agreed to 1 passage.") and story.printed() == ["N."]
    expect story.entries(one)[..4] == before[..4] and tab.value(request_field) == "Say when."
    tab.click("Agree to 1.1")
    expect story.printed() == ["J.", "N."]
  })
}

test "a rewording is covered again after the client's yes, but not after their request" {
  play(() => {
    (story, one, _, _) = settled_story()
    (liked, disliked) = (story.write(one, "I read.", []), story.write(one, "I stole.", []))
    story.cora.send(story.answering(liked, :agreed))
    story.cora.send(story.answering(disliked, :wants_change("Not so.")))
    story.reword(liked, "I wrote.")
    story.reword(disliked, "I borrowed.")
    tab = reading(story, one)
    expect terms(tab) == ["This covers 1 passage, and leaves 1 unanswered passage for you."]
    tab.click(button)
    expect story.printed() == ["I wrote."] and tab.texts(css(".note")) == ["Not so."]
  })
}

type Typing = blank | reloaded | in_another_tab | before_a_move | canceled

test "an unsent request keeps its passage out, wherever it was typed, until it's canceled" {
  typing = each(Typing.all)
  play(() => {
    (story, one, _, _) = settled_story()
    two = story.add_chapter("Two")
    _ = story.write(one, "I read.", [])
    doubted = story.write(if typing is :before_a_move { two } else { one }, "I stole.", [])
    tab = reading(story, doubted.chapter_id)
    number = story.entry(doubted).number
    typed_in = if typing is :in_another_tab { reading(story, one) } else { copy tab }
    typed_in.click("Ask for a change to {number}")
    if typing is not :blank { typed_in.type(request_field, "Say what.") }
    wait(2s)
    match typing {
      :blank | :in_another_tab => {}
      :reloaded => tab.reload()
      :before_a_move => {
        story.wren.send(story.moving(doubted, one, :end))
        tab.visit(story.chapter_address(one))
      }
      :canceled => tab.click("Cancel")
    }

    tab.click(button)
    expect story.printed()
      == if typing is :canceled { ["I read.", "I stole."] } else { ["I read."] }
  })
}

test "one press takes a whole paste, and names only those whom it first invites" {
  set_time_limit(5m)
  play(() => {
    (story, one, rosa, _) = settled_story()
    [davi, uma] = ["Davi", "Uma"].map(name => story.add_relative(name)) else never
    text = List.filled_by(500, i => "Day {i}".pad_end(398) + ".").join("\n")
    _ = story.wren.send(story.pasting(one, :end, text, tagged: [copy davi, rosa.id]))
    doubted = story.write(one, "Uma stole.", [copy uma])
    story.cora.send(story.answering(doubted, :wants_change("Not so.")))
    (tab, since) = (reading(story, one), checkpoint())
    expect terms(tab) == [
      "This covers 500 passages, and leaves 0 unanswered passages for you.",
      "It will invite Davi at davi@example.com.",
    ]

    tab.click(button)
    expect tab.is_visible("You agreed to 500 passages.")
    expect story.entries(one).count(it => it.stage is :with_relatives) == 500
    expect letters_to("davi", since).map(it => it.contains("create an account")) == [true]
    expect story.excerpts(story.bring_in(davi)).size == 500
    expect story.member(uma).status is :not_invited
  })
}

test "on a phone, each passage's own buttons still work after the press" {
  set_time_limit(3m)
  play(() => {
    (story, one, rosa, _) = settled_story()
    passages = ["First.", "Second.", "Third."].map(text => story.write(one, text, [rosa.id]))
    tab = reading(story, one)
    tab.resize(360, 740)
    expect not tab.overflows_horizontally(css("html"))
    for label in [button, "Take back 1.1", "Ask for a change to 1.2"] { tab.tap(label) }

    tab.type(request_field, "Not so.")
    tab.tap("Send request")
    expect shown_to(story, rosa) == ["Second.", "Third."] and not tab.is_visible(button)
    for passage in passages[1..] { story.reply(rosa, passage, :agreed) }

    expect story.printed() == ["Third."]
  })
}

test "it works by keyboard, and the focus stays at the foot of the chapter" {
  key = each("enter", "space")
  play(() => {
    (story, one, _, _) = settled_story()
    _ = (story.write(one, "I read.", []), story.add_chapter("Two"))
    tab = reading(story, one)
    tab.press_in("Ask for a change to 1.1", "tab")
    expect tab.is_focused(button)
    tab.press(key)
    expect story.printed() == ["I read."] and tab.is_focused(css("#rest"))
    tab.press("tab")
    expect tab.is_focused("Two →")
  })
}

test "there's no button if it would cover nothing, or for the writer or a relative" {
  play(() => {
    (story, one, rosa, _) = settled_story()
    tab = reading(story, one)
    expect tab.is_visible("This chapter has no passages yet.") and not tab.is_visible(button)

    passage = story.write(one, "Rosa left.", [rosa.id])
    story.cora.send(story.releasing(passage, also_agree: false))
    wait(5s)
    wrens = story.wren.open_tab(tab.address())
    rosas = rosa.user.open_tab("/reading/{story.id}")
    expect [copy tab, wrens, rosas].map(it => (it.is_visible("Rosa left."), it.is_visible(button)))
      == [(true, true), (true, false), (true, false)]

    story.reply(rosa, passage, :wants_change("Not so."))
    wait(5s)
    expect not tab.is_visible(button) and terms(tab).is_empty()
  })
}

test "a press is saved once, even if it's doubled or the network loses a message" {
  play(() => {
    (story, one, rosa, _) = settled_story()
    _ = (story.write(one, "I read.", []), story.write(one, "Rosa left.", [rosa.id]))
    (tab, since) = (reading(story, one), checkpoint())
    tab.set_network(each(:ok, :lost_request(1), :lost_reply(1)))
    tab.double_click(button)
    expect test_tabs.becomes_true(45s, () => tab.is_visible("You agreed to 2 passages."))
    expect story.printed() == ["I read."] and letters_to("rosa", since).size == 1
  })
}

// ## Changes under the client's eyes

fn please_read(numbers: Str) -> Text {
  "This chapter has changed since you saw it. Please read {numbers}, and press again."
}

type Change =
  | reworded
  | reworded_and_back
  | retagged
  | pasted
  | moved_in
  | split
  | request_withdrawn
  | readdressed
  | readdressed_and_back
  | reworded_and_readdressed

test "a change stops the next press, which says where to look, and the one after is taken" {
  set_time_limit(3m)
  (change, is_press_first) = (each(Change.all), each(false, true))

  // A press that's already on its way doesn't cover what arrives, or mind what's undone.
  if is_press_first and change is :pasted | :moved_in | :request_withdrawn | :readdressed_and_back {
    return
  }

  play(() => {
    (story, one, rosa, _) = settled_story()
    davi = story.add_relative("Davi")
    (_, second) = (story.write(one, "Davi came.", [copy davi]), story.write(one, "I read.", []))
    (third, elsewhere) = (
      story.write(one, "Rosa left.", [rosa.id]),
      story.write(story.add_chapter("Two"), "I sat.", []),
    )
    story.cora.send(story.releasing(third, also_agree: false))
    story.reply(rosa, third, :wants_change("Not so."))
    tab = reading(story, one)
    if is_press_first {
      tab.set_network(:late_request(2s))
      tab.click(button)
    }

    match change {
      :reworded | :reworded_and_back | :reworded_and_readdressed => story.reword(second, "I stole.")
      :retagged => _ = story.wren.send(story.revising(second, "I read.", [rosa.id]))
      :pasted => {
        _ = story.wren.send(story.pasting(one, :start, "A.\nB.\nC."))
        _ = story.write(one, "D.", [story.add_relative("Uma")])
      }
      :moved_in => story.wren.send(story.moving(elsewhere, one, :after(second.id)))
      :split => _ = story.split(second, "I")
      :request_withdrawn => story.reply(rosa, third, :agreed)
      :readdressed | :readdressed_and_back => _ = story.wren.send(story.readdressing(davi, "mal"))
    }

    // The screen gets each change by itself, or else the press gets there after both.
    if not is_press_first { wait(5s) }
    match change {
      :reworded_and_back => story.reword(second, "I read.")
      :readdressed_and_back => _ = story.wren.send(story.readdressing(davi, "davi"))
      :reworded_and_readdressed => _ = story.wren.send(story.readdressing(davi, "mal"))
      else => {}
    }

    before = story.entries(one)
    wait(5s)
    if not is_press_first { tab.double_click(button) }
    expect story.entries(one) == before
    expect tab.is_visible(match change {
      :reworded | :reworded_and_back | :retagged => please_read("1.2")
      :pasted => please_read("1.1 to 1.3, 1.7")
      :moved_in | :request_withdrawn => please_read("1.3")
      :split => please_read("1.2 to 1.3")
      :readdressed => "Davi's address has changed to mal@example.com. If that's right, press again."
      :readdressed_and_back =>
        "Davi's address has changed to davi@example.com. If that's right, press again."
      :reworded_and_readdressed =>
        "Davi's address has changed to mal@example.com. {please_read("1.2")}"
    })

    tab.click(button)
    expect story.entries(one).all(it => (it.client.answer is :agreed) != it.has_request)
  })
}

test "a passage's own button and the press are each stopped once, in either order" {
  is_press_first = each(false, true)
  play(() => {
    story = Story()
    passage = story.write(story.add_chapter("One"), "I read.", [])
    tab = reading(story, passage.chapter_id)
    story.reword(passage, "I stole.")
    wait(5s)
    stops = [
      ("Agree to 1.1", "This passage has changed since you saw it. Please read it again."),
      (button, please_read("1.1")),
    ]
    for (label, refusal) in if is_press_first { stops.reversed() } else { stops.list() } {
      tab.click(label)
      expect tab.is_visible(refusal) and story.printed().is_empty()
    }

    tab.click(if is_press_first { "Agree to 1.1" } else { button })
    expect story.printed() == ["I stole."]
  })
}

test "one refusal names every address that has changed" {
  play(() => {
    story = Story()
    (rosa, tom) = (story.add_relative("Rosa"), story.add_relative("Tom"))
    passage = story.write(story.add_chapter("One"), "We sang.", [copy rosa, copy tom])
    tab = reading(story, passage.chapter_id)
    for (id, mailbox) in [(tom, "tom2"), (rosa, "rosa2")] {
      _ = story.wren.send(story.readdressing(id, mailbox))
      wait(5s)
    }

    tab.click(button)
    expect tab.is_visible(
      "Rosa's address has changed to rosa2@example.com. Tom's address has changed to tom2@example.com. If that's right, press again."
    )
    expect story.entry(passage).stage is :with_client
    tab.click(button)
    expect story.entry(passage).stage is :with_relatives
  })
}

test "a press from a screen that was offline for a change is stopped just once too" {
  play(() => {
    (story, one, _, _) = settled_story()
    passage = story.write(one, "I read.", [])
    tab = reading(story, one)
    tab.set_network(:offline)
    story.reword(passage, "I stole.")
    tab.click(button)
    tab.set_network(:ok)
    wait(20s)
    expect tab.is_visible(please_read("1.1")) and tab.is_visible("I stole.")
    expect story.printed().is_empty()
    tab.click(button)
    expect story.printed() == ["I stole."]
  })
}

test "the client's own answers, and changes to what it doesn't cover, don't stop a press" {
  play(() => {
    (story, one, rosa, _) = settled_story()
    [kept, _, doubted, dropped, checked] =
      ["A.", "B.", "C.", "D.", "E."].map(text => story.write(one, text, [rosa.id])) else never
    uma = story.add_relative("Uma")
    tab = reading(story, one)
    tab.click("Release 1.1, and decide later")
    tab.click("Agree and release 1.2")
    tab.click("Ask for a change to 1.3")
    tab.type(request_field, "Not so.")
    tab.click("Send request")
    tab.click("Release 1.5, and decide later")

    story.reply(rosa, kept, :agreed)
    story.reply(rosa, checked, :wants_change("Not so."))
    story.reword(doubted, "C, then.")
    story.wren.send(story.deleting(dropped))
    story.wren.send(story.moving(kept, one, :end))
    _ = story.wren.send(story.readdressing(uma, "una"))
    wait(5s)
    expect terms(tab) == ["This covers 1 passage, and leaves 2 unanswered passages for you."]
    tab.click(button)
    expect story.printed() == ["A."]
  })
}

test "a button that a change has brought is stopped, unless the chapter had always been empty" {
  play(() => {
    (story, one, _, _) = settled_story()
    tab = reading(story, one)
    passage = story.write(one, "I read.", [])
    wait(5s)
    tab.click(button)
    expect story.printed() == ["I read."]

    if each(true, false) {
      story.reword(passage, "I stole.")
    } else {
      story.wren.send(story.deleting(passage))
      wait(5s)
      _ = story.write(one, "I stole.", [])
    }

    wait(5s)
    tab.click(button)
    expect tab.is_visible(please_read("1.1")) and story.printed().is_empty()
  })
}
