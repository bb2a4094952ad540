import test_tabs { css, role }
import server/scenarios { checkpoint, wait }
import ./account { joined }
import ./helpers { Story, address, letters_to }
import ./main { play }
import ./invitations
import ./memoirs
import ./progress

with scenarios

test "a relative hears nothing when they're added" {
  play(() => {
    (story, rosa) = (Story(), joined("Rosa"))
    since = checkpoint()
    _ = story.add_relative("Rosa")
    expect letters_to("rosa", since).is_empty()
    expect rosa.send(Server.invitations.mine()).is_empty()
    expect rosa.send(Server.invitations.accept(story.id)) fails e and e.kind is :not_found
  })
}

test "nobody can be given the address of someone else in the memoir" {
  play(() => {
    story = Story()
    (rosa, _) = (story.add_relative("Rosa"), story.add_relative("Tom"))
    for name in ["Wren", "Cora", "Tom"] {
      refusal = "That's {name}'s address. Each person needs their own."
      expect story.add_relative(name.upper_ascii()) fails e and e.message == refusal
      expect story.wren.send(story.readdressing(rosa, name)) fails e and e.message == refusal
    }
  })
}

test "correcting the client's address moves the invitation, until they've joined" {
  play(() => {
    (wren, cora, mal) = (joined("Wren"), joined("Cora"), joined("Mal"))
    id = wren.send(Server.memoirs.start("Salt", "Cora", address("mal")))
    (story, since) = (Story { id, wren, cora }, checkpoint())
    _ = wren.send(story.readdressing("client", "cora"))
    expect letters_to("cora", since).size == 1
    expect mal.send(Server.invitations.accept(id)) fails e and e.kind is :not_found

    cora.send(Server.invitations.accept(id))
    expect wren.send(story.readdressing("client", "mal")) fails e and e.kind is :forbidden
    expect cora.send(story.readdressing("client", "mal")) fails e and e.field == "email"
    expect cora.send(story.removing("client")) fails e
      and e.message == "A memoir can't do without its client."
  })
}

test "the writer adds, corrects and removes relatives on the page" with test_tabs {
  play(() => {
    story = Story()
    _ = story.add_relative("Tom")
    tab = story.wren.open_tab("/memoirs/{story.id}/family")
    tab.click("Add a relative")
    tab.type(role(:field, "Name"), "Abi")
    tab.type("Email", "abi@example.com")
    tab.click("Add")
    expect tab.texts(css("td strong")) == ["Cora", "Abi", "Tom"]
    expect tab.texts(css("td .status")) == ["Joined", "Not told yet", "Not told yet"]
    expect not tab.is_visible("Edit Cora")

    tab.click("Edit Abi")
    tab.type("Email", "abigail@example.com")
    tab.click("Save")
    expect tab.is_visible("abigail@example.com")

    tab.click("Remove Tom")
    tab.click("Remove")
    expect tab.texts(css("td strong")) == ["Cora", "Abi"]
  })
}

// ## Moved invitations

test "the writer and the client see where a relative was first invited, and that he declined"
    with test_tabs {
  play(() => {
    story = Story()
    [davi, ines, tom] = ["Davi", "Ines", "Tom"].map(name => story.add_relative(name)) else never
    _ = story.wren.send(story.readdressing(davi, "david"))
    story.release(story.write(story.add_chapter("One"), "We sang.", [davi, copy ines, copy tom]))
    joined("Tom").send(Server.invitations.decline(story.id))
    _ = story.cora.send(story.readdressing(ines, "inez"))
    for mailbox in ["cora2", "cora3"] { _ = story.cora.send(story.readdressing(tom, mailbox)) }

    toms = joined("Cora3").open_tab("/")
    toms.click("Accept the invitation to Salt and Oranges")
    expect toms.is_visible("We sang.") and not toms.received_text().contains("tom@")
    for user in [copy story.wren, copy story.cora] {
      tab = user.open_tab("/memoirs/{story.id}/family")
      expect tab.texts(css("td .status")) == ["Joined", "Invited", "Invited", "Joined"]
      expect ["david", "inez", "cora3"].all(mailbox => tab.is_visible("{mailbox}@example.com"))
      expect tab.texts(css("td small")) == [
        "First invited at ines@example.com, and didn't decline there",
        "First invited at tom@example.com, and declined there",
      ]
    }
  })
}

type Mailbox = tom | other
type Move = release | remind | decline | accept | rename | readdress(Mailbox)
type Moves = List<Move> where it.size <= 12

test "whatever happens to an invitation, its first address is shown as a plain model says" (
  moves: Moves,
) {
  set_time_limit(5m)
  play(() => {
    story = Story()
    (chapter, tom) = (story.add_chapter("One"), story.add_relative("Tom"))
    users = Mailbox.all.map(mailbox => joined(mailbox.name))
    var current = Mailbox.tom, first: Mailbox? = none, declined_at = List<Mailbox>()
    for move in moves {
      addressee = users[Int(current)]
      match move {
        :release => {
          story.release(story.write(chapter, "Tom sang.", [copy tom]))
          first = first else current
        }
        :remind => {
          wait(25h)
          _ = story.cora.post_call(Server.progress.remind(story.id, tom))
        }
        :decline => if addressee.post_call(Server.invitations.decline(story.id)).status() == 200 {
          declined_at.push(current)
        }
        :accept => _ = addressee.post_call(Server.invitations.accept(story.id))
        :rename => {
          details = story.member(tom).details
          renaming = Edit.of(details, Details { ..details, name: "Thomas" })
          _ = story.cora.send(Server.family.correct(story.id, tom, renaming))
        }
        :readdress(mailbox) => if story.cora.post_call(story.readdressing(tom, mailbox.name))
              .status()
            == 200 {
          current = mailbox
        }
      }

      expect story.member(tom).first_address
        == if first is some(mailbox) and mailbox != current {
          some(FirstAddress {
            email: "{mailbox.name}@example.com",
            was_declined: declined_at.has(mailbox),
          })
        } else {
          none
        }
    }
  })
}

test "neither a reminder nor a move there and back erases a refusal" {
  play(() => {
    story = Story()
    tom = story.add_relative("Tom")
    story.release(story.write(story.add_chapter("One"), "Tom sang.", [copy tom]))
    joined("Tom").send(Server.invitations.decline(story.id))
    wait(25h)
    story.cora.send(Server.progress.remind(story.id, tom))
    declined = some(FirstAddress { email: "tom@example.com", was_declined: true })
    for (mailbox, shown) in [("cora2", copy declined), ("tom", none), ("cora2", declined)] {
      _ = story.cora.send(story.readdressing(tom, mailbox))
      expect story.member(tom).first_address == shown
    }
  })
}

// ## Namesakes

// Cora's brother and her son are both called John.
fn story_with_two_johns() -> (Story, Text, Text) {
  story = Story()
  [brother, son] = ["brother", "son"].map(mailbox => {
    john = Details { name: "John", relation: "", email: address(mailbox) }
    story.wren.send(Server.family.add(story.id, john))
  }) else never

  (story, brother, son)
}

test "the client can see which John a release would go to" with test_tabs {
  play(() => {
    (story, brother, son) = story_with_two_johns()
    story.release(story.write(story.add_chapter("One"), "We ate.", [brother, copy son]))
    chapter = story.add_chapter("Two")
    _ = story.write(chapter, "John went to prison, and my son never knew.", [son])
    tab = story.cora.open_tab(story.chapter_address(chapter))
    expect tab.has_text(css(".margin"), "son@example.com")
  })
}

type Naming = margin | warning | tag_button | picker | ranking

test "wherever one of two namesakes is named, it's clear which" with test_tabs {
  (naming, is_son) = (each(Naming.all), each(true, false))
  play(() => {
    (story, brother, son) = story_with_two_johns()
    (meant, other) = if is_son { ("son", "brother") } else { ("brother", "son") }
    (meant_id, other_id) = if is_son { (son, brother) } else { (brother, son) }
    chapter = story.add_chapter("One")
    is_tagged = naming is not :warning | :tag_button
    story.release(story.write(chapter, "John sang.", [if is_tagged { meant_id } else { other_id }]))

    tab = story.wren.open_tab("/memoirs/{story.id}")
    if naming is not :ranking { tab.click("Open One") }
    if naming is :tag_button | :picker { tab.click("Edit 1.1") }
    shown = tab.texts(css(match naming {
      :margin => ".signoff"
      :warning => "article .alert"
      :tag_button => "article form .muted button"
      :picker => "article .chip"
      :ranking => ".awaited strong, hgroup p"
    }))

    johns = shown.filter(it => it.contains("John"))
    expect not johns.is_empty()
    expect johns.all(it => it.contains("{meant}@example.com") and not it.contains(other))
  })
}
