import calls { Edit }
import tasks
import test_tabs { css, open_tab }
import server/scenarios { checkpoint, kill, set_peer, start, stored_rows, wait }
import ./account { join_by_form, joined, signed_in }
import ./helpers { Relative, Story, address, story_with_song }
import ./main { play }
import ./book
import ./family
import ./invitations
import ./passages { Content }

with scenarios

test "a writer joins and starts a memoir, which nobody else is shown" with test_tabs {
  play(() => {
    tab = open_tab("/")
    join_by_form(tab, "Wren")
    tab.click("Start a memoir")
    tab.type("Title", "Salt and Oranges")
    tab.type("Client's name", "Cora")
    tab.type("Client's email", "WREN@example.com")
    tab.click("Start")
    expect tab.is_visible("That's your address. Your client needs their own.")

    tab.type("Client's email", "cora@example.com")
    tab.click("Start")
    expect tab.is_visible("Cora's story, written with Wren")
    tab.visit("/")
    expect tab.texts(css(".cover h2")) == ["Salt and Oranges"]
    expect joined("Mal").send(Server.memoirs.mine()).is_empty()
  })
}

test "signing out leads to the welcome screen" with test_tabs {
  play(() => {
    tab = joined("Wren").open_tab("/")
    tab.click("Your account")
    tab.click("Sign out")
    expect tab.is_visible("One life story, checked with the family.")
    expect not tab.is_visible("Your account")
  })
}

// ## Deleting

test "only the writer can delete a memoir, and only with its title" {
  play(() => {
    (story, _, rosa, _) = story_with_song()
    deleting = Server.memoirs.delete(story.id, "Salt and Oranges")
    others = [copy story.cora, copy rosa.user, joined("Mal"), signed_in("admin")]
    expect others.map(user => user.post_call(deleting).status()) == [403, 403, 404, 404]
    for title in ["", "Salt", "salt and oranges", "Salt and Oranges 2"] {
      expect story.wren.send(Server.memoirs.delete(story.id, title)) fails e and e.field == "title"
    }

    expect story.excerpts(rosa).size == 1
    story.wren.send(deleting)
    expect story.excerpts(rosa) fails e and e.kind is :not_found
  })
}

test "the writer shuts out a stranger who accepted as the client" with test_tabs {
  play(() => {
    (wren, stranger) = (joined("Wren"), joined("Core"))
    id = wren.send(Server.memoirs.start("Salt", "Cora", address("core")))
    story = Story { id, wren, cora: stranger }
    chapter = story.write(story.add_chapter("One"), "I eloped.", []).chapter_id
    story.cora.send(Server.invitations.accept(id))
    theirs = story.cora.open_tab("/memoirs/{id}")
    expect not theirs.is_visible("Memoir options")
    expect story.cora.send(Server.memoirs.delete(id, "Salt")) fails e
      and e.message == "Only the writer can delete the memoir."
    theirs.click("Open One")

    tab = story.wren.open_tab("/memoirs/{id}")
    tab.click("Memoir options")
    tab.click("Delete memoir")
    expect tab.is_visible("This can't be undone.")
    tab.type("Type its title to confirm", "Slat")
    tab.click("Delete for good")
    expect tab.is_visible("That isn't the memoir's title, so nothing was deleted.")
    wait(5s)
    expect theirs.is_visible("I eloped.")

    tab.type("Type its title to confirm", "Salt")
    tab.click("Delete for good")
    wait(5s)
    expect tab.address() == "/" and not tab.screen().contains("Salt")
    expect story.cora.send(Server.memoirs.mine()).is_empty()

    other_id = "0123456789abcdef01234567"
    other = story.cora.open_tab(Story { ..story, id: other_id }.chapter_address(chapter))
    made_up = other.screen().replace(other_id, id)  // It begins with the address.
    expect made_up.contains("That memoir doesn't exist") and theirs.screen() == made_up
    kill()
    start([])
    theirs.reload()
    expect theirs.screen() == made_up
  })
}

expect as_shown(" Salt  e Cafe\u{301}\u{a0}") == as_shown("Salt e Caf\u{e9}")

// Every row that isn't the library's, apart from the counts of mail.
fn saved_rows() -> List<Text> {
  tables = ["accounts", "bytes_stored", "memoirs", "people", "seats", "passages", "replies"]
  tables.flat_map(name => stored_rows(name).map(row => Text("{name} {row.key} {row.value}")))
}

test "deleting a memoir leaves the rows and the room as they were before it was started"
    with test_tabs {
  play(() => {
    (kept, song, rosa, tom) = story_with_song()
    for relative in [copy rosa, copy tom] { kept.reply(relative, song, :agreed) }
    _ = kept.cora.send(Server.family.add(kept.id, details("Uma")))
    (rows, printed) = (saved_rows(), kept.cora.send(Server.book.today(kept.id)))

    story = kept.sequel("Pepper")
    rosa_id = story.add_relative("Rosa")
    tom_id = story.cora.send(Server.family.add(story.id, details("Tom")))
    story.wren.send(story.removing(story.cora.send(Server.family.add(story.id, details("Vic")))))
    dance = story.write(story.add_chapter("One"), "Rosa and Tom danced.", [copy rosa_id, tom_id])
    story.release(dance)
    rosa.user.send(Server.invitations.accept(story.id))
    story.reply(Relative { id: rosa_id, user: rosa.user }, dance, :agreed)
    toms = tom.user.open_tab("/")
    toms.set_network(:offline)
    wait(10s)

    since = checkpoint()
    story.wren.send(Server.memoirs.delete(story.id, "Pepper"))
    expect saved_rows() == rows
    expect kept.cora.send(Server.book.today(kept.id)) == printed
    expect rosa.user.send(Server.memoirs.mine()).map(it => it.id) == [copy kept.id]
    expect tom.user.send(Server.invitations.mine()).is_empty()

    toms.click("Accept the invitation to Pepper")
    toms.set_network(:ok)
    wait(30s)
    expect toms.is_visible("That invitation is no longer open.") and saved_rows() == rows
    expect since.outgoing_calls("MAIL").is_empty()
  })
}

fn details(name: Str) -> family.Details {
  family.Details { name, relation: "", email: address(name) }
}

test "mail that the relay hasn't taken goes with its memoir" {
  play(() => {
    wren = joined("Wren")
    set_peer("smtp", :down)
    id = wren.send(Server.memoirs.start("Salt", "Cora", address("cora")))
    _ = wren.send(Server.memoirs.start("Pepper", "Uma", address("uma")))
    wait(1m)
    expect has_job_about(id)
    wren.send(Server.memoirs.delete(id, "Salt"))
    expect not has_job_about(id)

    since = checkpoint()
    set_peer("smtp", :ok)
    wait(20m)
    expect since.outgoing_calls("MAIL cora").is_empty()
    expect since.outgoing_calls("MAIL uma").size == 1
  })
}

fn has_job_about(memoir_id: Str) -> Bool {
  stored_rows().any(row => row.table.contains("job") and row.value.contains(memoir_id))
}

test "whatever races a deletion, nothing of the memoir is left" {
  turn = each(0..4)
  play(() => {
    (story, song, rosa, _) = story_with_song()
    (uma, uma_id) = (joined("Uma"), story.add_relative("Uma"))
    story.release(story.write(song.chapter_id, "Uma sang.", [uma_id]))
    rosas = story.replying(rosa, song, :agreed)
    adding = Server.passages.add(story.id, song.chapter_id, Content { text: "More." })
    statuses = tasks.map_index(4, i => match (i + 4 - turn) % 4 {
      0 => story.wren.post_call(Server.memoirs.delete(story.id, "Salt and Oranges")).status()
      1 => rosa.user.post_call(rosas).status()
      2 => uma.post_call(Server.invitations.accept(story.id)).status()
      else => story.wren.post_call(adding).status()
    })

    expect statuses[turn] == 200 and statuses.all(it => it is 200 | 404)
    kill()
    start([])
    expect not saved_rows().any(row => row.contains(story.id))
    expect stored_rows("bytes_stored").all(row => row.value == "0")
  })
}

// ## Renaming

test "the writer renames a memoir for everyone, and no agreement is lost" with test_tabs {
  play(() => {
    (story, song, rosa, tom) = story_with_song()
    for relative in [copy rosa, tom] { story.reply(relative, song, :agreed) }

    late = Server.memoirs.rename(story.id, Edit<Title>.of("Salt and Oranges", "Pepper"))
    tab = story.wren.open_tab("/memoirs/{story.id}")
    tab.click("Memoir options")
    tab.click("Rename memoir")
    for blank in [" ", "\u{a0}"] {
      tab.type("Memoir's title", blank)
      tab.click("Rename")
      expect tab.has_text(css("dialog"), "Enter a title")
    }

    tab.type("Memoir's title", "Oranges")
    tab.click("Rename")
    expect tab.texts(css("h1")) == ["Oranges"]
    expect story.cora.open_tab("/memoirs/{story.id}").texts(css("h1")) == ["Oranges"]
    expect rosa.user.open_tab("/reading/{story.id}").texts(css(".eyebrow")) == ["Oranges"]
    printed = story.cora.send(Server.book.today(story.id))
    expect printed.cover.title == "Oranges"
      and printed.chapters[0].passages == ["Rosa and Tom sang."]

    expect story.wren.send(late) fails e and e.code == "changed_elsewhere"
    expect story.wren.send(Server.memoirs.delete(story.id, "Salt and Oranges")) fails e
      and e.field == "title"
    story.wren.send(Server.memoirs.delete(story.id, "Oranges"))
  })
}
