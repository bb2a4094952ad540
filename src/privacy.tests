// What's hidden from a relative, calls that the page never offers, and people who act at once.
import calls { Edit, Seen }
import tasks
import test_tabs
import server/scenarios { kill, start }
import server/two_worlds
import ./account { joined, signed_in }
import ./helpers { Relative, Story, Written, story_with_song }
import ./main { play }
import ./passages { Content }
import ./reading { Excerpt }
import ./reshaping { Pair }
import ./saved/wording { Note, Verdict }
import ./manuscript
import ./progress
import ./book
import ./family
import ./chapters
import ./invitations
import ./memoirs
import ./saved/outline { Title }

with scenarios

// ## Two worlds
// Each of these plays a scene with a secret and without it, and fails if any route then sends Rosa
// something different. They find the routes by themselves, so they cover one that's added later.

test "a relative can't tell that a passage about them is being held back" {
  set_time_limit(5m)
  two_worlds.run(play, worlds => {
    (story, song, rosa, _) = story_with_song()
    content = Content { text: "Rosa eloped.", tagged: [rosa.id] }
    added = worlds.secretly(
      owner: story.cora,
      outsiders: [copy rosa.user],
      () => story.wren.post_call(Server.passages.add(story.id, song.chapter_id, content)),
    )

    // Nor from what's released after it, or by guessing it word for word.
    story.release(story.write(song.chapter_id, "Rosa came home.", [rosa.id]))
    guess = Excerpt {
      id: added.text_at(""),
      text: content.text,
      answer: :awaited,
      last_reply: none,
    }

    _ = rosa.user.post_call(Server.reading.answer(story.id, Seen.of(guess), :agreed))
    try_each_write(story, rosa, song)
  })
}

test "a relative can't tell what's done to a passage about someone else" {
  set_time_limit(5m)
  deed = each(Deed.all)
  two_worlds.run(play, worlds => {
    (story, song, rosa, tom) = story_with_song()
    toms = story.write(song.chapter_id, "Tom stayed.", [tom.id])
    _ = worlds.secretly(owner: story.cora, outsiders: [copy rosa.user], () => match deed {
      :release => story.cora.post_call(story.releasing(toms))
      :agree_to_rest => story.cora.post_call(story.agreeing_to(song.chapter_id, [toms]))
      :reword => story.wren.post_call(story.revising(toms, "Tom left.", [tom.id]))
      :delete => story.wren.post_call(story.deleting(toms))
    })

    guess = Excerpt { id: toms.id, text: "Tom stayed.", answer: :awaited, last_reply: none }
    _ = rosa.user.post_call(Server.reading.answer(story.id, Seen.of(guess), :agreed))
    try_each_write(story, rosa, song)
  })
}

type Deed = release | agree_to_rest | reword | delete

type Reshaping = paste | move | move_chapter | split | join

test "a relative can't tell that what's hidden from them has been reshaped" {
  set_time_limit(5m)
  deed = each(Reshaping.all)
  two_worlds.run(play, worlds => {
    (story, song, rosa, tom) = story_with_song()
    two = story.add_chapter("Two")
    (held, toms) =
      (story.write(two, "Rosa eloped.", [rosa.id]), story.write(two, "Tom stayed.", [tom.id]))
    story.release(toms)
    _ = worlds.secretly(owner: story.cora, outsiders: [copy rosa.user], () => match deed {
      :paste =>
        story.wren.post_call(story.pasting(song.chapter_id, :start, "A.\nB.", tagged: [rosa.id]))
      :move => story.wren.post_call(story.moving(toms, song.chapter_id, :start))
      :move_chapter => story.wren.post_call(Server.chapters.move(story.id, two, song.chapter_id))
      :split => story.wren.post_call(story.splitting(held, "Rosa"))
      :join => story.wren.post_call(story.joining(held, toms))
    })

    try_each_write(story, rosa, song)
  })
}

test "a relative can't tell that another's request has been carried to their passage" {
  set_time_limit(5m)
  two_worlds.run(play, worlds => {
    (story, song, rosa, tom) = story_with_song()
    _ = worlds.secretly(
      owner: story.cora,
      outsiders: [copy rosa.user],
      () => tom.user.post_call(story.replying(tom, song, :wants_change("I never sang."))),
    )

    (half, _) = story.split(song, "Rosa and")
    story.release(half)
    try_each_write(story, rosa, half)
  })
}

test "a relative can't tell whether another has replied, or how" {
  set_time_limit(5m)
  verdict: Verdict = each(:agreed, :wants_change("I never sang."))
  two_worlds.run(play, worlds => {
    (story, song, rosa, tom) = story_with_song()
    _ = worlds.secretly(
      owner: story.cora,
      outsiders: [copy rosa.user],
      () => tom.user.post_call(story.replying(tom, song, verdict)),
    )

    try_each_write(story, rosa, song)
  })
}

test "a relative can't tell that the client has asked for a change" {
  set_time_limit(5m)
  two_worlds.run(play, worlds => {
    (story, song, rosa, _) = story_with_song()
    _ = worlds.secretly(
      owner: story.wren,
      outsiders: [copy rosa.user],
      () => story.cora.post_call(story.answering(song, :wants_change("Rosa never sang."))),
    )
    try_each_write(story, rosa, song)
  })
}

test "no relative can tell that an invitation was declined before it was moved" {
  set_time_limit(5m)
  two_worlds.run(play, worlds => {
    (story, song, rosa, _) = story_with_song()
    (uma_id, uma, una) = (story.add_relative("Uma"), joined("Uma"), joined("Una"))
    story.release(story.write(song.chapter_id, "Uma sang.", [copy uma_id]))
    _ = worlds.secretly(
      owner: story.cora,
      outsiders: [copy rosa.user, copy una],
      () => uma.post_call(Server.invitations.decline(story.id)),
    )

    _ = story.cora.send(story.readdressing(uma_id, "una"))
    una.send(Server.invitations.accept(story.id))
    try_each_write(story, rosa, song)
  })
}

test "a relative can't tell that mail is waiting for another" {
  set_time_limit(20m)
  two_worlds.run(play, worlds => {
    (story, song, rosa, _) = story_with_song()
    [uma, vic] = ["Uma", "Vic"].map(name => story.add_relative(name)) else never
    story.release(story.write(song.chapter_id, "Uma sang.", [copy uma]))

    // Cora has sent three mails, and each move sends another.
    for i in 3..100 {
      _ = story.cora.send(story.readdressing(uma, ["uma", "una"][i % 2]))
    }

    vics = story.write(song.chapter_id, "Vic sang.", [copy vic])
    _ = worlds.secretly(
      owner: story.cora,
      outsiders: [copy rosa.user],
      () => story.cora.post_call(story.releasing(vics)),
    )

    _ = rosa.user.post_call(Server.progress.remind(story.id, vic))
    try_each_write(story, rosa, song)
  })
}

// These need arguments that agree with one another, which the test can't always make up.
fn try_each_write(story: Story, rosa: Relative, song: Written) {
  _ = rosa.user.post_call(story.answering(song, :agreed))
  _ = rosa.user.post_call(story.agreeing_to(song.chapter_id, [song]))
  _ = rosa.user.post_call(story.revising(song, "Mine.", []))
  _ = rosa.user.post_call(story.deleting(song))
  _ = rosa.user.post_call(story.splitting(song, "Rosa"))
  _ = rosa.user.post_call(story.joining(song, song))
  _ = rosa.user.post_call(story.replying(rosa, song, :agreed))
}

// ## Direct calls

test "neither a relative nor the site's admin can read or change the whole memoir" {
  play(() => {
    (story, song, rosa, _) = story_with_song()
    for (user, status) in [(copy rosa.user, 403), (signed_in("admin"), 404)] {
      replies = [
        user.post_call(Server.manuscript.chapter(story.id, song.chapter_id)),
        user.post_call(Server.progress.overview(story.id)),
        user.post_call(Server.book.today(story.id)),
        user.post_call(Server.family.list(story.id)),
        user.post_call(Server.chapters.list(story.id)),
        user.post_call(story.answering(song, :agreed)),
        user.post_call(story.revising(song, "Mine.", [])),
        user.post_call(story.deleting(song)),
      ]

      for reply in replies { expect reply.status() == status }
    }

    expect story.wren.send(story.answering(song, :agreed)) fails e and e.kind is :forbidden
    expect story.cora.send(story.deleting(song)) fails e and e.kind is :forbidden
  })
}

test "only the writer reshapes a draft, and a refusal is the same for a made-up passage" {
  play(() => {
    (story, song, rosa, tom) = story_with_song()
    hidden = story.write(song.chapter_id, "Tom left.", [tom.id])
    (chapter, content) = (copy song.chapter_id, copy story.entry(hidden).version.content)
    renaming = Edit<Title>.of("Salt and Oranges", "Mine")
    for (user, status) in [(copy story.cora, 403), (copy rosa.user, 403), (joined("Mal"), 404)] {
      var messages = Set<Text>()
      for id in [copy hidden.id, "made-up"] {
        pair = Pair {
          first_id: song.id,
          first: story.entry(song).version.content,
          second_id: id,
          second: content,
        }

        for reply in [
          user.post_call(Server.passages.add(story.id, chapter, content, place: :after(id))),
          user.post_call(story.pasting(chapter, :after(id), "A.\nB.")),
          user.post_call(Server.passages.move(story.id, id, chapter, :start)),
          user.post_call(Server.chapters.move(story.id, chapter, none)),
          user.post_call(Server.reshaping.split(story.id, id, Seen.of(content), "Tom")),
          user.post_call(Server.reshaping.join(story.id, Seen.of(pair))),
          user.post_call(Server.memoirs.rename(story.id, renaming)),
        ] {
          expect reply.status() == status
          _ = messages.add(reply.text_at("message"))
        }
      }

      expect messages.size == 1
    }
  })
}

// access.tests can't try a release as these people, since it takes one to invite a relative.
test "only the client releases a passage, and a removed relative can do nothing" {
  play(() => {
    (story, song, rosa, tom) = story_with_song()
    toms_yes = story.replying(tom, song, :agreed)
    _ = story.wren.send(story.revising(song, "Rosa and Tom sang.", [rosa.id]))
    story.cora.send(story.removing(tom.id))
    for user in [copy story.wren, copy rosa.user] {
      expect user.send(story.releasing(song)) fails e and e.kind is :forbidden
    }

    replies = [
      tom.user.post_call(story.releasing(song)),
      tom.user.post_call(story.revising(song, "Mine.", [])),
      tom.user.post_call(story.deleting(song)),
      tom.user.post_call(toms_yes),
    ]

    for reply in replies { expect reply.status() == 404 }
  })
}

// ## At once

test "two relatives agree at once, and both replies outlast a restart" {
  play(() => {
    (story, song, rosa, tom) = story_with_song()
    relatives = [rosa, tom]
    agreeing = relatives.map(it => story.replying(it, song, :agreed))
    replies = tasks.map_index(2, i => relatives[i].user.post_call(agreeing[i]))
    expect replies.all(reply => reply.status() == 200)
    kill()
    start([])
    expect story.entry(song).stage is :printable
  })
}

test "agreements that race a rewording never count for the new words" {
  play(() => {
    (story, song, rosa, tom) = story_with_song()
    (rosas, toms) = (story.replying(rosa, song, :agreed), story.replying(tom, song, :agreed))
    rewording = story.revising(song, "Rosa and Tom stole.", [rosa.id, tom.id])
    writers_turn = each(0..3)
    statuses = tasks.map_index(3, i => match (i + 3 - writers_turn) % 3 {
      0 => story.wren.post_call(rewording).status()
      1 => rosa.user.post_call(rosas).status()
      else => tom.user.post_call(toms).status()
    })

    // Each relative either got in first, or is told that the passage is no longer open.
    expect statuses[writers_turn] == 200 and statuses.all(it => it is 200 | 404)
    story.release(song)
    entry = story.entry(song)
    expect entry.relatives.map(it => it.answer) == [:awaited, :awaited]
    expect entry.relatives.count(it => it.last_reply?.earlier_text == "Rosa and Tom sang.")
      == statuses.count(it => it == 200) - 1
  })
}

test "a request that races a split is carried or refused, and a move never stops one" {
  play(() => {
    (story, song, rosa, tom) = story_with_song()
    (is_split, writers_turn) = (each(true, false), each(0..3))
    requests = [(rosa, "Not me."), (tom, "Nor me.")].map(((who, note)) => {
      story.replying(who, song, :wants_change(Note.of(note) else never))
    })

    (splitting, two) = (story.splitting(song, "Rosa"), story.add_chapter("Two"))
    statuses = tasks.map_index(3, i => match (i + 3 - writers_turn) % 3 {
      0 if is_split => story.wren.post_call(splitting).status()
      0 => story.wren.post_call(story.moving(song, two, :end)).status()
      1 => rosa.user.post_call(requests[0]).status()
      else => tom.user.post_call(requests[1]).status()
    })

    taken = statuses.count(it => it == 200) - 1
    expect statuses[writers_turn] == 200 and statuses.all(it => it is 200 | 404)
    if is_split {
      expect story.entries(song.chapter_id).map(it => it.earlier.size) == [taken, taken]
    } else {
      expect story.entries(two)[0].relatives.map(it => it.answer) == [:wants_change, :wants_change]
    }
  })
}

test "an agreement is saved even if the network loses a message" with test_tabs {
  play(() => {
    (story, _, rosa, _) = story_with_song()
    tab = rosa.user.open_tab("/reading/{story.id}")
    tab.set_network(each(:lost_request(1), :lost_reply(1)))
    tab.click("I agree to passage 1")
    scenarios.wait(45s)
    expect tab.is_visible("You agreed to this.")
  })
}
