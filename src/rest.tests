import tasks
import server/scenarios { anonymous, checkpoint, wait }
import ./account { joined }
import ./helpers { Story, letters_to, story_with_song }
import ./main { play }
import ./invitations

with scenarios

test "only the client can send the press, and a refusal changes nothing" {
  play(() => {
    (story, song, rosa, _) = story_with_song()
    solo = story.write(song.chapter_id, "Rosa left.", [rosa.id])
    (press, before) = (story.agreeing_to(song.chapter_id, [solo]), story.entries(song.chapter_id))
    for (user, status) in [
      (copy story.wren, 403),
      (copy rosa.user, 403),
      (joined("Mal"), 404),
      (anonymous(), 401),
    ] {
      expect user.post_call(press).status() == status
    }

    expect story.entries(song.chapter_id) == before
    expect story.cora.send(press) == 1
  })
}

type Meanwhile =
  | reworded
  | retagged
  | readdressed
  | deleted
  | moved_away
  | split
  | agreed
  | client_objected
  | relative_objected
  | taken_back

test "a press from a screen that's out of date changes nothing" {
  change = each(Meanwhile.all)
  play(() => {
    (story, song, rosa, _) = story_with_song()
    (chapter, davi) = (copy song.chapter_id, story.add_relative("Davi"))
    first = story.write(chapter, "Davi came.", [copy davi])
    second = story.write(chapter, "Rosa left.", [rosa.id])
    story.cora.send(story.releasing(second, also_agree: false))
    press = story.agreeing_to(chapter, [first, second])
    match change {
      :reworded => story.reword(second, "Rosa fled.")
      :retagged => _ = story.wren.send(story.revising(second, "Rosa left.", []))
      :readdressed => _ = story.wren.send(story.readdressing(davi, "mal"))
      :deleted => story.wren.send(story.deleting(second))
      :moved_away => story.wren.send(story.moving(second, story.add_chapter("Two"), :end))
      :split => _ = story.split(second, "Rosa")
      :agreed => story.cora.send(story.answering(second, :agreed))
      :client_objected => story.cora.send(story.answering(second, :wants_change("No.")))
      :relative_objected => story.reply(rosa, second, :wants_change("No."))
      :taken_back => story.take_back(second)
    }

    before = story.entries(chapter)
    expect story.cora.send(press) fails e and e.code == "changed_elsewhere"
    expect story.entries(chapter) == before and story.member(davi).status is :not_invited
  })
}

test "a press leaves a passage that came after it was sent, and can't count one twice" {
  play(() => {
    story = Story()
    chapter = story.add_chapter("One")
    first = story.write(chapter, "I read.", [])
    press = story.agreeing_to(chapter, [first])
    _ = story.write(chapter, "I stole.", [])
    expect story.cora.send(story.agreeing_to(chapter, [first, first])) fails e
      and e.code == "changed_elsewhere"
    expect story.cora.send(press) == 1
    expect story.entries(chapter).map(it => it.stage) == [:printable, :with_client]
  })
}

test "a press mails nobody who has declined, or was mailed within the hour" {
  play(() => {
    story = Story()
    ids = ["Rosa", "Tom", "Uma"].map(name => story.add_relative(name))
    chapter = story.add_chapter("One")
    story.release(story.write(chapter, "Rosa and Uma sang.", [ids[0], ids[2]]))
    joined("Rosa").send(Server.invitations.decline(story.id))
    wait(2h)
    story.release(story.write(chapter, "Tom sang.", [ids[1]]))
    wait(10s)

    since = checkpoint()
    rest = List.filled_by(2, _ => story.write(chapter, "We left.", ids))
    expect story.cora.send(story.agreeing_to(chapter, rest)) == 2
    expect ["rosa", "tom", "uma"].map(it => letters_to(it, since).size) == [0, 0, 1]
  })
}

test "beyond the day's limit a press is still taken, and its mail waits" {
  play(() => {
    story = Story()
    ids = List.filled_by(102, i => story.add_relative("kin{i}"))
    chapter = story.add_chapter("One")
    rest = [ids[..100], ids[98..]].map(tagged => story.write(chapter, "They came.", tagged))
    since = checkpoint()
    expect story.cora.send(story.agreeing_to(chapter, rest)) == 2
    expect [0, 99, 100, 101].map(i => letters_to("kin{i}", since).size) == [1, 1, 0, 0]
    wait(24h)
    expect [0, 99, 100, 101].map(i => letters_to("kin{i}", since).size) == [1, 1, 1, 1]
  })
}

type Rival = rewording | relatives_request | clients_request | same_press

test "a press that races another change is taken whole and first, or not at all" {
  (rival, presses_turn) = (each(Rival.all), each(0..2))
  play(() => {
    (story, song, rosa, _) = story_with_song()
    chapter = copy song.chapter_id
    (first, second) =
      (story.write(chapter, "I read.", []), story.write(chapter, "Rosa left.", [rosa.id]))
    story.cora.send(story.releasing(second, also_agree: false))
    press = story.agreeing_to(chapter, [first, second])
    rewording = story.revising(second, "Rosa fled.", [rosa.id])
    (rosas, coras) = (
      story.replying(rosa, second, :wants_change("No.")),
      story.answering(second, :wants_change("No.")),
    )
    statuses = tasks.map_index(2, i => match rival {
      _ if i == presses_turn => story.cora.post_call(press).status()
      :rewording => story.wren.post_call(rewording).status()
      :relatives_request => rosa.user.post_call(rosas).status()
      :clients_request => story.cora.post_call(coras).status()
      :same_press => story.cora.post_call(press).status()
    })

    (is_pressed, is_rival_taken) =
      (statuses[presses_turn] == 200, statuses[1 - presses_turn] == 200)
    expect is_rival_taken == (rival is :rewording | :relatives_request or not is_pressed)
    expect (story.entry(first).stage is :printable) == (is_pressed or rival is :same_press)
    expect story.entry(second).client.answer == match rival {
      :rewording => :awaited
      :relatives_request => if is_pressed { :agreed } else { :awaited }
      :clients_request => if is_pressed { :agreed } else { :wants_change }
      :same_press => :agreed
    }
  })
}
