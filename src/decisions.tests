import server/scenarios { checkpoint, wait }
import ./account { joined }
import ./helpers { Story, letters_to, story_with_song }
import ./main { play }
import ./invitations

with scenarios

test "a release invites those who are tagged, once in a sitting, and quotes nothing" {
  play(() => {
    story = Story()
    (chapter, rosa, _) =
      (story.add_chapter("One"), story.add_relative("Rosa"), story.add_relative("Tom"))
    since = checkpoint()
    for _ in 0..2 { story.release(story.write(chapter, "Rosa sang.", [rosa])) }

    expect letters_to("rosa", since).size == 1 and letters_to("tom", since).is_empty()
    wait(61m)
    story.release(story.write(chapter, "Rosa sang.", [rosa]))
    expect letters_to("rosa", since).map(letter => letter.contains("sang")) == [false, false]
  })
}

test "a release doesn't write again to someone who has declined" {
  play(() => {
    story = Story()
    (chapter, rosa) = (story.add_chapter("One"), story.add_relative("Rosa"))
    story.release(story.write(chapter, "Rosa sang.", [rosa]))
    joined("Rosa").send(Server.invitations.decline(story.id))
    wait(2h)
    since = checkpoint()
    story.release(story.write(chapter, "Rosa left.", [rosa]))
    expect letters_to("rosa", since).is_empty()
  })
}

test "releasing isn't agreeing" {
  play(() => {
    (story, song, rosa, _) = story_with_song()
    solo = story.write(song.chapter_id, "Rosa left.", [rosa.id])
    story.cora.send(story.releasing(solo, also_agree: false))
    story.reply(rosa, solo, :agreed)
    expect story.entry(solo).stage is :with_client
    story.cora.send(story.answering(solo, :agreed))
    expect story.entry(solo).stage is :printable
  })
}

test "the client can't agree to or release words or tags that they haven't seen" {
  play(() => {
    (story, song, rosa, _) = story_with_song()
    solo = story.write(song.chapter_id, "Rosa left.", [rosa.id])
    late_calls = [story.answering(solo, :agreed), story.releasing(solo)]
    both = copy story.entry(song).version.content.tagged
    _ = story.wren.send(
      each(story.revising(solo, "Rosa fled.", [rosa.id]), story.revising(solo, "Rosa left.", both))
    )
    for call in late_calls {
      expect story.cora.send(call) fails e and e.code == "changed_elsewhere"
    }
  })
}

test "removing an objector's tag needs the client's agreement, and they see the objection" {
  play(() => {
    (story, song, rosa, tom) = story_with_song()
    story.reply(rosa, song, :agreed)
    story.reply(tom, song, :wants_change("I never sang."))
    _ = story.wren.send(story.revising(song, "Rosa and Tom sang.", [rosa.id]))
    entry = story.entry(song)
    expect entry.stage is :with_client and entry.untagged.map(it => it.name) == ["Tom"]
    expect story.wren.send(story.removing(tom.id)) fails e and e.kind is :forbidden

    // The words are the same, so Rosa isn't asked twice.
    story.release(song)
    expect story.entry(song).stage is :printable

    story.cora.send(story.removing(tom.id))
    expect story.entry(song).untagged.is_empty()
    expect story.excerpts(tom) fails e and e.kind is :not_found
  })
}
