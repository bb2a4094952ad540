// Calls that the page never offers, and people who act at once.
import tasks
import test_tabs
import server/scenarios { kill, start }
import ./account { signed_in }
import ./helpers { story_with_song }
import ./main { play }
import ./manuscript
import ./progress
import ./book
import ./family
import ./chapters

with scenarios

test "neither a relative nor the site's admin can read or change the whole memoir" {
  play(() => {
    (story, song, rosa, _) = story_with_song()
    for (user, status) in [(copy rosa.user, 403), (signed_in("admin"), 404)] {
      replies = [
        user.post_call(Server.manuscript.chapter(story.id, song.chapter_id)),
        user.post_call(Server.progress.overview(story.id)),
        user.post_call(Server.book.today(story.id)),
        user.post_call(Server.family.list(story.id)),
        user.post_call(Server.chapters.list(story.id)),
        user.post_call(story.answering(song, :agreed)),
        user.post_call(story.revising(song, "Mine.", [])),
        user.post_call(story.deleting(song)),
      ]

      for reply in replies { expect reply.status() == status }
    }

    expect story.wren.send(story.answering(song, :agreed)) fails e and e.kind is :forbidden
    expect story.cora.send(story.deleting(song)) fails e and e.kind is :forbidden
  })
}

// access.tests can't try a release as these people, since it takes one to invite a relative.
test "only the client releases a passage, and a removed relative can do nothing" {
  play(() => {
    (story, song, rosa, tom) = story_with_song()
    toms_yes = story.replying(tom, song, :agreed)
    _ = story.wren.send(story.revising(song, "Rosa and Tom sang.", [rosa.id]))
    story.cora.send(story.removing(tom.id))
    for user in [copy story.wren, copy rosa.user] {
      expect user.send(story.releasing(song)) fails e and e.kind is :forbidden
    }

    replies = [
      tom.user.post_call(story.releasing(song)),
      tom.user.post_call(story.revising(song, "Mine.", [])),
      tom.user.post_call(story.deleting(song)),
      tom.user.post_call(toms_yes),
    ]

    for reply in replies { expect reply.status() == 404 }
  })
}

test "two relatives agree at once, and both replies outlast a restart" {
  play(() => {
    (story, song, rosa, tom) = story_with_song()
    relatives = [rosa, tom]
    agreeing = relatives.map(it => story.replying(it, song, :agreed))
    replies = tasks.map_index(2, i => relatives[i].user.post_call(agreeing[i]))
    expect replies.all(reply => reply.status() == 200)
    kill()
    start([])
    expect story.entry(song).stage is :printable
  })
}

test "an agreement is saved even if the network loses a message" with test_tabs {
  play(() => {
    (story, _, rosa, _) = story_with_song()
    tab = rosa.user.open_tab("/reading/{story.id}")
    tab.set_network(each(:lost_request(1), :lost_reply(1)))
    tab.click("I agree to passage 1")
    scenarios.wait(45s)
    expect tab.is_visible("You agreed to this.")
  })
}
