import calls { Edit }
import server/access_test { Customer }
import server/request_search
import server/scenarios { anonymous, wait }
import server/two_worlds
import ./account { joined, signed_in }
import ./helpers { Relative, Story, address }
import ./main { play }
import ./passages { Content }
import ./people { invited }
import ./saved/outline { Place, Title }
import ./chapters
import ./decisions
import ./invitations
import ./memoirs
import ./progress

// This fails if a user can see or change what's another's, or use what's only for staff. It finds
// each export by itself.
test "each route keeps users apart" with scenarios {
  set_time_limit(5m)
  access_test.run(play, set_up_users, [
    :shared("/_calls/account/join"),
    :shared("/_calls/reset/*"),
  ])
}

// The test above lets a `:shared` route send anything. This one plays a scene twice, changing only
// a secret, and fails if any route then sends an outsider something different. Copy it for each
// thing that your app hides, such as a private title or a bid.
test "only staff can tell what a member's email address is" with scenarios {
  set_time_limit(5m)
  two_worlds.run(play, worlds => {
    (admin, (bo, _)) = (signed_in("admin"), invited("bo"))
    _ = worlds.secretly_either(
      owner: admin,
      outsiders: [bo, anonymous()],
      () => admin.post_call(Server.people.invite("Ann", "ann@example.com", :member)),
      () => admin.post_call(Server.people.invite("Ann", "amy@example.com", :member)),
    )
  })
}

// The proofs say nothing of a call that panics. This looks for one, with the same set-up. Each
// seed takes about a minute, so it tries eight of the 128. Fewer may never save a relative's reply.
test "no request panics or breaks a rule" with scenarios {
  set_time_limit(10m)
  request_search.run(play, each(0, 1, 2, 3, 4, 5, 6, 7), set_up_users)
}

// List what a lower role may use after `except`, so that a route that's added later is refused too.
const only_for_admins = """
  /_calls/people/* except /_calls/people/list /_calls/people/invite /_calls/people/withdraw
  /_calls/people/set_disabled
  """

// These need no part in a memoir.
const open_to_all = """
  /_calls/account/* /_calls/reset/* /_calls/session /_calls/sign_out /_calls/invitations/*
  /_calls/memoirs/mine /_calls/memoirs/start
  """

const not_for_relatives = "/_calls/* except /_calls/reading/* {open_to_all}"
const not_for_staff = "/_calls/* except /_calls/people/* {open_to_all}"
const not_for_writers = "/_calls/decisions/* /_calls/rest/* /_calls/reading/answer"

const not_for_clients = """
  /_calls/passages/* /_calls/chapters/* /_calls/reading/answer /_calls/memoirs/delete
  /_calls/memoirs/rename /_calls/reshaping/* except /_calls/chapters/list
  """

// This is called for each of two memoirs, on one server. If the test can't make an export work, it
// prints a line to add here, and a release waits for that.
fn set_up_users(name: Str) -> Customer {
  (signed_out, admin) = (joined("old-{name}"), signed_in("admin"))
  expect signed_out.post("/_calls/sign_out", "").status() == 204
  ((clerk, _), (leaver, leaver_id)) =
    (invited("clerk-{name}", :staff), invited("left-{name}", :staff))

  (wren, cora) = (joined("wren-{name}"), joined("cora-{name}"))
  id = wren.send(Server.memoirs.start("Salt {name}", "cora-{name}", address("cora-{name}")))
  cora.send(Server.invitations.accept(id))
  story = Story { id, wren, cora }

  // A release invites the relatives. Uma's invitation stays open, and so does one to the writer.
  [rosa_id, tom_id, uma_id, left_id] =
    ["rosa", "tom", "uma", "left"].map(it => story.add_relative("{it}-{name}")) else never
  home = story.add_chapter("Home {name}")
  meal = story.write(home, "We ate {name}.", [rosa_id, uma_id, left_id])
  story.release(meal)
  toms = story.write(home, "Tom came {name}.", [tom_id])
  story.release(toms)
  joined("uma-{name}").send(Server.account.change_password("a-password", "a-password"))
  (rosa, tom, uma) = (story.bring_in(rosa_id), story.bring_in(tom_id), signed_in("uma-{name}"))
  leaver.send(Server.invitations.accept(id))
  _ = uma.send(Server.memoirs.start("Pepper {name}", "wren-{name}", address("wren-{name}")))

  // The test only tries a role on a call that's sent after that client's last. So each role has a
  // second session, which stays idle.
  [idle_wren, idle_cora, idle_rosa] =
    ["wren", "cora", "rosa"].map(it => signed_in("{it}-{name}")) else never
  removing_tom = cora.new_call(story.removing(tom_id))
  wren.send(story.deleting(toms))
  change_everything(story, name, rosa)

  // The search seldom manages to replay a reply that many earlier steps lead up to.
  story.reply(rosa, meal, :agreed)
  Customer {
    people: [wren, cora, rosa.user, uma],
    staff: [copy admin, copy clerk],
    staff_only: ["/_calls/people/*"],
    refused: [
      (signed_out, "/_calls/account/my_name"),
      (copy clerk, only_for_admins),
      (clerk, not_for_staff),
      (copy admin, not_for_staff),
      (idle_wren, not_for_writers),
      (idle_cora, not_for_clients),
      (idle_rosa, not_for_relatives),
    ],
    leavers: [
      (leaver, admin.new_call(Server.people.set_disabled(leaver_id, true))),
      (tom.user, removing_tom),
    ],
  }
}

// Most of these only work once, so the test has the others try each before it's sent.
fn change_everything(story: Story, name: Str, rosa: Relative) {
  spare =
    story.wren.send(Server.memoirs.start("Spare {name}", "cora-{name}", address("cora-{name}")))
  story.cora.send(Server.invitations.accept(spare))
  story.wren.send(Server.memoirs.delete(spare, "Spare {name}"))
  unwanted =
    story.wren.send(Server.memoirs.start("Stray {name}", "cora-{name}", address("cora-{name}")))
  story.cora.send(Server.invitations.decline(unwanted))

  _ = story.wren.send(
    Server.memoirs.rename(story.id, Edit<Title>.of("Salt {name}", "Oranges {name}"))
  )

  vic_id = story.add_relative("vic-{name}")
  _ = story.wren.send(story.readdressing(vic_id, "victor-{name}"))
  story.wren.send(story.removing(vic_id))

  chapter = story.add_chapter("Port {name}")
  renaming = Edit<Title>.of("Port {name}", "Harbor {name}")
  _ = story.wren.send(Server.chapters.rename(story.id, chapter, renaming))
  story.wren.send(Server.chapters.move(story.id, chapter, none))
  story.wren.send(Server.chapters.delete(story.id, story.add_chapter("Empty {name}")))

  song = story.write(chapter, "We hummed {name}.", [rosa.id])
  anchor = story.write(chapter, "We met {name}.", [])
  for place in [Place.start, :after(anchor.id), :end] {
    _ = story.wren.send(story.pasting(chapter, place, "We rowed {name}.\nWe swam {name}."))
    _ = story.wren.send(
      Server.passages.add(story.id, chapter, Content { text: "We slept {name}." }, place: place)
    )
    story.wren.send(story.moving(song, chapter, place))
  }

  _ = story.cora.send(story.agreeing_to(chapter, [anchor]))
  story.reword(song, "We sang {name}.")
  story.cora.send(story.releasing(song, also_agree: false))
  story.cora.send(Server.decisions.take_back(story.id, song.id))
  story.cora.send(story.answering(song, :agreed))
  story.release(song)
  wait(25h)
  story.cora.send(Server.progress.remind(story.id, rosa.id))
  story.reply(rosa, song, :agreed)

  dive = story.write(chapter, "We dived {name}. We rose {name}.", [])
  (down, up) = story.split(dive, "We dived {name}.")
  _ = story.join(down, up)
}
