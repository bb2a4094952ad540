import test_tabs { css }
import server/saved_state
import server/scenarios { Checkpoint, checkpoint, kill, set_peer, start, wait }
import ./account { joined, signed_in }
import ./helpers { Story, address }
import ./main { play }
import ./invitations
import ./memoirs
import ./people { id_of }
import ./progress

test "an account can send 100 letters a day, whatever others have sent" {
  var db = state.empty_state()
  db.people.put(("m", "rosa"), Person { name: "Rosa", email: "rosa@example.com" })
  for _ in 0..100 { send_as(edit db, "wren", 0s) }

  expect send_as(edit db, "wren", 24h - 1ms) fails e and e.message.contains("Try again tomorrow")
  send_as(edit db, "cora", 0s)
  send_as(edit db, "wren", 24h)
}

fn send_as(edit db: State, sender_id: Str, after: Duration) {
  var tx = saved_state.fake_tx(sender_id, Moment.epoch() + after)
  send(edit db, edit tx, "m", "rosa")
}

// ## A plain model

// Cora is the client of two memoirs, and Mal of one. Each has 120 relatives.
table Book | sender: Str {
  salt     | "cora"
  pepper   | "cora"
  other    | "mal"
}

type KinNumber = Int where 0 <= it < 120

// The server may be slow to take its turn, so time can pass without `catch_up`.
type Step =
  | release(Book, from: KinNumber)
  | remind(Book, KinNumber)
  | drop(Book, KinNumber)
  | next_day
  | catch_up

type Steps = List<Step> where it.size <= 15

// `queue` has the waiting letters, oldest first, and `sent` has today's.
data Post { queue: List<(Book, Int)> = [], sent: List<(Book, Int)> = [] }

fn Post.has_room(self, book: Book) -> Bool {
  (@queue + @sent).count(it => it.0.sender == book.sender) < 100
}

fn Post.catch_up(edit self) {
  for letter in replace(edit @queue, []) {
    is_full = @sent.count(it => it.0.sender == letter.0.sender) == 100
    if is_full { @queue.push(letter) } else { @sent.push(letter) }
  }
}

fn key_of(book: Book, kin: Int) -> (Text, Text) { (book.name, kin.zero_pad(3)) }

test "letters go and wait as a plain model says, even if the server's turn comes late" (
  steps: Steps,
) {
  set_time_limit(3m)
  var db = state.empty_state(), model = Post {}, now = Moment.epoch()
  relative = Person { name: "Kin", email: "kin@example.com" }
  for book in Book.all {
    for kin in 0..120 { db.people.put(key_of(book, kin), relative) }
  }

  for step in steps + [:next_day, :catch_up] {
    now += 1m
    match step {
      :release(book, from) => for kin in from..120 {
        var tx = saved_state.fake_tx(book.sender, now)
        send_or_hold(edit db, edit tx, book.name, key_of(book, kin).1)
        if model.queue.has((book, kin)) { continue }
        if model.has_room(book) {
          model.sent.push((book, kin))
        } else {
          model.queue.push((book, kin))
        }
      }
      :remind(book, kin) => {
        if model.queue.has((book, kin)) { continue }
        var tx = saved_state.fake_tx(book.sender, now)
        if model.has_room(book) {
          send(edit db, edit tx, book.name, key_of(book, kin).1)
          model.sent.push((book, kin))
        } else {
          expect send(edit db, edit tx, book.name, key_of(book, kin).1) fails _
        }
      }
      :drop(book, kin) => {
        db.people.put(key_of(book, kin), Person {
          ..relative,
          mailed_at: db.people.get(key_of(book, kin))?.mailed_at,
        })

        model.queue.retain(it => it != (book, kin))
      }
      :next_day => (now, model.sent) = (next_midnight(now), [])
      :catch_up => {
        for sender in ["cora", "mal"] {
          while db.letter_counts.get(sender)?.resumes_at is some(due) and due <= now + 1s {
            now = max(now, due)
            var tx = saved_state.fake_tx("", now)
            send_oldest(edit db, edit tx, sender)
          }
        }

        model.catch_up()
      }
    }

    rows = db.people.all().to_list()
    waiting = rows.filter(it => it.1.waiting_letter is not none).map(it => copy it.0)
    expect waiting == model.queue.map(it => key_of(it.0, it.1)).sorted()
    mailed_today = rows.filter(it => it.1.mailed_at is some(at) and time.date(at) == time.date(now))
    expect Set.of(mailed_today.map(it => copy it.0))
      == Set.of(model.sent.map(it => key_of(it.0, it.1)))
    for sender in ["cora", "mal"] {
      expect count_on(db, sender, time.date(now))
        == model.sent.count(it => it.0.sender == sender)
        <= 100
    }
  }
}

// ## Scenes

// Whom each mail was to, in the order that they were sent.
fn mailed(since: Checkpoint) -> List<Text> {
  wait(1m)
  since.outgoing_calls("MAIL").map(call => Text(call.text.cut(' ').1?.cut('@').0 else ""))
}

fn waiting_names(story: Story) -> List<Text> {
  awaited = story.cora.send(Server.progress.overview(story.id)).awaited
  awaited.filter(it => it.obstacle == :mail_waiting).map(it => Text(it.member.details.name))
}

test "mail beyond the limit waits, and goes oldest first on the days after"
    with scenarios, test_tabs {
  set_time_limit(3m)
  play(() => {
    story = Story()
    wait(1m)
    since = checkpoint()
    wedding = story.release_to_crowd(101)
    [left_over] = waiting_names(story) else panic("one should be waiting")
    expect mailed(since).size == 100 and not mailed(since).has(left_over)

    wait(2h)
    tab = story.cora.open_tab("/memoirs/{story.id}")
    expect tab.count(css(".obstacle", text: "Their email is waiting to be sent")) == 1
    expect tab.count(css(".awaited time")) == 100

    everyone = story.entry(wedding).version.content.tagged
    story.release(story.write(wedding.chapter_id, "Everyone left.", everyone))
    expect mailed(since).size == 100 and waiting_names(story).size == 101
    expect not tab.has_text(css(".awaited"), "Emailed") and tab.count(css(".awaited button")) == 0
    tab.close()

    kill()
    start([])
    wait(12h)
    expect mailed(since).size == 100
    wait(1h)  // It's now just after midnight.
    [last] = waiting_names(story) else panic("one should be waiting")
    expect mailed(since).size == 200 and mailed(since)[100] == left_over

    wait(24h)
    expect mailed(since)[200..] == [last] and waiting_names(story).is_empty()
    wait(48h)
    expect mailed(since).size == 201
  })
}

test "someone whose mail is waiting can accept, reply or decline, and other mail is refused"
    with scenarios {
  set_time_limit(3m)
  play(() => {
    story = Story()
    [ines, davi, uma, vic, tom] =
      ["Ines", "Davi", "Uma", "Vic", "Tom"].map(name => story.add_relative(name)) else never
    chapter = story.add_chapter("One")
    story.release(story.write(chapter, "Tom sang.", [copy tom]))
    wait(168h)
    story.release_to_crowd(100)
    song = story.write(chapter, "We sang.", [copy ines, copy davi, copy uma, copy vic])
    story.release(song)

    story.reply(story.bring_in(ines), song, :agreed)
    joined("Davi").send(Server.invitations.decline(story.id))
    _ = story.cora.send(story.readdressing(uma, "una"))
    expect story.wren.send(Server.progress.remind(story.id, uma)) fails e
      and e.message == "An email to Uma is already waiting to be sent."
    _ = story.wren.send(story.revising(song, "We sang.", [ines, davi, uma]))
    story.cora.send(story.removing(vic))

    refusals = [
      story.cora.post_call(Server.progress.remind(story.id, tom)),
      story.cora.post_call(story.readdressing(tom, "thomas")),
      story.cora.post_call(Server.memoirs.start("Mine", "Mal", address("mal"))),
    ]

    for reply in refusals {
      expect reply.status() == 400 and reply.contains("Try again tomorrow")
    }

    // The server is down at midnight.
    wait(1m)
    since = checkpoint()
    kill()
    wait(24h)
    start([])
    expect mailed(since).sorted() == ["ines", "una"]
  })
}

test "deleting a memoir drops its waiting mail, and neither frees today's limit nor stops another's"
    with scenarios {
  set_time_limit(3m)
  play(() => {
    story = Story()
    sequel = story.sequel("Pepper")
    story.release_to_crowd(101)
    wait(1m)
    since = checkpoint()
    sequel.release(sequel.write(sequel.add_chapter("One"), "Rosa sang.", [
      sequel.add_relative("Rosa"),
    ]))
    story.wren.send(Server.memoirs.delete(story.id, "Salt and Oranges"))
    sequel.release(sequel.write(sequel.add_chapter("Two"), "Tom sang.", [
      sequel.add_relative("Tom"),
    ]))
    expect mailed(since).is_empty()
    wait(48h)
    expect mailed(since).sorted() == ["rosa", "tom"]
  })
}

test "mail that the relay didn't take by midnight counts toward the day that it goes"
    with scenarios {
  set_time_limit(3m)
  play(() => {
    story = Story()
    wait(14h)
    set_peer("smtp", :down)
    since = checkpoint()
    story.release_to_crowd(130)
    wait(2h)
    set_peer("smtp", :ok)
    wait(2h)
    expect mailed(since).size == 100 and waiting_names(story).size == 30
    wait(24h)
    expect mailed(since).sorted() == List.filled_by(130, i => Text("kin{i}")).sorted()
  })
}

test "disabling an account drops its waiting mail for good, and nobody else's" with scenarios {
  set_time_limit(3m)
  play(() => {
    (story, admin) = (Story(), signed_in("admin"))
    id = story.cora.send(Server.memoirs.start("Wren's Own", "Wren", address("wren")))
    story.wren.send(Server.invitations.accept(id))
    wrens = Story { id, wren: story.cora, cora: story.wren }
    story.release_to_crowd(100)
    wrens.release_to_crowd(100)
    expect waiting_names(story).size == 1
    wrens_waiting = waiting_names(wrens)

    wait(1m)
    since = checkpoint()
    admin.send(Server.people.set_disabled(id_of(admin, "Cora"), true))
    awaited = story.wren.send(Server.progress.overview(story.id)).awaited
    expect awaited.filter(it => it.mailed_at is none).map(it => it.obstacle) == [some(:daily_limit)]
    expect not awaited.any(it => it.obstacle == :mail_waiting)

    admin.send(Server.people.set_disabled(id_of(admin, "Cora"), false))
    wait(72h)
    expect wrens_waiting.size == 1 and mailed(since) == wrens_waiting
  })
}

test "a disabled account's mail that misses its day is dropped too" with scenarios {
  set_time_limit(3m)
  play(() => {
    (story, admin) = (Story(), signed_in("admin"))
    wait(14h)
    set_peer("smtp", :down)
    since = checkpoint()
    story.release_to_crowd(2)
    admin.send(Server.people.set_disabled(id_of(admin, "Cora"), true))
    wait(2h)
    set_peer("smtp", :ok)
    admin.send(Server.people.set_disabled(id_of(admin, "Cora"), false))
    wait(48h)
    expect mailed(since).is_empty()
  })
}
