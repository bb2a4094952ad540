// These tests break each rule on purpose. The mutations never do, so nothing else would notice if a
// rule were weakened or removed.

// Only this module can build a State.
pub fn empty_state() -> State { State {} }

// Wren is writing memoir "m" for Cora. Rosa has joined it, Tom is invited, and Uma isn't yet.
// Rosa is tagged in a released passage and a held one, and Tom in another that's released.
fn sample_state() -> State {
  var db = State {}
  db.memoirs.put("m", Private("m", Memoir { title: "Salt" }))
  for (account_id, person_id) in [("wren", writer_id), ("cora", client_id), ("rosa", "rosa")] {
    db.seats.put((account_id, "m"), person_id)
    put_person(edit db, person_id, account_id, :accepted(account_id))
  }

  put_person(edit db, "tom", "tom", :sent)
  put_person(edit db, "uma", "uma", :unsent)
  for id in ["tom", "uma", "mal"] {
    db.accounts.put(id, Account { name: "Someone", email: "{id}@example.com" })
  }

  put_passage(edit db, "released", released)
  put_passage(edit db, "held", held)
  put_passage(edit db, "toms", Passage { ..released, tagged: ["tom"] })
  put_agreement(edit db, "released", client_id)
  db
}

const held = Passage { text: "Rosa sang.", tagged: ["rosa"] }
const released = Passage { ..held, is_released: true }

fn put_passage(edit db: State, id: Str, passage: Passage) {
  db.passages.put(("m", id), Private("m", passage))
}

fn put_agreement(
  edit db: State,
  id: Str,
  person_id: Str,
  text: Str = "Rosa sang.",
  revision: Int = 1,
) {
  reply = Reply { verdict: :agreed, text, revision, at: Moment.epoch() }
  db.replies.put(("m", id, person_id), Private("m", reply))
}

fn put_person(edit db: State, id: Str, mailbox: Str, invitation: persons.Invitation) {
  db.people.put(("m", id), Person { name: "Someone", email: "{mailbox}@example.com", invitation })
}

// The user is charged for whatever the edit adds.
fn is_allowed(user_id: Str, role: Int = 0, make_edit: fn(edit State)) -> Bool {
  before = sample_state()
  var after = copy before
  make_edit(edit after)
  after.bytes_stored.put(user_id, Int(growth(before, after)))
  keeps_rules(before, after, user_id, role)
}

fn keeps_rules(before: State, after: State, user_id: Str, role: Int = 0) -> Bool {
  var tx = saved_state.fake_tx(user_id, Moment.epoch(), role)
  saved_state.run_rules(before, after, edit tx)
  tx.broken_rule is none
}

test "only staff can change someone else's account" {
  expect is_allowed("tom", db => db.accounts.remove("tom"))
  expect not is_allowed("mal", db => db.accounts.remove("tom"))
  expect is_allowed("mal", roles.Role.staff.rank(), db => db.accounts.remove("tom"))
}

test "nobody gets into a memoir without an invitation" {
  expect is_allowed("tom", db => db.seats.put(("tom", "m"), "tom"))
  expect is_allowed("mal", db => db.seats.put(("mal", "new"), writer_id))
  expect not is_allowed("mal", db => db.seats.put(("mal", "m"), each("tom", writer_id, client_id)))
  expect not is_allowed("uma", db => db.seats.put(("uma", "m"), "uma"))
  expect not is_allowed("tom", db => db.seats.put(("mal", "m"), "tom"))
  expect not is_allowed("wren", db => db.seats.put(("wren", "m"), client_id))
}

test "only the writer and the client invite someone, and only that person answers" {
  user_id = each("wren", "cora", "rosa", "tom", "mal")
  is_host = user_id == "wren" or user_id == "cora"
  expect is_allowed(user_id, db => put_person(edit db, each("new", "uma"), "mal", :sent)) == is_host
  expect is_allowed(
    user_id,
    db => put_person(edit db, "tom", "tom", each(:declined, :accepted(user_id))),
  ) == (user_id == "tom")
}

test "a change with no caller can hold a letter or send it, and can't invite anyone" {
  (before, user_id) = (sample_state(), each("", "mal"))
  var held_up = copy before
  letter = persons.WaitingLetter { sender_id: "cora", since: Moment.epoch() }
  _ = held_up.people.update(("m", "tom"), tom => { tom.waiting_letter = letter })
  expect keeps_rules(before, held_up, user_id) == (user_id == "")
  expect keeps_rules(held_up, before, user_id) == (user_id == "")

  var invited = copy before
  redirect(edit invited, "uma", "uma")
  expect not keeps_rules(before, invited, user_id)
}

test "staff can drop a waiting letter, and do nothing else to a memoir's people" {
  (plain, staff) = (sample_state(), roles.Role.staff.rank())
  var held_up = copy plain, invited = copy plain
  letter = persons.WaitingLetter { sender_id: "cora", since: Moment.epoch() }
  _ = held_up.people.update(("m", "tom"), tom => { tom.waiting_letter = letter })
  redirect(edit invited, "uma", "uma")
  expect keeps_rules(held_up, plain, "mal", staff)
  expect not keeps_rules(plain, each(held_up, invited), "mal", staff)
}

// Either would be a first step toward handing their part to someone else.
test "an invitation isn't unsent, and someone who has joined keeps their account and address" {
  user_id = each("wren", "cora")
  expect not is_allowed(user_id, db => put_person(edit db, "tom", "tom", :unsent))
  expect not is_allowed(
    user_id,
    db => put_person(edit db, "rosa", "rosa", each(:sent, :accepted("mal"))),
  )
  expect not is_allowed(user_id, db => put_person(edit db, each("rosa", client_id), "mal", :sent))
  expect not is_allowed(user_id, db => put_person(edit db, client_id, "mal", :accepted("cora")))
  expect not is_allowed(user_id, db => db.people.remove(("m", each(writer_id, client_id))))
}

test "only the client can redirect or remove an invited relative" {
  expect is_allowed("cora", db => redirect(edit db, "tom", "mal"))
  expect is_allowed("wren", db => put_person(edit db, "uma", "mal", :unsent))
  expect not is_allowed("wren", db => redirect(edit db, "tom", "mal"))
  expect not is_allowed("wren", db => db.people.remove(("m", each("tom", "rosa"))))
}

fn redirect(edit db: State, id: Str, mailbox: Str) {
  _ = db.people.update(("m", id), person => person.invite_at("{mailbox}@example.com"))
}

// Tom's row has no history, like one from an early release.
test "where someone was first invited, and that they declined there, are never erased" {
  var before = sample_state()
  put_person(edit before, "tom", "tom", :declined)
  var moved = copy before
  redirect(edit moved, "tom", "mal")
  expect keeps_rules(before, moved, "cora")
  expect moved.people.get(("m", "tom"))?.history
    == persons.FirstInvitation { email: "tom@example.com", was_declined: true }

  var erased = copy moved
  forged: persons.FirstInvitation? = each(
    none,
    some(persons.FirstInvitation { email: "tom@example.com" }),
    some(persons.FirstInvitation { email: "uma@example.com", was_declined: true }),
  )
  _ = erased.people.update(("m", "tom"), tom => { tom.history = forged })
  expect not keeps_rules(each(before, moved), erased, "cora")
}

test "only the writer arranges a memoir" {
  renamed = Private("m", Memoir { title: "Pepper" })
  expect is_allowed("wren", db => db.memoirs.put("m", renamed))
  expect not is_allowed(each("cora", "rosa", "mal"), db => db.memoirs.put("m", renamed))
}

test "only the writer deletes a memoir, and only whole" {
  user_id = each("wren", "cora", "rosa", "mal")
  expect is_allowed(user_id, db => db.remove_memoir("m")) == (user_id == "wren")

  left = each(0..4)
  expect not is_allowed(user_id, db => {
    db.remove_memoir("m")
    match left {
      0 => put_person(edit db, "tom", "tom", :sent)
      1 => put_passage(edit db, "held", held)
      2 => put_request(edit db, "new", "rosa")
      else => put_agreement(edit db, "released", client_id)
    }
  })
}

test "only the writer adds, rewords, retags or deletes a passage" {
  user_id = each("wren", "cora", "rosa", "mal")
  revised = each(
    Passage { ..held, text: "Rosa hummed.", revision: 2 },
    Passage { ..held, tagged: [], revision: 2 },
  )
  is_writer = user_id == "wren"
  expect is_allowed(user_id, db => put_passage(edit db, "new", held)) == is_writer
  expect is_allowed(user_id, db => put_passage(edit db, "released", revised)) == is_writer
  expect is_allowed(user_id, db => db.passages.remove(("m", "held"))) == is_writer
}

test "only the client releases a passage or takes it back" {
  user_id = each("wren", "cora", "rosa", "mal")
  expect is_allowed(user_id, db => put_passage(edit db, "held", released)) == (user_id == "cora")
  expect is_allowed(user_id, db => put_passage(edit db, "released", held)) == (user_id == "cora")
  expect not is_allowed(user_id, db => put_passage(edit db, "new", released))
}

test "a passage that's reworded or retagged goes back to the client" {
  still_released = Passage { ..released, text: "Rosa hummed.", revision: 2 }
  expect not is_allowed("wren", db => put_passage(edit db, "released", still_released))
  expect not is_allowed("wren", db => put_passage(edit db, "held", Passage { ..held, tagged: [] }))
}

test "nobody replies for someone else, or to words that they haven't been shown" {
  expect is_allowed("rosa", db => put_agreement(edit db, "released", "rosa"))
  expect is_allowed("cora", db => put_agreement(edit db, "held", client_id))
  expect not is_allowed(
    each("wren", "cora", "mal"),
    db => put_agreement(edit db, "released", "rosa"),
  )
  expect not is_allowed("wren", db => put_agreement(edit db, "held", client_id))
  expect not is_allowed("rosa", db => put_agreement(edit db, each("held", "toms", "gone"), "rosa"))
  expect not is_allowed(
    "rosa",
    db => put_agreement(edit db, "released", "rosa", text: "Rosa hummed."),
  )
  expect not is_allowed("cora", db => put_agreement(edit db, "held", client_id, revision: 2))
}

test "a reply stays for as long as its passage does" {
  expect not is_allowed("wren", db => db.replies.remove(("m", "released", client_id)))
  expect is_allowed("wren", db => {
    db.passages.remove(("m", "released"))
    db.replies.remove(("m", "released", client_id))
  })
}

fn put_request(edit db: State, id: Str, person_id: Str) {
  requests: List<wording.Request> = [wording.Request { note: "No.", at: Moment.epoch() }]
  db.carried.put(("m", id, person_id), Private("m", Carried { requests, paid_by: "wren" }))
}

test "a request is only carried to a new passage, and only by the writer" {
  (user_id, id) = (each("wren", "cora", "rosa"), each("new", "held"))
  expect is_allowed(user_id, db => put_request(edit db, id, "rosa"))
    == (user_id == "wren" and id == "new")
}

test "a carried request stays until its author replies, and its room goes back to the writer" {
  var before = sample_state()
  put_request(edit before, "released", "rosa")
  var after = copy before
  after.carried.remove(("m", "released", "rosa"))
  (user_id, has_replied, refunded) = (each("wren", "rosa"), each(true, false), each("wren", "cora"))
  if has_replied { put_agreement(edit after, "released", "rosa") }
  after.bytes_stored.put(refunded, Int(growth(before, after)))
  expect keeps_rules(before, after, user_id)
    == (user_id == "rosa" and has_replied and refunded == "wren")
}

test "whatever is added counts toward its author's limit" {
  var before = sample_state()
  earlier = each(0, storage.max_bytes)
  before.bytes_stored.put("wren", earlier)
  var after = copy before
  match each(0..5) {
    0 => put_passage(edit after, "new", held)
    1 => put_passage(edit after, "held", Passage { ..held, text: "Rosa sang on.", revision: 2 })
    2 => put_person(edit after, "vic", "vic", :unsent)
    3 => put_request(edit after, "new", "rosa")
    else => after.put_memoir("m", Memoir {
      title: "Salt",
      chapters: [outline.Chapter { id: "c", title: "One" }],
    })
  }

  expect not keeps_rules(before, after, "wren")

  payer = each("wren", "cora")
  after.bytes_stored.put(
    payer,
    (before.bytes_stored.get(payer) else 0) + Int(growth(before, after)),
  )
  expect keeps_rules(before, after, "wren") == (payer == "wren" and earlier == 0)
}

test "someone else's total only falls by the relatives that they added" {
  var before = sample_state()
  _ = before.people.update(("m", "uma"), uma => { uma.added_by = "cora" })
  var after = copy before
  after.people.remove(("m", "uma"))
  refunded = each("cora", "rosa")
  after.bytes_stored.put(refunded, -storage.person_bytes)
  expect keeps_rules(before, after, "wren") == (refunded == "cora")
}

test "an account's count of letters for a day never falls, or passes 100" {
  (today, tomorrow) = (time.date(Moment.epoch()), time.date(Moment.epoch() + 24h))
  var before = sample_state()
  before.letter_counts.put("cora", LetterCount { day: today, count: 99 })
  var after = copy before
  (day, count) = (each(today, tomorrow), each(0, 100, 101))
  after.letter_counts.put("cora", LetterCount { day, count })
  expect keeps_rules(before, after, "cora") == (day == today and count == 100)

  after.letter_counts.remove("cora")
  expect not keeps_rules(before, after, "cora")
}
