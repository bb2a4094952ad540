// These tests break each rule on purpose. The mutations never do, so nothing else would notice if a
// rule were weakened or removed.

// Wren is writing memoir "m" for Cora. Rosa has joined it, Tom is invited, and Uma isn't yet.
fn sample_state() -> State {
  var db = State {}
  db.memoirs.put("m", Private("m", Memoir { title: "Salt" }))
  for (account_id, person_id) in [("wren", writer_id), ("cora", client_id), ("rosa", "rosa")] {
    db.seats.put((account_id, "m"), person_id)
    put_person(edit db, person_id, account_id, :accepted(account_id))
  }

  put_person(edit db, "tom", "tom", :sent)
  put_person(edit db, "uma", "uma", :unsent)
  for id in ["tom", "uma", "mal"] {
    db.accounts.put(id, Account { name: "Someone", email: "{id}@example.com" })
  }

  db
}

fn put_person(edit db: State, id: Str, mailbox: Str, invitation: persons.Invitation) {
  db.people.put(("m", id), Person { name: "Someone", email: "{mailbox}@example.com", invitation })
}

fn is_allowed(user_id: Str, role: Int = 0, make_edit: fn(edit State)) -> Bool {
  before = sample_state()
  var after = copy before, tx = saved_state.fake_tx(user_id, Moment.epoch(), role)
  make_edit(edit after)
  saved_state.run_rules(before, after, edit tx)
  tx.broken_rule is none
}

test "only staff can change someone else's account" {
  expect is_allowed("tom", db => db.accounts.remove("tom"))
  expect not is_allowed("mal", db => db.accounts.remove("tom"))
  expect is_allowed("mal", roles.Role.staff.rank(), db => db.accounts.remove("tom"))
}

test "nobody gets into a memoir without an invitation" {
  expect is_allowed("tom", db => db.seats.put(("tom", "m"), "tom"))
  expect is_allowed("mal", db => db.seats.put(("mal", "new"), writer_id))
  expect not is_allowed("mal", db => db.seats.put(("mal", "m"), each("tom", writer_id, client_id)))
  expect not is_allowed("uma", db => db.seats.put(("uma", "m"), "uma"))
  expect not is_allowed("tom", db => db.seats.put(("mal", "m"), "tom"))
  expect not is_allowed("wren", db => db.seats.put(("wren", "m"), client_id))
}

test "only the client can redirect or remove an invited relative" {
  expect is_allowed("cora", db => put_person(edit db, "tom", "mal", :sent))
  expect is_allowed("wren", db => put_person(edit db, "uma", "mal", :unsent))
  expect not is_allowed("wren", db => put_person(edit db, "tom", "mal", :sent))
  expect not is_allowed("wren", db => db.people.remove(("m", each("tom", "rosa"))))
}

test "only the writer arranges a memoir" {
  renamed = Private("m", Memoir { title: "Pepper" })
  expect is_allowed("wren", db => db.memoirs.put("m", renamed))
  expect not is_allowed(each("cora", "rosa", "mal"), db => db.memoirs.put("m", renamed))
}
