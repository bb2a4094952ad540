// The mail that invites someone to a memoir, or tells them that passages are waiting. It never
// quotes the memoir.
import calls
import error
import json { Json }
import smtp
import time
import server/backend { Tx }
import server/jobs
import server/mail
import ./mail_settings
import ./saved/persons { LetterCount, Person, WaitingLetter, client_id, writer_id }
import ./state { database, State }

// Anyone can start a memoir, so this limits how much mail they can have us send to strangers.
const max_letters_a_day = 100

pub const limit_reached = "You've sent as much email as we allow in a day. Try again tomorrow."

// Early releases didn't record the sender.
data Letter { memoir_id: Text, person_id: Text, sender_id: Text? = none }
Letter is Json { is_saved = true }

data Outbox {}

Outbox is jobs.Queue {
  name = "letters"
  Value = Letter
}

// Sends a letter, which is an invitation if they haven't joined, and fails at the day's limit. If
// one is waiting for them already, that serves.
pub fn send(edit db: State, edit tx: Tx, memoir_id: Str, person_id: Str) {
  if db.people.get((memoir_id, person_id))?.waiting_letter is none
      and not has_room(db, tx.user_id, tx.now) {
    fail calls.invalid(limit_reached)
  }

  send_or_hold(edit db, edit tx, memoir_id, person_id)
}

// Like `send`, but at the limit the letter waits for a later day. Their invitation is open at once.
pub fn send_or_hold(edit db: State, edit tx: Tx, memoir_id: Str, person_id: Str) {
  var person = db.people.get((memoir_id, person_id)) else panic("the caller has found them")
  person.invite_at(copy person.email)
  sender_id = copy tx.user_id
  if person.waiting_letter is none {
    if has_room(db, sender_id, tx.now) {
      post(edit db, edit tx, sender_id, memoir_id, person_id)
      person.mailed_at = tx.now
    } else {
      person.waiting_letter = WaitingLetter { sender_id, since: tx.now }
      set_resumption(edit db, sender_id, tx.now)
    }
  }

  db.people.put((memoir_id, person_id), person)
}

// Letters that are waiting have first call on the day's limit, even before their turn has come.
pub fn has_room(db: State, sender_id: Str, now: Moment) -> Bool {
  waiting = db.people.all_by(it => it.waiting_letter).under(sender_id).count()
  count_on(db, sender_id, time.date(now)) + waiting < max_letters_a_day
}

fn count_on(db: State, sender_id: Str, day: time.Date) -> Int {
  if db.letter_counts.get(sender_id) is some(last) and last.day == day { last.count } else { 0 }
}

// Every letter leaves through here (main.stet), so each is counted.
fn post(edit db: State, edit tx: Tx, sender_id: Str, memoir_id: Str, person_id: Str) {
  proved require count_on(db, sender_id, time.date(tx.now)) < max_letters_a_day
  spec earlier = (old db).letter_counts.row(sender_id)
  claim db.letter_counts.row(sender_id) is some(letters)
    and letters.day == time.date(tx.now)
    and letters.count
      == 1 + if earlier is some(it) and it.day == letters.day { it.count } else { 0 }

  day = time.date(tx.now)
  resumes_at = db.letter_counts.get(sender_id)?.resumes_at
  db.letter_counts.put(sender_id, LetterCount {
    day,
    count: count_on(db, sender_id, day) + 1,
    resumes_at,
  })

  Outbox {}.add(edit tx, memoir_id, Letter { memoir_id, person_id, sender_id })
}

// Runs until the server stops.
pub fn send_waiting_each_day() {
  jobs.when_due(database, db => db.letter_counts.times(it => it.resumes), send_oldest)
}

// Their invitations stay open, and they can be reminded.
pub fn drop_waiting(edit db: State, sender_id: Str) {
  claim has_only_dropped_mail(old db, db)

  for key in db.people.all_by(it => it.waiting_letter).under(sender_id).keys() {
    _ = db.people.update(key, person => { person.waiting_letter = none })
  }
}

spec fn has_only_dropped_mail(before: State, after: State) -> Bool {
  every key: (Text, Text) {
    identical(after.people.row(key), before.people.row(key))
      or (before.people.row(key) is some(earlier)
        and after.people.row(key) == Person { ..earlier, waiting_letter: none })
  }
}

// This sends one at a time, since the outbox takes a batch in any order.
fn send_oldest(edit db: State, edit tx: Tx, sender_id: Str) {
  // A letter that missed its day can begin to wait after its sender was disabled.
  if tx.members.get(sender_id)?.disabled == true {
    drop_waiting(edit db, sender_id)
    return set_resumption(edit db, sender_id, none)
  }

  [key] = db.people.all_by(it => it.waiting_letter).under(sender_id).limit(1).keys()
    else return set_resumption(edit db, sender_id, none)

  if count_on(db, sender_id, time.date(tx.now)) >= max_letters_a_day {
    return set_resumption(edit db, sender_id, next_midnight(tx.now))
  }

  person = db.people.get(key) else panic("the index has found them")
  db.people.put(key, Person { ..person, mailed_at: tx.now, waiting_letter: none })
  post(edit db, edit tx, sender_id, key.0, key.1)
  set_resumption(edit db, sender_id, tx.now + 100ms)
}

fn set_resumption(edit db: State, sender_id: Str, at: Moment?) {
  letters =
    db.letter_counts.get(sender_id) else panic("only an account that has sent mail has any waiting")
  db.letter_counts.put(sender_id, LetterCount { ..letters, resumes_at: at })
}

pub fn next_midnight(now: Moment) -> Moment { time.date(now).start_of_day() + 24h }

// A letter that the relay is already taking may still arrive.
pub fn cancel_all(edit tx: Tx, memoir_id: Str) { Outbox {}.remove_for(edit tx, memoir_id) }

// Whether people's rows differ only by what `send_or_hold` does in this memoir.
pub spec fn has_only_mailed(before: State, after: State, memoir_id: Str) -> Bool {
  every key: (Text, Text) {
    identical(after.people.row(key), before.people.row(key))
      or (key.0 == memoir_id
        and before.people.row(key) is some(earlier)
        and after.people.row(key) is some(person)
        and person.name == earlier.name
        and person.email == earlier.email
        and person.invitation == if earlier.has_joined() { earlier.invitation } else { :sent })
  }
}

// Runs until the server stops.
pub fn deliver_all() {
  Outbox {}.run(database, :one_peer, deliver_on_its_day, hold_if_late)
}

type Delivery = done | late(WaitingLetter)

// A letter was counted on the day that it was posted. If the relay or this server was down until a
// later one, sending it as it is could take that day over the limit.
fn deliver_on_its_day(job: jobs.Job<Letter>) -> Delivery {
  if job.value.sender_id is some(sender_id) and time.date(job.added_at) < time.date(Clock.now()) {
    return :late(WaitingLetter { sender_id, since: job.added_at })
  }

  deliver(job.value)
  :done
}

fn hold_if_late(edit db: State, edit tx: Tx, letter: Letter, delivery: Delivery) {
  :late(waiting) = delivery else return
  key = (letter.memoir_id, letter.person_id)
  person = db.people.get(key) else return
  if person.invitation is :declined or person.waiting_letter is not none { return }

  set_resumption(edit db, waiting.sender_id, tx.now)
  db.people.put(key, Person { ..person, waiting_letter: waiting })
}

fn deliver(letter: Letter) {
  message = compose(database.state(), letter) else return
  address = smtp.Address.parse(message.to) else fail jobs.give_up(error.other("bad address"))
  mailer = mail_settings.mailer()
  email = smtp.Mail {
    sender: smtp.Mailbox { name: "Am I in Your Memoir", address: mailer.sender },
    to: [smtp.Mailbox { name: "", address }],
    subject: message.subject,
    text: "{message.text}\n\n{mail_settings.site_url()}\n",
  }

  jobs.require_sent(mail.try_send_smtp(mailer.relay, "", email))
}

data Message { to: Text, subject: Text, text: Text }

// Returns none if the person has been removed since the letter was queued.
fn compose(db: State, letter: Letter) -> Message? {
  person = try db.people.get((letter.memoir_id, letter.person_id))
  writer = try db.people.get((letter.memoir_id, writer_id))
  client = try db.people.get((letter.memoir_id, client_id))
  news = if letter.person_id == client_id {
    "{writer.name} is writing your memoir, and would like you to read what's there."
  } else {
    "{client.name} is making a memoir, and would like you to check the passages that mention you."
  }

  subject = if person.has_joined() {
    "Passages are waiting for you"
  } else {
    "You're invited to read a memoir"
  }

  Message { to: person.email, subject, text: "Dear {person.name},\n\n{news}\n\n{way_in(person)}" }
}

fn way_in(person: Person) -> Text {
  if person.has_joined() { return "Sign in to read and reply:" }
  "Sign in as {person.email}, or create an account with that address:"
}
