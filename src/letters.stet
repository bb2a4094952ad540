// The mail that invites someone to a memoir, or tells them that passages are waiting. It never
// quotes the memoir.
import calls
import error
import json { Json }
import smtp
import time
import server/backend { Tx }
import server/jobs
import server/mail
import ./mail_settings
import ./saved/persons { LetterCount, Person, client_id, writer_id }
import ./state { database, State }

// Anyone can start a memoir, so this limits how much mail they can have us send to strangers.
const max_letters_a_day = 100

data Letter { memoir_id: Text, person_id: Text }
Letter is Json { is_saved = true }

data Outbox {}

Outbox is jobs.Queue {
  name = "letters"
  Value = Letter
}

// Queues a letter, which is an invitation if they haven't joined.
pub fn send(edit db: State, edit tx: Tx, memoir_id: Str, person_id: Str) {
  var person = db.people.get((memoir_id, person_id)) else panic("the caller has found them")
  person.invite_at(copy person.email)
  person.mailed_at = tx.now
  db.people.put((memoir_id, person_id), person)

  count_letter(edit db, tx.user_id, time.date(tx.now))
  Outbox {}.add(edit tx, memoir_id, Letter { memoir_id, person_id })
}

// A letter that the relay is already taking may still arrive.
pub fn cancel_all(edit tx: Tx, memoir_id: Str) { Outbox {}.remove_for(edit tx, memoir_id) }

// Whether people's rows differ only by what `send` does in this memoir.
pub spec fn has_only_mailed(before: State, after: State, memoir_id: Str) -> Bool {
  every key: (Text, Text) {
    identical(after.people.row(key), before.people.row(key))
      or (key.0 == memoir_id
        and before.people.row(key) is some(earlier)
        and after.people.row(key) is some(person)
        and person.name == earlier.name
        and person.email == earlier.email
        and person.invitation == if earlier.has_joined() { earlier.invitation } else { :sent })
  }
}

fn count_letter(edit db: State, user_id: Str, today: time.Date) {
  sent = if db.letter_counts.get(user_id) is some(last) and last.day == today {
    last.count
  } else {
    0
  }

  if sent >= max_letters_a_day {
    fail calls.invalid("You've sent as much email as we allow in a day. Try again tomorrow.")
  }

  db.letter_counts.put(user_id, LetterCount { day: today, count: sent + 1 })
}

// Runs until the server stops.
pub fn deliver_all() {
  Outbox {}.run_calls(database, :one_peer, job => deliver(job.value))
}

fn deliver(letter: Letter) {
  message = compose(database.state(), letter) else return
  address = smtp.Address.parse(message.to) else fail jobs.give_up(error.other("bad address"))
  mailer = mail_settings.mailer()
  email = smtp.Mail {
    sender: smtp.Mailbox { name: "Am I in Your Memoir", address: mailer.sender },
    to: [smtp.Mailbox { name: "", address }],
    subject: message.subject,
    text: "{message.text}\n\n{mail_settings.site_url()}\n",
  }

  jobs.require_sent(mail.try_send_smtp(mailer.relay, "", email))
}

data Message { to: Text, subject: Text, text: Text }

// Returns none if the person has been removed since the letter was queued.
fn compose(db: State, letter: Letter) -> Message? {
  person = try db.people.get((letter.memoir_id, letter.person_id))
  writer = try db.people.get((letter.memoir_id, writer_id))
  client = try db.people.get((letter.memoir_id, client_id))
  news = if letter.person_id == client_id {
    "{writer.name} is writing your memoir, and would like you to read what's there."
  } else {
    "{client.name} is making a memoir, and would like you to check the passages that mention you."
  }

  subject = if person.has_joined() {
    "Passages are waiting for you"
  } else {
    "You're invited to read a memoir"
  }

  Message { to: person.email, subject, text: "Dear {person.name},\n\n{news}\n\n{way_in(person)}" }
}

fn way_in(person: Person) -> Text {
  if person.has_joined() { return "Sign in to read and reply:" }
  "Sign in as {person.email}, or create an account with that address:"
}
