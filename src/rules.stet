// The rules that every change has to follow. Each compares the State before and after the change,
// which was made by `user_id`. They share no code with access.stet, so one slip can't get past
// both.
part of state

fn State.is_seated_as(self, user_id: Str, memoir_id: Str, person_id: Str) -> Bool {
  @seats.get((user_id, memoir_id)) is some(seat) and seat == person_id
}

// A seat goes to whoever starts a new memoir, or to the owner of an address that's been invited.
fn only_invited_enter(before: State, after: State, user_id: Str) -> Bool {
  after.seats.all_changes(before.seats, ((account_id, memoir_id), old_seat, new_seat) => {
    person_id = new_seat else return true
    is_starting = person_id == writer_id and not before.memoirs.has(memoir_id)
    is_invited = before.people.get((memoir_id, person_id)) is some(person)
      and person.invitation is :sent
      and before.accounts.get(user_id)?.email == person.email

    account_id == user_id and old_seat is none and (is_starting or is_invited)
  })
}

// Otherwise an outsider could invite themselves, or be given the part of someone who has joined.
fn only_hosts_invite(before: State, after: State, user_id: Str, is_staff: Bool) -> Bool {
  after.people.all_changes(before.people, ((memoir_id, person_id), old_person, new_person) => {
    is_host = before.is_seated_as(user_id, memoir_id, writer_id)
      or before.is_seated_as(user_id, memoir_id, client_id)
    person = new_person
      else return is_host
        and (persons.role_of(person_id) is :relative or not after.memoirs.has(memoir_id))
    earlier = old_person
      else return not before.memoirs.has(memoir_id) or (is_host and not person.has_joined())
    is_addressee =
      earlier.invitation is :sent and before.accounts.get(user_id)?.email == earlier.email
    is_answer = person == Person { ..earlier, invitation: :accepted(user_id) }
      or person == Person { ..earlier, invitation: :declined, waiting_letter: none }
    if is_addressee and is_answer { return true }

    // A letter that's waiting goes by itself, and one that missed its day waits again.
    is_mail_moving = if earlier.waiting_letter is none {
      person == Person { ..earlier, waiting_letter: person.waiting_letter }
    } else {
      person == Person { ..earlier, mailed_at: person.mailed_at, waiting_letter: none }
    }

    if is_mail_moving and user_id == "" { return true }

    // Disabling an account drops its waiting mail.
    if is_staff and person == Person { ..earlier, waiting_letter: none } { return true }

    is_host
      and if earlier.has_joined() {
        person.invitation == earlier.invitation and person.email == earlier.email
      } else {
        person.invitation == earlier.invitation or person.invitation is :sent
      }
  })
}

// Otherwise the writer could send released passages to a new address, or hide an objection.
fn only_client_replaces(before: State, after: State, user_id: Str) -> Bool {
  after.people.all_changes(before.people, ((memoir_id, person_id), old_person, new_person) => {
    person = old_person else return true
    is_invited_relative =
      persons.role_of(person_id) is :relative and person.invitation is not :unsent
    is_replaced = new_person?.email != person.email and after.memoirs.has(memoir_id)
    not (is_invited_relative and is_replaced) or before.is_seated_as(user_id, memoir_id, client_id)
  })
}

// Otherwise the client could move a relative's invitation, and answer in their name unnoticed.
fn first_invitations_stay(before: State, after: State) -> Bool {
  after.people.all_changes(before.people, (_, old_person, new_person) => {
    person = new_person else return true
    was = old_person?.first_invitation()
    now = person.first_invitation() else return was is none and person.invitation is :unsent
    declines_there = person.invitation is :declined and person.email == now.email
    now.email == (was?.email else person.email)
      and now.was_declined == (was?.was_declined == true or declines_there)
  })
}

fn only_writer_arranges(before: State, after: State, user_id: Str) -> Bool {
  after.memoirs.all_changes(before.memoirs, (memoir_id, old_memoir, _) => {
    old_memoir is none or before.is_seated_as(user_id, memoir_id, writer_id)
  })
}

// Otherwise the writer could start it again with another client, and keep the first one's replies.
fn is_deleted_whole(before: State, after: State) -> Bool {
  after.memoirs.all_changes(before.memoirs, (memoir_id, _, new_memoir) => {
    new_memoir is not none
      or (after.people.count_under(memoir_id) == 0
        and after.passages.count_under(memoir_id) == 0
        and after.replies.count_under(memoir_id) == 0
        and after.carried.count_under(memoir_id) == 0)
  })
}

fn writer_words_and_client_releases(before: State, after: State, user_id: Str) -> Bool {
  after.passages.all_changes(before.passages, ((memoir_id, _), old_row, new_row) => {
    is_writer = before.is_seated_as(user_id, memoir_id, writer_id)
    passage = opened(new_row) else return is_writer
    earlier = opened(old_row) else return is_writer and not passage.is_released
    if is_writer {
      return passage.revision > earlier.revision and not passage.is_released
    }

    before.is_seated_as(user_id, memoir_id, client_id)
      and passage == Passage { ..earlier, is_released: passage.is_released }
  })
}

// A reply only goes when its passage or its author does. So no rewording can touch one.
fn replies_are_their_own(before: State, after: State, user_id: Str) -> Bool {
  after.replies.all_changes(before.replies, ((memoir_id, passage_id, person_id), _, new_row) => {
    reply = opened(new_row)
      else return not after.passages.has((memoir_id, passage_id))
        or not after.people.has((memoir_id, person_id))

    passage = opened(before.passages.get((memoir_id, passage_id))) else return false
    is_asked = person_id == client_id or (passage.is_released and passage.tagged.has(person_id))
    is_current = reply.text == passage.text and reply.revision == passage.revision
    before.is_seated_as(user_id, memoir_id, person_id) and is_asked and is_current
  })
}

// Otherwise the writer could get an objection out of the client's sight by splitting its passage.
fn carried_requests_stay(before: State, after: State, user_id: Str) -> Bool {
  after.carried.all_changes(before.carried, ((memoir_id, passage_id, person_id), _, new_row) => {
    if new_row is not none {
      return before.is_seated_as(user_id, memoir_id, writer_id)
        and not before.passages.has((memoir_id, passage_id))
    }

    has_replied = before.is_seated_as(user_id, memoir_id, person_id)
      and after.replies.has((memoir_id, passage_id, person_id))
    has_replied
      or not after.passages.has((memoir_id, passage_id))
      or not after.people.has((memoir_id, person_id))
  })
}

fn letters_are_within_limit(before: State, after: State, today: time.Date) -> Bool {
  after.letter_counts.all_changes(before.letter_counts, (_, old_letters, new_letters) => {
    letters = new_letters else return false
    if old_letters is some(earlier) and earlier.day == letters.day {
      return letters.count == earlier.count or earlier.count < letters.count <= 100
    }

    letters.day == today and letters.count <= 100
  })
}

fn growth_is_within_limit(before: State, after: State, user_id: Str) -> Bool {
  is_counted =
    after.bytes_stored.total_change(before.bytes_stored, it => it) == growth(before, after)
  is_counted and after.bytes_stored.all_changes(before.bytes_stored, (id, old_total, new_total) => {
    (earlier, total) = (old_total else 0, new_total else 0)
    if id == user_id { return total <= max(storage.max_bytes, earlier) }

    // Anyone else only gets back the room of the relatives that they added, and of the requests
    // that they carried.
    of_people = after.people.total_change(before.people, it => if it.added_by == id {
      storage.person_bytes
    } else {
      0
    })

    of_requests = after.carried.total_change(before.carried, row => {
      carried = contents(row)
      if carried.paid_by == id { storage.carried_bytes(carried) } else { 0 }
    })

    freed = -(of_people + of_requests)

    freed >= 0 and i128(total) == i128(earlier) - freed
  })
}

fn growth(before: State, after: State) -> i128 {
  after.memoirs.total_change(before.memoirs, row => storage.outline_bytes(contents(row)))
    + after.passages.total_change(before.passages, row => storage.passage_bytes(contents(row)))
    + after.people.total_change(before.people, _ => storage.person_bytes)
    + after.carried.total_change(before.carried, row => storage.carried_bytes(contents(row)))
}

fn contents<T: Copy + Owned>(row: Private<T>) -> T {
  row.read(private_rows.read_as(row.owner)) else panic("a row's owner can read it")
}

fn opened<T: Copy + Owned>(row: Private<T>?) -> T? {
  stored = try row
  stored.read(private_rows.read_as(stored.owner))
}
