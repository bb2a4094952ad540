// The rules that every change has to follow. Each compares the State before and after the change,
// which was made by `user_id`. They share no code with access.stet, so one slip can't get past
// both.
part of state

fn State.is_seated_as(self, user_id: Str, memoir_id: Str, person_id: Str) -> Bool {
  @seats.get((user_id, memoir_id)) is some(seat) and seat == person_id
}

// A seat goes to whoever starts a new memoir, or to the owner of an address that's been invited.
fn only_invited_enter(before: State, after: State, user_id: Str) -> Bool {
  after.seats.all_changes(before.seats, ((account_id, memoir_id), old_seat, new_seat) => {
    person_id = new_seat else return true
    is_starting = person_id == writer_id and not before.memoirs.has(memoir_id)
    is_invited = before.people.get((memoir_id, person_id)) is some(person)
      and person.invitation is :sent
      and before.accounts.get(user_id)?.email == person.email

    account_id == user_id and old_seat is none and (is_starting or is_invited)
  })
}

// Otherwise the writer could send released passages to a new address, or hide an objection.
fn only_client_replaces(before: State, after: State, user_id: Str) -> Bool {
  after.people.all_changes(before.people, ((memoir_id, person_id), old_person, new_person) => {
    person = old_person else return true
    is_invited_relative =
      persons.role_of(person_id) is :relative and person.invitation is not :unsent
    is_replaced = new_person?.email != person.email and after.memoirs.has(memoir_id)
    not (is_invited_relative and is_replaced) or before.is_seated_as(user_id, memoir_id, client_id)
  })
}

fn only_writer_arranges(before: State, after: State, user_id: Str) -> Bool {
  after.memoirs.all_changes(before.memoirs, (memoir_id, old_memoir, _) => {
    old_memoir is none or before.is_seated_as(user_id, memoir_id, writer_id)
  })
}
