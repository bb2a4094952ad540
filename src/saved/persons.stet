// The people in a memoir, and the accounts that they sign in with.
import time
import server/store

// A form shows the message that follows each `where`.
pub type Name = Text
  where not it.is_blank() and it.char_count() <= 100, "Enter a name of up to 100 characters."

pub type Relation = Text where it.char_count() <= 60, "Keep this to 60 characters."

// Its owner has shown that the address is theirs. It's kept in lower case.
pub data Account { name: Name, email: Text }

// How many letters an account had us send, on the last day that it sent any. `resumes_at` is when
// to send those that are waiting.
pub data LetterCount { day: time.Date, count: Int, resumes_at: Moment? = none }

pub data LetterCountIndexes { resumes: store.Due }

pub LetterCountIndexes is store.Indexes<Text, LetterCount> {
  fn add_keys(edit self, _account_id: Text, letters: LetterCount) {
    @resumes.add(letters.resumes_at)
  }
}

// A letter that was over its sender's limit for the day.
pub data WaitingLetter { sender_id: Text, since: Moment }

pub type Invitation = unsent | sent | declined | accepted(account_id: Text)

// Where someone was first invited, and whether they've ever declined at that address.
pub data FirstInvitation { email: Text, was_declined: Bool = false }

// Someone in one memoir. They can be tagged long before they have an account.
pub data Person {
  name: Name,
  relation: Relation = "",
  email: Text,
  invitation: Invitation = :unsent,
  mailed_at: Moment? = none,
  waiting_letter: WaitingLetter? = none,

  // The account that added a relative. Early releases didn't record it.
  added_by: Text? = none,

  // `first_invitation()` as it was before their address or their answer was last overwritten.
  history: FirstInvitation? = none,
}

pub fn Person.first_invitation(self) -> FirstInvitation? {
  if @invitation is :unsent { return none }

  first = @history else FirstInvitation { email: @email }
  is_declined_there = @invitation is :declined and @email == first.email
  FirstInvitation { email: first.email, was_declined: first.was_declined or is_declined_there }
}

// Opens an invitation at this address, or reopens one. Someone who has joined needs none.
pub fn Person.invite_at(edit self, address: Str) {
  if @has_joined() { return }
  @history = @first_invitation()
  (@email, @invitation) = (address, :sent)
}

pub fn Person.has_joined(self) -> Bool { @invitation is :accepted(_) }

pub fn Person.was_mailed_since(self, start: Moment) -> Bool {
  @mailed_at is some(at) and at > start
}

pub data PersonIndexes {
  invited_address: store.Index<Text>,
  waiting_letter: store.Index<(Text, Moment)>,
}

pub PersonIndexes is store.Indexes<(Text, Text), Person> {
  fn add_keys(edit self, _key: (Text, Text), person: Person) {
    if person.invitation is :sent { @invited_address.add(person.email) }
    if person.waiting_letter is some(letter) {
      @waiting_letter.add((letter.sender_id, letter.since))
    }
  }
}

// The writer and the client have fixed ids, so a memoir can't have two of either.
pub const writer_id = "writer"
pub const client_id = "client"

pub type Role = writer | client | relative

pub fn role_of(person_id: Str) -> Role {
  if person_id == writer_id { return :writer }
  if person_id == client_id { :client } else { :relative }
}
