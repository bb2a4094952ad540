// What the server saves. Rows are held in memory, and each change is synced to a log on disk before
// the reply is sent.
part rules

import codec
import time
import server/members
import server/private_rows { Private }
import server/saved_state { Tx }
import server/store
import ./facts
import ./roles
import ./soundness
import ./storage
import ./saved/outline { Memoir }
import ./saved/persons {
  Account, LetterCount, LetterCountIndexes, Person, PersonIndexes, client_id, writer_id,
}
import ./saved/wording { Carried, Passage, Reply }

pub type State {
  pub accounts: store.Table<Text, Account> = store.Table(),

  // By account.
  pub letter_counts: store.Table<Text, LetterCount, store.InMemory, LetterCountIndexes> =
    store.Table(),

  // What each account has added, less what has been removed of that.
  pub bytes_stored: store.Table<Text, Int> = store.Table(),

  // Each private row's owner is the id of its memoir.
  pub memoirs: store.Table<Text, Private<Memoir>> = store.Table(),

  // By memoir and person.
  pub people: store.Table<(Text, Text), Person, store.InMemory, PersonIndexes> = store.Table(),

  // Which person each account is, by account and memoir.
  pub seats: store.Table<(Text, Text), Text> = store.Table(),

  // By memoir and passage.
  pub passages: store.Table<(Text, Text), Private<Passage>> = store.Table(),

  // By memoir, passage and person. It's readonly so that main.stet can list the ways to reply.
  pub readonly replies: store.Table<(Text, Text, Text), Private<Reply>> = store.Table(),

  // By memoir, passage and author. These aren't replies, so they count for nothing in the book.
  pub carried: store.Table<(Text, Text, Text), Private<Carried>> = store.Table(),
}

pub State is store.Tables

pub spec fn empty() -> State { State {} }

pub fn State.put_memoir(edit self, id: Str, take memoir: Memoir) {
  @memoirs.put(id, Private(id, memoir))
}

pub fn State.put_passage(edit self, memoir_id: Str, id: Str, take passage: Passage) {
  @passages.put((memoir_id, id), Private(memoir_id, passage))
}

pub fn State.put_reply(
  edit self,
  memoir_id: Str,
  passage_id: Str,
  person_id: Str,
  take reply: Reply,
) {
  @replies.put((memoir_id, passage_id, person_id), Private(memoir_id, reply))
}

pub fn State.remove_replies(edit self, keys: [(Text, Text, Text)]) {
  claim every key: (Text, Text, Text) {
    identical(@replies.row(key), old @replies.row(key))
      or (keys.has(key) and @replies.row(key) is none)
  }

  claim every key in keys { @replies.row(key) is none }

  spec before = @replies
  for done, key in keys {
    invariant every i in 0..done { @replies.row(keys[i]) is none }
    invariant every other: (Text, Text, Text) {
      identical(@replies.row(other), before.row(other))
        or (keys.has(other) and @replies.row(other) is none)
    }

    @replies.remove(key)
  }
}

pub fn State.remove_memoir(edit self, id: Text) {
  claim if soundness.seats_match_people(old self) { facts.has_nothing_of(self, id) }
  claim facts.differ_only_in(self, old self, id)

  spec before = @seats
  people = @people.all().under(id).values()
  for done, person in people {
    invariant every key: (Text, Text) {
      identical(@seats.row(key), before.row(key)) or (key.1 == id and @seats.row(key) is none)
    }

    invariant every i in 0..done {
      if people[i].invitation is :accepted(account_id) { @seats.row((account_id, id)) is none }
    }

    if person.invitation is :accepted(account_id) { @seats.remove((account_id, id)) }
  }

  proof if soundness.seats_match_people(old self) {
    prove every account_id: Text { @seats.row((account_id, id)) is none } by {
      if before.row((account_id, id)) is some(person_id) {
        soundness.a_seat_has_its_person(old self, account_id, id, person_id)
      }
    }
  }

  @memoirs.remove(id)
  _ = @people.remove_range(:under(id))
  _ = @passages.remove_range(:under(id))
  _ = @replies.remove_range(:under(id))
  _ = @carried.remove_range(:under(id))
}

pub const database = saved_state.Database<State>.new()

// Users sign in with an email address that they've shown is theirs. Their session is in a cookie.
pub const store_options: saved_state.Options = saved_state.Options {
  members: members.Options {
    token_transport: :cookie,
    names: :confirmed_emails,
    // So that an admin who leaves can be removed by another.
    top_role: roles.Role.admin.rank(),
  },
}

// The store's own ids count up, so their gaps would tell a relative how much is hidden from them.
pub fn random_id() -> Text { codec.hex(Random.bytes(12)) }

pub State is saved_state.Stored {
  keeps_members = true
  keeps_jobs = true
  staff_role = roles.Role.staff.rank()  // The lowest rank for an export that takes `Staff`.

  // This runs after every change, and nothing is saved if a rule is broken. `proved require` has
  // the prover show that no mutation breaks it. The rules are spelled out in rules.stet.
  fn rules(before: State, after: State, edit tx: Tx) {
    // A new table won't compile until it's listed here.
    State {
      accounts,
      letter_counts: _,
      bytes_stored: _,
      memoirs: _,
      people: _,
      seats: _,
      passages: _,
      replies: _,
      carried: _,
    } = after

    (user_id, is_staff) = (copy tx.user_id, tx.role >= roles.Role.staff.rank())

    is_own_account = accounts.all_changes(before.accounts, (id, _, _) => id == user_id)
    tx.guard_rule("only staff can change someone else's account", is_own_account or is_staff)

    kept_seats = tx.keeps_rule(
      "nobody gets into a memoir without an invitation",
      only_invited_enter(before, after, user_id),
    )
    proved require kept_seats

    kept_invitations = tx.keeps_rule(
      "only the writer and the client invite someone, and only that person answers",
      only_hosts_invite(before, after, user_id, is_staff),
    )
    proved require kept_invitations

    kept_people = tx.keeps_rule(
      "only the client can redirect or remove an invited relative",
      only_client_replaces(before, after, user_id),
    )
    proved require kept_people

    kept_history = tx.keeps_rule(
      "where someone was first invited, and that they declined there, are never erased",
      first_invitations_stay(before, after),
    )
    proved require kept_history

    kept_outline = tx.keeps_rule(
      "only the writer arranges a memoir",
      only_writer_arranges(before, after, user_id),
    )
    proved require kept_outline

    kept_whole = tx.keeps_rule("a memoir is only deleted whole", is_deleted_whole(before, after))
    proved require kept_whole

    kept_passages = tx.keeps_rule(
      "only the writer words a passage, and only the client releases that wording",
      writer_words_and_client_releases(before, after, user_id),
    )
    proved require kept_passages

    kept_replies = tx.keeps_rule(
      "a reply is its author's own, is to words that they can see, and stays until they change it",
      replies_are_their_own(before, after, user_id),
    )
    proved require kept_replies

    kept_requests = tx.keeps_rule(
      "a request is only carried to a new passage, and stays until its author replies or leaves",
      carried_requests_stay(before, after, user_id),
    )
    proved require kept_requests

    kept_mail = tx.keeps_rule(
      "an account's count of letters for a day never falls, or passes 100",
      letters_are_within_limit(before, after, time.date(tx.now)),
    )
    proved require kept_mail

    tx.guard_rule(
      "whatever is added counts toward its author's limit",
      growth_is_within_limit(before, after, user_id),
    )

    // This leaves out only the tests that break a rule on purpose.
    if not tx.skips_proof {
      proved require if soundness.lists_each_passage_once(before) {
        soundness.lists_each_passage_once(after)
      }

      proved require if soundness.lists_each_passage_once(before)
          and soundness.tags_only_relatives(before) {
        soundness.tags_only_relatives(after)
      }

      proved require if soundness.seats_match_people(before) { soundness.seats_match_people(after) }
      proved require if soundness.no_reply_is_ahead(before) { soundness.no_reply_is_ahead(after) }
    }
  }
}
