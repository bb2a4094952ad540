// Proofs that what's hidden from a relative makes no difference to what they're sent. Most make
// one call in two States, and compare the answers or the refusals. Nothing calls this code.
import calls { CallError, Edit, Seen }
import error
import server/backend { Tx, User }
import ./access { Action }
import ./book
import ./chapters
import ./decisions
import ./facts
import ./family { Details }
import ./invitations
import ./manuscript { Version }
import ./memoirs
import ./hiding
import ./passages { Content, Paste }
import ./progress
import ./reading { Excerpt }
import ./reshaping { Pair }
import ./rest { Rest }
import ./saved/outline { Place, Title }
import ./saved/persons { client_id, writer_id }
import ./saved/wording { Reply, Verdict }
import ./state { State }

// A refusal could give a secret away too, so it's compared as well.
type Outcome<T, E> = shown(T) | refused(E)

fn outcome<T, E>(query: fn() -> T fails E) -> Outcome<T, E> {
  :shown(query() catch refusal { return :refused(refusal) })
}

// The user is a relative, and the two States agree on all that NOTES.md lets them see of this
// memoir. Everything else may differ: the chapters, the family, any passage that isn't released to
// them, who else is tagged in one that is, and everyone else's replies.
spec fn look_alike(a: State, b: State, user_id: Str, memoir_id: Str) -> Bool {
  a.seats.row((user_id, memoir_id)) is some(person_id)
    and b.seats.row((user_id, memoir_id)) == person_id
    and person_id != writer_id
    and person_id != client_id
    and have_same_cover(a, b, memoir_id)
    and facts.released_ids(a, memoir_id, person_id) == facts.released_ids(b, memoir_id, person_id)
    and every id: Text { passage_looks_alike(a, b, memoir_id, id, person_id) }
}

spec fn have_same_cover(a: State, b: State, memoir_id: Str) -> Bool {
  facts.memoir(a, memoir_id)?.title == facts.memoir(b, memoir_id)?.title
    and a.people.row((memoir_id, writer_id))?.name == b.people.row((memoir_id, writer_id))?.name
    and a.people.row((memoir_id, client_id))?.name == b.people.row((memoir_id, client_id))?.name
}

spec fn passage_looks_alike(a: State, b: State, memoir_id: Str, id: Str, person_id: Str) -> Bool {
  if not facts.is_released_to(a, memoir_id, id, person_id) {
    return not facts.is_released_to(b, memoir_id, id, person_id)
  }

  facts.is_released_to(b, memoir_id, id, person_id)
    and facts.passage(a, memoir_id, id)?.text == facts.passage(b, memoir_id, id)?.text
    and own_reply(a, memoir_id, id, person_id) == own_reply(b, memoir_id, id, person_id)
}

// This leaves out its revision, which counts the wordings that they weren't shown.
spec fn own_reply(db: State, memoir_id: Str, id: Str, person_id: Str) -> (Verdict, Text, Moment)? {
  reply = try facts.reply(db, memoir_id, id, person_id)
  (reply.verdict, reply.text, reply.at)
}

// ## A relative's own screen

pub fn their_screen_is_the_same(a: State, b: State, user: User, memoir_id: Text) -> ProofOnly<Bool>
    fails nothing {
  proved require look_alike(a, b, user.id, memoir_id)
  claim result

  prove a.seats.row((user.id, memoir_id)) is some(person_id)
    and identical(
      reading.due_excerpts(a, memoir_id, person_id),
      reading.due_excerpts(b, memoir_id, person_id),
    )
  in_a = outcome(() => reading.mine(user, a, memoir_id))
  in_b = outcome(() => reading.mine(user, b, memoir_id))
  proof_only(identical(in_a, in_b))
}

// Someone else's reply is added or replaced. The proofs around this one don't cover it, since
// they're only about relatives, and this holds for the writer, the client and an outsider too.
pub fn others_replies_make_no_difference(
  edit db: State,
  user: User,
  memoir_id: Text,
  passage_id: Text,
  author_id: Text,
  other_reply: Reply,
) -> ProofOnly<Bool> fails nothing {
  claim result

  if db.seats.get((user.id, memoir_id)) == author_id { return proof_only(true) }

  before = outcome(() => reading.mine(user, db, memoir_id))
  db.put_reply(memoir_id, passage_id, author_id, other_reply)
  after = outcome(() => reading.mine(user, db, memoir_id))
  proof_only(identical(before, after))
}

// The States still look alike afterward, so the same goes for whatever the relative does next.
pub fn their_reply_fares_the_same(
  edit a: State,
  edit b: State,
  edit tx: Tx,
  user: User,
  memoir_id: Text,
  seen: Seen<Excerpt>,
  verdict: Verdict,
) -> ProofOnly<Bool> fails nothing {
  proved require look_alike(a, b, user.id, memoir_id)
  claim result
  claim look_alike(a, b, user.id, memoir_id)

  in_a = ending_of_reply(user, edit a, edit tx, memoir_id, seen, verdict)
  in_b = ending_of_reply(user, edit b, edit tx, memoir_id, seen, verdict)
  proof_only(identical(in_a, in_b))
}

type Ending = saved | refused(CallError) | failed(error.Error)

fn ending_of_reply(
  user: User,
  edit db: State,
  edit tx: Tx,
  memoir_id: Text,
  seen: Seen<Excerpt>,
  verdict: Verdict,
) -> Ending {
  reading.answer(user, edit db, edit tx, memoir_id, seen, verdict) catch refusal {
    return match refusal {
      CallError(e) => :refused(e)
      error.Error(e) => :failed(e)
    }
  }

  :saved
}

// ## The home screen

// Here the States may differ in every passage and reply of every memoir.
pub fn their_home_is_the_same(a: State, b: State, user: User) -> ProofOnly<Bool> fails nothing {
  proved require identical(a.accounts, b.accounts) and identical(a.memoirs, b.memoirs)
  proved require identical(a.people, b.people) and identical(a.seats, b.seats)
  claim result

  in_a = (outcome(() => memoirs.mine(user, a)), outcome(() => invitations.mine(user, a)))
  in_b = (outcome(() => memoirs.mine(user, b)), outcome(() => invitations.mine(user, b)))
  proof_only(identical(in_a, in_b))
}

// ## The routes that aren't for relatives

// Each of the other routes that takes a memoir's id, with its other arguments. Add a case for each
// new one.
pub type Call =
  | book_today
  | chapters_list
  | chapters_add(Title)
  | chapters_rename(Text, Edit<Title>)
  | chapters_move(Text, Text?)
  | chapters_delete(Text)
  | decisions_answer(Text, Seen<Version>, Verdict)
  | decisions_release(Text, Seen<Version>, Bool)
  | decisions_take_back(Text)
  | family_list
  | family_add(Details)
  | family_correct(Text, Edit<Details>)
  | family_remove(Text, Seen<Details>)
  | manuscript_chapter(Text)
  | memoirs_one
  | memoirs_rename(Edit<Title>)
  | memoirs_delete(Text)
  | passages_add(Text, Content, Place)
  | passages_paste(Text, Place, Paste)
  | passages_revise(Text, Edit<Content>)
  | passages_move(Text, Text, Place)
  | passages_delete(Text, Seen<Content>)
  | progress_overview
  | progress_remind(Text)
  | reshaping_split(Text, Seen<Content>, Text)
  | reshaping_join(Seen<Pair>)
  | rest_agree(Text, Seen<Rest>)

fn make(call: Call, user: User, edit db: State, edit tx: Tx, memoir_id: Text) {
  match call {
    :book_today => _ = book.today(user, db, memoir_id)
    :chapters_list => _ = chapters.list(user, db, memoir_id)
    :chapters_add(title) => _ = chapters.add(user, edit db, memoir_id, title)
    :chapters_rename(id, change) => _ = chapters.rename(user, edit db, memoir_id, id, change)
    :chapters_move(id, before_id) => chapters.move(user, edit db, memoir_id, id, before_id)
    :chapters_delete(id) => chapters.delete(user, edit db, memoir_id, id)
    :decisions_answer(id, seen, verdict) =>
      decisions.answer(user, edit db, edit tx, memoir_id, id, seen, verdict)
    :decisions_release(id, seen, agree) =>
      decisions.release(user, edit db, edit tx, memoir_id, id, seen, agree)
    :decisions_take_back(id) => decisions.take_back(user, edit db, memoir_id, id)
    :family_list => _ = family.list(user, db, memoir_id)
    :family_add(details) => _ = family.add(user, edit db, memoir_id, details)
    :family_correct(id, change) => _ = family.correct(user, edit db, edit tx, memoir_id, id, change)
    :family_remove(id, seen) => family.remove(user, edit db, memoir_id, id, seen)
    :manuscript_chapter(id) => _ = manuscript.chapter(user, db, memoir_id, id)
    :memoirs_one => _ = memoirs.one(user, db, memoir_id)
    :memoirs_rename(change) => _ = memoirs.rename(user, edit db, memoir_id, change)
    :memoirs_delete(title) => memoirs.delete(user, edit db, edit tx, memoir_id, title)
    :passages_add(id, content, place) =>
      _ = passages.add(user, edit db, memoir_id, id, content, place: place)
    :passages_paste(id, place, pasted) =>
      _ = passages.paste(user, edit db, memoir_id, id, place, pasted)
    :passages_revise(id, change) => _ = passages.revise(user, edit db, memoir_id, id, change)
    :passages_move(id, chapter_id, place) =>
      passages.move(user, edit db, memoir_id, id, chapter_id, place)
    :passages_delete(id, seen) => passages.delete(user, edit db, memoir_id, id, seen)
    :progress_overview => _ = progress.overview(user, db, tx.now, memoir_id)
    :progress_remind(id) => progress.remind(user, edit db, edit tx, memoir_id, id)
    :reshaping_split(id, seen, start) =>
      _ = reshaping.split(user, edit db, memoir_id, id, seen, start)
    :reshaping_join(seen) => _ = reshaping.join(user, edit db, memoir_id, seen)
    :rest_agree(id, seen) => _ = rest.agree(user, edit db, edit tx, memoir_id, id, seen)
  }
}

fn Call.action(self) -> Action {
  match self {
    :chapters_add(_)
      | :chapters_rename(_, _)
      | :chapters_move(_, _)
      | :chapters_delete(_)
      | :memoirs_rename(_)
      | :passages_add(_, _, _)
      | :passages_paste(_, _, _)
      | :passages_revise(_, _)
      | :passages_move(_, _, _)
      | :passages_delete(_, _)
      | :reshaping_split(_, _, _)
      | :reshaping_join(_) => :write
    :decisions_answer(_, _, _)
      | :decisions_release(_, _, _)
      | :decisions_take_back(_)
      | :rest_agree(_, _) => :decide
    :memoirs_delete(_) => :delete
    else => :read_everything
  }
}

// The refusal depends on the route alone, and not on its arguments or on anything that's saved.
pub fn other_routes_give_a_fixed_refusal(
  call: Call,
  user: User,
  edit db: State,
  edit tx: Tx,
  memoir_id: Text,
) -> ProofOnly<Bool> fails nothing {
  proved require db.seats.row((user.id, memoir_id)) is some(person_id)
    and person_id != writer_id
    and person_id != client_id
  claim result

  reason = access.refusal(call.action(), :relative) else return proof_only(false)
  make(call, user, edit db, edit tx, memoir_id) catch refusal {
    return proof_only(refusal is CallError(e) and identical(e, calls.forbidden(reason)))
  }

  proof_only(false)
}

// Someone with no seat gets the same refusal whether the memoir is another's, has been deleted or
// never existed.
pub fn outsiders_get_a_fixed_refusal(
  call: Call,
  user: User,
  edit db: State,
  edit tx: Tx,
  memoir_id: Text,
) -> ProofOnly<Bool> fails nothing {
  proved require db.seats.row((user.id, memoir_id)) is none
  claim result

  make(call, user, edit db, edit tx, memoir_id) catch refusal {
    return proof_only(
      refusal is CallError(e) and identical(e, calls.not_found(access.no_such_memoir))
    )
  }

  proof_only(false)
}

// ## What others do
// The proofs above are about States that look alike. These show that the real mutations leave them
// so, and don't copy a secret to where a relative could see it. `watcher` is that relative's
// account.

spec fn is_hidden(db: State, watcher: Str, memoir_id: Str, id: Str) -> Bool {
  db.seats.row((watcher, memoir_id)) is some(person_id)
    and not facts.is_released_to(db, memoir_id, id, person_id)
}

pub fn another_relatives_reply_leaves_no_trace(
  watcher: Text,
  user: User,
  edit db: State,
  edit tx: Tx,
  memoir_id: Text,
  seen: Seen<Excerpt>,
  verdict: Verdict,
) {
  proved require look_alike(db, db, watcher, memoir_id)
  proved require db.seats.row((user.id, memoir_id)) != db.seats.row((watcher, memoir_id))
  claim if succeeds { look_alike(old db, db, watcher, memoir_id) }

  reading.answer(user, edit db, edit tx, memoir_id, seen, verdict)
}

pub fn the_clients_reply_leaves_no_trace(
  watcher: Text,
  user: User,
  edit db: State,
  edit tx: Tx,
  memoir_id: Text,
  id: Text,
  seen: Seen<Version>,
  verdict: Verdict,
) {
  proved require look_alike(db, db, watcher, memoir_id)
  claim if succeeds { look_alike(old db, db, watcher, memoir_id) }

  decisions.answer(user, edit db, edit tx, memoir_id, id, seen, verdict)
}

pub fn revising_a_hidden_passage_leaves_no_trace(
  watcher: Text,
  user: User,
  edit db: State,
  memoir_id: Text,
  id: Text,
  change: Edit<Content>,
) {
  proved require look_alike(db, db, watcher, memoir_id)
  proved require is_hidden(db, watcher, memoir_id, id)
  claim if succeeds { look_alike(old db, db, watcher, memoir_id) }

  spec before = db
  _ = passages.revise(user, edit db, memoir_id, id, change)
  proof if db.seats.row((watcher, memoir_id)) is some(person_id) {
    hiding.same_released_ids(before, db, memoir_id, person_id)
  }
}

pub fn a_new_passage_leaves_no_trace(
  watcher: Text,
  user: User,
  edit db: State,
  memoir_id: Text,
  chapter_id: Text,
  content: Content,
  place: Place,
) {
  proved require look_alike(db, db, watcher, memoir_id)
  claim if succeeds { look_alike(old db, db, watcher, memoir_id) }

  _ = passages.add(user, edit db, memoir_id, chapter_id, content, place: place)
}

pub fn releasing_to_others_leaves_no_trace(
  watcher: Text,
  user: User,
  edit db: State,
  edit tx: Tx,
  memoir_id: Text,
  id: Text,
  seen: Seen<Version>,
  also_agree: Bool,
) {
  proved require look_alike(db, db, watcher, memoir_id)
  proved require db.seats.row((watcher, memoir_id)) is some(person_id)
    and not seen.value.content.tagged.has(person_id)
  claim if succeeds { look_alike(old db, db, watcher, memoir_id) }

  spec before = db
  decisions.release(user, edit db, edit tx, memoir_id, id, seen, also_agree)
  proof if db.seats.row((watcher, memoir_id)) is some(person_id) {
    hiding.same_released_ids(before, db, memoir_id, person_id)
  }
}

pub fn agreeing_to_the_rest_for_others_leaves_no_trace(
  watcher: Text,
  user: User,
  edit db: State,
  edit tx: Tx,
  memoir_id: Text,
  chapter_id: Text,
  seen: Seen<Rest>,
) {
  proved require look_alike(db, db, watcher, memoir_id)

  // Each passage either isn't about them, or is one that they already have.
  proved require db.seats.row((watcher, memoir_id)) is some(person_id)
    and every it in seen.value.passages {
      it.is_released or facts.passage(db, memoir_id, it.id)?.tagged.has(person_id) != true
    }

  claim if succeeds { look_alike(old db, db, watcher, memoir_id) }

  spec before = db
  _ = rest.agree(user, edit db, edit tx, memoir_id, chapter_id, seen)
  proof if db.seats.row((watcher, memoir_id)) is some(person_id) {
    hiding.same_released_ids(before, db, memoir_id, person_id)
  }
}

pub fn deleting_a_hidden_passage_leaves_no_trace(
  watcher: Text,
  user: User,
  edit db: State,
  memoir_id: Text,
  id: Text,
  seen: Seen<Content>,
) {
  proved require look_alike(db, db, watcher, memoir_id)
  proved require is_hidden(db, watcher, memoir_id, id)
  claim if succeeds { look_alike(old db, db, watcher, memoir_id) }

  passages.delete(user, edit db, memoir_id, id, seen)
}

pub fn a_paste_leaves_no_trace(
  watcher: Text,
  user: User,
  edit db: State,
  memoir_id: Text,
  chapter_id: Text,
  place: Place,
  pasted: Paste,
) {
  proved require look_alike(db, db, watcher, memoir_id)
  claim if succeeds { look_alike(old db, db, watcher, memoir_id) }

  _ = passages.paste(user, edit db, memoir_id, chapter_id, place, pasted)
}

pub fn moving_a_hidden_passage_leaves_no_trace(
  watcher: Text,
  user: User,
  edit db: State,
  memoir_id: Text,
  id: Text,
  chapter_id: Text,
  place: Place,
) {
  proved require look_alike(db, db, watcher, memoir_id) and is_hidden(db, watcher, memoir_id, id)
  claim if succeeds { look_alike(old db, db, watcher, memoir_id) }

  passages.move(user, edit db, memoir_id, id, chapter_id, place)
}

pub fn splitting_a_hidden_passage_leaves_no_trace(
  watcher: Text,
  user: User,
  edit db: State,
  memoir_id: Text,
  id: Text,
  seen: Seen<Content>,
  start: Text,
) {
  proved require look_alike(db, db, watcher, memoir_id) and is_hidden(db, watcher, memoir_id, id)
  claim if succeeds { look_alike(old db, db, watcher, memoir_id) }

  _ = reshaping.split(user, edit db, memoir_id, id, seen, start)
}

pub fn joining_hidden_passages_leaves_no_trace(
  watcher: Text,
  user: User,
  edit db: State,
  memoir_id: Text,
  seen: Seen<Pair>,
) {
  proved require look_alike(db, db, watcher, memoir_id)
  proved require is_hidden(db, watcher, memoir_id, seen.value.first_id)
  proved require is_hidden(db, watcher, memoir_id, seen.value.second_id)
  claim if succeeds { look_alike(old db, db, watcher, memoir_id) }

  _ = reshaping.join(user, edit db, memoir_id, seen)
}
