// What the scenes share.
import calls { Edit, ExportCall, Seen }
import email { Email }
import server/scenarios { Checkpoint, TestClient, wait }
import ../share/pasting
import ./account { joined }
import ./book
import ./chapters
import ./decisions
import ./family { Details, Member }
import ./invitations
import ./manuscript { Entry }
import ./memoirs
import ./passages { Content, Paste }
import ./reading { Excerpt }
import ./reshaping { Pair }
import ./rest { Covered, Rest }
import ./saved/outline { Place }
import ./saved/wording { Verdict }

pub fn address(name: Str) -> Email {
  Email.read("{name}@example.com") else panic("not an address")
}

// The text of each mail that they've been sent.
pub fn letters_to(mailbox: Str, since: Checkpoint) -> List<Text> {
  wait(10s)
  since.outgoing_calls("MAIL {mailbox}@example.com").map(call => copy call.body)
}

// A memoir that Wren is writing for Cora. A method whose name ends in "ing" makes a call from
// what's saved now, for a test to send when it likes, as anyone.
pub data Story { id: Text, wren: TestClient, cora: TestClient }

pub fn Story.new() -> Story { begin(joined("Wren"), joined("Cora"), "Salt and Oranges") }

// Another memoir, by the same two.
pub fn Story.sequel(self, title: Str) -> Story { begin(@wren, @cora, title) }

fn begin(wren: TestClient, cora: TestClient, title: Str) -> Story {
  id = wren.send(Server.memoirs.start(title, "Cora", address("cora")))
  cora.send(Server.invitations.accept(id))
  Story { id, wren, cora }
}

// ## People

pub fn Story.add_relative(self, name: Str, relation: Str = "") -> Text {
  @wren.send(Server.family.add(@id, Details { name, relation, email: address(name) }))
}

pub fn Story.member(self, id: Str) -> Member {
  @wren.send(Server.family.list(@id)).first_where(it => it.id == id) else panic("not listed")
}

pub fn Story.readdressing(self, id: Str, mailbox: Str) -> ExportCall<Details> {
  details = @member(id).details
  Server.family.correct(@id, id, Edit.of(details, Details { ..details, email: address(mailbox) }))
}

pub fn Story.removing(self, id: Str) -> ExportCall<()> {
  Server.family.remove(@id, id, Seen.of(@member(id).details))
}

// ## Passages

pub data Written { chapter_id: Text, id: Text }

pub fn Story.add_chapter(self, title: Str) -> Text { @wren.send(Server.chapters.add(@id, title)) }

pub fn Story.chapter_address(self, chapter_id: Str) -> Text {
  "/memoirs/{@id}/chapters/{chapter_id}"
}

pub fn Story.paste_address(self, chapter_id: Str) -> Text { "{@chapter_address(chapter_id)}/paste" }

pub fn Story.write(self, chapter_id: Str, text: Str, tagged: List<Text>) -> Written {
  id = @wren.send(Server.passages.add(@id, chapter_id, Content { text, tagged }))
  Written { chapter_id, id }
}

// Each piece gets these tags.
pub fn Story.pasting(
  self,
  chapter_id: Str,
  place: Place,
  text: Str,
  tagged: List<Text> = [],
) -> ExportCall<List<Text>> {
  tags = pasting.pieces(text).map(_ => copy tagged)
  Server.passages.paste(@id, chapter_id, place, Paste { text, tags })
}

pub fn Story.entries(self, chapter_id: Str) -> List<Entry> {
  @wren.send(Server.manuscript.chapter(@id, chapter_id)).entries
}

// Each passage's number and words.
pub fn Story.listing(self, chapter_id: Str) -> List<Text> {
  @entries(chapter_id).map(it => "{it.number} {it.version.content.text}")
}

// The passages that are in the book today.
pub fn Story.printed(self) -> List<Text> {
  @cora.send(Server.book.today(@id)).chapters.flat_map(it => it.passages)
}

pub fn Story.entry(self, passage: Written) -> Entry {
  @entries(passage.chapter_id).first_where(it => it.id == passage.id) else panic("not listed")
}

pub fn Story.revising(
  self,
  passage: Written,
  text: Str,
  tagged: List<Text>,
) -> ExportCall<Content> {
  change = Edit.of(@entry(passage).version.content, Content { text, tagged })
  Server.passages.revise(@id, passage.id, change)
}

pub fn Story.reword(self, passage: Written, text: Str) {
  _ = @wren.send(@revising(passage, text, @entry(passage).version.content.tagged))
}

pub fn Story.moving(self, passage: Written, chapter_id: Str, place: Place) -> ExportCall<()> {
  Server.passages.move(@id, passage.id, chapter_id, place)
}

pub fn Story.splitting(self, passage: Written, start: Str) -> ExportCall<List<Text>> {
  Server.reshaping.split(@id, passage.id, Seen.of(@entry(passage).version.content), start)
}

pub fn Story.split(self, passage: Written, start: Str) -> (Written, Written) {
  ids = @wren.send(@splitting(passage, start))
  (Written { ..passage, id: ids[0] }, Written { ..passage, id: ids[1] })
}

pub fn Story.joining(self, first: Written, second: Written) -> ExportCall<Text> {
  pair = Pair {
    first_id: first.id,
    first: @entry(first).version.content,
    second_id: second.id,
    second: @entry(second).version.content,
  }

  Server.reshaping.join(@id, Seen.of(pair))
}

pub fn Story.join(self, first: Written, second: Written) -> Written {
  Written { ..first, id: @wren.send(@joining(first, second)) }
}

pub fn Story.deleting(self, passage: Written) -> ExportCall<()> {
  Server.passages.delete(@id, passage.id, Seen.of(@entry(passage).version.content))
}

// ## The client's decisions

pub fn Story.answering(self, passage: Written, verdict: Verdict) -> ExportCall<()> {
  Server.decisions.answer(@id, passage.id, Seen.of(@entry(passage).version), verdict)
}

pub fn Story.releasing(self, passage: Written, also_agree: Bool = true) -> ExportCall<()> {
  Server.decisions.release(@id, passage.id, Seen.of(@entry(passage).version), also_agree)
}

pub fn Story.release(self, passage: Written) { @cora.send(@releasing(passage)) }

// The press at the foot of a chapter, from a screen which says that it covers these passages.
pub fn Story.agreeing_to(self, chapter_id: Str, passages: [Written]) -> ExportCall<Int> {
  var rest = Rest { passages: [], addresses: Map() }
  for passage in passages {
    Entry { id, revision, version, .. } = @entry(passage)
    rest.passages.push(Covered { id, revision, is_released: version.is_released })
    for i, person_id in version.content.tagged { rest.addresses[person_id] = version.addresses[i] }
  }

  Server.rest.agree(@id, chapter_id, Seen.of(rest))
}

pub fn Story.take_back(self, passage: Written) {
  @cora.send(Server.decisions.take_back(@id, passage.id))
}

// Adds this many relatives, and releases a passage that tags them all.
pub fn Story.release_to_crowd(self, size: Int) -> ignorable Written {
  ids = List.filled_by(size, i => @add_relative("kin{i}"))
  wedding = @write(@add_chapter("The Wedding"), "Everyone came.", ids)
  @release(wedding)
  wedding
}

// ## Relatives' replies

pub data Relative { id: Text, user: TestClient }

// Has a relative who's been invited create an account and accept.
pub fn Story.bring_in(self, id: Str) -> Relative {
  user = joined(@member(id).details.name)
  user.send(Server.invitations.accept(@id))
  Relative { id, user }
}

pub fn Story.excerpts(self, relative: Relative) -> List<Excerpt> {
  relative.user.send(Server.reading.mine(@id)).excerpts
}

pub fn Story.replying(
  self,
  relative: Relative,
  passage: Written,
  verdict: Verdict,
) -> ExportCall<()> {
  excerpt = @excerpts(relative).first_where(it => it.id == passage.id) else panic("not shown")
  Server.reading.answer(@id, Seen.of(excerpt), verdict)
}

pub fn Story.reply(self, relative: Relative, passage: Written, verdict: Verdict) {
  relative.user.send(@replying(relative, passage, verdict))
}

// Cora has agreed to one passage and released it to Rosa and Tom, who have joined but not replied.
pub fn story_with_song() -> (Story, Written, Relative, Relative) {
  story = Story()
  (rosa, tom) = (story.add_relative("Rosa", "Sister"), story.add_relative("Tom", "Brother"))
  song = story.write(story.add_chapter("The Harbor"), "Rosa and Tom sang.", [rosa, tom])
  story.release(song)
  (story, song, story.bring_in(rosa), story.bring_in(tom))
}
