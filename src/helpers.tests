// What the scenes share.
import calls { Edit, ExportCall, Seen }
import email { Email }
import server/scenarios { Checkpoint, TestClient, wait }
import ./account { joined }
import ./chapters
import ./family { Details, Member }
import ./invitations
import ./manuscript { Entry }
import ./memoirs
import ./passages { Content }

pub fn address(name: Str) -> Email {
  Email.read("{name}@example.com") else panic("not an address")
}

// The text of each mail that they've been sent.
pub fn letters_to(mailbox: Str, since: Checkpoint) -> List<Text> {
  wait(10s)
  since.outgoing_calls("MAIL {mailbox}@example.com").map(call => copy call.body)
}

// A memoir that Wren is writing for Cora. A method whose name ends in "ing" makes a call from
// what's saved now, for a test to send when it likes, as anyone.
pub data Story { id: Text, wren: TestClient, cora: TestClient }

pub fn Story.new() -> Story {
  (wren, cora) = (joined("Wren"), joined("Cora"))
  id = wren.send(Server.memoirs.start("Salt and Oranges", "Cora", address("cora")))
  cora.send(Server.invitations.accept(id))
  Story { id, wren, cora }
}

// ## People

pub fn Story.add_relative(self, name: Str, relation: Str = "") -> Text {
  @wren.send(Server.family.add(@id, Details { name, relation, email: address(name) }))
}

pub fn Story.member(self, id: Str) -> Member {
  @wren.send(Server.family.list(@id)).first_where(it => it.id == id) else panic("not listed")
}

pub fn Story.readdressing(self, id: Str, mailbox: Str) -> ExportCall<Details> {
  details = @member(id).details
  Server.family.correct(@id, id, Edit.of(details, Details { ..details, email: address(mailbox) }))
}

pub fn Story.removing(self, id: Str) -> ExportCall<()> {
  Server.family.remove(@id, id, Seen.of(@member(id).details))
}

// ## Passages

pub data Written { chapter_id: Text, id: Text }

pub fn Story.add_chapter(self, title: Str) -> Text { @wren.send(Server.chapters.add(@id, title)) }

pub fn Story.write(self, chapter_id: Str, text: Str, tagged: List<Text>) -> Written {
  id = @wren.send(Server.passages.add(@id, chapter_id, Content { text, tagged }))
  Written { chapter_id, id }
}

pub fn Story.entries(self, chapter_id: Str) -> List<Entry> {
  @wren.send(Server.manuscript.chapter(@id, chapter_id)).entries
}

pub fn Story.entry(self, passage: Written) -> Entry {
  @entries(passage.chapter_id).first_where(it => it.id == passage.id) else panic("not listed")
}

pub fn Story.revising(
  self,
  passage: Written,
  text: Str,
  tagged: List<Text>,
) -> ExportCall<Content> {
  change = Edit.of(@entry(passage).version.content, Content { text, tagged })
  Server.passages.revise(@id, passage.id, change)
}

pub fn Story.reword(self, passage: Written, text: Str) {
  _ = @wren.send(@revising(passage, text, @entry(passage).version.content.tagged))
}

pub fn Story.deleting(self, passage: Written) -> ExportCall<()> {
  Server.passages.delete(@id, passage.id, Seen.of(@entry(passage).version.content))
}
