// What the scenes share.
import calls { Edit, ExportCall, Seen }
import email { Email }
import server/scenarios { Checkpoint, TestClient, wait }
import ./account { joined }
import ./family { Details, Member }
import ./invitations
import ./memoirs

pub fn address(name: Str) -> Email {
  Email.read("{name}@example.com") else panic("not an address")
}

// The text of each mail that they've been sent.
pub fn letters_to(mailbox: Str, since: Checkpoint) -> List<Text> {
  wait(10s)
  since.outgoing_calls("MAIL {mailbox}@example.com").map(call => copy call.body)
}

// A memoir that Wren is writing for Cora. A method whose name ends in "ing" makes a call from
// what's saved now, for a test to send when it likes, as anyone.
pub data Story { id: Text, wren: TestClient, cora: TestClient }

pub fn Story.new() -> Story {
  (wren, cora) = (joined("Wren"), joined("Cora"))
  id = wren.send(Server.memoirs.start("Salt and Oranges", "Cora", address("cora")))
  cora.send(Server.invitations.accept(id))
  Story { id, wren, cora }
}

// ## People

pub fn Story.add_relative(self, name: Str, relation: Str = "") -> Text {
  @wren.send(Server.family.add(@id, Details { name, relation, email: address(name) }))
}

pub fn Story.member(self, id: Str) -> Member {
  @wren.send(Server.family.list(@id)).first_where(it => it.id == id) else panic("not listed")
}

pub fn Story.readdressing(self, id: Str, mailbox: Str) -> ExportCall<Details> {
  details = @member(id).details
  Server.family.correct(@id, id, Edit.of(details, Details { ..details, email: address(mailbox) }))
}

pub fn Story.removing(self, id: Str) -> ExportCall<()> {
  Server.family.remove(@id, id, Seen.of(@member(id).details))
}
