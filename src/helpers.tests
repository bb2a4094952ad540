// What the scenes share.
import email { Email }
import server/scenarios { Checkpoint, wait }

pub fn address(name: Str) -> Email {
  Email.read("{name}@example.com") else panic("not an address")
}

// The text of each mail that they've been sent.
pub fn letters_to(mailbox: Str, since: Checkpoint) -> List<Text> {
  wait(10s)
  since.outgoing_calls("MAIL {mailbox}@example.com").map(call => copy call.body)
}
