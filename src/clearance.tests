fn with_two(client: Answer, rosa: Answer, tom: Answer, is_released: Bool = true) -> Clearance {
  relatives: List<Tagged> = [Tagged { id: "rosa", answer: rosa }, Tagged { id: "tom", answer: tom }]
  Clearance { is_released, client, relatives }
}

const everyone: List<Text> = [client_id, "rosa", "tom", "uma"]

fn awaited(clearance: Clearance) -> List<Text> { everyone.filter(id => clearance.awaits(id)) }
fn freeing(clearance: Clearance) -> List<Text> { everyone.filter(id => clearance.is_freed_by(id)) }

test "a reply counts only for the words that it was given to" {
  passage = Passage { text: "Rosa sang.", tagged: ["rosa"] }
  reply = Reply { verdict: :agreed, text: "Rosa sang.", revision: 1, at: Moment.epoch() }
  who = each(client_id, "rosa")
  expect answer(passage, who, none) is :awaited
  expect answer(passage, who, reply) is :agreed
  expect answer(passage, who, Reply { ..reply, verdict: :wants_change("No.") }) is :wants_change
  expect answer(Passage { ..passage, text: "Rosa sang!", revision: 2 }, who, reply) is :awaited
}

test "new tags need the client's answer again, but not a relative's" {
  retagged = Passage { text: "Rosa sang.", tagged: ["rosa", "tom"], revision: 2 }
  reply = Reply { verdict: :agreed, text: "Rosa sang.", revision: 1, at: Moment.epoch() }
  expect answer(retagged, client_id, reply) is :awaited
  expect answer(retagged, "rosa", reply) is :agreed
}

test "a passage with no tags needs only the client, and no release" {
  unread = Clearance { is_released: false, client: :awaited, relatives: [] }
  expect unread.stage() is :with_client and freeing(unread) == [client_id]
  expect Clearance { ..unread, client: :agreed }.stage() is :printable
}

test "while two replies are missing, neither frees the passage" {
  passage = with_two(:agreed, :awaited, :awaited)
  expect passage.stage() is :with_relatives
  expect awaited(passage) == ["rosa", "tom"] and freeing(passage).is_empty()
  expect freeing(with_two(:awaited, :agreed, :awaited)).is_empty()
  expect freeing(with_two(:agreed, :agreed, :awaited)) == ["tom"]
}

test "no reply frees a passage that someone wants changed" {
  passage = with_two(:agreed, :wants_change, :awaited)
  expect passage.stage() is :needs_change
  expect awaited(passage) == ["tom"] and freeing(passage).is_empty()
  expect freeing(with_two(:agreed, :wants_change, :agreed)).is_empty()
}

test "a passage that's held back waits for the client, and for no relative" {
  passage = with_two(:agreed, :agreed, :awaited, is_released: false)
  expect passage.stage() is :with_client
  expect awaited(passage) == [client_id] and freeing(passage).is_empty()
  expect freeing(with_two(:agreed, :agreed, :agreed, is_released: false)) == [client_id]
}
