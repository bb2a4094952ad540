// Whether a passage may be printed, and if not, whom it's waiting for.
import ./saved/persons { client_id }
import ./saved/wording { Passage, Reply }

// Where one person stands on a passage as it is now.
pub type Answer = awaited | agreed | wants_change

// A relative answers for the words alone. The client also answers for who is tagged, so that the
// writer can't get round an objection by removing a tag.
pub fn answer(passage: Passage, person_id: Str, latest: Reply?) -> Answer {
  reply = latest else return :awaited
  if reply.text != passage.text { return :awaited }
  if person_id == client_id and reply.revision != passage.revision { return :awaited }
  if reply.verdict is :agreed { :agreed } else { :wants_change }
}

pub data Tagged { id: Text, answer: Answer }
pub data Clearance { is_released: Bool, client: Answer, relatives: List<Tagged> }

pub type Stage = printable | with_relatives | with_client | needs_change

pub fn Clearance.stage(self) -> Stage {
  claim (result is :printable)
    == (@client is :agreed and every it in @relatives { it.answer is :agreed and @is_released })

  if @client is :wants_change or @relatives.any(it => it.answer is :wants_change) {
    return :needs_change
  }

  if @client is :awaited or @needs_release() { return :with_client }
  if @relatives.any(it => it.answer is :awaited) { :with_relatives } else { :printable }
}

fn Clearance.needs_release(self) -> Bool { not @is_released and not @relatives.is_empty() }

// Whether this person can see the passage, and still has something to do about it.
pub fn Clearance.awaits(self, person_id: Str) -> Bool {
  if person_id == client_id {
    return @client is :awaited or (@client is :agreed and @needs_release())
  }

  @is_released and @relatives.any(it => it.id == person_id and it.answer is :awaited)
}

// Whether a yes from this person is all that the passage is waiting for.
pub fn Clearance.is_freed_by(self, person_id: Str) -> Bool {
  @awaits(person_id)
    and (person_id == client_id or @client is :agreed)
    and @relatives.all(
      it => it.answer is :agreed or (it.id == person_id and person_id != client_id)
    )
}

// Whether `after` is `before` with a yes from this person. The client's yes includes a release.
spec fn is_after_yes(before: Clearance, after: Clearance, person_id: Str) -> Bool {
  if person_id == client_id {
    return after.is_released and after.client is :agreed and after.relatives == before.relatives
  }

  after.is_released == before.is_released
    and after.client == before.client
    and after.relatives.size == before.relatives.size
    and every i, it in before.relatives {
      after.relatives[i].answer == if it.id == person_id { Answer.agreed } else { it.answer }
    }
}

// A passage counts as one that someone would free just when their yes really would free it.
pub proof fn a_yes_frees_what_was_promised(before: Clearance, after: Clearance, person_id: Str) {
  require is_after_yes(before, after, person_id)
  claim before.is_freed_by(person_id) == (before.awaits(person_id) and after.stage() is :printable)
  claim if before.stage() is :printable { not before.awaits(person_id) }
}
