// A passage, and one person's reply to it.

pub type PassageText = Text
  where not it.is_blank() and it.char_count() <= 10_000,
    "Write a passage of up to 10,000 characters."

pub type Note = Text
  where not it.is_blank() and it.char_count() <= 2_000,
    "Say what you'd like changed, in up to 2,000 characters."

// `tagged` has the ids of the relatives that it mentions. `revision` goes up whenever they or the
// text change.
pub data Passage {
  text: PassageText,
  tagged: List<Text>,
  revision: Int = 1,
  is_released: Bool = false,
}

pub type Verdict = agreed | wants_change(note: Note)

// Someone's latest reply to a passage. It keeps the words that they were shown, so that it can
// never count for any others.
pub data Reply { verdict: Verdict, text: Text, revision: Int, at: Moment }

pub fn Reply.new(passage: Passage, verdict: Verdict, at: Moment) -> Reply {
  Reply { verdict, text: passage.text, revision: passage.revision, at }
}

// A request for a change, as it's carried from a passage that was split or joined.
pub data Request { note: Note, at: Moment }

// One person's requests beside one passage. `paid_by` is the writer's account, whose room they
// take.
pub data Carried { requests: List<Request>, paid_by: Text }
