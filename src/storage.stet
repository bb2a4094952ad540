// How much one account may store. Anyone can join, and a full server refuses everyone's changes.
// Replies aren't counted, so that an objection is never refused for want of room.
import ./saved/outline { Memoir }
import ./saved/wording { Passage }

pub const max_bytes = 30_000_000

// Titles and people's details are short, so each counts as the most that it could take.
pub const title_bytes = 1_000
pub const person_bytes = 1_500

pub fn outline_bytes(memoir: Memoir) -> Int { title_bytes * (1 + memoir.chapters.size) }

// Besides its words, it has its keys, a place in the outline, and an id for each tag.
pub fn passage_bytes(passage: Passage) -> Int { 200 + passage.text.size + 40 * passage.tagged.size }
