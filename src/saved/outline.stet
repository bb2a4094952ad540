// A memoir's title, and the order of its chapters and passages.

pub type Title = Text
  where not it.is_blank() and it.char_count() <= 120, "Enter a title of up to 120 characters."

pub data Chapter { id: Text, title: Title, passage_ids: List<Text> = [] }
pub data Memoir { title: Title, chapters: List<Chapter> = [] }

// In the order of the book.
pub fn Memoir.passage_ids(self) -> List<Text> { @chapters.flat_map(chapter => chapter.passage_ids) }

pub fn Memoir.drop_passage(edit self, id: Str) {
  for edit chapter in @chapters { chapter.passage_ids.retain(other => other != id) }
}
