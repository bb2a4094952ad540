// A memoir's title, and the order of its chapters and passages.

pub type Title = Text
  where not it.is_blank() and it.char_count() <= 120, "Enter a title of up to 120 characters."

pub data Chapter { id: Text, title: Title, passage_ids: List<Text> = [] }
pub data Memoir { title: Title, chapters: List<Chapter> = [] }

// In the order of the book.
pub fn Memoir.passage_ids(self) -> List<Text> { @chapters.flat_map(chapter => chapter.passage_ids) }

pub spec fn Memoir.times_listed(self, id: Str) -> Int {
  @chapters.sum(chapter => chapter.passage_ids.count(it => it == id))
}

// Whether this has `other`'s title and passages, except that a chapter may also end with `id`.
pub spec fn Memoir.has_only_added(self, other: Memoir, id: Str) -> Bool {
  @title == other.title
    and @chapters.size == other.chapters.size
    and every i, chapter in @chapters {
      chapter.passage_ids == other.chapters[i].passage_ids
        or chapter.passage_ids == other.chapters[i].passage_ids + [Text(id)]
    }
}

pub fn Memoir.add_passage(edit self, chapter_at: Size, id: Str) {
  claim @has_only_added(old self, id)
  claim every other: Text {
    @times_listed(other) == old @times_listed(other) + if other == id { 1 } else { 0 }
  }

  @chapters[chapter_at].passage_ids.push(id)
}

// Whether this has `other`'s title and passages, apart from `id`.
pub spec fn Memoir.has_only_dropped(self, other: Memoir, id: Str) -> Bool {
  @title == other.title
    and @chapters.size == other.chapters.size
    and every i, chapter in @chapters {
      chapter.passage_ids == other.chapters[i].passage_ids.filter(it => it != id)
    }
}

pub fn Memoir.drop_passage(edit self, id: Str) {
  claim @has_only_dropped(old self, id)
  claim every other: Text {
    @times_listed(other) == if other == id { 0 } else { old @times_listed(other) }
  }

  @chapters = @chapters.map(chapter => chapter.without(id))
}

fn Chapter.without(self, id: Str) -> Chapter {
  claim result.passage_ids == @passage_ids.filter(it => it != id)
  claim every other: Text {
    result.passage_ids.count(it => it == other)
      == if other == id { 0 } else { @passage_ids.count(it => it == other) }
  }

  Chapter { ..self, passage_ids: @passage_ids.filter(other => other != id) }
}

// Counting an id in the whole book is the same as counting it chapter by chapter.
pub proof fn counts_add_up(chapters: [Chapter], id: Str) {
  claim chapters.flat_map(chapter => chapter.passage_ids).count(it => it == id)
    == chapters.sum(chapter => chapter.passage_ids.count(it => it == id))

  if chapters.size > 0 { counts_add_up(chapters[1..], id) }
}
