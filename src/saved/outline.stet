// A memoir's title, and the order of its chapters and passages.

pub type Title = Text
  where not it.is_blank() and it.char_count() <= 120, "Enter a title of up to 120 characters."

pub data Chapter { id: Text, title: Title, passage_ids: List<Text> = [] }
pub data Memoir { title: Title, chapters: List<Chapter> = [] }

// In the order of the book.
pub fn Memoir.passage_ids(self) -> List<Text> { @chapters.flat_map(chapter => chapter.passage_ids) }

pub spec fn Memoir.times_listed(self, id: Str) -> Int {
  @chapters.sum(chapter => chapter.passage_ids.count(it => it == id))
}

// Where in a chapter a passage goes. It isn't a number, since the screen may be out of date.
pub type Place = start | after(passage_id: Text) | end

// Returns none if the place is after a passage that isn't in this chapter.
pub fn Chapter.position(self, place: Place) -> Size? {
  match place {
    :start => 0
    :after(id) => (try @passage_ids.find(id)) + 1
    :end => @passage_ids.size
  }
}

// The place that a passage has, if it's in this chapter.
pub fn Chapter.place_of(self, id: Str) -> Place? {
  at = try @passage_ids.find(id)
  if at == 0 { :start } else { :after(@passage_ids[at - 1]) }
}

// Whether this has `other`'s title and passages, except that one chapter may have `ids` at `place`.
pub spec fn Memoir.has_only_added(
  self,
  other: Memoir,
  ids: [Text],
  chapter_id: Str,
  place: Place,
) -> Bool {
  @title == other.title
    and @chapters.size == other.chapters.size
    and every i, chapter in @chapters {
      was = other.chapters[i].passage_ids
      chapter.passage_ids == was
        or (chapter.id == chapter_id and any at in 0..=was.size {
          is_at(was, place, at) and chapter.passage_ids == was[..at] + ids + was[at..]
        })
    }
}

spec fn is_at(ids: [Text], place: Place, at: Int) -> Bool {
  match place {
    :start => at == 0
    :after(id) => ids.get(at - 1) == id
    :end => at == ids.size
  }
}

// Returns false, and changes nothing, if that chapter has no such place.
pub fn Memoir.add_passages(edit self, ids: [Text], chapter_at: Size, place: Place) -> Bool {
  claim if result {
    @has_only_added(old self, ids, old @chapters[chapter_at].id, place)
  }

  claim if result {
    every other: Text {
      @times_listed(other) == old @times_listed(other) + ids.count(it => it == other)
    }
  }

  at = @chapters[chapter_at].position(place) else return false
  was = @chapters[chapter_at].passage_ids
  @chapters[chapter_at].passage_ids = was[..at] + ids + was[at..]
  true
}

// `to` is its position once it's there.
pub fn Memoir.move_chapter(edit self, from: Size, to: Size) {
  claim @title == old @title and is_permutation(@chapters, old @chapters)
  claim every id: Text { @times_listed(id) == old @times_listed(id) }

  chapter = @chapters.remove(from)
  @chapters.insert(to, chapter)
}

// Whether this has `other`'s title and passages, apart from `id`.
pub spec fn Memoir.has_only_dropped(self, other: Memoir, id: Str) -> Bool {
  @title == other.title
    and @chapters.size == other.chapters.size
    and every i, chapter in @chapters {
      chapter.passage_ids == other.chapters[i].passage_ids.filter(it => it != id)
    }
}

pub fn Memoir.drop_passage(edit self, id: Str) {
  claim @has_only_dropped(old self, id)
  claim every other: Text {
    @times_listed(other) == if other == id { 0 } else { old @times_listed(other) }
  }

  @chapters = @chapters.map(chapter => chapter.without(id))
}

fn Chapter.without(self, id: Str) -> Chapter {
  claim result.passage_ids == @passage_ids.filter(it => it != id)
  claim every other: Text {
    result.passage_ids.count(it => it == other)
      == if other == id { 0 } else { @passage_ids.count(it => it == other) }
  }

  Chapter { ..self, passage_ids: @passage_ids.filter(other => other != id) }
}

// Counting an id in the whole book is the same as counting it chapter by chapter.
pub proof fn counts_add_up(chapters: [Chapter], id: Str) {
  claim chapters.flat_map(chapter => chapter.passage_ids).count(it => it == id)
    == chapters.sum(chapter => chapter.passage_ids.count(it => it == id))

  if chapters.size > 0 { counts_add_up(chapters[1..], id) }
}
