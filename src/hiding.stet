// Lemmas which say that adding, dropping or moving a hidden passage leaves a relative's list as it
// was. Only proofs use these.
import ./facts
import ./saved/outline { Chapter, Memoir, Place }
import ./state { State }

// Whoever could see none of `ids` has the same passages as before, in the same order, under the
// same title.
pub spec fn hides_change(before: State, after: State, memoir_id: Str, ids: [Text]) -> Bool {
  facts.memoir(after, memoir_id)?.title == facts.memoir(before, memoir_id)?.title
    and every person_id: Text {
      if every id in ids { not facts.is_released_to(before, memoir_id, id, person_id) } {
        have_same_list(before, after, memoir_id, person_id)
      }
    }
}

pub proof fn adding_is_hidden(
  a: State,
  b: State,
  memoir_id: Str,
  ids: [Text],
  chapter_id: Str,
  place: Place,
) {
  require facts.memoir(a, memoir_id) is some(before)
    and facts.memoir(b, memoir_id) is some(after)
    and after.has_only_added(before, ids, chapter_id, place)
  require every id in ids { facts.passage(a, memoir_id, id) is none }
  require every id: Text, person_id: Text {
    facts.is_released_to(a, memoir_id, id, person_id)
      == facts.is_released_to(b, memoir_id, id, person_id)
  }

  claim hides_change(a, b, memoir_id, [])

  if facts.memoir(a, memoir_id) is some(before) and facts.memoir(b, memoir_id) is some(after) {
    prove every person_id: Text { have_same_list(a, b, memoir_id, person_id) } by {
      adding_hidden(
        before,
        after,
        ids,
        chapter_id,
        place,
        it => facts.is_released_to(a, memoir_id, it, person_id),
      )
      same_released_ids(a, b, memoir_id, person_id)
    }
  }
}

pub proof fn dropping_is_hidden(a: State, b: State, memoir_id: Str, id: Text) {
  require facts.memoir(a, memoir_id) is some(before)
    and facts.memoir(b, memoir_id) is some(after)
    and after.has_only_dropped(before, id)
  require facts.passage(b, memoir_id, id) is none
    and b.passages.differs_only_at(a.passages, (Text(memoir_id), id))
  claim hides_change(a, b, memoir_id, [id])

  if facts.memoir(a, memoir_id) is some(before) and facts.memoir(b, memoir_id) is some(after) {
    prove every person_id: Text {
      facts.is_released_to(a, memoir_id, id, person_id)
        or have_same_list(a, b, memoir_id, person_id)
    } by {
      if not facts.is_released_to(a, memoir_id, id, person_id) {
        dropping_hidden(before, after, id, it => facts.is_released_to(a, memoir_id, it, person_id))
        same_released_ids(a, b, memoir_id, person_id)
      }
    }
  }
}

// `without` is the outline between taking the passage out and putting it back.
pub proof fn moving_is_hidden(
  a: State,
  b: State,
  memoir_id: Str,
  without: Memoir,
  id: Text,
  chapter_id: Str,
  place: Place,
) {
  require facts.memoir(a, memoir_id) is some(before) and without.has_only_dropped(before, id)
  require facts.memoir(b, memoir_id) is some(after)
    and after.has_only_added(without, [id], chapter_id, place)
  require identical(a.passages, b.passages)
  claim hides_change(a, b, memoir_id, [id])

  if facts.memoir(a, memoir_id) is some(before) and facts.memoir(b, memoir_id) is some(after) {
    prove every person_id: Text {
      facts.is_released_to(a, memoir_id, id, person_id)
        or have_same_list(a, b, memoir_id, person_id)
    } by {
      if not facts.is_released_to(a, memoir_id, id, person_id) {
        dropping_hidden(
          before,
          without,
          id,
          it => facts.is_released_to(a, memoir_id, it, person_id),
        )
        adding_hidden(
          without,
          after,
          [id],
          chapter_id,
          place,
          it => facts.is_released_to(a, memoir_id, it, person_id),
        )
        same_released_ids(a, b, memoir_id, person_id)
      }
    }
  }
}

spec fn have_same_list(a: State, b: State, memoir_id: Str, person_id: Str) -> Bool {
  facts.released_ids(a, memoir_id, person_id) == facts.released_ids(b, memoir_id, person_id)
}

proof fn adding_hidden(
  before: Memoir,
  after: Memoir,
  ids: [Text],
  chapter_id: Str,
  place: Place,
  keep: fn(Text) -> Bool,
) {
  require after.has_only_added(before, ids, chapter_id, place)
  require every id in ids { not keep(id) }
  claim every i in 0..after.chapters.size {
    after.chapters[i].passage_ids.filter(keep) == before.chapters[i].passage_ids.filter(keep)
  }
}

proof fn dropping_hidden(before: Memoir, after: Memoir, id: Text, keep: fn(Text) -> Bool) {
  require after.has_only_dropped(before, id) and not keep(id)
  claim every i in 0..after.chapters.size {
    after.chapters[i].passage_ids.filter(keep) == before.chapters[i].passage_ids.filter(keep)
  }

  prove every ids: List<Text> { ids.filter(it => it != id).filter(keep) == ids.filter(keep) } by {
    dropping_what_is_filtered_out(ids, id, keep)
  }
}

pub proof fn same_released_ids(a: State, b: State, memoir_id: Str, person_id: Str) {
  spec (in_a, in_b) =
    (facts.memoir(a, memoir_id)?.chapters else [], facts.memoir(b, memoir_id)?.chapters else [])

  require every id: Text {
    facts.is_released_to(a, memoir_id, id, person_id)
      == facts.is_released_to(b, memoir_id, id, person_id)
  }

  require in_a.size == in_b.size
  require every i in 0..in_a.size {
    in_a[i].passage_ids.filter(id => facts.is_released_to(a, memoir_id, id, person_id))
      == in_b[i].passage_ids.filter(id => facts.is_released_to(a, memoir_id, id, person_id))
  }

  claim facts.released_ids(a, memoir_id, person_id) == facts.released_ids(b, memoir_id, person_id)

  filters_agree(in_a, in_b, id => facts.is_released_to(a, memoir_id, id, person_id))
  filter_same(
    facts.passage_ids(b, memoir_id),
    id => facts.is_released_to(a, memoir_id, id, person_id),
    id => facts.is_released_to(b, memoir_id, id, person_id),
  )
}

proof fn filters_agree(a: [Chapter], b: [Chapter], keep: fn(Text) -> Bool) {
  require a.size == b.size
  require every i in 0..a.size {
    a[i].passage_ids.filter(keep) == b[i].passage_ids.filter(keep)
  }

  claim a.flat_map(chapter => chapter.passage_ids).filter(keep)
    == b.flat_map(chapter => chapter.passage_ids).filter(keep)

  if a.size > 0 { filters_agree(a[1..], b[1..], keep) }
}

proof fn dropping_what_is_filtered_out(ids: [Text], id: Text, keep: fn(Text) -> Bool) {
  require not keep(id)
  claim ids.filter(it => it != id).filter(keep) == ids.filter(keep)

  if ids.size > 0 { dropping_what_is_filtered_out(ids[1..], id, keep) }
}
