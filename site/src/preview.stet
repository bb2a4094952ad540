// The pieces of a paste and their tags, which have to stay with them as the paste is edited.
import ./matching { Matching }

// A piece that's reworded gets a new `id`, and keeps its `row` on the screen. `is_unclear` says
// that its tags were found afresh, since it can't be told from a twin.
pub data Piece {
  id: Int,
  key row: Int,
  text: Text,
  tags: List<Text>,
  is_unclear: Bool = false,
  is_retagged: Bool = false,
}

pub fn Piece.has_tags(self, tags: [Text]) -> Bool { @tags.sorted() == tags.sorted() }

pub fn texts_of(pieces: [Piece]) -> List<Text> { pieces.map(piece => copy piece.text) }

pub type Preview {
  pub readonly pieces: List<Piece> = [],
  last_id: Int = 0,
  history: History = History {},
}

pub fn Preview.new() -> Preview { Preview {} }

pub fn Preview.texts(self) -> List<Text> { texts_of(@pieces) }

pub fn Preview.tags(self) -> List<List<Text>> { @pieces.map(piece => copy piece.tags) }

// Starts over, from a draft that has come back or been thrown away.
pub fn Preview.restore(edit self, texts: [Text], tags: [List<Text>]) {
  @history = History {}
  @pieces.clear()
  for i, text in texts {
    id = @new_id()
    @pieces.push(Piece { id, row: id, text, tags: tags.get(i) else [] })
  }
}

pub fn Preview.set_tags(edit self, at: Int, tags: List<Text>) {
  @pieces[at].tags = tags
  @pieces[at].is_unclear = false
  @pieces[at].is_retagged = true
}

// Follows an edit, after which the pieces have these texts. `find` gives a new piece its tags.
pub fn Preview.follow(edit self, texts: [Text], find: fn(Str) -> List<Text>) {
  before = Frozen.of(replace(edit @pieces, []))
  var matching = Matching(before, texts)
  @history.add(matching.taken, before)
  mixed_up = @history.recognize(edit matching, find)
  @history.forget_needless(matching.taken, mixed_up, find)
  if texts.is_empty() { @history.keep_only_hers(find) }

  still_unclear = texts_of(before.filter(it => it.is_unclear))
  @lay_out(matching, Set.of(mixed_up.keys() + still_unclear), find)
}

// Each piece is the earlier one that it's known to be, or else a new one. No two share a row.
fn Preview.lay_out(edit self, matching: Matching, unclear: Set<Text>, find: fn(Str) -> List<Text>) {
  var used_rows = Set<Int>()
  for i, text in matching.texts {
    var piece = matching.known[i] else {
      id = @new_id()
      row = matching.rows[i] else id
      Piece { id, row, text, tags: find(text), is_unclear: unclear.has(text) }
    }

    if not used_rows.add(piece.row) { piece.row = @new_id() }
    @pieces.push(piece)
  }
}

fn Preview.new_id(edit self) -> Int {
  @last_id += 1
  @last_id
}

// ## What edits have taken away

// For a text whose tags the writer changed, all the pieces as they were when an edit last took one
// with that text away. So one slip, such as a stray blank line, doesn't undo her tagging.
type History { last_seen: Map<Text, Frozen<List<Piece>>> = Map() }

fn History.add(edit self, taken: Set<Text>, before: Frozen<List<Piece>>) {
  for text in taken { @last_seen[text] = before }
}

// Matches the pieces that have moved or come back. Returns the texts of any twins that it couldn't,
// if that loses some of their tagging.
fn History.recognize(self, edit matching: Matching, find: fn(Str) -> List<Text>) -> Set<Text> {
  var mixed_up = Set<Text>()
  for text, earlier in @last_seen {
    candidates = matching.recognize(text, earlier)
    if candidates.any(it => not it.has_tags(find(text))) { mixed_up.add(text) }
  }

  mixed_up
}

// Of what an edit has just taken, twins that it mixed up stay so, and tags that were only found can
// be found again.
fn History.forget_needless(
  edit self,
  taken: Set<Text>,
  mixed_up: Set<Text>,
  find: fn(Str) -> List<Text>,
) {
  @last_seen.retain((text, earlier) => {
    if not taken.has(text) { return true }
    found = find(text)
    not mixed_up.has(text) and earlier.any(it => it.text == text and not it.has_tags(found))
  })
}

// An empty box is a fresh start, for all but the writer's own tags. A tag that's merely missing
// isn't her doing if the family has changed since the piece was pasted.
fn History.keep_only_hers(edit self, find: fn(Str) -> List<Text>) {
  @last_seen.retain((text, earlier) => {
    found = find(text)
    earlier.any(
      it => it.text == text and (it.is_retagged or it.tags.any(tag => not found.has(tag)))
    )
  })
}
