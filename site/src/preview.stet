// The pieces of a paste and their tags, which have to stay with them as its text is edited.

// `is_unclear` says that its tags were found afresh, since it can't be told from a twin.
pub data Piece { words: Text, tags: List<Text>, is_unclear: Bool = false }

pub type Preview {
  pub readonly pieces: List<Piece> = [],

  // So that one slip in the text, such as a stray blank line, doesn't undo the writer's tagging.
  known_tags: Map<(Text, Int), List<Text>> = Map(),
}

pub fn Preview.new() -> Preview { Preview {} }

pub fn Preview.words(self) -> List<Text> { @pieces.map(piece => copy piece.words) }

pub fn Preview.tags(self) -> List<List<Text>> { @pieces.map(piece => copy piece.tags) }

// Starts over, from a draft that has come back or been thrown away.
pub fn Preview.restore(edit self, words: [Text], tags: [List<Text>]) {
  @known_tags.clear()
  @pieces = List.filled_by(words.size, i => Piece { words: words[i], tags: tags.get(i) else [] })
}

pub fn Preview.set_tags(edit self, at: Int, tags: List<Text>) { @pieces[at].tags = tags }

// Follows an edit, after which the pieces have these words. `find` gives a new piece its tags.
pub fn Preview.follow(edit self, words: [Text], find: fn(Str) -> List<Text>) {
  for i, key in keys_of(@words()) { @known_tags[key] = @pieces[i].tags }

  @pieces =
    keys_of(words).map(key => Piece { words: key.0, tags: @known_tags.get(key) else find(key.0) })
}

// Each piece's words, and how many pieces with the same words come before it.
fn keys_of(pieces: [Text]) -> List<(Text, Int)> {
  var counts = Map<Text, Int>(), keys = List<(Text, Int)>()
  for piece in pieces {
    edit count = counts.get_or_insert(piece, 0)
    keys.push((piece, count))
    count += 1
  }

  keys
}
