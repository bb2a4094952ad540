// The pieces of a paste and their tags, which have to stay with them as its text is edited. Only
// the words before and after an edit are known, so twins, which are pieces with the same words,
// can only be told apart by what's around them.

// A piece that's reworded gets a new `id`, and keeps its `row` on the screen. `is_unclear` says
// that its tags were found afresh, since it can't be told from a twin.
pub data Piece {
  id: Int,
  key row: Int,
  words: Text,
  tags: List<Text>,
  is_unclear: Bool = false,
  is_retagged: Bool = false,
}

pub type Preview {
  pub readonly pieces: List<Piece> = [],
  last_id: Int = 0,

  // For words whose tags the writer changed, all the pieces as they were when an edit last took one
  // with those words away. So one slip, such as a stray blank line, doesn't undo her tagging.
  last_seen: Map<Text, Frozen<List<Piece>>> = Map(),
}

pub fn Preview.new() -> Preview { Preview {} }

pub fn Preview.words(self) -> List<Text> { words_of(@pieces) }

pub fn Preview.tags(self) -> List<List<Text>> { @pieces.map(piece => copy piece.tags) }

// Starts over, from a draft that has come back or been thrown away.
pub fn Preview.restore(edit self, words: [Text], tags: [List<Text>]) {
  @last_seen.clear()
  @pieces.clear()
  for i, text in words {
    id = @new_id()
    @pieces.push(Piece { id, row: id, words: text, tags: tags.get(i) else [] })
  }
}

pub fn Preview.set_tags(edit self, at: Int, tags: List<Text>) {
  @pieces[at].tags = tags
  @pieces[at].is_unclear = false
  @pieces[at].is_retagged = true
}

// Follows an edit, after which the pieces have these words. `find` gives a new piece its tags.
pub fn Preview.follow(edit self, words: [Text], find: fn(Str) -> List<Text>) {
  before = Frozen.of(replace(edit @pieces, []))
  var matching = compare(before, words)
  for text in matching.taken { @last_seen[text] = before }

  var unclear = Set<Text>()
  for text, earlier in @last_seen {
    candidates = matching.recognize(text, earlier)
    if candidates.any(it => not is_same(it.tags, find(text))) { unclear.add(text) }
  }

  var used_rows = Set<Int>()
  for i, text in words {
    var piece = matching.known[i] else {
      id = @new_id()
      is_unclear = unclear.has(text) or before.any(it => it.is_unclear and it.words == text)
      Piece { id, row: matching.rows[i] else id, words: text, tags: find(text), is_unclear }
    }

    if not used_rows.add(piece.row) { piece.row = @new_id() }
    @pieces.push(piece)
  }

  // Twins that this edit has mixed up stay so, and tags that were only found can be found again.
  for text in matching.taken {
    found = find(text)
    if unclear.has(text) or before.all(it => it.words != text or is_same(it.tags, found)) {
      _ = @last_seen.swap_remove(text)
    }
  }

  if words.is_empty() {
    @last_seen.retain((text, earlier) => has_her_tags(earlier, text, find(text)))
  }
}

// A tag that's merely missing isn't her doing if the family has changed since the piece was pasted.
fn has_her_tags(pieces: [Piece], text: Str, found: [Text]) -> Bool {
  pieces.any(it => it.words == text and (it.is_retagged or it.tags.any(tag => not found.has(tag))))
}

fn Preview.new_id(edit self) -> Int {
  @last_id += 1
  @last_id
}

// ## Which piece is which

// For each piece after an edit: its words, its row if the edit left it alone or only reworded it,
// and the earlier piece that it's known to be. `taken` has the words that the edit took away.
type Matching { words: [Text], rows: List<Int?>, known: List<Piece?>, taken: Set<Text> }

// Matches the pieces that an edit left alone.
fn compare(before: [Piece], words: [Text]) -> Matching {
  (head, tail) = untouched_ends(before, words)
  (removed, added) = (before[head..before.size - tail], words[head..words.size - tail])
  taken = Set.of(words_of(removed.filter(it => not it.is_unclear)))

  // If it both took and put some words, any piece that has them may be one that it moved.
  moved = Set.of(added.filter(it => taken.has(it)))
  is_rewording = removed.size == 1 and added.size == 1
  var rows = List<Int?>(), known = List<Piece?>()
  for i, text in words {
    earlier = if i >= words.size - tail {
      before.get(i - words.size + before.size)
    } else if i < head or is_rewording {
      before.get(i)
    } else {
      none
    }

    is_known =
      earlier is some(it) and it.words == text and not it.is_unclear and not moved.has(text)
    rows.push(earlier?.row)
    known.push(if is_known { earlier } else { none })
  }

  Matching { words, rows, known, taken }
}

// How many pieces at the start, and at the end, an edit can't have touched. When a twin is added or
// removed beside another, the two ends would overlap, and neither counts what they share.
fn untouched_ends(before: [Piece], after: [Text]) -> (Int, Int) {
  most = min(before.size, after.size)
  var head = 0, tail = 0
  while head < most and before[head].words == after[head] { head += 1 }
  while tail < most and before[before.size - 1 - tail].words == after[after.size - 1 - tail] {
    tail += 1
  }

  if head == before.size == after.size { return (head, 0) }
  (min(head, most - tail), min(tail, most - head))
}

// Matches each piece with this text that's clearly one of the earlier ones. If some are left, it
// returns the earlier ones that they might be.
fn Matching.recognize(edit self, text: Str, earlier: [Piece]) -> List<Piece> {
  waiting =
    List.filled_by(@words.size, i => Int(i)).filter(i => @known[i] is none and @words[i] == text)
  if waiting.is_empty() { return [] }

  twins = earlier.filter(it => it.words == text and not @is_reworded(it))
  missing = twins.filter(it => @position(it) is none)
  if waiting.size <= missing.size and twins.all(it => is_same(it.tags, twins[0].tags)) {
    // With the same tags, it doesn't matter which is which.
    for n, i in waiting { @known[i] = missing[n] }
  } else if not missing.is_empty() {
    @match_in_order(text, earlier.filter(it => it.words != text or not @is_reworded(it)))
  }

  if waiting.all(i => @known[i] is not none) { return [] }
  missing.filter(it => @position(it) is none)
}

// Twins go in order wherever there are as many as before between the same two landmarks, which are
// the words that just one piece had then and has now.
fn Matching.match_in_order(edit self, text: Str, earlier: [Piece]) {
  earlier_words = words_of(earlier)
  once_earlier = only_once(earlier_words)
  landmarks = Set.of(only_once(@words).keys().filter(it => once_earlier.has(it)))
  earlier_runs = runs(earlier_words, text, landmarks)
  for between, run in runs(@words, text, landmarks) {
    earlier_run = earlier_runs.get(between) else continue
    if earlier_run.size != run.size { continue }

    // Any that's matched already has to be where this would put it.
    pairs = List.filled_by(run.size, n => (run[n], copy earlier[earlier_run[n]]))
    if pairs.all(((i, piece)) => @position(piece) == @known[i].map(_ => i)) {
      for (i, piece) in pairs {
        if @known[i] is none { @known[i] = piece }
      }
    }
  }
}

fn Matching.position(self, piece: Piece) -> Int? { @known.find_where(it => it?.id == piece.id) }

// Whether it's still there, with other words.
fn Matching.is_reworded(self, piece: Piece) -> Bool {
  @rows.find(piece.row) is some(i) and @words[i] != piece.words
}

// Where the pieces with this text are, by the landmarks before and after them. An end counts as "".
fn runs(words: [Text], text: Str, landmarks: Set<Text>) -> Map<(Text, Text), List<Int>> {
  var found = Map<(Text, Text), List<Int>>(), previous = "", run = List<Int>()
  for i, next in words {
    if next == text {
      run.push(i)
    } else if landmarks.has(next) {
      if not run.is_empty() { found[(copy previous, next)] = replace(edit run, []) }
      previous = next
    }
  }

  found[(previous, "")] = run
  found
}

fn only_once(words: [Text]) -> Set<Text> {
  var seen = Set<Text>(), once = Set<Text>()
  for text in words {
    _ = if seen.add(text) { once.add(text) } else { once.swap_remove(text) }
  }

  once
}

fn words_of(pieces: [Piece]) -> List<Text> { pieces.map(piece => copy piece.words) }

fn is_same(tags: [Text], others: [Text]) -> Bool { tags.sorted() == others.sorted() }
