// Which piece of a paste is which, after an edit. Only the texts before and after it are known, so
// twins, which are pieces with the same text, can only be told apart by what's around them.
import ./preview { Piece, texts_of }

// For each piece after an edit: its text, its row if the edit left it alone or only reworded it,
// and the earlier piece that it's known to be. `taken` has the texts that the edit took away.
pub type Matching {
  pub readonly texts: [Text],
  pub readonly rows: List<Int?>,
  pub readonly known: List<Piece?>,
  pub readonly taken: Set<Text>,
}

// Matches the pieces that an edit left alone.
pub fn Matching.new(before: [Piece], texts: [Text]) -> Matching {
  (head, tail) = untouched_ends(before, texts)
  (removed, added) = (before[head..before.size - tail], texts[head..texts.size - tail])
  taken = Set.of(texts_of(removed.filter(it => not it.is_unclear)))

  // If it both took and put a text, any piece that has it may be one that it moved.
  moved = Set.of(added.filter(it => taken.has(it)))
  is_rewording = removed.size == 1 and added.size == 1
  var rows = List<Int?>(), known = List<Piece?>()
  for i, text in texts {
    earlier = if i >= texts.size - tail {
      before.get(i - texts.size + before.size)
    } else if i < head or is_rewording {
      before.get(i)
    } else {
      none
    }

    is_known = earlier is some(it) and it.text == text and not it.is_unclear and not moved.has(text)
    rows.push(earlier?.row)
    known.push(if is_known { earlier } else { none })
  }

  Matching { texts, rows, known, taken }
}

// How many pieces at the start, and at the end, an edit can't have touched. When a twin is added or
// removed beside another, the two ends would overlap, and neither counts what they share.
fn untouched_ends(before: [Piece], after: [Text]) -> (Int, Int) {
  most = min(before.size, after.size)
  var head = 0, tail = 0
  while head < most and before[head].text == after[head] { head += 1 }
  while tail < most and before[before.size - 1 - tail].text == after[after.size - 1 - tail] {
    tail += 1
  }

  if head == before.size == after.size { return (head, 0) }
  (min(head, most - tail), min(tail, most - head))
}

// Matches each piece with this text that's clearly one of the earlier ones. If some are left, it
// returns the earlier ones that they might be.
pub fn Matching.recognize(edit self, text: Str, earlier: [Piece]) -> List<Piece> {
  waiting =
    List.filled_by(@texts.size, i => Int(i)).filter(i => @known[i] is none and @texts[i] == text)
  if waiting.is_empty() { return [] }

  twins = earlier.filter(it => it.text == text and not @is_reworded(it))
  missing = twins.filter(it => @position(it) is none)
  if waiting.size <= missing.size and twins.all(it => it.has_tags(twins[0].tags)) {
    // With the same tags, it doesn't matter which is which.
    for n, i in waiting { @known[i] = missing[n] }
  } else if not missing.is_empty() {
    @match_in_order(text, earlier.filter(it => it.text != text or not @is_reworded(it)))
  }

  if waiting.all(i => @known[i] is not none) { return [] }
  missing.filter(it => @position(it) is none)
}

// Twins go in order wherever there are as many as before between the same two landmarks, which are
// the texts that just one piece had then and has now.
fn Matching.match_in_order(edit self, text: Str, earlier: [Piece]) {
  earlier_texts = texts_of(earlier)
  once_earlier = only_once(earlier_texts)
  landmarks = Set.of(only_once(@texts).keys().filter(it => once_earlier.has(it)))
  earlier_runs = runs(earlier_texts, text, landmarks)
  for between, run in runs(@texts, text, landmarks) {
    earlier_run = earlier_runs.get(between) else continue
    if earlier_run.size != run.size { continue }

    // Any that's matched already has to be where this would put it.
    pairs = List.filled_by(run.size, n => (run[n], copy earlier[earlier_run[n]]))
    if pairs.all(((i, piece)) => @position(piece) == @known[i].map(_ => i)) {
      for (i, piece) in pairs {
        if @known[i] is none { @known[i] = piece }
      }
    }
  }
}

fn Matching.position(self, piece: Piece) -> Int? { @known.find_where(it => it?.id == piece.id) }

// Whether it's still there, with another text.
fn Matching.is_reworded(self, piece: Piece) -> Bool {
  @rows.find(piece.row) is some(i) and @texts[i] != piece.text
}

// Where the pieces with this text are, by the landmarks before and after them. An end counts as "".
fn runs(texts: [Text], text: Str, landmarks: Set<Text>) -> Map<(Text, Text), List<Int>> {
  var found = Map<(Text, Text), List<Int>>(), previous = "", run = List<Int>()
  for i, next in texts {
    if next == text {
      run.push(i)
    } else if landmarks.has(next) {
      if not run.is_empty() { found[(copy previous, next)] = replace(edit run, []) }
      previous = next
    }
  }

  found[(previous, "")] = run
  found
}

fn only_once(texts: [Text]) -> Set<Text> {
  var seen = Set<Text>(), once = Set<Text>()
  for text in texts {
    _ = if seen.add(text) { once.add(text) } else { once.swap_remove(text) }
  }

  once
}
