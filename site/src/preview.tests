// There are few of these, so that twins are common.
type Words = lie | rosa | rain | snow
type Few = List<Words> where it.size <= 2

fn found(text: Str) -> List<Text> {
  if text == "rosa" { ["Rosa"] } else { [] }
}

// `change` puts some pieces in place of up to two others. `slip` runs them all together, and is
// undone.
type Step = tag(u8) | untag(u8) | change(at: u8, removed: u8, added: Few) | slip

test "whatever the edits, a tag stays with its own piece or the preview says that it's unclear" (
  pasted: List<Words>,
  steps: List<Step>,
) {
  try_steps(pasted, steps)
}

test "a reworded piece's tags aren't lost when its earlier words come back" {
  try_steps(
    [:rosa, :lie, :lie, :rosa, :rosa],
    [:tag(1), :change(2, 1, [:rosa]), :untag(2), :change(4, 0, [:lie, :rosa])],
  )
}

test "a slip keeps the tags of a piece whose row once had other words" {
  try_steps(
    [:lie, :snow, :rosa],
    [
      :tag(1), :tag(2), :change(1, 2, [:snow, :snow]), :change(1, 2, []),
      :change(1, 0, [:rosa, :snow]), :change(0, 1, [:snow]), :slip,
    ],
  )
}

// This knows which pieces each edit left alone, and the preview is only given the new texts.
fn try_steps(pasted: [Words], steps: [Step]) {
  var preview = Preview()
  preview.follow(pasted.map(it => Text(it.name)), found)
  for number, step in steps {
    before = copy preview.pieces
    match step {
      :tag(at) | :untag(at) => {
        if before.is_empty() { continue }
        i = Int(at) % before.size
        preview.set_tags(i, if step is :tag(_) { ["{before[i].text} {number}"] } else { [] })
      }
      :change(at, removed, added) => {
        from = Int(at) % (before.size + 1)
        to = min(from + Int(removed) % 3, before.size)
        stayed = before[..from].map(it => some(copy it))
          + added.map(_ => none)
          + before[to..].map(it => some(copy it))
        texts = preview.texts()
        preview.follow(
          texts[..from].list() + added.map(it => Text(it.name)) + texts[to..].list(),
          found,
        )
        expect_own_tags(before, stayed, preview.pieces)

        // It's always clear which piece was reworded.
        if to - from == 1 and added.size == 1 {
          for i, piece in preview.pieces {
            expect i == from or before[i].is_unclear or not piece.is_unclear
          }
        }
      }
      :slip => {
        texts = preview.texts()
        preview.follow(["{texts.join("\n")}!"], found)
        preview.follow(texts, found)
        for i, piece in before {
          expect piece.is_unclear or preview.pieces[i].tags == piece.tags
        }
      }
    }
  }
}

// `stayed` has what each piece was before the edit, or none if the edit wrote it.
fn expect_own_tags(before: [Piece], stayed: [Piece?], after: [Piece]) {
  expect after.size == stayed.size == Set.of(after.map(it => it.row)).size
  for i, piece in after {
    if piece.is_unclear { expect piece.tags == found(piece.text) }
    if stayed[i] is some(earlier) and not earlier.is_unclear {
      twins =
        max(before.count(it => it.text == piece.text), after.count(it => it.text == piece.text))
      expect piece.text == earlier.text
      expect if piece.is_unclear { twins > 1 } else { piece.tags == earlier.tags }
    } else if piece.tags.first() is some(tag) and tag != "Rosa" {
      // It may be one that was cut and has been pasted back.
      expect tag.starts_with(piece.text) and after.count(it => it.tags.has(tag)) == 1
      expect not stayed.any(it => it is some(other) and other.tags.has(tag))
    }
  }
}

test "after the box is emptied, the writer's tags come back and all others are found afresh" (
  pasted: List<Words>,
  hers: Words,
  was_kept: Bool,
) {
  texts = pasted.map(it => Text(it.name))
  var preview = Preview()
  preview.follow(texts, found)
  if was_kept { preview.restore(texts, preview.tags()) }
  for i, it in pasted {
    if it == hers { preview.set_tags(i, []) }
  }

  // Meanwhile the family has gained someone who is in every piece.
  for edited in [[], copy texts] { preview.follow(edited, it => found(it) + ["Davi"]) }

  expect preview.tags() == pasted.map(it => if it == hers { [] } else { found(it.name) + ["Davi"] })
}

// Each piece's tags, after a paste whose pieces are tagged with their numbers has become each of
// these texts in turn. A letter stands for a piece, and "?" follows one that's unclear.
fn tags_after(pasted: Str, edits: [Text]) -> Text {
  var preview = Preview()
  preview.follow(pasted.words().list().map(it => Text(it)), found)
  for i in 0..preview.pieces.size { preview.set_tags(i, ["{i + 1}"]) }

  for text in edits {
    preview.follow(text.words().list().map(it => Text(it)), found)
  }

  preview.pieces
    .map(it => (it.tags.first() else "-") + if it.is_unclear { "?" } else { "" })
    .join(" ")
}

// Twins keep their tags through changes on both sides, and when an edit is undone.
expect tags_after("a x b x", ["c a x b x d"]) == "- 1 2 3 4 -"
expect tags_after("a x b x", [each("", "a b x", "a y b x"), "a x b x"]) == "1 2 3 4"
expect tags_after("x x", ["y x"]) == "- 2" and tags_after("x x", ["y x", "x"]) == "2"

// A piece that's cut and pasted takes its tags along, unless it has a twin.
expect tags_after("a b c", ["b c", "b c a"]) == "2 3 1"
expect tags_after("x a x", ["a x", "a x x"]) == "2 -? -?"
expect tags_after("x a x b", ["a x b", "a x b x"]) == "2 3 4 -?"
expect tags_after("a x b x", ["b x a x"]) == "3 -? 1 -?"

// A new piece doesn't get the tags of one that's still there.
expect tags_after("x a", ["x a x"]) == "1 2 -" and tags_after("x a", ["y a", "y a x"]) == "- 2 -"
expect tags_after("x x", ["x", "x x"]) == "-? -?"

test "the most pieces, all of them twins with their own tags, come through a slip" {
  kinds = each(1, 250)
  texts = List.filled_by(500, i => Text("{i % kinds}".pad_start(399, fill: '.')))
  var preview = Preview()
  preview.follow(texts, found)
  for i in 0..500 { preview.set_tags(i, ["{i}"]) }

  for edited in [[texts.join("\n")], copy texts] { preview.follow(edited, found) }

  for i, piece in preview.pieces { expect piece.tags == ["{i}"] }
}
