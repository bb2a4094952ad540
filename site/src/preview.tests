// There are few of these, so that twins are common.
type Words = lie | rosa | rain | snow
type Few = List<Words> where it.size <= 2

fn found(words: Str) -> List<Text> {
  if words == "rosa" { ["Rosa"] } else { [] }
}

// `change` puts some pieces in place of up to two others. `slip` runs them all together, and is
// undone.
type Step = tag(u8) | untag(u8) | change(at: u8, removed: u8, added: Few) | slip

// The test knows which pieces each edit left alone, and the preview is only given the new words.
test "whatever the edits, a tag stays with its own piece or the preview says that it's unclear" (
  pasted: List<Words>,
  steps: List<Step>,
) {
  var preview = Preview()
  preview.follow(pasted.map(it => Text(it.name)), found)
  for number, step in steps {
    before = copy preview.pieces
    match step {
      :tag(at) | :untag(at) => {
        if before.is_empty() { continue }
        i = Int(at) % before.size
        preview.set_tags(i, if step is :tag(_) { ["{before[i].words} {number}"] } else { [] })
      }
      :change(at, removed, added) => {
        from = Int(at) % (before.size + 1)
        to = min(from + Int(removed) % 3, before.size)
        stayed = before[..from].map(it => some(copy it))
          + added.map(_ => none)
          + before[to..].map(it => some(copy it))
        words = preview.words()
        preview.follow(
          words[..from].list() + added.map(it => Text(it.name)) + words[to..].list(),
          found,
        )
        expect_own_tags(before, stayed, preview.pieces)

        // It's always clear which piece was reworded.
        if to - from == 1 and added.size == 1 {
          for i, piece in preview.pieces {
            expect i == from or before[i].is_unclear or not piece.is_unclear
          }
        }
      }
      :slip => {
        words = preview.words()
        preview.follow(["{words.join("\n")}!"], found)
        preview.follow(words, found)
        for i, piece in before {
          expect piece.is_unclear or preview.pieces[i].tags == piece.tags
        }
      }
    }
  }
}

// `stayed` has what each piece was before the edit, or none if the edit wrote it.
fn expect_own_tags(before: [Piece], stayed: [Piece?], after: [Piece]) {
  expect after.size == stayed.size
  for i, piece in after {
    if piece.is_unclear { expect piece.tags == found(piece.words) }
    if stayed[i] is some(earlier) and not earlier.is_unclear {
      twins =
        max(before.count(it => it.words == piece.words), after.count(it => it.words == piece.words))
      expect piece.words == earlier.words
      expect if piece.is_unclear { twins > 1 } else { piece.tags == earlier.tags }
    } else if piece.tags.first() is some(tag) and tag != "Rosa" {
      // It may be one that was cut and has been pasted back.
      expect tag.starts_with(piece.words) and after.count(it => it.tags.has(tag)) == 1
      expect not stayed.any(it => it is some(other) and other.tags.has(tag))
    }
  }
}
