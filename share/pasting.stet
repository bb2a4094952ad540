// How a pasted text becomes passages. The preview and the server both go by this.
import unicode

const max_characters = 200_000
pub const max_pieces = 500

// It's divided at blank lines, or at each line break if it has no blank line between words.
pub fn pieces(pasted: Str) -> List<Text> {
  text = with_plain_breaks(pasted)
  lines = unicode.trim(text).split('\n').list()
  paragraphs = if lines.any(is_blank) {
    lines.split_where(is_blank).map(group => group.join("\n"))
  } else {
    lines.map(line => Text(line))
  }

  paragraphs.filter(it => not is_blank(it)).map(it => Text(unicode.trim(it)))
}

// Why this can't be saved, if it can't. `fits` says whether a piece is short enough. That limit is
// the saved type PassageText's, which a file in share/ can't import.
pub fn problem(pasted: Str, fits: fn(Str) -> Bool) -> Text? {
  if with_plain_breaks(pasted).char_count() > max_characters {
    return "Paste up to 200,000 characters at a time."
  }

  found = pieces(pasted)
  if found.is_empty() { return "Paste some words first." }
  if found.size > max_pieces {
    return "That makes {found.size} passages. Paste up to 500 at a time."
  }

  var numbers = List<Text>()
  for i, piece in found {
    if not fits(piece) { numbers.push("{i + 1}") }
  }

  if numbers.is_empty() { return none }
  which = if numbers.size == 1 {
    "Piece {numbers[0]} is"
  } else {
    "Pieces {numbers.join(", ")} are"
  }

  "{which} too long. A passage can have up to 10,000 characters."
}

fn with_plain_breaks(text: Str) -> Text { text.replace("\r\n", "\n").replace("\r", "\n") }

fn is_blank(line: Str) -> Bool { unicode.trim(line).is_empty() }
