import ../src/saved/wording { PassageText }

fn refusal(pasted: Str) -> Text? { problem(pasted, it => PassageText.of(it) is not none) }

expect pieces("Rosa sang.\nThen she wept.\n  \nThe tomatoes ripened.\n\n\nTom and Rosa rowed.\n")
  == ["Rosa sang.\nThen she wept.", "The tomatoes ripened.", "Tom and Rosa rowed."]

expect pieces(each("One.\nTwo.\n\n", "One.\r\nTwo.\r\n\r\n", " \n\nOne.\rTwo.")) == ["One.", "Two."]
expect pieces("One.\r\nTwo.\r\n\u{a0}\t\r\n Three. ") == ["One.\nTwo.", "Three."]
expect refusal(each("", " \n\u{3000}\n")) == "Paste some words first."

test "a paste can reach each limit, and can't pass it" {
  line = "😀".repeat(399)
  expect refusal("{line}\n".repeat(500)) is none and refusal("{line}\r\n".repeat(500)) is none
  expect refusal("{line}\n".repeat(500) + " ") == "Paste up to 200,000 characters at a time."
  expect refusal("a\n".repeat(501)) == "That makes 501 passages. Paste up to 500 at a time."

  full = "😀".repeat(10_000)
  expect refusal(" {full} \n{full}") is none
  expect refusal("a\nb\n{full}!")?.starts_with("Piece 3 is too long.") == true
  expect refusal("{full}!\nb\n{full}!")?.starts_with("Pieces 1, 3 are too long.") == true
}

table Part | text: Str {
  word     | "wörd"
  space    | " "
  wide     | "\u{3000}"
  unix     | "\n"
  windows  | "\r\n"
}

// This counts the line breaks between one word and the next, and never looks at a line.
test "a paste keeps every word in order, and is divided as a plain model says" (parts: List<Part>) {
  var gaps = List<Int>(), breaks = 0
  for part in parts {
    if part is :unix | :windows { breaks += 1 }
    if part is :word { gaps.push(replace(edit breaks, 0)) }
  }

  least = if gaps.size > 1 and gaps[1..].any(it => it >= 2) { 2 } else { 1 }
  var counts = List<Int>()
  for i, gap in gaps {
    if i == 0 or gap >= least { counts.push(0) }
    counts[counts.size - 1] += 1
  }

  text = parts.map(part => part.text).join("")
  found = pieces(text)
  expect found.map(piece => Int(piece.split_text("wörd").list().size - 1)) == counts
  expect found.all(piece => piece.starts_with("wörd") and piece.ends_with("wörd"))
  expect found.all(piece => text.replace("\r", "").contains(piece))
}
