// A paragraph runs in the direction of its first letter. The browser sees to that for a whole
// passage (`.wording` in style.css), and this is for one that's quoted among other words.
import unicode

// Marks each line that runs from the right, so that it does so wherever it's put. If the text is
// the end of a passage, `before` is the rest, where its first line's first letter may be.
pub fn quoted(text: Str, before: Str = "") -> Text {
  (all_of_it, after_break) = before.cut_last('\n')
  var lines = List<Text>()
  for line in text.split('\n') {
    paragraph = if lines.is_empty() { "{after_break else all_of_it}{line}" } else { Text(line) }
    lines.push(if runs_from_right(paragraph) { "\u{2067}{line}\u{2069}" } else { line })
  }

  lines.join("\n")
}

// The same for what a message has between its outermost quotation marks.
pub fn with_quote_marked(message: Str) -> Text {
  (start, some(rest)) = message.cut_text("“") else return message
  (quote, end) = unicode.split_suffix_where(rest, c => c != '”')
  words = quote.strip_suffix("”") else return message
  "{start}“{quoted(words)}”{end}"
}

// These are the blocks that Unicode keeps for such scripts.
fn runs_from_right(paragraph: Str) -> Bool {
  for c in paragraph.chars {
    if unicode.is_letter(c) {
      return Int(c) is 0x590..=0x8ff | 0xfb1d..=0xfdff | 0xfe70..=0xfeff | 0x10800..=0x10fff
        | 0x1e800..=0x1efff
    }
  }

  false
}

expect quoted("Inês said שלום.\n\n1946") == "Inês said שלום.\n\n1946"
expect quoted("“1946: שלום Rosa”\nRosa") == "\u{2067}“1946: שלום Rosa”\u{2069}\nRosa"
expect quoted("Rosa", before: "Tom\nשלום ") == "\u{2067}Rosa\u{2069}"
expect quoted("שלום", before: "שלום\nTom ") == "שלום"
expect with_quote_marked("It's “שלום “Rosa”.” now.") == "It's “\u{2067}שלום “Rosa”.\u{2069}” now."
