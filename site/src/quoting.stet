// Quoting a passage among other words, as in a menu or a message. Each of its paragraphs has to run
// in the direction of its first letter, which the browser only sees to for a passage that stands
// alone (`.wording` in style.css).
import notices { Notices }
import unicode

const excerpt_graphemes = 40

pub fn opening(text: Str) -> Text {
  start = unicode.first_graphemes(text, excerpt_graphemes)
  quoted(if start.size < text.size { "{start}…" } else { Text(start) })
}

pub fn ending(text: Str) -> Text {
  start = unicode.first_graphemes(text, max(unicode.grapheme_count(text) - excerpt_graphemes, 0))
  ellipsis = if start.is_empty() { "" } else { "…" }
  quoted("{ellipsis}{text[start.size..].utf8_lossy()}", before: start)
}

// Marks each line that runs from the right, so that it does so wherever it's put. If the text is
// the end of a passage, `before` is the rest, where its first line's first letter may be.
fn quoted(text: Str, before: Str = "") -> Text {
  (all_of_it, after_break) = before.cut_last('\n')
  var lines = List<Text>()
  for line in text.split('\n') {
    paragraph = if lines.is_empty() { "{after_break else all_of_it}{line}" } else { Text(line) }
    lines.push(if runs_from_right(paragraph) { "\u{2067}{line}\u{2069}" } else { line })
  }

  lines.join("\n")
}

// These are the blocks that Unicode keeps for such scripts.
fn runs_from_right(paragraph: Str) -> Bool {
  for c in paragraph.chars {
    if unicode.is_letter(c) {
      return Int(c) is 0x590..=0x8ff | 0xfb1d..=0xfdff | 0xfe70..=0xfeff | 0x10800..=0x10fff
        | 0x1e800..=0x1efff
    }
  }

  false
}

expect quoted("Inês said שלום.\n\n1946") == "Inês said שלום.\n\n1946"
expect quoted("“1946: שלום Rosa”\nRosa") == "\u{2067}“1946: שלום Rosa”\u{2069}\nRosa"
expect quoted("Rosa", before: "Tom\nשלום ") == "\u{2067}Rosa\u{2069}"
expect quoted("שלום", before: "שלום\nTom ") == "שלום"

// ## Stet's own question about newer words

// When a field has been changed elsewhere, Stet asks which words to keep, and would quote theirs
// from the left. This draws that question if it needs marks. Stet draws any notice that this
// doesn't.
pub view NewerWordsQuestion(field: Str) {
  <Notices field={field} class="field-error">
    view show(notice) {
      message = with_quote_marked(notice.text)
      if message != notice.text {
        "{message} "
        <notices.Buttons notice={notice}/>
      }
    }
  </Notices>
}

// Only the message has the words, since this notice's `quote` is empty, and the passage may have
// changed again. They're between its outermost quotation marks, and src/direction.tests fails if
// Stet stops putting them there.
fn with_quote_marked(message: Str) -> Text {
  (start, some(rest)) = message.cut_text("“") else return message
  (quote, end) = unicode.split_suffix_where(rest, c => c != '”')
  words = quote.strip_suffix("”") else return message
  "{start}“{quoted(words)}”{end}"
}

expect with_quote_marked("It's “שלום “Rosa”.” now.") == "It's “\u{2067}שלום “Rosa”.\u{2069}” now."
