// Where a passage can be split. The preview and the server both go by this.
import unicode

// `start` is all that comes before the point. Returns none unless that leaves words on both sides.
pub fn halves(text: Str, start: Str) -> (Text, Text)? {
  claim if result is some((first, second)) { first == start and first + second == text }

  rest = try text.strip_prefix(start)
  if not has_words(start) or not has_words(rest) { return none }
  (start, rest)
}

fn has_words(text: Str) -> Bool {
  for c in text.chars {
    if unicode.is_letter(c) or unicode.is_digit(c) { return true }
  }

  false
}

expect halves("Tom sold it. Rosa wept.", "Tom sold it. ") == some(("Tom sold it. ", "Rosa wept."))

expect halves("海が見えた。母は泣いた。", "海が見えた。") == some(("海が見えた。", "母は泣いた。"))
expect halves("“Rosa wept.”", each("", "“", "“Rosa wept", "“Rosa wept.”", "Tom")) is none
