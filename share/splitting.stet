// Where a passage can be split. The preview and the server both go by this.
import unicode

// `start` is all that comes before the point. Returns none unless that leaves words on both sides.
pub fn halves(text: Str, start: Str) -> (Text, Text)? {
  rest = try text.strip_prefix(start)
  if not has_words(start) or not has_words(rest) { return none }
  (unicode.trim(start), unicode.trim(rest))
}

fn has_words(text: Str) -> Bool {
  for c in text.chars {
    if unicode.is_letter(c) or unicode.is_digit(c) { return true }
  }

  false
}

expect halves("Tom sold it. Rosa wept.", each("Tom sold it.", "Tom sold it. "))
  == some(("Tom sold it.", "Rosa wept."))

expect halves("海が見えた。母は泣いた。", "海が見えた。") == some(("海が見えた。", "母は泣いた。"))
expect halves("“Rosa wept.”", each("", "“", "“Rosa wept", "“Rosa wept.”", "Tom")) is none
