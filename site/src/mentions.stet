// Notices a relative who is named in a passage but not tagged, and so would never be asked.
import text_search
import unicode
import ../../src/family { Member }

pub fn untagged(text: Str, tagged: [Text], members: [Member]) -> List<Member> {
  all = words(text)
  found = Set.of(all.map(word => word.plain))
  found_not_small = Set.of(all.filter(word => not word.is_small()).map(word => word.plain))
  members.filter(it => {
    it.role is :relative
      and not tagged.has(it.id)
      and first_name(it.details.name) is some(name)
      and if name.is_small() { found.has(name.plain) } else { found_not_small.has(name.plain) }
  })
}

// README.md lists these too.
const titles: List<Text> = [
  "aunt", "auntie", "uncle", "cousin", "grandma", "grandpa", "grandmother", "grandfather", "granny",
  "great", "tia", "tio", "dr", "mr", "mrs", "ms", "prof", "rev",
]

// The word that's looked for. This goes by first names, since a family shares its last.
pub fn first_name(name: Str) -> Word? {
  parts = words(name)
  parts.first_where(word => not is_title_or_initial(word)) else try parts.first()
}

// One wide letter, such as 李, is a whole name.
fn is_title_or_initial(word: Word) -> Bool {
  titles.has(word.plain)
    or (word.plain.char_count() == 1 and unicode.display_width(word.written) < 2)
}

// `plain` has no capitals or accents.
pub data Word { written: Text, plain: Text }

fn Word.is_small(self) -> Bool {
  not unicode.split_prefix_where(@written, unicode.is_lower).0.is_empty()
}

// An apostrophe divides words, as in "Rosa's" and "d'Inês". But one that ends in n't is left out.
fn words(text: Str) -> List<Word> {
  var found = List<Word>()
  for run in unicode.split_where(text, c => not is_in_word(c)) {
    if text_search.fold(unicode.trim_where(run, is_apostrophe)).ends_with("n't") { continue }
    for part in unicode.split_where(run, is_apostrophe) {
      word = Word { written: unicode.trim_where(part, is_ignored), plain: text_search.fold(part) }
      if not word.plain.is_empty() { found.push(word) }
    }
  }

  found
}

fn is_in_word(c: Char) -> Bool { unicode.is_word_char(c) or is_apostrophe(c) or is_ignored(c) }

// Such as a soft hyphen, or a mark that sets the direction.
fn is_ignored(c: Char) -> Bool {
  unicode.is_default_ignorable(c) and text_search.fold("{c}").is_empty()
}

fn is_apostrophe(c: Char) -> Bool { c is '\'' | '’' | 'ʼ' | 'ʻ' }
