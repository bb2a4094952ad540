// Notices a relative who is named in a passage but not tagged, and so would never be asked.
import text_search
import unicode
import ../../src/family { Member }

pub fn untagged(text: Str, tagged: [Text], members: [Member]) -> List<Member> {
  found = Set.of(words(text).map(word => word.plain))
  members.filter(it => {
    it.role is :relative
      and not tagged.has(it.id)
      and first_name(it.details.name) is some(name)
      and found.has(name.plain)
  })
}

// README.md lists these too.
const titles: List<Text> = [
  "aunt", "auntie", "uncle", "cousin", "grandma", "grandpa", "grandmother", "grandfather", "granny",
  "great", "tia", "tio", "dr", "mr", "mrs", "ms", "prof", "rev",
]

// The word that's looked for. This goes by first names, since a family shares its last.
pub fn first_name(name: Str) -> Word? {
  parts = words(name)
  parts.first_where(word => not is_title_or_initial(word)) else try parts.first()
}

// One wide letter, such as 李, is a whole name.
fn is_title_or_initial(word: Word) -> Bool {
  titles.has(word.plain)
    or (word.plain.char_count() == 1 and unicode.display_width(word.written) < 2)
}

// `plain` has no capitals or accents.
pub data Word { written: Text, plain: Text }

fn words(text: Str) -> List<Word> {
  unicode
    .split_where(text, c => is_apostrophe(c) or not is_in_word(c))
    .map(part => Word {
      written: unicode.trim_where(part, is_ignored),
      plain: text_search.fold(part),
    })
    .filter(word => not word.plain.is_empty())
}

fn is_in_word(c: Char) -> Bool { unicode.is_word_char(c) or is_ignored(c) }

// Such as a soft hyphen, or a mark that sets the direction.
fn is_ignored(c: Char) -> Bool {
  unicode.is_default_ignorable(c) and text_search.fold("{c}").is_empty()
}

// Unicode counts the last two as letters.
fn is_apostrophe(c: Char) -> Bool { c is '\'' | '’' | 'ʼ' | 'ʻ' }
