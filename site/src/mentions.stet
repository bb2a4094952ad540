// Notices a relative who is named in a passage but not tagged, and so would never be asked.
import text_search
import unicode
import ../../src/family { Member }

pub fn untagged(text: Str, tagged: [Text], members: [Member]) -> List<Member> {
  found = Set.of(words(text))
  members.filter(
    it => it.role is :relative and not tagged.has(it.id) and found.has(first_name(it.details.name))
  )
}

const titles: List<Text> = [
  "aunt", "auntie", "uncle", "cousin", "grandma", "grandpa", "dr", "mr", "mrs", "ms",
]

// This goes by first names, since a family shares its last.
fn first_name(name: Str) -> Text {
  parts = words(name)
  parts.first_where(word => not titles.has(word)) else (parts.first() else "")
}

fn words(text: Str) -> List<Text> {
  plain = text_search.fold(text)
  parts = unicode.split_where(plain, c => not unicode.is_word_char(c))
  parts.filter(part => not part.is_empty()).map(word => Text(word))
}
