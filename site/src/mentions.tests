import email { Email }
import ../../src/family { Details }

fn is_named(name: Str, text: Str) -> Bool {
  address = Email.read("kin@example.com") else panic("that's an address")
  member = Member {
    id: "kin",
    details: Details { name, relation: "", email: address },
    role: :relative,
    status: :joined,
    may_change: false,
    first_address: none,
  }

  not untagged(text, [], [member]).is_empty()
}

expect is_named("Rosa Almeida", "It was “Rosa’s” coat.")
expect is_named("Aunt Inês", "Then—Ines!") and is_named("Grandma", "Grandma wept.")
expect not is_named("Tom Almeida", "The Almeida tomatoes ripen tomorrow.")
expect not is_named("Aunt Inês", "My aunt wept.")
expect is_named("Rosa", "«Rosa», he said.") and is_named("Rosa", "My sister [Rosa] left.")
expect is_named("Rosa", each("Ro\u{ad}sa left.", "\u{200f}Rosa\u{200e} left.", "Rosaʼs coat."))
expect first_name(each("Great Grandma", "Great J."))?.written == "Great"
expect first_name("J. R.")?.written == "J" and not is_named("??", "So \u{301} ??")

// These are ASCII's marks, Latin-1's, the general spaces and marks, and the CJK ones.
test "a name is noticed between any two spaces or marks" {
  for block in [
    (0x20, 0x30), (0x3a, 0x41), (0x5b, 0x61), (0x7b, 0x7f), (0xa0, 0xaa), (0xbb, 0xbc),
    (0xbf, 0xc0), (0x2000, 0x200b), (0x2010, 0x202a), (0x3000, 0x3004), (0x3008, 0x3012),
  ] {
    for code in block.0..block.1 {
      mark = Char.of(code) else panic("those are all characters")
      expect is_named("Rosa", "so{mark}Rosa{mark}left")
    }
  }
}

// What may come before a first name, written out from README.md and not from the code's list.
const prefixes: List<Text> = [
  "Aunt", "Auntie", "Uncle", "Cousin", "Grandma", "Grandpa", "Dr.", "Mr", "Mrs.", "Ms.", "Great",
  "Great-aunt", "great-great-uncle", "Grandmother", "GRANDFATHER", "Granny", "Rev.", "Prof.", "Tía",
  "Tio", "J.", "É", "E\u{301}.", "J.R.", "k.", "Ж.", "م.",
]

const first_names: List<Text> = ["Edith", "Inês", "Jo", "Greta", "Иван", "أحمد", "李"]

type Prefixes = List<u8> where it.size <= 3  // More could be too long for a name.

test "whatever titles and initials come before a first name, that name alone is looked for" (
  before: Prefixes,
  choice: u8,
  has_surname: Bool,
) {
  titled = before.map(i => copy prefixes[Int(i) % prefixes.size])
  first = first_names[Int(choice) % first_names.size]
  surname = if has_surname { "Hale" } else { "" }
  name = "{titled.join(" ")} {first} {surname}"
  expect is_named(name, "Then {first} left.")
  expect not is_named(name, "{prefixes.join(" ")} Hale left.")
}

// Ways to write "don", and whether each names a relative who was entered as Don, or as don.
table Spelling | text: Str     | is_capital_don: Bool | is_small_don: Bool {
  capital      | "Don"         | true                 | true
  shouted      | "DON"         | true                 | true
  accented     | "Dón"         | true                 | true
  owner        | "Don's"       | true                 | true
  elided       | "d’Don"       | true                 | true
  small        | "don"         | false                | true
  small_start  | "dON"         | false                | true
  after_a_mark | "\u{200e}don" | false                | true
  small_elided | "L'don"       | false                | true
  negative     | "Don't"       | false                | false
  curly        | "don’t"       | false                | false
  shouted_no   | "DON'T"       | false                | false
  longer       | "Donkey"      | false                | false
}

table Surround | before: Str | after: Str {
  spaces       | ""          | " "
  stop         | ""          | ".\n"
  dash         | "so—"       | "—"
  straight     | "'"         | "' "
  curly        | "‘"         | "’ "
}

test "a text names someone just when one of its words does" (parts: List<(Spelling, Surround)>) {
  text = parts.map(((word, around)) => "{around.before}{word.text}{around.after}").join("")
  expect is_named("Don Almeida", text) == parts.any(it => it.0.is_capital_don)
  expect is_named("Uncle don", text) == parts.any(it => it.0.is_small_don)
}
