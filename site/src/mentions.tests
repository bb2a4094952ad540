import email { Email }
import ../../src/family { Details }

fn is_named(name: Str, text: Str) -> Bool {
  address = Email.read("kin@example.com") else panic("that's an address")
  member = Member {
    id: "kin",
    details: Details { name, relation: "", email: address },
    role: :relative,
    status: :joined,
    may_change: false,
    first_address: none,
  }

  not untagged(text, [], [member]).is_empty()
}

expect is_named("Rosa Almeida", "It was “Rosa’s” coat.")
expect is_named("Aunt Inês", "Then—Ines!") and is_named("Grandma", "Grandma wept.")
expect not is_named("Tom Almeida", "The Almeida tomatoes ripen tomorrow.")
expect not is_named("Aunt Inês", "My aunt wept.")
expect is_named("Rosa", "«Rosa», he said.") and is_named("Rosa", "My sister [Rosa] left.")

// These are ASCII's marks, Latin-1's, the general spaces and marks, and the CJK ones.
test "a name is noticed between any two spaces or marks" {
  for block in [
    (0x20, 0x30), (0x3a, 0x41), (0x5b, 0x61), (0x7b, 0x7f), (0xa0, 0xaa), (0xbb, 0xbc),
    (0xbf, 0xc0), (0x2000, 0x200b), (0x2010, 0x202a), (0x3000, 0x3004), (0x3008, 0x3012),
  ] {
    for code in block.0..block.1 {
      mark = Char.of(code) else panic("those are all characters")
      expect is_named("Rosa", "so{mark}Rosa{mark}left")
    }
  }
}
