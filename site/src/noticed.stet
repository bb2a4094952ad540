// What the client can be taken to have noticed of a chapter: whatever has stayed the same since
// they opened it, or since a refusal pointed it out. The screen follows other people's changes, and
// someone at the foot of a chapter won't see one further up.
import ../../src/family { Member }
import ../../src/manuscript { Entry }
import ../../src/rest { Covered, Rest }

// `revisions` is by passage, and `addresses` is by person, with none for one that has changed.
pub type Noticed { revisions: Map<Text, Int>, addresses: Map<Text, Text?> }

// `open` has the passages that the press may cover.
pub fn Noticed.new(open: [Entry], members: [Member]) -> Noticed {
  Noticed {
    revisions: Map.of(open, it => (copy it.id, it.revision)),
    addresses: Map.of(members, it => (copy it.id, some(address_of(it)))),
  }
}

// Call this after each change, so that one which is undone still counts.
pub fn Noticed.forget_changes(edit self, open: [Entry], members: [Member]) {
  revisions = Map.of(open, it => (copy it.id, it.revision))
  @revisions.retain((id, revision) => revisions.get(id) == revision)
  for member in members {
    edit address = @addresses.get_or_insert(member.id, address_of(member))
    if address != address_of(member) { address = none }
  }
}

// This leaves out the revisions and addresses that haven't been noticed, so that the server refuses
// it.
pub fn Noticed.rest(self, covered: [Entry], members: [Member]) -> Rest {
  Rest {
    passages: covered.map(it => Covered {
      id: it.id,
      revision: if @has_passage(it) { it.revision } else { none },
      is_released: it.version.is_released,
    }),
    addresses: Map.of(
      tagged_in(covered, members).filter(it => @has_address(it)),
      it => (copy it.id, address_of(it)),
    ),
  }
}

// Returns what the client has to be told before the press can be taken, and counts that as noticed.
pub fn Noticed.catch_up(edit self, entries: [Entry], covered: [Entry], members: [Member]) -> Text? {
  var news = ""
  for member in tagged_in(covered, members) {
    if @addresses.has(member.id) and not @has_address(member) {
      news.add("{member.details.name}'s address has changed to {member.details.email}. ")
    }

    @addresses[member.id] = address_of(member)
  }

  unread = Set.of(covered.filter(it => not @has_passage(it)).map(it => copy it.number))
  for entry in covered { @revisions[entry.id] = entry.revision }

  if not unread.is_empty() {
    numbers = in_ranges(entries.map(it => copy it.number), unread)
    return "{news}This chapter has changed since you saw it. Please read {numbers}, and press again."
  }

  if news.is_empty() { none } else { "{news}If that's right, press again." }
}

fn Noticed.has_passage(self, entry: Entry) -> Bool { @revisions.get(entry.id) == entry.revision }

fn Noticed.has_address(self, member: Member) -> Bool {
  @addresses.get(member.id) is some(address) and address == address_of(member)
}

fn address_of(member: Member) -> Text { "{member.details.email}" }

pub fn tagged_in(entries: [Entry], members: [Member]) -> List<Member> {
  ids = Set.of(entries.flat_map(it => it.version.content.tagged))
  members.filter(it => ids.has(it.id))
}

// Lists the chosen numbers, with each run of neighbors as a range.
fn in_ranges(numbers: [Text], chosen: Set<Text>) -> Text {
  var ranges = List<Text>(), start = 0
  for i, number in numbers {
    if not chosen.has(number) {
      start = i + 1
    } else if i + 1 == numbers.size or not chosen.has(numbers[i + 1]) {
      ranges.push(if start == i { copy number } else { "{numbers[start]} to {number}" })
    }
  }

  ranges.join(", ")
}
