// What the client can be taken to have noticed: whatever has stayed the same since they opened the
// chapter, or since a refusal pointed it out. The screen follows other people's changes, and they
// may be looking at another part of it.
//
// Each passage's buttons have a Noticed of their own, and so does the press for the rest. A press
// leaves whatever hasn't been noticed out of what it sends, so that the server refuses it. If the
// page refused by itself, the second half of a double click would get through. Catching up then
// words the refusal, and counts what that says as noticed.
import ../../src/family { Member }
import ../../src/manuscript { Entry, Version }
import ../../src/passages { Content }
import ../../src/rest { Covered, Rest }

// What a press sends for a passage's words and tags. A chapter's would be too long to send whole.
type Wording = content(Content) | revision(Int)

// `wordings` is by passage, and `addresses` is by person, with none for one that has changed.
pub type Noticed { wordings: Map<Text, Wording>, addresses: Map<Text, Text?> }

// Call this after each change, so that one which is undone still counts. `shown` has all that's on
// the screen now.
pub fn Noticed.forget_changes(edit self, shown: Noticed) {
  @wordings.retain((id, wording) => shown.wordings.get(id) == wording)
  for id, now in shown.addresses {
    edit address = @addresses.get_or_insert(id, now)
    if address != now { address = none }
  }
}

fn Noticed.has_address(self, person_id: Text, address: Str) -> Bool {
  @addresses.get(person_id) is some(noticed) and noticed == address
}

fn new_address(name: Str, address: Str) -> Text { "{name}'s address has changed to {address}. " }

fn ask_to_confirm(news: Str) -> Text? {
  if news.is_empty() { none } else { "{news}If that's right, press again." }
}

// ## A passage's own buttons

pub fn Noticed.of_passage(entry: Entry) -> Noticed {
  Version { content, addresses, .. } = entry.version
  var noticed = Noticed { wordings: Map(), addresses: Map() }
  noticed.wordings[entry.id] = :content(content)
  for i, id in content.tagged { noticed.addresses[id] = addresses[i] }

  noticed
}

// A Version has nothing optional, so these stand for what's left out. They can't match what's
// saved, since nobody's id or address is empty.
const no_content = Content { text: "Not noticed", tagged: [""] }
const no_address = ""

pub fn Noticed.version(self, entry: Entry) -> Version {
  var version = entry.version
  for i, id in entry.version.content.tagged {
    if not @has_address(id, version.addresses[i]) { version.addresses[i] = no_address }
  }

  if not @has_content(entry) { version.content = no_content }
  version
}

// `pressed` was on the screen at the press, and `latest` came with the refusal. If only addresses
// have changed, this names them. Otherwise it returns none, and the server's "read it again"
// stands. That only counts for `pressed`, so whatever came with the refusal stops the next press
// too.
pub fn Noticed.catch_up_on_passage(edit self, pressed: Entry, latest: Entry) -> Text? {
  var news = ""
  if @has_content(latest) {
    for i, id in latest.version.content.tagged {
      address = latest.version.addresses[i]
      if @has_address(id, address) { continue }
      relative = latest.relatives.first_where(it => it.person_id == id) else panic("it's tagged")
      news.add(new_address(relative.name, address))
    }
  }

  self = Noticed.of_passage(if news.is_empty() { pressed } else { latest })
  @forget_changes(Noticed.of_passage(latest))
  ask_to_confirm(news)
}

fn Noticed.has_content(self, entry: Entry) -> Bool {
  @wordings.get(entry.id) is some(:content(content)) and content == entry.version.content
}

// ## The press for the rest of a chapter

// `open` has the passages that the press may cover.
pub fn Noticed.of_chapter(open: [Entry], members: [Member]) -> Noticed {
  Noticed {
    wordings: Map.of(open, it => (copy it.id, Wording.revision(it.revision))),
    addresses: Map.of(members, it => (copy it.id, some(address_of(it)))),
  }
}

pub fn Noticed.rest(self, covered: [Entry], members: [Member]) -> Rest {
  Rest {
    passages: covered.map(it => Covered {
      id: it.id,
      revision: if @has_revision(it) { it.revision } else { none },
      is_released: it.version.is_released,
    }),
    addresses: Map.of(
      tagged_in(covered, members).filter(it => @has_address(it.id, address_of(it))),
      it => (copy it.id, address_of(it)),
    ),
  }
}

// This returns none if there's nothing to add to the server's refusal.
pub fn Noticed.catch_up_on_chapter(
  edit self,
  entries: [Entry],
  covered: [Entry],
  members: [Member],
) -> Text? {
  var news = ""
  for member in tagged_in(covered, members) {
    address = address_of(member)
    if @addresses.has(member.id) and not @has_address(member.id, address) {
      news.add(new_address(member.details.name, address))
    }

    @addresses[member.id] = address
  }

  unread = Set.of(covered.filter(it => not @has_revision(it)).map(it => copy it.number))
  for entry in covered { @wordings[entry.id] = :revision(entry.revision) }

  if unread.is_empty() { return ask_to_confirm(news) }
  numbers = in_ranges(entries.map(it => copy it.number), unread)
  "{news}This chapter has changed since you saw it. Please read {numbers}, and press again."
}

fn Noticed.has_revision(self, entry: Entry) -> Bool {
  @wordings.get(entry.id) is some(:revision(revision)) and revision == entry.revision
}

fn address_of(member: Member) -> Text { "{member.details.email}" }

pub fn tagged_in(entries: [Entry], members: [Member]) -> List<Member> {
  ids = Set.of(entries.flat_map(it => it.version.content.tagged))
  members.filter(it => ids.has(it.id))
}

// Lists the chosen numbers, with each run of neighbors as a range.
fn in_ranges(numbers: [Text], chosen: Set<Text>) -> Text {
  var ranges = List<Text>(), start = 0
  for i, number in numbers {
    if not chosen.has(number) {
      start = i + 1
    } else if i + 1 == numbers.size or not chosen.has(numbers[i + 1]) {
      ranges.push(if start == i { copy number } else { "{numbers[start]} to {number}" })
    }
  }

  ranges.join(", ")
}
