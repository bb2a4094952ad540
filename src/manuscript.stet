// The passages as the writer and the client see them, with everyone's replies.
import server/backend { User }
import ./access { Viewer }
import ./chapters
import ./clearance { Answer, Clearance, Stage, Tagged }
import ./facts
import ./passages { Content }
import ./requests
import ./saved/outline { Title }
import ./saved/persons { client_id }
import ./saved/wording { Passage, Reply, Request, Verdict }
import ./state { State }

// `earlier_text` is what they replied to, if the passage has been reworded since.
pub data LastReply { verdict: Verdict, at: Moment, earlier_text: Text? }
pub data Signoff { key person_id: Text, name: Text, answer: Answer, last_reply: LastReply? }

// What an answer or a release by a passage's own buttons depends on. The press for the rest of a
// chapter has `rest.Rest` instead, and also goes by an Entry's `revision` and `has_request`.
// `addresses` are those of the relatives who are tagged, which the writer can change until a
// release has invited them.
pub data Version {
  content: Content,
  addresses: List<Text>,
  is_released: Bool,
  client_answer: Answer,
}

// Someone's requests about the passages that this one was split or joined from.
pub data EarlierRequests { key person_id: Text, name: Text, requests: List<Request> }

// `untagged` has those who asked for a change, and whose tags have since been removed.
pub data Entry {
  key id: Text,
  number: Text,
  version: Version,
  revision: Int,
  stage: Stage,
  has_request: Bool,
  client: Signoff,
  relatives: List<Signoff>,
  untagged: List<Signoff>,
  earlier: List<EarlierRequests>,
}

pub data Section { key id: Text, number: Int, title: Title, entries: List<Entry> }

export query chapter(user: User, db: State, memoir_id: Text, id: Text) -> Section {
  viewer = access.viewer_for(db, user, memoir_id)
  memoir = access.outline(db, viewer)
  at = chapters.position(memoir, id)
  section(db, viewer, memoir.chapters[at], at + 1)
}

fn section(db: State, viewer: Viewer, saved: outline.Chapter, number: Int) -> Section {
  var entries = List<Entry>()
  for i, id in saved.passage_ids { entries.push(entry(db, viewer, id, "{number}.{i + 1}")) }

  Section { id: saved.id, number, title: saved.title, entries }
}

fn entry(db: State, viewer: Viewer, id: Str, number: Str) -> Entry {
  passage = access.passage(db, viewer, id)
  untagged =
    access.objectors(db, viewer, id).filter(it => it != client_id and not passage.tagged.has(it))
  Entry {
    id,
    number,
    version: version(db, viewer, id),
    revision: passage.revision,
    stage: clearance_of(db, viewer, id).stage(),
    has_request: requests.has_any(db, viewer, id),
    client: signoff(db, viewer, id, client_id),
    relatives: passage.tagged
      .map(it => signoff(db, viewer, id, it))
      .sorted_by(it => it.name.lower_ascii()),
    untagged: untagged.map(it => signoff(db, viewer, id, it)),
    earlier: requests.carried_authors(db, viewer, id).map(person_id => EarlierRequests {
      person_id,
      name: access.family_member(db, viewer, person_id).name,
      requests: access.carried(db, viewer, id, person_id)?.requests
        else panic("it was just listed"),
    }),
  }
}

pub fn version(db: State, viewer: Viewer, id: Str) -> Version {
  passage = access.passage(db, viewer, id)
  Version {
    content: passages.content_of(passage),
    addresses: passage.tagged.map(it => access.family_member(db, viewer, it).email),
    is_released: passage.is_released,
    client_answer: clearance.answer(passage, client_id, access.reply(db, viewer, id, client_id)),
  }
}

fn signoff(db: State, viewer: Viewer, passage_id: Str, person_id: Str) -> Signoff {
  passage = access.passage(db, viewer, passage_id)
  reply = access.reply(db, viewer, passage_id, person_id)
  Signoff {
    person_id,
    name: access.family_member(db, viewer, person_id).name,
    answer: clearance.answer(passage, person_id, reply),
    last_reply: reply.map(it => LastReply(passage, it)),
  }
}

pub fn LastReply.new(passage: Passage, reply: Reply) -> LastReply {
  earlier_text: Text? = if reply.text == passage.text { none } else { reply.text }
  LastReply { verdict: reply.verdict, at: reply.at, earlier_text }
}

pub fn clearance_of(db: State, viewer: Viewer, id: Str) -> Clearance {
  claim if succeeds {
    (result.stage() is :printable) == facts.is_cleared(db, viewer.memoir_id, id)
  }

  claim if succeeds {
    every person_id: Text {
      result.awaits(person_id) == facts.is_awaited(db, viewer.memoir_id, id, person_id)
        and result.is_freed_by(person_id) == facts.would_free(db, viewer.memoir_id, id, person_id)
    }
  }

  passage = access.passage(db, viewer, id)
  Clearance {
    is_released: passage.is_released,
    client: clearance.answer(passage, client_id, access.reply(db, viewer, id, client_id)),
    relatives: passage.tagged.map(person_id => Tagged {
      id: person_id,
      answer: clearance.answer(passage, person_id, access.reply(db, viewer, id, person_id)),
    }),
  }
}
