// Whose reply would free the most passages.
import avatar { Avatar }
import widgets/relative_time { RelativeTime }
import widgets/toasts
import ../../src/family { Member }
import ../../src/memoirs { Listed }
import ../../src/progress { Awaited }
import ./names

pub view AwaitedList(memoir: Listed, members: List<Member>, awaited: List<Awaited>) {
  <hgroup>
    <h2>"Whose reply would help most"</h2>
    <p>{headline(memoir, members, awaited)}</p>
  </hgroup>
  <ol class="awaited">
    for person in awaited key person.member.id {
      <AwaitedRow memoir={memoir} members={members} person={person}/>
    }
  </ol>
}

fn headline(memoir: Listed, members: [Member], awaited: [Awaited]) -> Text {
  first = awaited.first() else return "Nobody owes a reply."
  if first.frees == 0 { return "No single reply would free a passage yet." }

  passages = first.frees.with_noun("passage", "passages")
  tied = awaited.count(it => it.frees == first.frees)
  if tied > 1 { return "{tied} people could each free {passages}." }

  who: Text = if first.member.role == memoir.role { "you" } else { names.of(first.member, members) }
  "A yes from {who} would free {passages}."
}

view AwaitedRow(memoir: Listed, members: List<Member>, person: Awaited) {
  live name = names.of(person.member, members)

  <li>
    <Avatar name={person.member.details.name}/>
    <div>
      <div class="row">
        <strong>{@name}</strong>
        if person.frees > 0 {
          <span class="badge primary">"Would free {person.frees}"</span>
        }
      </div>
      <p>"{person.waiting.with_noun("passage", "passages")} waiting"</p>
      <small>
        match person.member.status {
          :invited => "Hasn't joined yet. "
          :declined => "Declined the invitation. "
          else => ""
        }
        match person.mail {
          :unsent => ""
          :waiting => "Their email is waiting to be sent"
          :sent(at) => { "Emailed " <RelativeTime at={at} is_past={true}/> }
        }
      </small>
    </div>
    if person.member.role != memoir.role {
      <button
        class="small"
        aria-label="Remind {@name}"
        on.click={await remind(memoir.id, person.member.id, @name)}
      >
        "Remind"
      </button>
    }
  </li>
}

pub fn remind(memoir_id: Str, person_id: Str, name: Str) {
  await Server.progress.remind(memoir_id, person_id)
  toasts.show("An email is on its way to {name}.", kind: :success)
}
