// Whose reply would free the most passages.
import avatar { Avatar }
import locale
import widgets/toasts
import ../../src/family { Member }
import ../../src/memoirs { Listed }
import ../../src/progress { Awaited, Overview }
import ./ago { Ago }
import ./names

pub view AwaitedList(memoir: Listed, members: List<Member>, overview: Overview) {
  live rows = if overview.missing_client is some(client) {
    overview.awaited + [client]
  } else {
    overview.awaited
  }

  // An obstacle can end with nothing being saved, and then no live update would come.
  task watch_obstacles {
    run while @rows.any(person => person.obstacle is not none)

    loop {
      await sleep(1m)
      Server.refresh()
    }
  }

  <hgroup>
    <h2>"Whose reply would help most"</h2>
    <p>{headline(memoir, members, overview.awaited)}</p>
  </hgroup>
  <ol class="awaited">
    for person in @rows key person.member.id {
      <AwaitedRow memoir={memoir} members={members} person={person}/>
    }
  </ol>
}

fn headline(memoir: Listed, members: [Member], awaited: [Awaited]) -> Text {
  first = awaited.first() else return "Nobody owes a reply."
  if first.frees == 0 { return "No single reply would free a passage yet." }

  passages = first.frees.with_noun("passage", "passages")
  tied = awaited.count(it => it.frees == first.frees)
  if tied > 1 { return "{tied} people could each free {passages}." }

  who: Text = if first.member.role == memoir.role { "you" } else { names.of(first.member, members) }
  "A yes from {who} would free {passages}."
}

view AwaitedRow(memoir: Listed, members: List<Member>, person: Awaited) {
  live name = names.of(person.member, members)
  live is_someone_else = person.member.role != memoir.role

  <li>
    <Avatar name={person.member.details.name}/>
    <div>
      <div class="row">
        <strong>{@name}</strong>
        if person.frees > 0 {
          <span class="badge primary">"Would free {person.frees}"</span>
        }
      </div>
      if person.waiting > 0 {
        <p>"{person.waiting.with_noun("passage", "passages")} waiting"</p>
      }
      <small>
        match person.member.status {
          :invited => "Hasn't joined yet. "
          :declined => "Declined the invitation. "
          else => ""
        }
        if person.obstacle != :mail_waiting and person.mailed_at is some(at) {
          "Emailed " <Ago at={at}/>
        }
      </small>
      if @is_someone_else and explanation(person) is some(words) {
        <small class="obstacle muted">{words}</small>
      }
    </div>
    if @is_someone_else and person.obstacle is none {
      <button
        class="small"
        aria-label="Remind {@name}"
        on.click={await remind(memoir.id, person.member.id, @name)}
      >
        "Remind"
      </button>
    }
  </li>
}

// Why there's no Remind button.
fn explanation(person: Awaited) -> Text? {
  match try person.obstacle {
    :mail_waiting => "Their email is waiting to be sent"
    :mailed_recently => "Can be reminded after {locale.date_time(try person.remind_from)}"
    :daily_limit => "You can't send more email today"
  }
}

fn remind(memoir_id: Str, person_id: Str, name: Str) {
  await Server.progress.remind(memoir_id, person_id)
  toasts.show("An email is on its way to {name}.", kind: :success)
}
