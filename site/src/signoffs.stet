// Where each person stands on a passage.
import icons { Icon }
import ../../src/family { Member }
import ../../src/manuscript { EarlierRequests, Entry, Signoff }
import ./ago { Ago }
import ./names

pub view Signoffs(members: List<Member>, entry: Entry) {
  <ul>
    <SignoffRow
      members={members}
      signoff={entry.client}
      words={standing(entry.client, can_read: true)}
    />
    for relative in entry.relatives {
      <SignoffRow
        members={members}
        signoff={relative}
        words={standing(relative, can_read: entry.version.is_released)}
      />
    }
    for relative in entry.untagged {
      <SignoffRow members={members} signoff={relative} words="objected, and is no longer tagged"/>
    }
    for author in entry.earlier { <EarlierRow members={members} author={author}/> }
  </ul>
  <small class="row muted">
    if entry.relatives.is_empty() {
      "No relatives are tagged"
    } else if entry.version.is_released {
      <Icon name={icons.eye}/>"Released for checking"
    } else {
      <Icon name={icons.lock}/>"Hidden from relatives"
    }
  </small>
}

fn standing(signoff: Signoff, can_read: Bool) -> Text {
  match signoff.answer {
    :agreed => "agreed"
    :wants_change => "asked for a change"
    :awaited if not can_read => "can't see it yet"
    :awaited if signoff.last_reply is none => "hasn't replied"
    :awaited => "hasn't replied to this version"
  }
}

view SignoffRow(members: List<Member>, signoff: Signoff, words: Str) {
  live name = names.told_apart(signoff.person_id, signoff.name, members)

  <li>
    match signoff.answer {
      :agreed => <span class="success"><Icon name={icons.circle_check}/></span>
      :wants_change => <span class="danger"><Icon name={icons.message_circle_warning}/></span>
      :awaited => <span class="muted"><Icon name={icons.circle_dashed}/></span>
    }
    <div>
      <p class="signoff"><strong>{@name}</strong>" {words}"</p>
      if signoff.last_reply is some(reply) {
        if reply.verdict is :wants_change(note) {
          if signoff.answer is :awaited { <small class="muted">"On an earlier version:"</small> }
          <blockquote class="note">{note}</blockquote>
        }
        if signoff.answer is not :awaited {
          <small class="muted"><Ago at={reply.at}/></small>
        }
      }
    </div>
  </li>
}

view EarlierRow(members: List<Member>, author: EarlierRequests) {
  <li class="earlier">
    <span class="muted"><Icon name={icons.message_circle_warning}/></span>
    <div>
      <p class="signoff">
        <strong>{names.told_apart(author.person_id, author.name, members)}</strong>
        " asked for a change to earlier words"
      </p>
      for i, request in author.requests key i {
        <blockquote class="note">{request.note}</blockquote>
        <small class="muted"><Ago at={request.at}/></small>
      }
    </div>
  </li>
}
