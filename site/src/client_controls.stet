// The client's buttons under a passage.
import calls { CallError, Seen }
import drafts
import icons { Icon }
import ../../src/decisions
import ../../src/family { Member }
import ../../src/manuscript { Entry, Version }
import ../../src/memoirs { Listed }
import ../../src/saved/wording { Verdict }
import ./reply_parts { ChangeRequestForm, ChangesSince, request_draft }

// `on.asking` is told whether the form for a request is open.
pub view ClientControls(memoir: Listed, members: List<Member>, entry: Entry, on.asking: Bool) {
  live version = entry.version
  live is_held = not @version.is_released and not entry.relatives.is_empty()
  live has_agreed = @version.client_answer is :agreed
  var is_asking = drafts.exists(request_draft(entry.id))

  // After the writer's change, a decision is sent for the version before it, so that the server
  // refuses it and says why. `calls.deciding_on` won't do, since it lets through a button that the
  // change has brought, and a revision swaps these buttons for one another.
  var latest = entry.version
  var superseded: Version? = none

  // A refusal can name a new address before the screen has it, and once is enough.
  var last_refusal = ""

  // allow(unchecked-edit): `superseded` catches a refresh
  live seen = Seen.of(@superseded else @version)

  task watch_for_changes {
    restart on @version

    has_new_address = @version.addresses != @latest.addresses
      and not names_new_addresses(@last_refusal, @latest, @version)
    if @latest.content != @version.content or has_new_address {
      @superseded = with_unmentioned(@latest, @superseded, @version)
    }

    (@latest, @last_refusal) = (@version, "")
  }

  task report_asking {
    restart on @is_asking

    on.asking(@is_asking)
  }

  fn take_note(refusal: CallError) {
    if refusal.code == "changed_elsewhere" {
      (@superseded, @last_refusal) = (none, refusal.message)
    }
  }

  fn answer(verdict: Verdict) {
    await Server.decisions.answer(memoir.id, entry.id, @seen, verdict) catch refusal {
      take_note(refusal)
      fail refusal
    }
  }

  fn release(also_agree: Bool) {
    await Server.decisions.release(memoir.id, entry.id, @seen, also_agree) catch refusal {
      take_note(refusal)
      fail refusal
    }
  }

  <ChangesSince reply={entry.client.last_reply} text={@version.content.text}/>
  if @is_asking {
    <ChangeRequestForm
      passage_id={entry.id}
      hint="Only {memoir.cover.writer} will read this."
      on.request={await answer(:wants_change(value))}
      on.close={@is_asking = false}
    />
  } else {
    <div class="row">
      if @is_held {
        label = if @has_agreed { "Release" } else { "Agree and release" }
        <button class="primary" aria-label="{label} {entry.number}" on.click={await release(true)}>
          <Icon name={icons.send}/>{label}
        </button>
      } else if not @has_agreed {
        <button
          class="primary"
          aria-label="Agree to {entry.number}"
          on.click={await answer(:agreed)}
        >
          <Icon name={icons.check}/>"Agree"
        </button>
      }
      <button aria-label="Ask for a change to {entry.number}" on.click={@is_asking = true}>
        "Ask for a change"
      </button>
      if @version.is_released {
        <button
          class="ghost"
          aria-label="Take back {entry.number}"
          on.click={await Server.decisions.take_back(memoir.id, entry.id)}
        >
          "Take back"
        </button>
      } else if @is_held and not @has_agreed {
        <button
          class="ghost"
          aria-label="Release {entry.number}, and decide later"
          on.click={await release(false)}
        >
          "Release, and decide later"
        </button>
      }
    </div>
    if @is_held {
      <FirstInvitations members={members} tagged={@version.content.tagged}/>
    }
  }
}

fn names_new_addresses(message: Str, latest: Version, current: Version) -> Bool {
  for i, address in current.addresses {
    if latest.addresses.get(i) != address and not message.contains(" {address}. ") { return false }
  }

  true
}

// The refusal says how this differs from `current`. So a change mustn't hide an earlier one that
// the client hasn't been told of.
fn with_unmentioned(latest: Version, superseded: Version?, current: Version) -> Version {
  earlier = superseded else return latest
  if earlier.content != current.content { return earlier }
  if latest.content != current.content { return latest }

  addresses = List.filled_by(current.addresses.size, i => {
    if earlier.addresses[i] == current.addresses[i] {
      latest.addresses[i]
    } else {
      earlier.addresses[i]
    }
  })

  Version { ..latest, addresses }
}

// This is the client's chance to notice a wrong address.
view FirstInvitations(members: List<Member>, tagged: List<Text>) {
  for member in members if member.status is :not_invited and tagged.has(member.id) {
    <small class="muted">
      "Releasing this will invite {member.details.name} at {member.details.email}."
    </small>
  }
}
