// The client's buttons under a passage.
import calls { CallError, Seen }
import drafts
import icons { Icon }
import ../../src/decisions
import ../../src/family { Member }
import ../../src/manuscript { Entry, Version }
import ../../src/memoirs { Listed }
import ../../src/saved/wording { Verdict }
import ./noticed { Noticed }
import ./reply_parts { ChangeRequestForm, ChangesSince, request_draft }

// `on.asking` is told whether the form for a request is open.
pub view ClientControls(memoir: Listed, members: List<Member>, entry: Entry, on.asking: Bool) {
  live version = entry.version
  live is_held = not @version.is_released and not entry.relatives.is_empty()
  live has_agreed = @version.client_answer is :agreed
  var is_asking = drafts.exists(request_draft(entry.id))

  // `calls.deciding_on` won't do, since it lets through a button that a change has brought, and a
  // revision swaps these buttons for one another.
  var noticed = Noticed.of_passage(entry)

  // A handler that waits keeps the `entry` that it began with.
  var shown = entry

  task watch_for_changes {
    restart on entry

    @shown = entry
    @noticed.forget_changes(Noticed.of_passage(entry))
  }

  task report_asking {
    restart on @is_asking

    on.asking(@is_asking)
  }

  // A refusal brings the screen's latest results, which get here at the next draw.
  fn explain(refusal: CallError) -> CallError {
    if refusal.code != "changed_elsewhere" { return refusal }
    await next_draw()
    message = @noticed.catch_up_on_passage(entry, @shown) else return refusal
    CallError { ..refusal, message }
  }

  // allow(unchecked-edit): `noticed` catches a refresh
  fn seen() -> Seen<Version> { Seen.of(@noticed.version(entry)) }

  fn answer(verdict: Verdict) {
    await Server.decisions.answer(memoir.id, entry.id, seen(), verdict) catch refusal {
      fail await explain(refusal)
    }
  }

  fn release(also_agree: Bool) {
    await Server.decisions.release(memoir.id, entry.id, seen(), also_agree) catch refusal {
      fail await explain(refusal)
    }
  }

  <ChangesSince reply={entry.client.last_reply} text={@version.content.text}/>
  if @is_asking {
    <ChangeRequestForm
      passage_id={entry.id}
      hint="Only {memoir.cover.writer} will read this."
      on.request={await answer(:wants_change(value))}
      on.close={@is_asking = false}
    />
  } else {
    <div class="row">
      if @is_held {
        label = if @has_agreed { "Release" } else { "Agree and release" }
        <button class="primary" aria-label="{label} {entry.number}" on.click={await release(true)}>
          <Icon name={icons.send}/>{label}
        </button>
      } else if not @has_agreed {
        <button
          class="primary"
          aria-label="Agree to {entry.number}"
          on.click={await answer(:agreed)}
        >
          <Icon name={icons.check}/>"Agree"
        </button>
      }
      <button aria-label="Ask for a change to {entry.number}" on.click={@is_asking = true}>
        "Ask for a change"
      </button>
      if @version.is_released {
        <button
          class="ghost"
          aria-label="Take back {entry.number}"
          on.click={await Server.decisions.take_back(memoir.id, entry.id)}
        >
          "Take back"
        </button>
      } else if @is_held and not @has_agreed {
        <button
          class="ghost"
          aria-label="Release {entry.number}, and decide later"
          on.click={await release(false)}
        >
          "Release, and decide later"
        </button>
      }
    </div>
    if @is_held {
      <FirstInvitations members={members} tagged={@version.content.tagged}/>
    }
  }
}

// This is the client's chance to notice a wrong address.
view FirstInvitations(members: List<Member>, tagged: List<Text>) {
  for member in members if member.status is :not_invited and tagged.has(member.id) {
    <small class="muted">
      "Releasing this will invite {member.details.name} at {member.details.email}."
    </small>
  }
}
