// The client's button at the foot of a chapter.
import calls { CallError, Seen }
import drafts
import icons { Icon }
import widgets/toasts
import ../../src/family { Member }
import ../../src/manuscript { Entry, Section }
import ../../src/rest
import ./noticed { Noticed, tagged_in }
import ./reply_parts { request_draft }

// `asking` has the passages whose form for a request is open.
pub view RestButton(memoir_id: Text, chapter: Section, members: List<Member>, asking: Set<Text>) {
  live open = open_entries(chapter)
  live covered = @open.filter(it => not is_typing(it.id, asking))
  live left = chapter.entries.count(it => it.version.client_answer is :awaited) - @covered.size
  var noticed = Noticed.of_chapter(open_entries(chapter), members)

  // Until the first passages come, the client can't have read anything else in their place.
  var has_had_passages = not chapter.entries.is_empty()

  task watch_for_changes {
    restart on chapter, members

    shown = Noticed.of_chapter(@open, members)
    if @has_had_passages {
      @noticed.forget_changes(shown)
    } else {
      (@noticed, @has_had_passages) = (shown, not chapter.entries.is_empty())
    }
  }

  // The refusal can come before the screen has the change, so this asks for the chapter itself.
  fn explain(refusal: CallError) -> CallError {
    if refusal.code != "changed_elsewhere" { return refusal }
    latest = await Server.manuscript.chapter(memoir_id, chapter.id)
    family = await Server.family.list(memoir_id)
    to_cover = open_entries(latest).filter(it => not is_typing(it.id, asking))
    message = @noticed.catch_up_on_chapter(latest.entries, to_cover, family) else return refusal
    CallError { ..refusal, message }
  }

  fn agree() {
    // allow(unchecked-edit): `noticed` catches a refresh
    seen = Seen.of(@noticed.rest(@covered, members))
    count = await Server.rest.agree(memoir_id, chapter.id, seen) catch refusal {
      fail await explain(refusal)
    }

    toasts.show("You agreed to {count.with_noun("passage", "passages")}.", kind: :success)
  }

  // This keeps the focus when the button goes.
  <div id="rest" tabindex="-1">
    if not @covered.is_empty() {
      <div class="card stack">
        <div id="rest-terms" class="stack">
          <p>
            "This covers {@covered.size.with_noun("passage", "passages")}, and leaves "
            "{@left.with_noun("unanswered passage", "unanswered passages")} for you."
          </p>
          for member in tagged_in(@covered, members) if member.status is :not_invited {
            <p class="muted">"It will invite {member.details.name} at {member.details.email}."</p>
          }
        </div>
        <div class="row">
          <button class="primary" aria-describedby="rest-terms" on.click={await agree()}>
            <Icon name={icons.check_check}/>"Agree and release the rest"
          </button>
        </div>
      </div>
    }
  </div>
}

// Those that the press covers, unless the client is typing a request.
fn open_entries(chapter: Section) -> List<Entry> {
  chapter.entries.filter(it => it.version.client_answer is :awaited and not it.has_request)
}

// A draft stays on the screen where it was typed, even if its passage moves to another chapter.
fn is_typing(id: Text, asking: Set<Text>) -> Bool {
  asking.has(id) or drafts.all.any(draft => draft.place.contains(request_draft(id)))
}
