// The client's button at the foot of a chapter.
import calls { Seen }
import drafts
import icons { Icon }
import widgets/toasts
import ../../src/family { Member }
import ../../src/manuscript { Entry, Section }
import ../../src/rest { Covered, Rest }
import ./reply_parts { request_draft }

// `asking` has the passages whose form for a request is open.
pub view RestButton(memoir_id: Text, chapter: Section, members: List<Member>, asking: Set<Text>) {
  live covered = chapter.entries.filter(it => is_open(it) and not is_typing(it.id, asking))
  live left = chapter.entries.count(it => it.version.client_answer is :awaited) - @covered.size
  live tagged = Set.of(@covered.flat_map(it => it.version.content.tagged))

  fn agree() {
    shown = Rest {
      passages: @covered.map(it => Covered {
        id: it.id,
        revision: it.revision,
        is_released: it.version.is_released,
      }),
      addresses: Map.of(
        members.filter(it => @tagged.has(it.id)),
        it => (copy it.id, Text("{it.details.email}")),
      ),
    }

    count = await Server.rest.agree(memoir_id, chapter.id, Seen.of(shown))
    toasts.show("You agreed to {count.with_noun("passage", "passages")}.", kind: :success)
  }

  // This keeps the focus when the button goes.
  <div id="rest" tabindex="-1">
    if not @covered.is_empty() {
      <div class="card stack">
        <div id="rest-terms" class="stack">
          <p>
            "This covers {@covered.size.with_noun("passage", "passages")}, and leaves "
            "{@left.with_noun("unanswered passage", "unanswered passages")} for you."
          </p>
          for member in members if member.status is :not_invited and @tagged.has(member.id) {
            <p class="muted">"It will invite {member.details.name} at {member.details.email}."</p>
          }
        </div>
        <div class="row">
          <button class="primary" aria-describedby="rest-terms" on.click={await agree()}>
            <Icon name={icons.check_check}/>"Agree and release the rest"
          </button>
        </div>
      </div>
    }
  </div>
}

fn is_open(entry: Entry) -> Bool {
  entry.version.client_answer is :awaited and not entry.has_request
}

// A draft stays on the screen where it was typed, even if its passage moves to another chapter.
fn is_typing(id: Text, asking: Set<Text>) -> Bool {
  asking.has(id) or drafts.all.any(draft => draft.place.contains(request_draft(id)))
}
