// A passage as the writer and the client see it, with everyone's replies in its margin.
import calls
import drafts
import icons { Icon }
import widgets/dialog
import ../../src/family { Member }
import ../../src/manuscript { Entry }
import ../../src/memoirs { Listed }
import ../../src/passages
import ./client_controls { ClientControls }
import ./mentions
import ./move_dialog { MoveDialog }
import ./names
import ./passage_forms { PassageEditor, revision_draft }
import ./reshaping_dialogs { JoinDialog, SplitDialog }
import ./signoffs { Signoffs }
import ./stages { StageLabel }

// `on.reshape` is given the id of a passage that the writer has just moved or made.
pub view PassageCard(
  memoir: Listed,
  members: List<Member>,
  chapter_id: Text,
  entry: Entry,
  next: Entry?,
  is_newest: Bool,
  on.reshape: Text,
  on.asking: Bool,
) {
  var is_editing = drafts.exists(revision_draft(entry.id))

  <article
    id="passage-{entry.id}"
    class="card passage"
    aria-label="Passage {entry.number}"
    tabindex="-1"
    autofocus={is_newest}
  >
    <div class="stack body">
      <div class="row eyebrow">
        <span class="place">{entry.number}</span><StageLabel stage={entry.stage}/>
      </div>
      if @is_editing {
        <PassageEditor
          memoir_id={memoir.id}
          members={members}
          entry={entry}
          on.close={@is_editing = false}
        />
      } else {
        <p class="wording">{entry.version.content.text}</p>
        for member in mentions.untagged(
          entry.version.content.text, entry.version.content.tagged, members,
        ) {
          <p class="alert warning">
            "{names.of(member, members)} is named here but not tagged, so won't be asked."
          </p>
        }
        if memoir.role is :writer {
          <WriterButtons
            memoir_id={memoir.id}
            chapter_id={chapter_id}
            entry={entry}
            next={next}
            on.revise={@is_editing = true}
            on.reshape={await on.reshape(value)}
          />
        } else {
          <ClientControls
            memoir={memoir}
            members={members}
            entry={entry}
            on.asking={on.asking(value)}
          />
        }
      }
    </div>
    <div class="stack margin"><Signoffs members={members} entry={entry}/></div>
  </article>
}

type Reshaping = move | split | join

view WriterButtons(
  memoir_id: Text,
  chapter_id: Text,
  entry: Entry,
  next: Entry?,
  on.revise,
  on.reshape: Text,
) {
  var reshaping: Reshaping? = none
  live decision = calls.deciding_on(entry.version.content)

  fn delete() {
    detail = "Its replies go with it, and this can't be undone."
    if await dialog.confirm(
      "Delete passage {entry.number}?",
      detail,
      accept: "Delete it",
      is_destructive: true,
    ) {
      await Server.passages.delete(memoir_id, entry.id, @decision.seen)
    }
  }

  <div class="row">
    <button class="small" aria-label="Edit {entry.number}" on.click={on.revise()}>
      <Icon name={icons.pencil}/>"Edit"
    </button>
    <button class="small ghost" aria-label="Move {entry.number}" on.click={@reshaping = :move}>
      "Move"
    </button>
    <button class="small ghost" aria-label="Split {entry.number}" on.click={@reshaping = :split}>
      "Split"
    </button>
    if next is not none {
      <button
        class="small ghost"
        aria-label="Join {entry.number} to the next"
        on.click={@reshaping = :join}
      >
        "Join to next"
      </button>
    }
    <button class="small ghost" aria-label="Delete {entry.number}" on.click={await delete()}>
      "Delete"
    </button>
  </div>
  if @reshaping is some(:move) {
    <MoveDialog
      memoir_id={memoir_id}
      chapter_id={chapter_id}
      entry={entry}
      on.move={await on.reshape(entry.id)}
      on.close={@reshaping = none}
    />
  } else if @reshaping is some(:split) {
    <SplitDialog
      memoir_id={memoir_id}
      entry={entry}
      on.split={await on.reshape(value)}
      on.close={@reshaping = none}
    />
  } else if @reshaping is some(:join) and next is some(second) {
    <JoinDialog
      memoir_id={memoir_id}
      entry={entry}
      next={second}
      on.join={await on.reshape(value)}
      on.close={@reshaping = none}
    />
  }
}
