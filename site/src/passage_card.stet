// A passage as the writer and the client see it, with everyone's replies in its margin.
import calls
import drafts
import icons { Icon }
import widgets/dialog
import ../../src/family { Member }
import ../../src/manuscript { Entry }
import ../../src/memoirs { Listed }
import ../../src/passages
import ./client_controls { ClientControls }
import ./mentions
import ./names
import ./passage_forms { PassageEditor, revision_draft }
import ./signoffs { Signoffs }
import ./stages { StageLabel }

pub view PassageCard(memoir: Listed, members: List<Member>, entry: Entry, is_newest: Bool) {
  var is_editing = drafts.exists(revision_draft(entry.id))

  <article
    id="passage-{entry.id}"
    class="card passage"
    aria-label="Passage {entry.number}"
    tabindex="-1"
    autofocus={is_newest}
  >
    <div class="stack body">
      <div class="row eyebrow">
        <span class="place">{entry.number}</span><StageLabel stage={entry.stage}/>
      </div>
      if @is_editing {
        <PassageEditor
          memoir_id={memoir.id}
          members={members}
          entry={entry}
          on.close={@is_editing = false}
        />
      } else {
        <p class="wording">{entry.version.content.text}</p>
        for member in mentions.untagged(
          entry.version.content.text, entry.version.content.tagged, members,
        ) {
          <p class="alert warning">
            "{names.of(member, members)} is named here but not tagged, so won't be asked."
          </p>
        }
        if memoir.role is :writer {
          <WriterButtons memoir_id={memoir.id} entry={entry} on.revise={@is_editing = true}/>
        } else {
          <ClientControls memoir={memoir} members={members} entry={entry}/>
        }
      }
    </div>
    <div class="stack margin"><Signoffs members={members} entry={entry}/></div>
  </article>
}

view WriterButtons(memoir_id: Text, entry: Entry, on.revise) {
  live decision = calls.deciding_on(entry.version.content)

  fn delete() {
    detail = "Its replies go with it, and this can't be undone."
    if await dialog.confirm(
      "Delete passage {entry.number}?",
      detail,
      accept: "Delete it",
      is_destructive: true,
    ) {
      await Server.passages.delete(memoir_id, entry.id, @decision.seen)
    }
  }

  <div class="row">
    <button class="small" aria-label="Edit {entry.number}" on.click={on.revise()}>
      <Icon name={icons.pencil}/>"Edit"
    </button>
    <button class="small ghost" aria-label="Delete {entry.number}" on.click={await delete()}>
      "Delete"
    </button>
  </div>
}
