// What the client and the relatives both use to reply to a passage.
import drafts
import editing { Draft }
import extra/diff_view
import extra/prose_diff
import ../../src/manuscript { LastReply }
import ../../src/saved/wording { Note }
import ./layout { FormButtons }

pub fn request_draft(passage_id: Str) -> Text { "request about {passage_id}" }

pub view ChangeRequestForm(passage_id: Text, hint: Str, on.request: Note, on.close) {
  var draft = Draft<Note>.blank()

  <form
    edits={edit @draft}
    key={passage_id}
    on.submit={
      await on.request(form)
      form.reset()
      await on.close()
    }
  >
    <label>
      "What would you like changed?"
      <textarea value={edit @draft} rows="3" required autofocus></textarea>
    </label>
    <small class="muted">{hint}</small>
    <drafts.Autosave name={request_draft(passage_id)}/>
    <FormButtons submit="Send request" on.cancel={on.close()}/>
  </form>
}

// Draws nothing unless the passage has been reworded since the reader's own last reply.
pub view ChangesSince(reply: LastReply?, text: Str) {
  earlier = reply?.earlier_text else return

  <details>
    <summary>"See what's changed since you replied"</summary>
    <diff_view.Prose
      class="wording"
      before={prose_diff.from_text(earlier)}
      after={prose_diff.from_text(text)}
      whole_text={true}
    />
  </details>
}
