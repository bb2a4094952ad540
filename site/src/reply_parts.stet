// What the client and the relatives both use to reply to a passage.
import extra/diff_view
import extra/prose_diff
import ../../src/manuscript { LastReply }
import ../../src/saved/wording { Note }
import ./layout { FormButtons }

pub view ChangeRequestForm(hint: Str, on.request: Note, on.close) {
  fn send(note: Note) {
    await on.request(note)
    await on.close()
  }

  <form on.submit={await send(form)}>
    <label>
      "What would you like changed?" <textarea name="note" rows="3" required autofocus></textarea>
    </label>
    <small class="muted">{hint}</small>
    <FormButtons submit="Send request" on.cancel={on.close()}/>
  </form>
}

// Draws nothing unless the passage has been reworded since the reader's own last reply.
pub view ChangesSince(reply: LastReply?, text: Str) {
  earlier = reply?.earlier_text else return

  <details>
    <summary>"See what's changed since you replied"</summary>
    <diff_view.Prose
      class="wording"
      before={prose_diff.from_text(earlier)}
      after={prose_diff.from_text(text)}
      whole_text={true}
    />
  </details>
}
