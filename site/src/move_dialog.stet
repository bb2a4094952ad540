// Moves a passage to any place in any chapter.
import widgets/dialog
import widgets/toasts
import ../../src/chapters
import ../../src/manuscript { Entry }
import ../../src/passages
import ./layout { FormButtons }
import ./places { PlaceField }

pub view MoveDialog(memoir_id: Text, chapter_id: Text, entry: Entry, on.move, on.close) {
  var target_id = copy chapter_id
  var place = "start"
  live headings = Server.chapters.list(memoir_id)
  live target = Server.manuscript.chapter(memoir_id, @target_id)

  fn move() {
    await Server.passages.move(memoir_id, entry.id, @target_id, places.of(@place))
    toasts.show("The passage has been moved.", kind: :success)
    await on.move()
    await on.close()
  }

  <dialog.Dialog aria-label="Move this passage" on.close={on.close()}>
    <form on.submit={await move()}>
      <h2>"Move passage {entry.number}"</h2>
      <label>
        "Chapter"
        <select value={edit @target_id} on.change={@place = "start"} autofocus>
          for i, heading in @headings else [] {
            <option value={heading.id}>"{i + 1}. {heading.title}"</option>
          }
        </select>
      </label>
      <PlaceField
        entries={(@target?.entries else []).filter(it => it.id != entry.id)}
        choice={edit @place}
      />
      <small class="muted">
        "Its words, tags and replies go with it, and nobody is asked again."
      </small>
      <FormButtons submit="Move passage" on.cancel={on.close()}/>
    </form>
  </dialog.Dialog>
}
