// The writer's forms, which add a passage and revise one.
import drafts
import editing { Draft }
import ../../src/family { Member }
import ../../src/manuscript { Entry }
import ../../src/passages { Content }
import ../../src/saved/outline { Place }
import ./layout { FormButtons }
import ./quoting { NewerWordsQuestion }
import ./tag_field { TagField, TagReminder }

// Drafts that are already on people's devices have these names.
pub fn new_passage_draft(place: Place) -> Text {
  match place {
    :start => "new first passage"
    :after(id) => "new passage after {id}"
    :end => "new passage"
  }
}

pub fn revision_draft(passage_id: Str) -> Text { "revision of {passage_id}" }

// The form at a chapter's end is always open, and any other is opened to insert one passage.
// `on.add` is given the new passage's id.
pub view NewPassageForm(
  memoir_id: Text,
  chapter_id: Text,
  place: Place,
  label: Str,
  members: List<Member>,
  on.add: Text,
  on.close,
) {
  var draft = Draft<Content>.blank()
  live draft_name = new_passage_draft(place)
  live is_insertion = place is not :end

  <form
    class="card"
    edits={edit @draft}
    key={chapter_id}
    on.submit={
      id = await Server.passages.add(memoir_id, chapter_id, form, place: place)
      form.reset()
      await on.add(id)
      await on.close()
    }
  >
    <ContentFields label={label} content={edit @draft} members={members} has_focus={@is_insertion}/>
    <drafts.Autosave name={@draft_name}/>
    <TagReminder draft_name={@draft_name}/>
    if @is_insertion {
      <FormButtons submit="Insert passage" on.cancel={on.close()}/>
    } else {
      <footer><button class="primary">"Add passage"</button></footer>
    }
  </form>
}

pub view PassageEditor(memoir_id: Text, members: List<Member>, entry: Entry, on.close) {
  var draft = Draft.of(entry.version.content)
  live draft_name = revision_draft(entry.id)

  <form
    edits={edit @draft}
    key={entry.id}
    on.submit={
      await Server.passages.revise(memoir_id, entry.id, form)
      on.close()
    }
  >
    <ContentFields label="Wording of {entry.number}" content={edit @draft} members={members}/>
    <small class="muted">
      "Any change sends this passage back to {entry.client.name}. New words need each relative's agreement again too."
    </small>
    <drafts.Autosave name={@draft_name}/>
    <TagReminder draft_name={@draft_name}/>
    <FormButtons submit="Save" on.cancel={on.close()}/>
  </form>
}

view ContentFields(
  label: Str,
  edit content: Draft<Content>,
  members: List<Member>,
  has_focus: Bool = false,
) {
  <label>
    {label}
    <textarea
      class="wording"
      rows="4"
      value={edit @content.text}
      required
      autofocus={has_focus}
    ></textarea>
  </label>
  <NewerWordsQuestion field="text"/>
  <TagField
    label={label}
    text={@content.text.text()}
    tagged={@content.tagged.value() else []}
    members={members}
    on.change={@content.tagged.set(value)}
  />
}
