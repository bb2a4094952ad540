// The writer's forms, which add a passage and revise one.
import browser
import drafts
import editing { Draft }
import text_search
import unicode
import widgets/combobox { MultiSelect, Option }
import ../../src/family { Member }
import ../../src/manuscript { Entry }
import ../../src/passages { Content }
import ../../src/saved/outline { Place }
import ./layout { FormButtons }
import ./mentions
import ./names
import ./quoting { NewerWordsQuestion }

pub view NewPassageForm(memoir_id: Text, chapter_id: Text, members: List<Member>) {
  var draft = Draft<Content>.blank()

  <form
    class="card"
    edits={edit @draft}
    key={chapter_id}
    on.submit={
      _ = await Server.passages.add(memoir_id, chapter_id, form)
      form.reset()
    }
  >
    <ContentFields label="New passage" content={edit @draft} members={members}/>
    <drafts.Autosave name="new passage"/>
    <TagReminder draft="new passage"/>
    <footer><button class="primary">"Add passage"</button></footer>
  </form>
}

pub fn insertion_draft(place: Place) -> Text {
  if place is :after(id) { "new passage after {id}" } else { "new first passage" }
}

// `on.add` is given the new passage's id.
pub view InsertionForm(
  memoir_id: Text,
  chapter_id: Text,
  place: Place,
  label: Str,
  members: List<Member>,
  on.add: Text,
  on.close,
) {
  var draft = Draft<Content>.blank()

  <form
    class="card"
    edits={edit @draft}
    key={chapter_id}
    on.submit={
      id = await Server.passages.add(memoir_id, chapter_id, form, place: place)
      form.reset()
      await on.add(id)
      await on.close()
    }
  >
    <ContentFields label={label} content={edit @draft} members={members} has_focus={true}/>
    <drafts.Autosave name={insertion_draft(place)}/>
    <TagReminder draft={insertion_draft(place)}/>
    <FormButtons submit="Insert passage" on.cancel={on.close()}/>
  </form>
}

pub fn revision_draft(passage_id: Str) -> Text { "revision of {passage_id}" }

pub view PassageEditor(memoir_id: Text, members: List<Member>, entry: Entry, on.close) {
  var draft = Draft.of(entry.version.content)

  <form
    edits={edit @draft}
    key={entry.id}
    on.submit={
      await Server.passages.revise(memoir_id, entry.id, form)
      on.close()
    }
  >
    <ContentFields label="Wording of {entry.number}" content={edit @draft} members={members}/>
    <small class="muted">
      "Any change sends this passage back to {entry.client.name}. New words need each relative's agreement again too."
    </small>
    <drafts.Autosave name={revision_draft(entry.id)}/>
    <TagReminder draft={revision_draft(entry.id)}/>
    <FormButtons submit="Save" on.cancel={on.close()}/>
  </form>
}

view ContentFields(
  label: Str,
  edit content: Draft<Content>,
  members: List<Member>,
  has_focus: Bool = false,
) {
  <label>
    {label}
    <textarea
      class="wording"
      rows="4"
      value={edit @content.text}
      required
      autofocus={has_focus}
    ></textarea>
  </label>
  <NewerWordsQuestion field="text"/>
  <TagField
    label={label}
    text={@content.text.text()}
    tagged={@content.tagged.value() else []}
    members={members}
    on.change={@content.tagged.set(value)}
  />
}

// While it holds a name that hasn't been picked, the form that it's in can't be sent.
pub view TagField(
  label: Str,
  text: Str,
  tagged: List<Text>,
  members: List<Member>,
  refusal_prefix: Str = "",
  on.change: List<Text>,
  on.search: Text,
) {
  var search = ""
  var input: HTMLInputElement? = none
  live refusal = if unicode.trim(@search).is_empty() {
    ""
  } else {
    "{refusal_prefix}“{unicode.trim(@search)}” isn't a tag yet. Pick a relative or clear the field."
  }

  task hold_form {
    restart on @refusal

    if @input is some(field) { field.set_custom_validity(@refusal) }
  }

  // A paste has hundreds of these, so each lists the relatives only once it's used.
  var is_used = false
  live relatives = members.filter(member => @is_used and member.role is :relative)

  <MultiSelect
    aria-label="{label}: relatives mentioned"
    placeholder="Tag the relatives that it mentions"
    no_options="Add relatives on the Family page."
    chosen={tagged.map(id => option_for(members, id))}
    options={@relatives
      .map(it => option_for(members, it.id))
      .filter(it => text_search.contains(it.label, @search))}
    on.mount={@input = element.as<HTMLInputElement>()}
    on.focus={@is_used = true}
    on.search={
      @search = value
      on.search(unicode.trim(value))
    }
    on.change={on.change(value.map(option => option.value))}
  />
  for member in mentions.untagged(text, tagged, members) {
    name = names.of(member, members)
    <div class="row muted">
      "This seems to mention {name}."
      <button type="button" class="small" on.click={on.change(tagged + [member.id])}>
        "Tag {name}"
      </button>
    </div>
  }
}

// A kept draft has its tags, but not a tag field's text, which the page only quotes for a day.
pub view TagReminder(draft: Str) {
  if drafts.exists(draft) and drafts.all.any(it => it.has_form and it.status is :restored) {
    <small class="muted reminder">
      "A name that was typed in a tag field and not picked isn't kept, so check the tags."
    </small>
  }
}

fn option_for(members: [Member], id: Str) -> Option {
  member = members.first_where(it => it.id == id)
    else return Option { value: id, label: "A removed relative" }

  (name, relation) = (names.of(member, members), member.details.relation)
  Option { value: id, label: if relation.is_blank() { name } else { "{name} ({relation})" } }
}
