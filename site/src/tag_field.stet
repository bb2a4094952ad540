// Where the writer tags the relatives in a passage, or in a piece of a paste.
import browser
import drafts
import text_search
import unicode
import widgets/combobox { MultiSelect, Option }
import ../../src/family { Member }
import ./mentions
import ./names

// While it holds a name that hasn't been picked, the form that it's in can't be sent.
pub view TagField(
  label: Str,
  text: Str,
  tagged: List<Text>,
  members: List<Member>,
  refusal_prefix: Str = "",
  on.change: List<Text>,
  on.search: Text,
) {
  var search = ""
  var input: HTMLInputElement? = none
  live refusal = if unicode.trim(@search).is_empty() {
    ""
  } else {
    "{refusal_prefix}“{unicode.trim(@search)}” isn't a tag yet. Pick a relative or clear the field."
  }

  task hold_form {
    restart on @refusal

    if @input is some(field) { field.set_custom_validity(@refusal) }
  }

  // A paste has hundreds of these, so each lists the relatives only once it's used.
  var is_used = false
  live relatives = members.filter(member => @is_used and member.role is :relative)

  <MultiSelect
    aria-label="{label}: relatives mentioned"
    placeholder="Tag the relatives that it mentions"
    no_options="Add relatives on the Family page."
    chosen={tagged.map(id => option_for(members, id))}
    options={@relatives
      .map(it => option_for(members, it.id))
      .filter(it => text_search.contains(it.label, @search))}
    on.mount={@input = element.as<HTMLInputElement>()}
    on.focus={@is_used = true}
    on.search={
      @search = value
      on.search(unicode.trim(value))
    }
    on.change={on.change(value.map(option => option.value))}
  />
  for member in mentions.untagged(text, tagged, members) {
    name = names.of(member, members)
    <div class="row muted">
      "This seems to mention {name}."
      <button type="button" class="small" on.click={on.change(tagged + [member.id])}>
        "Tag {name}"
      </button>
    </div>
  }
}

fn option_for(members: [Member], id: Str) -> Option {
  member = members.first_where(it => it.id == id)
    else return Option { value: id, label: "A removed relative" }

  (name, relation) = (names.of(member, members), member.details.relation)
  Option { value: id, label: if relation.is_blank() { name } else { "{name} ({relation})" } }
}

// A kept draft has its tags, but not a tag field's text, which the page only quotes for a day. This
// goes beside `drafts.Autosave`, and can't draw that, since Stet needs it in the form's own markup.
pub view TagReminder(draft_name: Str) {
  if drafts.exists(draft_name) and drafts.all.any(it => it.has_form and it.status is :restored) {
    <small class="muted reminder">
      "A name that was typed in a tag field and not picked isn't kept, so check the tags."
    </small>
  }
}
