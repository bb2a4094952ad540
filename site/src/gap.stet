// The space before a chapter's first passage or after any other, where the writer can add more.
import drafts
import icons { Icon }
import ../../src/family { Member }
import ../../src/saved/outline { Place }
import ./passage_forms { NewPassageForm, new_passage_draft }
import ./places

// `words` names the place, as in "after 1.2". The last gap has the chapter's own form below it.
pub view Gap(
  memoir_id: Text,
  chapter_id: Text,
  place: Place,
  words: Str,
  is_last: Bool,
  members: List<Member>,
  on.add: Text,
) {
  var is_writing = drafts.exists(new_passage_draft(place))

  <div tabindex="-1">
    if @is_writing {
      <NewPassageForm
        memoir_id={memoir_id}
        chapter_id={chapter_id}
        place={place}
        label="New passage {words}"
        members={members}
        on.add={on.add(value)}
        on.close={@is_writing = false}
      />
    } else {
      <div class="row gap">
        if not is_last {
          <button
            class="small ghost"
            aria-label="Insert a passage {words}"
            on.click={@is_writing = true}
          >
            <Icon name={icons.plus}/>"Insert a passage"
          </button>
        }
        <a
          class="button small ghost"
          aria-label="Paste text {words}"
          href="/memoirs/{memoir_id}/chapters/{chapter_id}/paste?place={places.choice_of(place)}"
        >
          <Icon name={icons.clipboard_paste}/>"Paste text"
        </a>
      </div>
    }
  </div>
}
