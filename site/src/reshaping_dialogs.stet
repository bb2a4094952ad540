// Splitting a passage, and joining it to the next. Each shows what it would make, and what it
// costs.
import browser
import calls
import unicode
import widgets/dialog
import ../../share/splitting
import ../../src/manuscript { Entry }
import ../../src/reshaping { Pair }
import ./layout { FormButtons }
import ./quoting

// `on.split` is given the first half's id.
pub view SplitDialog(memoir_id: Text, entry: Entry, on.split: Text, on.close) {
  live text = entry.version.content.text
  live decision = calls.deciding_on(entry.version.content)

  // All that's before the cursor.
  var start = ""

  fn follow_cursor(element: HTMLElement) {
    field = element.as<HTMLTextAreaElement>() else panic("it's mounted on one")
    field.set_selection_range(0, 0)
    document.on_selectionchange(
      _ => @start = between_words(@text, String.slice(@text, 0, field.selection_start))
    )
  }

  fn split() {
    ids = await Server.reshaping.split(memoir_id, entry.id, @decision.seen, @start)
    await on.split(ids[0])
  }

  <dialog.Dialog class="wide" aria-label="Split this passage" on.close={on.close()}>
    <form on.submit={await split()}>
      <h2>"Split passage {entry.number}"</h2>
      <label>
        "Put the cursor where the second half begins"

        // A field that's `readonly` has no cursor, so this one turns down what's typed instead.
        <textarea
          class="wording"
          value={@text}
          inputmode="none"
          spellcheck="false"
          autofocus
          data-never-store=""
          on.mount={follow_cursor(element)}
          on.beforeinput.prevent={}
          on.input={}
        ></textarea>
      </label>
      if splitting.halves(@text, @start) is some((first, second)) {
        <div class="stack" role="status">
          <p>
            <small class="muted">"The first will end:"</small>
            <span class="wording half">{quoting.ending(first)}</span>
          </p>
          <p>
            <small class="muted">"The second will begin:"</small>
            <span class="wording half">{quoting.opening(second)}</span>
          </p>
        </div>
      } else {
        <p class="muted" role="status">
          "Tap or click in the text, or use the arrow keys. Leave words on both sides."
        </p>
      }
      <p class="alert warning">
        "Both halves will be new passages, with all of these tags. They go back to {entry.client.name} unreleased, and everyone has to agree again. Requests for a change stay beside both."
      </p>
      <FormButtons submit="Split passage" on.cancel={on.close()}/>
    </form>
  </dialog.Dialog>
}

// A finger seldom lands just between two words, so a point inside one goes back to its start.
fn between_words(text: Str, start: Str) -> Text {
  (rest_of_word, _) = unicode.split_prefix_where(text.strip_prefix(start) else "", is_in_word)
  if rest_of_word.is_empty() { start } else { unicode.split_suffix_where(start, is_in_word).0 }
}

// Scripts with wide letters have no spaces to go by.
fn is_in_word(c: Char) -> Bool {
  (unicode.is_word_char(c) and unicode.char_width(c) < 2) or c is '\'' | '’'
}

expect between_words("He didn't go.", each("He ", "He di", "He didn'")) == "He "
expect between_words("He didn't go.", "He didn't") == "He didn't"
expect between_words("海が見えた", "海が") == "海が"

// `on.join` is given the new passage's id.
pub view JoinDialog(memoir_id: Text, entry: Entry, next: Entry, on.join: Text, on.close) {
  live decision = calls.deciding_on(Pair {
    first_id: entry.id,
    first: entry.version.content,
    second_id: next.id,
    second: next.version.content,
  })

  <dialog.Dialog class="wide" aria-label="Join these passages" on.close={on.close()}>
    <form
      on.submit={
        id = await Server.reshaping.join(memoir_id, @decision.seen)
        await on.join(id)
      }
    >
      <h2>"Join passages {entry.number} and {next.number}"</h2>
      <p class="wording joined" tabindex="0">
        "{entry.version.content.text}\n\n{next.version.content.text}"
      </p>
      <p class="alert warning">
        "This will be a new passage, with the tags of both. It goes back to {entry.client.name} unreleased, and everyone has to agree again. Requests for a change stay beside it."
      </p>
      <FormButtons submit="Join passages" on.cancel={on.close()}/>
    </form>
  </dialog.Dialog>
}
