// Where the writer pastes a long text, and checks its pieces' tags before they become passages.
import drafts
import editing { Draft }
import router
import ../../share/pasting
import ../../src/family { Member }
import ../../src/manuscript { Section }
import ../../src/memoirs
import ../../src/passages { Paste }
import ../../src/saved/wording { PassageText }
import ./layout { FormButtons }
import ./memoir_layout { MemoirLayout }
import ./mentions
import ./places { PlaceField }
import ./preview { Piece, Preview }
import ./tag_field { TagField, TagReminder }
import ./unpicked { DroppedNotice, unpicked_names }

view PasteScreen(
  memoir_id: Text,
  id: Text,
  edit place: Text = "end",
) at "/memoirs/{memoir_id}/chapters/{id}/paste" in MemoirLayout {
  live memoir = await Server.memoirs.one(memoir_id)
  live chapter = await Server.manuscript.chapter(memoir_id, id)
  live members = await Server.family.list(memoir_id)

  <title>"Paste into {@chapter.title}"</title>
  <header>
    <hgroup>
      <p class="eyebrow">"Chapter {@chapter.number} of {@memoir.cover.title}"</p>
      <h1>"Paste into {@chapter.title}"</h1>
    </hgroup>
  </header>
  if @memoir.role is :writer {
    <PasteForm memoir_id={memoir_id} chapter={@chapter} members={@members} place={edit @place}/>
  } else {
    <p class="empty">"Only the writer can change the manuscript."</p>
  }
}

// Holds the pieces and their tags for the form. Only its draft is sent and kept on the device, so
// `on.retag` gives that a copy after each change. `texts` and `tags` are what the draft has.
helper previewing(texts: [Text], tags: [List<Text>], on.retag: List<List<Text>>) {
  var preview = Preview()
  pub live pieces = @preview.pieces

  // No handler runs when a draft comes back, and another tab's may differ in its tags alone.
  task follow_draft {
    restart on texts, tags

    if @preview.texts() != texts or @preview.tags() != tags { @preview.restore(texts, tags) }
  }

  pub fn follow_edit(edited: [Text], members: [Member]) {
    @preview.follow(edited, text => mentions.untagged(text, [], members).map(member => member.id))
    on.retag(@preview.tags())
  }

  pub fn set_tags(row: Int, tagged: List<Text>) {
    at = @pieces.find_where(piece => piece.row == row) else return
    @preview.set_tags(at, tagged)
    on.retag(@preview.tags())
  }
}

// Too many to save would also be too many to draw.
fn previewed(pasted: Str) -> List<Text> {
  texts = pasting.pieces(pasted)
  if texts.size > pasting.max_pieces { [] } else { texts }
}

const draft_name = "paste"

view PasteForm(memoir_id: Text, chapter: Section, members: List<Member>, edit place: Text) {
  var draft = Draft<Paste>.blank()
  live texts = previewed(@draft.text.text())
  live problem = pasting.problem(@draft.text.text(), it => PassageText.of(it) is not none)
  live preview = previewing(@texts, @draft.tags.value() else [], on.retag: @draft.tags.set(value))
  live pieces = @preview.pieces
  live unpicked = unpicked_names(@pieces)

  <form
    class="card"
    edits={edit @draft}
    key={chapter.id}
    on.submit={
      ids = await Server.passages.paste(memoir_id, chapter.id, places.of(@place), form)
      form.reset()
      router.replace("/memoirs/{memoir_id}/chapters/{chapter.id}#passage-{ids[0]}")
    }
  >
    <PlaceField entries={chapter.entries} choice={edit @place}/>
    <label>
      "Text to paste"
      <textarea
        class="wording pasted"
        rows="6"
        value={edit @draft.text}
        on.input={@preview.follow_edit(@texts, members)}
        required
        autofocus
      ></textarea>
    </label>
    <small class="muted">
      "It's divided at blank lines, or at each line break if it has none. If you change a piece's words here, its tags are found afresh."
    </small>
    <drafts.Autosave name={draft_name}/>
    <TagReminder draft_name={draft_name}/>
    if @problem is some(problem) and not @draft.text.text().is_empty() {
      <p class="alert warning problem">{problem}</p>
    }
    <DroppedNotice unpicked={@unpicked}/>
    <UnclearNotice pieces={@pieces}/>
    if @pieces.size > 5 {
      <div>
        <button type="button" class="link" on.click={Window.focus("piece-{@pieces.size}")}>
          "Skip to the last of {@pieces.size} pieces"
        </button>
      </div>
    }
    for i, piece in @pieces {
      <PieceCard
        number="{i + 1}"
        piece={piece}
        members={members}
        on.change={@preview.set_tags(piece.row, value)}
        on.search={@unpicked.set(piece.row, value)}
      />
    }
    <FormButtons
      submit={
        if @pieces.is_empty() {
          "Add passages"
        } else {
          "Add {@pieces.size.with_noun("passage", "passages")}"
        }
      }
      on.cancel={router.replace("/memoirs/{memoir_id}/chapters/{chapter.id}")}
    />
  </form>
}

// This is beside the text, since the pieces that it names may be out of sight.
view UnclearNotice(pieces: List<Piece>) {
  numbers = List.filled_by(pieces.size, i => i + 1).filter(n => pieces[n - 1].is_unclear)

  if numbers.is_empty() { return }

  which =
    (if numbers.size == 1 { "piece " } else { "pieces " }) + numbers.map(n => "{n}").join(", ")

  <p class="alert warning unclear" role="status">
    "The tags of {which} were found afresh, since your edit left it unclear which of some identical pieces is which."
  </p>
}

view PieceCard(
  number: Str,
  piece: Piece,
  members: List<Member>,
  on.change: List<Text>,
  on.search: Text,
) {
  <div
    id="piece-{number}"
    tabindex="-1"
    class="stack piece"
    role="group"
    aria-label="Piece {number}"
  >
    <span class="eyebrow">"Piece {number}"</span>
    <p class="wording">{piece.text}</p>
    if piece.is_unclear {
      <small class="warning">"Its tags were found afresh, so check them."</small>
    }
    <TagField
      label="Piece {number}"
      text={piece.text}
      tagged={piece.tags}
      members={members}
      refusal_prefix="Piece {number}: "
      on.change={on.change(value)}
      on.search={on.search(value)}
    />
  </div>
}
