// Where the writer pastes a long text, and checks its pieces' tags before they become passages.
import drafts
import editing { Draft }
import router
import ../../share/pasting
import ../../src/family { Member }
import ../../src/manuscript { Section }
import ../../src/memoirs
import ../../src/passages { Paste }
import ./layout { FormButtons }
import ./memoir_layout { MemoirLayout }
import ./mentions
import ./passage_forms { TagField, TagReminder }
import ./places { PlaceField }
import ./preview { Piece, Preview }

view PasteScreen(
  memoir_id: Text,
  id: Text,
  edit place: Text = "end",
) at "/memoirs/{memoir_id}/chapters/{id}/paste" in MemoirLayout {
  live memoir = await Server.memoirs.one(memoir_id)
  live chapter = await Server.manuscript.chapter(memoir_id, id)
  live members = await Server.family.list(memoir_id)

  <title>"Paste into {@chapter.title}"</title>
  <header>
    <hgroup>
      <p class="eyebrow">"Chapter {@chapter.number} of {@memoir.cover.title}"</p>
      <h1>"Paste into {@chapter.title}"</h1>
    </hgroup>
  </header>
  if @memoir.role is :writer {
    <PasteForm memoir_id={memoir_id} chapter={@chapter} members={@members} place={edit @place}/>
  } else {
    <p class="empty">"Only the writer can change the manuscript."</p>
  }
}

view PasteForm(memoir_id: Text, chapter: Section, members: List<Member>, edit place: Text) {
  var draft = Draft<Paste>.blank()
  live pieces = previewed(@draft.text.text())
  live problem = pasting.problem(@draft.text.text())
  live tags = @draft.tags.value() else []

  var preview = Preview()

  // What's typed and not picked in each row's tag field, and what was in the rows that have gone.
  var unpicked = Map<Int, Text>()
  var dropped = List<Text>()

  // A draft that comes back brings its own tags, and no handler runs.
  task follow_draft {
    restart on @pieces, @tags

    if @preview.texts() != @pieces or @preview.tags() != @tags {
      @preview.restore(@pieces, @tags)
      notice_dropped()
    }
  }

  fn follow_edit() {
    @preview.follow(@pieces, text => mentions.untagged(text, [], members).map(member => member.id))
    @draft.tags.set(@preview.tags())
    notice_dropped()
  }

  fn notice_dropped() {
    for row, typed in copy @unpicked {
      if @preview.pieces.any(piece => piece.row == row) { continue }
      if not typed.is_empty() { @dropped.push("“{typed}”") }
      _ = @unpicked.swap_remove(row)
    }
  }

  fn set_tags(row: Int, tagged: List<Text>) {
    at = @preview.pieces.find_where(piece => piece.row == row) else return
    @preview.set_tags(at, tagged)
    @draft.tags[at].set(tagged)
  }

  <form
    class="card"
    edits={edit @draft}
    key={chapter.id}
    on.submit={
      ids = await Server.passages.paste(memoir_id, chapter.id, places.of(@place), form)
      form.reset()
      router.replace("/memoirs/{memoir_id}/chapters/{chapter.id}#passage-{ids[0]}")
    }
  >
    <PlaceField entries={chapter.entries} choice={edit @place}/>
    <label>
      "Text to paste"
      <textarea
        class="wording pasted"
        rows="6"
        value={edit @draft.text}
        on.input={follow_edit()}
        required
        autofocus
      ></textarea>
    </label>
    <small class="muted">
      "It's divided at blank lines, or at each line break if it has none. If you change a piece's words here, its tags are found afresh."
    </small>
    <drafts.Autosave name="paste"/>
    <TagReminder draft="paste"/>
    if @problem is some(words) and not @draft.text.text().is_empty() {
      <p class="alert warning problem">{words}</p>
    }
    if not @dropped.is_empty() {
      <div class="row alert warning dropped" role="alert">
        <span>
          "An edit took away a tag field before you picked a relative in it. You had typed {@dropped.join(", ")}."
        </span>
        <button type="button" class="small" on.click={@dropped.clear()}>"Dismiss"</button>
      </div>
    }
    <UnclearNotice pieces={@preview.pieces}/>
    if @pieces.size > 5 {
      <div>
        <button type="button" class="link" on.click={Window.focus("piece-{@pieces.size}")}>
          "Skip to the last of {@pieces.size} pieces"
        </button>
      </div>
    }
    for i, piece in @preview.pieces {
      <PieceCard
        number="{i + 1}"
        piece={piece}
        members={members}
        on.change={set_tags(piece.row, value)}
        on.search={@unpicked[piece.row] = value}
      />
    }
    <FormButtons
      submit={
        if @pieces.is_empty() {
          "Add passages"
        } else {
          "Add {@pieces.size.with_noun("passage", "passages")}"
        }
      }
      on.cancel={router.replace("/memoirs/{memoir_id}/chapters/{chapter.id}")}
    />
  </form>
}

// This is beside the text, since the pieces that it names may be out of sight.
view UnclearNotice(pieces: List<Piece>) {
  numbers = List.filled_by(pieces.size, i => i + 1).filter(n => pieces[n - 1].is_unclear)

  if numbers.is_empty() { return }

  which =
    (if numbers.size == 1 { "piece " } else { "pieces " }) + numbers.map(n => "{n}").join(", ")

  <p class="alert warning unclear" role="status">
    "The tags of {which} were found afresh, since your edit left it unclear which of some identical pieces is which."
  </p>
}

view PieceCard(
  number: Str,
  piece: Piece,
  members: List<Member>,
  on.change: List<Text>,
  on.search: Text,
) {
  <div
    id="piece-{number}"
    tabindex="-1"
    class="stack piece"
    role="group"
    aria-label="Piece {number}"
  >
    <span class="eyebrow">"Piece {number}"</span>
    <p class="wording">{piece.text}</p>
    if piece.is_unclear {
      <small class="warning">"Its tags were found afresh, so check them."</small>
    }
    <TagField
      label="Piece {number}"
      text={piece.text}
      tagged={piece.tags}
      members={members}
      refusal_prefix="Piece {number}: "
      on.change={on.change(value)}
      on.search={on.search(value)}
    />
  </div>
}

// Too many to save would also be too many to draw.
fn previewed(text: Str) -> List<Text> {
  pieces = pasting.pieces(text)
  if pieces.size > pasting.max_pieces { [] } else { pieces }
}
