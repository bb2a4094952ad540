// Where the writer pastes a long text, and checks its pieces' tags before they become passages.
import drafts
import editing { Draft }
import router
import ../../share/pasting
import ../../src/family { Member }
import ../../src/manuscript { Section }
import ../../src/memoirs
import ../../src/passages { Paste }
import ./layout { FormButtons }
import ./memoir_layout { MemoirLayout }
import ./mentions
import ./passage_forms { TagField, TagReminder }
import ./places { PlaceField }

view PasteScreen(
  memoir_id: Text,
  id: Text,
  edit place: Text = "end",
) at "/memoirs/{memoir_id}/chapters/{id}/paste" in MemoirLayout {
  live memoir = await Server.memoirs.one(memoir_id)
  live chapter = await Server.manuscript.chapter(memoir_id, id)
  live members = await Server.family.list(memoir_id)

  <title>"Paste into {@chapter.title}"</title>
  <header>
    <hgroup>
      <p class="eyebrow">"Chapter {@chapter.number} of {@memoir.cover.title}"</p>
      <h1>"Paste into {@chapter.title}"</h1>
    </hgroup>
  </header>
  if @memoir.role is :writer {
    <PasteForm memoir_id={memoir_id} chapter={@chapter} members={@members} place={edit @place}/>
  } else {
    <p class="empty">"Only the writer can change the manuscript."</p>
  }
}

view PasteForm(memoir_id: Text, chapter: Section, members: List<Member>, edit place: Text) {
  var draft = Draft<Paste>.blank()
  live pieces = previewed(@draft.text.text())
  live problem = pasting.problem(@draft.text.text())
  live tags = @draft.tags.value() else []

  // The pieces that the draft's tags are for. A draft that comes back brings its own tags.
  var tagged_pieces = List<Text>()

  // So that one slip in the text, such as a stray blank line, doesn't undo the writer's tagging.
  var known_tags = Map<(Text, Int), List<Text>>()

  task follow_pieces {
    restart on @pieces

    @tagged_pieces = @pieces
  }

  fn retag() {
    for i, key in keys_of(@tagged_pieces) {
      if @tags.get(i) is some(tagged) { @known_tags[key] = tagged }
    }

    @draft.tags.set(keys_of(@pieces).map(key => {
      @known_tags.get(key) else mentions.untagged(key.0, [], members).map(member => member.id)
    }))

    @tagged_pieces = @pieces
  }

  <form
    class="card"
    edits={edit @draft}
    key={chapter.id}
    on.submit={
      ids = await Server.passages.paste(memoir_id, chapter.id, places.of(@place), form)
      form.reset()
      router.replace("/memoirs/{memoir_id}/chapters/{chapter.id}#passage-{ids[0]}")
    }
  >
    <PlaceField entries={chapter.entries} choice={edit @place}/>
    <label>
      "Text to paste"
      <textarea
        class="wording pasted"
        rows="6"
        value={edit @draft.text}
        on.input={retag()}
        required
        autofocus
      ></textarea>
    </label>
    <small class="muted">
      "It's divided at blank lines, or at each line break if it has none. If you change a piece's words here, its tags are found afresh."
    </small>
    <drafts.Autosave name="paste"/>
    <TagReminder draft="paste"/>
    if @problem is some(words) and not @draft.text.text().is_empty() {
      <p class="alert warning">{words}</p>
    }
    if @pieces.size > 5 {
      <div>
        <button type="button" class="link" on.click={Window.focus("piece-{@pieces.size}")}>
          "Skip to the last of {@pieces.size} pieces"
        </button>
      </div>
    }
    for i, piece in @pieces key i {
      <Piece
        number={i + 1}
        text={piece}
        tagged={@tags.get(i) else []}
        members={members}
        on.change={@draft.tags[i].set(value)}
      />
    }
    <FormButtons
      submit={
        if @pieces.is_empty() {
          "Add passages"
        } else {
          "Add {@pieces.size.with_noun("passage", "passages")}"
        }
      }
      on.cancel={router.replace("/memoirs/{memoir_id}/chapters/{chapter.id}")}
    />
  </form>
}

view Piece(
  number: Int,
  text: Text,
  tagged: List<Text>,
  members: List<Member>,
  on.change: List<Text>,
) {
  <div
    id="piece-{number}"
    tabindex="-1"
    class="stack piece"
    role="group"
    aria-label="Piece {number}"
  >
    <span class="eyebrow">"Piece {number}"</span>
    <p class="wording">{text}</p>
    <TagField
      label="Piece {number}"
      text={text}
      tagged={tagged}
      members={members}
      refusal_prefix="Piece {number}: "
      on.change={on.change(value)}
    />
  </div>
}

// Too many to save would also be too many to draw.
fn previewed(text: Str) -> List<Text> {
  pieces = pasting.pieces(text)
  if pieces.size > pasting.max_pieces { [] } else { pieces }
}

// Each piece's words, and how many pieces with the same words come before it.
fn keys_of(pieces: [Text]) -> List<(Text, Int)> {
  var counts = Map<Text, Int>(), keys = List<(Text, Int)>()
  for piece in pieces {
    edit count = counts.get_or_insert(piece, 0)
    keys.push((piece, count))
    count += 1
  }

  keys
}
