// One chapter, for the writer to write and the client to read.
import drafts
import editing { Draft }
import icons { Icon }
import router
import widgets/menus
import ../../src/chapters { Heading }
import ../../src/family
import ../../src/manuscript { Section }
import ../../src/memoirs
import ./gap { Gap }
import ./layout { FormButtons }
import ./memoir_layout { MemoirLayout }
import ./passage_card { PassageCard }
import ./passage_forms { NewPassageForm }
import ./rest_button { RestButton }
import ./stages { StageStrip }

view ChapterScreen(
  memoir_id: Text,
  id: Text,
) at "/memoirs/{memoir_id}/chapters/{id}" in MemoirLayout {
  live memoir = await Server.memoirs.one(memoir_id)
  live chapter = await Server.manuscript.chapter(memoir_id, id)
  live headings = await Server.chapters.list(memoir_id)
  live members = await Server.family.list(memoir_id)
  live is_writer = @memoir.role is :writer
  var is_renaming = false

  // The passage that the writer has just made or moved, which gets the focus.
  var newest = ""

  // The passages under which the client has opened the form for a request.
  var asking = Set<Text>()

  <title>{@chapter.title}</title>
  <header>
    <hgroup>
      <p class="eyebrow">"Chapter {@chapter.number} of {@memoir.cover.title}"</p>
      <h1>{@chapter.title}</h1>
    </hgroup>
    if @is_writer {
      <ChapterMenu memoir_id={memoir_id} id={id} on.rename={@is_renaming = true}/>
    }
  </header>
  if @is_renaming {
    <RenameForm memoir_id={memoir_id} chapter={@chapter} on.close={@is_renaming = false}/>
  }
  if drafts.on_other_screens()
      .any(draft => draft.path == "/memoirs/{memoir_id}/chapters/{id}/paste") {
    <p class="alert">
      <a href="/memoirs/{memoir_id}/chapters/{id}/paste">
        "Go back to the text that you pasted and haven't saved"
      </a>
    </p>
  }
  if @chapter.entries.is_empty() {
    <p class="empty">"This chapter has no passages yet."</p>
  } else {
    <StageStrip stages={@chapter.entries.map(entry => entry.stage)}/>
  }
  if @is_writer {
    <Gap
      memoir_id={memoir_id}
      chapter_id={id}
      place={:start}
      words="at the start"
      is_last={@chapter.entries.is_empty()}
      members={@members}
      on.add={@newest = value}
    />
  }
  for i, entry in @chapter.entries {
    <PassageCard
      memoir={@memoir}
      members={@members}
      chapter_id={id}
      entry={entry}
      next={if @is_writer { @chapter.entries.get(i + 1) } else { none }}
      is_newest={entry.id == @newest}
      on.reshape={@newest = value}
      on.asking={_ = if value { @asking.add(entry.id) } else { @asking.swap_remove(entry.id) }}
    />
    if @is_writer {
      <Gap
        memoir_id={memoir_id}
        chapter_id={id}
        place={:after(entry.id)}
        words="after {entry.number}"
        is_last={i + 1 == @chapter.entries.size}
        members={@members}
        on.add={@newest = value}
      />
    }
  }
  if @is_writer {
    <NewPassageForm
      memoir_id={memoir_id}
      chapter_id={id}
      place={:end}
      label="New passage"
      members={@members}
    />
  } else {
    <RestButton
      key={id}
      memoir_id={memoir_id}
      chapter={@chapter}
      members={@members}
      asking={@asking}
    />
  }
  <Neighbors memoir_id={memoir_id} headings={@headings} number={@chapter.number}/>
}

view ChapterMenu(memoir_id: Text, id: Text, on.rename) {
  fn delete() {
    await Server.chapters.delete(memoir_id, id)
    router.replace("/memoirs/{memoir_id}")
  }

  <menus.Menu class="ghost icon" aria-label="Chapter options">
    view label() { <Icon name={icons.ellipsis}/> }
    <menus.MenuItem on.click={on.rename()}>"Rename chapter"</menus.MenuItem>
    <menus.MenuItem on.click={await delete()}>"Delete chapter"</menus.MenuItem>
  </menus.Menu>
}

view RenameForm(memoir_id: Text, chapter: Section, on.close) {
  var draft = Draft.of(chapter.title)

  <form
    class="card"
    edits={edit @draft}
    key={chapter.id}
    on.submit={
      await Server.chapters.rename(memoir_id, chapter.id, form)
      on.close()
    }
  >
    <label>"Chapter's title" <input value={edit @draft} required autofocus/></label>
    <FormButtons submit="Rename" on.cancel={on.close()}/>
  </form>
}

view Neighbors(memoir_id: Text, headings: List<Heading>, number: Int) {
  <div class="row">
    if headings.get(number - 2) is some(previous) {
      <a href="/memoirs/{memoir_id}/chapters/{previous.id}">"← {previous.title}"</a>
    }
    if headings.get(number) is some(next) {
      <a class="end" href="/memoirs/{memoir_id}/chapters/{next.id}">"{next.title} →"</a>
    }
  </div>
}
