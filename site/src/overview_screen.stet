// How near a memoir is to being printed.
import editing { Draft }
import icons { Icon }
import router
import extra/sortable { Sortable }
import widgets/dialog
import widgets/menus
import ../../src/chapters
import ../../src/clearance { Stage }
import ../../src/family
import ../../src/memoirs { Listed }
import ../../src/progress { ChapterProgress }
import ./awaited_list { AwaitedList }
import ./layout { FormButtons }
import ./memoir_layout { MemoirLayout }
import ./stages { StageLabel, StageStrip }

view OverviewScreen(memoir_id: Text) at "/memoirs/{memoir_id}" in MemoirLayout {
  live memoir = await Server.memoirs.one(memoir_id)
  live overview = await Server.progress.overview(memoir_id)
  live members = await Server.family.list(memoir_id)
  live all_stages = @overview.chapters.flat_map(chapter => chapter.stages)

  <header>
    <hgroup>
      <h1>{@memoir.cover.title}</h1>
      <p>"{@memoir.cover.client}'s story, written with {@memoir.cover.writer}"</p>
    </hgroup>
    if @memoir.role is :writer { <MemoirMenu memoir={@memoir}/> }
  </header>
  <dl class="stats">
    for stage in Stage.all {
      <div>
        <dt><StageLabel stage={stage}/></dt>
        <dd>"{@all_stages.count(it => it == stage)}"</dd>
      </div>
    }
  </dl>
  <div class="panels">
    <section class="stack">
      <hgroup>
        <h2>"Chapters"</h2>
        <p>{readiness(@overview.chapters)}</p>
      </hgroup>
      if @memoir.role is :writer {
        <SortableChapters memoir_id={memoir_id} saved={@overview.chapters}/>
        <NewChapterForm memoir_id={memoir_id}/>
      } else {
        <ol class="chapters">
          for i, chapter in @overview.chapters {
            <li><ChapterLink memoir_id={memoir_id} number={i + 1} chapter={chapter}/></li>
          }
        </ol>
      }
    </section>
    <section class="stack">
      <AwaitedList memoir={@memoir} members={@members} overview={@overview}/>
    </section>
  </div>
}

view MemoirMenu(memoir: Listed) {
  var is_renaming = false
  var is_deleting = false

  <menus.Menu class="ghost icon" aria-label="Memoir options">
    view label() { <Icon name={icons.ellipsis}/> }
    <menus.MenuItem on.click={@is_renaming = true}>"Rename memoir"</menus.MenuItem>
    <menus.MenuItem on.click={@is_deleting = true}>"Delete memoir"</menus.MenuItem>
  </menus.Menu>
  if @is_renaming {
    <RenameDialog memoir={memoir} on.close={@is_renaming = false}/>
  }
  if @is_deleting {
    <DeleteDialog memoir={memoir} on.close={@is_deleting = false}/>
  }
}

view RenameDialog(memoir: Listed, on.close) {
  var draft = Draft.of(memoir.cover.title)

  <dialog.Dialog aria-label="Rename this memoir" on.close={on.close()}>
    <form
      edits={edit @draft}
      key={memoir.id}
      on.submit={
        await Server.memoirs.rename(memoir.id, form)
        on.close()
      }
    >
      <h2>"Rename this memoir"</h2>
      <label>"Memoir's title" <input value={edit @draft} required autofocus/></label>
      <small class="muted">"Everyone in the memoir sees its title. No agreement is lost."</small>
      <FormButtons submit="Rename" on.cancel={on.close()}/>
    </form>
  </dialog.Dialog>
}

view DeleteDialog(memoir: Listed, on.close) {
  <dialog.Dialog aria-label="Delete this memoir" on.close={on.close()}>
    <form
      on.submit={
        await Server.memoirs.delete(memoir.id, form)
        router.replace("/")
      }
    >
      <h2>"Delete {memoir.cover.title}?"</h2>
      <p>
        "Its chapters, passages, replies, people and invitations will be gone for everyone, and nobody will be emailed. "
        <strong>"This can't be undone."</strong>
      </p>
      <label>
        "Type its title to confirm"
        <input name="title" autofocus autocomplete="off" data-never-store=""/>
      </label>
      <FormButtons submit="Delete for good" is_destructive={true} on.cancel={on.close()}/>
    </form>
  </dialog.Dialog>
}

fn readiness(all: [ChapterProgress]) -> Text {
  if all.is_empty() { return "There are no chapters yet." }
  "{all.count(chapter => chapter.is_ready)} of {all.size} ready to print"
}

view SortableChapters(memoir_id: Text, saved: List<ChapterProgress>) {
  // A chapter stays where it was dropped while that's being saved.
  live shown = {
    var rows = copy saved
    for call in Server.chapters.move.pending {
      from = rows.find_where(it => it.id == call.args.id) else continue
      row = rows.remove(from)
      rows.insert(rows.find_where(it => it.id == call.args.before_id) else rows.size, row)
    }

    rows
  }

  live numbers = Map.of(List.filled_by(@shown.size, i => i), i => (@shown[i].id, i + 1))

  <Sortable
    class="chapters sortable-chapters"
    items={@shown}
    id={chapter => chapter.id}
    name={chapter => chapter.title}
    label="Chapters"
    by_handle_only={true}
    on.move={Server.chapters.move(memoir_id, value.id, value.before)}
  >
    view row(chapter) {
      <ChapterLink
        memoir_id={memoir_id}
        number={@numbers.get(chapter.id) else 0}
        chapter={chapter}
      />
    }
  </Sortable>
}

view ChapterLink(memoir_id: Text, number: Int, chapter: ChapterProgress) {
  <a href="/memoirs/{memoir_id}/chapters/{chapter.id}" aria-label="Open {chapter.title}">
    <span class="numeral">"{number}"</span>
    <h3>{chapter.title}</h3>
    <span class="tally">
      if chapter.is_ready {
        <span class="badge success"><Icon name={icons.check}/>"Ready"</span>
      } else if chapter.stages.is_empty() {
        "No passages yet"
      } else {
        "{chapter.stages.count(stage => stage is :printable)} of {chapter.stages.size} cleared"
      }
    </span>
    <div class="progress"><StageStrip stages={chapter.stages}/></div>
  </a>
}

view NewChapterForm(memoir_id: Text) {
  <form
    class="row"
    on.submit={
      id = await Server.chapters.add(memoir_id, form)
      form.reset()
      router.push("/memoirs/{memoir_id}/chapters/{id}")
    }
  >
    <div>
      <input
        name="title"
        aria-label="New chapter's title"
        placeholder="New chapter's title"
        required
      />
    </div>
    <button><Icon name={icons.plus}/>"Add chapter"</button>
  </form>
}
