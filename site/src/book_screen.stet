// The book as it could be printed today.
import icons { Icon }
import ../../src/book { Book, PrintedChapter }
import ./memoir_layout { MemoirLayout }

view BookScreen(memoir_id: Text) at "/memoirs/{memoir_id}/book" in MemoirLayout {
  live today = await Server.book.today(memoir_id)
  live printed = printed_chapters(@today)

  fn download() {
    Files.download(
      Files.from_bytes("{@today.cover.title}.txt", "text/plain", plain_text(@today).bytes)
    )
  }

  <header class="screen-only">
    <hgroup>
      <h1>"The book today"</h1>
      <p>{summary(@today)}</p>
    </hgroup>
    if not @printed.is_empty() {
      <button on.click={download()}><Icon name={icons.download}/>"Download as text"</button>
      <button class="primary" on.click={Window.print()}><Icon name={icons.printer}/>"Print"</button>
    }
  </header>
  if @printed.is_empty() {
    <p class="empty">
      "Nothing can be printed yet. A passage appears here once the client and everyone tagged in it have agreed."
    </p>
  } else {
    <article class="book">
      <div class="title-page">
        <h2>{@today.cover.title}</h2>
        <p>{@today.cover.client}</p>
        <small>"with {@today.cover.writer}"</small>
      </div>
      for chapter in @printed { <ChapterPages memoir_id={memoir_id} chapter={chapter}/> }
    </article>
  }
}

view ChapterPages(memoir_id: Text, chapter: PrintedChapter) {
  <div class="chapter">
    <h3>{chapter.title}</h3>
    for i, paragraph in paragraphs(chapter) key i { <p dir="auto">{paragraph}</p> }
    if chapter.left_out > 0 {
      <a class="left-out screen-only" href="/memoirs/{memoir_id}/chapters/{chapter.id}">
        "{chapter.left_out.with_noun("passage is", "passages are")} left out of this chapter"
      </a>
    }
  </div>
}

fn printed_chapters(whole: Book) -> List<PrintedChapter> {
  whole.chapters.filter(chapter => not chapter.passages.is_empty())
}

fn paragraphs(chapter: PrintedChapter) -> List<Text> {
  text = chapter.passages.join("\n")
  text.lines().filter(line => not line.is_blank()).map(line => Text(line))
}

fn summary(whole: Book) -> Text {
  texts = whole.chapters.flat_map(chapter => chapter.passages)
  total = texts.size + whole.chapters.sum(chapter => chapter.left_out)
  words = texts.sum(text => text.words().list().size)
  "{texts.size} of {total.with_noun("passage", "passages")}, {words.with_noun("word", "words")}"
}

fn plain_text(whole: Book) -> Text {
  var text = "{whole.cover.title}\n{whole.cover.client}, with {whole.cover.writer}\n"
  for chapter in printed_chapters(whole) {
    text.add("\n\n{chapter.title}\n")
    for passage in chapter.passages { text.add("\n{passage}\n") }
  }

  text
}
