// A passage reads in the order that it was written. These need Chromium, to lay the words out.
import test_tabs { BrowserTab, css }
import server/scenarios { wait }
import ./desk { Desk, Form }
import ./helpers { Relative, Story, Written }
import ./main { play }

with scenarios, test_tabs

// A memoir whose only passage Cora and Rosa have agreed to. `notepad` is for pasting into.
data Scene { story: Story, passage: Written, rosa: Relative, notepad: BrowserTab }

fn Scene.new(text: Str) -> Scene {
  story = Story()
  rosa_id = story.add_relative("Rosa")
  passage = story.write(story.add_chapter("One"), text, [copy rosa_id])
  story.release(passage)
  rosa = story.bring_in(rosa_id)
  story.reply(rosa, passage, :agreed)
  notepad = story.wren.open_tab("/memoirs/{story.id}")
  Scene { story, passage, rosa, notepad }
}

fn Scene.open_book(self) -> BrowserTab { @story.wren.open_tab("/memoirs/{@story.id}/book") }

type Side = left | right

// The word that's drawn at this end of a line, as a double click there selects it. Lines count
// from 0, and `inset` is any padding or indent.
fn Scene.word_at(
  self,
  tab: BrowserTab,
  target: Str,
  side: Side,
  line: F64 = 0.0,
  inset: F64 = 0.0,
) -> Text {
  x = if side is :left { inset + 6.0 } else { tab.bounding_box(target).width - inset - 6.0 }
  y = 18.0 + line * 30.0

  // The split dialog grows at the first click in its text.
  tab.point_at(target, x, y)
  tab.pointer_down()
  tab.pointer_up()
  tab.point_at(target, x, y)
  tab.double_click(target)
  tab.press("ctrl+c")
  @notepad.type("New chapter's title", "")
  @notepad.press_in("New chapter's title", "ctrl+v")
  @notepad.value("New chapter's title")
}

const arabic = "قرأ أبي Le Monde ثم خرج."

test "each paragraph runs from its first letter's side, on a relative's screen and in the book" {
  set_time_limit(3m)
  play(() => {
    scene = Scene("{arabic}\nRosa laughed.")
    rosas = scene.rosa.user.open_tab("/reading/{scene.story.id}")
    expect scene.word_at(rosas, css("p.wording"), :right) == "قرأ"
    expect scene.word_at(rosas, css("p.wording"), :left, line: 1.0) == "Rosa"

    book = scene.open_book()
    book.click("Download as text")
    expect book.downloads()[0].text().ends_with("\nOne\n\n{arabic}\nRosa laughed.\n")
    for is_printing in [false, true] {
      book.set_printing(is_printing)
      expect scene.word_at(book, css("h3 + p"), :right) == "قرأ"
      expect scene.word_at(book, css(".chapter p + p"), :left, inset: 32.0) == "Rosa"
    }
  })
}

// A drop cap is two lines high, so it pushes the next line in. Just past that line's indent is then
// its first word, of one letter, and otherwise its second.
test "a chapter has a drop cap just when it begins from the left" {
  set_time_limit(3m)
  (text, side, word) = each(
    ("Rosa laughed.\nI laughed too.", Side.left, "I"),
    ("{arabic}\nو ضحكت روزا.", Side.right, "ضحكت"),
  )

  play(() => {
    scene = Scene(text)
    book = scene.open_book()
    for is_printing in [false, true] {
      book.set_printing(is_printing)
      expect scene.word_at(book, css(".chapter p + p"), side, inset: 48.0) == word
    }
  })
}

// ## Every place that has a passage's words

table Script | sentence: Str               | first_word: Str {
  arabic     | "قرأ أبي Le Monde ثم خرج."  | "قرأ"
  hebrew     | "אבי קרא Le Monde ואז יצא." | "אבי"
}

// `inset` is the element's padding.
table Spot  | selector: Str        | inset: F64 {
  chapter   | "article p.wording"  | 0.0
  new       | "form.card textarea" | 16.0
  editor    | "article textarea"   | 16.0
  paste_box | "textarea"           | 16.0
  piece     | ".piece .wording"    | 0.0
  split     | "dialog textarea"    | 16.0
  join      | "dialog .wording"    | 0.0
}

// Opens a screen that has the passage's words at this spot.
fn Scene.show(self, spot: Spot, text: Str) -> BrowserTab {
  if spot is :join { _ = @story.write(@passage.chapter_id, "Next.", []) }
  desk = Desk(@story, @passage.chapter_id)
  match spot {
    :chapter => {}
    :new => desk.tab.paste(Form.new_passage.field, text)
    :editor => desk.open(:editor)
    :paste_box | :piece => desk.begin_paste("{text}\n\nNext.")
    :split => desk.tab.click("Split 1.1")
    :join => desk.tab.click("Join 1.1 to the next")
  }

  desk.tab
}

test "wherever a passage is typed or shown, each paragraph goes by its own first letter" {
  set_time_limit(3m)
  spot = each(Spot.all)
  (script, is_first) = each((Script.arabic, true), (Script.hebrew, false))
  play(() => {
    latin = "Rosa said {script.first_word}"
    text = if is_first { "{script.sentence}\n{latin}" } else { "{latin}\n{script.sentence}" }
    scene = Scene(text)
    tab = scene.show(spot, text)
    target = css(spot.selector, showing: if spot is :piece { "Monde" } else { "" })
    (own, other) = if is_first { (0.0, 1.0) } else { (1.0, 0.0) }
    expect scene.word_at(tab, target, :right, line: own, inset: spot.inset) == script.first_word
    expect scene.word_at(tab, target, :left, line: other, inset: spot.inset) == "Rosa"
  })
}

test "a change since a reply, and writing whose passage has gone, are shown in order" {
  set_time_limit(3m)
  play(() => {
    scene = Scene("قرأ أبي Le Figaro ثم خرج.")
    scene.story.reword(scene.passage, arabic)
    scene.story.release(scene.passage)
    rosas = scene.rosa.user.open_tab("/reading/{scene.story.id}")
    rosas.click("See what's changed since you replied")
    expect scene.word_at(rosas, css("details p", showing: "Monde"), :right) == "قرأ"

    tab = scene.show(:editor, arabic)
    tab.type(Form.editor.field, "{arabic}..")
    scene.story.wren.send(scene.story.deleting(scene.passage))
    wait(5s)
    expect scene.word_at(tab, css("dd"), :right) == "قرأ"
  })
}

// Among other words, as in a menu, only Unicode's marks can have a part run from the right.
fn from_right(text: Str) -> Text { "\u{2067}{text}\u{2069}" }

test "a passage that's quoted among other words keeps its paragraphs' directions" {
  set_time_limit(3m)
  play(() => {
    // The last 40 letters of its first line begin with Latin ones.
    long = "قرأ أبي Le Monde diplomatique et Le Figaro ثم خرج."
    scene = Scene("{long}\nRosa laughed.")
    tab = scene.show(:split, long)
    for key in ["ctrl+end", "home"] { tab.press(key) }

    expect tab.texts(css(".half"))
      == [from_right("…Monde diplomatique et Le Figaro ثم خرج."), "Rosa laughed."]

    scene.story.reword(scene.passage, "{arabic}\nRosa laughed.")
    pasting = scene.story.wren.open_tab(scene.story.paste_address(scene.passage.chapter_id))
    expect pasting.texts(css("option"))[1] == "After 1.1: {from_right(arabic)} Rosa laughed."

    editor = scene.show(:editor, arabic)
    editor.type(Form.editor.field, "Mine.")
    scene.story.reword(scene.passage, arabic)
    wait(5s)
    editor.click("Save")
    expect editor.has_text(css(".field-error"), "“{from_right(arabic)}”")
    editor.click("Use theirs")
    expect editor.value(Form.editor.field) == arabic
  })
}
