// A passage reads in the order that it was written. These need Chromium, to lay the words out.
import test_tabs { BrowserTab, css }
import server/scenarios
import ./helpers { Relative, Story, Written }
import ./main { play }

with scenarios, test_tabs

// A memoir whose only passage Cora and Rosa have agreed to. `notepad` is for pasting into.
data Scene { story: Story, passage: Written, rosa: Relative, notepad: BrowserTab }

fn Scene.new(text: Str) -> Scene {
  story = Story()
  rosa_id = story.add_relative("Rosa")
  passage = story.write(story.add_chapter("One"), text, [copy rosa_id])
  story.release(passage)
  rosa = story.bring_in(rosa_id)
  story.reply(rosa, passage, :agreed)
  notepad = story.wren.open_tab("/memoirs/{story.id}")
  Scene { story, passage, rosa, notepad }
}

fn Scene.open(self, screen: Str) -> BrowserTab {
  @story.wren.open_tab("/memoirs/{@story.id}/{screen}")
}

type Side = left | right

// The word that's drawn at this end of a line, as a double click there selects it. Lines count
// from 0, and `inset` is any padding or indent.
fn Scene.word_at(
  self,
  tab: BrowserTab,
  target: Str,
  side: Side,
  line: F64 = 0.0,
  inset: F64 = 0.0,
) -> Text {
  x = if side is :left { inset + 6.0 } else { tab.bounding_box(target).width - inset - 6.0 }
  tab.point_at(target, x, 18.0 + line * 30.0)
  tab.double_click(target)
  tab.press("ctrl+c")
  @notepad.type("New chapter's title", "")
  @notepad.press_in("New chapter's title", "ctrl+v")
  @notepad.value("New chapter's title")
}

const arabic = "قرأ أبي Le Monde ثم خرج."

test "each paragraph runs from its first letter's side, on a relative's screen and in the book" {
  set_time_limit(3m)
  play(() => {
    scene = Scene("{arabic}\nRosa laughed.")
    rosas = scene.rosa.user.open_tab("/reading/{scene.story.id}")
    expect scene.word_at(rosas, css("p.wording"), :right) == "قرأ"
    expect scene.word_at(rosas, css("p.wording"), :left, line: 1.0) == "Rosa"

    book = scene.open("book")
    book.click("Download as text")
    expect book.downloads()[0].text().ends_with("\nOne\n\n{arabic}\nRosa laughed.\n")
    for is_printing in [false, true] {
      book.set_printing(is_printing)
      expect scene.word_at(book, css("h3 + p"), :right) == "قرأ"
      expect scene.word_at(book, css(".chapter p + p"), :left, inset: 32.0) == "Rosa"
    }
  })
}

// A drop cap is two lines high, so it pushes the next line in. Just past that line's indent is then
// its first word, of one letter, and otherwise its second.
test "a chapter has a drop cap just when it begins from the left" {
  set_time_limit(3m)
  (text, side, word) = each(
    ("Rosa laughed.\nI laughed too.", Side.left, "I"),
    ("{arabic}\nو ضحكت روزا.", Side.right, "ضحكت"),
  )

  play(() => {
    scene = Scene(text)
    book = scene.open("book")
    for is_printing in [false, true] {
      book.set_printing(is_printing)
      expect scene.word_at(book, css(".chapter p + p"), side, inset: 48.0) == word
    }
  })
}
