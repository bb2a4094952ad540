// What the writer puts in a tag field is saved, or else she's told.
import test_tabs { BrowserTab, css, role }
import server/scenarios { wait }
import ./helpers { Story }
import ./main { play }

with scenarios, test_tabs

// Wren has an empty chapter open.
data Desk { story: Story, chapter_id: Text, tab: BrowserTab }

fn Desk.new() -> Desk {
  story = Story()
  _ = (story.add_relative("Rosa"), story.add_relative("Tom"))
  chapter_id = story.add_chapter("One")
  tab = story.wren.open_tab(story.chapter_address(chapter_id))
  Desk { story, chapter_id, tab }
}

// The names that each passage is saved with.
fn Desk.saved_tags(self) -> List<List<Text>> {
  @story.entries(@chapter_id).map(entry => entry.relatives.map(it => Text(it.name)))
}

fn Desk.refusals(self) -> List<Text> { @tab.texts(css(".field-error")) }

fn Desk.leave_typed(self, field: Str, typed: Str) {
  @tab.type(field, typed)
  @tab.press("tab")
}

fn Desk.pick(self, field: Str, name: Str) {
  @tab.type(field, name)
  @tab.click(role(:option, name))
}

const new_tags = "New passage: relatives mentioned"

test "a name that's typed and not picked stops a new passage" {
  play(() => {
    desk = Desk()
    tab = desk.tab
    tab.type("New passage", "My sister lied.")
    desk.leave_typed(new_tags, "Rosa")
    tab.click("Add passage")
    expect desk.saved_tags().is_empty()
    expect desk.refusals() == ["“Rosa” isn't a tag yet. Pick a relative or clear the field."]
    expect tab.value("New passage") == "My sister lied." and tab.value(new_tags) == "Rosa"

    desk.pick(new_tags, "Rosa")
    tab.click("Add passage")
    expect desk.saved_tags() == [["Rosa"]] and desk.refusals().is_empty()
  })
}

test "Enter after a stranger's name is refused, until the field is empty or has only spaces" {
  left = each("", "  ", "\u{a0}\u{3000}")
  play(() => {
    desk = Desk()
    desk.tab.type("New passage", "My sister lied.")
    desk.tab.type(new_tags, "Zoe")
    desk.tab.press("enter")
    expect desk.saved_tags().is_empty() and desk.tab.has_text(css(".field-error"), "“Zoe”")

    desk.leave_typed(new_tags, left)
    desk.tab.click("Add passage")
    expect desk.saved_tags() == [[]]
  })
}

test "a name that's typed and not picked keeps the editor open" {
  play(() => {
    desk = Desk()
    (story, tab) = (desk.story, desk.tab)
    story.cora.send(story.answering(story.write(desk.chapter_id, "My sister lied.", []), :agreed))
    tab.reload()
    tab.click("Edit 1.1")
    desk.leave_typed("Wording of 1.1: relatives mentioned", "Rosa")
    tab.click("Save")
    expect tab.is_visible("Wording of 1.1") and tab.has_text(css(".field-error"), "“Rosa”")

    desk.pick("Wording of 1.1: relatives mentioned", "Rosa")
    tab.click("Save")
    expect desk.saved_tags() == [["Rosa"]]
    expect story.printed().is_empty()
  })
}

test "a name that's left in one piece's field stops the whole paste, and the piece is named" {
  play(() => {
    desk = Desk()
    desk.tab.click("Paste text at the start")
    desk.tab.paste("Text to paste", "One.\nTwo.\nThree.")
    desk.leave_typed("Piece 2: relatives mentioned", "Rosa")
    desk.tab.click("Add 3 passages")
    expect desk.saved_tags().is_empty()
    expect desk.refusals()
      == ["Piece 2: “Rosa” isn't a tag yet. Pick a relative or clear the field."]

    desk.pick("Piece 2: relatives mentioned", "Rosa")
    desk.tab.click("Add 3 passages")
    expect desk.saved_tags() == [[], ["Rosa"], []]
  })
}

table Form  | label: Str                 | submit: Str {
  new       | "New passage"              | "Add passage"
  insertion | "New passage at the start" | "Insert passage"
  editor    | "Wording of 1.1"           | "Save"
  paste     | "Piece 1"                  | "Add 1 passage"
}

fn Form.words_field(self) -> Str {
  if self is :paste { "Text to paste" } else { @label }
}

fn Form.tag_field(self) -> Text { "{@label}: relatives mentioned" }

// Types some words in this form, in a chapter that has one passage.
fn Desk.begin(self, form: Form) {
  _ = @story.write(@chapter_id, "Earlier.", [])
  @tab.reload()
  match form {
    :new => {}
    :insertion => @tab.click("Insert a passage at the start")
    :editor => @tab.click("Edit 1.1")
    :paste => @tab.click("Paste text at the start")
  }

  @tab.type(form.words_field(), "Lies")
}

type Step = type_name | type_spaces | pick | backspace | escape | leave | reword
type Steps = List<Step> where it.size <= 5

test "whatever is done in a tag field, a save has all that it shows or quotes what's left over" (
  form: Form,
  steps: Steps,
) {
  set_time_limit(2m)
  play(() => {
    desk = Desk()
    (tab, words, field) = (desk.tab, form.words_field(), form.tag_field())
    desk.begin(form)
    for step in steps {
      match step {
        :type_name => tab.type(field, "Rosa")
        :type_spaces => tab.type(field, "  ")
        :pick => if tab.count(css(".chip")) == 0 { desk.pick(field, "Tom") }
        :backspace => tab.press_in(field, "backspace")
        :escape => tab.press_in(field, "escape")
        :leave => tab.press_in(field, "tab")
        :reword => tab.press_in(words, "s")
      }
    }

    (left, chips) = (tab.value(field), tab.count(css(".chip")))
    tab.press_in(form.submit, "enter")
    saved = desk.story.entries(desk.chapter_id).filter(it => it.version.content.text != "Earlier.")
    if left.is_blank() {
      expect saved.map(it => it.relatives.size) == [chips]
    } else {
      expect saved.is_empty() and tab.value(field) == left
      expect tab.has_text(css(".field-error"), "“{left.trim()}”")
    }
  })
}

test "when a form comes back without the name that was left in it, the writer is told" {
  (form, is_reloaded) = (each(Form.all), each(true, false))
  play(() => {
    desk = Desk()
    desk.begin(form)
    desk.leave_typed(form.tag_field(), "Zoe")
    reminder = "A name that was typed in a tag field and not picked isn't kept, so check the tags."
    expect not desk.tab.is_visible(reminder)
    if is_reloaded {
      desk.tab.reload()
      expect desk.tab.screen().contains("“Zoe”")
    } else {
      address = desk.tab.address()
      desk.tab.close()
      wait(60h)
      tab = desk.story.wren.open_tab(address)
      expect tab.value(form.words_field()) == "Lies" and tab.texts(css(".reminder")) == [reminder]
    }
  })
}

// ## Identical pieces

const paste_field = "Text to paste"
const four = "Rosa came.\nIt was a lie.\nTom came.\nIt was a lie."

// Wren has pasted this, and tagged these two pieces with Rosa and with Tom.
fn Desk.with_twins(text: Str, rosas: Int, toms: Int) -> Desk {
  desk = Desk()
  desk.tab.click("Paste text at the start")
  desk.tab.paste(paste_field, text)
  desk.pick("Piece {rosas}: relatives mentioned", "Rosa")
  desk.pick("Piece {toms}: relatives mentioned", "Tom")
  desk
}

fn Desk.press_keys(self, keys: [Text]) {
  for key in keys { @tab.press_in(paste_field, key) }
}

fn Desk.replace_text(self, text: Str) {
  @press_keys(["ctrl+a"])
  @tab.paste(paste_field, text)
}

fn Desk.unclear_notice(self) -> Text { @tab.texts(css(".unclear")).join(" ") }

type Entering = by_key | by_paste | whole_text | retyped

test "rewording a piece leaves its twin's tags alone" {
  way = each(Entering.all)
  play(() => {
    desk = Desk.with_twins(four, 2, 4)
    reworded = "Rosa came.\nIt was a big lie.\nTom came.\nIt was a lie."
    desk.press_keys(["ctrl+home", "down", "end", "left", "left", "left", "left"])
    match way {
      :by_key => desk.press_keys(["b", "i", "g", "space"])
      :by_paste => desk.tab.paste(paste_field, "big ")
      :whole_text => desk.replace_text(reworded)
      :retyped => desk.tab.type(paste_field, reworded)
    }

    expect desk.tab.value(paste_field) == reworded and desk.unclear_notice() == ""
    desk.tab.click("Add 4 passages")
    expect desk.saved_tags() == [["Rosa"], [], ["Tom"], ["Tom"]]
  })
}

test "deleting a piece leaves its twin's tags alone" {
  is_at_once = each(true, false)
  play(() => {
    desk = Desk.with_twins(four, 2, 4)
    desk.press_keys(["ctrl+home", "down"])
    desk.press_keys(if is_at_once { ["shift+down", "delete"] } else { List.filled(14, "delete") })
    expect desk.unclear_notice() == ""
    desk.tab.click("Add 3 passages")
    expect desk.saved_tags() == [["Rosa"], ["Tom"], ["Tom"]]
  })
}

test "if it's unclear which twin is left, its tags are found afresh and the preview says so" {
  play(() => {
    desk = Desk.with_twins("It was a lie.\nIt was a lie.", 1, 2)
    desk.replace_text("It was a lie.")
    expect desk.tab.count(css(".chip")) == 0
    expect desk.unclear_notice()
      == "The tags of piece 1 were found afresh, since your edit left it unclear which of some identical pieces is which."
    desk.tab.click("Add 1 passage")
    expect desk.saved_tags() == [[]]
  })
}

test "a name that's left in a piece's field moves with it, and is quoted if the piece goes" {
  play(() => {
    desk = Desk()
    tab = desk.tab
    tab.click("Paste text at the start")
    tab.paste(paste_field, "One.\nTwo.\nThree.")
    desk.leave_typed("Piece 2: relatives mentioned", "Rosa")
    desk.replace_text("Zero.\nOne.\nTwo.\nThree.")
    desk.replace_text("Zero.\nOne.\nTwo!\nThree.")
    expect List.filled_by(4, i => tab.value("Piece {i + 1}: relatives mentioned"))
      == ["", "", "Rosa", ""]
    tab.click("Add 4 passages")
    expect tab.has_text(css(".field-error"), "Piece 3: “Rosa”") and tab.count(css(".dropped")) == 0

    // A stray blank line runs it into its neighbors, and is then taken out.
    desk.replace_text("Zero.\n\nOne.\nTwo!\nThree.")
    desk.replace_text("Zero.\nOne.\nTwo!\nThree.")
    expect tab.has_text(css(".dropped"), "You had typed “Rosa”.")
    expect tab.value("Piece 3: relatives mentioned") == "" and desk.refusals().is_empty()
    tab.click("Dismiss")
    expect tab.count(css(".dropped")) == 0
  })
}
