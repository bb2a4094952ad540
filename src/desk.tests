// The forms for long text, and a tab in which a scene opens them.
import test_tabs { BrowserTab, css, role }
import server/scenarios { TestClient }
import ./helpers { Story }

// Any passage that a form is about is the first. `opener` is none for one that's always open.
pub table Form      | opener: Str?                    | field: Str                     | submit: Str {
  new_passage       | none                            | "New passage"                  | "Add passage"
  insertion         | "Insert a passage at the start" | "New passage at the start"     | "Insert passage"
  editor            | "Edit 1.1"                      | "Wording of 1.1"               | "Save"
  paste             | "Paste text at the start"       | "Text to paste"                | "Add 1 passage"
  clients_request   | "Ask for a change to 1.1"       | "What would you like changed?" | "Send request"
  relatives_request | "Ask for a change to passage 1" | "What would you like changed?" | "Send request"
}

// For a paste, this is its first piece's.
pub fn Form.tag_field(self) -> Text {
  if self is :paste { piece_tags(1) } else { "{@field}: relatives mentioned" }
}

pub fn piece_tags(number: Int) -> Text { "Piece {number}: relatives mentioned" }

pub data Desk { story: Story, chapter_id: Text, user: TestClient, tab: BrowserTab }

// Wren has this chapter open.
pub fn Desk.new(story: Story, chapter_id: Str) -> Desk {
  Desk.at(story, chapter_id, story.wren, story.chapter_address(chapter_id))
}

pub fn Desk.at(story: Story, chapter_id: Str, user: TestClient, address: Str) -> Desk {
  Desk { story, chapter_id, user, tab: user.open_tab(address) }
}

// Wren has an empty chapter open. The family has Rosa and Tom, who haven't been invited.
pub fn Desk.blank() -> Desk {
  story = Story()
  _ = (story.add_relative("Rosa"), story.add_relative("Tom"))
  Desk(story, story.add_chapter("One"))
}

pub fn Desk.open(self, form: Form) {
  if form.opener is some(label) { @tab.click(label) }
}

// ## Tag fields

pub fn Desk.leave_typed(self, field: Str, typed: Str) {
  @tab.type(field, typed)
  @tab.press("tab")
}

pub fn Desk.pick(self, field: Str, name: Str) {
  @tab.type(field, name)
  @tab.click(role(:option, name))
}

pub fn Desk.refusals(self) -> List<Text> { @tab.texts(css(".field-error")) }

// The names that each passage is saved with.
pub fn Desk.saved_tags(self) -> List<List<Text>> {
  @story.entries(@chapter_id).map(entry => entry.relatives.map(it => Text(it.name)))
}

// ## Pasting

pub fn Desk.begin_paste(self, text: Str) {
  @open(:paste)
  @tab.paste(Form.paste.field, text)
}

pub fn Desk.press_keys(self, keys: [Text]) {
  for key in keys { @tab.press_in(Form.paste.field, key) }
}

// This is one edit.
pub fn Desk.replace_text(self, text: Str) {
  @press_keys(["ctrl+a"])
  @tab.paste(Form.paste.field, text)
}

pub fn Desk.unclear_notice(self) -> Text { @tab.texts(css(".unclear")).join(" ") }
