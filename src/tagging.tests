// What the writer puts in a tag field is saved, or else she's told.
import test_tabs { css }
import server/scenarios { wait }
import ./desk { Desk, Form, piece_tags }
import ./main { play }

with scenarios, test_tabs

const new_tags = Form.new_passage.tag_field()

test "a name that's typed and not picked stops a new passage" {
  play(() => {
    desk = Desk.blank()
    tab = desk.tab
    tab.type("New passage", "My sister lied.")
    desk.leave_typed(new_tags, "Rosa")
    tab.click("Add passage")
    expect desk.saved_tags().is_empty()
    expect desk.refusals() == ["“Rosa” isn't a tag yet. Pick a relative or clear the field."]
    expect tab.value("New passage") == "My sister lied." and tab.value(new_tags) == "Rosa"

    desk.pick(new_tags, "Rosa")
    tab.click("Add passage")
    expect desk.saved_tags() == [["Rosa"]] and desk.refusals().is_empty()
  })
}

test "Enter after a stranger's name is refused, until the field is empty or has only spaces" {
  left = each("", "  ", "\u{a0}\u{3000}")
  play(() => {
    desk = Desk.blank()
    desk.tab.type("New passage", "My sister lied.")
    desk.tab.type(new_tags, "Zoe")
    desk.tab.press("enter")
    expect desk.saved_tags().is_empty() and desk.tab.has_text(css(".field-error"), "“Zoe”")

    desk.leave_typed(new_tags, left)
    desk.tab.click("Add passage")
    expect desk.saved_tags() == [[]]
  })
}

test "a name that's typed and not picked keeps the editor open" {
  play(() => {
    desk = Desk.blank()
    (story, tab) = (desk.story, desk.tab)
    story.cora.send(story.answering(story.write(desk.chapter_id, "My sister lied.", []), :agreed))
    tab.reload()
    desk.open(:editor)
    desk.leave_typed(Form.editor.tag_field(), "Rosa")
    tab.click("Save")
    expect tab.is_visible("Wording of 1.1") and tab.has_text(css(".field-error"), "“Rosa”")

    desk.pick(Form.editor.tag_field(), "Rosa")
    tab.click("Save")
    expect desk.saved_tags() == [["Rosa"]]
    expect story.printed().is_empty()
  })
}

test "a name that's left in one piece's field stops the whole paste, and the piece is named" {
  play(() => {
    desk = Desk.blank()
    desk.begin_paste("One.\nTwo.\nThree.")
    desk.leave_typed(piece_tags(2), "Rosa")
    desk.tab.click("Add 3 passages")
    expect desk.saved_tags().is_empty()
    expect desk.refusals()
      == ["Piece 2: “Rosa” isn't a tag yet. Pick a relative or clear the field."]

    desk.pick(piece_tags(2), "Rosa")
    desk.tab.click("Add 3 passages")
    expect desk.saved_tags() == [[], ["Rosa"], []]
  })
}

type WritersForm = Form where it is :new_passage | :insertion | :editor | :paste

// Types some words in this form, in a chapter that has one passage.
fn begin(form: Form) -> Desk {
  desk = Desk.blank()
  _ = desk.story.write(desk.chapter_id, "Earlier.", [])
  desk.tab.reload()
  desk.open(form)
  desk.tab.type(form.field, "Lies")
  desk
}

type Step = type_name | type_spaces | pick | backspace | escape | leave | reword
type Steps = List<Step> where it.size <= 5

test "whatever is done in a tag field, a save has all that it shows or quotes what's left over" (
  form: WritersForm,
  steps: Steps,
) {
  set_time_limit(2m)
  play(() => {
    desk = begin(form)
    (tab, field) = (desk.tab, form.tag_field())
    for step in steps {
      match step {
        :type_name => tab.type(field, "Rosa")
        :type_spaces => tab.type(field, "  ")
        :pick => if tab.count(css(".chip")) == 0 { desk.pick(field, "Tom") }
        :backspace => tab.press_in(field, "backspace")
        :escape => tab.press_in(field, "escape")
        :leave => tab.press_in(field, "tab")
        :reword => tab.press_in(form.field, "s")
      }
    }

    (left, chips) = (tab.value(field), tab.count(css(".chip")))
    tab.press_in(form.submit, "enter")
    saved = desk.story.entries(desk.chapter_id).filter(it => it.version.content.text != "Earlier.")
    if left.is_blank() {
      expect saved.map(it => it.relatives.size) == [chips]
    } else {
      expect saved.is_empty() and tab.value(field) == left
      expect tab.has_text(css(".field-error"), "“{left.trim()}”")
    }
  })
}

test "when a form comes back without the name that was left in it, the writer is told" {
  (form, is_reloaded) = (each(Form.new_passage, :insertion, :editor, :paste), each(true, false))
  play(() => {
    desk = begin(form)
    desk.leave_typed(form.tag_field(), "Zoe")
    reminder = "A name that was typed in a tag field and not picked isn't kept, so check the tags."
    expect not desk.tab.is_visible(reminder)
    if is_reloaded {
      desk.tab.reload()
      expect desk.tab.screen().contains("“Zoe”")
    } else {
      address = desk.tab.address()
      desk.tab.close()
      wait(60h)
      tab = desk.story.wren.open_tab(address)
      expect tab.value(form.field) == "Lies" and tab.texts(css(".reminder")) == [reminder]
    }
  })
}

// ## Identical pieces

const four = "Rosa came.\nIt was a lie.\nTom came.\nIt was a lie."

// Wren has pasted this, and tagged these two pieces with Rosa and with Tom.
fn with_twins(text: Str, rosas: Int, toms: Int) -> Desk {
  desk = Desk.blank()
  desk.begin_paste(text)
  desk.pick(piece_tags(rosas), "Rosa")
  desk.pick(piece_tags(toms), "Tom")
  desk
}

type Entering = by_key | by_paste | whole_text | retyped

test "rewording a piece leaves its twin's tags alone" {
  way = each(Entering.all)
  play(() => {
    desk = with_twins(four, 2, 4)
    reworded = "Rosa came.\nIt was a big lie.\nTom came.\nIt was a lie."
    desk.press_keys(["ctrl+home", "down", "end", "left", "left", "left", "left"])
    match way {
      :by_key => desk.press_keys(["b", "i", "g", "space"])
      :by_paste => desk.tab.paste(Form.paste.field, "big ")
      :whole_text => desk.replace_text(reworded)
      :retyped => desk.tab.type(Form.paste.field, reworded)
    }

    expect desk.tab.value(Form.paste.field) == reworded and desk.unclear_notice() == ""
    desk.tab.click("Add 4 passages")
    expect desk.saved_tags() == [["Rosa"], [], ["Tom"], ["Tom"]]
  })
}

test "deleting a piece leaves its twin's tags alone" {
  is_at_once = each(true, false)
  play(() => {
    desk = with_twins(four, 2, 4)
    desk.press_keys(["ctrl+home", "down"])
    desk.press_keys(if is_at_once { ["shift+down", "delete"] } else { List.filled(14, "delete") })
    expect desk.unclear_notice() == ""
    desk.tab.click("Add 3 passages")
    expect desk.saved_tags() == [["Rosa"], ["Tom"], ["Tom"]]
  })
}

test "if it's unclear which twin is left, its tags are found afresh and the preview says so" {
  play(() => {
    desk = with_twins("It was a lie.\nIt was a lie.", 1, 2)
    desk.replace_text("It was a lie.")
    expect desk.tab.count(css(".chip")) == 0
    expect desk.unclear_notice()
      == "The tags of piece 1 were found afresh, since your edit left it unclear which of some identical pieces is which."
    desk.tab.click("Add 1 passage")
    expect desk.saved_tags() == [[]]
  })
}

test "the notice about unclear twins stops naming one when it's retagged" {
  play(() => {
    desk = Desk.blank()
    desk.begin_paste("Rosa lied.\n".repeat(3))
    desk.pick(piece_tags(1), "Tom")
    desk.replace_text("Rosa lied.\n".repeat(2))
    expect desk.tab.texts(css(".chip")) == ["Rosa ×", "Rosa ×"]
    expect desk.unclear_notice().starts_with("The tags of pieces 1, 2 were found afresh")

    desk.pick(piece_tags(1), "Tom")
    expect desk.unclear_notice().starts_with("The tags of piece 2 were found afresh")
    desk.tab.click("Add 2 passages")
    expect desk.saved_tags() == [["Rosa", "Tom"], ["Rosa"]]
  })
}

// ## Edits that take pieces away

test "a name that's left in a piece's field moves with it, and is quoted if the piece goes" {
  play(() => {
    desk = Desk.blank()
    tab = desk.tab
    desk.begin_paste("One.\nTwo.\nThree.")
    desk.leave_typed(piece_tags(2), "Rosa")
    desk.replace_text("Zero.\nOne.\nTwo.\nThree.")
    desk.replace_text("Zero.\nOne.\nTwo!\nThree.")
    expect List.filled_by(4, i => tab.value(piece_tags(i + 1))) == ["", "", "Rosa", ""]
    tab.click("Add 4 passages")
    expect tab.has_text(css(".field-error"), "Piece 3: “Rosa”") and tab.count(css(".dropped")) == 0

    // A stray blank line runs it into its neighbors, and is then taken out.
    desk.replace_text("Zero.\n\nOne.\nTwo!\nThree.")
    desk.replace_text("Zero.\nOne.\nTwo!\nThree.")
    expect tab.has_text(css(".dropped"), "You had typed “Rosa”.")
    expect tab.value(piece_tags(3)) == "" and desk.refusals().is_empty()
    tab.click("Dismiss")
    expect tab.count(css(".dropped")) == 0
  })
}

test "all the names that one edit takes away are quoted, and that doesn't stop the save" {
  play(() => {
    desk = Desk.blank()
    desk.begin_paste("One.\nTwo.\nThree.")
    desk.leave_typed(piece_tags(1), "Zoe")
    desk.leave_typed(piece_tags(3), "Uma")
    desk.tab.click("Add 3 passages")
    expect desk.saved_tags().is_empty()
      and desk.refusals() == [
        "Piece 1: “Zoe” isn't a tag yet. Pick a relative or clear the field.",
        "Piece 3: “Uma” isn't a tag yet. Pick a relative or clear the field.",
      ]

    desk.replace_text("Two.")
    expect desk.tab.is_visible(
      "An edit took away a tag field before you picked a relative in it. You had typed “Zoe”, “Uma”."
    )
    desk.tab.click("Add 1 passage")
    expect desk.story.listing(desk.chapter_id) == ["1.1 Two."]
  })
}

test "a piece keeps its tags while the paste has too many pieces to show" {
  play(() => {
    desk = Desk.blank()
    desk.begin_paste("My sister lied.")
    desk.pick(piece_tags(1), "Rosa")
    desk.replace_text("My sister lied." + "\nMore.".repeat(500))
    expect desk.tab.count(css(".piece")) == 0
    expect desk.tab.is_visible("That makes 501 passages. Paste up to 500 at a time.")

    desk.replace_text("My sister lied.\nMore.")
    desk.tab.click("Add 2 passages")
    expect desk.saved_tags() == [["Rosa"], []]
  })
}

test "another tab's draft of the same text brings its own tags, which outlast an edit" {
  play(() => {
    other = Desk.blank()
    desk = Desk(other.story, other.chapter_id)
    other.begin_paste("One.\nTwo.")
    other.pick(piece_tags(1), "Tom")
    desk.begin_paste("One.\nTwo.")
    desk.pick(piece_tags(2), "Rosa")
    wait(3s)
    desk.tab.click("Continue here")
    desk.replace_text("One.\nTwo.\nThree.")
    desk.tab.click("Add 3 passages")
    expect desk.saved_tags() == [["Tom"], [], []]
  })
}
