// Nothing that someone has written is lost before they save it.
import test_tabs { BrowserTab, css }
import server/scenarios { wait }
import ./account { sign_in_by_form }
import ./desk { Desk, Form }
import ./helpers { Written, story_with_song }
import ./main { play }
import ./saved/wording

with scenarios, test_tabs

// src/pasting.tests has the paste.
const forms = [Form.new_passage, :insertion, :editor, :clients_request, :relatives_request]
const typed = "Rosa and Tom, at length."

// Someone has typed in this form, and not saved it. The chapter has just the passage that's
// returned.
fn typed_in(form: Form) -> (Desk, Written) {
  (story, song, rosa, _) = story_with_song()
  chapter_id = song.chapter_id
  desk = match form {
    :clients_request => Desk.at(story, chapter_id, story.cora, story.chapter_address(chapter_id))
    :relatives_request => Desk.at(story, chapter_id, rosa.user, "/reading/{story.id}")
    else => Desk(story, chapter_id)
  }

  desk.open(form)
  desk.tab.type(form.field, typed)
  if form is :new_passage | :insertion { desk.tab.click("Tag Rosa") }
  (desk, song)
}

type Leaving = reload | link | weekend

fn leave_and_return(desk: Desk, leaving: Leaving) -> BrowserTab {
  match leaving {
    :reload => desk.tab.reload()
    :link => {
      desk.tab.click("Am I in Your Memoir")
      desk.tab.back()
    }
    :weekend => {
      address = desk.tab.address()
      desk.tab.close()
      wait(60h)
      return desk.user.open_tab(address)
    }
  }

  copy desk.tab
}

test "each form has its writing back, and saves it once" {
  (form, leaving) = (each(forms), each(Leaving.all))
  play(() => {
    (desk, _) = typed_in(form)
    tab = leave_and_return(desk, leaving)
    expect tab.value(form.field) == typed

    tab.click(form.submit)
    entries = desk.story.entries(desk.chapter_id)
    entry = entries[if form is :insertion { 0 } else { entries.size - 1 }]
    request = some(wording.Verdict.wants_change(typed))
    match form {
      :new_passage | :insertion => expect entry.version.content.text == typed
        and entry.relatives.map(it => it.name) == ["Rosa"]
      :editor => expect entry.version.content.text == typed and entry.relatives.size == 2
      :clients_request => expect entry.client.last_reply?.verdict == request
      :relatives_request => expect entry.relatives[0].last_reply?.verdict == request
      :paste => never
    }

    tab.reload()
    expect has_no_writing(tab, form)
  })
}

test "forms that are open together each keep their own writing" {
  play(() => {
    desk = Desk.blank()
    tab = desk.tab
    for text in ["A.", "B."] { _ = desk.story.write(desk.chapter_id, text, []) }

    tab.reload()
    desk.open(:insertion)
    tab.click("Insert a passage after 1.1")
    fields = [Form.new_passage.field, Form.insertion.field, "New passage after 1.1"]
    for i, text in ["Last.", "First.", "Middle."] { tab.type(fields[i], text) }

    tab.reload()
    expect fields.map(it => tab.value(it)) == ["Last.", "First.", "Middle."]
    tab.click("Add passage")
    expect desk.story.listing(desk.chapter_id) == ["1.1 A.", "1.2 B.", "1.3 Last."]
    expect fields.map(it => tab.value(it)) == ["", "First.", "Middle."]
  })
}

test "Cancel throws the writing away" {
  form = each(Form.insertion, :editor, :clients_request, :relatives_request)
  play(() => {
    tab = typed_in(form).0.tab
    tab.click("Cancel")
    tab.reload()
    expect has_no_writing(tab, form)
  })
}

// Families share devices.
test "signing out takes the writing off the device" {
  form = each(forms)
  play(() => {
    (desk, _) = typed_in(form)
    address = desk.tab.address()
    desk.tab.set_allowed(:dialogs, true)
    desk.tab.click("Your account")
    desk.tab.click("Sign out")
    name = match form {
      :clients_request => "cora"
      :relatives_request => "rosa"
      else => "wren"
    }

    sign_in_by_form(desk.tab, name, "a-password")
    desk.tab.visit(address)
    expect desk.tab.is_visible("Your account") and not desk.tab.screen().contains(typed)
  })
}

test "a request can still be read after its passage has been taken away" {
  play(() => {
    (desk, song) = typed_in(:relatives_request)
    desk.story.reword(song, "Rosa and Tom hummed.")
    tab = leave_and_return(desk, :weekend)
    expect tab.has_text(css("body"), typed)

    desk.story.release(song)
    wait(5s)
    expect tab.value(Form.relatives_request.field) == typed
  })
}

test "a new passage can still be read after the one that it was to follow has gone" {
  play(() => {
    (story, song, _, _) = story_with_song()
    _ = story.write(song.chapter_id, "We left.", [])
    tab = story.wren.open_tab(story.chapter_address(song.chapter_id))
    tab.click("Insert a passage after 1.1")
    tab.type("New passage after 1.1", typed)
    story.wren.send(story.deleting(song))
    wait(5s)
    expect not tab.is_visible("Insert passage") and tab.has_text(css("body"), typed)
  })
}

fn has_no_writing(tab: BrowserTab, form: Form) -> Bool {
  if form is :new_passage { tab.value(form.field) == "" } else { not tab.is_visible(form.field) }
}
