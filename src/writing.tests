// Nothing that someone has written is lost before they save it.
import test_tabs { BrowserTab, css }
import server/scenarios { TestClient, wait }
import ./account { sign_in_by_form }
import ./helpers { Story, Written, story_with_song }
import ./main { play }
import ./saved/wording

with scenarios, test_tabs

type Form = new_passage | insertion | rewording | clients_request | relatives_request
type Leaving = reload | link | weekend

table Form.field(self) -> Str {
  :new_passage                           => "New passage"
  :insertion                             => "New passage at the start"
  :rewording                             => "Wording of 1.1"
  :clients_request or :relatives_request => "What would you like changed?"
}

table Form.submit(self) -> Str {
  :new_passage                           => "Add passage"
  :insertion                             => "Insert passage"
  :rewording                             => "Save"
  :clients_request or :relatives_request => "Send request"
}

const typed = "Rosa and Tom, at length."

data Desk { story: Story, song: Written, user: TestClient, tab: BrowserTab }

// Someone has typed in this form, and not saved it.
fn Desk.new(form: Form) -> Desk {
  (story, song, rosa, _) = story_with_song()
  user = match form {
    :new_passage | :insertion | :rewording => copy story.wren
    :clients_request => copy story.cora
    :relatives_request => copy rosa.user
  }

  tab = user.open_tab(
    if form is :relatives_request {
      "/reading/{story.id}"
    } else {
      story.chapter_address(song.chapter_id)
    }
  )
  match form {
    :new_passage => {}
    :insertion => tab.click("Insert a passage at the start")
    :rewording => tab.click("Edit 1.1")
    :clients_request => tab.click("Ask for a change to 1.1")
    :relatives_request => tab.click("Ask for a change to passage 1")
  }

  tab.type(form.field(), typed)
  if form is :new_passage | :insertion { tab.click("Tag Rosa") }
  Desk { story, song, user, tab }
}

fn Desk.leave_and_return(self, leaving: Leaving) -> BrowserTab {
  match leaving {
    :reload => @tab.reload()
    :link => {
      @tab.click("Am I in Your Memoir")
      @tab.back()
    }
    :weekend => {
      address = @tab.address()
      @tab.close()
      wait(60h)
      return @user.open_tab(address)
    }
  }

  copy @tab
}

test "each form has its writing back, and saves it once" {
  (form, leaving) = (each(Form.all), each(Leaving.all))
  play(() => {
    desk = Desk(form)
    tab = desk.leave_and_return(leaving)
    expect tab.value(form.field()) == typed

    tab.click(form.submit())
    entries = desk.story.entries(desk.song.chapter_id)
    entry = entries[if form is :insertion { 0 } else { entries.size - 1 }]
    request = some(wording.Verdict.wants_change(typed))
    match form {
      :new_passage | :insertion => expect entry.version.content.text == typed
        and entry.relatives.map(it => it.name) == ["Rosa"]
      :rewording => expect entry.version.content.text == typed and entry.relatives.size == 2
      :clients_request => expect entry.client.last_reply?.verdict == request
      :relatives_request => expect entry.relatives[0].last_reply?.verdict == request
    }

    tab.reload()
    expect has_no_writing(tab, form)
  })
}

test "Cancel throws the writing away" {
  form = each(Form.insertion, :rewording, :clients_request, :relatives_request)
  play(() => {
    tab = Desk(form).tab
    tab.click("Cancel")
    tab.reload()
    expect has_no_writing(tab, form)
  })
}

// Families share devices.
test "signing out takes the writing off the device" {
  form = each(Form.all)
  play(() => {
    desk = Desk(form)
    address = desk.tab.address()
    desk.tab.set_allowed(:dialogs, true)
    desk.tab.click("Your account")
    desk.tab.click("Sign out")
    name = match form {
      :new_passage | :insertion | :rewording => "wren"
      :clients_request => "cora"
      :relatives_request => "rosa"
    }

    sign_in_by_form(desk.tab, name, "a-password")
    desk.tab.visit(address)
    expect desk.tab.is_visible("Your account") and not desk.tab.screen().contains(typed)
  })
}

test "a request can still be read after its passage has been taken away" {
  play(() => {
    desk = Desk(:relatives_request)
    desk.story.reword(desk.song, "Rosa and Tom hummed.")
    tab = desk.leave_and_return(:weekend)
    expect tab.has_text(css("body"), typed)

    desk.story.release(desk.song)
    wait(5s)
    expect tab.value(Form.relatives_request.field()) == typed
  })
}

test "a new passage can still be read after the one that it was to follow has gone" {
  play(() => {
    (story, song, _, _) = story_with_song()
    _ = story.write(song.chapter_id, "We left.", [])
    tab = story.wren.open_tab(story.chapter_address(song.chapter_id))
    tab.click("Insert a passage after 1.1")
    tab.type("New passage after 1.1", typed)
    story.wren.send(story.deleting(song))
    wait(5s)
    expect not tab.is_visible("Insert passage") and tab.has_text(css("body"), typed)
  })
}

fn has_no_writing(tab: BrowserTab, form: Form) -> Bool {
  if form is :new_passage {
    tab.value(form.field()) == ""
  } else {
    not tab.is_visible(form.field())
  }
}
