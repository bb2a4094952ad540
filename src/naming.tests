// Whom the page finds named in a passage. The paste's preview and the warning have to agree.
import test_tabs { BrowserTab, css, role }
import server/scenarios
import ./family { Details }
import ./helpers { Story, address }
import ./main { play }

with scenarios, test_tabs

fn story_with(names: [Text]) -> Story {
  story = Story()
  for i, name in names {
    details = Details { name, relation: "", email: address("kin{i}") }
    _ = story.wren.send(Server.family.add(story.id, details))
  }

  story
}

// Each line is paired with the one relative whom it names, or with "". A paste of the lines tags
// just those, and if they're saved untagged, they stay so and get just those warnings.
fn expect_named(story: Story, lines: [(Text, Text)]) {
  (pasted, untagged) = (story.add_chapter("Pasted"), story.add_chapter("Untagged"))
  (text, names) = (lines.map(it => copy it.0).join("\n"), lines.map(it => copy it.1))
  tab = story.wren.open_tab(story.paste_address(pasted))
  tab.paste("Text to paste", text)
  tab.click("Add {lines.size.with_noun("passage", "passages")}")
  expect story.entries(pasted).map(entry => entry.relatives.map(it => it.name).join(", ")) == names

  _ = story.wren.send(story.pasting(untagged, :end, text))
  tab.visit(story.chapter_address(untagged))
  for i, entry in story.entries(untagged) {
    warnings = tab.texts(css("#passage-{entry.id} .alert")).join(" ")
    warning = "{names[i]} is named here but not tagged, so won't be asked."
    expect entry.relatives.is_empty() and warnings == if names[i] == "" { "" } else { warning }
  }
}

// The words that the Family page shows, sorted.
fn looked_for(tab: BrowserTab) -> List<Text> {
  tab.texts(css(".sought")).filter(it => not it.is_empty()).sorted()
}

test "a first name is found after a title or an initial" {
  play(() => {
    story = story_with([
      "Great-aunt Edith", "Grandmother Ruth", "Rev. John Hale", "Tía Carmen", "J. Robert Hale",
      "Grandma",
    ])
    expect looked_for(story.wren.open_tab("/memoirs/{story.id}/family"))
      == ["Carmen", "Edith", "Grandma", "John", "Robert", "Ruth"]
    expect_named(story, [
      ("Edith drank.", "Great-aunt Edith"),
      ("Ruth lied.", "Grandmother Ruth"),
      ("John left.", "Rev. John Hale"),
      ("Carmen sang.", "Tía Carmen"),
      ("Robert ran.", "J. Robert Hale"),
      ("Grandma wept.", "Grandma"),
      ("It was a great day.", ""),
      ("Great ships came.", ""),
    ])
  })
}

test "the Family page shows a title that's taken for a first name, until that's corrected" {
  play(() => {
    story = story_with(["Commodore Ana Reis"])
    expect_named(story, [("Ana sailed.", "")])
    tab = story.wren.open_tab("/memoirs/{story.id}/family")
    expect looked_for(tab) == ["Commodore"]

    tab.click("Edit Commodore Ana Reis")
    tab.type(role(:field, "Name"), "Ana Reis")
    tab.click("Save")
    expect looked_for(tab) == ["Ana"]
    expect_named(story, [("Ana sailed.", "Ana Reis")])
  })
}

test "an ordinary word isn't taken for a name" {
  play(() => {
    expect_named(story_with(["Don Almeida", "Will Almeida", "Aunt Inês"]), [
      ("I don't know who the father was.", ""),
      ("Don't go.", ""),
      ("Don’t go.", ""),
      ("I will never tell.", ""),
      ("Don's hat fell.", "Don Almeida"),
      ("DON LEFT.", "Don Almeida"),
      ("I don't blame Don.", "Don Almeida"),
      ("Will you come?", "Will Almeida"),
      ("Then—Ines!", "Aunt Inês"),
    ])
  })
}

test "a paste that's emptied and made again finds a relative whose name has been corrected" {
  play(() => {
    story = story_with(["Commodore Ana Reis"])
    tab = story.wren.open_tab(story.paste_address(story.add_chapter("One")))
    tab.paste("Text to paste", "Ana sailed.")
    tab.click("Family")
    tab.click("Edit Commodore Ana Reis")
    tab.type(role(:field, "Name"), "Ana Reis")
    tab.click("Save")
    tab.back()
    expect tab.value("Text to paste") == "Ana sailed." and tab.count(css(".chip")) == 0

    tab.type("Text to paste", "")
    tab.paste("Text to paste", "Ana sailed.")
    expect tab.texts(css(".chip")) == ["Ana Reis ×"]
  })
}
