// Every screen, with a lifelike memoir in it. `lifelike` is also for screenshots, in `stet eval`.
import test_tabs { BrowserTab, css, role }
import server/scenarios
import ./helpers { Relative, Story }
import ./main { play }

// Returns the memoir, its second chapter's id, and Rosa.
pub fn lifelike() -> (Story, Text, Relative) {
  story = Story()
  (rosa_id, tom_id) =
    (story.add_relative("Rosa", "Younger sister"), story.add_relative("Tom", "Brother"))
  (ines_id, _) = (story.add_relative("Ines", "Daughter"), story.add_relative("Davi", "Grandson"))
  (quay, crossing) = (story.add_chapter("The House on the Quay"), story.add_chapter("The Crossing"))
  (shop, _) = (story.add_chapter("A Shop of Our Own"), story.add_chapter("Going Back"))

  born = story.write(
    quay,
    "I was born above a net loft in the winter of 1946, in a room that smelled of tar and oranges. My mother said the tide was so high that night that the midwife came by boat, and left with a crate of sardines for her trouble.",
    [],
  )
  roof = story.write(
    quay,
    "Rosa was the brave one. At six she walked the ridge of the cannery roof with her shoes in her hand, while I stood in the yard and promised God anything at all.",
    [rosa_id],
  )
  boat = story.write(
    crossing,
    "Tom sold our father's boat to pay for the tickets, and told nobody until it was done. Rosa didn't speak to him for the whole of the crossing, which is hard to manage in a cabin the size of a wardrobe.",
    [rosa_id, tom_id],
  )
  seeds = story.write(
    crossing,
    "On the ninth morning Rosa woke me to see the land. She had sewn orange seeds into the hem of her coat, and she rattled faintly all the way through customs.",
    [rosa_id],
  )
  _ = story.write(
    crossing,
    "That first winter Tom worked nights at the mill and slept in the bed that Rosa and I had just left. I never thanked him, and I should have.",
    [tom_id],
  )
  till = story.write(shop, "Ines learned her sums at the till, standing on a box of salt cod.", [
    ines_id,
  ])
  sign = story.write(
    shop,
    "It was Ines who painted the sign, and who spelled our name wrong on it.",
    [ines_id],
  )

  story.cora.send(story.answering(born, :agreed))
  for passage in [copy roof, copy boat, seeds, till, sign] { story.release(passage) }

  (rosa, tom) = (story.bring_in(rosa_id), story.bring_in(tom_id))
  for passage in [roof, copy boat] { story.reply(rosa, passage, :agreed) }

  story.reply(tom, boat, :wants_change("Father asked me to sell it. I'd like the book to say so."))
  (story, crossing, rosa)
}

test "every screen fits a phone" with scenarios, test_tabs {
  set_time_limit(3m)
  play(() => {
    (story, chapter_id, rosa) = lifelike()
    for user in [copy story.wren, copy story.cora] {
      tab = user.open_tab("/")
      tab.resize(360, 740)
      for address in [
        "/memoirs/{story.id}",
        story.chapter_address(chapter_id),
        story.paste_address(chapter_id),
        "/memoirs/{story.id}/family",
        "/memoirs/{story.id}/book",
      ] {
        tab.visit(address)
        expect tab.is_visible("Overview") and not tab.overflows_horizontally(css("html"))
      }
    }

    tab = rosa.user.open_tab("/reading/{story.id}")
    tab.resize(360, 740)
    expect tab.is_visible("You've replied to 2 of 3.")
      and not tab.overflows_horizontally(css("html"))
  })
}

test "on the Family page no heading is cut short, and no button covers anything"
    with scenarios, test_tabs {
  set_time_limit(3m)
  play(() => {
    story = Story()
    name = "Maximiliana-Leopoldina-Bartholomea"
    _ = story.add_relative(name)
    tab = story.wren.open_tab("/memoirs/{story.id}/family")
    tab.resize(1280, 740)
    expect not tab.overflows_horizontally(css("th span:not(:has(*))", text: "Looked for as"))
    for width in [1280, 360] {
      tab.resize(width, 740)
      editing = tab.bounding_box("Edit {name}")
      expect not editing.overlaps(tab.bounding_box("Remove {name}"))
      expect not editing.overlaps(tab.bounding_box(css("td:has(strong)", showing: name)))
    }
  })
}

test "a form's refusal is clear of its field" with scenarios, test_tabs {
  set_time_limit(3m)
  play(() => {
    story = Story()
    tab = story.wren.open_tab("/memoirs/{story.id}/family")
    tab.click("Add a relative")
    tab.type(role(:field, "Name"), "Abi")
    tab.type("Email", "cora@example.com")
    tab.click("Add")
    expect is_above_refusal(tab, "Email")

    tab.click("Cancel")
    tab.click("Overview")
    tab.type("New chapter's title", " ")
    tab.click("Add chapter")
    expect is_above_refusal(tab, "New chapter's title")

    tab.type("New chapter's title", "One")
    tab.click("Add chapter")
    tab.type("New passage", " ")
    tab.click("Add passage")
    expect is_above_refusal(tab, "New passage")
  })
}

fn is_above_refusal(tab: BrowserTab, label: Str) -> Bool {
  field = tab.bounding_box(role(:field, label))
  field.y + field.height + 2.0 <= tab.bounding_box(css(".field-error")).y
}
