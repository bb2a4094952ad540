import test_tabs { css, open_tab }
import server/scenarios
import ./account { join_by_form, joined }
import ./main { play }

with scenarios

test "a writer joins and starts a memoir, which nobody else is shown" with test_tabs {
  play(() => {
    tab = open_tab("/")
    join_by_form(tab, "Wren")
    tab.click("Start a memoir")
    tab.type("Title", "Salt and Oranges")
    tab.type("Client's name", "Cora")
    tab.type("Client's email", "WREN@example.com")
    tab.click("Start")
    expect tab.is_visible("That's your address. Your client needs their own.")

    tab.type("Client's email", "cora@example.com")
    tab.click("Start")
    expect tab.is_visible("Cora's story, written with Wren")
    tab.visit("/")
    expect tab.texts(css(".cover h2")) == ["Salt and Oranges"]
    expect joined("Mal").send(Server.memoirs.mine()).is_empty()
  })
}

test "signing out leads to the welcome screen" with test_tabs {
  play(() => {
    tab = joined("Wren").open_tab("/")
    tab.click("Your account")
    tab.click("Sign out")
    expect tab.is_visible("One life story, checked with the family.")
    expect not tab.is_visible("Your account")
  })
}
