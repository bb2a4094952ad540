import test_tabs { css }
import server/scenarios { checkpoint }
import ./account { joined }
import ./helpers { letters_to }
import ./main { play }
import ./memoirs

with scenarios

test "the client is mailed, joins afterward, and accepts" with test_tabs {
  play(() => {
    (wren, since) = (joined("Wren"), checkpoint())
    _ = wren.send(Server.memoirs.start("Salt", "Cora", helpers.address("CORA")))
    [letter] = letters_to("cora", since) else panic("there should be one letter")
    expect letter.contains("Wren is writing your memoir") and letter.contains("https://app.example")

    cora = joined("Cora")
    tab = cora.open_tab("/")
    expect tab.is_visible("Wren is writing your life story, and invites you to read it.")
    tab.click("Accept the invitation to Salt")
    tab.visit("/")
    expect tab.texts(css(".cover small")) == ["It's your story"]
    expect cora.send(Server.invitations.mine()).is_empty()
  })
}

test "an invitation is only for the address that it was sent to" {
  play(() => {
    id = joined("Wren").send(Server.memoirs.start("Salt", "Cora", helpers.address("cora")))
    mal = joined("Mal")
    expect mal.send(Server.invitations.mine()).is_empty()
    expect mal.send(Server.invitations.accept(id)) fails e and e.kind is :not_found
    expect mal.send(Server.invitations.decline(id)) fails e and e.kind is :not_found
  })
}

test "a declined invitation can't be accepted" with test_tabs {
  play(() => {
    cora = joined("Cora")
    id = joined("Wren").send(Server.memoirs.start("Salt", "Cora", helpers.address("cora")))
    tab = cora.open_tab("/")
    tab.click("Decline the invitation to Salt")
    tab.click("Yes, decline")
    expect cora.send(Server.invitations.accept(id)) fails e
      and e.message == "That invitation is no longer open."
  })
}
