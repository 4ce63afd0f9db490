import test_tabs { css }
import server/scenarios { anonymous }
import ./account { joined }
import ./main { play }
import ./people { invited }

test "a secretary starts a draft, which members can't see or make" with scenarios, test_tabs {
  play(() => {
    tab = invited("sol", :secretary).0.open_tab("/")
    expect tab.is_visible("There are no elections yet.")
    tab.click("New election")
    tab.type("Title", "Board 2027")
    tab.type("Replies due", "2027-03-10")
    tab.type("Day of the vote", "2027-03-09")
    tab.click("Create draft")
    expect tab.is_visible("The vote can't come before the replies are due.")
    tab.type("Day of the vote", "2027-03-20")
    tab.click("Create draft")
    expect tab.texts(css(".election h2")) == ["Board 2027"]

    mel = joined("mel")
    expect mel.send(Server.elections.list()).is_empty()
    expect not mel.open_tab("/").is_visible("New election")
    expect mel.send(Server.elections.create(Details { title: "Mine" })) fails e
      and e.kind is :forbidden
    expect anonymous().send(Server.elections.list()) fails e and e.kind is :signed_out
  })
}
