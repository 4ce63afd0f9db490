import test_tabs { css }
import server/scenarios { anonymous }
import ./account { joined }
import ./desk
import ./main { play }
import ./people { invited }

test "a secretary starts a draft, which members can't see or make" with scenarios, test_tabs {
  play(() => {
    (sol, _) = invited("sol", :secretary)
    tab = sol.open_tab("/")
    expect tab.is_visible("There are no elections yet.")
    tab.click("New election")
    tab.type("Title", "Board 2027")
    tab.type("Replies due", "2027-03-10")
    tab.type("Day of the vote", "2027-03-09")
    tab.click("Create draft")
    expect tab.is_visible("The vote can't come before the replies are due.")
    tab.type("Day of the vote", "2027-03-20")
    tab.click("Create draft")
    expect tab.texts(css("h1")) == ["Board 2027"]
    expect tab.texts(css(".dates time")) == ["Mar 10, 2027", "Mar 20, 2027"]
    id = copy sol.send(Server.elections.list())[0].id

    mel = joined("mel")
    expect mel.send(Server.elections.list()).is_empty()
    expect mel.send(Server.elections.overview(id)) fails e and e.kind is :not_found
    expect not mel.open_tab("/").is_visible("New election")
    expect mel.send(Server.desk.create(Details { title: "Mine" })) fails e and e.kind is :forbidden
    expect anonymous().send(Server.elections.list()) fails e and e.kind is :signed_out
  })
}
