import test_tabs { css }
import server/scenarios
import ./account { joined }
import ./main { play }
import ./people { invited }

test "a secretary edits the details, without undoing another's edit" with scenarios, test_tabs {
  play(() => {
    (sol, _) = invited("sol", :secretary)
    first = Details { title: "Board" }
    id = sol.send(Server.desk.create(first))
    tab = sol.open_tab("/elections/{id}/desk")
    tab.click("Edit details")
    tab.type("Title", "Board 2027")
    tab.type("Introduction", "Three seats are open.")
    tab.click("Save")
    tab.click("Overview")
    expect tab.texts(css("h1")) == ["Board 2027"] and tab.is_visible("Three seats are open.")

    late = Server.desk.update(id, Edit.of(first, Details { title: "Council" }))
    expect sol.send(late) fails e and e.message.contains("changed")
    expect joined("mel").send(late) fails e and e.kind is :forbidden
  })
}
