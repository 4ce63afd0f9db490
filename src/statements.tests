import test_tabs { css, wait }
import server/scenarios { TestClient }
import ./board { Plan, Race, refusal }
import ./desk
import ./main { play }
import ./people { invited }

fn texts_in(secretary: TestClient, id: Str) -> List<Text> {
  secretary.send(Server.desk.get(id)).statements.map(it => it.wording.text)
}

test "a secretary writes, rewords, reorders and removes statements" with scenarios, test_tabs {
  play(() => {
    Race { id, sol, .. } = board.drafted(Plan { statements: ["One", "Two"] })
    tab = sol.open_tab("/elections/{id}/desk")
    tab.type("New statement", " ")
    tab.click("Add statement")
    expect tab.is_visible("Write a statement of up to 300 characters.")
    tab.type("New statement", "Three")
    tab.type("Topic (optional)", "Money")
    tab.click("Add statement")
    expect tab.texts(css(".statement .eyebrow")) == ["Money"] and tab.value("New statement") == ""

    tab.click("Edit “One”")
    tab.type("Statement", "First")
    tab.click("Save")
    tab.focus("Move Three")
    for key in ["space", "up", "up", "space"] { tab.press(key) }
    expect tab.texts(css(".statement p")) == ["Three", "First", "Two"]

    tab.click("Remove “First”")
    tab.click("Remove")
    expect texts_in(sol, id) == ["Three", "Two"]
  })
}

test "a statement stays where it was dropped while the move is on its way"
    with scenarios, test_tabs {
  play(() => {
    Race { id, sol, .. } = board.drafted(Plan { statements: ["One", "Two", "Three"] })
    tab = sol.open_tab("/elections/{id}/desk")
    tab.set_network(:late_request(10s))
    tab.focus("Move Two")
    for key in ["space", "down", "space"] { tab.press(key) }
    expect tab.texts(css(".statement p")) == ["One", "Three", "Two"]
    expect texts_in(sol, id) == ["One", "Two", "Three"]
    tab.set_network(:ok)
    wait(30s)
    expect texts_in(sol, id) == ["One", "Three", "Two"]
  })
}

test "a secretary whose screen is out of date doesn't undo another's work" with scenarios {
  play(() => {
    Race { id, sol, .. } = board.drafted(Plan { statements: ["One", "Two", "Three"] })
    (sam, _) = invited("sam", :secretary)
    [one, two, three] = sol.send(Server.desk.get(id)).statements else panic("three were added")
    reworded = Edit.of(one.wording, Wording { text: "First" })
    _ = sam.send(Server.statements.reword(id, one.id, reworded))
    sam.send(Server.statements.remove(id, Seen.of(two)))

    expect sol.send(Server.statements.remove(id, Seen.of(one))) fails e
      and e.message.contains("changed")
    expect sol.send(Server.statements.move(id, three.id, two.id)) fails e
      and e.message == "That statement has been removed."
    sol.send(Server.statements.remove(id, Seen.of(two)))
    sol.send(Server.statements.move(id, one.id, none))
    expect texts_in(sol, id) == ["Three", "First"]
  })
}

test "a new election can start from an earlier one's statements" with scenarios, test_tabs {
  play(() => {
    tab = board.drafted(Plan { statements: ["One", "Two"] }).sol.open_tab("/")
    tab.click("New election")
    tab.type("Title", "Board 2028")
    tab.type("Copy the statements of", "Board 2027")
    tab.click("Create draft")
    expect tab.texts(css("h1")) == ["Board 2028"]
    expect tab.texts(css(".statement p")) == ["One", "Two"]
  })
}

test "a statement moves ahead of another or of itself, but not once it's removed" with scenarios {
  play(() => {
    race = board.drafted()
    (id, sol) = (race.id, race.sol)
    [dues, sponsors, travel, minutes] = race.statements else panic("there are four")
    moved: List<Text> = [board.sponsors, board.dues, board.travel, board.minutes]
    sol.send(Server.statements.move(id, dues.id, travel.id))
    expect texts_in(sol, id) == moved
    sol.send(Server.statements.move(id, minutes.id, minutes.id))
    expect texts_in(sol, id) == moved

    sol.send(Server.statements.remove(id, Seen.of(sponsors)))
    expect refusal(sol, Server.statements.move(id, sponsors.id, none))
      == "That statement has been removed."
    sol.send(Server.statements.move(id, sponsors.id, sponsors.id))
    expect texts_in(sol, id) == moved[1..]
  })
}
