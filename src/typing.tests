// What someone has typed and not sent, when its form goes away.
import test_tabs { css, wait }
import server/scenarios
import ./board { seen_desk }
import ./desk
import ./main { play }

test "a candidate can read their unsent explanation after the election is deleted"
    with scenarios, test_tabs {
  play(() => {
    race = board.opened()
    tab = race.ana.open_tab("/elections/{race.id}/reply")
    tab.type(css("#statement-1 textarea"), "Half a thought")
    wait(2s)
    tab.close()
    race.sol.send(Server.desk.delete(race.id, seen_desk(race.sol, race.id)))
    expect race.ana.open_tab("/elections/{race.id}/reply").is_visible("Half a thought")
  })
}

test "an election's introduction outlasts a slip of the Escape key" with scenarios, test_tabs {
  play(() => {
    race = board.drafted()
    tab = race.sol.open_tab("/elections/{race.id}/desk")
    tab.click("Edit details")
    tab.type("Introduction", "Half a thought")
    tab.press("escape")
    tab.click("Edit details")
    expect tab.value("Introduction") == "Half a thought"
  })
}
