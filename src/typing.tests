// What someone has typed and not sent, when its form goes away.
import test_tabs { css, wait }
import server/scenarios
import ./account { signed_in }
import ./board { seen_candidate, seen_desk }
import ./candidates
import ./desk
import ./main { play }

test "a candidate can read their unsent explanation after the election is deleted"
    with scenarios, test_tabs {
  play(() => {
    race = board.opened()
    tab = race.ana.open_tab("/elections/{race.id}/reply")
    tab.type(css("#statement-1 textarea"), "Half a thought")
    wait(2s)
    tab.close()
    race.sol.send(Server.desk.delete(race.id, seen_desk(race.sol, race.id)))
    expect race.ana.open_tab("/elections/{race.id}/reply").is_visible("Half a thought")
  })
}

test "an election's introduction outlasts a slip of the Escape key" with scenarios, test_tabs {
  play(() => {
    race = board.drafted()
    tab = race.sol.open_tab("/elections/{race.id}/desk")
    tab.click("Edit details")
    tab.type("Introduction", "Half a thought")
    tab.press("escape")
    tab.click("Edit details")
    expect tab.value("Introduction") == "Half a thought"
  })
}

type Ending = published | deleted | removed

test "a candidate can read what they hadn't sent, however their turn ends"
    with scenarios, test_tabs {
  field = each("#statement-1 textarea", "#statement-2 textarea", "form.card textarea")
  ending = Ending.all[each(0..3)]
  is_away = each(false, true)
  play(() => {
    race = board.opened()
    _ = race.ana.send(race.replying(0, :agree, "An earlier thought"))
    tab = race.ana.open_tab("/elections/{race.id}/reply")
    tab.click("Change")
    tab.type(css(field), "Half a thought")
    wait(2s)
    if is_away { tab.close() }
    match ending {
      :published => race.publish()
      :deleted => race.sol.send(Server.desk.delete(race.id, seen_desk(race.sol, race.id)))
      :removed =>
        race.sol.send(Server.candidates.remove(race.id, seen_candidate(race.sol, race.id, "ana")))
    }

    wait(2s)
    later = if is_away { race.ana.open_tab("/elections/{race.id}/reply") } else { copy tab }
    expect later.screen().contains("Half a thought")
  })
}

type Closing = escape | reload | cancel

test "only Cancel throws away what a secretary has typed in a dialog" with scenarios, test_tabs {
  opener = each("New election", "Edit details")
  closing = Closing.all[each(0..3)]
  play(() => {
    race = board.drafted()
    tab = race.sol.open_tab(
      if opener == "New election" { "/" } else { "/elections/{race.id}/desk" }
    )
    tab.click(opener)
    tab.type("Introduction", "Half a thought")
    wait(2s)
    match closing {
      :escape => tab.press("escape")
      :reload => tab.reload()
      :cancel => tab.click("Cancel")
    }

    tab.click(opener)
    expect tab.value("Introduction") == if closing == :cancel { "" } else { "Half a thought" }
  })
}

test "an election's details aren't offered again once they're saved" with scenarios, test_tabs {
  play(() => {
    tab = signed_in("admin").open_tab("/")
    tab.click("New election")
    tab.type("Title", "Board")
    tab.click("Create draft")
    tab.click("Edit details")
    tab.type("Title", "Council")
    tab.click("Save")
    expect not tab.screen().contains("hasn't been saved")
    tab.visit("/")
    tab.click("New election")
    expect tab.value("Title") == "" and not tab.screen().contains("hasn't been saved")
  })
}
