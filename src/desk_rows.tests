// What a statement's row on the desk and an office's have in common.
import calls { Edit }
import test_tabs { BrowserTab, css, wait }
import server/scenarios
import ../share/office { Terms }
import ../share/questionnaire { Wording }
import ./board { Plan, Race, with_offices }
import ./desk
import ./main { play }
import ./offices
import ./statements

table Row   | editor: Str                | remover: Str                 | field: Str {
  statement | "Edit “Dues should rise.”" | "Remove “Dues should rise.”" | "Statement"
  office    | "Edit the office “Chair”"  | "Remove the office “Chair”"  | "Name"
}

// A draft with one row of each kind, and Sol's tab on its desk.
fn open_desk() -> (Race, BrowserTab) {
  race = board.drafted(Plan { posts: [:chair], statements: [board.dues] })
  (race, race.sol.open_tab("/elections/{race.id}/desk"))
}

fn saved(race: Race, row: Row) -> List<Text> {
  shown = race.sol.send(Server.desk.get(race.id))
  match row {
    :statement => shown.statements.map(it => it.wording.text)
    :office => shown.offices.map(it => it.terms.name)
  }
}

// Changes the row to "Theirs" on another device, and waits for the tab to hear of it.
fn change_elsewhere(race: Race, row: Row) {
  (statement, office) = (race.statements[0], race.offices[0])
  match row {
    :statement => {
      change = Edit.of(statement.wording, Wording { text: "Theirs" })
      _ = race.sol.send(Server.statements.reword(race.id, statement.id, change))
    }
    :office => {
      change = Edit.of(office.terms, Terms { name: "Theirs" })
      _ = race.sol.send(Server.offices.update(race.id, office.id, change))
    }
  }

  wait(3s)
}

test "each removal asks first, and Cancel or Escape removes nothing" with scenarios, test_tabs {
  play(() => {
    race = board.drafted(with_offices)
    before = race.sol.send(Server.desk.get(race.id))
    tab = race.sol.open_tab("/elections/{race.id}/desk")
    for (button, question) in [
      (Text("Remove “{board.dues}”"), Text("Remove this statement? {board.dues}")),
      (Text("Remove the office “Treasurer”"), Text("Remove this office? Treasurer")),
    ] {
      tab.click(button)
      expect tab.texts(css("dialog")) == ["{question} Cancel Remove"]
      tab.click("Cancel")
    }

    tab.click("Remove ana (ana@example.com)")
    expect tab.is_visible("Remove ana (ana@example.com) from this election?")
    tab.press("escape")
    expect tab.count(css("dialog")) == 0 and race.sol.send(Server.desk.get(race.id)) == before
  })
}

test "a row that changes behind the question isn't removed" with scenarios, test_tabs {
  row = each(Row.all)
  play(() => {
    (race, tab) = open_desk()
    tab.click(row.remover)
    change_elsewhere(race, row)
    tab.click("Remove")
    expect tab.has_text(css("body"), "has changed since") and saved(race, row) == ["Theirs"]
  })
}

test "a row's editor doesn't save over a change that was made meanwhile" with scenarios, test_tabs {
  row = each(Row.all)
  play(() => {
    (race, tab) = open_desk()
    tab.click(row.editor)
    tab.type(row.field, "Mine")
    change_elsewhere(race, row)
    tab.click("Save")
    expect tab.value(row.field) == "Mine" and saved(race, row) == ["Theirs"]
  })
}

test "a row's edit isn't offered again, if its reply is lost and the page is reloaded"
    with scenarios, test_tabs {
  row = each(Row.all)
  play(() => {
    (race, tab) = open_desk()
    tab.click(row.editor)
    tab.type(row.field, "Mine")
    tab.set_network(:lost_reply(1))
    tab.click("Save")
    tab.reload()
    wait(1m)
    expect tab.is_visible("The form that you sent before this page loaded was saved.")
    expect saved(race, row) == ["Mine"] and not tab.screen().contains("hasn't been saved")
  })
}
