// Opening fixes the statements and offices for good, so it warns of any that are typed but unsaved.
import test_tabs { BrowserTab, css }
import server/scenarios
import ../share/details { Details }
import ./board { with_offices }
import ./desk
import ./elections
import ./forms { Form, Whence, leave, type_in }
import ./main { play }
import ./replies

const usual = "Open this election to the candidates?"
const warning = "What you typed for a statement or an office is unsaved, and will be left out."

// Presses "Open to candidates", and says whether its question begins with the warning.
fn is_warned(tab: BrowserTab) -> Bool {
  tab.click("Open to candidates")
  has_warning(tab)
}

fn has_warning(tab: BrowserTab) -> Bool {
  question = tab.texts(css("dialog")).join(" ")
  expect question.starts_with(usual) or question.starts_with("{warning} {usual}")
  question.starts_with(warning)
}

fn decline(tab: BrowserTab) { tab.click(css("dialog button", text: "Cancel")) }

test "opening warns of a correction until it's saved" with scenarios, test_tabs {
  play(() => {
    race = board.drafted()
    tab = race.sol.open_tab("/elections/{race.id}/desk")
    tab.click("Edit “Dues should rise.”")
    tab.type("Statement", "Dues should not rise.")
    expect is_warned(tab)
    decline(tab)
    expect tab.value("Statement") == "Dues should not rise."
    tab.reload()
    expect is_warned(tab)
    decline(tab)

    tab.click("Edit “Dues should rise.”")
    tab.click("Save")
    expect not is_warned(tab)
    tab.click("Open")
    expect race.client(:ana).send(Server.replies.mine(race.id)).questions[0].statement.wording.text
      == "Dues should not rise."
  })
}

test "opening after the warning uses only what's saved" with scenarios, test_tabs {
  is_office = each(false, true)
  play(() => {
    race = board.drafted(with_offices)
    tab = race.sol.open_tab("/elections/{race.id}/desk")
    if is_office {
      tab.click("Edit the office “Fiscal council”")
      tab.type("Seats", "3")
    } else {
      tab.type("New statement", "Meetings should be online.")
    }

    expect is_warned(tab)
    tab.click("Open")
    opened = race.sol.send(Server.desk.get(race.id))
    expect opened.stage == :collecting and opened.statements.size == 4
    expect opened.offices.map(it => it.terms.seats) == [1, 1, 2]
  })
}

test "opening doesn't warn of a canceled edit, unsent details or another draft's typing"
    with scenarios, test_tabs {
  play(() => {
    race = board.drafted()
    other = race.sol.send(Server.desk.create(Details { title: "Council 2027" }))
    tab = race.sol.open_tab("/elections/{other}/desk")
    tab.type("New statement", "Meetings should be online.")
    tab.visit("/elections/{race.id}/desk")
    tab.click("Edit “Dues should rise.”")
    tab.type("Statement", "Dues should not rise.")
    tab.click("Cancel")
    tab.click("Edit details")
    tab.type("Introduction", "Half a thought")
    tab.press("escape")
    expect not is_warned(tab)
  })
}

// Whether opening fixes what the form is for. It's none for the forms that only come afterward.
table is_fixed(kind: Form) -> Bool? {
  :new_statement or :rewording or :new_office or :office => true
  :new_election or :details or :invitation               => false
  :reply or :pitch                                       => none
}

test "opening warns of just the typing that it would leave out, wherever that was begun"
    with scenarios, test_tabs {
  set_time_limit(3m)
  (kind, whence) = (each(Form.all), each(Whence.all))
  expected = is_fixed(kind) else return
  play(() => {
    (sol, first) = type_in(kind)
    address: Text = "/elections/{sol.send(Server.elections.list())[0].id}/desk"
    tab = leave(kind, whence, sol, first, address)
    if tab.address() != address { tab.visit(address) }
    expect is_warned(tab) == expected
  })
}

test "opening asks again if another tab began typing behind its question"
    with scenarios, test_tabs {
  // The second is the same screen, but its drafts are kept apart.
  section = each("desk", "desk/")
  play(() => {
    race = board.drafted()
    tab = race.sol.open_tab("/elections/{race.id}/desk")
    expect not is_warned(tab)
    race.sol.open_tab("/elections/{race.id}/" + section).type("Topic (optional)", "Money")
    tab.click("Open")
    expect race.sol.send(Server.desk.get(race.id)).stage == :draft
    expect has_warning(tab)
    tab.click("Open")
    expect race.sol.send(Server.desk.get(race.id)).stage == :collecting
  })
}
