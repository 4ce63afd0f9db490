import test_tabs { css, role, wait }
import server/scenarios { TestClient }
import ../share/questionnaire { Wording }
import ./board { Plan, Race, creating, refusal, seen_desk, with_offices }
import ./desk
import ./main { play }
import ./statements

fn offices_in(secretary: TestClient, id: Str) -> List<Text> {
  secretary.send(Server.desk.get(id)).offices.map(it => "{it.terms.name} {it.terms.seats}")
}

test "a secretary adds, edits, reorders and removes offices" with scenarios, test_tabs {
  play(() => {
    Race { id, sol, .. } = board.drafted(Plan { posts: [:chair, :treasurer] })
    tab = sol.open_tab("/elections/{id}/desk")
    tab.click("Add an office")
    tab.type("Name", "Fiscal council")
    tab.type("Seats", "20")
    tab.click("Add office")
    tab.click("Edit the office “Chair”")
    tab.type("Name", "President")
    tab.click("Save")
    tab.focus("Move Fiscal council")
    for key in ["space", "up", "up", "space"] { tab.press(key) }
    expect tab.texts(css(".office-row .office-title"))
      == ["Fiscal council 20 seats", "President 1 seat", "Treasurer 1 seat"]

    tab.click("Remove the office “Treasurer”")
    tab.click("Remove")
    expect offices_in(sol, id) == ["Fiscal council 20", "President 1"]
    tab.click("Add an office")
    expect tab.value("Name") == "" and tab.value("Seats") == "1"
  })
}

test "an office needs a name of its own, and 1 to 20 seats" with scenarios, test_tabs {
  play(() => {
    Race { id, sol, .. } = board.drafted(Plan { posts: [:president] })
    sol.send(Server.offices.add(id, Terms { name: "Comunicação" }))
    tab = sol.open_tab("/elections/{id}/desk")
    tab.click("Add an office")
    for (name, seats, problem) in [
      (Text(" president "), "1", "Another office already has that name."),
      (Text("COMUNICAÇÃO"), "1", "Another office already has that name."),
      (Text("  "), "1", "Enter a name of up to 60 characters."),
      ("é".repeat(61), "1", "Enter a name of up to 60 characters."),
      (Text("Treasurer"), "0", "An office has 1 to 20 seats."),
      (Text("Treasurer"), "21", "An office has 1 to 20 seats."),
    ] {
      tab.type("Name", name)
      tab.type("Seats", seats)
      tab.click("Add office")
      expect tab.texts(css(".field-error")) == [problem]
    }

    tab.type("Name", "é".repeat(60))
    tab.type("Seats", "1")
    tab.click("Add office")
    expect offices_in(sol, id) == ["President 1", "Comunicação 1", "{"é".repeat(60)} 1"]
  })
}

test "an office can't be renamed to another's name, but can keep its own" with scenarios {
  play(() => {
    race = board.drafted(Plan { posts: [:president, :treasurer] })
    (id, sol, first) = (race.id, race.sol, race.offices[0])
    taken = Edit.of(first.terms, Terms { name: "treasurer " })
    expect refusal(sol, Server.offices.update(id, first.id, taken))
      == "Another office already has that name."
    own = Edit.of(first.terms, Terms { name: "PRESIDENT", seats: 2 })
    _ = sol.send(Server.offices.update(id, first.id, own))
    expect offices_in(sol, id) == ["PRESIDENT 2", "Treasurer 1"]

    // These come from a screen that's now out of date.
    expect refusal(sol, Server.offices.remove(id, Seen.of(first))).contains("changed")
    expect refusal(sol, Server.offices.update(id, first.id, taken)).contains("changed")
    expect refusal(sol, Server.offices.move(id, first.id, "gone"))
      == "That office has been removed."
  })
}

test "the offices are fixed once the election is open" with scenarios, test_tabs {
  play(() => {
    race = board.opened(Plan { posts: [:president, :treasurer], statements: [board.dues] })
    (id, sol, first) = (race.id, race.sol, race.offices[0])
    fixed = "This election has been opened, so its offices can't be changed."
    more_seats = Edit.of(first.terms, Terms { ..first.terms, seats: 2 })
    expect refusal(sol, Server.offices.add(id, Terms { name: "Clerk" })) == fixed
    expect refusal(sol, Server.offices.update(id, first.id, more_seats)) == fixed
    expect refusal(sol, Server.offices.move(id, first.id, none)) == fixed
    expect refusal(sol, Server.offices.remove(id, Seen.of(first))) == fixed
    expect not sol.open_tab("/elections/{id}/desk").is_visible("Add an office")
  })
}

const audiences: List<Text> = [
  "For all offices",
  "For all offices",
  "For President",
  "For Treasurer and Fiscal council",
]

test "a secretary chooses whom each statement is for" with scenarios, test_tabs {
  play(() => {
    race = board.drafted(with_offices)
    tab = race.sol.open_tab("/elections/{race.id}/desk")
    expect tab.texts(css(".audience")) == audiences
    tab.type("New statement", "Audits should be yearly.")
    for name in ["Fiscal council", "President"] { tab.click(role(:checkbox, name)) }
    tab.click("Add statement")
    expect tab.texts(css(".audience"))[4] == "For President and Fiscal council"
    expect tab.count(css("input:checked")) == 0

    tab.click("Edit “{board.travel}”")
    tab.click(css(".rewording input:checked"))
    tab.click("Save")
    expect tab.texts(css(".audience"))[2] == "For all offices"
  })
}

test "an office stays while a statement names it, though it can be reordered" with scenarios {
  play(() => {
    race = board.drafted(with_offices)
    removing = Server.offices.remove(race.id, Seen.of(race.offices[1]))
    expect refusal(race.sol, removing)
      == "This office can't be removed while “{board.minutes}” is for it."
    race.sol.send(Server.offices.move(race.id, race.office_id(:president), race.offices[2].id))
    expect offices_in(race.sol, race.id) == ["Treasurer 1", "President 1", "Fiscal council 2"]
    race.sol.send(Server.offices.move(race.id, race.office_id(:treasurer), none))
    expect offices_in(race.sol, race.id) == ["President 1", "Fiscal council 2", "Treasurer 1"]

    race.sol.send(Server.statements.remove(race.id, Seen.of(race.statements[3])))
    race.sol.send(removing)
    expect offices_in(race.sol, race.id) == ["President 1", "Fiscal council 2"]
  })
}

test "a statement isn't saved for an office that was removed while it was typed"
    with scenarios, test_tabs {
  play(() => {
    race = board.drafted(Plan { posts: [:president] })
    (id, sol, only) = (race.id, race.sol, race.offices[0])
    tab = sol.open_tab("/elections/{id}/desk")
    tab.type("New statement", board.dues)
    tab.click(role(:checkbox, "President"))
    sol.send(Server.offices.remove(id, Seen.of(only)))
    wait(2s)
    tab.click("Add statement")
    expect tab.is_visible("That office has been removed.")
    tab.click("An office that has been removed")
    tab.click("Add statement")
    expect sol.send(Server.desk.get(id)).statements.map(it => it.wording)
      == [Wording { text: board.dues }]
  })
}

test "opening is refused while an office is asked nothing, and then fixes whom each is for"
    with scenarios {
  play(() => {
    race = board.drafted(Plan { posts: [:president, :treasurer] })
    (id, sol, first) = (race.id, race.sol, race.offices[0])
    sol.send(Server.statements.add(id, Wording { text: board.dues, office_ids: [first.id] }))
    expect refusal(sol, Server.desk.open(id, seen_desk(sol, id)))
      == "Write a statement for “Treasurer” first, since it's asked nothing."

    only = copy sol.send(Server.desk.get(id)).statements[0]
    for_all = Wording { text: board.dues }
    _ = sol.send(Server.statements.reword(id, only.id, Edit.of(only.wording, for_all)))
    sol.send(Server.desk.open(id, seen_desk(sol, id)))
    expect refusal(sol, Server.statements.reword(id, only.id, Edit.of(for_all, only.wording)))
      == "The statements have gone to the candidates, so they can't be changed."
  })
}

test "a copy has offices of its own, and each statement is for the same ones"
    with scenarios, test_tabs {
  play(() => {
    race = board.opened(with_offices)
    id = race.sol.send(creating("Board 2028", copy_from: race.id))
    original = offices_in(race.sol, race.id)
    expect offices_in(race.sol, id) == original
    expect race.sol.send(Server.desk.get(id)).candidates.is_empty()

    tab = race.sol.open_tab("/elections/{id}/desk")
    expect tab.texts(css(".audience")) == audiences
    tab.click("Edit the office “President”")
    tab.type("Name", "Chair")
    tab.click("Save")
    expect tab.texts(css(".audience"))[2] == "For Chair"
    expect offices_in(race.sol, race.id) == original
    tab.visit("/elections/{race.id}/statements")
    expect tab.texts(css(".audience")) == audiences
  })
}
