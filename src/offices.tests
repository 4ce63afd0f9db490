import test_tabs { css }
import server/scenarios { TestClient }
import ../share/details { Details }
import ../share/questionnaire { Wording }
import ./account { signed_in }
import ./board { refusal, seen_desk }
import ./desk
import ./main { play }
import ./statements

fn offices_in(secretary: TestClient, id: Str) -> List<Text> {
  secretary.send(Server.desk.get(id)).offices.map(it => "{it.terms.name} {it.terms.seats}")
}

// Returns a new draft's id, and its offices.
fn draft_with(secretary: TestClient, names: [Literal]) -> (Text, List<Office>) {
  id = secretary.send(Server.desk.create(Details { title: "Board 2027" }))
  for name in names { secretary.send(Server.offices.add(id, Terms { name })) }
  (id, secretary.send(Server.desk.get(id)).offices)
}

test "a secretary adds, edits, reorders and removes offices" with scenarios, test_tabs {
  play(() => {
    sol = signed_in("admin")
    (id, _) = draft_with(sol, ["Chair", "Treasurer"])
    tab = sol.open_tab("/elections/{id}/desk")
    tab.click("Add an office")
    tab.type("Name", "Fiscal council")
    tab.type("Seats", "20")
    tab.click("Add office")
    tab.click("Edit the office “Chair”")
    tab.type("Name", "President")
    tab.click("Save")
    tab.focus("Move Fiscal council")
    for key in ["space", "up", "up", "space"] { tab.press(key) }
    expect tab.texts(css(".office-row .office-title"))
      == ["Fiscal council 20 seats", "President 1 seat", "Treasurer 1 seat"]

    tab.click("Remove the office “Treasurer”")
    tab.click("Remove")
    expect offices_in(sol, id) == ["Fiscal council 20", "President 1"]
    tab.click("Add an office")
    expect tab.value("Name") == "" and tab.value("Seats") == "1"
  })
}

test "an office needs a name of its own, and 1 to 20 seats" with scenarios, test_tabs {
  play(() => {
    sol = signed_in("admin")
    (id, _) = draft_with(sol, ["President", "Comunicação"])
    tab = sol.open_tab("/elections/{id}/desk")
    tab.click("Add an office")
    for (name, seats, problem) in [
      (Text(" president "), "1", "Another office already has that name."),
      (Text("COMUNICAÇÃO"), "1", "Another office already has that name."),
      (Text("  "), "1", "Enter a name of up to 60 characters."),
      ("é".repeat(61), "1", "Enter a name of up to 60 characters."),
      (Text("Treasurer"), "0", "An office has 1 to 20 seats."),
      (Text("Treasurer"), "21", "An office has 1 to 20 seats."),
    ] {
      tab.type("Name", name)
      tab.type("Seats", seats)
      tab.click("Add office")
      expect tab.texts(css(".field-error")) == [problem]
    }

    tab.type("Name", "é".repeat(60))
    tab.type("Seats", "1")
    tab.click("Add office")
    expect offices_in(sol, id) == ["President 1", "Comunicação 1", "{"é".repeat(60)} 1"]
  })
}

test "an office can't be renamed to another's name, but can keep its own" with scenarios {
  play(() => {
    sol = signed_in("admin")
    (id, [first, _]) = draft_with(sol, ["President", "Treasurer"]) else panic("two were added")
    taken = Edit.of(first.terms, Terms { name: "treasurer " })
    expect refusal(sol, Server.offices.update(id, first.id, taken))
      == "Another office already has that name."
    own = Edit.of(first.terms, Terms { name: "PRESIDENT", seats: 2 })
    _ = sol.send(Server.offices.update(id, first.id, own))
    expect offices_in(sol, id) == ["PRESIDENT 2", "Treasurer 1"]

    // These come from a screen that's now out of date.
    expect refusal(sol, Server.offices.remove(id, Seen.of(first))).contains("changed")
    expect refusal(sol, Server.offices.update(id, first.id, taken)).contains("changed")
    expect refusal(sol, Server.offices.move(id, first.id, "gone"))
      == "That office has been removed."
  })
}

test "the offices are fixed once the election is open" with scenarios, test_tabs {
  play(() => {
    sol = signed_in("admin")
    (id, [first, _]) = draft_with(sol, ["President", "Treasurer"]) else panic("two were added")
    sol.send(Server.statements.add(id, Wording { text: board.dues }))
    sol.send(Server.desk.open(id, seen_desk(sol, id)))

    fixed = "This election has been opened, so its offices can't be changed."
    more_seats = Edit.of(first.terms, Terms { ..first.terms, seats: 2 })
    expect refusal(sol, Server.offices.add(id, Terms { name: "Clerk" })) == fixed
    expect refusal(sol, Server.offices.update(id, first.id, more_seats)) == fixed
    expect refusal(sol, Server.offices.move(id, first.id, none)) == fixed
    expect refusal(sol, Server.offices.remove(id, Seen.of(first))) == fixed
    expect not sol.open_tab("/elections/{id}/desk").is_visible("Add an office")
  })
}
