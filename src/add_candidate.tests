// "Add a candidate": who may be added, and whom it offers for what's typed.
import test_tabs { BrowserTab, css, wait }
import server/scenarios { checkpoint }
import ./account { signed_in }
import ./board { Race, creating, refusal, with_offices }
import ./candidates { groups, nobody }
import ./desk
import ./main { play }
import ./people { id_of, invited }

// ## Who may be added

test "a secretary finds candidates by name, and removes one" with scenarios, test_tabs {
  play(() => {
    (sol, _) = invited("sol", :secretary)
    for name in ["caio", "ana", "bia"] { _ = invited(name) }
    id = sol.send(creating("Board 2027"))
    tab = sol.open_tab("/elections/{id}/desk")
    for name in ["caio", "ana", "bia"] {
      tab.type("Add a candidate", "{name}@")
      tab.press("enter")
    }

    expect tab.texts(css(".standing strong")) == ["ana", "bia", "caio"]
    tab.type("Add a candidate", "example")
    expect tab.texts(css("[role=option]")) == [
      "Admin admin@example.com An admin has to make them a member first.",
      "sol sol@example.com An admin has to make them a member first.",
    ]
    tab.press("escape")
    tab.click("Remove bia (bia@example.com)")
    tab.click("Remove")
    expect tab.texts(css(".standing strong")) == ["ana", "caio"]
  })
}

test "a candidate is listed once, and needs an account that works" with scenarios {
  play(() => {
    (admin, (_, ana), (_, bia)) = (signed_in("admin"), invited("ana"), invited("bia"))
    id = admin.send(creating("Board 2027"))
    for _ in 0..2 { admin.send(Server.candidates.add(id, ana)) }
    admin.send(Server.people.set_disabled(bia, true))
    expect admin.send(Server.candidates.add(id, bia)) fails e
      and e.message == "That person's account is disabled."
    expect admin.send(Server.candidates.add(id, "nobody")) fails e
      and e.message == "That person has no account."
    expect admin.send(Server.desk.get(id)).candidates.map(it => it.name) == ["ana"]
  })
}

test "a secretary chooses an office as they add a candidate, and can move them"
    with scenarios, test_tabs {
  play(() => {
    race = board.drafted(with_offices)
    _ = invited("fabi")
    tab = race.sol.open_tab("/elections/{race.id}/desk")
    tab.type("Add a candidate", "fabi")
    tab.press("enter")
    expect tab.is_visible("Which office does fabi (fabi@example.com) stand for?")
    tab.click(css("dialog button", text: "President 1 seat"))
    expect groups(tab) == [
      "President 1 seat", "ana", "bia", "fabi",
      "Treasurer 1 seat", nobody,
      "Fiscal council 2 seats", "caio", "davi", "eva",
    ]

    tab.click("Choose an office for bia (bia@example.com)")
    expect tab.is_disabled(css("dialog button", text: "President 1 seat"))
    tab.click(css("dialog button", text: "Treasurer 1 seat"))
    expect groups(tab)[..5] == ["President 1 seat", "ana", "fabi", "Treasurer 1 seat", "bia"]
    expect tab.count(css("dialog")) == 0
  })
}

test "a candidate has exactly one of the election's own offices" with scenarios {
  play(() => {
    (race, (_, fabi)) = (board.drafted(with_offices), invited("fabi"))
    (id, sol, ana) = (race.id, race.sol, id_of(race.sol, "ana"))
    (president, treasurer) = (race.office_id(:president), race.office_id(:treasurer))
    gone = "That office has been removed."
    expect refusal(sol, Server.candidates.add(id, fabi)) == "Choose an office for fabi first."
    expect refusal(sol, Server.candidates.add(id, fabi, office_id: "other")) == gone
    expect refusal(sol, Server.candidates.move(id, ana, "other")) == gone
    expect refusal(sol, Server.candidates.move(id, fabi, president))
      == "That person isn't a candidate in this election."
    expect refusal(sol, Server.candidates.add(id, ana, office_id: treasurer))
      == "They're already a candidate. To change their office, move them."
    sol.send(Server.candidates.add(id, ana, office_id: president))
    expect sol.send(Server.desk.get(id)).candidates.size == 5

    plain = sol.send(creating("No offices"))
    expect refusal(sol, Server.candidates.add(plain, fabi, office_id: president)) == gone
  })
}

test "a secretary who looks for another is told what has to happen first"
    with scenarios, test_tabs {
  play(() => {
    (race, (_, sam)) = (board.drafted(), invited("sam", :secretary))
    tab = race.sol.open_tab("/elections/{race.id}/desk")
    tab.type("Add a candidate", "sam")
    expect tab.is_visible("An admin has to make them a member first.")
    tab.press("enter")
    expect tab.texts(css(".standing strong")) == ["ana", "bia", "caio"]

    signed_in("admin").send(Server.people.set_role(sam, :member))
    wait(2s)
    tab.type("Add a candidate", "sam@")
    expect tab.texts(css("[role=option]")) == ["sam sam@example.com"]
    tab.press("enter")
    expect tab.texts(css(".standing strong")) == ["ana", "bia", "caio", "sam"]
  })
}

test "what has to happen first fits on a phone, in Portuguese too" with scenarios, test_tabs {
  play(() => {
    race = board.drafted()
    tab = race.sol.open_tab("/elections/{race.id}/desk?lang=pt")
    tab.resize(390, 800)
    tab.type("Adicionar candidatura", "admin")
    expect tab.has_text(css("[role=option]"), "mudar a função dessa pessoa para Membro.")
    expect not tab.overflows_horizontally(css("[role=listbox]"))
  })
}

// ## Whom the search offers

// Iana's name and address are the end of each of the others'.
const names: [Str] = [
  "Mariana", "Juliana", "Luciana", "Fabiana", "Tatiana", "Adriana", "Diana", "Eliana", "Iana",
]

// An open election, after those people have got accounts in that order.
fn among_ianas() -> Race {
  race = board.opened()
  for name in names {
    race.sol.send(Server.people.invite(name, "{name.lower_ascii()}@example.com", :member))
  }

  wait(1m)  // for the invitations to be mailed
  race
}

fn desk_with(race: Race, typed: Str) -> BrowserTab {
  tab = race.sol.open_tab("/elections/{race.id}/desk")
  tab.type("Add a candidate", typed)
  tab
}

fn offered(tab: BrowserTab) -> List<Text> { tab.texts(css("[role=option]")) }

// Presses Enter, and returns who is then standing, and who was mailed.
fn enter(race: Race, tab: BrowserTab) -> (List<Text>, List<Text>) {
  since = checkpoint()
  tab.press("enter")
  wait(1m)
  mailed = names.filter(name => not since.outgoing_calls("MAIL {name.lower_ascii()}@").is_empty())
  (
    race.sol.send(Server.desk.get(race.id)).candidates.map(it => it.name),
    mailed.map(it => Text(it)),
  )
}

test "a whole address adds its owner, and nobody else" with scenarios, test_tabs {
  typed = each("iana@example.com", "IANA@example.com", " iana@example.com\u{a0}")
  play(() => {
    race = among_ianas()
    tab = desk_with(race, typed)
    expect offered(tab) == ["Iana iana@example.com"]
    expect enter(race, tab) == (["ana", "bia", "caio", "Iana"], ["Iana"])
  })
}

type Obstacle = standing | disabled | secretary

test "a whole address adds nobody if its owner can't be added" with scenarios, test_tabs {
  obstacle = each(Obstacle.all)
  play(() => {
    (race, admin) = (among_ianas(), signed_in("admin"))
    iana = id_of(admin, "iana")
    match obstacle {
      :standing => admin.send(Server.candidates.add(race.id, iana))
      :disabled => admin.send(Server.people.set_disabled(iana, true))
      :secretary => admin.send(Server.people.set_role(iana, :secretary))
    }

    wait(1m)
    before = race.sol.send(Server.desk.get(race.id)).candidates.map(it => it.name)
    tab = desk_with(race, "iana@example.com")
    expect offered(tab)
      == if obstacle == :secretary {
        ["Iana iana@example.com An admin has to make them a member first."]
      } else {
        []
      }

    expect enter(race, tab) == (before, [])
  })
}

const cut_short = "Only 8 of the 9 people who match are shown. Type more to narrow the list."

test "a whole name comes first, and the list says if it's cut short" with scenarios, test_tabs {
  typed = each("Iana", " IANA ")
  play(() => {
    race = among_ianas()
    tab = desk_with(race, typed)
    expect offered(tab).map(it => Text(it.cut(' ').0))
      == ["Iana", "Mariana", "Juliana", "Luciana", "Fabiana", "Tatiana", "Adriana", "Diana"]
    expect tab.has_text(css("[role=listbox]"), cut_short)
    expect enter(race, tab) == (["ana", "bia", "caio", "Iana"], ["Iana"])

    // Now just eight match.
    tab.type("Add a candidate", typed)
    expect offered(tab).size == 8 and not tab.screen().contains("who match")
  })
}

test "a secretary is listed last, even by their whole name" with scenarios, test_tabs {
  play(() => {
    (race, _, _) = (board.opened(), invited("iana", :secretary), invited("diana"))
    expect offered(desk_with(race, "iana")) == [
      "diana diana@example.com",
      "iana iana@example.com An admin has to make them a member first.",
    ]
  })
}
