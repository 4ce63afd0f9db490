import calls { Edit }
import test_tabs { css, wait }
import server/scenarios { checkpoint }
import ../share/details { Details }
import ./account { signed_in }
import ./board { Race, seen_candidate }
import ./desk
import ./main { play }
import ./old_data { play_on_old_data }
import ./people { id_of, invited }
import ./replies

test "a secretary finds candidates by name, and removes one" with scenarios, test_tabs {
  play(() => {
    (sol, _) = invited("sol", :secretary)
    for name in ["caio", "ana", "bia"] { _ = invited(name) }
    id = sol.send(Server.desk.create(Details { title: "Board 2027" }))
    tab = sol.open_tab("/elections/{id}/desk")
    for name in ["caio", "ana", "bia"] {
      tab.type("Add a candidate", "{name}@")
      tab.press("enter")
    }

    expect tab.texts(css(".standing strong")) == ["ana", "bia", "caio"]
    tab.type("Add a candidate", "example")
    expect tab.texts(css("[role=option]")) == [
      "Admin admin@example.com An admin has to make them a member first.",
      "sol sol@example.com An admin has to make them a member first.",
    ]
    tab.press("escape")
    tab.click("Remove bia (bia@example.com)")
    tab.click("Remove")
    expect tab.texts(css(".standing strong")) == ["ana", "caio"]
  })
}

test "a secretary who looks for another is told what has to happen first"
    with scenarios, test_tabs {
  play(() => {
    (race, (_, sam)) = (board.drafted(), invited("sam", :secretary))
    tab = race.sol.open_tab("/elections/{race.id}/desk")
    tab.type("Add a candidate", "sam")
    expect tab.is_visible("An admin has to make them a member first.")
    tab.press("enter")
    expect tab.texts(css(".standing strong")) == ["ana", "bia", "caio"]

    signed_in("admin").send(Server.people.set_role(sam, :member))
    wait(2s)
    tab.type("Add a candidate", "sam@")
    expect tab.texts(css("[role=option]")) == ["sam sam@example.com"]
    tab.press("enter")
    expect tab.texts(css(".standing strong")) == ["ana", "bia", "caio", "sam"]
  })
}

test "what has to happen first fits on a phone, in Portuguese too" with scenarios, test_tabs {
  play(() => {
    race = board.drafted()
    tab = race.sol.open_tab("/elections/{race.id}/desk?lang=pt")
    tab.resize(390, 800)
    tab.type("Adicionar candidatura", "admin")
    expect tab.has_text(css("[role=option]"), "mudar a função dessa pessoa para Membro.")
    expect not tab.overflows_horizontally(css("[role=listbox]"))
  })
}

test "a candidate is listed once, and needs an account that works" with scenarios {
  play(() => {
    (admin, (_, ana), (_, bia)) = (signed_in("admin"), invited("ana"), invited("bia"))
    id = admin.send(Server.desk.create(Details { title: "Board 2027" }))
    for _ in 0..2 { admin.send(Server.candidates.add(id, ana)) }
    admin.send(Server.people.set_disabled(bia, true))
    expect admin.send(Server.candidates.add(id, bia)) fails e
      and e.message == "That person's account is disabled."
    expect admin.send(Server.candidates.add(id, "nobody")) fails e
      and e.message == "That person has no account."
    expect admin.send(Server.desk.get(id)).candidates.map(it => it.name) == ["ana"]
  })
}

test "nobody runs an election that they're standing in" with scenarios, test_tabs {
  play_on_old_data(race => {
    (id, sol, sam) = (race.id, race.sol, signed_in("sam"))
    expect sol.send(Server.candidates.add(id, id_of(sol, "sol"))) fails e and e.kind is :forbidden

    expect sam.send(Server.desk.get(id)) fails e and e.kind is :forbidden
    race.open()
    tab = sam.open_tab("/elections/{id}")
    expect tab.is_visible("Your candidacy") and not tab.is_visible("Secretary's desk")
    expect sam.send(Server.desk.get(id)) fails e and e.kind is :forbidden
    expect sam.send(Server.candidates.remove(id, seen_candidate(sol, id, "sam"))) fails e
      and e.message == "You're standing in this election, so another secretary has to run it."
  })
}

test "a candidate's invitation can't be withdrawn from under them" with scenarios {
  play(() => {
    admin = signed_in("admin")
    admin.send(Server.people.invite("ana", "ana@example.com", :member))
    ana = id_of(admin, "ana")
    id = admin.send(Server.desk.create(Details { title: "Board 2027" }))
    admin.send(Server.candidates.add(id, ana))
    expect admin.send(Server.people.withdraw(ana)) fails e and e.message.contains("candidate")
    admin.send(Server.candidates.remove(id, seen_candidate(admin, id, "ana")))
    admin.send(Server.people.withdraw(ana))
  })
}

// Adds a second candidate who is called "ana", as happens if she's invited at another address.
fn add_namesake(race: Race) {
  race.sol.send(Server.people.invite("ana", "other@example.com", :member))
  race.sol.send(Server.candidates.add(race.id, id_of(race.sol, "other")))
}

test "the secretary can tell which of two namesakes they're removing" with scenarios, test_tabs {
  play(() => {
    race = board.opened()
    add_namesake(race)
    tab = race.sol.open_tab("/elections/{race.id}/desk")
    expect tab.texts(css(".standing li"))[..2] == [
      "a ana ana@example.com 0 of 4 answered",
      "a ana other@example.com Invitation not accepted 0 of 4 answered",
    ]
    tab.click("Remove ana (other@example.com)")
    expect tab.is_visible("Remove ana (other@example.com) from this election?")
    tab.click("Remove")
    expect race.sol.send(Server.desk.get(race.id)).candidates.map(it => it.id)
      == ["ana", "bia", "caio"].map(name => id_of(race.sol, name))
  })
}

test "no two of a secretary's controls read alike, if people share a name"
    with scenarios, test_tabs {
  is_open = each(false, true)
  is_desk = each(false, true)
  play(() => {
    race = if is_open { board.opened() } else { board.drafted() }
    add_namesake(race)
    tab = race.sol.open_tab(if is_desk { "/elections/{race.id}/desk" } else { "/people" })

    // A screen's text has each button's and link's label in square brackets.
    labels = tab.screen().split('[').list()[1..].map(it => Text(it.cut(']').0))
    expect labels.count(it => it.contains("ana")) > 0
    expect labels.filter(label => labels.count(it => it == label) > 1) == []
  })
}

test "a candidate who is removed and added again starts afresh" with scenarios, test_tabs {
  play(() => {
    race = board.opened()
    _ = race.client(:ana).send(race.replying(0, :agree, "We need the money."))
    _ = race.client(:ana)
      .send(Server.replies.write_pitch(race.id, Edit.of("", "I pack for Debian.")))
    wait(1m)
    since = checkpoint()
    race.sol.send(Server.candidates.remove(race.id, seen_candidate(race.sol, race.id, "ana")))
    race.sol.send(Server.candidates.add(race.id, id_of(race.sol, "ana")))
    wait(1m)
    expect since.outgoing_calls("MAIL ana@example.com").size == 1
    expect race.client(:ana).send(Server.replies.mine(race.id)).pitch == ""
    tab = race.sol.open_tab("/elections/{race.id}/desk")
    expect tab.has_text(css(".standing li", showing: "ana@"), "0 of 4 answered")
  })
}
