// The desk's list of candidates, and removing one. Adding and moving have files of their own.
import calls { Edit }
import test_tabs { BrowserTab, css, wait }
import server/scenarios { checkpoint }
import ./account { signed_in }
import ./board { Race, creating, seen_candidate }
import ./desk
import ./main { play }
import ./people { id_of, invited }
import ./replies

// Each office's heading, followed by its candidates.
pub fn groups(tab: BrowserTab) -> List<Text> {
  tab.texts(css(".office :is(h2, h3, strong, .nobody)"))
}

pub const nobody = "Nobody is standing for this office."

test "a candidate's invitation can't be withdrawn from under them" with scenarios {
  play(() => {
    admin = signed_in("admin")
    admin.send(Server.people.invite("ana", "ana@example.com", :member))
    ana = id_of(admin, "ana")
    id = admin.send(creating("Board 2027"))
    admin.send(Server.candidates.add(id, ana))
    expect admin.send(Server.people.withdraw(ana)) fails e and e.message.contains("candidate")
    admin.send(Server.candidates.remove(id, seen_candidate(admin, id, "ana")))
    admin.send(Server.people.withdraw(ana))
  })
}

// Adds a second candidate who is called "ana", as happens if she's invited at another address.
fn add_namesake(race: Race) {
  race.sol.send(Server.people.invite("ana", "other@example.com", :member))
  race.sol.send(Server.candidates.add(race.id, id_of(race.sol, "other")))
}

test "the secretary can tell which of two namesakes they're removing" with scenarios, test_tabs {
  play(() => {
    race = board.opened()
    add_namesake(race)
    tab = race.sol.open_tab("/elections/{race.id}/desk")
    expect tab.texts(css(".standing li"))[..2] == [
      "a ana ana@example.com 0 of 4 answered",
      "a ana other@example.com Invitation not accepted 0 of 4 answered",
    ]
    tab.click("Remove ana (other@example.com)")
    expect tab.is_visible("Remove ana (other@example.com) from this election?")
    tab.click("Remove")
    expect race.sol.send(Server.desk.get(race.id)).candidates.map(it => it.id)
      == ["ana", "bia", "caio"].map(name => id_of(race.sol, name))
  })
}

test "no two of a secretary's controls read alike, if people share a name"
    with scenarios, test_tabs {
  is_open = each(false, true)
  is_desk = each(false, true)
  play(() => {
    race = if is_open { board.opened() } else { board.drafted() }
    add_namesake(race)
    tab = race.sol.open_tab(if is_desk { "/elections/{race.id}/desk" } else { "/people" })

    // A screen's text has each button's and link's label in square brackets.
    labels = tab.screen().split('[').list()[1..].map(it => Text(it.cut(']').0))
    expect labels.count(it => it.contains("ana")) > 0
    expect labels.filter(label => labels.count(it => it == label) > 1) == []
  })
}

test "a candidate who is removed and added again starts afresh" with scenarios, test_tabs {
  play(() => {
    race = board.opened()
    _ = race.client(:ana).send(race.replying(0, :agree, "We need the money."))
    _ = race.client(:ana)
      .send(Server.replies.write_pitch(race.id, Edit.of("", "I pack for Debian.")))
    wait(1m)
    since = checkpoint()
    race.sol.send(Server.candidates.remove(race.id, seen_candidate(race.sol, race.id, "ana")))
    race.sol.send(Server.candidates.add(race.id, id_of(race.sol, "ana")))
    wait(1m)
    expect since.outgoing_calls("MAIL ana@example.com").size == 1
    expect race.client(:ana).send(Server.replies.mine(race.id)).pitch == ""
    tab = race.sol.open_tab("/elections/{race.id}/desk")
    expect tab.has_text(css(".standing li", showing: "ana@"), "0 of 4 answered")
  })
}
