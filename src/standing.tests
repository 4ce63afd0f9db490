// Which office each candidate stands for.
import calls { Seen }
import tasks
import test_tabs { BrowserTab, css, wait }
import server/scenarios
import ../share/details { Details }
import ../share/office { Terms }
import ./board { refusal, seen_desk, with_offices }
import ./candidates
import ./desk
import ./main { play }
import ./offices
import ./people { id_of, invited }

// Each office's heading, followed by its candidates.
fn groups(tab: BrowserTab) -> List<Text> { tab.texts(css(".office :is(h2, h3, strong, .nobody)")) }

const nobody = "Nobody is standing for this office."

test "a secretary chooses an office as they add a candidate, and can move them"
    with scenarios, test_tabs {
  play(() => {
    race = board.drafted(with_offices)
    _ = invited("fabi")
    tab = race.sol.open_tab("/elections/{race.id}/desk")
    tab.type("Add a candidate", "fabi")
    tab.press("enter")
    expect tab.is_visible("Which office does fabi (fabi@example.com) stand for?")
    tab.click(css("dialog button", text: "President 1 seat"))
    expect groups(tab) == [
      "President 1 seat", "ana", "bia", "fabi",
      "Treasurer 1 seat", nobody,
      "Fiscal council 2 seats", "caio", "davi", "eva",
    ]

    tab.click("Choose an office for bia (bia@example.com)")
    expect tab.is_disabled(css("dialog button", text: "President 1 seat"))
    tab.click(css("dialog button", text: "Treasurer 1 seat"))
    expect groups(tab)[..5] == ["President 1 seat", "ana", "fabi", "Treasurer 1 seat", "bia"]
    expect tab.count(css("dialog")) == 0
  })
}

test "someone who was added before any office holds up the opening until they have one"
    with scenarios, test_tabs {
  play(() => {
    race = board.drafted()
    race.sol.send(Server.offices.add(race.id, Terms { name: "President" }))
    tab = race.sol.open_tab("/elections/{race.id}/desk")
    expect groups(tab) == ["No office yet", "ana", "bia", "caio", "President 1 seat", nobody]
    expect groups(race.sol.open_tab("/elections/{race.id}")) == groups(tab)
    for name in ["caio", "ana", "bia"] {
      expect refusal(race.sol, Server.desk.open(race.id, seen_desk(race.sol, race.id)))
        == "Choose an office for {name} first."
      tab.click("Choose an office for {name} ({name}@example.com)")
      tab.click(css("dialog button", text: "President 1 seat"))
    }

    expect groups(tab) == ["President 1 seat", "ana", "bia", "caio"]
    president = copy race.sol.send(Server.desk.get(race.id)).offices[0]
    expect refusal(race.sol, Server.offices.remove(race.id, Seen.of(president)))
      == "This office can't be removed while caio is standing for it."
    race.open()
  })
}

test "a candidate has exactly one of the election's own offices" with scenarios {
  play(() => {
    (race, (_, fabi)) = (board.drafted(with_offices), invited("fabi"))
    (id, sol, ana) = (race.id, race.sol, id_of(race.sol, "ana"))
    (president, treasurer) = (race.office_id(:president), race.office_id(:treasurer))
    gone = "That office has been removed."
    expect refusal(sol, Server.candidates.add(id, fabi)) == "Choose an office for fabi first."
    expect refusal(sol, Server.candidates.add(id, fabi, office_id: "other")) == gone
    expect refusal(sol, Server.candidates.move(id, ana, "other")) == gone
    expect refusal(sol, Server.candidates.move(id, fabi, president))
      == "That person isn't a candidate in this election."
    expect refusal(sol, Server.candidates.add(id, ana, office_id: treasurer))
      == "They're already a candidate. To change their office, move them."
    sol.send(Server.candidates.add(id, ana, office_id: president))
    expect sol.send(Server.desk.get(id)).candidates.size == 5

    plain = sol.send(Server.desk.create(Details { title: "No offices" }))
    expect refusal(sol, Server.candidates.add(plain, fabi, office_id: president)) == gone
  })
}

test "the overview groups the candidates by office, in the secretary's order"
    with scenarios, test_tabs {
  play(() => {
    race = board.drafted(with_offices)
    race.sol.send(Server.offices.move(race.id, race.office_id(:president), none))
    race.open()
    expect groups(invited("mel").0.open_tab("/elections/{race.id}")) == [
      "Treasurer 1 seat", nobody,
      "Fiscal council 2 seats", "caio", "davi", "eva",
      "President 1 seat", "ana", "bia",
    ]
  })
}

test "nobody is moved after publication" with scenarios, test_tabs {
  play(() => {
    race = board.opened(with_offices)
    race.publish()
    expect refusal(race.sol, race.moving(:caio, :president))
      == "The replies have been published, so the candidates can't be changed."
    tab = race.sol.open_tab("/elections/{race.id}/desk")
    expect groups(tab).size == 9 and tab.count(css(".standing button")) == 0
  })
}

test "the question before publishing names who is behind, and each empty office"
    with scenarios, test_tabs {
  play(() => {
    race = board.answered(with_offices)
    tab = race.sol.open_tab("/elections/{race.id}/desk")
    tab.click("Publish the replies")
    expect tab.has_text(
      css("dialog"),
      "Some statements still have no answer from bia. Nobody is standing for Treasurer. Every",
    )
    tab.click("Publish")
    expect tab.is_visible("Replies published")
  })
}

test "an open question doesn't publish after a move, even one that was undone"
    with scenarios, test_tabs {
  (is_undone, is_heard) = (each(false, true), each(false, true))
  play(() => {
    race = board.answered(with_offices)
    seen = seen_desk(race.sol, race.id)
    tab = race.sol.open_tab("/elections/{race.id}/desk")
    tab.click("Publish the replies")

    // Treasurer is asked the same statements, so his count doesn't change.
    race.sol.send(race.moving(:caio, :treasurer))
    if is_undone { race.sol.send(race.moving(:caio, :council)) }
    if is_heard { wait(5s) }
    tab.click("Publish")
    expect tab.has_text(css("body"), "has changed since")
    expect refusal(race.sol, Server.desk.publish(race.id, seen)).contains("changed")
    expect race.sol.send(Server.desk.get(race.id)).stage == :collecting
  })
}

test "of a move and a publication that race, just one goes through" with scenarios {
  set_time_limit(2m)
  play(() => {
    race = board.opened(with_offices)
    publishing = Server.desk.publish(race.id, seen_desk(race.sol, race.id))
    sent = [race.moving(:caio, :president), publishing].map(it => race.sol.new_call(it))
    statuses = simulate(only: [], () => { tasks.map_index(2, i => sent[i].send().status()) })

    expect statuses.count(it => it == 200) == 1 and statuses.all(it => it < 500)
    after = race.sol.send(Server.desk.get(race.id))
    expect (after.candidates[2].office_id == race.office_id(:president)) == (statuses[0] == 200)
    expect (after.stage == :published) == (statuses[1] == 200)
  })
}
