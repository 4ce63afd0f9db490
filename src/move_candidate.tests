// Giving a candidate an office, or another one. asked.tests has what that does to their replies.
import calls { Seen }
import tasks
import test_tabs { css, wait }
import server/scenarios
import ../share/office { Terms }
import ./board { refusal, seen_desk, with_offices }
import ./candidates { groups, nobody }
import ./desk
import ./main { play }
import ./offices

test "someone who was added before any office holds up the opening until they have one"
    with scenarios, test_tabs {
  play(() => {
    race = board.drafted()
    race.sol.send(Server.offices.add(race.id, Terms { name: "President" }))
    tab = race.sol.open_tab("/elections/{race.id}/desk")
    expect groups(tab) == ["No office yet", "ana", "bia", "caio", "President 1 seat", nobody]
    expect groups(race.sol.open_tab("/elections/{race.id}")) == groups(tab)
    for name in ["caio", "ana", "bia"] {
      expect refusal(race.sol, Server.desk.open(race.id, seen_desk(race.sol, race.id)))
        == "Choose an office for {name} first."
      tab.click("Choose an office for {name} ({name}@example.com)")
      tab.click(css("dialog button", text: "President 1 seat"))
    }

    expect groups(tab) == ["President 1 seat", "ana", "bia", "caio"]
    president = copy race.sol.send(Server.desk.get(race.id)).offices[0]
    expect refusal(race.sol, Server.offices.remove(race.id, Seen.of(president)))
      == "This office can't be removed while caio is standing for it."
    race.open()
  })
}

test "nobody is moved after publication" with scenarios, test_tabs {
  play(() => {
    race = board.opened(with_offices)
    race.publish()
    expect refusal(race.sol, race.moving(:caio, :president))
      == "The replies have been published, so the candidates can't be changed."
    tab = race.sol.open_tab("/elections/{race.id}/desk")
    expect groups(tab).size == 9 and tab.count(css(".standing button")) == 0
  })
}

test "an open question doesn't publish after a move, even one that was undone"
    with scenarios, test_tabs {
  (is_undone, is_heard) = (each(false, true), each(false, true))
  play(() => {
    race = board.answered(with_offices)
    seen = seen_desk(race.sol, race.id)
    tab = race.sol.open_tab("/elections/{race.id}/desk")
    tab.click("Publish the replies")

    // Treasurer is asked the same statements, so his count doesn't change.
    race.sol.send(race.moving(:caio, :treasurer))
    if is_undone { race.sol.send(race.moving(:caio, :council)) }
    if is_heard { wait(5s) }
    tab.click("Publish")
    expect tab.has_text(css("body"), "has changed since")
    expect refusal(race.sol, Server.desk.publish(race.id, seen)).contains("changed")
    expect race.sol.send(Server.desk.get(race.id)).stage == :collecting
  })
}

test "of a move and a publication that race, just one goes through" with scenarios {
  set_time_limit(2m)
  play(() => {
    race = board.opened(with_offices)
    publishing = Server.desk.publish(race.id, seen_desk(race.sol, race.id))
    sent = [race.moving(:caio, :president), publishing].map(it => race.sol.new_call(it))
    statuses = simulate(only: [], () => { tasks.map_index(2, i => sent[i].send().status()) })

    expect statuses.count(it => it == 200) == 1 and statuses.all(it => it < 500)
    after = race.sol.send(Server.desk.get(race.id))
    expect (after.candidates[2].office_id == race.office_id(:president)) == (statuses[0] == 200)
    expect (after.stage == :published) == (statuses[1] == 200)
  })
}
