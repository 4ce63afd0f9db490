import calls { Edit }
import test_tabs { css }
import time
import server/scenarios { TestClient, anonymous, move_clock }
import ./account { joined }
import ./board { creating, with_offices }
import ./candidates { groups, nobody }
import ./desk
import ./main { play }
import ./offices
import ./people { invited }

test "a secretary starts a draft, which members can't see or make" with scenarios, test_tabs {
  play(() => {
    (sol, _) = invited("sol", :secretary)
    tab = sol.open_tab("/")
    expect tab.is_visible("There are no elections yet.")
    tab.click("New election")
    tab.type("Title", "Board 2027")
    tab.type("Replies due", "2027-03-10")
    tab.type("Day of the vote", "2027-03-09")
    tab.click("Create draft")
    expect tab.is_visible("The vote can't come before the replies are due.")
    tab.type("Day of the vote", "2027-03-20")
    tab.click("Create draft")
    expect tab.texts(css("h1")) == ["Board 2027"]
    expect tab.texts(css(".dates time")) == ["Mar 10, 2027", "Mar 20, 2027"]
    id = copy sol.send(Server.elections.list())[0].id

    mel = joined("mel")
    expect mel.send(Server.elections.list()).is_empty()
    expect mel.send(Server.elections.overview(id)) fails e and e.kind is :not_found
    expect not mel.open_tab("/").is_visible("New election")
    expect mel.send(creating("Mine")) fails e and e.kind is :forbidden
    expect anonymous().send(Server.elections.list()) fails e and e.kind is :signed_out
  })
}

fn prompt_for(person: TestClient) -> Text { person.open_tab("/").texts(css(".prompt p")).join("|") }

test "each person is told what there is for them to do" with scenarios, test_tabs {
  play(() => {
    (race, mel) = (board.opened(), joined("mel"))
    _ = race.client(:ana).send(race.replying(0, :agree, "Yes."))
    for index in 0..4 {
      _ = race.client(:bia).send(race.replying(index, :agree, "Yes."))
    }

    expect mel.open_tab("/").texts(css(".counts")) == ["3 candidates · 4 statements"]
    expect prompt_for(race.client(:ana)) == "You're a candidate, with 3 statements left to answer."
    expect prompt_for(race.client(:bia)).starts_with("You've answered every statement.")
    expect prompt_for(race.sol) == "Follow the candidates' progress, and publish their replies."
    expect prompt_for(mel).starts_with("You can answer once the secretary has published")

    race.publish()
    mel.send(race.doubling(0))
    expect prompt_for(mel) == "Answer 4 statements, and see which candidates come closest to you."
    mel.send(race.answering(1, :agree))
    expect prompt_for(mel) == "You've answered 1 of 4."
  })
}

test "the overview introduces the candidates, and links to their replies"
    with scenarios, test_tabs {
  play(() => {
    race = board.published()
    tab = joined("mel").open_tab("/elections/{race.id}")
    expect tab.texts(css(".candidates :is(h3, p)")) == ["ana", "I pack for Debian.", "bia", "caio"]
    tab.click("bia")
    expect tab.is_visible("bia's reason 1")
  })
}

test "the overview groups the candidates by office, in the secretary's order"
    with scenarios, test_tabs {
  play(() => {
    race = board.drafted(with_offices)
    race.sol.send(Server.offices.move(race.id, race.office_id(:president), none))
    race.open()
    expect groups(invited("mel").0.open_tab("/elections/{race.id}")) == [
      "Treasurer 1 seat", nobody,
      "Fiscal council 2 seats", "caio", "davi", "eva",
      "President 1 seat", "ana", "bia",
    ]
  })
}

test "the due date warns the secretary before it, and a candidate after" with scenarios, test_tabs {
  play(() => {
    race = board.opened()
    was = race.sol.send(Server.desk.get(race.id)).details
    due = Details { ..was, replies_due: time.Date.of(2027, 3, 1) }
    _ = race.sol.send(Server.desk.update(race.id, Edit.of(was, due)))
    for index in 0..4 {
      _ = race.client(:bia).send(race.replying(index, :agree, "Yes."))
    }

    tab = race.sol.open_tab("/elections/{race.id}/desk")
    tab.click("Publish the replies")
    expect tab.has_text(css("dialog"), "The candidates were given until Mar 1, 2027.")
    expect tab.has_text(css("dialog"), "no answer from ana and caio.")
    expect not prompt_for(race.client(:ana)).contains("overdue")
    tab.close()

    move_clock(24h)
    expect prompt_for(race.client(:ana)).contains("They're overdue")
    _ = race.client(:ana).send(race.replying(0, :agree, "Late, but it's still accepted."))
    later = race.sol.open_tab("/elections/{race.id}/desk")
    later.click("Publish the replies")
    expect not later.has_text(css("dialog"), "were given until")
  })
}
