import test_tabs { becomes_true, css, wait }
import time
import server/scenarios
import ../share/questionnaire { Wording }
import ./account { joined, signed_in }
import ./board { creating, refusal, seen_desk, with_offices }
import ./candidates
import ./elections
import ./main { play }
import ./matches
import ./people { invited }
import ./statements

test "a secretary edits the details, without undoing another's edit" with scenarios, test_tabs {
  play(() => {
    (sol, _) = invited("sol", :secretary)
    first = Details { title: "Board" }
    id = sol.send(creating(first.title))
    tab = sol.open_tab("/elections/{id}/desk")
    tab.click("Edit details")
    tab.type("Title", "Board 2027")
    tab.type("Introduction", "Three seats are open.")
    tab.click("Save")
    tab.click("Overview")
    expect tab.texts(css("h1")) == ["Board 2027"] and tab.is_visible("Three seats are open.")

    late = Server.desk.update(id, Edit.of(first, Details { title: "Council" }))
    expect sol.send(late) fails e and e.message.contains("changed")
    expect joined("mel").send(late) fails e and e.kind is :forbidden
  })
}

test "a secretary opens an election and then publishes it" with scenarios, test_tabs {
  play(() => {
    (race, mel) = (board.drafted(), joined("mel"))
    (tab, members_tab) = (race.sol.open_tab("/elections/{race.id}/desk"), mel.open_tab("/"))
    expect members_tab.is_visible("There are no elections yet.")
    tab.click("Open to candidates")
    tab.click("Open")
    expect not tab.is_visible("Add statement") and tab.count(css(".statement")) == 4
    expect becomes_true(2s, () => members_tab.is_visible("Candidates are replying"))

    wait(1s)
    tab.click("Publish the replies")
    tab.click("Publish")
    expect becomes_true(2s, () => members_tab.is_visible("Replies published"))
    expect not tab.is_visible("Add a candidate") and not tab.is_visible("Delete election")
  })
}

test "each step is refused out of turn, or with nothing to send" with scenarios {
  play(() => {
    ((sol, _), (_, ana)) = (invited("sol", :secretary), invited("ana"))
    id = sol.send(creating("Board 2027"))
    expect refusal(sol, Server.desk.open(id, seen_desk(sol, id)))
      == "Write at least one statement first."
    sol.send(Server.statements.add(id, Wording { text: "Dues should rise." }))
    expect refusal(sol, Server.desk.publish(id, seen_desk(sol, id)))
      == "Open the election to the candidates first."

    sol.send(Server.desk.open(id, seen_desk(sol, id)))
    expect refusal(sol, Server.desk.publish(id, seen_desk(sol, id)))
      == "Add at least one candidate first."
    sol.send(Server.candidates.add(id, ana))
    sol.send(Server.desk.publish(id, seen_desk(sol, id)))

    seen = seen_desk(sol, id)
    expect refusal(sol, Server.desk.open(id, seen)) == "This election has already been opened."
    expect refusal(sol, Server.desk.publish(id, seen)) == "The replies have already been published."
    expect refusal(sol, Server.desk.delete(id, seen)) == "A published election can't be deleted."
    fixed = "The replies have been published, so the candidates can't be changed."
    expect refusal(sol, Server.candidates.add(id, ana)) == fixed
    expect refusal(sol, Server.candidates.remove(id, Seen.of(seen.value.candidates[0]))) == fixed
  })
}

test "the statements are fixed once they've gone to the candidates" with scenarios {
  play(() => {
    race = board.opened()
    (id, first) = (race.id, race.statements[0])
    other = Wording { text: "Dues should fall." }
    fixed = "The statements have gone to the candidates, so they can't be changed."
    expect refusal(race.sol, Server.statements.add(id, other)) == fixed
    expect refusal(race.sol, Server.statements.remove(id, Seen.of(first))) == fixed
    expect refusal(race.sol, Server.statements.move(id, first.id, none)) == fixed
    rewording = Server.statements.reword(id, first.id, Edit.of(first.wording, other))
    expect refusal(race.sol, rewording) == fixed
  })
}

test "an election isn't opened or deleted by someone who missed a change" with scenarios {
  play(() => {
    race = board.drafted()
    seen = seen_desk(race.sol, race.id)
    signed_in("admin").send(Server.statements.add(race.id, Wording { text: "Unfinished" }))
    expect refusal(race.sol, Server.desk.open(race.id, seen)).contains("changed")
    expect refusal(race.sol, Server.desk.delete(race.id, seen)).contains("changed")
  })
}

test "the secretary is asked again if a reply arrives while they decide" with scenarios {
  play(() => {
    race = board.opened()
    seen = seen_desk(race.sol, race.id)
    _ = race.client(:ana).send(race.replying(0, :agree, "Just in time."))
    expect refusal(race.sol, Server.desk.publish(race.id, seen)).contains("changed")
    race.publish()
  })
}

test "an open question doesn't publish or remove what has changed behind it"
    with scenarios, test_tabs {
  play(() => {
    race = board.opened()
    tab = race.sol.open_tab("/elections/{race.id}/desk")
    for index, (button, accept) in [
      ("Publish the replies", "Publish"),
      ("Remove ana (ana@example.com)", "Remove"),
    ] {
      tab.click(button)
      _ = race.client(:ana).send(race.replying(index, :agree, "Just in time."))
      wait(3s)
      tab.click(accept)
      expect tab.has_text(css("body"), "has changed since")
    }

    desk = race.sol.send(Server.desk.get(race.id))
    expect desk.stage == :collecting and desk.candidates[0].reply_count == 2
  })
}

test "the question before publishing names who is behind, and each empty office"
    with scenarios, test_tabs {
  play(() => {
    race = board.answered(with_offices)
    tab = race.sol.open_tab("/elections/{race.id}/desk")
    tab.click("Publish the replies")
    expect tab.has_text(
      css("dialog"),
      "Some statements still have no answer from bia. Nobody is standing for Treasurer. Every",
    )
    tab.click("Publish")
    expect tab.is_visible("Replies published")
  })
}

test "a secretary deletes an election that isn't published" with scenarios, test_tabs {
  play(() => {
    race = board.opened()
    tab = race.sol.open_tab("/elections/{race.id}/desk")
    tab.click("Delete election")
    tab.click("Delete")
    expect tab.address() == "/" and tab.is_visible("There are no elections yet.")
    expect race.client(:ana)
      .open_tab("/elections/{race.id}")
      .is_visible("There's no such election. It may have been deleted.")
  })
}

test "the dates can be changed after publication, and change no match" with scenarios, test_tabs {
  play(() => {
    (race, mel) = (board.published(), joined("mel"))
    mel.send(race.answering(0, :agree))
    before = mel.send(Server.matches.mine(race.id))
    tab = race.sol.open_tab("/elections/{race.id}/desk")
    tab.click("Edit details")
    tab.type("Replies due", "2027-03-10")
    tab.type("Day of the vote", "2027-03-09")
    tab.click("Save")
    expect tab.is_visible("The vote can't come before the replies are due.")
    tab.type("Day of the vote", "2027-03-10")
    tab.click("Save")
    expect tab.count(css("dialog")) == 0

    expect mel.open_tab("/elections/{race.id}").texts(css(".dates span"))
      == ["Day of the vote Mar 10, 2027"]
    expect mel.send(Server.matches.mine(race.id)) == before
  })
}

test "an earlier release's page starts an election just as today's does" with scenarios {
  play(() => {
    (race, mel) = (board.published(with_offices), joined("mel"))
    (due, vote) = (time.Date.of(2027, 3, 10), time.Date.of(2027, 3, 20))
    details = Details {
      title: "Board 2028",
      introduction: "Two seats.",
      replies_due: due,
      vote_on: vote,
    }

    proposal = Proposal {
      title: "Board 2028",
      introduction: "Two seats.",
      replies_due: due,
      vote_on: vote,
      copy_from: race.id,
    }

    for call in [
      Server.desk.create(details, copy_from: race.id),
      Server.desk.create_from_form(proposal),
    ] {
      made = race.sol.send(Server.desk.get(race.sol.send(call)))
      expect made.stage == :draft and made.details == details and made.candidates.is_empty()
      expect made.offices == race.offices and made.statements == race.statements
      expect mel.send(call) fails e and e.kind is :forbidden
    }

    blank = race.sol.send(Server.desk.create(details))
    expect race.sol.send(Server.desk.get(blank)).statements.is_empty()
    expect refusal(race.sol, Server.desk.create(Details {
      ..details,
      replies_due: vote,
      vote_on: due,
    })) == "The vote can't come before the replies are due."
  })
}

test "a copy of a published election has its statements, and nothing else of it"
    with scenarios, test_tabs {
  play(() => {
    race = board.published()
    was = race.sol.send(Server.desk.get(race.id)).details
    now = Details {
      ..was,
      introduction: "Three seats are open.",
      vote_on: time.Date.of(2027, 3, 20),
    }

    _ = race.sol.send(Server.desk.update(race.id, Edit.of(was, now)))
    tab = race.sol.open_tab("/")
    tab.click("New election")
    tab.type("Title", "Board 2028")
    tab.type("Copy the statements of", "Board 2027")
    tab.click("Create draft")
    expect tab.is_visible("Nobody is standing yet.")
    tab.click("Overview")
    expect tab.is_visible("Nobody is standing yet.")

    made = race.sol.send(Server.desk.get(race.sol.send(Server.elections.list())[0].id))
    expect made.stage == :draft and made.details == Details { title: "Board 2028" }
    expect made.statements == race.statements and made.candidates.is_empty()
  })
}
