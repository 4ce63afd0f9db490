import tasks
import test_tabs { becomes_true, css, wait }
import server/scenarios { stored_rows }
import ./account { joined }
import ./board { refusal, seen_desk }
import ./candidates
import ./desk
import ./main { play }
import ./matches

const too_late = "The replies have been published, so yours can't be changed any more."

test "a candidate writes a reply, changes it and withdraws it" with scenarios, test_tabs {
  play(() => {
    race = board.opened()
    tab = race.client(:ana).open_tab("/elections/{race.id}")
    tab.click("Your candidacy")
    tab.type("Introduce yourself (optional)", "I pack for Debian.")
    tab.click("Save introduction")
    tab.click(css("#statement-2 .tone-agree input"))
    tab.type(css("#statement-2 textarea"), " ")
    tab.click(css("#statement-2 .primary"))
    expect tab.is_visible("Explain your answer, in up to 1,000 characters.")
    tab.type(css("#statement-2 textarea"), "They set the agenda.")
    tab.click(css("#statement-2 .primary"))
    expect tab.texts(css("#statement-2 :is(.position, .prose)"))
      == ["Agree", "They set the agenda."]
    expect tab.is_visible("1 of 4 answered")
    expect ["value", "max"].map(it => tab.attribute(css("progress"), it) else "") == ["1", "4"]

    tab.click("Change")
    tab.click(css("#statement-2 .tone-neutral input"))
    tab.click(css("#statement-2 .primary"))
    mine = race.client(:ana).send(Server.replies.mine(race.id))
    expect mine.pitch == "I pack for Debian."
    expect mine.questions.map(it => it.reply?.position) == [none, some(:neutral), none, none]

    tab.click("Withdraw")
    tab.click("Withdraw reply")
    expect tab.is_visible("0 of 4 answered") and tab.value(css("#statement-2 textarea")) == ""
  })
}

test "the secretary sees how far each candidate has got, but no reply" with scenarios, test_tabs {
  play(() => {
    race = board.opened()
    for index in 0..3 {
      _ = race.client(:bia).send(race.replying(index, :agree, "A sealed reason"))
    }

    _ = race.client(:caio).send(race.replying(0, :agree, "A sealed reason"))
    tab = race.sol.open_tab("/elections/{race.id}/desk")
    expect tab.texts(css(".standing :is(strong, .meter)"))
      == ["ana", "0 of 4 answered", "bia", "3 of 4 answered", "caio", "1 of 4 answered"]
    expect not tab.received_text().contains("sealed reason")
  })
}

test "only a candidate replies, to its own statements, once it's open" with scenarios {
  play(() => {
    race = board.drafted()
    replying = race.replying(0, :agree, "Because.")
    expect race.client(:ana).send(replying) fails e and e.kind is :not_found
    race.sol.send(Server.desk.open(race.id, seen_desk(race.sol, race.id)))
    for outsider in [joined("mel"), copy race.sol] {
      expect refusal(outsider, replying) == "You aren't a candidate in this election."
      expect outsider.send(Server.replies.mine(race.id)) fails e and e.kind is :forbidden
    }

    first = Edit.of(none, some(Reply { position: :agree, explanation: "Because." }))
    expect refusal(race.client(:ana), Server.replies.write(race.id, "other", first))
      == "That statement isn't in this election."
  })
}

test "no reply can be added, changed or withdrawn after publication" with scenarios {
  play(() => {
    race = board.opened()
    reply = race.client(:ana).send(race.replying(0, :agree, "Because."))
    race.publish()
    [first, ..] =
      race.client(:ana).send(Server.replies.mine(race.id)).questions else panic("there are four")
    changed = Edit.of(reply, some(Reply { position: :disagree, explanation: "On reflection." }))
    expect refusal(race.client(:ana), race.replying(1, :agree, "Late.")) == too_late
    expect refusal(race.client(:ana), Server.replies.write(race.id, first.statement.id, changed))
      == too_late
    expect refusal(race.client(:ana), Server.replies.withdraw(race.id, Seen.of(first))) == too_late
    expect refusal(race.client(:ana), Server.replies.write_pitch(race.id, Edit.of("", "Hello")))
      == too_late
  })
}

test "a candidate who is typing sees that the replies are published" with scenarios, test_tabs {
  play(() => {
    race = board.opened()
    tab = race.client(:ana).open_tab("/elections/{race.id}/reply")
    tab.type(css("#statement-1 textarea"), "Half a thought")
    race.publish()
    expect becomes_true(
      2s,
      () => tab.is_visible("Your replies have been published, and are final."),
    )
    expect tab.count(css("form")) == 0 and tab.count(css(".unanswered")) == 4
  })
}

test "a candidate's old tab doesn't overwrite or withdraw a newer reply" with scenarios {
  play(() => {
    race = board.opened()
    reply = race.client(:ana).send(race.replying(0, :agree, "First."))
    expect refusal(race.client(:ana), race.replying(0, :neutral, "From the old tab."))
      .contains("changed")

    seen = Seen.of(Question { statement: race.statements[0], reply })
    changed = Edit.of(reply, some(Reply { position: :agree, explanation: "Better." }))
    _ = race.client(:ana).send(Server.replies.write(race.id, race.statements[0].id, changed))
    expect refusal(race.client(:ana), Server.replies.withdraw(race.id, seen)).contains("changed")
  })
}

test "replies go when their candidate is removed, or their election is deleted" with scenarios {
  play(() => {
    race = board.opened()
    for candidate in [race.client(:ana), race.client(:bia)] {
      _ = candidate.send(race.replying(0, :agree, "Yes."))
    }

    race.sol.send(Server.candidates.remove(race.id, board.seen_candidate(race.sol, race.id, "ana")))
    expect race.client(:ana).send(race.replying(1, :agree, "Yes.")) fails e and e.kind is :forbidden
    expect stored_rows("submissions").size == 1
    race.sol.send(Server.desk.delete(race.id, seen_desk(race.sol, race.id)))
    expect stored_rows("submissions").is_empty()
  })
}

test "Cancel puts a saved reply back, and only such a reply has one" with scenarios, test_tabs {
  play(() => {
    race = board.opened()
    _ = race.client(:ana).send(race.replying(0, :agree, "We need the money."))
    tab = race.client(:ana).open_tab("/elections/{race.id}/reply")
    expect tab.texts(css("article form button")) == ["Save reply"; 3]
    tab.click("Change")
    tab.click(css("#statement-1 .tone-disagree input"))
    tab.type(css("#statement-1 textarea"), "No.")
    tab.click("Cancel")
    expect tab.texts(css("#statement-1 :is(.position, .prose)")) == ["Agree", "We need the money."]

    tab.click("Change")
    expect tab.is_checked(css("#statement-1 .tone-agree input"))
    expect tab.value(css("#statement-1 textarea")) == "We need the money."
  })
}

test "a change that races with publication is either published or refused" with scenarios {
  set_time_limit(2m)
  play(() => {
    race = board.opened()
    was = race.client(:ana).send(race.replying(0, :agree, "First."))
    now = some(Reply { position: :disagree, explanation: "Second." })
    changing = Server.replies.write(race.id, race.statements[0].id, Edit.of(was, now))
    publishing = Server.desk.publish(race.id, seen_desk(race.sol, race.id))
    sent = [race.client(:ana).new_call(changing), race.sol.new_call(publishing)]
    statuses = simulate(only: [], () => { tasks.map_index(2, i => sent[i].send().status()) })

    expect statuses[1] == 200
    published = race.client(:bia).send(Server.matches.by_statement(race.id))[0].stances[0].reply
    expect published == if statuses[0] == 200 { now } else { was }
  })
}

test "a reply whose confirmation is lost is saved, and isn't a conflict" with scenarios, test_tabs {
  play(() => {
    race = board.opened()
    tab = race.client(:ana).open_tab("/elections/{race.id}/reply")
    tab.click(css("#statement-1 .tone-agree input"))
    tab.type(css("#statement-1 textarea"), "We need the money.")
    tab.set_network(:lost_reply(1))
    tab.click(css("#statement-1 .primary"))
    wait(30s)
    expect tab.texts(css("#statement-1 .prose")) == ["We need the money."]
    expect tab.is_visible("1 of 4 answered") and not tab.screen().contains("changed")
  })
}
