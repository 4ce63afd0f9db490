// What happens between people: acting at the same time, a lost reply, a restart and a stranger.
import calls { CallErrorKind, Edit, Seen }
import tasks
import test_tabs { css, wait }
import server/scenarios { anonymous, power_loss, start }
import ../share/office { Terms }
import ../share/questionnaire { Reply, Wording }
import ../share/scale { Position }
import ./account { joined, signed_in }
import ./answers
import ./board { refusal, seen_desk }
import ./candidates
import ./desk
import ./main { play }
import ./matches
import ./offices
import ./old_data { play_on_old_data }
import ./people { id_of }
import ./replies
import ./statements

test "a change that races with publication is either published or refused" with scenarios {
  set_time_limit(2m)
  play(() => {
    race = board.opened()
    was = race.client(:ana).send(race.replying(0, :agree, "First."))
    now = some(Reply { position: :disagree, explanation: "Second." })
    changing = Server.replies.write(race.id, race.statements[0].id, Edit.of(was, now))
    publishing = Server.desk.publish(race.id, seen_desk(race.sol, race.id))
    sent = [race.client(:ana).new_call(changing), race.sol.new_call(publishing)]
    statuses = simulate(only: [], () => { tasks.map_index(2, i => sent[i].send().status()) })

    expect statuses[1] == 200
    published = race.client(:bia).send(Server.matches.by_statement(race.id))[0].stances[0].reply
    expect published == if statuses[0] == 200 { now } else { was }
  })
}

test "the secretary is asked again if a reply arrives while they decide" with scenarios {
  play(() => {
    race = board.opened()
    seen = seen_desk(race.sol, race.id)
    _ = race.client(:ana).send(race.replying(0, :agree, "Just in time."))
    expect refusal(race.sol, Server.desk.publish(race.id, seen)).contains("changed")
    race.publish()
  })
}

test "an open question doesn't publish or remove what has changed behind it"
    with scenarios, test_tabs {
  play(() => {
    race = board.opened()
    tab = race.sol.open_tab("/elections/{race.id}/desk")
    for index, (button, accept) in [
      ("Publish the replies", "Publish"),
      ("Remove ana (ana@example.com)", "Remove"),
    ] {
      tab.click(button)
      _ = race.client(:ana).send(race.replying(index, :agree, "Just in time."))
      wait(3s)
      tab.click(accept)
      expect tab.has_text(css("body"), "has changed since")
    }

    desk = race.sol.send(Server.desk.get(race.id))
    expect desk.stage == :collecting and desk.candidates[0].reply_count == 2
  })
}

test "members who answer at once, from several devices, each keep all their own" with scenarios {
  set_time_limit(2m)
  play(() => {
    race = board.published()
    members = [race.client(:ana), race.client(:bia)]
    simulate(only: [], () => {
      _ = tasks.map_index(4, i => members[i % 2].post_call(race.answering(i / 2, Position.all[i])))
    })

    saved = members.map(it => it.send(Server.answers.mine(race.id)).map(q => q.answer.position))
    expect saved[0] == [some(:strongly_disagree), some(:neutral), none, none]
    expect saved[1] == [some(:disagree), some(:agree), none, none]
  })
}

test "a reply whose confirmation is lost is saved, and isn't a conflict" with scenarios, test_tabs {
  play(() => {
    race = board.opened()
    tab = race.client(:ana).open_tab("/elections/{race.id}/reply")
    tab.click(css("#statement-1 .tone-agree input"))
    tab.type(css("#statement-1 textarea"), "We need the money.")
    tab.set_network(:lost_reply(1))
    tab.click(css("#statement-1 .primary"))
    wait(30s)
    expect tab.texts(css("#statement-1 .prose")) == ["We need the money."]
    expect tab.is_visible("1 of 4 answered") and not tab.screen().contains("changed")
  })
}

test "after a power cut, the matches are the same and the replies are still final" with scenarios {
  play(() => {
    (race, mel) = (board.published(), joined("mel"))
    mel.send(race.answering(0, :disagree))
    mel.send(race.doubling(0))
    power_loss()
    start([])
    matches = mel.send(Server.matches.mine(race.id)).lists[0].matches
    expect matches.map(it => "{it.candidate.name} {it.score.distance}")
      == ["bia 0", "caio 4", "ana 6"]
    expect refusal(race.client(:caio), race.replying(1, :agree, "Late."))
      .contains("can't be changed")
  })
}

test "only a secretary who isn't standing can use the desk" with scenarios {
  play_on_old_data(race => {
    admin = signed_in("admin")
    (id, first, bia) = (race.id, race.statements[0], id_of(admin, "bia"))
    race.sol.send(Server.offices.add(id, Terms { name: "Chair" }))
    seen = seen_desk(race.sol, id)
    chair = seen.value.offices[0]
    for (caller, kind) in [
      (race.client(:ana), CallErrorKind.forbidden),
      (admin, CallErrorKind.forbidden),
      (signed_in("sam"), CallErrorKind.forbidden),
      (anonymous(), CallErrorKind.signed_out),
    ] {
      for call in [
        Server.desk.open(id, seen),
        Server.desk.publish(id, seen),
        Server.desk.delete(id, seen),
        Server.candidates.add(id, bia),
        Server.candidates.remove(id, Seen.of(seen.value.candidates[2])),
        Server.candidates.move(id, bia, chair.id),
        Server.offices.add(id, Terms { name: "Mine" }),
        Server.offices.remove(id, Seen.of(chair)),
        Server.offices.move(id, chair.id, none),
        Server.statements.add(id, Wording { text: "Elect me." }),
        Server.statements.remove(id, Seen.of(first)),
        Server.statements.move(id, first.id, none),
      ] {
        expect caller.send(call) fails e and e.kind == kind
      }

      rewording = Edit.of(first.wording, first.wording)
      expect caller.send(Server.statements.reword(id, first.id, rewording)) fails e
        and e.kind == kind
      renaming = Edit.of(chair.terms, chair.terms)
      expect caller.send(Server.offices.update(id, chair.id, renaming)) fails e and e.kind == kind
      editing = Edit.of(seen.value.details, seen.value.details)
      expect caller.send(Server.desk.update(id, editing)) fails e and e.kind == kind
    }
  })
}
