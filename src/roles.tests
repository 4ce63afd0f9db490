// Nobody is a secretary or an admin while they're standing in an unpublished election.
import tasks
import test_tabs
import server/scenarios { TestClient, anonymous, checkpoint, wait }
import ./account { mailed_code, signed_in }
import ./board { creating, refusal, seen_candidate, seen_desk }
import ./candidates
import ./desk
import ./elections
import ./main { play }
import ./people { Person, id_of, invited }
import ./replies
import ./reset

const member_first =
  "A secretary or an admin can't be a candidate. An admin has to make them a member first."

fn standing_in(title: Str) -> Text {
  "They're standing in “{title}”, so they can't be a secretary or an admin until it's published."
}

fn person(admin: TestClient, id: Str) -> Person {
  admin.send(Server.people.list()).first_where(it => it.id == id) else panic("not listed")
}

test "a secretary or an admin can stand only once they're made a member" with scenarios {
  play(() => {
    ((sol, _), (ada, ada_id)) = (invited("sol", :secretary), invited("ada", :admin))
    (sam, sam_id) = invited("sam", :secretary)
    id = sol.send(creating("Board 2027"))
    for user_id in [ada_id, sam_id] {
      expect refusal(sol, Server.candidates.add(id, user_id)) == member_first
    }

    expect sol.send(Server.desk.get(id)).candidates.is_empty()
    ada.send(Server.people.set_role(sam_id, :member))
    sol.send(Server.candidates.add(id, sam_id))
    expect sol.send(Server.desk.get(id)).candidates.map(it => it.name) == ["sam"]
    expect sam.send(Server.elections.list()).is_empty()
    expect sam.send(Server.elections.overview(id)) fails e and e.kind is :not_found
  })
}

test "a secretary or an admin isn't added to an open election, or mailed" with scenarios {
  play(() => {
    race = board.opened()
    ((_, ada), (_, sam)) = (invited("ada", :admin), invited("sam", :secretary))
    since = checkpoint()
    for user_id in [ada, sam] {
      expect refusal(race.sol, Server.candidates.add(race.id, user_id)) == member_first
    }

    wait(1m)
    expect race.sol.send(Server.desk.get(race.id)).candidates.size == 3
    for name in ["ada", "sam"] { expect since.outgoing_calls("MAIL {name}@").is_empty() }
  })
}

test "a candidate gets no role until they're in no unpublished election" with scenarios {
  role = each(Role.secretary, Role.admin)
  play(() => {
    (race, admin) = (board.opened(), signed_in("admin"))
    bia = id_of(admin, "bia")
    reply = race.client(:bia).send(race.replying(0, :agree, "We need the money."))
    council = race.sol.send(creating("Council 2027"))
    race.sol.send(Server.candidates.add(council, bia))
    expect refusal(admin, Server.people.set_role(bia, role)) == standing_in("Board 2027")

    race.publish()
    expect refusal(admin, Server.people.set_role(bia, role)) == standing_in("Council 2027")
    expect person(admin, bia).role == :member

    race.sol.send(Server.candidates.remove(council, seen_candidate(race.sol, council, "bia")))
    admin.send(Server.people.set_role(bia, role))
    expect person(admin, bia).role == role
    expect race.client(:bia).send(Server.replies.mine(race.id)).questions.map(it => it.reply)
      == [reply, none, none, none]
  })
}

test "the refusal names the election in either language, until it's deleted"
    with scenarios, test_tabs {
  play(() => {
    (race, admin) = (board.drafted(), signed_in("admin"))
    tab = admin.open_tab("/people")
    tab.click("Manage bia@example.com")
    tab.click("Change role to Admin")
    expect tab.is_visible(standing_in("Board 2027"))

    tab.visit("/people?lang=pt")
    tab.click("Gerenciar bia@example.com")
    tab.click("Mudar função para Administração")
    expect tab.screen().contains("Essa pessoa concorre em “Board 2027”")

    race.sol.send(Server.desk.delete(race.id, seen_desk(race.sol, race.id)))
    admin.send(Server.people.set_role(id_of(admin, "bia"), :admin))
  })
}

test "a second invitation doesn't give a candidate a role" with scenarios {
  role = each(Role.secretary, Role.admin)
  is_invited_again = each(false, true)
  play(() => {
    (race, admin, since) = (board.drafted(), signed_in("admin"), checkpoint())
    admin.send(Server.people.invite("Davi", "davi@example.com", :member))
    var code = mailed_code("davi", since)
    (davi, later) = (person(admin, id_of(admin, "davi")), checkpoint())
    race.sol.send(Server.candidates.add(race.id, davi.id))

    expect refusal(admin, Server.people.invite("David", "DAVI@example.com", role))
      == standing_in("Board 2027")
    wait(1m)
    expect person(admin, davi.id) == davi and later.outgoing_calls("MAIL").is_empty()
    if is_invited_again {
      admin.send(Server.people.invite("Davi", "davi@example.com", :member))
      code = mailed_code("davi", later)
    }

    anonymous().send(Server.reset.set_password(code, "a-password"))
    expect not signed_in("davi").send(Server.account.profile()).is_secretary
  })
}

test "of a candidacy and a role that are given at once, just one is accepted" with scenarios {
  set_time_limit(2m)
  first = each(0, 1)
  play(() => {
    (admin, (sol, _), (_, mel)) = (signed_in("admin"), invited("sol", :secretary), invited("mel"))
    id = sol.send(creating("Board 2027"))
    sent = [
      sol.new_call(Server.candidates.add(id, mel)),
      admin.new_call(Server.people.set_role(mel, :secretary)),
    ]
    statuses = simulate(only: [], () => {
      tasks.map_index(2, i => sent[(first + i) % 2].send().status())
    })

    expect statuses.sorted() == [200, 400]
    is_added = statuses[first] == 200
    expect sol.send(Server.desk.get(id)).candidates.size == if is_added { 1 } else { 0 }
    expect person(admin, mel).role == if is_added { Role.member } else { Role.secretary }
  })
}
