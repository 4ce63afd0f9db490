// Data that this release can't make, since it has candidates who hold a role. Commit db01fc2 saved
// test/old_data in a scene, which ran `board.drafted` and then added two more candidates: Sam, who
// is a secretary, and the admin.
import test_tabs { css, wait }
import server/scenarios { move_clock }
import ../share/details { Details }
import ./account { signed_in }
import ./board { Race, creating, refusal }
import ./desk
import ./elections
import ./main { play_on }
import ./matches
import ./people { id_of, invited }

const first_journal: [u8] = embed "../test/old_data/state.0"
const second_journal: [u8] = embed "../test/old_data/state.1"
const journal_end: [u8] = embed "../test/old_data/state.end"

// Starts the server on that data, and gives the scene its draft.
pub fn play_on_old_data(scene: fn(Race)) {
  files: [(Str, [u8])] = [
    ("data/state.0", first_journal),
    ("data/state.1", second_journal),
    ("data/state.end", journal_end),
  ]

  play_on(files, () => {
    // Every scene uses the same idempotency keys, so the saved ones have to expire first.
    move_clock(48h)
    sol = signed_in("sol")
    id = copy sol.send(Server.elections.list())[0].id
    statements = sol.send(Server.desk.get(id)).statements
    clients = Map.of(board.no_offices.runners, it => (it.person, signed_in(it.person.name)))
    scene(Race { id, offices: [], statements, sol, clients })
  })
}

test "a candidate who still holds a role can't see their draft" with scenarios {
  name = each("sam", "admin")
  play_on_old_data(race => {
    (holder, id) = (signed_in(name), race.id)
    other = race.sol.send(creating("Council 2027"))
    expect holder.send(Server.elections.list()).map(it => it.id) == [other]
    expect holder.send(Server.elections.overview(id)) fails e and e.kind is :not_found
    expect holder.send(Server.matches.by_statement(id)) fails e and e.kind is :not_found
    older_call = Server.desk.create(Details { title: "Mine" }, copy_from: id)
    for copying in [creating("Mine", copy_from: id), older_call] {
      expect holder.send(copying) fails e and e.kind is :forbidden
    }

    // Nor does the refusal of a role tell them its title.
    for candidate in [name, "bia"] {
      for call in [
        Server.people.set_role(id_of(holder, candidate), :admin),
        Server.people.invite("Anyone", "{candidate}@example.com", :admin),
      ] {
        expect holder.send(call) fails e and not e.message.contains("Board 2027")
      }
    }
  })
}

test "a candidate who still holds a role can be made a member, and nothing else" with scenarios {
  name = each("sam", "admin")
  play_on_old_data(race => {
    (ada, _) = invited("ada", :admin)
    holder = id_of(ada, name)
    expect refusal(ada, Server.people.set_role(holder, :secretary)).contains("“Board 2027”")
    expect refusal(ada, Server.people.set_role(holder, :admin)).contains("“Board 2027”")
    ada.send(Server.people.set_role(holder, :member))
    expect not signed_in(name).send(Server.account.profile()).is_secretary
    expect race.sol.send(Server.desk.get(race.id)).candidates.any(it => it.id == holder)
  })
}

test "the desk marks a candidate who still holds a role, until publication"
    with scenarios, test_tabs {
  play_on_old_data(race => {
    tab = race.sol.open_tab("/elections/{race.id}/desk")
    rows = css(".standing :is(strong, .badge)")
    expect tab.texts(rows)
      == ["Admin", "Still an admin", "ana", "bia", "caio", "sam", "Still a secretary"]

    invited("ada", :admin).0.send(Server.people.set_role(id_of(race.sol, "sam"), :member))
    race.open()
    wait(2s)
    expect tab.texts(rows) == ["Admin", "Still an admin", "ana", "bia", "caio", "sam"]
    race.publish()
    wait(2s)
    expect tab.texts(rows) == ["Admin", "ana", "bia", "caio", "sam"]
  })
}
