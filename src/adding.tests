// Whom "Add a candidate" offers for what's typed, and who is then added.
import test_tabs { BrowserTab, css, wait }
import server/scenarios { checkpoint }
import ./account { signed_in }
import ./board { Race }
import ./candidates
import ./desk
import ./main { play }
import ./people { id_of, invited }

// Iana's name and address are the end of each of the others'.
const names: [Str] = [
  "Mariana", "Juliana", "Luciana", "Fabiana", "Tatiana", "Adriana", "Diana", "Eliana", "Iana",
]

// An open election, after those people have got accounts in that order.
fn among_ianas() -> Race {
  race = board.opened()
  for name in names {
    race.sol.send(Server.people.invite(name, "{name.lower_ascii()}@example.com", :member))
  }

  wait(1m)  // for the invitations to be mailed
  race
}

fn desk_with(race: Race, typed: Str) -> BrowserTab {
  tab = race.sol.open_tab("/elections/{race.id}/desk")
  tab.type("Add a candidate", typed)
  tab
}

fn offered(tab: BrowserTab) -> List<Text> { tab.texts(css("[role=option]")) }

// Presses Enter, and returns who is then standing, and who was mailed.
fn enter(race: Race, tab: BrowserTab) -> (List<Text>, List<Text>) {
  since = checkpoint()
  tab.press("enter")
  wait(1m)
  mailed = names.filter(name => not since.outgoing_calls("MAIL {name.lower_ascii()}@").is_empty())
  (
    race.sol.send(Server.desk.get(race.id)).candidates.map(it => it.name),
    mailed.map(it => Text(it)),
  )
}

test "a whole address adds its owner, and nobody else" with scenarios, test_tabs {
  typed = each("iana@example.com", "IANA@example.com", " iana@example.com\u{a0}")
  play(() => {
    race = among_ianas()
    tab = desk_with(race, typed)
    expect offered(tab) == ["Iana iana@example.com"]
    expect enter(race, tab) == (["ana", "bia", "caio", "Iana"], ["Iana"])
  })
}

type Obstacle = standing | disabled | secretary

test "a whole address adds nobody if its owner can't be added" with scenarios, test_tabs {
  obstacle = each(Obstacle.all)
  play(() => {
    (race, admin) = (among_ianas(), signed_in("admin"))
    iana = id_of(admin, "iana")
    match obstacle {
      :standing => admin.send(Server.candidates.add(race.id, iana))
      :disabled => admin.send(Server.people.set_disabled(iana, true))
      :secretary => admin.send(Server.people.set_role(iana, :secretary))
    }

    wait(1m)
    before = race.sol.send(Server.desk.get(race.id)).candidates.map(it => it.name)
    tab = desk_with(race, "iana@example.com")
    expect offered(tab)
      == if obstacle == :secretary {
        ["Iana iana@example.com An admin has to make them a member first."]
      } else {
        []
      }

    expect enter(race, tab) == (before, [])
  })
}

const cut_short = "Only 8 of the 9 people who match are shown. Type more to narrow the list."

test "a whole name comes first, and the list says if it's cut short" with scenarios, test_tabs {
  typed = each("Iana", " IANA ")
  play(() => {
    race = among_ianas()
    tab = desk_with(race, typed)
    expect offered(tab).map(it => Text(it.cut(' ').0))
      == ["Iana", "Mariana", "Juliana", "Luciana", "Fabiana", "Tatiana", "Adriana", "Diana"]
    expect tab.has_text(css("[role=listbox]"), cut_short)
    expect enter(race, tab) == (["ana", "bia", "caio", "Iana"], ["Iana"])

    // Now just eight match.
    tab.type("Add a candidate", typed)
    expect offered(tab).size == 8 and not tab.screen().contains("who match")
  })
}

test "a secretary is listed last, even by their whole name" with scenarios, test_tabs {
  play(() => {
    (race, _, _) = (board.opened(), invited("iana", :secretary), invited("diana"))
    expect offered(desk_with(race, "iana")) == [
      "diana diana@example.com",
      "iana iana@example.com An admin has to make them a member first.",
    ]
  })
}
