// What the desk says of a candidate who can't sign in.
import test_tabs { BrowserTab, css, wait }
import server/scenarios { anonymous, checkpoint }
import ./account { mailed_code }
import ./board { Race }
import ./candidates
import ./main { play }
import ./people { id_of }
import ./reset

// Invites Davi and makes him a candidate. Returns the code in his link.
fn add_davi(race: Race) -> Text {
  since = checkpoint()
  race.sol.send(Server.people.invite("davi", "davi@example.com", :member))
  code = mailed_code("davi", since)
  race.sol.send(Server.candidates.add(race.id, id_of(race.sol, "davi")))
  code
}

fn set_disabled(race: Race, name: Str, is_disabled: Bool) {
  race.sol.send(Server.people.set_disabled(id_of(race.sol, name), is_disabled))
}

// Each candidate's name, followed by any mark.
fn marks(tab: BrowserTab) -> List<Text> { tab.texts(css(".standing :is(strong, .badge)")) }

test "the desk and its question name those who can't sign in, until they can"
    with scenarios, test_tabs {
  play(() => {
    race = board.opened()
    code = add_davi(race)
    set_disabled(race, "caio", true)
    tab = race.sol.open_tab("/elections/{race.id}/desk")
    expect marks(tab)
      == ["ana", "bia", "caio", "Account disabled", "davi", "Invitation not accepted"]
    tab.click("Publish the replies")
    expect tab.has_text(css("dialog"), "caio can't sign in, because their account is disabled.")
    expect tab.has_text(
      css("dialog"),
      "davi can't sign in, because they haven't accepted their invitation.",
    )
    tab.click("Cancel")

    set_disabled(race, "caio", false)
    wait(2s)
    anonymous().send(Server.reset.set_password(code, "a-password"))
    wait(2s)
    expect marks(tab) == ["ana", "bia", "caio", "davi"]
    tab.click("Publish the replies")
    expect tab.is_visible("Publish the replies?") and not tab.screen().contains("can't sign in")
  })
}
